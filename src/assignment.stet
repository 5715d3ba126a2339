// One way to hand out a trial's labels.

// A treatment arm. The caller chooses the numbers, and the library only moves them around.
pub type Label = Int

// For each block, the label of each of its units. A unit is what was randomized: a cluster, or a
// participant if the trial has no clusters.
pub data Assignment { blocks: List<List<Label>> }
