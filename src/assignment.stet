// One way to hand out a trial's labels.

import random { Rng }
import ./orders { next_order }

// A treatment arm. The caller chooses the numbers, and the library only moves them around.
pub type Label = Int

// For each block, the label of each of its units. A unit is what was randomized: a cluster, or a
// participant if the trial has no clusters.
pub data Assignment { blocks: List<List<Label>> }

// Returns the first of the assignments that have this one's group counts.
pub fn Assignment.first(self) -> Assignment {
  Assignment { blocks: @blocks.map(block => block.sorted()) }
}

// Moves to the next assignment that has the same group counts, or returns false after the last.
// The blocks turn like an odometer's wheels, with the first one turning fastest.
pub fn Assignment.advance(edit self) -> Bool {
  for block in 0..@blocks.size {
    if next_order(edit @blocks[block]) { return true }
  }

  false
}

// Moves to a random assignment with the same group counts. Each is equally likely, whatever this
// one was, so one draw doesn't depend on the last.
pub fn Assignment.shuffle(edit self, edit rng: Rng) {
  for block in 0..@blocks.size { rng.shuffle(edit @blocks[block]) }
}
