// Reads a trial's design from the caller's columns.

import big { Nat }
import ./assignment { Assignment, Label, has_same_counts }
import ./counting { count_assignments }
import ./listing { allowed_assignments, each_assignment_is_listed_once }

// A trial, as columns with one entry for each participant, in any order. Ids can be any numbers.
// Give the columns that the trial used and name each of them, and leave the others empty.
pub data Trial {
  // The treatment that each participant was really assigned.
  labels: [Label],
  // Each stratum was balanced separately.
  strata: [Int] = [],
  // So was each block of a stratum. Different strata can use the same block ids.
  blocks: [Int] = [],
  // A cluster's members were assigned together. An id means one cluster in the whole trial.
  clusters: [Int] = [],
  // These name the columns that the trial used. C makes a forgotten size 0, so without them such a
  // column would look unused.
  uses_strata: Bool = false,
  uses_blocks: Bool = false,
  uses_clusters: Bool = false,
}

// A column that a trial may or may not use.
pub type Column = strata | blocks | clusters

// Why a trial was refused.
pub type DesignProblem =
  | no_participants
  // A column is neither empty nor as long as the labels.
  | wrong_column_size
  // The members of the cluster with this id have different labels.
  | cluster_has_mixed_labels(Int)
  // The members of the cluster with this id are in different blocks or strata.
  | cluster_spans_blocks(Int)
  // The trial says that it used this column, but it's empty.
  | column_named_but_empty(Column)
  // The trial gives this column, but doesn't say that it used it.
  | column_given_but_not_named(Column)

// Describes the problem in English.
export fn DesignProblem.message(self) -> Text {
  match self {
    :no_participants => "the trial has no participants"
    :wrong_column_size => "strata, blocks and clusters must each be empty or as long as labels"
    :cluster_has_mixed_labels(id) => "cluster {id} has more than one label"
    :cluster_spans_blocks(id) => "cluster {id} is in more than one block or stratum"
    :column_named_but_empty(column) => "uses_{column.name} is set, but {column.name} is empty"
    :column_given_but_not_named(column) =>
      "{column.name} is given, but uses_{column.name} isn't set"
  }
}

// Where a unit's label is in an Assignment.
data Unit { block: Size, position: Size }

// A trial's design, which says what assignments were possible. It never changes.
pub type Design {
  // The assignment that the trial used.
  pub readonly real: Assignment,
  // Each participant's unit. The members of a cluster share one, so they can't be split.
  units: List<Unit>,
  assignment_count: Nat,
}
  claim has_no_empty_unit(@real.blocks, @units)
  claim @assignment_count.value() == allowed_assignments(@real).size

spec fn Trial.share_a_cluster(self, a: Int, b: Int) -> Bool {
  if @clusters.size == 0 { a == b } else { @clusters.get(a) == @clusters.get(b) }
}

spec fn Trial.share_a_block(self, a: Int, b: Int) -> Bool {
  @strata.get(a) == @strata.get(b) and @blocks.get(a) == @blocks.get(b)
}

spec fn Trial.is_well_formed(self) -> Bool {
  size = @labels.size
  if size == 0 { return false }
  if @strata.size != (if @uses_strata { size } else { 0 }) { return false }
  if @blocks.size != (if @uses_blocks { size } else { 0 }) { return false }
  if @clusters.size != (if @uses_clusters { size } else { 0 }) { return false }

  every a in 0..size {
    every b in 0..size {
      if @share_a_cluster(a, b) { @share_a_block(a, b) and @labels[a] == @labels[b] }
    }
  }
}

// True if participants share a unit, or a block, just when they did in the trial.
spec fn has_same_groups(trial: Trial, units: [Unit]) -> Bool {
  every a in 0..units.size {
    every b in 0..units.size {
      (units[a] == units[b]) == trial.share_a_cluster(a, b)
        and (units[a].block == units[b].block) == trial.share_a_block(a, b)
    }
  }
}

// True if each participant's unit has that participant's label.
spec fn gives_labels(blocks: [List<Label>], units: [Unit], labels: [Label]) -> Bool {
  every participant, unit in units {
    unit.block < blocks.size
      and unit.position < blocks[unit.block].size
      and labels.get(participant) == blocks[unit.block][unit.position]
  }
}

// True if these are the participants' labels under that assignment.
pub spec fn Design.has_labels(self, assignment: Assignment, labels: [Label]) -> Bool {
  labels.size == @units.size and gives_labels(assignment.blocks, @units, labels)
}

// True if the trial could have been assigned in some other way than it was.
pub spec fn Design.allows_another_assignment(self) -> Bool {
  any other: Assignment { has_same_counts(other, @real) and other != @real }
}

spec fn has_no_empty_unit(blocks: [List<Label>], units: [Unit]) -> Bool {
  every block in 0..blocks.size {
    every position in 0..blocks[block].size {
      any unit in units { unit.block == block and unit.position == position }
    }
  }
}

// Checks a trial and works out its design, which keeps no pointer to the columns.
export fn Design.new(trial: Trial) -> Design fails DesignProblem {
  claim succeeds == trial.is_well_formed()

  // The design's units are the trial's clusters, in the trial's blocks, with their real labels.
  claim if succeeds {
    result.units.size == trial.labels.size and has_same_groups(trial, result.units)
  }

  claim if succeeds { gives_labels(result.real.blocks, result.units, trial.labels) }

  if trial.labels.is_empty() { fail :no_participants }
  check_naming(:strata, trial.uses_strata, trial.strata)
  check_naming(:blocks, trial.uses_blocks, trial.blocks)
  check_naming(:clusters, trial.uses_clusters, trial.clusters)
  if not trial.has_whole_columns() { fail :wrong_column_size }

  var blocks = List<List<Label>>(), units = List<Unit>()
  var block_numbers = Map<(Int, Int), Size>(), first_members = Map<Int, Size>()
  for participant, label in trial.labels {
    invariant units.size == participant
    invariant gives_labels(blocks, units, trial.labels)
    invariant has_no_empty_unit(blocks, units)
    invariant every id, first in first_members {
      first < participant and trial.cluster_of(first) == id
    }

    invariant every id, block in block_numbers {
      block < blocks.size
        and every other_id, other in block_numbers { other_id == id or other != block }
    }

    invariant every earlier in 0..participant {
      first_members.has(trial.cluster_of(earlier))
        and block_numbers.get(trial.block_of(earlier)) == units[earlier].block
    }

    invariant has_same_groups(trial, units)

    cluster = trial.cluster_of(participant)
    block_id = trial.block_of(participant)
    if first_members.get(cluster) is some(first) {
      if trial.block_of(first) != block_id { fail :cluster_spans_blocks(cluster) }
      if trial.labels[first] != label { fail :cluster_has_mixed_labels(cluster) }
      units.push(units[first])
      continue
    }

    if not block_numbers.has(block_id) {
      block_numbers[block_id] = blocks.size
      blocks.push([])
    }

    block = block_numbers[block_id]
    first_members[cluster] = participant
    units.push(Unit { block, position: blocks[block].size })
    blocks[block].push(label)
  }

  real = Assignment { blocks }
  assignment_count = count_assignments(real)
  Design { real, units, assignment_count }
}

// Returns how many assignments the design allows, or none if that's 2^63 or more.
export fn Design.count(self) -> Int? {
  spec allowed = allowed_assignments(@real).size
  claim if result is some(count) { count == allowed } else { allowed >= 1 << 63 }

  Int.of(try @assignment_count.to_u64())
}

// Returns how many assignments the design allows, in decimal digits, however many that takes.
export fn Design.count_text(self) -> Text {
  claim result == signed_decimal(allowed_assignments(@real).size)

  @assignment_count.decimal()
}

// Returns a floor for an exact p-value, which always counts the real assignment. It's rounded down
// for a huge design, but never below the smallest normal float, so that it can't become zero.
pub fn Design.smallest_p_value(self) -> F64 {
  claim result > 0.0
  claim if @count() is some(count) { result == 1.0 / F64(count) }

  if @count() is some(count) { return 1.0 / F64(count) }
  max((1.0).ldexp(-@assignment_count.bit_length()), F64.smallest_normal())
}

// Returns each participant's label under an assignment, in the order of the trial's columns.
pub fn Design.labels(self, assignment: Assignment) -> List<Label> {
  claim @has_labels(assignment, result)

  @units.map(unit => assignment.blocks[unit.block][unit.position])
}

// Whatever the assignment, the members of a cluster get the same label.
pub proof fn clusters_stay_together(trial: Trial, assignment: Assignment, a: Size, b: Size) {
  require a < trial.clusters.size, b < trial.clusters.size, trial.clusters[a] == trial.clusters[b]
  claim if Design.new(trial) returns design and design.labels(assignment) returns labels {
    labels[a] == labels[b]
  }
}

// Different assignments look different to the caller, since every unit has a participant. So an
// exact test, which repeats no assignment, never shows the statistic the same labels twice.
pub proof fn labels_show_assignment(design: Design, a: Assignment, b: Assignment, labels: [Label]) {
  require has_same_counts(a, design.real), has_same_counts(b, design.real)
  require design.has_labels(a, labels), design.has_labels(b, labels)
  claim a == b
}

// The count is 1 just when the real assignment is the only one.
pub proof fn others_are_counted(design: Design) {
  claim design.allows_another_assignment() == (allowed_assignments(design.real).size != 1)

  spec allowed = allowed_assignments(design.real)
  prove every other: Assignment {
    allowed.count_of(other) == Int(has_same_counts(other, design.real))
  } by {
    each_assignment_is_listed_once(design.real, other)
  }
}

fn check_naming(column: Column, is_named: Bool, ids: [Int]) fails DesignProblem {
  if is_named and ids.is_empty() { fail :column_named_but_empty(column) }
  if not is_named and not ids.is_empty() { fail :column_given_but_not_named(column) }
}

fn Trial.has_whole_columns(self) -> Bool {
  [@strata.size, @blocks.size, @clusters.size].all(size => size == 0 or size == @labels.size)
}

// A trial without strata is one stratum, and a stratum without blocks is one block.
fn Trial.block_of(self, participant: Int) -> (Int, Int) {
  stratum = if @strata.is_empty() { 0 } else { @strata[participant] }
  block = if @blocks.is_empty() { 0 } else { @blocks[participant] }
  (stratum, block)
}

// In a trial without clusters, each participant is a cluster of one.
fn Trial.cluster_of(self, participant: Int) -> Int {
  if @clusters.is_empty() { participant } else { @clusters[participant] }
}
