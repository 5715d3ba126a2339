// One way to hand out a trial's labels.

import random { Rng }
import ./orders {
  ascending_is_first, is_first_order, is_last_order, is_next_order, next_order, precedes,
}

part proofs/assignment

// A treatment arm. The caller chooses the numbers, and the library only moves them around.
pub type Label = Int

// For each block, the label of each of its units. A unit is what was randomized: a cluster, or a
// participant if the trial has no clusters.
pub data Assignment { blocks: List<List<Label>> }

// True if each block has as many units with each label in one assignment as in the other.
pub spec fn has_same_counts(a: Assignment, b: Assignment) -> Bool {
  a.blocks.size == b.blocks.size
    and every i in 0..a.blocks.size { is_permutation(a.blocks[i], b.blocks[i]) }
}

// The order in which assignments are visited. The last block in which they differ decides it.
pub spec fn comes_before(a: Assignment, b: Assignment) -> Bool {
  comes_before_in(a, b, a.blocks.size)
}

spec fn comes_before_in(a: Assignment, b: Assignment, block_count: Int) -> Bool {
  if not (0 < block_count <= min(a.blocks.size, b.blocks.size)) { return false }
  last = block_count - 1
  if a.blocks[last] == b.blocks[last] { return comes_before_in(a, b, last) }
  precedes(a.blocks[last], b.blocks[last])
}

// True if the assignments before `next` are just `current` and those before it.
pub spec fn is_next(current: Assignment, next: Assignment) -> Bool {
  every other: Assignment {
    if has_same_counts(other, current) {
      comes_before(other, next) == (other == current or comes_before(other, current))
    }
  }
}

pub spec fn is_last(current: Assignment) -> Bool {
  every other: Assignment {
    if has_same_counts(other, current) { other == current or comes_before(other, current) }
  }
}

// Returns the first of the assignments that have this one's group counts.
pub fn Assignment.first(self) -> Assignment {
  claim has_same_counts(result, self)
  claim every other: Assignment {
    if has_same_counts(other, self) { not comes_before(other, result) }
  }

  first = Assignment { blocks: @blocks.map(block => block.sorted()) }
  prove every i in 0..first.blocks.size { is_first_order(first.blocks[i]) } by {
    ascending_is_first(first.blocks[i])
  }

  first
}

// Moves to the next assignment that has the same group counts, or returns false after the last.
// The blocks turn like an odometer's wheels, with the first one turning fastest.
pub fn Assignment.advance(edit self) -> Bool {
  claim has_same_counts(self, old self)
  claim if result { is_next(old self, self) } else { is_last(old self) }

  for block in 0..@blocks.size {
    // Each earlier block was in its last order, and has gone back to its first.
    invariant has_wrapped(old self, self, block)

    if next_order(edit @blocks[block]) {
      proof carrying_gives_next(old self, self, block)
      return true
    }
  }

  false
}

// Moves to a random assignment with the same group counts. Each is equally likely, whatever this
// one was, so one draw doesn't depend on the last.
pub fn Assignment.shuffle(edit self, edit rng: Rng) {
  claim has_same_counts(self, old self)

  for block in 0..@blocks.size { rng.shuffle(edit @blocks[block]) }
}
