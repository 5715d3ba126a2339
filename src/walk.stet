// Visits each of a design's assignments once, for an exact test or for counting.

import ./assignment { Assignment, comes_before, has_same_counts, same_counts_carry_over }
import ./listing { allowed_assignments, next_position, position }

// A place among the assignments that have the real one's group counts. A loop that uses it still
// needs invariants to tie its own calls to the walk, since a claim has to name the function called.
pub type Walk { pub readonly current: Assignment, pub readonly real: ProofOnly<Assignment> }
  claim has_same_counts(@current, @real) and not comes_before(@current, @current)

// True if the walk has been to this assignment, and moved on.
pub spec fn Walk.has_passed(self, other: Assignment) -> Bool { comes_before(other, @current) }

// How many assignments it has passed.
pub spec fn Walk.passed(self) -> Int { position(@real, @current) }

pub fn Walk.new(real: Assignment) -> Walk {
  claim result.real == real and result.passed() == 0
  claim every other: Assignment {
    if has_same_counts(other, real) { not result.has_passed(other) }
  }

  Walk { current: real.first(), real: proof_only(real) }
}

// Moves to the next assignment, or returns false if this was the last.
pub fn Walk.advance(edit self) -> Bool {
  spec before = old self
  claim @real == before.real
  claim before.passed() + 1
    == if result { @passed() } else { allowed_assignments(before.real).size }
  claim every other: Assignment {
    if has_same_counts(other, before.real) {
      (other == before.current or before.has_passed(other)) == (not result or @has_passed(other))
    }
  }

  prove every other: Assignment {
    if has_same_counts(other, @real) { has_same_counts(other, @current) }
  } by {
    same_counts_carry_over(other, @real, @current)
  }

  spec visited = @current
  has_more = @current.advance()
  proof next_position(@real, visited, @current)
  has_more
}
