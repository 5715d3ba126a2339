// Asks the caller for the statistic of each assignment in a test.

import random
import ./assignment {
  Assignment, Label, comes_before, has_same_counts, is_not_before_itself, same_counts_carry_over,
}
import ./design { Design }
import ./tally { Comparison, Tally }

// The only place that calls the caller's statistic.
pub fn evaluate(design: Design, assignment: Assignment, statistic: fn([Label]) -> F64) -> F64 {
  statistic(design.labels(assignment))
}

// Tallies every allowed assignment. The real one has been evaluated already, so it's skipped.
pub fn tally_all(design: Design, comparison: Comparison, statistic: fn([Label]) -> F64) -> Tally {
  claim before evaluate(_, asked, _) { has_same_counts(asked, design.real) }
  claim before evaluate(_, asked, _) {
    asked != design.real and not evaluate(assignment: asked) called
  }

  claim every other: Assignment {
    if has_same_counts(other, design.real) and other != design.real {
      evaluate(assignment: other) called
    }
  }

  var tally = Tally {}, assignment = design.real.first()
  loop {
    invariant has_same_counts(assignment, design.real)
    invariant every other: Assignment {
      if has_same_counts(other, design.real) and other != design.real {
        (evaluate(assignment: other) called) == comes_before(other, assignment)
      }
    }

    proof is_not_before_itself(assignment)
    prove every other: Assignment {
      if has_same_counts(other, design.real) { has_same_counts(other, assignment) }
    } by {
      same_counts_carry_over(other, design.real, assignment)
    }

    if assignment != design.real {
      tally.record(comparison.judge(evaluate(design, assignment, statistic)))
    }

    if not assignment.advance() { return tally }
  }
}

// Tallies the real assignment, which has been evaluated already, and random ones. They're drawn
// with replacement, so the real one may come up again.
pub fn tally_sample(
  design: Design,
  comparison: Comparison,
  samples: Int,
  seed: u64,
  statistic: fn([Label]) -> F64,
) -> Tally {
  require samples >= 0
  claim before evaluate(_, asked, _) { has_same_counts(asked, design.real) }

  var tally = Tally {}, assignment = copy design.real, rng = random.new(seed)
  for _ in 0..samples {
    invariant has_same_counts(assignment, design.real)

    assignment.shuffle(edit rng)
    tally.record(comparison.judge(evaluate(design, assignment, statistic)))
  }

  tally
}
