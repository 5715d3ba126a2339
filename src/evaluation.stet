// Asks the caller for the statistic of each assignment in a test.

import random
import ./assignment {
  Assignment, Label, comes_before, has_same_counts, is_not_before_itself, same_counts_carry_over,
}
import ./design { Design }
import ./listing { allowed_assignments, first_position, next_position, position }
import ./tally { Comparison, Tally }

// The only place that calls the caller's statistic. Its claims are in proved.stet, where they can
// name those calls.
pub fn evaluate(design: Design, assignment: Assignment, statistic: fn([Label]) -> F64) -> F64 {
  statistic(design.labels(assignment))
}

// How many of the evaluations so far have failed.
pub spec fn failed_evaluations() -> Int {
  evaluate.calls.count(call => call.result is some(statistic) and statistic.is_nan())
}

// How many of the evaluations so far were at least as extreme as the real result.
pub spec fn extreme_evaluations(comparison: Comparison) -> Int {
  evaluate.calls.count(call => call.result is some(statistic) and comparison.is_extreme(statistic))
}

// True if the tally has the real assignment, and each evaluation since. A tally of :greater also
// has to count :less from its other end, since a two-sided test reads it both ways.
spec fn is_up_to_date(tally: Tally, comparison: Comparison) -> Bool {
  tally.tied >= 1
    and tally.failed == failed_evaluations()
    and tally.more_extreme + tally.tied == 1 + extreme_evaluations(comparison)
    and (comparison.tail != :greater
      or tally.less_extreme + tally.tied
        == 1 + extreme_evaluations(Comparison { ..comparison, tail: :less }))
    and tally.more_extreme + tally.tied + tally.less_extreme + tally.failed
      == 1 + evaluate.calls.size
}

// Tallies every allowed assignment. The real one has been evaluated already, so it's skipped.
pub fn tally_all(design: Design, comparison: Comparison, statistic: fn([Label]) -> F64) -> Tally {
  claim before evaluate(_, asked, _) { has_same_counts(asked, design.real) }
  claim before evaluate(_, asked, _) {
    asked != design.real and not evaluate(assignment: asked) called
  }

  claim every other: Assignment {
    if has_same_counts(other, design.real) and other != design.real {
      evaluate(assignment: other) called
    }
  }

  claim evaluate.calls.size == allowed_assignments(design.real).size - 1
  claim is_up_to_date(result, comparison)

  var tally = Tally {}, assignment = design.real.first()
  proof first_position(design.real, assignment)
  loop {
    invariant evaluate.calls.size + Int(comes_before(design.real, assignment))
      == position(design.real, assignment)
    invariant is_up_to_date(tally, comparison)
    invariant has_same_counts(assignment, design.real)
    invariant every other: Assignment {
      if has_same_counts(other, design.real) and other != design.real {
        (evaluate(assignment: other) called) == comes_before(other, assignment)
      }
    }

    proof is_not_before_itself(assignment)
    prove every other: Assignment {
      if has_same_counts(other, design.real) { has_same_counts(other, assignment) }
    } by {
      same_counts_carry_over(other, design.real, assignment)
    }

    if assignment != design.real {
      tally.record(comparison.judge(evaluate(design, assignment, statistic)))
    }

    spec visited = assignment
    has_more = assignment.advance()
    proof next_position(design.real, visited, assignment)
    if not has_more { return tally }
  }
}

// Tallies the real assignment, which has been evaluated already, and random ones. They're drawn
// with replacement, so the real one may come up again.
pub fn tally_sample(
  design: Design,
  comparison: Comparison,
  samples: Int,
  seed: u64,
  statistic: fn([Label]) -> F64,
) -> Tally {
  require samples >= 0
  claim before evaluate(_, asked, _) { has_same_counts(asked, design.real) }
  claim is_up_to_date(result, comparison) and evaluate.calls.size == samples

  var tally = Tally {}, assignment = copy design.real, rng = random.new(seed)
  for drawn in 0..samples {
    invariant is_up_to_date(tally, comparison) and evaluate.calls.size == drawn
    invariant has_same_counts(assignment, design.real)

    assignment.shuffle(edit rng)
    tally.record(comparison.judge(evaluate(design, assignment, statistic)))
  }

  tally
}
