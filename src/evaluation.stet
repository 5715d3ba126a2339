// Asks the caller for the statistic of each assignment in a test.

import random
import ./assignment { Assignment, Label }
import ./design { Design }
import ./tally { Comparison, Tally }

// The only place that calls the caller's statistic.
pub fn evaluate(design: Design, assignment: Assignment, statistic: fn([Label]) -> F64) -> F64 {
  statistic(design.labels(assignment))
}

// Tallies every allowed assignment. The real one has been evaluated already, so it's skipped.
pub fn tally_all(design: Design, comparison: Comparison, statistic: fn([Label]) -> F64) -> Tally {
  var tally = Tally {}, assignment = design.real.first()
  loop {
    if assignment != design.real {
      tally.record(comparison.judge(evaluate(design, assignment, statistic)))
    }

    if not assignment.advance() { return tally }
  }
}

// Tallies the real assignment, which has been evaluated already, and random ones. They're drawn
// with replacement, so the real one may come up again.
pub fn tally_sample(
  design: Design,
  comparison: Comparison,
  samples: Int,
  seed: u64,
  statistic: fn([Label]) -> F64,
) -> Tally {
  require samples >= 0

  var tally = Tally {}, assignment = copy design.real, rng = random.new(seed)
  for _ in 0..samples {
    assignment.shuffle(edit rng)
    tally.record(comparison.judge(evaluate(design, assignment, statistic)))
  }

  tally
}
