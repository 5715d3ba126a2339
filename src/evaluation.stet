// Asks the caller for the statistic of each assignment in a test.

import ./assignment { Assignment, Label }
import ./design { Design }
import ./tally { Comparison, Tally }

// The only place that calls the caller's statistic.
pub fn evaluate(design: Design, assignment: Assignment, statistic: fn([Label]) -> F64) -> F64 {
  statistic(design.labels(assignment))
}

// Tallies every allowed assignment. The real one has been evaluated already, so it's skipped.
pub fn tally_all(design: Design, comparison: Comparison, statistic: fn([Label]) -> F64) -> Tally {
  var tally = Tally {}, assignment = design.real.first()
  loop {
    if assignment != design.real {
      tally.record(comparison.judge(evaluate(design, assignment, statistic)))
    }

    if not assignment.advance() { return tally }
  }
}
