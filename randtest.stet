// Randomization tests that follow the way a trial's treatments were assigned.

import ./src/assignment { Label }
import ./src/design { Design }
import ./src/evaluation { evaluate, tally_all, tally_sample }
import ./src/tally { Bounds, Comparison, Tail, Tally, default_tie_tolerance }

// How to run a test.
pub data Plan {
  tail: Tail = :two_sided,
  // A design with at most this many assignments gets an exact test.
  exact_limit: Int = 0,
  // How many random assignments to draw from a larger design. If this is 0, such a design is
  // refused.
  samples: Int = 0,
  // The same seed and the same columns give the same draws.
  seed: u64 = 0,
  // A statistic that's within this distance of the real result ties with it. The default is
  // 1e-10 * max(1, |real result|), so set this if your statistic's whole range is tiny.
  tie_tolerance: F64? = none,
}

// Whether a test evaluated every allowed assignment, or a random sample.
pub type Method = exact | sampled

// What a test found.
pub data Report {
  method: Method,
  // The statistic of the real assignment.
  observed: F64,
  // The tolerance that was used.
  tie_tolerance: F64,
  tally: Tally,
  // The share of the evaluations that were at least as extreme as the real result, including that
  // one. `low` counts no failed evaluation as extreme, and `high` counts them all, so `high` is the
  // one to quote. They're equal if none failed.
  p_value: Bounds,
}

// Why a test has no report.
pub type TestProblem =
  | negative_count
  | bad_tie_tolerance
  | too_many_assignments
  // The statistic failed on the real assignment, so there's nothing to compare the others with.
  | real_evaluation_failed

// Describes the problem in English.
export fn TestProblem.message(self) -> Text {
  match self {
    :negative_count => "exact_limit and samples can't be negative"
    :bad_tie_tolerance => "tie_tolerance must be finite and not negative"
    :too_many_assignments => "the design has more assignments than exact_limit, and samples is 0"
    :real_evaluation_failed => "the statistic failed on the real assignment"
  }
}

// Tests whether chance could explain the trial's result.
//
// `statistic` gets a label for each participant, in the order of the trial's columns, and can read
// them until it returns. It returns NaN if it fails. The first call is for the real assignment.
export fn run(design: Design, plan: Plan, statistic: fn([Label]) -> F64) -> Report
    fails TestProblem {
  plan.validate()
  method = plan.method_for(design.count()) else fail :too_many_assignments

  observed = evaluate(design, design.real, statistic)
  if observed.is_nan() { fail :real_evaluation_failed }

  tie_tolerance = plan.tie_tolerance else default_tie_tolerance(observed)
  comparison = Comparison { tail: plan.tail, observed, tie_tolerance }
  tally = match method {
    :exact => tally_all(design, comparison, statistic)
    :sampled => tally_sample(design, comparison, plan.samples, plan.seed, statistic)
  }

  Report { method, observed, tie_tolerance, tally, p_value: tally.share() }
}

fn Plan.validate(self) fails TestProblem {
  if @exact_limit < 0 or @samples < 0 { fail :negative_count }
  if @tie_tolerance is some(tolerance) and not (tolerance.is_finite() and tolerance >= 0.0) {
    fail :bad_tie_tolerance
  }
}

// The count is none if it's too large for an Int.
fn Plan.method_for(self, assignment_count: Int?) -> Method? {
  if assignment_count is some(count) and count <= @exact_limit { return :exact }
  if @samples > 0 { :sampled } else { none }
}
