// Randomization tests that follow the way a trial's treatments were assigned.
//
// `run_constrained_stoppable` does the work, and the other three tests call it with a rule that
// accepts everything or a check that never stops. Each promise is worded once, in
// src/promises.stet, and each test names those that it makes.

import ./src/acceptance { Answer }
import ./src/assignment { Label }
import ./src/binomial
import ./src/design { Design, others_are_counted }
import ./src/evaluation {
  accepts_all, evaluate, extreme_evaluations, failed_evaluations, has_accepted_all, has_said_stop,
  is_told_to_stop, never_stops, rejected_evaluations, tally_all, tally_sample,
}
import ./src/promises {
  can_start, has_counted_answers, has_fallen_short, has_leave_to_evaluate, has_nothing_to_compare,
  has_obeyed_check, has_right_interval, has_right_p_value, is_allowed, is_exact, is_never_zero,
  is_new_if_exact, is_right_report, is_right_tolerance, is_twice_share, is_valid, may_ask_check,
  may_evaluate, may_fail,
}
import ./src/tally {
  Bounds, Comparison, SingleTail, Tail, Tally, default_tie_tolerance, doubling_keeps_order,
  smaller_tail,
}

// How to run a test.
pub data Plan {
  tail: Tail = :two_sided,
  // A design with at most this many assignments gets an exact test.
  exact_limit: Int = 0,
  // How many random assignments to draw from a larger design. If this is 0, such a design is
  // refused.
  samples: Int = 0,
  // The same seed and the same columns give the same draws.
  seed: u64 = 0,
  // The level of a sampled test's confidence interval, such as 0.99. It's needed unless samples
  // is 0.
  confidence: F64 = 0.99,
  // The tie tolerance: a statistic that's within this distance of the real result ties with it. If
  // this is 0, it's 1e-10 * max(1, |real result|), so set it if your statistic's whole range is
  // tiny, or your outcomes were ever in single precision. It should be above the rounding error and
  // below the smallest real difference in the statistic. To allow for no rounding, use DBL_MIN.
  ties_within: F64 = 0.0,
}

// Whether a test evaluated every allowed assignment, or a random sample.
pub type Method = exact | sampled

// What a test found.
pub data Report {
  method: Method,
  // The statistic of the real assignment.
  observed: F64,
  // The tolerance that was used.
  tie_tolerance: F64,
  // The tail that was tallied. In a two-sided test it's the smaller of greater and less, or greater
  // if they're equal. In any other it's the plan's.
  tail: SingleTail,
  tally: Tally,
  // The share of the evaluations that were at least as extreme as the real result, including that
  // one. `low` counts no failed evaluation as extreme, and `high` counts them all, so `high` is the
  // one to quote. They're equal if none failed. A two-sided test doubles both, up to 1.
  p_value: Bounds,
  // Where the exact p-value is, allowing for both sampling and failed evaluations. It contains
  // `p_value`, and equals it in an exact test.
  confidence_interval: Bounds,
}

// What a test with an acceptance rule found.
pub data ConstrainedReport {
  // This leaves out the assignments that the rule rejected.
  report: Report,
  // How many assignments the rule rejected, or in a sampled test how many draws.
  rejected: Size,
  // How many of the tally's failures were the rule's, because it couldn't tell.
  undecided: Size,
  // True if the draws ran out before there were as many samples as the plan asks for. The report is
  // then of the samples that there were.
  fell_short: Bool,
}

// What a test with a stop check found. With no acceptance rule, `rejected` and `undecided` are 0.
pub data StoppableReport {
  // This leaves out the assignments that the rule rejected.
  report: Report,
  // How many assignments the rule rejected, or in a sampled test how many draws.
  rejected: Size,
  // How many of the tally's failures were the rule's, because it couldn't tell.
  undecided: Size,
  // True if there are fewer samples than the plan asks for, because the test was stopped or the
  // draws ran out. The report is then of the samples that there were.
  fell_short: Bool,
  // True if the check said stop.
  was_stopped: Bool,
}

// Why a test has no report.
pub type TestProblem =
  | negative_count
  | bad_confidence
  | bad_tie_tolerance
  | too_many_assignments
  // The statistic failed on the real assignment, so there's nothing to compare the others with.
  | real_evaluation_failed
  // The next three are only for a test with an acceptance rule. Here draw_limit is below samples.
  | draw_limit_too_low
  | real_assignment_rejected
  // The rule couldn't tell about the real assignment.
  | real_assignment_undecided
  // A stop check ended an exact test. That takes the assignments in a fixed order, so those that it
  // had tried aren't a fair sample, and give no p-value.
  | exact_test_stopped
  // The design allows no assignment but the real one, so there's nothing to compare that with.
  | only_one_assignment

// Describes the problem in English.
export fn TestProblem.message(self) -> Text {
  match self {
    :negative_count => "exact_limit and samples can't be negative"
    :bad_confidence => "confidence must be more than 0 and less than 1"
    :bad_tie_tolerance => "ties_within must be finite and not negative"
    :too_many_assignments => "the design has more assignments than exact_limit, and samples is 0"
    :real_evaluation_failed => "the statistic failed on the real assignment"
    :draw_limit_too_low => "draw_limit can't be less than samples"
    :real_assignment_rejected => "the rule rejects the real assignment"
    :real_assignment_undecided => "the rule can't tell about the real assignment"
    :exact_test_stopped => "an exact test that's stopped has no p-value"
    :only_one_assignment =>
      "the design allows only the real assignment, so check the labels, strata, blocks and clusters"
  }
}

// Tests whether chance could explain the trial's result.
//
// `statistic` gets a label for each participant, in the order of the trial's columns, and can read
// them until it returns. It returns NaN if it fails. The first call is for the real assignment.
export fn run(design: Design, plan: Plan, statistic: fn([Label]) -> F64) -> Report
    fails TestProblem {
  // Every test promises these.
  claim before evaluate(_, _, _) { may_evaluate(design, plan, plan.samples) }
  claim before evaluate(used, asked, _) { is_allowed(design, used, asked) }
  claim before evaluate(_, asked, _) { is_new_if_exact(design, plan, asked) }
  claim if succeeds { is_right_report(design, plan, plan.samples, result) }
  claim if succeeds { has_right_interval(design, plan, result) }
  claim if fails { may_fail(design, plan, plan.samples) }
  claim (fails :only_one_assignment) == has_nothing_to_compare(design, plan, plan.samples)

  // With no rule and no check, nothing is left out, so a sample has all that the plan asks for.
  claim has_accepted_all()
  claim not has_said_stop()
  claim if succeeds {
    rejected_evaluations() == 0 and not has_fallen_short(design, plan)
  }

  run_constrained(design, plan, plan.samples, _ => :accept, statistic).report
}

// Tests a trial whose assignment was drawn only from those that a rule accepts.
//
// `rule` gets the same labels as `statistic`, and is asked once about each assignment or draw,
// starting with the real assignment. Only those that it accepts go on to `statistic`.
//
// A sampled test draws until it has `plan.samples` that aren't rejected, or has made `draw_limit`
// draws. That limit can't be less than `plan.samples`, even if the test is exact.
export fn run_constrained(
  design: Design,
  plan: Plan,
  draw_limit: Int,
  rule: fn([Label]) -> Answer,
  statistic: fn([Label]) -> F64,
) -> ConstrainedReport fails TestProblem {
  // Every test promises these.
  claim before evaluate(_, _, _) { may_evaluate(design, plan, draw_limit) }
  claim before evaluate(used, asked, _) { is_allowed(design, used, asked) }
  claim before evaluate(_, asked, _) { is_new_if_exact(design, plan, asked) }
  claim if succeeds { is_right_report(design, plan, draw_limit, result.report) }
  claim if succeeds { has_right_interval(design, plan, result.report) }
  claim if fails { may_fail(design, plan, draw_limit) }
  claim (fails :only_one_assignment) == has_nothing_to_compare(design, plan, draw_limit)

  // The report says what it leaves out.
  claim if succeeds { has_counted_answers(result.rejected, result.undecided) }
  claim if succeeds { result.fell_short == has_fallen_short(design, plan) }

  // With no check, nothing stops the test.
  claim not has_said_stop()

  // The proof of `run` relies on this.
  claim if (succeeds or fails) and accepts_all(rule) {
    has_accepted_all() and rejected_evaluations() == 0
  }

  StoppableReport { report, rejected, undecided, fell_short, .. } =
    run_constrained_stoppable(design, plan, draw_limit, rule, statistic, _ => false)

  ConstrainedReport { report, rejected, undecided, fell_short }
}

// Runs the test of `run`, unless the caller stops it first.
//
// `should_stop` is asked once before each assignment or draw that follows the real one. It's told
// how many of those have been tried, and returns true to stop or false to go on. Its answer mustn't
// depend on the statistic's.
//
// A sample that's stopped reports on what it has tried. An exact test fails with
// `exact_test_stopped`.
export fn run_stoppable(
  design: Design,
  plan: Plan,
  statistic: fn([Label]) -> F64,
  should_stop: fn(Int) -> Bool,
) -> StoppableReport fails TestProblem {
  // Every test promises these.
  claim before evaluate(_, _, _) { may_evaluate(design, plan, plan.samples) }
  claim before evaluate(used, asked, _) { is_allowed(design, used, asked) }
  claim before evaluate(_, asked, _) { is_new_if_exact(design, plan, asked) }
  claim if succeeds { is_right_report(design, plan, plan.samples, result.report) }
  claim if succeeds { has_right_interval(design, plan, result.report) }
  claim if fails { may_fail(design, plan, plan.samples) }
  claim (fails :only_one_assignment) == has_nothing_to_compare(design, plan, plan.samples)

  // The report says what it leaves out.
  claim if succeeds { has_counted_answers(result.rejected, result.undecided) }
  claim if succeeds { result.fell_short == has_fallen_short(design, plan) }

  // The check is asked before each evaluation that follows the real one, and is obeyed.
  claim before evaluate(_, _, _) { has_leave_to_evaluate() }
  claim before is_told_to_stop(told, _) { may_ask_check(design, plan, plan.samples, told) }
  claim has_obeyed_check()
  claim if succeeds { result.was_stopped == has_said_stop() }
  claim if has_said_stop() and is_exact(design, plan) { fails :exact_test_stopped }

  // With no rule, nothing is left out, so the draws never run out.
  claim has_accepted_all()
  claim if succeeds {
    rejected_evaluations() == 0 and result.fell_short == result.was_stopped
  }

  run_constrained_stoppable(design, plan, plan.samples, _ => :accept, statistic, should_stop)
}

// Runs the test of `run_constrained`, unless the caller stops it first.
//
// `should_stop` works as it does in `run_stoppable`. An assignment or a draw has been tried whether
// the rule accepted it, rejected it or couldn't tell.
export fn run_constrained_stoppable(
  design: Design,
  plan: Plan,
  draw_limit: Int,
  rule: fn([Label]) -> Answer,
  statistic: fn([Label]) -> F64,
  should_stop: fn(Int) -> Bool,
) -> StoppableReport fails TestProblem {
  // Every test promises these.
  claim before evaluate(_, _, _) { may_evaluate(design, plan, draw_limit) }
  claim before evaluate(used, asked, _) { is_allowed(design, used, asked) }
  claim before evaluate(_, asked, _) { is_new_if_exact(design, plan, asked) }
  claim if succeeds { is_right_report(design, plan, draw_limit, result.report) }
  claim if succeeds { has_right_interval(design, plan, result.report) }
  claim if fails { may_fail(design, plan, draw_limit) }
  claim (fails :only_one_assignment) == has_nothing_to_compare(design, plan, draw_limit)

  // The report says what it leaves out.
  claim if succeeds { has_counted_answers(result.rejected, result.undecided) }
  claim if succeeds { result.fell_short == has_fallen_short(design, plan) }

  // The check is asked before each evaluation that follows the real one, and is obeyed.
  claim before evaluate(_, _, _) { has_leave_to_evaluate() }
  claim before is_told_to_stop(told, _) { may_ask_check(design, plan, draw_limit, told) }
  claim has_obeyed_check()
  claim if succeeds { result.was_stopped == has_said_stop() }
  claim if has_said_stop() and is_exact(design, plan) { fails :exact_test_stopped }

  // The other three tests' proofs rely on these. Naming the outcome makes them claims about the end
  // of the call, which are the only ones that may ask what a callback would answer.
  claim if (succeeds or fails) and accepts_all(rule) {
    has_accepted_all() and rejected_evaluations() == 0
  }

  claim if (succeeds or fails) and never_stops(should_stop) { not has_said_stop() }

  method = plan.method_for(design, draw_limit)
  observed = match evaluate(design, design.real, rule, statistic) {
    :rejected => fail :real_assignment_rejected
    :undecided => fail :real_assignment_undecided
    :accepted(answer) => answer
  }

  if observed.is_nan() { fail :real_evaluation_failed }

  comparison = plan.comparison_with(observed)

  // The real result ties with itself. Saying so here spares the later steps from comparing floats.
  prove extreme_evaluations(comparison) == 1
  prove extreme_evaluations(Comparison { ..comparison, tail: :less }) == 1
  prove failed_evaluations() == 0 and rejected_evaluations() == 0

  progress = match method {
    :exact => tally_all(design, comparison, rule, statistic, should_stop)
    :sampled => tally_sample(
      design, comparison, plan.samples, draw_limit, plan.seed, rule, statistic, should_stop,
    )
  }

  // The assignments that come first aren't a fair sample.
  if method == :exact and progress.was_stopped { fail :exact_test_stopped }

  (tail, tally) = if plan.tail == :two_sided {
    smaller_tail(progress.tally)
  } else {
    (comparison.tail, progress.tally)
  }

  prove tally.tied >= 1 and tally.failed == failed_evaluations()
  prove tally.total() == evaluate.calls.size - rejected_evaluations()
  prove tally.extreme() == extreme_evaluations(Comparison { ..comparison, tail })
  prove if plan.tail == :two_sided {
    greater = extreme_evaluations(Comparison { ..comparison, tail: :greater })
    less = extreme_evaluations(Comparison { ..comparison, tail: :less })
    tally.extreme() == min(greater, less) and (tail == :less) == (less < greater)
  }

  StoppableReport {
    report: plan.report_on(design, method, Comparison { ..comparison, tail }, tally),
    rejected: progress.rejected,
    undecided: progress.undecided,
    fell_short: method == :sampled and tally.total() - 1 < plan.samples,
    was_stopped: progress.was_stopped,
  }
}

// Chooses between an exact test and a sample, or refuses the test before any call of the caller's.
fn Plan.method_for(self, design: Design, draw_limit: Int) -> Method fails TestProblem {
  claim succeeds == can_start(design, self, draw_limit)
  claim (fails :only_one_assignment) == has_nothing_to_compare(design, self, draw_limit)
  claim if succeeds {
    is_valid(self) and (result == :exact) == is_exact(design, self)
  }

  if @exact_limit < 0 or @samples < 0 { fail :negative_count }
  if @samples > 0 and not (0.0 < @confidence < 1.0) { fail :bad_confidence }
  if not (@ties_within.is_finite() and @ties_within >= 0.0) { fail :bad_tie_tolerance }

  is_within_limit = design.count() is some(count) and count <= @exact_limit
  if not is_within_limit and @samples == 0 { fail :too_many_assignments }
  if draw_limit < @samples { fail :draw_limit_too_low }

  proof others_are_counted(design)
  if design.count() == 1 { fail :only_one_assignment }

  if is_within_limit { :exact } else { :sampled }
}

// A two-sided test tallies :greater, and picks its side at the end.
fn Plan.comparison_with(self, observed: F64) -> Comparison {
  require not observed.is_nan()
  claim identical(result.observed, observed)
  claim result.tail == (if @tail == :two_sided { :greater } else { @tail })
  claim if is_valid(self) {
    is_right_tolerance(self, result.observed, result.tie_tolerance)
  }

  tail: SingleTail = if @tail == :two_sided { :greater } else { @tail }
  tie_tolerance = if @ties_within > 0.0 { @ties_within } else { default_tie_tolerance(observed) }
  Comparison { tail, observed, tie_tolerance }
}

// Works out the p-value and the confidence interval from the tally of the comparison's tail.
fn Plan.report_on(
  self,
  design: Design,
  method: Method,
  comparison: Comparison,
  tally: Tally,
) -> Report {
  require tally.tied >= 1
  claim result.method == method and result.tail == comparison.tail and result.tally == tally
  claim identical(result.observed, comparison.observed)
  claim identical(result.tie_tolerance, comparison.tie_tolerance)
  claim has_right_p_value(self, result) and is_never_zero(result)
  claim has_right_interval(design, self, result)
  claim if @tail == :two_sided {
    is_twice_share(result.p_value, tally.extreme(), tally.failed, tally.total())
  }

  var p_value = tally.share()
  var confidence_interval = match method {
    :exact => p_value
    :sampled => sampling_interval(tally, @confidence, design.smallest_p_value())
  }

  if @tail == :two_sided {
    proof doubling_keeps_order(p_value, confidence_interval)
    p_value = p_value.doubled()
    confidence_interval = confidence_interval.doubled()
  }

  Comparison { tail, observed, tie_tolerance } = comparison
  Report { method, observed, tie_tolerance, tail, tally, p_value, confidence_interval }
}

// Returns a confidence interval for the exact p-value, which is known to be at least `floor`. Each
// end supposes the worst of the failed evaluations, so it holds even if they weren't at random.
fn sampling_interval(tally: Tally, confidence: F64, floor: F64) -> Bounds {
  claim if tally.tied > 0 and floor > 0.0 {
    0.0 < result.low <= tally.share().low and tally.share().high <= result.high <= 1.0
  }

  // The real assignment wasn't drawn, so it's left out.
  draws = tally.total() - 1
  hits = tally.extreme() - 1

  risk = (1.0 - confidence) / 2.0
  low = max(binomial.lower_limit(hits, draws, risk), floor)
  high = binomial.upper_limit(hits + tally.failed, draws, risk)

  // A high floor or a low confidence could otherwise leave the estimate outside its own interval.
  estimate = tally.share()
  Bounds { low: min(low, estimate.low), high: max(high, estimate.high) }
}

// An interval starts where it would if no failed evaluation had been extreme, and ends where it
// would if they all had.
pub proof fn failures_count_both_ways(
  tally: Tally,
  none_extreme: Tally,
  all_extreme: Tally,
  confidence: F64,
  floor: F64,
) {
  require none_extreme.failed == 0, all_extreme.failed == 0
  require none_extreme.total() == tally.total(), none_extreme.extreme() == tally.extreme()
  require all_extreme.total() == tally.total(), all_extreme.less_extreme == tally.less_extreme

  claim if sampling_interval(tally, confidence, floor) returns interval
      and sampling_interval(none_extreme, confidence, floor) returns lowest
      and sampling_interval(all_extreme, confidence, floor) returns highest {
    identical(interval.low, lowest.low) and identical(interval.high, highest.high)
  }
}
