// Randomization tests that follow the way a trial's treatments were assigned.

import ./src/acceptance { Answer }
import ./src/assignment { Assignment, Label, has_same_counts }
import ./src/binomial
import ./src/design { Design, others_are_counted }
import ./src/evaluation {
  evaluate, extreme_evaluations, failed_evaluations, has_said_stop, is_told_to_stop,
  rejected_evaluations, tally_all, tally_sample, undecided_evaluations,
}
import ./src/listing { allowed_assignments }
import ./src/tally {
  Bounds, Comparison, SingleTail, Tail, Tally, default_tie_tolerance, doubling_keeps_order,
  smaller_tail,
}

// How to run a test.
pub data Plan {
  tail: Tail = :two_sided,
  // A design with at most this many assignments gets an exact test.
  exact_limit: Int = 0,
  // How many random assignments to draw from a larger design. If this is 0, such a design is
  // refused.
  samples: Int = 0,
  // The same seed and the same columns give the same draws.
  seed: u64 = 0,
  // The level of a sampled test's confidence interval, such as 0.99. It's needed unless samples
  // is 0.
  confidence: F64 = 0.99,
  // The tie tolerance: a statistic that's within this distance of the real result ties with it. If
  // this is 0, it's 1e-10 * max(1, |real result|), so set it if your statistic's whole range is
  // tiny, or your outcomes were ever in single precision. It should be above the rounding error and
  // below the smallest real difference in the statistic. To allow for no rounding, use DBL_MIN.
  ties_within: F64 = 0.0,
}

// Whether a test evaluated every allowed assignment, or a random sample.
pub type Method = exact | sampled

// What a test found.
pub data Report {
  method: Method,
  // The statistic of the real assignment.
  observed: F64,
  // The tolerance that was used.
  tie_tolerance: F64,
  // The tail that was tallied. In a two-sided test it's the smaller of greater and less, or greater
  // if they're equal. In any other it's the plan's.
  tail: SingleTail,
  tally: Tally,
  // The share of the evaluations that were at least as extreme as the real result, including that
  // one. `low` counts no failed evaluation as extreme, and `high` counts them all, so `high` is the
  // one to quote. They're equal if none failed. A two-sided test doubles both, up to 1.
  p_value: Bounds,
  // Where the exact p-value is, allowing for both sampling and failed evaluations. It contains
  // `p_value`, and equals it in an exact test.
  confidence_interval: Bounds,
}

// What a test with an acceptance rule found.
pub data ConstrainedReport {
  // This leaves out the assignments that the rule rejected.
  report: Report,
  // How many assignments the rule rejected, or in a sampled test how many draws.
  rejected: Size,
  // How many of the tally's failures were the rule's, because it couldn't tell.
  undecided: Size,
  // True if the draws ran out before there were as many samples as the plan asks for. The report is
  // then of the samples that there were.
  fell_short: Bool,
}

// What a test with a stop check found. With no acceptance rule, `rejected` and `undecided` are 0.
pub data StoppableReport {
  // This leaves out the assignments that the rule rejected.
  report: Report,
  // How many assignments the rule rejected, or in a sampled test how many draws.
  rejected: Size,
  // How many of the tally's failures were the rule's, because it couldn't tell.
  undecided: Size,
  // True if there are fewer samples than the plan asks for, because the test was stopped or the
  // draws ran out. The report is then of the samples that there were.
  fell_short: Bool,
  // True if the check said stop.
  was_stopped: Bool,
}

// Why a test has no report.
pub type TestProblem =
  | negative_count
  | bad_confidence
  | bad_tie_tolerance
  | too_many_assignments
  // The statistic failed on the real assignment, so there's nothing to compare the others with.
  | real_evaluation_failed
  // The next three are only for a test with an acceptance rule. Here draw_limit is below samples.
  | draw_limit_too_low
  | real_assignment_rejected
  // The rule couldn't tell about the real assignment.
  | real_assignment_undecided
  // A stop check ended an exact test. That takes the assignments in a fixed order, so those that it
  // had tried aren't a fair sample, and give no p-value.
  | exact_test_stopped
  // The design allows no assignment but the real one, so there's nothing to compare that with.
  | only_one_assignment

// Describes the problem in English.
export fn TestProblem.message(self) -> Text {
  match self {
    :negative_count => "exact_limit and samples can't be negative"
    :bad_confidence => "confidence must be more than 0 and less than 1"
    :bad_tie_tolerance => "ties_within must be finite and not negative"
    :too_many_assignments => "the design has more assignments than exact_limit, and samples is 0"
    :real_evaluation_failed => "the statistic failed on the real assignment"
    :draw_limit_too_low => "draw_limit can't be less than samples"
    :real_assignment_rejected => "the rule rejects the real assignment"
    :real_assignment_undecided => "the rule can't tell about the real assignment"
    :exact_test_stopped => "an exact test that's stopped has no p-value"
    :only_one_assignment =>
      "the design allows only the real assignment, so check the labels, strata, blocks and clusters"
  }
}

// Tests whether chance could explain the trial's result.
//
// `statistic` gets a label for each participant, in the order of the trial's columns, and can read
// them until it returns. It returns NaN if it fails. The first call is for the real assignment.
export fn run(design: Design, plan: Plan, statistic: fn([Label]) -> F64) -> Report
    fails TestProblem {
  // With no rule, every evaluation gets as far as the statistic.
  claim evaluate never returned :rejected
  claim evaluate never returned :undecided
  claim if succeeds { rejected_evaluations() == 0 }

  // Every assignment keeps each block's group counts.
  claim before evaluate(used, asked, _) {
    identical(used, design) and has_same_counts(asked, design.real)
  }

  // An exact test evaluates every such assignment, and none twice.
  spec is_exact = allowed_assignments(design.real).size <= plan.exact_limit
  claim if succeeds { (result.method == :exact) == is_exact }
  claim if succeeds and is_exact {
    every allowed: Assignment {
      if has_same_counts(allowed, design.real) { evaluate(assignment: allowed) called }
    }
  }

  claim before evaluate(_, asked, _) {
    if is_exact { not evaluate(assignment: asked) called }
  }

  // That's as many as the library counts. A sampled test evaluates the real assignment, and as many
  // draws as the plan asks for. Each evaluation is in the report's tally.
  claim if succeeds and is_exact { design.count() == evaluate.calls.size }
  claim if succeeds and not is_exact { evaluate.calls.size == 1 + plan.samples }
  claim if succeeds { result.tally.total() == evaluate.calls.size }

  // The others are compared with the statistic of the real assignment.
  claim if succeeds {
    any evaluate(_, asked, _) returned answer {
      asked == design.real and answer == :accepted(result.observed)
    }
  }

  // The tolerance is the plan's, or else the default. It's never negative, infinite or NaN.
  claim if succeeds {
    size = result.observed.abs()
    by_default = if not size.is_finite() { 0.0 } else if size > 1.0 { 1e-10 * size } else { 1e-10 }
    result.tie_tolerance == (if plan.ties_within == 0.0 { by_default } else { plan.ties_within })
  }

  claim if succeeds { 0.0 <= result.tie_tolerance < F64.infinity() }

  // The report's tail is the plan's, or for a two-sided test the one with fewer extreme results.
  claim if succeeds {
    greater = extreme_evaluations(comparison_for(:greater, result))
    less = extreme_evaluations(comparison_for(:less, result))
    smaller: Tail = if less < greater { :less } else { :greater }
    result.tail == (if plan.tail == :two_sided { smaller } else { plan.tail })
  }

  // The p-value is that tail's share of all the evaluations, in which ties count and failures raise
  // the top.
  claim if succeeds {
    extreme = extreme_evaluations(comparison_for(result.tail, result))
    result.tally.more_extreme + result.tally.tied == extreme
      and result.tally.failed == failed_evaluations()
      and result.p_value.low == plan.reported(F64(extreme) / F64(evaluate.calls.size))
      and result.p_value.high
        == plan.reported(F64(extreme + failed_evaluations()) / F64(evaluate.calls.size))
  }

  // A two-sided p-value is twice the smaller one-sided one, and at most 1.
  claim if succeeds and plan.tail == :two_sided {
    greater = extreme_evaluations(comparison_for(:greater, result))
    less = extreme_evaluations(comparison_for(:less, result))
    smaller = min(greater, less)
    result.p_value.low == doubled(F64(smaller) / F64(evaluate.calls.size))
      and result.p_value.high
        == doubled(F64(smaller + failed_evaluations()) / F64(evaluate.calls.size))
  }

  // It's never zero.
  claim if succeeds { 0.0 < result.p_value.low <= result.p_value.high <= 1.0 }

  // Nor is the interval. It contains the p-value, and equals it in an exact test.
  claim if succeeds {
    0.0 < result.confidence_interval.low <= result.p_value.low
      and result.p_value.high <= result.confidence_interval.high <= 1.0
  }

  claim if succeeds and is_exact { result.confidence_interval == result.p_value }

  // A sample's interval runs from the lower limit if no failed draw was extreme to the upper limit
  // if they all were. Each limit has half of the plan's risk. A two-sided test doubles both ends.
  claim if succeeds and not is_exact {
    (hits, failed) = (result.tally.extreme() - 1, result.tally.failed)
    risk = (1.0 - plan.confidence) / 2.0
    low = max(binomial.lower_limit(hits, plan.samples, risk), design.smallest_p_value())
    high = binomial.upper_limit(hits + failed, plan.samples, risk)
    share = result.tally.share()
    result.confidence_interval.low == plan.reported(min(low, share.low))
      and result.confidence_interval.high == plan.reported(max(high, share.high))
  }

  // A usable plan gets a report, if there's another assignment to compare the real one with, unless
  // the real one's evaluation fails. Any other test is refused before the statistic is called.
  spec is_usable = plan.is_valid() and (is_exact or plan.samples > 0)
  spec has_others = design.allows_another_assignment()
  claim if is_usable and has_others {
    succeeds or (evaluate.calls.size == 1 and failed_evaluations() == 1)
  }

  claim if not (is_usable and has_others) { fails and evaluate never called }
  claim (fails :only_one_assignment) == (is_usable and not has_others)

  run_constrained(design, plan, plan.samples, _ => :accept, statistic).report
}

// Tests a trial whose assignment was drawn only from those that a rule accepts.
//
// `rule` gets the same labels as `statistic`, and is asked once about each assignment or draw,
// starting with the real assignment. Only those that it accepts go on to `statistic`.
//
// A sampled test draws until it has `plan.samples` that aren't rejected, or has made `draw_limit`
// draws. That limit can't be less than `plan.samples`, even if the test is exact.
export fn run_constrained(
  design: Design,
  plan: Plan,
  draw_limit: Int,
  rule: fn([Label]) -> Answer,
  statistic: fn([Label]) -> F64,
) -> ConstrainedReport fails TestProblem {
  // With no check, nothing stops the test.
  claim is_told_to_stop never returned true

  // Every assignment keeps each block's group counts, and the real one comes first.
  claim before evaluate(used, asked, _) {
    identical(used, design) and has_same_counts(asked, design.real)
  }

  claim before evaluate(_, asked, _) { evaluate called or asked == design.real }

  // An exact test asks about every such assignment, and none twice. It can't fall short.
  spec is_exact = allowed_assignments(design.real).size <= plan.exact_limit
  claim if succeeds { (result.report.method == :exact) == is_exact }
  claim if succeeds and is_exact {
    every allowed: Assignment {
      if has_same_counts(allowed, design.real) { evaluate(assignment: allowed) called }
    }
  }

  claim before evaluate(_, asked, _) {
    if is_exact { not evaluate(assignment: asked) called }
  }

  claim if succeeds and is_exact {
    design.count() == evaluate.calls.size and not result.fell_short
  }

  // A sampled test has as many samples as the plan asks for, or else it used all its draws and says
  // that it fell short. The real assignment isn't a draw, and a rejected draw isn't a sample.
  claim if succeeds and not is_exact {
    draws = evaluate.calls.size - 1
    samples = draws - rejected_evaluations()
    draws <= draw_limit
      and (if result.fell_short {
        samples < plan.samples and draws == draw_limit
      } else {
        samples == plan.samples
      })
  }

  // It never draws past the limit, or once it has its samples.
  claim before evaluate(_, _, _) {
    if not is_exact {
      evaluate.calls.size <= draw_limit
        and evaluate.calls.size - rejected_evaluations() <= plan.samples
    }
  }

  // Each evaluation is either rejected or in the tally, where the undecided ones have failed.
  claim if succeeds {
    result.rejected == rejected_evaluations()
      and result.undecided == undecided_evaluations()
      and result.report.tally.failed == failed_evaluations()
      and result.report.tally.total() == evaluate.calls.size - rejected_evaluations()
  }

  // This tells `run`'s proof that a rule which never rejects leaves nothing out.
  claim if succeeds { result.rejected == 0 or evaluate returned :rejected }

  // The others are compared with the statistic of the real assignment, which the rule accepted.
  claim if succeeds {
    any evaluate(_, asked, _) returned answer {
      asked == design.real and answer == :accepted(result.report.observed)
    }
  }

  // The tolerance and the tail are as they are with no rule, and the p-value is that tail's share.
  claim if succeeds { plan.agrees_with_tolerance(result.report) }
  claim if succeeds { plan.agrees_with_tail(result.report) }
  claim if succeeds { plan.agrees_with_p_value(result.report) }

  // Neither it nor the interval is ever zero. The interval contains it, and equals it in an exact
  // test.
  claim if succeeds {
    (p_value, interval) = (result.report.p_value, result.report.confidence_interval)
    0.0 < interval.low <= p_value.low <= p_value.high <= interval.high <= 1.0
  }

  claim if succeeds and is_exact { result.report.confidence_interval == result.report.p_value }

  // A sample's interval is that of the samples that it has, with the whole design's floor.
  claim if succeeds and not is_exact {
    tally = result.report.tally
    (hits, samples) = (tally.extreme() - 1, tally.total() - 1)
    risk = (1.0 - plan.confidence) / 2.0
    low = max(binomial.lower_limit(hits, samples, risk), design.smallest_p_value())
    high = binomial.upper_limit(hits + tally.failed, samples, risk)
    result.report.confidence_interval.low == plan.reported(min(low, tally.share().low))
      and result.report.confidence_interval.high == plan.reported(max(high, tally.share().high))
  }

  // A usable plan gets a report, if the design allows another assignment, unless the real one is
  // rejected or its evaluation fails. Any other test is refused before the rule or the statistic is
  // called.
  spec is_usable = plan.is_valid() and (is_exact or plan.samples > 0) and draw_limit >= plan.samples
  spec has_others = design.allows_another_assignment()
  claim if is_usable and has_others {
    succeeds or (evaluate.calls.size == 1 and rejected_evaluations() + failed_evaluations() == 1)
  }

  claim if not (is_usable and has_others) { fails and evaluate never called }
  claim (fails :only_one_assignment) == (is_usable and not has_others)

  StoppableReport { report, rejected, undecided, fell_short, .. } =
    run_constrained_stoppable(design, plan, draw_limit, rule, statistic, _ => false)

  ConstrainedReport { report, rejected, undecided, fell_short }
}

// Runs the test of `run`, unless the caller stops it first.
//
// `should_stop` is asked once before each assignment or draw that follows the real one. It's told
// how many of those have been tried, and returns true to stop or false to go on. Its answer mustn't
// depend on the statistic's.
//
// A sample that's stopped reports on what it has tried. An exact test fails with
// `exact_test_stopped`.
export fn run_stoppable(
  design: Design,
  plan: Plan,
  statistic: fn([Label]) -> F64,
  should_stop: fn(Int) -> Bool,
) -> StoppableReport fails TestProblem {
  // With no rule, every evaluation gets as far as the statistic, so the draws never run out.
  claim evaluate never returned :rejected
  claim evaluate never returned :undecided
  claim if succeeds {
    rejected_evaluations() == 0 and result.fell_short == result.was_stopped
  }

  // A stopped sample has a report, and a stopped exact test has none.
  spec is_exact = allowed_assignments(design.real).size <= plan.exact_limit
  claim if has_said_stop() and is_exact { fails :exact_test_stopped }
  claim if has_said_stop() and not is_exact { succeeds and result.was_stopped }

  // The report is of the evaluations that were made.
  claim if succeeds { plan.agrees_with_tolerance(result.report) }
  claim if succeeds { plan.agrees_with_tail(result.report) }
  claim if succeeds { plan.agrees_with_p_value(result.report) }

  // A design with nothing to compare is refused before anything of the caller's is called.
  spec is_usable = plan.is_valid() and (is_exact or plan.samples > 0)
  spec has_others = design.allows_another_assignment()
  claim if not has_others {
    fails and evaluate never called and is_told_to_stop never called
  }

  claim (fails :only_one_assignment) == (is_usable and not has_others)

  run_constrained_stoppable(design, plan, plan.samples, _ => :accept, statistic, should_stop)
}

// Runs the test of `run_constrained`, unless the caller stops it first.
//
// `should_stop` works as it does in `run_stoppable`. An assignment or a draw has been tried whether
// the rule accepted it, rejected it or couldn't tell.
export fn run_constrained_stoppable(
  design: Design,
  plan: Plan,
  draw_limit: Int,
  rule: fn([Label]) -> Answer,
  statistic: fn([Label]) -> F64,
  should_stop: fn(Int) -> Bool,
) -> StoppableReport fails TestProblem {
  // Once the check has said stop, nothing is evaluated, and it isn't asked again.
  claim before evaluate(_, _, _) { not has_said_stop() }
  claim before is_told_to_stop(_, _) { not has_said_stop() }

  // It's asked once before each evaluation but the real one's, and told how many of those there
  // have been. It's asked at no other time.
  claim before evaluate(_, _, _) { is_told_to_stop.calls.size == evaluate.calls.size }
  claim before is_told_to_stop(tried, _) {
    tried == evaluate.calls.size - 1 and tried == is_told_to_stop.calls.size
  }

  claim is_told_to_stop.calls.size == max(evaluate.calls.size - 1, 0) + Int(has_said_stop())

  // It isn't asked if there's nothing left to do.
  spec is_exact = allowed_assignments(design.real).size <= plan.exact_limit
  claim before is_told_to_stop(tried, _) {
    if is_exact {
      tried < allowed_assignments(design.real).size - 1
    } else {
      tried < draw_limit and tried - rejected_evaluations() < plan.samples
    }
  }

  // A sample that's stopped has a report, which says so. Part of an exact test never has one.
  claim if succeeds { result.was_stopped == has_said_stop() }
  claim if has_said_stop() and is_exact { fails :exact_test_stopped }
  claim if has_said_stop() and not is_exact { succeeds and result.fell_short }

  // Every assignment keeps each block's group counts, and the real one comes first.
  claim before evaluate(used, asked, _) {
    identical(used, design) and has_same_counts(asked, design.real)
  }

  claim before evaluate(_, asked, _) { evaluate called or asked == design.real }

  // An exact test asks about every such assignment, and none twice. It can't fall short.
  claim if succeeds { (result.report.method == :exact) == is_exact }
  claim if succeeds and is_exact {
    every allowed: Assignment {
      if has_same_counts(allowed, design.real) { evaluate(assignment: allowed) called }
    }
  }

  claim before evaluate(_, asked, _) {
    if is_exact { not evaluate(assignment: asked) called }
  }

  claim if succeeds and is_exact {
    design.count() == evaluate.calls.size and not result.fell_short
  }

  // A sampled test has as many samples as the plan asks for, or else it was stopped or used all its
  // draws, and says that it fell short.
  claim if succeeds and not is_exact {
    draws = evaluate.calls.size - 1
    samples = draws - rejected_evaluations()
    draws <= draw_limit
      and (if result.fell_short {
        samples < plan.samples and result.was_stopped == (draws < draw_limit)
      } else {
        samples == plan.samples
      })
  }

  // It never draws past the limit, or once it has its samples.
  claim before evaluate(_, _, _) {
    if not is_exact {
      evaluate.calls.size <= draw_limit
        and evaluate.calls.size - rejected_evaluations() <= plan.samples
    }
  }

  // Each evaluation is either rejected or in the tally, where the undecided ones have failed.
  claim if succeeds {
    result.rejected == rejected_evaluations()
      and result.undecided == undecided_evaluations()
      and result.report.tally.failed == failed_evaluations()
      and result.report.tally.total() == evaluate.calls.size - rejected_evaluations()
  }

  // This tells `run`'s proof that a rule which never rejects leaves nothing out.
  claim if succeeds { result.rejected == 0 or evaluate returned :rejected }

  // The others are compared with the statistic of the real assignment, which the rule accepted.
  claim if succeeds {
    any evaluate(_, asked, _) returned answer {
      asked == design.real and answer == :accepted(result.report.observed)
    }
  }

  // The tolerance and the tail are as they are with no rule, and the p-value is that tail's share.
  claim if succeeds { plan.agrees_with_tolerance(result.report) }
  claim if succeeds { plan.agrees_with_tail(result.report) }
  claim if succeeds { plan.agrees_with_p_value(result.report) }

  // Neither it nor the interval is ever zero. The interval contains it, and equals it in an exact
  // test.
  claim if succeeds {
    (p_value, interval) = (result.report.p_value, result.report.confidence_interval)
    0.0 < interval.low <= p_value.low <= p_value.high <= interval.high <= 1.0
  }

  claim if succeeds and is_exact { result.report.confidence_interval == result.report.p_value }

  // A sample's interval is that of the samples that it has, with the whole design's floor.
  claim if succeeds and not is_exact {
    tally = result.report.tally
    (hits, samples) = (tally.extreme() - 1, tally.total() - 1)
    risk = (1.0 - plan.confidence) / 2.0
    low = max(binomial.lower_limit(hits, samples, risk), design.smallest_p_value())
    high = binomial.upper_limit(hits + tally.failed, samples, risk)
    result.report.confidence_interval.low == plan.reported(min(low, tally.share().low))
      and result.report.confidence_interval.high == plan.reported(max(high, tally.share().high))
  }

  // A usable plan that isn't stopped gets a report, if the design allows another assignment, unless
  // the real one is rejected or its evaluation fails. Any other test is refused before anything of
  // the caller's is called.
  spec is_usable = plan.is_valid() and (is_exact or plan.samples > 0) and draw_limit >= plan.samples
  spec has_others = design.allows_another_assignment()
  claim if is_usable and has_others and not has_said_stop() {
    succeeds or (evaluate.calls.size == 1 and rejected_evaluations() + failed_evaluations() == 1)
  }

  claim if not (is_usable and has_others) { fails and evaluate never called }
  claim (fails :only_one_assignment) == (is_usable and not has_others)

  plan.validate()
  method = plan.method_for(design.count()) else fail :too_many_assignments
  if draw_limit < plan.samples { fail :draw_limit_too_low }

  proof others_are_counted(design)
  if design.count() == 1 { fail :only_one_assignment }

  observed = match evaluate(design, design.real, rule, statistic) {
    :rejected => fail :real_assignment_rejected
    :undecided => fail :real_assignment_undecided
    :accepted(answer) => answer
  }

  if observed.is_nan() { fail :real_evaluation_failed }

  tie_tolerance = plan.tie_tolerance(observed)
  is_two_sided = plan.tail == :two_sided
  compared_tail: SingleTail = if is_two_sided { :greater } else { plan.tail }
  comparison = Comparison { tail: compared_tail, observed, tie_tolerance }
  progress = match method {
    :exact => tally_all(design, comparison, rule, statistic, should_stop)
    :sampled => tally_sample(
      design, comparison, plan.samples, draw_limit, plan.seed, rule, statistic, should_stop,
    )
  }

  // The assignments that come first aren't a fair sample.
  if method == :exact and progress.was_stopped { fail :exact_test_stopped }

  (tail, tally) = if is_two_sided {
    smaller_tail(progress.tally)
  } else {
    (compared_tail, progress.tally)
  }

  prove tally.tied >= 1 and tally.failed == failed_evaluations()
  prove tally.total() == evaluate.calls.size - progress.rejected
  prove tally.extreme() == extreme_evaluations(Comparison { tail, observed, tie_tolerance })

  (p_value, confidence_interval) = plan.bounds_for(tally, method, design.smallest_p_value())
  StoppableReport {
    report: Report { method, observed, tie_tolerance, tail, tally, p_value, confidence_interval },
    rejected: progress.rejected,
    undecided: progress.undecided,
    fell_short: method == :sampled and tally.total() - 1 < plan.samples,
    was_stopped: progress.was_stopped,
  }
}

spec fn comparison_for(tail: SingleTail, report: Report) -> Comparison {
  Comparison { tail, observed: report.observed, tie_tolerance: report.tie_tolerance }
}

// The tolerance is the plan's, or else the default. It's never negative, infinite or NaN.
spec fn Plan.agrees_with_tolerance(self, report: Report) -> Bool {
  size = report.observed.abs()
  by_default = if not size.is_finite() { 0.0 } else if size > 1.0 { 1e-10 * size } else { 1e-10 }
  report.tie_tolerance == (if @ties_within == 0.0 { by_default } else { @ties_within })
    and 0.0 <= report.tie_tolerance < F64.infinity()
}

// The report's tail is the plan's, or for a two-sided test the one with fewer extreme results.
spec fn Plan.agrees_with_tail(self, report: Report) -> Bool {
  greater = extreme_evaluations(comparison_for(:greater, report))
  less = extreme_evaluations(comparison_for(:less, report))
  smaller: Tail = if less < greater { :less } else { :greater }
  report.tail == (if @tail == :two_sided { smaller } else { @tail })
}

// The p-value is that tail's share of the evaluations that weren't rejected. Failures raise the
// top, whether they're the rule's or the statistic's.
spec fn Plan.agrees_with_p_value(self, report: Report) -> Bool {
  extreme = extreme_evaluations(comparison_for(report.tail, report))
  kept = evaluate.calls.size - rejected_evaluations()
  report.tally.more_extreme + report.tally.tied == extreme
    and report.p_value.low == @reported(F64(extreme) / F64(kept))
    and report.p_value.high == @reported(F64(extreme + failed_evaluations()) / F64(kept))
}

spec fn doubled(probability: F64) -> F64 { min(2.0 * probability, 1.0) }

// What the plan's test reports for a probability of the tail that it tallied.
spec fn Plan.reported(self, probability: F64) -> F64 {
  if @tail == :two_sided { doubled(probability) } else { probability }
}

spec fn Plan.is_valid(self) -> Bool {
  @exact_limit >= 0
    and (@samples == 0 or (@samples > 0 and 0.0 < @confidence < 1.0))
    and 0.0 <= @ties_within < F64.infinity()
}

fn Plan.validate(self) fails TestProblem {
  claim succeeds == @is_valid()

  if @exact_limit < 0 or @samples < 0 { fail :negative_count }
  if @samples > 0 and not (0.0 < @confidence < 1.0) { fail :bad_confidence }
  if not (@ties_within.is_finite() and @ties_within >= 0.0) { fail :bad_tie_tolerance }
}

// The count is none if it's too large for an Int.
fn Plan.method_for(self, assignment_count: Int?) -> Method? {
  if assignment_count is some(count) and count <= @exact_limit { return :exact }
  if @samples > 0 { :sampled } else { none }
}

fn Plan.tie_tolerance(self, observed: F64) -> F64 {
  claim if @is_valid() { 0.0 <= result < F64.infinity() }

  if @ties_within > 0.0 { @ties_within } else { default_tie_tolerance(observed) }
}

// Returns the p-value and the confidence interval that the plan's test reports for a tail's tally.
fn Plan.bounds_for(self, tally: Tally, method: Method, floor: F64) -> (Bounds, Bounds) {
  require tally.tied >= 1, floor > 0.0
  claim 0.0 < result.1.low <= result.0.low <= result.0.high <= result.1.high <= 1.0

  p_value = tally.share()
  confidence_interval = match method {
    :exact => p_value
    :sampled => sampling_interval(tally, @confidence, floor)
  }

  if @tail != :two_sided { return (p_value, confidence_interval) }
  proof doubling_keeps_order(p_value, confidence_interval)
  (p_value.doubled(), confidence_interval.doubled())
}

// Returns a confidence interval for the exact p-value, which is known to be at least `floor`. Each
// end supposes the worst of the failed evaluations, so it holds even if they weren't at random.
fn sampling_interval(tally: Tally, confidence: F64, floor: F64) -> Bounds {
  claim if tally.tied > 0 and floor > 0.0 {
    0.0 < result.low <= tally.share().low and tally.share().high <= result.high <= 1.0
  }

  // The real assignment wasn't drawn, so it's left out.
  draws = tally.total() - 1
  hits = tally.extreme() - 1

  risk = (1.0 - confidence) / 2.0
  low = max(binomial.lower_limit(hits, draws, risk), floor)
  high = binomial.upper_limit(hits + tally.failed, draws, risk)

  // A high floor or a low confidence could otherwise leave the estimate outside its own interval.
  estimate = tally.share()
  Bounds { low: min(low, estimate.low), high: max(high, estimate.high) }
}

// An interval starts where it would if no failed evaluation had been extreme, and ends where it
// would if they all had.
pub proof fn failures_count_both_ways(
  tally: Tally,
  none_extreme: Tally,
  all_extreme: Tally,
  confidence: F64,
  floor: F64,
) {
  require none_extreme.failed == 0, all_extreme.failed == 0
  require none_extreme.total() == tally.total(), none_extreme.extreme() == tally.extreme()
  require all_extreme.total() == tally.total(), all_extreme.less_extreme == tally.less_extreme

  claim if sampling_interval(tally, confidence, floor) returns interval
      and sampling_interval(none_extreme, confidence, floor) returns lowest
      and sampling_interval(all_extreme, confidence, floor) returns highest {
    identical(interval.low, lowest.low) and identical(interval.high, highest.high)
  }
}
