// What the tests in randtest.stet promise, with one name and one wording for each promise. None of
// it is built.
//
// An evaluation is one call of `evaluate`, which asks the rule and then, if that accepts, the
// statistic. proved.stet ties it, and `is_told_to_stop`, to the calls of the caller's functions.
//
// The tolerance, the doubling and the interval repeat the code's arithmetic on purpose. If they
// shared it, one slip would change both.

import /randtest { Plan, Report }
import ./assignment { Assignment, has_same_counts }
import ./binomial
import ./design { Design }
import ./evaluation {
  evaluate, extreme_evaluations, failed_evaluations, has_said_stop, is_told_to_stop,
  rejected_evaluations, undecided_evaluations,
}
import ./listing { allowed_assignments }
import ./tally { Bounds, Comparison, SingleTail, Tail, Tally }

// ---- Which tests go ahead ----

pub spec fn is_exact(design: Design, plan: Plan) -> Bool {
  allowed_assignments(design.real).size <= plan.exact_limit
}

// True if there's no fault in the plan, whatever the design.
pub spec fn is_valid(plan: Plan) -> Bool {
  opaque
  plan.exact_limit >= 0
    and (plan.samples == 0 or (plan.samples > 0 and 0.0 < plan.confidence < 1.0))
    and 0.0 <= plan.ties_within < F64.infinity()
}

// True if there's no fault in the plan or the draw limit, for this design.
spec fn is_usable(design: Design, plan: Plan, draw_limit: Int) -> Bool {
  is_valid(plan) and (is_exact(design, plan) or plan.samples > 0) and draw_limit >= plan.samples
}

pub spec fn can_start(design: Design, plan: Plan, draw_limit: Int) -> Bool {
  opaque
  is_usable(design, plan, draw_limit) and design.allows_another_assignment()
}

// True if the only thing wrong is that the design allows no assignment but the real one.
pub spec fn has_nothing_to_compare(design: Design, plan: Plan, draw_limit: Int) -> Bool {
  opaque
  is_usable(design, plan, draw_limit) and not design.allows_another_assignment()
}

// A test only fails if it can't start, the real assignment is rejected or its evaluation fails, or
// it's an exact test that's stopped. So a sample that's stopped has a report.
pub spec fn may_fail(design: Design, plan: Plan, draw_limit: Int) -> Bool {
  if has_said_stop() {
    is_exact(design, plan)
  } else {
    not can_start(design, plan, draw_limit)
      or (evaluate.calls.size == 1 and rejected_evaluations() + failed_evaluations() == 1)
  }
}

// ---- The calls ----

// These three hold as each evaluation starts. As one rule, they're too much for the prover's
// search.

// A test that can't start evaluates nothing, and a sample only draws while it may.
pub spec fn may_evaluate(design: Design, plan: Plan, draw_limit: Int) -> Bool {
  can_start(design, plan, draw_limit) and (is_exact(design, plan) or can_draw(plan, draw_limit))
}

// Every assignment keeps each block's group counts, and the real one comes first.
pub spec fn is_allowed(design: Design, used: Design, asked: Assignment) -> Bool {
  identical(used, design)
    and has_same_counts(asked, design.real)
    and (evaluate called or asked == design.real)
}

// An exact test evaluates no assignment twice.
pub spec fn is_new_if_exact(design: Design, plan: Plan, asked: Assignment) -> Bool {
  if is_exact(design, plan) { not evaluate(assignment: asked) called }
}

// How many evaluations have followed the real assignment's. It's -1 before that one.
spec fn tried() -> Int { evaluate.calls.size - 1 }

// A rejected draw isn't a sample.
spec fn samples() -> Int { tried() - rejected_evaluations() }

// A sample never draws past the limit, or once it has its samples.
spec fn can_draw(plan: Plan, draw_limit: Int) -> Bool {
  tried() < draw_limit and samples() < plan.samples
}

// ---- The stop check ----

// As each evaluation starts, the check has said go on once for each but the real assignment's, and
// has said nothing else.
pub spec fn has_leave_to_evaluate() -> Bool {
  not has_said_stop() and is_told_to_stop.calls.size == evaluate.calls.size
}

// The check is asked at most once after each evaluation, and told how many have been tried. It
// isn't asked once it has said stop, or if there's nothing left to do.
pub spec fn may_ask_check(design: Design, plan: Plan, draw_limit: Int, told: Int) -> Bool {
  has_more_assignments = evaluate.calls.size < allowed_assignments(design.real).size
  not has_said_stop()
    and told == tried()
    and told == is_told_to_stop.calls.size
    and (if is_exact(design, plan) { has_more_assignments } else { can_draw(plan, draw_limit) })
}

// By the end, each answer of the check's has been acted on, by an evaluation or a stop.
pub spec fn has_obeyed_check() -> Bool {
  is_told_to_stop.calls.size == max(tried(), 0) + Int(has_said_stop())
}

// ---- The report ----

// What every test promises of its report, apart from `has_right_interval`.
pub spec fn is_right_report(design: Design, plan: Plan, draw_limit: Int, report: Report) -> Bool {
  can_start(design, plan, draw_limit)
    and (report.method == :exact) == is_exact(design, plan)
    and has_real_result(design, report)
    and is_right_tolerance(plan, report.observed, report.tie_tolerance)
    and has_right_tail(plan, report)
    and has_right_tally(report)
    and has_right_p_value(plan, report)
    and has_twice_the_smaller_tail(plan, report)
    and is_never_zero(report)
    and (if is_exact(design, plan) {
      has_tried_every_assignment(design)
    } else {
      has_drawn_all_it_could(plan, draw_limit)
    })
}

// The others are compared with the statistic of the real assignment, which the rule accepted.
spec fn has_real_result(design: Design, report: Report) -> Bool {
  any evaluate(_, asked, _) returned answer {
    asked == design.real and answer == :accepted(report.observed)
  }
}

// The tolerance is the plan's, or else the default. It's never negative, infinite or NaN.
pub spec fn is_right_tolerance(plan: Plan, observed: F64, tolerance: F64) -> Bool {
  opaque
  size = observed.abs()
  by_default = if not size.is_finite() { 0.0 } else if size > 1.0 { 1e-10 * size } else { 1e-10 }
  tolerance == (if plan.ties_within == 0.0 { by_default } else { plan.ties_within })
    and 0.0 <= tolerance < F64.infinity()
}

// The report's tail is the plan's, or for a two-sided test the one with fewer extreme results.
spec fn has_right_tail(plan: Plan, report: Report) -> Bool {
  smaller: Tail = if extreme_in(:less, report) < extreme_in(:greater, report) {
    :less
  } else {
    :greater
  }

  report.tail == (if plan.tail == :two_sided { smaller } else { plan.tail })
}

// Each evaluation that wasn't rejected is in the tally, where the undecided ones have failed.
spec fn has_right_tally(report: Report) -> Bool {
  report.tally.total() == kept()
    and report.tally.more_extreme + report.tally.tied == extreme_in(report.tail, report)
    and report.tally.failed == failed_evaluations()
}

// The p-value is the tally's extreme share, in which ties count. Failures raise the top.
pub spec fn has_right_p_value(plan: Plan, report: Report) -> Bool {
  opaque
  Tally { more_extreme, tied, less_extreme, failed } = report.tally
  all = F64(more_extreme + tied + less_extreme + failed)
  report.p_value.low == reported(plan, F64(more_extreme + tied) / all)
    and report.p_value.high == reported(plan, F64(more_extreme + tied + failed) / all)
}

// A two-sided p-value is twice the smaller one-sided one, and at most 1. This follows from the tail
// and the p-value above, but is said without the report's tail, so that a slip there would show.
spec fn has_twice_the_smaller_tail(plan: Plan, report: Report) -> Bool {
  smaller = min(extreme_in(:greater, report), extreme_in(:less, report))
  plan.tail != :two_sided or is_twice_share(report.p_value, smaller, failed_evaluations(), kept())
}

pub spec fn is_twice_share(p_value: Bounds, extreme: Int, failed: Int, all: Int) -> Bool {
  opaque
  p_value.low == doubled(F64(extreme) / F64(all))
    and p_value.high == doubled(F64(extreme + failed) / F64(all))
}

// Neither the p-value nor the interval that contains it is ever zero, or more than 1.
pub spec fn is_never_zero(report: Report) -> Bool {
  opaque
  (p_value, interval) = (report.p_value, report.confidence_interval)
  0.0 < interval.low <= p_value.low <= p_value.high <= interval.high <= 1.0
}

// An exact test evaluates every assignment that keeps each block's group counts, and that's as many
// as the library counts.
spec fn has_tried_every_assignment(design: Design) -> Bool {
  design.count() == evaluate.calls.size and every allowed: Assignment {
    if has_same_counts(allowed, design.real) { evaluate(assignment: allowed) called }
  }
}

// A sample ends with all its samples, or with no draws left, or else just because it was stopped.
spec fn has_drawn_all_it_could(plan: Plan, draw_limit: Int) -> Bool {
  tried() <= draw_limit
    and samples() <= plan.samples
    and has_said_stop() == can_draw(plan, draw_limit)
}

// An exact test's interval is its p-value. A sample's runs from the lower limit if no failed draw
// was extreme to the upper limit if they all were. Each limit has half of the plan's risk, and the
// floor is the whole design's.
//
// It can't be part of `is_right_report`. A spec function may only call what's proved to return,
// which the limits aren't, so this is an ordinary function that each test claims directly.
pub fn has_right_interval(design: Design, plan: Plan, report: Report) -> Bool {
  if report.method == :exact { return report.confidence_interval == report.p_value }

  (tally, interval) = (report.tally, report.confidence_interval)
  (hits, draws) = (tally.extreme() - 1, tally.total() - 1)
  risk = (1.0 - plan.confidence) / 2.0
  low = max(binomial.lower_limit(hits, draws, risk), design.smallest_p_value())
  high = binomial.upper_limit(hits + tally.failed, draws, risk)
  interval.low == reported(plan, min(low, tally.share().low))
    and interval.high == reported(plan, max(high, tally.share().high))
}

// What a report says of the rule's answers.
pub spec fn has_counted_answers(rejected: Int, undecided: Int) -> Bool {
  rejected == rejected_evaluations() and undecided == undecided_evaluations()
}

// A test falls short just if it's sampled, and has fewer samples than the plan asks for.
pub spec fn has_fallen_short(design: Design, plan: Plan) -> Bool {
  not is_exact(design, plan) and samples() < plan.samples
}

// How many of the evaluations weren't rejected, including the real assignment's.
spec fn kept() -> Int { evaluate.calls.size - rejected_evaluations() }

// How many of them were at least as extreme as the real result, in this tail.
spec fn extreme_in(tail: SingleTail, report: Report) -> Int {
  extreme_evaluations(Comparison {
    tail,
    observed: report.observed,
    tie_tolerance: report.tie_tolerance,
  })
}

// What the plan's test reports for a probability of the tail that it tallied.
fn reported(plan: Plan, probability: F64) -> F64 {
  if plan.tail == :two_sided { doubled(probability) } else { probability }
}

fn doubled(probability: F64) -> F64 { min(2.0 * probability, 1.0) }
