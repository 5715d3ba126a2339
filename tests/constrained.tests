// Checks tests that have an acceptance rule against worked answers.

import /randtest { ConstrainedReport, Plan, TestProblem, run, run_constrained }
import /src/acceptance { Answer }
import /src/design { Design, Trial }
import /src/tally { Bounds, Tail, Tally }
import ./helpers {
  accept_if, difference_in_means, exactly, fails_for_tenth, fall_in_pressure, is_about, one_treated,
  rejects_two_and_doubts_one, sampled, treated_total, twelve_practices,
}

data Calls { rule: Int = 0, statistic: Int = 0 }

fn run_counting_calls(
  design: Design,
  plan: Plan,
  draw_limit: Int,
  edit calls: Calls,
  rule: fn([Int]) -> Answer,
  statistic: fn([Int]) -> F64,
) -> ConstrainedReport {
  calls = Calls {}
  run_constrained(
    design,
    plan,
    draw_limit,
    labels => {
      calls.rule += 1
      rule(labels)
    },
    labels => {
      calls.statistic += 1
      statistic(labels)
    },
  )
}

fn ten_people() -> Design { Design.new(Trial { labels: [1, 0, 0, 1, 1, 0, 0, 1, 0, 1] }) }

fn ten_outcomes(labels: [Int]) -> F64 {
  difference_in_means([4, 2, 3, 7, 8, 6, 7, 11, 9, 13], labels)
}

fn test_ten_people(plan: Plan, draw_limit: Int, edit calls: Calls) -> ConstrainedReport {
  run_counting_calls(
    ten_people(),
    plan,
    draw_limit,
    edit calls,
    labels => accept_if(27 <= treated_total(labels) <= 28),
    ten_outcomes,
  )
}

test "an exact test compares the result with just the balanced assignments" {
  var calls = Calls {}
  found = test_ten_people(Plan { exact_limit: 252 }, 0, edit calls)
  expect calls == Calls { rule: 252, statistic: 40 }
  expect found.rejected == 212 and found.undecided == 0 and not found.fell_short
  expect found.report.tail == :greater and found.report.tally == Tally { tied: 1, less_extreme: 39 }
  expect found.report.p_value == exactly(0.05)
  expect run(ten_people(), Plan { exact_limit: 252 }, ten_outcomes).p_value == exactly(46.0 / 252.0)
}

test "an exact test makes no draws, so it can't fall short" {
  var calls = Calls {}
  found = test_ten_people(Plan { exact_limit: 252, samples: 99 }, 99, edit calls)
  expect calls == Calls { rule: 252, statistic: 40 } and not found.fell_short
}

test "a bad plan is refused before either is called, and for its draw limit last" {
  (plan, draw_limit, problem) = each(
    (Plan { exact_limit: 251 }, 0, TestProblem.too_many_assignments),
    (Plan { exact_limit: 251 }, -1, TestProblem.too_many_assignments),
    (Plan { samples: -1 }, -2, TestProblem.negative_count),
    (Plan { samples: 9, confidence: 1.0 }, 8, TestProblem.bad_confidence),
    (Plan { samples: 9, ties_within: -1.0 }, 8, TestProblem.bad_tie_tolerance),
    (Plan { samples: 9 }, 8, TestProblem.draw_limit_too_low),
    (Plan { exact_limit: 252, samples: 9 }, 8, TestProblem.draw_limit_too_low),
    (Plan { exact_limit: 252 }, -1, TestProblem.draw_limit_too_low),
  )

  var calls = Calls {}
  _ = test_ten_people(plan, draw_limit, edit calls) catch TestProblem(refusal) {
    expect refusal == problem and calls == Calls {}
    return
  }

  panic("the plan wasn't refused")
}

fn test_practices(plan: Plan, draw_limit: Int, edit calls: Calls) -> ConstrainedReport {
  run_counting_calls(
    twelve_practices(),
    plan,
    draw_limit,
    edit calls,
    labels => accept_if(11 <= labels.sum() <= 13),
    fall_in_pressure,
  )
}

test "a rule gets a label for each patient of a cluster trial" {
  var calls = Calls {}
  found = test_practices(Plan { exact_limit: 400 }, 0, edit calls)
  expect found.rejected == 72 and found.report.tail == :greater
  expect found.report.tally == Tally { more_extreme: 3, tied: 1, less_extreme: 324 }
  expect found.report.p_value == exactly(8.0 / 328.0)

  from_zero = test_practices(Plan { tail: :distance_from_zero, exact_limit: 400 }, 0, edit calls)
  expect from_zero.report.tally == Tally { more_extreme: 6, tied: 2, less_extreme: 320 }
}

test "drawing stops at the last sample, even if that's the last draw allowed" {
  var calls = Calls {}
  found = test_practices(sampled, each(1223, 30_000, Int.max_value()), edit calls)
  expect calls == Calls { rule: 1224, statistic: 1000 }
  expect found.rejected == 224 and not found.fell_short and found.report.tail == :greater
  expect found.report.tally == Tally { more_extreme: 9, tied: 6, less_extreme: 985 }
  expect found.report.p_value == exactly(0.03)
  expect is_about(found.report.confidence_interval, 0.012516, 0.053381)
}

test "a sample that falls short reports the samples that it has" {
  var calls = Calls {}
  expect test_practices(sampled, 1222, edit calls).fell_short

  found = test_practices(sampled, 999, edit calls)
  expect calls == Calls { rule: 1000, statistic: 823 }
  expect found.rejected == 177 and found.fell_short
  expect found.report.tally == Tally { more_extreme: 8, tied: 6, less_extreme: 809 }
  expect found.report.p_value == exactly(28.0 / 823.0)
  expect is_about(found.report.confidence_interval, 0.013630, 0.061565)

  expect test_practices(sampled, 998, edit calls) fails TestProblem.draw_limit_too_low
  expect calls == Calls {}
}

test "a rule that accepts everything changes nothing" {
  plan = Plan { ..sampled, samples: 9999 }
  found = run_constrained(twelve_practices(), plan, 9999, _ => :accept, fall_in_pressure)
  report = run(twelve_practices(), plan, fall_in_pressure)
  expect found == ConstrainedReport { report, rejected: 0, undecided: 0, fell_short: false }
  expect report.tally == Tally { more_extreme: 136, tied: 20, less_extreme: 9844 }
  expect report.p_value == exactly(0.0312)
}

// One of ten people is treated. The statistic is their number, and fails for the tenth.
fn test_one_treated(treated: Int, tail: Tail, edit calls: Calls) -> ConstrainedReport {
  design = one_treated(treated)
  run_counting_calls(
    design,
    Plan { tail, exact_limit: 10 },
    0,
    edit calls,
    rejects_two_and_doubts_one,
    fails_for_tenth,
  )
}

test "an assignment that the rule can't tell about widens the bounds, as a failure does" {
  var calls = Calls {}
  found = test_one_treated(8, :greater, edit calls)
  expect calls == Calls { rule: 10, statistic: 7 }
  expect found.rejected == 2 and found.undecided == 1
  expect found.report.tally == Tally { more_extreme: 1, tied: 1, less_extreme: 4, failed: 2 }
  expect found.report.p_value == Bounds { low: 0.25, high: 0.5 }
  expect test_one_treated(8, :less, edit calls).report.p_value == Bounds { low: 0.625, high: 0.875 }
  expect test_one_treated(8, :two_sided, edit calls).report.p_value
    == Bounds { low: 0.5, high: 1.0 }
}

test "there's no report unless the rule accepts the real assignment, and it has a result" {
  var calls = Calls {}
  expect test_one_treated(1, :greater, edit calls) fails TestProblem.real_assignment_rejected
  expect calls == Calls { rule: 1 }
  expect test_one_treated(3, :greater, edit calls) fails TestProblem.real_assignment_undecided
  expect calls == Calls { rule: 1 }
  expect test_one_treated(10, :greater, edit calls) fails TestProblem.real_evaluation_failed
  expect calls == Calls { rule: 1, statistic: 1 }
}

test "a rule that rejects every draw stops at the limit, with a p-value of 1" {
  real = List.filled_by(100, i => i % 2)
  plan = Plan { ..sampled, tail: each(Tail.all) }
  var calls = Calls {}
  found = run_counting_calls(
    Design.new(Trial { labels: real }),
    plan,
    5000,
    edit calls,
    labels => accept_if(labels == real),
    _ => 1.0,
  )
  expect calls == Calls { rule: 5001, statistic: 1 }
  expect found.rejected == 5000 and found.fell_short
  expect found.report.tally == Tally { tied: 1 } and found.report.p_value == exactly(1.0)
  expect 0.0 < found.report.confidence_interval.low < 1e-28
  expect found.report.confidence_interval.high == 1.0
}

// The rule accepts 40 of the 252 assignments, so 20 draws leave every sample short and a few with
// nothing, and 120 leave about half of them short.
test "90% intervals cover the exact p-value in at least 90% of runs, even if they fall short" {
  (tail, draw_limit) = (each(Tail.all), each(20, 120))
  var calls = Calls {}

  // The tolerance brings the exact p-value away from its floor.
  plan = Plan { tail, samples: 20, confidence: 0.9, ties_within: 1.0 }
  exact = test_ten_people(Plan { ..plan, exact_limit: 252 }, 20, edit calls).report.p_value.low

  var covered = 0, short = 0
  for seed in 0..u64(300) {
    found = test_ten_people(Plan { ..plan, seed }, draw_limit, edit calls)
    interval = found.report.confidence_interval
    if interval.low <= exact <= interval.high { covered += 1 }
    if found.fell_short { short += 1 }
  }

  expect covered >= 270 and short >= 100
}
