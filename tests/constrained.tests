// Checks tests that have an acceptance rule against worked answers.

import /randtest { ConstrainedReport, Plan, TestProblem, run, run_constrained }
import /src/acceptance { Answer }
import /src/design { Design, Trial }
import /src/tally { Bounds, Tail, Tally }
import ./helpers {
  accept_if, difference_in_means, exactly, fall_in_pressure, is_about, sampled, treated_total,
  twelve_practices,
}
import ./study { Calls, Diary, FakeDiary, Study, calls, one_of_ten_study, practices_study }

with Diary = FakeDiary {}

// The constrained trial of README.md.
fn ten_people() -> Study {
  design = Design.new(Trial { labels: [1, 0, 0, 1, 1, 0, 0, 1, 0, 1] })
  Study { design, rule: is_balanced, statistic: ten_outcomes }
}

fn is_balanced(labels: [Int]) -> Answer { accept_if(27 <= treated_total(labels) <= 28) }

fn ten_outcomes(labels: [Int]) -> F64 {
  difference_in_means([4, 2, 3, 7, 8, 6, 7, 11, 9, 13], labels)
}

test "an exact test compares the result with just the balanced assignments" {
  found = ten_people().with_rule(Plan { exact_limit: 252 }, 0)
  expect calls() == Calls { rule: 252, statistic: 40 }
  expect found.rejected == 212 and found.undecided == 0 and not found.fell_short
  expect found.report.tail == :greater and found.report.tally == Tally { tied: 1, less_extreme: 39 }
  expect found.report.p_value == exactly(0.05)

  without_rule = run(ten_people().design, Plan { exact_limit: 252 }, ten_outcomes)
  expect without_rule.p_value == exactly(46.0 / 252.0)
}

test "an exact test makes no draws, so it can't fall short" {
  found = ten_people().with_rule(Plan { exact_limit: 252, samples: 99 }, 99)
  expect calls() == Calls { rule: 252, statistic: 40 } and not found.fell_short
}

test "a bad plan is refused before either is called, and for its draw limit last" {
  (plan, draw_limit, problem) = each(
    (Plan { exact_limit: 251 }, 0, TestProblem.too_many_assignments),
    (Plan { exact_limit: 251 }, -1, TestProblem.too_many_assignments),
    (Plan { samples: -1 }, -2, TestProblem.negative_count),
    (Plan { samples: 9, confidence: 1.0 }, 8, TestProblem.bad_confidence),
    (Plan { samples: 9, ties_within: -1.0 }, 8, TestProblem.bad_tie_tolerance),
    (Plan { samples: 9 }, 8, TestProblem.draw_limit_too_low),
    (Plan { exact_limit: 252, samples: 9 }, 8, TestProblem.draw_limit_too_low),
    (Plan { exact_limit: 252 }, -1, TestProblem.draw_limit_too_low),
  )

  _ = ten_people().with_rule(plan, draw_limit) catch TestProblem(refusal) {
    expect refusal == problem and calls() == Calls {}
    return
  }

  panic("the plan wasn't refused")
}

test "a rule gets a label for each patient of a cluster trial" {
  found = practices_study().with_rule(Plan { exact_limit: 400 }, 0)
  expect found.rejected == 72 and found.report.tail == :greater
  expect found.report.tally == Tally { more_extreme: 3, tied: 1, less_extreme: 324 }
  expect found.report.p_value == exactly(8.0 / 328.0)

  from_zero = practices_study().with_rule(Plan { tail: :distance_from_zero, exact_limit: 400 }, 0)
  expect from_zero.report.tally == Tally { more_extreme: 6, tied: 2, less_extreme: 320 }
}

test "drawing stops at the last sample, even if that's the last draw allowed" {
  found = practices_study().with_rule(sampled, each(1223, 30_000, Int.max_value()))
  expect calls() == Calls { rule: 1224, statistic: 1000 }
  expect found.rejected == 224 and not found.fell_short and found.report.tail == :greater
  expect found.report.tally == Tally { more_extreme: 9, tied: 6, less_extreme: 985 }
  expect found.report.p_value == exactly(0.03)
  expect is_about(found.report.confidence_interval, 0.012516, 0.053381)
}

test "a sample that falls short reports the samples that it has" {
  expect practices_study().with_rule(sampled, 1222).fell_short

  found = practices_study().with_rule(sampled, 999)
  expect calls() == Calls { rule: 1000, statistic: 823 }
  expect found.rejected == 177 and found.fell_short
  expect found.report.tally == Tally { more_extreme: 8, tied: 6, less_extreme: 809 }
  expect found.report.p_value == exactly(28.0 / 823.0)
  expect is_about(found.report.confidence_interval, 0.013630, 0.061565)

  expect practices_study().with_rule(sampled, 998) fails TestProblem.draw_limit_too_low
  expect calls() == Calls {}
}

test "a rule that accepts everything changes nothing" {
  plan = Plan { ..sampled, samples: 9999 }
  found = run_constrained(twelve_practices(), plan, 9999, _ => :accept, fall_in_pressure)
  report = run(twelve_practices(), plan, fall_in_pressure)
  expect found == ConstrainedReport { report, rejected: 0, undecided: 0, fell_short: false }
  expect report.tally == Tally { more_extreme: 136, tied: 20, less_extreme: 9844 }
  expect report.p_value == exactly(0.0312)
}

fn test_one_of_ten(treated: Int, tail: Tail) -> ConstrainedReport {
  one_of_ten_study(treated).with_rule(Plan { tail, exact_limit: 10 }, 0)
}

test "an assignment that the rule can't tell about widens the bounds, as a failure does" {
  found = test_one_of_ten(8, :greater)
  expect calls() == Calls { rule: 10, statistic: 7 }
  expect found.rejected == 2 and found.undecided == 1
  expect found.report.tally == Tally { more_extreme: 1, tied: 1, less_extreme: 4, failed: 2 }
  expect found.report.p_value == Bounds { low: 0.25, high: 0.5 }
  expect test_one_of_ten(8, :less).report.p_value == Bounds { low: 0.625, high: 0.875 }
  expect test_one_of_ten(8, :two_sided).report.p_value == Bounds { low: 0.5, high: 1.0 }
}

test "there's no report unless the rule accepts the real assignment, and it has a result" {
  expect test_one_of_ten(1, :greater) fails TestProblem.real_assignment_rejected
  expect calls() == Calls { rule: 1 }
  expect test_one_of_ten(3, :greater) fails TestProblem.real_assignment_undecided
  expect calls() == Calls { rule: 1 }
  expect test_one_of_ten(10, :greater) fails TestProblem.real_evaluation_failed
  expect calls() == Calls { rule: 1, statistic: 1 }
}

fn accepts_only(real: [Int], labels: [Int]) -> Answer { accept_if(labels == real) }
fn always_one(_labels: [Int]) -> F64 { 1.0 }

test "a rule that rejects every draw stops at the limit, with a p-value of 1" {
  real = List.filled_by(100, i => i % 2)
  plan = Plan { ..sampled, tail: each(Tail.all) }
  study = Study {
    design: Design.new(Trial { labels: real }),
    rule: accepts_only(real, _),
    statistic: always_one,
  }

  found = study.with_rule(plan, 5000)
  expect calls() == Calls { rule: 5001, statistic: 1 }
  expect found.rejected == 5000 and found.fell_short
  expect found.report.tally == Tally { tied: 1 } and found.report.p_value == exactly(1.0)
  expect 0.0 < found.report.confidence_interval.low < 1e-28
  expect found.report.confidence_interval.high == 1.0
}

// The rule accepts 40 of the 252 assignments, so 20 draws leave every sample short and a few with
// nothing, and 120 leave about half of them short.
test "90% intervals cover the exact p-value in at least 90% of runs, even if they fall short" {
  (tail, draw_limit) = (each(Tail.all), each(20, 120))

  // The tolerance brings the exact p-value away from its floor.
  plan = Plan { tail, samples: 20, confidence: 0.9, ties_within: 1.0 }
  exact = ten_people().with_rule(Plan { ..plan, exact_limit: 252 }, 20).report.p_value.low

  var covered = 0, short = 0
  for seed in 0..u64(300) {
    found = ten_people().with_rule(Plan { ..plan, seed }, draw_limit)
    interval = found.report.confidence_interval
    if interval.low <= exact <= interval.high { covered += 1 }
    if found.fell_short { short += 1 }
  }

  expect covered >= 270 and short >= 100
}
