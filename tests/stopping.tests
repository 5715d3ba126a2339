// Checks tests that have a stop check against worked answers.

import /randtest { Plan, StoppableReport, TestProblem, run, run_constrained_stoppable }
import /src/acceptance { Answer }
import /src/tally { Bounds, Tally }
import ./helpers {
  exactly, fall_in_pressure, is_about, last_five_treated, sampled, twelve_practices,
}
import ./study { Calls, Diary, FakeDiary, calls, one_of_ten_study, practices_study }

with Diary = FakeDiary {}

fn first_numbers(count: Size) -> List<Int> { List.filled_by(count, i => i) }

const long = Plan { ..sampled, samples: 9999 }

test "a stopped sample reports on the draws that it has tried" {
  found = practices_study().with_check(long, 500)
  expect calls() == Calls { statistic: 501, told: first_numbers(501) }
  expect found.was_stopped and found.fell_short and found.rejected == 0 and found.undecided == 0
  expect found.report.tail == :greater
  expect found.report.tally == Tally { more_extreme: 9, tied: 3, less_extreme: 489 }
  expect found.report.p_value == exactly(24.0 / 501.0)
  expect is_about(found.report.confidence_interval, 0.017385, 0.090047)
}

test "the check isn't asked after the last sample" {
  found = practices_study().with_check(long, 9999)
  expect calls() == Calls { statistic: 10_000, told: first_numbers(9999) }
  expect not found.was_stopped and not found.fell_short
  expect found.report.tally == Tally { more_extreme: 136, tied: 20, less_extreme: 9844 }
  expect found.report.p_value == exactly(0.0312)
}

test "a sample that's stopped before its first draw rules nothing out" {
  found = practices_study().with_check(long, 0)
  expect calls() == Calls { statistic: 1, told: [0] }
  expect found.was_stopped and found.fell_short
  expect found.report.tally == Tally { tied: 1 } and found.report.p_value == exactly(1.0)
  expect found.report.confidence_interval == Bounds { low: 0.005, high: 1.0 }
}

test "an exact test that isn't stopped has its usual report" {
  plan = Plan { exact_limit: 400 }
  found = practices_study().with_check(plan, -1)
  expect calls() == Calls { statistic: 400, told: first_numbers(399) }
  expect found.report.method == :exact and not found.was_stopped and not found.fell_short
  expect found.report.tail == :greater
  expect found.report.tally == Tally { more_extreme: 6, tied: 1, less_extreme: 393 }
  expect found.report.p_value == exactly(0.035)
  expect found.report == run(twelve_practices(), plan, fall_in_pressure)
}

test "a stopped sample reports what one that ran out of draws there would" {
  found = practices_study().with_rule_and_check(sampled, 30_000, 999)
  expect calls() == Calls { rule: 1000, statistic: 823, told: first_numbers(1000) }
  expect found.was_stopped and found.fell_short and found.rejected == 177
  expect found.report.tally == Tally { more_extreme: 8, tied: 6, less_extreme: 809 }
  expect found.report.p_value == exactly(28.0 / 823.0)
  expect is_about(found.report.confidence_interval, 0.013630, 0.061565)

  expect practices_study().with_rule_and_check(sampled, 999, 999)
    == StoppableReport { ..found, was_stopped: false }
  expect calls() == Calls { rule: 1000, statistic: 823, told: first_numbers(999) }
}

test "the check is told of rejected and undecided draws, and a stopped report keeps them" {
  plan = Plan { ..sampled, tail: :greater }
  found = one_of_ten_study(8).with_rule_and_check(plan, 5000, 200)
  expect calls() == Calls { rule: 201, statistic: 146, told: first_numbers(201) }
  expect found.was_stopped and found.fell_short and found.rejected == 38 and found.undecided == 17
  expect found.report.tally == Tally { more_extreme: 19, tied: 26, less_extreme: 81, failed: 37 }
  expect found.report.p_value == Bounds { low: 45.0 / 163.0, high: 82.0 / 163.0 }
  expect is_about(found.report.confidence_interval, 0.186419, 0.603004)
}

test "a stopped two-sided sample picks its tail from the answers that it has" {
  first_answers = [Answer.accept, :reject, :cannot_tell, :reject]
  first_results = [5.0, 1.0]
  var asked = 0, evaluated = 0
  found = run_constrained_stoppable(
    last_five_treated(),
    Plan { samples: 99, confidence: 0.9 },
    99,
    _ => {
      asked += 1
      first_answers.get(asked - 1) else :accept
    },
    _ => {
      evaluated += 1
      first_results.get(evaluated - 1) else 9.0
    },
    tried => tried == 21,
  )

  expect found.was_stopped and found.fell_short and found.rejected == 2 and found.undecided == 1
  expect found.report.tail == :less
  expect found.report.tally == Tally { more_extreme: 1, tied: 1, less_extreme: 17, failed: 1 }
  expect found.report.p_value == Bounds { low: 0.2, high: 0.3 }
  expect is_about(found.report.confidence_interval, 2.0 / 252.0, 0.591604)
}

test "a test that's refused never asks the check" {
  (treated, draw_limit, problem, expected) = each(
    (1, 5000, TestProblem.real_assignment_rejected, Calls { rule: 1 }),
    (3, 5000, TestProblem.real_assignment_undecided, Calls { rule: 1 }),
    (10, 5000, TestProblem.real_evaluation_failed, Calls { rule: 1, statistic: 1 }),
    (8, 998, TestProblem.draw_limit_too_low, Calls {}),
  )

  plan = Plan { ..sampled, tail: :greater }
  study = one_of_ten_study(treated)
  _ = study.with_rule_and_check(plan, draw_limit, 0) catch TestProblem(refusal) {
    expect refusal == problem and calls() == expected
    return
  }

  panic("the test wasn't refused")
}

// The real assignment is skipped when its turn comes.
test "an exact test asks the check before each assignment but the real one" {
  found = one_of_ten_study(each(4..10)).with_rule_and_check(Plan { exact_limit: 10 }, 0, 9)
  expect calls() == Calls { rule: 10, statistic: 7, told: first_numbers(9) }
  expect not found.was_stopped and not found.fell_short
}

test "an exact test that's stopped ends at once, with no p-value" {
  plan = Plan { exact_limit: 400, samples: each(0, 999) }
  stop_at = each(0, 1, 200, 398)
  study = practices_study()
  expect study.with_rule_and_check(plan, 999, stop_at) fails TestProblem.exact_test_stopped
  expect calls().rule == 1 + stop_at and calls().told == first_numbers(1 + stop_at)

  expect study.with_check(plan, stop_at) fails TestProblem.exact_test_stopped
  expect calls() == Calls { statistic: 1 + stop_at, told: first_numbers(1 + stop_at) }
}
