// Compares tests that have a stop check with the slow model, and with those that have none.

import random
import /randtest { ConstrainedReport, Plan, StoppableReport, TestProblem, run, run_stoppable }
import /src/acceptance { Answer }
import /src/tally { Tail }
import /tests/study { Call, Diary, FakeDiary, given_to_rule }
import ./bridge { design_of, study_of }
import ./model { Rule, given, make_people, make_rule, score, true_p_value }

with Diary = FakeDiary {}

// The calls of a test with a check, given the assignments that it would ask about with none.
fn calls_until(stop_at: Int, rule: Rule, assignments: [List<Int>]) -> List<Call> {
  var calls = List<Call>()
  for i, labels in assignments {
    if i > 0 { calls.push(:check(i - 1)) }
    if i - 1 == stop_at { break }
    calls.push(:rule(labels))
    if rule[labels] == :accept { calls.push(:statistic(labels)) }
  }

  calls
}

test "a test that's never stopped makes the calls of one with no check, and has its report" (
  seed: u64,
  tail: Tail,
) {
  people = make_people(seed)
  rule = make_rule(people, seed, Answer.all)
  study = study_of(people, rule)
  plan = Plan { tail, exact_limit: each(0, 1000), samples: 12, seed }
  draw_limit = each(12, 100)
  found = study.with_rule(plan, draw_limit)
  asked = given_to_rule()
  ConstrainedReport { report, rejected, undecided, fell_short } = found

  // This check would say stop if it were asked once more.
  stop_at = asked.size - 1
  expect study.with_rule_and_check(plan, draw_limit, stop_at)
    == StoppableReport { report, rejected, undecided, fell_short, was_stopped: false }
  expect Diary.entries() == calls_until(stop_at, rule, asked)

  plain = run(design_of(people), plan, labels => F64(score(people, labels)))
  expect run_stoppable(design_of(people), plan, labels => F64(score(people, labels)), _ => false)
    == StoppableReport {
      report: plain,
      rejected: 0,
      undecided: 0,
      fell_short: false,
      was_stopped: false,
    }
}

test "wherever a sample is stopped, it ends at once and reports on its draws so far" (
  seed: u64,
  tail: Tail,
) {
  people = make_people(seed)
  rule = make_rule(people, seed, Answer.all)
  study = study_of(people, rule)
  plan = Plan { tail, samples: 8, seed }
  draw_limit = each(8, 100)
  _ = study.with_rule(plan, draw_limit)
  asked = given_to_rule()
  for stop_at in 0..asked.size - 1 {
    found = study.with_rule_and_check(plan, draw_limit, stop_at)
    expect Diary.entries() == calls_until(stop_at, rule, asked)
    expect found.was_stopped and found.fell_short

    tried = asked[1..1 + stop_at]
    expect found.rejected == given(:reject, rule, tried).size
    expect found.undecided == given(:cannot_tell, rule, tried).size

    // The report is that of a whole test, of just as many samples.
    samples = stop_at - found.rejected
    if samples == 0 {
      expect found.report.p_value.low == 1.0 and found.report.confidence_interval.high == 1.0
    } else {
      expect found.report == study.with_rule(Plan { ..plan, samples }, 100).report
    }
  }
}

test "wherever an exact test is stopped, it ends at once with no report" (seed: u64) {
  people = make_people(seed)
  rule = make_rule(people, seed, Answer.all)
  study = study_of(people, rule)
  plan = Plan { exact_limit: 1000 }
  _ = study.with_rule(plan, 0)
  asked = given_to_rule()
  for stop_at in 0..asked.size - 1 {
    expect study.with_rule_and_check(plan, 0, stop_at) fails TestProblem.exact_test_stopped
    expect Diary.entries() == calls_until(stop_at, rule, asked)
  }
}

test "90% intervals cover the exact p-value in at least 90% of runs that are stopped at random" {
  tail = each(Tail.all)
  var covered = 0
  for seed in 0..u64(100) {
    people = make_people(seed)
    var rng = random.stream(seed, 1)
    plan = Plan { tail, samples: 1_000_000, seed, confidence: 0.9 }
    found = run_stoppable(
      design_of(people),
      plan,
      labels => F64(score(people, labels)),
      _ => rng.chance(0.01),
    )
    expect found.was_stopped

    interval = found.report.confidence_interval
    if interval.low <= true_p_value(people, tail) <= interval.high { covered += 1 }
  }

  expect covered >= 90
}
