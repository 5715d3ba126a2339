// Compares counting, and tests that have an acceptance rule, with the slow model.

import random
import /randtest { Plan, run }
import /src/acceptance { Answer, AnswerCounts, count_accepted }
import /src/tally { Tail }
import /tests/helpers { contains }
import /tests/study { Diary, FakeDiary, given_to_rule, given_to_statistic }
import ./bridge { design_of, run_with_failures, study_of }
import ./model {
  Person, all_allowed, answer_of, draw_people, given, make_people, make_rule, p_value_among, score,
}

with Diary = FakeDiary {}

test "counting asks a rule about each assignment once, and adds up its answers" (seed: u64) {
  var rng = random.new(seed)
  people = draw_people(edit rng)
  allowed = all_allowed(people)
  var rule = make_rule(people, seed, Answer.all), asked = List<List<Int>>()
  rule[people.map(person => person.label)] = each(Answer.all)
  counts = count_accepted(design_of(people), allowed.size, labels => {
    asked.push(copy labels)
    answer_of(rule, labels)
  })

  expect asked.sorted() == allowed
  expect counts == AnswerCounts {
    accepted: given(:accept, rule, allowed).size,
    rejected: given(:reject, rule, allowed).size,
    undecided: given(:cannot_tell, rule, allowed).size,
  }
}

test "an exact test asks the rule about each assignment, and evaluates the accepted" (seed: u64) {
  people = make_people(seed)
  allowed = all_allowed(people)
  rule = make_rule(people, seed, Answer.all)
  found = study_of(people, rule).with_rule(Plan { exact_limit: 1000 }, 0)
  (asked, evaluated) = (given_to_rule(), given_to_statistic())
  expect asked[0] == people.map(person => person.label) and asked.sorted() == allowed
  expect evaluated == given(:accept, rule, asked)
  expect found.rejected == given(:reject, rule, allowed).size
  expect found.undecided == given(:cannot_tell, rule, allowed).size
  expect found.report.tally.failed == found.undecided
  expect found.report.tally.total() == allowed.size - found.rejected
}

test "a constrained p-value is the model's, and is as rarely small as it should be" (
  seed: u64,
  tail: Tail,
) {
  people = make_people(seed)
  rule = make_rule(people, seed, [:accept, :reject])
  accepted = given(:accept, rule, all_allowed(people))
  p_values = accepted.map(real => {
    trial = List.filled_by(people.size, i => Person { ..people[i], label: real[i] })
    p_value = study_of(trial, rule).with_rule(Plan { tail, exact_limit: 1000 }, 0).report.p_value
    expect p_value.low == p_value_among(accepted, trial, tail) and p_value.high == p_value.low
    p_value.low
  })

  for level in p_values {
    expect F64(p_values.count(p => p <= level)) / F64(p_values.size) <= level
  }
}

test "a constrained sample is a plain one's draws, less the rejected" (seed: u64, tail: Tail) {
  people = make_people(seed)
  rule = make_rule(people, seed, Answer.all)
  plan = Plan { tail, samples: each(1, 12), seed }
  draw_limit = plan.samples + each(0, 5, 100)

  (_, plain) = run_with_failures(people, Plan { ..plan, samples: draw_limit })
  var expected = List<List<Int>>(), kept = List<List<Int>>()
  for labels in plain {
    expected.push(labels)
    if rule[labels] != :reject { kept.push(labels) }
    if kept.size == 1 + plan.samples { break }
  }

  found = study_of(people, rule).with_rule(plan, draw_limit)
  (asked, evaluated) = (given_to_rule(), given_to_statistic())
  expect asked == expected and evaluated == given(:accept, rule, expected)
  expect found.rejected == expected.size - kept.size
  expect found.undecided == given(:cannot_tell, rule, expected).size
  expect found.fell_short == (kept.size < 1 + plan.samples)
  if kept.size == 1 {
    expect found.report.p_value.low == 1.0 and found.report.confidence_interval.high == 1.0
    return
  }

  // The report is that of a plain test, of just as many samples, that got the same answers.
  var answers = kept.reversed()
    .map(labels => if rule[labels] == :accept { F64(score(people, labels)) } else { F64.nan() })

  expect found.report == run(design_of(people), Plan { ..plan, samples: kept.size - 1 }, _ => {
    answers.pop() else panic("there were too many calls")
  })
}

test "the bounds hold what they would have been, however the undecided were decided" (
  seed: u64,
  tail: Tail,
) {
  people = make_people(seed)
  rule = make_rule(people, seed, Answer.all)
  var decided = make_rule(people, seed +% 1, [:accept, :reject])
  for labels, answer in rule {
    if answer != :cannot_tell { decided[labels] = answer }
  }

  plan = Plan { tail, exact_limit: each(0, 1000), samples: 20, seed }
  draw_limit = each(20, 30, 1000)
  report = study_of(people, rule).with_rule(plan, draw_limit).report
  whole = study_of(people, decided).with_rule(plan, draw_limit).report
  expect contains(report.p_value, whole.p_value)
  expect contains(report.confidence_interval, whole.confidence_interval)
}

// The seeds are fixed, since a fair sampler would fail for a few.
test "a constrained sample favors no accepted assignment" {
  seed = u64(each(0..30))
  people = make_people(seed)
  rule = make_rule(people, seed, [:accept, :reject])
  accepted = given(:accept, rule, all_allowed(people))
  _ = study_of(people, rule).with_rule(Plan { samples: 400 * accepted.size, seed }, 1_000_000)
  evaluated = given_to_statistic()

  // The standard deviation is under 20.
  for labels in accepted {
    expect 320 <= evaluated[1..].count(seen => seen == labels) <= 480
  }
}
