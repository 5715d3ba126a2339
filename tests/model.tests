// Compares the library with a slow model, which tries every way to label the participants and
// keeps those that the spec allows. The model calls nothing of the library's.

import random { Rng }
import /randtest {
  ConstrainedReport, Plan, Report, StoppableReport, TestProblem, run, run_stoppable,
}
import /src/acceptance { Answer, AnswerCounts, count_accepted }
import /src/design { Design, Trial }
import /src/tally { Bounds, Tail }
import ./study { Call, Diary, FakeDiary, Study, given_to_rule, given_to_statistic }

with Diary = FakeDiary {}

const arms = 3

data Person { label: Int, stratum: Int, block: Int, cluster: Int, outcome: Int }

// Makes up to six clusters of uneven sizes, with their members scattered through the list.
fn draw_people(edit rng: Rng) -> List<Person> {
  var people = List<Person>()
  (strata, blocks) = (rng.between(1, 2), rng.between(1, 2))
  for cluster in 0..rng.between(1, 6) {
    (label, stratum, block) = (rng.below(arms), rng.below(strata), rng.below(blocks))
    for _ in 0..(if cluster < 2 { rng.between(1, 2) } else { 1 }) {
      people.push(Person { label, stratum, block, cluster, outcome: rng.between(-2, 2) })
    }
  }

  rng.shuffle(edit people)
  people
}

// Makes a trial that can be tested, because one of its blocks has more than one label.
fn make_people(seed: u64) -> List<Person> {
  var rng = random.new(seed)
  loop {
    people = draw_people(edit rng)
    if people.any(a => people.any(b => can_trade_labels(a, b))) { return people }
  }
}

fn can_trade_labels(a: Person, b: Person) -> Bool {
  a.stratum == b.stratum and a.block == b.block and a.label != b.label
}

fn design_of(people: [Person]) -> Design {
  labels = people.map(person => person.label)
  strata = people.map(person => person.stratum)
  blocks = people.map(person => person.block)
  clusters = people.map(person => person.cluster)
  Design.new(Trial {
    labels,
    strata,
    blocks,
    clusters,
    uses_strata: true,
    uses_blocks: true,
    uses_clusters: true,
  })
}

fn is_allowed(people: [Person], labels: [Int]) -> Bool {
  for i, a in people {
    for j, b in people {
      if a.cluster == b.cluster and labels[i] != labels[j] { return false }
    }
  }

  var counted = Set<Int>(), surplus = Map<(Int, Int, Int), Int>()
  for i, person in people {
    if counted.has(person.cluster) { continue }
    counted.add(person.cluster)
    surplus.get_or_insert((person.stratum, person.block, labels[i]), 0) += 1
    surplus.get_or_insert((person.stratum, person.block, person.label), 0) -= 1
  }

  surplus.all((_, count) => count == 0)
}

fn all_allowed(people: [Person]) -> List<List<Int>> {
  var allowed = List<List<Int>>()
  for code in 0..arms.pow(people.size) {
    labels = List.filled_by(people.size, i => code / arms.pow(i) % arms)
    if is_allowed(people, labels) { allowed.push(labels) }
  }

  allowed.sorted()
}

// Small whole numbers make ties common.
fn score(people: [Person], labels: [Int]) -> Int {
  var total = 0
  for i, person in people { total += labels[i] * person.outcome }
  total
}

fn true_p_value(people: [Person], tail: Tail) -> F64 {
  p_value_among(all_allowed(people), people, tail)
}

fn p_value_among(assignments: [List<Int>], people: [Person], tail: Tail) -> F64 {
  real = score(people, people.map(person => person.label))
  scores = assignments.map(labels => score(people, labels))
  greater = scores.count(other => other >= real)
  less = scores.count(other => other <= real)
  extreme = match tail {
    :two_sided => min(2 * min(greater, less), scores.size)
    :greater => greater
    :less => less
    :distance_from_zero => scores.count(other => other.abs() >= real.abs())
  }

  F64(extreme) / F64(scores.size)
}

test "an exact test asks about the real assignment, and then each other one once" (seed: u64) {
  people = make_people(seed)
  var asked = List<List<Int>>()
  report = run(design_of(people), Plan { exact_limit: 1000 }, labels => {
    asked.push(copy labels)
    0.0
  })

  expect asked[0] == people.map(person => person.label)
  expect asked.sorted() == all_allowed(people)
  expect design_of(people).count() == asked.size
  expect report.tally.tied == asked.size
}

test "an exact p-value is the model's" (seed: u64, tail: Tail) {
  people = make_people(seed)
  plan = Plan { tail, exact_limit: 1000 }
  p_value = run(design_of(people), plan, labels => F64(score(people, labels))).p_value
  expect p_value.low == true_p_value(people, tail)
  expect p_value.high == p_value.low
}

test "a two-sided p-value doesn't depend on the statistic's zero, or on its sign" (
  seed: u64,
  shift: i16,
) {
  people = make_people(seed)
  plan = Plan { exact_limit: each(0, 1000), samples: 40, seed }
  sign = each(1, -1)
  plain = run(design_of(people), plan, labels => F64(score(people, labels)))
  moved = run(design_of(people), plan, labels => F64(sign * score(people, labels) + shift))
  expect moved.p_value == plain.p_value
  expect moved.confidence_interval == plain.confidence_interval
}

test "the bounds hold the true p-value, whichever evaluations fail" (seed: u64, tail: Tail) {
  people = make_people(seed)
  var rng = random.stream(seed, 1), calls = 0, failures = 0
  report = run(design_of(people), Plan { tail, exact_limit: 1000 }, labels => {
    calls += 1
    if calls == 1 or rng.chance(0.7) { return F64(score(people, labels)) }
    failures += 1
    F64.nan()
  })

  expect report.tally.failed == failures and report.tally.total() == calls
  expect report.p_value.low <= true_p_value(people, tail) <= report.p_value.high

  // Doubling may have put both ends at 1.
  is_capped = tail == :two_sided and report.p_value.low == 1.0
  expect (report.p_value.low < report.p_value.high) == (failures > 0 and not is_capped)
}

fn contains(outer: Bounds, inner: Bounds) -> Bool {
  outer.low <= inner.low and inner.high <= outer.high
}

test "a sample's bounds hold what they would have been, whichever draws fail" (
  seed: u64,
  tail: Tail,
) {
  people = make_people(seed)
  plan = Plan { tail, samples: 40, seed }
  whole = run(design_of(people), plan, labels => F64(score(people, labels)))

  var rng = random.stream(seed, 1), calls = 0, failures = 0
  failure_rate = rng.float()
  report = run(design_of(people), plan, labels => {
    calls += 1
    if calls == 1 or not rng.chance(failure_rate) { return F64(score(people, labels)) }
    failures += 1
    F64.nan()
  })

  expect calls == 41 and report.tally.total() == calls and report.tally.failed == failures
  expect contains(report.p_value, whole.p_value)
  expect contains(report.confidence_interval, whole.confidence_interval)

  is_capped = tail == :two_sided and report.p_value.low == 1.0
  expect (report.p_value == whole.p_value) == (failures == 0 or is_capped)
}

// Runs a test in which some evaluations fail, and also returns what the statistic was given.
fn run_with_failures(people: [Person], plan: Plan) -> (Report, List<List<Int>>) {
  var rng = random.stream(plan.seed, 1), asked = List<List<Int>>()
  failure_rate = rng.choice([0.0, 0.1, 0.5]) else panic("there are three rates")
  report = run(design_of(people), plan, labels => {
    asked.push(copy labels)
    if asked.size > 1 and rng.chance(failure_rate) { F64.nan() } else { F64(score(people, labels)) }
  })

  (report, asked)
}

fn twice(bounds: Bounds) -> Bounds {
  Bounds { low: min(bounds.low + bounds.low, 1.0), high: min(bounds.high + bounds.high, 1.0) }
}

test "a two-sided test makes the calls of a one-sided one, and doubles the smaller" (seed: u64) {
  people = make_people(seed)
  plan = Plan { exact_limit: each(0, 1000), samples: 40, seed, ties_within: each(0.0, 1.0) }
  (report, asked) = run_with_failures(people, plan)
  (greater, greater_asked) = run_with_failures(people, Plan { ..plan, tail: :greater })
  (less, less_asked) = run_with_failures(people, Plan { ..plan, tail: :less })
  expect asked == greater_asked and asked == less_asked

  smaller = if less.p_value.low < greater.p_value.low { less } else { greater }
  expect report == Report {
    ..smaller,
    p_value: twice(smaller.p_value),
    confidence_interval: twice(smaller.confidence_interval),
  }
}

test "with no effect, p is at most a level for no more than that share of trials" (
  seed: u64,
  tail: Tail,
) {
  people = make_people(seed)
  p_values = all_allowed(people).map(real => {
    trial = List.filled_by(people.size, i => Person { ..people[i], label: real[i] })
    plan = Plan { tail, exact_limit: 1000 }
    run(design_of(trial), plan, labels => F64(score(people, labels))).p_value.low
  })

  for level in p_values {
    expect F64(p_values.count(p => p <= level)) / F64(p_values.size) <= level
  }
}

// Dropping these failures, or supposing that they're like the other draws, would miss the answer.
test "90% intervals still cover the exact p-value if only one side's evaluations fail" {
  do_high_ones_fail = each(true, false)
  tail = each(Tail.all)
  var covered = 0
  for seed in 0..u64(100) {
    people = make_people(seed)
    real = score(people, people.map(person => person.label))
    var rng = random.stream(seed, 1), calls = 0
    plan = Plan { tail, samples: 200, seed, confidence: 0.9 }
    report = run(design_of(people), plan, labels => {
      calls += 1
      statistic = score(people, labels)
      may_fail = calls > 1 and (statistic >= real) == do_high_ones_fail
      if may_fail and rng.chance(0.5) { F64.nan() } else { F64(statistic) }
    })

    interval = report.confidence_interval
    if interval.low <= true_p_value(people, tail) <= interval.high { covered += 1 }
  }

  expect covered >= 90
}

// Returns how often each assignment was drawn.
fn count_draws(people: [Person], samples: Int, seed: u64) -> Map<List<Int>, Int> {
  var counts = Map<List<Int>, Int>(), is_real = true
  _ = run(design_of(people), Plan { samples, seed }, labels => {
    if not is_real { counts.increment(copy labels) }
    is_real = false
    0.0
  })

  counts
}

test "a sample has only allowed assignments" (seed: u64) {
  people = make_people(seed)
  counts = count_draws(people, 50, seed)
  expect counts.values().sum() == 50
  expect counts.all((labels, _) => is_allowed(people, labels))
}

// The seeds are fixed, since a fair sampler would fail for a few.
test "a sample favors no assignment" {
  seed = u64(each(0..30))
  people = make_people(seed)
  allowed = all_allowed(people)
  counts = count_draws(people, 400 * allowed.size, seed)
  expect counts.keys().sorted() == allowed

  // The standard deviation is under 20.
  for _, count in counts { expect 320 <= count <= 480 }
}

// An acceptance rule, as its answer for each allowed assignment.
type Rule = Map<List<Int>, Answer>

// Gives each assignment one of these answers at random, but accepts the real one.
fn make_rule(people: [Person], seed: u64, answers: [Answer]) -> Rule {
  var rng = random.stream(seed, 2), rule = Rule()
  for labels in all_allowed(people) {
    rule[labels] = rng.choice(answers) else panic("there are no answers")
  }

  rule[people.map(person => person.label)] = :accept
  rule
}

fn given(answer: Answer, rule: Rule, assignments: [List<Int>]) -> List<List<Int>> {
  assignments.filter(labels => rule[labels] == answer)
}

fn answer_of(rule: Rule, labels: [Int]) -> Answer {
  rule.get(labels) else panic("the design doesn't allow that")
}

fn statistic_of(people: [Person], labels: [Int]) -> F64 { F64(score(people, labels)) }

fn study_of(people: [Person], rule: Rule) -> Study {
  Study { design: design_of(people), rule: answer_of(rule, _), statistic: statistic_of(people, _) }
}

test "counting asks a rule about each assignment once, and adds up its answers" (seed: u64) {
  var rng = random.new(seed)
  people = draw_people(edit rng)
  allowed = all_allowed(people)
  var rule = make_rule(people, seed, Answer.all), asked = List<List<Int>>()
  rule[people.map(person => person.label)] = each(Answer.all)
  counts = count_accepted(design_of(people), allowed.size, labels => {
    asked.push(copy labels)
    answer_of(rule, labels)
  })

  expect asked.sorted() == allowed
  expect counts == AnswerCounts {
    accepted: given(:accept, rule, allowed).size,
    rejected: given(:reject, rule, allowed).size,
    undecided: given(:cannot_tell, rule, allowed).size,
  }
}

test "an exact test asks the rule about each assignment, and evaluates the accepted" (seed: u64) {
  people = make_people(seed)
  allowed = all_allowed(people)
  rule = make_rule(people, seed, Answer.all)
  found = study_of(people, rule).with_rule(Plan { exact_limit: 1000 }, 0)
  (asked, evaluated) = (given_to_rule(), given_to_statistic())
  expect asked[0] == people.map(person => person.label) and asked.sorted() == allowed
  expect evaluated == given(:accept, rule, asked)
  expect found.rejected == given(:reject, rule, allowed).size
  expect found.undecided == given(:cannot_tell, rule, allowed).size
  expect found.report.tally.failed == found.undecided
  expect found.report.tally.total() == allowed.size - found.rejected
}

test "a constrained p-value is the model's, and is as rarely small as it should be" (
  seed: u64,
  tail: Tail,
) {
  people = make_people(seed)
  rule = make_rule(people, seed, [:accept, :reject])
  accepted = given(:accept, rule, all_allowed(people))
  p_values = accepted.map(real => {
    trial = List.filled_by(people.size, i => Person { ..people[i], label: real[i] })
    p_value = study_of(trial, rule).with_rule(Plan { tail, exact_limit: 1000 }, 0).report.p_value
    expect p_value.low == p_value_among(accepted, trial, tail) and p_value.high == p_value.low
    p_value.low
  })

  for level in p_values {
    expect F64(p_values.count(p => p <= level)) / F64(p_values.size) <= level
  }
}

test "a constrained sample is a plain one's draws, less the rejected" (seed: u64, tail: Tail) {
  people = make_people(seed)
  rule = make_rule(people, seed, Answer.all)
  plan = Plan { tail, samples: each(1, 12), seed }
  draw_limit = plan.samples + each(0, 5, 100)

  (_, plain) = run_with_failures(people, Plan { ..plan, samples: draw_limit })
  var expected = List<List<Int>>(), kept = List<List<Int>>()
  for labels in plain {
    expected.push(labels)
    if rule[labels] != :reject { kept.push(labels) }
    if kept.size == 1 + plan.samples { break }
  }

  found = study_of(people, rule).with_rule(plan, draw_limit)
  (asked, evaluated) = (given_to_rule(), given_to_statistic())
  expect asked == expected and evaluated == given(:accept, rule, expected)
  expect found.rejected == expected.size - kept.size
  expect found.undecided == given(:cannot_tell, rule, expected).size
  expect found.fell_short == (kept.size < 1 + plan.samples)
  if kept.size == 1 {
    expect found.report.p_value.low == 1.0 and found.report.confidence_interval.high == 1.0
    return
  }

  // The report is that of a plain test, of just as many samples, that got the same answers.
  var answers = kept.reversed()
    .map(labels => if rule[labels] == :accept { F64(score(people, labels)) } else { F64.nan() })

  expect found.report == run(design_of(people), Plan { ..plan, samples: kept.size - 1 }, _ => {
    answers.pop() else panic("there were too many calls")
  })
}

test "the bounds hold what they would have been, however the undecided were decided" (
  seed: u64,
  tail: Tail,
) {
  people = make_people(seed)
  rule = make_rule(people, seed, Answer.all)
  var decided = make_rule(people, seed +% 1, [:accept, :reject])
  for labels, answer in rule {
    if answer != :cannot_tell { decided[labels] = answer }
  }

  plan = Plan { tail, exact_limit: each(0, 1000), samples: 20, seed }
  draw_limit = each(20, 30, 1000)
  report = study_of(people, rule).with_rule(plan, draw_limit).report
  whole = study_of(people, decided).with_rule(plan, draw_limit).report
  expect contains(report.p_value, whole.p_value)
  expect contains(report.confidence_interval, whole.confidence_interval)
}

// The seeds are fixed, since a fair sampler would fail for a few.
test "a constrained sample favors no accepted assignment" {
  seed = u64(each(0..30))
  people = make_people(seed)
  rule = make_rule(people, seed, [:accept, :reject])
  accepted = given(:accept, rule, all_allowed(people))
  _ = study_of(people, rule).with_rule(Plan { samples: 400 * accepted.size, seed }, 1_000_000)
  evaluated = given_to_statistic()

  // The standard deviation is under 20.
  for labels in accepted {
    expect 320 <= evaluated[1..].count(seen => seen == labels) <= 480
  }
}

// The calls of a test with a check, given the assignments that it would ask about with none.
fn calls_until(stop_at: Int, rule: Rule, assignments: [List<Int>]) -> List<Call> {
  var calls = List<Call>()
  for i, labels in assignments {
    if i > 0 { calls.push(:check(i - 1)) }
    if i - 1 == stop_at { break }
    calls.push(:rule(labels))
    if rule[labels] == :accept { calls.push(:statistic(labels)) }
  }

  calls
}

test "a test that's never stopped makes the calls of one with no check, and has its report" (
  seed: u64,
  tail: Tail,
) {
  people = make_people(seed)
  rule = make_rule(people, seed, Answer.all)
  study = study_of(people, rule)
  plan = Plan { tail, exact_limit: each(0, 1000), samples: 12, seed }
  draw_limit = each(12, 100)
  found = study.with_rule(plan, draw_limit)
  asked = given_to_rule()
  ConstrainedReport { report, rejected, undecided, fell_short } = found

  // This check would say stop if it were asked once more.
  stop_at = asked.size - 1
  expect study.with_rule_and_check(plan, draw_limit, stop_at)
    == StoppableReport { report, rejected, undecided, fell_short, was_stopped: false }
  expect Diary.entries() == calls_until(stop_at, rule, asked)

  plain = run(design_of(people), plan, labels => F64(score(people, labels)))
  expect run_stoppable(design_of(people), plan, labels => F64(score(people, labels)), _ => false)
    == StoppableReport {
      report: plain,
      rejected: 0,
      undecided: 0,
      fell_short: false,
      was_stopped: false,
    }
}

test "wherever a sample is stopped, it ends at once and reports on its draws so far" (
  seed: u64,
  tail: Tail,
) {
  people = make_people(seed)
  rule = make_rule(people, seed, Answer.all)
  study = study_of(people, rule)
  plan = Plan { tail, samples: 8, seed }
  draw_limit = each(8, 100)
  _ = study.with_rule(plan, draw_limit)
  asked = given_to_rule()
  for stop_at in 0..asked.size - 1 {
    found = study.with_rule_and_check(plan, draw_limit, stop_at)
    expect Diary.entries() == calls_until(stop_at, rule, asked)
    expect found.was_stopped and found.fell_short

    tried = asked[1..1 + stop_at]
    expect found.rejected == given(:reject, rule, tried).size
    expect found.undecided == given(:cannot_tell, rule, tried).size

    // The report is that of a whole test, of just as many samples.
    samples = stop_at - found.rejected
    if samples == 0 {
      expect found.report.p_value.low == 1.0 and found.report.confidence_interval.high == 1.0
    } else {
      expect found.report == study.with_rule(Plan { ..plan, samples }, 100).report
    }
  }
}

test "wherever an exact test is stopped, it ends at once with no report" (seed: u64) {
  people = make_people(seed)
  rule = make_rule(people, seed, Answer.all)
  study = study_of(people, rule)
  plan = Plan { exact_limit: 1000 }
  _ = study.with_rule(plan, 0)
  asked = given_to_rule()
  for stop_at in 0..asked.size - 1 {
    expect study.with_rule_and_check(plan, 0, stop_at) fails TestProblem.exact_test_stopped
    expect Diary.entries() == calls_until(stop_at, rule, asked)
  }
}

test "a design is refused for having one assignment just when the model finds no other" (
  seed: u64,
) {
  var rng = random.new(seed)
  people = draw_people(edit rng)
  allowed = all_allowed(people)
  expect design_of(people).count() == allowed.size

  rule = make_rule(people, seed, each([Answer.reject], [:accept]))
  plan = Plan { exact_limit: each(0, 1000), samples: 12, seed }
  _ = study_of(people, rule).with_rule_and_check(plan, 12, -1) catch TestProblem(refusal) {
    expect refusal == :only_one_assignment and allowed.size == 1
    expect Diary.entries().is_empty()
    return
  }

  expect allowed.size > 1
}

test "90% intervals cover the exact p-value in at least 90% of runs that are stopped at random" {
  tail = each(Tail.all)
  var covered = 0
  for seed in 0..u64(100) {
    people = make_people(seed)
    var rng = random.stream(seed, 1)
    plan = Plan { tail, samples: 1_000_000, seed, confidence: 0.9 }
    found = run_stoppable(
      design_of(people),
      plan,
      labels => F64(score(people, labels)),
      _ => rng.chance(0.01),
    )
    expect found.was_stopped

    interval = found.report.confidence_interval
    if interval.low <= true_p_value(people, tail) <= interval.high { covered += 1 }
  }

  expect covered >= 90
}
