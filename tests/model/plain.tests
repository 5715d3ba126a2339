// Compares tests that have no rule or check with the slow model.

import random
import /randtest { Plan, Report, run }
import /src/tally { Bounds, Tail }
import /tests/helpers { contains }
import ./bridge { design_of, run_with_failures }
import ./model { Person, all_allowed, is_allowed, make_people, score, true_p_value }

test "an exact test asks about the real assignment, and then each other one once" (seed: u64) {
  people = make_people(seed)
  var asked = List<List<Int>>()
  report = run(design_of(people), Plan { exact_limit: 1000 }, labels => {
    asked.push(copy labels)
    0.0
  })

  expect asked[0] == people.map(person => person.label)
  expect asked.sorted() == all_allowed(people)
  expect design_of(people).count() == asked.size
  expect report.tally.tied == asked.size
}

test "an exact p-value is the model's" (seed: u64, tail: Tail) {
  people = make_people(seed)
  plan = Plan { tail, exact_limit: 1000 }
  p_value = run(design_of(people), plan, labels => F64(score(people, labels))).p_value
  expect p_value.low == true_p_value(people, tail)
  expect p_value.high == p_value.low
}

test "a two-sided p-value doesn't depend on the statistic's zero, or on its sign" (
  seed: u64,
  shift: i16,
) {
  people = make_people(seed)
  plan = Plan { exact_limit: each(0, 1000), samples: 40, seed }
  sign = each(1, -1)
  plain = run(design_of(people), plan, labels => F64(score(people, labels)))
  moved = run(design_of(people), plan, labels => F64(sign * score(people, labels) + shift))
  expect moved.p_value == plain.p_value
  expect moved.confidence_interval == plain.confidence_interval
}

test "the bounds hold the true p-value, whichever evaluations fail" (seed: u64, tail: Tail) {
  people = make_people(seed)
  var rng = random.stream(seed, 1), calls = 0, failures = 0
  report = run(design_of(people), Plan { tail, exact_limit: 1000 }, labels => {
    calls += 1
    if calls == 1 or rng.chance(0.7) { return F64(score(people, labels)) }
    failures += 1
    F64.nan()
  })

  expect report.tally.failed == failures and report.tally.total() == calls
  expect report.p_value.low <= true_p_value(people, tail) <= report.p_value.high

  // Doubling may have put both ends at 1.
  is_capped = tail == :two_sided and report.p_value.low == 1.0
  expect (report.p_value.low < report.p_value.high) == (failures > 0 and not is_capped)
}

test "a sample's bounds hold what they would have been, whichever draws fail" (
  seed: u64,
  tail: Tail,
) {
  people = make_people(seed)
  plan = Plan { tail, samples: 40, seed }
  whole = run(design_of(people), plan, labels => F64(score(people, labels)))

  var rng = random.stream(seed, 1), calls = 0, failures = 0
  failure_rate = rng.float()
  report = run(design_of(people), plan, labels => {
    calls += 1
    if calls == 1 or not rng.chance(failure_rate) { return F64(score(people, labels)) }
    failures += 1
    F64.nan()
  })

  expect calls == 41 and report.tally.total() == calls and report.tally.failed == failures
  expect contains(report.p_value, whole.p_value)
  expect contains(report.confidence_interval, whole.confidence_interval)

  is_capped = tail == :two_sided and report.p_value.low == 1.0
  expect (report.p_value == whole.p_value) == (failures == 0 or is_capped)
}

fn twice(bounds: Bounds) -> Bounds {
  Bounds { low: min(bounds.low + bounds.low, 1.0), high: min(bounds.high + bounds.high, 1.0) }
}

test "a two-sided test makes the calls of a one-sided one, and doubles the smaller" (seed: u64) {
  people = make_people(seed)
  plan = Plan { exact_limit: each(0, 1000), samples: 40, seed, ties_within: each(0.0, 1.0) }
  (report, asked) = run_with_failures(people, plan)
  (greater, greater_asked) = run_with_failures(people, Plan { ..plan, tail: :greater })
  (less, less_asked) = run_with_failures(people, Plan { ..plan, tail: :less })
  expect asked == greater_asked and asked == less_asked

  smaller = if less.p_value.low < greater.p_value.low { less } else { greater }
  expect report == Report {
    ..smaller,
    p_value: twice(smaller.p_value),
    confidence_interval: twice(smaller.confidence_interval),
  }
}

test "with no effect, p is at most a level for no more than that share of trials" (
  seed: u64,
  tail: Tail,
) {
  people = make_people(seed)
  p_values = all_allowed(people).map(real => {
    trial = List.filled_by(people.size, i => Person { ..people[i], label: real[i] })
    plan = Plan { tail, exact_limit: 1000 }
    run(design_of(trial), plan, labels => F64(score(people, labels))).p_value.low
  })

  for level in p_values {
    expect F64(p_values.count(p => p <= level)) / F64(p_values.size) <= level
  }
}

// Dropping these failures, or supposing that they're like the other draws, would miss the answer.
test "90% intervals still cover the exact p-value if only one side's evaluations fail" {
  do_high_ones_fail = each(true, false)
  tail = each(Tail.all)
  var covered = 0
  for seed in 0..u64(100) {
    people = make_people(seed)
    real = score(people, people.map(person => person.label))
    var rng = random.stream(seed, 1), calls = 0
    plan = Plan { tail, samples: 200, seed, confidence: 0.9 }
    report = run(design_of(people), plan, labels => {
      calls += 1
      statistic = score(people, labels)
      may_fail = calls > 1 and (statistic >= real) == do_high_ones_fail
      if may_fail and rng.chance(0.5) { F64.nan() } else { F64(statistic) }
    })

    interval = report.confidence_interval
    if interval.low <= true_p_value(people, tail) <= interval.high { covered += 1 }
  }

  expect covered >= 90
}

// Returns how often each assignment was drawn.
fn count_draws(people: [Person], samples: Int, seed: u64) -> Map<List<Int>, Int> {
  var counts = Map<List<Int>, Int>(), is_real = true
  _ = run(design_of(people), Plan { samples, seed }, labels => {
    if not is_real { counts.increment(copy labels) }
    is_real = false
    0.0
  })

  counts
}

test "a sample has only allowed assignments" (seed: u64) {
  people = make_people(seed)
  counts = count_draws(people, 50, seed)
  expect counts.values().sum() == 50
  expect counts.all((labels, _) => is_allowed(people, labels))
}

// The seeds are fixed, since a fair sampler would fail for a few.
test "a sample favors no assignment" {
  seed = u64(each(0..30))
  people = make_people(seed)
  allowed = all_allowed(people)
  counts = count_draws(people, 400 * allowed.size, seed)
  expect counts.keys().sorted() == allowed

  // The standard deviation is under 20.
  for _, count in counts { expect 320 <= count <= 480 }
}
