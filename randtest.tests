import ./src/acceptance { count_accepted }
import ./src/design { Trial }
import ./tests/helpers { exactly }

// Fisher's tea tasting: eight cups, four with the milk first, and the taster got them all right.
fn tea_tasting() -> Design { Design.new(Trial { labels: [1, 1, 1, 1, 0, 0, 0, 0] }) }
fn cups_right(labels: [Label]) -> F64 { F64(labels[..4].sum()) }

const exact = Plan { tail: :greater, exact_limit: 70 }

test "the tea tasting has a p-value of 1 in 70" {
  report = run(tea_tasting(), exact, cups_right)
  expect report.observed == 4.0
  expect report.tally == Tally { tied: 1, less_extreme: 69 }
  expect report.p_value == exactly(1.0 / 70.0)
}

test "the plan's tail and tolerance decide what's extreme" {
  expect run(tea_tasting(), Plan { ..exact, tail: :less }, cups_right).p_value == exactly(1.0)

  from_zero = Plan { ..exact, tail: :distance_from_zero }
  centered = run(tea_tasting(), from_zero, labels => cups_right(labels) - 2.0)
  expect centered.p_value == exactly(2.0 / 70.0)

  lenient = run(tea_tasting(), Plan { ..exact, ties_within: 1.0 }, cups_right)
  expect lenient.p_value == exactly(17.0 / 70.0)
}

test "the default tolerance grows with the real result, and a tiny one turns it off" {
  // Getting three cups right falls short of the real result by one part in 10^11.
  scale = each(1.0, 1e20)
  scores = [0.0, 0.0, 0.0, scale * (1.0 - 1e-11), scale]
  report = run(tea_tasting(), exact, labels => scores[labels[..4].sum()])
  expect report.tie_tolerance == 1e-10 * scale and report.tally.tied == 17

  plan = Plan { ..exact, ties_within: F64.smallest_normal() }
  strict = run(tea_tasting(), plan, labels => scores[labels[..4].sum()])
  expect strict.tie_tolerance == F64.smallest_normal() and strict.tally.tied == 1
}

test "failed evaluations widen an exact p-value" {
  report = run(tea_tasting(), exact, labels => if cups_right(labels) == 1.0 {
    F64.nan()
  } else {
    cups_right(labels)
  })

  expect report.tally.failed == 16
  expect report.p_value == Bounds { low: 1.0 / 70.0, high: 17.0 / 70.0 }
}

test "there's no report without a real result" {
  expect run(tea_tasting(), exact, _ => F64.nan()) fails :real_evaluation_failed
}

fn run_without_statistic(plan: Plan) -> Report {
  run(tea_tasting(), plan, _ => panic("the statistic was called"))
}

test "a bad plan is refused before the statistic is called" {
  ties_within = each(-1e-9, F64.nan(), F64.infinity())
  expect run_without_statistic(Plan { ..exact, ties_within }) fails TestProblem.bad_tie_tolerance
  expect run_without_statistic(Plan { exact_limit: 69 }) fails TestProblem.too_many_assignments
  expect run_without_statistic(Plan { ..exact, samples: -1 }) fails TestProblem.negative_count
  expect run_without_statistic(Plan { exact_limit: -1 }) fails TestProblem.negative_count
}

fn refusal_of(plan: Plan) -> Text {
  _ = run(Design.new(Trial { labels: [1, 1, 0, 0] }), plan, _ => 0.0) catch TestProblem(problem) {
    return problem.message()
  }

  panic("the plan wasn't refused")
}

test "a plan with several faults is refused for the first" {
  var plan = Plan { exact_limit: -1, samples: 9, confidence: 1.0, ties_within: -1.0 }
  expect refusal_of(plan) == "exact_limit and samples can't be negative"
  plan.exact_limit = 0
  expect refusal_of(plan) == "confidence must be more than 0 and less than 1"
  plan.samples = 0
  expect refusal_of(plan) == "ties_within must be finite and not negative"
  plan.ties_within = 0.0
  expect refusal_of(plan) == "the design has more assignments than exact_limit, and samples is 0"
}

test "a design is sampled only if it's over the exact limit" {
  plan = Plan { ..exact, samples: 9 }
  expect run(tea_tasting(), plan, cups_right).method == :exact

  report = run(tea_tasting(), Plan { ..plan, exact_limit: 69 }, cups_right)
  expect report.method == :sampled and report.tally.total() == 10
}

test "counting and an exact test go in one order, but the test takes the real assignment first" {
  design = Design.new(Trial { labels: [1, 0, 0, 1], blocks: [9, 9, 4, 4], uses_blocks: true })
  var counted = List<List<Label>>(), evaluated = List<List<Label>>()
  _ = count_accepted(design, 4, labels => {
    counted.push(copy labels)
    :accept
  })

  _ = run(design, exact, labels => {
    evaluated.push(copy labels)
    0.0
  })

  expect counted == [[0, 1, 0, 1], [1, 0, 0, 1], [0, 1, 1, 0], [1, 0, 1, 0]]
  expect evaluated == [[1, 0, 0, 1], [0, 1, 0, 1], [0, 1, 1, 0], [1, 0, 1, 0]]
}

// Samples a trial whose real result is beyond any other assignment's.
fn sample_overwhelming_result(participants: Size, tail: Tail) -> Report {
  real = List.filled_by(participants, i => i % 2)
  plan = Plan { tail, exact_limit: Int.max_value(), samples: 99 }
  run(Design.new(Trial { labels: real }), plan, labels => if labels == real { 1.0 } else { 0.0 })
}

test "a sampled p-value isn't zero when no draw is as extreme" {
  expect sample_overwhelming_result(100, :distance_from_zero).p_value == exactly(0.01)
  expect sample_overwhelming_result(100, :two_sided).p_value == exactly(0.02)
}

fn draws(seed: u64) -> List<List<Label>> {
  var asked = List<List<Label>>()
  _ = run(tea_tasting(), Plan { samples: 20, seed }, labels => {
    asked.push(copy labels)
    0.0
  })

  asked
}

test "a seed repeats its draws" { expect draws(1) == draws(1) and draws(1) != draws(2) }

test "a confidence has to be between 0 and 1, unless there are no samples" {
  plan = Plan { ..exact, confidence: each(0.0, 1.0, 95.0, -0.5, F64.nan()) }
  expect run_without_statistic(Plan { ..plan, samples: 1 }) fails TestProblem.bad_confidence
  expect run(tea_tasting(), plan, cups_right).confidence_interval == exactly(1.0 / 70.0)
}

test "an interval doesn't reach zero, even with more assignments than a float can count" {
  participants = each(100, 2000)
  interval = sample_overwhelming_result(participants, :distance_from_zero).confidence_interval
  expect 0.0 < interval.low < 1e-29
  expect interval.high.is_near(1.0 - (0.005).pow(1.0 / 99.0), 1e-12)
  expect sample_overwhelming_result(participants, :two_sided).confidence_interval.low
    == 2.0 * interval.low
}

test "failed evaluations raise only the top of an interval" {
  // These are the 95% limits for 5 of 10, and the upper one for 8 of 10.
  whole = sampling_interval(Tally { more_extreme: 3, tied: 3, less_extreme: 5 }, 0.95, 1e-9)
  expect whole.low.is_near(0.187086, 1e-6) and whole.high.is_near(0.812914, 1e-6)

  tally = Tally { more_extreme: 3, tied: 3, less_extreme: 2, failed: 3 }
  widened = sampling_interval(tally, 0.95, 1e-9)
  expect widened.low == whole.low and widened.high.is_near(0.974789, 1e-6)
}

test "if every draw fails, the interval says nothing" {
  expect sampling_interval(Tally { failed: 9 }, 0.95, 0.01) == Bounds { low: 0.01, high: 1.0 }
}

// Samples the tea tasting at 95%, with these answers for the real assignment and then each draw.
fn sample_answers(answers: [F64]) -> Report {
  plan = Plan { tail: :greater, samples: answers.size - 1, confidence: 0.95 }
  var calls = 0
  run(tea_tasting(), plan, _ => {
    calls += 1
    answers[calls - 1]
  })
}

test "a sample's failed evaluations reach its tally, its p-value and its interval" {
  nan = F64.nan()
  report = sample_answers([2.0, nan, 3.0, 2.0, 1.0, nan, 3.0, 2.0, 1.0, 3.0, nan])
  expect report.tally == Tally { more_extreme: 3, tied: 3, less_extreme: 2, failed: 3 }
  expect report.p_value == Bounds { low: 6.0 / 11.0, high: 9.0 / 11.0 }

  // These are the lower limit for 5 of 10, and the upper one for 8 of 10.
  expect report.confidence_interval.low.is_near(0.187086, 1e-6)
  expect report.confidence_interval.high.is_near(0.974789, 1e-6)
}

test "a sample whose draws all fail still has a report, which rules nothing out" {
  report = sample_answers([2.0] + List.filled(9, F64.nan()))
  expect report.tally == Tally { failed: 9 }
  expect report.p_value == Bounds { low: 0.1, high: 1.0 }
  expect report.confidence_interval == Bounds { low: 1.0 / 70.0, high: 1.0 }
}

test "an interval contains its estimate" (more_extreme: u16, less_extreme: u16, failed: u8) {
  tally = Tally { more_extreme, less_extreme, failed }
  for confidence in [1e-300, 0.1, 0.95, 1.0 - 1e-16] {
    for floor in [1e-300, 0.5] {
      interval = sampling_interval(tally, confidence, floor)
      expect 0.0 < interval.low <= tally.share().low
      expect tally.share().high <= interval.high <= 1.0
    }
  }
}

test "90% intervals cover the exact p-value in at least 90% of runs, but not in all" {
  var covered = 0
  for seed in 0..5000 {
    plan = Plan { tail: :greater, samples: 100, seed: u64(seed), confidence: 0.9, ties_within: 1.0 }

    interval = run(tea_tasting(), plan, cups_right).confidence_interval
    if interval.low <= 17.0 / 70.0 <= interval.high { covered += 1 }
  }

  // The true coverage is 92.0%, which is five standard deviations above the lower limit.
  expect 4500 <= covered < 4900
}
