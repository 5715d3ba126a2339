// Checks two-sided tests against answers that can be worked out exactly.

import /randtest { Plan, Report, run }
import /src/design { Design, Trial }
import /src/tally { Bounds, Tally }
import ./helpers { exactly, one_treated, treated_total }

fn arm_total(outcomes: [Int], labels: [Int], arm: Int) -> F64 {
  var total = 0
  for i, label in labels {
    if label == arm { total += outcomes[i] }
  }

  F64(total)
}

// Each stratum's lowest outcomes were treated, so no assignment gives a smaller difference in
// means. The arms have six people each, and the statistic is `transform` of that difference.
fn test_uneven_strata(plan: Plan, transform: fn(F64) -> F64) -> Report {
  outcomes = [21, 22, 23, 24, 25, 26, 1, 2, 3, 4, 5, 6]
  design = Design.new(Trial {
    labels: [1, 1, 1, 1, 0, 0, 1, 1, 0, 0, 0, 0],
    strata: [1, 1, 1, 1, 1, 1, 2, 2, 2, 2, 2, 2],
    uses_strata: true,
  })

  run(design, plan, labels => {
    transform(arm_total(outcomes, labels, 1) / 6.0 - arm_total(outcomes, labels, 0) / 6.0)
  })
}

const exact = Plan { exact_limit: 225 }

test "the most extreme result is significant, though the statistic isn't centered" {
  shift = each(0.0, 100.0)
  report = test_uneven_strata(exact, difference => difference + shift)
  expect report.observed == 4.0 + shift
  expect report.tail == :less and report.tally == Tally { tied: 1, less_extreme: 224 }
  expect report.p_value == exactly(2.0 / 225.0)
}

test "negating the statistic changes only the tail" {
  report = test_uneven_strata(exact, difference => -difference)
  expect report.tail == :greater and report.tally == Tally { tied: 1, less_extreme: 224 }
  expect report.p_value == exactly(2.0 / 225.0)
}

test "distance from zero misses that result" {
  report = test_uneven_strata(Plan { ..exact, tail: :distance_from_zero }, difference => difference)
  expect report.tail == :distance_from_zero and report.p_value == exactly(1.0)
}

test "a risk ratio of a third is significant" {
  // There were events in 6 of 40 treated participants, and in 18 of 40 controls.
  design = Design.new(Trial { labels: List.filled_by(80, i => Int(i < 40)) })
  events = List.filled_by(80, i => Int(i < 6 or i >= 62))
  report = run(design, Plan { samples: 9999, seed: 1 }, labels => {
    arm_total(events, labels, 1) / arm_total(events, labels, 0)
  })

  // This is twice the sum of C(24, k) C(56, 40 - k) / C(80, 40), for k from 0 to 6.
  fisher = 0.006602
  expect report.confidence_interval.low < fisher < report.confidence_interval.high < 0.05
}

// One person is treated, and the statistic is their outcome. People are numbered from 1.
fn test_outcome_of(outcomes: [F64], treated: Int) -> Report {
  run(one_treated(treated, outcomes.size), exact, labels => outcomes[treated_total(labels) - 1])
}

test "equal tails are reported as greater, and doubling stops at 1" {
  report = test_outcome_of([1.0, 2.0, 2.0, 2.0, 3.0], 2)
  expect report.tail == :greater
  expect report.tally == Tally { more_extreme: 1, tied: 3, less_extreme: 1 }
  expect report.p_value == exactly(1.0)
}

fn numbers_to_ten(failures: Int) -> List<F64> {
  List.filled_by(10, i => if i < 10 - failures { F64(i + 1) } else { F64.nan() })
}

test "failures count in neither tail, and widen the doubled bounds" {
  report = test_outcome_of(numbers_to_ten(failures: 1), 8)
  expect report.tail == :greater
  expect report.tally == Tally { more_extreme: 1, tied: 1, less_extreme: 7, failed: 1 }
  expect report.p_value == Bounds { low: 0.4, high: 0.6 }
  expect report.confidence_interval == report.p_value

  capped = test_outcome_of(numbers_to_ten(failures: 3), 4)
  expect capped.p_value == Bounds { low: 0.8, high: 1.0 }
  expect capped.confidence_interval == capped.p_value
}

test "a sample's p-value and interval are doubled" {
  design = Design.new(Trial { labels: List.filled_by(100, i => Int(i >= 50)) })
  outcomes = List.filled_by(100, i => i + 1)
  plan = Plan { samples: 999, confidence: 0.99 }
  var calls = 0
  report = run(design, plan, labels => {
    calls += 1
    arm_total(outcomes, labels, 1)
  })

  expect calls == 1000
  expect report.tail == :greater and report.tally == Tally { tied: 1, less_extreme: 999 }
  expect report.p_value == exactly(0.002)
  expect (report.confidence_interval.high - 0.010579).abs() < 5e-7

  greater = run(design, Plan { ..plan, tail: :greater }, labels => arm_total(outcomes, labels, 1))
  expect report.confidence_interval.low == 2.0 * greater.confidence_interval.low
}

// How a sample's draws fell: above the real result, tied with it, or below it.
data Split { above: Int, tied: Int, below: Int }

fn splits_of(total: Int) -> List<Split> {
  var splits = List<Split>()
  for above in 0..=total {
    for tied in 0..=total - above {
      splits.push(Split { above, tied, below: total - above - tied })
    }
  }

  splits
}

fn interval_for(drawn: Split, confidence: F64) -> Bounds {
  // This has so many assignments that the interval's floor plays no part.
  design = Design.new(Trial { labels: List.filled_by(20, i => i) })
  var answers = List.filled(drawn.above, 1.0)
    + List.filled(drawn.below, -1.0)
    + List.filled(drawn.tied + 1, 0.0)
  plan = Plan { samples: answers.size - 1, confidence }
  run(design, plan, _ => answers.pop() else panic("there were too many calls")).confidence_interval
}

fn factorial(n: Int) -> F64 {
  if n == 0 { 1.0 } else { F64(n) * factorial(n - 1) }
}

// The chance of a sample, if the design's assignments fall in these proportions.
fn chance_of(drawn: Split, truth: Split) -> F64 {
  parts = F64(truth.above + truth.tied + truth.below)
  factorial(drawn.above + drawn.tied + drawn.below) * (F64(truth.above) / parts).powi(drawn.above)
    / factorial(drawn.above) * (F64(truth.tied) / parts).powi(drawn.tied) / factorial(drawn.tied)
    * (F64(truth.below) / parts).powi(drawn.below) / factorial(drawn.below)
}

// The sample picks the tail, and may pick the wrong one, so a one-sided interval's coverage doesn't
// settle this. It adds up every possible sample, for true shares in fortieths.
test "an interval covers the exact p-value as often as it says, whichever tail is picked" {
  samples = splits_of(each(1, 6, 25))
  confidence = each(0.5, 0.9, 0.99)
  intervals = samples.map(drawn => interval_for(drawn, confidence))

  // The real assignment ties with itself, so the true share of ties is never 0.
  for truth in splits_of(40).filter(truth => truth.tied > 0) {
    p_value = min(F64(min(truth.above, truth.below) + truth.tied) / 20.0, 1.0)
    var coverage = 0.0
    for i, drawn in samples {
      if intervals[i].low <= p_value <= intervals[i].high { coverage += chance_of(drawn, truth) }
    }

    expect coverage >= confidence
  }
}
