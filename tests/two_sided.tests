// Two-sided tests whose answers can be worked out by hand.

import /randtest { Plan, Report, run }
import /src/design { Design, Trial }
import /src/tally { Bounds }

fn exactly(share: F64) -> Bounds { Bounds { low: share, high: share } }

fn arm_total(outcomes: [Int], labels: [Int], arm: Int) -> F64 {
  var total = 0
  for i, label in labels {
    if label == arm { total += outcomes[i] }
  }

  F64(total)
}

// Each stratum's lowest outcomes were treated, so no assignment gives a smaller difference in
// means. The arms have six people each, and the statistic is `transform` of that difference.
fn test_uneven_strata(plan: Plan, transform: fn(F64) -> F64) -> Report {
  outcomes = [21, 22, 23, 24, 25, 26, 1, 2, 3, 4, 5, 6]
  design = Design.new(Trial {
    labels: [1, 1, 1, 1, 0, 0, 1, 1, 0, 0, 0, 0],
    strata: [1, 1, 1, 1, 1, 1, 2, 2, 2, 2, 2, 2],
    uses_strata: true,
  })

  run(design, plan, labels => {
    transform(arm_total(outcomes, labels, 1) / 6.0 - arm_total(outcomes, labels, 0) / 6.0)
  })
}

const exact = Plan { exact_limit: 225 }

test "the most extreme result is significant, though the statistic isn't centered" {
  shift = each(0.0, 100.0)
  report = test_uneven_strata(exact, difference => difference + shift)
  expect report.observed == 4.0 + shift
  expect report.p_value == exactly(2.0 / 225.0)
}

test "a risk ratio of a third is significant" {
  // There were events in 6 of 40 treated participants, and in 18 of 40 controls.
  design = Design.new(Trial { labels: List.filled_by(80, i => Int(i < 40)) })
  events = List.filled_by(80, i => Int(i < 6 or i >= 62))
  report = run(design, Plan { samples: 9999, seed: 1 }, labels => {
    arm_total(events, labels, 1) / arm_total(events, labels, 0)
  })

  // This is twice the sum of C(24, k) C(56, 40 - k) / C(80, 40), for k from 0 to 6.
  fisher = 0.006602
  expect report.confidence_interval.low < fisher < report.confidence_interval.high < 0.05
}
