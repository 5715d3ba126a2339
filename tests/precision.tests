// Checks README.md's advice on how to store outcomes, against the same outcomes as whole numbers.

import random
import /randtest { Plan, run }
import /src/tally { Tally }
import ./helpers { last_five_treated }

// An exact test of a difference in means, with the last five of ten people treated.
fn tally_of(outcomes: [F64], ties_within: F64 = 0.0) -> Tally {
  plan = Plan { tail: :greater, exact_limit: 252, ties_within }
  report = run(last_five_treated(), plan, labels => {
    var sums = [0.0, 0.0]
    for i, label in labels { sums[label] += outcomes[i] }
    sums[1] / 5.0 - sums[0] / 5.0
  })

  report.tally
}

test "each remedy for single precision keeps just the real ties" (seed: u64) {
  var rng = random.new(seed)
  lowest = each(0, 60, 1360, 100_000)
  tenths = List.filled_by(10, _ => F64(lowest + rng.below(10)))
  doubles = tenths.map(outcome => outcome / 10.0)
  floats = doubles.map(outcome => F64(F32(outcome)))
  truth = tally_of(tenths)
  expect tally_of(doubles) == truth

  rounding_error = 2.4e-7 * F64(lowest + 9) / 10.0
  smallest_difference = 0.04
  expect tally_of(floats, rounding_error) == truth
  expect tally_of(floats, smallest_difference - rounding_error) == truth
}
