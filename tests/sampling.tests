// Checks that the draws behave as the confidence interval supposes: each is fair, and independent
// of the others. A fair sampler would fail for a few seeds, so they're fixed, and each limit is
// five standard deviations. A sample can be too even, as well as not even enough.

import /randtest { Plan, run }
import /src/design { Design, Trial }

// Returns what the statistic was given: the real labels, and then each draw's.
fn sample(design: Design, samples: Int, seed: u64 = 1) -> List<List<Int>> {
  var asked = List<List<Int>>()
  _ = run(design, Plan { samples, seed }, labels => {
    asked.push(copy labels)
    0.0
  })

  asked
}

fn is_plausible(value: F64, mean: F64, variance: F64) -> Bool {
  (value - mean).abs() <= 5.0 * variance.sqrt()
}

fn is_about_half(heads: Int, tosses: Int) -> Bool {
  is_plausible(F64(heads), F64(tosses) / 2.0, F64(tosses) / 4.0)
}

// Pearson's chi-squared test, for outcomes that should be equally likely.
fn is_even(counts: [Int], degrees_of_freedom: Int) -> Bool {
  expected = F64(counts.sum()) / F64(counts.size)
  var chi_squared = 0.0
  for count in counts { chi_squared += (F64(count) - expected).powi(2) / expected }
  is_plausible(chi_squared, F64(degrees_of_freedom), 2.0 * F64(degrees_of_freedom))
}

// This has 3! × 2 = 12 assignments.
fn small_design() -> Design {
  Design.new(Trial { labels: [0, 1, 2, 0, 1], blocks: [1, 1, 1, 2, 2], uses_blocks: true })
}

test "every run of three draws is equally likely" {
  possible = 12 * 12 * 12
  var counts = Map<List<List<Int>>, Int>()
  for three in sample(small_design(), 3 * 20 * possible)[1..].chunks(3) {
    counts.increment(copy three)
  }

  expect counts.size == possible
  expect is_even(counts.values(), possible - 1)
}

test "the first draw doesn't depend on the real assignment, or on the next seed's" {
  design = small_design()
  possible = 12 * 12
  var counts = Map<(List<Int>, List<Int>), Int>()
  for pair in 0..u64(30 * possible) {
    counts.increment((sample(design, 1, 2 * pair)[1], sample(design, 1, 2 * pair + 1)[1]))
  }

  expect counts.size == possible
  expect is_even(counts.values(), possible - 1)
}

test "a long sample doesn't come round again, or run into another seed's" {
  // With 20! assignments, the chance of any repeat is under 1 in 10^9.
  design = Design.new(Trial { labels: List.filled_by(20, i => i) })
  drawn = sample(design, 20_000, 1)[1..] + sample(design, 20_000, 2)[1..]
  expect Set.of(drawn).size == drawn.size
}

test "each of many blocks is drawn afresh, and apart from the others" {
  (pairs, draws) = (100, 400)
  labels = List.filled_by(2 * pairs, i => i % 2)
  blocks = List.filled_by(2 * pairs, i => i / 2)
  asked = sample(Design.new(Trial { labels, blocks, uses_blocks: true }), draws)

  steps = List.filled_by(draws, i => i + 1)
  for a in 0..2 * pairs by 2 {
    expect is_about_half(steps.count(step => asked[step][a] == labels[a]), draws)
    expect is_about_half(steps.count(step => asked[step][a] == asked[step - 1][a]), draws)
    for b in 0..a by 2 {
      expect is_about_half(steps.count(step => asked[step][a] == asked[step][b]), draws)
    }
  }
}

// Samples one block in which everyone has a different label. For each draw, it returns where each
// position's label was in the assignment before. A poor shuffle shows there, even though it evens
// out when it's repeated.
fn moves_in_block(size: Size, draws: Int) -> List<List<Int>> {
  asked = sample(Design.new(Trial { labels: List.filled_by(size, i => i) }), draws)
  List.filled_by(draws, draw => {
    var places = List.filled(size, 0)
    for place, label in asked[draw] { places[label] = place }
    asked[draw + 1].map(label => places[label])
  })
}

test "one draw mixes a large block fairly" {
  size = each(30, 70, 300, 1100)
  draws = 400
  var between_tenths = List.filled(100, 0), unmoved = 0, rises = 0
  for move in moves_in_block(size, draws) {
    for to, from in move {
      between_tenths[from * 10 / size * 10 + to * 10 / size] += 1
      if from == to { unmoved += 1 }
      if to > 0 and move[to - 1] < from { rises += 1 }
    }
  }

  // A label is as likely to go to any part of the block, wherever it was.
  expect is_even(between_tenths, 9 * 9)

  // On average one label stays where it is, and half of the neighbors are in their old order.
  expect is_plausible(F64(unmoved), F64(draws), F64(draws))
  expect is_plausible(F64(rises), F64(draws * (size - 1)) / 2.0, F64(draws * (size + 1)) / 12.0)
}

test "a sample of a large block agrees with Fisher's exact test" {
  // 30 of 100 treated participants recovered, and 20 of 100 controls.
  design = Design.new(Trial { labels: List.filled_by(200, i => Int(i < 100)) })
  plan = Plan { tail: :greater, samples: 20_000, seed: 1, confidence: 0.999_999 }
  report = run(design, plan, labels => F64(labels[..30].sum() + labels[100..120].sum()))

  // This is the sum of C(50, k) C(150, 100 - k) / C(200, 100), for k from 30 to 50.
  exact = 0.070603
  expect report.confidence_interval.low < exact < report.confidence_interval.high
  expect report.confidence_interval.high - report.confidence_interval.low < 0.02
}
