const single_tails: List<SingleTail> = [:greater, :less, :distance_from_zero]

fn verdict(tail: SingleTail, observed: F64, statistic: F64) -> Verdict {
  Comparison { tail, observed, tie_tolerance: default_tie_tolerance(observed) }.judge(statistic)
}

test "each tail looks in its own direction" {
  expect verdict(:greater, -2.0, 1.0) == :more_extreme
  expect verdict(:greater, -2.0, -3.0) == :less_extreme
  expect verdict(:less, -2.0, 1.0) == :less_extreme
  expect verdict(:less, -2.0, -3.0) == :more_extreme
  expect verdict(:distance_from_zero, -2.0, each(-1.0, 1.0)) == :less_extreme
  expect verdict(:distance_from_zero, -2.0, each(-3.0, 3.0)) == :more_extreme
  expect verdict(:distance_from_zero, -2.0, 2.0) == :tied
}

test "rounding doesn't break a tie, even at zero" {
  tail = each(single_tails)
  expect verdict(tail, 0.1 + 0.2, 0.3) == :tied
  expect verdict(tail, (0.1 + 0.2) * 1e30, 0.3e30) == :tied
  expect verdict(tail, 0.1 + 0.2 - 0.3, 0.0) == :tied
  expect verdict(tail, 0.3, 0.300000001) != :tied
}

test "a tolerance includes its ends" {
  comparison = Comparison { tail: :greater, observed: 2.0, tie_tolerance: 0.5 }
  expect comparison.judge(each(1.5, 2.5)) == :tied
  expect comparison.judge(1.49) == :less_extreme
}

test "an infinity is compared, and NaN has failed" {
  infinity = F64.infinity()
  expect verdict(each(single_tails), infinity, infinity) == :tied
  expect verdict(:greater, infinity, F64.max_value()) == :less_extreme
  expect verdict(:greater, F64.max_value(), infinity) == :more_extreme
  expect verdict(each(single_tails), 1.0, F64.nan()) == :failed
}

test "ties are extreme, and failures widen the share" {
  var tally = Tally {}
  for next in [Verdict.more_extreme, :tied, :less_extreme] { tally.record(next) }
  expect tally.share() == Bounds { low: 0.75, high: 0.75 }
  tally.record(:failed)
  expect tally.share() == Bounds { low: 0.6, high: 0.8 }
}
