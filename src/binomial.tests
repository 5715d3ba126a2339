// The expected limits come from adding up the whole binomial distribution in 60-digit decimals.
fn has_limits(hits: Int, draws: Int, risk: F64, low: F64, high: F64) -> Bool {
  (lower_limit(hits, draws, risk) - low).abs() <= low * 1e-6
    and (upper_limit(hits, draws, risk) - high).abs() <= high * 1e-6
}

expect has_limits(0, 1, 0.025, 0.0, 0.975)
expect has_limits(1, 1, 0.5, 0.5, 1.0)
expect has_limits(0, 10, 0.025, 0.0, 0.308497108)
expect has_limits(5, 10, 0.025, 0.187086028, 0.812913972)
expect has_limits(10, 10, 0.025, 0.691502892, 1.0)
expect has_limits(3, 50, 1e-15, 3.70894052e-07, 0.598807466)
expect has_limits(500, 9_999, 0.005, 0.0445559981, 0.0558872814)
expect has_limits(9998, 9_999, 0.005, 0.999257152, 0.999999499)
expect has_limits(5000, 1_000_000, 0.025, 0.00486269182, 0.00514018727)
expect has_limits(2, 100_000_000, 0.025, 2.42209279e-09, 7.22468748e-08)

test "each limit misses the true chance no more often than its risk" {
  for percent in 1..100 {
    chance = F64(percent) / 100.0

    // The probability of each number of hits, built up one draw at a time.
    var weights: List<F64> = [1.0]
    for draws in 1..=20 {
      weights = List.filled_by(draws + 1, hits => {
        (weights.get(hits) else 0.0) * (1.0 - chance) + (weights.get(hits - 1) else 0.0) * chance
      })

      var too_high = 0.0, too_low = 0.0
      for hits, weight in weights {
        if lower_limit(hits, draws, 0.025) > chance { too_high += weight }
        if upper_limit(hits, draws, 0.025) < chance { too_low += weight }
      }

      expect too_high <= 0.025 and too_low <= 0.025
    }
  }
}

// This is why counting failed draws as hits can only widen an interval.
test "one more hit raises both limits" (place: u32) {
  for draws in [1, 2, 99, 9_999, 1_000_000] {
    hits = Int(place) % draws
    for risk in [1e-16, 0.005, 0.5] {
      expect lower_limit(hits, draws, risk) < lower_limit(hits + 1, draws, risk)
      expect upper_limit(hits, draws, risk) <= upper_limit(hits + 1, draws, risk)
    }
  }
}
