// Compares each statistic with the real result, and keeps count.

// Which statistics are more extreme than the real result.
pub type Tail =
  // Those on whichever side of it has fewer, and that side's p-value is doubled.
  | two_sided
  | greater
  | less
  // Those farther from zero. Center the statistic, so that zero means no effect.
  | distance_from_zero

// A tail that can judge each statistic by itself. A two-sided test needs them all to pick its side.
pub type SingleTail = Tail where it != :two_sided

// The default tie tolerance, as a share of the real result, or of 1 if that's larger. A result
// that's zero on paper comes out as rounding noise, so a share of it alone would be too little.
const relative_tolerance = 1e-10

pub type Verdict = more_extreme | tied | less_extreme | failed

// The real result, and how to compare others with it.
pub data Comparison { tail: SingleTail, observed: F64, tie_tolerance: F64 }
  where not observed.is_nan()

pub fn default_tie_tolerance(observed: F64) -> F64 {
  if observed.is_finite() { relative_tolerance * max(1.0, observed.abs()) } else { 0.0 }
}

// True if a statistic is at or beyond the real result, or within the tolerance of it.
pub spec fn Comparison.is_extreme(self, statistic: F64) -> Bool {
  match @tail {
    :greater => statistic >= @observed or (statistic - @observed).abs() <= @tie_tolerance
    :less => statistic <= @observed or (statistic - @observed).abs() <= @tie_tolerance
    :distance_from_zero => statistic.abs() >= @observed.abs()
      or (statistic.abs() - @observed.abs()).abs() <= @tie_tolerance
    :two_sided => false  // SingleTail rules this out.
  }
}

// NaN stands for a failed evaluation. An infinity is a real answer, as an odds ratio may be.
pub fn Comparison.judge(self, statistic: F64) -> Verdict {
  claim (result == :failed) == statistic.is_nan()
  claim (result is :more_extreme | :tied) == @is_extreme(statistic)
  claim if statistic == @observed { result == :tied }
  claim if @tail == :greater {
    (result is :less_extreme | :tied) == Comparison { ..self, tail: :less }.is_extreme(statistic)
  }

  if statistic.is_nan() { return :failed }

  (value, real) = if @tail == :distance_from_zero {
    (statistic.abs(), @observed.abs())
  } else {
    (statistic, @observed)
  }

  // Equal infinities need the first test, since their difference is NaN.
  if value == real or (value - real).abs() <= @tie_tolerance { return :tied }

  is_beyond = if @tail == :less { value < real } else { value > real }
  if is_beyond { :more_extreme } else { :less_extreme }
}

// A range of probabilities, including both ends.
pub data Bounds { low: F64, high: F64 }

// Returns twice each end, but at most 1.
pub fn Bounds.doubled(self) -> Bounds {
  Bounds { low: min(2.0 * @low, 1.0), high: min(2.0 * @high, 1.0) }
}

// Bounds that contain others still do once both are doubled.
pub proof fn doubling_keeps_order(inner: Bounds, outer: Bounds) {
  require 0.0 < outer.low <= inner.low <= inner.high <= outer.high <= 1.0
  claim 0.0 < outer.doubled().low <= inner.doubled().low <= inner.doubled().high
  claim inner.doubled().high <= outer.doubled().high <= 1.0
}

// How the evaluations came out. Each call of the statistic is in exactly one of these counts. An
// assignment that an acceptance rule can't tell about is in `failed`.
pub data Tally {
  more_extreme: Size = 0,
  // This includes the real assignment, which ties with itself.
  tied: Size = 1,
  less_extreme: Size = 0,
  failed: Size = 0,
}

pub fn Tally.record(edit self, verdict: Verdict) {
  match verdict {
    :more_extreme => @more_extreme += 1
    :tied => @tied += 1
    :less_extreme => @less_extreme += 1
    :failed => @failed += 1
  }
}

// Returns how many evaluations were at least as extreme as the real result.
pub fn Tally.extreme(self) -> Int {
  claim result == @total() - @less_extreme - @failed

  @more_extreme + @tied
}

// Returns how many times the statistic was called, plus how many times an acceptance rule couldn't
// tell.
export fn Tally.total(self) -> Int {
  claim result == [@more_extreme, @tied, @less_extreme, @failed].sum()

  @more_extreme + @tied + @less_extreme + @failed
}

// Returns the share that's extreme if none of the failed evaluations was, and if all of them were.
pub fn Tally.share(self) -> Bounds {
  claim if @tied > 0 { 0.0 < result.low <= result.high <= 1.0 }

  total = F64(@total())
  Bounds { low: F64(@extreme()) / total, high: F64(@extreme() + @failed) / total }
}

// The share's bounds cover whatever the failures might have been: extreme, not extreme, or rejected
// by a rule that had been able to tell. This compares exact fractions, by cross-multiplying.
pub proof fn share_covers_failures(tally: Tally, extreme: Size, not_extreme: Size) {
  require extreme + not_extreme <= tally.failed

  spec hits = tally.extreme() + extreme
  spec all = tally.total() - tally.failed + extreme + not_extreme
  claim tally.extreme() * all <= hits * tally.total()
  claim hits * tally.total() <= (tally.extreme() + tally.failed) * all
}

// Takes the tally of :greater, and returns the smaller of that tail and :less, with its tally. They
// have the same ties and failures, and what's more extreme in one is less extreme in the other.
pub fn smaller_tail(greater: Tally) -> (SingleTail, Tally) {
  if greater.more_extreme <= greater.less_extreme { return (:greater, greater) }

  less = Tally { ..greater, more_extreme: greater.less_extreme, less_extreme: greater.more_extreme }
  (:less, less)
}
