// Trials, statistics and comparisons that the worked answers share.

import /randtest { Plan }
import /src/acceptance { Answer }
import /src/design { Design, Trial }
import /src/tally { Bounds }

pub const sampled = Plan { samples: 999, seed: 2027, confidence: 0.99 }

pub fn exactly(share: F64) -> Bounds { Bounds { low: share, high: share } }

pub fn is_about(bounds: Bounds, low: F64, high: F64) -> Bool {
  (bounds.low - low).abs() < 5e-7 and (bounds.high - high).abs() < 5e-7
}

pub fn contains(outer: Bounds, inner: Bounds) -> Bool {
  outer.low <= inner.low and inner.high <= outer.high
}

pub fn accept_if(condition: Bool) -> Answer {
  if condition { :accept } else { :reject }
}

// The total of the treated people's numbers, which start at 1.
pub fn treated_total(labels: [Int]) -> Int {
  List.filled_by(labels.size, i => labels[i] * (i + 1)).sum()
}

pub fn difference_in_means(outcomes: [Int], labels: [Int]) -> F64 {
  treated = List.filled_by(labels.size, i => labels[i] * outcomes[i]).sum()
  F64(treated) / F64(labels.sum()) - F64(outcomes.sum() - treated) / F64(labels.size - labels.sum())
}

// One of so many people is treated, so `treated_total` is their number.
pub fn one_treated(treated: Int, people: Size = 10) -> Design {
  Design.new(Trial { labels: List.filled_by(people, i => Int(i + 1 == treated)) })
}

// A rule for `one_treated`.
pub fn rejects_two_and_doubts_one(labels: [Int]) -> Answer {
  match treated_total(labels) {
    1 | 2 => :reject
    3 => :cannot_tell
    else => :accept
  }
}

// A statistic for `one_treated`, which is otherwise the treated person's number.
pub fn fails_for_tenth(labels: [Int]) -> F64 {
  if treated_total(labels) == 10 { F64.nan() } else { F64(treated_total(labels)) }
}

pub fn last_five_treated() -> Design {
  Design.new(Trial { labels: [0, 0, 0, 0, 0, 1, 1, 1, 1, 1] })
}

// The trial of hosts/c/example.c.
pub const arms = [1, 1, 1, 0, 0, 1, 0, 0, 1, 1, 0, 0, 0, 0, 1, 1, 1, 0, 1, 1, 0, 0, 1, 1]
pub const regions = [1, 1, 1, 1, 1, 1, 1, 1, 1, 1, 1, 1, 2, 2, 2, 2, 2, 2, 2, 2, 2, 2, 2, 2]
pub const practices = [1, 1, 1, 2, 2, 3, 4, 4, 5, 5, 6, 6, 7, 7, 8, 8, 8, 9, 10, 10, 11, 11, 12, 12]

pub fn twelve_practices() -> Design {
  Design.new(Trial {
    labels: arms,
    strata: regions,
    clusters: practices,
    uses_strata: true,
    uses_clusters: true,
  })
}

pub fn fall_in_pressure(labels: [Int]) -> F64 {
  falls = [9, 12, 7, 3, 5, 4, 8, 6, 11, 8, 1, 4, 2, 6, 10, 7, 9, 7, 3, 6, 0, 5, 8, 12]
  difference_in_means(falls, labels)
}
