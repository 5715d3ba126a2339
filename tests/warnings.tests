// Checks the worked answers behind README.md's warnings. Those for single precision are in
// precision.tests and the C tests.

import /randtest { Plan, Report, run }
import /src/design { Design, Trial }
import /src/tally { Bounds, Tail, Tally }
import ./helpers { difference_in_means, exactly, last_five_treated, one_treated, treated_total }

// The first of five people was treated.
fn test_infinite_result(tail: Tail) -> Report {
  answers = [F64.infinity(), F64.infinity(), 3.0, -F64.infinity(), F64.nan()]
  design = one_treated(1, people: 5)
  run(design, Plan { tail, exact_limit: 5 }, labels => answers[treated_total(labels) - 1])
}

test "an infinity is a result like any other, and only NaN is a failure" {
  greater = test_infinite_result(:greater)
  expect greater.tie_tolerance == 0.0
  expect greater.tally == Tally { tied: 2, less_extreme: 2, failed: 1 }
  expect greater.p_value == Bounds { low: 0.4, high: 0.6 }
  expect test_infinite_result(:two_sided).p_value == Bounds { low: 0.8, high: 1.0 }

  from_zero = test_infinite_result(:distance_from_zero)
  expect from_zero.tally == Tally { tied: 3, less_extreme: 1, failed: 1 }
  expect from_zero.p_value == Bounds { low: 0.6, high: 0.8 }
}

test "controls who share an id that means \"no cluster\" are one cluster" {
  (clusters, count) =
    each(([0, 0, 0, 0, 1, 1, 2, 2, 3, 3], 4), ([4, 5, 6, 7, 1, 1, 2, 2, 3, 3], 35))

  design =
    Design.new(Trial { labels: [0, 0, 0, 0, 1, 1, 1, 1, 1, 1], clusters, uses_clusters: true })

  report = run(design, Plan { tail: :greater, exact_limit: 35 }, labels => {
    difference_in_means([1, 2, 3, 4, 5, 6, 7, 8, 9, 10], labels)
  })

  expect design.count() == count and report.p_value == exactly(1.0 / F64(count))
}

test "the default tolerance makes false ties for a very large total" {
  (added, tied) = each((0.0, 1), (1e10, 19))
  report = run(last_five_treated(), Plan { exact_limit: 252 }, labels => {
    F64(treated_total(labels)) + added * F64(labels.sum())
  })

  expect report.tally == Tally { tied, less_extreme: 252 - tied }
  expect report.p_value == exactly(F64(2 * tied) / 252.0)
}
