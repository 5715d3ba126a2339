test "a trial with only labels is one block" {
  expect Design.new(Trial { labels: [7, -2, 7] }).real.blocks == [[7, -2, 7]]
}

test "strata can reuse block ids, and rows can come in any order" {
  trial = Trial { labels: [1, 2, 3, 4, 5], strata: [9, 8, 9, 8, 9], blocks: [1, 1, 2, 1, 1] }
  expect Design.new(trial).real == Assignment { blocks: [[1, 5], [2, 4], [3]] }
}

test "a cluster is one unit, whatever its size" {
  design = Design.new(Trial { labels: [1, 0, 1, 1], clusters: [5, 6, 5, 5] })
  expect design.real.blocks == [[1, 0]]
  expect design.labels(Assignment { blocks: [[0, 1]] }) == [0, 1, 0, 0]
}

test "a trial needs participants and whole columns" {
  expect Design.new(Trial { labels: [] }) fails :no_participants
  expect Design.new(Trial { labels: [0, 1], strata: [1] }) fails :wrong_column_size
  expect Design.new(Trial { labels: [0, 1], blocks: [1, 1, 1] }) fails :wrong_column_size
  expect Design.new(Trial { labels: [0, 1], clusters: [1] }) fails :wrong_column_size
}

test "a cluster that can't have been assigned together is refused by its id" {
  pair = Trial { labels: [1, 1], clusters: [4, 4] }
  expect Design.new(Trial { ..pair, labels: [0, 1] }) fails :cluster_has_mixed_labels(4)
  expect Design.new(Trial { ..pair, strata: [0, 1] }) fails :cluster_spans_blocks(4)
  expect Design.new(Trial { ..pair, blocks: [0, 1] }) fails :cluster_spans_blocks(4)
}

fn matched_pairs(pairs: Size) -> Design {
  labels = List.filled_by(2 * pairs, i => i % 2)
  blocks = List.filled_by(2 * pairs, i => i / 2)
  Design.new(Trial { labels, blocks })
}

test "a count that doesn't fit in an Int is only given as text" {
  expect matched_pairs(62).count() == 1 << 62
  expect matched_pairs(63).count() is none
  expect matched_pairs(64).count() is none
  expect matched_pairs(64).count_text() == "18446744073709551616"
}

test "the floor of a p-value is rounded down for a huge design, until floats run out" {
  pairs = each(1, 62, 63, 64, 1000, 1022)
  one_assignment = (0.5).powi(pairs)
  expect one_assignment / 2.0 <= matched_pairs(pairs).smallest_p_value() <= one_assignment
  expect matched_pairs(2000).smallest_p_value() == F64.smallest_normal()
}
