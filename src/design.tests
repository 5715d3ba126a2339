test "a trial with only labels is one block" {
  expect Design.new(Trial { labels: [7, -2, 7] }).real.blocks == [[7, -2, 7]]
}

test "strata can reuse block ids, and rows can come in any order" {
  trial = Trial {
    labels: [1, 2, 3, 4, 5],
    strata: [9, 8, 9, 8, 9],
    blocks: [1, 1, 2, 1, 1],
    uses_strata: true,
    uses_blocks: true,
  }

  expect Design.new(trial).real == Assignment { blocks: [[1, 5], [2, 4], [3]] }
}

test "a cluster is one unit, whatever its size" {
  design = Design.new(Trial { labels: [1, 0, 1, 1], clusters: [5, 6, 5, 5], uses_clusters: true })
  expect design.real.blocks == [[1, 0]]
  expect design.labels(Assignment { blocks: [[0, 1]] }) == [0, 1, 0, 0]
}

test "a trial needs participants and whole columns" {
  expect Design.new(Trial { labels: [] }) fails :no_participants

  two = Trial { labels: [0, 1] }
  expect Design.new(Trial { ..two, strata: [1], uses_strata: true }) fails :wrong_column_size
  expect Design.new(Trial { ..two, blocks: [1, 1, 1], uses_blocks: true }) fails :wrong_column_size
  expect Design.new(Trial { ..two, clusters: [1], uses_clusters: true }) fails :wrong_column_size
}

test "a column that's named has to be given, and whole" {
  plain = Trial { labels: [1, 0, 0, 1] }
  expect Design.new(plain).count() == 6

  named = Trial { ..plain, uses_blocks: true }
  expect Design.new(named) fails :column_named_but_empty(:blocks)
  expect Design.new(Trial { ..named, blocks: [1, 1, 2] }) fails :wrong_column_size
  expect Design.new(Trial { ..named, labels: [] }) fails :no_participants
}

test "the first misnamed column is reported before anything but a lack of participants" {
  // Each column is empty, too short or whole. A whole cluster column has mixed labels.
  ids = [7, 7]
  sizes = [each(0..=2), each(0..=2), each(0..=2)]
  named = [each(false, true), each(false, true), each(false, true)]
  trial = Trial {
    labels: [0, 1],
    strata: ids[..sizes[0]],
    blocks: ids[..sizes[1]],
    clusters: ids[..sizes[2]],
    uses_strata: named[0],
    uses_blocks: named[1],
    uses_clusters: named[2],
  }

  expect Design.new(Trial { ..trial, labels: [] }) fails :no_participants

  var refusal: DesignProblem? = none
  _ = Design.new(trial) catch problem { refusal = problem }

  first_wrong = [0, 1, 2].find_where(i => named[i] != (sizes[i] > 0))
  expected: DesignProblem? = if first_wrong is some(i) {
    column = [Column.strata, :blocks, :clusters][i]
    if named[i] { :column_named_but_empty(column) } else { :column_given_but_not_named(column) }
  } else if sizes.has(1) {
    :wrong_column_size
  } else if named[2] {
    :cluster_has_mixed_labels(7)
  } else {
    none
  }

  expect refusal == expected
}

test "a cluster that can't have been assigned together is refused by its id" {
  pair = Trial { labels: [1, 1], clusters: [4, 4], uses_clusters: true }
  expect Design.new(Trial { ..pair, labels: [0, 1] }) fails :cluster_has_mixed_labels(4)

  across_strata = Trial { ..pair, strata: [0, 1], uses_strata: true }
  across_blocks = Trial { ..pair, blocks: [0, 1], uses_blocks: true }
  expect Design.new(across_strata) fails :cluster_spans_blocks(4)
  expect Design.new(across_blocks) fails :cluster_spans_blocks(4)
}

fn refusal_of(trial: Trial) -> Text {
  _ = Design.new(trial) catch problem { return problem.message() }
  panic("the trial wasn't refused")
}

test "a trial with several faults is refused for the first" {
  mixed = Trial { labels: [1, 0, 1, 0], clusters: [5, -3, -3, 5], uses_clusters: true }
  expect refusal_of(Trial { ..mixed, blocks: [1, 1, 2, 1], uses_blocks: true })
    == "cluster -3 is in more than one block or stratum"
  expect refusal_of(mixed) == "cluster -3 has more than one label"
  expect refusal_of(Trial { ..mixed, strata: [1], uses_strata: true })
    == "strata, blocks and clusters must each be empty or as long as labels"
  expect refusal_of(Trial { labels: [] }) == "the trial has no participants"
}

fn matched_pairs(pairs: Size) -> Design {
  labels = List.filled_by(2 * pairs, i => i % 2)
  blocks = List.filled_by(2 * pairs, i => i / 2)
  Design.new(Trial { labels, blocks, uses_blocks: true })
}

test "a count that doesn't fit in an Int is only given as text" {
  expect matched_pairs(62).count() == 1 << 62
  expect matched_pairs(63).count() is none
  expect matched_pairs(64).count() is none
  expect matched_pairs(64).count_text() == "18446744073709551616"
}

test "the floor of a p-value is rounded down for a huge design, until floats run out" {
  pairs = each(1, 62, 63, 64, 1000, 1022)
  one_assignment = (0.5).powi(pairs)
  expect one_assignment / 2.0 <= matched_pairs(pairs).smallest_p_value() <= one_assignment
  expect matched_pairs(2000).smallest_p_value() == F64.smallest_normal()
}
