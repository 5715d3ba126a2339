// Lists every allowed assignment, for proofs. The length of that list is what a count has to be.

import ./assignment {
  Assignment, Label, comes_before, has_same_counts, is_last, is_next, is_not_before_itself,
  same_counts_carry_over,
}

part proofs/listing

// Every assignment that has the real one's group counts.
pub spec fn allowed_assignments(real: Assignment) -> [Assignment] {
  claim every allowed in result { has_same_counts(allowed, real) }
  claim result.size == all_reorderings(real.blocks).size

  proof only_reorderings_are_listed(real)

  as_assignments(all_reorderings(real.blocks), real)
}

// This says what the list is, so a reader needn't trust the way that it's made.
pub proof fn each_assignment_is_listed_once(real: Assignment, other: Assignment) {
  claim allowed_assignments(real).count_of(other) == Int(has_same_counts(other, real))

  only_reorderings_are_listed(real)
  each_reordering_is_listed_once(real.blocks, other.blocks)
  same_copies(all_reorderings(real.blocks), real, other)
}

// How many allowed assignments are visited before this one.
pub spec fn position(real: Assignment, current: Assignment) -> Int {
  allowed_assignments(real).count(other => comes_before(other, current))
}

// Every way to choose an order for each block.
pub spec fn all_reorderings(blocks: [List<Label>]) -> List<List<List<Label>>> {
  last = blocks.last() else return [[]]
  ending_in_any(all_reorderings(blocks[..blocks.size - 1]), orders_ending_in(last, last.size))
}

// The orders whose last label is one of the first `count`. A label that repeats is only tried once.
pub spec fn orders_ending_in(labels: [Label], count: Int) -> List<List<Label>> {
  decreases (labels.size, count)

  if labels.size == 0 { return [[]] }
  if not (0 < count <= labels.size) { return [] }

  at = count - 1
  earlier = orders_ending_in(labels, at)
  if labels[..at].has(labels[at]) { return earlier }
  earlier + ending_in(orders_ending_in(labels.without(at), labels.size - 1), labels[at])
}

spec fn ending_in<T: Exact>(starts: [List<T>], end: T) -> List<List<T>> {
  claim result.size == starts.size

  last = starts.last() else return []
  ending_in(starts[..starts.size - 1], end) + [last + [end]]
}

spec fn ending_in_any<T: Exact>(starts: [List<T>], ends: [T]) -> List<List<T>> {
  claim result.size == starts.size * ends.size

  last = ends.last() else return []
  ending_in_any(starts, ends[..ends.size - 1]) + ending_in(starts, last)
}
