// Why the list has each allowed assignment once, and nothing else.

part of listing

spec fn is_reordering(a: [List<Label>], b: [List<Label>]) -> Bool {
  a.size == b.size and every i in 0..a.size { is_permutation(a[i], b[i]) }
}

proof fn copies_ending_in<T: Exact>(starts: [List<T>], end: T, other: List<T>) {
  spec ends_so = other.last() is some(last) and identical(last, end)
  claim ending_in(starts, end).count_of(other)
    == if ends_so { starts.count_of(other[..other.size - 1]) } else { 0 }

  if starts.size > 0 { copies_ending_in(starts[..starts.size - 1], end, other) }
}

proof fn copies_ending_in_any<T: Exact>(starts: [List<T>], ends: [T], other: List<T>) {
  claim ending_in_any(starts, ends).count_of(other)
    == if other.last() is some(last) {
      starts.count_of(other[..other.size - 1]) * ends.count_of(last)
    } else {
      0
    }

  if ends.last() is some(end) {
    copies_ending_in_any(starts, ends[..ends.size - 1], other)
    copies_ending_in(starts, end, other)
  }
}

proof fn removing_one_label(labels: [Label], at: Int, other: [Label]) {
  require 0 <= at < labels.size, other.last() == labels[at]
  claim is_permutation(other, labels) == is_permutation(other[..other.size - 1], labels.without(at))
}

proof fn each_order_is_listed_once(labels: [Label], count: Int, other: List<Label>) {
  require 0 <= count <= labels.size
  decreases (labels.size, count)

  spec ends_so = other.size == 0 or labels[..count].has(other[other.size - 1])
  claim orders_ending_in(labels, count).count_of(other)
    == Int(is_permutation(other, labels) and ends_so)

  if count > 0 {
    at = count - 1
    rest = labels.without(at)
    each_order_is_listed_once(labels, at, other)
    copies_ending_in(orders_ending_in(rest, rest.size), labels[at], other)
    if other.last() == labels[at] {
      each_order_is_listed_once(rest, rest.size, other[..other.size - 1])
      removing_one_label(labels, at, other)
    }
  }
}

proof fn each_reordering_is_listed_once(blocks: [List<Label>], other: List<List<Label>>) {
  claim all_reorderings(blocks).count_of(other) == Int(is_reordering(other, blocks))

  if blocks.last() is some(block) {
    earlier = blocks[..blocks.size - 1]
    copies_ending_in_any(all_reorderings(earlier), orders_ending_in(block, block.size), other)
    if other.last() is some(order) {
      each_reordering_is_listed_once(earlier, other[..other.size - 1])
      each_order_is_listed_once(block, block.size, order)
    }
  }
}

// A proof's lists and numbers have no limits, and an Assignment's do.
spec fn fits(blocks: [List<Label>]) -> Bool {
  blocks.size <= Size.max_items() and every block in blocks {
    block.size <= Size.max_items()
      and every label in block { Int.min_value() <= label <= Int.max_value() }
  }
}

spec fn are_assignments(lists: [List<List<Label>>], real: Assignment) -> Bool {
  every blocks in lists { is_reordering(blocks, real.blocks) and fits(blocks) }
}

proof fn only_reorderings_are_listed(real: Assignment) {
  claim are_assignments(all_reorderings(real.blocks), real)

  prove every other in all_reorderings(real.blocks) {
    is_reordering(other, real.blocks) and fits(other)
  } by {
    each_reordering_is_listed_once(real.blocks, other)
  }
}

spec fn as_assignments(lists: [List<List<Label>>], real: Assignment) -> List<Assignment> {
  require are_assignments(lists, real)
  claim result.size == lists.size
  claim every allowed in result { has_same_counts(allowed, real) }

  blocks = lists.last() else return []

  // This is never true, but without it the prover would ask each caller about the limits.
  if blocks.size > Size.max_items() or not fits(blocks) { return [] }
  as_assignments(lists[..lists.size - 1], real) + [Assignment { blocks }]
}

proof fn same_copies(lists: [List<List<Label>>], real: Assignment, other: Assignment) {
  require are_assignments(lists, real)
  claim as_assignments(lists, real).count_of(other) == lists.count_of(other.blocks)

  if lists.size > 0 { same_copies(lists[..lists.size - 1], real, other) }
}

proof fn counting_one_more(others: [Assignment], current: Assignment) {
  claim others.count(other => other == current or comes_before(other, current))
    == others.count(other => comes_before(other, current)) + others.count_of(current)

  if others.size > 0 { counting_one_more(others[..others.size - 1], current) }
}

pub proof fn next_position(real: Assignment, current: Assignment, next: Assignment) {
  require has_same_counts(current, real)
  claim if is_next(current, next) { position(real, next) == position(real, current) + 1 }
  claim if is_last(current) {
    allowed_assignments(real).size == position(real, current) + 1
  }

  prove every other in allowed_assignments(real) { has_same_counts(other, current) } by {
    same_counts_carry_over(other, real, current)
  }

  each_assignment_is_listed_once(real, current)
  counting_one_more(allowed_assignments(real), current)
}

// The list has the current assignment and the real one, as well as the others that come earlier.
pub proof fn room_for_both(real: Assignment, current: Assignment) {
  require has_same_counts(current, real), current != real
  claim position(real, current) - Int(comes_before(real, current)) + 2
    <= allowed_assignments(real).size

  is_not_before_itself(current)

  // Each of the two has a place in the list.
  each_assignment_is_listed_once(real, current)
  each_assignment_is_listed_once(real, real)
}
