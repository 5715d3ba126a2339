// Why turning the blocks like an odometer skips no assignment and repeats none.

part of assignment

pub proof fn same_counts_carry_over(a: Assignment, common: Assignment, b: Assignment) {
  require has_same_counts(a, common), has_same_counts(b, common)
  claim has_same_counts(a, b)
}

pub proof fn is_not_before_itself(a: Assignment) { claim not comes_before(a, a) }

// The first `count` blocks have gone from their last order back to their first.
spec fn has_wrapped(current: Assignment, next: Assignment, count: Int) -> Bool {
  0 <= count <= current.blocks.size and count <= next.blocks.size and every i in 0..count {
    is_last_order(current.blocks[i]) and is_first_order(next.blocks[i])
  }
}

proof fn nothing_is_before_first(other: Assignment, first: Assignment, count: Int) {
  require has_same_counts(other, first), 0 <= count <= first.blocks.size
  require every i in 0..count { is_first_order(first.blocks[i]) }
  claim not comes_before_in(other, first, count)

  if count > 0 { nothing_is_before_first(other, first, count - 1) }
}

proof fn nothing_is_after_last(other: Assignment, last: Assignment, count: Int) {
  require has_same_counts(other, last), 0 <= count <= last.blocks.size
  require every i in 0..count { is_last_order(last.blocks[i]) }
  claim agree_in(other, last, count) or comes_before_in(other, last, count)

  if count > 0 { nothing_is_after_last(other, last, count - 1) }
}

spec fn agree_in(a: Assignment, b: Assignment, count: Int) -> Bool {
  count <= a.blocks.size
    and count <= b.blocks.size
    and every i in 0..count { a.blocks[i] == b.blocks[i] }
}

// The blocks before `turned` have wrapped, that one has moved on, and the others are as they were.
spec fn has_carried(current: Assignment, next: Assignment, turned: Int) -> Bool {
  has_same_counts(next, current)
    and has_wrapped(current, next, turned)
    and turned < current.blocks.size
    and is_next_order(current.blocks[turned], next.blocks[turned])
    and every i in turned + 1..next.blocks.size { next.blocks[i] == current.blocks[i] }
}

proof fn carrying_gives_next(current: Assignment, next: Assignment, turned: Int) {
  require has_carried(current, next, turned)
  claim is_next(current, next)

  prove every other: Assignment {
    if has_same_counts(other, current) {
      comes_before(other, next) == (other == current or comes_before(other, current))
    }
  } by {
    is_not_between(current, next, turned, other, current.blocks.size)
  }
}

proof fn is_not_between(
  current: Assignment,
  next: Assignment,
  turned: Int,
  other: Assignment,
  count: Int,
) {
  require has_carried(current, next, turned), has_same_counts(other, current)
  require turned < count <= current.blocks.size
  claim comes_before_in(other, next, count)
    == (agree_in(other, current, count) or comes_before_in(other, current, count))

  if count > turned + 1 {
    is_not_between(current, next, turned, other, count - 1)
  } else {
    nothing_is_before_first(other, next, turned)
    nothing_is_after_last(other, current, turned)
  }
}
