// Why next_order skips no order and repeats none.

part of orders

spec fn never_rises(labels: [Int], from: Int) -> Bool {
  every j in 0..labels.size {
    every i in 0..j { i < from or labels[i] >= labels[j] }
  }
}

spec fn never_falls(labels: [Int], from: Int) -> Bool {
  every j in 0..labels.size {
    every i in 0..j { i < from or labels[i] <= labels[j] }
  }
}

// Where two orders first differ, each has an item from the rest of the other.
proof fn at_first_difference(a: [Int], b: [Int]) {
  require is_permutation(a, b)

  spec at = shared_prefix(a, b)
  claim a.size == b.size
  claim (a == b) == (at == a.size)
  claim if at < a.size {
    any i in at..b.size { b[i] == a[at] }
  }
}

proof fn descending_is_last(labels: [Int]) {
  require never_rises(labels, 0)
  claim is_last_order(labels)
}

pub proof fn ascending_is_first(labels: [Int]) {
  require every j in 0..labels.size {
    every i in 0..j { labels[i] <= labels[j] }
  }

  claim is_first_order(labels)
}

// `next` raises the label at `pivot` by as little as it can, and restarts the tail after it.
spec fn is_smallest_rise(current: [Int], next: [Int], pivot: Int) -> Bool {
  next.size == current.size
    and 0 <= pivot < current.size
    and (every i in 0..pivot { next[i] == current[i] })
    and current[pivot] < next[pivot]
    and (every i in pivot..current.size {
      current[i] <= current[pivot] or current[i] >= next[pivot]
    })
    and never_rises(current, pivot + 1)
    and never_falls(next, pivot + 1)
}

proof fn smallest_rise_is_next(current: [Int], next: [Int], pivot: Int) {
  require is_permutation(next, current), is_smallest_rise(current, next, pivot)
  claim is_next_order(current, next)

  prove every other: List<Int> {
    if is_permutation(other, current) {
      precedes(other, next) == (other == current or precedes(other, current))
    }
  } by {
    is_not_between(current, next, pivot, other)
  }
}

proof fn is_not_between(current: [Int], next: [Int], pivot: Int, other: [Int]) {
  require is_permutation(next, current), is_smallest_rise(current, next, pivot)
  require is_permutation(other, current)
  claim precedes(other, next) == (other == current or precedes(other, current))

  at_first_difference(other, current)
  at_first_difference(other, next)
}
