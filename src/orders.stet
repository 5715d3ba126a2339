// Steps through the different orders of one block's labels.

part proofs/orders

// How many items two lists have in common before they first differ.
spec fn shared_prefix(a: [Int], b: [Int]) -> Int {
  claim 0 <= result <= a.size and result <= b.size
  claim every i in 0..result { a[i] == b[i] }
  claim result == a.size or result == b.size or a[result] != b[result]

  if a.size == 0 or b.size == 0 or a[0] != b[0] { 0 } else { 1 + shared_prefix(a[1..], b[1..]) }
}

// True if `a` has the smaller item where the lists first differ.
pub spec fn precedes(a: [Int], b: [Int]) -> Bool {
  at = shared_prefix(a, b)
  at < a.size and at < b.size and a[at] < b[at]
}

pub spec fn is_first_order(labels: [Int]) -> Bool {
  every other: List<Int> {
    if is_permutation(other, labels) { not precedes(other, labels) }
  }
}

pub spec fn is_last_order(labels: [Int]) -> Bool {
  every other: List<Int> {
    if is_permutation(other, labels) { other == labels or precedes(other, labels) }
  }
}

// True if the orders before `next` are just `current` and those before it.
pub spec fn is_next_order(current: [Int], next: [Int]) -> Bool {
  every other: List<Int> {
    if is_permutation(other, current) {
      precedes(other, next) == (other == current or precedes(other, current))
    }
  }
}

// Puts the labels in their next order, as a dictionary would list them. After the last order, it
// goes back to the first, which is sorted, and returns false.
pub fn next_order(edit labels: [Int]) -> Bool {
  claim is_permutation(labels, old labels)
  claim if result { is_next_order(old labels, labels) }
  claim if not result { is_last_order(old labels) and is_first_order(labels) }

  // A tail that never rises is already in its last order.
  var tail = labels.size - 1
  while tail > 0 and labels[tail - 1] >= labels[tail] { tail -= 1 }

  if tail <= 0 {
    labels.reverse()
    proof descending_is_last(old labels)
    proof ascending_is_first(labels)
    return false
  }

  // So raise the label before it by as little as possible, and start the tail again.
  var larger = labels.size - 1
  while labels[larger] <= labels[tail - 1] { larger -= 1 }

  labels.swap(tail - 1, larger)
  labels[tail..].reverse()
  proof smallest_rise_is_next(old labels, labels, tail - 1)
  true
}
