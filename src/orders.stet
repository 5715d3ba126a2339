// Steps through the different orders of one block's labels.

// Puts the labels in their next order, as a dictionary would list them. After the last order, it
// goes back to the first, which is sorted, and returns false.
pub fn next_order(edit labels: [Int]) -> Bool {
  // A tail that never rises is already in its last order.
  var tail = labels.size - 1
  while tail > 0 and labels[tail - 1] >= labels[tail] { tail -= 1 }
  if tail <= 0 {
    labels.reverse()
    return false
  }

  // So raise the label before it by as little as possible, and start the tail again.
  var larger = labels.size - 1
  while labels[larger] <= labels[tail - 1] { larger -= 1 }
  labels.swap(tail - 1, larger)
  labels[tail..].reverse()
  true
}
