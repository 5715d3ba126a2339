test "repeated labels give each order once, and then start again" {
  var labels = [0, 0, 1, 1]
  for expected in [[0, 1, 0, 1], [0, 1, 1, 0], [1, 0, 0, 1], [1, 0, 1, 0], [1, 1, 0, 0]] {
    expect next_order(edit labels)
    expect labels == expected
  }

  expect not next_order(edit labels)
  expect labels == [0, 0, 1, 1]
}

test "labels that are all alike have one order" {
  var labels = List.filled(each(0..4), 5)
  expect not next_order(edit labels)
}
