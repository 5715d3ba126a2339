fn count(take blocks: List<List<Label>>) -> Text {
  count_assignments(Assignment { blocks }).decimal()
}

expect count([[3]]) == "1"
expect count([[3, 3, 3]]) == "1"
expect count([[0, 1, 1, 0]]) == "6"
expect count([[0, 1, 2, 0, 1, 2]]) == "90"
expect count([[0, 1, 1, 0], [0, 1], [1, 1, 0]]) == "36"

test "a count can be larger than 64 bits" {
  expect count([List.filled_by(100, i => i % 2)]) == "100891344545564193334812497256"
}

test "two groups follow Pascal's triangle" {
  var row: List<Nat> = [Nat.from_u64(1)]
  for size in 1..=130 {
    row = List.filled_by(size + 1, k => if k == 0 or k == size {
      Nat.from_u64(1)
    } else {
      row[k - 1].add(row[k])
    })

    for treated, expected in row {
      expect count([List.filled_by(size, i => Int(i < treated))]) == expected.decimal()
    }
  }
}
