import ./design { Trial }

// One of ten people is treated. They're numbered from 1.
fn one_of_ten(treated: Int) -> Design {
  Design.new(Trial { labels: List.filled_by(10, i => Int(i + 1 == treated)) })
}

test "each assignment is counted once, whatever the rule says of the real one" {
  var asked = List<Int>()
  counts = count_accepted(one_of_ten(each(1..=10)), 10, labels => {
    person = 1 + (labels.find(1) else panic("nobody was treated"))
    asked.push(person)
    if person <= 2 { :reject } else if person == 3 { :cannot_tell } else { :accept }
  })

  expect counts == AnswerCounts { accepted: 7, rejected: 2, undecided: 1 }
  expect asked.sorted() == List.filled_by(10, i => i + 1)
}

fn count_without_rule(design: Design, limit: Int) -> AnswerCounts {
  count_accepted(design, limit, _ => panic("the rule was asked"))
}

test "a design that's over the limit is refused before the rule is asked" {
  expect count_without_rule(one_of_ten(each(1..=10)), each(9, 0, -1)) fails :too_many_assignments

  too_many_for_an_int = Design.new(Trial { labels: List.filled_by(100, i => i % 2) })
  expect count_without_rule(too_many_for_an_int, Int.max_value()) fails :too_many_assignments
}
