import ./design { Trial }
import /tests/helpers { one_treated, rejects_two_and_doubts_one, treated_total }

test "each assignment is counted once, whatever the rule says of the real one" {
  var asked = List<Int>()
  counts = count_accepted(one_treated(each(1..=10)), 10, labels => {
    asked.push(treated_total(labels))
    rejects_two_and_doubts_one(labels)
  })

  expect counts == AnswerCounts { accepted: 7, rejected: 2, undecided: 1 }
  expect asked.sorted() == List.filled_by(10, i => i + 1)
}

fn count_without_rule(design: Design, limit: Int) -> AnswerCounts {
  count_accepted(design, limit, _ => panic("the rule was asked"))
}

test "a design that's over the limit is refused before the rule is asked" {
  expect count_without_rule(one_treated(each(1..=10)), each(9, 0, -1)) fails :too_many_assignments

  too_many_for_an_int = Design.new(Trial { labels: List.filled_by(100, i => i % 2) })
  expect count_without_rule(too_many_for_an_int, Int.max_value()) fails :too_many_assignments
}
