// Compares the refusal of a design that has nothing to compare with the slow model.

import random
import /randtest { Plan, TestProblem }
import /src/acceptance { Answer }
import /tests/study { Diary, FakeDiary }
import ./bridge { design_of, study_of }
import ./model { all_allowed, draw_people, make_rule }

with Diary = FakeDiary {}

test "a design is refused for having one assignment just when the model finds no other" (
  seed: u64,
) {
  var rng = random.new(seed)
  people = draw_people(edit rng)
  allowed = all_allowed(people)
  expect design_of(people).count() == allowed.size

  rule = make_rule(people, seed, each([Answer.reject], [:accept]))
  plan = Plan { exact_limit: each(0, 1000), samples: 12, seed }
  _ = study_of(people, rule).with_rule_and_check(plan, 12, -1) catch TestProblem(refusal) {
    expect refusal == :only_one_assignment and allowed.size == 1
    expect Diary.entries().is_empty()
    return
  }

  expect allowed.size > 1
}
