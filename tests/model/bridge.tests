// Hands the model's trials to the library.

import random
import /randtest { Plan, Report, run }
import /src/design { Design, Trial }
import /tests/study { Study }
import ./model { Person, Rule, answer_of, score }

pub fn design_of(people: [Person]) -> Design {
  labels = people.map(person => person.label)
  strata = people.map(person => person.stratum)
  blocks = people.map(person => person.block)
  clusters = people.map(person => person.cluster)
  Design.new(Trial {
    labels,
    strata,
    blocks,
    clusters,
    uses_strata: true,
    uses_blocks: true,
    uses_clusters: true,
  })
}

// Runs a test in which some evaluations fail, and also returns what the statistic was given.
pub fn run_with_failures(people: [Person], plan: Plan) -> (Report, List<List<Int>>) {
  var rng = random.stream(plan.seed, 1), asked = List<List<Int>>()
  failure_rate = rng.choice([0.0, 0.1, 0.5]) else panic("there are three rates")
  report = run(design_of(people), plan, labels => {
    asked.push(copy labels)
    if asked.size > 1 and rng.chance(failure_rate) { F64.nan() } else { F64(score(people, labels)) }
  })

  (report, asked)
}

fn statistic_of(people: [Person], labels: [Int]) -> F64 { F64(score(people, labels)) }

pub fn study_of(people: [Person], rule: Rule) -> Study {
  Study { design: design_of(people), rule: answer_of(rule, _), statistic: statistic_of(people, _) }
}
