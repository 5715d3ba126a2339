// A slow model, which tries every way to label the participants and keeps those that the spec
// allows. It calls nothing of the library's. The other files here compare the two.

import random { Rng }
import /src/acceptance { Answer }
import /src/tally { Tail }

const arms = 3

pub data Person { label: Int, stratum: Int, block: Int, cluster: Int, outcome: Int }

// Makes up to six clusters of uneven sizes, with their members scattered through the list.
pub fn draw_people(edit rng: Rng) -> List<Person> {
  var people = List<Person>()
  (strata, blocks) = (rng.between(1, 2), rng.between(1, 2))
  for cluster in 0..rng.between(1, 6) {
    (label, stratum, block) = (rng.below(arms), rng.below(strata), rng.below(blocks))
    for _ in 0..(if cluster < 2 { rng.between(1, 2) } else { 1 }) {
      people.push(Person { label, stratum, block, cluster, outcome: rng.between(-2, 2) })
    }
  }

  rng.shuffle(edit people)
  people
}

// Makes a trial that can be tested, because one of its blocks has more than one label.
pub fn make_people(seed: u64) -> List<Person> {
  var rng = random.new(seed)
  loop {
    people = draw_people(edit rng)
    if people.any(a => people.any(b => can_trade_labels(a, b))) { return people }
  }
}

fn can_trade_labels(a: Person, b: Person) -> Bool {
  a.stratum == b.stratum and a.block == b.block and a.label != b.label
}

pub fn is_allowed(people: [Person], labels: [Int]) -> Bool {
  for i, a in people {
    for j, b in people {
      if a.cluster == b.cluster and labels[i] != labels[j] { return false }
    }
  }

  var counted = Set<Int>(), surplus = Map<(Int, Int, Int), Int>()
  for i, person in people {
    if counted.has(person.cluster) { continue }
    counted.add(person.cluster)
    surplus.get_or_insert((person.stratum, person.block, labels[i]), 0) += 1
    surplus.get_or_insert((person.stratum, person.block, person.label), 0) -= 1
  }

  surplus.all((_, count) => count == 0)
}

pub fn all_allowed(people: [Person]) -> List<List<Int>> {
  var allowed = List<List<Int>>()
  for code in 0..arms.pow(people.size) {
    labels = List.filled_by(people.size, i => code / arms.pow(i) % arms)
    if is_allowed(people, labels) { allowed.push(labels) }
  }

  allowed.sorted()
}

// Small whole numbers make ties common.
pub fn score(people: [Person], labels: [Int]) -> Int {
  var total = 0
  for i, person in people { total += labels[i] * person.outcome }
  total
}

pub fn true_p_value(people: [Person], tail: Tail) -> F64 {
  p_value_among(all_allowed(people), people, tail)
}

pub fn p_value_among(assignments: [List<Int>], people: [Person], tail: Tail) -> F64 {
  real = score(people, people.map(person => person.label))
  scores = assignments.map(labels => score(people, labels))
  greater = scores.count(other => other >= real)
  less = scores.count(other => other <= real)
  extreme = match tail {
    :two_sided => min(2 * min(greater, less), scores.size)
    :greater => greater
    :less => less
    :distance_from_zero => scores.count(other => other.abs() >= real.abs())
  }

  F64(extreme) / F64(scores.size)
}

// An acceptance rule, as its answer for each allowed assignment.
pub type Rule = Map<List<Int>, Answer>

// Gives each assignment one of these answers at random, but accepts the real one.
pub fn make_rule(people: [Person], seed: u64, answers: [Answer]) -> Rule {
  var rng = random.stream(seed, 2), rule = Rule()
  for labels in all_allowed(people) {
    rule[labels] = rng.choice(answers) else panic("there are no answers")
  }

  rule[people.map(person => person.label)] = :accept
  rule
}

pub fn given(answer: Answer, rule: Rule, assignments: [List<Int>]) -> List<List<Int>> {
  assignments.filter(labels => rule[labels] == answer)
}

pub fn answer_of(rule: Rule, labels: [Int]) -> Answer {
  rule.get(labels) else panic("the design doesn't allow that")
}
