// A constrained trial's acceptance rule, which says what assignments it could have been drawn from.

import ./assignment { Assignment, Label }
import ./design { Design }

// What an acceptance rule says of an assignment. Reject is 0 and accept is 1, so a rule in C can
// return a condition.
pub type Answer = reject | accept | cannot_tell

// How many of a design's assignments got each answer from a rule.
pub data AnswerCounts { accepted: Size = 0, rejected: Size = 0, undecided: Size = 0 }

// Why a rule's answers weren't counted.
pub type CountProblem = | too_many_assignments

// Describes the problem in English.
export fn CountProblem.message(self) -> Text {
  match self {
    :too_many_assignments => "the design has more assignments than the limit"
  }
}

// Asks a rule about each of the design's assignments once, and counts its answers. A design with
// more than `limit` assignments is refused before any is asked about.
//
// `rule` gets a label for each participant, in the order of the trial's columns, and can read them
// until it returns. It needn't accept the real assignment.
export fn count_accepted(design: Design, limit: Int, rule: fn([Label]) -> Answer) -> AnswerCounts
    fails CountProblem {
  if not (design.count() is some(count) and count <= limit) { fail :too_many_assignments }

  var counts = AnswerCounts {}, assignment = design.real.first()
  loop {
    match ask(design, assignment, rule) {
      :accept => counts.accepted += 1
      :reject => counts.rejected += 1
      :cannot_tell => counts.undecided += 1
    }

    if not assignment.advance() { return counts }
  }
}

// The only place where counting calls the rule, so that claims can name those calls.
fn ask(design: Design, assignment: Assignment, rule: fn([Label]) -> Answer) -> Answer {
  rule(design.labels(assignment))
}
