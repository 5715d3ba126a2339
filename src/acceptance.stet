// A constrained trial's acceptance rule, which says what assignments it could have been drawn from.

import ./assignment { Assignment, Label, has_same_counts }
import ./design { Design }
import ./listing { allowed_assignments }
import ./walk { Walk }

// What an acceptance rule says of an assignment. Reject is 0 and accept is 1, so a rule in C can
// return a condition.
pub type Answer = reject | accept | cannot_tell

// How many of a design's assignments got each answer from a rule.
pub data AnswerCounts { accepted: Size = 0, rejected: Size = 0, undecided: Size = 0 }

// Why a rule's answers weren't counted.
pub type CountProblem = | too_many_assignments

// Describes the problem in English.
export fn CountProblem.message(self) -> Text {
  match self {
    :too_many_assignments => "the design has more assignments than the limit"
  }
}

// Asks a rule about each of the design's assignments once, and counts its answers. A design with
// more than `limit` assignments is refused before any is asked about.
//
// `rule` gets a label for each participant, in the order of the trial's columns, and can read them
// until it returns. It needn't accept the real assignment.
export fn count_accepted(design: Design, limit: Int, rule: fn([Label]) -> Answer) -> AnswerCounts
    fails CountProblem {
  // It's refused just when the design is over the limit, and then the rule isn't asked.
  claim succeeds == (allowed_assignments(design.real).size <= limit)
  claim if fails { ask never called }

  // It asks about every assignment that keeps each block's group counts, and about none twice.
  claim before ask(used, asked, _) {
    identical(used, design) and has_same_counts(asked, design.real)
  }

  claim before ask(_, asked, _) { not ask(assignment: asked) called }
  claim if succeeds {
    every allowed: Assignment {
      if has_same_counts(allowed, design.real) { ask(assignment: allowed) called }
    }
  }

  // Each answer is in its own count, and together they're as many as the library counts.
  claim if succeeds { result.has_every_answer() }
  claim if succeeds { design.count() == ask.calls.size }

  if not (design.count() is some(count) and count <= limit) { fail :too_many_assignments }

  var counts = AnswerCounts {}, walk = Walk.new(design.real)
  loop {
    invariant counts.has_every_answer() and ask.calls.size == walk.passed()
    invariant walk.real == design.real
    invariant every other: Assignment {
      if has_same_counts(other, design.real) {
        (ask(assignment: other) called) == walk.has_passed(other)
      }
    }

    match ask(design, walk.current, rule) {
      :accept => counts.accepted += 1
      :reject => counts.rejected += 1
      :cannot_tell => counts.undecided += 1
    }

    if not walk.advance() { return counts }
  }
}

// True if these are the counts of the rule's answers so far.
spec fn AnswerCounts.has_every_answer(self) -> Bool {
  @accepted == ask.calls.count(call => call.result is some(:accept))
    and @rejected == ask.calls.count(call => call.result is some(:reject))
    and @undecided == ask.calls.count(call => call.result is some(:cannot_tell))
    and @accepted + @rejected + @undecided == ask.calls.size
}

// The only place where counting calls the rule, so that claims can name those calls.
pub fn ask(design: Design, assignment: Assignment, rule: fn([Label]) -> Answer) -> Answer {
  rule(design.labels(assignment))
}
