// Asks the caller about each assignment in a test.

import random
import ./acceptance { Answer }
import ./assignment { Assignment, Label, has_same_counts }
import ./design { Design }
import ./listing { allowed_assignments, room_for_both }
import ./tally { Comparison, Tally }
import ./walk { Walk }

// What came of an evaluation. Only an accepted assignment has a statistic.
pub type Outcome = rejected | undecided | accepted(F64)

spec fn Outcome.has_failed(self) -> Bool {
  self is :undecided or (self is :accepted(statistic) and statistic.is_nan())
}

spec fn Outcome.is_extreme(self, comparison: Comparison) -> Bool {
  opaque
  self is :accepted(statistic) and comparison.is_extreme(statistic)
}

// The only place where a test calls the caller's rule or statistic. The claims about those calls
// are in proved.stet, where they can be named.
pub fn evaluate(
  design: Design,
  assignment: Assignment,
  rule: fn([Label]) -> Answer,
  statistic: fn([Label]) -> F64,
) -> Outcome {
  claim if accepts_all(rule) { result is :accepted(_) }

  labels = design.labels(assignment)
  match rule(labels) {
    :reject => :rejected
    :cannot_tell => :undecided
    :accept => :accepted(statistic(labels))
  }
}

// The only place where a test calls the caller's stop check, so that claims can name those calls.
pub fn is_told_to_stop(tried: Int, should_stop: fn(Int) -> Bool) -> Bool {
  claim if never_stops(should_stop) { not result }

  should_stop(tried)
}

// How far a test has got. Its Tally is the part that the p-value is worked out from. AnswerCounts
// is for counting a rule's answers with no test, so it has no statistic, and nothing can stop it.
pub data Progress {
  tally: Tally = Tally {},
  // These aren't in the tally.
  rejected: Size = 0,
  // These are among the tally's failures.
  undecided: Size = 0,
  was_stopped: Bool = false,
}

// Returns how many evaluations have followed the real assignment's.
fn Progress.tried(self) -> Int { @tally.total() - 1 + @rejected }

fn Progress.record(edit self, outcome: Outcome, comparison: Comparison) {
  // These spare the proofs of the loops from comparing floats.
  claim @rejected == old @rejected + Int(outcome is :rejected)
  claim @undecided == old @undecided + Int(outcome is :undecided)
  claim @tally.tied >= (old @tally).tied
  claim @tally.failed == (old @tally).failed + Int(outcome.has_failed())
  claim @tally.extreme() == (old @tally).extreme() + Int(outcome.is_extreme(comparison))
  claim if comparison.tail == :greater {
    @tally.less_extreme + @tally.tied
      == (old @tally).less_extreme
        + (old @tally).tied
        + Int(outcome.is_extreme(Comparison { ..comparison, tail: :less }))
  }

  claim @tried() == (old self).tried() + 1

  match outcome {
    :rejected => @rejected += 1
    :undecided => {
      @undecided += 1
      @tally.record(:failed)
    }
    :accepted(statistic) => @tally.record(comparison.judge(statistic))
  }
}

fn Progress.stopped(self) -> Progress { Progress { ..self, was_stopped: true } }

// How many of the evaluations so far the rule has rejected.
pub spec fn rejected_evaluations() -> Int {
  evaluate.calls.count(call => call.result is some(:rejected))
}

// How many of the evaluations so far the rule couldn't tell about.
pub spec fn undecided_evaluations() -> Int {
  evaluate.calls.count(call => call.result is some(:undecided))
}

// How many of the evaluations so far have failed, in the rule or in the statistic.
pub spec fn failed_evaluations() -> Int {
  evaluate.calls.count(call => call.result is some(outcome) and outcome.has_failed())
}

// How many of the evaluations so far were at least as extreme as the real result.
pub spec fn extreme_evaluations(comparison: Comparison) -> Int {
  evaluate.calls.count(call => call.result is some(outcome) and outcome.is_extreme(comparison))
}

// True if the caller's check has said stop.
pub spec fn has_said_stop() -> Bool { is_told_to_stop returned true }

// True if every evaluation so far has got as far as the statistic.
pub spec fn has_accepted_all() -> Bool {
  evaluate never returned :rejected and evaluate never returned :undecided
}

// These two describe what stands in for a missing rule or check. Without the claims that name them,
// the proof of a test that has none must follow it into both loops, and is only sometimes found.
// A claim may only name them if it's about the end of a call, so some start with `if succeeds`.
pub spec fn accepts_all(rule: fn([Label]) -> Answer) -> Bool {
  opaque
  every labels: [Label] { rule(labels) == :accept }
}

pub spec fn never_stops(should_stop: fn(Int) -> Bool) -> Bool {
  opaque
  every tried: Int { not should_stop(tried) }
}

// True if the check has said go on once for each evaluation, and has said nothing else.
spec fn has_only_gone_on() -> Bool {
  not has_said_stop() and is_told_to_stop.calls.size == evaluate.calls.size
}

// True if this has the real assignment, and each evaluation since. A tally of :greater also has to
// count :less from its other end, since a two-sided test reads it both ways.
spec fn Progress.is_up_to_date(self, comparison: Comparison) -> Bool {
  @tally.tied >= 1
    and @tried() == evaluate.calls.size
    and @rejected == rejected_evaluations()
    and @undecided == undecided_evaluations()
    and (@rejected + @undecided > 0 or has_accepted_all())
    and @tally.failed == failed_evaluations()
    and @tally.extreme() == 1 + extreme_evaluations(comparison)
    and (comparison.tail != :greater
      or @tally.less_extreme + @tally.tied
        == 1 + extreme_evaluations(Comparison { ..comparison, tail: :less }))
    and @was_stopped == has_said_stop()
}

// Tallies every allowed assignment, unless it's stopped. The real one has been evaluated already,
// so it's skipped.
pub fn tally_all(
  design: Design,
  comparison: Comparison,
  rule: fn([Label]) -> Answer,
  statistic: fn([Label]) -> F64,
  should_stop: fn(Int) -> Bool,
) -> Progress {
  claim before evaluate(used, asked, _) {
    identical(used, design) and has_same_counts(asked, design.real)
  }

  claim before evaluate(_, asked, _) {
    asked != design.real and not evaluate(assignment: asked) called
  }

  claim if not result.was_stopped {
    every other: Assignment {
      if has_same_counts(other, design.real) and other != design.real {
        evaluate(assignment: other) called
      }
    }
  }

  claim if not result.was_stopped {
    evaluate.calls.size == allowed_assignments(design.real).size - 1
  }

  claim result.is_up_to_date(comparison)

  // The check is asked before each evaluation, until it says stop.
  claim before evaluate(_, _, _) {
    not has_said_stop() and is_told_to_stop.calls.size == evaluate.calls.size + 1
  }

  claim before is_told_to_stop(tried, _) {
    has_only_gone_on()
      and tried == evaluate.calls.size
      and tried < allowed_assignments(design.real).size - 1
  }

  claim is_told_to_stop.calls.size == evaluate.calls.size + Int(has_said_stop())

  claim if succeeds and accepts_all(rule) { has_accepted_all() and rejected_evaluations() == 0 }
  claim if succeeds and never_stops(should_stop) { not has_said_stop() }

  var progress = Progress {}, walk = Walk.new(design.real)
  loop {
    invariant progress.is_up_to_date(comparison) and has_only_gone_on()
    invariant walk.real == design.real
    invariant evaluate.calls.size + Int(walk.has_passed(design.real)) == walk.passed()
    invariant every other: Assignment {
      if has_same_counts(other, design.real) and other != design.real {
        (evaluate(assignment: other) called) == walk.has_passed(other)
      }
    }

    if walk.current != design.real {
      proof room_for_both(design.real, walk.current)
      if is_told_to_stop(progress.tried(), should_stop) { return progress.stopped() }
      progress.record(evaluate(design, walk.current, rule, statistic), comparison)
    }

    if not walk.advance() { return progress }
  }
}

// Tallies the real assignment, which has been evaluated already, and random ones. They're drawn
// with replacement, so the real one may come up again. A rejected draw isn't one of the samples.
pub fn tally_sample(
  design: Design,
  comparison: Comparison,
  samples: Int,
  draw_limit: Int,
  seed: u64,
  rule: fn([Label]) -> Answer,
  statistic: fn([Label]) -> F64,
  should_stop: fn(Int) -> Bool,
) -> Progress {
  require 0 <= samples <= draw_limit
  claim before evaluate(used, asked, _) {
    identical(used, design) and has_same_counts(asked, design.real)
  }

  claim before evaluate(_, _, _) {
    evaluate.calls.size < draw_limit and evaluate.calls.size - rejected_evaluations() < samples
  }

  claim result.is_up_to_date(comparison)
  claim result.tried() <= draw_limit and result.tried() - result.rejected <= samples
  claim result.was_stopped
    == (result.tried() < draw_limit and result.tried() - result.rejected < samples)

  // The check is asked before each draw, until it says stop.
  claim before evaluate(_, _, _) {
    not has_said_stop() and is_told_to_stop.calls.size == evaluate.calls.size + 1
  }

  claim before is_told_to_stop(tried, _) {
    has_only_gone_on()
      and tried == evaluate.calls.size
      and tried < draw_limit
      and tried - rejected_evaluations() < samples
  }

  claim is_told_to_stop.calls.size == evaluate.calls.size + Int(has_said_stop())

  claim if succeeds and accepts_all(rule) { has_accepted_all() and rejected_evaluations() == 0 }
  claim if succeeds and never_stops(should_stop) { not has_said_stop() }

  var progress = Progress {}, assignment = copy design.real, rng = random.new(seed)
  while progress.tried() < draw_limit and progress.tried() - progress.rejected < samples {
    invariant progress.is_up_to_date(comparison) and has_only_gone_on()
    invariant has_same_counts(assignment, design.real)

    if is_told_to_stop(progress.tried(), should_stop) { return progress.stopped() }

    assignment.shuffle(edit rng)
    progress.record(evaluate(design, assignment, rule, statistic), comparison)
  }

  progress
}
