// What the caller's functions are given, and what becomes of their answers. None of it is built.
//
// A function can't make claims about the calls of its own callback, so the tests' claims are about
// `evaluate`. Here a port stands in for each callback. It may give any answer at any time, and
// these claims see each of its calls, even one that doesn't go through `evaluate`.
//
// Each function is here to carry claims, and `f_for_caller` calls `f` with the port's operations.

import ./randtest {
  ConstrainedReport, Plan, Report, StoppableReport, run, run_constrained, run_constrained_stoppable,
  run_stoppable,
}
import ./src/acceptance { Answer, AnswerCounts, ask, count_accepted }
import ./src/assignment { Assignment, Label, has_same_counts }
import ./src/design { Design, Trial }
import ./src/evaluation { Outcome, evaluate, is_told_to_stop }

pub port Caller {
  statistic(labels: [Label]) -> F64
  rule(labels: [Label]) -> Answer
  should_stop(tried: Int) -> Bool
}

// An evaluation asks the rule once, and calls the statistic just if it accepts those labels.
pub fn evaluate_for_caller(design: Design, assignment: Assignment) -> Outcome {
  claim Caller.rule.calls.size == 1
  claim before Caller.rule(labels) { design.has_labels(assignment, labels) }
  claim before Caller.statistic(labels) { last Caller.rule(labels) returned :accept }
  claim before Caller.statistic(labels) { design.has_labels(assignment, labels) }
  claim Caller.statistic.calls.size <= 1
  claim match result {
    :rejected => Caller.rule returned :reject and Caller.statistic never called
    :undecided => Caller.rule returned :cannot_tell and Caller.statistic never called
    :accepted(statistic) => last Caller.statistic returned answer and identical(answer, statistic)
  }

  evaluate(design, assignment, labels => Caller.rule(labels), labels => Caller.statistic(labels))
}

pub fn run_for_caller(design: Design, plan: Plan) -> Report {
  // Each evaluation is one call, so this leaves no call whose answer `run` doesn't see.
  claim Caller.statistic.calls.size == evaluate.calls.size
  claim if succeeds { Caller.statistic.calls.size == result.tally.total() }

  // The statistic only gets the labels of an assignment that keeps each block's group counts.
  claim before Caller.statistic(labels) { keeps_design(design, labels) }

  run(design, plan, labels => Caller.statistic(labels))
}

// This one starts from the trial's columns, so it covers `Design.new` as well as `run`.
pub fn run_trial_for_caller(trial: Trial, plan: Plan) -> Report {
  // Every participant gets a label, and the members of a cluster get the same one.
  claim before Caller.statistic(labels) {
    labels.size == trial.labels.size and keeps_together(trial.clusters, labels)
  }

  // A trial is never tested without a column that it says it used, or with one that it doesn't.
  claim before Caller.statistic(labels) {
    trial.strata.size == (if trial.uses_strata { labels.size } else { 0 })
      and trial.blocks.size == (if trial.uses_blocks { labels.size } else { 0 })
      and trial.clusters.size == (if trial.uses_clusters { labels.size } else { 0 })
  }

  // The first call has the trial's real labels, and its answer is the real result.
  claim before Caller.statistic(labels) { Caller.statistic called or labels == trial.labels }
  claim if succeeds { Caller.statistic.calls.first()?.result == result.observed }

  run(Design.new(trial), plan, labels => Caller.statistic(labels))
}

pub fn run_constrained_for_caller(
  design: Design,
  plan: Plan,
  draw_limit: Int,
) -> ConstrainedReport {
  // Neither is called outside an evaluation.
  claim Caller.rule.calls.size == evaluate.calls.size
  claim Caller.statistic.calls.size
    == evaluate.calls.count(call => call.result is some(:accepted(_)))

  // The rule only gets the labels of an assignment that keeps each block's group counts, and the
  // statistic only gets those that the rule has just accepted.
  claim before Caller.rule(labels) { keeps_design(design, labels) }
  claim before Caller.statistic(labels) { last Caller.rule(labels) returned :accept }

  // The rule is asked about the real assignment first.
  claim before Caller.rule(labels) { Caller.rule called or design.has_labels(design.real, labels) }

  run_constrained(
    design,
    plan,
    draw_limit,
    labels => Caller.rule(labels),
    labels => Caller.statistic(labels),
  )
}

// The check is asked in one call, with the number that was meant, and its answer is used unchanged.
pub fn is_told_to_stop_for_caller(tried: Int) -> Bool {
  claim Caller.should_stop.calls.size == 1
  claim before Caller.should_stop(told) { told == tried }
  claim last Caller.should_stop returned answer and answer == result

  is_told_to_stop(tried, told => Caller.should_stop(told))
}

pub fn run_stoppable_for_caller(design: Design, plan: Plan) -> StoppableReport {
  // Once the caller has said stop, nothing of theirs is called again.
  claim before Caller.statistic(_) { not Caller.should_stop returned true }
  claim before Caller.should_stop(_) { not Caller.should_stop returned true }

  // Neither is called except where `run_constrained_stoppable`'s claims see it.
  claim Caller.should_stop.calls.size == is_told_to_stop.calls.size
  claim Caller.statistic.calls.size == evaluate.calls.size

  claim before Caller.statistic(labels) { keeps_design(design, labels) }

  // No answer is lost, and the report says whether the caller stopped it.
  claim if succeeds { Caller.statistic.calls.size == result.report.tally.total() }
  claim if succeeds { result.was_stopped == (Caller.should_stop returned true) }

  run_stoppable(
    design,
    plan,
    labels => Caller.statistic(labels),
    tried => Caller.should_stop(tried),
  )
}

pub fn run_constrained_stoppable_for_caller(
  design: Design,
  plan: Plan,
  draw_limit: Int,
) -> StoppableReport {
  // Once the caller has said stop, nothing of theirs is called again.
  claim before Caller.rule(_) { not Caller.should_stop returned true }
  claim before Caller.statistic(_) { not Caller.should_stop returned true }
  claim before Caller.should_stop(_) { not Caller.should_stop returned true }

  // None is called except where `run_constrained_stoppable`'s claims see it.
  claim Caller.should_stop.calls.size == is_told_to_stop.calls.size
  claim Caller.rule.calls.size == evaluate.calls.size
  claim Caller.statistic.calls.size
    == evaluate.calls.count(call => call.result is some(:accepted(_)))

  claim before Caller.rule(labels) { keeps_design(design, labels) }
  claim before Caller.statistic(labels) { last Caller.rule(labels) returned :accept }

  run_constrained_stoppable(
    design,
    plan,
    draw_limit,
    labels => Caller.rule(labels),
    labels => Caller.statistic(labels),
    tried => Caller.should_stop(tried),
  )
}

// Counting asks about an assignment in one call, with its labels, and uses the answer unchanged.
pub fn ask_for_caller(design: Design, assignment: Assignment) -> Answer {
  claim Caller.rule.calls.size == 1
  claim before Caller.rule(labels) { design.has_labels(assignment, labels) }
  claim last Caller.rule returned answer and answer == result

  ask(design, assignment, labels => Caller.rule(labels))
}

pub fn count_accepted_for_caller(design: Design, limit: Int) -> AnswerCounts {
  claim Caller.rule.calls.size == ask.calls.size
  claim before Caller.rule(labels) { keeps_design(design, labels) }

  count_accepted(design, limit, labels => Caller.rule(labels))
}

// True if these are the labels of an assignment that keeps each block's group counts.
spec fn keeps_design(design: Design, labels: [Label]) -> Bool {
  any allowed: Assignment {
    has_same_counts(allowed, design.real) and design.has_labels(allowed, labels)
  }
}

spec fn keeps_together(clusters: [Int], labels: [Label]) -> Bool {
  every a in 0..clusters.size {
    every b in 0..clusters.size { clusters[a] != clusters[b] or labels.get(a) == labels.get(b) }
  }
}
