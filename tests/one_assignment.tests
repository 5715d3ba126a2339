// Checks that a design with nothing to compare is refused, and that its near neighbors aren't.

import /randtest {
  Plan, Report, TestProblem, run, run_constrained, run_constrained_stoppable, run_stoppable,
}
import /src/acceptance { Answer, AnswerCounts, count_accepted }
import /src/design { Design, Trial }
import /src/tally { Tally }
import ./helpers {
  accept_if, arms, exactly, one_treated, practices, regions, sampled, treated_total,
}

// Each practice has one label, so as a block it can't change.
fn practices_as_blocks() -> Design {
  Design.new(Trial {
    labels: arms,
    strata: regions,
    blocks: practices,
    uses_strata: true,
    uses_blocks: true,
  })
}

// These may not be called, so what they would have answered can't matter.
fn statistic(_labels: [Int]) -> F64 { panic("the statistic was called") }
fn rule(_labels: [Int]) -> Answer { panic("the rule was asked") }
fn check(_tried: Int) -> Bool { panic("the check was asked") }

test "a design with one assignment can be made and counted" {
  design = practices_as_blocks()
  expect design.count() == 1 and design.count_text() == "1"
  expect count_accepted(design, 1, _ => :accept) == AnswerCounts { accepted: 1 }
}

test "every test of it is refused, before anything of the caller's is called" {
  design = each(practices_as_blocks(), Design.new(Trial { labels: [1, 1] }))
  plan = each(Plan { exact_limit: 1 }, Plan { exact_limit: 400 }, sampled)
  expect run(design, plan, statistic) fails :only_one_assignment
  expect run_stoppable(design, plan, statistic, check) fails :only_one_assignment
  expect run_constrained(design, plan, 999, rule, statistic) fails :only_one_assignment
  expect run_constrained_stoppable(
    design,
    plan,
    999,
    rule,
    statistic,
    check,
  ) fails :only_one_assignment
}

test "a fault in the plan or the draw limit comes first" {
  design = practices_as_blocks()
  expect run(design, Plan { samples: -1 }, statistic) fails :negative_count
  expect run(design, Plan { ..sampled, confidence: 1.0 }, statistic) fails :bad_confidence
  expect run(design, Plan { ..sampled, ties_within: -1.0 }, statistic) fails :bad_tie_tolerance
  expect run(design, Plan {}, statistic) fails :too_many_assignments
  expect run_constrained(design, sampled, 998, rule, statistic) fails :draw_limit_too_low
}

fn test_two_pairs(labels: [Int]) -> Report {
  design = Design.new(Trial { labels, blocks: [1, 1, 2, 2], uses_blocks: true })
  run(design, Plan { tail: :greater, exact_limit: 4 }, asked => {
    F64(5 * asked[0] + 3 * asked[1] + 4 * asked[2] + 6 * asked[3])
  })
}

test "a block with one label is fine, so long as another can change" {
  report = test_two_pairs([1, 0, 1, 1])
  expect report.tally == Tally { tied: 1, less_extreme: 1 } and report.p_value == exactly(0.5)
  expect test_two_pairs([1, 1, 0, 0]) fails :only_one_assignment
}

test "a trial with one arm, or of one person, is refused" {
  design = Design.new(Trial { labels: List.filled(each(4, 1), 1) })
  expect run(design, Plan { tail: :greater, exact_limit: 4 }, statistic) fails :only_one_assignment
}

test "a rule that accepts only the real assignment doesn't get a design refused" {
  found = run_constrained(
    one_treated(8),
    Plan { tail: :greater, exact_limit: 10 },
    0,
    labels => accept_if(treated_total(labels) == 8),
    labels => F64(treated_total(labels)),
  )
  expect found.rejected == 9 and found.report.tally == Tally { tied: 1 }
  expect found.report.p_value == exactly(1.0)
}
