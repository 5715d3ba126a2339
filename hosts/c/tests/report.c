// Tests the report of a test with no rule or check, and its reasons for a refusal.

#include "shared.h"

static randtest_Report test_practices(randtest_Plan plan) {
  double fall_in_pressure[] = {
      9, 12, 7, 3, 5, 4, 8, 6, 11, 8, 1, 4, 2, 6, 10, 7, 9, 7, 3, 6, 0, 5, 8, 12};
  randtest_Design design = design_of(twelve_practices());
  randtest_ReportOrTestProblem result =
      randtest_run(&design, &plan, difference_in_means, fall_in_pressure);
  assert(result.kind == randtest_ReportOrTestProblem_ok);
  randtest_drop_Design(&design);
  return result.ok;
}

static void the_default_is_twice_the_smaller_tail(void) {
  randtest_Report report = test_practices((randtest_Plan){.exact_limit = 400});
  assert(report.tail == randtest_Tail_greater);
  expect_tally(report.tally, 6, 1, 393);
  assert(report.p_value.low == 0.035 && report.p_value.high == 0.035);
}

static void a_plan_can_ask_for_distance_from_zero(void) {
  randtest_Report exact =
      test_practices((randtest_Plan){.tail = randtest_Tail_distance_from_zero, .exact_limit = 400});
  assert(exact.tail == randtest_Tail_distance_from_zero);
  expect_tally(exact.tally, 12, 2, 386);
  assert(exact.p_value.low == 0.035 && exact.p_value.high == 0.035);

  randtest_Report sampled = test_practices((randtest_Plan){
      .tail = randtest_Tail_distance_from_zero, .samples = 9999, .seed = 2027, .confidence = 0.99});
  expect_tally(sampled.tally, 304, 43, 9653);
  assert(sampled.p_value.low == 0.0347 && sampled.p_value.high == 0.0347);
  assert(fabs(sampled.confidence_interval.low - 0.0301) < 5e-5);
  assert(fabs(sampled.confidence_interval.high - 0.0396) < 5e-5);
}

static void an_exact_test_reports_failed_evaluations(void) {
  randtest_Design design = tea_tasting();
  randtest_Plan plan = {.tail = randtest_Tail_greater, .exact_limit = 70};
  struct taster taster = {.failing_score = 1};
  randtest_ReportOrTestProblem result = randtest_run(&design, &plan, cups_right, &taster);
  assert(result.kind == randtest_ReportOrTestProblem_ok);
  assert(taster.calls == 70 && randtest_Tally_total(&result.ok.tally) == 70);
  assert(result.ok.tally.failed == 16);
  assert(result.ok.p_value.low == 1.0 / 70 && result.ok.p_value.high == 17.0 / 70);

  taster = (struct taster){.failing_score = 4};
  result = randtest_run(&design, &plan, cups_right, &taster);
  assert(result.kind == randtest_ReportOrTestProblem_failed && taster.calls == 1);
  expect_text(randtest_TestProblem_message(result.failed),
              "the statistic failed on the real assignment");
  randtest_drop_Design(&design);
}

static void a_sampled_test_reports_failed_evaluations(void) {
  randtest_Design design = tea_tasting();
  randtest_Plan plan = {.tail = randtest_Tail_greater, .samples = 10, .confidence = 0.95};
  // Arithmetic may give a NaN of either sign.
  const double answers[] = {2, NAN, 3, 2, 1, -NAN, INFINITY, 2, -INFINITY, 3, NAN};
  const double *next = answers;
  randtest_ReportOrTestProblem result = randtest_run(&design, &plan, next_answer, &next);
  assert(result.kind == randtest_ReportOrTestProblem_ok && next == answers + 11);

  randtest_Tally tally = result.ok.tally;
  assert(tally.more_extreme == 3 && tally.tied == 3 && tally.less_extreme == 2);
  assert(tally.failed == 3);
  assert(result.ok.p_value.low == 6.0 / 11 && result.ok.p_value.high == 9.0 / 11);
  // These are the lower limit for 5 of 10, and the upper one for 8 of 10.
  assert(fabs(result.ok.confidence_interval.low - 0.187086) < 1e-6);
  assert(fabs(result.ok.confidence_interval.high - 0.974789) < 1e-6);
  randtest_drop_Design(&design);
}

// A caller may have stored these, so a new reason goes at the end.
static void reasons_keep_their_numbers(void) {
  const randtest_TestProblem reasons[] = {
      randtest_TestProblem_negative_count,           randtest_TestProblem_bad_confidence,
      randtest_TestProblem_bad_tie_tolerance,        randtest_TestProblem_too_many_assignments,
      randtest_TestProblem_real_evaluation_failed,   randtest_TestProblem_draw_limit_too_low,
      randtest_TestProblem_real_assignment_rejected, randtest_TestProblem_real_assignment_undecided,
      randtest_TestProblem_exact_test_stopped,       randtest_TestProblem_only_one_assignment,
  };
  for (size_t i = 0; i < sizeof reasons / sizeof *reasons; i++) assert(reasons[i] == i);
}

int main(void) {
  the_default_is_twice_the_smaller_tail();
  a_plan_can_ask_for_distance_from_zero();
  an_exact_test_reports_failed_evaluations();
  a_sampled_test_reports_failed_evaluations();
  reasons_keep_their_numbers();
}
