// Tests the stop check.

#include "shared.h"

#include <signal.h>

static void a_check_has_its_own_context_beside_a_rule(void) {
  randtest_Design design = one_of_ten(8);
  randtest_Plan plan = {
      .tail = randtest_Tail_greater, .samples = 999, .seed = 2027, .confidence = 0.99};
  int asked = 0, evaluated = 0;
  struct stop stop = {.at = 200};
  randtest_StoppableReportOrTestProblem result =
      randtest_run_constrained_stoppable(&design, &plan, 5000, rejects_two_and_doubts_one, &asked,
                                         fails_for_tenth, &evaluated, has_tried_enough, &stop);
  assert(result.kind == randtest_StoppableReportOrTestProblem_ok);
  assert(asked == 201 && evaluated == 146 && stop.calls == 201);
  assert(result.ok.was_stopped && result.ok.fell_short);
  assert(result.ok.rejected == 38 && result.ok.undecided == 17);
  assert(result.ok.report.p_value.low == 45.0 / 163 && result.ok.report.p_value.high == 82.0 / 163);
  randtest_drop_Design(&design);
}

static void a_stopped_exact_test_has_no_report(void) {
  randtest_Design design = tea_tasting();
  randtest_Plan plan = {.exact_limit = 70};
  struct taster taster = {.failing_score = -1};
  struct stop stop = {.at = 68};
  randtest_StoppableReportOrTestProblem result =
      randtest_run_stoppable(&design, &plan, cups_right, &taster, has_tried_enough, &stop);
  assert(result.kind == randtest_StoppableReportOrTestProblem_failed);
  assert(taster.calls == 69 && stop.calls == 69);
  expect_text(randtest_TestProblem_message(result.failed),
              "an exact test that's stopped has no p-value");
  randtest_drop_Design(&design);
}

static volatile sig_atomic_t caught_signal;

static void catch_signal(int number) { caught_signal = number; }

static bool was_interrupted(void *context, int64_t tried) {
  (void)context, (void)tried;
  return caught_signal;
}

static double interrupts_millionth_call(void *calls, randtest_IntSlice labels) {
  if (++*(int *)calls == MILLION) raise(SIGINT);
  return (double)treated_baseline(labels);
}

// The plan would never end, and the heap couldn't hold a byte for each draw.
static void an_interrupt_keeps_the_evaluation_that_was_under_way(void) {
  randtest_Design design = tea_tasting();
  randtest_Plan plan = {.samples = INT64_MAX, .confidence = 0.99};
  randtest_Heap heap = {.limit = MILLION / 2};
  static randtest_StoppableReportOrTestProblem result;
  static int calls;
  signal(SIGINT, catch_signal);
  assert(randtest_TRY(&heap, result = randtest_run_stoppable(&design, &plan,
                                                             interrupts_millionth_call, &calls,
                                                             was_interrupted, NULL)) ==
         randtest_RETURNED);
  signal(SIGINT, SIG_DFL);

  assert(result.kind == randtest_StoppableReportOrTestProblem_ok && result.ok.was_stopped);
  assert(calls == MILLION && randtest_Tally_total(&result.ok.report.tally) == MILLION);
  randtest_drop_Design(&design);
}

int main(void) {
  a_check_has_its_own_context_beside_a_rule();
  a_stopped_exact_test_has_no_report();
  an_interrupt_keeps_the_evaluation_that_was_under_way();
}
