// Tests counting and testing with an acceptance rule.

#include "shared.h"

// Expects the rule and the statistic to be called just so many times, each with its own context.
static randtest_ConstrainedReportOrTestProblem test_one_treated(int person, int64_t draw_limit,
                                                                int rule_calls, int statistic_calls) {
  randtest_Design design = one_of_ten(person);
  randtest_Plan plan = {
      .tail = randtest_Tail_greater, .exact_limit = 10, .samples = 5, .confidence = 0.99};
  int asked = 0, evaluated = 0;
  randtest_ConstrainedReportOrTestProblem result = randtest_run_constrained(
      &design, &plan, draw_limit, rejects_two_and_doubts_one, &asked, fails_for_tenth, &evaluated);
  assert(asked == rule_calls && evaluated == statistic_calls);
  randtest_drop_Design(&design);
  return result;
}

static void expect_refusal(randtest_ConstrainedReportOrTestProblem result, const char *message) {
  assert(result.kind == randtest_ConstrainedReportOrTestProblem_failed);
  expect_text(randtest_TestProblem_message(result.failed), message);
}

static void each_answer_of_a_rule_reaches_the_report(void) {
  randtest_ConstrainedReportOrTestProblem result = test_one_treated(8, 5, 10, 7);
  assert(result.kind == randtest_ConstrainedReportOrTestProblem_ok);
  assert(result.ok.rejected == 2 && result.ok.undecided == 1 && !result.ok.fell_short);
  assert(result.ok.report.tally.failed == 2);
  assert(result.ok.report.p_value.low == 0.25 && result.ok.report.p_value.high == 0.5);

  expect_refusal(test_one_treated(1, 5, 1, 0), "the rule rejects the real assignment");
  expect_refusal(test_one_treated(3, 5, 1, 0), "the rule can't tell about the real assignment");
  expect_refusal(test_one_treated(8, 4, 0, 0), "draw_limit can't be less than samples");
}

static randtest_Answer gives_no_answer(void *context, randtest_IntSlice labels) {
  (void)context, (void)labels;
  return 3;
}

static void an_unknown_answer_stops_the_call(void) {
  randtest_Design design = tea_tasting();
  randtest_Plan plan = {.exact_limit = 70};
  struct taster taster = {.failing_score = -1};
  randtest_Heap heap = {0}, counting_heap = {0};
  assert(randtest_TRY(&heap, randtest_run_constrained(&design, &plan, 0, gives_no_answer, NULL,
                                                      cups_right, &taster)) != randtest_RETURNED);
  assert(taster.calls == 0);
  assert(randtest_TRY(&counting_heap, randtest_count_accepted(&design, 70, gives_no_answer, NULL)) !=
         randtest_RETURNED);
  randtest_drop_Design(&design);
}

struct balance {
  int64_t low, high;
  int64_t calls;
};

static randtest_Answer is_balanced(void *context, randtest_IntSlice labels) {
  struct balance *balance = context;
  balance->calls++;
  int64_t total = treated_baseline(labels);
  return balance->low <= total && total <= balance->high;
}

static void balanced_assignments_of_24_practices_are_counted(void) {
  int64_t labels[24];
  for (int i = 0; i < 24; i++) labels[i] = i % 2;
  randtest_Design design = design_of((randtest_Trial){.labels = {labels, 24}});
  struct balance balance = {.low = 148, .high = 152};
  randtest_AnswerCountsOrCountProblem counts =
      randtest_count_accepted(&design, 2704155, is_balanced, &balance);
  assert(counts.kind == randtest_AnswerCountsOrCountProblem_failed && balance.calls == 0);
  expect_text(randtest_CountProblem_message(counts.failed),
              "the design has more assignments than the limit");

  counts = randtest_count_accepted(&design, 2704156, is_balanced, &balance);
  assert(counts.kind == randtest_AnswerCountsOrCountProblem_ok && balance.calls == 2704156);
  assert(counts.ok.accepted == 304526 && counts.ok.rejected == 2399630);
  assert(counts.ok.undecided == 0);
  randtest_drop_Design(&design);
}

// A million assignments or draws fit in a heap that couldn't hold a byte for each.
static void memory_does_not_grow_with_assignments_or_draws(void) {
  int64_t labels[24];
  for (int i = 0; i < 24; i++) labels[i] = i % 4 == 0 || i % 4 == 3;
  randtest_Design design = design_of((randtest_Trial){.labels = {labels, 24}});
  double outcomes[24] = {1, 2, 3};
  for (int is_exact = 0; is_exact <= 1; is_exact++) {
    randtest_Plan plan = {
        .exact_limit = is_exact ? INT64_MAX : 0, .samples = MILLION, .confidence = 0.99};
    struct balance balance = {.low = 148, .high = 152};
    randtest_Heap heap = {.limit = MILLION / 2};
    static randtest_ConstrainedReportOrTestProblem result;
    assert(randtest_TRY(&heap, result = randtest_run_constrained(&design, &plan, MILLION, is_balanced,
                                                                 &balance, difference_in_means,
                                                                 outcomes)) == randtest_RETURNED);
    assert(result.kind == randtest_ConstrainedReportOrTestProblem_ok);
    assert(result.ok.fell_short == !is_exact);
    assert(balance.calls == (is_exact ? 2704156 : 1 + MILLION));
  }

  randtest_drop_Design(&design);
}

int main(void) {
  each_answer_of_a_rule_reaches_the_report();
  an_unknown_answer_stops_the_call();
  balanced_assignments_of_24_practices_are_counted();
  memory_does_not_grow_with_assignments_or_draws();
}
