// Tests the built library through its C interface.

#include "tests/shared.h"

#include <fenv.h>
#include <float.h>
#include <pthread.h>
#include <signal.h>
#include <stdio.h>
#include <stdlib.h>
#include <sys/wait.h>
#include <unistd.h>

static randtest_DesignProblem refusal_of(randtest_Trial trial) {
  randtest_DesignOrDesignProblem made = randtest_Design_new(&trial);
  assert(made.kind == randtest_DesignOrDesignProblem_failed);
  return made.failed;
}

static void a_split_cluster_is_refused(void) {
  randtest_DesignProblem problem = refusal_of((randtest_Trial){
      .labels = COLUMN(0, 1, 1), .uses_clusters = true, .clusters = COLUMN(7, 7, 8)});
  assert(problem.kind == randtest_DesignProblem_cluster_has_mixed_labels);
  expect_text(randtest_DesignProblem_message(&problem), "cluster 7 has more than one label");
}

static void a_column_without_its_size_is_refused(void) {
  randtest_Trial trial = twelve_practices();
  trial.clusters.size = 0;  // This is what C makes of `.clusters = {practice}`.
  randtest_DesignProblem problem = refusal_of(trial);
  assert(problem.kind == randtest_DesignProblem_column_named_but_empty);
  assert(problem.column_named_but_empty == randtest_Column_clusters);
  expect_text(randtest_DesignProblem_message(&problem),
              "uses_clusters is set, but clusters is empty");
}

static void a_column_without_its_name_is_refused(void) {
  randtest_Trial trial = twelve_practices();
  trial.uses_strata = trial.uses_clusters = false;
  randtest_DesignProblem problem = refusal_of(trial);
  assert(problem.kind == randtest_DesignProblem_column_given_but_not_named);
  assert(problem.column_given_but_not_named == randtest_Column_strata);

  trial.uses_strata = true;
  problem = refusal_of(trial);
  assert(problem.kind == randtest_DesignProblem_column_given_but_not_named);
  assert(problem.column_given_but_not_named == randtest_Column_clusters);
  expect_text(randtest_DesignProblem_message(&problem),
              "clusters is given, but uses_clusters isn't set");
}

static void assignments_are_counted(void) {
  randtest_Design design = design_of((randtest_Trial){
      .labels = COLUMN(0, 0, 1, 1, 0, 1),
      .uses_strata = true, .strata = COLUMN(1, 1, 1, 1, 2, 2),
      .uses_clusters = true, .clusters = COLUMN(1, 1, 2, 3, 4, 5),
  });
  randtest_IntOrNone count = randtest_Design_count(&design);
  assert(count.is_some && count.value == 3 * 2);
  expect_text(randtest_Design_count_text(&design), "6");
  randtest_drop_Design(&design);
}

static void an_exact_test_reports_failed_evaluations(void) {
  randtest_Design design = tea_tasting();
  randtest_Plan plan = {.tail = randtest_Tail_greater, .exact_limit = 70};
  struct taster taster = {.failing_score = 1};
  randtest_ReportOrTestProblem result = randtest_run(&design, &plan, cups_right, &taster);
  assert(result.kind == randtest_ReportOrTestProblem_ok);
  assert(taster.calls == 70 && randtest_Tally_total(&result.ok.tally) == 70);
  assert(result.ok.tally.failed == 16);
  assert(result.ok.p_value.low == 1.0 / 70 && result.ok.p_value.high == 17.0 / 70);

  taster = (struct taster){.failing_score = 4};
  result = randtest_run(&design, &plan, cups_right, &taster);
  assert(result.kind == randtest_ReportOrTestProblem_failed && taster.calls == 1);
  expect_text(randtest_TestProblem_message(result.failed),
              "the statistic failed on the real assignment");
  randtest_drop_Design(&design);
}

static void a_sampled_test_reports_failed_evaluations(void) {
  randtest_Design design = tea_tasting();
  randtest_Plan plan = {.tail = randtest_Tail_greater, .samples = 10, .confidence = 0.95};
  // Arithmetic may give a NaN of either sign.
  const double answers[] = {2, NAN, 3, 2, 1, -NAN, INFINITY, 2, -INFINITY, 3, NAN};
  const double *next = answers;
  randtest_ReportOrTestProblem result = randtest_run(&design, &plan, next_answer, &next);
  assert(result.kind == randtest_ReportOrTestProblem_ok && next == answers + 11);

  randtest_Tally tally = result.ok.tally;
  assert(tally.more_extreme == 3 && tally.tied == 3 && tally.less_extreme == 2);
  assert(tally.failed == 3);
  assert(result.ok.p_value.low == 6.0 / 11 && result.ok.p_value.high == 9.0 / 11);
  // These are the lower limit for 5 of 10, and the upper one for 8 of 10.
  assert(fabs(result.ok.confidence_interval.low - 0.187086) < 1e-6);
  assert(fabs(result.ok.confidence_interval.high - 0.974789) < 1e-6);
  randtest_drop_Design(&design);
}

static void a_tolerance_keeps_ties_that_rounding_splits(void) {
  randtest_Design design =
      design_of((randtest_Trial){.labels = COLUMN(1, 1, 1, 1, 1, 0, 0, 0, 0, 0)});
  double outcomes[] = {0.7, 0.3, 0.6, 0.4, 0.7, 0.1, 0.4, 0.3, 0.2, 0.6};
  randtest_Plan plan = {
      .tail = randtest_Tail_distance_from_zero, .exact_limit = 252, .ties_within = 1e-6};
  randtest_ReportOrTestProblem result = randtest_run(&design, &plan, difference_in_means, outcomes);
  assert(result.kind == randtest_ReportOrTestProblem_ok);

  // These counts come from working in whole tenths.
  assert(result.ok.tally.more_extreme == 14 && result.ok.tally.tied == 22);
  assert(result.ok.p_value.high == 36.0 / 252);
  randtest_drop_Design(&design);
}

static randtest_Report test_practices(randtest_Plan plan) {
  double fall_in_pressure[] = {
      9, 12, 7, 3, 5, 4, 8, 6, 11, 8, 1, 4, 2, 6, 10, 7, 9, 7, 3, 6, 0, 5, 8, 12};
  randtest_Design design = design_of(twelve_practices());
  randtest_ReportOrTestProblem result =
      randtest_run(&design, &plan, difference_in_means, fall_in_pressure);
  assert(result.kind == randtest_ReportOrTestProblem_ok);
  randtest_drop_Design(&design);
  return result.ok;
}

static void the_default_is_twice_the_smaller_tail(void) {
  randtest_Report report = test_practices((randtest_Plan){.exact_limit = 400});
  assert(report.tail == randtest_Tail_greater);
  expect_tally(report.tally, 6, 1, 393);
  assert(report.p_value.low == 0.035 && report.p_value.high == 0.035);
}

static void a_plan_can_ask_for_distance_from_zero(void) {
  randtest_Report exact =
      test_practices((randtest_Plan){.tail = randtest_Tail_distance_from_zero, .exact_limit = 400});
  assert(exact.tail == randtest_Tail_distance_from_zero);
  expect_tally(exact.tally, 12, 2, 386);
  assert(exact.p_value.low == 0.035 && exact.p_value.high == 0.035);

  randtest_Report sampled = test_practices((randtest_Plan){
      .tail = randtest_Tail_distance_from_zero, .samples = 9999, .seed = 2027, .confidence = 0.99});
  expect_tally(sampled.tally, 304, 43, 9653);
  assert(sampled.p_value.low == 0.0347 && sampled.p_value.high == 0.0347);
  assert(fabs(sampled.confidence_interval.low - 0.0301) < 5e-5);
  assert(fabs(sampled.confidence_interval.high - 0.0396) < 5e-5);
}

// Tests README.md's ten outcomes in tenths, each stored as `store` gives it.
static void expect_ten_outcomes(double (*store)(int tenths), double ties_within, int more_extreme,
                                int tied, int less_extreme) {
  const int tenths[10] = {61, 66, 61, 62, 66, 68, 69, 69, 63, 69};
  double outcomes[10];
  for (int i = 0; i < 10; i++) outcomes[i] = store(tenths[i]);

  randtest_Design design =
      design_of((randtest_Trial){.labels = COLUMN(0, 0, 0, 0, 0, 1, 1, 1, 1, 1)});
  randtest_Plan plan = {.exact_limit = 252, .ties_within = ties_within};
  randtest_ReportOrTestProblem result = randtest_run(&design, &plan, difference_in_means, outcomes);
  assert(result.kind == randtest_ReportOrTestProblem_ok);
  expect_tally(result.ok.tally, more_extreme, tied, less_extreme);
  assert(result.ok.p_value.high == 2.0 * (more_extreme + tied) / 252);
  randtest_drop_Design(&design);
}

static double as_whole_number(int tenths) { return tenths; }
static double as_double(int tenths) { return tenths / 10.0; }
static double as_float(int tenths) { return (float)as_double(tenths); }
static double as_float_plus_130(int tenths) { return as_float(tenths + 1300); }

static void single_precision_needs_a_tolerance_that_suits_the_outcomes(void) {
  expect_ten_outcomes(as_whole_number, 0, 3, 4, 245);
  expect_ten_outcomes(as_double, 0, 3, 4, 245);
  expect_ten_outcomes(as_float, 0, 3, 1, 248);
  expect_ten_outcomes(as_float, 1e-6, 3, 4, 245);
  expect_ten_outcomes(as_float_plus_130, 1e-6, 6, 1, 245);
  expect_ten_outcomes(as_float_plus_130, 0.001, 3, 4, 245);
}

// The claims start from the plan as Stet sees it, so this checks that it's the one that C wrote.
static void a_tolerance_of_any_size_is_used_as_written(void) {
  randtest_Design design = tea_tasting();
  for (int exponent = -1000; exponent <= 1000; exponent++) {
    double tolerance = ldexp(1, exponent);
    randtest_Plan plan = {
        .tail = randtest_Tail_greater, .samples = 2, .confidence = 0.95, .ties_within = tolerance};
    const double answers[] = {0, -tolerance, nextafter(-tolerance, -INFINITY)};
    const double *next = answers;
    randtest_ReportOrTestProblem result = randtest_run(&design, &plan, next_answer, &next);
    assert(result.kind == randtest_ReportOrTestProblem_ok && result.ok.tie_tolerance == tolerance);
    assert(result.ok.tally.tied == 2 && result.ok.tally.less_extreme == 1);
  }

  randtest_drop_Design(&design);
}

struct job {
  const randtest_Design *design;
  randtest_Report report;
};

static void *sample_tea_tasting(void *context) {
  struct job *job = context;
  randtest_Plan plan = {
      .tail = randtest_Tail_greater, .samples = 99999, .seed = 7, .confidence = 0.999};
  struct taster taster = {.failing_score = -1};
  randtest_ReportOrTestProblem result = randtest_run(job->design, &plan, cups_right, &taster);
  assert(result.kind == randtest_ReportOrTestProblem_ok && taster.calls == 100000);
  job->report = result.ok;
  return NULL;
}

static void threads_that_share_a_design_get_the_same_sample(void) {
  enum { THREADS = 4 };
  randtest_Design design = tea_tasting();
  pthread_t threads[THREADS];
  struct job jobs[THREADS];
  for (int i = 0; i < THREADS; i++) {
    jobs[i].design = &design;
    assert(pthread_create(&threads[i], NULL, sample_tea_tasting, &jobs[i]) == 0);
  }

  for (int i = 0; i < THREADS; i++) {
    assert(pthread_join(threads[i], NULL) == 0);
    randtest_Report report = jobs[i].report;
    assert(report.method == randtest_Method_sampled);
    assert(report.p_value.high == jobs[0].report.p_value.high);
    // The exact p-value is the smallest that this design allows, so the low end may be just that.
    assert(report.confidence_interval.low <= 1.0 / 70);
    assert(report.confidence_interval.high > 1.0 / 70);
  }

  randtest_drop_Design(&design);
}

static double odd_rows_treated(void *context, randtest_IntSlice labels) {
  (void)context;
  int64_t treated[2] = {0};
  for (size_t i = 0; i < labels.size; i++) treated[i % 2] += labels.data[i];
  assert(treated[0] + treated[1] == MILLION / 2);
  return (double)treated[1];
}

static void a_million_participants_are_counted_and_sampled(void) {
  static int64_t labels[MILLION];
  for (int i = 0; i < MILLION; i++) labels[i] = i % 2;
  randtest_Design design = design_of((randtest_Trial){.labels = {labels, MILLION}});
  memset(labels, 0, sizeof labels);  // The design has its own copy.

  // The remainder is from Python's math.comb(1000000, 500000).
  randtest_Text count = randtest_Design_count_text(&design);
  int64_t remainder = 0;
  for (size_t i = 0; i < count.size; i++) {
    remainder = (remainder * 10 + count.data[i] - '0') % 1000000007;
  }

  assert(count.size == 301027 && remainder == 996692777);
  assert(!randtest_Design_count(&design).is_some);
  randtest_drop_Text(&count);

  randtest_Plan plan = {.exact_limit = INT64_MAX, .samples = 99, .confidence = 0.99};
  randtest_ReportOrTestProblem result = randtest_run(&design, &plan, odd_rows_treated, NULL);
  assert(result.kind == randtest_ReportOrTestProblem_ok);
  assert(result.ok.p_value.high == 0.02 && result.ok.confidence_interval.low > 0);
  randtest_drop_Design(&design);
}

struct history {
  int calls;
  int64_t last[MILLION];
};

// In each stretch of a draw, about half should be treated, and about half should have changed.
static double expect_mixed(void *context, randtest_IntSlice labels) {
  enum { STRETCH = 10000, MARGIN = 250 };  // The standard deviation is under 50.
  struct history *history = context;
  bool is_draw = history->calls++ > 0;
  for (size_t start = 0; is_draw && start < MILLION; start += STRETCH) {
    int64_t treated = 0, changed = 0;
    for (size_t i = start; i < start + STRETCH; i++) {
      treated += labels.data[i];
      changed += labels.data[i] != history->last[i];
    }

    assert(llabs(treated - STRETCH / 2) <= MARGIN && llabs(changed - STRETCH / 2) <= MARGIN);
  }

  memcpy(history->last, labels.data, sizeof history->last);
  return 0;
}

static void each_draw_mixes_a_block_of_a_million(void) {
  static int64_t labels[MILLION];
  for (int i = 0; i < MILLION; i++) labels[i] = i < MILLION / 2;
  randtest_Design design = design_of((randtest_Trial){.labels = {labels, MILLION}});

  static struct history history;
  randtest_Plan plan = {.samples = 5, .seed = 1, .confidence = 0.99};
  randtest_ReportOrTestProblem result = randtest_run(&design, &plan, expect_mixed, &history);
  assert(result.kind == randtest_ReportOrTestProblem_ok && history.calls == 6);
  randtest_drop_Design(&design);
}

struct balance {
  int64_t low, high;
  int64_t calls;
};

static randtest_Answer is_balanced(void *context, randtest_IntSlice labels) {
  struct balance *balance = context;
  balance->calls++;
  int64_t total = treated_baseline(labels);
  return balance->low <= total && total <= balance->high;
}

static void balanced_assignments_of_24_practices_are_counted(void) {
  int64_t labels[24];
  for (int i = 0; i < 24; i++) labels[i] = i % 2;
  randtest_Design design = design_of((randtest_Trial){.labels = {labels, 24}});
  struct balance balance = {.low = 148, .high = 152};
  randtest_AnswerCountsOrCountProblem counts =
      randtest_count_accepted(&design, 2704155, is_balanced, &balance);
  assert(counts.kind == randtest_AnswerCountsOrCountProblem_failed && balance.calls == 0);
  expect_text(randtest_CountProblem_message(counts.failed),
              "the design has more assignments than the limit");

  counts = randtest_count_accepted(&design, 2704156, is_balanced, &balance);
  assert(counts.kind == randtest_AnswerCountsOrCountProblem_ok && balance.calls == 2704156);
  assert(counts.ok.accepted == 304526 && counts.ok.rejected == 2399630);
  assert(counts.ok.undecided == 0);
  randtest_drop_Design(&design);
}

// Expects the rule and the statistic to be called just so many times, each with its own context.
static randtest_ConstrainedReportOrTestProblem test_one_treated(int person, int64_t draw_limit,
                                                                int rule_calls, int statistic_calls) {
  randtest_Design design = one_of_ten(person);
  randtest_Plan plan = {
      .tail = randtest_Tail_greater, .exact_limit = 10, .samples = 5, .confidence = 0.99};
  int asked = 0, evaluated = 0;
  randtest_ConstrainedReportOrTestProblem result = randtest_run_constrained(
      &design, &plan, draw_limit, rejects_two_and_doubts_one, &asked, fails_for_tenth, &evaluated);
  assert(asked == rule_calls && evaluated == statistic_calls);
  randtest_drop_Design(&design);
  return result;
}

static void expect_refusal(randtest_ConstrainedReportOrTestProblem result, const char *message) {
  assert(result.kind == randtest_ConstrainedReportOrTestProblem_failed);
  expect_text(randtest_TestProblem_message(result.failed), message);
}

static void each_answer_of_a_rule_reaches_the_report(void) {
  randtest_ConstrainedReportOrTestProblem result = test_one_treated(8, 5, 10, 7);
  assert(result.kind == randtest_ConstrainedReportOrTestProblem_ok);
  assert(result.ok.rejected == 2 && result.ok.undecided == 1 && !result.ok.fell_short);
  assert(result.ok.report.tally.failed == 2);
  assert(result.ok.report.p_value.low == 0.25 && result.ok.report.p_value.high == 0.5);

  expect_refusal(test_one_treated(1, 5, 1, 0), "the rule rejects the real assignment");
  expect_refusal(test_one_treated(3, 5, 1, 0), "the rule can't tell about the real assignment");
  expect_refusal(test_one_treated(8, 4, 0, 0), "draw_limit can't be less than samples");
}

static randtest_Answer gives_no_answer(void *context, randtest_IntSlice labels) {
  (void)context, (void)labels;
  return 3;
}

static void an_unknown_answer_stops_the_call(void) {
  randtest_Design design = tea_tasting();
  randtest_Plan plan = {.exact_limit = 70};
  struct taster taster = {.failing_score = -1};
  randtest_Heap heap = {0}, counting_heap = {0};
  assert(randtest_TRY(&heap, randtest_run_constrained(&design, &plan, 0, gives_no_answer, NULL,
                                                      cups_right, &taster)) != randtest_RETURNED);
  assert(taster.calls == 0);
  assert(randtest_TRY(&counting_heap, randtest_count_accepted(&design, 70, gives_no_answer, NULL)) !=
         randtest_RETURNED);
  randtest_drop_Design(&design);
}

// A million assignments or draws fit in a heap that couldn't hold a byte for each.
static void memory_does_not_grow_with_assignments_or_draws(void) {
  int64_t labels[24];
  for (int i = 0; i < 24; i++) labels[i] = i % 4 == 0 || i % 4 == 3;
  randtest_Design design = design_of((randtest_Trial){.labels = {labels, 24}});
  double outcomes[24] = {1, 2, 3};
  for (int is_exact = 0; is_exact <= 1; is_exact++) {
    randtest_Plan plan = {
        .exact_limit = is_exact ? INT64_MAX : 0, .samples = MILLION, .confidence = 0.99};
    struct balance balance = {.low = 148, .high = 152};
    randtest_Heap heap = {.limit = MILLION / 2};
    static randtest_ConstrainedReportOrTestProblem result;
    assert(randtest_TRY(&heap, result = randtest_run_constrained(&design, &plan, MILLION, is_balanced,
                                                                 &balance, difference_in_means,
                                                                 outcomes)) == randtest_RETURNED);
    assert(result.kind == randtest_ConstrainedReportOrTestProblem_ok);
    assert(result.ok.fell_short == !is_exact);
    assert(balance.calls == (is_exact ? 2704156 : 1 + MILLION));
  }

  randtest_drop_Design(&design);
}

struct stop {
  int64_t at;  // The check says stop when it's told this.
  int64_t calls;
};

static bool has_tried_enough(void *context, int64_t tried) {
  struct stop *stop = context;
  assert(tried == stop->calls++ && tried <= stop->at);
  return tried == stop->at;
}

static void a_check_has_its_own_context_beside_a_rule(void) {
  randtest_Design design = one_of_ten(8);
  randtest_Plan plan = {
      .tail = randtest_Tail_greater, .samples = 999, .seed = 2027, .confidence = 0.99};
  int asked = 0, evaluated = 0;
  struct stop stop = {.at = 200};
  randtest_StoppableReportOrTestProblem result =
      randtest_run_constrained_stoppable(&design, &plan, 5000, rejects_two_and_doubts_one, &asked,
                                         fails_for_tenth, &evaluated, has_tried_enough, &stop);
  assert(result.kind == randtest_StoppableReportOrTestProblem_ok);
  assert(asked == 201 && evaluated == 146 && stop.calls == 201);
  assert(result.ok.was_stopped && result.ok.fell_short);
  assert(result.ok.rejected == 38 && result.ok.undecided == 17);
  assert(result.ok.report.p_value.low == 45.0 / 163 && result.ok.report.p_value.high == 82.0 / 163);
  randtest_drop_Design(&design);
}

static void a_stopped_exact_test_has_no_report(void) {
  randtest_Design design = tea_tasting();
  randtest_Plan plan = {.exact_limit = 70};
  struct taster taster = {.failing_score = -1};
  struct stop stop = {.at = 68};
  randtest_StoppableReportOrTestProblem result =
      randtest_run_stoppable(&design, &plan, cups_right, &taster, has_tried_enough, &stop);
  assert(result.kind == randtest_StoppableReportOrTestProblem_failed);
  assert(taster.calls == 69 && stop.calls == 69);
  expect_text(randtest_TestProblem_message(result.failed),
              "an exact test that's stopped has no p-value");
  randtest_drop_Design(&design);
}

static void practices_given_as_blocks_get_no_p_value(void) {
  randtest_Trial trial = twelve_practices();
  randtest_Design design = design_of((randtest_Trial){
      .labels = trial.labels,
      .uses_strata = true, .strata = trial.strata,
      .uses_blocks = true, .blocks = trial.clusters,
  });
  randtest_Plan plan = {.samples = 9999, .confidence = 0.99};
  int calls = 0;
  randtest_ReportOrTestProblem result = randtest_run(&design, &plan, fails_for_tenth, &calls);
  assert(result.kind == randtest_ReportOrTestProblem_failed && calls == 0);
  assert(result.failed == randtest_TestProblem_only_one_assignment);
  expect_text(randtest_TestProblem_message(result.failed),
              "the design allows only the real assignment, so check the labels, strata, blocks and "
              "clusters");
  randtest_drop_Design(&design);
}

// A caller may have stored these, so a new reason goes at the end.
static void reasons_keep_their_numbers(void) {
  const randtest_TestProblem reasons[] = {
      randtest_TestProblem_negative_count,           randtest_TestProblem_bad_confidence,
      randtest_TestProblem_bad_tie_tolerance,        randtest_TestProblem_too_many_assignments,
      randtest_TestProblem_real_evaluation_failed,   randtest_TestProblem_draw_limit_too_low,
      randtest_TestProblem_real_assignment_rejected, randtest_TestProblem_real_assignment_undecided,
      randtest_TestProblem_exact_test_stopped,       randtest_TestProblem_only_one_assignment,
  };
  for (size_t i = 0; i < sizeof reasons / sizeof *reasons; i++) assert(reasons[i] == i);
}

static volatile sig_atomic_t caught_signal;

static void catch_signal(int number) { caught_signal = number; }

static bool was_interrupted(void *context, int64_t tried) {
  (void)context, (void)tried;
  return caught_signal;
}

static double interrupts_millionth_call(void *calls, randtest_IntSlice labels) {
  if (++*(int *)calls == MILLION) raise(SIGINT);
  return (double)treated_baseline(labels);
}

// The plan would never end, and the heap couldn't hold a byte for each draw.
static void an_interrupt_keeps_the_evaluation_that_was_under_way(void) {
  randtest_Design design = tea_tasting();
  randtest_Plan plan = {.samples = INT64_MAX, .confidence = 0.99};
  randtest_Heap heap = {.limit = MILLION / 2};
  static randtest_StoppableReportOrTestProblem result;
  static int calls;
  signal(SIGINT, catch_signal);
  assert(randtest_TRY(&heap, result = randtest_run_stoppable(&design, &plan,
                                                             interrupts_millionth_call, &calls,
                                                             was_interrupted, NULL)) ==
         randtest_RETURNED);
  signal(SIGINT, SIG_DFL);

  assert(result.kind == randtest_StoppableReportOrTestProblem_ok && result.ok.was_stopped);
  assert(calls == MILLION && randtest_Tally_total(&result.ok.report.tally) == MILLION);
  randtest_drop_Design(&design);
}

struct stopped_job {
  const randtest_Design *design;
  struct stop stop;
};

static void *stop_tea_tasting(void *context) {
  struct stopped_job *job = context;
  randtest_Plan plan = {.samples = MILLION, .confidence = 0.99};
  struct taster taster = {.failing_score = -1};
  randtest_StoppableReportOrTestProblem result =
      randtest_run_stoppable(job->design, &plan, cups_right, &taster, has_tried_enough, &job->stop);
  assert(result.kind == randtest_StoppableReportOrTestProblem_ok && result.ok.was_stopped);
  assert(randtest_Tally_total(&result.ok.report.tally) == 1 + job->stop.at);
  return NULL;
}

static void a_check_stops_only_its_own_thread(void) {
  enum { THREADS = 4 };
  randtest_Design design = tea_tasting();
  pthread_t threads[THREADS];
  struct stopped_job jobs[THREADS];
  for (int i = 0; i < THREADS; i++) {
    jobs[i] = (struct stopped_job){.design = &design, .stop = {.at = 50000 * (i + 1)}};
    assert(pthread_create(&threads[i], NULL, stop_tea_tasting, &jobs[i]) == 0);
  }

  for (int i = 0; i < THREADS; i++) assert(pthread_join(threads[i], NULL) == 0);
  randtest_drop_Design(&design);
}

#if defined __x86_64__ && defined __GLIBC__
#include <pmmintrin.h>

static double fails_in_double(void *context, randtest_IntSlice labels) {
  (void)context;
  volatile double zero = 0;
  return labels.data[9] ? zero / zero : (double)treated_baseline(labels);
}

static double fails_in_long_double(void *context, randtest_IntSlice labels) {
  (void)context;
  volatile long double zero = 0;
  return labels.data[9] ? (double)(zero / zero) : (double)treated_baseline(labels);
}

static randtest_Report test_with_trap(randtest_run_statistic statistic) {
  randtest_Design design = one_of_ten(8);
  randtest_Plan plan = {.tail = randtest_Tail_greater, .exact_limit = 10};
  feenableexcept(FE_INVALID);
  randtest_ReportOrTestProblem result = randtest_run(&design, &plan, statistic, NULL);
  fesetenv(FE_DFL_ENV);
  assert(result.kind == randtest_ReportOrTestProblem_ok);
  randtest_drop_Design(&design);
  return result.ok;
}

static void a_trap_is_off_for_doubles(void) {
  randtest_Report report = test_with_trap(fails_in_double);
  assert(report.tally.more_extreme == 1 && report.tally.tied == 1);
  assert(report.tally.less_extreme == 7 && report.tally.failed == 1);
  assert(report.p_value.low == 0.2 && report.p_value.high == 0.3);
}

static void a_trap_stays_on_for_long_doubles(void) {
  if (fork() == 0) {
    signal(SIGFPE, _exit);  // This exits with the signal's number, and leaves no core file.
    test_with_trap(fails_in_long_double);
    _exit(0);
  }

  int status;
  assert(wait(&status) > 0 && WIFEXITED(status) && WEXITSTATUS(status) == SIGFPE);
}

// The caller has chosen to round upward, and to flush subnormals to zero.
static void expect_only_floats_and_doubles_reset(void *calls) {
  ++*(int *)calls;
  volatile float tiny_float = FLT_MIN;
  volatile double tiny = DBL_MIN;
  assert(1 + tiny_float == 1 && tiny_float / 2 > 0);
  assert(1 + tiny == 1 && tiny / 2 > 0);
  assert(1.0L + tiny > 1);

  char text[8];
  snprintf(text, sizeof text, "%.1f", 0.21);
  assert(strcmp(text, "0.3") == 0 && strtod("0.3", NULL) > 0.3);
  assert(fegetround() == FE_UPWARD);
}

static randtest_Answer rule_tries_mode(void *calls, randtest_IntSlice labels) {
  (void)labels;
  expect_only_floats_and_doubles_reset(calls);
  return randtest_Answer_accept;
}

static double statistic_tries_mode(void *calls, randtest_IntSlice labels) {
  (void)labels;
  expect_only_floats_and_doubles_reset(calls);
  return 0;
}

static bool check_tries_mode(void *calls, int64_t tried) {
  (void)tried;
  expect_only_floats_and_doubles_reset(calls);
  return false;
}

static void rounding_is_reset_only_for_floats_and_doubles(void) {
  randtest_Design design = tea_tasting();
  randtest_Plan plan = {.exact_limit = 70};
  int calls = 0;
  fesetround(FE_UPWARD);
  _mm_setcsr(_mm_getcsr() | _MM_FLUSH_ZERO_ON | _MM_DENORMALS_ZERO_ON);
  unsigned mode = _mm_getcsr();
  randtest_run_constrained_stoppable(&design, &plan, 0, rule_tries_mode, &calls,
                                     statistic_tries_mode, &calls, check_tries_mode, &calls);
  assert(calls == 70 + 70 + 69 && _mm_getcsr() == mode);
  fesetenv(FE_DFL_ENV);
  randtest_drop_Design(&design);
}
#endif

int main(void) {
  a_split_cluster_is_refused();
  a_column_without_its_size_is_refused();
  a_column_without_its_name_is_refused();
  assignments_are_counted();
  an_exact_test_reports_failed_evaluations();
  a_sampled_test_reports_failed_evaluations();
  a_tolerance_keeps_ties_that_rounding_splits();
  the_default_is_twice_the_smaller_tail();
  a_plan_can_ask_for_distance_from_zero();
  single_precision_needs_a_tolerance_that_suits_the_outcomes();
  a_tolerance_of_any_size_is_used_as_written();
  threads_that_share_a_design_get_the_same_sample();
  a_million_participants_are_counted_and_sampled();
  each_draw_mixes_a_block_of_a_million();
  balanced_assignments_of_24_practices_are_counted();
  each_answer_of_a_rule_reaches_the_report();
  an_unknown_answer_stops_the_call();
  memory_does_not_grow_with_assignments_or_draws();
  a_check_has_its_own_context_beside_a_rule();
  a_stopped_exact_test_has_no_report();
  practices_given_as_blocks_get_no_p_value();
  reasons_keep_their_numbers();
  an_interrupt_keeps_the_evaluation_that_was_under_way();
  a_check_stops_only_its_own_thread();
#if defined __x86_64__ && defined __GLIBC__
  a_trap_is_off_for_doubles();
  a_trap_stays_on_for_long_doubles();
  rounding_is_reset_only_for_floats_and_doubles();
#endif
  puts("The C tests passed.");
}
