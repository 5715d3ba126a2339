// Tests the built library through its C interface.

#undef NDEBUG
#include <assert.h>
#include <math.h>
#include <stdio.h>
#include <string.h>

#include "randtest.h"

#define COLUMN(...) {(int64_t[]){__VA_ARGS__}, sizeof((int64_t[]){__VA_ARGS__}) / sizeof(int64_t)}

// Compares a text from the library, and frees it.
static void expect_text(randtest_Text text, const char *expected) {
  assert(text.size == strlen(expected) && memcmp(text.data, expected, text.size) == 0);
  randtest_drop_Text(&text);
}

static randtest_Design design_of(randtest_Trial trial) {
  randtest_DesignOrDesignProblem made = randtest_Design_new(&trial);
  assert(made.kind == randtest_DesignOrDesignProblem_ok);
  return made.ok;
}

static void a_split_cluster_is_refused(void) {
  randtest_Trial trial = {.labels = COLUMN(0, 1, 1), .clusters = COLUMN(7, 7, 8)};
  randtest_DesignOrDesignProblem made = randtest_Design_new(&trial);
  assert(made.kind == randtest_DesignOrDesignProblem_failed);
  assert(made.failed.kind == randtest_DesignProblem_cluster_has_mixed_labels);
  expect_text(randtest_DesignProblem_message(&made.failed), "cluster 7 has more than one label");
}

static void assignments_are_counted(void) {
  randtest_Design design = design_of((randtest_Trial){
      .labels = COLUMN(0, 0, 1, 1, 0, 1),
      .strata = COLUMN(1, 1, 1, 1, 2, 2),
      .clusters = COLUMN(1, 1, 2, 3, 4, 5),
  });
  randtest_IntOrNone count = randtest_Design_count(&design);
  assert(count.is_some && count.value == 3 * 2);
  expect_text(randtest_Design_count_text(&design), "6");
  randtest_drop_Design(&design);
}

// Fisher's tea tasting: eight cups, four with the milk first, and the taster got them all right.
static randtest_Design tea_tasting(void) {
  return design_of((randtest_Trial){.labels = COLUMN(1, 1, 1, 1, 0, 0, 0, 0)});
}

struct taster {
  int calls;
  int failing_score;  // The statistic fails when it would be this.
};

static double cups_right(void *context, randtest_IntSlice labels) {
  struct taster *taster = context;
  assert(labels.size == 8);
  taster->calls++;
  int64_t score = labels.data[0] + labels.data[1] + labels.data[2] + labels.data[3];
  return score == taster->failing_score ? NAN : (double)score;
}

static void an_exact_test_reports_failed_evaluations(void) {
  randtest_Design design = tea_tasting();
  randtest_Plan plan = {.tail = randtest_Tail_greater, .exact_limit = 70};
  struct taster taster = {.failing_score = 1};
  randtest_ReportOrTestProblem result = randtest_run(&design, &plan, cups_right, &taster);
  assert(result.kind == randtest_ReportOrTestProblem_ok);
  assert(taster.calls == 70 && randtest_Tally_total(&result.ok.tally) == 70);
  assert(result.ok.tally.failed == 16);
  assert(result.ok.p_value.low == 1.0 / 70 && result.ok.p_value.high == 17.0 / 70);

  taster = (struct taster){.failing_score = 4};
  result = randtest_run(&design, &plan, cups_right, &taster);
  assert(result.kind == randtest_ReportOrTestProblem_failed && taster.calls == 1);
  expect_text(randtest_TestProblem_message(result.failed),
              "the statistic failed on the real assignment");
  randtest_drop_Design(&design);
}

int main(void) {
  a_split_cluster_is_refused();
  assignments_are_counted();
  an_exact_test_reports_failed_evaluations();
  puts("The C tests passed.");
}
