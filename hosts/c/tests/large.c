// Tests trials of a million participants.

#include "shared.h"

#include <stdlib.h>

static double odd_rows_treated(void *context, randtest_IntSlice labels) {
  (void)context;
  int64_t treated[2] = {0};
  for (size_t i = 0; i < labels.size; i++) treated[i % 2] += labels.data[i];
  assert(treated[0] + treated[1] == MILLION / 2);
  return (double)treated[1];
}

static void a_million_participants_are_counted_and_sampled(void) {
  static int64_t labels[MILLION];
  for (int i = 0; i < MILLION; i++) labels[i] = i % 2;
  randtest_Design design = design_of((randtest_Trial){.labels = {labels, MILLION}});
  memset(labels, 0, sizeof labels);  // The design has its own copy.

  // The remainder is from Python's math.comb(1000000, 500000).
  randtest_Text count = randtest_Design_count_text(&design);
  int64_t remainder = 0;
  for (size_t i = 0; i < count.size; i++) {
    remainder = (remainder * 10 + count.data[i] - '0') % 1000000007;
  }

  assert(count.size == 301027 && remainder == 996692777);
  assert(!randtest_Design_count(&design).is_some);
  randtest_drop_Text(&count);

  randtest_Plan plan = {.exact_limit = INT64_MAX, .samples = 99, .confidence = 0.99};
  randtest_ReportOrTestProblem result = randtest_run(&design, &plan, odd_rows_treated, NULL);
  assert(result.kind == randtest_ReportOrTestProblem_ok);
  assert(result.ok.p_value.high == 0.02 && result.ok.confidence_interval.low > 0);
  randtest_drop_Design(&design);
}

struct history {
  int calls;
  int64_t last[MILLION];
};

// In each stretch of a draw, about half should be treated, and about half should have changed.
static double expect_mixed(void *context, randtest_IntSlice labels) {
  enum { STRETCH = 10000, MARGIN = 250 };  // The standard deviation is under 50.
  struct history *history = context;
  bool is_draw = history->calls++ > 0;
  for (size_t start = 0; is_draw && start < MILLION; start += STRETCH) {
    int64_t treated = 0, changed = 0;
    for (size_t i = start; i < start + STRETCH; i++) {
      treated += labels.data[i];
      changed += labels.data[i] != history->last[i];
    }

    assert(llabs(treated - STRETCH / 2) <= MARGIN && llabs(changed - STRETCH / 2) <= MARGIN);
  }

  memcpy(history->last, labels.data, sizeof history->last);
  return 0;
}

static void each_draw_mixes_a_block_of_a_million(void) {
  static int64_t labels[MILLION];
  for (int i = 0; i < MILLION; i++) labels[i] = i < MILLION / 2;
  randtest_Design design = design_of((randtest_Trial){.labels = {labels, MILLION}});

  static struct history history;
  randtest_Plan plan = {.samples = 5, .seed = 1, .confidence = 0.99};
  randtest_ReportOrTestProblem result = randtest_run(&design, &plan, expect_mixed, &history);
  assert(result.kind == randtest_ReportOrTestProblem_ok && history.calls == 6);
  randtest_drop_Design(&design);
}

int main(void) {
  a_million_participants_are_counted_and_sampled();
  each_draw_mixes_a_block_of_a_million();
}
