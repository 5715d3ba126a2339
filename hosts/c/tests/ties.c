// Tests the tie tolerance, with C's own rounding.

#include "shared.h"

static void a_tolerance_keeps_ties_that_rounding_splits(void) {
  randtest_Design design =
      design_of((randtest_Trial){.labels = COLUMN(1, 1, 1, 1, 1, 0, 0, 0, 0, 0)});
  double outcomes[] = {0.7, 0.3, 0.6, 0.4, 0.7, 0.1, 0.4, 0.3, 0.2, 0.6};
  randtest_Plan plan = {
      .tail = randtest_Tail_distance_from_zero, .exact_limit = 252, .ties_within = 1e-6};
  randtest_ReportOrTestProblem result = randtest_run(&design, &plan, difference_in_means, outcomes);
  assert(result.kind == randtest_ReportOrTestProblem_ok);

  // These counts come from working in whole tenths.
  assert(result.ok.tally.more_extreme == 14 && result.ok.tally.tied == 22);
  assert(result.ok.p_value.high == 36.0 / 252);
  randtest_drop_Design(&design);
}

// Tests README.md's ten outcomes in tenths, each stored as `store` gives it.
static void expect_ten_outcomes(double (*store)(int tenths), double ties_within, int more_extreme,
                                int tied, int less_extreme) {
  const int tenths[10] = {61, 66, 61, 62, 66, 68, 69, 69, 63, 69};
  double outcomes[10];
  for (int i = 0; i < 10; i++) outcomes[i] = store(tenths[i]);

  randtest_Design design =
      design_of((randtest_Trial){.labels = COLUMN(0, 0, 0, 0, 0, 1, 1, 1, 1, 1)});
  randtest_Plan plan = {.exact_limit = 252, .ties_within = ties_within};
  randtest_ReportOrTestProblem result = randtest_run(&design, &plan, difference_in_means, outcomes);
  assert(result.kind == randtest_ReportOrTestProblem_ok);
  expect_tally(result.ok.tally, more_extreme, tied, less_extreme);
  assert(result.ok.p_value.high == 2.0 * (more_extreme + tied) / 252);
  randtest_drop_Design(&design);
}

static double as_whole_number(int tenths) { return tenths; }
static double as_double(int tenths) { return tenths / 10.0; }
static double as_float(int tenths) { return (float)as_double(tenths); }
static double as_float_plus_130(int tenths) { return as_float(tenths + 1300); }

static void single_precision_needs_a_tolerance_that_suits_the_outcomes(void) {
  expect_ten_outcomes(as_whole_number, 0, 3, 4, 245);
  expect_ten_outcomes(as_double, 0, 3, 4, 245);
  expect_ten_outcomes(as_float, 0, 3, 1, 248);
  expect_ten_outcomes(as_float, 1e-6, 3, 4, 245);
  expect_ten_outcomes(as_float_plus_130, 1e-6, 6, 1, 245);
  expect_ten_outcomes(as_float_plus_130, 0.001, 3, 4, 245);
}

// The claims start from the plan as Stet sees it, so this checks that it's the one that C wrote.
static void a_tolerance_of_any_size_is_used_as_written(void) {
  randtest_Design design = tea_tasting();
  for (int exponent = -1000; exponent <= 1000; exponent++) {
    double tolerance = ldexp(1, exponent);
    randtest_Plan plan = {
        .tail = randtest_Tail_greater, .samples = 2, .confidence = 0.95, .ties_within = tolerance};
    const double answers[] = {0, -tolerance, nextafter(-tolerance, -INFINITY)};
    const double *next = answers;
    randtest_ReportOrTestProblem result = randtest_run(&design, &plan, next_answer, &next);
    assert(result.kind == randtest_ReportOrTestProblem_ok && result.ok.tie_tolerance == tolerance);
    assert(result.ok.tally.tied == 2 && result.ok.tally.less_extreme == 1);
  }

  randtest_drop_Design(&design);
}

int main(void) {
  a_tolerance_keeps_ties_that_rounding_splits();
  single_precision_needs_a_tolerance_that_suits_the_outcomes();
  a_tolerance_of_any_size_is_used_as_written();
}
