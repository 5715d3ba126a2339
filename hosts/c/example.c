// Tests a made-up trial, in which twelve practices in two regions were randomized to a blood
// pressure program or to usual care. The outcomes stay here, and the library never sees them.

#include <inttypes.h>
#include <math.h>
#include <stdio.h>

#include "randtest.h"

enum { PATIENTS = 24 };
enum { USUAL_CARE, PROGRAM };

static const int64_t region[PATIENTS] = {
    1, 1, 1, 1, 1, 1, 1, 1, 1, 1, 1, 1, 2, 2, 2, 2, 2, 2, 2, 2, 2, 2, 2, 2};
static const int64_t practice[PATIENTS] = {
    1, 1, 1, 2, 2, 3, 4, 4, 5, 5, 6, 6, 7, 7, 8, 8, 8, 9, 10, 10, 11, 11, 12, 12};
static const int64_t arm[PATIENTS] = {
    1, 1, 1, 0, 0, 1, 0, 0, 1, 1, 0, 0, 0, 0, 1, 1, 1, 0, 1, 1, 0, 0, 1, 1};
static double fall_in_pressure[PATIENTS] = {
    9, 12, 7, 3, 5, 4, 8, 6, 11, 8, 1, 4, 2, 6, 10, 7, 9, 7, 3, 6, 0, 5, 8, 12};

// The statistic, for any labels that the library proposes. NAN says that it failed.
static double difference_in_means(void *context, randtest_IntSlice labels) {
  const double *outcomes = context;
  double sum[2] = {0}, count[2] = {0};
  for (size_t i = 0; i < labels.size; i++) {
    sum[labels.data[i]] += outcomes[i];
    count[labels.data[i]]++;
  }

  if (count[PROGRAM] == 0 || count[USUAL_CARE] == 0) return NAN;
  return sum[PROGRAM] / count[PROGRAM] - sum[USUAL_CARE] / count[USUAL_CARE];
}

// The library's texts have no zero at the end, and have to be freed.
static void print_text(FILE *out, const char *prefix, randtest_Text text) {
  fprintf(out, "%s%.*s\n", prefix, (int)text.size, text.data);
  randtest_drop_Text(&text);
}

static bool run_and_print(const randtest_Design *design, randtest_Plan plan) {
  randtest_ReportOrTestProblem result =
      randtest_run(design, &plan, difference_in_means, fall_in_pressure);
  if (result.kind != randtest_ReportOrTestProblem_ok) {
    print_text(stderr, "Can't run the test: ", randtest_TestProblem_message(result.failed));
    return false;
  }

  randtest_Report report = result.ok;
  bool is_exact = report.method == randtest_Method_exact;
  printf("%s test of a difference of %.2f\n", is_exact ? "Exact" : "Sampled", report.observed);
  printf("  The smaller tail is %s\n", report.tail == randtest_Tail_greater ? "greater" : "less");
  printf("  %" PRId64 " evaluations: %" PRId64 " more extreme, %" PRId64 " tied, %" PRId64 " failed\n",
         randtest_Tally_total(&report.tally), report.tally.more_extreme, report.tally.tied,
         report.tally.failed);
  printf("  p = %.3g", report.p_value.low);
  if (report.tally.failed > 0) printf(" to %.3g", report.p_value.high);
  if (!is_exact) {
    printf(" (%g%% interval %.3g to %.3g)", 100 * plan.confidence, report.confidence_interval.low,
           report.confidence_interval.high);
  }

  putchar('\n');
  return true;
}

int main(void) {
  randtest_Trial trial = {
      .labels = {arm, PATIENTS},
      .uses_strata = true, .strata = {region, PATIENTS},
      .uses_clusters = true, .clusters = {practice, PATIENTS},
  };
  randtest_DesignOrDesignProblem design = randtest_Design_new(&trial);
  if (design.kind != randtest_DesignOrDesignProblem_ok) {
    print_text(stderr, "Can't use the design: ", randtest_DesignProblem_message(&design.failed));
    return 1;
  }

  print_text(stdout, "Allowed assignments: ", randtest_Design_count_text(&design.ok));

  randtest_Plan exact = {.tail = randtest_Tail_two_sided, .exact_limit = 1000000};
  randtest_Plan sampled = {
      .tail = randtest_Tail_two_sided, .samples = 9999, .seed = 2027, .confidence = 0.99};
  bool ok = run_and_print(&design.ok, exact) && run_and_print(&design.ok, sampled);

  randtest_drop_Design(&design.ok);
  return ok ? 0 : 1;
}
