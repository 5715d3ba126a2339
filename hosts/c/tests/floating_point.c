// Tests which of the caller's floating-point settings reach its functions, on x86-64 with glibc.

#include "shared.h"

#if defined __x86_64__ && defined __GLIBC__
#include <fenv.h>
#include <float.h>
#include <pmmintrin.h>
#include <signal.h>
#include <stdio.h>
#include <stdlib.h>
#include <sys/wait.h>
#include <unistd.h>

static double fails_in_double(void *context, randtest_IntSlice labels) {
  (void)context;
  volatile double zero = 0;
  return labels.data[9] ? zero / zero : (double)treated_baseline(labels);
}

static double fails_in_long_double(void *context, randtest_IntSlice labels) {
  (void)context;
  volatile long double zero = 0;
  return labels.data[9] ? (double)(zero / zero) : (double)treated_baseline(labels);
}

static randtest_Report test_with_trap(randtest_run_statistic statistic) {
  randtest_Design design = one_of_ten(8);
  randtest_Plan plan = {.tail = randtest_Tail_greater, .exact_limit = 10};
  feenableexcept(FE_INVALID);
  randtest_ReportOrTestProblem result = randtest_run(&design, &plan, statistic, NULL);
  fesetenv(FE_DFL_ENV);
  assert(result.kind == randtest_ReportOrTestProblem_ok);
  randtest_drop_Design(&design);
  return result.ok;
}

static void a_trap_is_off_for_doubles(void) {
  randtest_Report report = test_with_trap(fails_in_double);
  assert(report.tally.more_extreme == 1 && report.tally.tied == 1);
  assert(report.tally.less_extreme == 7 && report.tally.failed == 1);
  assert(report.p_value.low == 0.2 && report.p_value.high == 0.3);
}

static void a_trap_stays_on_for_long_doubles(void) {
  if (fork() == 0) {
    signal(SIGFPE, _exit);  // This exits with the signal's number, and leaves no core file.
    test_with_trap(fails_in_long_double);
    _exit(0);
  }

  int status;
  assert(wait(&status) > 0 && WIFEXITED(status) && WEXITSTATUS(status) == SIGFPE);
}

// The caller has chosen to round upward, and to flush subnormals to zero.
static void expect_only_floats_and_doubles_reset(void *calls) {
  ++*(int *)calls;
  volatile float tiny_float = FLT_MIN;
  volatile double tiny = DBL_MIN;
  assert(1 + tiny_float == 1 && tiny_float / 2 > 0);
  assert(1 + tiny == 1 && tiny / 2 > 0);
  assert(1.0L + tiny > 1);

  char text[8];
  snprintf(text, sizeof text, "%.1f", 0.21);
  assert(strcmp(text, "0.3") == 0 && strtod("0.3", NULL) > 0.3);
  assert(fegetround() == FE_UPWARD);
}

static randtest_Answer rule_tries_mode(void *calls, randtest_IntSlice labels) {
  (void)labels;
  expect_only_floats_and_doubles_reset(calls);
  return randtest_Answer_accept;
}

static double statistic_tries_mode(void *calls, randtest_IntSlice labels) {
  (void)labels;
  expect_only_floats_and_doubles_reset(calls);
  return 0;
}

static bool check_tries_mode(void *calls, int64_t tried) {
  (void)tried;
  expect_only_floats_and_doubles_reset(calls);
  return false;
}

static void rounding_is_reset_only_for_floats_and_doubles(void) {
  randtest_Design design = tea_tasting();
  randtest_Plan plan = {.exact_limit = 70};
  int calls = 0;
  fesetround(FE_UPWARD);
  _mm_setcsr(_mm_getcsr() | _MM_FLUSH_ZERO_ON | _MM_DENORMALS_ZERO_ON);
  unsigned mode = _mm_getcsr();
  randtest_run_constrained_stoppable(&design, &plan, 0, rule_tries_mode, &calls,
                                     statistic_tries_mode, &calls, check_tries_mode, &calls);
  assert(calls == 70 + 70 + 69 && _mm_getcsr() == mode);
  fesetenv(FE_DFL_ENV);
  randtest_drop_Design(&design);
}

int main(void) {
  a_trap_is_off_for_doubles();
  a_trap_stays_on_for_long_doubles();
  rounding_is_reset_only_for_floats_and_doubles();
}
#else
int main(void) {}
#endif
