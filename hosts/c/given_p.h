// Goes before an example, so that each of its tests reports the p-value in the environment's GIVEN_P.

#include <stdlib.h>

#include "randtest.h"

#define WITH_GIVEN_P(call, report)                                                  \
  ({                                                                                \
    __auto_type given = call;                                                       \
    given.report.p_value.low = given.report.p_value.high = atof(getenv("GIVEN_P")); \
    given;                                                                          \
  })

#define randtest_run(...) WITH_GIVEN_P(randtest_run(__VA_ARGS__), ok)
#define randtest_run_constrained(...) WITH_GIVEN_P(randtest_run_constrained(__VA_ARGS__), ok.report)
#define randtest_run_stoppable(...) WITH_GIVEN_P(randtest_run_stoppable(__VA_ARGS__), ok.report)
#define randtest_run_constrained_stoppable(...) \
  WITH_GIVEN_P(randtest_run_constrained_stoppable(__VA_ARGS__), ok.report)
