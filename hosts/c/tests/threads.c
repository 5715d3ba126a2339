// Tests threads that share a design.

#include "shared.h"

#include <pthread.h>

struct job {
  const randtest_Design *design;
  randtest_Report report;
};

static void *sample_tea_tasting(void *context) {
  struct job *job = context;
  randtest_Plan plan = {
      .tail = randtest_Tail_greater, .samples = 99999, .seed = 7, .confidence = 0.999};
  struct taster taster = {.failing_score = -1};
  randtest_ReportOrTestProblem result = randtest_run(job->design, &plan, cups_right, &taster);
  assert(result.kind == randtest_ReportOrTestProblem_ok && taster.calls == 100000);
  job->report = result.ok;
  return NULL;
}

static void threads_that_share_a_design_get_the_same_sample(void) {
  enum { THREADS = 4 };
  randtest_Design design = tea_tasting();
  pthread_t threads[THREADS];
  struct job jobs[THREADS];
  for (int i = 0; i < THREADS; i++) {
    jobs[i].design = &design;
    assert(pthread_create(&threads[i], NULL, sample_tea_tasting, &jobs[i]) == 0);
  }

  for (int i = 0; i < THREADS; i++) {
    assert(pthread_join(threads[i], NULL) == 0);
    randtest_Report report = jobs[i].report;
    assert(report.method == randtest_Method_sampled);
    assert(report.p_value.high == jobs[0].report.p_value.high);
    // The exact p-value is the smallest that this design allows, so the low end may be just that.
    assert(report.confidence_interval.low <= 1.0 / 70);
    assert(report.confidence_interval.high > 1.0 / 70);
  }

  randtest_drop_Design(&design);
}

struct stopped_job {
  const randtest_Design *design;
  struct stop stop;
};

static void *stop_tea_tasting(void *context) {
  struct stopped_job *job = context;
  randtest_Plan plan = {.samples = MILLION, .confidence = 0.99};
  struct taster taster = {.failing_score = -1};
  randtest_StoppableReportOrTestProblem result =
      randtest_run_stoppable(job->design, &plan, cups_right, &taster, has_tried_enough, &job->stop);
  assert(result.kind == randtest_StoppableReportOrTestProblem_ok && result.ok.was_stopped);
  assert(randtest_Tally_total(&result.ok.report.tally) == 1 + job->stop.at);
  return NULL;
}

static void a_check_stops_only_its_own_thread(void) {
  enum { THREADS = 4 };
  randtest_Design design = tea_tasting();
  pthread_t threads[THREADS];
  struct stopped_job jobs[THREADS];
  for (int i = 0; i < THREADS; i++) {
    jobs[i] = (struct stopped_job){.design = &design, .stop = {.at = 50000 * (i + 1)}};
    assert(pthread_create(&threads[i], NULL, stop_tea_tasting, &jobs[i]) == 0);
  }

  for (int i = 0; i < THREADS; i++) assert(pthread_join(threads[i], NULL) == 0);
  randtest_drop_Design(&design);
}

int main(void) {
  threads_that_share_a_design_get_the_same_sample();
  a_check_stops_only_its_own_thread();
}
