// The trials, the caller's functions and the expectations that several C tests use. Include it first.

#define _GNU_SOURCE  // For feenableexcept.
#undef NDEBUG
#include <assert.h>
#include <math.h>
#include <stdbool.h>
#include <string.h>

#include "randtest.h"

#define COLUMN(...) {(int64_t[]){__VA_ARGS__}, sizeof((int64_t[]){__VA_ARGS__}) / sizeof(int64_t)}

enum { MILLION = 1000000 };

// ---- Expectations ----

// Compares a text from the library, and frees it.
static inline void expect_text(randtest_Text text, const char *expected) {
  assert(text.size == strlen(expected) && memcmp(text.data, expected, text.size) == 0);
  randtest_drop_Text(&text);
}

static inline void expect_tally(randtest_Tally tally, int more_extreme, int tied, int less_extreme) {
  assert(tally.more_extreme == more_extreme && tally.tied == tied);
  assert(tally.less_extreme == less_extreme && tally.failed == 0);
}

// ---- Trials ----

static inline randtest_Design design_of(randtest_Trial trial) {
  randtest_DesignOrDesignProblem made = randtest_Design_new(&trial);
  assert(made.kind == randtest_DesignOrDesignProblem_ok);
  return made.ok;
}

// Fisher's tea tasting: eight cups, four with the milk first, and the taster got them all right.
static inline randtest_Design tea_tasting(void) {
  return design_of((randtest_Trial){.labels = COLUMN(1, 1, 1, 1, 0, 0, 0, 0)});
}

// One of ten people is treated. They're numbered from 1.
static inline randtest_Design one_of_ten(int treated) {
  int64_t labels[10] = {0};
  labels[treated - 1] = 1;
  return design_of((randtest_Trial){.labels = {labels, 10}});
}

// The trial of example.c.
static inline randtest_Trial twelve_practices(void) {
  enum { PATIENTS = 24 };
  static const int64_t region[PATIENTS] = {
      1, 1, 1, 1, 1, 1, 1, 1, 1, 1, 1, 1, 2, 2, 2, 2, 2, 2, 2, 2, 2, 2, 2, 2};
  static const int64_t practice[PATIENTS] = {
      1, 1, 1, 2, 2, 3, 4, 4, 5, 5, 6, 6, 7, 7, 8, 8, 8, 9, 10, 10, 11, 11, 12, 12};
  static const int64_t arm[PATIENTS] = {
      1, 1, 1, 0, 0, 1, 0, 0, 1, 1, 0, 0, 0, 0, 1, 1, 1, 0, 1, 1, 0, 0, 1, 1};
  return (randtest_Trial){
      .labels = {arm, PATIENTS},
      .uses_strata = true, .strata = {region, PATIENTS},
      .uses_clusters = true, .clusters = {practice, PATIENTS},
  };
}

// ---- Statistics, rules and stop checks ----

struct taster {
  int calls;
  int failing_score;  // The statistic fails when it would be this.
};

static inline double cups_right(void *context, randtest_IntSlice labels) {
  struct taster *taster = context;
  assert(labels.size == 8);
  taster->calls++;
  int64_t score = labels.data[0] + labels.data[1] + labels.data[2] + labels.data[3];
  return score == taster->failing_score ? NAN : (double)score;
}

// Gives the next of a list of answers, whatever the labels are.
static inline double next_answer(void *context, randtest_IntSlice labels) {
  (void)labels;
  const double **answer = context;
  return *(*answer)++;
}

static inline double difference_in_means(void *context, randtest_IntSlice labels) {
  const double *outcomes = context;
  double sum[2] = {0}, count[2] = {0};
  for (size_t i = 0; i < labels.size; i++) {
    sum[labels.data[i]] += outcomes[i];
    count[labels.data[i]]++;
  }

  return sum[1] / count[1] - sum[0] / count[0];
}

// Each person's baseline is their number, from 1. So in `one_of_ten`, this is who was treated.
static inline int64_t treated_baseline(randtest_IntSlice labels) {
  int64_t total = 0;
  for (size_t i = 0; i < labels.size; i++) total += labels.data[i] * (int64_t)(i + 1);
  return total;
}

static inline randtest_Answer rejects_two_and_doubts_one(void *calls, randtest_IntSlice labels) {
  ++*(int *)calls;
  int64_t person = treated_baseline(labels);
  if (person <= 2) return randtest_Answer_reject;
  return person == 3 ? randtest_Answer_cannot_tell : randtest_Answer_accept;
}

static inline double fails_for_tenth(void *calls, randtest_IntSlice labels) {
  ++*(int *)calls;
  int64_t person = treated_baseline(labels);
  return person == 10 ? NAN : (double)person;
}

struct stop {
  int64_t at;  // The check says stop when it's told this.
  int64_t calls;
};

static inline bool has_tried_enough(void *context, int64_t tried) {
  struct stop *stop = context;
  assert(tried == stop->calls++ && tried <= stop->at);
  return tried == stop->at;
}
