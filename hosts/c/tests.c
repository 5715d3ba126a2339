// Tests the built library through its C interface.

#undef NDEBUG
#include <assert.h>
#include <stdio.h>
#include <string.h>

#include "randtest.h"

#define COLUMN(...) {(int64_t[]){__VA_ARGS__}, sizeof((int64_t[]){__VA_ARGS__}) / sizeof(int64_t)}

// Compares a text from the library, and frees it.
static void expect_text(randtest_Text text, const char *expected) {
  assert(text.size == strlen(expected) && memcmp(text.data, expected, text.size) == 0);
  randtest_drop_Text(&text);
}

static randtest_Design design_of(randtest_Trial trial) {
  randtest_DesignOrDesignProblem made = randtest_Design_new(&trial);
  assert(made.kind == randtest_DesignOrDesignProblem_ok);
  return made.ok;
}

static void a_split_cluster_is_refused(void) {
  randtest_Trial trial = {.labels = COLUMN(0, 1, 1), .clusters = COLUMN(7, 7, 8)};
  randtest_DesignOrDesignProblem made = randtest_Design_new(&trial);
  assert(made.kind == randtest_DesignOrDesignProblem_failed);
  assert(made.failed.kind == randtest_DesignProblem_cluster_has_mixed_labels);
  expect_text(randtest_DesignProblem_message(&made.failed), "cluster 7 has more than one label");
}

static void assignments_are_counted(void) {
  randtest_Design design = design_of((randtest_Trial){
      .labels = COLUMN(0, 0, 1, 1, 0, 1),
      .strata = COLUMN(1, 1, 1, 1, 2, 2),
      .clusters = COLUMN(1, 1, 2, 3, 4, 5),
  });
  randtest_IntOrNone count = randtest_Design_count(&design);
  assert(count.is_some && count.value == 3 * 2);
  expect_text(randtest_Design_count_text(&design), "6");
  randtest_drop_Design(&design);
}

int main(void) {
  a_split_cluster_is_refused();
  assignments_are_counted();
  puts("The C tests passed.");
}
