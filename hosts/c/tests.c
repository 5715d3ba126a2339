// Tests the built library through its C interface.

#undef NDEBUG
#include <assert.h>
#include <stdio.h>
#include <string.h>

#include "randtest.h"

#define COLUMN(...) {(int64_t[]){__VA_ARGS__}, sizeof((int64_t[]){__VA_ARGS__}) / sizeof(int64_t)}

// Compares a text from the library, and frees it.
static void expect_text(randtest_Text text, const char *expected) {
  assert(text.size == strlen(expected) && memcmp(text.data, expected, text.size) == 0);
  randtest_drop_Text(&text);
}

static void a_split_cluster_is_refused(void) {
  randtest_Trial trial = {.labels = COLUMN(0, 1, 1), .clusters = COLUMN(7, 7, 8)};
  randtest_DesignOrDesignProblem made = randtest_Design_new(&trial);
  assert(made.kind == randtest_DesignOrDesignProblem_failed);
  assert(made.failed.kind == randtest_DesignProblem_cluster_has_mixed_labels);
  expect_text(randtest_DesignProblem_message(&made.failed), "cluster 7 has more than one label");
}

int main(void) {
  a_split_cluster_is_refused();
  puts("The C tests passed.");
}
