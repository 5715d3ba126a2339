// Tests how a trial's design is read, refused and counted.

#include "shared.h"

static randtest_DesignProblem refusal_of(randtest_Trial trial) {
  randtest_DesignOrDesignProblem made = randtest_Design_new(&trial);
  assert(made.kind == randtest_DesignOrDesignProblem_failed);
  return made.failed;
}

static void a_split_cluster_is_refused(void) {
  randtest_DesignProblem problem = refusal_of((randtest_Trial){
      .labels = COLUMN(0, 1, 1), .uses_clusters = true, .clusters = COLUMN(7, 7, 8)});
  assert(problem.kind == randtest_DesignProblem_cluster_has_mixed_labels);
  expect_text(randtest_DesignProblem_message(&problem), "cluster 7 has more than one label");
}

static void a_column_without_its_size_is_refused(void) {
  randtest_Trial trial = twelve_practices();
  trial.clusters.size = 0;  // This is what C makes of `.clusters = {practice}`.
  randtest_DesignProblem problem = refusal_of(trial);
  assert(problem.kind == randtest_DesignProblem_column_named_but_empty);
  assert(problem.column_named_but_empty == randtest_Column_clusters);
  expect_text(randtest_DesignProblem_message(&problem),
              "uses_clusters is set, but clusters is empty");
}

static void a_column_without_its_name_is_refused(void) {
  randtest_Trial trial = twelve_practices();
  trial.uses_strata = trial.uses_clusters = false;
  randtest_DesignProblem problem = refusal_of(trial);
  assert(problem.kind == randtest_DesignProblem_column_given_but_not_named);
  assert(problem.column_given_but_not_named == randtest_Column_strata);

  trial.uses_strata = true;
  problem = refusal_of(trial);
  assert(problem.kind == randtest_DesignProblem_column_given_but_not_named);
  assert(problem.column_given_but_not_named == randtest_Column_clusters);
  expect_text(randtest_DesignProblem_message(&problem),
              "clusters is given, but uses_clusters isn't set");
}

static void assignments_are_counted(void) {
  randtest_Design design = design_of((randtest_Trial){
      .labels = COLUMN(0, 0, 1, 1, 0, 1),
      .uses_strata = true, .strata = COLUMN(1, 1, 1, 1, 2, 2),
      .uses_clusters = true, .clusters = COLUMN(1, 1, 2, 3, 4, 5),
  });
  randtest_IntOrNone count = randtest_Design_count(&design);
  assert(count.is_some && count.value == 3 * 2);
  expect_text(randtest_Design_count_text(&design), "6");
  randtest_drop_Design(&design);
}

static void practices_given_as_blocks_get_no_p_value(void) {
  randtest_Trial trial = twelve_practices();
  randtest_Design design = design_of((randtest_Trial){
      .labels = trial.labels,
      .uses_strata = true, .strata = trial.strata,
      .uses_blocks = true, .blocks = trial.clusters,
  });
  randtest_Plan plan = {.samples = 9999, .confidence = 0.99};
  int calls = 0;
  randtest_ReportOrTestProblem result = randtest_run(&design, &plan, fails_for_tenth, &calls);
  assert(result.kind == randtest_ReportOrTestProblem_failed && calls == 0);
  assert(result.failed == randtest_TestProblem_only_one_assignment);
  expect_text(randtest_TestProblem_message(result.failed),
              "the design allows only the real assignment, so check the labels, strata, blocks and "
              "clusters");
  randtest_drop_Design(&design);
}

int main(void) {
  a_split_cluster_is_refused();
  a_column_without_its_size_is_refused();
  a_column_without_its_name_is_refused();
  assignments_are_counted();
  practices_given_as_blocks_get_no_p_value();
}
