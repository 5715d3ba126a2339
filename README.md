# randtest
Could chance explain a trial's result? This library runs a randomization test that follows the way the treatments were really assigned. It's written in Stet, and called from C.

You describe the strata, blocks and clusters. It counts the assignments that they allow, and calls your statistic on all of them or on a random sample. It returns the share that's at least as extreme as the real result. Your outcomes never leave your program.

## Build it
```sh
stet release randtest.stet --lib c -o out
cc -O2 -Wall -Wextra -Werror -iquote out hosts/c/example.c out/randtest_rt.c out/librandtest.a -pthread -lm -o out/example
out/example
```
That runs [a small caller](hosts/c/example.c), which tests a stratified cluster trial both ways. out/randtest.h documents every type and function.

## Call it
```c
// first.c
#include <stdio.h>
#include "randtest.h"

// Gets a label for each participant. Return NAN if the statistic can't be worked out.
static double treated_total(void *context, randtest_IntSlice labels) {
  const double *outcomes = context;
  double total = 0;
  for (size_t i = 0; i < labels.size; i++) total += labels.data[i] * outcomes[i];
  return total;
}

int main(void) {
  int64_t labels[] = {1, 0, 0, 1, 0, 1, 1, 0};
  int64_t blocks[] = {1, 1, 1, 1, 2, 2, 2, 2};
  double outcomes[] = {7.1, 4.2, 5.0, 6.3, 5.9, 8.4, 5.9, 3.8};

  randtest_Trial trial = {.labels = {labels, 8}, .uses_blocks = true, .blocks = {blocks, 8}};
  randtest_DesignOrDesignProblem design = randtest_Design_new(&trial);
  if (design.kind != randtest_DesignOrDesignProblem_ok) return 1;

  // Exact if there are at most 100,000 assignments, and otherwise sampled.
  randtest_Plan plan = {.tail = randtest_Tail_greater, .exact_limit = 100000,
                        .samples = 99999, .seed = 1, .confidence = 0.99};
  randtest_ReportOrTestProblem report = randtest_run(&design.ok, &plan, treated_total, outcomes);
  randtest_drop_Design(&design.ok);
  if (report.kind != randtest_ReportOrTestProblem_ok) return 1;

  printf("p = %.3g\n", report.ok.p_value.high);  // p = 0.0556, which is 2 of 36
}
```
**The design.** Give a column of labels, for any number of arms, and any of `strata`, `blocks` and `clusters`. Labels move only within a block of a stratum, a whole cluster at a time. All such assignments are taken to be equally likely, so this doesn't suit minimization or a biased coin. For constrained randomization, [give an acceptance rule](#a-constrained-trial).

Name each of those three that the trial used, as well as giving it with its size: `.uses_clusters = true, .clusters = {clusters, 8}`. A trial is refused if it names a column that's empty, or gives one that it doesn't name. A column that's neither named nor given can't be noticed, and the test runs as if the trial had none. C makes a missing size 0, so `.clusters = {clusters}` counts as not given.

If every block has just one label, as when clusters are given as blocks, the design allows only the real assignment, and there's nothing to compare it with. You can make and count such a design, but every test of it is refused with `only_one_assignment`. `randtest_TestProblem_message` puts any test's refusal into words.

**The tail.** Choose it before you see the result.

| `tail` | When to use it |
|-|-|
| `two_sided`, the default | An effect either way would matter, and the statistic rises for one and falls for the other, as a difference, a ratio or a total does. It gives twice the p-value of the smaller of `greater` and `less`, up to 1, so the statistic needn't be centered. |
| `greater` | Only a large statistic is evidence of an effect. A statistic that only grows with the effect, such as chi-squared, F or an absolute difference, wants this. `two_sided` would double its p-value, and take unusually similar arms for an effect. |
| `less` | Only a small statistic is evidence of an effect. |
| `distance_from_zero` | You want the share of results that are at least as far from zero, on either side. The statistic has to be centered there, or a clear effect can get p = 1. A ratio or a total isn't centered, and a plain difference in means may not be if the strata have different allocation ratios. |

**Ties.** Results within 1e-10 × max(1, |real result|) of the real one are ties. The library can't tell a tiny result from rounding noise, so that default can be wrong either way, with no warning:
- It's too wide for a statistic on a tiny scale. Outcomes of 1 to 10, with the top five treated, give p = 0.0079 for a difference in means. Multiplied by 1e-12, they all tie, and give p = 1.
- It's too narrow for one with more numerical error, as an iterative model fit or a small difference between large numbers may have. Ten outcomes in tenths that give p = 0.143 give 0.079 once a million is added to each, since rounding then splits their ties.
- It's too narrow for ordinary outcomes in single precision (`float`). Controls of 6.1, 6.6, 6.1, 6.2 and 6.6, and treated of 6.8, 6.9, 6.9, 6.3 and 6.9, give an exact two-sided p of 0.056 for a difference in means. Stored as floats they give 0.032, even if they're summed in double.

So keep outcomes in `double` from the start, or as whole numbers, such as tenths. Converting a float to a double doesn't undo its rounding.

Otherwise set the plan's `ties_within` above the rounding error and below the smallest real difference in the statistic. **No one tolerance suits all data.** With floats, rounding can part two equal differences in means by up to 2.4e-7 times the largest outcome, and for those ten the smallest real difference is 0.04. A tolerance of 1e-6 happens to restore their ties, but with 130 added to each outcome it splits them too, and 0.001 restores them. A `ties_within` of 0 means the default, so use `DBL_MIN` to allow for no rounding.

**The report.**

| Field | What it says |
|-|-|
| `tail` | The tail that was tallied. In a two-sided test it's the smaller one, `greater` or `less`, and otherwise it's the plan's. |
| `tally` | How many evaluations were more extreme in that tail, tied, less extreme or failed. The real assignment is one of the ties. |
| `p_value.low` | (more extreme + tied) / all. For a sample, that's the usual (hits + 1) / (samples + 1). |
| `p_value.high` | The same, with every failed evaluation counted as extreme. Quote this one. |
| `confidence_interval` | For a sample, a Clopper-Pearson interval for the exact p-value, widened for failures in the same way. For an exact test, it equals `p_value`. |

In a two-sided test, each end of `p_value` and of `confidence_interval` is twice that, and at most 1.

Threads can share a design. One that makes a design or prints its count needs a little over 1 MiB of stack. The library spends about 0.1 µs on each assignment of 30 participants, 2 µs for a thousand, and 12 ms for a million.

## A constrained trial
If the real assignment was drawn only from those that passed a rule, such as balancing the baseline data, give the test that rule. Here ten practices were split so that the treated baselines add up to 27 or 28. The rule takes p from 0.18 to 0.05.
```c
// constrained.c
#include <inttypes.h>
#include <stdio.h>
#include "randtest.h"

static int64_t treated_total(const int64_t *values, randtest_IntSlice labels) {
  int64_t total = 0;
  for (size_t i = 0; i < labels.size; i++) total += labels.data[i] * values[i];
  return total;
}

// The rule that the randomization used. It's given the baselines, and never the outcomes.
static randtest_Answer is_balanced(void *baselines, randtest_IntSlice labels) {
  int64_t total = treated_total(baselines, labels);
  return total == 27 || total == 28 ? randtest_Answer_accept : randtest_Answer_reject;
}

// Each arm has five practices, so this ranks assignments as the difference in means does.
static double treated_outcome(void *outcomes, randtest_IntSlice labels) {
  return (double)treated_total(outcomes, labels);
}

int main(void) {
  int64_t baselines[] = {1, 2, 3, 4, 5, 6, 7, 8, 9, 10};
  int64_t labels[] = {1, 0, 0, 1, 1, 0, 0, 1, 0, 1};
  randtest_Trial trial = {.labels = {labels, 10}};
  randtest_DesignOrDesignProblem design = randtest_Design_new(&trial);
  if (design.kind != randtest_DesignOrDesignProblem_ok) return 1;

  // Before there are outcomes: does the rule leave enough assignments to reach significance?
  randtest_AnswerCountsOrCountProblem counts =
      randtest_count_accepted(&design.ok, 1000000, is_balanced, baselines);
  if (counts.kind == randtest_AnswerCountsOrCountProblem_ok) {
    printf("%" PRId64 " accepted, %" PRId64 " rejected, %" PRId64 " undecided\n",
           counts.ok.accepted, counts.ok.rejected, counts.ok.undecided);  // 40, 212 and 0
  }

  // Afterward: test the result against just those assignments.
  int64_t outcomes[] = {4, 2, 3, 7, 8, 6, 7, 11, 9, 13};
  randtest_Plan plan = {.exact_limit = 1000000, .samples = 9999, .seed = 1, .confidence = 0.99};
  int64_t draw_limit = 1000000;
  randtest_ConstrainedReportOrTestProblem result = randtest_run_constrained(
      &design.ok, &plan, draw_limit, is_balanced, baselines, treated_outcome, outcomes);
  randtest_drop_Design(&design.ok);
  if (result.kind != randtest_ConstrainedReportOrTestProblem_ok) return 1;

  if (result.ok.fell_short) puts("The draws ran out, so there are fewer samples than planned.");
  printf("p = %.3g\n", result.ok.report.p_value.high);  // p = 0.05, which is 2 of 40
}
```
**The rule** gets the same labels as the statistic, one for each participant, and only for assignments that the design allows. It's asked about the real assignment first, and the test is refused unless it accepts that.

| `randtest_Answer_…` | What becomes of the assignment |
|-|-|
| `accept` | It goes to the statistic. |
| `reject` | It's counted in `rejected`, and left out of the tally and the p-value. |
| `cannot_tell` | It's counted in `undecided`, and is one of the tally's `failed`, so it widens the bounds. |

**The library can't check** that the rule is the one that was really used, that it reads no outcomes, or that it always answers alike for the same labels. If any of those is false, the p-value can be wrong, with no warning. A rule such as "the best-balanced tenth" needs the score and the cutoff that the randomization used. Minimization and biased coins are still unsupported, since they make some assignments likelier than others, which a rule can't say.

**Counting** needs no outcomes, and the rule needn't accept the labels that the design was made from. A design with more assignments than the limit is refused. With 40 accepted, an exact p-value can't be under 1/40, or 2/40 if it's two-sided, so this trial could only just reach 0.05. Ties and undecided assignments raise that. A rule that accepts only the real assignment isn't refused, and gives p = 1.

**An exact test** asks the rule about every assignment, so `exact_limit` applies to the design's whole count, which here is 252.

**A sampled test** makes the draws that its seed gives with no rule, until `samples` of them haven't been rejected, or it has made `draw_limit` draws. That limit can't be less than `samples`, even for an exact test. If a rule accepts a tenth of the assignments, expect about ten draws for each sample, and allow more. If the draws run out, `fell_short` is true, and the p-value and the interval are those of the samples that there are. With none, p is 1.

## A test with a deadline
To end a long test early and keep what it has, give it a stop check. This one stops after half an hour, at Ctrl-C (SIGINT), or when a scheduler ends the job by SIGTERM.
```c
// deadline.c
#include <inttypes.h>
#include <signal.h>
#include <stdio.h>
#include <time.h>
#include "randtest.h"

static volatile sig_atomic_t was_interrupted;

static void note_interrupt(int number) { was_interrupted = number; }

// Returns true to stop, or false to go on. It looks at the time, and never at the results.
static bool is_out_of_time(void *deadline, int64_t tried) {
  if (tried % 25000 == 0) printf("%" PRId64 " tried\n", tried);
  return was_interrupted || time(NULL) >= *(time_t *)deadline;
}

// This stands for a slow model fit.
static double treated_total(void *context, randtest_IntSlice labels) {
  const double *outcomes = context;
  double total = 0;
  for (size_t i = 0; i < labels.size; i++) total += labels.data[i] * outcomes[i];
  return total;
}

int main(void) {
  int64_t labels[] = {1, 0, 0, 1, 1, 0, 0, 1, 0, 1};
  double outcomes[] = {4, 2, 3, 7, 8, 6, 7, 11, 9, 13};
  randtest_Trial trial = {.labels = {labels, 10}};
  randtest_DesignOrDesignProblem design = randtest_Design_new(&trial);
  if (design.kind != randtest_DesignOrDesignProblem_ok) return 1;

  // With no exact_limit this is sampled, so it has a report whenever it's stopped.
  randtest_Plan plan = {.samples = 99999, .seed = 1, .confidence = 0.99};
  time_t deadline = time(NULL) + 30 * 60;
  signal(SIGINT, note_interrupt);
  signal(SIGTERM, note_interrupt);
  randtest_StoppableReportOrTestProblem result =
      randtest_run_stoppable(&design.ok, &plan, treated_total, outcomes, is_out_of_time, &deadline);
  randtest_drop_Design(&design.ok);
  if (result.kind != randtest_StoppableReportOrTestProblem_ok) return 1;

  randtest_Report report = result.ok.report;
  if (result.ok.was_stopped) puts("It was stopped, so there are fewer samples than planned.");
  printf("p = %.3g from %" PRId64 " samples\n", report.p_value.high,
         randtest_Tally_total(&report.tally) - 1);  // p = 0.184 from 99999 samples
}
```
For a trial with a rule, call `randtest_run_constrained_stoppable`. It takes the arguments of `randtest_run_constrained`, and then the check and its context.

**The check** is asked once before each assignment or draw that follows the real one, and told how many of those have been tried, including any that a rule rejected or couldn't tell about. It can't interrupt your statistic, so leave time for one more fit before the job's own limit, and between a scheduler's SIGTERM and its SIGKILL, which can't be caught. Once it says stop, your statistic, your rule and the check aren't called again. If it never does, the report is what it would be with no check.

**A stopped sample** has `was_stopped` and `fell_short` set. Its tally, p-value and interval, and the numbers `rejected` and `undecided`, are those of the draws that it had tried. With no samples, p is 1. One that only ran out of draws has fallen short, but wasn't stopped.

**A stopped exact test has no report,** and fails with `exact_test_stopped`. It takes the assignments in a fixed order, so those that it has tried aren't a fair sample, and their share could be far from the p-value. If you may have to stop, keep `exact_limit` to what you have time for, and give `samples` for a larger design.

**The library can't check** that the decision to stop doesn't depend on the statistic's answers so far. If you stop because the result looks significant, or looks hopeless, the p-value and the interval can be wrong, with no warning. A deadline can depend on them too, if a fit takes much longer when its answer is extreme, or when it fails.

## What's proved
These hold for every call that returns, whatever your statistic, your rule and your check answer. The proofs stop at the C interface, and rely on the claims of Stet's own libraries for big integers and shuffling. They don't show that a call ends, or that it never panics.

The rules share one gap: they're proved of your answers as the library records them. That it records each answer just as you gave it is only tested.

### Every test
- **A design that allows only the real assignment** never gets a p-value, and your statistic, your rule and your check aren't called. A test is refused with `only_one_assignment` just when the design allows no other and there's no fault in the plan or the draw limit.

### A test with no rule or check
An evaluation is one call of your statistic.
- **The design** has just the trial's clusters, blocks and strata, with their real labels. A trial is never tested without a column that it names. It's refused just when it's empty, a column is named but empty or given but not named, a column has the wrong size, or a cluster has more than one label, block or stratum.
- **The count** is the number of assignments that keep each block's group counts, where a cluster counts as one. That goes for its text too, at any size.
- **Your statistic** gets the real labels first. After that it only gets labels that keep those counts, with the same label for all the members of a cluster. Each call is in the tally once.
- **A plan** is at fault just when `exact_limit` or `samples` is negative, it has samples and a confidence that isn't between 0 and 1, its tolerance is negative or not finite, or the design is over `exact_limit` and there are no samples. It's then refused before any call. Any other gets a report, unless the design allows only the real assignment or the statistic fails on it.
- **A test** that isn't refused is exact just when the count is within `exact_limit`. An exact test evaluates every allowed assignment once, which is as many as the count. A sampled test evaluates the real one and `samples` more.
- **The tolerance** for ties is your plan's, or else the default above, which is 0 for an infinite result.
- **The report's tail** is your plan's. In a two-sided test, it's whichever of `greater` and `less` has fewer evaluations that are at least as extreme, or `greater` if they have equally many.
- **The p-value** is the share of the evaluations that were at least as extreme as the real result in that tail, counting ties. Those are the tally's `more_extreme` plus `tied`. A two-sided test doubles each end, up to 1. Both ends are more than 0 and at most 1.
- **Failed evaluations** are all reported, stay in the denominator, and count as extreme in `p_value.high`.
- **The confidence interval** is above 0 and at most 1, contains `p_value`, and equals it in an exact test.
- **A sample's interval** is worked out from its tally and your plan's confidence. It starts where it would if no failed evaluation had been extreme in the report's tail, and ends where it would if they all had. A two-sided test doubles each end, up to 1. That its limits are the right numbers is only tested.

### With a rule
- **Your rule** gets the real labels first, and only ever gets labels that keep the design. A test that isn't refused is exact just when the design's whole count is within `exact_limit`, and then asks it about every allowed assignment once.
- **Your statistic** is called once each time the rule accepts, with those same labels, and at no other time.
- **A plan** is at fault just when it would be with no rule or the draw limit is below `samples`. It's then refused before either is called. Any other gets a report, unless the design allows only the real assignment, the rule doesn't accept that one, or the statistic fails on it.
- **A sampled test** draws until `samples` of its draws haven't been rejected, or it reaches the draw limit. It says that it fell short just when it has fewer samples than you asked for. An exact test never falls short.
- **The report** counts every rejected and undecided answer. Its tolerance, tail, p-value and interval are as above, with the rejected left out and the undecided counted as failed. So the p-value is never zero, and the interval is that of the samples that there are.
- **The p-value's bounds** contain the share in the report's tail, whether each failed or undecided assignment was really extreme, not extreme or rejected. That's proved of the assignments that were tried, before the bounds are rounded or doubled.
- **Counting** is refused, before the rule is asked, just when the design is over the limit. Otherwise it asks about every allowed assignment once, and counts each answer as accepted, rejected or undecided.

### With a check, whether or not there's a rule
- **Once you've said stop,** your statistic, your rule and your check aren't called again.
- **A sample that's stopped** always gets a report, which says that it was stopped and fell short. No other report says that it was stopped. With no rule, no other says that it fell short.
- **An exact test that's stopped** fails with `exact_test_stopped`.
- **The tolerance, the tail and the p-value** are worked out as above, from just the assignments that were tried.

### With both a rule and a check
These apply to a check with no rule too, but there they're only tested.
- **Your check** is asked once before each assignment or draw that follows the real one. It's asked at no other time, so not if the test is refused first or has nothing left to do.
- **Everything under "With a rule"** still holds, except that a stop ends the test early. So an exact report is always of every assignment, and a stopped sample's interval is that of the draws that were tried.

## What's only tested
- That your answers are recorded unchanged, and that your check is told the right number tried. Those are proved of the small functions that call yours, but not of a whole test.
- That sampling is fair: it favors no assignment, each draw is independent of those before it, blocks are independent of each other, and one draw mixes a block of up to a million. These are statistical tests, so a small enough bias would pass. Also that a seed repeats its draws.
- The Clopper-Pearson limits, against 60-digit references, and that they rise with the number of hits. So it's only tested that an interval covers the exact answer as often as it says, even when a two-sided sample picks the wrong tail, and that one with failures contains whatever it would have been without them.
- That a two-sided test calls your statistic on the same assignments as a one-sided one, and that with no effect, an exact p-value is small no more often than it should be.
- That a sample with a rule makes the same draws as one without, favors no accepted assignment, and has an interval that covers the exact answer even if it fell short. Also that a two-sided p-value's bounds, and a sample's interval, contain what they would have been if the rule had decided everything.
- That a stop check doesn't change the draws or their order, and so that a test that's never stopped has the very report that it would with no check. Also that a sample's interval covers the exact answer when it's stopped at random.
- That the remedies for single precision keep the ties of a difference in means.
- That memory doesn't grow with the number of assignments or draws.
- How the floor of an interval is rounded for a design with 2^63 assignments or more.
- How the tally divides the extreme results into `more_extreme` and `tied`, and which reason a refusal gives, apart from `only_one_assignment` and `exact_test_stopped`.
- The C interface, and sharing a design between threads.
- Which of your floating-point settings are reset for your statistic, your rule and your check on x86-64. Those for `long double`, and the rounding of numbers to and from text, stay as you set them.
- That the examples print p to three significant digits, and so never as zero, and that the one with a deadline reports on SIGINT or SIGTERM.

Some indexes, overflow, the tags in what C passes, and that the count's factors cancel to a whole number are checked at run time. A bad tag, such as an unknown `tail` or a rule's answer that's none of the three, or a lack of memory aborts the process, unless the call is inside `randtest_TRY`.

[NOTES.md](NOTES.md) has the finer rules.
