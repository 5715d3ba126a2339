# randtest
Could chance explain a trial's result? This library runs a randomization test that follows the way the treatments were really assigned. It's written in Stet, and called from C.

You describe the trial's strata, blocks and clusters, and write a function that works out your statistic. The library counts the assignments that the design allows, and calls your function on all of them or on a random sample. It returns the share that's at least as extreme as the real result. Your outcomes never leave your program.

## Build it
The quick build takes a few seconds, and skips the proofs and the tests:
```sh
stet build --lib c randtest.stet -o out
```
For a library that you'll rely on, make a release, which proves the claims and runs the Stet tests first. **It takes seven or eight minutes the first time, and rewrites files in proofs/,** which git then shows as changes.
```sh
stet release --lib c randtest.stet -o out
```
Either one writes out/randtest.h, which documents every type and function.

## Run a test
Here eight people were randomized in two blocks of four.
```c
// first.c
#include <stdio.h>
#include "randtest.h"

// Gets a label for each participant. Return NAN if the statistic can't be worked out.
static double treated_total(void *context, randtest_IntSlice labels) {
  const double *outcomes = context;
  double total = 0;
  for (size_t i = 0; i < labels.size; i++) total += labels.data[i] * outcomes[i];
  return total;
}

int main(void) {
  int64_t labels[] = {1, 0, 0, 1, 0, 1, 1, 0};
  int64_t blocks[] = {1, 1, 1, 1, 2, 2, 2, 2};
  double outcomes[] = {7.1, 4.2, 5.0, 6.3, 5.9, 8.4, 5.9, 3.8};

  randtest_Trial trial = {.labels = {labels, 8}, .uses_blocks = true, .blocks = {blocks, 8}};
  randtest_DesignOrDesignProblem design = randtest_Design_new(&trial);
  if (design.kind != randtest_DesignOrDesignProblem_ok) return 1;

  // Exact if there are at most 100,000 assignments, and otherwise sampled.
  randtest_Plan plan = {.tail = randtest_Tail_greater, .exact_limit = 100000,
                        .samples = 99999, .seed = 1, .confidence = 0.99};
  randtest_ReportOrTestProblem report = randtest_run(&design.ok, &plan, treated_total, outcomes);
  randtest_drop_Design(&design.ok);
  if (report.kind != randtest_ReportOrTestProblem_ok) return 1;

  printf("p = %.3g\n", report.ok.p_value.high);  // p = 0.0556, which is 2 of 36
}
```
Save that as first.c, and run these commands. They print `p = 0.0556`.
```sh
cc -O2 -iquote out first.c out/randtest_rt.c out/librandtest.a -pthread -lm -o out/first
out/first
```
The examples here just exit if they're refused. [hosts/c/example.c](hosts/c/example.c) tests a stratified cluster trial, and puts a refusal into words with `randtest_DesignProblem_message` and `randtest_TestProblem_message`.

### The design
Give a column of labels, for any number of arms, and any of `strata`, `blocks` and `clusters`. Labels move only within a block of a stratum, a whole cluster at a time. All such assignments are taken to be equally likely, so **this doesn't suit minimization or a biased coin,** even with an acceptance rule.

- **Name each column that the trial used,** as well as giving it with its size: `.uses_clusters = true, .clusters = {clusters, 8}`. A column that's neither named nor given can't be noticed, and the test runs as if the trial had none. C makes a missing size 0, so `.clusters = {clusters}` counts as not given.
- **No id means "no cluster".** People who share an id are one cluster, even if it's 0, so give an id of their own to anyone who was randomized alone. Take outcomes of 1 to 10, with the last six treated as three pairs. A one-sided test of the difference in means gives p = 0.029 if the four controls have an id each, and 0.25 if they all have 0.
- **Some block needs more than one label.** If none has, as when clusters are given as blocks, there's nothing to compare the real assignment with. You can make and count such a design, but can't test it.

### The plan
A design with at most `exact_limit` assignments gets an exact test. A larger one gets `samples` random draws, which the same `seed` repeats, and an interval at the level `confidence`.

Choose the `tail` before you see the result.

| `tail` | When to use it |
|-|-|
| `two_sided`, the default | An effect either way would matter, and the statistic rises for one and falls for the other, as a difference, a ratio or a total does. It gives twice the p-value of the smaller of `greater` and `less`, up to 1, so the statistic needn't be centered. |
| `greater` | Only a large statistic is evidence of an effect. Use this for one that only grows with the effect, such as chi-squared, F or an absolute difference. `two_sided` would double its p-value, and take unusually similar arms for an effect. |
| `less` | Only a small statistic is evidence of an effect. |
| `distance_from_zero` | You want the share of results that are at least as far from zero, on either side. The statistic has to be centered there, or a clear effect can get p = 1. A ratio or a total isn't centered, and a plain difference in means may not be if the strata have different allocation ratios. |

### Failures
Return `NAN` if your statistic can't be worked out, and the report allows for whatever it might have been. **An infinity isn't a failure.** It's compared like any other result, and ties with an equal one. So a fit that signals failure with an infinity is counted as extreme or as not extreme, with no warning.

### Ties
Results within 1e-10 × max(1, |real result|) of the real one are ties, or within 0 if it's infinite. The library can't tell a small difference from rounding noise, so **that default can be wrong either way, with no warning:**
- It's too wide for a statistic on a tiny scale. Outcomes of 1 to 10, with the top five treated, give p = 0.0079 for a difference in means. Multiplied by 1e-12, they all tie, and give p = 1.
- It's too wide for a very large total. Those outcomes give p = 0.0079 for the treated total too, but 0.15 once 1e10 is added to each.
- It's too narrow for a statistic with more numerical error, such as an iterative model fit or a small difference between large numbers. Ten outcomes in tenths that give p = 0.143 give 0.079 once a million is added to each, since rounding then splits their ties.
- It's too narrow for ordinary outcomes in single precision (`float`). Controls of 6.1, 6.6, 6.1, 6.2 and 6.6, and treated of 6.8, 6.9, 6.9, 6.3 and 6.9, give an exact two-sided p of 0.056 for a difference in means. Stored as floats they give 0.032, even if they're summed in double. So keep outcomes in `double` from the start, or as whole numbers, such as tenths. Converting a float doesn't undo its rounding.

Where the default doesn't suit, set the plan's `ties_within` above the rounding error and below the smallest real difference in the statistic. **No one tolerance suits all data.** With floats, rounding can part two equal differences in means by up to 2.4e-7 times the largest outcome, and for those last ten outcomes the smallest real difference is 0.04. A tolerance of 1e-6 happens to restore their ties, but with 130 added to each it splits them too, and 0.001 restores them. A `ties_within` of 0 means the default, so use `DBL_MIN` to allow for no rounding.

### The report
| Field | What it says |
|-|-|
| `tail` | This is the plan's tail, or in a two-sided test whichever of `greater` and `less` has fewer results that are more extreme or tied. If they have equally many, it's `greater`. |
| `tally` | It counts the results that were more extreme in that tail, tied, less extreme or failed. The real assignment is one of the ties. |
| `p_value.low` | This is (more extreme + tied) / all. For a sample, that's the usual (hits + 1) / (samples + 1). |
| `p_value.high` | This is the same, with every failure counted as extreme. **Quote this one.** |
| `confidence_interval` | For a sample, it's a Clopper-Pearson interval for the exact p-value. It starts where it would if no failure had been extreme, and ends where it would if they all had. For an exact test, it equals `p_value`. |

A two-sided test doubles each end of `p_value` and of `confidence_interval`, up to 1.

### Threads, time and aborts
Threads can share a design. One that makes a design or prints its count needs a little over 1 MiB of stack. The library spends about 0.1 µs on each assignment of 30 participants, 2 µs for a thousand, and 12 ms for a million.

A bad tag, such as an unknown `tail` or a rule's answer that's none of the three, or a lack of memory aborts the process, unless the call is inside `randtest_TRY`.

## A constrained trial
If the real assignment was drawn only from those that passed a rule, such as balancing the baseline data, give the test that rule. Here ten practices were split so that the treated baselines add up to 27 or 28. The rule takes p from 0.18 to 0.05.
```c
// constrained.c
#include <inttypes.h>
#include <stdio.h>
#include "randtest.h"

static int64_t treated_total(const int64_t *values, randtest_IntSlice labels) {
  int64_t total = 0;
  for (size_t i = 0; i < labels.size; i++) total += labels.data[i] * values[i];
  return total;
}

// The rule that the randomization used. It's given the baselines, and never the outcomes.
static randtest_Answer is_balanced(void *baselines, randtest_IntSlice labels) {
  int64_t total = treated_total(baselines, labels);
  return total == 27 || total == 28 ? randtest_Answer_accept : randtest_Answer_reject;
}

// Each arm has five practices, so this ranks assignments as the difference in means does.
static double treated_outcome(void *outcomes, randtest_IntSlice labels) {
  return (double)treated_total(outcomes, labels);
}

int main(void) {
  int64_t baselines[] = {1, 2, 3, 4, 5, 6, 7, 8, 9, 10};
  int64_t labels[] = {1, 0, 0, 1, 1, 0, 0, 1, 0, 1};
  randtest_Trial trial = {.labels = {labels, 10}};
  randtest_DesignOrDesignProblem design = randtest_Design_new(&trial);
  if (design.kind != randtest_DesignOrDesignProblem_ok) return 1;

  // Before there are outcomes: does the rule leave enough assignments to reach significance?
  randtest_AnswerCountsOrCountProblem counts =
      randtest_count_accepted(&design.ok, 1000000, is_balanced, baselines);
  if (counts.kind == randtest_AnswerCountsOrCountProblem_ok) {
    printf("%" PRId64 " accepted, %" PRId64 " rejected, %" PRId64 " undecided\n",
           counts.ok.accepted, counts.ok.rejected, counts.ok.undecided);  // 40, 212 and 0
  }

  // Afterward: test the result against just those assignments.
  int64_t outcomes[] = {4, 2, 3, 7, 8, 6, 7, 11, 9, 13};
  randtest_Plan plan = {.exact_limit = 1000000, .samples = 9999, .seed = 1, .confidence = 0.99};
  int64_t draw_limit = 1000000;
  randtest_ConstrainedReportOrTestProblem result = randtest_run_constrained(
      &design.ok, &plan, draw_limit, is_balanced, baselines, treated_outcome, outcomes);
  randtest_drop_Design(&design.ok);
  if (result.kind != randtest_ConstrainedReportOrTestProblem_ok) return 1;

  if (result.ok.fell_short) puts("The draws ran out, so there are fewer samples than planned.");
  printf("p = %.3g\n", result.ok.report.p_value.high);  // p = 0.05, which is 2 of 40
}
```
The rule gets the same labels as the statistic, and gives one of three answers.

| `randtest_Answer_…` | What becomes of the assignment |
|-|-|
| `accept` | It goes to the statistic. |
| `reject` | It's counted in `rejected`, and left out of the tally and the p-value. |
| `cannot_tell` | It's counted in `undecided`, and is one of the tally's `failed`, so it widens the bounds. |

**The library can't check** that the rule is the one that was really used, that it reads no outcomes, or that it always answers alike for the same labels. If any of those is false, the p-value can be wrong, with no warning. A rule such as "the best-balanced tenth" needs the score and the cutoff that the randomization used.

**Counting** needs no outcomes, and the rule needn't accept the labels that the design was made from. With 40 accepted, an exact p-value can't be under 1/40, or 2/40 if it's two-sided, so this trial could only just reach 0.05. Ties and undecided assignments raise that. A rule that accepts only the real assignment isn't refused, and gives p = 1.

**An exact test** asks the rule about every assignment, so `exact_limit` applies to the design's whole count, which here is 252.

**A sampled test** makes the draws that its seed gives with no rule, until `samples` of them haven't been rejected, or it has made `draw_limit` draws. If a rule accepts a tenth of the assignments, expect about ten draws for each sample, and allow more. If the draws run out, `fell_short` is true, and the report is of the samples that there are. With none, p is 1 and the interval ends at 1.

## A test with a deadline
To end a long test early and keep what it has, give it a stop check. This one stops after half an hour, at Ctrl-C (SIGINT), or when a scheduler ends the job by SIGTERM.
```c
// deadline.c
#include <inttypes.h>
#include <signal.h>
#include <stdio.h>
#include <time.h>
#include "randtest.h"

static volatile sig_atomic_t was_interrupted;

static void note_interrupt(int number) { was_interrupted = number; }

// Returns true to stop, or false to go on. It looks at the time, and never at the results.
static bool is_out_of_time(void *deadline, int64_t tried) {
  if (tried % 25000 == 0) printf("%" PRId64 " tried\n", tried);
  return was_interrupted || time(NULL) >= *(time_t *)deadline;
}

// This stands for a slow model fit.
static double treated_total(void *context, randtest_IntSlice labels) {
  const double *outcomes = context;
  double total = 0;
  for (size_t i = 0; i < labels.size; i++) total += labels.data[i] * outcomes[i];
  return total;
}

int main(void) {
  int64_t labels[] = {1, 0, 0, 1, 1, 0, 0, 1, 0, 1};
  double outcomes[] = {4, 2, 3, 7, 8, 6, 7, 11, 9, 13};
  randtest_Trial trial = {.labels = {labels, 10}};
  randtest_DesignOrDesignProblem design = randtest_Design_new(&trial);
  if (design.kind != randtest_DesignOrDesignProblem_ok) return 1;

  // With no exact_limit this is sampled, so it has a report whenever it's stopped.
  randtest_Plan plan = {.samples = 99999, .seed = 1, .confidence = 0.99};
  time_t deadline = time(NULL) + 30 * 60;
  signal(SIGINT, note_interrupt);
  signal(SIGTERM, note_interrupt);
  randtest_StoppableReportOrTestProblem result =
      randtest_run_stoppable(&design.ok, &plan, treated_total, outcomes, is_out_of_time, &deadline);
  randtest_drop_Design(&design.ok);
  if (result.kind != randtest_StoppableReportOrTestProblem_ok) return 1;

  randtest_Report report = result.ok.report;
  if (result.ok.was_stopped) puts("It was stopped, so there are fewer samples than planned.");
  printf("p = %.3g from %" PRId64 " samples\n", report.p_value.high,
         randtest_Tally_total(&report.tally) - 1);  // p = 0.184 from 99999 samples
}
```
For a trial with a rule, call `randtest_run_constrained_stoppable`. It takes the arguments of `randtest_run_constrained`, and then the check and its context.

**The check** is told how many assignments or draws have been tried since the real one, including any that a rule rejected or couldn't tell about. It can't interrupt your statistic, so leave time for one more fit before the job's own limit, and between a scheduler's SIGTERM and its SIGKILL, which can't be caught.

**A stopped sample** reports on the draws that it has tried, like one that ran out of them, and has `was_stopped` set as well as `fell_short`.

**A stopped exact test has no report.** It takes the assignments in a fixed order, so those that it has tried aren't a fair sample, and their share could be far from the p-value. If you may have to stop, keep `exact_limit` to what you have time for, and give `samples` for a larger design.

**The library can't check** that the decision to stop doesn't depend on the statistic's answers so far. If you stop because the result looks significant, or looks hopeless, the p-value and the interval can be wrong, with no warning. A deadline can depend on them too, if a fit takes much longer when its answer is extreme, or when it fails.

## What's proved
These hold for every test, with or without a rule or a check, and whatever your functions answer. A test with no rule accepts every assignment, and one with no check is never stopped.

The proofs cover the calls that return, so they don't show that a call ends, or that it never aborts. They stop at the C interface, and rely on the claims of Stet's own libraries for big integers and shuffling. They're about your answers as the library records them.

- **The design** has just the trial's clusters, blocks and strata, with their real labels. A trial is refused just when it's empty, a column is named but empty or given but not named, a column has the wrong size, or a cluster has more than one label, block or stratum.
- **The count** is the number of assignments that keep each block's group counts, where a cluster counts as one. That goes for its text too, at any size.
- **A plan is refused** just when one of these is true, and then none of your functions is called:
  - `exact_limit` or `samples` is negative, or `draw_limit` is below `samples`, even for an exact test.
  - It has samples, and its confidence isn't strictly between 0 and 1.
  - Its tolerance is negative or not finite.
  - The design is over `exact_limit`, and there are no samples.
- **A design that allows only the real assignment** never gets a p-value or a call of your functions. A test is refused with `only_one_assignment` just when it has such a design and a sound plan.
- **Any other test gets a report,** unless your rule doesn't accept the real assignment, your statistic fails on it, or it's an exact test that's stopped, which fails with `exact_test_stopped`.
- **Your functions only get labels that keep the design,** so each block has its group counts and no cluster is split. The real labels come first. Your statistic is called once each time the rule accepts, with those same labels, and at no other time.
- **A test is exact** just when the count is within `exact_limit`. Its report is then of every allowed assignment, each tried once, and never says that it fell short.
- **A sample** draws until it has its samples, reaches the draw limit or is stopped. It says that it fell short just when it has fewer samples than you asked for, and that it was stopped just when your check said so.
- **Your check** is asked once before each assignment or draw that follows the real one, and at no other time. Once it says stop, none of your functions is called again.
- **No answer is lost.** Each assignment that's tried is counted once, as rejected or in the tally. Every undecided one is reported, and is in the tally's failures with the statistic's.
- **The tolerance, the tail, the p-value and the interval** follow the rules under [Ties](#ties) and [The report](#the-report), so ties count as extreme. The interval contains the p-value, and both are above 0 and at most 1. A sample's is worked out from its tally and your confidence, but that its limits are the right numbers is only tested.
- **The p-value's bounds** contain the share in the report's tail, whether each failed or undecided assignment was really extreme, not extreme or rejected. That's proved of the assignments that were tried, before the bounds are rounded or doubled.
- **Counting a rule's answers** is refused, before the rule is asked, just when the design is over the limit. Otherwise it asks about every allowed assignment once, and counts each answer as accepted, rejected or undecided.

## What's only tested
- Your answers are recorded unchanged, and your check is told the right number tried. Those are proved of the small functions that call yours, but not of a whole test.
- Sampling is fair. It favors no assignment, or with a rule no accepted one. Draws are independent of each other, and so are blocks, and one draw mixes a block of up to a million. These are statistical tests, so a small enough bias would pass.
- A seed repeats its draws. A rule, a check or a two-sided tail doesn't change the assignments that come up or their order, so a test that's never stopped has the very report that it would with no check.
- The Clopper-Pearson limits match 60-digit references, and rise with the number of hits. An interval covers the exact answer as often as it says, even if the sample fell short, was stopped at random or picked the wrong one of two tails.
- A sample's interval, and a two-sided p-value's bounds, contain what they would have been if nothing had failed or been undecided.
- With no effect, an exact p-value is small no more often than it should be.
- The tally divides the extreme results rightly into `more_extreme` and `tied`.
- A refusal gives the right reason, other than the two that are named under What's proved.
- An interval's floor is rounded down for a design with 2^63 assignments or more.
- The remedies for single precision keep the ties of a difference in means.
- Memory doesn't grow with the number of assignments or draws.
- The C interface works, and threads can share a design.
- On x86-64, your functions get the default floating-point mode for `float` and `double`. Your own settings still apply to `long double`, and to the rounding of numbers to and from text.
- The examples run as shown, and print p to three significant digits, so never as zero. The one with a deadline reports on SIGINT or SIGTERM.

Some indexes, overflow, the tags in what C passes, and that the count's factors cancel to a whole number are checked at run time.

[NOTES.md](NOTES.md) has the finer rules, and [AGENTS.md](AGENTS.md) has a map of the code.
