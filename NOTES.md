# Notes

## Rules that must always hold
1. Every assignment that I'm asked about could have come from my trial's design: each block of each stratum keeps its group counts, and no cluster is split.
2. An exact test asks about every allowed assignment once, and that's as many as the library counts. If I give an acceptance rule, it's the rule that's asked about each.
3. A result that ties with the real one counts as extreme.
4. A sampled probability is never zero, even if the sample fell short.
5. An evaluation that fails is never dropped, and nor is an assignment that my rule can't tell about. It's reported, and the bounds cover whatever it might have been.
6. Sampling favors no assignment, or with a rule no accepted one. Its interval covers the exact answer at least as often as it says, even if it fell short.
7. A trial is never tested without a column that it says it used.
8. A two-sided p-value is twice the smaller one-sided one, and at most 1.
9. If I give a rule, my statistic only sees assignments that the rule accepted, and an exact test shows it each of those once.
10. An assignment that my rule rejects never counts toward the p-value.
11. Once I've said stop, my statistic, my rule and my check aren't called again.
12. A test that I never stop reports just what it would with no check.
13. A design that allows only one assignment never gets a p-value, and no other design is refused for that reason.
14. No example prints a p-value as zero.

Rules 3 to 6, 9 and 10 hold for every tail. For a sample that's stopped, rule 6 needs the decision to stop not to depend on the statistic's answers.

## Other rules
- The group counts that are kept are of clusters, since those are what was randomized. If clusters differ in size, the number of participants with a label can vary.
- Block ids are local to a stratum, but a cluster id means one cluster in the whole trial.
- An unfinished block is tested as it stands, with the counts that it has in the real assignment. The planned block size isn't an input.
- If there are several reasons for a refusal, the first of these is given:
  - For a trial, it has no participants; strata, blocks or clusters, in that order, is named but empty or given but not named; a column has the wrong size; or a row disagrees with its cluster's first. The earliest such row counts, and its block or stratum comes before its label.
  - For a test, the order is `negative_count`, `bad_confidence`, `bad_tie_tolerance`, `too_many_assignments`, `draw_limit_too_low` and `only_one_assignment`. Then the real assignment is tried, which may give `real_assignment_rejected` or `real_assignment_undecided`, and last `real_evaluation_failed`.
- A reason for a refusal keeps its number in C, so a new one goes last.
- Counting and an exact test take the assignments in the same order. A test takes the real one out of its turn, to try it first, and counting doesn't.
- Samples are drawn with replacement, so a draw may repeat or be the real assignment, and a rule is asked about it all the same. The draws depend on the seed and on the order of the rows. The first call, for the real assignment, isn't a draw, so it doesn't count toward the draw limit.
- An interval's low end is raised to 1 / (number of assignments), the least that an exact p-value can be. That goes by the design's whole count, however few a rule accepts. It's rounded down for a count of 2^63 or more, but never below 2.2e-308. The interval is then stretched, if need be, to contain `p_value`. A two-sided test doubles it after that.
- On x86-64, only the SSE unit's floating-point mode (MXCSR) is reset for the statistic, the rule and the check, and the caller's is back when the test returns. Nothing is promised for other processors.
  - Their `float` and `double` arithmetic rounds to nearest, keeps subnormals and doesn't trap.
  - Their `long double` arithmetic has the caller's x87 rounding, precision and traps. So with the trap for invalid operations on, a 0/0 there kills the process with SIGFPE, and isn't tallied.
  - The caller's rounding also applies wherever the C library reads it from the x87 unit, as glibc's `strtod`, `printf` and `fegetround` do, even for doubles.
