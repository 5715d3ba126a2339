# Notes

## Open questions
None.

## Rules that must always hold
1. Every assignment that I'm asked about could have come from my trial's design: each block of each stratum keeps its group counts, and no cluster is split.
2. An exact test asks about every allowed assignment once, and that's as many as the library counts. If I give an acceptance rule, it's the rule that's asked about each.
3. A result that ties with the real one counts as extreme.
4. A sampled probability is never zero, even if the sample fell short.
5. An evaluation that fails is never dropped, and nor is an assignment that my rule can't tell about. It's reported, and the bounds cover whatever it might have been.
6. Sampling favors no assignment, or with a rule no accepted one. Its interval covers the exact answer at least as often as it says, even if it fell short.
7. A trial is never tested without a column that it says it used.
8. A two-sided p-value is twice the smaller one-sided one, and at most 1.
9. If I give a rule, my statistic only sees assignments that the rule accepted, and an exact test shows it each of those once.
10. An assignment that my rule rejects never counts toward the p-value.
11. Once I've said stop, my statistic, my rule and my check aren't called again.
12. A test that I never stop reports just what it would with no check.
13. A design that allows only one assignment never gets a p-value, and no other design is refused for that reason.
14. No example prints a p-value as zero.

Rules 3 to 6, 9 and 10 hold for every tail. For a sample that's stopped, rule 6 needs the decision to stop not to depend on the statistic's answers.

## Other rules
- The counts that are kept are of clusters, since those are what was randomized. If clusters differ in size, the number of participants with a label can vary.
- An unfinished block is tested as it stands, with the counts that it has in the real assignment. The planned block size isn't an input.
- A plan that gives no tie tolerance gets the default, 1e-10 × max(1, |real result|), whatever the statistic's units. README.md gives its limits.
- A trial with no participants is refused for that first. Next comes a column that's named but empty, or given but not named, and the refusal is for the first such of strata, blocks and clusters. Any other refusal comes after those.
- If the statistic fails on the real assignment, the test fails with `real_evaluation_failed`, since there's nothing to compare with.
- A two-sided test's smaller tail is whichever of greater and less has fewer evaluations that are more extreme or tied, or greater if they have equally many. Ties count in both, and failures in neither.
- Only NaN is a failure. An infinite statistic is compared like any other, and ties with an equal one.
- On x86-64, only the SSE unit's floating-point mode (MXCSR) is reset for the statistic, the rule and the check. So their `float` and `double` arithmetic rounds to nearest, keeps subnormals and doesn't trap. The caller's mode is back when the test returns. Nothing is promised for other processors.
- The x87 unit's rounding, precision and traps stay as the caller set them, and `long double` arithmetic uses those. So with the trap for invalid operations on, a 0/0 in `long double` kills the process with SIGFPE, and isn't tallied. The caller's rounding also still applies wherever the C library reads it from there, as glibc's `strtod`, `printf` and `fegetround` do, even for doubles.
- The first call of the rule, and of the statistic, is for the real assignment. Unless the rule accepts it, the test is refused with `real_assignment_rejected` or `real_assignment_undecided`, and the statistic isn't called. A plan that's refused makes no call of either.
- A draw limit below `samples` is refused with `draw_limit_too_low`, even for an exact test, and so is a negative one with no samples. Any other fault in the plan comes first, including `too_many_assignments`.
- Every test of a design that allows only one assignment is refused with `only_one_assignment`. That comes after any fault in the plan or the draw limit, and before any call of the statistic, the rule or the check. It goes by the design's whole count, however few a rule accepts. Such a design can still be made and counted.
- A reason for a refusal keeps its number in C, so a new one goes last.
- A design with more assignments than `exact_limit` is refused if `samples` is 0. That limit, and an interval's floor, go by the design's whole count, however few a rule accepts.
- Counting what a rule accepts is refused if the design has more assignments than the limit, so always if that's 0 or negative. The rule needn't accept the real assignment, and isn't asked about it first.
- Samples are drawn with replacement, so one may repeat or be the real assignment. The draws depend on the seed and on the order of the rows, and not on a rule or a stop check.
- A rule is asked about every draw, even one that repeats or is the real assignment. A draw that it rejects isn't a sample, and any other is. Drawing ends at the last sample, when a stop check says so, or at the draw limit, which the first call, for the real assignment, doesn't count toward.
- A stop check is asked once before each assignment or draw that follows the real one, and at no other time. So it isn't asked if the test is refused first, or has nothing left to do. It's told how many have been tried since the real one, whether they were accepted, rejected or undecided.
- A sample that's stopped reports on the draws that it has tried, and says both that it was stopped and that it fell short. One that only ran out of draws wasn't stopped.
- An exact test that's stopped has no report, and fails with `exact_test_stopped`. It takes the assignments in a fixed order, so those that it has tried aren't a fair sample.
- A test falls short only if it's sampled and has fewer samples than the plan asks for. Its p-value and interval are those of the samples that it has. With none, p is 1 and the interval ends at 1.
- Block ids are local to a stratum, but a cluster id means one cluster in the whole trial. In a trial with clusters, someone who was randomized alone needs an id of their own.
- A block whose units all have one label never changes, and is fine so long as another block can.
- An interval's low end is raised to 1 / (number of assignments), the least that an exact p-value can be. That's rounded down for a count of 2^63 or more, but never below 2.2e-308. The interval is then stretched, if need be, to contain `p_value`. A two-sided test doubles it after that.
