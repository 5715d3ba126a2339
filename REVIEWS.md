# Reviews
Each review is of the commit that it names. The owner has since settled items 1, 9 and 11 to 14, and README.md and NOTES.md say what holds now.

## 2027-01-08, at 54b30bf
**No bug found.** One departure from the last ticket needs the owner's decision, and is first in the list below.

### What was tried
All of it went through C, with the library built by README.md's command.
- 60,000 tests of 12,000 small designs, against a brute-force model that checked every call, its order and the whole report. They mixed strata, blocks, clusters, rules and stops, with many ties, infinities, failures, and ids and limits at the ends of their ranges.
- Counts around 2^63, and for up to 30,000 people. Intervals for up to 100 million samples, against 40-digit sums. The fairness of 360,000 draws. 5,000 samples with undecided draws, against the same seeds with those decided.
- A million participants in nine shapes, including ids that differ only in their high bits. Each design took under a second to make, and one of ten million took 3 s.
- A real SIGINT during a 20 ms statistic, a test inside a statistic, a longjmp out of one, fork, threads that share a design, other floating-point modes, valgrind, and README.md's examples.

### For the owner to decide
README.md or NOTES.md gives each of these, so none is counted as a bug, but each could hurt. The first loses work, and 2 to 7 mislead with no warning.
1. **A stopped exact test keeps nothing,** though the ticket says that a stopped test "reports on what it has tried so far". Treat 9 of 19 people, with the limits of README.md's first plan, `exact_limit` 100,000 and 99,999 samples. Stopped at 90,000 of its 92,378 assignments, which is half an hour at 20 ms a fit, it gives only `exact_test_stopped`, with no tally. With no `exact_limit`, the same stop gave p = 0.060, where the exact answer was 0.058.
2. **Stopping on the results makes false findings.** Treat the 19th of 20 people, with the treated person's number as the statistic, so that p = 0.1 for greater. A check that stops once the running p is at most 0.05 got a report that low for 200 of 1,000 seeds, and a fixed stop did for none. A deadline did much less harm: with extreme fits 100 times slower, and time for about 90 fits, the mean p was 0.12.
3. **The default tie tolerance depends on the units.** Both of README.md's cases are as it says. Scaling by 1e-12 takes p from 0.0079 to 1, and adding a million takes it from 0.143 to 0.079.
4. **A column that's neither named nor given is ignored.** The example's trial without its clusters gives p = 0.0033, and not 0.035.
5. **An id that's meant as "no cluster" makes one cluster.** Give four controls id 0, beside three treated pairs, with outcomes 1 to 10 and a difference in means. That has 4 assignments, and p = 0.25 for greater. With an id each, it has 35, and p = 0.029. Only NOTES.md warns of this.
6. **A wrong tail or rule can't be noticed.** With outcomes 1, 2, 4, …, 512 and the first four and the last treated, the arms are as alike as they can be. Their absolute difference gets p = 0.016 by the default tail, and 1 by greater. README.md's constrained trial gets 0.018, and not 0.05, if its rule accepts 25 to 30.
7. **A fit that fails with an infinity isn't a failure.** Treat the eighth of ten, with the statistic of item 2, and let it fail for the tenth. For greater, NaN gives 0.2 to 0.3, and -inf gives just 0.2.
8. **A rule that returns -1, as C often does for an error, aborts the process** outside `randtest_TRY`. So does making a design on a thread with 64 KiB of stack, though 128 KiB was enough for a million participants.

## 2027-01-08, a second review, at 3c69618
**No bug found.** The code is the same as above, so this review looked where that one didn't.

### What was tried
All of it went through C, with the library built by README.md's command.
- Known answers: Darwin's 15 pairs of plants, and a logistic fit against Fisher's exact test.
- Tests past 2^32 calls, checking each number that the stop check was told. An exact rank-sum test of 4,537,567,650 assignments matched a separate count, and a sample that was stopped at 4.3 billion draws covered its exact answer.
- Counts of up to 25 million digits, checked modulo a 61-bit prime. The longest took 16 s to print.
- Seeds 0 to 999,999, whose 99% intervals missed 9,571 times, where 9,581 are expected. 4,000 trials with no effect, a time trend, and blocks of random sizes that could end unfinished, of which 4.9% had p at most 0.05.
- Running out of memory inside `randtest_TRY`, at each allocation in turn and under 1,792 heap limits. Each was reported, and nothing leaked. A rule's answers of 3 to 255 each stopped the call.
- R's NA and other odd NaNs, confidences and tolerances at the ends of their ranges, and a statistic that overwrites its labels, changes the floating-point mode or throws a C++ exception.
- The example under 16 sets of compiler flags, including `-Ofast`, `-flto` and `-static`, and as a shared object that's loaded and unloaded. The C tests under ThreadSanitizer.

### For the owner to decide
These add to the list above. Each follows from what README.md or NOTES.md says, or from what the caller asked for, so none is counted as a bug.

9. **Outcomes that are stored as `float` lose their ties,** which needs nothing as odd as item 3's scales. With controls of 6.1, 6.6, 6.1, 6.2 and 6.6, and treated of 6.8, 6.9, 6.9, 6.3 and 6.9, a difference in means gives an exact two-sided p of 0.056. As floats they give 0.032, even if they're summed as doubles, and `.ties_within = 1e-6` restores 0.056. Floats changed p in 1,345 of 3,000 such trials, and took it from above 0.05 to below in 22. README.md warns of numerical error, but doesn't name floats.
10. **The default tolerance is also too wide for a large total,** though README.md only warns of a tiny scale. Outcomes of 1 to 10, with the top five treated, give p = 0.0079 for the treated total. With 1e10 added to each they give 0.15, and with 1e11 they give 1.
11. **A design with one assignment is sampled with no warning.** Give the example's practices as blocks, and not as clusters. Its 9,999 samples are all the real assignment, and p is 1, where the real design has 0.035. Only the count, and the tally's 10,000 ties, show it.
12. **README.md's examples print a small p-value as zero** if they're copied for other data. With outcomes of 1 to 12 and the top six treated, the one with a deadline prints "p = 0.00" for about 0.002. The first prints "p = 0.0000" for 30 such people with no blocks. The report itself is never zero.
13. **README.md's test with a deadline loses its work on SIGTERM,** which is how a scheduler usually ends a job. With a 20 ms statistic and a signal after 2 s, SIGINT gave a report of 98 samples, and SIGTERM gave nothing.
14. **The default floating-point mode doesn't reach `long double`.** NOTES.md promises that mode "whatever the caller had set", though it goes on to name only doubles. After `feenableexcept(FE_INVALID)` on x86-64, a statistic that fails by 0/0 is tallied if it uses doubles, and dies of SIGFPE if it uses long doubles. `strtod` keeps the caller's rounding too.
15. **Two more of README.md's warnings are as it says.** With outcomes of 1 to 10 and the lowest five treated, a ratio gets p = 1 by `distance_from_zero`, and 0.0079 by the default tail. Of 40,000 trials of 30 people that used a 2/3 biased coin, with no effect and outcomes that alternate, 5.9% had p at most 0.05.
