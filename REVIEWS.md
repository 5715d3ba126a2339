# Reviews

## 2027-01-08, at 54b30bf
**No bug found.** One departure from the last ticket needs the owner's decision, and is first in the list below.

### What was tried
All of it went through C, with the library built by README.md's command.
- 60,000 tests of 12,000 small designs, against a brute-force model that checked every call, its order and the whole report. They mixed strata, blocks, clusters, rules and stops, with many ties, infinities, failures, and ids and limits at the ends of their ranges.
- Counts around 2^63, and for up to 30,000 people. Intervals for up to 100 million samples, against 40-digit sums. The fairness of 360,000 draws. 5,000 samples with undecided draws, against the same seeds with those decided.
- A million participants in nine shapes, including ids that differ only in their high bits. Each design took under a second to make, and one of ten million took 3 s.
- A real SIGINT during a 20 ms statistic, a test inside a statistic, a longjmp out of one, fork, threads that share a design, other floating-point modes, valgrind, and README.md's examples.

### For the owner to decide
README.md or NOTES.md gives each of these, so none is counted as a bug, but each could hurt. The first loses work, and 2 to 7 mislead with no warning.
1. **A stopped exact test keeps nothing,** though the ticket says that a stopped test "reports on what it has tried so far". Treat 9 of 19 people, with the limits of README.md's first plan, `exact_limit` 100,000 and 99,999 samples. Stopped at 90,000 of its 92,378 assignments, which is half an hour at 20 ms a fit, it gives only `exact_test_stopped`, with no tally. With no `exact_limit`, the same stop gave p = 0.060, where the exact answer was 0.058.
2. **Stopping on the results makes false findings.** Treat the 19th of 20 people, with the treated person's number as the statistic, so that p = 0.1 for greater. A check that stops once the running p is at most 0.05 got a report that low for 200 of 1,000 seeds, and a fixed stop did for none. A deadline did much less harm: with extreme fits 100 times slower, and time for about 90 fits, the mean p was 0.12.
3. **The default tie tolerance depends on the units.** Both of README.md's cases are as it says. Scaling by 1e-12 takes p from 0.0079 to 1, and adding a million takes it from 0.143 to 0.079.
4. **A column that's neither named nor given is ignored.** The example's trial without its clusters gives p = 0.0033, and not 0.035.
5. **An id that's meant as "no cluster" makes one cluster.** Give four controls id 0, beside three treated pairs, with outcomes 1 to 10 and a difference in means. That has 4 assignments, and p = 0.25 for greater. With an id each, it has 35, and p = 0.029. Only NOTES.md warns of this.
6. **A wrong tail or rule can't be noticed.** With outcomes 1, 2, 4, …, 512 and the first four and the last treated, the arms are as alike as they can be. Their absolute difference gets p = 0.016 by the default tail, and 1 by greater. README.md's constrained trial gets 0.018, and not 0.05, if its rule accepts 25 to 30.
7. **A fit that fails with an infinity isn't a failure.** Treat the eighth of ten, with the statistic of item 2, and let it fail for the tenth. For greater, NaN gives 0.2 to 0.3, and -inf gives just 0.2.
8. **A rule that returns -1, as C often does for an error, aborts the process** outside `randtest_TRY`. So does making a design on a thread with 64 KiB of stack, though 128 KiB was enough for a million participants.
