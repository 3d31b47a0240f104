# Notes
## Open questions
- **Is an item bad on its own?** The spec's promise needs a pool to fail exactly when it holds a bad item. Two changes that only break together, or a flaky test, can get a good item called bad. We take the spec at its word, so the last suspect of a failed pool is called bad without a test of its own. Should there be an option to confirm it, at one more test for each such item? In a run of 20,000 items where 1% of clean pools failed anyway, about 21 good items were called bad, beside 411 that were. Confirming wouldn't help with a bad pool that passes: when 5% of those did, about 61 bad items were cleared.
- **Should a planner forget failed pools that no verdict needs?** We keep them all, so that `reported` always answers, and memory grows with the total size of the pools. With a limit of 20,000, a queue of 1,000 bad items, each of a new class, ahead of 19,000 of a very safe class took 2.2 GB. With a limit of 1,000 it took 46 MB.
- **Should a new class start from what the others have shown?** We start each at 10%, since the spec asks for a rate for each class. With many small classes, that can be worse than not pooling: 20,000 items that were 60% bad, each of its own class, took about 41,000 tests.

## Rules that must always hold
1. Every item that I submit gets exactly one verdict: none is lost, and none is judged twice.
2. If my tests tell the truth, so does every verdict.
3. An item is cleared only by a passing pool that contained it.
4. Each verdict names tests that I reported, and those alone are enough to show it.
5. An item that a split leaves uncertain goes back to the queue, with no verdict.
6. No pool is empty or larger than my limit.
7. A call that's refused changes nothing.
8. No call panics or hangs, since that would cost me all the work in progress.
9. A result counts only for exactly the items that I say were tested.

## Other rules that a user would notice
- While a class's count of bad verdicts is 32 or more, each new verdict first halves both of its counts. That goes for a tally that was set by hand too.
- The same happens when its count of good verdicts is the largest Int, which only a tally set by hand can reach.
