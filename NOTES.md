# Notes
## Open questions
- **Is an item bad on its own?** The spec's promise needs a pool to fail exactly when it holds a bad item. Two changes that only break together, or a flaky test, can get a good item called bad. We take the spec at its word, so the last suspect of a failed pool is called bad without a test of its own. Should there be an option to confirm it, at one more test for each such item?

## Rules that must always hold
1. Every item that I submit gets exactly one verdict: none is lost, and none is judged twice.
2. If my tests tell the truth, so does every verdict.
3. An item is cleared only by a passing pool that contained it.
4. Each verdict names tests that I reported, and those alone are enough to show it.
5. An item that a split leaves uncertain goes back to the queue, with no verdict.
6. No pool is empty or larger than my limit.
7. A call that's refused changes nothing.
8. No call panics or hangs, since that would cost me all the work in progress.

## Other rules that a user would notice
- While a class's count of bad verdicts is 32 or more, each new verdict first halves both of its counts. That goes for a tally that was set by hand too.
- The same happens when its count of good verdicts is the largest Int, which only a tally set by hand can reach.
