# Notes
## Open question
- What should `set_tally` do partway through a batch, with many pools out? I took it that it replaces every verdict so far, as it always has. The items that are left are mostly the suspect ones, so that batch ends with a rate that's too high, despite rule 19. Keeping the early verdicts instead would let them undo the tally that was set.

## Rules that must always hold
1. Every item that I submit and don't withdraw gets exactly one verdict: none is lost, and none is judged twice.
2. If my tests tell the truth, so does every verdict.
3. An item is cleared only by a passing pool that contained it.
4. Each verdict names tests that I reported, and those alone are enough to show it.
5. An item that a split leaves uncertain goes back to the queue, with no verdict.
6. No pool is empty or larger than my limit.
7. A call that's refused changes nothing.
8. No call panics or hangs, since that would cost me all the work in progress.
9. A result counts only for exactly the items that I say were tested.
10. With confirming on, no item is called bad unless it failed a test alone, whether or not my tests tell the truth.
11. With confirming on or off, truthful tests come to an end, with exactly one verdict for every item that I don't withdraw, and the right one.
12. A restored planner answers every series of calls exactly as the saved one would have, even if it was saved partway through a batch.
13. Whatever bytes I give, restoring either refuses them or gives a planner that keeps all of these rules. It takes memory in proportion to their size, with no fixed cap.
14. The list of verdicts and the list of undecided items together name every item that I submit and don't withdraw exactly once, and no other. A verdict's place in its list never changes.
15. Every later version reads the saves that this one writes.
16. A withdrawn item is in no later pool, never gets a verdict, and counts for nothing in its class. Its name stays taken, even after a restart.
17. A withdrawal changes no pool that's out, no reported pool and no verdict. Waiting items keep their order, and pools are numbered with no gaps.
18. In any planner, restored or not, an item that was reported alone has the verdict that this test gave.
19. Once every item has its verdict, truthful tests leave each class with about the rate that they would have with one pool out at a time.
20. Old verdicts fade even with pools out from start to end, and one pool that stays out doesn't stop a class from learning.
21. Refusing a withdrawal is quick, however large the pools are.

## Other rules that a user would notice
- Counts are halved at 32 bad verdicts even in a tally that was set by hand.
- They're also halved when the count of good verdicts is the largest Int, which only a tally set by hand can reach.
