# Notes
## Rules that must always hold
1. If my tests tell the truth, they come to an end, and every item that I submit and don't withdraw gets the right verdict. Whether or not they do, no item is lost or judged twice: the list of verdicts and the list of undecided items together name each of those items exactly once, and no other. A verdict's place in its list never changes.
2. Each verdict names tests that I reported, and those alone are enough to show it. An item is cleared only by a passing pool that contained it, and one that was reported alone has the verdict that this test gave.
3. With confirming on, no item is called bad unless it failed a test alone, whether or not my tests tell the truth.
4. A result counts only for exactly the items that I say were tested.
5. An item that a split leaves uncertain goes back to the queue, with no verdict.
6. No pool is empty or larger than my limit, and pools are numbered with no gaps.
7. A call that's refused changes nothing. Refusing a withdrawal is quick, however large the pools are.
8. No call panics or hangs, since that would cost me all the work in progress.
9. A withdrawn item is in no later pool, never gets a verdict, and counts for nothing in its class. Its name stays taken. Withdrawing it changes no pool that's out, no reported pool and no verdict, and waiting items keep their order.
10. A restored planner answers every series of calls exactly as the saved one would have, even if it was saved partway through a batch. Every later version reads the saves that this one writes.
11. Whatever bytes I give, restoring either refuses them or gives a planner that keeps all of these rules. It takes memory in proportion to their size, with no fixed cap.
12. Once every item has its verdict, truthful tests leave each class with about the rate that they would have with one pool out at a time. This doesn't cover a tally that's set partway through a batch, or an earlier version's save from such a moment.
13. Old verdicts fade even with pools out from start to end, and one pool that stays out doesn't stop a class from learning.
