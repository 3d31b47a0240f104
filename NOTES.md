# Notes
## Open question
- When a suspect is withdrawn, how do the suspects that were held with it "carry on"? The withdrawn one may have been the bad one, so splitting on could condemn a good item. I took it that they go back to their old places in the queue at once, as items that a split leaves uncertain do.

## Rules that must always hold
1. Every item that I submit and don't withdraw gets exactly one verdict: none is lost, and none is judged twice.
2. If my tests tell the truth, so does every verdict.
3. An item is cleared only by a passing pool that contained it.
4. Each verdict names tests that I reported, and those alone are enough to show it.
5. An item that a split leaves uncertain goes back to the queue, with no verdict.
6. No pool is empty or larger than my limit.
7. A call that's refused changes nothing.
8. No call panics or hangs, since that would cost me all the work in progress.
9. A result counts only for exactly the items that I say were tested.
10. With confirming on, no item is called bad unless it failed a test alone, whether or not my tests tell the truth.
11. With confirming on or off, truthful tests come to an end, with exactly one verdict for every item that I don't withdraw, and the right one.
12. A restored planner answers every series of calls exactly as the saved one would have.
13. Whatever bytes I give, restoring either refuses them or gives a planner that keeps all of these rules. It takes memory in proportion to their size, with no fixed cap.
14. The list of verdicts and the list of undecided items together name every item that I submit and don't withdraw exactly once, and no other. A verdict's place in its list never changes.
15. Every later version reads the saves that this one writes.
16. A withdrawn item is in no later pool, never gets a verdict, and counts for nothing in its class. Its name stays taken, even after a restart.
17. A withdrawal changes no pool that's out, no reported pool and no verdict. Waiting items keep their order, and pools are numbered with no gaps.
18. In any planner, restored or not, an item that was reported alone has the verdict that this test gave.

## Other rules that a user would notice
- While a class's count of bad verdicts is 32 or more, each new verdict first halves both of its counts. That goes for a tally that was set by hand too.
- The same happens when its count of good verdicts is the largest Int, which only a tally set by hand can reach.
