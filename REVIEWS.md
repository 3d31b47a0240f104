# Reviews
## 2027-01-09, of affa4a3
**I found no bug.**

### What I tried
- **A model written from README.md,** against the Python package: 11,000 random runs and 2.5 million steps, with several pools out, lying tests, restarts and about 10,000 withdrawals of suspects. They had odd names and classes (empty, NUL, lookalikes), tied rates, and limits and tallies up to the largest Int. Every pool, verdict, refusal, list and tally matched.
- **The version before `withdraw`:** 3,000 runs gave the same answers, each carrying on from one of its saves.
- **Saves** that were doubled, put inside another, nested ten million deep, or forged with huge numbers or very long evidence. Each was refused or restored in under a second.
- **Size.** Withdrawing half of a million waiting items took about 1 s from the front, from the back or alternately, in one class or a class each. I also tried four million submissions that were each withdrawn, 250,000 broken splits, and bad items that come first, last, in a burst or at every third place.
- **Other callers.** README.md's example works in a new project. Python, Go and C gave the same refusals, and the same bytes for one save. Eight Go testers beside a withdrawer lost nothing, and Python and Go refuse wrong outcomes and invalid text. The 100 tests pass under `stet test --js` and `--wasm`.

I didn't call the package from a JavaScript, Rust, Swift or Kotlin program.

### For the owner to decide
README.md or NOTES.md names each of these gaps, and each could hurt a user. The worst is first.

1. **Withdrawing in bulk during a very large split takes minutes.** With a limit of a million, clear a million items and submit 500,000 more of the same class. Fail their pool, and take its first half. Then try to withdraw the oldest 250,000, in the order submitted, of which 234,416 are refused as `item_in_pool`. That took **378 s**. The same calls in reverse took **0.4 s**, and left the same items. The time grows with the square of the pool: 0.4 s at 25,000 items, and 11 s at 100,000. I don't count it as a bug only because it needs such large pools. Should a refusal be quick at any size?
2. **A result from before a restore can clear a mended item that kept its name.** Submit a and b, save, and take pool 0. Restore, and take pool 0 again. The first pool's pass is accepted and clears both, even if b has changed since. Only README.md's advice to rename prevents it.
3. **A forged save can wipe out a failure.** The save below records that a failed alone in pool 0, and yet has it waiting. It's restored, a has no verdict, and a pass for pool 1 calls it good. That breaks no rule in NOTES.md, but no planner could have written it. Should `restore` refuse it? README.md's list of what's proved seemed to rule it out, so I've corrected that.

   `706f6f6c696e6701310000000000000083fc014b15149e862b0a0664d77e0094eeebd1ec606001620082f6090881614161c0182f04006182c1a0deac4163416160da7b6eff`
4. **Withdrawing a suspect forgets that its pool failed,** which is the open question in NOTES.md. If a, b, c and d fail and d is withdrawn, the others go back to the queue, and the next pool is a, b and c. That costs tests, and gave no wrong verdict.
5. **JavaScript may take two names for one.** I haven't seen this, since I couldn't run a JavaScript caller. `stet doc JAVASCRIPT` says that half of a surrogate pair becomes U+FFFD, so withdrawing one such name could drop another. Python refuses those names.

The gaps that you've already settled are still as README.md says. A flake condemns a good item unless confirming is on, and with it on, two items that only fail together are both cleared. A class for each item doubles the tests. Failed pools are all kept: 100,000 items, 3% bad, with a limit of 100,000 and a stale tally of a billion good, took 21 s, 1.4 GB and a save of 445 MB. With a limit of 64, they took 0.3 s and a save of 5 MB.
