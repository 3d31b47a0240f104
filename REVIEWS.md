# Reviews
## 2027-01-09, of affa4a3
**I found no bug.**

### What I tried
- **A model written from README.md,** against the Python package: 11,000 random runs and 2.5 million steps, with several pools out, lying tests, restarts and about 10,000 withdrawals of suspects. They had odd names and classes (empty, NUL, lookalikes), tied rates, and limits and tallies up to the largest Int. Every pool, verdict, refusal, list and tally matched.
- **The version before `withdraw`:** 3,000 runs gave the same answers, each carrying on from one of its saves.
- **Saves** that were doubled, put inside another, nested ten million deep, or forged with huge numbers or very long evidence. Each was refused or restored in under a second.
- **Size.** Withdrawing half of a million waiting items took about 1 s from the front, from the back or alternately, in one class or a class each. I also tried four million submissions that were each withdrawn, 250,000 broken splits, and bad items that come first, last, in a burst or at every third place.
- **Other callers.** README.md's example works in a new project. Python, Go and C gave the same refusals, and the same bytes for one save. Eight Go testers beside a withdrawer lost nothing, and Python and Go refuse wrong outcomes and invalid text. The 100 tests pass under `stet test --js` and `--wasm`.

I didn't call the package from a JavaScript, Rust, Swift or Kotlin program.

### For the owner to decide
README.md or NOTES.md names each of these gaps, and each could hurt a user. The worst is first.

1. **Withdrawing in bulk during a very large split takes minutes.** With a limit of a million, clear a million items and submit 500,000 more of the same class. Fail their pool, and take its first half. Then try to withdraw the oldest 250,000, in the order submitted, of which 234,416 are refused as `item_in_pool`. That took **378 s**. The same calls in reverse took **0.4 s**, and left the same items. The time grows with the square of the pool: 0.4 s at 25,000 items, and 11 s at 100,000. I don't count it as a bug only because it needs such large pools. Should a refusal be quick at any size?
2. **A result from before a restore can clear a mended item that kept its name.** Submit a and b, save, and take pool 0. Restore, and take pool 0 again. The first pool's pass is accepted and clears both, even if b has changed since. Only README.md's advice to rename prevents it.
3. **A forged save can wipe out a failure.** The save below records that a failed alone in pool 0, and yet has it waiting. It's restored, a has no verdict, and a pass for pool 1 calls it good. That breaks no rule in NOTES.md, but no planner could have written it. Should `restore` refuse it? README.md's list of what's proved seemed to rule it out, so I've corrected that.

   `706f6f6c696e6701310000000000000083fc014b15149e862b0a0664d77e0094eeebd1ec606001620082f6090881614161c0182f04006182c1a0deac4163416160da7b6eff`
4. **Withdrawing a suspect forgets that its pool failed,** which is the open question in NOTES.md. If a, b, c and d fail and d is withdrawn, the others go back to the queue, and the next pool is a, b and c. That costs tests, and gave no wrong verdict.
5. **JavaScript may take two names for one.** I haven't seen this, since I couldn't run a JavaScript caller. `stet doc JAVASCRIPT` says that half of a surrogate pair becomes U+FFFD, so withdrawing one such name could drop another. Python refuses those names.

The gaps that you've already settled are still as README.md says. A flake condemns a good item unless confirming is on, and with it on, two items that only fail together are both cleared. A class for each item doubles the tests. Failed pools are all kept: 100,000 items, 3% bad, with a limit of 100,000 and a stale tally of a billion good, took 21 s, 1.4 GB and a save of 445 MB. With a limit of 64, they took 0.3 s and a save of 5 MB.

## 2027-01-09, of 71fe1b7
**I found one bug.** The review above checked that the planner follows its rules. This one also asked whether the rates that it learns are true.

### Bug: with many pools out, a class that's 1% bad is rated 44.5%, and is no longer pooled
**Input.** Three batches of 20,000 samples, of which every hundredth is bad. The tests are truthful, the limit is 16 and confirming is off. As a lab would, it takes every pool that's offered, reports them all, and repeats.

```python
from stet_pooling import Planner
planner = Planner(16)
for batch in range(3):
    for n in range(20_000): planner.submit(f"{batch}-{n}", "sample")
    tests = 0
    while pools := list(iter(planner.next_pool, None)):
        for pool in pools:
            has_bad = any(item.endswith("99") for item in pool.items)
            planner.report(pool, "failed" if has_bad else "passed")
        tests += len(pools)
    print(tests, planner.rate("sample"), planner.tallies())
```

**The right answer** is a rate near 1% after each batch, and about 2,200 tests for each batch after the first. SPEC.md says that it learns failure rates and pools the safe items, and names batches of samples. README.md says that `rate` estimates the chance that an item is bad, and invites taking several pools at once. The class never changes, so there's no old rate to fade. With one pool out at a time, each batch takes 2,198 tests and ends at 1.0%. With every pool out and a true tally set before each batch, each takes 2,125.

**What it did,** with no warning. The verdicts were all right.

| Batch | Tests | Rate afterwards | Tally afterwards |
|-|-|-|-|
| 1 | 3,475 | **8.0%** | 277 good, 24 bad |
| 2 | 3,125 | **44.5%** | 36 good, 32 bad |
| 3 | **20,000**, one for each sample | 1.0% | 2,375 good, 24 bad |

A new planner for each batch takes 3,475 tests, so what this one learned made it nearly six times worse. README.md admits to extra tests when every pool is taken first, but puts that down to having "less to learn from". It doesn't say that the rate is wrong once all the verdicts are in. Rust, a release build and the version before `withdraw` give the same numbers.

It doesn't need evenly spaced items. These are medians of 20 runs of three such batches, with 1% bad at random and the results in a random order. The tests are for one batch after the first.

| Pools out at once | Rate | Tests | Rate, confirming | Tests, confirming |
|-|-|-|-|-|
| 1 | 1.0% | 2,150 | 1.0% | 2,260 |
| 8 | 1.1% | 2,150 | 1.2% | 2,250 |
| 96 | 4.0% | 2,150 | 4.5% | 2,260 |
| All | 15% | 5,470 | 29% | 10,300, and at worst 20,000 |

Smaller batches show it too. With 5,000 items at 3%, confirming on and every pool out, the rate ended between 16% and 26% in four batches running.

### What else I tried
- **Savings.** 504 random mixes of one to three classes, under the conditions that README.md gives, shuffled or one class after another. All came within its 10%.
- **A Rust caller.** It gives the same refusals and save as Python, and eight threads can save and restore at once.
- **Real kills.** A Rust program followed README.md's four steps, with flaky tests and withdrawals, and was killed 344 times over ten runs. No verdict was missed or changed, and no withdrawn item got one.
- **Python's edges.** Wrong types, a pool that was edited or pickled, pickled refusals, saves in other kinds of buffer, and a signal that raises during `report`, `next_pool`, `withdraw` or `save`. Each interrupted call finished, and the planner stayed usable.
- **Size and speed.** A save of 2.2 GB restores, and saves again at the same size and checksum. Calls stay as quick over 2.4 million items of history, and after a burst of 500,000 pools. Names with long shared parts cost nothing unusual. A million items take about as long as before `withdraw`.
- **A release.** `stet release --lib python` passes.

I didn't run a JavaScript, Swift or Kotlin caller, or a save of over 4 GB. The five questions above are still open, and I have none to add.
