# pooling
When one test can clear a whole group, as with queued code changes or batches of samples, this package chooses what to test together. You submit items with a risk class, and report whether each pool that it proposes passed. It learns how often each class is bad, and gives each item a verdict, along with the tests that show it.

It's proved that every verdict is right if your tests tell the truth, and that no item is lost or judged twice. How many tests it saves is only tested. "What's proved" and "What's only tested" have the details.

## A first program
Make a project and add this package to it, where DIR is this folder.

```sh
stet new checks tool empty
cd checks
stet add DIR team/pooling
```

Put this in src/main.stet, and run it with `stet run`. It finds the one bad change among four, in three tests.

```stet
import team/pooling { Planner }

fn main() {
  var planner = Planner.new(max_pool_size: 8)
  for change in ["login", "search", "export", "billing"] { planner.submit(change, class: "feature") }

  while planner.next_pool() is some(pool) {
    has_failed = pool.items.has("billing")  // Run your real test here.
    for verdict in planner.report(pool, if has_failed { :failed } else { :passed }) {
      Console.print("{verdict.item} is {verdict.finding}, by pools {verdict.tests}")
    }
  }
}
```

It prints each verdict, with the numbers of the pools that show it.

```
login is good, by pools [1]
search is good, by pools [1]
export is good, by pools [2]
billing is bad, by pools [0, 1, 2]
```

demo/main.stet is a longer example, of a merge queue. For Python, `stet build --lib python pooling.stet -o dist/python` writes a wheel with the same calls, and hosts/python shows them in use.

## The calls
| Call | What it does |
|-|-|
| `Planner.new(max_pool_size, confirm_last_suspect)` | Makes a planner. The size has to be at least 1. Confirming is off unless you pass `confirm_last_suspect: true`. |
| `submit(item, class)` | Queues an item. It refuses a name that it has seen, even one that was withdrawn, so give a mended item a new one. |
| `withdraw(item)` | Drops an item that you no longer want tested. "Withdrawing" says what it refuses. |
| `next_pool()` | Proposes a pool. Call it again to test several at once. It returns none if there's nothing to test until you report or submit more. |
| `report(pool, outcome)` | Records a pool as `:passed` or `:failed`, and returns the verdicts that this settles. "Reporting" says what it refuses. |
| `verdict(item)` | Returns an item's verdict, if it has one. |
| `reported(number)` | Returns the items and outcome of a pool, such as one that a verdict names. |
| `unreported_pools()` | Lists the pools that are still out. If a test was lost or unclear, run that pool again. |
| `undecided_count()` | Counts the items that have no verdict yet, and aren't withdrawn. |
| `undecided_items()` | Lists those items, with their classes, in the order submitted. |
| `verdicts_after(count)` | Lists the verdicts after the first `count`, in the order that reports returned them. Its time depends only on how many it returns. |
| `rate(class)` | Estimates the chance that an item of the class is bad. |
| `tallies()`, `set_tally(class, tally)` | Get and set the counts behind the rates, to carry them over to a new planner or to start from what you know. It's best to do that between batches, since setting a tally partway through one can leave the rate too high, as "How it learns" explains. |
| `save()` | Returns all that the planner knows, as bytes for you to store. |
| `Planner.restore(saved)` | Makes a planner that carries on from a save. It refuses bytes that it can't read as one (`unreadable_save`, with their size). |

A refused call changes nothing.

## Reporting
You can report pools in any order. Pass back the pool that you were given, or a `Pool` that you've rebuilt from its number and items. The items can be in any order too, and verdicts and recorded tests keep the order that was proposed.

`report` refuses a pool for the first of these reasons that applies:
1. Its number wasn't proposed (`unknown_pool`).
2. Its items aren't exactly that pool's, each once (`wrong_items`).
3. It was already reported (`already_reported`).

## Whether to confirm
When everything else in a failed pool has been cleared, the item that's left is its last suspect, and it's called bad with no test of its own. So a flake in a shared pool, or two items that only fail together, can get a good item called bad. With `confirm_last_suspect: true`, a last suspect is tested alone first.

Confirming costs one more test for each last suspect, and that item's verdict waits for it.

It can't make a lying test safe:
- A flake in an item's own test still condemns it.
- Two items that only fail together can now both be cleared, since each passes without the other.
- A test that passes when it should fail still clears a bad item, and that includes the confirming test.

## Withdrawing
You can withdraw an item that's waiting or a suspect. A withdrawn item is in no later pool, never gets a verdict, counts for nothing in its class, and is listed by neither `undecided_items` nor `verdicts_after`. Its name stays taken. Withdrawing it again changes nothing, so it's safe to retry.

`withdraw` refuses a name that was never submitted (`unknown_item`), an item that has its verdict (`already_decided`), and one in a pool that's out (`item_in_pool`, with that pool's number). If its pool is out, try again after you report that, unless the report gives it a verdict.

A suspect is an item of a failed pool that's still held for a split or a confirmation. That includes the untested half of a split, while the first half is out. A suspect that you withdraw may have been the bad one, so any that were held with it go back to their old places in the queue, at once and with no verdict. A pool that's out stays as it is, and the other splits and confirmations keep their order.

## Saving and restarting
A save can be restored in any process, from any language, as often as you like, and later versions will read it too. The restored planner answers every call as the saved one would have, so a pool that was out can still be reported. Saving changes nothing, and the same calls give the same bytes.

The earlier versions that counted verdicts in the order reported refuse this one's saves. Theirs restore with the tallies that they had, so a rate that was wrong stays so until it fades or you set it.

To miss no verdict, wherever your program stops, store a count of the verdicts that you've dealt with, and keep to this order. On a restart, restore the latest save, read the count, and begin at step 3.
1. Submit and withdraw items, report results and take pools. Don't start those tests yet, or act on the verdicts that `report` returns.
2. Store `save()`, so that it replaces the last one all at once, as by writing a new file, syncing it and renaming it. Only then treat those items, withdrawals and results as received.
3. Start a test for each of `unreported_pools()` that has none running.
4. For each of `verdicts_after(count)`, act on it, and then add one to the count and store that. Go back to step 1.

If you stop between acting and storing the count, you'll get that verdict again, so make acting safe to repeat, or store the count in the same transaction. Never act on a verdict that isn't in a stored save: after a restart, another could take its place in the list, and your count would skip that one.

A restored planner knows nothing that happened after its save. So if you start a test sooner than step 3, or start over with a new planner, a late result may have the number of another pool. It's refused unless it has the same items too, and then it's accepted, since nothing tells the two apart. Items are known only by name, so give a mended item a new name across a restart as well.

**Damage.** `restore` refuses bytes that are empty, cut short, added to, changed in any one byte, not a save, or in a format that this version doesn't know. It also refuses a save that records a pool of one item, if that item lacks the verdict that this pool gave. It can't spot every forgery, since anyone can work out the checksum. A forgery that it accepts still keeps a planner's rules, but may hold tests that you never ran, so keep saves where only you can write. Whatever the bytes, restoring takes time and memory in proportion to their size.

## Limits
- A planner lives in memory. It keeps every verdict, every withdrawn name, and the items of every reported pool, until you drop it. Pools of thousands that fail again and again can take gigabytes, which a lower size limit prevents.
- A save holds the whole history, so on a large planner, make many calls for each save. While it saves, the process can need nearly twice its usual memory.
- A class learns nothing from the others, so use a few broad classes, or set a tally for each, and don't give each item a class of its own.
- Items are known only by their names. By the toolchain's guide, half of a surrogate pair from JavaScript becomes U+FFFD, so two such names could be taken for one. This hasn't been run.

## What's proved
These hold for any order of calls, with any number of pools out at once, and with confirming on or off. A test is truthful if it fails exactly when its pool holds a bad item. The rules don't need truthful tests unless they say so.

**Calls**
- No call panics or runs forever.
- `submit`, `withdraw` and `report` refuse only what this page says, and give the right reason. A refused call changes nothing.

**Verdicts**
- A verdict names only tests that you reported, and it's right if those were truthful.
- An item is cleared only by a passing pool that contained it.
- A result is recorded for exactly the items that you say were tested, and clears no others.
- With confirming on, an item is called bad only by a test in which it failed alone.
- When you report a pool of one item, that item gets its verdict, which names only that pool. In any planner, restored or not, an item that was reported alone has the verdict that this test gave.
- `report` returns each verdict once, and a verdict never changes.

**Lists**
- `verdicts_after` gives the verdicts past your count, in the order that reports returned them. A verdict's place never changes.
- `undecided_items` gives the items that have no verdict and aren't withdrawn, with their classes, in the order submitted. `undecided_count` is how many there are.
- Together, those two lists name each item that you've submitted and not withdrawn exactly once, and no other.
- `unreported_pools` lists the pools that are out, and no others.

**Pools**
- No pool is empty or exceeds the size limit, and pools that are out together share no item.
- Pools are numbered from 0 with no gaps.
- The queue holds exactly the items that wait, once each, and `next_pool` returns a pool whenever one waits. If it returns none and every pool has been reported, every item that isn't withdrawn has its verdict.
- A pool that's taken from the queue starts with the waiting item that was submitted first, even if that one came back from a split. If it has two or more items, none is of a class whose `rate` is 38.2% or more.
- The two halves of a split hold all of its suspects. When the first half fails, the items of the other half wait again, with no verdict.

**Withdrawals**
- A withdrawn item is in no later pool and never gets a verdict. It stays withdrawn, its name stays taken, and withdrawing it again changes nothing.
- A withdrawal drops just that item. It changes no verdict, reported pool, pool that's out or other class's tally.
- Items that were waiting still wait, and just the suspects that were held with the withdrawn one join them. Each keeps its class and its place in the order submitted.

**Tallies**
- A new planner has no tallies. Only `set_tally`, a withdrawal, or a `report` that gives a verdict, changes them.
- `set_tally` replaces one class's tally, and touches no other tally, pool or verdict.
- Counting a verdict in a tally adds one to its good or bad count. It first halves both if there are 32 bad ones or more, or if the good count can't grow.

**Saves**
- Every save can be restored by the version that wrote it. The restored planner has the same limit, confirming, tallies, verdicts, withdrawn names, reported pools, pools that are out, splits, confirmations and numbering. It has the same undecided items, with the same classes and in the same order.
- `restore` refuses a save that's cut short, added to at the end or changed in any one byte.
- `restore` checks whatever bytes you give it. If it accepts them, each verdict in them follows from the tests in them, and the planner keeps all of these rules from then on. A forged save may still have a past that couldn't have happened, such as a pool of several items that failed and was never split.

**Finishing**
- If you submit all your items and then truthfully test one pool at a time, the tests come to an end. Each item that you don't withdraw along the way then has the right verdict (proved.stet).

The proofs assume that memory doesn't run out, and that the toolchain's collections, byte format and checksum keep their own claims. They stop at the Stet calls, and don't cover the code that passes values to and from other languages.

## What's checked at run time
A size limit has to be at least 1, and a count at least 0. Their types check that when you make one, and Python raises `InvalidArgument`.

## What's only tested
- **The choices.** These are the rate that a class's counts give, which items follow the first into a pool and how many, where a split is cut, and the turn that each split or confirmation takes, including that the others keep their turns after a withdrawal. A slip there costs tests, and can't make a verdict wrong. tests/choices.tests checks each pool, cut and rate against a plain model of "How it chooses", and the queue is also compared with a plain list.
- **The learning.** It's only tested that each verdict is counted once, in the right class, as the right kind and in the order submitted, and that a withdrawal changes its own class's tally only by verdicts that were held back. tests/orders.tests draws schedules with many pools out, and compares their tallies with those of one pool at a time, with and without pools that never return. tests/learning.tests checks rates against the true ones, during batches of 20,000 and after them. history.tests and tests/choices.tests check the counts after each call against plain models of "How it learns", and tests/counting.tests checks them at its edges.
- **The savings.** In simulated runs of 20,000 items, the planner uses within 10% of the fewest tests that any method could average. Those runs have one to three classes, at least 2% bad items overall, room for large pools, one pool out at a time, and confirming off. It does worse when it has less to learn from. At 0.5% bad, runs by hand took 2.2 times the fewest with 1,000 classes, and 3.6 times with every pool taken before any was reported.
- **Finishing.** It's only tested that truthful tests also come to an end with several pools out at once, with later submissions, with tallies set by hand or across a restart.
- **Restarts.** It's only tested that a restored planner counts early verdicts in the same way, and picks the same pools. tests/restarts.tests gives the same calls to a planner that's restarted and one that isn't, and compares their answers and their saves. tests/old_saves.tests reads the saves in tests/old_saves, which every later version has to read too. tests/stopping.tests follows the four steps above, and stops at random between them. save.tests tries forgeries, including some that are made to cost time or memory.
- **Quick refusals.** test/refusals.stet times refusals of `submit`, `withdraw` and `report` during a split of 500,000 items.
- **The order of lists.** It's only tested that a report's verdicts and `unreported_pools` are in the right order, and that the latter lists each pool only once.
- **Other languages.** The calls from Python are tested. Restoring and saving were also tried by hand from C, Go and Rust, and withdrawing from Go and Rust. The JavaScript, Wasm, Swift and Kotlin packages build with these calls, but haven't been run.

## How it chooses
- **Rates.** A new class starts at 10% bad. Verdicts move their class's rate, and old ones fade, as "How it learns" says.
- **Pools.** A pool starts with the oldest waiting item. The safest ones join it until it's about as likely to fail as to pass, or is full. A waiting item whose class is at 38.2% or more is tested alone, since pooling can't save tests there. If it's already in a pool that failed, that pool is split as usual.
- **Splits.** A failed pool is cut where its first bad item is as likely to be on either side, and the first half is tested, ahead of any new pool. If that passes, the bad item is in the other half, which is split in turn. If it fails, it's split again, and the other half returns to its old place in the queue.
- **Verdicts.** An item is good once a pool that held it passes. It's bad once a pool that held it has failed and everything else in that pool has been cleared.
- **Confirming.** With this on, a last suspect that hasn't failed alone gets no verdict yet, and counts for nothing in its class. It's proposed as a pool of its own, which takes its turn among the splits, ahead of any new pool. It's bad if that fails and good if it passes, and the verdict names only that pool. An item that has just failed alone is still bad at once.

## How it learns
A class's tally counts its verdicts in the order that their items were submitted, whatever order you report them in. While it has 32 bad verdicts or more, each one that's counted first halves both counts, which is how old verdicts fade. That goes for a tally that was set by hand too. Both counts are also halved when the good count is the largest Int, which only a tally set by hand can reach.

So once every item has its verdict, truthful tests leave exactly the tally that one pool at a time would have. That doesn't cover a tally that's set partway through a batch, or an earlier version's save from such a moment.

With several pools out, a verdict can come early, while an older item of its class is undecided. Early verdicts are mostly good ones, since bad items take longer to find. So for the time being, the tally passes over only some undecided items, and holds back the verdicts after the first one that it can't:
- It passes over those that are older than every early verdict, so a pool that stays out doesn't stop a class from learning.
- Of the rest, it passes over the nth if at least 64 × n verdicts, or 32 bad ones, are for later items.

Each new verdict is then counted at its own place, so a report can raise or lower either count by more than its own verdicts, or leave both alone. Withdrawing an item can release the verdicts that it held back. While there are over 256 early bad verdicts, the tally skips the oldest, which have all but faded.

`set_tally` replaces all of a class's verdicts so far, including those that are held back, and later ones are counted on top. Partway through a batch with many pools out, the items that are left are mostly the suspect ones, so the rate will end too high. The same goes for an earlier version's save from such a moment, and for tallies that you carry over then. `save` has no such problem.

## Measurements
These were all measured by hand.

**Planning.** A million items take about 3 seconds and 350 to 650 MB, with names of up to 40 characters, and about 70 MB more with several pools out.

**Withdrawing.** Withdrawing half of a million items takes about 2 seconds, whether they're waiting or suspects. A refusal takes a few microseconds at most, however large the pools are.

**Saves.** These are for a million items in ten classes, 3% of them bad, with a limit of 64, from Python.

| Names | Items | Size | Saving | Restoring |
|-|-|-|-|-|
| 10 characters | all waiting | 19 MB | 0.3 s | 1 s |
| 10 characters | all decided | 43 MB | 0.4 s | 0.6 s |
| 40 characters | all waiting | 50 MB | 0.4 s | 1.3 s |
| 40 characters | all decided | 135 MB | 0.9 s | 0.6 s |

Restoring those saves takes 4 to 26 times their size in memory. The most that was measured is about 110 times, for names of three characters that each have their own class.

**Confirming.** In runs of 20,000 items, with 3% bad, a limit of 16, and 2% of clean pools failing anyway, confirming took 7% more tests, and the good items that were called bad fell from about 44 to 10.

**A class for each item.** A run of 20,000 items that were 60% bad, each of its own class, took about 41,000 tests, which is twice as many as not pooling.
