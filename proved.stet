// Laws about the package as a whole, in terms of what its users can see. This file is only here for
// its proofs, and users can't import it.
import ./envelope
import ./pooling { Planner, PoolLimit }

// Whether a pool has been reported, and failed exactly if it held one of these bad items.
spec fn was_reported_truly(planner: Planner, number: Int, bad: Set<Text>) -> Bool {
  planner.reported(number) is some(found)
    and (found.outcome == :failed) == any item in found.items { bad.has(item) }
}

spec fn is_truthful(planner: Planner, bad: Set<Text>) -> Bool {
  every number: Int {
    planner.reported(number) is none or was_reported_truly(planner, number, bad)
  }
}

spec fn was_proposed(planner: Planner, number: Int) -> Bool {
  planner.reported(number) is not none or planner.unreported(number) is not none
}

// These nine laws hold for any planner, whatever calls were made on it and in whatever order.

// A verdict only rests on the tests that it names, even if all the others lied.
pub proof fn the_named_tests_are_enough(planner: Planner, bad: Set<Text>, item: Text) {
  claim if planner.verdict(item) is some(verdict) {
    every number in verdict.tests { planner.reported(number) is not none }
  }

  claim if planner.verdict(item) is some(verdict)
      and (every number in verdict.tests { was_reported_truly(planner, number, bad) }) {
    (verdict.finding == :bad) == bad.has(item)
  }
}

pub proof fn truthful_tests_give_true_verdicts(planner: Planner, bad: Set<Text>, item: Text) {
  require is_truthful(planner, bad)
  claim if planner.verdict(item) is some(verdict) {
    verdict.item == item and (verdict.finding == :bad) == bad.has(item)
  }

  the_named_tests_are_enough(planner, bad, item)
}

pub proof fn only_a_passing_pool_clears_an_item(planner: Planner, item: Text) {
  claim if planner.verdict(item) is some(verdict) and verdict.finding == :good {
    verdict.tests.size == 1
      and planner.reported(verdict.tests[0]) is some(found)
      and found.outcome == :passed
      and found.items.has(item)
  }
}

pub proof fn an_item_tested_alone_has_that_verdict(planner: Planner, number: Int) {
  claim if planner.reported(number) is some(found) and found.items is [item] {
    planner.verdict(item) is some(verdict)
      and (verdict.finding == :bad) == (found.outcome == :failed)
      and verdict.tests == [number]
  }
}

// This doesn't depend on the tests being truthful.
pub proof fn with_confirming_a_bad_item_has_failed_alone(planner: Planner, item: Text) {
  claim if planner.confirms()
      and planner.verdict(item) is some(verdict)
      and verdict.finding == :bad {
    verdict.tests.size == 1
      and planner.reported(verdict.tests[0]) is some(found)
      and found.outcome == :failed
      and found.items == [item]
  }
}

pub proof fn no_item_is_in_two_pools_at_once(planner: Planner, one: Int, other: Int) {
  claim if planner.unreported(one) is some(first) and planner.unreported(other) is some(second) {
    one == other or every item in first.items { not second.items.has(item) }
  }
}

// A withdrawal is never undone, and a pool is out once it's proposed, so this covers all that
// follow.
pub proof fn a_withdrawn_item_has_no_pool_and_no_verdict(
  planner: Planner,
  item: Text,
  number: Int,
) {
  claim if planner.is_withdrawn(item) {
    planner.verdict(item) is none
      and if planner.unreported(number) is some(pool) { not pool.items.has(item) }
  }
}

pub proof fn pools_are_numbered_with_no_gaps(planner: Planner, number: Int) {
  claim if was_proposed(planner, number) {
    number == 0 or (number > 0 and was_proposed(planner, number - 1))
  }
}

// Each submitted item that isn't withdrawn is named once, either by a verdict or as undecided, and
// nothing else is.
pub proof fn the_two_lists_name_each_item_once(planner: Planner, item: Text) {
  spec verdicts = planner.verdicts_after(0)
  spec undecided = planner.undecided_items()
  spec is_judged = any verdict in verdicts { verdict.item == item }
  spec is_undecided = any found in undecided { found.item == item }
  claim (planner.has(item) and not planner.is_withdrawn(item)) == (is_judged or is_undecided)
  claim not (is_judged and is_undecided)
  claim every i in 0..verdicts.size {
    every j in 0..i { verdicts[i].item != verdicts[j].item }
  }

  claim every i in 0..undecided.size {
    every j in 0..i { undecided[i].item != undecided[j].item }
  }
}

// Any planner's save can be restored, and nothing that the planner knew is lost or changed.
pub fn restart(planner: Planner) -> Planner {
  claim succeeds and result.knows_the_same_as(planner)

  Planner.restore(planner.save())
}

pub fn a_damaged_save_is_refused(planner: Planner, damaged: [u8]) -> Planner {
  claim if envelope.is_damaged(damaged, planner.save()) { fails :unreadable_save(_) }

  proof envelope.damage_shows(damaged, planner.save())
  Planner.restore(damaged)
}

// The names that someone tries to withdraw before they take a pool, and then while it's out.
pub data Withdrawals { before: List<Text>, during: List<Text> }

// Someone who submits items, and truthfully tests each pool in turn, ends with the right verdict
// for every one that they don't withdraw along the way, with confirming on or off.
pub fn test_everything(
  items: [Text],
  classes: [Text],
  bad: Set<Text>,
  limit: PoolLimit,
  confirms: Bool,
  withdrawals: [Withdrawals],
) -> Planner {
  require classes.size == items.size
  claim never panics
  claim terminates
  claim succeeds and every item in items {
    (result.is_withdrawn(item) and is_named_in(withdrawals, item))
      or (result.verdict(item) is some(verdict) and (verdict.finding == :bad) == bad.has(item))
  }

  var planner = Planner.new(limit, confirm_last_suspect: confirms)
  for at, item in items {
    invariant every number: Int {
      planner.reported(number) is none and planner.unreported(number) is none
    }

    invariant every name: Text { planner.has(name) == items[..at].has(name) }
    invariant every name: Text { not planner.is_withdrawn(name) }
    invariant planner.unsplit_count() == 0

    planner.submit(item, classes[at]) catch _ { continue }
  }

  for turn in withdrawals {
    invariant is_truthful(planner, bad)
    invariant every number: Int { planner.unreported(number) is none }
    invariant every item: Text { planner.has(item) == items.has(item) }
    invariant every item: Text {
      not planner.is_withdrawn(item) or is_named_in(withdrawals, item)
    }

    invariant planner.unsplit_count() <= 1

    withdraw_any(edit planner, turn.before)
    pool = planner.next_pool() else continue
    withdraw_any(edit planner, turn.during)
    _ = planner.report(pool, if pool.items.any(item => bad.has(item)) { :failed } else { :passed })
  }

  loop {
    invariant is_truthful(planner, bad)
    invariant every number: Int { planner.unreported(number) is none }
    invariant every item: Text { planner.has(item) == items.has(item) }
    invariant every item: Text {
      not planner.is_withdrawn(item) or is_named_in(withdrawals, item)
    }

    invariant planner.unsplit_count() <= 1

    // Each test settles an item, or else makes the next pool smaller.
    decreases (undecided(planner, items), planner.largest_next_pool())

    spec before = planner

    pool = planner.next_pool() else break
    has_bad_item = pool.items.any(item => bad.has(item))
    spec proposing = planner
    verdicts = planner.report(pool, if has_bad_item { :failed } else { :passed })
    prove every item: Text { planner.has(item) == proposing.has(item) }
    proof verdicts_count_down(before, planner, items)
    prove if verdicts.size > 0 {
      items.has(verdicts[0].item)
        and before.verdict(verdicts[0].item) is none
        and planner.verdict(verdicts[0].item) is not none
    }

    prove if verdicts.size > 0 { undecided(planner, items) < undecided(before, items) }
    prove if verdicts.size == 0 {
      0 <= planner.largest_next_pool() < before.largest_next_pool()
    }
  }

  prove every item in items {
    planner.is_withdrawn(item)
      or (planner.verdict(item) is some(verdict) and (verdict.finding == :bad) == bad.has(item))
  } by {
    truthful_tests_give_true_verdicts(planner, bad, item)
  }

  planner
}

// Withdraws each of these items that can be.
fn withdraw_any(edit planner: Planner, items: [Text]) {
  claim never panics
  claim terminates
  claim only_withdraws(old planner, planner, items)

  for item in items {
    invariant only_withdraws(old planner, planner, items)

    planner.withdraw(item) catch _ { continue }
  }
}

spec fn only_withdraws(before: Planner, after: Planner, items: [Text]) -> Bool {
  after.unsplit_count() <= before.unsplit_count()
    and (every number: Int { after.reported(number) == before.reported(number) })
    and (every number: Int { after.unreported(number) == before.unreported(number) })
    and (every item: Text { after.has(item) == before.has(item) })
    and every item: Text {
      after.is_withdrawn(item) == before.is_withdrawn(item) or items.has(item)
    }
}

spec fn is_named_in(withdrawals: [Withdrawals], item: Text) -> Bool {
  any turn in withdrawals { turn.before.has(item) or turn.during.has(item) }
}

spec fn undecided(planner: Planner, items: [Text]) -> Int {
  items.count(item => planner.verdict(item) is none)
}

proof fn verdicts_count_down(before: Planner, after: Planner, items: [Text]) {
  require every item in items {
    before.verdict(item) is none or after.verdict(item) is not none
  }

  claim undecided(after, items) <= undecided(before, items)
  claim if (any item in items {
    before.verdict(item) is none and after.verdict(item) is not none
  }) {
    undecided(after, items) < undecided(before, items)
  }

  if items.size > 0 { verdicts_count_down(before, after, items[..items.size - 1]) }
}
