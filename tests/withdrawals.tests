// What a user sees when they withdraw an item.
import pooling { Planner, Tally, Test, Verdict }

import ./helpers { good, of_code, planner_of, pool_of, restart, run }

test "a withdrawn item is in no pool and neither list, and counts for nothing" {
  var planner = planner_of(8, "login search export billing")
  planner.withdraw("search")
  expect planner.undecided_items() == of_code("login export billing")
  expect planner.undecided_count() == 3
  expect run(edit planner, 0, "login export billing", :passed) == good("login export billing", 0)
  expect planner.verdict("search") is none
  expect planner.verdicts_after(0) == good("login export billing", 0)
  expect planner.tallies() == Map<Text, Tally>.of_pairs([("code", Tally { good: 3, bad: 0 })])
}

test "when the oldest item is withdrawn, the next oldest leads, whatever its class" {
  var planner = planner_of(2, "a")
  planner.submit("b", "docs")
  for item in ["c", "d"] { planner.submit(item, "code") }
  planner.withdraw("a")
  expect planner.next_pool() == pool_of(0, "b c") and planner.next_pool() == pool_of(1, "d")
  expect planner.next_pool() is none
}

test "a withdrawal that's refused or repeated changes nothing, and the name stays taken" {
  var planner = planner_of(2, "a b c d e")
  _ = run(edit planner, 0, "a b", :passed)
  expect planner.next_pool() == pool_of(1, "c d")

  before = planner.save()
  expect planner.withdraw("z") fails :unknown_item("z")
  expect planner.withdraw("a") fails :already_decided("a")
  expect planner.withdraw("c") fails :item_in_pool(1)
  expect planner.save() == before

  planner.withdraw("e")
  after = planner.save()
  planner.withdraw("e")
  expect planner.save() == after
  expect planner.submit("e", "code") fails :duplicate_item("e")
  expect planner.next_pool() is none
  expect planner.report(pool_of(1, "c d"), :passed) == good("c d", 1)
}

test "an item that came back from a split can be withdrawn, and stays in its pool's record" {
  var planner = planner_of(4, "a b c d e f")
  _ = run(edit planner, 0, "a b c d", :failed)
  _ = run(edit planner, 1, "a b", :failed)
  planner.withdraw("c")
  expect run(edit planner, 2, "a", :passed)
    == good("a", 2) + [Verdict { item: "b", finding: :bad, tests: [1, 2] }]
  expect planner.next_pool() == pool_of(3, "d e f")
  expect planner.reported(0) == Test { items: ["a", "b", "c", "d"], outcome: :failed }
}

test "withdrawing an item that was to be confirmed leaves no gap in the numbers" {
  var planner = planner_of(8, "a b", confirms: true)
  _ = run(edit planner, 0, "a b", :failed)
  _ = run(edit planner, 1, "a", :passed)
  planner.withdraw("b")
  if each(false, true) { restart(edit planner) }
  expect planner.next_pool() is none and planner.undecided_items().is_empty()
  expect planner.tallies() == Map<Text, Tally>.of_pairs([("code", Tally { good: 1, bad: 0 })])

  planner.submit("c", "code")
  expect planner.next_pool() == pool_of(2, "c")
}

test "an item can't be withdrawn while it's being confirmed" {
  var planner = planner_of(2, "a b", confirms: true)
  _ = run(edit planner, 0, "a b", :failed)
  _ = run(edit planner, 1, "a", :passed)
  expect planner.next_pool() == pool_of(2, "b")
  expect planner.withdraw("b") fails :item_in_pool(2)
  expect planner.report(pool_of(2, "b"), :failed)
    == [Verdict { item: "b", finding: :bad, tests: [2] }]
  expect planner.tallies()["code"] == Tally { good: 1, bad: 1 }
}

test "a good suspect isn't called bad in place of one that was withdrawn" {
  var planner = planner_of(2, "a b c", confirms: each(false, true))
  _ = run(edit planner, 0, "a b", :failed)
  planner.withdraw("b")
  expect planner.verdict("a") is none
  expect run(edit planner, 1, "a c", :passed) == good("a c", 1)
}

test "the untested half of a split can be withdrawn from, while the first half can't" {
  var planner = planner_of(4, "a b c d e")
  _ = run(edit planner, 0, "a b c d", :failed)
  expect planner.next_pool() == pool_of(1, "a b")
  expect planner.withdraw("b") fails :item_in_pool(1)
  planner.withdraw("d")
  if each(false, true) { restart(edit planner) }

  expect planner.unreported_pools() == [pool_of(1, "a b")]
  expect planner.report(pool_of(1, "a b"), :passed) == good("a b", 1)
  expect planner.next_pool() == pool_of(2, "c e")
}

test "a withdrawal carries over a restart, and an earlier save doesn't know of it" {
  var planner = planner_of(8, "a b c")
  first = planner.save()
  planner.withdraw("b")
  restart(edit planner)
  expect planner.undecided_items() == of_code("a c")
  expect planner.submit("b", "code") fails :duplicate_item("b")
  planner.withdraw("b")
  expect planner.next_pool() == pool_of(0, "a c")

  planner = Planner.restore(first)
  expect planner.next_pool() == pool_of(0, "a b c")
}

test "a planner whose only item was withdrawn has nothing to propose or to say" {
  var planner = planner_of(8, "a")
  planner.withdraw("a")
  for _ in 0..2 {
    expect planner.verdicts_after(0).is_empty() and planner.undecided_items().is_empty()
    expect planner.tallies().is_empty() and planner.next_pool() is none
    restart(edit planner)
  }
}

test "verdicts that were held back for an item are counted when it's withdrawn" {
  var planner = planner_of(2, "a b c d e f g h")
  while planner.next_pool() is not none {}
  for pool in [pool_of(1, "c d"), pool_of(3, "g h")] { _ = planner.report(pool, :passed) }
  for pool in [pool_of(0, "a b"), pool_of(2, "e f")] { _ = planner.report(pool, :failed) }
  expect planner.tallies()["code"] == Tally { good: 2 }
  if each(false, true) { restart(edit planner) }

  for item in "a b e f".words() { planner.withdraw(item) }
  expect planner.tallies()["code"] == Tally { good: 4 }
}
