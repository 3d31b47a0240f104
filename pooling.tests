import ./test/truthful
import ./tests/helpers { of_code, planner_of, pool_of, restart, run }

// Tests one pool at a time until none is left, and returns them all, as in ["a b", "a"].
fn Planner.test_all(edit self, bad: [Text]) -> List<Text> {
  truthful.test_one_at_a_time(edit self, Set.of(bad)).map(pool => pool.items.join(" "))
}

test "an empty planner has nothing to propose or to say" {
  var planner = Planner.new(4)
  expect planner.next_pool() is none
  expect planner.verdict("a") is none and planner.reported(0) is none
}

test "a failed pool is halved until its bad item is found" {
  var planner = planner_of(4, "a b c d")
  expect planner.test_all(["d"]) == ["a b c d", "a b", "c"]
  expect planner.verdict("a") == Verdict { item: "a", finding: :good, tests: [1] }
  expect planner.verdict("d") == Verdict { item: "d", finding: :bad, tests: [0, 1, 2] }
  expect planner.reported(1) == Test { items: ["a", "b"], outcome: :passed }
}

const the_four = "login search export billing"

test "a last suspect is bad at once, unless confirming was asked for" {
  var planner = Planner.new(8)
  for item in the_four.words() { planner.submit(item, "code") }
  _ = run(edit planner, 0, "login search export billing", :failed)
  _ = run(edit planner, 1, "login search", :passed)
  expect run(edit planner, 2, "export", :passed) == [
    Verdict { item: "export", finding: :good, tests: [2] },
    Verdict { item: "billing", finding: :bad, tests: [0, 1, 2] },
  ]

  expect planner.next_pool() is none
}

test "with confirming, a last suspect is undecided until its own test decides" {
  (outcome, finding, tally) = each(
    (Outcome.failed, Finding.bad, Tally { good: 3, bad: 1 }),
    (Outcome.passed, Finding.good, Tally { good: 4, bad: 0 }),
  )

  var planner = planner_of(8, the_four, confirms: true)
  _ = run(edit planner, 0, "login search export billing", :failed)
  _ = run(edit planner, 1, "login search", :passed)
  expect run(edit planner, 2, "export", :passed)
    == [Verdict { item: "export", finding: :good, tests: [2] }]
  expect planner.undecided_count() == 1 and planner.verdict("billing") is none
  expect planner.tallies()["code"] == Tally { good: 3, bad: 0 }
  expect planner.report(pool_of(3, "billing"), outcome) fails :unknown_pool(3)

  expect run(edit planner, 3, "billing", outcome)
    == [Verdict { item: "billing", finding, tests: [3] }]
  expect planner.tallies()["code"] == tally and planner.next_pool() is none
}

test "with confirming, an item that has just failed alone isn't tested again" {
  var planner = planner_of(8, the_four, confirms: true)
  _ = run(edit planner, 0, "login search export billing", :failed)
  _ = run(edit planner, 1, "login search", :failed)
  expect run(edit planner, 2, "login", :failed)
    == [Verdict { item: "login", finding: :bad, tests: [2] }]
  expect planner.next_pool() == pool_of(3, "search export")
}

test "a confirmation takes its turn among the splits, ahead of any new pool" {
  var planner = planner_of(2, "a b c d e f", confirms: true)
  expect planner.next_pool() == pool_of(0, "a b") and planner.next_pool() == pool_of(1, "c d")
  _ = planner.report(pool_of(0, "a b"), :failed)
  expect planner.next_pool() == pool_of(2, "a")
  _ = planner.report(pool_of(1, "c d"), :failed)
  _ = planner.report(pool_of(2, "a"), :passed)

  for pool in [pool_of(3, "c"), pool_of(4, "b"), pool_of(5, "e f")] {
    expect planner.next_pool() == pool
  }

  expect planner.next_pool() is none
}

test "with confirming, two items that only fail together are both cleared" {
  var planner = planner_of(8, "a b", confirms: true)
  _ = run(edit planner, 0, "a b", :failed)
  verdicts = run(edit planner, 1, "a", :passed) + run(edit planner, 2, "b", :passed)
  expect verdicts.map(verdict => verdict.finding) == [Finding.good, Finding.good]
}

test "items that a split leaves uncertain go back ahead of later ones" {
  var planner = planner_of(4, "a b c d e f")
  expect planner.test_all(["b"]) == ["a b c d", "a b", "a", "c d e", "f"]
}

test "a limit of one tests every item alone" {
  var planner = planner_of(1, "a b")
  expect planner.test_all(["a"]) == ["a", "b"]
}

test "what's learned of a class changes the pools of its waiting items" {
  var safe = planner_of(100, List.filled_by(200, n => "{n}").join(" "))
  expect safe.test_all([]).map(pool => pool.words().count()) == [7, 16, 38, 91, 48]

  names = List.filled_by(20, n => "{n}")
  var risky = planner_of(100, names.join(" "))
  expect risky.test_all(names).last_items(17) == names.last_items(17)
}

test "a split goes by risk, and not by the number of items" {
  var planner = planner_of(8, List.filled_by(200, n => "{n}").join(" "))
  _ = planner.test_all([])

  planner.submit("new", "unknown")
  for item in ["a", "b", "c", "d", "e"] { planner.submit(item, "code") }
  expect planner.test_all(["new"]) == ["new a b c d e", "new", "a b c d e"]
}

test "a tally applies to items that are already waiting" {
  var planner = planner_of(4, "a b c")
  planner.set_tally("code", Tally { good: 10, bad: 10 })
  expect planner.test_all([]) == ["a", "b", "c"]
}

test "a class at 38.2% is tested alone, and one at 38.1% is pooled" {
  (tally, rate, pools) = each(
    (Tally { good: 459, bad: 286 }, 0.382, "a, b, c"),
    (Tally { good: 305, bad: 190 }, 0.381, "a b, c"),
  )

  // Two items at 38.2% would be too risky together anyway, so a safer one comes between them.
  var planner = planner_of(4, "a")
  planner.submit("b", "docs")
  planner.submit("c", "code")
  planner.set_tally("code", tally)
  expect planner.rate("code") == rate

  // No pool is reported, so the rate stays where it is.
  while planner.next_pool() is not none {}
  expect planner.unreported_pools().map(pool => pool.items.join(" ")).join(", ") == pools
}

test "a failed pool is still halved if its class has become risky since" {
  var planner = planner_of(6, "a b c")
  for item in ["d", "e", "f"] { planner.submit(item, "docs") }
  planner.set_tally("code", Tally { good: 100 })
  _ = planner.next_pool()
  _ = planner.report(pool_of(0, "a b c d e f"), :failed)

  planner.set_tally("docs", Tally { good: 10, bad: 10 })
  expect planner.next_pool() == Pool { number: 1, items: ["a", "b", "c", "d"] }
}

test "a tally replaces the counts of its own class, whether they were learned or set" {
  var planner = planner_of(4, "a b c")
  planner.submit("d", "docs")
  _ = planner.test_all(["c"])

  for tally in [Tally { good: 12, bad: 3 }, Tally {}] {
    planner.set_tally("code", tally)
    expect planner.tallies()
      == Map<Text, Tally>.of_pairs([("code", tally), ("docs", Tally { good: 1 })])
  }

  expect planner.rate("code") == 0.1
}

test "a later planner starts from an earlier one's tallies" {
  var earlier = planner_of(4, "a b c"), later = Planner.new(4)
  _ = earlier.test_all(["c"])
  expect earlier.tallies() == Map<Text, Tally>.of_pairs([("code", Tally { good: 2, bad: 1 })])

  for class, tally in earlier.tallies() { later.set_tally(class, tally) }
  expect later.rate("code") == earlier.rate("code")
}

test "the largest and smallest tallies still lead to the right verdicts" {
  var planner = planner_of(4, "a b c d")
  planner.set_tally("code", Tally { good: each(0, Int.max_value()), bad: each(0, Int.max_value()) })
  _ = planner.test_all(["c"])
  for item in ["a", "b", "c", "d"] {
    expect planner.verdict(item)?.finding == if item == "c" { Finding.bad } else { Finding.good }
  }
}

test "a late pass from before a restart doesn't clear an item that it never tested" {
  var earlier = planner_of(8, "login search")
  late = earlier.next_pool() else panic("two items wait")

  var planner = planner_of(8, "login search billing")
  _ = planner.next_pool()
  expect planner.report(late, :passed) fails :wrong_items(0)
  expect planner.verdict("billing") is none
}

test "a report for other items changes nothing, and one in another order counts as proposed" {
  var planner = planner_of(8, "login search billing")
  proposed = pool_of(0, "login search billing")
  expect planner.next_pool() == proposed

  expect planner.report(pool_of(0, "login search"), each(Outcome.all)) fails :wrong_items(0)
  expect planner.undecided_count() == 3 and planner.unreported_pools() == [proposed]
  expect planner.tallies().is_empty()

  expect planner.report(pool_of(0, "billing login search"), :passed)
    == proposed.items.map(item => Verdict { item, finding: :good, tests: [0] })
  expect planner.reported(0) == Test { items: proposed.items, outcome: :passed }
}

test "a report has to give a proposed number, and each of that pool's items once" {
  var planner = planner_of(8, "login search")
  _ = planner.next_pool()

  outcome = each(Outcome.all)
  for items in ["", "login login", "login search search", "login export", "login search export"] {
    expect planner.report(pool_of(0, items), outcome) fails :wrong_items(0)
  }

  expect planner.report(pool_of(1, "login search"), outcome) fails :unknown_pool(1)
  expect planner.report(pool_of(-1, "login search"), outcome) fails :unknown_pool(-1)
}

test "only a retry with the same items is told that it was already reported" {
  var planner = planner_of(8, "login search")
  _ = planner.next_pool()
  _ = planner.report(pool_of(0, "login search"), :passed)

  outcome = each(Outcome.all)
  expect planner.report(pool_of(0, "search login"), outcome) fails :already_reported(0)
  expect planner.report(pool_of(0, "login"), outcome) fails :wrong_items(0)
}

test "a half's items don't include the other half, and a failure is split in the proposed order" {
  var planner = planner_of(8, "a b c d")
  _ = planner.next_pool()
  _ = planner.report(pool_of(0, "d c b a"), :failed)
  expect planner.next_pool() == pool_of(1, "a b")
  expect planner.report(pool_of(1, "a b c d"), each(Outcome.all)) fails :wrong_items(1)
}

test "a refused call changes nothing" {
  var planner = planner_of(2, "a b c"), untouched = planner_of(2, "a b c")
  expect planner.report(pool_of(0, "a b"), :passed) fails :unknown_pool(0)
  expect planner.submit("a", "other") fails :duplicate_item("a")
  expect planner.test_all(["b"]) == untouched.test_all(["b"])

  expect planner.submit("b", "code") fails :duplicate_item("b")
  expect planner.report(pool_of(0, "a b"), :passed) fails :already_reported(0)
  expect planner.rate("code") == untouched.rate("code") and planner.next_pool() is none
}

test "the verdicts after a count are in the order that reports returned them" {
  var planner = planner_of(2, "a b c d")
  expect planner.next_pool() == pool_of(0, "a b") and planner.next_pool() == pool_of(1, "c d")
  _ = planner.report(pool_of(1, "c d"), :passed)
  _ = planner.report(pool_of(0, "a b"), :failed)
  _ = run(edit planner, 2, "a", :passed)
  if each(false, true) { restart(edit planner) }

  last = Verdict { item: "b", finding: :bad, tests: [0, 2] }
  expect planner.verdicts_after(0) == [
    Verdict { item: "c", finding: :good, tests: [1] },
    Verdict { item: "d", finding: :good, tests: [1] },
    Verdict { item: "a", finding: :good, tests: [2] },
    last,
  ]

  expect planner.verdicts_after(3) == [last]
  for count in [4, 5, Int.max_value()] { expect planner.verdicts_after(count).is_empty() }
  expect planner.undecided_items().is_empty()
}

test "the undecided items are in the order submitted, whether waiting, in a pool or suspect" {
  var planner = planner_of(4, "f e d c b")
  planner.submit("a", "docs")
  _ = run(edit planner, 0, "f e d c", :failed)
  _ = run(edit planner, 1, "f e", :passed)
  expect planner.next_pool() == pool_of(2, "d")
  expect planner.undecided_items() == [
    Submission { item: "d", class: "code" },
    Submission { item: "c", class: "code" },
    Submission { item: "b", class: "code" },
    Submission { item: "a", class: "docs" },
  ]
}

test "a refusal says what was wrong" {
  expect "{Refusal.duplicate_item("a")}" == "item a has already been submitted"
  expect "{Refusal.unknown_pool(7)}" == "pool 7 hasn't been proposed"
  expect "{Refusal.already_reported(7)}" == "pool 7 has already been reported"
  expect "{Refusal.wrong_items(7)}" == "pool 7 wasn't proposed with those items"
  expect "{Refusal.unreadable_save(7)}" == "this version can't read a save from those 7 bytes"
  expect "{Refusal.unknown_item("a")}" == "item a hasn't been submitted"
  expect "{Refusal.already_decided("a")}" == "item a already has its verdict"
  expect "{Refusal.item_in_pool(7)}" == "the item is in pool 7, which hasn't been reported"
}

// Pool 0 failed, pool 1 passed, and pool 2 is out.
fn planner_in_a_split() -> Planner {
  var planner = planner_of(8, the_four)
  _ = run(edit planner, 0, "login search export billing", :failed)
  _ = run(edit planner, 1, "login search", :passed)
  expect planner.next_pool() == pool_of(2, "export")
  planner
}

test "a restored planner finishes a split, and leaves the original as it was" {
  original = planner_in_a_split()
  var planner = Planner.restore(original.save())
  expect planner.unreported_pools() == [pool_of(2, "export")] and planner.next_pool() is none
  expect planner.undecided_items() == of_code("export billing")
  expect planner.tallies() == Map<Text, Tally>.of_pairs([("code", Tally { good: 2, bad: 0 })])
  expect planner.verdict("login") == Verdict { item: "login", finding: :good, tests: [1] }
  expect planner.reported(0)
    == Test { items: ["login", "search", "export", "billing"], outcome: :failed }
  expect planner.submit("login", "code") fails :duplicate_item("login")
  expect planner.report(pool_of(1, "login search"), :passed) fails :already_reported(1)
  expect planner.report(pool_of(2, "export"), :passed) == [
    Verdict { item: "export", finding: :good, tests: [2] },
    Verdict { item: "billing", finding: :bad, tests: [0, 1, 2] },
  ]

  expect original.unreported_pools() == [pool_of(2, "export")] and original.undecided_count() == 2
}

test "splits and confirmations keep their turns through a restart" {
  var planner = planner_of(2, "a b c d e f", confirms: true)
  expect planner.next_pool() == pool_of(0, "a b") and planner.next_pool() == pool_of(1, "c d")
  _ = planner.report(pool_of(0, "a b"), :failed)
  expect planner.next_pool() == pool_of(2, "a")
  _ = planner.report(pool_of(1, "c d"), :failed)
  _ = planner.report(pool_of(2, "a"), :passed)
  restart(edit planner)

  for pool in [pool_of(3, "c"), pool_of(4, "b"), pool_of(5, "e f")] {
    expect planner.next_pool() == pool
  }

  expect planner.report(pool_of(3, "c"), :passed)
    == [Verdict { item: "c", finding: :good, tests: [3] }]
  expect planner.verdict("d") is none
}

test "items keep their classes and their places in the queue through a restart" {
  var planner = planner_of(4, "a b c d e f")
  _ = run(edit planner, 0, "a b c d", :failed)
  _ = run(edit planner, 1, "a b", :failed)
  planner.submit("g", "docs")
  restart(edit planner)

  g = Submission { item: "g", class: "docs" }
  expect planner.undecided_items() == of_code("a b c d e f") + [g]
  expect run(edit planner, 2, "a", :passed) == [
    Verdict { item: "a", finding: :good, tests: [2] },
    Verdict { item: "b", finding: :bad, tests: [1, 2] },
  ]

  restart(edit planner)
  expect planner.next_pool() == pool_of(3, "c g d")
  expect planner.undecided_items() == of_code("c d e f") + [g]
}

test "a restored planner doesn't know a pool that was proposed after the save" {
  var original = planner_of(8, "login search")
  saved = original.save()
  late = pool_of(0, "login search")
  expect original.next_pool() == late

  var planner = Planner.restore(saved)
  expect planner.report(late, :passed) fails :unknown_pool(0)
  planner.submit("billing", "code")
  expect planner.next_pool() == pool_of(0, "login search billing")
  expect planner.report(late, :passed) fails :wrong_items(0)
  expect planner.undecided_count() == 3
}

test "a save that's cut short, added to or changed in any byte is refused" {
  saved = planner_in_a_split().save()
  expect Planner.restore(saved + [0]) fails :unreadable_save(_)
  expect Planner.restore(saved + saved) fails :unreadable_save(_)
  expect Planner.restore("hello") fails :unreadable_save(5)
  for at in 0..saved.size {
    expect Planner.restore(saved[..at]) fails :unreadable_save(_)
    var changed = copy saved
    for step in 1..=255 {
      changed[at] = saved[at] +% u8(step)
      expect Planner.restore(changed) fails :unreadable_save(_)
    }
  }

  expect Planner.restore(saved).save() == saved
}

test "odd names and the largest numbers come through a restart unchanged" {
  names: List<Text> = ["", "a\nb", "a\0b", "\"", "\u{e9}", "e\u{301}"]
  tally = Tally { good: Int.max_value(), bad: 0 }
  var planner = Planner.new(Int.max_value())
  for name in names { planner.submit(name, class: name) }
  planner.set_tally("unused", tally)
  restart(edit planner)

  expect planner.undecided_items() == names.map(name => Submission { item: name, class: name })
  expect planner.tallies() == Map<Text, Tally>.of_pairs([("unused", tally)])
  expect planner.next_pool() == Pool { number: 0, items: names }
}

test "an empty planner keeps its limit through a restart" {
  var planner = Planner.new(1)
  restart(edit planner)
  expect planner.verdicts_after(0).is_empty() and planner.undecided_items().is_empty()
  expect planner.tallies().is_empty() and planner.next_pool() is none

  for item in ["a", "b"] { planner.submit(item, "code") }
  expect planner.next_pool() == pool_of(0, "a") and planner.next_pool() == pool_of(1, "b")
}
