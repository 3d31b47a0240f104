fn ledger_of(items: [Text]) -> Ledger {
  var ledger = Ledger.new(4, confirms: false)
  for item in items { ledger.admit(item) }
  ledger
}

// Pool 0 held a, b, c and d, and failed. Pool 1 is a and b, and hasn't been reported.
fn ledger_in_a_split() -> Ledger {
  var ledger = ledger_of(["a", "b", "c", "d"])
  _ = ledger.propose_waiting(["a", "b", "c", "d"])
  _ = ledger.report(pool(0, ["a", "b", "c", "d"]), :failed)
  _ = ledger.propose_suspects(2)
  ledger
}

fn pool(number: Int, items: [Text]) -> Pool { Pool { number, items } }
fn good(item: Str, tests: [Int]) -> Verdict { Verdict { item, finding: :good, tests } }
fn bad(item: Str, tests: [Int]) -> Verdict { Verdict { item, finding: :bad, tests } }

test "a passing pool clears its items and no others" {
  var ledger = ledger_of(["a", "b", "c"])
  expect ledger.propose_waiting(["a", "c"]) == Pool { number: 0, items: ["a", "c"] }
  expect ledger.report(pool(0, ["a", "c"]), :passed).verdicts == [good("a", [0]), good("c", [0])]
  expect ledger.verdict("c") == good("c", [0]) and ledger.verdict("b") is none
  expect ledger.tests[0] == Test { items: ["a", "c"], outcome: :passed }
}

test "an item that fails alone is bad" {
  var ledger = ledger_of(["a"])
  _ = ledger.propose_waiting(["a"])
  expect ledger.report(pool(0, ["a"]), :failed).verdicts == [bad("a", [0])]
  expect ledger.next_suspects() is none
}

test "when a half fails, the other half waits again with no verdict" {
  var ledger = ledger_in_a_split()
  expect ledger.report(pool(1, ["a", "b"]), :failed)
    == Progress { verdicts: [], returned: ["c", "d"] }
  expect ledger.statuses["c"] == :waiting and ledger.statuses["d"] == :waiting
  expect ledger.waiting == 2
  expect ledger.next_suspects() is some(suspects) and suspects == ["a", "b"]
}

test "the last suspect is bad, by the failure and each pass since" {
  var ledger = ledger_in_a_split()
  expect ledger.report(pool(1, ["a", "b"]), :passed).verdicts == [good("a", [1]), good("b", [1])]
  expect ledger.propose_suspects(1) == Pool { number: 2, items: ["c"] }
  expect ledger.report(pool(2, ["c"]), :passed).verdicts == [good("c", [2]), bad("d", [0, 1, 2])]
}

test "a bad verdict leaves out the failures before the last one" {
  var ledger = ledger_in_a_split()
  _ = ledger.report(pool(1, ["a", "b"]), :failed)
  _ = ledger.propose_suspects(1)
  expect ledger.report(pool(2, ["a"]), :passed).verdicts == [good("a", [2]), bad("b", [1, 2])]
}

test "a withdrawn item has no status, and its name stays taken" {
  var ledger = ledger_of(["a", "b"])
  expect ledger.withdraw("a") == :was_waiting
  expect ledger.withdraw("a") == :repeated
  expect ledger.statuses.keys() == ["b"] and ledger.waiting == 1
  expect ledger.admit("a") fails :duplicate_item("a")
}

test "withdrawing from the other half leaves the pool as it is, and its pass condemns nobody" {
  var ledger = ledger_in_a_split()
  expect ledger.withdraw("d") == :was_suspect(["c"])
  expect ledger.statuses["c"] == :waiting and ledger.waiting == 1
  expect ledger.unreported_pools() == [pool(1, ["a", "b"])]
  expect ledger.report(pool(1, ["a", "b"]), :passed).verdicts == [good("a", [1]), good("b", [1])]
  expect ledger.next_suspects() is none
}

// Pools 0 to 3 held two items each, and all failed.
fn ledger_with_four_splits() -> Ledger {
  names: List<Text> = ["a", "b", "c", "d", "e", "f", "g", "h"]
  var ledger = ledger_of(names)
  for items in names.chunks(2) { _ = ledger.propose_waiting(items) }
  for proposed in ledger.unreported_pools() { _ = ledger.report(proposed, :failed) }
  ledger
}

test "the splits that are left keep their order, and their pools have no gaps in their numbers" {
  var ledger = ledger_with_four_splits(), left = List<Text>()
  for (first, second) in [("a", "b"), ("c", "d"), ("e", "f"), ("g", "h")] {
    if each(false, true) { _ = ledger.withdraw(second) } else { left.push(first) }
  }

  undecided = ledger.statuses.keys()
  expect Ledger.restore(ledger.record(), undecided) == ledger

  for at, item in left { expect ledger.propose_suspects(1) == pool(4 + at, [item]) }
  expect ledger.next_suspects() is none
  for at, item in left {
    expect ledger.withdraw(item) fails :item_in_pool(number) and number == 4 + at
  }

  ledger.admit("i")
  expect ledger.propose_waiting(["i"]) == pool(4 + left.size, ["i"])
}

test "a refused call changes nothing" {
  var ledger = ledger_in_a_split()
  _ = ledger.report(pool(1, ["a", "b"]), :failed)
  before = ledger

  expect ledger.admit("a") fails :duplicate_item("a")
  expect ledger.report(pool(1, ["a", "b"]), each(Outcome.all)) fails :already_reported(1)
  expect ledger.report(pool(-1, ["a", "b"]), :passed) fails :unknown_pool(-1)
  expect ledger.report(pool(1, ["a"]), each(Outcome.all)) fails :wrong_items(1)

  // The suspects a and b have this number, but their pool hasn't been proposed.
  expect ledger.report(pool(2, ["a"]), :passed) fails :unknown_pool(2)
  expect ledger.withdraw("z") fails :unknown_item("z")
  expect ledger == before
}
