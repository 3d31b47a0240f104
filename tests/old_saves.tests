// Reads each save in old_saves/, which an earlier version wrote. Users have saves like these, so
// every later version has to pass. Never write one of those files again.
import codec

import pooling { Planner, Pool, Tally, Test, Verdict }

import ./helpers { good, of_code, planner_of, pool_of, restart }

// The first version that could save wrote this.
const format_1: [u8] = embed "old_saves/format_1.hex"

// The last version that couldn't withdraw wrote this.
const before_withdrawing: [u8] = embed "old_saves/before_withdrawing.hex"

// The first version that could withdraw wrote this.
const with_withdrawals: [u8] = embed "old_saves/with_withdrawals.hex"

// The last version that counted verdicts in the order reported wrote this.
const counted_as_reported: [u8] = embed "old_saves/counted_as_reported.hex"

// The first version that counted them in the order submitted wrote this.
const with_early_verdicts: [u8] = embed "old_saves/with_early_verdicts.hex"

// That version wrote this too, with early verdicts and a split that a withdrawal broke up.
const with_a_skipped_turn: [u8] = embed "old_saves/with_a_skipped_turn.hex"

fn from_hex(lines: [u8]) -> List<u8> {
  codec.from_hex(lines.utf8_lossy().replace("\n", "")) else panic("it's in hex")
}

test "a save in the first format is still read" {
  var planner = Planner.restore(from_hex(format_1))
  expect planner.verdicts_after(0) == [
    Verdict { item: "a", finding: :good, tests: [1] },
    Verdict { item: "b", finding: :bad, tests: [0, 1] },
  ]

  expect planner.undecided_items() == of_code("c d e f g h i")
  expect planner.tallies() == Map<Text, Tally>.of_pairs([("code", Tally { good: 301, bad: 3 })])
  expect planner.reported(5) == Test { items: ["g", "h"], outcome: :failed }

  half = Pool { number: 3, items: ["c"] }
  expect planner.unreported_pools() == [half, Pool { number: 4, items: ["e", "f"] }]
  expect planner.report(half, :passed).last() == Verdict { item: "d", finding: :bad, tests: [2, 3] }

  for item in ["j", "k"] { planner.submit(item, "code") }
  expect planner.next_pool() == Pool { number: 6, items: ["g"] }
  expect planner.next_pool() == Pool { number: 7, items: ["i", "j"] }
}

// Pool 0, of a and b, is out, and c and d wait.
test "an item can be withdrawn from a save that's older than withdrawing" {
  var planner = Planner.restore(from_hex(before_withdrawing))
  planner.withdraw("c")
  restart(edit planner)
  expect planner.next_pool() == pool_of(1, "d")
  expect planner.report(pool_of(0, "a b"), :passed) == good("a b", 0)
}

// Pools 0 to 2 failed, and then b and g were withdrawn, which broke up the first of the three
// splits.
test "a save with withdrawals is still read" {
  var planner = Planner.restore(from_hex(with_withdrawals))
  expect planner.undecided_items().map(each => each.item).join(" ") == "a c d e f h"
  for item in ["b", "g"] { expect planner.submit(item, "code") fails :duplicate_item(_) }
  expect planner.next_pool() == Pool { number: 3, items: ["c"] }
  expect planner.next_pool() == Pool { number: 4, items: ["e"] }
  expect planner.next_pool() == Pool { number: 5, items: ["a", "h"] }
}

// Pool 0, of a and b, is out, pool 1, of c and d, has passed, and e and f wait.
test "a save that counted a verdict ahead of an older item keeps its tally" {
  var planner = Planner.restore(from_hex(counted_as_reported))
  expect planner.tallies() == Map<Text, Tally>.of_pairs([("code", Tally { good: 2 })])
  expect planner.report(Pool { number: 0, items: ["a", "b"] }, :passed) == good("a b", 0)
  expect planner.tallies() == Map<Text, Tally>.of_pairs([("code", Tally { good: 4 })])
  expect planner.next_pool() == Pool { number: 2, items: ["e", "f"] }
}

// Its class was set to 300 good and 2 bad. Pools 0, 2 and 4 are out, which are a and b, e and f,
// and i and j. Items c and d are good and in the tally, while g is good and h is bad, but held
// back.
test "a save with verdicts ahead of older items is still read" {
  var planner = Planner.restore(from_hex(with_early_verdicts))
  var tallies: List<Tally> = [planner.tallies()["code"]]
  for pool in planner.unreported_pools() {
    _ = planner.report(pool, :passed)
    tallies.push(planner.tallies()["code"])
  }

  expect tallies.map(tally => (tally.good, tally.bad)) == [(302, 2), (305, 3), (307, 3), (309, 3)]
}

test "a save with a skipped turn is still read, and is still written with the same bytes" {
  saved = from_hex(with_a_skipped_turn)
  var original = planner_of(2, "a b c d e f g h", confirms: true)
  while original.next_pool() is not none {}
  for pool in original.unreported_pools() {
    _ = original.report(pool, if pool.number % 2 == 0 { :failed } else { :passed })
  }

  original.withdraw("a")
  expect saved.size == 232 and original.save() == saved

  var planner = Planner.restore(saved)
  expect planner.save() == saved
  expect planner.tallies()["code"] == Tally { good: 2, bad: 0 }
  expect planner.next_pool() == pool_of(4, "e") and planner.next_pool() == pool_of(5, "b")
  expect planner.next_pool() is none
}
