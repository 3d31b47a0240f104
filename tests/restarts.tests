// Checks that a restart makes no difference to anything that a planner answers.
import codec
import random

import pooling { Outcome, Planner, Pool, Refusal, Submission, Tally, Test, Verdict }

// Two planners that get the same calls. Only the second is ever saved and restored.
type Twins { steady: Planner, restarted: Planner, submitted: Int = 0 }

fn Twins.new(limit: Int, confirms: Bool) -> Twins {
  Twins { steady: Planner.new(limit, confirms), restarted: Planner.new(limit, confirms) }
}

type Class = red | green | blue

type Step =
  | submit(Class)
  | set_tally(Class, u8, u8)
  | start
  | finish(u8, Outcome)
  | withdraw(u8)
  | restart

fn Twins.apply(edit self, step: Step) {
  match step {
    :submit(class) => {
      @steady.submit("{@submitted}", class.name)
      @restarted.submit("{@submitted}", class.name)
      @submitted += 1
    }
    :set_tally(class, good, bad) => {
      @steady.set_tally(class.name, Tally { good, bad: bad % 40 })
      @restarted.set_tally(class.name, Tally { good, bad: bad % 40 })
    }
    :start => expect @restarted.next_pool() == @steady.next_pool()
    :finish(pick, outcome) => {
      running = @steady.unreported_pools()
      if running.is_empty() { return }
      pool = running[pick % running.size]
      expect @restarted.report(pool, outcome) == @steady.report(pool, outcome)
    }
    :withdraw(pick) => {
      undecided = @steady.undecided_items()
      if undecided.is_empty() { return }
      item = undecided[pick % undecided.size].item
      expect withdraw(edit @restarted, item) == withdraw(edit @steady, item)
    }
    :restart => {
      saved = @restarted.save()
      @restarted = Planner.restore(saved)
      expect @restarted.save() == saved
      @compare()
    }
  }
}

fn withdraw(edit planner: Planner, item: Str) -> Refusal? {
  planner.withdraw(item) catch refusal { return refusal }
  none
}

fn Twins.compare(self) {
  expect @restarted.save() == @steady.save()
  expect @restarted.unreported_pools() == @steady.unreported_pools()
  expect @restarted.verdicts_after(0) == @steady.verdicts_after(0)
  expect @restarted.undecided_items() == @steady.undecided_items()
  expect @restarted.undecided_count() == @steady.undecided_count()
  expect @restarted.tallies().entry_list() == @steady.tallies().entry_list()
  for class in Class.all {
    expect @restarted.rate(class.name) == @steady.rate(class.name)
  }

  for at in 0..=@submitted {
    expect @restarted.verdict("{at}") == @steady.verdict("{at}")
    expect @restarted.reported(at) == @steady.reported(at)
  }
}

// Every third pool fails, so that the last items still go through splits.
fn Twins.finish_everything(edit self) {
  var turn = 0
  while @steady.undecided_count() > 0 {
    @apply(:start)
    @apply(:finish(0, if turn % 3 == 0 { :failed } else { :passed }))
    turn += 1
  }

  @compare()
}

type SmallLimit = Int where 1 <= it <= 9

test "a restored planner answers any calls as the saved one would have" (
  limit: SmallLimit,
  start: List<Class>,
  steps: List<Step>,
) {
  var twins = Twins.new(limit, confirms: each(false, true))
  for step in start.map(class => Step.submit(class)) + steps + [Step.restart] { twins.apply(step) }
  twins.finish_everything()
}

test "so it does through a long day with eight testers and many restarts" (seed: u32) {
  var rng = random.new(seed), twins = Twins.new(16, confirms: each(false, true))
  withdraws = each(false, true)
  for _ in 0..120 {
    for _ in 0..rng.below(5) { twins.apply(:submit(Class.all[rng.below(3)])) }
    if rng.chance(0.05) {
      twins.apply(:set_tally(Class.all[rng.below(3)], u8(rng.below(256)), u8(rng.below(40))))
    }

    if twins.steady.unreported_pools().size < 8 { twins.apply(:start) }
    if rng.chance(0.6) {
      twins.apply(:finish(u8(rng.below(8)), Outcome.all[rng.below(2)]))
    }

    if withdraws and rng.chance(0.3) { twins.apply(:withdraw(u8(rng.below(32)))) }
    if rng.chance(0.1) { twins.apply(:restart) }
  }

  twins.finish_everything()
}

fn restore_from_hex(lines: [u8]) -> Planner {
  Planner.restore(codec.from_hex(lines.utf8_lossy().replace("\n", "")) else panic("it's in hex"))
}

// The first version that could save wrote this. Never write it again, since users have saves like
// it.
const format_1: [u8] = embed "format_1.hex"

test "a save in the first format is still read" {
  var planner = restore_from_hex(format_1)
  expect planner.verdicts_after(0) == [
    Verdict { item: "a", finding: :good, tests: [1] },
    Verdict { item: "b", finding: :bad, tests: [0, 1] },
  ]

  expect planner.undecided_items()
    == "c d e f g h i".words().map(item => Submission { item, class: "code" })
  expect planner.tallies() == Map<Text, Tally>.of_pairs([("code", Tally { good: 301, bad: 3 })])
  expect planner.reported(5) == Test { items: ["g", "h"], outcome: :failed }

  half = Pool { number: 3, items: ["c"] }
  expect planner.unreported_pools() == [half, Pool { number: 4, items: ["e", "f"] }]
  expect planner.report(half, :passed).last() == Verdict { item: "d", finding: :bad, tests: [2, 3] }

  for item in ["j", "k"] { planner.submit(item, "code") }
  expect planner.next_pool() == Pool { number: 6, items: ["g"] }
  expect planner.next_pool() == Pool { number: 7, items: ["i", "j"] }
}

// The first version that could withdraw wrote this, so never write it again either. Pools 0 to 2
// failed, and then b and g were withdrawn, which broke up the first of the three splits.
const with_withdrawals: [u8] = embed "with_withdrawals.hex"

test "a save with withdrawals is still read" {
  var planner = restore_from_hex(with_withdrawals)
  expect planner.undecided_items().map(each => each.item).join(" ") == "a c d e f h"
  for item in ["b", "g"] { expect planner.submit(item, "code") fails :duplicate_item(_) }
  expect planner.next_pool() == Pool { number: 3, items: ["c"] }
  expect planner.next_pool() == Pool { number: 4, items: ["e"] }
  expect planner.next_pool() == Pool { number: 5, items: ["a", "h"] }
}

// Pool 0 is on record as a failure of a alone, and yet a waits.
const failed_alone_and_waiting =
  "706f6f6c696e6701310000000000000083fc014b15149e862b0a0664d77e0094eeebd1ec606001620082f6090881"
    + "614161c0182f04006182c1a0deac4163416160da7b6eff"

test "a save in which an item failed alone and yet waits is refused" {
  expect restore_from_hex(failed_alone_and_waiting) fails :unreadable_save(69)
}

test "an item that really failed alone is still bad after a restart" {
  var planner = Planner.new(16)
  planner.submit("a", "code")
  _ = planner.report(planner.next_pool() else panic("a waits"), :failed)
  expect Planner.restore(planner.save()).verdict("a")
    == Verdict { item: "a", finding: :bad, tests: [0] }
}

// The last version that counted verdicts in the order reported wrote this. Pool 0, of a and b, is
// out, pool 1, of c and d, has passed, and e and f wait.
const counted_as_reported =
  "706f6f6c696e6701810000000000000083fc014b15149e882b0a96610664d77e009499cbeeebd1eca2030094deac"
    + "30b841014163c0b8cb41014164c0b8cb60620083f27f56d43be26241614162024002620182f60908816241634164c0"
    + "a5e6000200a402c1a0deac44636f6465416144636f6465416244636f6465416544636f646541666244636f646582cf"
    + "3ab8cb00024b98a7d6"

test "a save that counted a verdict ahead of an older item keeps its tally" {
  var planner = restore_from_hex(counted_as_reported)
  expect planner.tallies() == Map<Text, Tally>.of_pairs([("code", Tally { good: 2 })])
  expect planner.report(Pool { number: 0, items: ["a", "b"] }, :passed)
    == "a b".words().map(item => Verdict { item, finding: :good, tests: [0] })
  expect planner.tallies() == Map<Text, Tally>.of_pairs([("code", Tally { good: 4 })])
  expect planner.next_pool() == Pool { number: 2, items: ["e", "f"] }
}

// The first version that counted in the order submitted wrote this, so never write it again. Its
// class was set to 300 good and 2 bad. Pools 0, 2 and 4 are out, which are a and b, e and f, and i
// and j. Items c and d are good and in the tally, while g is good and h is bad, but held back.
const with_early_verdicts: [u8] = embed "with_early_verdicts.hex"

test "a save with verdicts ahead of older items is still read" {
  var planner = restore_from_hex(with_early_verdicts)
  var tallies: List<Tally> = [planner.tallies()["code"]]
  for pool in planner.unreported_pools() {
    _ = planner.report(pool, :passed)
    tallies.push(planner.tallies()["code"])
  }

  expect tallies.map(tally => (tally.good, tally.bad)) == [(302, 2), (305, 3), (307, 3), (309, 3)]
}
