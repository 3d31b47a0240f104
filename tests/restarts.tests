// Checks that a restart makes no difference to anything that a planner answers.
import codec
import random

import pooling { Outcome, Planner, Refusal, Tally, Verdict }

// Two planners that get the same calls. Only the second is ever saved and restored.
type Twins { steady: Planner, restarted: Planner, submitted: Int = 0 }

fn Twins.new(limit: Int, confirms: Bool) -> Twins {
  Twins { steady: Planner.new(limit, confirms), restarted: Planner.new(limit, confirms) }
}

type Class = red | green | blue

type Step =
  | submit(Class)
  | set_tally(Class, u8, u8)
  | start
  | finish(u8, Outcome)
  | withdraw(u8)
  | restart

fn Twins.apply(edit self, step: Step) {
  match step {
    :submit(class) => {
      @steady.submit("{@submitted}", class.name)
      @restarted.submit("{@submitted}", class.name)
      @submitted += 1
    }
    :set_tally(class, good, bad) => {
      @steady.set_tally(class.name, Tally { good, bad: bad % 40 })
      @restarted.set_tally(class.name, Tally { good, bad: bad % 40 })
    }
    :start => expect @restarted.next_pool() == @steady.next_pool()
    :finish(pick, outcome) => {
      running = @steady.unreported_pools()
      if running.is_empty() { return }
      pool = running[pick % running.size]
      expect @restarted.report(pool, outcome) == @steady.report(pool, outcome)
    }
    :withdraw(pick) => {
      undecided = @steady.undecided_items()
      if undecided.is_empty() { return }
      item = undecided[pick % undecided.size].item
      expect withdraw(edit @restarted, item) == withdraw(edit @steady, item)
    }
    :restart => {
      saved = @restarted.save()
      @restarted = Planner.restore(saved)
      expect @restarted.save() == saved
      @compare()
    }
  }
}

fn withdraw(edit planner: Planner, item: Str) -> Refusal? {
  planner.withdraw(item) catch refusal { return refusal }
  none
}

fn Twins.compare(self) {
  expect @restarted.save() == @steady.save()
  expect @restarted.unreported_pools() == @steady.unreported_pools()
  expect @restarted.verdicts_after(0) == @steady.verdicts_after(0)
  expect @restarted.undecided_items() == @steady.undecided_items()
  expect @restarted.undecided_count() == @steady.undecided_count()
  expect @restarted.tallies().entry_list() == @steady.tallies().entry_list()
  for class in Class.all {
    expect @restarted.rate(class.name) == @steady.rate(class.name)
  }

  for at in 0..=@submitted {
    expect @restarted.verdict("{at}") == @steady.verdict("{at}")
    expect @restarted.reported(at) == @steady.reported(at)
  }
}

// Every third pool fails, so that the last items still go through splits.
fn Twins.finish_everything(edit self) {
  var turn = 0
  while @steady.undecided_count() > 0 {
    @apply(:start)
    @apply(:finish(0, if turn % 3 == 0 { :failed } else { :passed }))
    turn += 1
  }

  @compare()
}

type SmallLimit = Int where 1 <= it <= 9

test "a restored planner answers any calls as the saved one would have" (
  limit: SmallLimit,
  start: List<Class>,
  steps: List<Step>,
) {
  var twins = Twins.new(limit, confirms: each(false, true))
  for step in start.map(class => Step.submit(class)) + steps + [Step.restart] { twins.apply(step) }
  twins.finish_everything()
}

test "so it does through a long day with eight testers and many restarts" (seed: u32) {
  var rng = random.new(seed), twins = Twins.new(16, confirms: each(false, true))
  withdraws = each(false, true)
  for _ in 0..120 {
    for _ in 0..rng.below(5) { twins.apply(:submit(Class.all[rng.below(3)])) }
    if rng.chance(0.05) {
      twins.apply(:set_tally(Class.all[rng.below(3)], u8(rng.below(256)), u8(rng.below(40))))
    }

    if twins.steady.unreported_pools().size < 8 { twins.apply(:start) }
    if rng.chance(0.6) {
      twins.apply(:finish(u8(rng.below(8)), Outcome.all[rng.below(2)]))
    }

    if withdraws and rng.chance(0.3) { twins.apply(:withdraw(u8(rng.below(32)))) }
    if rng.chance(0.1) { twins.apply(:restart) }
  }

  twins.finish_everything()
}

// Pool 0 is on record as a failure of a alone, and yet a waits.
const failed_alone_and_waiting =
  "706f6f6c696e6701310000000000000083fc014b15149e862b0a0664d77e0094eeebd1ec606001620082f6090881"
    + "614161c0182f04006182c1a0deac4163416160da7b6eff"

test "a save in which an item failed alone and yet waits is refused" {
  forged = codec.from_hex(failed_alone_and_waiting) else panic("it's in hex")
  expect Planner.restore(forged) fails :unreadable_save(69)
}

test "an item that really failed alone is still bad after a restart" {
  var planner = Planner.new(16)
  planner.submit("a", "code")
  _ = planner.report(planner.next_pool() else panic("a waits"), :failed)
  expect Planner.restore(planner.save()).verdict("a")
    == Verdict { item: "a", finding: :bad, tests: [0] }
}
