// Checks the rules in NOTES.md as a user would, with several pools out at once, reports in any
// order, and items that arrive in between.
import random

import pooling { Outcome, Planner, Pool, Submission, Test, Verdict }

import ./helpers { restart }

// A user of the package, who keeps their own record of all that has happened, and checks each
// answer against it.
type Auditor {
  planner: Planner,
  limit: Int,
  confirms: Bool,
  submitted: List<Submission> = [],
  is_bad: Map<Text, Bool> = Map(),
  // If the tests lie, a verdict may be wrong, but every other rule still has to hold.
  has_lied: Bool = false,
  running: List<Pool> = [],
  reported: Map<Int, Test> = Map(),
  verdicts: Map<Text, Verdict> = Map(),
  withdrawn: Set<Text> = Set(),
}

fn Auditor.new(limit: Int, confirms: Bool) -> Auditor {
  Auditor { planner: Planner.new(limit, confirm_last_suspect: confirms), limit, confirms }
}

fn Auditor.submit(edit self, class: Str, is_bad: Bool) {
  item = "item {@is_bad.size}"
  @planner.submit(item, class)
  @submitted.push(Submission { item, class })
  @is_bad[item] = is_bad
}

// Tries any item at all, or a name that hasn't been submitted.
fn Auditor.withdraw(edit self, pick: Int) {
  item = "item {pick % (@is_bad.size + 1)}"
  before = @planner.save()
  if not @is_bad.has(item) {
    expect @planner.withdraw(item) fails :unknown_item(named) and named == item
  } else if @verdicts.has(item) {
    expect @planner.withdraw(item) fails :already_decided(named) and named == item
  } else if @running.first_where(pool => pool.items.has(item)) is some(pool) {
    expect @planner.withdraw(item) fails :item_in_pool(number) and number == pool.number
  } else {
    @planner.withdraw(item)
    if not @withdrawn.has(item) {
      @withdrawn.add(item)
      @check_progress()
      return
    }
  }

  expect @planner.save() == before
}

fn Auditor.start_test(edit self) {
  pool = @planner.next_pool() else return
  expect 1 <= pool.items.size <= @limit and Set.of(pool.items).size == pool.items.size
  expect pool.number == @running.size + @reported.size
  for item in pool.items {
    expect @is_bad.has(item) and not @verdicts.has(item) and not @withdrawn.has(item)
    expect not @running.any(other => other.items.has(item))
  }

  @running.push(pool)
  @check_progress()
}

fn Auditor.finish_test(edit self, pick: Int, lies: Bool = false) {
  if @running.is_empty() { return }
  pool = @running.remove(pick % @running.size)
  outcome: Outcome = if pool.items.any(item => @is_bad[item]) != lies { :failed } else { :passed }
  @has_lied = @has_lied or lies
  @reported[pool.number] = Test { items: pool.items, outcome }

  verdicts = @planner.report(pool, outcome)
  expect @planner.verdicts_after(@verdicts.size) == verdicts
  for verdict in verdicts {
    expect not @verdicts.has(verdict.item) and not @withdrawn.has(verdict.item)
    expect @has_lied or (verdict.finding == :bad) == @is_bad[verdict.item]
    expect is_shown_by(verdict, verdict.tests.map(number => @reported[number]))
    if @confirms and verdict.finding == :bad {
      expect pool.items == [verdict.item] and outcome == :failed and verdict.tests == [pool.number]
    }

    @verdicts[verdict.item] = verdict
  }

  @check_progress()
}

fn Auditor.check_progress(self) {
  expect @planner.unreported_pools() == @running
  expect @planner.undecided_count() == @is_bad.size - @verdicts.size - @withdrawn.size
  expect @planner.undecided_items()
    == @submitted.filter(each => not @verdicts.has(each.item) and not @withdrawn.has(each.item))
}

fn is_shown_by(verdict: Verdict, tests: [Test]) -> Bool {
  cleared = tests.filter(each => each.outcome == :passed).flat_map(each => each.items)
  match verdict.finding {
    :good => cleared.has(verdict.item)
    :bad => tests.any(each => {
      each.outcome == :failed and each.items.filter(item => not cleared.has(item)) == [verdict.item]
    })
  }
}

fn Auditor.finish_everything(edit self) {
  loop {
    @start_test()
    if @running.is_empty() { break }
    @finish_test(0)
  }

  expect @verdicts.size == @is_bad.size - @withdrawn.size
  expect @planner.verdicts_after(0) == @verdicts.values()
  for item, verdict in @verdicts { expect @planner.verdict(item) == verdict }
  for number, reported in @reported { expect @planner.reported(number) == reported }
  for item in @withdrawn {
    expect @planner.verdict(item) is none
    expect @planner.submit(item, "red") fails :duplicate_item(_)
  }
}

test "every choice of bad items among eight is found, at every limit" {
  confirms = each(false, true)
  for limit in 1..=8 {
    for bad_bits in 0..256 {
      var auditor = Auditor.new(limit, confirms)
      for at in 0..8 {
        auditor.submit("class {at % 2}", is_bad: ((bad_bits >> at) & 1) == 1)
      }

      auditor.finish_everything()
    }
  }
}

test "withdrawing any one of six items, at any moment, leaves the others their right verdicts" {
  confirms = each(false, true)
  for bad_bits in 0..64 {
    for calls in 0..12 {
      var auditor = Auditor.new(6, confirms)
      for at in 0..6 { auditor.submit("code", is_bad: ((bad_bits >> at) & 1) == 1) }
      for call in 0..calls {
        if call % 2 == 0 { auditor.start_test() } else { auditor.finish_test(0) }
      }

      for pick in 0..6 {
        var trial = copy auditor
        trial.withdraw(pick)
        trial.finish_everything()
      }
    }
  }
}

type Class = red | green | blue
type SmallLimit = Int where 1 <= it <= 9

type Step =
  | submit(Class, Bool)
  | submit_five_good(Class)
  | start
  | finish(u8)
  | lie(u8)
  | withdraw(u8)
  | restart

test "the rules hold for any order of calls" (limit: SmallLimit, steps: List<Step>) {
  var auditor = Auditor.new(limit, confirms: each(false, true))
  auditor.submit("red", is_bad: false)
  for step in steps {
    match step {
      :submit(class, is_bad) => auditor.submit(class.name, is_bad)
      :submit_five_good(class) => for _ in 0..5 { auditor.submit(class.name, is_bad: false) }
      :start => auditor.start_test()
      :finish(pick) => auditor.finish_test(pick)
      :lie(pick) => auditor.finish_test(pick, lies: true)
      :withdraw(pick) => auditor.withdraw(pick)
      :restart => restart(edit auditor.planner)
    }
  }

  auditor.finish_everything()
}

test "the rules hold with eight testers while recent items are withdrawn" (seed: u32) {
  var rng = random.new(seed), auditor = Auditor.new(6, confirms: each(false, true))
  for _ in 0..20 {
    for _ in 0..rng.below(16) {
      auditor.submit("class {rng.below(4)}", is_bad: rng.chance(0.15))
    }

    for _ in 0..rng.below(9 - auditor.running.size) { auditor.start_test() }
    for _ in 0..rng.below(8) { auditor.finish_test(rng.below(8)) }
    for _ in 0..rng.below(4) {
      auditor.withdraw(max(auditor.submitted.size - rng.below(24), 0))
    }
  }

  auditor.finish_everything()
}

test "the rules hold through a long day with eight testers" (seed: u32, are_tests_flaky: Bool) {
  true_rates = [0.002, 0.02, 0.15, 0.6]
  var rng = random.new(seed), auditor = Auditor.new(24, confirms: each(false, true))
  for _ in 0..400 {
    for _ in 0..rng.below(4) {
      class = rng.below(true_rates.size)
      auditor.submit("class {class}", is_bad: rng.chance(true_rates[class]))
    }

    if auditor.running.size < 8 { auditor.start_test() }
    if rng.chance(0.4) {
      auditor.finish_test(rng.below(8), lies: are_tests_flaky and rng.chance(0.1))
    }
  }

  auditor.finish_everything()
}
