// Checks each pool, cut and rate against a plain model of "How it chooses" in README.md. The model
// shares no code with the package.
import random

import pooling { Planner, Pool, Tally }

// Two sizes that are this close to being equally good are both right.
const rounding = 1e-9

// An item is named for its place in the order of submission.
data Running { number: Int, items: List<Int>, other_half: List<Int> }

type Model {
  planner: Planner,
  limit: Int,
  confirms: Bool,
  classes: List<Text> = [],
  tallies: Map<Text, Tally> = Map(),
  // The tally that each class was last given by hand, and whether each verdict since was bad.
  set_by_hand: Map<Text, Tally> = Map(),
  verdicts: Map<Int, Bool> = Map(),
  awaited: Set<Int> = Set(),
  waiting: List<Int> = [],
  // The groups that hold a bad item and are still to be split or confirmed, oldest first.
  suspects: List<List<Int>> = [],
  running: List<Running> = [],
}

fn Model.new(limit: Int, confirms: Bool) -> Model {
  Model { planner: Planner.new(limit, confirm_last_suspect: confirms), limit, confirms }
}

fn Model.rate(self, item: Int) -> F64 {
  tally = @tallies.get(@classes[item]) else Tally {}
  (F64(tally.bad) + 0.5) / (F64(tally.good + tally.bad) + 5.0)
}

fn Model.fail_chance(self, items: [Int]) -> F64 {
  var pass_chance = 1.0
  for item in items { pass_chance *= 1.0 - @rate(item) }
  1.0 - pass_chance
}

fn Model.submit(edit self, class: Str) {
  @planner.submit("{@classes.size}", class)
  @awaited.add(@classes.size)
  @waiting.push(@classes.size)
  @classes.push(class)
}

fn Model.set_tally(edit self, class: Str, tally: Tally) {
  @planner.set_tally(class, tally)
  @tallies[class] = tally
  @set_by_hand[class] = tally
  @verdicts.retain((item, _) => @classes[item] != class)
  expect @planner.tallies() == @tallies
}

// Withdraws a suspect or a waiting item. tests/rules.tests tries the others, which are refused.
fn Model.withdraw(edit self, pick: Int) {
  items = @suspects.flat_map(group => group) + @running.flat_map(pool => pool.other_half) + @waiting
  if items.is_empty() { return }
  item = items[pick % items.size]
  @planner.withdraw("{item}")

  if @suspects.find_where(group => group.has(item)) is some(at) { @waiting += @suspects.remove(at) }
  for edit pool in @running {
    if pool.other_half.has(item) { @waiting += replace(edit pool.other_half, []) }
  }

  @waiting.retain(other => other != item)
  @awaited.retain(other => other != item)
  if @tallies.has(@classes[item]) { @tallies[@classes[item]] = @count(@classes[item]) }
  expect @planner.tallies() == @tallies
}

fn Model.start_test(edit self) {
  proposed = @planner.next_pool()
  expect (proposed is none) == (@suspects.is_empty() and @waiting.is_empty())
  pool = proposed else return

  var other_half = List<Int>()
  if @suspects.is_empty() {
    @check_cut(pool, @candidates(), aim: 0.5)
  } else if @suspects[0].size == 1 {
    expect pool.items == @suspects.remove(0).map(item => "{item}")
  } else {
    group = @suspects.remove(0)
    @check_cut(pool, group[..group.size - 1], aim: @fail_chance(group) / 2.0)
    other_half = group[pool.items.size..]
  }

  items = pool.items.filter_map(item => item.to_int())
  @waiting.retain(item => not items.has(item))
  @running.push(Running { number: pool.number, items, other_half })
}

// The items that a new pool may take, in the order that it takes them.
fn Model.candidates(self) -> List<Int> {
  isolation_rate = (3.0 - F64(5).sqrt()) / 2.0
  oldest = @waiting.min() else panic("something waits")
  if @rate(oldest) >= isolation_rate { return [oldest] }

  safe = @waiting.filter(item => item != oldest and @rate(item) < isolation_rate)
  [oldest] + safe.sorted_by(item => (@rate(item), item)).first_items(@limit - 1)
}

// The pool has to be the first few items, and no other number may fail with a chance nearer the
// aim.
fn Model.check_cut(self, pool: Pool, items: [Int], aim: F64) {
  expect not pool.items.is_empty()
  expect pool.items == items.first_items(pool.items.size).map(item => "{item}")

  miss = (@fail_chance(items[..pool.items.size]) - aim).abs()
  for size in 1..=items.size {
    expect miss <= (@fail_chance(items[..size]) - aim).abs() + rounding
  }
}

fn Model.finish_test(edit self, pick: Int, has_failed: Bool) {
  if @running.is_empty() { return }
  pool = @running.remove(pick % @running.size)

  // The order in which a report gives its items makes no difference to anything below.
  var tested = Pool { number: pool.number, items: pool.items.map(item => "{item}") }
  if pool.number % 2 == 1 { tested.items.reverse() }
  verdicts = @planner.report(tested, if has_failed { :failed } else { :passed })

  var found = List<(Int, Bool)>()
  if has_failed {
    @waiting += pool.other_half
  } else {
    found = pool.items.map(item => (item, false))
  }

  group = if has_failed { pool.items } else { pool.other_half }
  if group is [item] and (has_failed or not @confirms) {
    found.push((item, true))
  } else if not group.is_empty() {
    @suspects.push(group)
  }

  expect verdicts.map(verdict => (verdict.item, verdict.finding == :bad))
    == found.map(((item, is_bad)) => ("{item}", is_bad))
  for (item, is_bad) in found { @verdicts[item] = is_bad }
  @awaited.retain(item => not @verdicts.has(item))
  for class in Set.of(found.map(((item, _)) => @classes[item])) { @tallies[class] = @count(class) }

  expect @planner.tallies() == @tallies
  for (item, _) in found { expect @planner.rate(@classes[item]) == @rate(item) }
}

// Counts a class's verdicts in the order that its items were submitted.
fn Model.count(self, class: Str) -> Tally {
  var tally = @set_by_hand.get(class) else Tally {}
  var is_ahead = false, has_early_verdict = false, passed = 0
  items = List.filled_by(@classes.size, item => item).filter(item => @classes[item] == class)
  for at, item in items {
    if @awaited.has(item) {
      is_ahead = true
      if not has_early_verdict { continue }
      passed += 1
      later = items[at..].filter_map(other => @verdicts.get(other))
      if later.size < 64 * passed and later.count(is_bad => is_bad) < 32 { break }
    }

    is_bad = @verdicts.get(item) else continue
    has_early_verdict = is_ahead
    if tally.bad >= 32 { tally = Tally { good: tally.good / 2, bad: tally.bad / 2 } }
    if is_bad { tally.bad += 1 } else { tally.good += 1 }
  }

  tally
}

type Class = red | green | blue
type SmallLimit = Int where 1 <= it <= 9
type BadCount = Int where 0 <= it <= 40

type Step =
  | submit(Class)
  | set_tally(Class, u8, BadCount)
  | start
  | finish(u8, Bool)
  | withdraw(u8)
  | restart

test "any order of calls gets the model's pools and rates" (
  limit: SmallLimit,
  start: List<Class>,
  steps: List<Step>,
) {
  var model = Model.new(limit, confirms: each(false, true))
  for step in start.map(class => Step.submit(class)) + steps + [Step.start] {
    match step {
      :submit(class) => model.submit(class.name)
      :set_tally(class, good, bad) => model.set_tally(class.name, Tally { good, bad })
      :start => model.start_test()
      :finish(pick, has_failed) => model.finish_test(pick, has_failed)
      :withdraw(pick) => model.withdraw(pick)
      :restart => model.planner = Planner.restore(model.planner.save())
    }
  }
}

test "so does a long day with six testers, in which tallies are set by hand" (seed: u32) {
  var rng = random.new(seed), model = Model.new(16, confirms: each(false, true))
  for _ in 0..300 {
    for _ in 0..rng.below(4) { model.submit("class {rng.below(4)}") }
    if rng.chance(0.05) {
      model.set_tally("class {rng.below(5)}", Tally { good: rng.below(300), bad: rng.below(40) })
    }

    if model.running.size < 6 { model.start_test() }
    if rng.chance(0.7) { model.finish_test(rng.below(6), has_failed: rng.chance(0.5)) }
  }
}

// Results come in bursts, so that several splits wait for their turns at once.
test "so does a day in which suspects and waiting items are withdrawn" (seed: u32) {
  var rng = random.new(seed), model = Model.new(6, confirms: each(false, true))
  for _ in 0..40 {
    for _ in 0..rng.below(16) { model.submit("class {rng.below(3)}") }
    model.set_tally("class {rng.below(3)}", Tally { good: 100 })
    for _ in 0..rng.below(8) { model.start_test() }
    for _ in 0..rng.below(8) { model.finish_test(rng.below(8), has_failed: rng.chance(0.6)) }
    for _ in 0..rng.below(3) { model.withdraw(rng.below(24)) }
    if rng.chance(0.2) { model.planner = Planner.restore(model.planner.save()) }
  }
}

// With 900 bad verdicts the first pool stops at even odds, and with none it takes all that it may.
test "so do pools of hundreds of items, from a million verdicts" {
  var model = Model.new(each(600, Int.max_value()), confirms: false)
  model.set_tally("code", Tally { good: 1_000_000, bad: each(0, 900) })
  for _ in 0..1000 { model.submit("code") }
  for has_failed in [true, true, false, false] {
    model.start_test()
    model.finish_test(0, has_failed)
  }
}
