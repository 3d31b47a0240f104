// Checks that a class's rate is true, however many pools are out and in whatever order they return.
import random

import pooling { Planner, Pool, Tally, Verdict }

import ./helpers { restart }
import /test/truthful

const all = Int.max_value()

// All that one round of tests showed.
data Round { pools: List<Pool>, verdicts: List<Verdict>, rate: F64, tallies: Map<Text, Tally> }

// It takes up to `most_out` pools, reports them all truthfully, and repeats.
type Lab {
  planner: Planner = Planner.new(16),
  most_out: Int,
  reverses: Bool = false,
  restarts: Bool = false,
  submitted: Int = 0,
  bad: Set<Text> = Set(),
  rounds: List<Round> = [],
}

fn Lab.submit(edit self, is_bad: Bool) {
  @submitted += 1
  @planner.submit("{@submitted}", "sample")
  if is_bad { @bad.add("{@submitted}") }
}

fn Lab.submit_batch(edit self, percent_bad: Int) {
  for at in 1..=20_000 { @submit(is_bad: at % (100 / percent_bad) == 0) }
}

fn Lab.maybe_restart(edit self) {
  if @restarts { restart(edit @planner) }
}

// Returns how many tests it took.
fn Lab.test_all(edit self) -> Int {
  var tests = 0
  loop {
    var pools = List<Pool>(), verdicts = List<Verdict>()
    truthful.take_pools(edit @planner, edit pools, @most_out)
    if pools.is_empty() { return tests }
    if @reverses { pools.reverse() }

    @maybe_restart()
    for at, pool in pools {
      if at == pools.size / 2 { @maybe_restart() }
      verdicts += truthful.report(edit @planner, pool, @bad)
    }

    tests += pools.size
    @rounds.push(Round {
      pools,
      verdicts,
      rate: @planner.rate("sample"),
      tallies: @planner.tallies(),
    })
  }
}

fn Lab.test_batch(edit self, percent_bad: Int) -> Int {
  @submit_batch(percent_bad)
  tests = @test_all()
  @expect_near(percent_bad)
  tests
}

// That goes for a new planner that's given the tallies too.
fn Lab.expect_near(self, percent_bad: Int) {
  var later = Planner.new(16)
  for class, tally in @planner.tallies() { later.set_tally(class, tally) }
  for rate in [@planner.rate("sample"), later.rate("sample")] {
    expect 0.008 * F64(percent_bad) <= rate <= 0.0125 * F64(percent_bad)
  }
}

test "a class that's 1% bad is rated so with many pools out, and stays pooled" {
  (confirms, most_tests) = each((false, 2400), (true, 2600))
  var lab = Lab {
    planner: Planner.new(16, confirms),
    most_out: each(all, 96),
    reverses: each(false, true),
  }

  _ = lab.test_batch(1)
  for _ in 0..2 { expect lab.test_batch(1) <= most_tests }
}

test "with one pool out, each such batch takes 2,198 tests" {
  var lab = Lab { most_out: 1 }
  for _ in 0..3 { expect lab.test_batch(1) == 2198 }
}

test "restarts partway through a batch change no pool, verdict, rate or tally" {
  var steady = Lab { most_out: all }, restarted = Lab { most_out: all, restarts: true }
  for _ in 0..2 { expect restarted.test_batch(1) == steady.test_batch(1) }
  expect restarted.rounds == steady.rounds
}

test "with every pool out, the rate follows a class that gets worse and then better" {
  var lab = Lab { most_out: all }
  for percent_bad in [1, 10, 1] { _ = lab.test_batch(percent_bad) }
}

test "old verdicts fade while there are pools out from start to end" {
  (earlier, batches, last) = each((1, 5, 10), (10, 1, 1))
  var lab = Lab { most_out: 96 }
  for _ in 0..batches { lab.submit_batch(earlier) }
  _ = lab.test_batch(last)
}

test "a pool that stays out doesn't stop its class from learning" {
  var lab = Lab { most_out: each(1, 96, all) }
  lab.planner.submit("lost", "sample")
  _ = lab.planner.next_pool()

  tests = lab.test_batch(1)
  if lab.most_out == 1 { expect tests <= 2400 }
  for percent_bad in [10, 1] { _ = lab.test_batch(percent_bad) }
}

// Its bad items are drawn, since one pool at a time can fall into step with evenly spaced ones.
fn lab_after_two_batches(most_out: Int, true_rate: F64) -> Lab {
  var lab = Lab { most_out }, rng = random.new(1)
  for _ in 0..2 {
    lab.rounds.clear()
    for _ in 0..20_000 { lab.submit(is_bad: rng.chance(true_rate)) }
    _ = lab.test_all()
  }

  lab
}

test "the rate is about right while pools are still out, and so they cost few extra tests" {
  true_rate = each(0.01, 0.1, 0.25)
  rounds = lab_after_two_batches(96, true_rate).rounds
  rates = rounds.map(round => round.rate).sorted_by(rate => rate)
  expect 0.65 * true_rate <= rates[rates.size / 2] <= 1.25 * true_rate
  expect 100 * rounds.sum(round => round.pools.size)
    <= 103 * lab_after_two_batches(1, true_rate).rounds.size
}

test "a tally that's set by hand replaces the verdicts that came ahead of an older item's too" {
  var planner = Planner.new(1)
  for at in 0..4 { planner.submit("{at}", "sample") }
  while planner.next_pool() is not none {}
  pools = planner.unreported_pools()
  for at in [1, 3] { _ = planner.report(pools[at], :failed) }

  planner.set_tally("sample", Tally { good: 50 })
  if each(false, true) { restart(edit planner) }
  for at in [2, 0] { _ = planner.report(pools[at], :passed) }
  expect planner.tallies()["sample"] == Tally { good: 52 }
}

test "several pools that stay out don't stop a mended class from learning" {
  var planner = Planner.new(16)
  planner.set_tally("sample", Tally { good: 10, bad: 10 })
  for at in 0..1000 { planner.submit("{at}", "sample") }
  while planner.next_pool() is some(pool) {
    if pool.number is not 0 | 2 | 4 { _ = planner.report(pool, :passed) }
  }

  expect planner.tallies()["sample"] == Tally { good: 1007, bad: 10 }
}
