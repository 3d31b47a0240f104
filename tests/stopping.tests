// Follows the order that README.md gives in "Saving and restarting", in a program that may stop
// between any two steps. Its tests are flaky, so a result that's lost may not come the same again.
import random

import pooling { Outcome, Planner, Pool, Verdict }

data Stopped {}

// All that outlasts the program.
type World {
  rng: random.Rng,
  stored_save: List<u8>,
  stored_count: Int = 0,
  running: List<Pool> = [],
  acted_on: Map<Text, Verdict> = Map(),
}

fn World.maybe_stop(edit self) {
  if not @rng.chance(0.15) { return }

  // Some of the tests that were running are lost, and the others go on.
  @running = @running.first_items(@rng.below(@running.size + 1))
  fail Stopped {}
}

fn World.run_program(edit self) {
  var planner = Planner.restore(@stored_save), count = @stored_count
  loop {
    if not @running.is_empty() {
      pool = @running.remove(@rng.below(@running.size))
      _ = planner.report(pool, Outcome.all[@rng.below(2)])
    }

    while planner.unreported_pools().size < 3 and planner.next_pool() is not none {}
    @maybe_stop()
    @stored_save = planner.save()

    for pool in planner.unreported_pools() {
      @maybe_stop()
      @running.push_unique(pool)
    }

    for verdict in planner.verdicts_after(count) {
      @maybe_stop()

      // A verdict may come twice, but never differently.
      expect (@acted_on.put(verdict.item, verdict) else verdict) == verdict
      @maybe_stop()
      count += 1
      @stored_count = count
    }

    if planner.undecided_count() == 0 { return }
  }
}

test "the README's order misses no verdict, wherever the program stops" (seed: u32) {
  var planner = Planner.new(4, confirm_last_suspect: each(false, true))
  for at in 0..20 { planner.submit("{at}", "code") }

  var world = World { rng: random.new(seed), stored_save: planner.save() }
  loop {
    world.run_program() catch Stopped(_) { continue }
    break
  }

  expect world.acted_on.size == 20
  expect world.acted_on.values() == Planner.restore(world.stored_save).verdicts_after(0)
}
