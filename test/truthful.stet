// Runs a planner's tests as a truthful user would. The scripts here share this with the .tests
// files, which is why it isn't in tests/helpers.tests: a script can't import that.
import pooling { Planner, Pool, Verdict }

// Takes pools until `running` has `most_out` of them, or the planner has no more.
pub fn take_pools(edit planner: Planner, edit running: List<Pool>, most_out: Int) {
  while running.size < most_out { running.push(planner.next_pool() else break) }
}

// Reports that a pool failed if it holds one of the bad items, and otherwise that it passed.
pub fn report(edit planner: Planner, pool: Pool, bad: Set<Text>) -> List<Verdict> {
  planner.report(pool, if pool.items.any(item => bad.has(item)) { :failed } else { :passed })
}

// Tests one pool at a time until none is left, and returns them all.
pub fn test_one_at_a_time(edit planner: Planner, bad: Set<Text>) -> List<Pool> {
  var pools = List<Pool>()
  while planner.next_pool() is some(pool) {
    _ = report(edit planner, pool, bad)
    pools.push(pool)
  }

  pools
}
