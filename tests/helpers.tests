// What the tests use to set up a planner and to write out its answers. A list of items is written
// as words, as in "a b c".
import pooling { Outcome, Planner, Pool, Submission, Verdict }

// All of its items are of the class "code".
pub fn planner_of(limit: Int, items: Str, confirms: Bool = false) -> Planner {
  var planner = Planner.new(limit, confirm_last_suspect: confirms)
  for item in items.words() { planner.submit(item, "code") }
  planner
}

// A pool as a caller would rebuild it from their own records.
pub fn pool_of(number: Int, items: Str) -> Pool {
  Pool { number, items: items.words().map(item => copy item) }
}

pub fn of_code(items: Str) -> List<Submission> {
  items.words().map(item => Submission { item, class: "code" })
}

// The verdicts of items that passed in the pool with this number.
pub fn good(items: Str, number: Int) -> List<Verdict> {
  items.words().map(item => Verdict { item, finding: :good, tests: [number] })
}

// Takes the next pool, which has to be this one, and reports it.
pub fn run(edit planner: Planner, number: Int, items: Str, outcome: Outcome) -> List<Verdict> {
  expect planner.next_pool() == pool_of(number, items)
  planner.report(pool_of(number, items), outcome)
}

// Saves the planner, and goes on with one that's restored from that.
pub fn restart(edit planner: Planner) { planner = Planner.restore(planner.save()) }
