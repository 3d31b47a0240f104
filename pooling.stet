// Chooses how many items to test together, when one passing test clears a whole group.
//
// Submit items to a Planner, test each pool that it proposes, and report whether that passed. It
// learns how often each class of item is bad, pools the safe ones, tests the risky ones alone, and
// splits the pools that fail. It runs no tests itself, and the same calls give the same answers.

pub module

// A panic would cost the caller all the work in progress. `must not panic` can't see that a
// SortedMap never fills up, so each export claims that for itself.
must only panic explicitly
must terminate

import ./backlog { Backlog, Entry }
import ./envelope
import ./ledger { Ledger }
import ./queue { Ticket }
import ./risk
import ./save { Save }
import ./tally as counts

pub type Count = counts.Count
pub type Finding = ledger.Finding
pub type Outcome = ledger.Outcome
pub type Pool = ledger.Pool
pub type PoolLimit = ledger.PoolLimit
pub type Refusal = ledger.Refusal
pub type Submission = backlog.Submission
pub type Tally = counts.Tally
pub type Test = ledger.Test
pub type Verdict = ledger.Verdict

pub type Planner { ledger: Ledger, backlog: Backlog = Backlog.new() }
  // The backlog and the ledger agree on which items have no verdict yet, and which of those wait.
  claim every item: Text { @backlog.entries.has(item) == @ledger.is_undecided(item) }
  claim every item: Text { @backlog.is_queued(item) == @ledger.is_waiting(item) }
  claim every _, entry in @backlog.entries { entry.ticket.arrival < @ledger.submitted_count() }

  // A pass clears every item in its pool, and an item that fails alone is bad.
  claim @ledger.honors_tests()

  // No name is ever forgotten, and no verdict or reported test is ever changed.
  claim every pub method {
    @limit() == (old self).limit()
      and @confirms() == (old self).confirms()
      and (every item: Text {
        if (old self).has(item) { @has(item) }
      })
      and (every item: Text {
        (old self).verdict(item) is none or @verdict(item) == (old self).verdict(item)
      })
      and every number: Int {
        (old self).reported(number) is none or @reported(number) == (old self).reported(number)
      }
  }

  // A verdict's place in the list never changes.
  claim every pub method { @all_verdicts().starts_with((old self).all_verdicts()) }

  // A withdrawal is never undone, and no other call makes one.
  claim every pub method {
    every item: Text {
      if (old self).is_withdrawn(item) { @is_withdrawn(item) }
    }
  }

  claim every pub method except [withdraw] {
    every item: Text { @is_withdrawn(item) == (old self).is_withdrawn(item) }
  }

  // Only a verdict, or a tally that's set by hand, changes what has been learned. A withdrawal may
  // let earlier verdicts count, as its own claim says.
  claim every pub method except [set_tally, withdraw] {
    (@undecided_count() < (old self).undecided_count()
        and @all_verdicts().size > (old self).all_verdicts().size)
      or every class: Text { @tallies().get(class) == (old self).tallies().get(class) }
  }

  // An item keeps its class and its place in the order of arrival until it has its verdict or is
  // withdrawn.
  claim every pub method {
    every item: Text {
      if (old self).entry(item) is some(entry) {
        @verdict(item) is not none or @is_withdrawn(item) or @entry(item) == entry
      }
    }
  }

// When the rest of a failed pool has been cleared, its last suspect is called bad. With
// `confirm_last_suspect`, it's proposed as a pool of its own instead, and that test decides.
export fn Planner.new(max_pool_size: PoolLimit, confirm_last_suspect: Bool = false) -> Planner {
  claim never panics
  claim result.limit() == max_pool_size and result.unsplit_count() == 0
  claim result.confirms() == confirm_last_suspect
  claim every item: Text { not result.has(item) }
  claim result.undecided_count() == 0 and result.tallies().is_empty()
  claim every number: Int {
    result.reported(number) is none and result.unreported(number) is none
  }

  Planner { ledger: Ledger.new(max_pool_size, confirms: confirm_last_suspect) }
}

// Queues an item under a name that this planner hasn't seen before. Its class is any label that it
// shares with items that are about as likely to be bad.
export fn Planner.submit(edit self, item: Str, class: Str) fails Refusal {
  claim never panics
  claim fails == (old self).has(item)
  claim if fails { fails :duplicate_item(named) and named == item }
  claim if fails { identical(self, old self) } else { @is_waiting(item) }
  claim every other: Text { other == item or @has(other) == (old self).has(other) }
  claim ledger.settles_nothing(old @ledger, @ledger)
  claim every number: Int { @unreported(number) == (old self).unreported(number) }
  claim if succeeds { @undecided_count() == (old self).undecided_count() + 1 }
  claim if succeeds { @ticket(item)?.class == class }
  claim if succeeds {
    every other: Text {
      if (old self).ticket(other) is not none { @arrival(other) < @arrival(item) }
    }
  }

  arrival = @ledger.submitted_count()
  @ledger.admit(item)
  @backlog.admit(item, class, arrival)
  @backlog.enqueue(item)
}

// Drops an item that's waiting or a suspect, so that it's in no later pool and gets no verdict. Its
// name stays taken, and withdrawing it again changes nothing. A suspect may have been the bad one,
// so any that were held with it go back to their places in the queue.
export fn Planner.withdraw(edit self, item: Str) fails Refusal {
  claim never panics
  claim if fails Refusal(reason) { (old @ledger).refuses_withdrawal(item, reason) }
  claim if succeeds {
    (old @ledger).allows_withdrawal(item) and @is_withdrawn(item)
  }

  claim if fails or (old self).is_withdrawn(item) { identical(self, old self) }
  claim ledger.settles_nothing(old @ledger, @ledger)
  claim every number: Int { @unreported(number) == (old self).unreported(number) }
  claim @unsplit_count() <= (old self).unsplit_count()
  claim every other: Text { @has(other) == (old self).has(other) }
  claim every other: Text {
    other == item or @is_withdrawn(other) == (old self).is_withdrawn(other)
  }

  claim if succeeds and not (old self).is_withdrawn(item) {
    @undecided_count() == (old self).undecided_count() - 1
  }

  // It can only change a tally by the verdicts of its class that came ahead of an older item's.
  claim every class: Text {
    @tallies().get(class) == (old self).tallies().get(class)
      or ((old self).ticket(item)?.class == class
        and (old @backlog.rates).has_early_verdicts(class))
  }

  // Those that waited still do, and they're joined by just the suspects that were held with it.
  claim if succeeds {
    every other: Text {
      other == item
        or @is_waiting(other)
          == ((old self).is_waiting(other) or (old @ledger).suspects_with(item).has(other))
    }
  }

  match @ledger.withdraw(item) {
    :repeated => {}
    :was_waiting => @backlog.withdraw(item, is_queued: true)
    :was_suspect(others) => {
      @backlog.withdraw(item, is_queued: false)
      @backlog.enqueue_all(others)
    }
  }
}

// Proposes a pool to test. Call it again before you report to test several at once, since pools
// that are out together share no items. It returns none if there's nothing to test until you
// report a pool or submit an item.
export fn Planner.next_pool(edit self) -> Pool? {
  claim never panics
  claim ledger.settles_nothing(old @ledger, @ledger)
  claim every item: Text { @has(item) == (old self).has(item) }
  claim @undecided_count() == (old self).undecided_count()
  claim if result is some(pool) {
    1 <= pool.items.size <= @limit()
      and ledger.are_distinct(pool.items)
      and (every item in pool.items { @is_undecided(item) })
      and (old self).unreported(pool.number) is none
      and @unreported(pool.number) == pool
  }

  claim every number: Int {
    result?.number == number or @unreported(number) == (old self).unreported(number)
  }

  // Suspects come first, and their pool is smaller than they are, unless it's to confirm the last.
  claim @unsplit_count() == max((old self).unsplit_count() - 1, 0)
  claim if result is some(pool) { pool.items.size <= (old self).largest_next_pool() }
  claim if (old @ledger).next_suspects() is some(suspects) {
    result is some(pool) and pool.items + @ledger.other_half(pool.number) == suspects
  }

  // A new pool starts with the waiting item that was submitted first.
  claim if result is some(pool) and (old self).unsplit_count() == 0 {
    (old self).is_waiting(pool.items[0]) and every item: Text {
      if (old self).is_waiting(item) { @arrival(pool.items[0]) <= @arrival(item) }
    }
  }

  // A new pool has no item whose class is at 38.2% or more, unless that item is alone.
  claim if result is some(pool) and (old self).unsplit_count() == 0 and pool.items.size > 1 {
    every item in pool.items {
      @ticket(item) is some(ticket) and not (@rate(ticket.class) >= 0.382)
    }
  }

  // It doesn't stop until every item has its verdict or is withdrawn, unless it's waiting for a
  // report.
  claim if result is none {
    every item: Text { not @is_waiting(item) }
  }

  claim if result is none and (every number: Int { @unreported(number) is none }) {
    every item: Text { not @is_undecided(item) }
  }

  if @ledger.next_suspects() is some(suspects) {
    if suspects.size == 1 { return @ledger.propose_suspects(1) }
    size = risk.first_half_size(suspects.map(item => @backlog.rate_of(item)))
    return @ledger.propose_suspects(size)
  }

  proof @ledger.is_done_when_idle()
  if @ledger.waiting == 0 { return none }
  @ledger.propose_waiting(@backlog.take_pool(@ledger.limit))
}

// Records how a proposed pool's test went, and returns the verdicts that this settles. Pools can
// be reported in any order. Pass back the pool that you were given, or one with the same number and
// the same items in any order.
export fn Planner.report(edit self, pool: Pool, outcome: Outcome) -> List<Verdict> fails Refusal {
  claim never panics
  claim match (old @ledger).refusal(pool) {
    some(expected) => fails Refusal(reason) and reason == expected
    none => succeeds
  }

  claim if fails { identical(self, old self) }

  // A result counts for exactly the items that the caller says were tested.
  claim if succeeds {
    @reported(pool.number) is some(added) and is_permutation(added.items, pool.items)
  }

  // No item is cleared unless the caller says that it was tested, and passed.
  claim if succeeds { ledger.clears_only(pool.items, outcome, result) }

  // An item that's tested alone gets its verdict at once, with confirming on or off.
  claim if succeeds { ledger.decides_lone_item(pool, outcome, result) }

  claim if succeeds { ledger.records(old @ledger, @ledger, pool.number, outcome) }
  claim if succeeds { ledger.settles(old @ledger, @ledger, result) }
  claim if succeeds { @all_verdicts() == (old self).all_verdicts() + result }
  claim if succeeds { ledger.narrows(old @ledger, @ledger, pool.number, result) }
  claim if succeeds {
    @undecided_count() == (old self).undecided_count() - result.size
  }

  // When a half fails, the other half waits for a pool again.
  claim if succeeds and outcome == :failed {
    every item in (old @ledger).other_half(pool.number) { @is_waiting(item) }
  }

  progress = @ledger.report(pool, outcome)
  @backlog.settle(progress.verdicts)
  @backlog.enqueue_all(progress.returned)
  progress.verdicts
}

// Returns the pools that were proposed and haven't been reported, oldest first. If a test was lost
// or gave no clear answer, run it again, since its items get no verdict until it's reported.
export fn Planner.unreported_pools(self) -> List<Pool> {
  claim never panics
  claim every pool in result { @unreported(pool.number) == pool }
  claim every number: Int {
    if @unreported(number) is some(pool) { result.has(pool) }
  }

  @ledger.unreported_pools()
}

// The number of submitted items that have no verdict yet, and haven't been withdrawn.
export fn Planner.undecided_count(self) -> Size {
  claim never panics
  claim (result == 0) == every item: Text { not @is_undecided(item) }

  @backlog.entries.size
}

// Returns each item that has no verdict yet, in the order submitted, whether it's waiting, in a
// pool or a suspect. It leaves out those that were withdrawn.
export fn Planner.undecided_items(self) -> List<Submission> {
  claim never panics
  claim every found in result { @is_undecided(found.item) }
  claim every item: Text {
    if @is_undecided(item) {
      any found in result { found.item == item }
    }
  }

  claim every found in result { @ticket(found.item)?.class == found.class }
  claim every i in 0..result.size {
    every j in 0..i { @arrival(result[j].item) < @arrival(result[i].item) }
  }

  @backlog.submissions()
}

// Returns an item's verdict, or none if it doesn't have one yet, was withdrawn or was never
// submitted.
export fn Planner.verdict(self, item: Str) -> Verdict? {
  claim never panics

  @ledger.verdict(item)
}

// Returns the verdicts that follow the first `count`, in the order that reports returned them. Pass
// the number that you've dealt with, to get the rest.
export fn Planner.verdicts_after(self, count: Count) -> List<Verdict> {
  claim never panics
  claim result.size == max(@all_verdicts().size - count, 0)
  claim every at, verdict in result { verdict == @all_verdicts()[count + at] }

  if count >= @ledger.verdicts.size { [] } else { @ledger.verdicts[count..] }
}

// Returns the items and outcome of a pool that has been reported, such as one that a verdict names.
export fn Planner.reported(self, number: Int) -> Test? {
  claim never panics

  @ledger.tests.get(number)
}

// The estimated chance that an item of this class is bad.
export fn Planner.rate(self, class: Str) -> F64 {
  claim never panics

  @backlog.rates.of(class)
}

// Returns the counts behind each class's rate, which you can save and give to a later planner.
export fn Planner.tallies(self) -> Map<Text, Tally> {
  claim never panics

  @backlog.rates.tallies
}

// Replaces the counts behind a class's rate, with saved ones or with what you know of the class.
export fn Planner.set_tally(edit self, class: Str, tally: Tally) {
  claim never panics
  claim @tallies().get(class) == tally
  claim every other: Text {
    other == class or @tallies().get(other) == (old self).tallies().get(other)
  }

  claim identical(@ledger, old @ledger)

  @backlog.set_tally(class, tally)
}

// Returns all that the planner knows, as bytes for you to store and give to `restore`.
export fn Planner.save(self) -> List<u8> {
  claim never panics
  claim envelope.is_envelope(result)
  claim Save.read(result) is some(contents) and @is_described_by(contents)

  Save {
    record: @ledger.record(),
    undecided: @backlog.submissions(),
    tallies: @tallies(),
    early: @backlog.early_verdicts(),
  }.write()
}

// Makes a planner that carries on from where one was saved. It refuses bytes that are damaged or
// aren't a save, though a careful forgery can pass.
export fn Planner.restore(saved: [u8]) -> Planner fails Refusal {
  claim never panics
  claim if fails { fails :unreadable_save(size) and size == saved.size }
  claim envelope.is_envelope(saved) or fails
  claim every original: Planner {
    if Save.read(saved) is some(found) and original.is_described_by(found) {
      succeeds and result.knows_the_same_as(original)
    }
  }

  refusal = Refusal.unreadable_save(saved.size)
  contents = Save.read(saved) else fail refusal
  planner_from(contents) else fail refusal
}

fn planner_from(take contents: Save) -> Planner? {
  claim never panics
  claim every original: Planner {
    if original.is_described_by(old contents) {
      result is some(planner) and planner.knows_the_same_as(original)
    }
  }

  Save { record, undecided, tallies, early } = take contents
  names = undecided.map(each => each.item)
  prove every original: Planner {
    if original.is_described_by(old contents) { record.is_valid(original.ledger.statuses, names) }
  } by {
    if original.is_described_by(old contents) { original.ledger.has_valid_record(record, names) }
  }

  restored = try Ledger.restore(record, names)
  prove every original: Planner {
    if original.is_described_by(old contents) { restored == original.ledger }
  } by {
    restored.is_fixed_by_record(original.ledger)
  }

  planned = Backlog.restore(undecided, tallies, early, restored)
  Planner { ledger: restored, backlog: planned }
}

// The claims above are written in these terms.

pub spec fn Planner.limit(self) -> Int { @ledger.limit }
pub spec fn Planner.confirms(self) -> Bool { @ledger.confirms }
pub spec fn Planner.has(self, item: Text) -> Bool { @ledger.was_submitted(item) }
pub spec fn Planner.is_withdrawn(self, item: Text) -> Bool { @ledger.withdrawn.has(item) }
pub spec fn Planner.all_verdicts(self) -> [Verdict] { @ledger.verdicts }
spec fn Planner.entry(self, item: Text) -> Entry? { @backlog.entries.get(item) }
spec fn Planner.ticket(self, item: Text) -> Ticket? { @backlog.ticket(item) }
spec fn Planner.arrival(self, item: Text) -> Int { @backlog.arrival(item) }
pub spec fn Planner.is_waiting(self, item: Text) -> Bool { @ledger.is_waiting(item) }
pub spec fn Planner.unreported(self, number: Int) -> Pool? { @ledger.unreported_pool(number) }
pub spec fn Planner.unsplit_count(self) -> Int { @ledger.unsplit_count() }

pub spec fn Planner.is_undecided(self, item: Text) -> Bool {
  @has(item) and not @is_withdrawn(item) and @verdict(item) is none
}

pub spec fn Planner.largest_next_pool(self) -> Int {
  suspects = @ledger.next_suspects() else return @limit()
  if @confirms() and suspects.size == 1 { 1 } else { suspects.size - 1 }
}

spec fn Planner.is_described_by(self, contents: Save) -> Bool {
  contents.record == @ledger.record()
    and contents.tallies.entry_list() == @tallies().entry_list()
    and @backlog.is_listed_by(contents.undecided)
}

// Whether two planners have the same ledger and tallies, and the same undecided items, of the same
// classes and in the same order. Only the arrivals' numbers and the queue's layout may differ.
pub spec fn Planner.knows_the_same_as(self, other: Planner) -> Bool {
  @ledger == other.ledger
    and @tallies().entry_list() == other.tallies().entry_list()
    and (every item: Text { @ticket(item)?.class == other.ticket(item)?.class })
    and every one, _ in @backlog.entries {
      every two, _ in @backlog.entries {
        (@arrival(one) < @arrival(two)) == (other.arrival(one) < other.arrival(two))
      }
    }
}
