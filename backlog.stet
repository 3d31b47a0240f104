// The items that are still to get a verdict, and the rates by which they're pooled.
import ./ledger { Ledger, Verdict, are_distinct }
import ./queue { Queue, Ticket }
import ./rates { EarlyVerdicts, Rates }
import ./tally { Tally }

// An item and its class, as they were submitted.
pub data Submission { item: Text, class: Text }

// `place` is where the item's verdict goes in its class's history.
pub data Entry { ticket: Ticket, place: Size }

pub type Backlog {
  pub readonly rates: Rates,
  // Each item has an entry here, whether or not its ticket is in the queue.
  pub readonly entries: Map<Text, Entry> = Map(),
  pub readonly queue: Queue = Queue.new(),
}
  claim every item, entry in @entries { entry.ticket.item == item }
  claim every item, one in @entries {
    every other, two in @entries { other == item or two.ticket.arrival != one.ticket.arrival }
  }

  // Each item's verdict is awaited, at a place of its own.
  claim every _, entry in @entries { @rates.awaits(entry.ticket.class, entry.place) }
  claim every item, one in @entries {
    every other, two in @entries {
      other == item or two.ticket.class != one.ticket.class or two.place != one.place
    }
  }

  claim every item: Text {
    if @queue.tickets.get(item) is some(ticket) { @entries.get(item)?.ticket == ticket }
  }

  // The queue's copy of a rate is never out of date.
  claim every class: Text {
    if @queue.risk_of(class) is some(class_risk) { identical(class_risk, @rates.of(class)) }
  }

pub fn Backlog.new() -> Backlog { Backlog { rates: Rates.new() } }

// Builds a backlog from a save, and queues the items that wait in its ledger.
pub fn Backlog.restore(
  undecided: [Submission],
  take tallies: Map<Text, Tally>,
  early: EarlyVerdicts,
  ledger: Ledger,
) -> Backlog {
  proved require every i in 0..undecided.size {
    every j in 0..i { undecided[i].item != undecided[j].item }
  }

  claim identical(result.rates.tallies, old tallies)
  claim result.is_numbered_as(undecided) and result.queues_as(ledger)

  var backlog = Backlog { rates: Rates.new(tallies) }
  for arrival, submission in undecided {
    invariant backlog.is_numbered_as(undecided[..arrival]) and backlog.queues_as(ledger)

    Submission { item, class } = submission
    place = backlog.rates.readmit(item, class, early)
    backlog.entries[item] = Entry { ticket: Ticket { item, class, arrival }, place }
    if ledger.statuses.get(item) is some(:waiting) { backlog.enqueue(item) }
  }

  backlog
}

pub fn Backlog.rate_of(self, item: Str) -> F64 {
  proved require @entries.has(item)

  @rates.of(@entries[item].ticket.class)
}

// Returns every item, in the order of arrival.
pub fn Backlog.submissions(self) -> List<Submission> {
  claim @is_listed_by(result)

  var entries = @entries.values()
  entries.sort_by(entry => entry.ticket.arrival)
  entries.map(entry => Submission { item: entry.ticket.item, class: entry.ticket.class })
}

// Gives an item its ticket. It isn't in the queue yet.
pub fn Backlog.admit(edit self, item: Str, class: Str, arrival: Int) {
  proved require not @entries.has(item)
  proved require every _, earlier in @entries { earlier.ticket.arrival < arrival }
  claim @ticket(item) is some(ticket) and ticket.class == class and ticket.arrival == arrival
  claim @entries.size == old @entries.size + 1 and identical(@rates.tallies, old @rates.tallies)
  claim every other: Text {
    other == item or @entries.get(other) == (old @entries).get(other)
  }

  place = @rates.admit(class)
  @entries[item] = Entry { ticket: Ticket { item, class, arrival }, place }
}

pub fn Backlog.early_verdicts(self) -> EarlyVerdicts {
  @rates.early_verdicts(@entries.filter_map((item, entry) => {
    verdicts = @rates.early_verdicts_behind(entry.ticket.class, entry.place)
    if verdicts.is_empty() { none } else { (copy item, verdicts) }
  }))
}

pub fn Backlog.enqueue(edit self, item: Str) {
  proved require @entries.has(item) and not @is_queued(item)
  claim every other: Text {
    @is_queued(other) == (other == item or (old self).is_queued(other))
  }

  // The queue has fewer items than a Map can hold.
  proof pigeonhole(@queue.tickets.keys(), name => name, @entries.keys())
  ticket = @entries[item].ticket
  @queue.add(ticket, @rates.of(ticket.class))
}

pub fn Backlog.enqueue_all(edit self, items: [Text]) {
  proved require are_distinct(items)
  proved require every item in items { @entries.has(item) and not @is_queued(item) }
  claim every other: Text {
    @is_queued(other) == ((old self).is_queued(other) or items.has(other))
  }

  for at, item in items {
    invariant every other: Text {
      @is_queued(other) == ((old self).is_queued(other) or items[..at].has(other))
    }

    @enqueue(item)
  }
}

pub fn Backlog.take_pool(edit self, limit: Int) -> List<Text> {
  require limit >= 1

  @queue.take_pool(limit)
}

// Drops the items that have got these verdicts, and learns from them.
pub fn Backlog.settle(edit self, verdicts: [Verdict]) {
  proved require every verdict in verdicts {
    @entries.has(verdict.item) and not @is_queued(verdict.item)
  }

  proved require every i in 0..verdicts.size {
    every j in 0..i { verdicts[i].item != verdicts[j].item }
  }

  claim identical(@queue.tickets, old @queue.tickets)
  claim only_drops(old self, self, verdicts)
  claim if verdicts.is_empty() { identical(@rates.tallies, old @rates.tallies) }

  var classes = Set<Text>()
  for at, verdict in verdicts {
    invariant identical(@queue.tickets, old @queue.tickets)
    invariant only_drops(old self, self, verdicts[..at])

    Entry { ticket, place } = @entries.swap_remove(verdict.item) else never
    @rates.record(ticket.class, place, is_bad: verdict.finding == :bad)
    classes.add(ticket.class)
  }

  // A class is recounted once, however many of these verdicts it has.
  for class in classes {
    @rates.recount(class)
    @queue.set_risk(class, @rates.of(class))
  }
}

// Drops an item, and learns nothing from it. Only proofs can ask the queue whether it has an item,
// so the caller has to say.
pub fn Backlog.withdraw(edit self, item: Str, is_queued: Bool) {
  proved require @entries.has(item) and is_queued == @is_queued(item)
  claim @queue.tickets == (old @queue.tickets).without(item)
  claim not @entries.has(item) and @entries.size == old @entries.size - 1
  claim every other: Text {
    other == item or @entries.get(other) == (old @entries).get(other)
  }

  claim every class: Text {
    @rates.tallies.get(class) == (old @rates.tallies).get(class)
      or ((old self).ticket(item)?.class == class and (old @rates).has_early_verdicts(class))
  }

  Entry { ticket, place } = @entries.swap_remove(item) else never
  if is_queued { @queue.remove(ticket) }
  @rates.withdraw(ticket.class, place)
  @queue.set_risk(ticket.class, @rates.of(ticket.class))
}

pub fn Backlog.set_tally(edit self, class: Str, tally: Tally) {
  @rates.set(class, tally)
  @queue.set_risk(class, @rates.of(class))
}

// The claims above are written in these terms.

// Whether just the items of these verdicts are gone, and the others are as they were.
spec fn only_drops(before: Backlog, after: Backlog, verdicts: [Verdict]) -> Bool {
  after.entries.size == before.entries.size - verdicts.size and every item: Text {
    if (any verdict in verdicts { verdict.item == item }) {
      not after.entries.has(item)
    } else {
      after.entries.get(item) == before.entries.get(item)
    }
  }
}

pub spec fn Backlog.ticket(self, item: Text) -> Ticket? { @entries.get(item)?.ticket }
pub spec fn Backlog.is_queued(self, item: Text) -> Bool { @queue.tickets.has(item) }

// Whether these are all of the items, once each, with their classes and in the order of arrival.
pub spec fn Backlog.is_listed_by(self, listed: [Submission]) -> Bool {
  (every found in listed { @ticket(found.item)?.class == found.class })
    and (every item, _ in @entries {
      any found in listed { found.item == item }
    })
    and every i in 0..listed.size {
      every j in 0..i { @arrival(listed[j].item) < @arrival(listed[i].item) }
    }
}

// Whether these are all of the items, with their classes, and each one's position is its arrival.
pub spec fn Backlog.is_numbered_as(self, listed: [Submission]) -> Bool {
  (every found in listed { @entries.has(found.item) }) and every item, entry in @entries {
    0 <= entry.ticket.arrival < listed.size
      and listed[entry.ticket.arrival].item == item
      and listed[entry.ticket.arrival].class == entry.ticket.class
  }
}

// Whether just those of its items that wait in this ledger are in the queue.
pub spec fn Backlog.queues_as(self, ledger: Ledger) -> Bool {
  every item: Text {
    @is_queued(item) == (@entries.has(item) and ledger.is_waiting(item))
  }
}

pub spec fn Backlog.arrival(self, item: Text) -> Int { @ticket(item)?.arrival else -1 }
