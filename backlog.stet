// The items that are still to get a verdict, and the rates by which they're pooled.
//
// Its claims hold between any two of its calls, so the planner can bring it into line with the
// ledger one item at a time.
import ./ledger { Verdict, are_distinct }
import ./queue { Queue, Ticket }
import ./rates { Rates }
import ./tally { Tally }

// An item and its class, as they were submitted.
pub data Submission { item: Text, class: Text }

// What a save needs to count again the verdicts that came ahead of an older item's.
pub data Provisional {
  // For an undecided item, whether each verdict is bad, up to its class's next undecided item.
  verdicts_after: Map<Text, List<Bool>> = Map(),
  // A class's tally without those verdicts, where that differs.
  counted: Map<Text, Tally> = Map(),
}

pub type Backlog {
  pub readonly rates: Rates,
  // Each item has a ticket here, whether or not it's in the queue.
  pub readonly tickets: Map<Text, Ticket> = Map(),
  pub readonly queue: Queue = Queue.new(),
}
  claim every item, ticket in @tickets { ticket.item == item }
  claim every item, ticket in @tickets {
    every other, its_ticket in @tickets { other == item or its_ticket.arrival != ticket.arrival }
  }

  // Each item's verdict is awaited, at a place of its own.
  claim every _, ticket in @tickets { @rates.awaits(ticket.class, ticket.place) }
  claim every item, ticket in @tickets {
    every other, its_ticket in @tickets {
      other == item or its_ticket.class != ticket.class or its_ticket.place != ticket.place
    }
  }

  claim every item: Text {
    if @queue.tickets.get(item) is some(ticket) { @tickets.get(item) == ticket }
  }

  // The queue's copy of a rate is never out of date.
  claim every class: Text {
    if @queue.risk_of(class) is some(class_risk) { identical(class_risk, @rates.of(class)) }
  }

pub fn Backlog.new(take tallies: Map<Text, Tally> = Map()) -> Backlog {
  Backlog { rates: Rates.new(tallies) }
}

pub fn Backlog.rate_of(self, item: Str) -> F64 {
  proved require @tickets.has(item)

  @rates.of(@tickets[item].class)
}

// Returns every item, in the order of arrival.
pub fn Backlog.submissions(self) -> List<Submission> {
  claim @is_listed_by(result)

  var tickets = @tickets.values()
  tickets.sort_by(ticket => ticket.arrival)
  tickets.map(ticket => Submission { item: ticket.item, class: ticket.class })
}

// Gives an item its ticket. It isn't in the queue yet.
pub fn Backlog.admit(edit self, item: Str, class: Str, arrival: Int) {
  proved require not @tickets.has(item)
  proved require every _, earlier in @tickets { earlier.arrival < arrival }
  claim @tickets.get(item) is some(ticket) and ticket.class == class and ticket.arrival == arrival
  claim @tickets.size == old @tickets.size + 1 and identical(@rates.tallies, old @rates.tallies)
  claim every other: Text {
    other == item or @tickets.get(other) == (old @tickets).get(other)
  }

  place = @rates.admit(class)
  @tickets[item] = Ticket { item, class, arrival, place }
}

// The order of these maps mustn't depend on the planner's past, or a restart would change a save.
pub fn Backlog.provisional(self) -> Provisional {
  verdicts_after = @tickets.filter_map((item, ticket) => {
    verdicts = @rates.histories[ticket.class].verdicts_after(ticket.place)
    if verdicts.is_empty() { none } else { (copy item, verdicts) }
  })

  counted = @rates.histories.filter_map((class, found) => {
    if found.counted == @rates.tally(class) { none } else { (copy class, found.counted) }
  })

  Provisional {
    verdicts_after: Map.of_pairs(verdicts_after.sorted_by(entry => entry.0[..])),
    counted: Map.of_pairs(counted.sorted_by(entry => entry.0[..])),
  }
}

// Puts back what a save has of this item's class, up to its next undecided item.
pub fn Backlog.restore_provisional(edit self, submission: Submission, saved: Provisional) {
  claim identical(@rates.tallies, old @rates.tallies)

  class = submission.class
  if saved.counted.get(class) is some(counted) { @rates.restore_counted(class, counted) }
  for is_bad in saved.verdicts_after.get(submission.item) else return {
    place = @rates.admit(class)
    @rates.record(class, place, is_bad)
  }
}

pub fn Backlog.enqueue(edit self, item: Str) {
  proved require @tickets.has(item) and not @is_queued(item)
  claim every other: Text {
    @is_queued(other) == (other == item or (old self).is_queued(other))
  }

  // The queue has fewer items than a Map can hold.
  proof pigeonhole(@queue.tickets.keys(), name => name, @tickets.keys())
  ticket = @tickets[item]
  @queue.add(ticket, @rates.of(ticket.class))
}

pub fn Backlog.enqueue_all(edit self, items: [Text]) {
  proved require are_distinct(items)
  proved require every item in items { @tickets.has(item) and not @is_queued(item) }
  claim every other: Text {
    @is_queued(other) == ((old self).is_queued(other) or items.has(other))
  }

  for at, item in items {
    invariant every other: Text {
      @is_queued(other) == ((old self).is_queued(other) or items[..at].has(other))
    }

    @enqueue(item)
  }
}

pub fn Backlog.take_pool(edit self, limit: Int) -> List<Text> {
  require limit >= 1

  @queue.take_pool(limit)
}

// Drops the items that have got these verdicts, and learns from them.
pub fn Backlog.settle(edit self, verdicts: [Verdict]) {
  proved require every verdict in verdicts {
    @tickets.has(verdict.item) and not @is_queued(verdict.item)
  }

  proved require every i in 0..verdicts.size {
    every j in 0..i { verdicts[i].item != verdicts[j].item }
  }

  claim identical(@queue.tickets, old @queue.tickets)
  claim only_drops(old self, self, verdicts)
  claim if verdicts.is_empty() { identical(@rates.tallies, old @rates.tallies) }

  var classes = Set<Text>()
  for at, verdict in verdicts {
    invariant identical(@queue.tickets, old @queue.tickets)
    invariant only_drops(old self, self, verdicts[..at])

    ticket = @tickets.swap_remove(verdict.item) else never
    @rates.record(ticket.class, ticket.place, is_bad: verdict.finding == :bad)
    classes.add(ticket.class)
  }

  // A class is recounted once, however many of these verdicts it has.
  for class in classes {
    @rates.recount(class)
    @queue.set_risk(class, @rates.of(class))
  }
}

// Drops an item from the queue, and learns nothing from it.
pub fn Backlog.withdraw(edit self, item: Str) {
  proved require @is_queued(item)
  claim @queue.tickets == (old @queue.tickets).without(item)
  claim not @tickets.has(item) and @tickets.size == old @tickets.size - 1
  claim every other: Text {
    other == item or @tickets.get(other) == (old @tickets).get(other)
  }

  ticket = @tickets.swap_remove(item) else never
  @queue.remove(ticket)
  @rates.withdraw(ticket.class, ticket.place)
  @queue.set_risk(ticket.class, @rates.of(ticket.class))
}

pub fn Backlog.set_tally(edit self, class: Str, tally: Tally) {
  @rates.set(class, tally)
  @queue.set_risk(class, @rates.of(class))
}

// The claims above are written in these terms.

// Whether just the items of these verdicts are gone, and the others are as they were.
spec fn only_drops(before: Backlog, after: Backlog, verdicts: [Verdict]) -> Bool {
  after.tickets.size == before.tickets.size - verdicts.size and every item: Text {
    if (any verdict in verdicts { verdict.item == item }) {
      not after.tickets.has(item)
    } else {
      after.tickets.get(item) == before.tickets.get(item)
    }
  }
}

pub spec fn Backlog.is_queued(self, item: Text) -> Bool { @queue.tickets.has(item) }

// Whether these are all of the items, once each, with their classes and in the order of arrival.
pub spec fn Backlog.is_listed_by(self, listed: [Submission]) -> Bool {
  (every found in listed { @tickets.get(found.item)?.class == found.class })
    and (every item, _ in @tickets {
      any found in listed { found.item == item }
    })
    and every i in 0..listed.size {
      every j in 0..i { @arrival(listed[j].item) < @arrival(listed[i].item) }
    }
}

pub spec fn Backlog.arrival(self, item: Text) -> Int { @tickets.get(item)?.arrival else -1 }
