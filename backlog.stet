// The items that are still to get a verdict, and the rates by which they're pooled.
//
// Its claims hold between any two of its calls, so the planner can bring it into line with the
// ledger one item at a time.
import ./ledger { are_distinct }
import ./queue { Queue, Ticket }
import ./rates { Rates, Tally }

// An item and its class, as they were submitted.
pub data Submission { item: Text, class: Text }

pub type Backlog {
  pub readonly rates: Rates,
  // Each item has a ticket here, whether or not it's in the queue.
  pub readonly tickets: Map<Text, Ticket> = Map(),
  pub readonly queue: Queue = Queue.new(),
}
  claim every item, ticket in @tickets { ticket.item == item }
  claim every item, ticket in @tickets {
    every other, its_ticket in @tickets { other == item or its_ticket.arrival != ticket.arrival }
  }

  claim every item: Text {
    if @queue.tickets.get(item) is some(ticket) { @tickets.get(item) == ticket }
  }

  // The queue's copy of a rate is never out of date.
  claim every class: Text {
    if @queue.risk_of(class) is some(class_risk) { identical(class_risk, @rates.of(class)) }
  }

pub fn Backlog.new(take tallies: Map<Text, Tally> = Map()) -> Backlog {
  Backlog { rates: Rates.new(tallies) }
}

pub fn Backlog.rate_of(self, item: Str) -> F64 {
  proved require @tickets.has(item)

  @rates.of(@tickets[item].class)
}

// Returns every item, in the order of arrival.
pub fn Backlog.submissions(self) -> List<Submission> {
  claim @is_listed_by(result)

  var tickets = @tickets.values()
  tickets.sort_by(ticket => ticket.arrival)
  tickets.map(ticket => Submission { item: ticket.item, class: ticket.class })
}

// Gives an item its ticket. It isn't in the queue yet.
pub fn Backlog.admit(edit self, ticket: Ticket) {
  proved require not @tickets.has(ticket.item)
  proved require every _, earlier in @tickets { earlier.arrival < ticket.arrival }

  @tickets[ticket.item] = ticket
}

pub fn Backlog.enqueue(edit self, item: Str) {
  proved require @tickets.has(item) and not @is_queued(item)
  claim every other: Text {
    @is_queued(other) == (other == item or (old self).is_queued(other))
  }

  // The queue has fewer items than a Map can hold.
  proof pigeonhole(@queue.tickets.keys(), name => name, @tickets.keys())
  ticket = @tickets[item]
  @queue.add(ticket, @rates.of(ticket.class))
}

pub fn Backlog.enqueue_all(edit self, items: [Text]) {
  proved require are_distinct(items)
  proved require every item in items { @tickets.has(item) and not @is_queued(item) }
  claim every other: Text {
    @is_queued(other) == ((old self).is_queued(other) or items.has(other))
  }

  for at, item in items {
    invariant every other: Text {
      @is_queued(other) == ((old self).is_queued(other) or items[..at].has(other))
    }

    @enqueue(item)
  }
}

pub fn Backlog.take_pool(edit self, limit: Int) -> List<Text> {
  require limit >= 1

  @queue.take_pool(limit)
}

// Drops an item that has got its verdict, and learns from that.
pub fn Backlog.settle(edit self, item: Str, is_bad: Bool) {
  proved require @tickets.has(item) and not @is_queued(item)
  claim identical(@queue.tickets, old @queue.tickets)
  claim not @tickets.has(item) and @tickets.size == old @tickets.size - 1
  claim every other: Text {
    other == item or @tickets.get(other) == (old @tickets).get(other)
  }

  ticket = @tickets.swap_remove(item) else never
  @rates.record(ticket.class, is_bad)
  @queue.set_risk(ticket.class, @rates.of(ticket.class))
}

// Drops an item from the queue, and learns nothing from it.
pub fn Backlog.withdraw(edit self, item: Str) {
  proved require @is_queued(item)
  claim @queue.tickets == (old @queue.tickets).without(item)
  claim not @tickets.has(item) and @tickets.size == old @tickets.size - 1
  claim every other: Text {
    other == item or @tickets.get(other) == (old @tickets).get(other)
  }

  @queue.remove(@tickets.swap_remove(item) else never)
}

pub fn Backlog.set_tally(edit self, class: Str, tally: Tally) {
  @rates.set(class, tally)
  @queue.set_risk(class, @rates.of(class))
}

pub spec fn Backlog.is_queued(self, item: Text) -> Bool { @queue.tickets.has(item) }

// Whether these are all of the items, once each, with their classes and in the order of arrival.
pub spec fn Backlog.is_listed_by(self, listed: [Submission]) -> Bool {
  (every found in listed { @tickets.get(found.item)?.class == found.class })
    and (every item, _ in @tickets {
      any found in listed { found.item == item }
    })
    and every i in 0..listed.size {
      every j in 0..i { @arrival(listed[j].item) < @arrival(listed[i].item) }
    }
}

pub spec fn Backlog.arrival(self, item: Text) -> Int { @tickets.get(item)?.arrival else -1 }
