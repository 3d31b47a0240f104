// The items that have no verdict yet, and the rates by which they're pooled.
//
// Its claims hold between any two of its calls, so the planner can bring it into line with the
// ledger one item at a time.
import ./queue { Queue, Ticket }
import ./rates { Rates, Tally }

pub type Backlog {
  pub readonly rates: Rates = Rates.new(),
  // Each item has a ticket here, whether or not it's in the queue.
  pub readonly tickets: Map<Text, Ticket> = Map(),
  queue: Queue = Queue.new(),
}
  claim every item, ticket in @tickets { ticket.item == item }

pub fn Backlog.new() -> Backlog { Backlog {} }

pub fn Backlog.rate_of(self, item: Str) -> F64 {
  proved require @tickets.has(item)

  @rates.of(@tickets[item].class)
}

pub fn Backlog.admit(edit self, ticket: Ticket) {
  @tickets[ticket.item] = ticket
  @enqueue(ticket.item)
}

pub fn Backlog.enqueue(edit self, item: Str) {
  proved require @tickets.has(item)

  ticket = @tickets[item]
  @queue.add(ticket, @rates.of(ticket.class))
}

pub fn Backlog.take_pool(edit self, limit: Int) -> List<Text> {
  require limit >= 1

  @queue.take_pool(limit)
}

// Drops an item that has got its verdict, and learns from that.
pub fn Backlog.settle(edit self, item: Str, is_bad: Bool) {
  proved require @tickets.has(item)
  claim not @tickets.has(item) and @tickets.size == old @tickets.size - 1
  claim every other: Text {
    other == item or @tickets.get(other) == (old @tickets).get(other)
  }

  ticket = @tickets.swap_remove(item) else never
  @rates.record(ticket.class, is_bad)
  @queue.set_risk(ticket.class, @rates.of(ticket.class))
}

pub fn Backlog.set_tally(edit self, class: Str, tally: Tally) {
  @rates.set(class, tally)
  @queue.set_risk(class, @rates.of(class))
}
