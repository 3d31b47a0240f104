// The items that are waiting for a pool, and the choice of which go next.
//
// A pool starts with the oldest item, so that nothing waits forever, and is filled with the safest
// ones. All the items of a class share a risk, so each class has a line of its own and only the
// front of each line is ranked. A change of risk then costs the same however many items wait.
import sorted { SortedMap }

import ./fronts { Fronts, Rank }
import ./risk

// `arrival` counts submissions. An item that comes back keeps it, and so keeps its place.
pub data Ticket { item: Text, class: Text, arrival: Int }

// The items of one class, by their arrivals.
type Line { risk: F64, items: SortedMap<Int, Text> = SortedMap.new() }
  claim @items.is_valid()

pub type Queue {
  // A class only has a line while it has items waiting.
  lines: Map<Text, Line> = Map(),
  fronts: Fronts = Fronts.new(),
  // The ticket of each item that waits.
  pub readonly tickets: ProofOnly<SpecMap<Text, Ticket>> = proof_only(SpecMap<Text, Ticket>()),
}
  // Each ticket is in its class's line, and the lines have no others.
  claim every item: Text {
    if @tickets.get(item) is some(ticket) {
      ticket.item == item
        and @lines.get(ticket.class) is some(line)
        and line.items.get(ticket.arrival) == item
    }
  }
  claim every class, line in @lines {
    every arrival: Int {
      if line.items.get(arrival) is some(item) { is_ticket_for(@tickets.get(item), class, arrival) }
    }
  }

  claim @lines.values().sum(line => line.items.size) == @tickets.size()

  // No two tickets arrived together, so one front can't take another's place in a ranking.
  claim every item: Text {
    every other: Text {
      if @tickets.get(item) is some(one) and @tickets.get(other) is some(two) {
        item == other or one.arrival != two.arrival
      }
    }
  }

  // Each line's front is ranked, and nothing else is.
  claim every _, line in @lines { not line.items.is_empty() }
  claim every class: Text { @fronts.ranks.get(class) == @lines.get(class)?.rank() }
  claim @fronts.count() == @lines.size

pub fn Queue.new() -> Queue {
  claim every item: Text { not result.tickets.has(item) }

  Queue {}
}

pub fn Queue.add(edit self, ticket: Ticket, class_risk: F64) {
  // A SortedMap panics beyond this size.
  proved require @tickets.size() < 1 << 48
  proved require not @tickets.has(ticket.item)
  proved require every item: Text { @tickets.get(item)?.arrival != ticket.arrival }
  claim never panics
  claim @tickets == (old @tickets).with_entry(ticket.item, ticket)
  claim has_new_risk(old self, self, ticket.class, class_risk)

  proof @fronts_have_tickets()
  edit line = @lines.get_or_insert(ticket.class, Line { risk: class_risk })
  if line.rank() is some(rank) { @fronts.remove(ticket.class, rank) }
  line.risk = class_risk
  line.add(ticket)
  @fronts.add(ticket.class, line.rank() else never)
  @tickets = proof_only(@tickets.with_entry(ticket.item, ticket))
}

// Takes one ticket out, from anywhere in its line.
pub fn Queue.remove(edit self, ticket: Ticket) {
  proved require @tickets.get(ticket.item) == ticket
  claim never panics
  claim @tickets == (old @tickets).without(ticket.item) and keeps_risks(old self, self)

  _ = @take_out(ticket.class, ticket.arrival)
}

pub fn Queue.set_risk(edit self, class: Str, class_risk: F64) {
  claim never panics
  claim identical(@tickets, old @tickets)
  claim has_new_risk(old self, self, class, class_risk)

  edit line = @lines.get(class) else return
  @fronts.remove(class, line.rank() else never)
  line.risk = class_risk
  @fronts.add(class, line.rank() else never)
}

// Removes and returns the items of the next pool. There are none only if the queue is empty.
pub fn Queue.take_pool(edit self, limit: Int) -> List<Text> {
  require limit >= 1
  claim never panics
  claim result.size <= limit
  claim if result.is_empty() {
    every item: Text { not (old @tickets).has(item) }
  }

  claim was_taken(old self, self, result) and keeps_risks(old self, self)
  claim result.size == 1 or every item in result { (old self).is_safe(item) }
  claim if result.first() is some(first) { (old self).is_oldest(first) }

  oldest = @fronts.oldest_class() else return []
  proof @fronts_are_oldest()
  var pool_risk = @lines[oldest].risk
  var items: List<Text> = [@take_front(oldest)]
  if risk.is_risky(pool_risk) { return items }

  while items.size < limit {
    invariant was_taken(old self, self, items) and keeps_risks(old self, self)

    // The oldest item stays first, whatever joins it.
    invariant items.size >= 1 and (old self).is_oldest(items[0])

    safest = @fronts.safest_class() else break
    item_risk = @lines[safest].risk
    if not risk.should_join(pool_risk, item_risk) { break }
    pool_risk = risk.combined(pool_risk, item_risk)
    items.push(@take_front(safest))
  }

  items
}

fn Queue.take_front(edit self, class: Str) -> Text {
  proved require @lines.has(class)
  claim never panics
  claim (old @tickets).get(result)?.class == class and @tickets == (old @tickets).without(result)
  claim keeps_risks(old self, self)
  claim (old @tickets).get(result)?.arrival == (old @lines)[class].rank()?.1

  @take_out(class, (@lines[class].rank() else never).1)
}

fn Queue.take_out(edit self, class: Str, arrival: Int) -> Text {
  proved require @lines.get(class) is some(found) and found.items.has(arrival)
  claim never panics
  claim is_ticket_for((old @tickets).get(result), class, arrival)
  claim @tickets == (old @tickets).without(result) and keeps_risks(old self, self)

  proof @fronts_have_tickets()
  edit line = @lines[class]
  @fronts.remove(class, line.rank() else never)
  item = line.remove(arrival)
  prove if line.rank() is some(rank) {
    line.items.get(rank.1) is some(next) and is_ticket_for(@tickets.get(next), class, rank.1)
  }

  if line.rank() is some(rank) { @fronts.add(class, rank) } else { _ = @lines.swap_remove(class) }
  @tickets = proof_only(@tickets.without(item))
  item
}

fn Line.rank(self) -> Rank? {
  claim if result is some(rank) {
    @items.has(rank.1) and every arrival: Int { not @items.has(arrival) or rank.1 <= arrival }
  } else {
    @items.is_empty() and every arrival: Int { not @items.has(arrival) }
  }

  (@risk.bits(), (try @items.first()).key)
}

fn Line.add(edit self, ticket: Ticket) {
  require @items.size < 1 << 48
  proved require not @items.has(ticket.arrival)
  claim never panics
  claim @items.size == old @items.size + 1 and @items.get(ticket.arrival) == ticket.item
  claim every other: Int {
    other == ticket.arrival or @items.get(other) == (old @items).get(other)
  }

  _ = @items.put(ticket.arrival, ticket.item)
}

fn Line.remove(edit self, arrival: Int) -> Text {
  proved require @items.has(arrival)
  claim never panics
  claim (old @items).get(arrival) == result
  claim @items.size == old @items.size - 1 and not @items.has(arrival)
  claim every other: Int {
    other == arrival or @items.get(other) == (old @items).get(other)
  }

  @items.remove(arrival) else never
}

// The claims above are written in these terms.

spec fn is_ticket_for(found: Ticket?, class: Text, arrival: Int) -> Bool {
  found is some(ticket) and ticket.class == class and ticket.arrival == arrival
}

// Whether these items were waiting and have been taken, once each, and all the others still wait.
pub spec fn was_taken(before: Queue, after: Queue, items: [Text]) -> Bool {
  (every i in 0..items.size {
    every j in 0..i { items[i] != items[j] }
  })
    and (every item in items { before.tickets.has(item) })
    and every item: Text {
      if items.has(item) {
        not after.tickets.has(item)
      } else {
        after.tickets.get(item) == before.tickets.get(item)
      }
    }
}

// A class only has a risk here while it has items waiting.
pub spec fn Queue.risk_of(self, class: Text) -> F64? { @lines.get(class)?.risk }

pub spec fn Queue.is_safe(self, item: Text) -> Bool {
  @tickets.get(item) is some(ticket)
    and @risk_of(ticket.class) is some(class_risk)
    and not risk.is_risky(class_risk)
}

// Whether each class that still has items waiting has the risk that it had.
pub spec fn keeps_risks(before: Queue, after: Queue) -> Bool {
  every class: Text {
    after.risk_of(class) is none or identical(after.risk_of(class), before.risk_of(class))
  }
}

// The same, except that this class has this risk.
pub spec fn has_new_risk(before: Queue, after: Queue, class: Text, class_risk: F64) -> Bool {
  every other: Text {
    if after.risk_of(other) is some(found) {
      if other == class {
        identical(found, class_risk)
      } else {
        identical(some(found), before.risk_of(other))
      }
    }
  }
}

pub spec fn Queue.is_oldest(self, item: Text) -> Bool {
  @tickets.get(item) is some(oldest) and every other: Text {
    if @tickets.get(other) is some(ticket) { oldest.arrival <= ticket.arrival }
  }
}

// A line is sorted, so no ticket is older than the front of its line.
proof fn Queue.fronts_are_oldest(self) {
  claim every item: Text {
    if @tickets.get(item) is some(ticket) {
      @fronts.ranks.get(ticket.class) is some(rank) and rank.1 <= ticket.arrival
    }
  }
}

proof fn Queue.fronts_have_tickets(self) {
  claim every class: Text {
    if @fronts.ranks.get(class) is some(rank) {
      @lines.get(class) is some(line)
        and line.items.get(rank.1) is some(item)
        and is_ticket_for(@tickets.get(item), class, rank.1)
    }
  }
}
