// The items that are waiting for a pool, and the choice of which go next.
//
// A pool starts with the oldest item, so that nothing waits forever, and is filled with the safest
// ones. All the items of a class share a risk, so each class has a line of its own and only the
// front of each line is ranked. A change of risk then costs the same however many items wait.
import sorted { SortedMap, SortedSet }
import ./risk

// `arrival` counts submissions. An item that comes back keeps it, and so keeps its place.
pub data Ticket { item: Text, class: Text, arrival: Int }

type Line { risk: F64, tickets: Heap<Ticket> = Heap() }

// A risk's bits, which sort as the risk does, and then an arrival.
type Rank = (u64, Int)

pub type Queue {
  // A class only has a line while it has items waiting.
  lines: Map<Text, Line> = Map(),
  // These have an entry for the front of each line. The first gives its class by its arrival.
  fronts_by_age: SortedMap<Int, Text> = SortedMap.new(),
  fronts_by_risk: SortedSet<Rank> = SortedSet.new(),
}

pub fn Queue.new() -> Queue { Queue {} }

pub fn Queue.add(edit self, ticket: Ticket, class_risk: F64) {
  @unrank(ticket.class)
  edit line = @lines.get_or_insert(ticket.class, Line { risk: class_risk })
  line.risk = class_risk
  line.tickets.push(ticket, is_older)
  @rank(ticket.class)
}

pub fn Queue.set_risk(edit self, class: Str, class_risk: F64) {
  if not @lines.has(class) { return }
  @unrank(class)
  @lines[class].risk = class_risk
  @rank(class)
}

// Removes and returns the items of the next pool. There are none only if the queue is empty.
pub fn Queue.take_pool(edit self, limit: Int) -> List<Text> {
  require limit >= 1
  claim result.size <= limit

  oldest = @fronts_by_age.first()?.value else return []
  var pool_risk = @lines[oldest].risk
  var items: List<Text> = [@take_front(oldest)]
  if risk.is_risky(pool_risk) { return items }

  while items.size < limit {
    safest = @safest_class() else break
    item_risk = @lines[safest].risk
    if not risk.should_join(pool_risk, item_risk) { break }
    pool_risk = risk.combined(pool_risk, item_risk)
    items.push(@take_front(safest))
  }

  items
}

fn Queue.safest_class(self) -> Text? {
  (_, arrival) = try @fronts_by_risk.first()
  @fronts_by_age.get(arrival) else panic("both rankings have every front")
}

fn Queue.take_front(edit self, class: Str) -> Text {
  @unrank(class)
  ticket = @lines[class].tickets.pop(is_older) else panic("a line is never empty")
  if @lines[class].tickets.is_empty() { _ = @lines.swap_remove(class) }
  @rank(class)
  ticket.item
}

// Every change to a line comes between `unrank` and `rank`.
fn Queue.unrank(edit self, class: Str) {
  rank = @front_rank(class) else return
  _ = @fronts_by_age.remove(rank.1)
  _ = @fronts_by_risk.remove(rank)
}

fn Queue.rank(edit self, class: Str) {
  rank = @front_rank(class) else return
  _ = @fronts_by_age.put(rank.1, class)
  _ = @fronts_by_risk.add(rank)
}

fn Queue.front_rank(self, class: Str) -> Rank? {
  line = try @lines.get(class)
  (line.risk.bits(), (try line.tickets.peek()).arrival)
}

fn is_older(a: Ticket, b: Ticket) -> Bool { a.arrival < b.arrival }
