// Each item is named for its position, and items with the same risk share a class.
fn queue_of(risks: [F64]) -> Queue {
  var queue = Queue.new()
  for arrival, item_risk in risks {
    queue.add(Ticket { item: "{arrival}", class: "{item_risk}", arrival }, item_risk)
  }

  queue
}

fn Queue.drain(edit self, limit: Int) -> List<Text> {
  var pools = List<Text>()
  loop {
    items = @take_pool(limit)
    if items.is_empty() { return pools }
    pools.push(items.join(" "))
  }
}

// These are the best sizes for Golomb's code, which is the same problem.
test "a pool of one class grows until it's about as likely to fail as to pass" {
  (item_risk, size) = each((0.001, 693), (0.01, 69), (0.1, 7), (0.2, 3), (0.38, 2), (0.39, 1))
  var queue = queue_of(List.filled(700, item_risk))
  expect queue.take_pool(1000).size == size
}

test "safe items are pooled up to the limit, and risky ones are left alone" {
  var queue = queue_of([0.01, 0.5, 0.01, 0.5, 0.01, 0.01, 0.01])
  expect queue.drain(3) == ["0 2 4", "1", "3", "5 6"]
}

test "the oldest item leads, and the safest follow" {
  var queue = queue_of([0.2, 0.1, 0.1, 0.01, 0.01])
  expect queue.drain(4) == ["0 3 4 1", "2"]
}

test "a new risk applies to items that are already waiting" {
  var queue = queue_of([0.01, 0.02, 0.02, 0.01])
  queue.set_risk("0.02", 0.9)
  expect queue.drain(4) == ["0 3", "1", "2"]
}

test "an item can be removed from the front, the middle or the end of its line" {
  var queue = queue_of([0.01, 0.02, 0.01, 0.01, 0.01, 0.01, 0.02])
  for arrival in [0, 3, 5] {
    queue.remove(Ticket { item: "{arrival}", class: "0.01", arrival })
  }

  expect queue.drain(3) == ["1 2 4", "6"]
}

type Class = red | green | blue
type Percent = Int where 1 <= it <= 60
type SmallLimit = Int where 1 <= it <= 6
type Step = add(Class) | put_back | remove(u8) | set_risk(Class, Percent) | take_pool(SmallLimit)

// The next pool, from a list of the waiting items in the order that they arrived.
fn plain_pool(waiting: [Ticket], risks: Map<Text, F64>, limit: Int) -> List<Ticket> {
  oldest = waiting.first() else return []
  var pool: List<Ticket> = [oldest], pass_chance = 1.0 - risks[oldest.class]
  for ticket in waiting[1..].sorted_by(each => risks[each.class]) {
    with_it = pass_chance * (1.0 - risks[ticket.class])
    is_nearer_even = (with_it - 0.5).abs() < (pass_chance - 0.5).abs()
    are_both_safe = risks[oldest.class] < 0.382 and risks[ticket.class] < 0.382
    if pool.size == limit or not is_nearer_even or not are_both_safe { break }
    pool.push(ticket)
    pass_chance = with_it
  }

  pool
}

test "the queue agrees with a plain list" (start: List<Class>, steps: List<Step>) {
  var queue = Queue.new(), waiting = List<Ticket>(), taken = List<Ticket>()
  var risks = Map<Text, F64>.of_pairs([("red", 0.1), ("green", 0.1), ("blue", 0.01)])
  for arrival, step in start.map(class => Step.add(class)) + steps + [Step.take_pool(6)] {
    match step {
      :add(class) => {
        ticket = Ticket { item: "{arrival}", class: class.name, arrival }
        queue.add(ticket, risks[ticket.class])
        waiting.push(ticket)
      }
      :put_back => if taken.pop() is some(ticket) {
        queue.add(ticket, risks[ticket.class])
        waiting = (waiting + [ticket]).sorted_by(each => each.arrival)
      }
      :remove(pick) => if not waiting.is_empty() {
        queue.remove(waiting.remove(pick % waiting.size))
      }
      :set_risk(class, percent) => {
        risks[class.name] = F64(percent) / 100.0
        queue.set_risk(class.name, risks[class.name])
      }
      :take_pool(limit) => {
        pool = plain_pool(waiting, risks, limit)
        expect queue.take_pool(limit) == pool.map(ticket => ticket.item)
        waiting.retain(ticket => not pool.has(ticket))
        taken += pool
      }
    }
  }

  expect queue.drain(1) == waiting.map(ticket => ticket.item)
}
