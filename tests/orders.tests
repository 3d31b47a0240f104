// Checks that what a planner learns depends on the items, and not on how their tests are scheduled.
import random

import pooling { Planner, Pool }

import ./helpers { restart }
import /test/truthful

data Item { class: Text, is_bad: Bool }

const classes: List<Text> = ["red", "green", "blue"]

// The true rates change twice, so old verdicts have to fade.
fn draw_items(edit rng: random.Rng) -> List<Item> {
  true_rates = [0.01, 0.03, 0.1, 0.3, 0.7]
  class_count = 1 + rng.below(classes.size)
  var items = List<Item>()
  for _ in 0..3 {
    rates = classes.map(_ => true_rates[rng.below(true_rates.size)])
    for _ in 0..rng.below(1500) {
      class = rng.below(class_count)
      items.push(Item { class: classes[class], is_bad: rng.chance(rates[class]) })
    }
  }

  items
}

type Order = oldest_first | newest_first | shuffled

data Schedule {
  most_out: Int,
  order: Order = :oldest_first,
  // In each round, this many items are submitted, and then up to this many pools are reported.
  arrivals: Int = 5000,
  reports: Int = 5000,
  restart_chance: F64 = 0.0,
}

fn draw_schedule(edit rng: random.Rng) -> Schedule {
  Schedule {
    most_out: [2, 8, 96, 5000][rng.below(4)],
    order: Order.all[rng.below(3)],
    arrivals: [20, 500, 5000][rng.below(3)],
    reports: [1, 30, 5000][rng.below(3)],
    restart_chance: 0.003,
  }
}

fn test_all(edit planner: Planner, items: [Item], schedule: Schedule, edit rng: random.Rng) {
  var running = List<Pool>(), bad = Set<Text>(), submitted = 0
  loop {
    for item in items[submitted..].first_items(schedule.arrivals) {
      planner.submit("{submitted}", item.class)
      if item.is_bad { bad.add("{submitted}") }
      submitted += 1
    }

    truthful.take_pools(edit planner, edit running, schedule.most_out)
    if running.is_empty() { return }

    for _ in 0..min(schedule.reports, running.size) {
      if rng.chance(schedule.restart_chance) { restart(edit planner) }
      pool = running.remove(match schedule.order {
        :oldest_first => 0
        :newest_first => running.size - 1
        :shuffled => rng.below(running.size)
      })

      _ = truthful.report(edit planner, pool, bad)
    }
  }
}

fn with_one_pool_out(items: [Item], edit rng: random.Rng) -> Planner {
  var planner = Planner.new(16)
  test_all(edit planner, items, Schedule { most_out: 1 }, edit rng)
  planner
}

type SmallLimit = Int where 1 <= it <= 40

test "any schedule ends with the tallies that one pool at a time gives" (
  seed: u32,
  limit: SmallLimit,
  confirms: Bool,
) {
  var rng = random.new(seed), planner = Planner.new(limit, confirms)
  items = draw_items(edit rng)
  schedule = draw_schedule(edit rng)
  test_all(edit planner, items, schedule, edit rng)
  expect planner.tallies() == with_one_pool_out(items, edit rng).tallies()
}

test "it ends with their rates even if each class has an older item that's never reported" (
  seed: u32,
  limit: SmallLimit,
  confirms: Bool,
) {
  var rng = random.new(seed), planner = Planner.new(limit, confirms)
  for class in classes {
    planner.submit("lost {class}", class)
    _ = planner.next_pool()
  }

  items = draw_items(edit rng)
  schedule = draw_schedule(edit rng)
  test_all(edit planner, items, schedule, edit rng)
  reference = with_one_pool_out(items, edit rng)
  for class in classes {
    expect 0.95 < planner.rate(class) / reference.rate(class) < 1.05
  }
}
