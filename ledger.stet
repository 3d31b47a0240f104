// The record of where each item stands, what each test showed, and what follows from it.
//
// Every verdict is decided here. The ledger knows nothing about risk: its caller chooses who shares
// a pool and where a split falls, and no such choice can make a verdict wrong.

// The most items that one test can take.
pub type PoolLimit = Int where it >= 1

// Items to test together. Pools are numbered from 0, in the order that they're proposed.
pub data Pool { number: Int, items: List<Text> }

// A pool fails if any of its items is bad, and passes otherwise.
pub type Outcome = passed | failed

// A pool whose outcome has been reported.
pub data Test { items: List<Text>, outcome: Outcome }

pub type Finding = good | bad

pub data Verdict {
  item: Text,
  finding: Finding,
  // The numbers of the pools that show it. For a good item, that's one pool that held it and
  // passed. For a bad item, it's one that held it and failed, and then the passing pools, if any,
  // that cleared everything else in that one.
  tests: List<Int>,
}

// Why a call was refused. A refused call changes nothing.
pub type Refusal = duplicate_item(Text) | unknown_pool(Int) | already_reported(Int)

pub Refusal is Shown {
  fn text(self) -> Text {
    match self {
      :duplicate_item(item) => "item {item} has already been submitted"
      :unknown_pool(number) => "pool {number} hasn't been proposed"
      :already_reported(number) => "pool {number} has already been reported"
    }
  }
}

// A held item belongs to the group with that number.
pub type Status = waiting | held(Int) | decided(Verdict)

// Items that are out of the queue until one pool, which has the group's number, is reported.
data Group {
  members: List<Text>,
  // The pool is this many of the first members, and the rest are the other half of a split. It's 0
  // until the pool is proposed.
  pool_size: Size,
  // The tests which show that some member is bad, as in a Verdict. A group from the queue has none.
  evidence: List<Int>,
}

// What one report settled, and which items it left to wait again.
pub data Progress { verdicts: List<Verdict>, returned: List<Text> }

pub type Ledger {
  pub readonly limit: PoolLimit,
  pub readonly statuses: Map<Text, Status> = Map(),
  pub readonly tests: Map<Int, Test> = Map(),
  groups: Map<Int, Group> = Map(),
  // Groups get their numbers as they form, and are proposed in that order. So those from
  // `proposed` up to `numbered` are the suspects that are still to be split.
  proposed: Size = 0,
  numbered: Size = 0,
}

pub fn Ledger.new(limit: PoolLimit) -> Ledger { Ledger { limit } }

pub fn Ledger.admit(edit self, item: Str) fails Refusal {
  if @statuses.has(item) { fail :duplicate_item(item) }
  @statuses[item] = :waiting
}

pub fn Ledger.verdict(self, item: Str) -> Verdict? {
  if @statuses.get(item) is some(:decided(verdict)) { verdict } else { none }
}

pub fn Ledger.unreported_pool(self, number: Int) -> Pool? {
  group = try @groups.get(number)
  if number < @proposed { Pool { number, items: group.members[..group.pool_size] } } else { none }
}

pub fn Ledger.unreported_pools(self) -> List<Pool> {
  @groups.keys().sorted().filter_map(number => @unreported_pool(number))
}

// Returns the oldest group that's known to hold a bad item and hasn't been split yet.
pub fn Ledger.next_suspects(self) -> [Text]? {
  if @proposed < @numbered { @groups[@proposed].members[..] } else { none }
}

// Proposes a pool of waiting items. Any suspects have to be split first.
pub fn Ledger.propose_waiting(edit self, items: [Text]) -> Pool {
  require @next_suspects() is none
  require 1 <= items.size <= @limit

  number = @numbered
  for item in items {
    if @statuses.get(item) is not some(:waiting) { panic("only a waiting item can join a pool") }
    @statuses[item] = :held(number)
  }

  @groups[number] = Group { members: items, pool_size: items.size, evidence: [] }
  @numbered += 1
  @proposed += 1
  Pool { number, items }
}

// Proposes the first `size` of the next suspects. The others are held until that's reported.
pub fn Ledger.propose_half(edit self, size: Size) -> Pool {
  require @next_suspects() is some(suspects) and 1 <= size < suspects.size

  number = @proposed
  edit group = @groups[number]
  group.pool_size = size
  @proposed += 1
  Pool { number, items: group.members[..size] }
}

pub fn Ledger.report(edit self, number: Int, outcome: Outcome) -> Progress fails Refusal {
  if not 0 <= number < @proposed { fail :unknown_pool(number) }
  group = @groups.swap_remove(number) else fail :already_reported(number)
  pool = group.members[..group.pool_size]
  other_half = group.members[group.pool_size..]
  @tests[number] = Test { items: pool, outcome }

  match outcome {
    :passed => {
      var verdicts = pool.map(item => Verdict { item, finding: :good, tests: [number] })
      for verdict in verdicts { @statuses[verdict.item] = :decided(verdict) }

      // The bad item has to be in the other half, so testing that whole would tell us nothing.
      if not other_half.is_empty() { verdicts += @suspect(other_half, group.evidence + [number]) }
      Progress { verdicts, returned: [] }
    }
    :failed => {
      // This half explains the earlier failure, so the other is no more suspect than at the start.
      for item in other_half { @statuses[item] = :waiting }
      Progress { verdicts: @suspect(pool, [number]), returned: other_half }
    }
  }
}

// Follows up items of which at least one is bad. One alone gets its verdict, and more await a
// split.
fn Ledger.suspect(edit self, items: [Text], take evidence: List<Int>) -> List<Verdict> {
  if items is [item] {
    verdict = Verdict { item, finding: :bad, tests: evidence }
    @statuses[item] = :decided(verdict)
    return [verdict]
  }

  for item in items { @statuses[item] = :held(@numbered) }
  @groups[@numbered] = Group { members: items, pool_size: 0, evidence }
  @numbered += 1
  []
}
