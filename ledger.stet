// The record of where each item stands, what each test showed, and what follows from it.
//
// Every verdict is decided here. The ledger knows nothing about risk: its caller chooses who shares
// a pool and where a split falls, and no such choice can make a verdict wrong.

// The most items that one test can take.
pub type PoolLimit = Int where it >= 1

// Items to test together. Pools are numbered from 0, in the order that they're proposed.
pub data Pool { number: Int, items: List<Text> }

// A pool fails if any of its items is bad, and passes otherwise.
pub type Outcome = passed | failed

// A pool whose outcome has been reported.
pub data Test { items: List<Text>, outcome: Outcome }

pub type Finding = good | bad

pub data Verdict {
  item: Text,
  finding: Finding,
  // The numbers of the pools that show it. For a good item, that's one pool that held it and
  // passed. For a bad item, it's one that held it and failed, and then the passing pools, if any,
  // that cleared everything else in that one.
  tests: List<Int>,
}

// Why a call was refused. A refused call changes nothing.
pub type Refusal = duplicate_item(Text) | unknown_pool(Int) | already_reported(Int)

pub Refusal is Shown {
  fn text(self) -> Text {
    match self {
      :duplicate_item(item) => "item {item} has already been submitted"
      :unknown_pool(number) => "pool {number} hasn't been proposed"
      :already_reported(number) => "pool {number} has already been reported"
    }
  }
}

// A held item belongs to the group with that number.
pub type Status = waiting | held(Int) | decided(Verdict)

// Items that are out of the queue until one pool, which has the group's number, is reported.
data Group {
  members: List<Text>,
  // The pool is this many of the first members, and the rest are the other half of a split. It's 0
  // until the pool is proposed.
  pool_size: Size,
  // The tests which show that some member is bad, as in a Verdict. A group from the queue has none.
  evidence: List<Int>,
}

// What one report settled, and which items it left to wait again.
pub data Progress { verdicts: List<Verdict>, returned: List<Text> }

pub type Ledger {
  pub readonly limit: PoolLimit,
  pub readonly statuses: Map<Text, Status> = Map(),
  pub readonly tests: Map<Int, Test> = Map(),
  pub readonly waiting: Size = 0,
  groups: Map<Int, Group> = Map(),
  // Groups get their numbers as they form, and are proposed in that order. So those from
  // `proposed` up to `numbered` are the suspects that are still to be split.
  proposed: Size = 0,
  numbered: Size = 0,
}

pub fn Ledger.new(limit: PoolLimit) -> Ledger { Ledger { limit } }

pub fn Ledger.admit(edit self, item: Str) fails Refusal {
  if @statuses.has(item) { fail :duplicate_item(item) }
  @statuses[item] = :waiting
  @waiting += 1
}

pub fn Ledger.verdict(self, item: Str) -> Verdict? {
  if @statuses.get(item) is some(:decided(verdict)) { verdict } else { none }
}

pub fn Ledger.unreported_pool(self, number: Int) -> Pool? {
  group = try @groups.get(number)
  if number < @proposed { Pool { number, items: group.members[..group.pool_size] } } else { none }
}

pub fn Ledger.unreported_pools(self) -> List<Pool> {
  @groups.keys().sorted().filter_map(number => @unreported_pool(number))
}

// Returns the oldest group that's known to hold a bad item and hasn't been split yet.
pub fn Ledger.next_suspects(self) -> [Text]? {
  if @proposed < @numbered { @groups[@proposed].members[..] } else { none }
}

// Proposes a pool of waiting items. Any suspects have to be split first.
pub fn Ledger.propose_waiting(edit self, items: [Text]) -> Pool {
  require @next_suspects() is none
  require 1 <= items.size <= @limit
  require @are_waiting(items) and not has_repeats(items)

  number = @numbered
  hold(edit @statuses, items, number)
  @groups[number] = Group { members: items, pool_size: items.size, evidence: [] }
  @waiting -= items.size
  @numbered += 1
  @proposed += 1
  Pool { number, items }
}

// Proposes the first `size` of the next suspects. The others are held until that's reported.
pub fn Ledger.propose_half(edit self, size: Size) -> Pool {
  require @next_suspects() is some(suspects) and 1 <= size < suspects.size

  number = @proposed
  edit group = @groups[number]
  group.pool_size = size
  @proposed += 1
  Pool { number, items: group.members[..size] }
}

pub fn Ledger.report(edit self, number: Int, outcome: Outcome) -> Progress fails Refusal {
  if not 0 <= number < @proposed { fail :unknown_pool(number) }
  if not @groups.has(number) { fail :already_reported(number) }

  group = @close(number, outcome)
  pool = group.members[..group.pool_size]
  other_half = group.members[group.pool_size..]
  match outcome {
    :passed => {
      var verdicts = @clear(pool, number)

      // The bad item has to be in the other half, so testing that whole would tell us nothing.
      if not other_half.is_empty() { verdicts += @suspect(other_half, group.evidence + [number]) }
      Progress { verdicts, returned: [] }
    }

    // This half explains the earlier failure, so the other is no more suspect than at the start.
    :failed => Progress { verdicts: @suspect(pool, [number]), returned: other_half }
  }
}

// Records a group's test and breaks the group up. Its members wait, unless the test says more.
fn Ledger.close(edit self, number: Int, outcome: Outcome) -> Group {
  group = @groups.swap_remove(number) else panic("only an unreported pool is closed")
  @tests[number] = Test { items: group.members[..group.pool_size], outcome }
  for item in group.members { @statuses[item] = :waiting }
  @waiting += group.members.size
  group
}

fn Ledger.clear(edit self, items: [Text], passed_pool: Int) -> List<Verdict> {
  verdicts = items.map(item => Verdict { item, finding: :good, tests: [passed_pool] })
  for verdict in verdicts { @decide(verdict) }
  verdicts
}

// Follows up items of which at least one is bad. One alone gets its verdict, and more await a
// split.
fn Ledger.suspect(edit self, items: [Text], evidence: [Int]) -> List<Verdict> {
  if items is [item] {
    verdict = Verdict { item, finding: :bad, tests: evidence }
    @decide(verdict)
    return [verdict]
  }

  hold(edit @statuses, items, @numbered)
  @groups[@numbered] = Group { members: items, pool_size: 0, evidence }
  @waiting -= items.size
  @numbered += 1
  []
}

fn Ledger.decide(edit self, verdict: Verdict) {
  @statuses[verdict.item] = :decided(verdict)
  @waiting -= 1
}

fn Ledger.are_waiting(self, items: [Text]) -> Bool {
  items.all(item => @statuses.get(item) is some(:waiting))
}

fn hold(edit statuses: Map<Text, Status>, items: [Text], number: Int) {
  for item in items { statuses[item] = :held(number) }
}

fn has_repeats(items: [Text]) -> Bool {
  var seen = Set<Text>()
  for item in items {
    if not seen.add(item) { return true }
  }

  false
}
