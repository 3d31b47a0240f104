// The record of where each item stands, what each test showed, and what follows from it.
//
// Every verdict is decided here. The ledger knows nothing about risk: its caller chooses who shares
// a pool and where a split falls, and no such choice can make a verdict wrong.

part ledger_record

must not panic

// The most items that one test can take.
pub type PoolLimit = Int where it >= 1

// Items to test together. Each planner numbers its pools from 0, in the order that they're
// proposed, so a number alone doesn't say what was tested.
pub data Pool { number: Int, items: List<Text> }

// A pool fails if any of its items is bad, and passes otherwise.
pub type Outcome = passed | failed

// A pool whose outcome has been reported.
pub data Test { items: List<Text>, outcome: Outcome }

pub type Finding = good | bad

pub data Verdict {
  item: Text,
  finding: Finding,
  // The numbers of the pools that show it. For a good item, that's one pool that held it and
  // passed. For a bad item, it's one that held it and failed, and then the passing pools, if any,
  // that cleared everything else in that one.
  tests: List<Int>,
}

// Why a call was refused. A refused call changes nothing.
pub type Refusal =
  | duplicate_item(Text)
  | unknown_pool(Int)
  | already_reported(Int)
  | wrong_items(Int)
  // This holds the number of bytes that were given.
  | unreadable_save(Int)
  | unknown_item(Text)
  | already_decided(Text)
  // This holds the number of the pool, which is still out.
  | item_in_pool(Int)

pub Refusal is Shown {
  fn text(self) -> Text {
    match self {
      :duplicate_item(item) => "item {item} has already been submitted"
      :unknown_pool(number) => "pool {number} hasn't been proposed"
      :already_reported(number) => "pool {number} has already been reported"
      :wrong_items(number) => "pool {number} wasn't proposed with those items"
      :unreadable_save(size) => "this version can't read a save from those {size} bytes"
      :unknown_item(item) => "item {item} hasn't been submitted"
      :already_decided(item) => "item {item} already has its verdict"
      :item_in_pool(number) => "the item is in pool {number}, which hasn't been reported"
    }
  }
}

// A held item has its group's number, and its place among the members. A decided one has the
// verdict at that place.
pub type Status = waiting | held(Int, Int) | decided(Int)

// Items that are out of the queue until one pool is reported. Ledger says how groups are numbered.
pub data Group {
  members: List<Text>,
  // The pool is this many of the first members, and the rest are the other half of a split. It's 0
  // until the pool is proposed.
  pool_size: Size,
  // The tests which show that some member is bad, as in a Verdict. A group from the queue has none.
  evidence: List<Int>,
}

// What one report settled, and which items it left to wait again.
pub data Progress { verdicts: List<Verdict>, returned: List<Text> }

// Where an item stood when it was withdrawn. A suspect's case holds the others that were held with
// it, which now wait.
pub type Withdrawal = repeated | was_waiting | was_suspect(List<Text>)

// A group has two numbers in its life, and `groups` holds it under the one that it has now.
// - As it forms, it takes the next turn. Groups are proposed in the order of their turns.
// - When it's proposed, it takes its pool's number. A group from the queue is proposed as it forms.
//
// The two are the same until a withdrawal breaks up a group before its turn. That turn is skipped,
// but pools are numbered with no gaps, so each later group moves down when it's proposed.
//
// So numbers below `proposed` are pools, which are out or reported. Those from there to `next_turn`
// are free, and those from there to `formed` are turns, of suspects or else skipped.
pub type Ledger {
  pub readonly limit: PoolLimit,
  // Whether a last suspect is tested alone before it's called bad.
  pub readonly confirms: Bool,
  pub readonly statuses: Map<Text, Status> = Map(),
  // These have no status, and only their names are kept.
  pub readonly withdrawn: Set<Text> = Set(),
  pub readonly tests: Map<Int, Test> = Map(),
  // These are in the order that reports returned them.
  pub readonly verdicts: List<Verdict> = [],
  pub readonly waiting: Size = 0,
  groups: Map<Int, Group> = Map(),
  // How many pools have been proposed, which is the next pool's number.
  proposed: Size = 0,
  // The turn of the next suspects to be split or confirmed, or `formed` if there are none.
  next_turn: Size = 0,
  // How many groups have formed, which is the next group's turn.
  formed: Size = 0,
  // How many of those were broken up before their turns.
  skipped: Size = 0,
}
  claim @waiting == count_waiting(@statuses)
  claim every item in @withdrawn { not @statuses.has(item) }

  // Each number stands for something that's stored, so memory runs out before the numbers do.
  claim @formed == @groups.size + @tests.size + @skipped and @skipped <= @withdrawn.size
  claim every number in 0..@proposed { @groups.has(number) or @tests.has(number) }
  claim is_first_turn(@groups, @proposed, @formed, @next_turn)
  claim every number, _ in @tests { 0 <= number < @proposed and not @groups.has(number) }

  claim every _, found in @tests { 1 <= found.items.size <= @limit }

  // A held item is in exactly one group, once, and a group has no other items.
  claim every item, status in @statuses {
    if status is :held(number, at) {
      @groups.get(number) is some(group) and group.members.get(at) == item
    }
  }

  claim every number, group in @groups { holds(@statuses, number, group.members) }

  claim every number, group in @groups {
    0 <= number < @formed
      and group.pool_size <= group.members.size <= @limit
      and if number < @proposed {
        group.pool_size >= 1
      } else {
        group.pool_size == 0 and group.members.size >= if @confirms { 1 } else { 2 }
      }
  }

  // Items are only held outside a pool if their group is known to have a bad one.
  claim every _, group in @groups {
    group.pool_size == group.members.size or incriminates(@tests, group.evidence, group.members)
  }

  // A decided item has exactly one verdict in the list, and the list has no others.
  claim every item, status in @statuses {
    if status is :decided(at) { 0 <= at < @verdicts.size and @verdicts[at].item == item }
  }

  claim every at, verdict in @verdicts { @statuses.get(verdict.item) == Status.decided(at) }

  // A verdict is shown by the tests that it names.
  claim every verdict in @verdicts { supports(@tests, verdict) }

  // With confirming on, a bad verdict rests on one test, in which the item failed alone.
  claim every verdict in @verdicts { not @confirms or is_confirmed(@tests, verdict) }

pub fn Ledger.new(limit: PoolLimit, confirms: Bool) -> Ledger { Ledger { limit, confirms } }

pub fn Ledger.submitted_count(self) -> Int { @statuses.size + @withdrawn.size }

pub fn Ledger.admit(edit self, item: Str) fails Refusal {
  if @statuses.has(item) or @withdrawn.has(item) { fail :duplicate_item(item) }
  @statuses[item] = :waiting
  @waiting += 1
}

// Drops an item that's waiting or a suspect. A suspect may have been the bad one, so nothing is
// known any more against those that were held with it, and they wait again. Withdrawing it
// again changes nothing.
pub fn Ledger.withdraw(edit self, item: Str) -> Withdrawal fails Refusal {
  claim if fails Refusal(reason) { (old self).refuses_withdrawal(item, reason) }
  claim if succeeds { (old self).allows_withdrawal(item) }
  claim if fails or (old @withdrawn).has(item) { identical(self, old self) }
  claim settles_nothing(old self, self) and @submitted_count() == (old self).submitted_count()
  claim every number: Int {
    @unreported_pool(number) == (old self).unreported_pool(number)
  }

  claim if (old self).honors_tests() { @honors_tests() }
  claim @unsplit_count() <= (old self).unsplit_count()
  claim if succeeds {
    every name: Text {
      @withdrawn.has(name) == (name == item or (old @withdrawn).has(name))
        and @statuses.has(name) == (name != item and (old @statuses).has(name))
        and @is_waiting(name)
          == (name != item
            and ((old self).is_waiting(name) or (old self).suspects_with(item).has(name)))
    }
  }

  claim if succeeds { (old self).is_withdrawn_as(item, result) }

  if @withdrawn.has(item) { return :repeated }

  status = @statuses.get(item) else fail :unknown_item(item)
  withdrawal: Withdrawal = match status {
    :decided(_) => fail :already_decided(item)
    :waiting => :was_waiting
    :held(number, at) => {
      edit group = @groups[number]
      if at < group.pool_size { fail :item_in_pool(number) }
      var others = group.members.split_off(group.pool_size)
      group.evidence = []
      set_waiting(edit @statuses, others)
      @waiting += others.size
      _ = others.remove(at - group.pool_size)

      // With no pool out, nothing is left of the group.
      if number >= @proposed {
        _ = @groups.swap_remove(number)
        @skipped += 1
        @next_turn = first_turn(@groups, @next_turn, @formed)
      }

      :was_suspect(others)
    }
  }

  _ = @statuses.swap_remove(item)
  @waiting -= 1
  @withdrawn.add(item)
  withdrawal
}

pub fn Ledger.verdict(self, item: Str) -> Verdict? {
  if @statuses.get(item) is some(:decided(at)) { @verdicts[at] } else { none }
}

pub fn Ledger.unreported_pool(self, number: Int) -> Pool? {
  group = try @groups.get(number)
  if number < @proposed { Pool { number, items: group.members[..group.pool_size] } } else { none }
}

pub fn Ledger.unreported_pools(self) -> List<Pool> {
  @groups.keys().sorted().filter_map(number => @unreported_pool(number))
}

// Returns the oldest group that's known to hold a bad item and hasn't been split or confirmed yet.
pub fn Ledger.next_suspects(self) -> [Text]? {
  if @next_turn < @formed { @groups[@next_turn].members[..] } else { none }
}

// Proposes a pool of waiting items. Any suspects have to be proposed first.
pub fn Ledger.propose_waiting(edit self, items: [Text]) -> Pool {
  require @next_suspects() is none
  require 1 <= items.size <= @limit
  proved require @are_waiting(items) and are_distinct(items)
  claim @statuses.size == old @statuses.size
  claim result.items == items and proposes(old self, self, result)
  claim @unsplit_count() == 0 and (old self).unsplit_count() == 0
  claim only_holds(old @statuses, @statuses, items, result.number)

  number = @proposed
  set_held(edit @statuses, items, number)
  @groups[number] = Group { members: items, pool_size: items.size, evidence: [] }
  @waiting -= items.size
  @formed += 1
  @next_turn += 1
  @proposed += 1
  Pool { number, items }
}

// Proposes the first `size` of the next suspects, or a last suspect alone. Any others are held
// until that's reported.
pub fn Ledger.propose_suspects(edit self, size: Size) -> Pool {
  require @next_suspects() is some(suspects) and (size == 1 or 1 <= size < suspects.size)
  claim @statuses.size == old @statuses.size
  claim result.items.size == size and proposes(old self, self, result)
  claim @unsplit_count() == (old self).unsplit_count() - 1
  claim (old self).next_suspects() is some(before)
    and result.items + @other_half(result.number) == before
  claim every item: Text {
    @statuses.get(item) == (old @statuses).get(item)
      or (@statuses.get(item) is some(:held(_, _))
        and (old @statuses).get(item) is some(:held(_, _)))
  }

  // If an earlier turn was skipped, the group moves from its turn down to its pool's number.
  number = @proposed
  if @next_turn != number {
    moved = @groups.swap_remove(@next_turn) else panic("the next suspects have a group")
    set_held(edit @statuses, moved.members, number)
    @groups[number] = moved
  }

  @groups[number].pool_size = size
  @proposed += 1
  @next_turn = first_turn(@groups, @next_turn + 1, @formed)
  Pool { number, items: @groups[number].members[..size] }
}

// Returns the first number in this range that a group has, or `end` if there's none.
fn first_turn(groups: Map<Int, Group>, start: Size, end: Size) -> Size {
  proved require start <= end
  claim is_first_turn(groups, start, end, result)

  for number in start..end {
    if groups.has(number) { return number }
  }

  end
}

pub fn Ledger.report(edit self, tested: Pool, outcome: Outcome) -> Progress fails Refusal {
  claim match (old self).refusal(tested) {
    some(expected) => fails Refusal(reason) and reason == expected
    none => succeeds
  }

  claim if fails { identical(self, old self) }
  claim if succeeds { records(old self, self, tested.number, outcome) }
  claim if succeeds { settles(old self, self, result.verdicts) }
  claim if succeeds { @verdicts == old @verdicts + result.verdicts }
  claim if succeeds { clears_only(tested.items, outcome, result.verdicts) }
  claim if succeeds { decides_lone_item(tested, outcome, result.verdicts) }
  claim if succeeds { narrows(old self, self, tested.number, result.verdicts) }
  claim @statuses.size == old @statuses.size
  claim if (old self).honors_tests() { @honors_tests() }

  // Exactly the other half of a failed pool goes back to wait.
  claim if succeeds {
    if outcome == :failed {
      result.returned == (old self).other_half(tested.number)
    } else {
      result.returned.is_empty()
    }
  }

  claim if succeeds {
    are_distinct(result.returned)
      and every item in result.returned { not (old self).is_waiting(item) }
  }

  claim if succeeds {
    every item: Text {
      @is_waiting(item) == ((old self).is_waiting(item) or result.returned.has(item))
    }
  }

  number = tested.number
  proposed = @proposed_items(number) else fail :unknown_pool(number)

  // The items come first, since a caller takes "already reported" to mean that a retry went
  // through.
  if not are_same_items(tested.items, proposed) { fail :wrong_items(number) }
  if @tests.has(number) { fail :already_reported(number) }

  group = @close(number, outcome)
  pool = group.members[..group.pool_size]
  other_half = group.members[group.pool_size..]
  match outcome {
    :passed => {
      var verdicts = @clear(pool, number)

      // The bad item has to be in the other half, so that's suspect without a test of its own.
      if not other_half.is_empty() { verdicts += @suspect(other_half, group.evidence + [number]) }
      Progress { verdicts, returned: [] }
    }

    // This half explains the earlier failure, so the other is no more suspect than at the start.
    :failed => Progress { verdicts: @suspect(pool, [number]), returned: other_half }
  }
}

// Returns the items that a pool was proposed with, whether or not it has been reported since.
fn Ledger.proposed_items(self, number: Int) -> [Text]? {
  if @tests.get(number) is some(found) { return found.items[..] }
  group = try @groups.get(number)
  if number < @proposed { group.members[..group.pool_size] } else { none }
}

fn are_same_items(a: [Text], b: [Text]) -> Bool {
  claim result == is_permutation(a, b)

  // Most callers pass back the pool that they were given, which needs no sorting.
  a == b or (a.size == b.size and a.sorted() == b.sorted())
}

// Records a group's test and breaks the group up. Its members wait, unless the test says more.
fn Ledger.close(edit self, number: Int, outcome: Outcome) -> Group {
  proved require number < @proposed and @groups.has(number)
  claim result == (old @groups)[number]
  claim @tests.get(number) is some(added)
    and added.outcome == outcome
    and added.items == result.members[..result.pool_size]
  claim every other: Int {
    other == number or @tests.get(other) == (old @tests).get(other)
  }

  claim not @groups.has(number) and @unsplit_count() == (old self).unsplit_count()
  claim every other: Int {
    other == number or @groups.get(other) == (old @groups).get(other)
  }

  claim only_sets(old @statuses, @statuses, result.members, :waiting)
  claim result.pool_size == result.members.size
    or incriminates(@tests, result.evidence, result.members)

  group = @groups.swap_remove(number) else panic("only an unreported pool is closed")
  @tests[number] = Test { items: group.members[..group.pool_size], outcome }
  set_waiting(edit @statuses, group.members)
  @waiting += group.members.size
  group
}

fn Ledger.clear(edit self, items: [Text], passed_pool: Int) -> List<Verdict> {
  proved require are_distinct(items) and @are_waiting(items)
  proved require every item in items { clears(@tests, passed_pool, item) }
  claim result.size == items.size and @verdicts == old @verdicts + result
  claim every at, verdict in result {
    verdict.item == items[at]
      and verdict.finding == :good
      and verdict.tests == [passed_pool]
      and @statuses.get(items[at]) == Status.decided(old @verdicts.size + at)
  }

  claim every item: Text {
    items.has(item) or @statuses.get(item) == (old @statuses).get(item)
  }

  verdicts = items.map(item => Verdict { item, finding: :good, tests: [passed_pool] })
  for at, verdict in verdicts {
    invariant @verdicts == old @verdicts + verdicts[..at]
    invariant every item: Text {
      items[..at].has(item) or @statuses.get(item) == (old @statuses).get(item)
    }

    @decide(verdict)
  }

  verdicts
}

// Follows up items of which at least one is bad. One alone gets its verdict, unless it has to be
// confirmed first, and more await a split.
fn Ledger.suspect(edit self, items: [Text], evidence: [Int]) -> List<Verdict> {
  proved require 1 <= items.size <= @limit and are_distinct(items) and @are_waiting(items)
  proved require incriminates(@tests, evidence, items)
  proved require evidence.size > 1 or @tests[evidence[0]].items == items
  spec is_settled = items.size == 1 and (evidence.size == 1 or not (old @confirms))
  claim if is_settled {
    result.size == 1
      and result[0].item == items[0]
      and result[0].finding == :bad
      and result[0].tests == evidence
      and only_sets(old @statuses, @statuses, items, :decided(old @verdicts.size))
  } else {
    result.is_empty() and only_holds(old @statuses, @statuses, items, old @formed)
  }

  claim @verdicts == old @verdicts + result
  claim @formed == old @formed + if is_settled { 0 } else { 1 }
  claim @unsplit_count() == (old self).unsplit_count() + if is_settled { 0 } else { 1 }
  claim is_settled or @groups[old @formed].members == items
  claim every other: Int {
    other >= @proposed or @groups.get(other) == (old @groups).get(other)
  }

  // If the evidence has no passes, the pool that failed held just these items.
  if items is [item] and (evidence.size == 1 or not @confirms) {
    verdict = Verdict { item, finding: :bad, tests: evidence }
    @decide(verdict)
    return [verdict]
  }

  set_held(edit @statuses, items, @formed)
  @groups[@formed] = Group { members: items, pool_size: 0, evidence }
  @waiting -= items.size
  @formed += 1
  []
}

fn Ledger.decide(edit self, verdict: Verdict) {
  proved require @statuses.get(verdict.item) is some(:waiting) and supports(@tests, verdict)
  proved require not @confirms or is_confirmed(@tests, verdict)

  @statuses[verdict.item] = :decided(@verdicts.size)
  @verdicts.push(verdict)
  @waiting -= 1
}

fn set_held(edit statuses: Map<Text, Status>, items: [Text], number: Int) {
  spec were_waiting = every item in items { (old statuses).get(item) is some(:waiting) }
  spec were_held = every item in items { (old statuses).get(item) is some(:held(_, _)) }
  proved require are_distinct(items)
  claim only_holds(old statuses, statuses, items, number)
  claim if were_waiting or were_held { statuses.size == old statuses.size }
  claim if were_waiting {
    count_waiting(statuses) == count_waiting(old statuses) - items.size
  }

  claim if were_held { count_waiting(statuses) == count_waiting(old statuses) }

  for at, item in items {
    invariant only_holds(old statuses, statuses, items[..at], number)
    invariant if were_waiting { count_waiting(statuses) == count_waiting(old statuses) - at }
    invariant if were_held { count_waiting(statuses) == count_waiting(old statuses) }

    statuses[item] = :held(number, at)
  }
}

fn set_waiting(edit statuses: Map<Text, Status>, items: [Text]) {
  proved require are_distinct(items)
  proved require every item in items { statuses.get(item) is some(:held(_, _)) }
  claim only_sets(old statuses, statuses, items, :waiting) and statuses.size == old statuses.size
  claim count_waiting(statuses) == count_waiting(old statuses) + items.size

  for at, item in items {
    invariant only_sets(old statuses, statuses, items[..at], :waiting)
    invariant count_waiting(statuses) == count_waiting(old statuses) + at

    statuses[item] = :waiting
  }
}

// The claims above are written in these terms.

pub spec fn Ledger.is_waiting(self, item: Text) -> Bool { @statuses.get(item) is some(:waiting) }

pub spec fn Ledger.are_waiting(self, items: [Text]) -> Bool {
  every item in items { @is_waiting(item) }
}

pub spec fn Ledger.is_undecided(self, item: Text) -> Bool {
  @statuses.has(item) and @verdict(item) is none
}

pub spec fn Ledger.honors_tests(self) -> Bool { are_honored(@tests, @statuses, @verdicts) }

// Whether each item that passed, or was tested alone, has the verdict that this test gave.
spec fn are_honored(
  tests: Map<Int, Test>,
  statuses: Map<Text, Status>,
  verdicts: [Verdict],
) -> Bool {
  every number, found in tests {
    (found.outcome == :failed and found.items.size > 1) or every item in found.items {
      statuses.get(item) is some(:decided(at))
        and verdicts.get(at) is some(verdict)
        and (verdict.finding == :bad) == (found.outcome == :failed)
        and verdict.tests == [number]
    }
  }
}

// The suspects that were left out of this unreported pool.
pub spec fn Ledger.other_half(self, number: Int) -> [Text] {
  if @groups.get(number) is some(group) { group.members[group.pool_size..] } else { [] }
}

// The suspects that are held with this item and aren't in a pool that's out.
pub spec fn Ledger.suspects_with(self, item: Text) -> [Text] {
  if @statuses.get(item) is some(:held(number, _)) { @other_half(number) } else { [] }
}

pub spec fn Ledger.was_submitted(self, item: Text) -> Bool {
  @statuses.has(item) or @withdrawn.has(item)
}

// Whether this is a true reason to refuse to withdraw the item.
pub spec fn Ledger.refuses_withdrawal(self, item: Text, reason: Refusal) -> Bool {
  match reason {
    :unknown_item(named) => named == item and not @was_submitted(item)
    :already_decided(named) => named == item and @verdict(item) is not none
    :item_in_pool(number) => @unreported_pool(number) is some(pool) and pool.items.has(item)
    else => false
  }
}

// Whether there's no such reason.
pub spec fn Ledger.allows_withdrawal(self, item: Text) -> Bool {
  @was_submitted(item) and @verdict(item) is none and every number: Int {
    if @unreported_pool(number) is some(pool) { not pool.items.has(item) }
  }
}

// Whether this says truly where the item stands, and which others are held with it, in their order.
spec fn Ledger.is_withdrawn_as(self, item: Text, withdrawal: Withdrawal) -> Bool {
  suspects = @suspects_with(item)
  match withdrawal {
    :repeated => @withdrawn.has(item)
    :was_waiting => @is_waiting(item)
    :was_suspect(others) => suspects.find(item) is some(at)
      and others == suspects[..at] + suspects[at + 1..]
      and are_distinct(others)
      and (every name: Text { others.has(name) == (name != item and suspects.has(name)) })
      and every name in suspects { @statuses.get(name) is some(:held(_, _)) }
  }
}

// The first reason that there is to refuse a report of this pool, if there's any.
pub spec fn Ledger.refusal(self, tested: Pool) -> Refusal? {
  number = tested.number
  if @tests.get(number) is some(found) {
    if is_permutation(tested.items, found.items) {
      :already_reported(number)
    } else {
      :wrong_items(number)
    }
  } else if @unreported_pool(number) is some(pool) {
    if is_permutation(tested.items, pool.items) { none } else { :wrong_items(number) }
  } else {
    :unknown_pool(number)
  }
}

// Whether this pool is now out, and the others that are out are as they were.
spec fn proposes(before: Ledger, after: Ledger, pool: Pool) -> Bool {
  before.unreported_pool(pool.number) is none
    and after.unreported_pool(pool.number) == pool
    and every other: Int {
      other == pool.number or after.unreported_pool(other) == before.unreported_pool(other)
    }
}

// Whether this pool has become a test with this outcome, and all other pools and tests are as they
// were.
pub spec fn records(before: Ledger, after: Ledger, number: Int, outcome: Outcome) -> Bool {
  before.unreported_pool(number) is some(pool)
    and after.unreported_pool(number) is none
    and before.tests.get(number) is none
    and after.tests.get(number) is some(added)
    and added.items == pool.items
    and added.outcome == outcome
    and every other: Int {
      other == number
        or (after.tests.get(other) == before.tests.get(other)
          and after.unreported_pool(other) == before.unreported_pool(other))
    }
}

// Whether these are exactly the verdicts that are new, once each, with no item lost or added and no
// earlier verdict changed.
pub spec fn settles(before: Ledger, after: Ledger, verdicts: [Verdict]) -> Bool {
  (every verdict in verdicts {
    before.verdict(verdict.item) is none and after.verdict(verdict.item) == verdict
  })
    and (every i in 0..verdicts.size {
      every j in 0..i { verdicts[i].item != verdicts[j].item }
    })
    and every item: Text {
      after.statuses.has(item) == before.statuses.has(item)
        and (after.verdict(item) == before.verdict(item)
          or any verdict in verdicts { verdict.item == item })
    }
}

// Whether every item that these verdicts clear is one of those tested, and that test passed.
pub spec fn clears_only(tested: [Text], outcome: Outcome, verdicts: [Verdict]) -> Bool {
  every verdict in verdicts {
    if verdict.finding == :good { outcome == :passed and tested.has(verdict.item) }
  }
}

// Whether an item that was tested alone got its verdict from that test, and by no other.
pub spec fn decides_lone_item(tested: Pool, outcome: Outcome, verdicts: [Verdict]) -> Bool {
  if tested.items is [item] {
    verdicts.first() is some(verdict)
      and verdict.item == item
      and (verdict.finding == :bad) == (outcome == :failed)
      and verdict.tests == [tested.number]
  }
}

// Whether the tests that a verdict names are enough to show it.
pub spec fn supports(tests: Map<Int, Test>, verdict: Verdict) -> Bool {
  match verdict.finding {
    :good => verdict.tests.size == 1 and clears(tests, verdict.tests[0], verdict.item)
    :bad => incriminates(tests, verdict.tests, [verdict.item])
  }
}

// Whether a verdict is good, or else names just one test, in which its item failed alone.
spec fn is_confirmed(tests: Map<Int, Test>, verdict: Verdict) -> Bool {
  verdict.finding == :good
    or (verdict.tests.size == 1
      and tests.get(verdict.tests[0]) is some(found)
      and found.outcome == :failed
      and found.items == [verdict.item])
}

// Whether that pool held the item, and passed.
pub spec fn clears(tests: Map<Int, Test>, number: Int, item: Text) -> Bool {
  tests.get(number) is some(found) and found.outcome == :passed and found.items.has(item)
}

// Whether the first of these pools held the suspects and failed, and the others passed and cleared
// all of its other items.
pub spec fn incriminates(tests: Map<Int, Test>, evidence: [Int], suspects: [Text]) -> Bool {
  evidence.size >= 1
    and tests.get(evidence[0]) is some(failure)
    and failure.outcome == :failed
    and (every item in suspects { failure.items.has(item) })
    and (every at in 1..evidence.size {
      tests.get(evidence[at]) is some(later) and later.outcome == :passed
    })
    and every item in failure.items {
      suspects.has(item) or any number in evidence { clears(tests, number, item) }
    }
}

pub spec fn are_distinct(items: [Text]) -> Bool {
  every i in 0..items.size {
    every j in 0..i { items[i] != items[j] }
  }
}

spec fn is_first_turn(groups: Map<Int, Group>, start: Int, end: Int, turn: Int) -> Bool {
  start <= turn <= end
    and (turn == end or groups.has(turn))
    and every number in start..turn { not groups.has(number) }
}

spec fn count_waiting(statuses: Map<Text, Status>) -> Int {
  statuses.values().count(status => status is :waiting)
}

// Whether these items now have this status, and nothing else has changed.
spec fn only_sets(
  before: Map<Text, Status>,
  after: Map<Text, Status>,
  items: [Text],
  status: Status,
) -> Bool {
  every item: Text {
    if items.has(item) { after.get(item) == status } else { after.get(item) == before.get(item) }
  }
}

// Whether these items are held in this order by the group with this number.
spec fn holds(statuses: Map<Text, Status>, number: Int, members: [Text]) -> Bool {
  are_distinct(members)
    and every at, item in members { statuses.get(item) == Status.held(number, at) }
}

// Whether they now are, and nothing else has changed.
spec fn only_holds(
  before: Map<Text, Status>,
  after: Map<Text, Status>,
  items: [Text],
  number: Int,
) -> Bool {
  holds(after, number, items) and every item: Text {
    if items.has(item) {
      after.get(item) is some(:held(holder, _)) and holder == number
    } else {
      after.get(item) == before.get(item)
    }
  }
}

// How many groups of suspects are still to be split or confirmed.
pub spec fn Ledger.unsplit_count(self) -> Int {
  @groups.values().count(group => group.pool_size == 0)
}

// Whether a report gave some verdict, or else left its pool's own items as suspects to be split.
pub spec fn narrows(before: Ledger, after: Ledger, number: Int, verdicts: [Verdict]) -> Bool {
  after.unsplit_count() <= before.unsplit_count() + 1
    and if verdicts.is_empty() and before.unsplit_count() == 0 {
      after.next_suspects() is some(suspects) and suspects == after.tests[number].items
    }
}

// Whether the tests and verdicts are all as they were.
pub spec fn settles_nothing(before: Ledger, after: Ledger) -> Bool {
  identical(after.tests, before.tests)
    and after.verdicts == before.verdicts
    and every item: Text { after.verdict(item) == before.verdict(item) }
}

// With no item waiting, no suspects to split and no pool to report, every item has its verdict or
// was withdrawn.
pub proof fn Ledger.is_done_when_idle(self) {
  claim if @waiting == 0 {
    every item: Text { not @is_waiting(item) }
  }

  claim if @waiting == 0
      and @next_suspects() is none
      and (every number: Int { @unreported_pool(number) is none }) {
    every item: Text {
      if @statuses.has(item) { @verdict(item) is not none }
    }
  }

  prove every number, _ in @groups {
    @next_suspects() is not none or @unreported_pool(number) is not none
  }
}
