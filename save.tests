import ./ledger { Finding, Group, Test, Verdict }
import ./pooling { Planner }

// It has each kind of verdict, group and item. Item a is good by [1], and b is bad by [0, 1]. Pool
// 3 is c, with d as its other half, and pool 4 is e and f. Then g and h are suspects, and i waits.
fn busy_planner() -> Planner {
  var planner = Planner.new(2)
  for item in "a b c d e f g h i".words() { planner.submit(item, "code") }
  planner.set_tally("code", Tally { good: 300, bad: 2 })
  for outcome in [pooling.Outcome.failed, :passed, :failed] {
    _ = planner.report(planner.next_pool() else panic("items wait"), outcome)
  }

  for _ in 0..2 { _ = planner.next_pool() }
  _ = planner.report(planner.next_pool() else panic("items wait"), :failed)
  planner
}

fn busy_save() -> Save {
  Save.read(busy_planner().save()) else panic("a save can be read")
}

// Items a and g are withdrawn, which breaks up the first and the last of four splits.
fn save_with_withdrawals() -> Save {
  var planner = Planner.new(2)
  for item in "a b c d e f g h".words() { planner.submit(item, "code") }
  while planner.next_pool() is not none {}
  for pool in planner.unreported_pools() { _ = planner.report(pool, :failed) }
  for item in ["a", "g"] { planner.withdraw(item) }
  Save.read(planner.save()) else panic("a save can be read")
}

// Items b and d have their verdicts, ahead of a and c, whose pools are out.
fn save_with_early_verdicts() -> Save {
  var planner = Planner.new(1)
  for item in "a b c d".words() { planner.submit(item, "code") }
  while planner.next_pool() is not none {}
  pools = planner.unreported_pools()
  _ = planner.report(pools[1], :passed)
  _ = planner.report(pools[3], :failed)
  Save.read(planner.save()) else panic("a save can be read")
}

type Forgery =
  | undecided_twice
  | decided_and_undecided
  | judged_twice
  | held_without_a_class
  | held_twice
  | gap_in_numbers
  | pool_both_out_and_reported
  | proposed_too_many
  | proposed_too_few
  | empty_pool
  | empty_reported_pool
  | pool_beyond_its_group
  | pool_over_the_limit
  | lone_suspect_without_confirming
  | suspects_without_evidence
  | suspects_of_another_pool
  | cleared_by_a_failure
  | cleared_by_no_test
  | passed_without_a_verdict
  | bad_by_no_test
  | bad_by_an_unknown_test
  | bad_without_the_pass
  | bad_though_it_passed
  | bad_without_being_confirmed
  | bad_by_failing_with_itself
  | withdrawn_and_waiting
  | withdrawn_and_in_a_pool
  | withdrawn_and_suspect
  | withdrawn_and_decided
  | bad_though_a_withdrawn_item_could_be
  | skipped_without_a_withdrawal
  | turn_far_ahead
  | skipped_a_proposed_pool
  | failed_alone_and_waiting
  | failed_alone_and_in_a_pool
  | failed_alone_and_suspect
  | failed_alone_and_withdrawn
  | failed_alone_and_never_submitted
  | failed_alone_and_good
  | failed_alone_and_bad_by_other_tests

fn Save.forge(edit self, forgery: Forgery) {
  edit record = @record
  match forgery {
    :undecided_twice => @undecided.push(Submission { item: "i", class: "docs" })
    :decided_and_undecided => @undecided.push(Submission { item: "a", class: "code" })
    :judged_twice => record.verdicts.push(Verdict { item: "a", finding: :good, tests: [1] })
    :held_without_a_class => @undecided.retain(each => each.item != "e")
    :held_twice => record.groups[4].members[0] = "c"
    :gap_in_numbers => _ = record.groups.swap_remove(4)
    :pool_both_out_and_reported => record.tests[4] = Test { items: ["e", "f"], outcome: :failed }
    :proposed_too_many => record.proposed += 1
    :proposed_too_few => record.proposed -= 1
    :empty_pool => record.groups[4] = Group { members: [], pool_size: 0, evidence: [] }
    :empty_reported_pool => {
      _ = record.groups.swap_remove(4)
      record.tests[4] = Test { items: [], outcome: :passed }
    }
    :pool_beyond_its_group => record.groups[3].pool_size = 3
    :pool_over_the_limit => {
      record.groups[4] = Group { members: ["e", "f", "i"], pool_size: 3, evidence: [] }
    }
    :lone_suspect_without_confirming => {
      record.tests[5].items = ["g"]
      record.groups[6].members = ["g"]
    }
    :suspects_without_evidence => record.groups[3].evidence = []
    :suspects_of_another_pool => record.groups[6].evidence = [2]
    :cleared_by_a_failure => record.verdicts[1] = Verdict { item: "b", finding: :good, tests: [0] }
    :cleared_by_no_test => record.verdicts[0].tests = []
    :passed_without_a_verdict => record.tests[1].items.push("i")
    :bad_by_no_test => record.verdicts[1].tests = []
    :bad_by_an_unknown_test => record.verdicts[1].tests.push(9)
    :bad_without_the_pass => record.verdicts[1].tests = [0]
    :bad_though_it_passed => record.tests[1].items.push("b")
    :bad_without_being_confirmed => record.confirms = true
    :bad_by_failing_with_itself => {
      record.confirms = true
      record.tests[0].items = ["b", "b"]
      record.verdicts[1].tests = [0]
    }
    :withdrawn_and_waiting => record.withdrawn.add("i")
    :withdrawn_and_in_a_pool => record.withdrawn.add("e")
    :withdrawn_and_suspect => record.withdrawn.add("g")
    :withdrawn_and_decided => record.withdrawn.add("a")
    :bad_though_a_withdrawn_item_could_be => {
      record.withdrawn.add("z")
      record.limit = 3
      record.tests[0].items.push("z")
    }
    :skipped_without_a_withdrawal => record.skipped = 1
    :turn_far_ahead => {
      record.withdrawn.add("z")
      record.skipped = 1 << 50
      record.groups[1 << 50] = record.groups.swap_remove(6) else panic("g and h are suspects")
    }
    :skipped_a_proposed_pool => {
      record.withdrawn.add("z")
      record.skipped = 1
      _ = record.groups.swap_remove(4)
    }
    :failed_alone_and_waiting => fail_alone(edit record, "i")
    :failed_alone_and_in_a_pool => fail_alone(edit record, "c")
    :failed_alone_and_suspect => fail_alone(edit record, "g")
    :failed_alone_and_withdrawn => {
      record.withdrawn.add("z")
      fail_alone(edit record, "z")
    }
    :failed_alone_and_never_submitted => fail_alone(edit record, "z")
    :failed_alone_and_good => fail_alone(edit record, "a")
    :failed_alone_and_bad_by_other_tests => fail_alone(edit record, "b")
  }
}

// Puts a failure of this item in the place of pool 4, whose own items then wait.
fn fail_alone(edit record: Record, item: Str) {
  _ = record.groups.swap_remove(4)
  record.tests[4] = Test { items: [item], outcome: :failed }
}

test "a forgery that breaks a rule is refused, though its checksum is right" {
  var forged = busy_save()
  _ = Planner.restore(forged.write())
  forged.forge(each(Forgery.all))
  expect Planner.restore(forged.write()) fails :unreadable_save(_)
}

// Checks the rules of a planner whose past is unknown, and then finishes its work.
fn check_rules(take planner: Planner, record: Record) {
  earlier = planner.verdicts_after(0)
  names = earlier.map(verdict => verdict.item) + planner.undecided_items().map(each => each.item)
  expect Set.of(names).size == names.size and not names.any(name => record.withdrawn.has(name))

  for number, found in record.tests {
    if found.items is [item] {
      finding: Finding = if found.outcome == :failed { :bad } else { :good }
      expect planner.verdict(item) == Verdict { item, finding, tests: [number] }
    }
  }

  while planner.next_pool() is not none {}
  while (planner.unreported_pools().first() else planner.next_pool()) is some(pool) {
    expect 1 <= pool.items.size <= record.limit
    _ = planner.report(pool, if pool.number % 2 == 0 { :failed } else { :passed })
  }

  verdicts = planner.verdicts_after(0)
  expect verdicts.first_items(earlier.size) == earlier
  expect verdicts.map(verdict => verdict.item).sorted() == names.sorted()
  for verdict in verdicts {
    tests = verdict.tests.map(number => planner.reported(number) else panic("it was reported"))
    cleared = tests.filter(each => each.outcome == :passed).flat_map(each => each.items)
    expect match verdict.finding {
      :good => cleared.has(verdict.item)
      :bad => tests[0].outcome == :failed
        and Set.of(tests[0].items).difference(Set.of(cleared)).keys() == [verdict.item]
    }
  }
}

test "contents with any one byte forged are refused, or keep the rules" {
  contents = bytes.encode(each(busy_save(), save_with_withdrawals(), save_with_early_verdicts()))
  for at in 0..contents.size {
    var changed = copy contents
    for byte in 0..256 {
      changed[at] = u8(byte)
      forged = envelope.wrap(changed)
      planner = Planner.restore(forged) catch :unreadable_save(_) { continue }
      check_rules(planner, Save.read(forged)?.record else panic("it was restored"))
    }
  }
}

// Checking each of these verdicts against the whole pool would take minutes.
test "a forgery that names one large pool again and again is refused at once" {
  names = List.filled_by(100_000, n => "{n}")
  var forged = busy_save()
  forged.record.limit = names.size
  forged.record.tests[0].items = names
  forged.record.tests[1].items = names
  forged.record.verdicts = names.map(item => Verdict { item, finding: :bad, tests: [0, 1] })
  expect Planner.restore(forged.write()) fails :unreadable_save(_)
}

test "a size that's larger than the contents is refused before any memory is taken for it" {
  // This is the start of a text, a list or a list of records, with a size of 2^40.
  huge: List<u8> = [each(u8(93), u8(125), u8(189)), 0, 0, 0, 0, 0, 1]
  contents = bytes.encode(busy_save())
  for at in 0..contents.size {
    forged = envelope.wrap(concat([contents[..at], huge, contents[at + 1..]]))
    expect Planner.restore(forged) fails :unreadable_save(_)
  }
}
