import random
import unittest
from concurrent.futures import ThreadPoolExecutor
from contextlib import suppress
from pathlib import Path

from stet_pooling import Finding, InvalidArgument, Outcome, Planner, Pool, Refusal
from stet_pooling import Submission, Tally, Verdict


def run_tests(planner, bad):
    verdicts = []
    while pool := planner.next_pool():
        outcome = Outcome.failed if bad.intersection(pool.items) else Outcome.passed
        verdicts += planner.report(pool, outcome)
    return verdicts


class PlannerTest(unittest.TestCase):
    def test_a_bad_item_is_found(self):
        planner = Planner(4)
        for item in "abcd":
            planner.submit(item, "code")
        self.assertEqual(run_tests(planner, {"d"})[-1], Verdict("d", Finding.bad, [0, 1, 2]))
        self.assertEqual(planner.reported(1).items, ["a", "b"])
        self.assertEqual(planner.tallies(), {"code": Tally(good=3, bad=1)})

    def test_a_last_suspect_can_be_confirmed(self):
        planner = Planner(4, confirm_last_suspect=True)
        for item in "abcd":
            planner.submit(item, "code")
        self.assertEqual(run_tests(planner, {"d"})[-1], Verdict("d", Finding.bad, [3]))

    def test_bad_calls_are_refused_and_leave_the_planner_usable(self):
        self.assertRaises(InvalidArgument, Planner, 0)
        planner = Planner(4)
        planner.submit("a", "code")
        self.assertRaises(Refusal.duplicate_item, planner.submit, "a", "code")
        self.assertRaises(Refusal.unknown_pool, planner.report, Pool(0, ["a"]), Outcome.passed)
        self.assertRaises(InvalidArgument, planner.set_tally, "code", Tally(good=-1))
        self.assertEqual(run_tests(planner, set()), [Verdict("a", Finding.good, [0])])

    def test_a_late_result_is_refused_and_a_rebuilt_pool_is_accepted(self):
        earlier, planner = Planner(8), Planner(8)
        for item in ["login", "search"]:
            earlier.submit(item, "code")
        for item in ["login", "search", "billing"]:
            planner.submit(item, "code")
        late, pool = earlier.next_pool(), planner.next_pool()
        self.assertRaises(Refusal.wrong_items, planner.report, late, Outcome.passed)
        self.assertRaises(TypeError, planner.report, pool.number, Outcome.passed)

        verdicts = planner.report(Pool(0, ["billing", "login", "search"]), Outcome.passed)
        self.assertEqual([verdict.item for verdict in verdicts], pool.items)
        self.assertRaises(Refusal.already_reported, planner.report, pool, Outcome.passed)

    def test_an_item_can_be_withdrawn_and_each_refusal_has_its_own_name(self):
        planner = Planner(2)
        for item in "abcde":
            planner.submit(item, "code")
        planner.report(planner.next_pool(), Outcome.passed)
        planner.next_pool()
        self.assertRaisesRegex(Refusal.unknown_item, "z", planner.withdraw, "z")
        self.assertRaisesRegex(Refusal.already_decided, "item a ", planner.withdraw, "a")
        self.assertRaisesRegex(Refusal.item_in_pool, "pool 1", planner.withdraw, "c")
        self.assertIsNone(planner.withdraw("e"))

        planner = Planner.restore(planner.save())
        self.assertIsNone(planner.withdraw("e"))
        self.assertRaises(Refusal.duplicate_item, planner.submit, "e", "code")
        self.assertEqual([each.item for each in planner.undecided_items()], ["c", "d"])

    def test_items_can_be_withdrawn_while_other_threads_test(self):
        items = [str(n) for n in range(10_000)]
        bad = set(items[::15])
        planner = Planner(16)
        for item in items:
            planner.submit(item, "code")

        def withdraw_some():
            withdrawn = []
            for item in items[::3]:
                with suppress(Refusal.already_decided, Refusal.item_in_pool):
                    planner.withdraw(item)
                    withdrawn.append(item)
            return withdrawn

        with ThreadPoolExecutor(5) as threads:
            withdrawer = threads.submit(withdraw_some)
            list(threads.map(lambda _: run_tests(planner, bad), range(4)))
        run_tests(planner, bad)
        verdicts, withdrawn = planner.verdicts_after(0), withdrawer.result()
        self.assertCountEqual([verdict.item for verdict in verdicts] + withdrawn, items)
        self.assertEqual({v.item for v in verdicts if v.finding == Finding.bad}, bad - set(withdrawn))

    def test_a_planner_carries_on_from_a_save(self):
        names = ["", "a\nb", "a\0b", '"', "\u00e9", "e\u0301"]
        original = Planner(2**63 - 1)
        for name in names:
            original.submit(name, name)
        original.set_tally("unused", Tally(good=2**63 - 1))
        pool = original.next_pool()

        planner = Planner.restore(original.save())
        self.assertEqual(planner.undecided_items(), [Submission(name, name) for name in names])
        self.assertEqual(planner.tallies(), {"unused": Tally(good=2**63 - 1)})
        verdicts = planner.report(pool, Outcome.passed)
        self.assertEqual(planner.verdicts_after(4), verdicts[4:])
        self.assertRaises(InvalidArgument, planner.verdicts_after, -1)
        self.assertEqual(original.unreported_pools(), [pool])

    def test_a_save_from_another_process_is_read_unless_it_is_damaged(self):
        saved = bytes.fromhex((Path(__file__).parents[2] / "tests/old_saves/format_1.hex").read_text())
        planner = Planner.restore(saved)
        self.assertEqual(planner.verdicts_after(1), [Verdict("b", Finding.bad, [0, 1])])
        for damaged in [b"", b"hello", saved[:-1], saved + b"\0"]:
            self.assertRaises(Refusal.unreadable_save, Planner.restore, damaged)

    def test_a_planner_can_be_saved_while_other_threads_use_it(self):
        items = [str(n) for n in range(5000)]
        planner = Planner(16)
        for item in items:
            planner.submit(item, "code")

        with ThreadPoolExecutor(4) as threads:
            testers = [threads.submit(run_tests, planner, set(items[::20])) for _ in range(4)]
            saves = [planner.save() for _ in range(20)]
        self.assertEqual(sum(len(tester.result()) for tester in testers), len(items))
        for restored in map(Planner.restore, saves):
            verdicts = restored.verdicts_after(0)
            self.assertEqual(verdicts, planner.verdicts_after(0)[: len(verdicts)])
            listed = verdicts + restored.undecided_items()
            self.assertEqual(sorted(each.item for each in listed), sorted(items))

    def test_threads_can_share_a_planner(self):
        items = [str(n) for n in range(20_000)]
        bad = set(random.Random(1).sample(items, 1000))
        planner = Planner(16)
        for item in items:
            planner.submit(item, "code")

        with ThreadPoolExecutor(8) as threads:
            shares = threads.map(lambda _: run_tests(planner, bad), range(8))
        verdicts = [verdict for share in shares for verdict in share]
        self.assertCountEqual([verdict.item for verdict in verdicts], items)
        self.assertEqual({v.item for v in verdicts if v.finding == Finding.bad}, bad)
