#!/usr/bin/env python3
"""Tests the step for a crowded folder against the real kernel."""
import os
import signal
import unittest
from pathlib import Path

from harness import EACH, TREE, ShopTest

LAST_RESORT = "If an application has no way to leave or to close a file, quit it instead."


def opening(*paths):
    return f"kept = [open(b'shop/' + os.fsencode(path)) for path in {paths!r}]\n"


def data(names):
    return [f"data/{name}" for name in names]


def has_open(paths):
    return [f"it has ./{path} open" for path in paths]


def step(instruction, reasons):
    return f"  [ ] {instruction}\n" + "".join(f"      - {reason}\n" for reason in reasons)


def one_each(paths):
    return "".join(step(f"Close ./{path}", has_open([path])) for path in paths)


def under(folder, reasons, more):
    return step(f"Close everything under {folder}", reasons + [f"and {more} more"])


UNDER_DATA = under("./data/", has_open(data("abc")), 2)


class Crowds(ShopTest):
    def setUp(self):
        super().setUp()
        self.create("app.log", "data-old/a", *data("abcde"))

    def create(self, *paths):
        for path in paths:
            file = Path("shop", os.fsdecode(path))
            file.parent.mkdir(exist_ok=True)
            file.write_text("text\n")

    def holder(self, code):
        """Runs the code beside shop, in a process that then works in /."""
        return self.hold(f"{code}\nos.chdir('/')")

    def expect(self, pid, checklist, flags=TREE, ending=f"\n{LAST_RESORT}\n"):
        """Expects the whole report, which begins with this process's steps."""
        result = self.survey([pid], flags=flags)
        report = f"{self.shop} is in use.\n\neditor (pid {pid})\n{checklist}{ending}"
        self.assertEqual((result.returncode, result.stdout, result.stderr), (1, report, ""))

    def test_five_files(self):
        p = self.holder(opening(*data("edcba")))
        self.expect(p, UNDER_DATA)
        self.expect(p, UNDER_DATA, flags=[])
        self.expect(p, one_each(data("edcba")), flags=TREE + EACH)

    def test_six_holds_but_four_steps(self):
        p = self.holder(opening(*data("abcd")) + """
for file in kept[:2]:
    assert libc.mmap(None, 1, mmap.PROT_READ, mmap.MAP_PRIVATE, file.fileno(), 0) != -1""")
        steps = [f"Close ./{path}" for path in data("abcd")]
        report = self.check([p], 1, steps, flags=TREE)
        self.assertEqual(report.count("      - it has ./data/"), 6)
        self.assertEqual(self.check([p], 1, steps, flags=TREE + EACH), report)

    def test_other_steps_stay(self):
        others = ["data-old/a", "notes.md"]
        p = self.hold(opening(*data("abcde"), *others) + "os.chdir('shop/src')")
        leave = step("Leave the folder", ["it is working in ./src"])
        self.expect(p, leave + UNDER_DATA + one_each(others))

    def start_helper(self, code=""):
        """P has data/a, b and c open, and its child, which runs the code, has data/a, d and e."""
        helper = self.holder(f"""
{opening(*data("abc"))}
top = os.getcwd()
os.chdir('/')
if os.fork(): sys.stdin.read(); os._exit(0)
libc.prctl(15, b'worker')
os.chdir(top)
kept.clear()
{opening(*data("ade"))}
{code}""")
        self.addCleanup(os.kill, helper, signal.SIGKILL)
        return os.getsid(helper), helper

    def test_helper_counts_with_its_application(self):
        p, h = self.start_helper()
        holders = {p: "it", h: f"worker (pid {h})"}  # P's is the lower, unless PIDs wrap around.
        reasons = [f"{holders[pid]} has ./data/a open" for pid in sorted(holders)]
        self.expect(p, under("./data/", reasons + has_open(["data/b"]), 3))

    def test_child_in_its_own_group_counts_apart(self):
        p, h = self.start_helper("os.setpgid(0, 0)")
        report = self.check([p], 1, [f"Close ./{path}" for path in data("abcade")], flags=TREE)
        self.assertIn(f"\neditor (pid {p})\n{one_each(data('abc'))}\n", report)
        self.assertIn(f"\nworker (pid {h})\n{one_each(data('ade'))}\n", report)

    def test_deleted_file(self):
        p = self.holder(opening(*data("abcde")))
        os.remove("shop/data/a")
        reasons = ["it has ./data/a open (since deleted)"] + has_open(data("bc"))
        self.expect(p, under("./data/", reasons, 2))

    def test_given_folder(self):
        self.create("B", "a10", "a9")
        p = self.holder(opening("notes.md", "a9", "app.log", "a10", "B"))
        self.expect(p, under("./", has_open(["B", "a10", "a9"]), 2))

    def test_quitting_keeps_all_its_reasons(self):
        p = self.holder(opening(*data("abcde")) + """
sys.stdout = open(os.dup(1), 'w')
with open('shop/app.log', 'w') as log: os.dup2(log.fileno(), 1)""")
        reasons = ["it sends its output to ./app.log"] + has_open(data("abcde"))
        self.expect(p, step("Quit", reasons), ending="")

    def test_300_files_until_they_are_closed(self):
        paths = data(f"{n:03}" for n in range(300))
        self.create(*paths)
        process = self.start_holder(opening(*paths) + """
os.chdir('/')
print(flush=True)
sys.stdin.readline()
kept.clear()""")
        process.stdout.readline()
        self.expect(process.pid, under("./data/", has_open(paths[:3]), 297))
        # Descriptors, which start at 3 here, are listed as text, so 10 comes before 3.
        listed = [paths[number - 3] for number in sorted(range(3, 303), key=str)]
        self.expect(process.pid, one_each(listed), flags=TREE + EACH)

        process.stdin.write(b"\n")
        process.stdin.flush()
        process.stdout.readline()
        for flags in TREE, TREE + EACH:
            self.check([process.pid], 0, [], flags=flags)

    def test_subfolder_shares_the_step_but_the_open_folder_does_not(self):
        self.create("data/a-logs/x")
        p = self.holder("os.open('shop/data', 0)\n" + opening("data/a-logs/x", *data("abcde")))
        reasons = has_open(["data/a", "data/a-logs/x", "data/b"])
        self.expect(p, one_each(["data"]) + under("./data/", reasons, 3))

    def test_odd_names_are_ordered_by_their_bytes_and_then_escaped(self):
        paths = [b"x\n/" + name for name in (b"\xff", "é".encode(), b"\x80", b"\n", b"A")]
        self.create(*paths)
        reasons = has_open([r"x\n/\n", r"x\n/A", r"x\n/\x80"])
        self.expect(self.holder(opening(*paths)), under(r"./x\n/", reasons, 2))


unittest.main()
