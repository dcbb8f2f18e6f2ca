#!/usr/bin/env python3
"""Tests --tree against the real kernel. A whole machine's processes are only simulated."""
import os
import re
import signal
import subprocess
import unittest
from pathlib import Path

from harness import PROGRAM, TREE, ShopTest

FORK = "if os.fork() == 0: sys.stdin.read(); os._exit(0)\n"


def headings(report):
    return [int(pid) for pid in re.findall(r"^\S.* \(pid (\d+)\)$", report, re.MULTILINE)]


class FamilyTest(ShopTest):
    def free_of(self, processes):
        return f"{self.shop} is free of the {processes}.\n"

    def start_family(self):
        """P's child C has a file open, and C's second thread starts G, which works in shop/src."""
        g = self.hold("""
import subprocess
if os.fork(): sys.stdin.read(); os._exit(0)
os.setpgid(0, 0)
file = open('shop/notes.md')
def work():
    print(subprocess.Popen(['cat'], cwd='shop/src', start_new_session=True).pid, flush=True)
    threading.Event().wait()
threading.Thread(target=work).start()
threading.Event().wait()""")
        c = self.parent_of(g)
        for pid in c, g:
            self.addCleanup(os.kill, pid, signal.SIGKILL)
        return self.parent_of(c), c, g

    def parent_of(self, pid):
        return int(Path(f"/proc/{pid}/stat").read_bytes().rpartition(b")")[2].split()[1])


class Tree(FamilyTest):
    def test_descendants_in_any_group_or_session(self):
        p, c, g = self.start_family()
        self.assertEqual(self.check([p], 0, []), self.free_of("1 given process"))
        report = self.check([p], 1, ["Close ./notes.md", "Leave the folder"], flags=TREE)
        self.assertIn(f"(pid {c})\n  [ ] Close ./notes.md\n", report)
        self.assertIn(f"(pid {g})\n  [ ] Leave the folder\n", report)
        self.assertEqual(headings(report), sorted([c, g]))
        self.assertEqual(self.survey([g, c, p], flags=TREE).stdout, report)

    def test_each_is_checked_once_and_strangers_never(self):
        self.hold("file = open('shop/notes.md')")
        a = self.hold(f"{FORK}if os.fork(): sys.stdin.read(); os._exit(0)")
        p = self.parent_of(a)
        for pids in [p], [a, p]:
            report = self.check(pids, 0, [], flags=TREE)
            self.assertEqual(report, self.free_of("3 processes checked"))
        self.check([p, 1 << 30], 3, [], flags=TREE)
        self.assertEqual(self.survey([], flags=TREE).returncode, 2)

    def run_shell(self, script):
        return subprocess.run(
            ["sh", "-c", f"{script}; exit $?", PROGRAM], capture_output=True, encoding="utf-8",
            start_new_session=True, timeout=120)

    def test_program_does_not_find_itself(self):
        result = self.run_shell('(cd shop; exec "$0" --tree . $$ >report.txt)')
        self.assertEqual(result.returncode, 0)
        self.assertEqual(Path("shop/report.txt").read_text(), self.free_of("1 process checked"))

    def test_its_shell_counts_but_not_its_runs_of_readlink(self):
        result = self.run_shell('cd shop; exec 3>../gone; rm ../gone; "$0" --tree . $$')
        self.assertEqual(result.returncode, 1)
        self.assertEqual(
            [line for line in result.stdout.splitlines() if line.startswith(" ")],
            ["  [ ] Leave the folder", "      - it is working in ./"])

    def test_jobs_that_the_program_inherits_are_not_its_helpers(self):
        jobs = "sleep 2 >shop/app.log & a=$!; sleep 2 <shop/notes.md & sleep 1"
        for flags in "", "--tree":
            result = self.run_shell(f'{jobs}; exec "$0" {flags} shop $a $!')
            self.assertEqual(result.returncode, 1)
            self.assertEqual(re.sub(r" \(pid \d+\)", "", result.stdout), f"""\
{self.shop} is in use.

sleep
  [ ] Close ./notes.md
      - it has ./notes.md open

sleep
  [ ] Quit
      - it sends its output to ./app.log

If an application has no way to leave or to close a file, quit it instead.
""")

    def test_zombie_child_is_not_counted(self):
        p = self.hold("os.waitid(os.P_PID, os.fork() or os._exit(0), os.WEXITED | os.WNOWAIT)")
        self.assertEqual(self.check([p], 0, [], flags=TREE), self.free_of("1 process checked"))

    def test_orphan_is_no_longer_a_descendant(self):
        p = self.hold(f"""
if os.fork() == 0:
    os.chdir('shop')
    {FORK}    os._exit(0)
os.wait()""")
        self.assertEqual(self.check([p], 0, [], flags=TREE), self.free_of("1 process checked"))

    def test_short_jobs_that_come_and_go(self):
        p = self.hold("""
import subprocess, time
def churn():
    while True:
        subprocess.run(['sh', '-c', 'true | cat'])
        time.sleep(0.05)
for _ in range(2): threading.Thread(target=churn).start()""")
        for _ in range(100):
            self.check([p], 0, [], flags=TREE)


class Except(FamilyTest):
    def test_left_out_process_has_its_descendants_checked(self):
        p, c, g = self.start_family()
        report = self.check([p], 1, ["Leave the folder"], flags=TREE + ["--except", str(c)])
        self.assertEqual(headings(report), [g])
        self.assertTrue(report.endswith(f"\nLeft out at your request:\n  editor (pid {c})\n"))

        names = {c: "editor", g: "cat"}
        both = "".join(f"  {names[pid]} (pid {pid})\n" for pid in sorted(names))
        self.assertEqual(
            self.check([p], 0, [], flags=TREE + ["--except", str(g), "--except", str(c)]),
            self.free_of("1 process checked") + "\nLeft out at your request:\n" + both)

    def test_given_process_is_never_left_out(self):
        p, _, _ = self.start_family()
        steps = ["Close ./notes.md", "Leave the folder"]
        self.assertEqual(
            self.check([p], 1, steps, flags=TREE + ["--except", str(p)]),
            self.check([p], 1, steps, flags=TREE))

    def test_agent_that_forbids_inspection(self):
        agent = self.hold(r"""
if os.fork(): sys.stdin.read(); os._exit(0)
libc.prctl(15, b'agent\xff\n')
libc.prctl(4, 0)  # PR_SET_DUMPABLE""")
        p = self.parent_of(agent)
        name = r"agent\xff\n"
        self.assertIn(f"  {name} (pid {agent}): ", self.check([p], 3, [], flags=TREE))
        self.check([p], 3, [], flags=TREE + ["--except", "agent"])
        self.check([p], 0, [], flags=TREE + ["--except", name])
        self.assertEqual(self.survey([p], flags=TREE + ["--except", ""]).returncode, 2)


unittest.main()
