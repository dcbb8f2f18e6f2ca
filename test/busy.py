#!/usr/bin/env python3
"""Runs the built program many times on real processes that never pause."""
import collections
import os
import subprocess
import time
import unittest

from harness import TREE, ShopTest

RUNS = int(os.environ.get("RUNS", 40))  # slow/busy.sh asks for more.
WRITER = 'while read l; do echo "$l" >> out.txt; done < big.txt > {log}'
READER = "while read l; do read up < /proc/uptime; done < shop/big.txt"


class BusyTest(ShopTest):
    def churn(self, code, setup=""):
        """Starts a process that repeats the code, and returns its PID."""
        return self.hold(f"""
import tempfile
{setup}
print(os.getpid(), flush=True)
while True:
    {code}""")

    def start_loop(self, shell, loop, input):
        with open(input, "w") as numbers:
            subprocess.run(["seq", "8000000"], stdout=numbers, check=True)
        pid = self.spawn(shell, "-c", loop).pid
        time.sleep(0.5)
        return pid

    def exit_codes(self, pid, runs):
        return collections.Counter(self.survey([pid]).returncode for _ in range(runs))

    def check_held(self, pid, step, reason, runs=RUNS, flags=()):
        """Expects that no run says "free", and that nearly all find the one step."""
        results = [self.survey([pid], flags=flags) for _ in range(runs)]
        self.assertLessEqual({result.returncode for result in results}, {1, 3})
        reports = [result.stdout for result in results if result.returncode == 1]
        self.assertGreaterEqual(len(reports), runs * 0.95)
        for report in reports:
            self.assertEqual(report.count("  [ ] "), 1, report)
            self.assertIn(f"  [ ] {step}\n", report)
            self.assertIn(f"      - it {reason}\n", report)

    def check_free(self, pid, runs=RUNS):
        codes = self.exit_codes(pid, runs)
        self.assertEqual(codes[1], 0)
        self.assertGreaterEqual(codes[0], runs * 0.95)


class Holders(BusyTest):
    """A shell moves a descriptor to another number while one command's is redirected."""

    def test_scripts_output(self):
        pid = self.start_loop("bash", WRITER.format(log="shop/app.log"), "big.txt")
        for flags in [], TREE:
            self.check_held(pid, "Quit", "sends its output to ./app.log", flags=flags)

    def test_scripts_input_under_bash(self):
        pid = self.start_loop("bash", READER, "shop/big.txt")
        self.check_held(pid, "Close ./big.txt", "has ./big.txt open")

    def test_scripts_input_under_dash(self):
        pid = self.start_loop("dash", READER, "shop/big.txt")
        self.check_held(pid, "Close ./big.txt", "has ./big.txt open")

    def test_second_thread_that_keeps_moving_a_deleted_file(self):
        pid = self.hold("""
def hop(number):
    while True:
        moved = os.dup(number)
        os.close(number)
        number = moved
threading.Thread(target=hop, args=[os.open('shop/notes.md', os.O_RDONLY)]).start()
os.remove('shop/notes.md')""")
        self.assertLessEqual(set(self.exit_codes(pid, RUNS)), {1, 3})


class Bystanders(BusyTest):
    def test_siblings_reader_with_temporary_files(self):
        self.copy_by_links()
        pid = self.churn("""
    with open('shop-old/notes.md') as file: text = file.read()
    with tempfile.TemporaryFile('w', dir='.') as scratch: scratch.write(text)""")
        self.check_free(pid, runs=RUNS * 5 // 2)

    def test_script_whose_output_is_beside_the_folder(self):
        self.check_free(self.start_loop("bash", WRITER.format(log="app.log"), "big.txt"))


unittest.main()
