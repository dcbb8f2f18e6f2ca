#!/usr/bin/env python3
"""Runs the built program many times on real processes that never pause."""
import collections
import shutil
import subprocess
import unittest

from harness import ShopTest


class BusyTest(ShopTest):
    def churn(self, code, setup=""):
        """Starts a process that repeats the code, and returns its PID."""
        return self.hold(f"""
import tempfile
{setup}
print(os.getpid(), flush=True)
while True:
    {code}""")

    def exit_codes(self, pid, runs):
        return collections.Counter(self.survey([pid]).returncode for _ in range(runs))

    def copy_by_links(self):
        shutil.rmtree("shop-old")
        subprocess.run(["cp", "-al", "shop", "shop-old"], check=True)


class Bystanders(BusyTest):
    def test_siblings_reader_with_temporary_files(self):
        self.copy_by_links()
        pid = self.churn("""
    with open('shop-old/notes') as file: text = file.read()
    with tempfile.TemporaryFile('w', dir='.') as scratch: scratch.write(text)""")
        codes = self.exit_codes(pid, 500)
        self.assertEqual(codes[1], 0)
        self.assertGreaterEqual(codes[0], 475)


unittest.main()
