#!/usr/bin/env python3
"""Tests what keeps the program from giving a full answer, and what only seems to."""
import os
import subprocess
import unittest

from harness import PROGRAM, ShopTest


class Gaps(ShopTest):
    def test_process_that_refuses_inspection(self):
        secretive = self.hold("libc.prctl(4, 0)  # PR_SET_DUMPABLE")
        self.check([self.hold(""), secretive], 3, [])
        report = self.check([secretive, self.hold("os.chdir('shop')")], 1, ["Leave the folder"])
        self.assertRegex(report, rf"\(pid {secretive}\): .*access is denied")

    def test_unreadable_subfolder(self):
        pid = self.hold("file = open('shop/src/key', 'w')")
        os.chmod("shop/src", 0)
        self.check([self.hold("")], 3, [])
        self.check([pid], 1, ["Close ./src/key"])

    def test_report_that_cannot_be_written(self):
        with open("/dev/full", "w") as full:
            result = subprocess.run(
                [PROGRAM, "shop", str(self.hold(""))], stdout=full, stderr=subprocess.PIPE,
                timeout=120)
        self.assertEqual(result.returncode, 2)
        self.assertIn(b"the report was lost", result.stderr)

    def test_zombie_and_then_gone(self):
        pid = os.fork() or os._exit(0)
        os.waitid(os.P_PID, pid, os.WEXITED | os.WNOWAIT)
        self.check([pid], 0, [], folder=".")
        os.waitpid(pid, 0)
        self.check([pid], 3, [], folder=".")

    def test_open_file_elsewhere_that_is_said_to_be_missing(self):
        pid = self.hold("""
child = os.fork() or os._exit(0)
os.open(f'/proc/{child}/fd', os.O_PATH)
os.wait()""")
        self.check([pid], 0, [])

    def test_threads_and_descriptors_that_come_and_go(self):
        pid = self.hold("""
def churn():
    while True:
        thread = threading.Thread(target=lambda: open('shop-old/notes.md').close())
        thread.start()
        thread.join()
for _ in range(4): threading.Thread(target=churn).start()""")
        for _ in range(100):
            self.check([pid], 0, [])


unittest.main()
