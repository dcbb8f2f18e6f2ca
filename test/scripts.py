#!/usr/bin/env python3
"""Runs the built program on real interpreters, and on programs that only name a script."""
import os
import time
import unittest
from pathlib import Path

from harness import TREE, ShopTest, reasons_in

SLEEP = "import time; print(flush=True); time.sleep(60)"
RUNNING = "it is running ./serve.py"


class Scripts(ShopTest):
    def setUp(self):
        super().setUp()
        Path("shop/serve.py").write_text(f"#!/usr/bin/env python3\n{SLEEP}\n")
        Path("shop/serve.py").chmod(0o755)
        Path("shop/run.sh").write_text("echo; sleep 60; echo done\n")

    def start(self, *command, **options):
        """Returns the PID once the command has printed a line."""
        process = self.spawn(*command, **options)
        process.stdout.readline()
        time.sleep(0.1)
        return process.pid

    def check_step(self, pid, step, reasons):
        for flags in [], TREE:
            self.assertEqual(reasons_in(self.check([pid], 1, [step], flags=flags)), reasons)

    def test_script_by_any_path(self):
        os.symlink("shop", "current")
        for command in (
                ["shop/serve.py"], ["python3", "-u", "shop/serve.py"],
                ["python3", os.path.abspath("shop/serve.py")], ["python3", "current/serve.py"],
                ["python3", "shop-old/../shop/serve.py"]):
            with self.subTest(command):
                self.check_step(self.start(*command), "Quit", [RUNNING])

    def test_shell_script_is_open_too(self):
        report = self.check([self.start("bash", "shop/run.sh")], 1, ["Quit"])
        self.assertEqual(reasons_in(report), ["it is running ./run.sh", "it has ./run.sh open"])

    def test_script_in_its_working_folder(self):
        pid = self.start("python3", "serve.py", cwd="shop")
        self.check_step(pid, "Quit", [RUNNING, "it is working in ./"])

    def test_siblings_hard_link(self):
        self.copy_by_links()
        self.check([self.start("python3", "shop-old/serve.py")], 0, [])
        self.check([self.start("python3", "shop-old/serve.py", "shop/notes.md")], 0, [])

    def test_code_that_is_no_path(self):
        for code in SLEEP, f"{SLEEP} # {'x' * 300}", f"{SLEEP} # {'x/' * 3000}":
            self.check([self.start("python3", "-c", code, "shop/notes.md")], 0, [])

    def test_viewer(self):
        pid = self.start("tail", "-f", "shop/serve.py")
        self.check_step(pid, "Close ./serve.py", ["it has ./serve.py open"])

    def test_standard_input_is_the_interpreters_own(self):
        pid = self.spawn("bash", "/dev/stdin").pid
        time.sleep(0.2)
        with open("shop/run.sh") as script:
            self.check([pid], 0, [], stdin=script)
        pid = self.start("sh", "-c", "exec bash /dev/stdin < shop/run.sh")
        self.assertIn("it is running ./run.sh", self.check([pid], 1, ["Quit"]))


unittest.main()
