#!/usr/bin/env python3
"""Runs the built program on real interpreters, and on programs that only name a script."""
import os
import shutil
import sys
import time
import unittest
from pathlib import Path

from harness import TREE, ShopTest, reasons_in

SLEEP = "import time; print(flush=True); time.sleep(60)"
RUNNING = "it is running ./serve.py"


class Scripts(ShopTest):
    def setUp(self):
        super().setUp()
        Path("shop/serve.py").write_text(f"#!/usr/bin/env python3\n{SLEEP}\n")
        Path("shop/serve.py").chmod(0o755)
        Path("shop/run.sh").write_text("echo; sleep 60; echo done\n")

    def start(self, *command, **options):
        """Returns the PID once the command has printed a line."""
        process = self.spawn(*command, **options)
        process.stdout.readline()
        time.sleep(0.1)
        return process.pid

    def check_step(self, pid, step, reasons):
        for flags in [], TREE:
            self.assertEqual(reasons_in(self.check([pid], 1, [step], flags=flags)), reasons)

    def test_script_by_any_path(self):
        os.symlink("shop", "current")
        for command in (
                ["shop/serve.py"], ["python3", "-u", "shop/serve.py"],
                ["python3", os.path.abspath("shop/serve.py")], ["python3", "current/serve.py"],
                ["python3", "shop-old/../shop/serve.py"]):
            with self.subTest(command):
                self.check_step(self.start(*command), "Quit", [RUNNING])

    def test_shell_script_is_open_too(self):
        report = self.check([self.start("bash", "shop/run.sh")], 1, ["Quit"])
        self.assertEqual(reasons_in(report), ["it is running ./run.sh", "it has ./run.sh open"])

    def test_script_in_its_working_folder(self):
        pid = self.start("python3", "serve.py", cwd="shop")
        self.check_step(pid, "Quit", [RUNNING, "it is working in ./"])

    def test_interpreter_that_an_upgrade_has_deleted(self):
        shutil.copy(sys.executable, "python3.99")
        pid = self.start("./python3.99", "shop/serve.py")
        os.remove("python3.99")
        self.check_step(pid, "Quit", [RUNNING])

    def test_rename_hides_a_script_unless_it_is_open(self):
        python, bash = self.start("python3", "shop/serve.py"), self.start("bash", "shop/run.sh")
        os.rename("shop", "retired")
        self.check([python], 0, [], folder="retired")
        report = self.check([bash], 1, ["Close ./run.sh"], folder="retired")
        self.assertEqual(reasons_in(report), ["it has ./run.sh open"])

    def test_no_option_is_understood(self):
        Path("viewer.py").write_text(SLEEP)
        self.check([self.start("python3", "-m", "viewer", "shop/notes.md")], 0, [])
        self.check([self.start("python3", "-W", "ignore", "shop/serve.py")], 0, [])
        pid = self.start("python3", "-mviewer", "shop/notes.md")
        self.check_step(pid, "Quit", ["it is running ./notes.md"])

    def test_helpers_script(self):
        p = self.start("python3", "-c", """
import subprocess
child = subprocess.Popen(['python3', 'shop/serve.py'], stdout=subprocess.PIPE)
child.stdout.readline()
with open('child', 'w') as file: file.write(str(child.pid))
print(flush=True)
child.wait()""")
        c = Path("child").read_text()
        self.check([p], 0, [])
        report = self.check([p], 1, ["Quit, and see that its helpers end too"], flags=TREE)
        self.assertIn(f"\npython3 (pid {p})\n  [ ] Quit", report)
        self.assertEqual(reasons_in(report), [f"python3 (pid {c}) is running ./serve.py"])

    def test_path_that_may_not_be_looked_up(self):
        shutil.copy("shop/serve.py", "shop-old")
        pid = self.start("python3", "shop-old/serve.py")
        os.chmod("shop-old", 0)
        gap = rf"couldn't be fully inspected.*\n  python3 \(pid {pid}\): .*: access is denied\n"
        self.assertRegex(self.check([pid], 3, []), gap)

    def test_siblings_hard_link(self):
        self.copy_by_links()
        self.check([self.start("python3", "shop-old/serve.py")], 0, [])
        self.check([self.start("python3", "shop-old/serve.py", "shop/notes.md")], 0, [])

    def test_code_that_is_no_path(self):
        for code in SLEEP, f"{SLEEP} # {'x' * 300}", f"{SLEEP} # {'x/' * 3000}":
            self.check([self.start("python3", "-c", code, "shop/notes.md")], 0, [])

    def test_viewer(self):
        pid = self.start("tail", "-f", "shop/serve.py")
        self.check_step(pid, "Close ./serve.py", ["it has ./serve.py open"])

    def test_standard_input_is_the_interpreters_own(self):
        pid = self.spawn("bash", "/dev/stdin").pid
        time.sleep(0.2)
        with open("shop/run.sh") as script:
            self.check([pid], 0, [], stdin=script)
        pid = self.start("sh", "-c", "exec bash /dev/stdin < shop/run.sh")
        self.assertIn("it is running ./run.sh", self.check([pid], 1, ["Quit"]))


unittest.main()
