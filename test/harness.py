"""Starts real processes that hold things, and runs the built program on just those."""
import ctypes
import os
import shutil
import signal
import subprocess
import sys
import tempfile
import time
import unittest
from pathlib import Path

PROGRAM = os.path.abspath(os.environ["PROGRAM"])
EACH = ["--each"]
TREE = ["--tree"]
DATA = "mmap.PROT_READ"
CODE = "mmap.PROT_READ | mmap.PROT_EXEC"
PR_CAPBSET_DROP = 24

# A holder calls ready() once it holds its files, and ends when its input closes.
HOLDER = """
import ctypes, mmap, os, sys, threading
libc = ctypes.CDLL(None)
libc.prctl(15, b"editor")  # PR_SET_NAME
def ready():
    print(os.getpid(), flush=True)
    sys.stdin.read()
    os._exit(0)
"""


def mapping(path, protection):
    """Returns code that maps a file and closes it, so that only the mapping holds it."""
    return f"""
with open({path!r}) as file:
    assert libc.mmap(None, 1, {protection}, mmap.MAP_PRIVATE, file.fileno(), 0) != -1"""


def drop_capabilities():
    """Makes the program meet an ordinary user's refusals, even if root runs the tests."""
    libc = ctypes.CDLL(None)
    for capability in range(64):
        libc.prctl(PR_CAPBSET_DROP, capability, 0, 0, 0)


def lines_after(prefix, report):
    return [line.removeprefix(prefix) for line in report.splitlines() if line.startswith(prefix)]


def steps_in(report):
    return lines_after("  [ ] ", report)


def reasons_in(report):
    return lines_after("      - ", report)


class ShopTest(unittest.TestCase):
    """Runs each test beside the folders shop and shop-old, which each have src and notes.md."""

    def setUp(self):
        top = tempfile.TemporaryDirectory(dir=os.getcwd())
        self.addCleanup(top.cleanup)
        self.addCleanup(os.chdir, os.getcwd())
        os.chdir(top.name)
        for folder in "shop", "shop-old":
            Path(folder, "src").mkdir(parents=True)
            Path(folder, "notes.md").write_text("notes\n")
        self.shop = os.path.realpath("shop")

    def copy_by_links(self):
        """Replaces shop-old with a copy of shop whose files are hard links."""
        shutil.rmtree("shop-old")
        subprocess.run(["cp", "-al", "shop", "shop-old"], check=True)

    def spawn(self, *command, **options):
        process = subprocess.Popen(
            command, stdin=subprocess.PIPE, stdout=subprocess.PIPE, start_new_session=True,
            preexec_fn=drop_capabilities, **options)
        self.addCleanup(process.communicate)
        self.addCleanup(os.killpg, process.pid, signal.SIGKILL)
        return process

    def start_holder(self, code):
        return self.spawn(sys.executable, "-c", f"{HOLDER}\n{code}\nready()")

    def hold(self, code):
        """Runs Python code in a new application, and returns the PID that reported ready."""
        return int(self.start_holder(code).stdout.readline())

    def wait_until(self, is_ready):
        """For a process that can't say when it's ready."""
        deadline = time.monotonic() + 60
        while not is_ready():
            self.assertLess(time.monotonic(), deadline)
            time.sleep(0.01)

    def survey(self, pids, folder="shop", flags=(), **options):
        return subprocess.run(
            [PROGRAM, *flags, folder, *map(str, pids)], capture_output=True, encoding="utf-8",
            preexec_fn=drop_capabilities, timeout=120, **options)

    def check(self, pids, exit_code, steps, folder="shop", **options):
        """Expects exactly these steps, and returns the report."""
        result = self.survey(pids, folder, **options)
        found = steps_in(result.stdout)
        self.assertEqual(
            (result.returncode, sorted(found), result.stderr), (exit_code, sorted(steps), ""),
            result.stdout)
        return result.stdout
