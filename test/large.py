#!/usr/bin/env python3
"""Runs the built program on a large folder, with many processes, threads and open files."""
import os
import shutil
import unittest
from pathlib import Path

from harness import EACH, TREE, ShopTest


class Large(ShopTest):
    def test_large_folder_and_many_holders(self):
        for package in range(100):
            os.mkdir(f"shop/{package}")
            for file in range(500):
                Path(f"shop/{package}/{file}").touch()
        pids = [self.spawn("cat", cwd=f"shop/{package}").pid for package in range(100)]
        pids.append(self.hold("""
kept = [open(f'shop/0/{file}') for file in range(500)]
for _ in range(100): threading.Thread(target=threading.Event().wait).start()"""))
        leave = ["Leave the folder"] * 100
        self.check(pids, 1, leave + [f"Close ./0/{n}" for n in range(500)], flags=EACH)
        self.check(pids, 1, leave + ["Close everything under ./0/"])

    def test_large_family(self):
        pid = self.hold("""
import subprocess
jobs = [subprocess.Popen(['cat'], cwd='shop' if n % 2 else '/') for n in range(500)]""")
        self.check([pid], 1, ["Leave the folder"], flags=TREE)
        report = self.check([pid], 0, [], folder="shop-old", flags=TREE)
        self.assertIn("is free of the 501 processes checked.", report)

    def test_many_hard_links(self):
        for n in range(400):
            for folder in "shop", "shop-old":
                os.link("shop/notes.md", f"{folder}/{n}")
        theirs = "kept = [open(f'shop-old/{n}') for n in range(400)]"
        ours = "also = [open(f'shop/{n}') for n in range(0, 400, 2)]"
        self.check([self.hold(theirs)], 0, [])
        steps = [f"Close ./{n}" for n in range(0, 400, 2)]
        self.check([self.hold(f"{theirs}; {ours}")], 1, steps, flags=EACH)

    def test_many_threads_that_share_deleted_files(self):
        pid = self.hold("""
kept = [open(f'shop/{file}', 'w') for file in range(50)]
for file in kept: os.remove(file.name)
for _ in range(100): threading.Thread(target=threading.Event().wait).start()""")
        # This readlink logs its runs, which mustn't grow with threads times files.
        script = f'#!/bin/sh\necho "$3" >>runs\nexec {shutil.which("readlink")} "$@"\n'
        Path("readlink").write_text(script)
        os.chmod("readlink", 0o755)
        steps = [f"Close ./{n}" for n in range(50)]
        self.check([pid], 1, steps, flags=EACH, env={"PATH": os.getcwd()})
        self.assertEqual(Path("runs").read_text().count("/fd/"), 50 + 100)


unittest.main()
