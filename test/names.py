#!/usr/bin/env python3
"""Tests holds on files that are renamed, have hard links or are deleted."""
import itertools
import os
import shutil
import unittest
from pathlib import Path

from harness import CODE, DATA, ShopTest, mapping, reasons_in


class Names(ShopTest):
    def test_sibling(self):
        for sibling in "shop-old", "shop2", "shop (deleted)":
            os.rename("shop-old", sibling)
            code = f"os.chdir({sibling!r}); kept = open('notes.md')" + mapping("notes.md", CODE)
            self.check([self.hold(code)], 0, [])
            os.rename(sibling, "shop-old")

    def test_renamed_file_and_folder(self):
        pids = [self.hold("file = open('shop/notes.md')"),
                self.hold(mapping("shop/notes.md", CODE))]
        os.rename("shop/notes.md", "shop/src/plan")
        os.rename("shop", "store")
        os.rename("shop-old", "shop")
        self.check(pids, 1, ["Close ./src/plan", "Quit"], folder="store")
        self.check(pids, 0, [])

    def test_renamed_during_the_run(self):
        pids = [self.hold("os.chdir('shop/src')"), self.hold("file = open('shop/notes.md')"),
                self.hold(mapping("shop/notes.md", DATA))]
        self.hold("""
def shuffle():
    while True:
        for old, new in ('src', 'lib'), ('notes.md', 'plan'), ('lib', 'src'), ('plan', 'notes.md'):
            os.rename(f'shop/{old}', f'shop/{new}')
threading.Thread(target=shuffle).start()""")
        for pid in pids * 100:
            result = self.survey([pid])
            self.assertIn(result.returncode, (1, 3), result.stdout)

    def test_file_moved_out_and_replaced(self):
        pid = self.hold("file = open('shop/notes.md')")
        os.rename("shop/notes.md", "notes.md")
        Path("shop/notes.md").touch()
        self.check([pid], 0, [])

    def test_hard_link(self):
        os.link("shop/notes.md", "alias")
        self.check([self.hold("file = open('alias')")], 0, [])

    def test_odd_bytes(self):
        path = b"shop/a\n\xff (deleted)"
        os.rename(b"shop/notes.md", path)
        for code in f"file = open({path!r})", mapping(path, DATA):
            self.check([self.hold(code)], 1, [r"Close ./a\n\xff (deleted)"])


class HardLinks(ShopTest):
    """Here shop-old is a copy of shop by `cp -al`."""

    def setUp(self):
        super().setUp()
        for folder in "shop/bin", "shop/lib":
            os.mkdir(folder)
        shutil.copy(shutil.which("cat"), "shop/bin/server")
        Path("shop/lib/libz.so").write_text("code\n")
        self.copy_by_links()

    def hold_open(self, *paths):
        return self.hold(f"kept = [open(path) for path in {paths!r}]")

    def test_siblings_program_library_and_document(self):
        code = "file = open('shop-old/notes.md')" + mapping("shop-old/lib/libz.so", CODE)
        pids = [self.spawn("shop-old/bin/server").pid, self.hold(code)]
        self.check(pids, 0, [])
        self.check(pids, 1, ["Quit", "Quit"], folder="shop-old")

    def test_siblings_program_that_reads_ours(self):
        with open("shop/bin/server") as ours:
            pid = self.spawn("shop-old/bin/server", pass_fds=[ours.fileno()]).pid
        report = self.check([pid], 1, ["Close ./bin/server"])
        self.assertEqual(reasons_in(report), ["it has ./bin/server open"])

    def test_open_by_both_names(self):
        for paths in itertools.permutations(["shop-old/notes.md", "shop/notes.md"]):
            report = self.check([self.hold_open(*paths)], 1, ["Close ./notes.md"])
            self.assertNotIn("shop-old", report)

    def test_siblings_descriptors_that_come_and_go(self):
        pid = self.hold("""
import time
def churn():
    while True:
        for path in 'shop-old/notes.md', 'shop-old/lib/libz.so':
            with open(path): time.sleep(0.001)
            time.sleep(0.001)
for _ in range(4): threading.Thread(target=churn).start()""")
        for _ in range(100):
            self.check([pid], 0, [])

    def test_each_name_inside_has_its_own_step(self):
        for name in "shop/todo.md", "shop/spare.md":
            os.link("shop/notes.md", name)
        helper = self.hold("""
notes, todo = open('shop/notes.md'), open('shop/todo.md')
if os.fork(): os.wait(); os._exit(0)
notes.close()""")
        pids = [os.getpgid(helper), helper]
        report = self.check(pids, 1, ["Close ./notes.md", "Close ./todo.md"])
        self.assertIn(f"""
  [ ] Close ./notes.md
      - it has ./notes.md open
  [ ] Close ./todo.md
      - it has ./todo.md open
      - editor (pid {helper}) has ./todo.md open

""", report)
        self.assertNotIn("spare.md", report)

    def test_quitting_has_reasons_for_each_name(self):
        for name in "shop/data", "shop/plugin":
            os.link("shop/bin/server", name)
        pid = self.hold(mapping("shop/data", DATA) + mapping("shop/plugin", CODE))
        self.assertCountEqual(
            reasons_in(self.check([pid], 1, ["Quit"])),
            ["it has ./data mapped into memory", "it has loaded the library ./plugin"])

    def test_deleted_name_inside_beside_one_that_is_held(self):
        os.link("shop/notes.md", "shop/todo.md")
        pid = self.hold_open("shop/notes.md", "shop/todo.md")
        os.remove("shop/notes.md")
        self.check([pid], 1, ["Close ./notes.md", "Close ./todo.md"])

    def test_deleted_name_outside_shares_the_step_of_one_that_is_held(self):
        for name in "shop/a.md", "shop/z.md":
            os.link("shop/notes.md", name)
        alone = self.hold_open("shop-old/notes.md", "shop/notes.md")
        helper = self.hold("""
file = open('shop/notes.md')
if os.fork(): os.wait(); os._exit(0)
file = open('shop-old/notes.md')""")
        os.remove("shop-old/notes.md")
        report = self.check([alone], 1, ["Close ./notes.md"])
        self.assertEqual(reasons_in(report), ["it has ./notes.md open"])
        self.check([helper, os.getpgid(helper)], 1, ["Close ./notes.md"])

    def test_mapped_name_that_looks_escaped(self):
        for name in r"a\012", r"\012b\012", "c\n", "d\\":
            inside, outside = f"shop/{name}", f"shop-old/{name}"
            for path in inside, outside:
                os.link("shop/notes.md", path)
            steps = ["Close ./" + name.replace("\n", r"\n")]
            with self.subTest(name=name):
                self.check([self.hold(mapping(outside, DATA))], 0, [])
                self.check([self.hold(mapping(inside, DATA))], 1, steps)
            with self.subTest(name=name, is_deleted=True):
                pid = self.hold(f"kept = open({inside!r})" + mapping(inside, DATA))
                os.remove(inside)
                self.assertEqual(self.check([pid], 1, steps).count("(since deleted)"), 2)

    def test_name_moved_in_and_out(self):
        pid = self.hold_open("shop-old/notes.md")
        os.rename("shop-old/notes.md", "shop/kept.md")
        self.check([pid], 1, ["Close ./kept.md"])
        os.rename("shop/kept.md", "shop-old/notes.md")
        self.check([pid], 0, [])

    def test_name_outside_is_deleted(self):
        pid = self.hold_open("shop-old/notes.md")
        os.remove("shop-old/notes.md")
        self.check([pid], 1, ["Close ./notes.md"])

    def test_mapped_name_outside_is_deleted(self):
        pid = self.hold(mapping("shop-old/lib/libz.so", CODE))
        os.remove("shop-old/lib/libz.so")
        self.check([pid], 1, ["Quit"])

    def test_name_outside_cannot_be_checked(self):
        pids = [self.hold_open("shop-old/notes.md"), self.hold(mapping("shop-old/notes.md", DATA))]
        os.chmod("shop-old", 0)
        report = self.check(pids, 1, ["Close ./notes.md"] * 2)
        remark = f"(under its other name, {os.getcwd()}/shop-old/notes.md)"
        self.assertEqual(report.count(remark), 2)

    def test_name_inside_is_deleted(self):
        pid = self.hold_open("shop/notes.md")
        os.remove("shop/notes.md")
        report = self.check([pid], 1, ["Close ./notes.md"])
        self.assertEqual(reasons_in(report), ["it has ./notes.md open (since deleted)"])

    def test_symbolic_link_to_a_folder_that_is_then_renamed(self):
        os.symlink("shop", "current")
        pid = self.hold_open("current/notes.md")
        os.rename("shop", "retired")
        self.check([pid], 1, ["Close ./notes.md"], folder="retired")
        self.check([pid], 0, [], folder="shop-old")


class Deleted(ShopTest):
    def test_mapped_from_a_folder_whose_name_looks_escaped(self):
        folder = r"shop\012"
        os.rename("shop", folder)
        pid = self.hold(mapping(f"{folder}/notes.md", DATA))
        os.remove(f"{folder}/notes.md")
        self.check([pid], 1, ["Close ./notes.md"], folder=folder)

    def test_any_spelling_of_the_folder(self):
        pieces = b"\n", rb"\012", b"\\", b" ", b"\xff", b" (deleted)"
        pids = [self.hold("file = open('shop/notes.md')"),
                self.hold(mapping("shop/notes.md", DATA))]
        os.remove("shop/notes.md")
        for folder in map(b"".join, itertools.product(pieces, repeat=3)):
            os.rename("shop", folder)
            with self.subTest(folder=folder):
                self.check(pids, 1, ["Close ./notes.md"] * 2, folder=folder)
                self.check(pids, 0, [], folder="shop-old")
            os.rename(folder, "shop")

    def test_file_and_subfolder(self):
        pid = self.hold("os.chdir('shop/src'); file = open('draft', 'w')")
        shutil.rmtree("shop/src")
        report = self.check([pid], 1, ["Leave the folder", "Close ./src/draft"])
        self.assertIn("it has ./src/draft open (since deleted)\n", report)

    def test_rebuilt_executable_and_library(self):
        shutil.copy(shutil.which("cat"), "shop/cat")
        pids = [self.spawn("shop/cat").pid, self.hold(mapping("shop/notes.md", CODE))]
        for path in Path("shop/cat"), Path("shop/notes.md"):
            path.unlink()
            path.touch()
        self.assertEqual(self.check(pids, 1, ["Quit", "Quit"]).count("(since deleted)"), 2)

    def test_sibling(self):
        pid = self.hold("os.chdir('shop-old'); kept = open('notes.md')" + mapping("notes.md", CODE))
        shutil.rmtree("shop-old")
        self.check([pid], 0, [])

    def test_also_open_under_a_name_outside(self):
        os.link("shop/notes.md", "alias")
        pids = [self.hold("kept = open('alias'), open('shop/notes.md')"),
                self.hold("kept = open('shop/notes.md'), open('alias')")]
        for name in "shop/notes.md", "alias":
            os.remove(name)
            for pid in pids:
                self.check([pid], 1, ["Close ./notes.md"])

    def test_held_by_a_second_thread_and_then_renamed(self):
        pid = self.hold("""
def work():
    assert libc.unshare(0x400) == 0  # CLONE_FILES
    file = open('shop/notes.md')
    ready()
thread = threading.Thread(target=work)
thread.start()
thread.join()""")
        os.remove("shop/notes.md")
        os.rename("shop", "store")
        self.check([pid], 1, ["Close ./notes.md"], folder="store")

    def test_threads_with_their_own_names_under_one_number(self):
        os.link("shop/notes.md", "alias")
        pid = self.hold("""
number = os.open('alias', os.O_RDONLY)
def work():
    assert libc.unshare(0x400) == 0  # CLONE_FILES
    os.close(number)
    assert os.open('shop/notes.md', os.O_RDONLY) == number
    ready()
thread = threading.Thread(target=work)
thread.start()
thread.join()""")
        for name in "shop/notes.md", "alias":
            os.remove(name)
            self.check([pid], 1, ["Close ./notes.md"])

    def test_without_readlink(self):
        pid = self.hold("file = open('shop/notes.md')")
        os.remove("shop/notes.md")
        self.assertIn("readlink", self.check([pid], 3, [], env={"PATH": os.getcwd()}))


unittest.main()
