#!/usr/bin/env python3
"""Runs the built program on real processes that register files with io_uring."""
import ctypes
import os
import unittest
from pathlib import Path

from harness import EACH, TREE, ShopTest, reasons_in

IO_URING_SETUP = 425
RING = f"""
ring = libc.syscall({IO_URING_SETUP}, 4, ctypes.create_string_buffer(120))
def register(*files):
    numbers = [os.open(file, os.O_RDONLY) if isinstance(file, str) else file for file in files]
    assert libc.syscall(427, ring, 2, (ctypes.c_int * len(files))(*numbers), len(files)) == 0
    for number in set(numbers) - {{-1}}:
        os.close(number)
"""


def has_rings():
    ring = ctypes.CDLL(None).syscall(IO_URING_SETUP, 4, ctypes.create_string_buffer(120))
    return ring >= 0 and os.close(ring) is None


@unittest.skipUnless(has_rings(), "this system doesn't allow io_uring")
class Rings(ShopTest):
    def hold_ring(self, code):
        return self.hold(RING + code)

    def test_registered_file(self):
        pid = self.hold_ring("register('shop/notes.md')")
        for flags in [], TREE:
            report = self.check([pid], 1, ["Close ./notes.md"], flags=flags)
            self.assertIn("it has ./notes.md open", report)
        os.rename("shop", "store")
        self.check([pid], 1, ["Close ./notes.md"], folder="store")

    def test_siblings_hard_link(self):
        self.copy_by_links()
        pid = self.hold_ring("register('shop-old/notes.md')")
        self.check([pid], 0, [])
        os.remove("shop-old/notes.md")  # Now nothing says which file it was.
        self.check([pid], 3, [])

    def test_odd_name_among_things_that_are_no_files(self):
        os.rename("shop/notes.md", "shop/a b\t\n\\040")
        pid = self.hold_ring(
            r"register(-1, os.pipe()[0], os.memfd_create('m'), os.eventfd(0), 'shop/a b\t\n\\040')")
        report = self.survey([pid]).stdout
        self.assertEqual(report.count("[ ] Close ./a b"), 1, report)
        self.assertNotIn("inspected", report)

    def test_deleted_file_has_one_step(self):
        for extra in "", "file = open('shop/notes.md')":
            open("shop/notes.md", "w").close()
            pid = self.hold_ring(f"{extra}\nregister('shop/notes.md'); os.remove('shop/notes.md')")
            report = self.check([pid], 1, ["Close ./notes.md"])
            self.assertEqual(report.count("it has ./notes.md open (since deleted)"), 1)

    def test_registered_and_open_files_crowd_a_folder_together(self):
        os.mkdir("shop/data")
        for name in "abcde":
            Path("shop/data", name).touch()
        pid = self.hold_ring("""
register('shop/data/a', 'shop/data/b', 'shop/data/c')
kept = [open(f'shop/data/{name}') for name in 'cde']""")
        reasons = [f"it has ./data/{name} open" for name in "abcde"]
        report = self.check([pid], 1, ["Close everything under ./data/"])
        self.assertEqual(reasons_in(report), reasons[:3] + ["and 2 more"])
        report = self.check([pid], 1, [f"Close ./data/{name}" for name in "abcde"], flags=EACH)
        self.assertCountEqual(reasons_in(report), reasons)

    def test_ring_without_files_beside_other_descriptors(self):
        others = "import select; poll = select.epoll(); os.eventfd(0); libc.inotify_init()"
        for code in "", "register(-1, -1)":
            self.check([self.hold_ring(f"{others}\n{code}")], 0, [])

    def test_ring_that_is_only_mapped(self):
        pid = self.hold_ring("""
register('shop/notes.md')
assert libc.mmap(None, 1, mmap.PROT_READ, mmap.MAP_SHARED, ring, 0) != -1
os.close(ring)""")
        self.check([pid], 3, [])

    def test_busy_ring(self):
        """The kernel leaves the files out of a ring's description while the ring is locked."""
        pid = self.hold_ring("""
register('shop/notes.md')
def probe():
    while True:
        libc.syscall(427, ring, 8, ctypes.create_string_buffer(16 + 8 * 64), 64)
threading.Thread(target=probe).start()""")
        self.assertLessEqual({self.survey([pid]).returncode for _ in range(40)}, {1, 3})

    def test_ring_whose_descriptor_keeps_moving(self):
        pid = self.hold_ring("""
register('shop/notes.md')
def hop(number):
    while True:
        moved = os.dup(number)
        os.close(number)
        number = moved
threading.Thread(target=hop, args=[ring]).start()""")
        self.assertLessEqual({self.survey([pid]).returncode for _ in range(100)}, {1, 3})


unittest.main()
