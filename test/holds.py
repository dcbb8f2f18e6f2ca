#!/usr/bin/env python3
"""Tests each kind of hold, and the step that it gets."""
import itertools
import os
import shutil
import unittest
from pathlib import Path

from harness import CODE, DATA, ShopTest, mapping, reasons_in


class Holds(ShopTest):
    def test_gentle_steps(self):
        pid = self.hold(
            "a = open('shop/notes.md'); b = open('shop/notes.md'); os.chdir('shop/src')")
        self.check([pid], 1, ["Leave the folder", "Close ./notes.md"])

    def test_taking_the_steps_frees_the_folder(self):
        script = "exec 3<notes.md; echo; read _; cd ..; exec 3<&-; echo; read _"
        shell = self.spawn("sh", "-c", script, cwd="shop", bufsize=0)
        shell.stdout.readline()
        self.check([shell.pid], 1, ["Leave the folder", "Close ./notes.md"])
        shell.stdin.write(b"\n")
        shell.stdout.readline()
        self.check([shell.pid], 0, [])

    def test_executable(self):
        shutil.copy(shutil.which("cat"), "shop/cat")
        pid = self.spawn("./cat", cwd="shop").pid
        self.assertIn("it is running ./cat\n", self.check([pid], 1, ["Quit"]))

    def test_mappings(self):
        self.check([self.hold(mapping("shop/notes.md", DATA))], 1, ["Close ./notes.md"])
        self.check([self.hold(mapping("shop/notes.md", CODE))], 1, ["Quit"])

    def test_descriptors_that_are_not_documents(self):
        os.mkfifo("shop/queue")
        pid = self.hold("""
import select, socket
kept = [socket.socketpair(), select.epoll(), os.pipe(), mmap.mmap(-1, 1), os.memfd_create('shop')]
for path in '/proc/self/maps', '/proc/self/fd', 'shop/queue', 'shop/src':
    os.open(path, os.O_NONBLOCK)
os.chdir('/proc/self/fdinfo')""")
        self.check([pid], 1, ["Close ./queue", "Close ./src"])
        self.check([pid], 0, [], folder="shop-old")

    def test_waiting_to_open_a_named_pipe_does_not_count(self):
        os.mkfifo("shop/pipe")
        pid = self.spawn("cat", "shop/pipe").pid
        self.wait_until(lambda: "(cat) S" in Path(f"/proc/{pid}/stat").read_text())
        self.check([pid], 0, [])

    def test_redirected_output(self):
        pid = self.hold("log = open('shop/log', 'w'); os.dup2(log.fileno(), 2)")
        self.assertIn("it sends its output to ./log\n", self.check([pid], 1, ["Quit"]))

    def test_output_that_a_shell_has_moved_aside_gets_close(self):
        script = "exec > shop/app.log; f() { sleep 60; }; f > /dev/null; echo done"
        pid = self.spawn("bash", "-c", script).pid
        self.wait_until(lambda: os.readlink(f"/proc/{pid}/fd/1") == "/dev/null")
        report = self.check([pid], 1, ["Close ./app.log"])
        self.assertEqual(reasons_in(report), ["it has ./app.log open"])

    def test_document_that_got_the_number_of_closed_output(self):
        pid = self.hold("os.close(2); file = open('shop/notes.md')")
        self.check([pid], 1, ["Close ./notes.md"])

    def test_only_a_standard_stream_that_can_be_written_needs_quitting(self):
        for number, mode in itertools.product((0, 1, 2, 9), ("RDONLY", "PATH", "WRONLY", "RDWR")):
            with self.subTest(number=number, mode=mode):
                pid = self.hold(f"""
sys.stdin, sys.stdout = open(os.dup(0)), open(os.dup(1), 'w')
file = os.open('shop/notes.md', os.O_{mode})
os.dup2(file, {number})
os.close(file)""")
                is_output = number in (1, 2) and mode in ("WRONLY", "RDWR")
                self.check([pid], 1, ["Quit" if is_output else "Close ./notes.md"])

    def test_script_is_not_quit_after_its_shell_is_upgraded(self):
        shutil.copy(shutil.which("sh"), "sh")
        Path("run.sh").write_text("#!./sh\nsh -c 'exec 2>shop/log; echo $$; read _'\nexit\n")
        os.chmod("run.sh", 0o755)
        job = int(self.spawn("./run.sh").stdout.readline())
        os.remove("sh")
        self.assertNotIn("run.sh", self.check([job], 1, ["Quit"]))

    def test_helper_shares_its_applications_step(self):
        helper = self.hold("file = open('shop/notes.md')\nif os.fork(): os.wait(); os._exit(0)")
        owner = os.getpgid(helper)
        report = self.check([helper, owner], 1, ["Close ./notes.md"])
        self.assertIn(f"\neditor (pid {owner})\n", report)
        self.assertIn(f"- editor (pid {helper}) has ./notes.md open\n", report)

    def test_thread_with_its_own_folder_and_descriptors(self):
        pid = self.hold("""
def work():
    assert libc.unshare(0x600) == 0  # CLONE_FS | CLONE_FILES
    os.chdir('shop')
    file = open('notes.md')
    ready()
thread = threading.Thread(target=work)
thread.start()
thread.join()""")
        self.check([pid], 1, ["Leave the folder", "Close ./notes.md"])

    def test_main_thread_has_ended(self):
        pid = self.hold(mapping("shop/notes.md", DATA) + """
os.chdir('shop')
def work():
    while ') Z ' not in open('/proc/self/stat').read(): pass
    ready()
threading.Thread(target=work).start()
libc.pthread_exit(None)""")
        self.check([pid], 1, ["Leave the folder", "Close ./notes.md"])
        self.check([pid], 0, [], folder="shop-old")


unittest.main()
