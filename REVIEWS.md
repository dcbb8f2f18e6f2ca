# Reviews

## 2027-01-06, at 7388ba7
I ran the built program on real processes, as root, on ext4.
- Crowded folders: four files and five, helpers, open and nested folders, hard links, deleted and
  replaced files, 19,900 files, and `--each`. I found no bug in these.
- Names with line breaks, invalid UTF-8 and " (deleted)", a folder 1,500 deep, paths of 6,000 bytes,
  symbolic links, FIFOs, `O_TMPFILE`, renames and a sibling's hard links.
- Busy shell scripts, short jobs under `--tree`, `--except`, many threads, and the program piped into
  itself.

I didn't try other users, mounts, containers or other file systems.

### Bugs, worst first
**1. The folder is called free while a running shell script holds a file in it.**

    mkdir shop; seq 8000000 > big.txt
    bash -c 'while read l; do echo "$l" >> out.txt; done < big.txt > shop/app.log' &
    sleep 1; for i in $(seq 200); do who-holds shop $! > /dev/null; echo $?; done | sort | uniq -c
    kill $!

- Right: never exit code 0. The script has shop/app.log open from start to end, and rule 4 in
  NOTES.md says that the folder is never declared free if something holds it. When I paused the
  script for each of 100 runs, all of them found the hold.
- Seen: 13 of 200 runs said "shop is free of the 1 given process.", with exit code 0 and no warning.
  It was also called free in 7 of 200 runs with `--tree`, and in 5 of 100 with no PID.
- It happens to input too. With a copy of big.txt in shop,
  `while read l; do read up < /proc/uptime; done < shop/big.txt` got "free" in 52 of 200 runs under
  bash, and in 75 of 200 under dash. A loop that mostly sleeps wasn't missed in 300 runs.

**2. The folder is called free while a process holds a file in it through io_uring.**

    import ctypes, os, time
    libc = ctypes.CDLL(None)
    ring = libc.syscall(425, 4, ctypes.create_string_buffer(120))        # io_uring_setup
    file = os.open("shop/notes.md", os.O_RDWR | os.O_CREAT)
    assert libc.syscall(427, ring, 2, (ctypes.c_int * 1)(file), 1) == 0  # IORING_REGISTER_FILES
    os.close(file)
    time.sleep(60)

- Right: exit code 1, or at least 3, by rule 4. The process still has the file open, and the ring's
  entry in /proc/PID/fdinfo names it under "UserFiles". Neither README.md nor NOTES.md lists this
  among the holds that don't count.
- Seen: `who-holds shop PID` said "shop is free of the 1 given process.", with exit code 0.

**3. One threaded process that keeps replacing its temporary files takes four minutes.** Run this
beside shop, on the same file system:

    import tempfile, threading, time
    files = [tempfile.TemporaryFile(dir=".") for _ in range(1000)]
    for _ in range(200):
        threading.Thread(target=time.sleep, args=(600,), daemon=True).start()
    for i in range(3000):
        time.sleep(0.2)
        files[i % 1000] = tempfile.TemporaryFile(dir=".")

- Right: an answer in seconds. README.md gives "some 6 s" for 200 threads by 1,000 descriptors, and
  this same process takes 7.7 s if it replaces no file.
- Seen: `who-holds shop PID` took 242 s. Its answer, "free", was right.

### Gaps for the owner to decide
README.md or NOTES.md names each of these, and I saw each one.
- The folder is "free" while a server listens on a socket in it, while it's watched with inotify, or
  while a descriptor for one of its files is in transit.
- `--tree` says "free" while a grandchild whose parent has ended is working in the folder.
- A held, deleted file was missed in 30 of 200 runs while a folder above shop was being renamed and
  back every 4 ms. A file that's held by a hard link outside is missed once both names are deleted.
- A process that holds only a sibling's hard link, since deleted, is told to "Close ./notes.md",
  which it never opened. And a file that was deleted with an earlier shop keeps a new, empty one in
  use.
- With five files open at the top of shop, "Close everything under ./" also takes in ./src/m.c, and
  the report never names it. That's the open question in NOTES.md.
- Only descriptors 1 and 2 count as redirected output. So
  `bash -c 'exec > shop/app.log; f() { sleep 50; }; f > /dev/null; echo done'` gets "Close ./app.log"
  while f runs, though its user can only quit it.

## 2027-01-07, at 1af8817
I ran the built program on real processes, as root, with and without capabilities, on ext4 and
tmpfs. I looked where the review above didn't, and didn't try its bugs again. I found no bug in:
- 2,500 random layouts of open and mapped files, hard links, renames, deletions and odd names, whose
  exit codes I compared with a model.
- Odd arguments and process names, odd PATHs and signal settings, closed streams, a low `ulimit -n`,
  unreadable subfolders, `chroot`, `O_PATH`, and descriptors that aren't files.
- A million files, 60,000 mappings, 3,000 children and a family 300 deep, each in under 3 s.
- Holders that keep calling `exec` or `mremap`, or replacing their threads, and a folder that's
  being rebuilt. With no PID, a holder that keeps starting a child and ending was never missed.

I didn't try other users, mounts, containers, Btrfs, overlayfs or FUSE.

### Bugs, worst first
**1. The folder is called free while a process waits on a named pipe in it.**

    mkdir shop; mkfifo shop/pipe
    cat shop/pipe & sleep 1; who-holds shop $!

- Right: exit code 1, or at least 3, by rule 4. cat is the pipe's reader: a writer's non-blocking
  open succeeds, which it doesn't without cat. If shop is then deleted, cat waits for good, even if
  the pipe is made again. Neither README.md nor NOTES.md lists this among the holds that don't count.
- Seen: "shop is free of the 1 given process.", with exit code 0. It's also free with `--tree`, and
  for a writer that waits, as in `echo hi > shop/pipe &`.

**2. The checklist says to quit who-holds itself, in place of the real steps.** bash runs the last
command of `-c` by `exec`, so this happens even though the line has no `exec` in it.

    mkdir shop; touch shop/notes.md
    bash -c 'sleep 9 > shop/app.log & a=$!; sleep 9 < shop/notes.md & sleep 1; who-holds shop $a $!'

- Right: "Close ./notes.md" for one sleep and "Quit" for the other, as it prints if `; true` is
  added. NOTES.md says that children which the program inherits "aren't listed as its helpers". By
  rule 3, the second sleep shouldn't have to end.
- Seen: the one step is for a process that has ended by the time that it's read. With `--tree` the
  steps are right.

      who-holds (pid 21485)
        [ ] Quit, and see that its helpers end too
            - sleep (pid 21486) sends its output to ./app.log
            - sleep (pid 21487) has ./notes.md open

**3. A process that only uses a sibling's copy is sometimes said to hold the folder.** After
`mkdir shop; touch shop/notes.md; cp -al shop shop-old`, run this beside shop:

    import tempfile
    while True:
        with open("shop-old/notes.md") as file: text = file.read()
        with tempfile.TemporaryFile("w") as scratch: scratch.write(text)

- Right: never exit code 1, by rule 5. The process never opens a name in shop, and no name of
  notes.md is renamed or deleted. When I paused it for each of 300 runs, all of them said "free".
- Seen: `who-holds shop PID` said "shop is in use.", "Close ./notes.md" and "it has ./notes.md open",
  with no warning, in 21 of 500 runs. Another 500 had 10. With a named file in place of the
  temporary one, none of 300 did.

**4. A pool of single-threaded workers with temporary files takes four minutes.** Unlike bug 3
above, this needs no threads, and nothing changes during the run. Run it beside shop, on the same
file system:

    import os, tempfile, time
    files = [tempfile.TemporaryFile(dir=".") for _ in range(1000)]
    for _ in range(199):
        if os.fork() == 0: break
    time.sleep(600)

- Right: an answer in seconds. It takes 8 s with `NamedTemporaryFile`, and README.md's limits don't
  say that deleted files are slow.
- Seen: `who-holds --tree shop PID` took 230 s. Its answer, "free", was right. And 100 workers with
  1,000 files open in shop/data took 3 s, and then 99 s after `rm -r shop/data`.

**5. A loaded library that has only data gets "Close", which its user can't do.**

    mkdir shop; echo 'const char table[] = "hi";' | gcc -shared -nostdlib -xc - -o shop/libtable.so
    LD_PRELOAD=$PWD/shop/libtable.so sleep 9 & sleep 1; who-holds shop $!

- Right: "Quit", which README.md's table gives for a library.
- Seen: "Close ./libtable.so", and "it has ./libtable.so mapped into memory". It's the same for a
  program that's linked to it. The verdict is right, and such libraries are rare.

### Gaps for the owner to decide
I saw each of these. README.md names the second and third, and only hints at the first, by "a
document that an editor has read and closed".
- **The folder is "free" while a script in it is running,** if that was started from outside:
  `shop/serve.py`, `shop/venv/bin/python shop/serve.py` or `node shop/serve.js`. The interpreter has
  closed the file, but SPEC.md lists "running executables", and a later import would fail. A running
  `shop/run.sh` is found, but gets "Close ./run.sh" where only quitting will do.
- It's usually "free" during a batch of short jobs that run from it, since each ends before it's
  checked. With a copy of `true` as shop/tool, `seq 1000000 | xargs -n1 shop/tool` got "free" in 95
  of 100 runs with `--tree`, and in 18 of 20 with no PID. With `xargs -P8` that was 36 and 10.
- `--tree` can miss a holder that keeps starting a child and ending, even if the given process
  adopts each child, as a subreaper does. With no pause between them, 13 of 100 runs said "free".
  Rule 10 only covers runs with no PID.
