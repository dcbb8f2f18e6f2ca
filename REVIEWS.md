# Reviews

## 2027-01-06, at 7388ba7
I ran the built program on real processes, as root, on ext4.
- Crowded folders: four files and five, helpers, open and nested folders, hard links, deleted and
  replaced files, 19,900 files, and `--each`. I found no bug in these.
- Names with line breaks, invalid UTF-8 and " (deleted)", a folder 1,500 deep, paths of 6,000 bytes,
  symbolic links, FIFOs, `O_TMPFILE`, renames and a sibling's hard links.
- Busy shell scripts, short jobs under `--tree`, `--except`, many threads, and the program piped into
  itself.

I didn't try other users, mounts, containers or other file systems.

### Bugs, worst first
**1. The folder is called free while a running shell script holds a file in it.**

    mkdir shop; seq 8000000 > big.txt
    bash -c 'while read l; do echo "$l" >> out.txt; done < big.txt > shop/app.log' &
    sleep 1; for i in $(seq 200); do who-holds shop $! > /dev/null; echo $?; done | sort | uniq -c
    kill $!

- Right: never exit code 0. The script has shop/app.log open from start to end, and rule 4 in
  NOTES.md says that the folder is never declared free if something holds it. When I paused the
  script for each of 100 runs, all of them found the hold.
- Seen: 13 of 200 runs said "shop is free of the 1 given process.", with exit code 0 and no warning.
  It was also called free in 7 of 200 runs with `--tree`, and in 5 of 100 with no PID.
- It happens to input too. With a copy of big.txt in shop,
  `while read l; do read up < /proc/uptime; done < shop/big.txt` got "free" in 52 of 200 runs under
  bash, and in 75 of 200 under dash. A loop that mostly sleeps wasn't missed in 300 runs.

**2. The folder is called free while a process holds a file in it through io_uring.**

    import ctypes, os, time
    libc = ctypes.CDLL(None)
    ring = libc.syscall(425, 4, ctypes.create_string_buffer(120))        # io_uring_setup
    file = os.open("shop/notes.md", os.O_RDWR | os.O_CREAT)
    assert libc.syscall(427, ring, 2, (ctypes.c_int * 1)(file), 1) == 0  # IORING_REGISTER_FILES
    os.close(file)
    time.sleep(60)

- Right: exit code 1, or at least 3, by rule 4. The process still has the file open, and the ring's
  entry in /proc/PID/fdinfo names it under "UserFiles". Neither README.md nor NOTES.md lists this
  among the holds that don't count.
- Seen: `who-holds shop PID` said "shop is free of the 1 given process.", with exit code 0.

**3. One threaded process that keeps replacing its temporary files takes four minutes.** Run this
beside shop, on the same file system:

    import tempfile, threading, time
    files = [tempfile.TemporaryFile(dir=".") for _ in range(1000)]
    for _ in range(200):
        threading.Thread(target=time.sleep, args=(600,), daemon=True).start()
    for i in range(3000):
        time.sleep(0.2)
        files[i % 1000] = tempfile.TemporaryFile(dir=".")

- Right: an answer in seconds. README.md gives "some 6 s" for 200 threads by 1,000 descriptors, and
  this same process takes 7.7 s if it replaces no file.
- Seen: `who-holds shop PID` took 242 s. Its answer, "free", was right.

### Gaps for the owner to decide
README.md or NOTES.md names each of these, and I saw each one.
- The folder is "free" while a server listens on a socket in it, while it's watched with inotify, or
  while a descriptor for one of its files is in transit.
- `--tree` says "free" while a grandchild whose parent has ended is working in the folder.
- A held, deleted file was missed in 30 of 200 runs while a folder above shop was being renamed and
  back every 4 ms. A file that's held by a hard link outside is missed once both names are deleted.
- A process that holds only a sibling's hard link, since deleted, is told to "Close ./notes.md",
  which it never opened. And a file that was deleted with an earlier shop keeps a new, empty one in
  use.
- With five files open at the top of shop, "Close everything under ./" also takes in ./src/m.c, and
  the report never names it. That's the open question in NOTES.md.
- Only descriptors 1 and 2 count as redirected output. So
  `bash -c 'exec > shop/app.log; f() { sleep 50; }; f > /dev/null; echo done'` gets "Close ./app.log"
  while f runs, though its user can only quit it.
