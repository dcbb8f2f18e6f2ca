# who-holds

    who-holds FOLDER

Explains why a folder is still in use by your processes, and lists the gentlest steps that free it.
It's for Linux. It only looks: it changes no file and closes nothing.

| Command | What it checks |
|-|-|
| `who-holds FOLDER` | Every process whose real or effective user is you, or everyone's if you're root |
| `who-holds --tree FOLDER PID...` | The given processes and all their descendants, whoever runs them |
| `who-holds FOLDER PID...` | Just the given processes |

The first two look again for new processes until a look finds none, and give up after 50 looks. A
found process that ends before its check is finished holds nothing, and isn't counted.

A process that forbids inspection keeps the folder from being called free. To leave one out, give
its PID or its whole name as the report shows it, as in `who-holds shop --except ssh-agent`. That
may be repeated, and the report ends with those that were left out. Their descendants are still
checked, and a PID that you give to be checked is never left out.

Build it with `stet release -o out/who-holds`. To try it on your own shell:

    mkdir -p tmp/shop && cd tmp/shop && exec 3>notes.md
    ../../out/who-holds . $$

That prints something like:

    /home/ann/who-holds/tmp/shop is in use.

    bash (pid 4100)
      [ ] Leave the folder
          - it is working in ./
      [ ] Close ./notes.md
          - it has ./notes.md open

    If an application has no way to leave or to close a file, quit it instead.

| What an application has in the folder | Its step |
|-|-|
| Its working folder | Leave the folder |
| An open file, even through io_uring, or a file mapped as data | Close that file, with a step for each of its names that's held |
| Its executable, its script, a library, its root folder or its redirected output | Quit, in place of any other step |

A process is running a script if its executable's name, less any version at its end, is python,
node, perl, ruby, php, sh, bash, dash or zsh, and its first argument that doesn't begin with `-` is
the path of a regular file in the folder. A relative path starts at its present working folder.

When five or more of an application's Close steps are for files directly in the same folder, that
folder is crowded, and one step takes their place:

    postgres (pid 300)
      [ ] Close everything under ./data/
          - it has ./data/000 open
          - it has ./data/001 open
          - it has ./data/002 open
          - and 297 more

It shows its first three reasons, by path and then by PID, and counts the rest. It also takes the
place of that application's Close steps in the folder's subfolders, which it would make redundant.
For a step for each file and a line for every hold, add `--each` to any of the three forms. That
doesn't change the verdict or the exit code.

Files are recognized by device and inode, so renaming hides nothing but a script. A file that was
deleted from the folder and is still held counts too.

A hold doesn't count if it's by a separate hard link that lies outside the folder and still exists,
as in a copy made by `cp -al`. A hold through a symbolic link or a bind mount does count. So does
one by a deleted name, if that was in the folder or the file still has a name there.

| Exit code | Meaning |
|-|-|
| 0 | The folder is free of the processes that were checked |
| 1 | It's in use. The report also lists anything that couldn't be inspected |
| 2 | The command line is wrong, the folder can't be opened, or the report couldn't be written |
| 3 | No hold was found, but a process or a part of the folder couldn't be inspected, or changed meanwhile, or the processes couldn't all be found |

## Limits
- The report is a snapshot, so run it again after you take the steps.
- With PIDs and no `--tree`, their children aren't checked. A given PID that doesn't exist keeps the
  folder from being called free, since it may be a typing mistake.
- A process whose parent has ended is no longer a descendant, so `--tree` misses a daemon or a job
  whose shell has gone. `who-holds FOLDER` finds it, if it's yours. `--tree` can also miss a holder
  that keeps starting a child and ending, even if the given process adopts each child.
- The folder is usually called free during a batch of short jobs that run from it, since each ends
  before it's checked.
- Where the system hides processes from you, as when /proc is mounted with `hidepid`, those that are
  visible still get their steps, but the report says what it couldn't see and the folder isn't free.
  Run it as root, or give PIDs without `--tree`.
  - With `hidepid=1`, each process that you can't read is listed as one that may be yours or a
    descendant. `--except` can leave those out.
  - With `hidepid=2` or `4` they aren't listed at all, which is noticed by PID 1 being missing. So it
    isn't noticed if PID 1 is yours.
- Processes outside a container's PID namespace can't be seen from inside it, and aren't mentioned.
- If /proc is mounted with `subset=pid`, a child can be missed if its parent ends just as PIDs wrap
  around.
- It doesn't see listening sockets, file watches, descriptors in transit on a socket, a process
  that's only waiting to open a named pipe, or a document that an editor has read and closed.
- Two holds get "Close" though only quitting will do: a library that has only data, and output that
  a shell has moved from descriptor 1 or 2 while it runs a redirected command or function.
- If there's no telling whether a name outside is a separate hard link, the hold counts. That
  happens if its path can't be checked from here, as in a container or a folder that you may not
  search, if it's being renamed, or if the file is itself a mount point.
- Such a hold, or one by a deleted name outside, is listed under one of the file's names in the
  folder. The application may know the file by another. If you've closed everything under a crowded
  folder and it's still in use, `--each` shows each name that's known.
- A deleted file is known only by its path, which `readlink` is run to find. So it counts if it was
  in an earlier folder of the same path, as after `rm -rf shop; git clone`, and so does that folder.
  It doesn't if its holder knew it only by a path outside, as through a bind mount. It can be missed
  if a folder above the given one is renamed and back during the run. A file that's held by a hard
  link outside is missed once both names are deleted.
- On Btrfs and overlayfs, a file that's only mapped through a deleted hard link outside is missed.
- A script is known only by the path in its interpreter's arguments. So it may be missed after a
  rename, a deletion or a change of working folder, if the process rewrites its arguments, or if
  it's in a container and the path goes through an absolute symbolic link. No option is understood:
  `python3 -W ignore shop/serve.py` is missed, and in `python3 -mviewer shop/notes.md` the document
  is taken for a script.
- A file that's registered with an io_uring is known only by the path that the ring lists. The
  process counts as not inspected if its files can't be told: if the ring is too busy to list them,
  is mapped but has no descriptor, or lists a name that isn't a whole path, as older kernels do, or
  that can't be looked up. So it does if a name was deleted outside the folder on the same file
  system, and no descriptor has it. A ring with neither a descriptor nor a mapping is missed, and so
  is a file that's only held by a request in progress.
- A busy process can move a hold while it's being looked at, as a shell does around each redirected
  command, and Linux gives no snapshot. So it's checked 32 more times, and a hold is only missed if
  it dodges every check. A shell's dodges about half of them, so by chance it should be missed in
  less than one run in a million. A hold that never stops moving among many descriptors that are all
  open can be missed, and usually is if its file is deleted. If descriptors keep closing before they
  can be followed, the process counts as not inspected.
- Every thread's descriptors are checked, so the time grows with threads times descriptors. It's
  some 6 s for 200 by 1,000. A busy process takes 1 to 2 s more for each 1,000 descriptors.
- Each deleted file that's held on the folder's file system takes a run of `readlink`. So it can
  take four minutes for 200 workers that share 1,000 temporary files, or for 200 threads if the
  process keeps replacing such files.

## What's proved
The proofs are mostly about what's done with a hold once it's found. **It isn't proved that every
hold is found, so "free" isn't proved to be true.** The limits above give cases in which it's wrong.

**The checklist**
- It covers every hold that was found, and each step releases a hold that no other step does. It
  only quits an application if leaving and closing wouldn't do.
- That assumes that steps work as in the table above, and that helpers end with their application.
  "Close" releases a file by just the name that's listed. "Close everything under" closes files at
  any depth, but not the folder itself.
- Only a crowded folder gets "Close everything under", and never with `--each`. Without `--each`, an
  application has no step for a single file under one of its crowded folders.
- The report prints each step once, under its own application's PID, and in the words for its
  action. It has a line for everything that couldn't be inspected, and for every hold that isn't
  under a crowded folder's step. For such a step, it counts all but three of the reasons.
- The rest of the report's wording and order is only tested. That includes names and reasons, which
  three reasons are shown, printing the count, and that a name can't pass for a step.

**The verdict**
- Apart from `--help`, exit code 0 means that no part of the folder was found unreadable, and that
  each process that you gave was inspected, with no hold found and no failure.
- Each verdict has its exit code, with or without `--each`, unless the report couldn't be written.
  Whether the first line says "is in use" or "may still be in use" is only tested.

**Applications**
- A process is put under itself, or under one in the same process group and control groups. That
  other one is never PID 1, who-holds itself, or a known shell or launcher.
- Choosing the right one of those is only tested, and so is telling which program it runs.

**With PIDs and no `--tree`**
- No other process is inspected.
- The verdict is "in use" just if a hold was found. Otherwise it's "can't tell" if anything couldn't
  be inspected, and else "free".
- No hold is dropped or made up, and a hold's name is only changed if it was a guess.
- Handing that verdict and those holds on to the report unchanged is only tested.

**With no PID, or with `--tree`**
- Unless the report says that the processes couldn't be listed, each one that the last look found
  was inspected, was a zombie or a kernel thread, or is listed as left out. Any that may or may not
  be yours, or a descendant, is listed too. Which processes a look finds is only tested.
- Each process that you gave is inspected, and its holds and any failure are reported. So are those
  of any other that's inspected, unless it has ended. Telling that it has ended is only tested.
- No hold is made up.
- There are at most 50 looks. If the last still turned up a process to check, the report has a
  warning. That this catches a holder who starts a child and ends is only tested.
- The folder is never called free if processes kept starting or couldn't all be found, but that's
  only tested.
- A process is only listed as left out if an `--except` matched it. The matching is only tested, and
  so is the count of processes checked.

**Finding holds**
- Unless a failure is reported, each thread that /proc listed was checked, or was no longer running.
  Checking a thread follows its executable, its folders and each descriptor that was listed.
- Noticing that a process is busy, checking it again and everything about rings are only tested.
- A script is only looked for if the executable is taken for an interpreter. Telling one by its
  name, choosing the argument and following its path are only tested.
- A held file that was seen in the folder counts under any name, except one that's taken for a
  separate hard link outside. Any other file only counts if its path goes through the folder, which
  a path in `shop-old` never does for `shop`.
- A name is never taken for a separate hard link if it goes through the folder, or is known to be
  deleted. Telling such a link from a bind mount is only tested.
- A name that's in the folder, or was deleted from it, counts as itself, and not as another of the
  file's names.
- Examining a file whose path goes through the folder gives a hold or a failure.
- The work around those rules is only tested: finding each open or mapped file's identity and path,
  telling what kind of hold it is, and keeping each hold until its process's inspection ends. So are
  setting a container's files aside, and what becomes of a hold whose path is outside the folder.

## What's only tested
Scanning the folder, reading /proc and noticing when either fails, and the parts named above.
- On a simulated /proc, each file call is made to fail in turn: once, ten times running, and for
  good. That's done for each kind of hold, on present and deleted files, in a first or second
  thread.
- Generated reports are read back as a user would read them, and their steps tried on the holds.
  Each is also compared with a plain model, which shortens what `--each` prints.
- Each kind of hold is also tried on a file that's renamed or moved out during the run. Those that a
  file can have are tried by hard links and mounts, inside the folder and out.
- A simulated holder starts a child and ends after each read of /proc in turn, and so does the
  child. Descendants are compared with a plain model, on generated families.
- Drawn command lines, of interpreters and of other programs, name files by each kind of path.
- Drawn rings list files in each way that a kernel names them. Real ones are tried where the system
  allows io_uring.
- A simulated busy process moves on between any two system calls, while one of its descriptors
  takes turns at being a sibling's hard link and other things, or while its hold moves between
  descriptors and mappings. Real shell loops are each surveyed 40 times, and 200 times by
  `PROGRAM=out/who-holds slow/busy.sh`.
- Scripts run the built program on real processes, also while their files are being renamed, and
  with `--tree` while short jobs come and go. Runs with no PID, other users, `hidepid`, reused PIDs,
  Btrfs, overlayfs, FUSE, bind mounts, containers, root folders and other changes during a run are
  only simulated.

## What's checked
The compiler checks that the program only reads files, and that just one function starts or signals
a process. The limits in package.stet, which are checked at run time, let it write no file and run
nothing but `readlink`.
