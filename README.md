# who-holds

    who-holds FOLDER

Run this before you delete, move or unmount a folder. It explains which of your processes are still
using the folder, and lists the gentlest steps that free it. It's for Linux, and it only looks: it
changes no file and closes nothing.

## Try it
Run these in your shell, from the top of this project. The first builds the program, which takes
about half a minute. The second has your shell work in a new folder and open a file there.

    stet build -o tmp/who-holds
    mkdir -p tmp/shop && cd tmp/shop && exec 3>notes.md
    ../who-holds .

That prints a checklist like this one, with your own path, shell and process ID (PID):

    /home/ann/who-holds/tmp/shop is in use.

    bash (pid 4100)
      [ ] Leave the folder
          - it is working in ./
      [ ] Close ./notes.md
          - it has ./notes.md open

    If an application has no way to leave or to close a file, quit it instead.

Unless you're root, it adds that other users' processes weren't checked. Now take both steps and ask
again:

    cd ../.. && exec 3>&-
    tmp/who-holds tmp/shop

This time the folder is free. But if some process forbids inspection, as ssh-agent does, the report
names it, and says that the folder may still be in use.

| Exit code | Meaning |
|-|-|
| 0 | The folder is free of the processes that were checked |
| 1 | It's in use. The report also lists anything that couldn't be inspected |
| 2 | The command line is wrong, the folder can't be opened, or the report couldn't be written |
| 3 | No hold was found, but a process or a part of the folder couldn't be inspected, or changed meanwhile, or the processes couldn't all be found |

To make a build that you can install, run `stet release -o out/who-holds`. That takes some minutes,
since it also runs the proofs and the tests.

## Choosing the processes
| Command | What it checks |
|-|-|
| `who-holds FOLDER` | Every process whose real or effective user is you, or everyone's if you're root |
| `who-holds --tree FOLDER PID...` | The given processes and all their descendants, whoever runs them |
| `who-holds FOLDER PID...` | Just the given processes |

The first two look again for new processes until a look finds none. After 50 looks they give up, and
don't call the folder free. A found process that ends before its check is finished holds nothing,
and isn't counted.

A process that forbids inspection keeps the folder from being called free. To leave one out, give
its PID or its whole name as the report shows it, as in `who-holds shop --except ssh-agent`. That
may be repeated, and the report ends with those that were left out. Their descendants are still
checked, and a PID that you give to be checked is never left out.

## Reading the checklist
Each way in which a process uses the folder is called a hold. The report groups the holds by
application, so that a browser's helper processes are listed under the browser.

| What an application has in the folder | Its step |
|-|-|
| Its working folder | Leave the folder |
| An open file, even through io_uring, or a file mapped as data | Close that file, with a step for each of its names that's held |
| Its executable, its script, a library, its root folder or its redirected output | Quit, in place of any other step |

A process is running a script if its executable's name, less any version at its end, is python,
node, perl, ruby, php, sh, bash, dash or zsh, and its first argument that doesn't begin with `-` is
the path of a regular file in the folder. A relative path starts at its present working folder.

Files are recognized by device and inode, so renaming hides nothing but a script. A file that was
deleted from the folder and is still held counts too.

A hold doesn't count if it's by a separate hard link that lies outside the folder and still exists,
as in a copy made by `cp -al`. A hold through a symbolic link or a bind mount does count. So does
one by a deleted name, if that was in the folder or the file still has a name there.

When five or more of an application's Close steps are for files directly in the same folder, that
folder is crowded, and one step takes their place:

    postgres (pid 300)
      [ ] Close everything under ./data/
          - it has ./data/000 open
          - it has ./data/001 open
          - it has ./data/002 open
          - and 297 more

It shows its first three reasons, by path and then by PID, and counts the rest. It also takes the
place of that application's Close steps in the folder's subfolders, which it would make redundant.
For a step for each file and a line for every hold, add `--each` to any of the three forms. That
doesn't change the verdict or the exit code.

## Limits

### It can wrongly say "free"
The report is a snapshot, so run it again after you take the steps.

**A process can be missed.**
- With PIDs and no `--tree`, their children aren't checked.
- A process whose parent has ended is no longer a descendant, so `--tree` misses a daemon or a job
  whose shell has gone. `who-holds FOLDER` finds it, if it's yours. `--tree` can also miss a holder
  that keeps starting a child and ending, even if the given process adopts each child.
- The folder is usually called free during a batch of short jobs that run from it, since each ends
  before it's checked.
- Processes outside a container's PID namespace can't be seen from inside it, and aren't mentioned.
- If /proc is mounted with `hidepid=2` or `4` and PID 1 is yours, hidden processes aren't noticed.
- If /proc is mounted with `subset=pid`, a child can be missed if its parent ends just as PIDs wrap
  around.

**A hold can be missed.**
- The program doesn't see listening sockets, file watches, descriptors in transit on a socket, a
  process that's only waiting to open a named pipe, or a document that an editor has read and
  closed.
- A script is known only by the path in its interpreter's arguments. So it may be missed after a
  rename, a deletion or a change of working folder, if the process rewrites its arguments, or if
  it's in a container and the path goes through an absolute symbolic link. No option is understood,
  so `python3 -W ignore shop/serve.py` is missed.
- A deleted file is known only by its path, which `readlink` is run to find. So it's missed if its
  holder knew it only by a path outside, as through a bind mount, and it can be if a folder above
  the given one is renamed and back during the run. A file that's held by a hard link outside is
  missed once both names are deleted.
- On Btrfs and overlayfs, a file that's only mapped through a deleted hard link outside is missed.
- The files of an io_uring that has neither a descriptor nor a mapping are missed, and so is a file
  that's only held by a request in progress.
- A busy process can move a hold while it's being looked at, as a shell does around each redirected
  command, and Linux gives no snapshot. So it's checked 32 more times, and a hold is only missed if
  it dodges every check. A shell's dodges about half of them, so by chance it should be missed in
  less than one run in a million. A hold that never stops moving among many descriptors that are all
  open can be missed, and usually is if its file is deleted.

### It can wrongly say "in use", or give the wrong step
- If there's no telling whether a name outside is a separate hard link, the hold counts. That
  happens if its path can't be checked from here, as in a container or a folder that you may not
  search, if it's being renamed, or if the file is itself a mount point.
- Such a hold, or one by a deleted name outside, is listed under one of the file's names in the
  folder. The application may know the file by another. If you've closed everything under a crowded
  folder and it's still in use, `--each` shows each name that's known.
- A deleted file counts if it was in an earlier folder of the same path, as after
  `rm -rf shop; git clone`, and so does that folder.
- In `python3 -mviewer shop/notes.md`, with no space after `-m`, the document is taken for a script,
  and the step is "Quit".
- Two holds get "Close" though only quitting will do: a library that has only data, and output that
  a shell has moved from descriptor 1 or 2 while it runs a redirected command or function.

### It can be unable to tell
In these cases the exit code is 3, unless a hold is found.
- A given PID that doesn't exist counts as not inspected, since it may be a typing mistake.
- So does a process with a working folder whose path is over 4,096 bytes, and a busy one whose
  descriptors keep closing before they can be followed.
- A file that's registered with an io_uring is known only by the path that the ring lists. The
  process counts as not inspected if its files can't be told: if the ring is too busy to list them,
  is mapped but has no descriptor, or lists a name that isn't a whole path, as older kernels do, or
  that can't be looked up. So it does if a name was deleted outside the folder on the same file
  system, and no descriptor has it.
- Where the system hides processes from you, as when /proc is mounted with `hidepid`, those that are
  visible still get their steps, and the report says what it couldn't see. Run it as root, or give
  PIDs without `--tree`.
  - With `hidepid=1`, each process that you can't read is listed as one that may be yours or a
    descendant. `--except` can leave those out.
  - With `hidepid=2` or `4` they aren't listed at all, which is noticed by PID 1 being missing.

### A name can be taken for a PID
`--except` reads digits as a PID, so a process that's named only by digits can't be left out by
name. Give its PID instead.

### It can be slow
- Every thread's descriptors are checked, so the time grows with threads times descriptors. It's
  some 8 s for 200 by 1,000. A busy process takes 1 to 2 s more for each 1,000 descriptors.
- Each deleted file that's held on the folder's file system takes a run of `readlink`. So it can
  take four minutes for 200 workers that share 1,000 temporary files, or for 200 threads if the
  process keeps replacing such files.

## What's proved
The proofs are mostly about what's done with a hold once it's found. **It isn't proved that every
hold is found, so "free" isn't proved to be true.** The limits above give cases in which it's wrong.

- The checklist covers every hold that was found, and none of its steps is redundant. It only quits
  an application if leaving and closing wouldn't do. That assumes that the steps work as described
  above, and that helpers end with their application.
- Only a crowded folder gets "Close everything under", and never with `--each`.
- The report prints each step once, under its own application's PID.
- Apart from `--help`, exit code 0 means that no part of the folder was found unreadable, and that
  each process that you gave was inspected, with no hold found and no failure.
- With PIDs and no `--tree`, no other process is inspected. In the other two forms, each process
  that the last look found was inspected, was a zombie or a kernel thread, or is listed as left out,
  unless the report says that the processes couldn't be listed.
- A process is only put under another if they have the same process group and control groups. That
  other one is never PID 1 or who-holds itself.
- A file that wasn't seen in the folder only counts if its path goes through the folder, which a
  path in `shop-old` never does for `shop`.

The compiler also checks that the program only reads files, and that just one function starts or
signals a process. The limits in package.stet, which are checked at run time, let it write no file
and run nothing but `readlink`.

## What's only tested
- Finding the holds is only tested. That includes scanning the folder, reading /proc, noticing when
  either fails, telling a hard link from a bind mount, and handling scripts, io_uring and busy
  processes.
- So is finding the processes: which ones a look finds, whether one has ended, which ones `--except`
  matches, and refusing to say "free" if they couldn't all be found.
- So is choosing the right application for a process, and never taking its shell for one.
- So are passing the holds on to the report, most of its wording and order, and keeping a file's or
  a process's name from passing for a step.

The tests in src/ run on a simulated machine. They make each file call fail in turn, rename files
and start processes during a run, and compare generated reports and families of processes with plain
models. The scripts in test/ run the built program on real processes. Runs with no PID, other users,
`hidepid`, reused PIDs, Btrfs, overlayfs, FUSE, bind mounts, containers, root folders and most
changes during a run are only simulated, and so is io_uring where the system doesn't allow it.

To check a change, run `stet prove --thorough` and then `stet test --thorough --scripts`. For a
longer trial on busy processes, run `PROGRAM=tmp/who-holds slow/busy.sh` after a build.
