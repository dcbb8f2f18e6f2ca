# who-holds

    who-holds FOLDER

Explains why a folder is still in use by your processes, and lists the gentlest steps that free it.
It's for Linux. It only looks: it changes no file and closes nothing.

| Command | What it checks |
|-|-|
| `who-holds FOLDER` | Every process whose real or effective user is you, or everyone's if you're root |
| `who-holds --tree FOLDER PID...` | The given processes and all their descendants, whoever runs them |
| `who-holds FOLDER PID...` | Just the given processes |

The first two look again for new processes until a look finds none, and give up after 50 looks. A
found process that ends before its check is finished holds nothing, and isn't counted.

A process that forbids inspection keeps the folder from being called free. To leave one out, give
its PID or its whole name as the report shows it, as in `who-holds shop --except ssh-agent`. That
may be repeated, and the report ends with those that were left out. Their descendants are still
checked, and a PID that you give to be checked is never left out.

Build it with `stet release -o out/who-holds`. To try it on your own shell:

    mkdir -p tmp/shop && cd tmp/shop && exec 3>notes.md
    ../../out/who-holds . $$

That prints something like:

    /home/ann/who-holds/tmp/shop is in use.

    bash (pid 4100)
      [ ] Leave the folder
          - it is working in ./
      [ ] Close ./notes.md
          - it has ./notes.md open

    If an application has no way to leave or to close a file, quit it instead.

| What an application has in the folder | Its step |
|-|-|
| Its working folder | Leave the folder |
| An open file, or a file mapped as data | Close that file, with a step for each of its names that's held |
| Its executable, a library, its root folder or its redirected output | Quit, in place of any other step |

When five or more of an application's Close steps are for files directly in the same folder, that
folder is crowded, and one step takes their place:

    postgres (pid 300)
      [ ] Close everything under ./data/
          - it has ./data/000 open
          - it has ./data/001 open
          - it has ./data/002 open
          - and 297 more

It shows its first three reasons, by path and then by PID, and counts the rest. It also takes the
place of that application's Close steps in the folder's subfolders, which it would make redundant.
For a step for each file and a line for every hold, add `--each` to any of the three forms. That
doesn't change the verdict or the exit code.

Files are recognized by device and inode, so renaming hides nothing. A file that was deleted from
the folder and is still held counts too.

A hold doesn't count if it's by a separate hard link that lies outside the folder and still exists,
as in a copy made by `cp -al`. A hold through a symbolic link or a bind mount does count. So does
one by a deleted name, if that was in the folder or the file still has a name there.

| Exit code | Meaning |
|-|-|
| 0 | The folder is free of the processes that were checked |
| 1 | It's in use. The report also lists anything that couldn't be inspected |
| 2 | The command line is wrong, the folder can't be opened, or the report couldn't be written |
| 3 | No hold was found, but a process or a part of the folder couldn't be inspected, or changed meanwhile, or the processes couldn't all be found |

## Limits
- The report is a snapshot, so run it again after you take the steps.
- With PIDs and no `--tree`, their children aren't checked. A given PID that doesn't exist keeps the
  folder from being called free, since it may be a typing mistake.
- A process whose parent has ended is no longer a descendant, so `--tree` misses a daemon or a job
  whose shell has gone. `who-holds FOLDER` finds it, if it's yours.
- Where the system hides processes from you, as when /proc is mounted with `hidepid`, those that are
  visible still get their steps, but the report says what it couldn't see and the folder isn't free.
  Run it as root, or give PIDs without `--tree`.
  - With `hidepid=1`, each process that you can't read is listed as one that may be yours or a
    descendant. `--except` can leave those out.
  - With `hidepid=2` or `4` they aren't listed at all, which is noticed by PID 1 being missing. So it
    isn't noticed if PID 1 is yours.
- Processes outside a container's PID namespace can't be seen from inside it, and aren't mentioned.
- If /proc is mounted with `subset=pid`, a child can be missed if its parent ends just as PIDs wrap
  around.
- It doesn't see listening sockets, file watches, descriptors in transit on a socket, or a document
  that an editor has read and closed.
- If there's no telling whether a name outside is a separate hard link, the hold counts. That
  happens if its path can't be checked from here, as in a container or a folder that you may not
  search, if it's being renamed, or if the file is itself a mount point.
- Such a hold, or one by a deleted name outside, is listed under one of the file's names in the
  folder. The application may know the file by another. If you've closed everything under a crowded
  folder and it's still in use, `--each` shows each name that's known.
- A deleted file is known only by its path, which `readlink` is run to find. So it counts if it was
  in an earlier folder of the same path, as after `rm -rf shop; git clone`. It doesn't if its holder
  knew it only by a path outside, as through a bind mount. It can be missed if a folder above the
  given one is renamed and back during the run.
- On Btrfs and overlayfs, a file that's only mapped through a deleted hard link outside is missed.
- Every thread's descriptors are checked, so the time grows with threads times descriptors. It's
  some 6 s for 200 by 1,000.

## What's proved
**The checklist**
- It covers every hold, and each step releases a hold that no other step does. It only quits an
  application that has a hold which leaving and closing can't release. This takes the table above
  as what a step does, and assumes that helpers end with their application. "Close everything
  under" is taken to close files at any depth, but not the folder itself.
- A step to close one file is never counted on to release a hold that's listed under another name.
- Only a crowded folder gets "Close everything under", and never with `--each`. Without `--each`, no
  file under a crowded folder has its own step.
- The report prints each of those steps once, under its own application's PID, and in the words for
  its action. It has a line for everything that couldn't be inspected, and for every hold that isn't
  under a crowded folder's step. Such a step has a line that counts all but three of its reasons.
- Which three it shows, their order and where the step stands are only tested.
- The spelling of names and reasons is only tested, and so is that a name can't pass for a step.

**The verdict**
- Apart from `--help`, exit code 0 means that the scan of the given folder reported nothing
  unreadable, and that for every given ID, its process's inspection reported no hold and no failure.
  With PIDs and no `--tree`, no other process is inspected. The next two points are for that form.
- "In use" means that an inspection found a hold, and anything else that isn't free is "can't tell".
  Each has its exit code, with or without `--each`, unless the report couldn't be written.
- The holds are just those that the inspections found, and only a name that was guessed may be
  replaced. Each is under the owner that was worked out for its process. That's the process itself,
  or else one in the same process group and control groups that isn't PID 1 or a listed launcher.
  Choosing the right one of those is only tested, and so is telling which program it runs.

**With no PID, or with `--tree`**
- Unless the report says that the listing failed, each process that the last look found was
  inspected, was a zombie or a kernel thread, or is listed as left out. Each one that it couldn't
  decide about is listed too. Which processes a look finds is only tested.
- Each given process is inspected and reported. Any other inspection's holds and failure are
  reported unless its process was then judged to have ended. That judgment is only tested.
- No hold is made up, and each is under the owner that was worked out for its process.
- There are at most 50 looks, and the folder is only free if the last turned up no new process to
  check. That this catches a holder who starts a child and ends is only tested.
- A process is only listed as left out if an `--except` matched it. The matching is only tested, and
  so are the count and the order in the report.

**Finding holds**
- An inspection that reports no failure has checked each thread that /proc listed, or seen that it's
  no longer running. Checking a thread follows its executable, its folders and each descriptor that
  was listed. What's made of each link, and of the mappings, is only tested.
- A held file is matched to the folder if the scan saw it, under any name but one that was judged to
  be a separate link. Any other is matched only if its path goes through the folder itself, which a
  path in `shop-old` never does for `shop`.
- Tracing a name never judges it a separate link if it goes through the folder, or is known to be
  deleted. Telling a separate link from a bind mount is only tested.
- A name that's in the folder, or was deleted from it, is matched as itself, and not as another of
  the file's names. That each such name is kept and listed is only tested.
- Examining a file whose path goes through the folder gives a hold or a failure.
- Finding a file's identity and path is only tested. So are setting a container's files aside, and
  what becomes of a match whose path is outside the folder.

## What's only tested
Scanning the folder, reading /proc and noticing when either fails, and the parts named above.
- On a simulated /proc, each file call is made to fail in turn: once, ten times running, and for
  good. That's done for each kind of hold, on present and deleted files, in a first or second
  thread.
- Generated reports are read back as a user would read them, and their steps tried on the holds.
  Each is also compared with a plain model, which shortens what `--each` prints.
- Each kind of hold is also tried on a file that's renamed or moved out during the run. Those that a
  file can have are tried by hard links and mounts, inside the folder and out.
- A simulated holder starts a child and ends after each read of /proc in turn, and so does the
  child. Descendants are compared with a plain model, on generated families.
- Scripts run the built program on real processes, also while their files are being renamed, and
  with `--tree` while short jobs come and go. Runs with no PID, other users, `hidepid`, reused PIDs,
  Btrfs, overlayfs, FUSE, bind mounts, containers, root folders and other changes during a run are
  only simulated.

## What's checked
The compiler checks that the program only reads files, and that just one function starts or signals
a process. The limits in package.stet, which are checked at run time, let it write no file and run
nothing but `readlink`.
