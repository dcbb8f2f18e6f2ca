# Notes

## Open questions
- **Should a file count as a script if an option has already named the program?** In
  `python3 -mviewer shop/notes.md`, with no space after `-m`, the first argument without a `-` is
  the document. The rule for scripts says "Quit", though rule 14 is against it. For now the simple
  rule is followed, since an exception would take a list of each interpreter's options.

## Rules that must always hold
1. Every hold that's found is released by a step of my checklist.
2. No step is redundant: if I skip any one of them, some hold remains.
3. I'm never told to quit an application if leaving the folder or closing documents would do.
4. The folder is never declared free if something holds it, or if any process, or any part of the
   folder, couldn't be inspected. That's of the processes that I asked about and didn't leave out.
   Nor is it free if they couldn't all be found.
5. A sibling folder with a similar name never counts. A hold by a name that's now in a sibling
   folder doesn't count, even if that name is a hard link of one of my files.
6. Renaming a file or the folder doesn't hide a hold, except a script that's known only by its path.
7. The program only looks. It changes no file, and doesn't pause or signal any of my processes.
8. Once I've closed each name that the checklist gives and taken its other steps, the folder is
   free.
9. Every process that the last look finds was checked, has ended, or is named in the report as left
   out or not inspected.
10. With no PID given, a hold isn't missed because its holder started a child and ended during the
    run.
11. With `--each`, or where no folder is crowded, the report is the same: each name that's to be
    closed has its own step, and every hold has a line.
12. The verdict and the exit code are the same with and without `--each`.
13. Being busy doesn't turn a process that holds the folder throughout into "free", nor one that
    never holds it into "in use", within the limit that README.md gives.
14. I'm never told to quit a viewer or an editor just because its command line names one of my
    files.

## Other rules
- With PIDs and no `--tree`, only those are checked, and `--except` has no effect. Ancestors are
  only read to name the application, which may be a process that wasn't checked or was left out.
- A given PID is checked in the same way with `--tree` as without, even if it's a zombie, a kernel
  thread or the program itself. One that doesn't exist counts as not inspected.
- "Me" is the program's effective user.
- A found kernel thread holds nothing, and counts as checked. A found zombie has ended, and doesn't.
- A found process that's exiting is given a second to end. After that it counts as not inspected.
- A new process that gets the PID of an earlier one is another process, and is checked too.
- Children that the program inherits, as after `tail -f log & exec who-holds .`, weren't started by
  it. They're found, and aren't listed as its helpers.
- A new process that's left out doesn't call for another look, unless it has ended. One whose name
  stops matching is checked after all.
- Where the system hides processes from me, as with `hidepid`, only PIDs without `--tree` can give
  "free", since one of mine that forbids inspection isn't even listed.
- Another user's short job that ends before its user is read may have been mine, and have left a
  child, so it calls for another look. If that happens in all 50, the report says that processes
  kept starting, and the folder isn't free.
- The first look is never the last, and nor is one that comes as PIDs wrap around.
- `--except` takes a name with the report's escapes, and with or without the quotes that the report
  may put around it. It also leaves out a process that may or may not be mine or a descendant.
- Listening sockets, file watches, descriptors in transit and waiting to open a named pipe don't
  count.
- Every thread's descriptors are checked, however long that takes. Missing a hold is worse than
  waiting.
- A process is busy if one of its threads ran during its check. Its busy threads then take turns at
  the 32 further checks. Whatever any of those finds counts, even if it was only held for a moment.
  They end early at a hold that takes quitting, so that step may not list every reason.
- An interpreter's version is any digits, dots and hyphens at the end of its name. It's still an
  interpreter once an upgrade has deleted it.
- A script's path means what it does to its interpreter: it starts at that one's root or working
  folder, and /dev/stdin, /dev/fd and /proc/self are its own. If I may not look the path up, the
  process counts as not inspected.
- In a busy process, or in a ring, files that were deleted under the same name share one step.
- A file that was deleted from an earlier folder of the same path counts, and so does that folder. A
  deleted file that its holder knew only by an outside path doesn't. On Btrfs and overlayfs, nor
  does a file that's only mapped through a deleted hard link outside, which looks like shared
  memory.
- A process belongs to its parent's application if they share a process group and control groups,
  unless the parent is PID 1, a shell or another launcher (see `launchers` in
  src/applications.stet). If its family or its parent's program can't be read, it's an application
  of its own.
- Each hold is judged on its own, by where its name is now. A hard link outside is ruled out only if
  its path leads to the file, its parent isn't one of the folder's folders, either from here or from
  the holder's root, and neither name is a mount point. If any of that can't be checked, it counts.
- A descriptor that has one of my files, but whose name is outside and can't be ruled out, only
  counts if it keeps that file and name for 20 further looks. In a busy process, the name may have
  been that of the next file to get the number.
- A step is for a whole application: helpers that hold a file by the same name share one step.
  A deleted file and its replacement are two files, so each has a step, though they read the same.
- A name that was deleted from the folder gets its own step, marked "since deleted", even if the
  file has another name there.
- A folder is crowded for an application if five or more of the Close steps that `--each` gives it
  are for files directly in that folder. A deleted file counts where it was deleted from, and an
  open folder in the folder above it. So the given folder, if it's open, counts nowhere.
- Without `--each`, "Close everything under" a crowded folder replaces the application's Close steps
  at any depth below it, and stands where the first of them stood. Of two crowded folders, one
  inside the other, only the outer gets a step. If the folder itself is open, that keeps its step.
- That step shows three reasons and counts the rest. They're ordered by the bytes of the path as
  it's listed, before any escaping, then by rising PID, and then as they were found.
- If a hold's name was deleted outside, or can't be tied to one in the folder, it's listed under a
  name by which its application holds the file, or else under any of the file's names. So "Close
  ./notes.md" can also mean closing what the application knows as shop-old/notes.md.
- Descriptors 1 and 2 are redirected output only if they're open for writing.
- With PIDs and no `--tree`, applications are listed in the order given, and otherwise by rising
  PID. Either way, those that must quit come last.
- A process that's given twice, or by the ID of one of its threads, counts once.
- A zombie holds nothing. A given process that's still exiting, or that vanishes while it's being
  checked, counts as not inspected.
- Holds that were found in a process that couldn't be fully inspected still get their steps.
- A process counts as not inspected if it maps a file whose path can't be checked from here, as in a
  container, and which has another device but the inode number of something in the folder.
- So does one that holds a file whose path is in the folder, but which the scan didn't see and the
  path doesn't lead to, as during a rename or under a later mount. A container's files on its own
  device are exempt.
- So does one that holds a file from the folder which its file system calls missing.
- FOLDER may be a symbolic link. Links inside it aren't followed, but mounts inside it are entered.
- If the folder is renamed during a run, the processes that are checked from then on count as not
  fully inspected. So do all of them if the folder's absolute path can't be looked up.
- If the folder changes in any other way during a run, as by a new file at its top, a process that
  holds a deleted file from elsewhere, or one of the folder's by a hard link outside, counts as not
  inspected. A rename and back looks the same.
- A file that was moved out of the folder no longer counts. If a held file leaves its place in the
  folder during the run, and its holder's path is outside but isn't a separate hard link, the holder
  counts as not inspected.
- Paths in the report start at the folder, which is `./`. A name with control characters or invalid
  UTF-8 is shown with escapes such as `\n` and `\xff`. A process's name is put in quotes if it's
  empty, or begins with a space, `[` or a character outside ASCII, so that it can't pass for a step.
