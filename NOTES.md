# Notes

## Rules that must always hold
1. Every hold that's found is released by a step of my checklist.
2. No step is redundant: if I skip any one of them, some hold remains.
3. I'm never told to quit an application if leaving the folder or closing documents would do.
4. The folder is never declared free if something holds it, or if any process, or any part of the
   folder, couldn't be inspected. That's of the processes that I asked about and didn't leave out.
   Nor is it free if they couldn't all be found.
5. A sibling folder with a similar name never counts. A hold by a name that's now in a sibling
   folder doesn't count, even if that name is a hard link of one of my files.
6. Renaming a file or the folder doesn't hide a hold, except a script that's known only by its path.
7. The program only looks. It changes no file, and doesn't pause or signal any of my processes.
8. Once I've closed each name that the checklist gives and taken its other steps, the folder is
   free.
9. Every process that the last look finds was checked, has ended, or is named in the report as left
   out or not inspected.
10. With no PID given, a hold isn't missed because its holder started a child and ended during the
    run.
11. With `--each`, or where no folder is crowded, the report is the same: each name that's to be
    closed has its own step, and every hold has a line.
12. The verdict and the exit code are the same with and without `--each`.
13. Being busy doesn't turn a process that holds the folder throughout into "free", nor one that
    never holds it into "in use", within the limit that README.md gives.
14. I'm never told to quit a viewer or an editor just because its command line names one of my
    files, within the limit that README.md gives for scripts.

## Other rules
These are the ones that neither SPEC.md nor README.md gives.

**Which processes are checked**
- "Me" is the program's effective user.
- A given process is checked even if it's a zombie, which holds nothing, a kernel thread or the
  program itself. It counts once, even if it's given twice or by a thread's ID. If it's exiting, or
  vanishes during its check, it counts as not inspected.
- A found kernel thread holds nothing and counts as checked, but a found zombie isn't counted. A
  found process that's exiting is given a second to end, and then counts as not inspected.
- The first look is never the last, and nor is one that comes as PIDs wrap around. Another is also
  called for by a new process with an earlier one's PID, which is checked too, and by another user's
  job that ends before its user is read, since it may have been mine and have left a child. If the
  50th still calls for one, the report says that processes kept starting.
- `--except` takes a name with the report's escapes, with or without the report's quotes, and also
  leaves out a process that may or may not be mine or a descendant. One that's left out doesn't call
  for another look unless it has ended, and is checked after all if its name stops matching.

**What counts as a hold**
- FOLDER may be a symbolic link. Links inside it aren't followed, but mounts inside it are entered.
- Each hold is judged on its own, by where its name is now. So a file that was moved out no longer
  counts. A hard link outside is only ruled out if its path leads to the file, neither name is a
  mount point, and its parent isn't one of the folder's folders, from here or its holder's root.
- Descriptors 1 and 2 are redirected output only if they're open for writing.
- An interpreter's version is any digits, dots and hyphens at the end of its name, and it's still an
  interpreter once an upgrade has deleted it. Its script's path means what it does to it: that
  starts at its own root or working folder, and /dev/stdin, /dev/fd and /proc/self are its own.
- A process is busy if one of its threads ran during its check, and those threads take turns at the
  further checks. Whatever they find counts, even if it was only held for a moment. They end early
  at a hold that takes quitting, so that step may not list every reason.
- A descriptor that has one of my files, but whose name is outside and can't be ruled out, only
  counts if the file has no other hard link, or if it keeps that file and name for 20 further reads.

**What else counts as not inspected**
- An interpreter does if I may not look up its script's path.
- A process does if it holds a file whose path is in the folder, but which its file system calls
  missing, or which the scan didn't see and the path doesn't lead to, as during a rename or under a
  later mount. A container's files on its own device are exempt from the latter.
- So does one that maps a file whose path can't be checked from here, as in a container, and which
  has another device but the inode number of something in the folder.
- Every process does if the folder's absolute path can't be looked up, and so do those that are
  checked after the folder is renamed. After any other change to it, such as a new file at its top
  or a rename and back, just those do that hold a deleted file from elsewhere, or one of its files
  by a hard link outside.
- So does the holder of a file that leaves its place in the folder during the run, if the holder's
  path is outside but isn't a separate hard link.

**Applications and their steps**
- A process belongs to its parent's application if they share a process group and control groups,
  unless the parent is PID 1, a shell or another launcher (see `launchers` in
  src/applications.stet). If its family or its parent's program can't be read, it's an application
  of its own. An application may be named for a process that wasn't checked, or was left out.
- Children that the program inherits, as after `tail -f log & exec who-holds .`, are found, and
  aren't listed as its helpers.
- Helpers that hold a file by the same name share one step. The holds of a process that couldn't be
  fully inspected still get their steps.
- A name that was deleted from the folder has its own step, marked "since deleted", even if the file
  has another name there, or if another file has taken the name. But in a busy process, or in a
  ring, files that were deleted under the same name share one step.
- A hold whose name can't be tied to one in the folder is listed under a name by which its
  application does hold the file, if there is one.
- Toward a crowded folder, a deleted file counts where it was deleted from, and an open folder in
  the folder above it, so the given folder counts nowhere. A crowded folder inside another has no
  step, and a crowded folder that's itself open keeps the step for that.

**The report**
- With PIDs and no `--tree`, applications are listed in the order given, and otherwise by rising
  PID. Either way, those that must quit come last.
- A crowded folder's step stands where the first step that it replaces stood. Its reasons go by
  their paths' bytes before any escaping, then by rising PID, and then as they were found.
- Paths start at the folder, which is `./`. A name with control characters or invalid UTF-8 is shown
  with escapes such as `\n` and `\xff`. A process's name is put in quotes if it's empty, or begins
  with a space, `[` or a character outside ASCII, so that it can't pass for a step.
