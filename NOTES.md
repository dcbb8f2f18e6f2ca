# Notes

## Open questions
- **Which name should a step give for a hold whose own name is deleted?** Such a hold counts as it
  always did, yet a name that nobody holds gets no step. For now, a name that was deleted from the
  folder gets its own step, marked "since deleted", even if the file has another name there. One
  that was deleted outside shares the step of a name by which its application holds the file. So
  "Close ./notes.md" can also mean closing what the application knows as shop-old/notes.md.

## Rules that must always hold
1. Every hold that's found is released by a step of my checklist.
2. No step is redundant: if I skip any one of them, some hold remains.
3. I'm never told to quit an application if leaving the folder or closing documents would do.
4. The folder is never declared free if something holds it, or if any process, or any part of the
   folder, couldn't be inspected.
5. A sibling folder with a similar name never counts. A hold by a name that's now in a sibling
   folder doesn't count, even if that name is a hard link of one of my files.
6. Renaming a file or the folder doesn't hide a hold.
7. The program only looks. It changes no file and signals none of my processes.
8. Once I've closed each name that the checklist gives and taken its other steps, the folder is
   free.

## Other rules
- Only the given PIDs are checked. Their ancestors are only read to name the application. A PID that
  doesn't exist counts as not inspected.
- Listening sockets, file watches and descriptors in transit don't count.
- Every thread's descriptors are checked, however long that takes. Missing a hold is worse than
  waiting.
- A file that was deleted from an earlier folder of the same path counts, and so does that folder. A
  deleted file that its holder knew only by an outside path doesn't. On Btrfs and overlayfs, nor
  does a file that's only mapped through a deleted hard link outside, which looks like shared
  memory.
- A process belongs to its parent's application if they share a process group and control groups,
  unless the parent is PID 1, a shell or another launcher (see `launchers` in
  src/applications.stet). If its family or its parent's program can't be read, it's an application
  of its own.
- Each hold is judged on its own, by where its name is now. A hard link outside is ruled out only if
  its path leads to the file, its parent isn't one of the folder's folders, either from here or from
  the holder's root, and neither name is a mount point. If any of that can't be checked, it counts.
- A step is for a whole application: helpers that hold a file by the same name share one step.
  A deleted file and its replacement are two files, so each has a step, though they read the same.
- If a hold's name can't be tied to one in the folder, it's listed under a name by which its
  application holds the file, or else under any of the file's names.
- Descriptors 1 and 2 are redirected output only if they're open for writing.
- Applications are listed in the order given, except that those that must quit come last.
- A process that's given twice, or by the ID of one of its threads, counts once.
- A zombie holds nothing. A process that's still exiting, or that vanishes while it's being checked,
  counts as not inspected.
- Holds that were found in a process that couldn't be fully inspected still get their steps.
- A process counts as not inspected if it maps a file whose path can't be checked from here, as in a
  container, and which has another device but the inode number of something in the folder.
- So does one that holds a file whose path is in the folder, but which the scan didn't see and the
  path doesn't lead to, as during a rename or under a later mount. A container's files on its own
  device are exempt.
- So does one that holds a file from the folder which its file system calls missing.
- FOLDER may be a symbolic link. Links inside it aren't followed, but mounts inside it are entered.
- If the folder is renamed during a run, the processes that are checked from then on count as not
  fully inspected. So do all of them if the folder's absolute path can't be looked up.
- If the folder changes in any other way during a run, as by a new file at its top, a process that
  holds a deleted file from elsewhere, or one of the folder's by a hard link outside, counts as not
  inspected. A rename and back looks the same.
- A file that was moved out of the folder no longer counts. If a held file leaves its place in the
  folder during the run, and its holder's path is outside but isn't a separate hard link, the holder
  counts as not inspected.
- Paths in the report start at the folder, which is `./`. A name with control characters or invalid
  UTF-8 is shown with escapes such as `\n` and `\xff`. A process's name is put in quotes if it's
  empty, or begins with a space, `[` or a character outside ASCII, so that it can't pass for a step.
