# Notes

## Open questions
- **Should a listening socket or a file watch count?** For now, no, since the spec doesn't list
  them. So the folder is free while a server listens on `shop/app.sock`, which retiring it would cut
  off. Nor does a descriptor count while it's in transit on a socket.
- **May threads be assumed to share their descriptors?** For now, no, since a thread can have its
  own, and /proc doesn't say if it does. So the time grows with threads times descriptors: some 3 s
  for 200 by 1,000, and 100 s for 1,000 by 4,000. Checking one thread for all that list the same
  numbers would be far quicker, but could miss a hold.
- **Does a file count if it was deleted from an earlier folder of the same name,** as after
  `rm -rf shop; git clone`? For now, yes, since a deleted file is known only by its path. That goes
  for the earlier folder itself too.
- **Are "her given processes" only the PIDs that she lists?** For now, yes. Their children aren't
  checked unless they're listed too. Their ancestors are only read to name the application.
- **Is a PID that doesn't exist one that "couldn't be inspected"?** For now, yes, since it may be a
  typing mistake for the real holder.
- **Does a deleted file count if its holder knew it by a path outside the folder,** as through a
  bind mount or in a container? For now, no, since nothing is left to tie it to the folder. On Btrfs
  and overlayfs, nor does a file that's only mapped through a deleted hard link outside, since that
  looks just like shared memory with the same inode number.

## Rules that must always hold
1. Every hold that's found is released by a step of my checklist.
2. No step is redundant: if I skip any one of them, some hold remains.
3. I'm never told to quit an application if leaving the folder or closing documents would do.
4. The folder is never declared free if something holds it, or if any process, or any part of the
   folder, couldn't be inspected.
5. A sibling folder with a similar name never counts. A hold by a name that's now in a sibling folder
   doesn't count, even if that name is a hard link of one of my files.
6. Renaming a file or the folder doesn't hide a hold.
7. The program only looks. It changes no file and signals none of my processes.
8. Once I've closed each name that the checklist gives and taken its other steps, the folder is free.

## Other rules
- A process belongs to its parent's application if they share a process group and control groups,
  unless the parent is PID 1, a shell or another launcher (see `launchers` in
  src/applications.stet). If its family or its parent's program can't be read, it's an application
  of its own.
- Each hold is judged on its own, by where its name is now. A hard link outside is ruled out only if
  its path leads to the file, its parent isn't one of the folder's folders, either from here or from
  the holder's root, and neither name is a mount point. If any of that can't be checked, it counts.
- A step is for a whole application: helpers that hold a file by the same name share one step.
  A deleted file and its replacement are two files, so each has a step, though they read the same.
- A hold by a name that was deleted from the folder is listed under that name, even if the file has
  another there. If a hold's name can't be tied to one in the folder, as when it was outside and is
  deleted, it's listed under a name by which its application holds the file, or else under any of
  the file's names.
- Descriptors 1 and 2 are redirected output only if they're open for writing.
- Applications are listed in the order given, except that those that must quit come last.
- A process that's given twice, or by the ID of one of its threads, counts once. All of its threads
  are checked.
- A zombie holds nothing. A process that's still exiting, or that vanishes while it's being checked,
  counts as not inspected.
- Holds that were found in a process that couldn't be fully inspected still get their steps.
- A process counts as not inspected if it maps a file whose path can't be checked from here, as in a
  container, and which has another device but the inode number of something in the folder.
- So does one that holds a file whose path is in the folder, but which the scan didn't see and the
  path doesn't lead to, as during a rename or under a later mount. A container's files on its own
  device are exempt.
- So does one that holds a file from the folder which its file system calls missing.
- FOLDER may be a symbolic link. Links inside it aren't followed, but mounts inside it are entered.
- If the folder is renamed during a run, the processes that are checked from then on count as not
  fully inspected. So do all of them if the folder's absolute path can't be looked up.
- If the folder changes in any other way during a run, as by a new file at its top, a process that
  holds a deleted file from elsewhere, or one of the folder's by a hard link outside, counts as not
  inspected. A rename and back looks the same.
- A file that was moved out of the folder no longer counts. If a held file leaves its place in the
  folder during the run, and its holder's path is outside but isn't a separate hard link, the holder
  counts as not inspected.
- Paths in the report start at the folder, which is `./`. A name with control characters or invalid
  UTF-8 is shown with escapes such as `\n` and `\xff`. A process's name is put in quotes if it's
  empty, or begins with a space, `[` or a character outside ASCII, so that it can't pass for a step.
