# who-holds

Explains why a folder is still in use by your processes, and lists the gentlest steps that free it.
It's for Linux. It only looks: it changes no file and closes nothing.

    stet release -o out/who-holds

Run it as `who-holds FOLDER PID...`. It checks just the processes that you give, and `pgrep -u` with
your user name lists all of yours. To try it on your own shell:

    mkdir -p tmp/shop && cd tmp/shop && exec 3>notes.md
    ../../out/who-holds . $$

That prints something like:

    /home/ann/who-holds/tmp/shop is in use.

    bash (pid 4100)
      [ ] Leave the folder
          - it is working in ./
      [ ] Close ./notes.md
          - it has ./notes.md open

    If an application has no way to leave or to close a file, quit it instead.

| What an application has in the folder | Its step |
|-|-|
| Its working folder | Leave the folder |
| An open file, or a file mapped as data | Close that file |
| Its executable, a library, its root folder or its redirected output | Quit, in place of any other step |

Files are recognized by device and inode, so renaming hides nothing. A file that was deleted from
the folder and is still held counts too.

| Exit code | Meaning |
|-|-|
| 0 | The folder is free of the given processes |
| 1 | It's in use. The report also lists anything that couldn't be inspected |
| 2 | The command line is wrong, the folder can't be opened, or the report couldn't be written |
| 3 | No hold was found, but a process or a part of the folder couldn't be inspected |

The report is a snapshot, so run it again after you take the steps. It doesn't see file watches,
listening sockets, or a document that an editor has read and closed. It runs `readlink` to name
deleted files.

## What's proved
- The planned checklist covers every hold, and each step releases a hold that no other step does.
- It only quits an application that has a hold which leaving and closing can't release. Both of
  these take the table above as what a step does, and assume that helpers end with their application.
- Every process in the survey is inspected, and nothing that an inspection finds is dropped.
- The verdict is "free" just if the scan of the folder reported nothing unreadable, and no
  inspection reported a hold or a failure. No other verdict exits with 0.
- A file that the scan saw counts under any name. Any other counts just if its path goes through
  the folder itself, which a path in `shop-old` never does for `shop`.

## What's only tested
Scanning the folder, reading /proc and noticing when that fails, turning the given IDs into
processes, deciding which application owns each, and printing the checklist. The tests use a
simulated /proc, where each call is also made to fail in turn, and real processes. Btrfs, overlayfs,
containers and root folders are only simulated.

The limits in package.stet are checked at run time. They let it write no file, and run nothing but
`readlink`.
