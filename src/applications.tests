import ./machine { FakeProcess, start }

with Fs, Disk, FileInfo, FileControl = machine.disk()

const helper = FakeProcess { pid: 11, name: "indexer", parent: 10, process_group: 10 }

fn owner(pid: Pid) -> Pid { owner_of(Process { pid, name: "indexer" }).pid }

test "an application owns its helpers, and theirs" {
  start(FakeProcess { pid: 10, name: "editor" })
  start(helper)
  start(FakeProcess { ..helper, pid: 12, parent: 11 })
  expect owner_of(Process { pid: 12, name: "indexer" }) == Process { pid: 10, name: "editor" }
}

test "a shell doesn't own what it starts, even under a script's name" {
  start(FakeProcess { pid: 9, name: "bash" })
  start(FakeProcess { pid: 10, name: each("bash", "run.sh"), executable: "/bin/bash" })
  start(helper)
  expect owner(11) == 11
}

test "the first process doesn't own the orphans that it adopts" {
  start(FakeProcess { pid: 1, name: "tini", parent: 0 })
  start(FakeProcess { ..helper, parent: 1, process_group: 1 })
  expect owner(11) == 11
}

test "another process group or control group is another application" {
  start(FakeProcess { pid: 10 })
  start(FakeProcess { ..helper, process_group: 11 })
  start(FakeProcess { ..helper, pid: 12, control_group: "/app-indexer.scope" })
  expect (owner(11), owner(12)) == (11, 12)
}

test "a process is its own application if its family can't be read" {
  start(FakeProcess { pid: 10 })
  start(helper)
  Fs.denied = [each("/proc/10/stat", "/proc/11/cgroup")]
  expect owner(11) == 11
}

test "a loop of parents ends" {
  start(FakeProcess { pid: 10, parent: 11 })
  start(helper)
  expect owner(11) == 10
}
