import exec { FakeExec, FakeStreams, Script, Scripts }
import system
import ./machine { FakeProcess, HideUnlinked, start }

with Fs, Disk, FileInfo, FileControl = machine.disk()
with Exec, Scripts = FakeExec.new(), Net = FakeStreams.new()

const helper = FakeProcess { pid: 11, name: "indexer", parent: 10, process_group: 10 }

fn owner(pid: Pid) -> Pid { owner_of(Process { pid, name: "indexer" }).pid }

test "an application owns its helpers, and theirs" {
  start(FakeProcess { pid: 10, name: "editor" })
  start(helper)
  start(FakeProcess { ..helper, pid: 12, parent: 11 })
  expect owner_of(Process { pid: 12, name: "indexer" }) == Process { pid: 10, name: "editor" }
}

test "a shell doesn't own what it starts, even under a script's name" {
  start(FakeProcess { pid: 9, name: "bash" })
  start(FakeProcess { pid: 10, name: each("bash", "run.sh"), executable: "/bin/bash" })
  start(helper)
  expect owner(11) == 11
}

// Starts a program that has named itself run.sh, and returns the owner of its child.
fn owner_under(program: Str, is_replaced: Bool) -> Pid {
  io.make_folders("/bin")
  io.save("/bin/{program}", "")
  executable = if is_replaced { machine.delete("/bin/{program}") } else { "/bin/{program}" }
  machine.start_with_readlink(FakeProcess { pid: 10, name: "run.sh", executable })
  start(helper)
  with Disk = HideUnlinked {} { owner(11) }
}

test "no launcher owns what it starts, whatever its version, and even after an upgrade" {
  expect owner_under("{each(launchers)}{each("", "93", "-5.9")}", each(false, true)) == 11
}

test "any other program owns what it starts, even after an upgrade" {
  expect owner_under(each("firefox", "python3.11", "shotwell"), each(false, true)) == 10
}

test "a program that can't be named may be a shell, so it owns nothing" {
  start(FakeProcess { pid: 10, name: "run.sh" })
  start(helper)
  Fs.denied = ["/proc/10/exe"]
  Exec.register("readlink", Script { code: 1 })
  expect owner(11) == 11
}

test "the first process doesn't own the orphans that it adopts" {
  start(FakeProcess { pid: 1, name: "tini", parent: 0 })
  start(FakeProcess { ..helper, parent: 1, process_group: 1 })
  expect owner(11) == 11
}

test "this program doesn't own the children that it inherits, and nor does what started it" {
  start(FakeProcess { pid: 10, name: "make" })
  start(FakeProcess { ..helper, pid: machine.own_pid, name: "who-holds" })
  start(FakeProcess { ..helper, parent: machine.own_pid })
  if each(false, true) { Fs.denied = ["/proc/self/status"] }
  expect owner(11) == 11
}

test "another process group or control group is another application" {
  start(FakeProcess { pid: 10 })
  start(FakeProcess { ..helper, process_group: 11 })
  start(FakeProcess { ..helper, pid: 12, control_group: "/app-indexer.scope" })
  expect (owner(11), owner(12)) == (11, 12)
}

test "a process is its own application if its family can't be read" {
  start(FakeProcess { pid: 10 })
  start(helper)
  Fs.denied = [each("/proc/10/stat", "/proc/11/cgroup")]
  expect owner(11) == 11
}

test "a loop of parents ends" {
  start(FakeProcess { pid: 10, parent: 11 })
  start(helper)
  expect owner(11) == 10
}
