import ./machine { FakeProcess, me, own_pid, start }

with Fs, Disk, FileInfo, FileControl = machine.disk()

fn Look.pids(self) -> List<Pid> { @found.keys().sorted() }

test "a process is mine if its real or its effective user is me" {
  start(FakeProcess { pid: 10 })
  start(FakeProcess { pid: 11, effective_user: 0 })
  start(FakeProcess { pid: 12, user: 1001, effective_user: me })
  start(FakeProcess { pid: 13, user: 1001 })  // Only its saved user is me.
  expect look(:user(me)).pids() == [10, 11, 12]
  expect look(:everyone).pids() == [10, 11, 12, 13]
}

test "the program doesn't find itself, but finds its shell and a child that it inherited" {
  start(FakeProcess { pid: 10, name: "bash" })
  start(FakeProcess { pid: own_pid, parent: 10 })
  start(FakeProcess { pid: 901, parent: own_pid })
  expect look(each(:everyone, :user(me))).pids() == [10, 901]
}

test "a process whose user can't be read may be mine" {
  start(FakeProcess { pid: 10, user: each(me, 1001) })
  Fs.denied = ["/proc/10/status"]
  seen = look(:user(me))
  expect seen.pids() == []
  expect seen.undecided.map(((process, failure)) => (process, failure.reason))
    == [(Process { pid: 10, name: "editor" }, :denied)]
}

test "a process that's gone when it's read is in no doubt, but may have left a child" {
  Fs.list.answer_next(:ok(["10", "self"]))
  seen = look(each(:everyone, :user(me)))
  expect seen.undecided == [] and seen.may_have_missed_one
}

test "an empty /proc isn't taken for a machine with no processes" {
  io.remove_tree("/proc/self")
  expect look(:everyone) fails io.Error { reason: :missing, .. }
}
