import ./machine { Cue, FakeProcess, Timeline, me, own_pid, start }

with Fs, Disk, FileInfo, FileControl = machine.disk()

fn Look.pids(self) -> List<Pid> { @found.keys().sorted() }

test "a process is mine if its real or its effective user is me" {
  start(FakeProcess { pid: 10 })
  start(FakeProcess { pid: 11, effective_user: 0 })
  start(FakeProcess { pid: 12, user: 1001, effective_user: me })
  start(FakeProcess { pid: 13, user: 1001 })  // Only its saved user is me.
  expect look(:user(me)).pids() == [10, 11, 12]
  expect look(:everyone).pids() == [10, 11, 12, 13]
}

test "the program doesn't find itself, but finds its shell and a child that it inherited" {
  start(FakeProcess { pid: 10, name: "bash" })
  start(FakeProcess { pid: own_pid, parent: 10 })
  start(FakeProcess { pid: 901, parent: own_pid })
  expect look(each(:everyone, :user(me))).pids() == [10, 901]
  expect look(family_of([10])).pids() == [901]
}

test "a process whose user can't be read may be mine" {
  start(FakeProcess { pid: 10, user: each(me, 1001) })
  Fs.denied = ["/proc/10/status"]
  seen = look(:user(me))
  expect seen.pids() == []
  expect seen.undecided.map(((process, failure)) => (process, failure.reason))
    == [(Process { pid: 10, name: "editor" }, :denied)]
}

test "a process that's gone when it's read is in no doubt, but may have left a child" {
  Fs.list.answer_next(:ok(["10", "self"]))
  seen = look(each(:everyone, :user(me)))
  expect seen.undecided == [] and seen.may_have_missed_one
}

test "an empty /proc isn't taken for a machine with no processes" {
  io.remove_tree("/proc/self")
  expect look(:everyone) fails io.Error { reason: :missing, .. }
}

fn family_of(pids: [Pid]) -> Target { :descendants_of(Map.of(pids, pid => (pid, some(0)))) }

type Few = Int where 1 <= it <= 9

// Each process is the child of an earlier one, or of none. The model works down from the top.
test "the descendants are found, whatever their users and the order of their PIDs" (
  births: [(Few, Few, Bool); 7],
  given: [Few; 2],
) {
  var born = Set<Int>(), family = Set.of(given.map(pid => Int(pid)))
  for (pid, wanted, is_mine) in births {
    if born.has(pid) { continue }
    parent = if born.has(wanted) { Int(wanted) } else { 0 }
    start(FakeProcess { pid, parent, user: if is_mine { me } else { 1001 } })
    born.add(pid)
    if family.has(parent) { family.add(pid) }
  }

  seen = look(family_of(given.map(pid => Pid(pid))))
  expect seen.pids() == family.keys().filter(pid => not given.any(it => it == pid)).sorted()
  expect seen.undecided == [] and not seen.may_have_missed_one
}

test "a process that can't be read may be a descendant, and so may its own" {
  for (pid, parent) in [(10, 1), (11, 1), (12, 11), (13, 12), (14, 10), (15, 1)] {
    start(FakeProcess { pid, parent })
  }

  Fs.denied = ["/proc/10/stat", "/proc/11/stat"]
  seen = look(family_of([10]))
  expect seen.pids() == [14]
  expect seen.undecided.map(((process, _)) => process.pid).sorted() == [11, 12, 13]
}

test "a parent that ends during a look calls for another, but a childless stranger doesn't" {
  for (pid, parent) in [(10, 1), (11, 10), (12, 1), (13, 11)] { start(FakeProcess { pid, parent }) }
  pid = each(11, 12)
  change = each(machine.Change.ends(pid), :becomes(FakeProcess { pid, parent: 0, state: "X" }))
  with Fs = Timeline { cues: [Cue { path: "/proc/13/stat", changes: [change] }] } {
    expect look(family_of([10])).may_have_missed_one == (pid == 11)
  }
}

test "a loop of parents ends" {
  start(FakeProcess { pid: 11, parent: 12 })
  start(FakeProcess { pid: 12, parent: 11 })
  expect look(family_of([10])).pids() == []
}

test "a process that got a given PID isn't taken for the given one" {
  start(FakeProcess { pid: 10 })
  is_in_family = each(false, true)
  start(FakeProcess { pid: 20, started: 7, parent: if is_in_family { 10 } else { 1 } })
  start(FakeProcess { pid: 21, started: 8, parent: 20 })
  expect look(family_of([10, 20])).pids() == if is_in_family { [20, 21] } else { [] }
}
