// Finds the processes that should be checked, as they are at one moment.
import io
import ./applications { Process }
import ./holds { Pid }
import ./procfs { Stat }

// The given processes, each with its start if that could be read.
pub type Given = Map<Pid, Int?>

pub type Target = everyone | user(Int) | descendants_of(Given)

pub data Look {
  found: Map<Pid, Stat> = Map(),
  // These are still there, but there's no telling whether they should be checked.
  undecided: List<(Process, io.Error)> = [],
  is_partial: Bool = false,  // The system hides some processes.
  // A process ended during this look, in a way that may have hidden its child.
  may_have_missed_one: Bool = false,
  // The PID that had been handed out last, before and after the processes were listed.
  newest_before: Int = 0,
  newest_after: Int = 0,
}

// /proc is listed by rising PID. So a process that starts a child and ends meanwhile can't hide
// them both, unless the child's PID is the lower. That can be ruled out for one that started after
// the previous look, if PIDs haven't wrapped around since. An older one was found by that look.
pub fn Look.is_conclusive(self, previous: Look?) -> Bool {
  previous is some(earlier) and earlier.newest_before <= @newest_after and not @may_have_missed_one
}

// What could be read of the listed processes.
data Readings {
  stats: Map<Pid, Stat> = Map(),
  failures: Map<Pid, io.Error> = Map(),
  gone: Set<Pid> = Set(),
}

// An orphan's line leads to a process that has just ended, so it may have been adopted since.
type Kinship = given | descendant | stranger | orphan | unknown(io.Error)

// Fails if the processes can't be listed.
pub fn look(target: Target) -> Look {
  claim if succeeds {
    any procfs.own_process() returned own { not result.found.has(own) }
  }

  own = procfs.own_process()
  newest_before = procfs.newest_pid()
  pids = procfs.processes()
  newest_after = procfs.newest_pid()

  // The newest processes are the likeliest to end, so they're read first.
  readings = read_each(pids.sorted_by(pid => (pid > newest_after, -pid)), target)
  var seen = if target is :descendants_of(given) { readings.family(given) } else { readings.all() }

  // The program's runs of readlink are over by now, so it's the only process to set aside.
  seen.found.retain((pid, _) => pid != own)
  seen.undecided.retain(((process, _)) => process.pid != own)
  Look { ..seen, is_partial: procfs.hides_some(pids), newest_before, newest_after }
}

spec fn is_anothers(pid: Pid, target: Target) -> Bool {
  any procfs.users_of(asked) returned users {
    asked == pid and target is :user(user) and users.0 != user and users.1 != user
  }
}

fn read_each(pids: [Pid], target: Target) -> Readings {
  claim every pid in pids {
    result.stats.has(pid)
      or result.failures.has(pid)
      or result.gone.has(pid)
      or is_anothers(pid, target)
  }

  var readings = Readings {}
  for pid in pids {
    {
      if not target.rules_out(pid) { readings.stats[pid] = procfs.stat_of(pid) }
    } catch e {
      if procfs.is_gone(pid) { readings.gone.add(pid) } else { readings.failures[pid] = e }
    }
  }

  readings
}

fn Target.rules_out(self, pid: Pid) -> Bool {
  :user(user) = self else return false
  (real, effective) = procfs.users_of(pid)
  real != user and effective != user
}

fn Readings.all(self) -> Look {
  Look {
    found: @stats,
    undecided: @failures.map((pid, failure) => (Process.named(pid), failure)),
    may_have_missed_one: not @gone.is_empty(),
  }
}

fn Readings.family(self, given: Given) -> Look {
  var seen = Look {}
  for pid, stat in @stats {
    match @kinship(pid, given) {
      :descendant => seen.found[pid] = stat
      :unknown(failure) => seen.undecided.push((Process { pid, name: stat.name }, failure))
      :orphan => seen.may_have_missed_one = true
      :given | :stranger => {}
    }
  }

  for pid, failure in @failures {
    if not given.has(pid) { seen.undecided.push((Process.named(pid), failure)) }
  }

  seen
}

// A process's `stat` gives its parent process, whichever of the parent's threads started it.
fn Readings.kinship(self, pid: Pid, given: Given) -> Kinship {
  if @is_given(pid, given) { return :given }
  var child = pid
  for _ in 0..@stats.size {
    parent = @stats.get(child)?.parent else return :stranger
    if @is_given(parent, given) { return :descendant }
    if @failures.get(parent) is some(failure) { return :unknown(failure) }
    if @gone.has(parent) or (@stats.get(parent) is some(stat) and stat.is_zombie()) { break }
    child = parent
  }

  :orphan  // Parents can also form a loop, but only if one ended and its PID was used again.
}

// A given process may have ended and left its PID to another. In doubt, it hasn't.
fn Readings.is_given(self, pid: Pid, given: Given) -> Bool {
  start = given.get(pid) else return false
  not (start is some(started) and @stats.get(pid) is some(stat) and stat.started != started)
}
