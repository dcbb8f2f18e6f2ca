// Surveys processes that aren't known in advance: with --tree, or with no PID. looks.stet lists
// them as they are at one moment, and surveys.stet checks each and sums up. This module repeats the
// look until there's no new process to check, since any of them may start another meanwhile.
import tasks
import unix
import ./applications { Process }
import ./exceptions { Exception, covers }
import ./folders { Folder }
import ./holds { Pid }
import ./inspection { Inspection, inspect }
import ./looks { Look, Target }
import ./procfs { Life, Stat }
import ./surveys { Check, Doubt, Scope, Survey, is_inspected, is_owned, keeps, records }

const root_user = 0
const max_looks = 50
const time_to_exit = 1s

type Search {
  folder: read Folder,
  exceptions: [Exception],
  checks: List<Check> = [],
  visited: Set<(Pid, Int)> = Set(),  // With each one's start, since a PID can be used again.
  left_out: Map<Pid, Process> = Map(),
}
  claim every pid, process in @left_out { process.pid == pid and is_excepted(process, @exceptions) }

// Checks the given processes and their descendants, or if none is given, all of the user's.
pub fn conduct(folder: Folder, given: [Pid], exceptions: [Exception]) -> Survey {
  claim result.unreadable == folder.unreadable and result.names_all()
  claim looks.look.calls.size <= 50

  // Whatever else happens, each given process is inspected, and what was found is reported.
  claim every pid in given {
    any inspect(asked, inspected) returned found {
      asked == pid and identical(inspected, folder) and result.reports(pid, found)
    }
  }

  // Any other inspection is only dropped if its process has ended.
  claim after inspect(pid, _) returned found { result.reports(pid, found) or has_ended(pid) }

  // No hold is made up, and each is filed under the application that owns its process.
  claim every hold in result.holds {
    any inspect(pid, _) returned found {
      any sighting in found.sightings { records(hold, pid, sighting) }
    }
  }

  claim every hold in result.holds {
    any applications.owner_of(process) returned owner {
      process.pid == hold.process and owner.pid == hold.application
    }
  }

  // Unless the listing failed, the last look's processes are all accounted for.
  claim result.doubts is [:unlisted(_)]
    or (last looks.look returned look
      and accounts_for(look, result.left_out, result.doubts, folder))

  // A search only ends with no doubts once a look has turned up nothing new.
  claim not result.doubts.is_empty() or last Search.visit_new returned false

  // A process that wasn't given is only visited if a look found it, and it isn't left out.
  claim before Search.visit(_, pid, stat) {
    (last looks.look returned look and look.found.get(pid) == stat)
      and (stat.is_zombie() or not is_excepted(Process { pid, name: stat.name }, exceptions))
  }

  // Only a process that the user asked to have left out is.
  claim every process in result.left_out { is_excepted(process, exceptions) }

  target = target_for(given)
  var search = Search { folder, exceptions }
  for at, pid in given {
    invariant search.visited.is_empty() and search.left_out.is_empty()
    invariant every done in given[..at] {
      any inspect(asked, inspected) returned found {
        asked == done and identical(inspected, folder) and keeps(search.checks, done, found)
      }
    }

    invariant every kept in search.checks { is_inspected(kept, folder) and is_owned(kept) }
    invariant every inspect(asked, _) returned found { keeps(search.checks, asked, found) }

    search.checks.push(surveys.check(pid, folder))
  }

  doubts = search.run(target) catch e { [Doubt.unlisted(e)] }
  checks = search.checks.sorted_by(check => (check.owner.pid, check.process.pid))
  left_out = search.left_out.values().sorted_by(process => process.pid)
  Survey { ..surveys.summarize(folder, checks), scope: scope_of(target), doubts, left_out }
}

spec fn has_ended(pid: Pid) -> Bool { ends_within(_, pid, _) returned true }

spec fn is_excepted(process: Process, exceptions: [Exception]) -> Bool {
  any exception in exceptions { covers(exception, process) }
}

spec fn accounts_for(look: Look, left_out: [Process], doubts: [Doubt], folder: Folder) -> Bool {
  (every pid, stat in look.found {
    was_visited(pid, stat.started, folder) or any process in left_out { process.pid == pid }
  })
    and (every gap in look.undecided {
      doubts.has(:undecided(gap.0, gap.1)) or any process in left_out { process.pid == gap.0.pid }
    })
    and (doubts.has(:hidden) or not look.is_partial)
    and (doubts.has(:kept_starting) or not look.may_have_missed_one)
}

// This very process was inspected, unless it was one that can hold nothing.
spec fn was_visited(pid: Pid, started: Int, folder: Folder) -> Bool {
  any Search.visit(_, visited, stat) returned _ {
    visited == pid
      and stat.started == started
      and (stat.is_zombie() or stat.is_kernel_thread or any inspect(asked, inspected) returned _ {
        asked == pid and identical(inspected, folder)
      })
  }
}

// How a search may change, given the calls that were made meanwhile.
spec fn Search.follows(self, earlier: Search) -> Bool {
  (every kept in earlier.checks { keeps(@checks, kept.process.pid, kept.found) })
    and (every kept in @checks {
      earlier.checks.has(kept)
        or kept.found.sightings.is_empty()
        or (is_inspected(kept, @folder) and is_owned(kept))
    })
    and (after inspect(pid, _) returned found { keeps(@checks, pid, found) or has_ended(pid) })
    and (every entry in @visited {
      earlier.visited.has(entry) or was_visited(entry.0, entry.1, @folder)
    })
}

fn target_for(given: [Pid]) -> Target {
  if not given.is_empty() {
    return :descendants_of(Map.of(given, pid => (pid, start_of(pid))))
  }

  user = unix.Process.user()
  if user == root_user { :everyone } else { :user(user) }
}

fn start_of(pid: Pid) -> Int? {
  stat = procfs.stat_of(pid) catch _ { return none }
  stat.started
}

fn scope_of(target: Target) -> Scope {
  match target {
    :everyone => :everyone
    :user(_) => :mine
    :descendants_of(_) => :family
  }
}

// Returns the reasons why a process may have been missed.
fn Search.run(edit self, target: Target) -> List<Doubt> {
  proved require @visited.is_empty()
  claim @follows(old self)
  claim looks.look.calls.size <= 50
  claim if succeeds {
    result.has(:kept_starting) or last Search.visit_new returned false
  }

  claim if succeeds {
    last looks.look returned look and accounts_for(look, @left_out.values(), result, @folder)
  }

  var look_count = 0, previous: Look? = none
  loop {
    invariant @follows(old self)
    invariant looks.look.calls.size == look_count and look_count < max_looks

    look = looks.look(target)
    look_count += 1
    has_found_new = @visit_new(look)
    if not has_found_new and look.is_conclusive(previous) { return @doubts_of(look) }
    if look_count == max_looks { return @doubts_of(look) + [Doubt.kept_starting] }
    previous = look
  }
}

fn Search.doubts_of(edit self, look: Look) -> List<Doubt> {
  claim result.has(:hidden) or not look.is_partial
  claim every pid, _ in old @left_out { @left_out.has(pid) }
  claim every gap in look.undecided {
    result.has(:undecided(gap.0, gap.1)) or @left_out.has(gap.0.pid)
  }

  var doubts: List<Doubt> = if look.is_partial { [:hidden] } else { [] }
  for (process, failure) in look.undecided.sorted_by(((process, _)) => process.pid) {
    if not @leave_out(process) { doubts.push(:undecided(process, failure)) }
  }

  doubts
}

// Returns whether it was left out.
fn Search.leave_out(edit self, process: Process) -> Bool {
  is_covered = @exceptions.any(exception => covers(exception, process))
  if is_covered { @left_out[process.pid] = process }
  is_covered
}

// Returns whether there were any. One that has ended counts even if it's left out, since it may
// have left a child.
fn Search.visit_new(edit self, look: Look) -> Bool {
  claim @follows(old self)
  claim every pid, stat in look.found { @visited.has((pid, stat.started)) or @left_out.has(pid) }
  claim result == Search.visit called

  var has_found_new = false
  for pid, stat in look.found {
    invariant @follows(old self)
    invariant every done, its in look.found {
      _rest.has(done) or @visited.has((done, its.started)) or @left_out.has(done)
    }

    if @visited.has((pid, stat.started)) { continue }
    _ = @left_out.swap_remove(pid)  // Its name may have changed since an earlier look.
    is_left_out = @leave_out(Process { pid, name: stat.name })
    if is_left_out and not stat.is_zombie() { continue }
    @visit(pid, stat)
    has_found_new = true
  }

  has_found_new
}

fn Search.visit(edit self, pid: Pid, stat: Stat) {
  @visited.add((pid, stat.started))
  if stat.is_zombie() { return }
  check = @check_found(pid, stat)

  // An exiting process can't be inspected, and may still hold files, but seldom for long.
  patience = if check.found.failure is none { 0s } else { time_to_exit }
  if not ends_within(patience, pid, stat.started) { @checks.push(check) }
}

fn Search.check_found(self, pid: Pid, stat: Stat) -> Check {
  if not stat.is_kernel_thread { return surveys.check(pid, @folder) }
  process = Process { pid, name: stat.name }
  Check { process, owner: process, found: Inspection { sightings: [], failure: none } }
}

// Only waits for a process that's exiting. In doubt this is false.
fn ends_within(patience: Duration, pid: Pid, started: Int) -> Bool {
  deadline = Clock.monotonic() + patience
  loop {
    life = life_of(pid, started)
    if life is not :exiting { return life is :ended }
    if Clock.monotonic() >= deadline or tasks.sleep(100us) is not :woke { return false }
  }
}

fn life_of(pid: Pid, started: Int) -> Life {
  stat = procfs.stat_of(pid) catch _ {
    return if procfs.is_gone(pid) { :ended } else { :running }
  }

  if stat.started != started or stat.is_zombie() { return :ended }
  if stat.life is :running { :running } else { :exiting }
}
