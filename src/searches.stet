// Has the processes found, and checks them.
import tasks
import unix
import ./applications { Process }
import ./exceptions { Exception, covers }
import ./folders { Folder }
import ./holds { Pid }
import ./inspection { Inspection }
import ./looks { Look, Target }
import ./procfs { Life, Stat }
import ./surveys { Check, Doubt, Scope, Survey }

const root_user = 0
const max_looks = 50
const time_to_exit = 1s

type Search {
  folder: read Folder,
  exceptions: [Exception],
  // This program can inherit children by `exec`, and isn't their application.
  own: Pid?,
  checks: List<Check> = [],
  visited: Set<(Pid, Int)> = Set(),  // With each one's start, since a PID can be used again.
  left_out: Map<Pid, Process> = Map(),
}

// Checks the given processes and their descendants, or if none is given, all of the user's.
pub fn conduct(folder: Folder, given: [Pid], exceptions: [Exception]) -> Survey {
  target = target_for(given)
  var search = Search { folder, exceptions, own: procfs.own_process() catch _ { none } }
  for pid in given { search.checks.push(surveys.check(pid, folder, search.own)) }
  doubts = search.run(target) catch e { [Doubt.unlisted(e)] }
  checks = search.checks.sorted_by(check => (check.owner.pid, check.process.pid))
  left_out = search.left_out.values().sorted_by(process => process.pid)
  Survey { ..surveys.summarize(folder, checks), scope: scope_of(target), doubts, left_out }
}

fn target_for(given: [Pid]) -> Target {
  if not given.is_empty() {
    return :descendants_of(Map.of(given, pid => (pid, start_of(pid))))
  }

  user = unix.Process.user()
  if user == root_user { :everyone } else { :user(user) }
}

fn start_of(pid: Pid) -> Int? {
  stat = procfs.stat_of(pid) catch _ { return none }
  stat.started
}

fn scope_of(target: Target) -> Scope {
  match target {
    :everyone => :everyone
    :user(_) => :mine
    :descendants_of(_) => :family
  }
}

// Returns the reasons why a process may have been missed.
fn Search.run(edit self, target: Target) -> List<Doubt> {
  var look_count = 0, previous: Look? = none
  loop {
    look = looks.look(target)
    look_count += 1
    has_found_new = @visit_new(look)
    if not has_found_new and look.is_conclusive(previous) { return @doubts_of(look) }
    if look_count == max_looks { return @doubts_of(look) + [Doubt.kept_starting] }
    previous = look
  }
}

fn Search.doubts_of(edit self, look: Look) -> List<Doubt> {
  var doubts: List<Doubt> = if look.is_partial { [:hidden] } else { [] }
  for (process, failure) in look.undecided.sorted_by(((process, _)) => process.pid) {
    if not @leave_out(process) { doubts.push(:undecided(process, failure)) }
  }

  doubts
}

// Returns whether it was left out. That's decided at each look, since a name can change.
fn Search.leave_out(edit self, process: Process) -> Bool {
  is_wanted = not @exceptions.any(exception => covers(exception, process))
  if is_wanted { _ = @left_out.swap_remove(process.pid) } else { @left_out[process.pid] = process }
  not is_wanted
}

// Returns whether there were any. One that has ended counts even if it's left out, since it may
// have left a child.
fn Search.visit_new(edit self, look: Look) -> Bool {
  var has_found_new = false
  for pid, stat in look.found {
    if @visited.has((pid, stat.started)) { continue }
    is_left_out = @leave_out(Process { pid, name: stat.name })
    if is_left_out and not stat.is_zombie() { continue }
    @visit(pid, stat)
    has_found_new = true
  }

  has_found_new
}

fn Search.visit(edit self, pid: Pid, stat: Stat) {
  @visited.add((pid, stat.started))
  if stat.is_zombie() { return }
  check = @check_found(pid, stat)

  // An exiting process can't be inspected, and may still hold files, but seldom for long.
  patience = if check.found.failure is none { 0s } else { time_to_exit }
  if not ends_within(patience, pid, stat.started) { @checks.push(check) }
}

fn Search.check_found(self, pid: Pid, stat: Stat) -> Check {
  if not stat.is_kernel_thread { return surveys.check(pid, @folder, @own) }
  process = Process { pid, name: stat.name }
  Check { process, owner: process, found: Inspection { sightings: [], failure: none } }
}

// Only waits for a process that's exiting. In doubt this is false.
fn ends_within(patience: Duration, pid: Pid, started: Int) -> Bool {
  deadline = Clock.monotonic() + patience
  loop {
    life = life_of(pid, started)
    if life is not :exiting { return life is :ended }
    if Clock.monotonic() >= deadline or tasks.sleep(100us) is not :woke { return false }
  }
}

fn life_of(pid: Pid, started: Int) -> Life {
  stat = procfs.stat_of(pid) catch _ {
    return if procfs.is_gone(pid) { :ended } else { :running }
  }

  if stat.started != started or stat.is_zombie() { return :ended }
  if stat.life is :running { :running } else { :exiting }
}
