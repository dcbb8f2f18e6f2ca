// Finds what one process holds in a folder. This file walks the process's threads. The parts links,
// mappings and rings each read one way of holding a file, and pass what they find to findings,
// which decides what counts. If the process was busy meanwhile, rechecks goes over it again.
part findings, links, lookups, mappings, rechecks, rings

import file_details
import io
import system
import unix { Metadata }
import ./folders { Folder, Name }
import ./holds { FileId, Kind, Pid, Place, takes_quitting }
import ./procfs
import ./scripts

pub data Sighting { kind: Kind, file: FileId?, place: Place, is_guess: Bool }

// If there's a failure, the process may hold more than was sighted.
pub data Inspection { sightings: List<Sighting>, failure: io.Error? }

// The state of one inspection.
type Inspector {
  findings: Findings,
  activity: Activity = Activity {},
  rings: Rings = Rings {},
  // The links' targets that take a run of readlink, which is too slow to repeat for each thread.
  unresolved: Map<(Link, FileId), Text> = Map(),
  // Threads share their memory and their script, so one thread's will do for the first pass.
  has_checked_shared: Bool = false,
}

type Pass = first | recheck

pub fn inspect(process: Pid, folder: Folder) -> Inspection {
  // Unless it reports a failure, the process's threads were listed, and none was skipped.
  claim if result.failure is none { were_threads_checked(process) }

  var inspector = Inspector { findings: Findings { folder } }
  {
    inspector.check_process(process)
    inspector.rings.check_told(process, inspector.findings)
    inspector.findings.check_unmoved()
  } catch e {
    return Inspection { sightings: inspector.sightings(), failure: e }
  }

  Inspection { sightings: inspector.sightings(), failure: none }
}

fn Inspector.sightings(self) -> List<Sighting> {
  one_file_per_loose_name(@findings.sightings.keys(), @activity.is_busy)
}

spec fn were_threads_checked(process: Pid) -> Bool {
  any procfs.threads_of(asked) returned threads {
    asked == process and every thread in threads { was_checked_or_gone(thread) }
  }
}

spec fn was_checked_or_gone(thread: Pid) -> Bool {
  Inspector.check_thread(_, thread, _) returned _ or is_running(thread) returned false
}

// A thread can have a working folder and descriptors of its own, and can outlive the main thread,
// so each one is checked.
fn Inspector.check_process(edit self, process: Pid) {
  claim if succeeds { were_threads_checked(process) }

  var has_checked_a_thread = false
  threads = procfs.threads_of(process)
  @activity.start_watching(threads)
  for at, thread in threads {
    invariant every done in threads[..at] { was_checked_or_gone(done) }

    @verify_unresolved(thread)
    _ = @check_thread(thread, :first) catch e {
      if is_running(thread) { fail e }
      continue
    }

    // A thread that ended meanwhile may have shown only part of what its process holds.
    has_checked_a_thread = has_checked_a_thread or is_running(thread)
  }

  if not has_checked_a_thread { return check_zombie(process) }
  @recheck_if_busy(process)
}

fn check_zombie(process: Pid) {
  if not procfs.stat_of(process).is_zombie() { fail io.error("/proc/{process}/task", :changed) }
}

fn is_running(thread: Pid) -> Bool {
  stat = procfs.stat_of(thread) catch e {
    if io.exists("/proc/{thread}") { fail e }
    return false
  }

  stat.life is :running
}

// Goes on past a link that can't be followed, so that the checklist has all that can be found, and
// fails at the end. Returns the descriptors that were listed.
fn Inspector.check_thread(edit self, thread: Pid, pass: Pass) -> List<Int> {
  claim if succeeds { were_links_followed(thread) }
  claim if succeeds and (pass is :recheck or not old @has_checked_shared) {
    Inspector.check_memory(_, thread) returned _ and Inspector.check_script(_, thread) returned _
  }

  var failures = List<io.Error>()
  needs_shared = pass is :recheck or not @has_checked_shared
  @check_link(thread, :executable) catch e { failures.push(e) }
  if needs_shared {
    @check_script(thread) catch e { failures.push(e) }
  }

  @check_link(thread, :root_folder) catch e { failures.push(e) }
  @check_link(thread, :working_folder) catch e { failures.push(e) }
  if needs_shared {
    {
      @check_memory(thread)

      // A thread that let go of its memory meanwhile may have shown only part of what's shared.
      @has_checked_shared = identify(procfs.executable_link(thread)) is not none
    } catch e {
      failures.push(e)
    }
  }

  descriptors = procfs.descriptors_of(thread)
  @activity.listed.extend(descriptors)
  for at, descriptor in descriptors {
    invariant if failures.is_empty() {
      every done in descriptors[..at] { was_followed(thread, :descriptor(done)) }
    }

    @check_link(thread, :descriptor(descriptor)) catch e { failures.push(e) }
  }

  if failures.first() is some(failure) { fail failure }
  descriptors
}

fn Inspector.check_script(edit self, thread: Pid) {
  path = scripts.path_of(thread) else return

  // An argument that's too long to be a path is code, as after `-c`.
  found = file_details.metadata(
    system.any_path(path),
    true,
  ) catch io.Error { reason: :invalid, .. } {
    return
  }

  if found?.kind == :file { @check_link(thread, :script(path)) }
}

spec fn were_links_followed(thread: Pid) -> Bool {
  was_followed(thread, :executable)
    and was_followed(thread, :root_folder)
    and was_followed(thread, :working_folder)
    and any procfs.descriptors_of(asked) returned numbers {
      asked == thread and every number in numbers { was_followed(thread, :descriptor(number)) }
    }
}

spec fn was_followed(thread: Pid, link: Link) -> Bool {
  Inspector.follow_link(_, thread, link, _) returned _
}
