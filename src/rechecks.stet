// Checks a busy process again. /proc has no snapshot, so a thread that ran during the check may
// have moved a hold out of its way, as a shell does around each redirected command.
part of inspection

// A busy process needs this many rechecks that follow every descriptor, since one misses a shell's
// moving descriptor about half the time. If they take more tries than the limit, it's given up on.
const clear_rechecks_needed = 32
const max_rechecks_tried = 320

// What's known of the process's work during its inspection.
type Activity {
  switches: Map<Pid, Int?> = Map(),  // Each thread's, before any was checked.
  listed: Set<Int> = Set(),          // The number of each descriptor that has been listed.
  caught: Set<Link> = Set(),         // These have led to a file, at least once.
  is_busy: Bool = false,             // Its rechecks have begun.
}

fn Activity.start_watching(edit self, threads: [Pid]) {
  @switches = Map.of(threads, thread => (thread, procfs.switches_of(thread) catch _ { none }))
}

// Whether the thread has run since the process's check began.
fn Activity.has_run(self, thread: Pid) -> Bool {
  not (@switches.get(thread) is some(some(earlier)) and procfs.switches_of(thread) == earlier)
}

fn Inspector.recheck_if_busy(edit self, process: Pid) {
  busy = procfs.threads_of(process).filter(thread => @activity.has_run(thread) catch _ { true })
  if busy.is_empty() { return }

  // This program is always busy, and each of its looks has a descriptor that the next can't find.
  // In doubt it's another, since a hold could be missed without the rechecks.
  if not (procfs.is_this_program(process) catch _ { false }) { @recheck(process, busy) }
}

// The threads take turns, until it's very unlikely that a hold dodged every recheck.
fn Inspector.recheck(edit self, process: Pid, take threads: List<Pid>) {
  @activity.is_busy = true
  var clear_count = 0
  for turn in 0..max_rechecks_tried {
    // No further hold could change a step to quit.
    if @findings.sightings.any(sighting => takes_quitting(sighting.kind)) { return }
    if threads.is_empty() { threads = procfs.threads_of(process).filter(is_running) }
    if threads.is_empty() { return check_zombie(process) }

    thread = threads[turn % threads.size]
    is_clear = @recheck_thread(thread) catch e {
      if is_running(thread) { fail e }
      false
    }

    if not is_running(thread) { threads.retain(is_running) } else if is_clear { clear_count += 1 }
    if clear_count == clear_rechecks_needed { return }
  }

  fail io.error("/proc/{process}/fd", :changed)
}

// Returns false if it lists a descriptor that has always been closed before it could be followed.
fn Inspector.recheck_thread(edit self, thread: Pid) -> Bool {
  listed = Set.of(@check_thread(thread, :recheck))
  for number in @activity.listed.difference(listed) { @check_link(thread, :descriptor(number)) }
  listed.all(number => @activity.caught.has(:descriptor(number)))
}
