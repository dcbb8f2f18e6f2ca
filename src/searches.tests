import exec { FakeExec, FakeStreams, Scripts }
import io
import ./failures { for_each_failure }
import ./machine { Change, Cue, FakeProcess, Timeline, me, own_pid, start }
import ./report { steps_in }

with Fs, Disk, FileInfo, FileControl = machine.disk()
with Exec, Scripts = FakeExec.new(), Net = FakeStreams.new()
with unix.Process = unix.FakeProcess { own_user: me }

const bash = FakeProcess { pid: 200, name: "bash" }
const worker = FakeProcess { pid: 300, name: "worker", descriptors: [(3, "/shop/notes.md")] }

// The fake /proc lists threads too, so this one is given another user to keep it from being found.
const second_thread = FakeProcess { pid: 301, thread_of: 300, user: 1001 }

// Returns the survey, and whether every cue was reached.
fn survey_during(cues: [Cue], given: [Pid] = [], exceptions: [Exception] = []) -> (Survey, Bool) {
  Exec.only_scripts = true  // There's no readlink to fall back on.
  folder = Folder.scan("/shop")
  var timeline = Timeline { cues }
  survey = with Fs = edit timeline { conduct(folder, given, exceptions) }
  (survey, timeline.cues.is_empty())
}

fn survey_after(cues: [Cue], given: [Pid] = [], exceptions: [Exception] = []) -> Survey {
  (survey, has_reached_all) = survey_during(cues, given, exceptions)
  expect has_reached_all
  survey
}

// The worker is gone, or else waits for its parent.
fn each_ending() -> Change {
  each(:ends(300), :becomes(FakeProcess { ..worker, state: "Z" }))
}

test "a found process that ends before its check is finished holds nothing and isn't counted" {
  start(bash)
  start(worker)
  path = "/proc/300/{each("status", "stat", "task", "maps", "fd")}"
  survey = survey_after([Cue { path, changes: [each_ending()] }])
  expect survey.verdict() == :free and survey.process_count == 1
}

test "holds that were sighted go with a process that then ends" {
  start(worker)
  start(second_thread)
  expect survey_after([Cue { path: "/proc/301/fd", changes: [each_ending()] }]).holds == []
}

test "an exiting process is waited for, but blocks the folder if it stays" {
  start(FakeProcess { ..worker, state: "R", flags: 4 })
  if each(false, true) {
    expect survey_after([]).uninspected.map(gap => gap.0) == [300]
  } else {
    survey = survey_after([Cue { path: "/proc/300/stat", skipped: 20, changes: [each_ending()] }])
    expect survey.verdict() == :free and survey.process_count == 0
  }
}

test "a process whose first thread has ended is still checked" {
  start(FakeProcess { ..worker, state: "Z", thread_count: 2 })
  start(FakeProcess { ..second_thread, descriptors: worker.descriptors })
  expect survey_after([]).holders() == [300]
}

test "whichever call fails, a holder that's mine or a descendant isn't overlooked" {
  start(bash)
  start(FakeProcess { pid: 250, parent: 200, user: 1001 })
  start(FakeProcess { ..worker, parent: 250 })
  given: List<Pid> = if each(false, true) { [200] } else { [] }
  Exec.only_scripts = true
  folder = Folder.scan("/shop")
  for_each_failure(lengths: [each(1, 2, 10, 1000)], min_calls: 40, () => {
    expect conduct(folder, given, []).verdict() is not :free
  })
}

fn Survey.holders(self) -> List<Int> { @holds.map(hold => hold.process) }

// The worker with this PID starts the next, and ends.
fn handover(pid: Int, ending: Change? = none) -> List<Change> {
  [:starts(FakeProcess { ..worker, pid: pid + 1 }), ending else :ends(pid)]
}

test "whenever a holder starts a child and ends, the hold is found" {
  start(bash)
  start(worker)
  skipped = each(0..=50)
  (survey, has_happened) = survey_during([Cue { skipped, changes: handover(300, each_ending()) }])
  expect survey.is_complete() and survey.verdict() == :in_use
  if skipped == 50 { expect not has_happened }  // Every moment has had its turn.
}

test "nor is it missed if the child does the same, at any moment" {
  start(bash)
  start(worker)
  first = Cue { skipped: each(0..=18), changes: handover(300) }
  (survey, _) = survey_during([first, Cue { skipped: each(0..=24), changes: handover(301) }])
  expect survey.verdict() == :in_use
}

test "a holder that's always a step ahead never leaves the folder free" {
  start(worker)
  cues = List.filled_by(50, n => Cue { path: "/proc", changes: handover(300 + n) })
  expect survey_after(cues).doubts == [:kept_starting]
}

test "a new process with the PID of one that was found is checked too" {
  start(FakeProcess { pid: 300 })
  changes: List<Change> = [:becomes(FakeProcess { ..worker, started: 7 })]
  survey = survey_after([Cue { path: "/proc/300/{each("stat", "fd")}", changes }])
  expect survey.holders() == [300] and survey.process_count == 1
}

test "a process that becomes mine during the run is checked" {
  start(bash)
  start(FakeProcess { ..worker, user: 0 })
  expect survey_after([Cue { path: "/proc/200/fd", changes: [:becomes(worker)] }]).holders()
    == [300]
}

test "the 50th look is the last, and what it finds is checked" {
  start(bash)
  arrivals = each(48, 49, 60)  // Each comes just after a look, so the next one finds it.
  (survey, _) = survey_during(List.filled_by(arrivals, n => Cue {
    path: "/proc",
    changes: [:starts(FakeProcess { pid: 1000 + n })],
  }))

  expect survey.process_count == min(1 + arrivals, 50)
  expect survey.doubts == if arrivals == 48 { [] } else { [:kept_starting] }
}

test "other users' new processes don't call for another look" {
  start(bash)
  (survey, has_reached_all) = survey_during(List.filled_by(5, n => Cue {
    path: "/proc",
    changes: [:starts(FakeProcess { ..worker, pid: 1000 + n, user: 1001 })],
  }))

  expect survey.verdict() == :free and not has_reached_all
}

test "if a later look fails, the holds that were found are kept" {
  start(worker)
  survey = survey_after([Cue { path: "/proc/300/fd", changes: [:loses("/proc/self")] }])
  expect survey.holders() == [300] and survey.doubts is [:unlisted(_)]
}

// The changes come when an idle worker has been found, and before it's checked.
fn survey_with_worker(changes: [Change]) -> Survey {
  start(bash)
  start(FakeProcess { pid: 300, name: "worker" })
  survey_after([Cue { path: "/proc/300/stat", changes }])
}

test "a worker that ends after it's found leaves the folder free of the rest" {
  expect report.render(survey_with_worker([:ends(300)]))
    == "/shop is free of the 1 process checked.\n\nOther users' processes weren't checked.\n"
}

test "a child that it starts just before has the one step" {
  survey = survey_with_worker(handover(300))
  expect survey.verdict() == :in_use and steps_in(report.render(survey)) == ["Close ./notes.md"]
  expect report.render(survey).contains("\nworker (pid 301)\n")
}

test "if every look finds a new process, the report says that they kept starting" {
  start(bash)
  is_held = each(false, true)
  if is_held { start(FakeProcess { ..worker, name: "vim" }) }
  cues = List.filled_by(60, n => Cue {
    path: "/proc",
    changes: [:starts(FakeProcess { pid: 1000 + n })],
  })

  (survey, _) = survey_during(cues)
  expect survey.verdict() == if is_held { :in_use } else { :unknown }
  expect steps_in(report.render(survey)) == if is_held { ["Close ./notes.md"] } else { [] }
  expect report.render(survey)
    .contains("\n  processes kept starting, so the newest weren't checked\n")
  expect not procfs.is_gone(1049) and procfs.is_gone(1050)  // There were 50 looks.
}

test "a descendant that starts during the run is checked" {
  start(bash)
  start(FakeProcess { pid: 250, parent: 200 })
  changes: List<Change> = [:starts(FakeProcess { ..worker, parent: each(200, 250) })]
  survey = survey_after([Cue { path: "/proc/250/fd", changes }], [200])
  expect survey.holders() == [300] and survey.process_count == 3
}

test "a descendant that ends isn't counted, but a given process that does is a gap" {
  start(bash)
  start(FakeProcess { ..worker, parent: 200 })
  is_given = each(false, true)
  given: List<Pid> = if is_given { [200, 300] } else { [200] }
  survey = survey_after([Cue { path: "/proc/300/task", changes: [:ends(300)] }], given)
  expect survey.verdict() == if is_given { :unknown } else { :free }
  expect survey.process_count == given.size
}

test "the given processes get their steps, even if no others can be listed" {
  start(worker)
  Fs.denied = ["/proc/self/status"]
  survey = survey_after([], [300])
  expect survey.holders() == [300] and survey.doubts is [:unlisted(_)]
}

test "a child that the program inherited isn't listed as its helper" {
  start(FakeProcess { pid: 100, name: "make" })
  start(FakeProcess { pid: own_pid, name: "who-holds", parent: 100, process_group: 100 })
  start(FakeProcess { ..worker, parent: own_pid, process_group: 100 })
  given: List<Pid> = each([], [100], [300])
  expect survey_after([], given).holds.map(hold => hold.application) == [300]
}

test "new processes that are left out don't keep the folder from being free" {
  start(bash)
  cues = List.filled_by(60, n => Cue {
    path: "/proc",
    changes: [:starts(FakeProcess { ..worker, pid: 1000 + n })],
  })

  (survey, _) = survey_during(cues, exceptions: ["worker"])
  expect survey.verdict() == :free and survey.process_count == 1
  expect survey.left_out == [Process { pid: 1000, name: "worker" }]
}

test "a process that was left out by name is checked once it runs another program" {
  start(bash)
  start(FakeProcess { pid: 300, name: "ssh-agent" })
  cues = [Cue { path: "/proc/200/fd", changes: [:becomes(worker)] }]
  survey = survey_after(cues, exceptions: ["ssh-agent"])
  expect survey.holders() == [300] and survey.left_out == []
}

test "a process that may be mine can be left out" {
  start(worker)
  Fs.denied = ["/proc/300/status"]
  survey = survey_after([], exceptions: [each("300", "worker")])
  expect survey.verdict() == :free and survey.left_out == [Process { pid: 300, name: "worker" }]
}

test "a holder that's left out doesn't hide a child that it starts as it ends" {
  start(bash)
  start(worker)
  cue = Cue { path: "/proc", skipped: each(0, 1), changes: handover(300, each_ending()) }
  expect survey_after([cue], exceptions: ["300"]).holders() == [301]
}

// In these two, a listing passes the child's PID before it starts, and its parent's after it ends.
test "an old holder's child with a lower PID isn't missed by the first look" {
  expect survey_after([Cue { path: "/proc", changes: [:starts(worker)] }]).holders() == [300]
}

test "a child isn't missed because PIDs wrapped around during a look, or just before it" {
  start(bash)
  wrap = Cue { path: "/proc/200/fd", changes: [:hands_out(300)] }
  birth = Cue { path: "/proc", changes: [:starts(worker), :hands_out(300)] }
  cues: List<Cue> = if each(false, true) { [wrap, birth] } else { [Cue { ..birth, skipped: 1 }] }
  expect survey_after(cues).holders() == [300]
}

test "a /proc that has only processes will do" {
  start(bash)
  io.remove("/proc/loadavg")
  expect survey_after([]).verdict() == :free
}
