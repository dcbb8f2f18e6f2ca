import exec { FakeExec, FakeStreams, Scripts }
import ./machine { Change, Cue, FakeProcess, Timeline, me, start }

with Fs, Disk, FileInfo, FileControl = machine.disk()
with Exec, Scripts = FakeExec.new(), Net = FakeStreams.new()
with unix.Process = unix.FakeProcess { own_user: me }

const bash = FakeProcess { pid: 200, name: "bash" }
const worker = FakeProcess { pid: 300, name: "worker", descriptors: [(3, "/shop/notes.md")] }

// The fake /proc lists threads too, so this one is given another user to keep it from being found.
const second_thread = FakeProcess { pid: 301, thread_of: 300, user: 1001 }

// Returns the survey, and whether every cue was reached.
fn survey_during(cues: [Cue]) -> (Survey, Bool) {
  Exec.only_scripts = true  // There's no readlink to fall back on.
  folder = Folder.scan("/shop")
  var timeline = Timeline { cues }
  survey = with Fs = edit timeline { conduct(folder) }
  (survey, timeline.cues.is_empty())
}

fn survey_after(cues: [Cue]) -> Survey {
  (survey, has_reached_all) = survey_during(cues)
  expect has_reached_all
  survey
}

// The worker is gone, or else waits for its parent.
fn each_ending() -> Change {
  each(:ends(300), :becomes(FakeProcess { ..worker, state: "Z" }))
}

test "a found process that ends before its check is finished holds nothing and isn't counted" {
  start(bash)
  start(worker)
  path = "/proc/300/{each("status", "stat", "task", "maps", "fd")}"
  survey = survey_after([Cue { path, changes: [each_ending()] }])
  expect survey.verdict() == :free and survey.process_count == 1
}

test "holds that were sighted go with a process that then ends" {
  start(worker)
  start(second_thread)
  expect survey_after([Cue { path: "/proc/301/fd", changes: [each_ending()] }]).holds == []
}

test "an exiting process is waited for, but blocks the folder if it stays" {
  start(FakeProcess { ..worker, state: "R", flags: 4 })
  if each(false, true) {
    expect survey_after([]).uninspected.map(gap => gap.0) == [300]
  } else {
    survey = survey_after([Cue { path: "/proc/300/stat", skipped: 20, changes: [each_ending()] }])
    expect survey.verdict() == :free and survey.process_count == 0
  }
}

test "a process whose first thread has ended is still checked" {
  start(FakeProcess { ..worker, state: "Z", thread_count: 2 })
  start(FakeProcess { ..second_thread, descriptors: worker.descriptors })
  expect survey_after([]).holds.map(hold => hold.process) == [300]
}

test "whichever call fails, a holder of mine isn't overlooked" {
  start(bash)
  start(worker)
  Exec.only_scripts = true
  folder = Folder.scan("/shop")
  length = each(1, 2, 10, 1000)
  var position = 0, was_reached = true
  while was_reached {
    Fs.failing_calls = [position] + List.filled(length - 1, 0)
    expect conduct(folder).verdict() is not :free
    was_reached = Fs.failing_calls.size < length
    position += 1
  }

  expect position > 40
}
