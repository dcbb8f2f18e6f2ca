// Inspects a process that goes on working between any two of the program's system calls.
import exec { FakeExec, FakeStreams, Scripts }
import file_details
import random
import system
import unix { FileInfo }
import ./checklist
import ./folders { Folder }
import ./machine { FakeProcess, HideUnlinked, start }
import ./surveys { Survey, conduct }

with Fs, Disk, FileInfo, FileControl = machine.disk()
with Exec, Scripts = FakeExec.new(), Net = FakeStreams.new()

const running = FakeProcess { pid: 10, state: "R" }
const first_phase = 100

// Process 10 is shown as one of its phases, each of which is laid out as another process. Before
// each call, it goes to a random phase with a chance of one in `pace`.
type Busy { phase_count: Int, pace: Int, rng: random.Rng, phase: Int = 0 }

fn Busy.moved(edit self, path: Path) -> Path {
  if @rng.below(@pace) == 0 { @phase = @rng.below(@phase_count) }
  part = path.display().strip_prefix("/proc/10/") else return path
  if part is "task" | "stat" | "status" { return path }
  system.any_path("/proc/{first_phase + @phase}/{part}")
}

fn Busy.moved_at(edit self, at: system.At) -> system.At {
  if at is :path(path) { :path(@moved(path)) } else { at }
}

Busy is Fs {
  fn read(edit self, at: system.At, max_bytes: Int) -> Fs.read { Fs.read(@moved_at(at), max_bytes) }
  fn list(edit self, at: system.At) -> Fs.list { Fs.list(@moved_at(at)) }

  forward begin, write, list_with_stat, stat_path, prefetch, mkdir, mkdir_above, rename, remove
}

Busy is FileInfo {
  fn stat(edit self, at: system.At, follow: Bool) -> FileInfo.stat {
    FileInfo.stat(@moved_at(at), follow)
  }

  forward stat_of, id_of, open_parent, read_folder, read_names, read_link_in, disk_space
  forward get_attribute, read_attributes, check_access, has_writer_in, real_path_of, take_cause
  forward forget_causes, are_new_files_private
}

Busy is Disk {
  fn real_path(edit self, path: Path) -> Disk.real_path { Disk.real_path(@moved(path)) }

  forward open, open_like, open_to_change, open_above, save_target, draft, draft_in_turn, draft_like
  forward create_to_replace, publish, copy_range, read_at, read_at_yielding, write_at, sync
  forward sync_yielding, resize, reserve, truncate_and_reopen, size, stat_file, lock, is_locked
  forward sync_parent, unlink, keep_open, free_space, close
}

// Whenever readlink is run on a descriptor, it finds the deleted file that has that number in some
// phase, or else that it's closed.
fn survey_busy(phases: [FakeProcess], pace: Int, seed: Int) -> Survey {
  start(running)
  Exec.only_scripts = true
  for at, phase in phases {
    start(FakeProcess { ..phase, pid: first_phase + at })
    for (number, path) in phase.descriptors {
      if machine.kernel_name(path) != path { machine.answer_readlink(10, "fd/{number}", path) }
    }
  }

  folder = Folder.scan("/shop")
  var busy = Busy { phase_count: phases.size, pace, rng: random.new(seed) }
  with Disk = HideUnlinked {} {
    with Fs, FileInfo, Disk = edit busy { conduct(folder, [10]) }
  }
}

fn having(descriptors: List<(Int, Text)>) -> FakeProcess { FakeProcess { ..running, descriptors } }

// The ways in which a hold can move. The file is held in every phase, and the other is outside.
type Move = saved | swapped | hopping | mapped

fn Move.phases(self, file: Text, other: Text) -> List<FakeProcess> {
  match self {
    :saved => [having([(0, file)]), having([(0, other), (10, file)])]
    :swapped => [having([(3, file), (4, other)]), having([(3, other), (4, file)])]
    :hopping => List.filled_by(8, at => having([(3 + at, file)]))
    :mapped => [having([(3, file)]), FakeProcess { ..running, mappings: [("r--p", file)] }]
  }
}

// What has become of the held file's name.
type Naming = only_name | linked_outside | deleted

fn Naming.path_in(self, top: Str) -> Text {
  path = "{top}/notes.md"
  if self is :linked_outside { file_details.make_hard_link(system.any_path(path), "/alias") }
  if self is :deleted { machine.delete(path) } else { path }
}

test "however a hold moves about, the folder isn't free, and has one step at most" {
  set_time_limit(120s)
  phases = each(Move.all).phases(each(Naming.all).path_in("/shop"), "/shop-old/log")
  survey = survey_busy(phases, pace: each(1, 4), seed: each(0..8))
  expect survey.verdict() is not :free
  expect checklist.plan(survey.holds).size <= 1
}

test "however a sibling's file moves about, nothing is held" {
  set_time_limit(120s)
  move = each(Move.all)
  phases = move.phases(each(Naming.all).path_in("/shop-old"), "/shop-old/log")
  survey = survey_busy(phases, pace: each(1, 4), seed: each(0..4))
  expect survey.holds == []
  expect survey.verdict() is :free or move is :hopping  // That file may never be caught.
}

test "whatever takes turns with a sibling's hard link under one number, nothing is held" {
  set_time_limit(120s)
  file_details.make_hard_link("/shop/notes.md", "/shop-old/link")
  others = [
    having([]),
    having([(3, "/shop-old/log")]),
    having([(3, machine.delete("/shop-old/data.db"))]),
  ]

  phases = [having([(3, "/shop-old/link")])] + others.filter(_ => each(false, true))
  expect survey_busy(phases, pace: each(1, 4), seed: each(0..12)).holds == []
}
