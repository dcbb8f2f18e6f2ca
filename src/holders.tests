// Gives process 10 a hold of any kind, in any of its threads, for other tests to look for.
import file_details
import io
import system
import ./folders { Folder }
import ./holds { Kind }
import ./machine { FakeProcess, HideUnlinked, start_with_readlink }
import ./surveys { Survey, conduct }

// Which thread of process 10 has the hold.
pub type Holder = only_thread | second_thread | surviving_thread

pub table file_for(kind: Kind) -> Str {
  :working_folder or :root_folder => "src"
  :open_file or :output           => "log"
  :mapped_data or :library        => "plugin.so"
  :executable                     => "server"
}

pub fn add_hold(edit thread: FakeProcess, kind: Kind, path: Str) {
  match kind {
    :working_folder => thread.working_folder = path
    :root_folder => thread.root_folder = path
    :executable => thread.executable = path
    :open_file => thread.descriptors.push((3 + thread.descriptors.size, path))
    :output => thread.descriptors.push((1, path))
    :mapped_data => thread.mappings.push(("r--p", path))
    :library => thread.mappings.push(("r-xp", path))
  }
}

pub fn start_holding(kind: Kind, path: Str, holder: Holder) {
  var thread = FakeProcess { pid: 10 }
  add_hold(edit thread, kind, path)
  if holder is :only_thread { return start_with_readlink(thread) }

  // Threads can have their own folders and descriptors, but share their program and memory.
  start_with_readlink(FakeProcess { ..thread, pid: 11, thread_of: 10, thread_count: 2 })
  start_with_readlink(FakeProcess {
    pid: 10,
    state: if holder is :surviving_thread { "Z" } else { "S" },
    thread_count: 2,
    executable: thread.executable,
    mappings: thread.mappings,
  })
}

// A fake disk has no bind mounts, so a file's is played by a hard link that `mountinfo` lists.
pub fn mount_file(source: Path, point: Str) {
  file_details.make_hard_link(source, system.any_path(point))
  io.append_lines("/proc/self/mountinfo", machine.mount_line(point))
}

pub fn survey_of(folder: Folder) -> Survey {
  with Disk = HideUnlinked {} { conduct(folder, [10]) }
}

pub fn kinds_in(survey: Survey) -> List<Kind> { survey.holds.map(hold => hold.kind) }

// The hold was found, or else the survey admits that it may have missed one.
pub fn accounts_for(survey: Survey, kind: Kind) -> Bool {
  kinds_in(survey) == [kind] or survey.verdict() is :unknown
}
