// Lays out a project and some processes on a fake disk, the way Linux shows them in /proc.
import exec { FakeExec, FakeStreams, Script, Scripts }
import file_details
import io
import system { FakeDisk }

with Exec, Scripts = FakeExec.new(), Net = FakeStreams.new()

pub const me = 1000
pub const own_pid = 900

pub fn disk() -> FakeDisk {
  var fake = FakeDisk.new()
  for name in ["notes.md", "data.db", "log", "server", "plugin.so", "src/cart.c"] {
    fake.write_file("/shop/{name}", [])
    fake.write_file("/shop-old/{name}", [])
  }

  fake.write_file("/proc/self/mountinfo", mount_line("/"))
  fake.write_file("/proc/self/status", "Name:\twho-holds\nTgid:\t{own_pid}\n")
  fake.write_file("/proc/loadavg", "0.52 0.81 0.43 1/150 {own_pid}\n")
  fake
}

pub fn mount_line(point: Str) -> Text { "2 1 8:0 / {point} rw - ext4 /dev/sda rw\n" }

pub data FakeProcess {
  pid: Int,
  name: Text = "editor",
  user: Int = me,
  effective_user: Int? = none,  // By default it's the real one.
  started: Int = 0,
  thread_of: Int? = none,
  parent: Int = 1,
  process_group: Int? = none,  // By default it leads its own.
  control_group: Text = "/session.scope",
  state: Text = "S",
  switches: Int = 0,  // How often it has gone to sleep.
  flags: Int = 0,
  thread_count: Int = 1,
  executable: Text? = none,  // By default it's in /bin, under the process's name.
  arguments: List<Text> = [],
  working_folder: Text = "/",
  root_folder: Text = "/",
  descriptors: List<(Int, Text)> = [],
  mappings: List<(Text, Text)> = [],  // Permissions and paths.
}

pub fn start(fake: FakeProcess) {
  pid = fake.pid
  process = fake.thread_of else pid
  io.make_folders("/proc/{pid}/fd")
  io.make_folders("/proc/{process}/task/{pid}")
  io.make_folders("/bin")
  if not io.exists("/bin/{fake.name}") { io.save("/bin/{fake.name}", "") }

  family = "{fake.parent} {fake.process_group else pid}"
  details = "0 0 -1 {fake.flags} 0 0 0 0 0 0 0 0 20 0 {fake.thread_count} 0 {fake.started}"
  users = "{fake.user}\t{fake.effective_user else fake.user}\t{me}\t{me}"
  io.save("/proc/{pid}/stat", "{pid} ({fake.name}) {fake.state} {family} {details}\n")
  switches = "voluntary_ctxt_switches:\t{fake.switches}\nnonvoluntary_ctxt_switches:\t0"
  status = "Name:\tfake\nState:\t{fake.state}\nTgid:\t{process}\nUid:\t{users}\n{switches}\n"
  io.save("/proc/{pid}/status", status)
  io.save("/proc/{pid}/cgroup", "0::{fake.control_group}\n")
  io.save("/proc/{pid}/mountinfo", mount_line("/"))
  if fake.state == "Z" {  // It has let go of everything.
    io.save("/proc/{pid}/cmdline", "")
    return io.save("/proc/{pid}/maps", "")
  }

  words = [fake.name] + fake.arguments
  io.save("/proc/{pid}/cmdline", words.map(word => "{word}\0").join(""))

  lines = fake.mappings.map(((permissions, path)) => mapping_line(permissions, path))
  io.save("/proc/{pid}/maps", lines.join("") + "0-1 rw-p 0 00:00 0    [stack]\n")

  link("/proc/{pid}/exe", fake.executable else "/bin/{fake.name}")
  link("/proc/{pid}/cwd", fake.working_folder)
  link("/proc/{pid}/root", fake.root_folder)
  for (descriptor, path) in fake.descriptors { link("/proc/{pid}/fd/{descriptor}", path) }
}

pub type Change =
  | starts(FakeProcess)
  | ends(Int)
  | becomes(FakeProcess)
  | loses(Text)
  | hands_out(pid: Int)

fn Change.happen(self) {
  match self {
    :starts(fake) => start(fake)
    :ends(pid) => io.remove_tree("/proc/{pid}")
    :loses(path) => io.remove_tree(system.any_path(path))
    :hands_out(pid) => io.save("/proc/loadavg", "0.52 0.81 0.43 1/150 {pid}\n")
    :becomes(fake) => {
      io.remove_tree("/proc/{fake.pid}")
      start(fake)
    }
  }
}

// The changes happen just after this path is read or listed, or any path if it's none.
pub data Cue { path: Text? = none, skipped: Int = 0, changes: List<Change> }

// Changes the machine while the program runs. Each cue waits for the one before it.
pub data Timeline { cues: List<Cue> }

fn Timeline.advance(edit self, at: system.At) {
  :path(path) = at else return
  edit cue = @cues.get(0) else return
  if cue.path is some(awaited) and awaited != path.display() { return }
  cue.skipped -= 1
  if cue.skipped >= 0 { return }
  for change in @cues.remove(0).changes {
    change.happen() catch e { panic("the machine couldn't be changed: {e}") }
  }
}

pub Timeline is Fs {
  fn read(edit self, at: system.At, max_bytes: Int) -> Fs.read {
    answer = Fs.read(at, max_bytes)
    @advance(at)
    answer
  }

  fn list(edit self, at: system.At) -> Fs.list {
    answer = Fs.list(at)
    @advance(at)
    answer
  }

  forward begin, write, list_with_stat, stat_path, prefetch, mkdir, mkdir_above, rename, remove
}

// As on Btrfs, the device isn't the one in the file's metadata.
fn mapping_line(permissions: Str, path: Str) -> Text {
  metadata = file_details.metadata(system.any_path(path), true) else panic("a mapped file exists")
  "0-1 {permissions} 0 fff:ff {metadata.inode}    {kernel_name(path)}\n"
}

fn link(at: Path, target: Str) {
  file_details.make_symlink(system.any_path(target), at.any_links())
}

// A fake disk's link can't lead to a file that has no name. So a deleted file is kept in /unlinked,
// and this returns its path there, for a FakeProcess to hold.
pub fn delete(path: Str) -> Text {
  kept = "/unlinked{path}"
  io.make_folders(system.any_path(kept.cut_last('/').0))
  io.rename(system.any_path(path), system.any_path(kept))
  kept
}

// What readlink and the `maps` file call a held file.
pub fn kernel_name(path: Str) -> Text {
  if path.strip_prefix("/unlinked") is some(former) { "{former} (deleted)" } else { path }
}

// Has readlink name the file behind one of a process's links, such as "fd/3". It can't be run on a
// link that it hasn't been told of.
pub fn answer_readlink(pid: Int, part: Str, path: Str) {
  Exec.only_scripts = true
  script = Script { steps: [:stdout(kernel_name(path))] }
  Exec.register("readlink", script, ["-n", "--", "/proc/{pid}/{part}"])
}

pub fn start_with_readlink(fake: FakeProcess) {
  start(fake)
  answer_readlink(fake.pid, "cwd", fake.working_folder)
  answer_readlink(fake.pid, "root", fake.root_folder)
  if fake.executable is some(path) { answer_readlink(fake.pid, "exe", path) }
  for (descriptor, path) in fake.descriptors { answer_readlink(fake.pid, "fd/{descriptor}", path) }
}

// As on Linux, a link to a deleted file can be followed, but doesn't resolve to a path.
pub data HideUnlinked {}

pub HideUnlinked is Disk {
  fn real_path(self, path: Path) -> Disk.real_path {
    answer = Disk.real_path(path)
    if answer is :ok(real) and real.starts_with("/unlinked/") { :failed(:missing) } else { answer }
  }

  forward open, open_like, open_to_change, open_above, save_target, draft, draft_in_turn, draft_like
  forward create_to_replace, publish, copy_range, read_at, read_at_yielding, write_at, sync
  forward sync_yielding, resize, reserve, truncate_and_reopen, size, stat_file, lock, is_locked
  forward sync_parent, unlink, keep_open, free_space, close
}

// Links resolve to the paths that they had just before a rename.
pub data JustRenamed { from: Text, to: Text }

pub JustRenamed is Disk {
  fn real_path(self, path: Path) -> Disk.real_path {
    answer = Disk.real_path(path)
    if answer is :ok(real) { :ok(real.replace(@to, @from)) } else { answer }
  }

  forward open, open_like, open_to_change, open_above, save_target, draft, draft_in_turn, draft_like
  forward create_to_replace, publish, copy_range, read_at, read_at_yielding, write_at, sync
  forward sync_yielding, resize, reserve, truncate_and_reopen, size, stat_file, lock, is_locked
  forward sync_parent, unlink, keep_open, free_space, close
}
