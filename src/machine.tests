// Lays out a project and some processes on a fake disk, the way Linux shows them in /proc.
import file_details
import io
import system { FakeDisk }

pub fn disk() -> FakeDisk {
  var fake = FakeDisk.new()
  for name in ["notes.md", "data.db", "log", "server", "plugin.so", "src/cart.c"] {
    fake.write_file("/shop/{name}", [])
    fake.write_file("/shop-old/{name}", [])
  }

  fake
}

pub data FakeProcess {
  pid: Int,
  name: Text = "editor",
  thread_of: Int? = none,
  parent: Int = 1,
  process_group: Int? = none,  // By default it leads its own.
  control_group: Text = "/session.scope",
  state: Text = "S",
  flags: Int = 0,
  thread_count: Int = 1,
  executable: Text? = none,  // By default it's in /bin, under the process's name.
  working_folder: Text = "/",
  root_folder: Text = "/",
  descriptors: List<(Int, Text)> = [],
  mappings: List<(Text, Text)> = [],  // Permissions and paths.
}

pub fn start(fake: FakeProcess) {
  pid = fake.pid
  process = fake.thread_of else pid
  io.make_folders("/proc/{pid}/fd")
  io.make_folders("/proc/{process}/task/{pid}")
  io.make_folders("/bin")
  if not io.exists("/bin/{fake.name}") { io.save("/bin/{fake.name}", "") }

  family = "{fake.parent} {fake.process_group else pid}"
  details = "0 0 -1 {fake.flags} 0 0 0 0 0 0 0 0 20 0 {fake.thread_count}"
  io.save("/proc/{pid}/stat", "{pid} ({fake.name}) {fake.state} {family} {details}\n")
  io.save("/proc/{pid}/status", "Name:\tfake\nTgid:\t{process}\n")
  io.save("/proc/{pid}/cgroup", "0::{fake.control_group}\n")
  lines = fake.mappings.map(((permissions, path)) => mapping_line(permissions, path))
  io.save("/proc/{pid}/maps", lines.join("") + "0-1 rw-p 0 00:00 0    [stack]\n")

  link("/proc/{pid}/exe", fake.executable else "/bin/{fake.name}")
  link("/proc/{pid}/cwd", fake.working_folder)
  link("/proc/{pid}/root", fake.root_folder)
  for (descriptor, path) in fake.descriptors { link("/proc/{pid}/fd/{descriptor}", path) }
}

// As on Btrfs, the device isn't the one in the file's metadata.
fn mapping_line(permissions: Str, path: Str) -> Text {
  metadata = file_details.metadata(system.any_path(path), true) else panic("a mapped file exists")
  "0-1 {permissions} 0 fff:ff {metadata.inode}    {path}\n"
}

fn link(at: Path, target: Str) {
  file_details.make_symlink(system.any_path(target), at.any_links())
}
