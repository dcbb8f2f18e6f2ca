// Lays out a project and some processes on a fake disk, the way Linux shows them in /proc.
import file_details
import io
import system { FakeDisk }

pub fn disk() -> FakeDisk {
  var fake = FakeDisk.new()
  for name in ["notes.md", "data.db", "log", "server", "plugin.so", "src/cart.c"] {
    fake.write_file("/shop/{name}", [])
    fake.write_file("/shop-old/{name}", [])
  }

  fake
}

pub data FakeProcess {
  pid: Int,
  name: Text = "editor",
  thread_of: Int? = none,
  parent: Int = 1,
  process_group: Int? = none,  // By default it leads its own.
  state: Text = "S",
  thread_count: Int = 1,
  executable: Text? = none,  // By default it's in /bin, under the process's name.
  working_folder: Text = "/",
  root_folder: Text = "/",
  descriptors: List<(Int, Text)> = [],
}

pub fn start(fake: FakeProcess) {
  pid = fake.pid
  process = fake.thread_of else pid
  io.make_folders("/proc/{pid}/fd")
  io.make_folders("/proc/{process}/task/{pid}")
  io.make_folders("/bin")
  if not io.exists("/bin/{fake.name}") { io.save("/bin/{fake.name}", "") }

  family = "{fake.parent} {fake.process_group else pid}"
  unused = "0 ".repeat(14)
  io.save(
    "/proc/{pid}/stat",
    "{pid} ({fake.name}) {fake.state} {family} {unused}{fake.thread_count}\n",
  )
  io.save("/proc/{pid}/status", "Name:\tfake\nTgid:\t{process}\n")

  link("/proc/{pid}/exe", fake.executable else "/bin/{fake.name}")
  link("/proc/{pid}/cwd", fake.working_folder)
  link("/proc/{pid}/root", fake.root_folder)
  for (descriptor, path) in fake.descriptors { link("/proc/{pid}/fd/{descriptor}", path) }
}

fn link(at: Path, target: Str) {
  file_details.make_symlink(system.any_path(target), at.any_links())
}
