// Reads the files in /proc. Each parser returns none for text that it doesn't understand.
import exec
import io
import system
import ./holds { FileId, Pid }

// While it's exiting, a thread lets go of what it holds, and only root may look. Once it has ended,
// it's a zombie and holds nothing.
pub type Life = running | exiting | ended

// A process's or a thread's `stat` file.
pub data Stat {
  name: Text,
  life: Life,
  parent: Pid?,
  process_group: Int,
  thread_count: Int,
  started: Int,  // In clock ticks. It tells apart the processes that have had one PID.
  is_kernel_thread: Bool,
}

// A process's first thread can end while others go on.
pub fn Stat.is_zombie(self) -> Bool { @life is :ended and @thread_count <= 1 }

// A line of a `maps` file. Memory that no file backs has inode 0.
pub data Mapping { file: FileId, is_executable: Bool, path: Text, is_ring: Bool = false }

// What `fdinfo` says of a descriptor beyond what it says of all. A locked ring says no more than an
// empty epoll does.
pub type Details = ring(files: List<Text>) | other | bare

pub const ring_name = "anon_inode:[io_uring]"

const exiting_flag = 0x4              // PF_EXITING
const kernel_thread_flag = 0x20_0000  // PF_KTHREAD

// The kernel's two parts of a device number.
type Major = Int where 0 <= it < 1 << 12
type Minor = Int where 0 <= it < 1 << 20

// `maps` writes a line break as \012, and so can't be told from those four characters in a name. If
// the path may be one in the folder, it's taken to be.
pub fn Mapping.path_given(self, folder: Str) -> Text {
  below = @path.strip_prefix("{unescape(folder)}/") else return @path
  "{folder}/{below}"
}

fn unescape(path: Str) -> Text { path.replace(`\012`, "\n") }

pub fn processes() -> List<Pid> {
  io.list_names("/proc").filter_map(name => Pid.of(try name.to_int()))
}

// With `hidepid`, /proc lists only what may be inspected. Those who are exempt still see PID 1.
pub fn hides_some(listed: [Pid]) -> Bool {
  not listed.has(1) and read_text("/proc/self/mountinfo").contains("hidepid=")
}

// Returns the PID that was handed out last, or always 0 if /proc was mounted with `subset=pid`.
pub fn newest_pid() -> Int {
  path: Path = "/proc/loadavg"
  text = read_text(path) catch io.Error { reason: :missing, .. } { return 0 }
  text.words().last()?.to_int() else fail io.error(path, :unsupported)
}

// This is the PID that /proc lists, even if it was mounted for another PID namespace.
pub fn own_process() -> Pid {
  path: Path = "/proc/self/status"
  parse_process_id(read_text(path)) else fail io.error(path, :unsupported)
}

// Fails if there's no telling, since the safe answer then depends on why it's asked.
pub fn is_this_program(process: Pid) -> Bool { own_process() == process }

// In doubt this is false.
pub fn is_gone(process: Pid) -> Bool {
  not (io.exists("/proc/{process}") catch _ { true })
}

// Returns the real and the effective user. The owner of the files in /proc is no guide, since
// that's root for a process that forbids inspection.
pub fn users_of(process: Pid) -> (Int, Int) {
  path: Path = "/proc/{process}/status"
  parse_users(read_text(path)) else fail io.error(path, :unsupported)
}

pub fn threads_of(process: Pid) -> List<Pid> {
  path: Path = "/proc/{process}/task"
  list_numbers(path).map(number => Pid.of(number) else fail io.error(path, :unsupported))
}

pub fn descriptors_of(thread: Pid) -> List<Int> { list_numbers("/proc/{thread}/fd") }

// Fails if the descriptor no longer has this file.
pub fn details_of(thread: Pid, descriptor: Int, file: FileId) -> Details {
  path: Path = "/proc/{thread}/fdinfo/{descriptor}"
  text = read_text(path)
  if field_in(text, "ino")?.to_int() is some(inode) and inode != file.inode {
    fail io.error(path, :changed)
  }

  parse_details(text) else fail io.error(path, :unsupported)
}

// Returns the path that a file had, if the kernel's name for it says that it was deleted. A real
// name can end in the same way, which only a look at the file can tell.
pub fn former_path(name: Str) -> Str? { name.strip_suffix(" (deleted)") }

// Whether the kernel's name for a file is that of a pipe, a socket, shared memory or the like.
pub fn is_pathless(name: Str) -> Bool {
  if name.starts_with("/") {
    return name.starts_with("/memfd:") and former_path(name) is not none
  }

  name == "<none>" or name.starts_with("anon_inode:") or name.contains(":[")
}

pub fn process_of(thread: Pid) -> Pid {
  path: Path = "/proc/{thread}/status"
  parse_process_id(read_text(path)) else fail io.error(path, :unsupported)
}

pub fn stat_of(thread: Pid) -> Stat {
  path: Path = "/proc/{thread}/stat"
  parse_stat(read_text(path)) else fail io.error(path, :unsupported)
}

// Returns how often the thread has left a processor, or none if it's running or doesn't say. So if
// that's the same number twice, it hasn't run in between.
pub fn switches_of(thread: Pid) -> Int? { parse_switches(read_text("/proc/{thread}/status")) }

pub fn mappings_of(thread: Pid) -> List<Mapping> {
  path: Path = "/proc/{thread}/maps"
  text = read_text(path)
  lines = text.split('\n').filter(line => not line.is_empty())
  lines.map(line => parse_mapping(line) else fail io.error(path, :unsupported))
}

// This is only for comparing. It's empty if the kernel was built without control groups.
pub fn control_groups_of(process: Pid) -> Text {
  read_text("/proc/{process}/cgroup") catch io.Error { reason: :missing, .. } { "" }
}

// Returns where something is mounted, for this program or for the thread.
pub fn mount_points_with(thread: Pid) -> Set<Text> {
  path: Path = "/proc/{thread}/mountinfo"
  text = read_text("/proc/self/mountinfo") + read_text(path)
  lines = text.split('\n').filter(line => not line.is_empty())
  Set.of(lines.map(line => parse_mount_point(line) else fail io.error(path, :unsupported)))
}

// Returns what to put before a thread's absolute path to follow it, in the order to try. A thread
// in a container has mounts of its own, so its root comes first, and then this program's.
pub fn roots_for(thread: Pid) -> List<Text> { ["/proc/{thread}/root", ""] }

pub fn executable_link(thread: Pid) -> Path {
  link: Path = "/proc/{thread}/exe"
  link.any_links()
}

// Returns the executable's file name with any version in it, even if an upgrade has deleted it.
pub fn executable_name_of(thread: Pid) -> Text {
  link = executable_link(thread)
  path = target_of(link)
  (former_path(path) else path).cut_last('/').1 else fail io.error(link, :unsupported)
}

// These follow the program's name. A zombie or a kernel thread has none.
pub fn arguments_of(thread: Pid) -> List<Text> {
  parse_arguments(read_text("/proc/{thread}/cmdline"))
}

// Returns the path that the kernel gives for a link's file. Stet can resolve a link in /proc but
// can't read one, so for a path that doesn't resolve, as a deleted file's doesn't, readlink is run.
pub fn target_of(link: Path) -> Text {
  io.real_path(link) catch _ {
    run_readlink([link]) else fail io.Error {
      path: "{link.display()} (readlink couldn't name its file)",
      reason: :other,
    }
  }
}

// Checks many links by one run of readlink, which then prints a line for each. In doubt it's false.
pub fn have_targets(links: [Path], targets: [Text]) -> Bool {
  run_readlink(links) is some(output) and output.trim_suffix("\n") == targets.join("\n")
}

fn run_readlink(links: [Path]) -> Text? {
  run = exec.run("readlink -n -- {exec.any_argument(links)}") catch _ { return none }
  system.decode_file_name(try run.output_if_ok())
}

// These files have names in them, which needn't be UTF-8.
fn read_text(path: Path) -> Text { system.decode_file_name(io.read(path)) }

fn list_numbers(path: Path) -> List<Int> {
  io.list_names(path).map(name => name.to_int() else fail io.error(path, :unsupported))
}

fn parse_stat(text: Str) -> Stat? {
  // A process chooses its own name, which may have spaces and parentheses in it.
  (_, after_pid) = text.cut('(')
  (name, after_name) = (try after_pid).cut_last(')')
  fields = (try after_name).words().list()
  [state, parent, process_group, _, _, _, flag_digits, ..] = fields else return none
  flags = try flag_digits.to_int()
  is_exiting = (flags & exiting_flag) != 0
  thread_count = try fields.get(17)
  started = try fields.get(19)
  Stat {
    name,
    life: if state is "Z" | "X" { :ended } else if is_exiting { :exiting } else { :running },
    parent: Pid.of(try parent.to_int()),
    process_group: try process_group.to_int(),
    thread_count: try thread_count.to_int(),
    started: try started.to_int(),
    is_kernel_thread: (flags & kernel_thread_flag) != 0,
  }
}

// Returns the process that a thread belongs to, from the thread's `status` file.
fn parse_process_id(status: Str) -> Pid? { Pid.of(try field_in(status, "Tgid")?.to_int()) }

fn parse_users(status: Str) -> (Int, Int)? {
  (_, rest) = status.cut_text("\nUid:")
  [real, effective, ..] = (try rest).cut('\n').0.words().list() else return none
  (try real.to_int(), try effective.to_int())
}

fn parse_arguments(command_line: Str) -> List<Text> {
  rest = command_line.trim_suffix("\0").cut('\0').1 else return []
  rest.split('\0').map(argument => Text(argument))
}

fn parse_switches(status: Str) -> Int? {
  if try field_in(status, "State") == "R" { return none }
  voluntary = try field_in(status, "voluntary_ctxt_switches")?.to_int()
  forced = try field_in(status, "nonvoluntary_ctxt_switches")?.to_int()
  voluntary.checked_add(forced)
}

// Returns the first word after a label that begins a line, other than the first line.
fn field_in(text: Str, label: Str) -> Str? { text.cut_text("\n{label}:").1?.words().first() }

// Reads a line such as "7f00-7f10 r-xp 00002000 fe:00 247766    /usr/lib/libz.so".
fn parse_mapping(line: Str) -> Mapping? {
  [_, permissions, _, device, inode, ..] = line.words().list() else return none
  Mapping {
    // An inode has 64 bits, which a file's metadata also keeps in an Int.
    file: FileId { device: try parse_device(device), inode: Int.wrap(try inode.to_u64()) },
    is_executable: permissions.has('x'),
    path: if line.find('/') is some(start) { unescape(line[start..]) } else { "" },
    is_ring: line.ends_with(ring_name) and not line.has('/'),
  }
}

// A ring's files are on lines such as "    0: /my\040shop/notes.md".
fn parse_details(text: Str) -> Details? {
  rest = text.cut_text("\nUserFiles:").1 else {
    is_bare = text.lines().all(line => line.cut(':').0 is "pos" | "flags" | "mnt_id" | "ino")
    return if is_bare { :bare } else { :other }
  }

  (table, some(after)) = rest.cut_text("\nUserBufs:") else return none
  (count, lines) = table.cut('\n')
  var files = List<Text>()
  if lines is some(listed) {
    for line in listed.split('\n') { files.push(unescape_word(try line.cut_text(": ").1)) }
  }

  // Older kernels list even an empty slot, unless the ring is locked. They don't mention NAPI.
  is_locked = files.is_empty() and count.trim() != "0" and not after.contains("\nNAPI:")
  if is_locked { :bare } else { :ring(files) }
}

// Reads a line such as "36 35 98:0 /shop /my\040mount rw - ext4 /dev/sda1 rw".
fn parse_mount_point(line: Str) -> Text? { unescape_word(try line.split(' ').get(4)) }

fn unescape_word(word: Str) -> Text {
  unescape(word).replace(`\040`, " ").replace(`\011`, "\t").replace(`\134`, `\`)
}

// Packs MAJOR:MINOR as makedev(3) does, to match the device in a file's metadata.
fn parse_device(text: Str) -> Int? {
  (major_digits, minor_digits) = text.cut(':')
  major = try Major.of(try major_digits.parse_digits(16))
  minor = try Minor.of(try (try minor_digits).parse_digits(16))
  ((minor >> 8) << 20) | (major << 8) | (minor & 0xff)
}
