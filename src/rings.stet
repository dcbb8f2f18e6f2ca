// Finds the files that are registered with an io_uring. They have no links in /proc, so each is
// known only by the name that the ring's `fdinfo` gives it.
part of inspection

const max_reads_of_locked_ring = 100  // A ring that's at work is locked most of the time.

// What's known of a process's rings.
type Rings {
  is_ring: Map<(Int, FileId), Bool> = Map(),  // For each descriptor that's no kind of file.
  mapped: Set<Int> = Set(),                   // By inode.
  deleted_outside: Set<Text> = Set(),         // Registered names, on the folder's file systems.
}

fn Rings.note_mapped(edit self, mappings: [procfs.Mapping]) {
  @mapped.extend(mappings.filter(mapping => mapping.is_ring).map(ring => ring.file.inode))
}

// Checks a descriptor that's no kind of file, as a ring, an epoll or an eventfd is.
fn Rings.check_anonymous(
  edit self,
  edit findings: Findings,
  thread: Pid,
  number: Int,
  own: FileId,
  is_busy: Bool,
) {
  // Threads usually share their descriptors, so a ring is only read again if the process is busy.
  if @is_ring.get((number, own)) is some(is_ring) and not (is_ring and is_busy) { return }

  // A ring is writable, and an inotify, whose watches are slow to list, isn't. Nor is a descriptor
  // that has just been closed, so this isn't remembered.
  if not is_writable(Link.descriptor(number).path_for(thread)) { return }
  names = registered_names(thread, number, own)
  var failures = List<io.Error>()
  for name in names else [] {
    @check_registered(edit findings, thread, name) catch e { failures.push(e) }
  }

  if failures.first() is some(failure) { fail failure }
  @is_ring[(number, own)] = names is not none
}

// Returns none if the descriptor isn't a ring.
fn registered_names(thread: Pid, number: Int, own: FileId) -> List<Text>? {
  link = Link.descriptor(number).path_for(thread).any_links()
  for attempt in 0..max_reads_of_locked_ring {
    match procfs.details_of(thread, number, own) {
      :ring(names) => return names
      :other => return none
      :bare => if attempt == 0 and procfs.target_of(link) != procfs.ring_name { return none }
    }
  }

  fail untold(link.display())
}

fn Rings.check_registered(edit self, edit findings: Findings, thread: Pid, name: Str) {
  if procfs.is_pathless(name) { return }
  if not name.starts_with("/") { fail untold(name) }  // Older kernels only give the last name.
  if identify_for(thread, name) is some(file) {
    lookup = look_up(name)

    // In a container, there's no telling which of two files with one path is meant.
    if lookup is :found(ours) and findings.folder.has(ours) and not findings.folder.has(file) {
      fail untold(name)
    }

    if not findings.folder.shares_device_with(file) { return }
    return findings.examine(
      :open_file,
      file,
      findings.trace(thread, file, name_of(file, name, lookup)),
    )
  }

  former = procfs.former_path(name) else fail untold(name)

  // A name that was deleted outside may have been a hard link of one of the folder's files.
  is_outside = not findings.folder.encloses(:deleted(former))
  if is_outside and findings.folder.shares_device_with(folder_above(thread, former)) {
    @deleted_outside.add(name)
  }

  findings.examine(:open_file, none, :deleted(former))
}

// Only the path says which file is meant, so it's the first that it leads to.
fn identify_for(thread: Pid, path: Str) -> FileId? {
  for root in procfs.roots_for(thread) {
    if identify(system.any_path("{root}{path}")) is some(file) { return file }
  }

  none
}

// Returns the nearest that still exists.
fn folder_above(thread: Pid, path: Str) -> FileId {
  var above = Text(path)
  while above.find_last('/') is some(slash) {
    above.truncate(slash)
    if identify_for(thread, "{above}/") is some(found) { return found }
  }

  fail untold(path)
}

// These doubts wait for the end of the inspection, since any descriptor may settle them.
fn Rings.check_told(self, process: Pid, findings: Findings) {
  for name in @deleted_outside {
    if not findings.examined.any(((_, _, target)) => target == name) { fail untold(name) }
  }

  // A ring that's still mapped keeps its files, even with no descriptor to list them by.
  rings_read = Set.of(@is_ring.filter((_, is_ring) => is_ring).map(((_, own), _) => own.inode))
  unread = @mapped.difference(rings_read)
  if unread.is_empty() { return }
  thread = procfs.threads_of(process).first_where(is_running) else return
  if procfs.mappings_of(thread).any(mapping => mapping.is_ring and unread.has(mapping.file.inode)) {
    fail untold("/proc/{thread}/maps")
  }
}

fn untold(path: Str) -> io.Error {
  io.Error { path: "{path} (an io_uring's files couldn't be told)", reason: :other }
}
