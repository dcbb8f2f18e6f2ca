// Finds what one process holds in a folder.
part findings, lookups, rechecks, rings

import file_details
import io
import system
import unix { Metadata }
import ./folders { Folder, Name }
import ./holds { FileId, Kind, Pid, Place, takes_quitting }
import ./procfs
import ./scripts

pub data Sighting { kind: Kind, file: FileId?, place: Place, is_guess: Bool }

// If there's a failure, the process may hold more than was sighted.
pub data Inspection { sightings: List<Sighting>, failure: io.Error? }

// A failure or a doubt about a link is believed once it has lasted for this many attempts.
const attempts_until_lasting = 10

// But a busy thread's link gets this many attempts to be followed, since most of them may fail.
const max_attempts_at_busy_link = 200

// A doubtful name is believed if its link keeps that name and file for this many further reads.
const reads_until_steady = 20

const owner_may_write = 0o200

// One of the links that /proc has for each thread, or a path through one of them.
type Link = executable | root_folder | working_folder | descriptor(Int) | script(path: Text)

// What one attempt to follow a link has led to.
data Attempt {
  thread: Pid,
  link: Link,
  held: Metadata,
  has_lasted: Bool,  // Enough attempts have failed that a doubt isn't likely to clear up.
}

type Inspector {
  findings: Findings,
  activity: Activity = Activity {},
  rings: Rings = Rings {},
  // The targets that take a run of readlink, which is too slow to repeat for each thread.
  unresolved: Map<(Link, FileId), Text> = Map(),
  has_checked_memory: Bool = false,
}

pub fn inspect(process: Pid, folder: Folder) -> Inspection {
  // Unless it reports a failure, the process's threads were listed, and none was skipped.
  claim if result.failure is none { were_threads_checked(process) }

  var inspector = Inspector { findings: Findings { folder } }
  {
    inspector.check_process(process)
    inspector.rings.check_told(process, inspector.findings)
    inspector.findings.check_unmoved()
  } catch e {
    return Inspection { sightings: inspector.sightings(), failure: e }
  }

  Inspection { sightings: inspector.sightings(), failure: none }
}

fn Inspector.sightings(self) -> List<Sighting> {
  one_file_per_loose_name(@findings.sightings.keys(), @activity.is_busy)
}

spec fn were_threads_checked(process: Pid) -> Bool {
  any procfs.threads_of(asked) returned threads {
    asked == process and every thread in threads { was_checked_or_gone(thread) }
  }
}

spec fn was_checked_or_gone(thread: Pid) -> Bool {
  Inspector.check_thread(_, thread) returned _ or is_running(thread) returned false
}

// A thread can have a working folder and descriptors of its own, and can outlive the main thread,
// so each one is checked.
fn Inspector.check_process(edit self, process: Pid) {
  claim if succeeds { were_threads_checked(process) }

  var has_checked_a_thread = false
  threads = procfs.threads_of(process)
  @activity.start_watching(threads)
  for at, thread in threads {
    invariant every done in threads[..at] { was_checked_or_gone(done) }

    @verify_unresolved(thread)
    _ = @check_thread(thread) catch e {
      if is_running(thread) { fail e }
      continue
    }

    // A thread that ended meanwhile may have shown only part of what its process holds.
    has_checked_a_thread = has_checked_a_thread or is_running(thread)
  }

  if not has_checked_a_thread { return check_zombie(process) }
  @recheck_if_busy(process)
}

fn check_zombie(process: Pid) {
  if not procfs.stat_of(process).is_zombie() { fail io.error("/proc/{process}/task", :changed) }
}

fn is_running(thread: Pid) -> Bool {
  stat = procfs.stat_of(thread) catch e {
    if io.exists("/proc/{thread}") { fail e }
    return false
  }

  stat.life is :running
}

// Goes on past a link that can't be followed, so that the checklist has all that can be found, and
// fails at the end. Returns the descriptors that were listed.
fn Inspector.check_thread(edit self, thread: Pid) -> List<Int> {
  claim if succeeds { were_links_followed(thread) }
  claim if succeeds and not old @has_checked_memory { Inspector.check_memory(_, thread) returned _ }
  claim if succeeds and not old @has_checked_memory { Inspector.check_script(_, thread) returned _ }

  var failures = List<io.Error>()
  is_first = not @has_checked_memory  // Threads share their memory, and so their arguments too.
  @check_link(thread, :executable) catch e { failures.push(e) }
  if is_first {
    @check_script(thread) catch e { failures.push(e) }
  }

  @check_link(thread, :root_folder) catch e { failures.push(e) }
  @check_link(thread, :working_folder) catch e { failures.push(e) }
  if is_first {
    @check_memory(thread) catch e { failures.push(e) }
  }

  descriptors = procfs.descriptors_of(thread)
  @activity.listed.extend(descriptors)
  for at, descriptor in descriptors {
    invariant if failures.is_empty() {
      every done in descriptors[..at] { was_followed(thread, :descriptor(done)) }
    }

    @check_link(thread, :descriptor(descriptor)) catch e { failures.push(e) }
  }

  if failures.first() is some(failure) { fail failure }
  descriptors
}

fn Inspector.check_script(edit self, thread: Pid) {
  path = scripts.path_of(thread) else return

  // An argument that's too long to be a path is code, as after `-c`.
  found = file_details.metadata(
    system.any_path(path),
    true,
  ) catch io.Error { reason: :invalid, .. } {
    return
  }

  if found?.kind == :file { @check_link(thread, :script(path)) }
}

// A thread with its own descriptors can have the same file under the same number by another name.
fn Inspector.verify_unresolved(edit self, thread: Pid) {
  if @unresolved.is_empty() { return }
  links = @unresolved.keys().map(((link, _)) => link.path_for(thread).any_links())
  if not procfs.have_targets(links, @unresolved.values()) { @unresolved.clear() }
}

spec fn were_links_followed(thread: Pid) -> Bool {
  was_followed(thread, :executable)
    and was_followed(thread, :root_folder)
    and was_followed(thread, :working_folder)
    and any procfs.descriptors_of(asked) returned numbers {
      asked == thread and every number in numbers { was_followed(thread, :descriptor(number)) }
    }
}

spec fn was_followed(thread: Pid, link: Link) -> Bool {
  Inspector.follow_link(_, thread, link, _) returned _
}

// A look at a link takes several system calls, and fails, even with `denied`, if the descriptor is
// closed or reopened between them. So only a failure or a doubt that lasts is believed.
fn Inspector.check_link(edit self, thread: Pid, link: Link) {
  claim if succeeds { was_followed(thread, link) }

  for attempt in 1..=max_attempts_at_busy_link {
    has_lasted = attempt >= attempts_until_lasting
    @follow_link(thread, link, has_lasted) catch e {
      if attempt == max_attempts_at_busy_link { fail e }
      if has_lasted and not (@activity.has_run(thread) catch _ { false }) { fail e }
      continue
    }

    return
  }
}

// The kernel follows these links to the file itself, even one that has no name left.
fn Inspector.follow_link(edit self, thread: Pid, link: Link, has_lasted: Bool) {
  path = link.path_for(thread).any_links()
  held = file_details.metadata(path, true) else return check_let_go(@findings.folder, thread, link)
  if @findings.folder.shares_device_with(folders.id_of(held)) {
    @name_link(Attempt { thread, link, held, has_lasted })
  }

  if link is :descriptor(number) and held.kind is :unknown {
    @rings.check_anonymous(edit @findings, thread, number, folders.id_of(held), @activity.is_busy)
  }

  @activity.caught.add(link)
}

// Finds the name by which a link's file is held. Fails, for another attempt, if it isn't believed.
fn Inspector.name_link(edit self, attempt: Attempt) {
  Attempt { thread, link, held, .. } = attempt
  file = folders.id_of(held)
  kind = link.kind_for(thread)
  target = (@unresolved.get((link, file)) else procfs.target_of(attempt.path())) catch e {
    if not attempt.believes(@findings.folder, :unknown, none) { fail e }
    return @findings.examine(kind, file, :unknown)
  }

  lookup = look_up(target)
  if not @findings.examined.has((kind, file, target)) {
    name = @findings.trace(thread, file, name_of(file, target, lookup))
    if not attempt.believes(@findings.folder, name, target) {
      fail io.error(attempt.path(), :changed)
    }

    @findings.examine(kind, file, name)
    @findings.examined.add((kind, file, target))
  }

  if lookup is not :found(_) { @unresolved[(link, file)] = target }
}

fn Attempt.path(self) -> Path { @link.path_for(@thread).any_links() }

// Whether the file may be judged by this name, which was made of the link's target if it has one.
fn Attempt.believes(self, folder: Folder, name: Name, target: Str?) -> Bool {
  file = folders.id_of(@held)

  // A file that the scan didn't see may have been deleted from the folder. Any name will tell.
  if not folder.has(file) { return name is not :unknown }

  // One of the folder's files is settled by a name that's known to be inside or outside.
  if folder.encloses(name) or name is :mounted(..) | :separate_link { return true }

  // With no hard link to be held by, it counts whatever its name is.
  if @held.links == 1 { return true }

  // Any other name is doubtful, and would make it count. So that has to be steady, and first gets
  // time to clear up, which a deleted name never does.
  (@has_lasted or name is :deleted(_)) and is_steady(@path(), file, target)
}

// A link's file and its name are read apart, so in a busy process the name may be another file's.
// That can't be so if the link keeps its file, and never resolves to any other name.
fn is_steady(link: Path, file: FileId, target: Str?) -> Bool {
  for _ in 0..reads_until_steady {
    if identify(link) != file { return false }
    resolved = io.real_path(link) catch _ { continue }
    if target != resolved { return false }
  }

  true
}

// A link that leads nowhere has usually been closed. But some file systems, such as FUSE and 9p,
// may say that a deleted file is missing while it's still held.
fn check_let_go(folder: Folder, thread: Pid, link: Link) {
  if link is :executable { return }  // A kernel thread has none, and any other is mapped too.
  if link is :script(_) { return }   // It's only known by its path.
  path = link.path_for(thread).any_links()
  if file_details.metadata(path, false) is none or not is_running(thread) { return }
  target = procfs.target_of(path)
  if folder.encloses(:unconfirmed(target)) { fail io.error(system.any_path(target), :missing) }
}

fn Link.path_for(self, thread: Pid) -> Path {
  match self {
    :executable => procfs.executable_link(thread)
    :root_folder => "/proc/{thread}/root"
    :working_folder => "/proc/{thread}/cwd"
    :descriptor(number) => "/proc/{thread}/fd/{number}"
    :script(path) => system.any_path(path)
  }
}

fn Link.kind_for(self, thread: Pid) -> Kind {
  match self {
    :executable | :script(_) => :executable
    :root_folder => :root_folder
    :working_folder => :working_folder
    :descriptor(1 | 2) if is_writable(@path_for(thread)) => :output
    :descriptor(_) => :open_file
  }
}

// The mode of a descriptor's link says how its file was opened.
fn is_writable(link: Path) -> Bool {
  file_details.metadata(link.any_links(), false) is some(own) and (own.mode & owner_may_write) != 0
}

// A file is mapped in several parts, and is a library if any of them is code.
fn Inspector.check_memory(edit self, thread: Pid) {
  mappings = procfs.mappings_of(thread).filter(mapping => mapping.file.inode != 0)
  @rings.note_mapped(mappings)
  is_in_container = has_own_root(thread)
  var failures = List<io.Error>()
  files = mappings.group_by(mapping => (mapping.file, mapping.path_given(@findings.folder.path)))
  for (mapped, listed), parts in files {
    path = spelling_of(mapped, listed)
    lookup = look_up(path)
    file =
      identify_mapped(mapped, lookup, @findings.folder.device_for(name_of(mapped, path, lookup)))
    if @findings.examined.has((:executable, file, path)) { continue }
    kind: Kind = if parts.any(part => part.is_executable) { :library } else { :mapped_data }
    name = @findings.trace(thread, file, name_of(file, path, lookup))

    // A container's own file can have any path, even one that's in the folder here.
    is_foreign = is_in_container and not @findings.folder.shares_device_with(file)
    if not (is_foreign and name is :unconfirmed(_)) {
      @findings.examine(kind, file, name) catch e { failures.push(e) }
    }

    is_unconfirmed = not path.is_empty() and lookup != :found(file)
    if is_unconfirmed and may_be_hidden_in(@findings.folder, file, name) {
      failures.push(io.Error {
        path: "{path} (a mapped file that may be in the folder)",
        reason: :other,
      })
    }
  }

  if failures.last() is some(failure) { fail failure }

  // Threads share their memory, so once is enough, unless this one let go of it meanwhile.
  @has_checked_memory = identify(procfs.executable_link(thread)) is not none
}

// What `maps` gives as a line break may be a \012 in the name, if only that leads to the file.
fn spelling_of(mapped: FileId, path: Str) -> Text {
  if not path.has('\n') or look_up(path) is not :missing { return path }
  literal = path.replace("\n", `\012`)
  if look_up(literal) is :found(file) and file.inode == mapped.inode { literal } else { path }
}

// In doubt this is false, which rules out no file.
fn has_own_root(thread: Pid) -> Bool {
  look_up("/proc/{thread}/root") is :found(theirs)
    and look_up("/") is :found(ours)
    and theirs != ours
}

// A mapping whose path doesn't confirm it may have the wrong device, so its inode is cause for
// doubt. That leaves out deleted names, since all shared memory has one, and inode numbers of its
// own.
fn may_be_hidden_in(folder: Folder, mapped: FileId, name: Name) -> Bool {
  name is not :deleted(_)
    and not folder.shares_device_with(mapped)
    and folder.has_inode(mapped.inode)
    and folder.locate(mapped, name) is none
}

// On Btrfs and overlayfs, a mapping's device isn't the one in its file's metadata. Only root may
// follow the links in map_files, so the path is believed if it leads to the same inode.
// Failing that, a file that counts by its name gets its folder's device, as its descriptors have.
fn identify_mapped(mapped: FileId, lookup: Lookup, device: Int?) -> FileId {
  if lookup is :found(file) and file.inode == mapped.inode { return file }
  FileId { ..mapped, device: device else mapped.device }
}
