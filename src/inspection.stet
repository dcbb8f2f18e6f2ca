// Finds what one process holds in a folder.
part rings

import file_details
import io
import system
import unix { Metadata }
import ./folders { Folder, Name }
import ./holds { FileId, Kind, Pid, Place, takes_quitting }
import ./procfs
import ./scripts

pub data Sighting { kind: Kind, file: FileId?, place: Place, is_guess: Bool }

// If there's a failure, the process may hold more than was sighted.
pub data Inspection { sightings: List<Sighting>, failure: io.Error? }

// A failure or a doubt about a link is believed once it has lasted for this many attempts.
const attempts_until_lasting = 10

// But a busy thread's link gets this many attempts to be followed, since most of them may fail.
const max_attempts_at_busy_link = 200

// A doubtful name is believed if its link keeps that name and file for this many further reads.
const reads_until_steady = 20

// A busy process needs this many rechecks that follow every descriptor, since one misses a shell's
// moving descriptor about half the time. If they take more tries than the limit, it's given up on.
const clear_rechecks_needed = 32
const max_rechecks_tried = 320

const owner_may_write = 0o200

// One of the links that /proc has for each thread, or a path through one of them.
type Link = executable | root_folder | working_folder | descriptor(Int) | script(path: Text)

// What one attempt to follow a link has led to.
data Attempt {
  thread: Pid,
  link: Link,
  held: Metadata,
  has_lasted: Bool,  // Enough attempts have failed that a doubt isn't likely to clear up.
}

type Search {
  folder: read Folder,
  sightings: Set<Sighting> = Set(),
  // Threads usually share their links, so each target is examined once.
  examined: Set<(Kind, FileId, Text)> = Set(),
  // The targets that take a run of readlink, which is too slow to repeat for each thread.
  unresolved: Map<(Link, FileId), Text> = Map(),
  mount_points: Set<Text> = Set(),            // Read when they're first needed.
  numbers: Set<Int> = Set(),                  // Of each descriptor that has been listed.
  caught: Set<Link> = Set(),                  // These have led to a file, at least once.
  switches: Map<Pid, Int?> = Map(),           // Each thread's, before any was checked.
  is_ring: Map<(Int, FileId), Bool> = Map(),  // For each descriptor that's no kind of file.
  mapped_rings: Set<Int> = Set(),             // By inode.
  deleted_in_rings: Set<Text> = Set(),        // Names outside the folder, on its file systems.
  is_busy: Bool = false,
  has_checked_memory: Bool = false,
  has_ruled_out_by_path: Bool = false,
}

pub fn inspect(process: Pid, folder: Folder) -> Inspection {
  // Unless it reports a failure, the process's threads were listed, and none was skipped.
  claim if result.failure is none { were_threads_checked(process) }

  var search = Search { folder }
  {
    search.check_process(process)
    search.check_rings_told(process)
    search.check_unmoved()
  } catch e {
    return Inspection { sightings: search.found(), failure: e }
  }

  Inspection { sightings: search.found(), failure: none }
}

fn Search.found(self) -> List<Sighting> { one_file_per_loose_name(@sightings.keys(), @is_busy) }

// A deleted name is loose if nothing ties it to its file: a ring gives only the name, and in a busy
// process it may have been paired with each file that had its number. It should have one step, so
// it stands for the last file that was sighted by that name, if any was.
fn one_file_per_loose_name(sightings: [Sighting], is_busy: Bool) -> List<Sighting> {
  last_files = Map.of_pairs(sightings.filter_map(sighting => (sighting.place, try sighting.file)))
  Set.of(sightings.map(sighting => {
    is_loose = sighting.place is :deleted_from(_) and (is_busy or sighting.file is none)
    if is_loose {
      Sighting { ..sighting, file: last_files.get(sighting.place) }
    } else {
      sighting
    }
  })).keys()
}

spec fn were_threads_checked(process: Pid) -> Bool {
  any procfs.threads_of(asked) returned threads {
    asked == process and every thread in threads { was_checked_or_gone(thread) }
  }
}

spec fn was_checked_or_gone(thread: Pid) -> Bool {
  Search.check_thread(_, thread) returned _ or is_running(thread) returned false
}

// A deleted file or a separate link is ruled out by its path, so a hold would be missed if the
// folder had been renamed since its scan, even for a moment.
fn Search.check_unmoved(self) {
  path = system.any_path(@folder.path)
  now = file_details.metadata(path, true) else fail io.error(path, :changed)
  may_have_missed_one = @has_ruled_out_by_path and now.changed != @folder.changed
  if folders.id_of(now) != @folder.id or may_have_missed_one { fail io.error(path, :changed) }
}

// A thread can have a working folder and descriptors of its own, and can outlive the main thread,
// so each one is checked.
fn Search.check_process(edit self, process: Pid) {
  claim if succeeds { were_threads_checked(process) }

  var has_checked_a_thread = false
  threads = procfs.threads_of(process)
  @switches = Map.of(threads, thread => (thread, procfs.switches_of(thread) catch _ { none }))
  for at, thread in threads {
    invariant every done in threads[..at] { was_checked_or_gone(done) }

    @verify_unresolved(thread)
    _ = @check_thread(thread) catch e {
      if is_running(thread) { fail e }
      continue
    }

    // A thread that ended meanwhile may have shown only part of what its process holds.
    has_checked_a_thread = has_checked_a_thread or is_running(thread)
  }

  if not has_checked_a_thread { return check_zombie(process) }
  busy = procfs.threads_of(process).filter(thread => @has_run(thread) catch _ { true })
  if busy.is_empty() { return }

  // This program is always busy, and each of its looks has a descriptor that the next can't find.
  // In doubt it's another, since a hold could be missed without the rechecks.
  if not (procfs.is_this_program(process) catch _ { false }) { @recheck(process, busy) }
}

// Whether the thread has run since the process's check began.
fn Search.has_run(self, thread: Pid) -> Bool {
  not (@switches.get(thread) is some(some(earlier)) and procfs.switches_of(thread) == earlier)
}

fn check_zombie(process: Pid) {
  if not procfs.stat_of(process).is_zombie() { fail io.error("/proc/{process}/task", :changed) }
}

// A thread that ran during the check may have moved a hold out of its way, as a shell does around
// each redirected command. /proc has no snapshot, so the busy threads take turns to be checked
// again, until it's very unlikely that a hold dodged every time.
fn Search.recheck(edit self, process: Pid, take threads: List<Pid>) {
  @is_busy = true
  var clear_count = 0
  for turn in 0..max_rechecks_tried {
    // No further hold could change a step to quit.
    if @sightings.any(sighting => takes_quitting(sighting.kind)) { return }
    if threads.is_empty() { threads = procfs.threads_of(process).filter(is_running) }
    if threads.is_empty() { return check_zombie(process) }

    thread = threads[turn % threads.size]
    is_clear = @recheck_thread(thread) catch e {
      if is_running(thread) { fail e }
      false
    }

    if not is_running(thread) { threads.retain(is_running) } else if is_clear { clear_count += 1 }
    if clear_count == clear_rechecks_needed { return }
  }

  fail io.error("/proc/{process}/fd", :changed)
}

// Returns false if it lists a descriptor that has always been closed before it could be followed.
fn Search.recheck_thread(edit self, thread: Pid) -> Bool {
  @has_checked_memory = false
  listed = Set.of(@check_thread(thread))
  for number in @numbers.difference(listed) { @check_link(thread, :descriptor(number)) }
  listed.all(number => @caught.has(:descriptor(number)))
}

fn is_running(thread: Pid) -> Bool {
  stat = procfs.stat_of(thread) catch e {
    if io.exists("/proc/{thread}") { fail e }
    return false
  }

  stat.life is :running
}

// Goes on past a link that can't be followed, so that the checklist has all that can be found, and
// fails at the end. Returns the descriptors that were listed.
fn Search.check_thread(edit self, thread: Pid) -> List<Int> {
  claim if succeeds { were_links_followed(thread) }
  claim if succeeds and not old @has_checked_memory { Search.check_memory(_, thread) returned _ }
  claim if succeeds and not old @has_checked_memory { Search.check_script(_, thread) returned _ }

  var failures = List<io.Error>()
  is_first = not @has_checked_memory  // Threads share their memory, and so their arguments too.
  @check_link(thread, :executable) catch e { failures.push(e) }
  if is_first {
    @check_script(thread) catch e { failures.push(e) }
  }

  @check_link(thread, :root_folder) catch e { failures.push(e) }
  @check_link(thread, :working_folder) catch e { failures.push(e) }
  if is_first {
    @check_memory(thread) catch e { failures.push(e) }
  }

  descriptors = procfs.descriptors_of(thread)
  @numbers.extend(descriptors)
  for at, descriptor in descriptors {
    invariant if failures.is_empty() {
      every done in descriptors[..at] { was_followed(thread, :descriptor(done)) }
    }

    @check_link(thread, :descriptor(descriptor)) catch e { failures.push(e) }
  }

  if failures.first() is some(failure) { fail failure }
  descriptors
}

fn Search.check_script(edit self, thread: Pid) {
  path = scripts.path_of(thread) else return

  // An argument that's too long to be a path is code, as after `-c`.
  found = file_details.metadata(
    system.any_path(path),
    true,
  ) catch io.Error { reason: :invalid, .. } {
    return
  }

  if found?.kind == :file { @check_link(thread, :script(path)) }
}

// A thread with its own descriptors can have the same file under the same number by another name.
fn Search.verify_unresolved(edit self, thread: Pid) {
  if @unresolved.is_empty() { return }
  links = @unresolved.keys().map(((link, _)) => link.path_for(thread).any_links())
  if not procfs.have_targets(links, @unresolved.values()) { @unresolved.clear() }
}

spec fn were_links_followed(thread: Pid) -> Bool {
  was_followed(thread, :executable)
    and was_followed(thread, :root_folder)
    and was_followed(thread, :working_folder)
    and any procfs.descriptors_of(asked) returned numbers {
      asked == thread and every number in numbers { was_followed(thread, :descriptor(number)) }
    }
}

spec fn was_followed(thread: Pid, link: Link) -> Bool {
  Search.follow_link(_, thread, link, _) returned _
}

// A look at a link takes several system calls, and fails, even with `denied`, if the descriptor is
// closed or reopened between them. So only a failure or a doubt that lasts is believed.
fn Search.check_link(edit self, thread: Pid, link: Link) {
  claim if succeeds { was_followed(thread, link) }

  for attempt in 1..=max_attempts_at_busy_link {
    has_lasted = attempt >= attempts_until_lasting
    @follow_link(thread, link, has_lasted) catch e {
      if attempt == max_attempts_at_busy_link { fail e }
      if has_lasted and not (@has_run(thread) catch _ { false }) { fail e }
      continue
    }

    return
  }
}

// The kernel follows these links to the file itself, even one that has no name left.
fn Search.follow_link(edit self, thread: Pid, link: Link, has_lasted: Bool) {
  path = link.path_for(thread).any_links()
  held = file_details.metadata(path, true) else return check_let_go(@folder, thread, link)
  if @folder.shares_device_with(folders.id_of(held)) {
    @name_link(Attempt { thread, link, held, has_lasted })
  }

  if link is :descriptor(number) and held.kind is :unknown {
    @check_anonymous(thread, number, folders.id_of(held))
  }

  @caught.add(link)
}

// Finds the name by which a link's file is held. Fails, for another attempt, if it isn't believed.
fn Search.name_link(edit self, attempt: Attempt) {
  Attempt { thread, link, held, .. } = attempt
  file = folders.id_of(held)
  kind = link.kind_for(thread)
  target = (@unresolved.get((link, file)) else procfs.target_of(attempt.path())) catch e {
    if not attempt.believes(@folder, :unknown, none) { fail e }
    return @examine(kind, file, :unknown)
  }

  lookup = look_up(target)
  if not @examined.has((kind, file, target)) {
    name = @trace(thread, file, name_of(file, target, lookup))
    if not attempt.believes(@folder, name, target) { fail io.error(attempt.path(), :changed) }
    @examine(kind, file, name)
    @examined.add((kind, file, target))
  }

  if lookup is not :found(_) { @unresolved[(link, file)] = target }
}

fn Attempt.path(self) -> Path { @link.path_for(@thread).any_links() }

// Whether the file may be judged by this name, which was made of the link's target if it has one.
fn Attempt.believes(self, folder: Folder, name: Name, target: Str?) -> Bool {
  file = folders.id_of(@held)

  // A file that the scan didn't see may have been deleted from the folder. Any name will tell.
  if not folder.has(file) { return name is not :unknown }

  // One of the folder's files is settled by a name that's known to be inside or outside.
  if folder.encloses(name) or name is :mounted(..) | :separate_link { return true }

  // With no hard link to be held by, it counts whatever its name is.
  if @held.links == 1 { return true }

  // Any other name is doubtful, and would make it count. So that has to be steady, and first gets
  // time to clear up, which a deleted name never does.
  (@has_lasted or name is :deleted(_)) and is_steady(@path(), file, target)
}

// A link's file and its name are read apart, so in a busy process the name may be another file's.
// That can't be so if the link keeps its file, and never resolves to any other name.
fn is_steady(link: Path, file: FileId, target: Str?) -> Bool {
  for _ in 0..reads_until_steady {
    if identify(link) != file { return false }
    resolved = io.real_path(link) catch _ { continue }
    if target != resolved { return false }
  }

  true
}

// A link that leads nowhere has usually been closed. But some file systems, such as FUSE and 9p,
// may say that a deleted file is missing while it's still held.
fn check_let_go(folder: Folder, thread: Pid, link: Link) {
  if link is :executable { return }  // A kernel thread has none, and any other is mapped too.
  if link is :script(_) { return }   // It's only known by its path.
  path = link.path_for(thread).any_links()
  if file_details.metadata(path, false) is none or not is_running(thread) { return }
  target = procfs.target_of(path)
  if folder.encloses(:unconfirmed(target)) { fail io.error(system.any_path(target), :missing) }
}

fn Link.path_for(self, thread: Pid) -> Path {
  match self {
    :executable => procfs.executable_link(thread)
    :root_folder => "/proc/{thread}/root"
    :working_folder => "/proc/{thread}/cwd"
    :descriptor(number) => "/proc/{thread}/fd/{number}"
    :script(path) => system.any_path(path)
  }
}

fn Link.kind_for(self, thread: Pid) -> Kind {
  match self {
    :executable | :script(_) => :executable
    :root_folder => :root_folder
    :working_folder => :working_folder
    :descriptor(1 | 2) if is_writable(@path_for(thread)) => :output
    :descriptor(_) => :open_file
  }
}

// The mode of a descriptor's link says how its file was opened.
fn is_writable(link: Path) -> Bool {
  file_details.metadata(link.any_links(), false) is some(own) and (own.mode & owner_may_write) != 0
}

// A file is mapped in several parts, and is a library if any of them is code.
fn Search.check_memory(edit self, thread: Pid) {
  mappings = procfs.mappings_of(thread).filter(mapping => mapping.file.inode != 0)
  @mapped_rings.extend(mappings.filter(mapping => mapping.is_ring).map(ring => ring.file.inode))
  is_in_container = has_own_root(thread)
  var failures = List<io.Error>()
  files = mappings.group_by(mapping => (mapping.file, mapping.path_given(@folder.path)))
  for (mapped, listed), parts in files {
    path = spelling_of(mapped, listed)
    lookup = look_up(path)
    file = identify_mapped(mapped, lookup, @folder.device_for(name_of(mapped, path, lookup)))
    if @examined.has((:executable, file, path)) { continue }
    kind: Kind = if parts.any(part => part.is_executable) { :library } else { :mapped_data }
    name = @trace(thread, file, name_of(file, path, lookup))

    // A container's own file can have any path, even one that's in the folder here.
    is_foreign = is_in_container and not @folder.shares_device_with(file)
    if not (is_foreign and name is :unconfirmed(_)) {
      @examine(kind, file, name) catch e { failures.push(e) }
    }

    is_unconfirmed = not path.is_empty() and lookup != :found(file)
    if is_unconfirmed and may_be_hidden_in(@folder, file, name) {
      failures.push(io.Error {
        path: "{path} (a mapped file that may be in the folder)",
        reason: :other,
      })
    }
  }

  if failures.last() is some(failure) { fail failure }

  // Threads share their memory, so once is enough, unless this one let go of it meanwhile.
  @has_checked_memory = identify(procfs.executable_link(thread)) is not none
}

// What `maps` gives as a line break may be a \012 in the name, if only that leads to the file.
fn spelling_of(mapped: FileId, path: Str) -> Text {
  if not path.has('\n') or look_up(path) is not :missing { return path }
  literal = path.replace("\n", `\012`)
  if look_up(literal) is :found(file) and file.inode == mapped.inode { literal } else { path }
}

// In doubt this is false, which rules out no file.
fn has_own_root(thread: Pid) -> Bool {
  look_up("/proc/{thread}/root") is :found(theirs)
    and look_up("/") is :found(ours)
    and theirs != ours
}

// A mapping whose path doesn't confirm it may have the wrong device, so its inode is cause for
// doubt. That leaves out deleted names, since all shared memory has one, and inode numbers of its
// own.
fn may_be_hidden_in(folder: Folder, mapped: FileId, name: Name) -> Bool {
  name is not :deleted(_)
    and not folder.shares_device_with(mapped)
    and folder.has_inode(mapped.inode)
    and folder.locate(mapped, name) is none
}

// One of the folder's files can have a path outside by a bind mount or by a hard link. In doubt,
// the name is left as it is.
fn Search.trace(edit self, thread: Pid, file: FileId, take name: Name) -> Name {
  // No path that goes through the folder is set aside, nor any name that's deleted or unconfirmed.
  claim if result is :separate_link and old name is not :separate_link {
    old name is :current(_) and not @folder.encloses(old name)
  }

  :current(path) | :unconfirmed(path) = name else return name
  if @folder.encloses(name) or not @folder.has(file) { return name }
  (above, some(last)) = path.cut_last('/') else return name

  // A way into the folder from either root is enough, so a path that leads elsewhere isn't the end.
  for root in procfs.roots_for(thread) {
    match look_up("{root}{above}/") {
      :found(parent) => if @folder.path_in(parent, last) is some(inside) {
        is_there = not last.is_empty() and look_up("{root}{path}") == :found(file)
        return if is_there { :mounted(path, inside) } else { name }
      }
      :missing => if root.is_empty() { return name }
      :failed => return name
    }
  }

  is_separate = name is :current(_) and (@is_hard_link(thread, file, path) catch _ { false })
  if is_separate { :separate_link } else { name }
}

// Whether the path is a further name of the file, and not the file itself mounted in or out.
fn Search.is_hard_link(edit self, thread: Pid, file: FileId, path: Str) -> Bool {
  own = file_details.metadata(system.any_path(path), false) else return false
  if folders.id_of(own) != file or own.kind is :folder or own.links < 2 { return false }
  if @mount_points.is_empty() { @mount_points = procfs.mount_points_with(thread) }
  inside = @folder.scanned_path(file) else panic("only the folder's files are traced")
  not @mount_points.has(path) and not @mount_points.has(inside)
}

fn Search.examine(edit self, kind: Kind, file: FileId?, name: Name) {
  // A file that has a name in the folder is never passed over in silence.
  claim if succeeds and @folder.encloses(name) {
    any sighting in @sightings { sighting.kind == kind and sighting.file == file }
  }

  place = @folder.locate(file, name) else {
    // A rename can hide a file from the scan, and then outdate its name too.
    if name is :unconfirmed(path) and @folder.encloses(name) {
      fail io.error(system.any_path(path), :changed)
    }

    if name is :deleted(_) | :separate_link { @has_ruled_out_by_path = true }
    return
  }

  if file is some(id) and not @folder.encloses(name) { check_still_inside(@folder, id) }
  is_guess = match name {
    :mounted(..) => false
    :current(_) => not @folder.encloses(name)
    // There's no telling a line break in a deleted mapping's name from a \012.
    :deleted(_) =>
      not @folder.encloses(name) or (kind is :mapped_data | :library and place.path().has('\n'))
    else => true
  }

  @sightings.add(Sighting { kind, file, place, is_guess })
}

// Since the scan, a file may have been moved out, or deleted and its inode given to another. It may
// also just have been renamed, so if it's gone from its place there's no telling.
fn check_still_inside(folder: Folder, file: FileId) {
  path = folder.scanned_path(file) else panic("a file that's named outside was found by the scan")
  lookup = look_up(path)
  is_gone = lookup is not :failed and lookup != :found(file)
  if is_gone and look_up(folder.path) == :found(folder.id) {
    fail io.error(system.any_path(path), :changed)
  }
}

fn identify(path: Path) -> FileId? { folders.id_of(try file_details.metadata(path, true)) }

// What a path leads to for this program. The kernel gives a file's path as its holder sees it, and
// if the holder is in a container, that path may mean another file here.
type Lookup = found(FileId) | missing | failed

fn look_up(path: Str) -> Lookup {
  found = identify(system.any_path(path)) catch _ { return :failed }
  if found is some(file) { :found(file) } else { :missing }
}

// On Btrfs and overlayfs, a mapping's device isn't the one in its file's metadata. Only root may
// follow the links in map_files, so the path is believed if it leads to the same inode.
// Failing that, a file that counts by its name gets its folder's device, as its descriptors have.
fn identify_mapped(mapped: FileId, lookup: Lookup, device: Int?) -> FileId {
  if lookup is :found(file) and file.inode == mapped.inode { return file }
  FileId { ..mapped, device: device else mapped.device }
}

fn name_of(file: FileId, path: Str, lookup: Lookup) -> Name {
  if lookup == :found(file) { return :current(path) }  // A real name can end in " (deleted)" too.
  if procfs.former_path(path) is some(former) { return :deleted(former) }

  // A path that can't be checked is believed, since missing a hold is the worse mistake.
  if lookup is :failed { :current(path) } else { :unconfirmed(path) }
}
