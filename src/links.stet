// Follows one of a thread's links in /proc to the file that it holds, and finds that file's name.
part of inspection

// A failure or a doubt about a link is believed once it has lasted for this many attempts.
const attempts_until_lasting = 10

// But a busy thread's link gets this many attempts to be followed, since most of them may fail.
const max_attempts_at_busy_link = 200

// A doubtful name is believed if its link keeps that name and file for this many further reads.
const reads_until_steady = 20

const owner_may_write = 0o200

// One of the links that /proc has for each thread, or a path through one of them.
type Link = executable | root_folder | working_folder | descriptor(Int) | script(path: Text)

// What one attempt to follow a link has led to.
data Attempt {
  thread: Pid,
  link: Link,
  held: Metadata,
  has_lasted: Bool,  // Enough attempts have failed that a doubt isn't likely to clear up.
}

// A look at a link takes several system calls, and fails, even with `denied`, if the descriptor is
// closed or reopened between them. So only a failure or a doubt that lasts is believed.
fn Inspector.check_link(edit self, thread: Pid, link: Link) {
  claim if succeeds { was_followed(thread, link) }

  for attempt in 1..=max_attempts_at_busy_link {
    has_lasted = attempt >= attempts_until_lasting
    @follow_link(thread, link, has_lasted) catch e {
      if attempt == max_attempts_at_busy_link { fail e }
      if has_lasted and not (@activity.has_run(thread) catch _ { false }) { fail e }
      continue
    }

    return
  }
}

// The kernel follows these links to the file itself, even one that has no name left.
fn Inspector.follow_link(edit self, thread: Pid, link: Link, has_lasted: Bool) {
  path = link.path_for(thread).any_links()
  held = file_details.metadata(path, true) else return check_let_go(@findings.folder, thread, link)
  if @findings.folder.shares_device_with(folders.id_of(held)) {
    @name_link(Attempt { thread, link, held, has_lasted })
  }

  if link is :descriptor(number) and held.kind is :unknown {
    @rings.check_anonymous(edit @findings, thread, number, folders.id_of(held), @activity.is_busy)
  }

  @activity.caught.add(link)
}

// Finds the name by which a link's file is held. Fails, for another attempt, if it isn't believed.
fn Inspector.name_link(edit self, attempt: Attempt) {
  Attempt { thread, link, held, .. } = attempt
  file = folders.id_of(held)
  kind = link.kind_for(thread)
  target = (@unresolved.get((link, file)) else procfs.target_of(attempt.path())) catch e {
    if not attempt.believes(@findings.folder, :unknown, none) { fail e }
    return @findings.examine(kind, file, :unknown)
  }

  lookup = look_up(target)
  if not @findings.examined.has((kind, file, target)) {
    name = @findings.trace(thread, file, name_of(file, target, lookup))
    if not attempt.believes(@findings.folder, name, target) {
      fail io.error(attempt.path(), :changed)
    }

    @findings.examine(kind, file, name)
    @findings.examined.add((kind, file, target))
  }

  if lookup is not :found(_) { @unresolved[(link, file)] = target }
}

// A thread with its own descriptors can have the same file under the same number by another name.
fn Inspector.verify_unresolved(edit self, thread: Pid) {
  if @unresolved.is_empty() { return }
  links = @unresolved.keys().map(((link, _)) => link.path_for(thread).any_links())
  if not procfs.have_targets(links, @unresolved.values()) { @unresolved.clear() }
}

fn Attempt.path(self) -> Path { @link.path_for(@thread).any_links() }

// Whether the file may be judged by this name, which was made of the link's target if it has one.
fn Attempt.believes(self, folder: Folder, name: Name, target: Str?) -> Bool {
  file = folders.id_of(@held)

  // A file that the scan didn't see may have been deleted from the folder. Any name will tell.
  if not folder.has(file) { return name is not :unknown }

  // One of the folder's files is settled by a name that's known to be inside or outside.
  if folder.encloses(name) or name is :mounted(..) | :separate_link { return true }

  // With no hard link to be held by, it counts whatever its name is.
  if @held.links == 1 { return true }

  // Any other name is doubtful, and would make it count. So that has to be steady, and first gets
  // time to clear up, which a deleted name never does.
  (@has_lasted or name is :deleted(_)) and is_steady(@path(), file, target)
}

// A link's file and its name are read apart, so in a busy process the name may be another file's.
// That can't be so if the link keeps its file, and never resolves to any other name.
fn is_steady(link: Path, file: FileId, target: Str?) -> Bool {
  for _ in 0..reads_until_steady {
    if identify(link) != file { return false }
    resolved = io.real_path(link) catch _ { continue }
    if target != resolved { return false }
  }

  true
}

// A link that leads nowhere has usually been closed. But some file systems, such as FUSE and 9p,
// may say that a deleted file is missing while it's still held.
fn check_let_go(folder: Folder, thread: Pid, link: Link) {
  if link is :executable { return }  // A kernel thread has none, and any other is mapped too.
  if link is :script(_) { return }   // It's only known by its path.
  path = link.path_for(thread).any_links()
  if file_details.metadata(path, false) is none or not is_running(thread) { return }
  target = procfs.target_of(path)
  if folder.encloses(:unconfirmed(target)) { fail io.error(system.any_path(target), :missing) }
}

fn Link.path_for(self, thread: Pid) -> Path {
  match self {
    :executable => procfs.executable_link(thread)
    :root_folder => "/proc/{thread}/root"
    :working_folder => "/proc/{thread}/cwd"
    :descriptor(number) => "/proc/{thread}/fd/{number}"
    :script(path) => system.any_path(path)
  }
}

fn Link.kind_for(self, thread: Pid) -> Kind {
  match self {
    :executable | :script(_) => :executable
    :root_folder => :root_folder
    :working_folder => :working_folder
    :descriptor(1 | 2) if is_writable(@path_for(thread)) => :output
    :descriptor(_) => :open_file
  }
}

// The mode of a descriptor's link says how its file was opened.
fn is_writable(link: Path) -> Bool {
  file_details.metadata(link.any_links(), false) is some(own) and (own.mode & owner_may_write) != 0
}
