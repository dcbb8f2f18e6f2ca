// Makes each system call fail in turn, for each way in which a process can have just one hold.
import exec { FakeExec, FakeStreams, Script, Scripts }
import file_details
import io
import system
import ./failures { for_each_failure }
import ./folders { Folder }
import ./holds { Kind }
import ./machine { FakeProcess, HideUnlinked, JustRenamed, start, start_with_readlink }
import ./surveys { Survey, conduct }
import ./checklist
import ./report { steps_in }

with Fs, Disk, FileInfo, FileControl = machine.disk()
with Exec, Scripts = FakeExec.new(), Net = FakeStreams.new()

// Which thread of process 10 has the hold.
type Holder = only_thread | second_thread | surviving_thread

table file_for(kind: Kind) -> Str {
  :working_folder or :root_folder => "src"
  :open_file or :output           => "log"
  :mapped_data or :library        => "plugin.so"
  :executable                     => "server"
}

fn add_hold(edit thread: FakeProcess, kind: Kind, path: Str) {
  match kind {
    :working_folder => thread.working_folder = path
    :root_folder => thread.root_folder = path
    :executable => thread.executable = path
    :open_file => thread.descriptors.push((3 + thread.descriptors.size, path))
    :output => thread.descriptors.push((1, path))
    :mapped_data => thread.mappings.push(("r--p", path))
    :library => thread.mappings.push(("r-xp", path))
  }
}

fn start_holding(kind: Kind, path: Str, holder: Holder) {
  var thread = FakeProcess { pid: 10 }
  add_hold(edit thread, kind, path)
  if holder is :only_thread { return start_with_readlink(thread) }

  // Threads can have their own folders and descriptors, but share their program and memory.
  start_with_readlink(FakeProcess { ..thread, pid: 11, thread_of: 10, thread_count: 2 })
  start_with_readlink(FakeProcess {
    pid: 10,
    state: if holder is :surviving_thread { "Z" } else { "S" },
    thread_count: 2,
    executable: thread.executable,
    mappings: thread.mappings,
  })
}

// A fake disk has no bind mounts, so a file's is played by a hard link that `mountinfo` lists.
fn mount_file(source: Path, point: Str) {
  file_details.make_hard_link(source, system.any_path(point))
  io.append_lines("/proc/self/mountinfo", machine.mount_line(point))
}

fn survey_of(folder: Folder) -> Survey {
  with Disk = HideUnlinked {} { conduct(folder, [10]) }
}

fn Survey.kinds(self) -> List<Kind> { @holds.map(hold => hold.kind) }

// The hold was found, or else the survey admits that it may have missed one.
fn Survey.accounts_for(self, kind: Kind) -> Bool { @kinds() == [kind] or @verdict() is :unknown }

test "whichever call fails, a present or deleted file that any thread holds isn't overlooked" {
  kind = each(Kind.all)
  path = "/shop/{file_for(kind)}"
  is_deleted = each(false, true)
  start_holding(kind, if is_deleted { machine.delete(path) } else { path }, each(Holder.all))
  sound = survey_of(Folder.scan("/shop"))
  expect sound.is_complete() and sound.kinds() == [kind]
  expect sound.holds[0].place
    == if is_deleted { :deleted_from(file_for(kind)) } else { :at(file_for(kind)) }
  for_each_failure(() => {
    folder = Folder.scan("/shop") catch _ { return }
    expect survey_of(folder).accounts_for(kind)
  })
}

test "whichever call fails, a sibling's file doesn't count" {
  kind = each(Kind.all)
  path = "/shop-old/{file_for(kind)}"
  start_holding(kind, if each(false, true) { machine.delete(path) } else { path }, :only_thread)
  folder = Folder.scan("/shop")
  expect survey_of(folder).verdict() == :free
  for_each_failure(() => { expect survey_of(folder).holds.is_empty() })
}

test "if readlink can't name a deleted file, there's no telling" {
  start(FakeProcess { pid: 10, descriptors: [(3, machine.delete("/shop/log"))] })
  Exec.register(
    "readlink",
    each(
      Script { runnable: false },
      Script { code: 1 },
      Script { code: 1, steps: [:stdout("/sho")] },
    ),
  )
  expect survey_of(Folder.scan("/shop")).verdict() == :unknown
}

test "a deleted file that's still open, but said to be missing, leaves no telling" {
  kept = machine.delete("/shop/log")
  start_with_readlink(FakeProcess { pid: 10, descriptors: [(3, kept)] })
  io.remove(system.any_path(kept))
  expect survey_of(Folder.scan("/shop")).verdict() == :unknown
}

test "a held file that's said to be missing casts doubt just on the folder that it was in" {
  set_time_limit(120s)
  kind = each(Kind.all)
  top = each("/shop", "/shop-old")
  kept = machine.delete("{top}/{file_for(kind)}")
  start_holding(kind, kept, each(Holder.all))
  if kind is :executable {  // A running program is mapped too.
    for thread in io.list_names("/proc/10/task") {
      io.save("/proc/{thread}/maps", "0-1 r-xp 0 fff:ff 8 {machine.kernel_name(kept)}\n")
    }
  }

  io.remove_tree(system.any_path(kept))
  folder = Folder.scan("/shop")
  expect (survey_of(folder).verdict() is :free) == (top == "/shop-old")
  if top == "/shop" {
    for_each_failure(() => { expect survey_of(folder).verdict() is not :free })
  }
}

test "whichever call fails, a file that's held through a mount outside isn't overlooked" {
  kind: Kind = each(:open_file, :output, :executable, :mapped_data, :library)
  mount_file("/shop/data.db", "/alias")
  start_holding(kind, "/alias", :only_thread)
  folder = Folder.scan("/shop")
  expect survey_of(folder).kinds() == [kind]
  for_each_failure(() => { expect survey_of(folder).accounts_for(kind) })
}

test "whatever the first thread has under a descriptor's number, the second's hold is found" {
  first = each("/shop/alias", "/shop-old/alias", "/shop-old/log")
  if first.ends_with("alias") {
    file_details.make_hard_link("/shop/log", system.any_path(first))
  }

  paths = [first, "/shop/log"]
  for at, path in paths {
    start_with_readlink(FakeProcess {
      pid: 10 + at,
      thread_of: 10,
      thread_count: 2,
      descriptors: [(3, if each(false, true) { machine.delete(path) } else { path })],
    })
  }

  expect survey_of(Folder.scan("/shop")).verdict() == :in_use
}

test "renaming the folder after its scan doesn't free it, even if another takes its name" {
  kind = each(Kind.all)
  is_deleted = each(false, true)
  if is_deleted { _ = machine.delete("/shop/{file_for(kind)}") }
  folder = Folder.scan("/shop")
  io.rename("/shop", "/store")
  if is_deleted { io.rename("/unlinked/shop", "/unlinked/store") }
  if each(false, true) { io.rename("/shop-old", "/shop") }

  path = "/store/{file_for(kind)}"
  start_holding(kind, if is_deleted { "/unlinked{path}" } else { path }, :only_thread)
  survey = survey_of(folder)
  expect survey.verdict() == if is_deleted { :unknown } else { :in_use }
  expect survey.uninspected.map(((_, failure)) => failure.reason) == [:changed]
}

test "renaming the folder and back after its scan doesn't free it" {
  kind = each(Kind.all)
  _ = machine.delete("/shop/{file_for(kind)}")
  folder = Folder.scan("/shop")
  Fs.time += 1_000_000
  for top in ["", "/unlinked"] {
    io.rename(system.any_path("{top}/shop"), system.any_path("{top}/store"))
  }

  start_holding(kind, "/unlinked/store/{file_for(kind)}", each(Holder.all))
  io.rename("/store", "/shop")
  if each(false, true) { io.save("/shop/new", "") }
  expect survey_of(folder).verdict() == :unknown
}

test "a name that was the folder's for a moment isn't taken for a link outside" {
  file_details.make_hard_link("/shop/log", "/shop-old/alias")
  folder = Folder.scan("/shop")
  Fs.time += 1_000_000
  io.rename("/shop", "/store")  // It could have been called /shop-old while the name was read.
  io.rename("/store", "/shop")
  start_holding(each(:open_file, :library), "/shop-old/alias", :only_thread)
  expect survey_of(folder).verdict() == :unknown
}

test "adding a file to the folder after its scan doesn't pass for a rename" {
  start(FakeProcess { pid: 10 })
  folder = Folder.scan("/shop")
  Fs.time += 1_000_000
  io.save("/shop/new", "")
  expect survey_of(folder).verdict() == :free
}

// Each name that /proc gives is out of date by the time that it's looked up.
fn survey_during_rename(folder: Folder, from: Str, to: Str) -> Survey {
  for thread in io.list_names("/proc/10/task") {
    io.save("/proc/{thread}/maps", io.read_text("/proc/{thread}/maps").replace(to, from))
  }

  with Disk = JustRenamed { from, to } { survey_of(folder) }
}

test "renaming a held file or its subfolder during the run doesn't hide it" {
  kind = each(Kind.all)
  early_scan = Folder.scan("/shop")  // A rename can hide a file from the scan too.
  io.rename("/shop-old", "/shop/new")
  folder = if each(false, true) { early_scan } else { Folder.scan("/shop") }
  path = "/shop/new/{file_for(kind)}"
  start_holding(kind, path, each(Holder.all))

  // The former name leads nowhere, or to a file that has taken its place.
  (from, to) = each(("/shop/old", path), ("/shop/notes.md", path), ("/shop/old", "/shop/new"))
  expect survey_during_rename(folder, from, to).accounts_for(kind)
}

test "renaming a sibling's file during the run doesn't make it count" {
  kind = each(Kind.all)
  path = "/shop-old/{file_for(kind)}"
  start_holding(kind, path, each(Holder.all))
  expect survey_during_rename(Folder.scan("/shop"), "/shop-old/old", path).verdict() == :free
}

test "a file that leaves the folder after the scan isn't reported as being in it" {
  kind = each(Kind.all)
  folder = Folder.scan("/shop")
  io.rename("/shop/{file_for(kind)}", "/shop-old/new")
  if each(false, true) { io.save("/shop/{file_for(kind)}", "another file") }
  path = if each(false, true) { machine.delete("/shop-old/new") } else { "/shop-old/new" }
  start_holding(kind, path, each(Holder.all))
  expect survey_of(folder).holds == []
}

test "a file that's held through a mount outside isn't lost by a rename after the scan" {
  kind: Kind = each(:open_file, :output, :executable, :mapped_data, :library)
  mount_file("/shop/data.db", "/alias")
  folder = Folder.scan("/shop")
  io.rename("/shop/data.db", "/shop/src/data.db")
  start_holding(kind, "/alias", each(Holder.all))
  expect survey_of(folder).accounts_for(kind)
}

test "a deleted file that's both open and mapped has one step, beside a subvolume" {
  Fs.mount("/shop/src")
  path = machine.delete("/shop/data.db")
  start_with_readlink(FakeProcess { pid: 10, descriptors: [(3, path)], mappings: [("rw-s", path)] })
  expect checklist.plan(survey_of(Folder.scan("/shop")).holds).size == 1
}

test "a file that's both open and mapped has one step, even once it's deleted" {
  path = if each(false, true) { machine.delete("/shop/data.db") } else { "/shop/data.db" }
  start_with_readlink(FakeProcess { pid: 10, descriptors: [(3, path)], mappings: [("rw-s", path)] })
  folder = Folder.scan("/shop")
  expect survey_of(folder).kinds() == [:mapped_data, :open_file]
  for_each_failure(() => { expect checklist.plan(survey_of(folder).holds).size <= 1 })
}

// How a process came to a file that has the names /shop/src/a, /shop/src/z and /shop-old/src/a.
table Route            | counts: Bool {
  own_name             | true
  deleted_own_name     | true
  link_moved_in        | true
  mounted_folder       | true
  mounted_file         | true
  source_of_mount      | true  // It has /shop-old/src/a, which is mounted at /shop/src/z.
  mounted_in_container | true  // It has /shop mounted at /shop-old.
  container_file       | true  // It has /shop/src/a mounted at /shop-old/src/a.
  link_in_sibling      | false
  own_name_moved_out   | false
  mounted_sibling      | false
}

// A fake disk has no bind mounts, so a mounted folder is played by a symbolic link, and a mounted
// file by a hard link that `mountinfo` lists.
fn Route.start_holder(self, kind: Kind, holder: Holder) {
  io.save("/shop/src/z", "")
  file_details.make_hard_link("/shop/src/z", "/shop/src/a")
  file_details.make_hard_link("/shop/src/z", "/shop-old/src/a")
  file_details.make_symlink(system.any_path(@mounted_at_mnt()), "/mnt")
  path = match self {
    :own_name => "/shop/src/a"
    :deleted_own_name => machine.delete("/shop/src/a")
    :link_moved_in => moved("/shop-old/src/a", "/shop/kept")
    :own_name_moved_out => moved("/shop/src/a", "/shop-old/kept")
    :mounted_folder | :mounted_sibling => "/mnt/src/a"
    else => "/shop-old/src/a"
  }

  start_holding(kind, path, holder)
  if self is :mounted_file {
    io.append_lines("/proc/self/mountinfo", machine.mount_line(path))
  }

  if self is :source_of_mount {
    io.append_lines("/proc/self/mountinfo", machine.mount_line("/shop/src/z"))
  }

  io.make_folders("/container")
  file_details.make_symlink("/shop", "/container/shop-old")
  for thread in io.list_names("/proc/10/task") {
    if self is :container_file {
      io.append_lines("/proc/{thread}/mountinfo", machine.mount_line(path))
    } else if self is :mounted_in_container {
      io.remove("/proc/{thread}/root")
      file_details.make_symlink("/container", "/proc/{thread}/root")
    }
  }
}

fn Route.mounted_at_mnt(self) -> Str {
  if self is :mounted_sibling { "/shop-old" } else { "/shop" }
}

fn moved(from: Str, to: Str) -> Text {
  io.rename(system.any_path(from), system.any_path(to))
  to
}

// The kernel's path for a file goes through the mount that its holder used.
fn Route.survey(self, folder: Folder) -> Survey {
  if self is not :mounted_folder | :mounted_sibling { return survey_of(folder) }
  with Disk = JustRenamed { from: "/mnt", to: @mounted_at_mnt() } { survey_of(folder) }
}

test "a file with several names is held by any way into the folder, but not by a link outside" {
  kind: Kind = each(:open_file, :output, :executable, :mapped_data, :library)
  route = each(Route.all)
  route.start_holder(kind, each(Holder.all))
  survey = route.survey(Folder.scan("/shop"))
  expect survey.is_complete()
  expect survey.kinds() == if route.counts { [kind] } else { [] }
}

test "a hold through a mounted folder is listed by the name that it uses there" {
  route: Route = each(:mounted_folder, :mounted_in_container)
  route.start_holder(each(:open_file, :mapped_data), :only_thread)
  path = if route is :mounted_folder { "/mnt/src/a" } else { "/shop-old/src/a" }
  expect route.survey(Folder.scan("/shop")).holds.map(hold => hold.place)
    == [:also_named("src/a", path)]
}

test "a container's path that leads nowhere from here is followed from its own root" {
  Route.mounted_in_container.start_holder(:mapped_data, :only_thread)
  io.remove("/shop-old/src/a")
  folder = Folder.scan("/shop")
  device = folder.id.device  // The path can't confirm the mapping, so it needs the real device.
  io.save("/proc/10/maps", io.read_text("/proc/10/maps").replace("fff:ff", "0:{device.hex(2)}"))
  expect survey_of(folder).holds.map(hold => hold.place)
    == [:also_named("src/a", "/shop-old/src/a")]
}

test "whichever call fails, a way into the folder isn't taken for a link outside" {
  set_time_limit(120s)
  kind: Kind = each(:open_file, :library)  // The other kinds are read in one of these two ways.
  route = each(Route.all.filter(route => route.counts))
  route.start_holder(kind, :only_thread)
  folder = Folder.scan("/shop")
  for_each_failure(() => { expect route.survey(folder).accounts_for(kind) })
}

test "no one call that goes wrong makes an open link in a sibling count" {
  kind: Kind = each(:open_file, :output, :executable)
  Route.link_in_sibling.start_holder(kind, :only_thread)
  folder = Folder.scan("/shop")
  for_each_failure(lengths: [1], () => { expect survey_of(folder).holds == [] })
}

test "each name that's held is a reason, and has a Close step unless the process must quit" {
  for name in ["/shop/a", "/shop/b", "/shop/spare", "/shop-old/a"] {
    file_details.make_hard_link("/shop/log", system.any_path(name))
  }

  first: Kind = each(:open_file, :mapped_data, :output, :executable, :library)
  second: Kind = each(:open_file, :mapped_data, :library)
  path = if each(false, true) { machine.delete("/shop/a") } else { "/shop/a" }
  var process = FakeProcess { pid: 10 }
  add_hold(edit process, :open_file, "/shop-old/a")
  add_hold(edit process, first, path)
  add_hold(edit process, second, "/shop/b")
  if first is :executable { add_hold(edit process, :library, path) }  // A program is mapped too.
  start_with_readlink(process)

  text = report.render(survey_of(Folder.scan("/shop")))
  reasons = text.lines().filter(line => line.starts_with("      - "))
  expect reasons.map(reason => reason.cut('/').1?.first_bytes(1) else "").sorted() == ["a", "b"]
  can_close = [first, second].all(kind => kind is :open_file | :mapped_data)
  expect steps_in(text).sorted() == if can_close { ["Close ./a", "Close ./b"] } else { ["Quit"] }
}
