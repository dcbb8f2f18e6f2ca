// Inspects a process that holds a file with several names, by hard links or mounts.
import exec { FakeExec, FakeStreams, Scripts }
import file_details
import io
import system
import ./failures { for_each_failure }
import ./folders { Folder }
import ./holders { Holder, accounts_for, add_hold, kinds_in, start_holding, survey_of }
import ./holds { Kind }
import ./machine { FakeProcess, JustRenamed, start_with_readlink }
import ./report { steps_in }
import ./surveys { Survey }

with Fs, Disk, FileInfo, FileControl = machine.disk()
with Exec, Scripts = FakeExec.new(), Net = FakeStreams.new()

// How a process came to a file that has the names /shop/src/a, /shop/src/z and /shop-old/src/a.
table Route            | counts: Bool {
  own_name             | true
  deleted_own_name     | true
  link_moved_in        | true
  mounted_folder       | true
  mounted_file         | true
  source_of_mount      | true  // It has /shop-old/src/a, which is mounted at /shop/src/z.
  mounted_in_container | true  // It has /shop mounted at /shop-old.
  container_file       | true  // It has /shop/src/a mounted at /shop-old/src/a.
  link_in_sibling      | false
  own_name_moved_out   | false
  mounted_sibling      | false
}

// A fake disk has no bind mounts, so a mounted folder is played by a symbolic link, and a mounted
// file by a hard link that `mountinfo` lists.
fn Route.start_holder(self, kind: Kind, holder: Holder) {
  io.save("/shop/src/z", "")
  file_details.make_hard_link("/shop/src/z", "/shop/src/a")
  file_details.make_hard_link("/shop/src/z", "/shop-old/src/a")
  file_details.make_symlink(system.any_path(@mounted_at_mnt()), "/mnt")
  path = match self {
    :own_name => "/shop/src/a"
    :deleted_own_name => machine.delete("/shop/src/a")
    :link_moved_in => moved("/shop-old/src/a", "/shop/kept")
    :own_name_moved_out => moved("/shop/src/a", "/shop-old/kept")
    :mounted_folder | :mounted_sibling => "/mnt/src/a"
    else => "/shop-old/src/a"
  }

  start_holding(kind, path, holder)
  if self is :mounted_file {
    io.append_lines("/proc/self/mountinfo", machine.mount_line(path))
  }

  if self is :source_of_mount {
    io.append_lines("/proc/self/mountinfo", machine.mount_line("/shop/src/z"))
  }

  io.make_folders("/container")
  file_details.make_symlink("/shop", "/container/shop-old")
  for thread in io.list_names("/proc/10/task") {
    if self is :container_file {
      io.append_lines("/proc/{thread}/mountinfo", machine.mount_line(path))
    } else if self is :mounted_in_container {
      io.remove("/proc/{thread}/root")
      file_details.make_symlink("/container", "/proc/{thread}/root")
    }
  }
}

fn Route.mounted_at_mnt(self) -> Str {
  if self is :mounted_sibling { "/shop-old" } else { "/shop" }
}

fn moved(from: Str, to: Str) -> Text {
  io.rename(system.any_path(from), system.any_path(to))
  to
}

// The kernel's path for a file goes through the mount that its holder used.
fn Route.survey(self, folder: Folder) -> Survey {
  if self is not :mounted_folder | :mounted_sibling { return survey_of(folder) }
  with Disk = JustRenamed { from: "/mnt", to: @mounted_at_mnt() } { survey_of(folder) }
}

test "a file with several names is held by any way into the folder, but not by a link outside" {
  kind: Kind = each(:open_file, :output, :executable, :mapped_data, :library)
  route = each(Route.all)
  route.start_holder(kind, each(Holder.all))
  survey = route.survey(Folder.scan("/shop"))
  expect survey.is_complete()
  expect kinds_in(survey) == if route.counts { [kind] } else { [] }
}

test "a hold through a mounted folder is listed by the name that it uses there" {
  route: Route = each(:mounted_folder, :mounted_in_container)
  route.start_holder(each(:open_file, :mapped_data), :only_thread)
  path = if route is :mounted_folder { "/mnt/src/a" } else { "/shop-old/src/a" }
  expect route.survey(Folder.scan("/shop")).holds.map(hold => hold.place)
    == [:also_named("src/a", path)]
}

test "a container's path that leads nowhere from here is followed from its own root" {
  Route.mounted_in_container.start_holder(:mapped_data, :only_thread)
  io.remove("/shop-old/src/a")
  folder = Folder.scan("/shop")
  device = folder.id.device  // The path can't confirm the mapping, so it needs the real device.
  io.save("/proc/10/maps", io.read_text("/proc/10/maps").replace("fff:ff", "0:{device.hex(2)}"))
  expect survey_of(folder).holds.map(hold => hold.place)
    == [:also_named("src/a", "/shop-old/src/a")]
}

test "whichever call fails, a way into the folder isn't taken for a link outside" {
  set_time_limit(120s)
  kind: Kind = each(:open_file, :library)  // The other kinds are read in one of these two ways.
  route = each(Route.all.filter(route => route.counts))
  route.start_holder(kind, :only_thread)
  folder = Folder.scan("/shop")
  for_each_failure(() => { expect accounts_for(route.survey(folder), kind) })
}

test "no one call that goes wrong makes an open link in a sibling count" {
  kind: Kind = each(:open_file, :output, :executable)
  Route.link_in_sibling.start_holder(kind, :only_thread)
  folder = Folder.scan("/shop")
  for_each_failure(lengths: [1], () => { expect survey_of(folder).holds == [] })
}

test "each name that's held is a reason, and has a Close step unless the process must quit" {
  for name in ["/shop/a", "/shop/b", "/shop/spare", "/shop-old/a"] {
    file_details.make_hard_link("/shop/log", system.any_path(name))
  }

  first: Kind = each(:open_file, :mapped_data, :output, :executable, :library)
  second: Kind = each(:open_file, :mapped_data, :library)
  path = if each(false, true) { machine.delete("/shop/a") } else { "/shop/a" }
  var process = FakeProcess { pid: 10 }
  add_hold(edit process, :open_file, "/shop-old/a")
  add_hold(edit process, first, path)
  add_hold(edit process, second, "/shop/b")
  if first is :executable { add_hold(edit process, :library, path) }  // A program is mapped too.
  start_with_readlink(process)

  text = report.render(survey_of(Folder.scan("/shop")))
  reasons = text.lines().filter(line => line.starts_with("      - "))
  expect reasons.map(reason => reason.cut('/').1?.first_bytes(1) else "").sorted() == ["a", "b"]
  can_close = [first, second].all(kind => kind is :open_file | :mapped_data)
  expect steps_in(text).sorted() == if can_close { ["Close ./a", "Close ./b"] } else { ["Quit"] }
}

test "whatever the first thread has under a descriptor's number, the second's hold is found" {
  first = each("/shop/alias", "/shop-old/alias", "/shop-old/log")
  if first.ends_with("alias") {
    file_details.make_hard_link("/shop/log", system.any_path(first))
  }

  paths = [first, "/shop/log"]
  for at, path in paths {
    start_with_readlink(FakeProcess {
      pid: 10 + at,
      thread_of: 10,
      thread_count: 2,
      descriptors: [(3, if each(false, true) { machine.delete(path) } else { path })],
    })
  }

  expect survey_of(Folder.scan("/shop")).verdict() == :in_use
}
