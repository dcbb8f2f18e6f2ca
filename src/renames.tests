// Renames the folder, or a file that's held, while the program runs.
import exec { FakeExec, FakeStreams, Scripts }
import file_details
import io
import system
import ./folders { Folder }
import ./holders { Holder, accounts_for, file_for, mount_file, start_holding, survey_of }
import ./holds { Kind }
import ./machine { FakeProcess, JustRenamed, start }
import ./surveys { Survey }

with Fs, Disk, FileInfo, FileControl = machine.disk()
with Exec, Scripts = FakeExec.new(), Net = FakeStreams.new()

test "renaming the folder after its scan doesn't free it, even if another takes its name" {
  kind = each(Kind.all)
  is_deleted = each(false, true)
  if is_deleted { _ = machine.delete("/shop/{file_for(kind)}") }
  folder = Folder.scan("/shop")
  io.rename("/shop", "/store")
  if is_deleted { io.rename("/unlinked/shop", "/unlinked/store") }
  if each(false, true) { io.rename("/shop-old", "/shop") }

  path = "/store/{file_for(kind)}"
  start_holding(kind, if is_deleted { "/unlinked{path}" } else { path }, :only_thread)
  survey = survey_of(folder)
  expect survey.verdict() == if is_deleted { :unknown } else { :in_use }
  expect survey.uninspected.map(((_, failure)) => failure.reason) == [:changed]
}

test "renaming the folder and back after its scan doesn't free it" {
  kind = each(Kind.all)
  _ = machine.delete("/shop/{file_for(kind)}")
  folder = Folder.scan("/shop")
  Fs.time += 1_000_000
  for top in ["", "/unlinked"] {
    io.rename(system.any_path("{top}/shop"), system.any_path("{top}/store"))
  }

  start_holding(kind, "/unlinked/store/{file_for(kind)}", each(Holder.all))
  io.rename("/store", "/shop")
  if each(false, true) { io.save("/shop/new", "") }
  expect survey_of(folder).verdict() == :unknown
}

test "a name that was the folder's for a moment isn't taken for a link outside" {
  file_details.make_hard_link("/shop/log", "/shop-old/alias")
  folder = Folder.scan("/shop")
  Fs.time += 1_000_000
  io.rename("/shop", "/store")  // It could have been called /shop-old while the name was read.
  io.rename("/store", "/shop")
  start_holding(each(:open_file, :library), "/shop-old/alias", :only_thread)
  expect survey_of(folder).verdict() == :unknown
}

test "adding a file to the folder after its scan doesn't pass for a rename" {
  start(FakeProcess { pid: 10 })
  folder = Folder.scan("/shop")
  Fs.time += 1_000_000
  io.save("/shop/new", "")
  expect survey_of(folder).verdict() == :free
}

// Each name that /proc gives is out of date by the time that it's looked up.
fn survey_during_rename(folder: Folder, from: Str, to: Str) -> Survey {
  for thread in io.list_names("/proc/10/task") {
    io.save("/proc/{thread}/maps", io.read_text("/proc/{thread}/maps").replace(to, from))
  }

  with Disk = JustRenamed { from, to } { survey_of(folder) }
}

test "renaming a held file or its subfolder during the run doesn't hide it" {
  kind = each(Kind.all)
  early_scan = Folder.scan("/shop")  // A rename can hide a file from the scan too.
  io.rename("/shop-old", "/shop/new")
  folder = if each(false, true) { early_scan } else { Folder.scan("/shop") }
  path = "/shop/new/{file_for(kind)}"
  start_holding(kind, path, each(Holder.all))

  // The former name leads nowhere, or to a file that has taken its place.
  (from, to) = each(("/shop/old", path), ("/shop/notes.md", path), ("/shop/old", "/shop/new"))
  expect accounts_for(survey_during_rename(folder, from, to), kind)
}

test "renaming a sibling's file during the run doesn't make it count" {
  kind = each(Kind.all)
  path = "/shop-old/{file_for(kind)}"
  start_holding(kind, path, each(Holder.all))
  expect survey_during_rename(Folder.scan("/shop"), "/shop-old/old", path).verdict() == :free
}

test "a file that leaves the folder after the scan isn't reported as being in it" {
  kind = each(Kind.all)
  folder = Folder.scan("/shop")
  io.rename("/shop/{file_for(kind)}", "/shop-old/new")
  if each(false, true) { io.save("/shop/{file_for(kind)}", "another file") }
  path = if each(false, true) { machine.delete("/shop-old/new") } else { "/shop-old/new" }
  start_holding(kind, path, each(Holder.all))
  expect survey_of(folder).holds == []
}

test "a file that's held through a mount outside isn't lost by a rename after the scan" {
  kind: Kind = each(:open_file, :output, :executable, :mapped_data, :library)
  mount_file("/shop/data.db", "/alias")
  folder = Folder.scan("/shop")
  io.rename("/shop/data.db", "/shop/src/data.db")
  start_holding(kind, "/alias", each(Holder.all))
  expect accounts_for(survey_of(folder), kind)
}
