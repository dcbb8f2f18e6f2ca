// Makes each system call fail in turn, for each way in which a process can have just one hold.
import exec { FakeExec, FakeStreams, Script, Scripts }
import io
import system
import ./checklist
import ./failures { for_each_failure }
import ./folders { Folder }
import ./holders { Holder, accounts_for, file_for, kinds_in, mount_file, start_holding, survey_of }
import ./holds { Kind }
import ./machine { FakeProcess, start, start_with_readlink }

with Fs, Disk, FileInfo, FileControl = machine.disk()
with Exec, Scripts = FakeExec.new(), Net = FakeStreams.new()

test "whichever call fails, a present or deleted file that any thread holds isn't overlooked" {
  kind = each(Kind.all)
  path = "/shop/{file_for(kind)}"
  is_deleted = each(false, true)
  start_holding(kind, if is_deleted { machine.delete(path) } else { path }, each(Holder.all))
  sound = survey_of(Folder.scan("/shop"))
  expect sound.is_complete() and kinds_in(sound) == [kind]
  expect sound.holds[0].place
    == if is_deleted { :deleted_from(file_for(kind)) } else { :at(file_for(kind)) }
  for_each_failure(() => {
    folder = Folder.scan("/shop") catch _ { return }
    expect accounts_for(survey_of(folder), kind)
  })
}

test "whichever call fails, a sibling's file doesn't count" {
  kind = each(Kind.all)
  path = "/shop-old/{file_for(kind)}"
  start_holding(kind, if each(false, true) { machine.delete(path) } else { path }, :only_thread)
  folder = Folder.scan("/shop")
  expect survey_of(folder).verdict() == :free
  for_each_failure(() => { expect survey_of(folder).holds.is_empty() })
}

test "if readlink can't name a deleted file, there's no telling" {
  start(FakeProcess { pid: 10, descriptors: [(3, machine.delete("/shop/log"))] })
  Exec.register(
    "readlink",
    each(
      Script { runnable: false },
      Script { code: 1 },
      Script { code: 1, steps: [:stdout("/sho")] },
    ),
  )
  expect survey_of(Folder.scan("/shop")).verdict() == :unknown
}

test "a deleted file that's still open, but said to be missing, leaves no telling" {
  kept = machine.delete("/shop/log")
  start_with_readlink(FakeProcess { pid: 10, descriptors: [(3, kept)] })
  io.remove(system.any_path(kept))
  expect survey_of(Folder.scan("/shop")).verdict() == :unknown
}

test "a held file that's said to be missing casts doubt just on the folder that it was in" {
  set_time_limit(120s)
  kind = each(Kind.all)
  top = each("/shop", "/shop-old")
  kept = machine.delete("{top}/{file_for(kind)}")
  start_holding(kind, kept, each(Holder.all))
  if kind is :executable {  // A running program is mapped too.
    for thread in io.list_names("/proc/10/task") {
      io.save("/proc/{thread}/maps", "0-1 r-xp 0 fff:ff 8 {machine.kernel_name(kept)}\n")
    }
  }

  io.remove_tree(system.any_path(kept))
  folder = Folder.scan("/shop")
  expect (survey_of(folder).verdict() is :free) == (top == "/shop-old")
  if top == "/shop" {
    for_each_failure(() => { expect survey_of(folder).verdict() is not :free })
  }
}

test "whichever call fails, a file that's held through a mount outside isn't overlooked" {
  kind: Kind = each(:open_file, :output, :executable, :mapped_data, :library)
  mount_file("/shop/data.db", "/alias")
  start_holding(kind, "/alias", :only_thread)
  folder = Folder.scan("/shop")
  expect kinds_in(survey_of(folder)) == [kind]
  for_each_failure(() => { expect accounts_for(survey_of(folder), kind) })
}

test "a file that's both open and mapped has one step, even once it's deleted" {
  path = if each(false, true) { machine.delete("/shop/data.db") } else { "/shop/data.db" }
  start_with_readlink(FakeProcess { pid: 10, descriptors: [(3, path)], mappings: [("rw-s", path)] })
  folder = Folder.scan("/shop")
  expect kinds_in(survey_of(folder)) == [:mapped_data, :open_file]
  for_each_failure(() => { expect checklist.plan(survey_of(folder).holds).size <= 1 })
}
