import exec { FakeExec, FakeStreams, Scripts }
import file_details
import ./failures { for_each_failure }
import ./machine { FakeProcess, start }

with Fs, Disk, FileInfo, FileControl = machine.disk()

table Role  | pid: Pid {
  bystander | 10
  holder    | 11
  secretive | 12
  absent    | 13
}

fn start_each_role() {
  start(FakeProcess { pid: Role.bystander.pid, working_folder: "/shop-old" })
  start(FakeProcess { pid: Role.holder.pid, working_folder: "/shop" })
  start(FakeProcess { pid: Role.secretive.pid })
  Fs.denied = ["/proc/{Role.secretive.pid}/fd"]
}

test "the folder is free only among bystanders, in any order" {
  start_each_role()
  roles = [each(Role.all), each(Role.all)]
  survey = conduct(Folder.scan("/shop"), roles.map(role => role.pid))
  expect (survey.verdict() is :free) == roles.all(role => role is :bystander)
  expect (survey.verdict() is :in_use) == roles.has(:holder)
  expect survey.is_complete() == roles.all(role => role is :bystander | :holder)
}

test "a folder that can't all be read isn't free" {
  start_each_role()
  file_details.chmod("/shop/src", each(0, 0o400))
  expect conduct(Folder.scan("/shop"), [Role.bystander.pid]).verdict() == :unknown
}

test "a process counts once, however it's given" {
  start(FakeProcess { pid: 10 })
  start(FakeProcess { pid: 11, thread_of: 10 })
  expect distinct_processes([11, 10, 99, 10]) == [10, 99]
}

test "whichever system call fails, a held folder isn't free"
    with Exec, Scripts = FakeExec.new(), Net = FakeStreams.new() {
  Exec.only_scripts = true  // There's no readlink to fall back on.
  idle = FakeProcess { pid: 10 }
  start(
    each(
      FakeProcess { ..idle, working_folder: "/shop/src" },
      FakeProcess { ..idle, executable: "/shop/server" },
      FakeProcess { ..idle, descriptors: [(3, "/shop/log")] },
      FakeProcess { ..idle, mappings: [("r-xp", "/shop/plugin.so")] },
    )
  )
  for_each_failure(lengths: [1], () => {
    folder = Folder.scan("/shop") catch _ { return }
    expect conduct(folder, [10]).verdict() is not :free
  })
}
