import exec { FakeExec, FakeStreams, Scripts }
import ./checklist
import ./holders
import ./machine { Cue, FakeProcess, Timeline, start }

with Fs, Disk, FileInfo, FileControl = machine.disk()

fn inspect_shop(process: Pid) -> Inspection { inspect(process, Folder.scan("/shop")) }

fn Inspection.held(self) -> List<(Kind, Place)> {
  @sightings.map(sighting => (sighting.kind, sighting.place))
}

// Returns what a process holds, and expects that all of it could be inspected.
fn held_by(process: Pid) -> List<(Kind, Place)> {
  inspection = inspect_shop(process)
  expect inspection.failure is none
  inspection.held()
}

fn server_in(folder: Str) -> FakeProcess {
  FakeProcess {
    pid: 10,
    executable: "{folder}/server",
    root_folder: folder,
    working_folder: "{folder}/src",
    descriptors: [(1, "{folder}/log"), (2, "{folder}/log"), (3, "{folder}/notes.md")],
    mappings: [
      ("r-xp", "{folder}/server"),
      ("r--p", "{folder}/plugin.so"),
      ("r-xp", "{folder}/plugin.so"),
      ("rw-s", "{folder}/data.db"),
    ],
  }
}

test "each kind of hold is found, once" {
  start(server_in("/shop"))
  expect held_by(10) == [
    (:executable, :at("server")),
    (:root_folder, :at("")),
    (:working_folder, :at("src")),
    (:library, :at("plugin.so")),
    (:mapped_data, :at("data.db")),
    (:output, :at("log")),
    (:open_file, :at("notes.md")),
  ]
}

test "nothing in a sibling folder is found" {
  start(server_in("/shop-old"))
  expect held_by(10).is_empty()
}

test "a sibling's file isn't found by an inode that was the folder's at the scan" {
  folder = Folder.scan("/shop")
  io.rename("/shop/log", "/shop-old/new")  // It looks the same if a deleted file's inode is reused.
  start(FakeProcess { pid: 10, descriptors: [(3, "/shop-old/new")] })
  expect inspect(10, folder).held() == []
}

test "a folder that's renamed and back during the run may have hidden a deleted library" {
  start(FakeProcess { pid: 10 })
  folder = Folder.scan("/shop")
  Fs.time += 1_000_000
  io.rename("/shop", "/store")
  io.save("/proc/10/maps", "0-1 r-xp 0 fff:ff 8 /store/a.so (deleted)\n")
  io.rename("/store", "/shop")
  expect inspect(10, folder).failure?.reason == :changed
}

test "a thread's own holds are found, even after the main thread has ended" {
  start(FakeProcess { pid: 10, state: each("S", "Z"), thread_count: 2 })
  start(FakeProcess { pid: 11, thread_of: 10, working_folder: "/shop" })
  expect held_by(10) == [(:working_folder, :at(""))]
}

test "a thread that has gone is no failure, if another was checked" {
  start(FakeProcess { pid: 10 })
  io.make_folders("/proc/10/task/11")
  expect held_by(10).is_empty()
}

test "an exiting thread's refusal is no failure, but an exiting process may still hold files" {
  start(FakeProcess { pid: 10 })
  start(FakeProcess { pid: 11, thread_of: 10, state: "R", flags: 4 })
  start(FakeProcess { pid: 20, state: "R", flags: 4 })
  Fs.denied = ["/proc/11/fd", "/proc/20/fd"]
  expect held_by(10).is_empty()
  expect inspect_shop(20).failure?.reason == :changed
}

test "a process whose live threads were all missed wasn't inspected" {
  start(FakeProcess { pid: 10, state: "Z", thread_count: 2 })
  expect inspect_shop(10).failure?.reason == :changed
}

test "a zombie holds nothing, though only root may list its descriptors" {
  start(FakeProcess { pid: 10, state: "Z" })
  Fs.denied = ["/proc/10/fd"]
  expect held_by(10).is_empty()
}

test "any part that's denied is a failure" {
  start(server_in("/shop-old"))
  Fs.denied = ["/proc/10/{each("task", "stat", "exe", "root", "cwd", "maps", "fd", "fd/3")}"]
  expect inspect_shop(10).failure?.reason == :denied
}

test "a mapping that can't be understood is a failure" {
  start(FakeProcess { pid: 10 })
  io.save("/proc/10/maps", "a new format\n")
  expect inspect_shop(10).failure?.reason == :unsupported
}

test "a stat, a thread or a descriptor that can't be understood is a failure" {
  start(FakeProcess { pid: 10 })
  io.save(
    system.any_path("/proc/10/{each("stat", "task/0", "task/new", "fd/new")}"),
    "a new format",
  )
  expect inspect_shop(10).failure?.reason == :unsupported
}

test "a second thread that's denied is a failure, though the first was checked" {
  start(FakeProcess { pid: 10, thread_count: 2 })
  start(FakeProcess { pid: 11, thread_of: 10 })
  Fs.denied = ["/proc/11/{each("exe", "root", "cwd", "fd")}"]
  expect inspect_shop(10).failure?.reason == :denied
}

test "one link that can't be followed doesn't hide the next" {
  start(FakeProcess { pid: 10, descriptors: [(3, "/shop-old/log"), (4, "/shop/log")] })
  Fs.denied = ["/proc/10/fd/3"]
  inspection = inspect_shop(10)
  expect inspection.failure?.reason == :denied
  expect inspection.held() == [(:open_file, :at("log"))]
}

test "a process that doesn't exist wasn't inspected" {
  expect inspect_shop(10).failure?.reason == :missing
}

test "a container's file of the same path isn't ours" {
  io.make_folders("/container")
  start(FakeProcess { pid: 10, root_folder: "/container" })
  io.save("/proc/10/maps", "0-1 r-xp 0 fff:ff 987654321 /shop/{each("plugin.so", "other.so")}\n")
  expect held_by(10).is_empty()
}

test "a deleted library counts for the folder that it was in" {
  start(FakeProcess { pid: 10 })
  io.save(
    "/proc/10/maps",
    "0-1 r-xp 0 fff:ff 8 /shop/a.so (deleted)\n0-1 r-xp 0 fff:ff 9 /shop-old/b.so (deleted)\n",
  )
  expect held_by(10) == [(:library, :deleted_from("a.so"))]
}

test "a mapped file keeps its identity when it's deleted, whichever subvolume it was in" {
  io.make_folders("/shop/src/deep/er")
  for subvolume in ["/shop/src", "/shop/src/deep"] {
    if each(false, true) { Fs.mount(subvolume) }
  }

  parent = each("/shop", "/shop/src", "/shop/src/deep/er")
  path = "{parent}/{each("src.db", "gone/a.db")}"
  io.make_folders(system.any_path(path.cut_last('/').0))
  io.save(system.any_path(path), "")
  start(FakeProcess { pid: 10, mappings: [("rw-s", path)] })
  file = identify(system.any_path(path)) else panic("the test made this file")

  io.remove(system.any_path(path))
  io.remove(system.any_path("{parent}/gone"))
  io.save("/proc/10/maps", io.read_text("/proc/10/maps").replace(path, "{path} (deleted)"))
  expect inspect_shop(10).sightings.map(sighting => sighting.file) == [some(file)]
}

test "a deleted file that's both open and mapped has one step, beside a subvolume"
    with Exec, Scripts = FakeExec.new(), Net = FakeStreams.new() {
  Fs.mount("/shop/src")
  path = machine.delete("/shop/data.db")
  machine.start_with_readlink(FakeProcess {
    pid: 10,
    descriptors: [(3, path)],
    mappings: [("rw-s", path)],
  })

  expect checklist.plan(holders.survey_of(Folder.scan("/shop")).holds).size == 1
}

test "a mapped file that may be ours, but whose path leads nowhere, is a failure" {
  start(FakeProcess { pid: 10, mappings: [("r-xp", "/shop/plugin.so"), ("r--p", "/shop/data.db")] })
  io.rename("/shop/plugin.so", "/shop/old.so")  // As if this came just after `maps` was read.
  inspection = inspect_shop(10)
  expect inspection.failure?.reason == :other
  expect inspection.held() == [(:mapped_data, :at("data.db"))]
}

test "shared memory or a sibling's deleted file doesn't count for having one of our inode numbers" {
  start(FakeProcess { pid: 10 })
  ours = identify("/shop/log") else panic("the shop has a log")
  name = each("/memfd:pool (deleted)", "anon_inode:[perf_event]", "/shop-old/log (deleted)")
  io.save("/proc/10/maps", "0-1 rw-s 0 fff:ff {ours.inode} {name}\n")
  expect held_by(10).is_empty()
}

test "a sleeping process is checked again just if it ran meanwhile" {
  switches = each(0, 1)
  start(FakeProcess { pid: 10 })
  woken = FakeProcess { pid: 10, switches, descriptors: [(3, "/shop/log")] }
  var timeline = Timeline { cues: [Cue { path: "/proc/10/fd", changes: [:becomes(woken)] }] }
  with Fs = edit timeline { expect held_by(10).size == switches }
}

test "a ring that's mapped, but has no descriptor, is a failure" {
  start(FakeProcess { pid: 10 })
  io.save("/proc/10/maps", "0-1 rw-s 0 00:13 8 anon_inode:[io_uring]\n")
  inspection = inspect_shop(10)
  expect inspection.failure?.reason == :other and inspection.sightings.is_empty()
}

test "a loose name stands for the last file that was sighted by it, and any other keeps its own" {
  (first, second) = (FileId { device: 1, inode: 1 }, FileId { device: 1, inode: 2 })
  in_ring = Sighting { kind: :open_file, file: none, place: :deleted_from("log"), is_guess: false }
  by_first = Sighting { ..in_ring, file: first }
  by_second = Sighting { ..in_ring, file: second }
  expect one_file_per_loose_name([in_ring], each(false, true)) == [in_ring]
  expect one_file_per_loose_name([in_ring, by_first, by_second], false) == [by_second, by_first]
  expect one_file_per_loose_name([in_ring, by_first, by_second], true) == [by_second]

  present = [by_first, by_second].map(sighting => Sighting { ..sighting, place: :at("log") })
  expect one_file_per_loose_name(present, true) == present
}
