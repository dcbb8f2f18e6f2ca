import ./machine { FakeProcess, start }

with Fs, Disk, FileInfo, FileControl = machine.disk()

fn inspect_shop(process: Pid) -> Inspection { inspect(process, Folder.scan("/shop")) }

fn Inspection.held(self) -> List<(Kind, Place)> {
  @sightings.map(sighting => (sighting.kind, sighting.place))
}

// Returns what a process holds, and expects that all of it could be inspected.
fn held_by(process: Pid) -> List<(Kind, Place)> {
  inspection = inspect_shop(process)
  expect inspection.failure is none
  inspection.held()
}

fn server_in(folder: Str) -> FakeProcess {
  FakeProcess {
    pid: 10,
    executable: "{folder}/server",
    root_folder: folder,
    working_folder: "{folder}/src",
    descriptors: [(1, "{folder}/log"), (2, "{folder}/log"), (3, "{folder}/notes.md")],
    mappings: [
      ("r-xp", "{folder}/server"),
      ("r--p", "{folder}/plugin.so"),
      ("r-xp", "{folder}/plugin.so"),
      ("rw-s", "{folder}/data.db"),
    ],
  }
}

test "each kind of hold is found, once" {
  start(server_in("/shop"))
  expect held_by(10) == [
    (:executable, :at("server")),
    (:root_folder, :at("")),
    (:working_folder, :at("src")),
    (:library, :at("plugin.so")),
    (:mapped_data, :at("data.db")),
    (:output, :at("log")),
    (:open_file, :at("notes.md")),
  ]
}

test "nothing in a sibling folder is found" {
  start(server_in("/shop-old"))
  expect held_by(10).is_empty()
}

test "a thread's own holds are found, even after the main thread has ended" {
  start(FakeProcess { pid: 10, state: each("S", "Z"), thread_count: 2 })
  start(FakeProcess { pid: 11, thread_of: 10, working_folder: "/shop" })
  expect held_by(10) == [(:working_folder, :at(""))]
}

test "a thread that has gone is no failure, if another was checked" {
  start(FakeProcess { pid: 10 })
  io.make_folders("/proc/10/task/11")
  expect held_by(10).is_empty()
}

test "a process whose live threads were all missed wasn't inspected" {
  start(FakeProcess { pid: 10, state: "Z", thread_count: 2 })
  expect inspect_shop(10).failure?.reason == :changed
}

test "a zombie holds nothing, though only root may list its descriptors" {
  start(FakeProcess { pid: 10, state: "Z" })
  Fs.denied = ["/proc/10/fd"]
  expect held_by(10).is_empty()
}

test "any part that's denied is a failure" {
  start(server_in("/shop-old"))
  Fs.denied = ["/proc/10/{each("task", "stat", "exe", "root", "cwd", "maps", "fd", "fd/3")}"]
  expect inspect_shop(10).failure?.reason == :denied
}

test "a mapping that can't be understood is a failure" {
  start(FakeProcess { pid: 10 })
  io.save("/proc/10/maps", "a new format\n")
  expect inspect_shop(10).failure?.reason == :unsupported
}

test "one link that can't be followed doesn't hide the next" {
  start(FakeProcess { pid: 10, descriptors: [(3, "/shop-old/log"), (4, "/shop/log")] })
  Fs.denied = ["/proc/10/fd/3"]
  inspection = inspect_shop(10)
  expect inspection.failure?.reason == :denied
  expect inspection.held() == [(:open_file, :at("log"))]
}

test "a process that doesn't exist wasn't inspected" {
  expect inspect_shop(10).failure?.reason == :missing
}
