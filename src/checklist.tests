import ./holds { Kind }

const notes = FileId { device: 1, inode: 10 }
const budget = FileId { device: 1, inode: 11 }

fn held(application: Pid, kind: Kind, file: FileId = notes) -> Hold {
  Hold { application, process: application, kind, file, place: :at("") }
}

// Each path is a file of its own.
fn opened(paths: Str) -> List<Hold> {
  var holds = List<Hold>()
  for path in paths.words() {
    file = FileId { device: 1, inode: holds.size }
    holds.push(Hold { ..held(1, :open_file, file), place: :at(path) })
  }

  holds
}

fn closing(hold: Hold) -> Action { :close(hold.file, hold.place.path()) }

fn actions(holds: [Hold]) -> List<Action> { plan(holds).keys().map(step => step.action) }

test "nothing held needs no steps" { expect plan([]).is_empty() }

test "leaving and closing are preferred to quitting, however many steps they take" {
  expect actions([held(1, :working_folder), held(1, :open_file), held(1, :mapped_data, budget)])
    == [:leave, :close(notes, ""), :close(budget, "")]
}

test "an application closes a document once, however it's held" {
  in_helper = Hold { ..held(1, :open_file), process: 2 }
  expect actions([held(1, :open_file), held(1, :mapped_data), in_helper]) == [:close(notes, "")]
}

test "an application that has to quit gets no other step" {
  kind: Kind = each(:output, :executable, :library, :root_folder)
  expect actions([held(1, :working_folder), held(1, kind), held(1, :open_file)]) == [:quit]
}

test "quitting one application releases nothing for another" {
  expect plan([held(1, :library), held(2, :open_file)]).keys()
    == [Step { application: 1, action: :quit }, Step { application: 2, action: :close(notes, "") }]
}

test "a crowded folder's step stands where the first that it replaces stood" {
  holds = opened("notes data/e data-old/a data/d data/c data/b log data/a")
  expect actions(holds)
    == [closing(holds[0]), :close_under("data/"), closing(holds[2]), closing(holds[6])]
  expect plan(holds, lists_each: true).keys().map(step => step.action)
    == holds.map(hold => closing(hold))
}

test "a crowded folder's step leaves none that it would make redundant" {
  crowd = "data/a data/b data/c data/d data/e"
  holds = opened("data/logs/x data {crowd}")
  expect actions(holds) == [:close_under("data/"), closing(holds[1])]
  expect actions(opened("{crowd} a b c d data")) == [:close_under("")]
}

test "an application that's working in a crowded folder still has to leave" {
  working = Hold { ..held(1, :working_folder), place: :at("src") }
  expect actions([working] + opened("a b c d e")) == [:leave, :close_under("")]
  expect not actions([working] + opened("a b c d")).has(:close_under(""))
}

test "an application that has to quit gets no step for a crowded folder" {
  expect actions(opened("a b c d e") + [held(1, :output)]) == [:quit]
}
