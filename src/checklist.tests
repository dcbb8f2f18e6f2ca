import ./holds { Kind }

const notes = FileId { device: 1, inode: 10 }
const budget = FileId { device: 1, inode: 11 }

fn held(application: Pid, kind: Kind, file: FileId = notes) -> Hold {
  Hold { application, process: application, kind, file, place: :at("") }
}

fn actions(holds: [Hold]) -> List<Action> { plan(holds).keys().map(step => step.action) }

test "nothing held needs no steps" { expect plan([]).is_empty() }

test "leaving and closing are preferred to quitting, however many steps they take" {
  expect actions([held(1, :working_folder), held(1, :open_file), held(1, :mapped_data, budget)])
    == [:leave, :close(notes, ""), :close(budget, "")]
}

test "an application closes a document once, however it's held" {
  in_helper = Hold { ..held(1, :open_file), process: 2 }
  expect actions([held(1, :open_file), held(1, :mapped_data), in_helper]) == [:close(notes, "")]
}

test "an application that has to quit gets no other step" {
  kind: Kind = each(:output, :executable, :library, :root_folder)
  expect actions([held(1, :working_folder), held(1, kind), held(1, :open_file)]) == [:quit]
}

test "quitting one application releases nothing for another" {
  expect plan([held(1, :library), held(2, :open_file)]).keys()
    == [Step { application: 1, action: :quit }, Step { application: 2, action: :close(notes, "") }]
}
