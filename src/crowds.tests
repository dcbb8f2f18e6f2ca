// Each path is a file of its own.
fn documents(application: Pid, paths: Str) -> List<Document> {
  var found = List<Document>()
  for path in paths.split(',') {
    found.push(Document { application, file: FileId { device: 1, inode: found.size }, path })
  }

  found
}

fn crowded_folders(paths: Str) -> List<Text> {
  find(Set.of(documents(1, paths))).map(crowd => crowd.folder)
}

test "five files directly in a folder crowd it" {
  expect crowded_folders("data/a,data/b,data/c,data/d,data/e") == ["data/"]
  expect crowded_folders("a,b,c,d,e,f") == [""]
  expect crowded_folders("x/é/a,x/é/b,x/é/c,x/é/d,x/é/e") == ["x/é/"]
}

test "a file in a subfolder or a sibling isn't a fifth, and nor is the folder itself" {
  fifth = each("data/logs/e", "data-old/e", "data", "e")
  expect crowded_folders("data/a,data/b,data/c,data/d,{fifth}").is_empty()
}

test "an open folder counts in the one above it, so the given folder counts nowhere" {
  expect crowded_folders("a,b,c,d,data") == [""]
  expect crowded_folders("a,b,c,d,").is_empty()
  expect crowded_folders(",,,,").is_empty()
}

test "a deleted file and its replacement are two" { expect crowded_folders("a,a,b,c,d") == [""] }

test "each application is counted separately" {
  expect find(Set.of(documents(1, "a,b,c") + documents(2, "a,d,e"))).is_empty()
}

test "a path belongs to the outermost of its application's crowded folders" {
  crowds = Set.of([
    Crowd { application: 1, folder: "data/logs/" },
    Crowd { application: 1, folder: "data/" },
    Crowd { application: 2, folder: "" },
  ])
  for path in ["data/a", "data/logs", "data/logs/a", "data/x/y/a"] {
    expect outermost(crowds, 1, path) == "data/"
    expect outermost(crowds, 2, path) == ""
  }

  for path in ["", "data", "data-old/a", "src/data/a"] { expect outermost(crowds, 1, path) is none }
  expect outermost(crowds, 2, "") is none
}
