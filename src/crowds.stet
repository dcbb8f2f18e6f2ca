// Finds the folders in which an application has too many files to close one at a time.
// A folder is written as the start of its files' paths: "data/", or "" for the given one.
import ./holds { FileId, Pid }

const crowd_size = 5

// What one Close step is for. An open folder is a document too.
pub data Document { application: Pid, file: FileId?, path: Text }

pub data Crowd { application: Pid, folder: Text }

// This is true at any depth, but not of the folder itself.
pub spec fn is_under(path: Str, folder: Str) -> Bool {
  path.bytes.starts_with(folder.bytes) and path.size > folder.size
}

spec fn is_folder(folder: Str) -> Bool { folder.is_empty() or folder[folder.size - 1] == '/' }

spec fn is_directly_in(path: Str, folder: Str) -> Bool {
  is_folder(folder)
    and is_under(path, folder)
    and every at in folder.size..path.size { path[at] != '/' }
}

spec fn is_part_of(document: Document, crowd: Crowd) -> Bool {
  document.application == crowd.application and is_directly_in(document.path, crowd.folder)
}

pub spec fn is_crowded(documents: Set<Document>, crowd: Crowd) -> Bool {
  documents.keys().count(document => is_part_of(document, crowd)) >= 5
}

pub fn find(documents: Set<Document>) -> Set<Crowd> {
  claim every crowd: Crowd { result.has(crowd) == is_crowded(documents, crowd) }

  var counts = Map<Crowd, Int>()
  listed = documents.keys()
  for at, document in listed {
    invariant every crowd: Crowd {
      (counts.get(crowd) else 0) == listed[..at].count(done => is_part_of(done, crowd))
    }

    folder = folder_of(document.path) else continue
    counts.increment(Crowd { application: document.application, folder })
  }

  Set.of(counts.keys().filter(crowd => counts[crowd] >= crowd_size))
}

// Returns none for the given folder itself, since the folder above that is outside.
fn folder_of(path: Str) -> Text? {
  claim every folder: Text { (result == folder) == is_directly_in(path, folder) }

  start = if path.find_last('/') is some(slash) { slash + 1 } else { 0 }
  if start < path.size { path[..start] } else { none }
}

// Returns the outermost of the application's crowded folders that the path is under.
pub fn outermost(crowds: Set<Crowd>, application: Pid, path: Str) -> Text? {
  claim if result is some(folder) {
    crowds.has(Crowd { application, folder }) and is_folder(folder) and is_under(path, folder)
  }

  claim every crowd in crowds {
    if crowd.application == application
        and is_folder(crowd.folder)
        and is_under(path, crowd.folder) {
      result is some(folder) and folder.size <= crowd.folder.size
    }
  }

  for end in 0..path.size {
    if end > 0 and path[end - 1] != '/' { continue }
    if crowds.has(Crowd { application, folder: path[..end] }) { return path[..end] }
  }

  none
}
