// Finds the folders in which an application has too many files to close one at a time.
// A folder is written as the start of its files' paths: "data/", or "" for the given one.
import ./holds { FileId, Pid }

const crowd_size = 5

// What one Close step is for. An open folder is a document too.
pub data Document { application: Pid, file: FileId, path: Text }

pub data Crowd { application: Pid, folder: Text }

// This is true at any depth, but not of the folder itself.
pub spec fn is_under(path: Str, folder: Str) -> Bool {
  path.bytes.starts_with(folder.bytes) and path.size > folder.size
}

pub fn find(documents: Set<Document>) -> Set<Crowd> {
  var counts = Map<Crowd, Int>()
  for document in documents {
    folder = folder_of(document.path) else continue
    counts.increment(Crowd { application: document.application, folder })
  }

  Set.of(counts.keys().filter(crowd => counts[crowd] >= crowd_size))
}

// Returns none for the given folder itself, since the folder above that is outside.
fn folder_of(path: Str) -> Text? {
  if path.is_empty() { return none }
  if path.find_last('/') is some(slash) { path[..slash + 1] } else { "" }
}

// Returns the outermost of the application's crowded folders that the path is under.
pub fn outermost(crowds: Set<Crowd>, application: Pid, path: Str) -> Text? {
  for end in 0..path.size {
    if end > 0 and path[end - 1] != '/' { continue }
    if crowds.has(Crowd { application, folder: path[..end] }) { return path[..end] }
  }

  none
}
