// The ways in which a process can hold a file or a folder.

pub type Pid = Int where it >= 1, "must be a process ID, which is 1 or more"

// What a file is to the kernel, whatever its names are.
pub data FileId { device: Int, inode: Int }

// Where a file is. Each `path` starts at the folder, which is itself "".
pub type Place = at(path: Text) | also_named(path: Text, other: Text) | deleted_from(path: Text)

pub fn Place.path(self) -> Text {
  match self {
    :at(path) | :also_named(path, _) | :deleted_from(path) => path
  }
}

fn Place.renamed(self, path: Text) -> Place {
  match self {
    :at(_) => :at(path)
    :also_named(_, other) => :also_named(path, other)
    :deleted_from(_) => :deleted_from(path)
  }
}

pub type Kind =
  | working_folder
  | open_file
  | mapped_data
  | output      // Standard output or standard error is redirected to the file.
  | executable  // Or the script that an interpreter is running.
  | library
  | root_folder

pub table takes_quitting(kind: Kind) -> Bool {
  :working_folder or :open_file or :mapped_data      => false
  :output or :executable or :library or :root_folder => true
}

pub data Hold {
  application: Pid,  // The main process of the application that owns the holder.
  process: Pid,
  kind: Kind,
  file: FileId?,  // None for a deleted file that's known only by its name, as in a ring.
  place: Place,
  // The place is one of the file's names, but maybe not the one that's held.
  is_guess: Bool = false,
}

// A guess gives way to a name by which its application does hold the file, so that they share a
// step.
pub fn settle_guesses(holds: [Hold]) -> List<Hold> {
  // No hold is dropped or made up, and only a guess is renamed.
  claim every hold in holds {
    any settled in result { is_settled_as(hold, settled) }
  }

  claim every settled in result {
    any hold in holds { is_settled_as(hold, settled) }
  }

  known = Map.of(
    holds.filter(hold => not hold.is_guess),
    hold => ((hold.application, hold.file), hold.place.path()),
  )
  Set.of(holds.map(hold => settle(hold, known))).keys()
}

spec fn is_settled_as(hold: Hold, settled: Hold) -> Bool {
  settled
    == if hold.is_guess {
      Hold { ..hold, place: settled.place, is_guess: settled.is_guess }
    } else {
      hold
    }
}

fn settle(hold: Hold, known: Map<(Pid, FileId?), Text>) -> Hold {
  if not hold.is_guess { return hold }
  path = known.get((hold.application, hold.file)) else return hold
  Hold { ..hold, place: hold.place.renamed(path), is_guess: false }
}
