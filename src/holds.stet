// The ways in which a process can hold a file or a folder.

pub type Pid = Int where it >= 1, "must be a process ID, which is 1 or more"

// What a file is to the kernel, whatever its names are.
pub data FileId { device: Int, inode: Int }

// Where a file is. Each `path` starts at the folder, which is itself "".
pub type Place = at(path: Text) | also_named(path: Text, other: Text) | deleted_from(path: Text)

pub fn Place.path(self) -> Text {
  match self {
    :at(path) | :also_named(path, _) | :deleted_from(path) => path
  }
}

pub type Kind =
  | working_folder
  | open_file
  | mapped_data
  | output  // Standard output or standard error is redirected to the file.
  | executable
  | library
  | root_folder

pub data Hold {
  application: Pid,  // The main process of the application that owns the holder.
  process: Pid,
  kind: Kind,
  file: FileId,
  place: Place,
}
