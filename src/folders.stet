// The folder that's being retired, and how to tell whether a file is in it.
import file_details
import file_trees
import io
import system
import unix
import ./holds { FileId, Place }

// The absolute path by which a process came to a file.
pub type Name =
  | current(Text)
  | deleted(Text)
  | unconfirmed(Text)  // It leads to another file or to none, as it does just after a rename.
  | mounted(path: Text, inside: Text)  // It leads through a bind mount to this name in the folder.
  | separate_link  // It's a hard link that lies outside the folder, and still exists.
  | unknown

pub data Unreadable { path: Text, reason: system.FsError }

pub type Folder {
  pub readonly path: Text,  // Absolute, with links resolved.
  pub readonly id: FileId,
  pub readonly changed: system.FileTime,  // A rename sets this, as does any change to its names.
  pub readonly unreadable: List<Unreadable> = [],
  contents: Map<FileId, Text> = Map(),
  devices: Set<Int> = Set(),
  subfolder_devices: Map<Text, Int> = Map(),
}

pub fn id_of(metadata: unix.Metadata) -> FileId {
  FileId { device: metadata.device, inode: metadata.inode }
}

// Notes the identity of everything in the folder. Symbolic links inside it aren't followed.
pub fn Folder.scan(path: Path) -> Folder {
  top = io.Folder.open_to_read(path)
  own = file_details.metadata_of(top)
  var folder = Folder { path: io.real_path(path), id: id_of(own), changed: own.changed }
  folder.add(folder.id, "")
  file_trees.walk_in(top, entry => {
    folder.visit(entry)
    :enter
  })

  folder
}

fn Folder.visit(edit self, entry: file_trees.WalkEntry) {
  path = system.decode_file_name(entry.relative_path)
  match entry.event {
    :found(_) => {
      found = file_trees.metadata_of(entry) catch e {
        @unreadable.push(Unreadable { path, reason: e.reason })
        return
      }

      metadata = found else return
      if metadata.kind is :folder { @subfolder_devices[path] = metadata.device }
      @add(id_of(metadata), path)
    }
    :failed(reason) => @unreadable.push(Unreadable { path, reason })
    :leaving(..) => {}
  }
}

fn Folder.add(edit self, file: FileId, take path: Text) {
  @contents[file] = path
  @devices.add(file.device)
}

// Whether the file is on one of the folder's file systems. If it isn't, its name needn't be found.
pub fn Folder.shares_device_with(self, file: FileId) -> Bool { @devices.has(file.device) }

// Whether the name goes through the folder, wherever it leads now.
pub fn Folder.encloses(self, name: Name) -> Bool {
  name is :current(path) | :deleted(path) | :unconfirmed(path)
    and path_below(@path, path) is not none
}

// Returns the device of the nearest scanned folder above the name, or none if the name is outside.
pub fn Folder.device_for(self, name: Name) -> Int? {
  :current(path) | :deleted(path) = name else return none
  var below = try path_below(@path, path)
  while below.find_last('/') is some(slash) {
    below.truncate(slash)
    if @subfolder_devices.get(below) is some(device) { return device }
  }

  @id.device
}

// Returns the absolute path at which the scan saw the file.
pub fn Folder.scanned_path(self, file: FileId) -> Text? { "{@path}/{try @contents.get(file)}" }

// Returns the path of a name in one of the scanned folders, starting at this one.
pub fn Folder.path_in(self, parent: FileId, name: Str) -> Text? {
  above = try @contents.get(parent)
  if above.is_empty() { name } else { "{above}/{name}" }
}

// Whether the scan saw the file, under any name.
pub fn Folder.has(self, file: FileId) -> Bool { @contents.has(file) }

pub fn Folder.has_inode(self, inode: Int) -> Bool {
  @devices.any(device => @contents.has(FileId { device, inode }))
}

// A path in the folder says which name is held, and finds what the scan couldn't see: a file that
// was deleted, or that arrived afterward. Identity finds a file by any other way in.
pub fn Folder.locate(self, file: FileId?, name: Name) -> Place? {
  // A separate link outside never counts. By any other name, a file counts just if the scan saw it,
  // or its path goes through the folder.
  claim (result is not none) == match name {
    :separate_link => false
    :current(path) | :deleted(path) => @was_scanned(file) or is_within(@path.bytes, path.bytes)
    :mounted(..) | :unconfirmed(_) | :unknown => @was_scanned(file)
  }

  // A name that's in the folder, or was deleted from it, is never swapped for another of the
  // file's.
  claim if name is :current(path) | :deleted(path) and path_below(@path, path) is some(below) {
    result is some(place) and place.path() == below
  }

  if name is :separate_link { return none }
  if name is :current(path) and path_below(@path, path) is some(below) { return :at(below) }
  if name is :deleted(path) and path_below(@path, path) is some(below) {
    return :deleted_from(below)
  }

  scanned = try @contents.get(try file)
  match name {
    :mounted(other, inside) => :also_named(inside, other)
    :current(other) => :also_named(scanned, other)
    else => :at(scanned)
  }
}

spec fn Folder.was_scanned(self, file: FileId?) -> Bool { file is some(id) and @contents.has(id) }

// The folder's last name has to end where one of the path's does, so /shop-old isn't within /shop.
spec fn is_within(folder: [u8], path: [u8]) -> Bool {
  path.starts_with(folder)
    and (path.size == folder.size or path[folder.size] == '/' or folder == "/".bytes)
}

fn path_below(folder: Str, path: Str) -> Text? {
  claim (result is not none) == is_within(folder.bytes, path.bytes)

  rest = try path.strip_prefix(folder)
  if rest.is_empty() or folder == "/" { rest } else { rest.strip_prefix("/") }
}
