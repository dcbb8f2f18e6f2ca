// Checks a path that the kernel gave for a file against what it leads to now.
part of inspection

fn identify(path: Path) -> FileId? { folders.id_of(try file_details.metadata(path, true)) }

// What a path leads to for this program. The kernel gives a file's path as its holder sees it, and
// if the holder is in a container, that path may mean another file here.
type Lookup = found(FileId) | missing | failed

fn look_up(path: Str) -> Lookup {
  found = identify(system.any_path(path)) catch _ { return :failed }
  if found is some(file) { :found(file) } else { :missing }
}

fn name_of(file: FileId, path: Str, lookup: Lookup) -> Name {
  if lookup == :found(file) { return :current(path) }  // A real name can end in " (deleted)" too.
  if procfs.former_path(path) is some(former) { return :deleted(former) }

  // A path that can't be checked is believed, since missing a hold is the worse mistake.
  if lookup is :failed { :current(path) } else { :unconfirmed(path) }
}
