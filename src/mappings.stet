// Finds the files that a process has mapped into memory, from the list in its `maps`.
part of inspection

fn Inspector.check_memory(edit self, thread: Pid) {
  mappings = procfs.mappings_of(thread).filter(mapping => mapping.file.inode != 0)
  @rings.note_mapped(mappings)
  @findings.examine_mappings(thread, mappings)
}

// A file is mapped in several parts, and is a library if any of them is code.
fn Findings.examine_mappings(edit self, thread: Pid, mappings: [procfs.Mapping]) {
  is_in_container = has_own_root(thread)
  var failures = List<io.Error>()
  files = mappings.group_by(mapping => (mapping.file, mapping.path_given(@folder.path)))
  for (mapped, listed), parts in files {
    path = spelling_of(mapped, listed)
    lookup = look_up(path)
    file = identify_mapped(mapped, lookup, @folder.device_for(name_of(mapped, path, lookup)))
    if @examined.has((:executable, file, path)) { continue }
    kind: Kind = if parts.any(part => part.is_executable) { :library } else { :mapped_data }
    name = @trace(thread, file, name_of(file, path, lookup))

    // A container's own file can have any path, even one that's in the folder here.
    is_foreign = is_in_container and not @folder.shares_device_with(file)
    if not (is_foreign and name is :unconfirmed(_)) {
      @examine(kind, file, name) catch e { failures.push(e) }
    }

    is_unconfirmed = not path.is_empty() and lookup != :found(file)
    if is_unconfirmed and may_be_hidden_in(@folder, file, name) {
      failures.push(io.Error {
        path: "{path} (a mapped file that may be in the folder)",
        reason: :other,
      })
    }
  }

  if failures.last() is some(failure) { fail failure }
}

// What `maps` gives as a line break may be a \012 in the name, if only that leads to the file.
fn spelling_of(mapped: FileId, path: Str) -> Text {
  if not path.has('\n') or look_up(path) is not :missing { return path }
  literal = path.replace("\n", `\012`)
  if look_up(literal) is :found(file) and file.inode == mapped.inode { literal } else { path }
}

// In doubt this is false, which rules out no file.
fn has_own_root(thread: Pid) -> Bool {
  look_up("/proc/{thread}/root") is :found(theirs)
    and look_up("/") is :found(ours)
    and theirs != ours
}

// A mapping whose path doesn't confirm it may have the wrong device, so its inode is cause for
// doubt. That leaves out deleted names, since all shared memory has one, and inode numbers of its
// own.
fn may_be_hidden_in(folder: Folder, mapped: FileId, name: Name) -> Bool {
  name is not :deleted(_)
    and not folder.shares_device_with(mapped)
    and folder.has_inode(mapped.inode)
    and folder.locate(mapped, name) is none
}

// On Btrfs and overlayfs, a mapping's device isn't the one in its file's metadata. Only root may
// follow the links in map_files, so the path is believed if it leads to the same inode.
// Failing that, a file that counts by its name gets its folder's device, as its descriptors have.
fn identify_mapped(mapped: FileId, lookup: Lookup, device: Int?) -> FileId {
  if lookup is :found(file) and file.inode == mapped.inode { return file }
  FileId { ..mapped, device: device else mapped.device }
}
