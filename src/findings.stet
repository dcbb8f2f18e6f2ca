// Judges each file that a process holds, by its identity and its name, and keeps those that count.
part of inspection

type Findings {
  folder: read Folder,
  sightings: Set<Sighting> = Set(),
  // Threads usually share their links, so each target is examined once.
  examined: Set<(Kind, FileId, Text)> = Set(),
  mount_points: Set<Text> = Set(),  // Read when they're first needed.
  has_ruled_out_by_path: Bool = false,
}

// One of the folder's files can have a path outside by a bind mount or by a hard link. In doubt,
// the name is left as it is.
fn Findings.trace(edit self, thread: Pid, file: FileId, take name: Name) -> Name {
  // No path that goes through the folder is set aside, nor any name that's deleted or unconfirmed.
  claim if result is :separate_link and old name is not :separate_link {
    old name is :current(_) and not @folder.encloses(old name)
  }

  :current(path) | :unconfirmed(path) = name else return name
  if @folder.encloses(name) or not @folder.has(file) { return name }
  (above, some(last)) = path.cut_last('/') else return name

  // A way into the folder from either root is enough, so a path that leads elsewhere isn't the end.
  for root in procfs.roots_for(thread) {
    match look_up("{root}{above}/") {
      :found(parent) => if @folder.path_in(parent, last) is some(inside) {
        is_there = not last.is_empty() and look_up("{root}{path}") == :found(file)
        return if is_there { :mounted(path, inside) } else { name }
      }
      :missing => if root.is_empty() { return name }
      :failed => return name
    }
  }

  is_separate = name is :current(_) and (@is_hard_link(thread, file, path) catch _ { false })
  if is_separate { :separate_link } else { name }
}

// Whether the path is a further name of the file, and not the file itself mounted in or out.
fn Findings.is_hard_link(edit self, thread: Pid, file: FileId, path: Str) -> Bool {
  own = file_details.metadata(system.any_path(path), false) else return false
  if folders.id_of(own) != file or own.kind is :folder or own.links < 2 { return false }
  if @mount_points.is_empty() { @mount_points = procfs.mount_points_with(thread) }
  inside = @folder.scanned_path(file) else panic("only the folder's files are traced")
  not @mount_points.has(path) and not @mount_points.has(inside)
}

fn Findings.examine(edit self, kind: Kind, file: FileId?, name: Name) {
  // A file that has a name in the folder is never passed over in silence.
  claim if succeeds and @folder.encloses(name) {
    any sighting in @sightings { sighting.kind == kind and sighting.file == file }
  }

  place = @folder.locate(file, name) else {
    // A rename can hide a file from the scan, and then outdate its name too.
    if name is :unconfirmed(path) and @folder.encloses(name) {
      fail io.error(system.any_path(path), :changed)
    }

    if name is :deleted(_) | :separate_link { @has_ruled_out_by_path = true }
    return
  }

  if file is some(id) and not @folder.encloses(name) { check_still_inside(@folder, id) }
  is_guess = match name {
    :mounted(..) => false
    :current(_) => not @folder.encloses(name)
    // There's no telling a line break in a deleted mapping's name from a \012.
    :deleted(_) =>
      not @folder.encloses(name) or (kind is :mapped_data | :library and place.path().has('\n'))
    else => true
  }

  @sightings.add(Sighting { kind, file, place, is_guess })
}

// Since the scan, a file may have been moved out, or deleted and its inode given to another. It may
// also just have been renamed, so if it's gone from its place there's no telling.
fn check_still_inside(folder: Folder, file: FileId) {
  path = folder.scanned_path(file) else panic("a file that's named outside was found by the scan")
  lookup = look_up(path)
  is_gone = lookup is not :failed and lookup != :found(file)
  if is_gone and look_up(folder.path) == :found(folder.id) {
    fail io.error(system.any_path(path), :changed)
  }
}

// A deleted file or a separate link is ruled out by its path, so a hold would be missed if the
// folder had been renamed since its scan, even for a moment.
fn Findings.check_unmoved(self) {
  path = system.any_path(@folder.path)
  now = file_details.metadata(path, true) else fail io.error(path, :changed)
  may_have_missed_one = @has_ruled_out_by_path and now.changed != @folder.changed
  if folders.id_of(now) != @folder.id or may_have_missed_one { fail io.error(path, :changed) }
}

// A deleted name is loose if nothing ties it to its file: a ring gives only the name, and in a busy
// process it may have been paired with each file that had its number. It should have one step, so
// it stands for the last file that was sighted by that name, if any was.
fn one_file_per_loose_name(sightings: [Sighting], is_busy: Bool) -> List<Sighting> {
  last_files = Map.of_pairs(sightings.filter_map(sighting => (sighting.place, try sighting.file)))
  Set.of(sightings.map(sighting => {
    is_loose = sighting.place is :deleted_from(_) and (is_busy or sighting.file is none)
    if is_loose {
      Sighting { ..sighting, file: last_files.get(sighting.place) }
    } else {
      sighting
    }
  })).keys()
}
