// Inspects a process whose files are registered with an io_uring, and not open.
import exec { FakeExec, FakeStreams, Script, Scripts }
import file_details
import io
import system
import unix { FileInfo, Metadata }
import ./failures { for_each_failure }
import ./folders { Folder }
import ./machine { FakeProcess, HideUnlinked, start }
import ./surveys { Survey, conduct }

with Fs, Disk, FileInfo, FileControl = machine.disk()
with Exec, Scripts = FakeExec.new(), Net = FakeStreams.new()

const ring: Path = "/unlinked/ring"

// As on Linux, a ring is no kind of file, and is on a device of its own.
type Anonymous { inode: Int }

Anonymous is FileInfo {
  fn stat(self, at: system.At, follow: Bool) -> FileInfo.stat {
    answer = FileInfo.stat(at, follow)
    if answer is :ok(found) and found.inode == @inode {
      return :ok(Metadata { ..found, kind: :unknown, device: -1 })
    }

    answer
  }

  forward stat_of, id_of, open_parent, read_folder, read_names, read_link_in, disk_space
  forward get_attribute, read_attributes, check_access, has_writer_in, real_path_of, take_cause
  forward forget_causes, are_new_files_private
}

// Gives process 10 a ring as descriptor 3, whose `fdinfo` ends with these details.
fn start_ring(details: Str) -> Anonymous {
  io.make_folders("/unlinked")
  io.save(ring, "")
  inode = file_details.metadata(ring, true)?.inode else panic("the ring was just made")
  start(FakeProcess { pid: 10, descriptors: [(3, ring.display())] })
  io.make_folders("/proc/10/fdinfo")
  io.save("/proc/10/fdinfo/3", "pos:\t0\nflags:\t02000002\nmnt_id:\t21\nino:\t{inode}\n{details}")
  Exec.register("readlink", Script { steps: [:stdout("anon_inode:[io_uring]")] })
  Anonymous { inode }
}

fn listing(names: [Text]) -> Text {
  lines = names.map(name => "    0: {name}\n").join("")
  "SqMask:\t0x3\nUserFiles:\t{names.size}\n{lines}UserBufs:\t0\nPollList:\nNAPI:\tdisabled\n"
}

fn Anonymous.survey(self, folder: Folder) -> Survey {
  with Disk = HideUnlinked {}, FileInfo = self { conduct(folder, [10]) }
}

// How the kernel lists a registered file, which of the folder's it is, and whether that can be
// told.
table Entry     | name: Str                     | held: Str?   | is_told: Bool {
  inside        | "/shop/src/cart.c"            | "src/cart.c" | true
  escaped       | `/shop/a\040b\134040`         | `a b\040`    | true
  subfolder     | "/shop/src"                   | "src"        | true
  deleted       | `/shop/gone\040(deleted)`     | "gone"       | true
  mounted       | "/alias"                      | "data.db"    | true
  sibling       | "/shop-old/log"               | none         | true
  hard_link     | "/shop-old/link"              | none         | true
  pipe          | "pipe:[77]"                   | none         | true
  memory        | `/memfd:pool\040(deleted)`    | none         | true
  empty_slot    | "<none>"                      | none         | true
  other_disk    | `/mnt/a/gone\040(deleted)`    | none         | true
  deleted_link  | `/shop-old/gone\040(deleted)` | none         | false
  leads_nowhere | "/container/notes.md"         | none         | false
  old_kernel    | "notes.md"                    | none         | false
}

fn start_entries(entries: [Entry]) -> Anonymous {
  io.save(system.any_path(`/shop/a b\040`), "")
  file_details.make_hard_link("/shop/notes.md", "/shop-old/link")
  file_details.make_hard_link("/shop/data.db", "/alias")
  io.append_lines("/proc/self/mountinfo", machine.mount_line("/alias"))
  io.make_folders("/mnt")
  Fs.mount("/mnt")
  start_ring(listing(entries.map(entry => Text(entry.name))))
}

test "a ring holds just the folder's files, and any in doubt is a failure" (entries: List<Entry>) {
  survey = start_entries(entries).survey(Folder.scan("/shop"))
  expect survey.holds.all(hold => hold.kind is :open_file)
  expect Set.of(survey.holds.map(hold => hold.place.path()))
    == Set.of(entries.filter_map(entry => Text(try entry.held)))
  expect survey.is_complete() == entries.all(entry => entry.is_told)
}

test "a ring that doesn't list its files wasn't inspected" {
  // Kernels say less of a ring while it's locked, in one of the first two ways.
  details = each("", "UserFiles:\t1\nUserBufs:\t0\n", "UserFiles:\t1\nnew format\nUserBufs:\t0\n")
  expect start_ring(details).survey(Folder.scan("/shop")).verdict() == :unknown
}

test "whichever call fails, a registered file isn't overlooked" {
  anonymous = start_entries([each(Entry.all.filter(entry => entry.held is not none))])
  folder = Folder.scan("/shop")
  for_each_failure(() => { expect anonymous.survey(folder).verdict() is not :free })
}
