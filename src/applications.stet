// Decides which application owns a process. Linux doesn't record that, so it's inferred. In doubt,
// a process is an application of its own, since quitting too much is the worse advice.
import io
import ./holds { Pid }
import ./procfs
import ./versions

pub data Process { pid: Pid, name: Text }

pub fn Process.named(pid: Pid) -> Process {
  stat = procfs.stat_of(pid) catch _ { return Process { pid, name: "unknown process" } }
  Process { pid, name: stat.name }
}

data Relative {
  process: Process,
  program: Text?,
  parent: Pid?,
  process_group: Int,
  control_groups: Text,
}

// These programs start applications, and don't own them.
const launchers: List<Text> = [
  "sh", "ash", "bash", "busybox", "csh", "dash", "fish", "ksh", "mksh", "nu", "tcsh", "zsh",
  "bsd-csh", "init", "systemd", "login", "sshd", "screen", "tmux",
  "gnome-shell", "plasmashell", "cinnamon", "mate-panel", "xfce4-panel", "xfce4-session",
]

// Returns the main process of the application, which is the process itself or an ancestor.
pub fn owner_of(process: Process) -> Process {
  // Nobody is told to quit a shell, the first process or another job for this process's holds.
  claim result.pid == process.pid or may_own(result, process.pid)

  // Nor to quit this program, which can inherit children by `exec`.
  claim result.pid == process.pid or is_another_program(result.pid)

  var owner = look_up(process.pid) catch _ { return process }
  var visited = Set.of([process.pid])  // If PIDs are reused meanwhile, parents could form a loop.
  while owner.parent is some(pid) and not visited.has(pid) {
    invariant is_same_job(process.pid, owner)

    parent = look_up(pid) catch _ { break }
    if not is_helper(owner, parent) { break }

    // In doubt it's this program, which leaves the process an application of its own.
    if (procfs.is_this_program(pid) catch _ { true }) { break }
    visited.add(pid)
    owner = parent
  }

  owner.process
}

spec fn may_own(owner: Process, helper: Pid) -> Bool {
  any look_up(_) returned found {
    found.process == owner
      and owner.pid != 1
      and found.program is some(program)
      and not launchers.has(program)
      and is_same_job(helper, found)
  }
}

spec fn is_another_program(pid: Pid) -> Bool {
  any procfs.own_process() returned own { pid != own }
}

spec fn is_same_job(pid: Pid, other: Relative) -> Bool {
  any look_up(asked) returned found {
    asked == pid
      and found.process_group == other.process_group
      and found.control_groups == other.control_groups
  }
}

// A shell gives each job a process group, and a desktop gives each application a control group.
fn is_helper(child: Relative, parent: Relative) -> Bool {
  program = parent.program else return false  // It may be a shell.
  is_launcher = parent.process.pid == 1 or launchers.has(program)
  not is_launcher
    and child.process_group == parent.process_group
    and child.control_groups == parent.control_groups
}

fn look_up(pid: Pid) -> Relative {
  stat = procfs.stat_of(pid)
  Relative {
    process: Process { pid, name: stat.name },
    program: program_of(pid),
    parent: stat.parent,
    process_group: stat.process_group,
    control_groups: procfs.control_groups_of(pid),
  }
}

// A shell that runs a script is named after the script, so its executable is the better guide. That
// may have a version in its name, as ksh93 has.
fn program_of(pid: Pid) -> Text? {
  file_name = procfs.executable_name_of(pid) catch _ { return none }
  versions.trim_both_ends(file_name)
}
