// These tests run the real main on a simulated machine.
import file_details
import unix
import server/scenarios { CommandResult, main_host, run_command, write_file }
import ./machine { FakeProcess, me, start }
import ./report { steps_in }

fn main_as(user: Int) -> u8 {
  with unix.Process = unix.FakeProcess { own_user: user } { main() }
}

fn with_shop(scene: fn()) { with_shop_as(me, scene) }

// Here readlink always fails, as it does for a link that may not be read.
fn with_shop_as(user: Int, scene: fn()) {
  scenarios.run(() => main_as(user), autostart: false, other_programs: _ => 1, () => {
    for path, contents in machine.disk().files { write_file(path, contents) }
    scene()
  })
}

test "holders are grouped by application, with the quitting last" with scenarios {
  with_shop(() => {
    start(FakeProcess { pid: 10, name: "browser" })
    start(FakeProcess {
      pid: 11,
      name: "tab",
      parent: 10,
      process_group: 10,
      working_folder: "/shop",
      mappings: [("r-xp", "/shop/plugin.so")],
    })

    start(FakeProcess { pid: 20, name: "bash", working_folder: "/shop/src" })
    start(FakeProcess {
      pid: 21,
      parent: 20,
      descriptors: [(3, "/shop/notes.md"), (4, "/shop-old/log")],
      mappings: [("r--p", "/shop/notes.md")],
    })

    stdout = """
      /shop is in use.

      bash (pid 20)
        [ ] Leave the folder
            - it is working in ./src

      editor (pid 21)
        [ ] Close ./notes.md
            - it has ./notes.md mapped into memory
            - it has ./notes.md open

      browser (pid 10)
        [ ] Quit, and see that its helpers end too
            - tab (pid 11) is working in ./
            - tab (pid 11) has loaded the library ./plugin.so

      If an application has no way to leave or to close a file, quit it instead.

      """
    expect run_command("/shop 11 20 21") == CommandResult { exit_code: 1, stdout }
  })
}

test "a folder is free while only its sibling is in use" with scenarios {
  with_shop(() => {
    start(FakeProcess { pid: 10, working_folder: "/shop-old" })
    expect run_command("/shop/ 10 10")
      == CommandResult { stdout: "/shop is free of the 1 given process.\n" }
  })
}

test "every given ID counts, wherever it is on the command line" with scenarios {
  with_shop(() => {
    for pid in [10, 30] { start(FakeProcess { pid }) }
    start(FakeProcess { pid: 20, thread_count: 2, working_folder: "/shop" })
    start(FakeProcess { pid: 21, thread_of: 20 })
    for (id, code) in [(20, 1), (21, 1), (99, 3)] {
      for ids in ["{id} 10 30", "10 {id} 30", "10 10 30 {id}"] {
        expect run_command("/shop {ids}").exit_code == code
      }
    }
  })
}

test "what couldn't be inspected is listed" with scenarios {
  with_shop(() => {
    start(FakeProcess { pid: 10 })
    file_details.chmod("/proc/10/fd", 0)
    file_details.chmod("/shop/src", 0)
    stdout = """
      /shop may still be in use.

      These couldn't be fully inspected, so holds may have been missed:
        editor (pid 10): /proc/10/fd: access is denied
        unknown process (pid 99): /proc/99/task: no such file or folder
        ./src: access is denied

      """
    expect run_command("/shop 10 99") == CommandResult { exit_code: 3, stdout }
  })
}

test "a name can't forge a line of the report" with scenarios {
  with_shop(() => {
    write_file("/shop/a\n  [ ] Quit", "")
    start(FakeProcess { pid: 10, name: "vi\r", descriptors: [(3, "/shop/a\n  [ ] Quit")] })
    lines = run_command("/shop 10").stdout.lines().map(line => Text(line))
    expect lines[2] == `vi\r (pid 10)`
    expect lines[3] == `  [ ] Close ./a\n  [ ] Quit`
  })
}

test "a mistake on the command line gives no verdict" with scenarios {
  with_shop(() => {
    for arguments in [
      "", "/nowhere", "--tree /shop", "--except= /shop", "/shop 0", "/shop vim", "/nowhere 10",
      "/shop/log 10",
    ] {
      result = run_command(arguments)
      expect result.exit_code == 2 and result.stdout.is_empty() and not result.stderr.is_empty()
    }
  })
}

const other_users = "Other users' processes weren't checked."
const bash = FakeProcess { pid: 200, name: "bash" }
const vim = FakeProcess { pid: 300, name: "vim", descriptors: [(3, "/shop/notes.md")] }

fn start_two_users() {
  write_file("/shop/app.log", "")
  start(bash)
  start(vim)
  start(FakeProcess { pid: 250, name: "tail", user: 1001, descriptors: [(3, "/shop/app.log")] })
}

test "with no PID, just my processes are checked" with scenarios {
  with_shop(() => {
    start_two_users()
    stdout = """
      /shop is in use.

      vim (pid 300)
        [ ] Close ./notes.md
            - it has ./notes.md open

      If an application has no way to leave or to close a file, quit it instead.

      Other users' processes weren't checked.

      """
    expect run_command("/shop") == CommandResult { exit_code: 1, stdout }
    expect run_command("/shop-old") == CommandResult {
      stdout: "/shop-old is free of the 2 processes checked.\n\n{other_users}\n",
    }
  })
}

test "root checks everyone's" with scenarios {
  with_shop_as(0, () => {
    start_two_users()
    stdout = """
      /shop is in use.

      tail (pid 250)
        [ ] Close ./app.log
            - it has ./app.log open

      vim (pid 300)
        [ ] Close ./notes.md
            - it has ./notes.md open

      If an application has no way to leave or to close a file, quit it instead.

      """
    expect run_command("/shop") == CommandResult { exit_code: 1, stdout }
  })
}

test "a kernel thread holds nothing" with scenarios {
  with_shop_as(0, () => {
    start(FakeProcess { pid: 2, user: 0, flags: 0x20_0000, working_folder: "/shop" })
    expect run_command("/shop")
      == CommandResult { stdout: "/shop is free of the 1 process checked.\n" }
  })
}

test "found applications are listed by rising PID, with the quitting last" with scenarios {
  with_shop(() => {
    start(FakeProcess { pid: 5, executable: "/shop/server" })
    start(FakeProcess { pid: 100 })
    start(FakeProcess { pid: 7, parent: 100, process_group: 100, working_folder: "/shop" })
    start(FakeProcess { pid: 20, working_folder: "/shop" })
    lines = run_command("/shop").stdout.lines().map(line => Text(line))
    expect lines.filter(line => line.starts_with("editor"))
      == ["editor (pid 20)", "editor (pid 100)", "editor (pid 5)"]
  })
}

// As on Linux, its details are root's files, and only its stat and status can be read.
fn start_agent() {
  start(FakeProcess { pid: 210, name: "ssh-agent" })
  main_host().edit_disk(disk => {
    disk.denied = ["exe", "cwd", "root", "maps", "fd"].map(name => "/proc/210/{name}")
  })
}

test "a process of mine that forbids inspection keeps the folder from being free" with scenarios {
  with_shop(() => {
    start(bash)
    start_agent()
    stdout = """
      /shop may still be in use.

      These couldn't be fully inspected, so holds may have been missed:
        ssh-agent (pid 210): /proc/210/fd: access is denied

      Other users' processes weren't checked.

      """
    expect run_command("/shop") == CommandResult { exit_code: 3, stdout }
    expect run_command("/shop --except ssh") == CommandResult { exit_code: 3, stdout }
  })
}

test "so does one that may be mine, and holds still get their steps" with scenarios {
  with_shop(() => {
    start(bash)
    file_details.chmod("/proc/200/status", 0)
    doubt =
      "\n  bash (pid 200): can't tell whether it's yours: /proc/200/status: access is denied\n"
    alone = run_command("/shop")
    expect alone.exit_code == 3 and alone.stdout.contains(doubt)

    start(vim)
    held = run_command("/shop")
    expect held.exit_code == 1 and held.stdout.contains(doubt)
    expect held.stdout.contains("\nvim (pid 300)\n  [ ] Close ./notes.md\n")
  })
}

test "so does a list of processes that can't be read" with scenarios {
  with_shop(() => {
    start(bash)
    file_details.chmod("/proc", 0o100)
    stdout = """
      /shop may still be in use.

      These couldn't be fully inspected, so holds may have been missed:
        the processes couldn't be listed: /proc: access is denied

      Other users' processes weren't checked.

      """
    expect run_command("/shop") == CommandResult { exit_code: 3, stdout }
  })
}

test "with --tree, a process that may be a descendant keeps the folder from being free"
    with scenarios {
  with_shop(() => {
    start(bash)
    start(vim)
    expect run_command("--tree /shop 200")
      == CommandResult { stdout: "/shop is free of the 1 process checked.\n" }

    file_details.chmod("/proc/300/stat", 0)
    stdout = """
      /shop may still be in use.

      These couldn't be fully inspected, so holds may have been missed:
        unknown process (pid 300): can't tell whether it's a descendant: /proc/300/stat: access is denied

      """
    expect run_command("--tree /shop 200") == CommandResult { exit_code: 3, stdout }
  })
}

test "an agent that's left out isn't inspected or counted" with scenarios {
  with_shop(() => {
    start(bash)
    start_agent()
    stdout = """
      /shop is free of the 1 process checked.

      Other users' processes weren't checked.

      Left out at your request:
        ssh-agent (pid 210)

      """
    expect run_command("/shop --except ssh-agent --except gpg-agent") == CommandResult { stdout }
  })
}

test "whatever the verdict, the report ends with those left out, by rising PID" with scenarios {
  with_shop(() => {
    start_two_users()
    start_agent()
    for pid in [1000, 30, 400] { start(FakeProcess { pid }) }
    (more, exit_code) = each(("", 1), ("--except vim", 3))
    result = run_command("/shop --except editor --except 30 --except tail {more}")
    left_vim = if more.is_empty() { "" } else { "  vim (pid 300)\n" }
    list = "  editor (pid 30)\n{left_vim}  editor (pid 400)\n  editor (pid 1000)\n"
    expect result.exit_code == exit_code
    expect result.stdout.ends_with("\n\nLeft out at your request:\n{list}")
  })
}

test "a given process is never left out" with scenarios {
  with_shop(() => {
    start(vim)
    command = "{each("/shop", "--tree /shop")} 300"
    result = run_command("{command} --except 300 --except vim")
    expect result.exit_code == 1 and result == run_command(command)
  })
}

test "where the system hides processes, only given ones can leave the folder free" with scenarios {
  with_shop(() => {
    start(bash)
    write_file("/proc/self/mountinfo", "3 2 0:9 / /proc rw - proc proc rw,hidepid=invisible\n")
    command = each("/shop", "--tree /shop 200")
    result = run_command(command)
    expect result.exit_code == 3 and result.stdout.contains("/proc hides some from you")
    expect run_command("/shop 200").exit_code == 0

    start(FakeProcess { pid: 1, name: "init", user: 0, parent: 0 })  // So I'm exempt.
    expect run_command(command).exit_code == 0
  })
}

test "the help leads with the form that needs no PID" with scenarios {
  with_shop(() => {
    result = run_command(each("--help", "-h"))
    expect result.exit_code == 0 and result.stdout.starts_with("who-holds FOLDER  ")
    expect result.stdout.contains("--except WHAT") and result.stdout.contains("--each")
  })
}

// Starts an editor that has opened these files of data, in this order.
fn start_in_data(names: Str) {
  var editor = FakeProcess { pid: 300 }
  for name in names.words() {
    write_file("/shop/data/{name}", "")
    editor.descriptors.push((3 + editor.descriptors.size, "/shop/data/{name}"))
  }

  start(editor)
}

test "in all three forms a crowded folder gets one step, unless --each is given" with scenarios {
  with_shop(() => {
    start_in_data("e d c b a")
    command = each("/shop", "--tree /shop 300", "/shop 300")
    brief = run_command(command)
    expect brief.exit_code == 1 and steps_in(brief.stdout) == ["Close everything under ./data/"]
    section = """
      editor (pid 300)
        [ ] Close everything under ./data/
            - it has ./data/a open
            - it has ./data/b open
            - it has ./data/c open
            - and 2 more

      """
    expect brief.stdout.contains("\n\n{section}\n")

    full = run_command("{command} --each")
    expect full.exit_code == 1
    expect steps_in(full.stdout) == "e d c b a".words().map(name => "Close ./data/{name}")
  })
}

test "--each changes no verdict, and nothing at all where no folder is crowded" with scenarios {
  with_shop(() => {
    (names, is_agent_running, exit_code) =
      each(("", false, 0), ("", true, 3), ("a b c d", true, 1), ("a b c d e", true, 1))
    start_in_data(names)
    if is_agent_running { start_agent() } else { start(FakeProcess { pid: 210 }) }
    command = each("/shop", "--tree /shop 210 300", "/shop 210 300")
    brief = run_command(command)
    full = run_command("--each {command}")
    expect brief.exit_code == exit_code and full.exit_code == exit_code
    expect brief.stdout.lines()[0] == full.stdout.lines()[0]
    expect (brief == full) == (names != "a b c d e")
  })
}
