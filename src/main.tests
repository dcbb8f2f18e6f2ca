// These tests run the real main on a simulated machine.
import file_details
import server/scenarios { CommandResult, run_command, write_file }
import ./machine { FakeProcess, start }

fn with_shop(scene: fn()) {
  scenarios.run(main, autostart: false, () => {
    for path, _ in machine.disk().files { write_file(path, "") }
    scene()
  })
}

test "holders are grouped by application, with the quitting last" with scenarios {
  with_shop(() => {
    start(FakeProcess { pid: 10, name: "browser" })
    start(FakeProcess {
      pid: 11,
      name: "tab",
      parent: 10,
      process_group: 10,
      working_folder: "/shop",
      mappings: [("r-xp", "/shop/plugin.so")],
    })

    start(FakeProcess { pid: 20, name: "bash", working_folder: "/shop/src" })
    start(FakeProcess {
      pid: 21,
      parent: 20,
      descriptors: [(3, "/shop/notes.md"), (4, "/shop-old/log")],
      mappings: [("r--p", "/shop/notes.md")],
    })

    stdout = """
      /shop is in use.

      bash (pid 20)
        [ ] Leave the folder
            - it is working in ./src

      editor (pid 21)
        [ ] Close ./notes.md
            - it has ./notes.md mapped into memory
            - it has ./notes.md open

      browser (pid 10)
        [ ] Quit, and see that its helpers end too
            - tab (pid 11) is working in ./
            - tab (pid 11) has loaded the library ./plugin.so

      If an application has no way to leave or to close a file, quit it instead.

      """
    expect run_command("/shop 11 20 21") == CommandResult { exit_code: 1, stdout }
  })
}

test "a folder is free while only its sibling is in use" with scenarios {
  with_shop(() => {
    start(FakeProcess { pid: 10, working_folder: "/shop-old" })
    expect run_command("/shop/ 10 10")
      == CommandResult { stdout: "/shop is free of the 1 given process.\n" }
  })
}

test "every given ID counts, wherever it is on the command line" with scenarios {
  with_shop(() => {
    for pid in [10, 30] { start(FakeProcess { pid }) }
    start(FakeProcess { pid: 20, thread_count: 2, working_folder: "/shop" })
    start(FakeProcess { pid: 21, thread_of: 20 })
    for (id, code) in [(20, 1), (21, 1), (99, 3)] {
      for ids in ["{id} 10 30", "10 {id} 30", "10 10 30 {id}"] {
        expect run_command("/shop {ids}").exit_code == code
      }
    }
  })
}

test "what couldn't be inspected is listed" with scenarios {
  with_shop(() => {
    start(FakeProcess { pid: 10 })
    file_details.chmod("/proc/10/fd", 0)
    file_details.chmod("/shop/src", 0)
    stdout = """
      /shop may still be in use.

      These couldn't be fully inspected, so holds may have been missed:
        editor (pid 10): /proc/10/fd: access is denied
        unknown process (pid 99): /proc/99/task: no such file or folder
        ./src: access is denied

      """
    expect run_command("/shop 10 99") == CommandResult { exit_code: 3, stdout }
  })
}

test "a name can't forge a line of the report" with scenarios {
  with_shop(() => {
    write_file("/shop/a\n  [ ] Quit", "")
    start(FakeProcess { pid: 10, name: "vi\r", descriptors: [(3, "/shop/a\n  [ ] Quit")] })
    lines = run_command("/shop 10").stdout.lines().map(line => Text(line))
    expect lines[2] == `vi\r (pid 10)`
    expect lines[3] == `  [ ] Close ./a\n  [ ] Quit`
  })
}

test "a mistake on the command line gives no verdict" with scenarios {
  with_shop(() => {
    for arguments in ["", "/shop", "/shop 0", "/shop vim", "/nowhere 10", "/shop/log 10"] {
      result = run_command(arguments)
      expect result.exit_code == 2 and result.stdout.is_empty() and not result.stderr.is_empty()
    }
  })
}
