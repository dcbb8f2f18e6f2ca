fn stat_line(name: Str, state: Str = "S", parent: Int = 7, flags: Int = 0x400000) -> Text {
  "42 ({name}) {state} {parent} 40 5 0 -1 {flags} 136 0 1 0 0 0 0 0 20 0 3 0 62806 2990080\n"
}

test "no name that a process chooses can confuse its stat" (name: Text) {
  tricky = "{name}) Z 1 (\n"
  expect parse_stat(stat_line(tricky)) == Stat {
    name: tricky,
    life: :running,
    parent: 7,
    process_group: 40,
    thread_count: 3,
    started: 62806,
    is_kernel_thread: false,
  }
}

expect parse_stat(stat_line("cc", state: "Z"))?.life == :ended
expect parse_stat(stat_line("cc", flags: 0x400044))?.life == :exiting
expect parse_stat(stat_line("kworker/0:1", flags: 0x4208060))?.is_kernel_thread == true
expect parse_stat(stat_line("init", parent: 0)) is some(Stat { parent: none, .. })
expect parse_stat("42 (cc) S 7 40") is none
expect parse_stat("") is none

expect parse_process_id("Name:\tTgid: 9\nTgid:\t42\nPid:\t43\n") == 42
expect parse_process_id("Name:\tcc\n") is none

expect parse_users("Name:\tUid: 9 9\nUid:\t1000\t0\t1\t2\nGid:\t3\t3\t3\t3\n") == (1000, 0)
expect parse_users("Name:\tcc\nUid:\t1000\n3\n") is none

expect parse_arguments("sh\0-c\0\0a b\0") == ["-c", "", "a b"]
expect parse_arguments("a new title: shop/x").is_empty()
expect parse_arguments("").is_empty()

const switches = "voluntary_ctxt_switches:\t40\nnonvoluntary_ctxt_switches:\t2\n"

expect parse_switches("Name:\tState: R\nState:\tS (sleeping)\n{switches}") == 42
expect parse_switches("Name:\tcc\nState:\tR (running)\n{switches}") is none
expect parse_switches("Name:\tcc\nState:\tS (sleeping)\n") is none

test "a mapping's path keeps its spaces and line breaks" {
  expect parse_mapping(`7f00-7f10 r-xp 00002000 fe:00 247766     /my  shop/a\012b.so `) == Mapping {
    file: FileId { device: 65024, inode: 247766 },
    is_executable: true,
    path: "/my  shop/a\nb.so ",
  }
}

test "the largest devices and inodes match a file's metadata" {
  expect parse_mapping("0-1 r--s 0 103:12345 18446744073709551615 /a")?.file
    == FileId { device: 0x1231_0345, inode: -1 }
}

expect parse_mapping("7f00-7f10 rw-p 00000000 00:00 0      [heap]")?.file.inode == 0
expect parse_mapping("7f00-7f10 rw-p 00000000 1000:00 5 /a") is none
expect parse_mapping("7f00-7f10 rw-p") is none

expect parse_mount_point(`2 1 8:0 /a /b\040\011\012\134040 rw - ext4 /dev/sda rw`) == "/b \t\n\\040"
expect parse_mount_point("2 1 8:0 /a") is none
