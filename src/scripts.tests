// Inspects processes with all kinds of command line, to see which are running a script.
import exec { FakeExec, FakeStreams, Script, Scripts }
import file_details
import io
import system
import ./failures { for_each_failure }
import ./folders { Folder }
import ./machine { FakeProcess, start }
import ./surveys { Survey, conduct }

with Fs, Disk, FileInfo, FileControl = machine.disk()
with Exec, Scripts = FakeExec.new(), Net = FakeStreams.new()

// An argument of a process that works in /home, and the folder's regular file that it leads to.
table Word      | text: Str               | script: Str? {
  option        | "-u"                    | none
  dashes        | "--"                    | none
  option_path   | "--log=/shop/log"       | none
  absolute      | "/shop/server"          | "server"
  relative      | "../shop/src/cart.c"    | "src/cart.c"
  linked_folder | "current/log"           | "log"
  linked_file   | "alias"                 | "notes.md"
  hard_link     | "copy"                  | none
  link_out      | "/shop/elsewhere"       | none
  sibling       | "/shop-old/server"      | none
  subfolder     | "/shop/src"             | none
  from_the_top  | "shop/server"           | none
  below_a_file  | "/shop/server/x"        | none
  code          | "import os; os.pause()" | none
  empty         | ""                      | none
}

const interpreter_files: List<Text> = [
  "python", "python3.12", "node", "node-22", "perl5.36.0", "ruby3.1", "php8.2", "sh", "bash",
  "dash", "zsh-5.9",
]

const others: List<Text> = ["vim", "tail", "ssh", "fish", "shred", "3python", "php-fpm", "nodes"]

fn start_command(program: Str, words: [Word]) {
  io.make_folders("/home")
  file_details.make_symlink("/shop", "/home/current")
  file_details.make_symlink("/shop/notes.md", "/home/alias")
  file_details.make_symlink("/shop-old/log", "/shop/elsewhere")
  file_details.make_hard_link("/shop/data.db", "/home/copy")
  io.make_folders("/opt")
  io.save("/opt/{program}", "")
  start(FakeProcess {
    pid: 10,
    name: "python3",  // A process can call itself anything.
    executable: "/opt/{program}",
    arguments: words.map(word => Text(word.text)),
    working_folder: "/home",
  })
}

fn running_scripts() -> List<Text> {
  survey = conduct(Folder.scan("/shop"), [10])
  expect survey.is_complete() and survey.holds.all(hold => hold.kind is :executable)
  survey.holds.map(hold => hold.place.path())
}

test "an interpreter runs what its first operand leads to, and nothing else" (words: List<Word>) {
  start_command("python3", words)
  operands = words.filter(word => word is not :option | :dashes | :option_path)
  expect running_scripts() == operands.first_items(1).filter_map(word => Text(try word.script))
}

test "each interpreter is known, with or without a version" {
  start_command(each(interpreter_files), [:option, :absolute])
  expect running_scripts() == ["server"]
}

test "no other program holds anything by its command line" (words: List<Word>) {
  start_command(each(others), words)
  expect running_scripts() == []
}

test "whichever call fails, a script isn't overlooked" {
  start_command("python3", [each(Word.all.filter(word => word.script is not none))])
  Exec.register("readlink", Script { code: 1 })
  folder = Folder.scan("/shop")
  for_each_failure(() => { expect conduct(folder, [10]).verdict() is not :free })
}
