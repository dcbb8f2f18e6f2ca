// Tells which script a process is running. There's no sure sign of one, so the rule is simple: it's
// an interpreter's first argument that isn't an option.
import ./holds { Pid }
import ./procfs
import ./versions

const interpreters: List<Text> = [
  "python", "node", "perl", "ruby", "php", "sh", "bash", "dash", "zsh",
]

// These mean something else to each process. Each is given with its place in the process's /proc.
const own_paths: List<(Text, Text)> = [
  ("/dev/stdin", "fd/0"),
  ("/dev/stdout", "fd/1"),
  ("/dev/stderr", "fd/2"),
  ("/dev/fd/", "fd/"),
  ("/proc/self/", ""),
  ("/proc/thread-self/", ""),
]

// Returns a path by which this program can reach the script. It may lead anywhere, or nowhere.
pub fn path_of(thread: Pid) -> Text? {
  // Only an interpreter is ever said to run a script, whatever a viewer's arguments are.
  claim if succeeds and result is not none {
    any procfs.executable_name_of(asked) returned name { asked == thread and is_interpreter(name) }
  }

  arguments = procfs.arguments_of(thread)
  operand = try arguments.first_where(argument => not argument.starts_with("-"))
  if not is_interpreter(procfs.executable_name_of(thread)) { return none }

  // If it called `exec` meanwhile, those were another program's, and it's checked again as busy.
  if procfs.arguments_of(thread) != arguments { return none }
  "/proc/{thread}/{place_of(operand)}"
}

fn is_interpreter(file_name: Str) -> Bool { interpreters.has(versions.trim_end(file_name)) }

fn place_of(path: Str) -> Text {
  for (own, place) in own_paths {
    if path.strip_prefix(own) is some(rest) { return "{place}{rest}" }
  }

  if path.starts_with("/") { "root{path}" } else { "cwd/{path}" }
}
