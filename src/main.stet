// who-holds FOLDER [PID...] [--tree] [--each] [--except WHAT]...
import cli
import io
import ./exceptions { Exception }
import ./folders { Folder }
import ./holds { Pid }
import ./inspection
import ./report
import ./searches
import ./surveys { Survey, Verdict }
import ./procfs

// who-holds FOLDER                checks all of your processes, or everyone's if you're root.
// who-holds --tree FOLDER PID...  checks the given processes and all their descendants.
// who-holds FOLDER PID...         checks just the given processes.
// Explains why they still use the folder, and lists the gentlest steps that free it.
// Five or more files to close in one folder get one step, which shows its first three reasons.
// Exits with 0 if it's free, 1 if it's in use, 2 for a mistake, and 3 if it can't tell.
data Options {
  folder: cli.File,             // the folder to be retired
  processes: List<Pid>,         // the processes to check
  tree: Bool,                   // check their descendants too
  lists_each: Bool,             // give each file its own step, and each hold a line
  exceptions: List<Exception>,  // leave out each found process that has this PID or name
} where not tree or not processes.is_empty(), "--tree needs a PID"

Options is cli.Cli {
  folder as "FOLDER", processes as "PID", lists_each as "--each", exceptions as "--except WHAT"
}

// The program only looks. package.stet limits what run_readlink may run.
claim never uses files except [files.read, procfs.run_readlink]
claim never uses programs except [procfs.run_readlink]

table exit_code(verdict: Verdict) -> u8 {
  :free    => 0
  :in_use  => 1
  :unknown => 3
}

spec fn is_shown_free(given: Options) -> Bool {
  any Folder.scan(path) returned folder {
    path == given.folder.path()
      and folder.unreadable.is_empty()
      and every id in given.processes { is_cleared(id, folder) }
  }
}

// The process that this ID stands for was inspected to the end, and held nothing in the folder.
spec fn is_cleared(id: Pid, folder: Folder) -> Bool {
  any inspection.inspect(pid, inspected) returned found {
    surveys.stands_for(id, pid)
      and identical(inspected, folder)
      and found.failure is none
      and found.sightings.is_empty()
  }
}

fn main() -> u8 {
  // A script may delete the folder on exit code 0.
  claim every survey_for(_, _) returned survey {
    if result == 0 { survey.verdict() is :free }
  }

  // Apart from --help, that takes reading all of the given folder and clearing every given ID.
  claim if result == 0 {
    cli.read failed cli.Error { reason: :help, .. }
      or any cli.read<Options>(_, _, _, _, _) returned given { is_shown_free(given) }
  }

  // No folder is looked at unless it was given, nor any process unless there's a search.
  claim before Folder.scan(path) {
    any cli.read<Options>(_, _, _, _, _) returned given { path == given.folder.path() }
  }

  claim before inspection.inspect(pid, _) {
    any cli.read<Options>(_, _, _, _, _) returned given {
      given.tree
        or given.processes.is_empty()
        or any id in given.processes { surveys.stands_for(id, pid) }
    }
  }

  // If the folder can be opened there's a survey, and its report is written, once.
  claim if Folder.scan returned _ { io.write_stdout.calls.size == 1 }
  claim before io.write_stdout(text) {
    last survey_for returned survey and any cli.read<Options>(_, _, _, _, _) returned given {
      text == report.render(survey, given.lists_each).bytes
    }
  }

  // The exit code gives the verdict, unless the report was lost.
  claim every survey_for(_, _) returned survey {
    result
      == if io.write_stdout failed _ {
        2
      } else {
        match survey.verdict() {
          :free => 0
          :in_use => 1
          :unknown => 3
        }
      }
  }

  options = cli.read<Options>("who-holds", prints_help: false) catch e {
    if e.reason is not :help { return cli.report(e) }

    // The three forms in the comment on Options take the place of the generated usage line.
    for line in e.help[1..] { Console.print("{line}") }
    return 0
  }

  folder = Folder.scan(options.folder.path()) catch e { return io.report(2, "who-holds: {e}") }
  survey = survey_for(options, folder)

  io.write_stdout(report.render(survey, options.lists_each)) catch e {
    return io.report(2, "who-holds: the report was lost: {e}")
  }

  exit_code(survey.verdict())
}

fn survey_for(options: Options, folder: Folder) -> Survey {
  // With --tree or with no PID, the answer is that of a search, which leaves out what was asked.
  claim if options.tree or options.processes.is_empty() {
    any searches.conduct(searched, pids, exceptions) returned survey {
      identical(survey, result)
        and identical(searched, folder)
        and pids.is_empty() == options.processes.is_empty()
        and exceptions == options.exceptions
    }
  }

  given = surveys.distinct_processes(options.processes)
  if not options.tree and not given.is_empty() { return surveys.conduct(folder, given) }
  searches.conduct(folder, given, options.exceptions)
}
