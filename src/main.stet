// who-holds FOLDER PID...
import cli
import io
import ./folders { Folder }
import ./holds { Pid }
import ./report
import ./surveys { Verdict }

// Explains why the given processes still use a folder, and lists the gentlest steps that free it.
// Exits with 0 if it's free, 1 if it's in use, 2 for a mistake, and 3 if it can't tell.
data Options {
  folder: cli.File,  // the folder to be retired
  processes: Pids,   // the processes to check
}

type Pids = List<Pid> where it.size > 0

Options is cli.Cli { folder as "FOLDER", processes as "PID" }

table exit_code(verdict: Verdict) -> u8 {
  :free    => 0
  :in_use  => 1
  :unknown => 3
}

fn main() -> u8 {
  // A script may delete the folder on exit code 0.
  claim every surveys.conduct(_, _) returned survey {
    if result == 0 { survey.verdict() is :free }
  }

  options = cli.read<Options>("who-holds") catch e { return cli.report(e) }
  folder = Folder.scan(options.folder.path()) catch e { return io.report(2, "who-holds: {e}") }
  survey = surveys.conduct(folder, surveys.distinct_processes(options.processes))
  io.write_stdout(report.render(survey)) catch e {
    return io.report(2, "who-holds: the report was lost: {e}")
  }

  exit_code(survey.verdict())
}
