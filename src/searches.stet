// Has the processes found, and checks them.
import unix
import ./applications { Process }
import ./folders { Folder }
import ./holds { Pid }
import ./inspection { Inspection }
import ./looks { Target }
import ./procfs { Stat }
import ./surveys { Check, Doubt, Scope, Survey }

const root_user = 0

type Search { folder: read Folder, checks: List<Check> = [] }

pub fn conduct(folder: Folder) -> Survey {
  user = unix.Process.user()
  target: Target = if user == root_user { :everyone } else { :user(user) }
  var search = Search { folder }
  doubts = search.run(target) catch e { [Doubt.unlisted(e)] }
  checks = search.checks.sorted_by(check => (check.owner.pid, check.process.pid))
  Survey { ..surveys.summarize(folder, checks), scope: scope_of(target), doubts }
}

fn scope_of(target: Target) -> Scope {
  match target {
    :everyone => :everyone
    :user(_) => :mine
  }
}

// Returns the reasons why a process may have been missed.
fn Search.run(edit self, target: Target) -> List<Doubt> {
  look = looks.look(target)
  for pid, stat in look.found { @checks.push(check_found(pid, stat, @folder)) }
  look.undecided.map(((process, failure)) => Doubt.undecided(process, failure))
}

fn check_found(pid: Pid, stat: Stat, folder: Folder) -> Check {
  if not stat.is_kernel_thread { return surveys.check(pid, folder) }
  process = Process { pid, name: stat.name }
  Check { process, owner: process, found: Inspection { sightings: [], failure: none } }
}
