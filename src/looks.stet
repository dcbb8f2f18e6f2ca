// Finds the processes that should be checked, as they are at one moment.
import io
import ./applications { Process }
import ./holds { Pid }
import ./procfs { Stat }

pub type Target = everyone | user(Int)

pub data Look {
  found: Map<Pid, Stat> = Map(),
  // These are still there, but there's no telling whether they should be checked.
  undecided: List<(Process, io.Error)> = [],
  // A process may have started a child and ended during this look, so that neither was found.
  may_have_missed_one: Bool = false,
}

// Fails if the processes can't be listed.
pub fn look(target: Target) -> Look {
  // The program's runs of readlink are over by now, so it's the only process to set aside.
  own = procfs.own_process()
  var seen = Look {}

  // The newest processes are the likeliest to end, so they're read first.
  for pid in procfs.processes().filter(pid => pid != own).sorted_by(pid => -pid) {
    {
      if target.includes(pid) { seen.found[pid] = procfs.stat_of(pid) }
    } catch e {
      if procfs.is_gone(pid) {
        seen.may_have_missed_one = true
      } else {
        seen.undecided.push((Process.named(pid), e))
      }
    }
  }

  seen
}

fn Target.includes(self, pid: Pid) -> Bool {
  :user(user) = self else return true
  (real, effective) = procfs.users_of(pid)
  real == user or effective == user
}
