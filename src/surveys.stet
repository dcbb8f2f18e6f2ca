// Checks processes, and sums up what was found as a survey, which says whether the folder is free.
// `conduct` does that for a fixed list of PIDs. searches.stet has to find its processes as it goes,
// so it calls `check` and `summarize` itself.
import io
import ./applications { Process }
import ./folders { Folder, Unreadable }
import ./holds { Hold, Pid, settle_guesses }
import ./inspection { Inspection, Sighting, inspect }
import ./procfs

pub type Verdict = free | in_use | unknown

// Which processes a survey is about.
pub type Scope = given | family | mine | everyone

// Why a process that should have been checked may not have been found.
pub type Doubt = unlisted(io.Error) | hidden | undecided(Process, io.Error) | kept_starting

// What was learned of one process.
pub data Check { process: Process, owner: Process, found: Inspection }

pub data Survey {
  folder: Text,
  scope: Scope = :given,
  process_count: Int,
  holds: List<Hold> = [],
  uninspected: List<(Pid, io.Error)> = [],
  unreadable: List<Unreadable> = [],
  names: Map<Pid, Text> = Map(),  // Of each process above, and of its application.
  doubts: List<Doubt> = [],
  left_out: List<Process> = [],
}

pub fn Survey.is_complete(self) -> Bool {
  @uninspected.is_empty() and @unreadable.is_empty() and @doubts.is_empty()
}

pub fn Survey.verdict(self) -> Verdict {
  if not @holds.is_empty() { :in_use } else if @is_complete() { :free } else { :unknown }
}

// A thread's ID stands for its process. An ID that can't be looked up is kept, for its inspection
// to say why.
pub spec fn stands_for(id: Pid, process: Pid) -> Bool {
  (any procfs.process_of(asked) returned answer { asked == id and answer == process })
    or (process == id and procfs.process_of(id) failed _)
}

pub fn distinct_processes(given: [Pid]) -> List<Pid> {
  // No ID is dropped, and no process is added or repeated.
  claim every id in given {
    any pid in result { stands_for(id, pid) }
  }

  claim every pid in result {
    any id in given { stands_for(id, pid) }
  }

  claim result.all_distinct(pid => pid)

  Set.of(given.map(id => procfs.process_of(id) catch _ { id })).keys()
}

pub fn conduct(folder: Folder, processes: [Pid]) -> Survey {
  // Just these processes are inspected, and for this folder.
  claim every pid in processes {
    any inspect(asked, inspected) returned _ { asked == pid and identical(inspected, folder) }
  }

  claim before inspect(pid, inspected) { processes.has(pid) and identical(inspected, folder) }
  claim result.folder == folder.path and result.process_count == processes.size

  // The folder is free just if all of it was read, and each inspection finished and found nothing.
  claim (result.verdict() is :free)
    == (folder.unreadable.is_empty() and every inspect(_, _) returned found {
      found.failure is none and found.sightings.is_empty()
    })

  // It's in use just if an inspection found something, whatever else failed.
  claim (result.verdict() is :in_use)
    == any inspect(_, _) returned found { not found.sightings.is_empty() }

  // Nothing that an inspection found is dropped, even if it then failed, and nor is its failure.
  claim every inspect(pid, _) returned found { result.reports(pid, found) }

  // No hold is made up.
  claim every hold in result.holds {
    any inspect(pid, _) returned found {
      any sighting in found.sightings { records(hold, pid, sighting) }
    }
  }

  // Each hold is filed under the application that owns its process.
  claim every hold in result.holds {
    any applications.owner_of(process) returned owner {
      process.pid == hold.process and owner.pid == hold.application
    }
  }

  // The only gaps are the inspections that failed, and the parts that the scan couldn't read.
  claim every gap in result.uninspected {
    any inspect(pid, _) returned found { pid == gap.0 and found.failure == gap.1 }
  }

  claim result.unreadable == folder.unreadable

  // The report can name each process that it mentions.
  claim result.names_all()

  var checks = List<Check>()
  for pid in processes {
    invariant every kept in checks { is_inspected(kept, folder) and is_owned(kept) }
    invariant every inspect(asked, _) returned found { keeps(checks, asked, found) }

    checks.push(check(pid, folder))
  }

  summarize(folder, checks)
}

pub spec fn is_inspected(kept: Check, folder: Folder) -> Bool {
  any inspect(pid, inspected) returned found {
    pid == kept.process.pid and identical(inspected, folder) and identical(found, kept.found)
  }
}

pub spec fn is_owned(kept: Check) -> Bool {
  any applications.owner_of(process) returned owner {
    process.pid == kept.process.pid and owner.pid == kept.owner.pid
  }
}

pub spec fn keeps(checks: [Check], pid: Pid, found: Inspection) -> Bool {
  any kept in checks { kept.process.pid == pid and identical(kept.found, found) }
}

pub fn check(pid: Pid, folder: Folder) -> Check {
  process = Process.named(pid)
  Check { process, owner: applications.owner_of(process), found: inspect(pid, folder) }
}

pub fn summarize(folder: Folder, checks: [Check]) -> Survey {
  claim result.folder == folder.path and result.process_count == checks.size
  claim result.unreadable == folder.unreadable and result.doubts.is_empty()

  // Nothing that a check found is dropped, and nothing is made up.
  claim every kept in checks { result.reports(kept.process.pid, kept.found) }
  claim every hold in result.holds {
    any kept in checks {
      hold.application == kept.owner.pid
        and any sighting in kept.found.sightings { records(hold, kept.process.pid, sighting) }
    }
  }

  claim every gap in result.uninspected {
    any kept in checks { kept.process.pid == gap.0 and kept.found.failure == gap.1 }
  }

  claim result.holds.is_empty() == every kept in checks { kept.found.sightings.is_empty() }
  claim result.uninspected.is_empty() == every kept in checks { kept.found.failure is none }
  claim result.names_all()

  var holds = List<Hold>(), uninspected = List<(Pid, io.Error)>(), names = Map<Pid, Text>()
  for Check { process, owner, found } in checks {
    names[process.pid] = process.name
    names[owner.pid] = owner.name

    if found.failure is some(failure) { uninspected.push((process.pid, failure)) }
    holds.append(found.sightings.map(sighting => Hold {
      application: owner.pid,
      process: process.pid,
      kind: sighting.kind,
      file: sighting.file,
      place: sighting.place,
      is_guess: sighting.is_guess,
    }))
  }

  prove every kept in checks {
    every sighting in kept.found.sightings {
      any hold in holds {
        records(hold, kept.process.pid, sighting) and hold.is_guess == sighting.is_guess
      }
    }
  }

  prove every hold in holds {
    any kept in checks {
      hold.application == kept.owner.pid and any sighting in kept.found.sightings {
        records(hold, kept.process.pid, sighting) and hold.is_guess == sighting.is_guess
      }
    }
  }

  Survey {
    folder: folder.path,
    process_count: checks.size,
    holds: settle_guesses(holds),
    uninspected,
    unreadable: folder.unreadable,
    names,
  }
}

// The survey has all that this inspection found, and its failure.
pub spec fn Survey.reports(self, pid: Pid, found: Inspection) -> Bool {
  (every sighting in found.sightings {
    any hold in @holds { records(hold, pid, sighting) }
  }) and if found.failure is some(failure) { @uninspected.has((pid, failure)) }
}

pub spec fn Survey.names_all(self) -> Bool {
  (every hold in @holds { @names.has(hold.process) and @names.has(hold.application) })
    and every gap in @uninspected { @names.has(gap.0) }
}

pub spec fn records(hold: Hold, process: Pid, sighting: Sighting) -> Bool {
  hold.process == process
    and hold.kind == sighting.kind
    and hold.file == sighting.file
    and (hold.place == sighting.place or sighting.is_guess)
}
