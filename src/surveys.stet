// Inspects all the given processes, and decides whether the folder is free.
import io
import ./applications { Process }
import ./folders { Folder, Unreadable }
import ./holds { Hold, Pid, settle_guesses }
import ./inspection { Inspection, Sighting, inspect }
import ./procfs

pub type Verdict = free | in_use | unknown

// Which processes a survey is about.
pub type Scope = given | family | mine | everyone

// Why a process that should have been checked may not have been found.
pub type Doubt = unlisted(io.Error) | hidden | undecided(Process, io.Error) | kept_starting

// What was learned of one process.
pub data Check { process: Process, owner: Process, found: Inspection }

pub data Survey {
  folder: Text,
  scope: Scope = :given,
  process_count: Int,
  holds: List<Hold> = [],
  uninspected: List<(Pid, io.Error)> = [],
  unreadable: List<Unreadable> = [],
  names: Map<Pid, Text> = Map(),  // Of each process above, and of its application.
  doubts: List<Doubt> = [],
  left_out: List<Process> = [],
}

pub fn Survey.is_complete(self) -> Bool {
  @uninspected.is_empty() and @unreadable.is_empty() and @doubts.is_empty()
}

pub fn Survey.verdict(self) -> Verdict {
  if not @holds.is_empty() { :in_use } else if @is_complete() { :free } else { :unknown }
}

// A thread's ID stands for its process. An ID that can't be looked up is kept, for its inspection
// to say why.
pub spec fn stands_for(id: Pid, process: Pid) -> Bool {
  (any procfs.process_of(asked) returned answer { asked == id and answer == process })
    or (process == id and procfs.process_of(id) failed _)
}

pub fn distinct_processes(given: [Pid]) -> List<Pid> {
  // No ID is dropped, and no process is added or repeated.
  claim every id in given {
    any pid in result { stands_for(id, pid) }
  }

  claim every pid in result {
    any id in given { stands_for(id, pid) }
  }

  claim result.all_distinct(pid => pid)

  Set.of(given.map(id => procfs.process_of(id) catch _ { id })).keys()
}

pub fn conduct(folder: Folder, processes: [Pid]) -> Survey {
  // Just these processes are inspected, and for this folder.
  claim every pid in processes {
    any inspect(asked, inspected) returned _ { asked == pid and identical(inspected, folder) }
  }

  claim before inspect(pid, inspected) { processes.has(pid) and identical(inspected, folder) }
  claim result.folder == folder.path and result.process_count == processes.size

  // The folder is free just if all of it was read, and each inspection finished and found nothing.
  claim (result.verdict() is :free)
    == (folder.unreadable.is_empty() and every inspect(_, _) returned found {
      found.failure is none and found.sightings.is_empty()
    })

  // It's in use just if an inspection found something, whatever else failed.
  claim (result.verdict() is :in_use)
    == any inspect(_, _) returned found { not found.sightings.is_empty() }

  // Nothing that an inspection found is dropped, even if that inspection then failed.
  claim every inspect(pid, _) returned found {
    every sighting in found.sightings {
      any hold in result.holds { records(hold, pid, sighting) }
    }
  }

  // No hold is made up.
  claim every hold in result.holds {
    any inspect(pid, _) returned found {
      any sighting in found.sightings { records(hold, pid, sighting) }
    }
  }

  // Each hold is filed under the application that owns its process.
  claim every hold in result.holds {
    any applications.owner_of(process) returned owner {
      process.pid == hold.process and owner.pid == hold.application
    }
  }

  // The gaps are just the inspections that failed, and the parts that the scan couldn't read.
  claim every inspect(pid, _) returned found {
    if found.failure is some(failure) { result.uninspected.has((pid, failure)) }
  }

  claim every gap in result.uninspected {
    any inspect(pid, _) returned found { pid == gap.0 and found.failure == gap.1 }
  }

  claim result.unreadable == folder.unreadable

  // The report can name each process that it mentions.
  claim every hold in result.holds {
    result.names.has(hold.process) and result.names.has(hold.application)
  }

  claim every gap in result.uninspected { result.names.has(gap.0) }

  var checks = List<Check>()
  for pid in processes { checks.push(check(pid, folder)) }
  summarize(folder, checks)
}

pub fn check(pid: Pid, folder: Folder, outsider: Pid? = none) -> Check {
  process = Process.named(pid)
  Check { process, owner: applications.owner_of(process, outsider), found: inspect(pid, folder) }
}

pub fn summarize(folder: Folder, checks: [Check]) -> Survey {
  var holds = List<Hold>(), uninspected = List<(Pid, io.Error)>(), names = Map<Pid, Text>()
  for Check { process, owner, found } in checks {
    names[process.pid] = process.name
    names[owner.pid] = owner.name

    if found.failure is some(failure) { uninspected.push((process.pid, failure)) }
    holds.append(found.sightings.map(sighting => Hold {
      application: owner.pid,
      process: process.pid,
      kind: sighting.kind,
      file: sighting.file,
      place: sighting.place,
      is_guess: sighting.is_guess,
    }))
  }

  Survey {
    folder: folder.path,
    process_count: checks.size,
    holds: settle_guesses(holds),
    uninspected,
    unreadable: folder.unreadable,
    names,
  }
}

spec fn records(hold: Hold, process: Pid, sighting: Sighting) -> Bool {
  hold.process == process
    and hold.kind == sighting.kind
    and hold.file == sighting.file
    and (hold.place == sighting.place or sighting.is_guess)
}
