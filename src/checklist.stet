// Chooses the gentlest steps that release a folder.
import ./crowds { Crowd, Document }
import ./holds { FileId, Hold, Pid, takes_quitting }

pub type Action = leave | close(FileId?, path: Text) | close_under(folder: Text) | quit
pub data Step { application: Pid, action: Action }

// What taking a step does. The claims judge the checklist by this, and the code doesn't use it.
pub spec fn releases(step: Step, hold: Hold) -> Bool {
  step.application == hold.application and match step.action {
    :leave => hold.kind is :working_folder
    :close(file, path) =>
      file == hold.file and path == hold.place.path() and hold.kind is :open_file | :mapped_data
    :close_under(folder) =>
      crowds.is_under(hold.place.path(), folder) and hold.kind is :open_file | :mapped_data
    :quit => true
  }
}

spec fn is_crowded(holds: [Hold], application: Pid, folder: Text) -> Bool {
  crowds.is_crowded(documents_in(holds), Crowd { application, folder })
}

// Returns each step with the holds that call for it. With lists_each, no folder counts as crowded.
pub fn plan(holds: [Hold], lists_each: Bool = false) -> Map<Step, List<Hold>> {
  // Every hold is covered.
  claim every hold in holds {
    any step, reasons in result { releases(step, hold) and reasons.has(hold) }
  }

  // No step is redundant: each releases a hold that no other step does.
  claim every step, _ in result {
    any hold in holds {
      every other, _ in result { releases(other, hold) == (other == step) }
    }
  }

  // An application is only quit if it has a hold that nothing gentler could release.
  claim every step, _ in result {
    if step.action is :quit {
      any hold in holds {
        every other: Step { releases(other, hold) == (other == step) }
      }
    }
  }

  // A step's reasons are real holds that it releases, so the report can name its file by any one.
  claim every step, reasons in result {
    not reasons.is_empty() and every hold in reasons { holds.has(hold) and releases(step, hold) }
  }

  // Closing one name is never counted on to release a hold by another.
  claim every step, reasons in result {
    if step.action is :close(..) {
      every hold in reasons { hold.place.path() == reasons[0].place.path() }
    }
  }

  // Only a crowded folder gets a step, and then no file under it has its own.
  claim every step, _ in result {
    if step.action is :close_under(folder) {
      not lists_each and is_crowded(holds, step.application, folder)
    }
  }

  claim every step, _ in result {
    if step.action is :close(_, path) and not lists_each {
      every folder: Text {
        if crowds.is_under(path, folder) { not is_crowded(holds, step.application, folder) }
      }
    }
  }

  quitting = must_quit(holds)
  crowded = if lists_each { Set<Crowd>() } else { crowds.find(documents_in(holds)) }
  steps = holds.group_by(hold => step_for(hold, quitting, crowded))

  // Each step was chosen for some hold, and a hold is released only by the step chosen for it.
  prove every step, _ in steps {
    any hold in holds { step == step_for(hold, quitting, crowded) }
  }

  prove every step, _ in steps {
    every hold in holds {
      releases(step, hold) == (step == step_for(hold, quitting, crowded))
    }
  }

  steps
}

fn gentlest_action(hold: Hold) -> Action {
  if takes_quitting(hold.kind) { return :quit }
  if hold.kind is :working_folder { :leave } else { :close(hold.file, hold.place.path()) }
}

fn must_quit(holds: [Hold]) -> Set<Pid> {
  claim every hold in holds {
    if gentlest_action(hold) is :quit { result.has(hold.application) }
  }

  claim every application in result {
    any hold in holds {
      hold.application == application and gentlest_action(hold) is :quit
    }
  }

  var applications = Set<Pid>()
  for hold in holds {
    if gentlest_action(hold) is :quit { applications.add(hold.application) }
  }

  applications
}

fn documents_in(holds: [Hold]) -> Set<Document> {
  // There's one for each step that would close a single file.
  claim every document: Document {
    result.has(document) == any hold in holds {
      releases(
        Step { application: document.application, action: :close(document.file, document.path) },
        hold,
      )
    }
  }

  Set.of(holds.filter_map(hold => {
    :close(file, path) = gentlest_action(hold) else return none
    Document { application: hold.application, file, path }
  }))
}

fn step_for(hold: Hold, quitting: Set<Pid>, crowded: Set<Crowd>) -> Step {
  application = hold.application
  action = if quitting.has(application) { Action.quit } else { gentlest_action(hold) }

  // Closing everything under a folder covers its subfolders, so a step there would be redundant.
  if action is :close(_, path) and crowds.outermost(crowded, application, path) is some(folder) {
    return Step { application, action: :close_under(folder) }
  }

  Step { application, action }
}
