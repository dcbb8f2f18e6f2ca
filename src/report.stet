// Puts a survey and its checklist into words.
import codec
import io
import printf
import system
import ./checklist { Step }
import ./holds { Hold, Pid, Place }
import ./surveys { Survey }

pub fn render(survey: Survey) -> Text {
  var sections: List<Text> = [headline(survey)]
  sections.append(checklist_sections(survey))
  if not survey.is_complete() { sections.push(gaps(survey)) }
  sections.join("\n")
}

fn headline(survey: Survey) -> Text {
  folder = printable(survey.folder)
  given = survey.process_count.with_noun("given process", "given processes")
  match survey.verdict() {
    :free => "{folder} is free of the {given}.\n"
    :in_use => "{folder} is in use.\n"
    :unknown => "{folder} may still be in use.\n"
  }
}

// There's a section for each application, and those that have to quit come last.
fn checklist_sections(survey: Survey) -> List<Text> {
  plan = checklist.plan(survey.holds)
  steps = plan.entry_list().sorted_by(entry => entry.key.action is :quit)
  var sections = List<Text>()
  for application, entries in steps.group_by(entry => entry.key.application) {
    items = entries.map(entry => item(survey, entry.key, entry.value))
    sections.push("{label(survey, application)}\n{items.join("")}")
  }

  if steps.any(entry => entry.key.action is not :quit) {
    sections.push("If an application has no way to leave or to close a file, quit it instead.\n")
  }

  sections
}

fn item(survey: Survey, step: Step, reasons: [Hold]) -> Text {
  var text = "  [ ] {instruction(step, reasons)}\n"
  for hold in reasons {
    holder = if hold.process == hold.application { "it" } else { label(survey, hold.process) }
    text.add("      - {holder} {activity(hold)}{remark(hold.place)}\n")
  }

  text
}

fn instruction(step: Step, reasons: [Hold]) -> Text {
  match step.action {
    :leave => "Leave the folder"
    :close(_) => "Close {path_of(reasons[0].place)}"
    :quit if reasons.all(hold => hold.process == step.application) => "Quit"
    :quit => "Quit, and see that its helpers end too"
  }
}

fn activity(hold: Hold) -> Text {
  path = path_of(hold.place)
  match hold.kind {
    :working_folder => "is working in {path}"
    :open_file => "has {path} open"
    :mapped_data => "has {path} mapped into memory"
    :output => "sends its output to {path}"
    :executable => "is running {path}"
    :library => "has loaded the library {path}"
    :root_folder => "has {path} as its root folder"
  }
}

fn path_of(place: Place) -> Text {
  match place {
    :at(path) | :also_named(path, _) | :deleted_from(path) => "./{printable(path)}"
  }
}

fn remark(place: Place) -> Text {
  match place {
    :at(_) => ""
    :also_named(_, other) => " (under its other name, {printable(other)})"
    :deleted_from(_) => " (since deleted)"
  }
}

fn gaps(survey: Survey) -> Text {
  var text = "These couldn't be fully inspected, so holds may have been missed:\n"
  for (pid, failure) in survey.uninspected {
    text.add("  {label(survey, pid)}: {failure.unquoted()}\n")
  }

  for part in survey.unreadable {
    failure = io.Error { path: "./{printable(part.path)}", reason: part.reason }
    text.add("  {failure.unquoted()}\n")
  }

  text
}

fn label(survey: Survey, pid: Pid) -> Text {
  name = survey.names.get(pid) else panic("a survey names each of its processes")
  "{printable(name)} (pid {pid})"
}

// Anyone can name a file or a process, and mustn't be able to forge a line of the report by that.
fn printable(name: Str) -> Text {
  if printf.replace_control_chars(name) == name { return name }
  codec.escape_bytes(system.raw_name_bytes(name))
}
