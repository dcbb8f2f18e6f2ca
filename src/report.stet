// Puts a survey and its checklist into words.
import codec
import io
import printf
import system
import ./applications { Process }
import ./checklist { Step }
import ./folders { Unreadable }
import ./holds { Hold, Pid, Place }
import ./surveys { Doubt, Scope, Survey }

const shown_reasons = 3  // Of a crowded folder's step.

// What a line of the report says, before it's put into words.
type Line =
  | headline
  | blank
  | heading(application: Pid)
  | step(Step, reasons: List<Hold>)
  | reason(Hold)
  | more_reasons(Step, count: Int)
  | last_resort
  | gaps_heading
  | uninspected(Pid, io.Error)
  | unreadable(Unreadable)
  | doubt(Doubt)
  | other_users
  | left_out_heading
  | left_out(Process)

pub fn render(survey: Survey, lists_each: Bool = false) -> Text {
  // The text is the outline's lines, all of them and in order.
  claim result.bytes
    == outline(survey, lists_each).flat_map(line => wording(survey, line).bytes + ['\n'])

  lines = outline(survey, lists_each)
  var text = ""
  for line in lines { text.add("{wording(survey, line)}\n") }

  text
}

spec fn times_listed(lines: [Line], step: Step) -> Int {
  lines.count(line => line is :step(listed, _) and listed == step)
}

spec fn application_of(line: Line) -> Pid? {
  match line {
    :heading(application) => application
    :step(step, _) | :more_reasons(step, _) => step.application
    :reason(hold) => hold.application
    else => none
  }
}

// Reading up from a step or a reason, each line is about the same application, up to its heading.
spec fn is_grouped(lines: [Line]) -> Bool {
  every at, line in lines {
    if line is :step(..) | :reason(_) | :more_reasons(..) {
      at > 0 and application_of(lines[at - 1]) == application_of(line)
    }
  }
}

// Each reason has a line, but a crowded folder's step has a count of all but three.
spec fn explains(lines: [Line], step: Step, reasons: [Hold]) -> Bool {
  if step.action is :close_under(_) {
    any line in lines {
      line is :more_reasons(counted, count)
        and counted == step
        and count == max(reasons.size - 3, 0)
    }
  } else {
    every hold in reasons { lines.has(:reason(hold)) }
  }
}

fn outline(survey: Survey, lists_each: Bool) -> List<Line> {
  // Each step of the plan is listed once, under its own application, and there's no other step.
  claim every step, _ in checklist.plan(survey.holds, lists_each) {
    times_listed(result, step) == 1
  }

  claim every line in result {
    if line is :step(step, reasons) {
      checklist.plan(survey.holds, lists_each).get(step) == reasons
    }
  }

  claim is_grouped(result)

  claim every step, reasons in checklist.plan(survey.holds, lists_each) {
    explains(result, step, reasons)
  }

  // The verdict comes first, and no hold or gap goes unmentioned, except under a crowded folder.
  claim result.first() is some(:headline)
  claim if lists_each {
    every hold in survey.holds { result.has(:reason(hold)) }
  }

  claim every hold in survey.holds {
    result.has(:reason(hold)) or any step, _ in checklist.plan(survey.holds, lists_each) {
      step.action is :close_under(_) and checklist.releases(step, hold)
    }
  }

  claim every gap in survey.uninspected { result.has(:uninspected(gap.0, gap.1)) }
  claim every part in survey.unreadable { result.has(:unreadable(part)) }
  claim every doubt in survey.doubts { result.has(:doubt(doubt)) }
  claim if survey.scope is :mine { result.has(:other_users) }
  claim every process in survey.left_out { result.has(:left_out(process)) }

  var lines: List<Line> = [:headline]
  lines.append(checklist_lines(checklist.plan(survey.holds, lists_each)))
  if not survey.is_complete() { lines.append(gap_lines(survey)) }
  if survey.scope is :mine { lines.append([:blank, :other_users]) }
  if not survey.left_out.is_empty() { lines.append(left_out_lines(survey.left_out)) }
  lines
}

// There's a section for each application, and those that have to quit come last.
fn checklist_lines(plan: Map<Step, List<Hold>>) -> List<Line> {
  proved require every step, reasons in plan {
    every hold in reasons { hold.application == step.application }
  }

  claim every step, _ in plan { times_listed(result, step) == 1 }
  claim every step, reasons in plan { explains(result, step, reasons) }
  claim every line in result {
    if line is :step(step, reasons) { plan.get(step) == reasons }
  }

  claim is_grouped(result)

  items = plan.entry_list().sorted_by(item => item.key.action is :quit)
  groups = items.group_by(item => item.key.application)
  var lines = List<Line>()
  for application, own_items in groups {
    invariant is_grouped(lines)
    invariant every step, _ in plan {
      times_listed(lines, step) == if _rest.has(step.application) { 0 } else { 1 }
    }

    invariant every item in items {
      _rest.has(item.key.application) or explains(lines, item.key, item.value)
    }

    invariant every line in lines {
      if line is :step(step, reasons) { plan.get(step) == reasons }
    }

    prove every item in own_items { items.has(item) and item.key.application == application }

    prove every step, _ in plan {
      own_items.count(item => item.key == step)
        == if step.application == application { 1 } else { 0 }
    }

    added = section(application, own_items)
    prove every item in items {
      if explains(lines, item.key, item.value) or explains(added, item.key, item.value) {
        explains(lines + added, item.key, item.value)
      }
    }

    prove every item in items {
      if item.key.application == application { own_items.has(item) }
    }

    lines.append(added)
  }

  if items.any(item => item.key.action is not :quit) { lines.append([:blank, :last_resort]) }
  lines
}

fn section(application: Pid, items: [MapEntry<Step, List<Hold>>]) -> List<Line> {
  proved require every item in items {
    item.key.application == application
      and every hold in item.value { hold.application == application }
  }

  claim every step: Step {
    times_listed(result, step) == items.count(item => item.key == step)
  }

  claim every item in items { explains(result, item.key, item.value) }
  claim every line in result {
    if line is :step(step, reasons) {
      any item in items { item.key == step and item.value == reasons }
    }
  }

  claim is_grouped(result)

  var lines: List<Line> = [:blank, :heading(application)]
  for at, item in items {
    invariant is_grouped(lines)
      and lines.last() is some(last)
      and application_of(last) == application
    invariant every step: Step {
      times_listed(lines, step) == items[..at].count(done => done.key == step)
    }

    lines.push(:step(item.key, item.value))
    lines.append(reason_lines(item.key, item.value))
  }

  lines
}

fn reason_lines(step: Step, reasons: [Hold]) -> List<Line> {
  claim explains(result, step, reasons)
  claim every line in result {
    (line is :reason(hold) and reasons.has(hold))
      or (line is :more_reasons(counted, _) and counted == step)
  }

  // The reasons that are shown and those that are counted add up to all of them.
  claim result.sum(line => if line is :more_reasons(_, count) { count } else { 1 }) == reasons.size

  // None that's only counted should have come before one that's shown.
  claim every hold in reasons {
    result.has(:reason(hold)) or every line in result {
      if line is :reason(shown) { rank(shown) <= rank(hold) }
    }
  }

  if step.action is not :close_under(_) { return reasons.map(hold => Line.reason(hold)) }

  shown = reasons.sorted_by(hold => rank(hold)).first_items(shown_reasons)
  shown.map(hold => Line.reason(hold)) + [:more_reasons(step, reasons.size - shown.size)]
}

// A path's text has escapes for invalid UTF-8, which don't sort as the bytes that they stand for.
fn rank(hold: Hold) -> (List<u8>, Pid) { (system.raw_name_bytes(hold.place.path()), hold.process) }

fn gap_lines(survey: Survey) -> List<Line> {
  claim every gap in survey.uninspected { result.has(:uninspected(gap.0, gap.1)) }
  claim every part in survey.unreadable { result.has(:unreadable(part)) }
  claim every doubt in survey.doubts { result.has(:doubt(doubt)) }
  claim every line in result { application_of(line) is none }
  claim every step: Step { times_listed(result, step) == 0 }

  var lines: List<Line> = [:blank, :gaps_heading]
  for (pid, failure) in survey.uninspected { lines.push(:uninspected(pid, failure)) }
  for part in survey.unreadable { lines.push(:unreadable(part)) }
  for doubt in survey.doubts { lines.push(:doubt(doubt)) }
  lines
}

fn left_out_lines(processes: [Process]) -> List<Line> {
  claim every process in processes { result.has(:left_out(process)) }
  claim every line in result { application_of(line) is none }
  claim every step: Step { times_listed(result, step) == 0 }

  var lines: List<Line> = [:blank, :left_out_heading]
  for process in processes { lines.push(:left_out(process)) }
  lines
}

fn wording(survey: Survey, line: Line) -> Text {
  claim if line is :headline {
    result.ends_with(" in use.") == (survey.verdict() is not :free)
  }

  claim if line is :heading(application) { result.ends_with(" (pid {application})") }

  // A step's checkbox asks for that step's action.
  claim if line is :step(step, reasons) {
    match step.action {
      :leave => result == "  [ ] Leave the folder"
      :close(..) => any hold in reasons { result == "  [ ] Close {path_of(hold.place)}" }
      :close_under(folder) => result == "  [ ] Close everything under ./{printable(folder)}"
      :quit => result.starts_with("  [ ] Quit")
    }
  }

  match line {
    :headline => headline(survey)
    :blank => ""
    :heading(application) => label(survey, application)
    :step(step, reasons) => "  [ ] {instruction(step, reasons)}"
    :reason(hold) => {
      holder = if hold.process == hold.application { "it" } else { label(survey, hold.process) }
      "      - {holder} {activity(hold)}{remark(hold.place)}"
    }
    :more_reasons(_, count) => "      - and {count} more"
    :last_resort => "If an application has no way to leave or to close a file, quit it instead."
    :gaps_heading => "These couldn't be fully inspected, so holds may have been missed:"
    :uninspected(pid, failure) => "  {label(survey, pid)}: {failure.unquoted()}"
    :unreadable(part) => {
      failure = io.Error { path: "./{printable(part.path)}", reason: part.reason }
      "  {failure.unquoted()}"
    }
    :doubt(doubt) => "  {explanation(doubt, survey.scope)}"
    :other_users => "Other users' processes weren't checked."
    :left_out_heading => "Left out at your request:"
    :left_out(process) => "  {label_of(process)}"
  }
}

fn explanation(doubt: Doubt, scope: Scope) -> Text {
  match doubt {
    :unlisted(failure) => "the processes couldn't be listed: {failure.unquoted()}"
    :hidden => "the processes couldn't all be listed: /proc hides some from you (hidepid)"
    :kept_starting => "processes kept starting, so the newest weren't checked"
    :undecided(process, failure) => {
      question = match scope {
        :mine => "can't tell whether it's yours: "
        :family => "can't tell whether it's a descendant: "
        :given | :everyone => ""
      }

      "{label_of(process)}: {question}{failure.unquoted()}"
    }
  }
}

fn headline(survey: Survey) -> Text {
  folder = printable(survey.folder)
  processes = if survey.scope is :given {
    survey.process_count.with_noun("given process", "given processes")
  } else {
    survey.process_count.with_noun("process checked", "processes checked")
  }

  match survey.verdict() {
    :free => "{folder} is free of the {processes}."
    :in_use => "{folder} is in use."
    :unknown => "{folder} may still be in use."
  }
}

fn instruction(step: Step, reasons: [Hold]) -> Text {
  match step.action {
    :leave => "Leave the folder"
    :close(..) => "Close {path_of(reasons[0].place)}"
    :close_under(folder) => "Close everything under ./{printable(folder)}"
    :quit if reasons.all(hold => hold.process == step.application) => "Quit"
    :quit => "Quit, and see that its helpers end too"
  }
}

fn activity(hold: Hold) -> Text {
  path = path_of(hold.place)
  match hold.kind {
    :working_folder => "is working in {path}"
    :open_file => "has {path} open"
    :mapped_data => "has {path} mapped into memory"
    :output => "sends its output to {path}"
    :executable => "is running {path}"
    :library => "has loaded the library {path}"
    :root_folder => "has {path} as its root folder"
  }
}

fn path_of(place: Place) -> Text { "./{printable(place.path())}" }

fn remark(place: Place) -> Text {
  match place {
    :at(_) => ""
    :also_named(_, other) => " (under its other name, {printable(other)})"
    :deleted_from(_) => " (since deleted)"
  }
}

fn label(survey: Survey, pid: Pid) -> Text {
  name = survey.names.get(pid) else panic("a survey names each of its processes")
  label_of(Process { pid, name })
}

fn label_of(process: Process) -> Text { "{shown_name(process)} (pid {process.pid})" }

pub fn shown_name(process: Process) -> Text {
  name = printable(process.name)

  // A label can begin a line, where it mustn't pass for an indent or a checkbox.
  // Outside ASCII, many characters look like a space.
  is_plain = name.bytes.first() is some(first) and first is '!'..='~' and first != '['
  if is_plain { name } else { "\"{name}\"" }
}

// Anyone can name a file or a process, and mustn't be able to forge a line of the report by that.
pub fn printable(name: Str) -> Text {
  claim every byte in result.bytes { byte >= ' ' }

  if printf.replace_control_chars(name) == name { return name }
  codec.escape_bytes(system.raw_name_bytes(name))
}
