// These tests read the printed report as a user would, and share no code with the planner.
import ./holds { FileId, Kind }

// With so few applications, files and hard links, generated holds often overlap.
type Few = Int where 1 <= it <= 3

// A sample can also hold one of these subfolders itself, since they're named as the files are.
table Folder | prefix: Str {
  top        | ""
  outer      | "1/"
  inner      | "1/2/"
  sibling    | "1-2/"
}

data Sample {
  application: Few,
  is_in_helper: Bool,
  kind: Kind,
  file: Few,
  link: Few = 1,
  folder: Folder = :top,
}

fn Sample.name(self) -> Text {
  if @link == 1 { "{@folder.prefix}{@file}" } else { "{@folder.prefix}{@file}-{@link}" }
}

// Samples seldom crowd a folder by chance, so this holds any of a folder's nine names at once.
data Batch {
  application: Few,
  is_in_helper: Bool,
  is_mapped: Bool,
  folder: Folder,
  held: [Bool; 9],
}

fn Batch.samples(self) -> List<Sample> {
  var samples = List<Sample>()
  for at, is_held in reverse @held {
    if not is_held { continue }
    samples.push(Sample {
      application: @application,
      is_in_helper: @is_in_helper,
      kind: if @is_mapped { :mapped_data } else { :open_file },
      file: at % 3 + 1,
      link: at / 3 + 1,
      folder: @folder,
    })
  }

  samples
}

fn samples_of(batches: [Batch], extra: Sample?) -> List<Sample> {
  var samples = batches.flat_map(batch => batch.samples())
  if extra is some(sample) { samples.push(sample) }
  samples
}

data PrintedStep { heading: Text, instruction: Text, reasons: List<Text> = [] }

fn survey_of(samples: [Sample]) -> Survey {
  var survey = Survey { folder: "/shop", process_count: 6 }
  for sample in samples {
    process = if sample.is_in_helper { sample.application + 10 } else { sample.application }
    survey.names[process] = "helper"
    survey.names[sample.application] = "editor"  // Only the PID tells applications apart.
    survey.holds.push(Hold {
      application: sample.application,
      process,
      kind: sample.kind,
      file: FileId { device: 1, inode: sample.file },
      place: :at(sample.name()),
    })
  }

  survey
}

fn read_steps(report: Str) -> List<PrintedStep> {
  var steps = List<PrintedStep>(), heading = ""
  for line in report.lines() {
    if line.strip_prefix("  [ ] ") is some(instruction) {
      steps.push(PrintedStep { heading, instruction })
    } else if line.strip_prefix("      - ") is some(reason) {
      steps[steps.size - 1].reasons.push(reason)
    } else {
      heading = line
    }
  }

  steps
}

// Returns just the instructions, for other modules' tests.
pub fn steps_in(report: Str) -> List<Text> { read_steps(report).map(step => step.instruction) }

// This follows the table in README.md.
fn PrintedStep.frees(self, sample: Sample) -> Bool {
  if @heading != "editor (pid {sample.application})" { return false }
  match @instruction {
    "Quit, and see that its helpers end too" => true
    "Quit" => not sample.is_in_helper
    "Leave the folder" => sample.kind is :working_folder
    else => @closes(sample.name()) and sample.kind is :open_file | :mapped_data
  }
}

fn PrintedStep.closes(self, name: Str) -> Bool {
  @instruction == "Close ./{name}"
    or (@instruction.strip_prefix("Close everything under ./") is some(folder)
      and name.starts_with(folder))
}

test "the printed steps release every hold, with none to spare and no needless quitting" (
  samples: List<Sample>,
) {
  steps = read_steps(render(survey_of(samples), lists_each: true))
  for sample in samples { expect steps.count(step => step.frees(sample)) == 1 }
  for step in steps {
    freed = samples.filter(sample => step.frees(sample))
    expect not freed.is_empty() and step.reasons.size == freed.size
    expect step.instruction.starts_with("Quit")
      == freed.any(sample => sample.kind is :output | :executable | :library | :root_folder)
  }
}

test "so do they where folders are crowded" (batches: List<Batch>, extra: Sample?) {
  samples = samples_of(batches, extra)
  steps = read_steps(render(survey_of(samples)))
  for sample in samples { expect steps.count(step => step.frees(sample)) == 1 }
  for step in steps { expect samples.any(sample => step.frees(sample)) }
}

// The next three functions are a slow model, which shortens the steps that --each prints.
fn PrintedStep.folder(self) -> Folder? {
  path = try @instruction.strip_prefix("Close ./")
  Folder.all.first_where(
    folder => path.strip_prefix(folder.prefix) is some(name) and not name.has('/')
  )
}

fn PrintedStep.crowd_above(self, steps: [PrintedStep]) -> Folder? {
  own = try @folder()
  Folder.all.first_where(folder => {
    inside = steps.count(step => step.heading == @heading and step.folder() == folder)
    own.prefix.starts_with(folder.prefix) and inside >= 5
  })
}

fn shortened(steps: [PrintedStep]) -> List<PrintedStep> {
  var short = List<PrintedStep>()
  for at, step in steps {
    crowd = step.crowd_above(steps) else {
      short.push(step)
      continue
    }

    replaced =
      steps.filter(other => other.heading == step.heading and other.crowd_above(steps) == crowd)
    if replaced[0] != steps[at] { continue }
    reasons = replaced.flat_map(other => other.reasons).sorted_by(reason => {
      (
        reason.words().first_where(word => word.starts_with("./")) else "",
        reason.starts_with("helper"),
      )
    })

    short.push(PrintedStep {
      heading: step.heading,
      instruction: "Close everything under ./{crowd.prefix}",
      reasons: reasons[..3] + ["and {reasons.size - 3} more"],
    })
  }

  short
}

test "the report is that of --each, with just the steps under crowded folders replaced" (
  batches: List<Batch>,
  extra: Sample?,
) {
  survey = survey_of(samples_of(batches, extra))
  brief = render(survey)
  full = render(survey, lists_each: true)
  expect read_steps(brief) == shortened(read_steps(full))
  expect brief.lines().filter(line => not line.starts_with(" "))
    == full.lines().filter(line => not line.starts_with(" "))
}

test "each application has one heading, in the order given, with the quitting last" (
  samples: List<Sample>,
) {
  stuck = samples.filter(sample => sample.kind is :output | :executable | :library | :root_folder)
  quitting = Set.of(stuck.map(sample => sample.application))
  given = Set.of(samples.map(sample => sample.application)).keys()
  ordered = given.filter(pid => not quitting.has(pid)) + given.filter(pid => quitting.has(pid))
  report = render(survey_of(samples))
  expect report.lines().filter(line => line.starts_with("editor")).map(line => Text(line))
    == ordered.map(pid => "editor (pid {pid})")
}

test "each kind of hold is explained" {
  samples = Kind.all.map(kind => Sample { application: 1, is_in_helper: false, kind, file: 2 })
  expect read_steps(render(survey_of(samples)))[0].reasons == [
    "it is working in ./2",
    "it has ./2 open",
    "it has ./2 mapped into memory",
    "it sends its output to ./2",
    "it is running ./2",
    "it has loaded the library ./2",
    "it has ./2 as its root folder",
  ]
}

test "a process's name can't pass for a step or a reason" {
  name = each("  [ ] Quit", "[ ] Quit", "      - it", "    - it")
  var survey = survey_of([
    Sample { application: 1, is_in_helper: false, kind: :working_folder, file: 1 },
    Sample { application: 2, is_in_helper: false, kind: :open_file, file: 2 },
  ])
  survey.names[2] = name
  survey.uninspected.push((2, io.error("/proc/2/maps", :denied)))
  expect read_steps(render(survey)).map(step => (step.instruction, step.reasons.size))
    == [("Leave the folder", 1), ("Close ./2", 1)]
}

// Returns the heading of an application that has this name.
fn heading_for(name: Str) -> Text {
  var survey = survey_of([Sample { application: 1, is_in_helper: false, kind: :output, file: 1 }])
  survey.names[1] = name
  read_steps(render(survey))[0].heading
}

test "no-break spaces can't indent a process's name like a step" {
  expect heading_for("\u{a0}\u{a0}[ ] Quit") == "\"\u{a0}\u{a0}[ ] Quit\" (pid 1)"
}

test "whatever a process is named, its heading begins with a visible mark that's no checkbox" (
  name: Text,
) {
  expect heading_for(name).bytes[0] is '!'..='Z' | '\\'..='~'
}
