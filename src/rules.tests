// Tries the rules from end to end: from the text of the two files, through the operator's actions,
// to the text of the checklist. What's expected is worked out from the generated night alone.
import ./checklist
import ./generated { Model, SampleNight, number_of, numbers_of }
import ./decision_moves { DecisionMoves, make }
import ./operator { Operator }
import ./samples { six_o_clock }
import ./shown { label }

test "someone who follows the checklist gets what it says" (
  samples: SampleNight,
  moves: DecisionMoves,
) {
  var her = Operator.new(samples)
  check_checklist(her)
  for move in moves.list() {
    make(edit her, move)
    check_checklist(her)
  }
}

// A step of the checklist, such as "[ ] 2. rerun j3 [YESTERDAY'S DATA]  06:00-06:02". The times are
// in minutes after six, and `notes` has the lines below it.
data Printed {
  job: Int,
  is_rerun: Bool,
  is_labeled: Bool,
  start: Int,
  finish: Int,
  notes: List<Text> = [],
}

// What there is after the steps have been followed. The lists have an item for each job.
data Morning {
  // Its result holds some of yesterday's data, or is in doubt.
  is_old: List<Bool>,
  // Its files are final, so they can be used.
  is_ready: List<Bool>,
  // The steps that were taken, by job and in order.
  steps: Map<Int, Printed> = Map(),
}

fn check_checklist(her: Operator) {
  lines = checklist.lines(her.app.night, her.app.plan, six_o_clock())
  morning = follow(her, printed_steps(lines))
  for job in her.model.numbers() {
    check_not_run(her, morning, job, lines.first_where(line => line.starts_with("  - j{job}")))
    expect lines.filter(line => line.starts_with("  j{job}, due"))
      == deadline_lines(her.model, morning, job)
  }

  // She's asked about just those unsafe jobs that would otherwise be run now.
  unanswered = her.model.numbers().filter(job => is_unanswered(her, morning, job))
  expect numbers_of(her.app.night, her.app.unsafe_jobs)
    == (her.answers.keys() + unanswered).sorted()

  undecided =
    her.model.numbers().filter(job => her.model.is_cause(job) and not her.choices.has(job))
  open = lines.get(3)?.strip_prefix("INCOMPLETE. Still to decide or confirm: ") else ""
  expect numbers_in(open) == (undecided + unanswered).sorted()
}

// Reads a list of names such as "j3, j1", and sorts it.
fn numbers_in(names: Str) -> List<Int> {
  names.replace(",", "").words().map(name => number_of(name)).sorted()
}

fn printed_steps(lines: [Text]) -> List<Printed> {
  var steps = List<Printed>()
  for line in lines {
    if line.starts_with("       ") { steps[steps.size - 1].notes.push(line.trim()) }
    words = (line.strip_prefix("[ ] ") else continue).words().list()
    expect words[0] == "{steps.size + 1}."
    (start, finish) = words[words.size - 1].cut('-')
    steps.push(Printed {
      job: number_of(words[2]),
      is_rerun: words[1] == "rerun",
      is_labeled: line.contains(label),
      start: minutes_after_six(start),
      finish: minutes_after_six(finish else start),
    })
  }

  steps
}

fn minutes_after_six(clock: Str) -> Int {
  clock.strip_prefix("06:")?.to_int() else panic("{clock} is too late for a sample")
}

// Does each step in turn, and checks that it's safe to do and rightly described.
fn follow(her: Operator, steps: [Printed]) -> Morning {
  model = her.model
  var morning = Morning {
    is_old: model.numbers().map(job => read_old_data(model, job) or model.is_in_doubt(job)),
    is_ready: model.numbers().map(job => stands(her, job)),
  }

  for step in steps {
    job = model.jobs[step.job]
    expect not morning.is_ready[step.job]
    if step.is_rerun {
      expect not job.is_unsafe or her.answers.get(step.job) == :confirmed
      expect not model.is_cause(step.job) or her.choices.get(step.job) == :rerun
      expect job.feeders.all(feeder => morning.is_ready[feeder])
      expect step.start
        == (job.feeders.filter_map(at => morning.steps.get(at)?.finish).max() else 0)
      expect step.finish == step.start + job.minutes

      // A rerun ends any doubt about the job's own files, but leaves old data in one that it reads.
      morning.is_old[step.job] = read_old_data(model, step.job)
      morning.is_old[step.job] = job.uses.any(file => holds_old_data(model, morning, file))
    } else {
      expect her.choices.get(step.job) == :yesterday and step.start == 0
      morning.is_old[step.job] = true
    }

    expect step.is_labeled == morning.is_old[step.job]
    check_notes(model, morning, step)
    morning.is_ready[step.job] = true
    morning.steps[step.job] = step
  }

  morning
}

fn holds_old_data(model: Model, morning: Morning, file: Text) -> Bool {
  model.numbers().any(job => model.jobs[job].produces.has(file) and morning.is_old[job])
}

// A later attempt replaces an earlier one's work, unless the job updates a file in place.
pub fn read_old_data(model: Model, job: Int) -> Bool {
  model.jobs[job].outcome is :ran_early
    or model.jobs[job].has_updated_early
    or ((model.has_result(job) or model.jobs[job].has_updated) and model.numbers().any(source => {
      (model.has_failed(source) or model.jobs[source].has_updated_early)
        and model.leads_to(source, job, _ => true)
    }))
}

// Returns whether last night's result is the final one.
fn stands(her: Operator, job: Int) -> Bool {
  her.answers.get(job) == :keep
    or (not her.model.has_failed(job) and her.model.jobs[job].feeders.all(at => stands(her, at)))
}

fn check_notes(model: Model, morning: Morning, step: Printed) {
  job = model.jobs[step.job]
  done = morning.steps.keys()
  var expected = List<Text>()
  if step.is_rerun {
    waits_for = job.feeders.filter_map(feeder => done.find(feeder)).sorted().map(at => "{at + 1}")
    if not waits_for.is_empty() { expected.push("After {waits_for.join(", ")}.") }
  } else if job.produces.is_empty() {
    expected.push("It has no files to restore, so go on without it.")
  } else {
    expected.push("Don't run it. Put yesterday's {job.produces.join(", ")} in place.")
  }

  if not model.has_failed(step.job) {
    changed = job.uses.filter(file => done.any(other => model.jobs[other].produces.has(file)))
    expected.push("It SUCCEEDED last night, but its inputs change: {changed.join(", ")}.")
  } else if model.is_cause(step.job)
      or job.outcome is :unfinished | :ran_early
      or model.is_in_doubt(step.job) {
    expect step.notes.any(note => note.starts_with("Last night it {job.outcome.description}"))
  }

  if model.is_in_doubt(step.job) and job.is_unsafe { expected.push(job.warnings().join(" ")) }

  if step.is_rerun and old_update(model, step.job) is some(note) {
    expected.push("{note}, and a rerun doesn't take it out.")
  }

  if step.is_rerun and job.is_unsafe {
    expected.push("UNSAFE TO REPEAT. The operator has confirmed this run.")
  }

  expect step.notes.filter(note => not note.starts_with("Last night it")) == expected
}

fn old_update(model: Model, job: Int) -> Text? {
  own = model.jobs[job].uses.filter(file => model.jobs[job].produces.has(file))
  if own.is_empty() or not read_old_data(model, job) { return none }
  "It put yesterday's data into {own.join(", ")}"
}

// Whatever is still wrong afterward is listed, and couldn't have been done.
fn check_not_run(her: Operator, morning: Morning, job: Int, line: Text?) {
  is_wrong = not morning.is_ready[job] or morning.is_old[job] or is_stale(her.model, morning, job)
  expect (line is not none) == (is_wrong and not morning.steps.has(job))
  listed = line else return
  expect listed.contains(label) == morning.is_old[job]
  expect listed.ends_with("Its result goes STALE.") == is_stale(her.model, morning, job)
  expect her.choices.get(job) != :yesterday
  expect match old_update(her.model, job) {
    some(note) => listed.contains(" {note}.")
    none => not listed.contains("It put")
  }

  reason: Str = if morning.is_ready[job] {
    if her.answers.has(job) { "last night's result is kept" } else { "inputs stay as they are" }
  } else if her.choices.get(job) == :hold {
    ": held."
  } else if her.model.is_cause(job) and not her.choices.has(job) {
    ": undecided."
  } else if is_unanswered(her, morning, job) {
    "not confirmed"
  } else {
    awaited = her.model.jobs[job].feeders.filter(feeder => not morning.is_ready[feeder])
    expect not awaited.is_empty()
    expect numbers_in(listed.cut_text(": waits for ").1?.cut('.').0 else "") == awaited
    ": waits for j"
  }

  expect listed.contains(reason)
}

// Returns whether a step has replaced a file that went into this job's result last night.
fn is_stale(model: Model, morning: Morning, job: Int) -> Bool {
  morning.steps.keys().any(changed => model.leads_to(changed, job, at => model.has_result(at)))
}

fn is_unanswered(her: Operator, morning: Morning, job: Int) -> Bool {
  her.model.jobs[job].is_unsafe
    and not her.answers.has(job)
    and not morning.is_ready[job]
    and (not her.model.is_cause(job) or her.choices.get(job) == :rerun)
    and her.model.jobs[job].feeders.all(feeder => morning.is_ready[feeder])
}

fn deadline_lines(model: Model, morning: Morning, job: Int) -> List<Text> {
  due = model.jobs[job].due else return []
  outlook: Text = match morning.steps.get(job) {
    none => if morning.is_ready[job] { "done last night" } else { "NOT SCHEDULED" }
    some(step) if not step.is_rerun => "not run"
    some(step) if step.finish > due => "06:{step.finish.zero_pad(2)}, LATE by {step.finish - due}m"
    some(step) => "06:{step.finish.zero_pad(2)}, {due - step.finish}m to spare"
  }

  ["  j{job}, due 06:0{due}: {outlook}{if morning.is_old[job] { " {label}" } else { "" }}"]
}
