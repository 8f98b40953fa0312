// The recovery checklist, as it's shown and saved.
import printf
import ./history
import ./jobs { JobId }
import ./night { Night }
import ./outlook { Timeline, yesterday_label }
import ./plan { Plan, changes_for }

const indent = "       "
const stale_note = "Its result goes STALE."

// `job` is that of the step which begins on this line.
pub data Line { text: Text, job: JobId? = none }

pub fn lines(night: Night, plan: Plan, timeline: Timeline) -> List<Text> {
  linked_lines(night, plan, timeline).map(line => line.text)
}

pub fn linked_lines(night: Night, plan: Plan, timeline: Timeline) -> List<Line> {
  var out = plain(introduction(night, plan, timeline))
  deadlines = night.deadlines.map(deadline => {
    "  {timeline.forecast(night, plan, deadline).labeled_text()}"
  })

  add_section(edit out, "DEADLINES", plain(deadlines))
  add_section(edit out, "STEPS, IN ORDER", steps(night, plan, timeline))
  add_section(edit out, "NOT TO BE RUN", plain(not_run(night, plan, timeline)))
  add_section(edit out, "THIS MORNING", plain(marks(night, timeline)))
  add_section(
    edit out,
    "TAKEN TO BE UP TO DATE, SINCE NO JOB PRODUCES THEM",
    plain(outside_files(night)),
  )

  // Names and messages come from files, and this text may be printed on a terminal.
  for edit line in out { line.text = printf.replace_control_chars(line.text) }
  out
}

fn plain(take texts: List<Text>) -> List<Line> {
  var out = List<Line>()
  for text in take texts { out.push(Line { text }) }
  out
}

fn add_section(edit out: List<Line>, title: Str, take body: List<Line>) {
  if body.is_empty() { return }
  out.append(plain(["", title]))
  out.append(body)
}

fn introduction(night: Night, plan: Plan, timeline: Timeline) -> List<Text> {
  var out: List<Text> = [
    "RECOVERY CHECKLIST",
    "For the night that began {timeline.local.format("%Y-%m-%d %H:%M", night.began)}, with "
      + night.failure_count().with_noun("failure", "failures")
      + ".",
    "Times suppose a start at {timeline.local.format("%Y-%m-%d %H:%M", timeline.start)}.",
  ]
  open = plan.jobs_where(step => step.action is :undecided | :unconfirmed)
  if not open.is_empty() {
    out.push("INCOMPLETE. Still to decide or confirm: {night.names(open)}")
  }

  out
}

fn steps(night: Night, plan: Plan, timeline: Timeline) -> List<Line> {
  var out = List<Line>(), numbers = Map<JobId, Int>()
  replaced = replaced_files(night, plan)
  for position, id in plan.order {
    numbers[id] = position + 1
    out.push(Line { text: heading(night, plan, timeline, id, position + 1), job: id })
    notes = if plan.steps[id].action.is_done() {
      notes_when_done(night, plan, id)
    } else {
      instructions(night, plan, id, numbers) + warnings(night, plan, timeline, id, replaced)
    }

    for note in notes { out.push(Line { text: indent + note }) }
  }

  out
}

// Returns the files that will be replaced or have been, each with the job that produces it.
fn replaced_files(night: Night, plan: Plan) -> Map<Text, JobId> {
  var files = Map<Text, JobId>()
  for id, step in plan.steps {
    if not step.action.rewrites and night.progress(id).done is none { continue }
    for file in night.jobs[id].produces { files[file] = id }
  }

  files
}

fn heading(night: Night, plan: Plan, timeline: Timeline, id: JobId, number: Int) -> Text {
  (step, times) = (plan.steps[id], plan.times[id])
  work = step.action.work else panic("the order has only steps")
  title = "{number}. {work.name} {labeled_name(night, plan, id)}"
  if step.action.is_done() and night.progress(id).done is some(mark) {
    return "[x] {title}  done {timeline.format(mark.at)}"
  }

  (start, finish) =
    (timeline.format(timeline.after(times.start)), timeline.format(timeline.after(times.finish)))
  if night.progress(id).running_since is some(since) {
    is_overdue = night.expected_end(id) is some(end) and timeline.start > end
    status = if is_overdue { "overdue" } else { "running" }
    restarts = night.progress(id).restarts
    attempt = if restarts > 0 { ", attempt {restarts + 1}" } else { "" }
    return "[>] {title}  {timeline.format(since)}-{finish}  {status}{attempt}"
  }

  if step.action is :restore { return "[ ] {title}  {start}" }
  "[ ] {title}  {start}-{finish}"
}

fn notes_when_done(night: Night, plan: Plan, id: JobId) -> List<Text> {
  step = plan.steps[id]
  var out = List<Text>()
  if step.stopped_by == id {
    out.push("It's held, so the steps after it that aren't done wait.")
  }

  if step.action is :done and plan.has_old_update(night, id) {
    out.push("{old_update(night, id)}.")
  }

  if step.is_stale { out.push(stale_note) }
  out
}

// `numbers` has those of the steps so far.
fn instructions(night: Night, plan: Plan, id: JobId, numbers: Map<JobId, Int>) -> List<Text> {
  step = plan.steps[id]
  var out = List<Text>()
  readers = plan.readers.of(id)
  if not readers.is_empty() {
    out.push("Wait until its files are no longer being read by {night.names(readers)}.")
  }

  if step.action is :restore { return out + [restore_instruction(night.jobs[id].produces)] }

  // A running step doesn't come after one that now has to wait for it.
  feeders = night.jobs[id].feeders.filter(feeder => {
    step.action is not :running or plan.steps[feeder].action.is_done()
  })

  earlier = feeders.filter_map(feeder => numbers.get(feeder)).sorted()
  if not earlier.is_empty() { out.push("After {earlier.map(n => "{n}").join(", ")}.") }
  out
}

fn restore_instruction(files: [Text]) -> Text {
  if files.is_empty() { return "It has no files to restore, so go on without it." }
  "Don't run it. Put yesterday's {files.join(", ")} in place."
}

fn warnings(
  night: Night,
  plan: Plan,
  timeline: Timeline,
  id: JobId,
  replaced: Map<Text, JobId>,
) -> List<Text> {
  var out = List<Text>()
  if night.has_succeeded(id) {
    changed = night.jobs[id].uses.filter(file => {
      replaced.get(file) is some(feeder)
        and feeder != id
        and changes_for(night, plan.steps, feeder, id)
    })

    when = night.progress(id).succeeded_at.map(at => "at {timeline.format(at)}") else "last night"
    out.push("It SUCCEEDED {when}, but its inputs change: {changed.join(", ")}.")
  } else {
    out.extend(history.for_entry(night, timeline, id, plan.steps[id].action))
  }

  if plan.steps[id].action is :rerun | :running and plan.has_old_update(night, id) {
    out.push("{old_update(night, id)}, and a rerun doesn't take it out.")
  }

  if night.jobs[id].is_unsafe and plan.steps[id].action is :rerun | :running {
    out.push("UNSAFE TO REPEAT. The operator has confirmed this run.")
  }

  out
}

fn old_update(night: Night, id: JobId) -> Text {
  "It put yesterday's data into {night.jobs[id].updated_files().join(", ")}"
}

fn not_run(night: Night, plan: Plan, timeline: Timeline) -> List<Text> {
  var out = List<Text>()
  for id, step in plan.steps {
    reason = reason_not_run(night, plan, id) else continue
    told = history.for_entry(night, timeline, id, step.action)
    past = if told.is_empty() { "" } else { " {told.join(" ")}." }
    update = if plan.has_old_update(night, id) { " {old_update(night, id)}." } else { "" }
    stale = if step.is_stale { " {stale_note}" } else { "" }
    out.push("  - {labeled_name(night, plan, id)}: {reason}.{past}{update}{stale}")
  }

  out
}

// Returns none for a job that's among the steps, or that has nothing wrong with it.
fn reason_not_run(night: Night, plan: Plan, id: JobId) -> Text? {
  match plan.steps[id].action {
    :rerun | :running | :done | :restore | :restored => none
    :leave => if plan.steps[id].is_on_yesterday { "its inputs stay as they are" } else { none }
    :keep if night.progress(id).succeeded_at is not none => {
      "unsafe to repeat, so this morning's result is kept"
    }
    :keep => "unsafe to repeat, so last night's result is kept"
    :hold => "held"
    :undecided => "undecided"
    :unconfirmed => "unsafe to repeat, and not confirmed"
    :blocked => {
      blockers = night.jobs[id].feeders.filter_map(feeder => plan.steps[feeder].stopped_by)
      "waits for {night.names(Set.of(blockers).keys())}"
    }
  }
}

fn marks(night: Night, timeline: Timeline) -> List<Text> {
  night.morning.marks.map(mark => {
    name = labeled(night.jobs[mark.job].name, mark.is_on_yesterday)
    "  {timeline.format(mark.at)}  {mark.kind.name}: {mark.work.name} {name}"
  })
}

// A misspelled file hides a link between two jobs, and this is where it shows.
fn outside_files(night: Night) -> List<Text> {
  var produced = Set<Text>(), outside = Set<Text>()
  for job in night.jobs { produced.extend(job.produces) }
  for job in night.jobs {
    outside.extend(job.uses.filter(file => not produced.has(file)))
  }

  outside.map(file => "  {file}")
}

fn labeled_name(night: Night, plan: Plan, id: JobId) -> Text {
  labeled(night.jobs[id].name, plan.steps[id].is_on_yesterday)
}

fn labeled(name: Str, is_on_yesterday: Bool) -> Text {
  if is_on_yesterday { "{name} {yesterday_label}" } else { name }
}
