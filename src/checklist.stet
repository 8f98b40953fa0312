// The recovery checklist, as it's shown and saved.
import printf
import ./history
import ./jobs { JobId }
import ./night { Night }
import ./outlook { Timeline, yesterday_label }
import ./plan { Plan }

const indent = "       "

// `job` is that of the step which begins on this line.
pub data Line { text: Text, job: JobId? = none }

pub fn lines(night: Night, plan: Plan, timeline: Timeline) -> List<Text> {
  linked_lines(night, plan, timeline).map(line => line.text)
}

pub fn linked_lines(night: Night, plan: Plan, timeline: Timeline) -> List<Line> {
  var out = plain(introduction(night, plan, timeline))
  deadlines = night.deadlines.map(deadline => {
    "  {timeline.forecast(night, plan, deadline).labeled_text()}"
  })

  add_section(edit out, "DEADLINES", plain(deadlines))
  add_section(edit out, "STEPS, IN ORDER", steps(night, plan, timeline))
  add_section(edit out, "NOT TO BE RUN", plain(not_run(night, plan, timeline)))
  add_section(
    edit out,
    "TAKEN TO BE UP TO DATE, SINCE NO JOB PRODUCES THEM",
    plain(outside_files(night)),
  )

  // Names and messages come from files, and this text may be printed on a terminal.
  for edit line in out { line.text = printf.replace_control_chars(line.text) }
  out
}

fn plain(take texts: List<Text>) -> List<Line> {
  var out = List<Line>()
  for text in take texts { out.push(Line { text }) }
  out
}

fn add_section(edit out: List<Line>, title: Str, take body: List<Line>) {
  if body.is_empty() { return }
  out.append(plain(["", title]))
  out.append(body)
}

fn introduction(night: Night, plan: Plan, timeline: Timeline) -> List<Text> {
  var out: List<Text> = [
    "RECOVERY CHECKLIST",
    "For the night that began {timeline.local.format("%Y-%m-%d %H:%M", night.began)}, with "
      + night.failure_count().with_noun("failure", "failures")
      + ".",
    "Times suppose a start at {timeline.local.format("%Y-%m-%d %H:%M", timeline.start)}.",
  ]
  open = plan.jobs_where(step => step.action is :undecided | :unconfirmed)
  if not open.is_empty() {
    out.push("INCOMPLETE. Still to decide or confirm: {night.names(open)}")
  }

  out
}

fn steps(night: Night, plan: Plan, timeline: Timeline) -> List<Line> {
  var out = List<Line>(), numbers = Map<JobId, Int>(), replaced = Set<Text>()
  for position, id in plan.order {
    numbers[id] = position + 1
    out.push(Line { text: heading(night, plan, timeline, id, position + 1), job: id })
    notes = instructions(night, plan, id, numbers) + warnings(night, plan, timeline, id, replaced)
    for note in notes { out.push(Line { text: indent + note }) }
    replaced.extend(night.jobs[id].produces)
  }

  out
}

fn heading(night: Night, plan: Plan, timeline: Timeline, id: JobId, number: Int) -> Text {
  step = plan.steps[id]
  title = "{number}. {step.action.name} {labeled_name(night, plan, id)}"
  start = timeline.format(timeline.after(step.start))
  if step.action is :restore { return "[ ] {title}  {start}" }
  "[ ] {title}  {start}-{timeline.format(timeline.after(step.finish))}"
}

// `numbers` has those of the steps so far.
fn instructions(night: Night, plan: Plan, id: JobId, numbers: Map<JobId, Int>) -> List<Text> {
  if plan.steps[id].action is :restore { return [restore_instruction(night.jobs[id].produces)] }
  earlier = night.jobs[id].feeders.filter_map(feeder => numbers.get(feeder)).sorted()
  if earlier.is_empty() { [] } else { ["After {earlier.map(n => "{n}").join(", ")}."] }
}

fn restore_instruction(files: [Text]) -> Text {
  if files.is_empty() { return "It has no files to restore, so go on without it." }
  "Don't run it. Put yesterday's {files.join(", ")} in place."
}

// `replaced` has the files of the steps before this one.
fn warnings(
  night: Night,
  plan: Plan,
  timeline: Timeline,
  id: JobId,
  replaced: Set<Text>,
) -> List<Text> {
  var out = List<Text>()
  if not night.has_failed(id) {
    changed = night.jobs[id].uses.filter(file => replaced.has(file))
    out.push("It SUCCEEDED last night, but its inputs change: {changed.join(", ")}.")
  } else if night.is_cause(id) or night.runs[id].outcome is :unfinished or night.has_result(id) {
    out.extend(last_night(night, timeline, id))
  }

  if plan.steps[id].action is :rerun and plan.has_old_update(night, id) {
    out.push("{old_update(night, id)}, and a rerun doesn't take it out.")
  }

  if night.jobs[id].is_unsafe and plan.steps[id].action is :rerun {
    out.push("UNSAFE TO REPEAT. The operator has confirmed this run.")
  }

  out
}

// Gives the last attempt, after any success that it leaves in doubt.
fn last_night(night: Night, timeline: Timeline, id: JobId) -> List<Text> {
  var out = List<Text>()
  if night.is_in_doubt(id) and history.success(night, timeline, id) is some(success) {
    out.push(success)
  }

  out.push("Last night it {night.runs[id].describe()}")
  out
}

fn old_update(night: Night, id: JobId) -> Text {
  "It put yesterday's data into {night.jobs[id].updated_files().join(", ")}"
}

fn not_run(night: Night, plan: Plan, timeline: Timeline) -> List<Text> {
  var out = List<Text>()
  for id, step in plan.steps {
    reason = reason_not_run(night, plan, id) else continue
    needs_history = step.action is :hold | :undecided or night.is_in_doubt(id)
    past = if needs_history { " {last_night(night, timeline, id).join(" ")}." } else { "" }
    update = if plan.has_old_update(night, id) { " {old_update(night, id)}." } else { "" }
    stale = if step.is_stale { " Its result goes STALE." } else { "" }
    out.push("  - {labeled_name(night, plan, id)}: {reason}.{past}{update}{stale}")
  }

  out
}

// Returns none for a job that's among the steps, or that has nothing wrong with it.
fn reason_not_run(night: Night, plan: Plan, id: JobId) -> Text? {
  match plan.steps[id].action {
    :rerun | :done | :restore | :restored => none
    :leave => if plan.steps[id].is_on_yesterday { "its inputs stay as they are" } else { none }
    :keep => "unsafe to repeat, so last night's result is kept"
    :hold => "held"
    :undecided => "undecided"
    :unconfirmed => "unsafe to repeat, and not confirmed"
    :blocked => {
      blockers = night.jobs[id].feeders.filter(feeder => plan.steps[feeder].action.blocks)
      "waits for {night.names(blockers)}"
    }
  }
}

// A misspelled file hides a link between two jobs, and this is where it shows.
fn outside_files(night: Night) -> List<Text> {
  var produced = Set<Text>(), outside = Set<Text>()
  for job in night.jobs { produced.extend(job.produces) }
  for job in night.jobs {
    outside.extend(job.uses.filter(file => not produced.has(file)))
  }

  outside.map(file => "  {file}")
}

fn labeled_name(night: Night, plan: Plan, id: JobId) -> Text {
  name = night.jobs[id].name
  if plan.steps[id].is_on_yesterday { "{name} {yesterday_label}" } else { name }
}
