// Presses keys on generated nights, and checks that the screen and the saved checklist say what the
// plan and the previews do. rules.tests and preview.tests check that those are right.
import ./app { App }
import ./checklist
import ./decisions { Choice }
import ./desk { Desk }
import ./generated { Model, SampleNight, number_of, read_night }
import ./history
import ./jobs { JobId }
import ./keys { down }
import ./preview { Preview }
import ./samples { id_of, six, six_o_clock }
import ./shown { label, squeezed }

table Press | keys: Str {
  rerun     | "1r"
  yesterday | "1y"
  hold      | "1h"
  next      | "1{down}"
  unfold    | "1\r"
  rerun_all | "1r{down}r{down}r"
  confirm   | "2cY"
  keep      | "2k"
  withdraw  | "2u"
  ask_next  | "2{down}"
}

test "every page shows what has been worked out" (samples: SampleNight, presses: [Press; 6]) {
  var desk = Desk.new(read_night(samples))
  for press in presses {
    _ = desk.press(press.keys)
    causes_page = desk.press("1")
    check_top(desk.app, causes_page)
    check_queue(desk.app, causes_page)
    unsafe_page = desk.press("2")
    check_unsafe_jobs(desk.app, unsafe_page)
  }

  checklist_page = desk.press("3w")
  expect desk.saved
    == checklist.lines(desk.app.night, desk.app.plan, six_o_clock()).join("\n") + "\n"
  expect checklist_page.join("\n").contains(with_readiness(desk).join("\n"))
}

// Returns the saved checklist's lines, and what the screen adds to each step.
fn with_readiness(desk: Desk) -> List<Text> {
  (night, order) = (desk.app.night, desk.app.plan.order)
  squeezed(desk.saved.lines()).map(line => {
    ["[", "]", _, work, name, ..] = line.words().list() else return line
    feeders = night.jobs[id_of(night, name)].feeders.filter(feeder => order.has(feeder))
    if work == "restore" or feeders.is_empty() { return "{line} ready" }
    "{line} waits for {night.names(feeders)}"
  })
}

fn labeled(app: App, job: JobId, text: Str) -> Text {
  if app.plan.steps[job].is_on_yesterday { "{text} {label}" } else { text }
}

fn tabs_at(screen: [Text]) -> Size {
  screen.find_where(line => line.starts_with("1 Causes")) else panic("the tabs are shown")
}

// No deadline that isn't met is hidden behind one that is, or behind a later one.
fn check_top(app: App, screen: [Text]) {
  undecided = app.causes.count(cause => not app.decisions.choices.has(cause.job))
  expect screen[0].contains(", {undecided} undecided")
  end = app.plan.order.map(job => app.plan.times[job].finish).max() else 0
  expect screen[0].ends_with(
    if end > 0 { "reruns end 06:{end.zero_pad(2)}" } else { "start 06:00" }
  )

  expect app.night.deadlines.map(deadline => deadline.due).is_sorted()
  all = app.night.deadlines.map(
    due => six_o_clock().forecast(app.night, app.plan, due).labeled_text()
  )
  missed =
    all.filter(line => not line.contains("done last night") and not line.contains("to spare"))
  var expected = missed + all.filter(line => not missed.has(line))
  expected.truncate(3)
  if all.size > 3 { expected.push("and {all.size - 3} more on the checklist") }
  expect screen[1..tabs_at(screen)] == expected
}

fn check_queue(app: App, screen: [Text]) {
  cause = app.selected_cause() else return
  for at, row in app.rows {
    line = screen[tabs_at(screen) + 1 + at]
    expect line.starts_with("{app.plan.steps[row.job].action.name} ")
    expect line.contains(" {app.night.jobs[row.job].name} ")
    expect line.contains(label) == app.plan.steps[row.job].is_on_yesterday
  }

  top = screen.find_where(line => line.starts_with("If undecided")) else panic("it's shown")
  expect screen[top - 1].contains(" {app.night.jobs[cause].name} ")
  var expected = Choice.all.flat_map(choice => {
    preview_lines(app, cause, Preview.new(app.night, app.decisions, cause, choice, six))
  })

  warning = history.repeat_warning(app.night, six_o_clock(), app.rows[app.selected_row].job)
  if warning is some(line) { expected.push(line) }
  expect screen[top + 1..screen.size - 3] == expected
}

fn preview_lines(app: App, cause: JobId, preview: Preview) -> List<Text> {
  var parts = List<Text>()
  if preview.minutes > 0 { parts.push("ends 06:{preview.minutes.zero_pad(2)}") }
  if preview.stopped.size == 1 { parts.push("1 job waits") }
  if preview.stopped.size > 1 { parts.push("{preview.stopped.size} jobs wait") }
  if preview.choice is not :hold { parts.push("{preview.stale.size} made stale") }
  if preview.on_yesterday.size > 0 {
    parts.push("{preview.on_yesterday.size} on yesterday's data")
  }

  mark = if app.decisions.choices.get(cause) == preview.choice { "●" } else { "○" }
  title = preview.choice.title
  var lines: List<Text> = ["{mark} {title[..1]} {title}: {parts.join(", ")}"]
  for deadline in preview.deadlines {
    lines.push(preview.forecast(app.night, six_o_clock(), deadline).labeled_text())
  }

  stale = preview.stale.map(job => app.night.jobs[job].name)
  if not stale.is_empty() { lines.push("Makes stale: {stale.join(", ")}") }
  lines
}

fn check_unsafe_jobs(app: App, screen: [Text]) {
  waiting = app.unsafe_jobs.count(job => not app.decisions.answers.has(job))
  count = if waiting > 0 { "({waiting} to confirm) " } else { "" }
  expect screen[tabs_at(screen)].ends_with("2 Unsafe jobs {count}3 Checklist")
  for at, job in app.unsafe_jobs {
    expect screen[tabs_at(screen) + 1 + at]
      == labeled(app, job, "{app.plan.steps[job].action.name} {app.night.jobs[job].name}")
  }
}

test "Y confirms the job that the dialog names, which warns if it'll be labeled" (
  samples: SampleNight,
  presses: [Press; 6],
) {
  var desk = Desk.new(read_night(samples))
  for press in presses {
    _ = desk.press(press.keys)
    dialog = desk.press("2c").join("\n")
    before = copy desk.app.decisions.answers
    _ = desk.press("Y")
    for id, job in desk.app.night.jobs {
      is_new = desk.app.decisions.answers.get(id) == :confirmed and before.get(id) != :confirmed
      expect is_new == dialog.contains("Run {job.name} again?")
      if not is_new { continue }
      expect desk.app.plan.steps[id].action is :rerun
      expect dialog.contains("It would run on yesterday's data.")
        == desk.app.plan.steps[id].is_on_yesterday
    }
  }
}

test "she's never asked to confirm a job without being told of its success" (samples: SampleNight) {
  // She reruns every cause, and then confirms each job that she's asked about.
  model = Model.new(samples)
  var desk = Desk.new(read_night(samples)), row = 0
  _ = desk.press("r{down}".repeat(7) + "2")
  while desk.app.unsafe_jobs.get(row) is some(id) {
    name = copy desk.app.night.jobs[id].name
    (job, has_result) = (model.jobs[number_of(name)], model.has_result(number_of(name)))
    expect desk.press("").any(line => line.contains("k keep result")) == has_result
    panel = desk.box(name)
    _ = desk.press("c")
    for text in [panel, desk.box("Run {name} again?")] {
      expect text.contains("Last night it {job.outcome.description}")
      expect text.contains("A rerun would do its work a second time.") == has_result
      expect warnings_in(text) == job.warnings()
    }

    _ = desk.press("Y")
    _ = desk.press(down)
    row += 1
  }
}

test "whatever she decides, the checklist gives both attempts of a job that's in doubt" (
  samples: SampleNight,
  presses: [Press; 6],
) {
  model = Model.new(samples)
  var desk = Desk.new(read_night(samples))
  for press in presses {
    _ = desk.press(press.keys + "w")
    for number, job in model.jobs {
      entry = desk.entry("j{number}")
      if model.is_in_doubt(number) {
        expect entry.contains("Last night it {job.outcome.description}")
      }

      expect warnings_in(entry) == if model.is_in_doubt(number) { job.warnings() } else { [] }
    }
  }
}

// Returns the sentences that give the time of an ok.
fn warnings_in(text: Str) -> List<Text> {
  sentences = text.split_text("It ").map(part => "It {part.cut('.').0}.")
  sentences.filter(sentence => sentence.contains("succeeded at") or sentence.contains("ok at"))
}
