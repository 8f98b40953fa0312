// The queue of causes, with their knock-on failures folded under them.
import extra/term_ui as ui
import extra/tui { Run, Style }
import ./app { App, QueueRow }
import ./decisions { Choice }
import ./history
import ./jobs { JobId }
import ./label_view
import ./outlook { Timeline }
import ./plan { Action }
import ./preview { Preview }
import ./styles

table key_for(choice: Choice) -> Char {
  :rerun     => 'r'
  :yesterday => 'y'
  :hold      => 'h'
}

pub fn show(edit app: App, timeline: Timeline) {
  if app.rows.is_empty() {
    return ui.panel("", height: :fill, () => ui.text("No job failed."))
  }

  selected =
    ui.list("queue", app.rows.size, app.selected_row, at => queue_row(app, timeline, app.rows[at]))
  app.select_row(selected)
  details(app, timeline, app.rows[selected])
  for choice in Choice.all {
    if ui.is_pressed(:char(key_for(choice)), help: choice.name) { app.choose(choice) }
  }

  if ui.is_pressed(:enter, help: "unfold") { app.toggle_fold() }
}

fn queue_row(app: App, timeline: Timeline, row: QueueRow) {
  step = app.plan.steps[row.job]

  // A hold still matters after the cause's own step is done.
  action = if step.stopped_by == row.job and not step.action.blocks {
    Action.hold
  } else {
    step.action
  }

  runs: List<Run> = [
    Run { text: " {action.name.pad_end(12)}", style: styles.for_action(action) },
    Run { text: folded_name(app, row) },
  ]
  latest =
    history.this_morning(app.night, timeline, row.job) else app.night.runs[row.job].describe()
  ui.row(() => {
    ui.styled_text(runs, wraps: false)
    label_view.show(step.is_on_yesterday)
    ui.label(" {latest}", styles.muted, width: :fill)
  })
}

fn folded_name(app: App, row: QueueRow) -> Text {
  name = app.night.jobs[row.job].name
  if row.job != row.cause.job { return "    {name}" }
  if row.cause.knock_on_count == 0 { return "  {name}" }
  "{if app.unfolded.has(row.job) { "▾" } else { "▸" }} {name} (+{row.cause.knock_on_count})"
}

fn details(app: App, timeline: Timeline, row: QueueRow) {
  cause = row.cause.job
  title = "{app.night.jobs[cause].name} (Tab to scroll)"
  ui.panel(title, height: :weighted(3), () => ui.scroll("details {cause}", () => {
    lock = app.lock(cause)
    if lock is some(reason) { ui.text(reason.describe(app.night), styles.caution) }
    ui.text("If undecided causes are rerun, and unsafe jobs confirmed:", styles.muted)
    for preview in app.previews {
      if lock is some(:rerun_done) and preview.choice is not :rerun { continue }
      show_preview(app, timeline, cause, preview)
    }

    if history.repeat_warning(app.night, timeline, row.job) is some(warning) {
      ui.text(warning, styles.alarm)
    }

    ui.text(history.named_attempts(app.night, timeline, row.job), styles.muted)
  }))
}

fn show_preview(app: App, timeline: Timeline, cause: JobId, preview: Preview) {
  mark = if app.decisions.choices.get(cause) == preview.choice { "●" } else { "○" }
  ui.styled_text([
    Run { text: "{mark} {key_for(preview.choice)} {preview.choice.title}", style: styles.strong },
    Run { text: ": {summary(timeline, preview)}" },
  ])
  for deadline in preview.deadlines {
    label_view.forecast_row(preview.forecast(app.night, timeline, deadline), indent: 2)
  }

  if not preview.stale.is_empty() {
    indented("Makes stale: {app.night.names(preview.stale)}", styles.caution)
  }
}

fn indented(text: Str, style: Style) {
  ui.row(() => {
    ui.label("", width: :fixed(2))
    ui.text(text, style, width: :fill)
  })
}

fn summary(timeline: Timeline, preview: Preview) -> Text {
  var parts = List<Text>()
  if preview.minutes > 0 {
    parts.push("ends {timeline.format(timeline.after(preview.minutes))}")
  }

  if not preview.stopped.is_empty() {
    parts.push(preview.stopped.size.with_noun("job waits", "jobs wait"))
  }

  if preview.choice is not :hold { parts.push("{preview.stale.size} made stale") }
  if not preview.on_yesterday.is_empty() {
    parts.push("{preview.on_yesterday.size} on yesterday's data")
  }

  parts.join(", ")
}
