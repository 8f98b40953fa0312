// The queue of causes, with their knock-on failures folded under them.
import extra/term_ui as ui
import extra/tui { Run }
import ./app { App, QueueRow }
import ./decisions { Choice }
import ./outlook { yesterday_label }
import ./styles

table key_for(choice: Choice) -> Char {
  :rerun     => 'r'
  :yesterday => 'y'
  :hold      => 'h'
}

pub fn show(edit app: App) {
  if app.rows.is_empty() {
    return ui.panel("", height: :fill, () => ui.text("No job failed."))
  }

  selected = ui.list("queue", app.rows.size, app.selected_row, at => queue_row(app, app.rows[at]))
  app.select_row(selected)
  for choice in Choice.all {
    if ui.is_pressed(:char(key_for(choice)), help: choice.name) { app.choose(choice) }
  }

  if ui.is_pressed(:enter, help: "unfold") { app.toggle_fold() }
}

fn queue_row(app: App, row: QueueRow) {
  step = app.plan.steps[row.job]
  label = if step.is_on_yesterday { " {yesterday_label}" } else { "" }
  ui.styled_text(
    runs: [
      Run { text: " {step.action.name.pad_end(12)}", style: styles.for_action(step.action) },
      Run { text: folded_name(app, row) },
      Run { text: label, style: styles.caution },
      Run { text: " {app.night.runs[row.job].describe()}", style: styles.muted },
    ],
    wraps: false,
  )
}

fn folded_name(app: App, row: QueueRow) -> Text {
  name = app.night.jobs[row.job].name
  if row.job != row.cause.job { return "    {name}" }
  if row.cause.knock_on_count == 0 { return "  {name}" }
  "{if app.unfolded.has(row.job) { "▾" } else { "▸" }} {name} (+{row.cause.knock_on_count})"
}
