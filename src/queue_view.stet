// The queue of causes, with their knock-on failures folded under them.
import extra/term_ui as ui
import ./app { App, QueueRow }

pub fn show(edit app: App) {
  if app.rows.is_empty() {
    return ui.panel("", height: :fill, () => ui.text("No job failed."))
  }

  selected = ui.list("queue", app.rows.size, app.selected_row, at => queue_row(app, app.rows[at]))
  app.select_row(selected)
  if ui.is_pressed(:enter, help: "unfold") { app.toggle_fold() }
}

fn queue_row(app: App, row: QueueRow) {
  name = app.night.jobs[row.job].name
  happened = app.night.runs[row.job].describe()
  if row.job != row.cause.job { return ui.label("    {name} {happened}") }

  count = row.cause.knock_on_count
  marker = if count == 0 { " " } else if app.unfolded.has(row.job) { "▾" } else { "▸" }
  folded = if count == 0 { "" } else { " (+{count})" }
  ui.label("{marker} {name}{folded} {happened}")
}
