// What the screen shows, and what each key does.
import extra/term_ui as ui
import extra/tui { Style }
import ./app { App }
import ./queue_view

// This runs again after every key, so the state is changed only inside a handler.
pub fn show(edit app: App) {
  header(app)
  queue_view.show(edit app)
  if ui.is_pressed(:char('q'), help: "quit") { ui.quit() }
  ui.key_help()
}

fn header(app: App) {
  failures = app.night.failure_count().with_noun("failure", "failures")
  ui.label("{failures}, {app.causes.size.with_noun("cause", "causes")}", Style { bold: true })
}
