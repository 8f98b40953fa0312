// What the screen shows, and what each key does.
import extra/term_ui as ui
import ./app { App }

// This runs again after every key, so the state is changed only inside a handler.
pub fn show(edit app: App) {
  jobs = app.catalog.jobs
  app.selected = ui.list("jobs", jobs.size, app.selected, id => {
    ui.label("{jobs[id].name} {app.log.runs[id].describe()}")
  })

  if ui.is_pressed(:char('q'), help: "quit") { ui.quit() }
  ui.key_help()
}
