// What the screen shows, and what each key does.
import zone { Zone }
import extra/term_ui as ui
import ./app { App, ChecklistSave, Page }
import ./checklist
import ./checklist_view
import ./confirm_view
import ./label_view
import ./outlook { Timeline }
import ./queue_view
import ./styles

// The checklist has all of the deadlines.
const max_header_deadlines = 3

// This runs again after every key, so the state is changed only inside a handler. `save` is
// given the checklist's text.
pub fn show(edit app: App, local: Zone, save: fn(Str) -> ChecklistSave) {
  // The only key that confirms a job is a capital Y.
  claim before App.confirm(_) {
    last ui.is_pressed(key, _, _) returned true and key is :char('Y')
  }

  // No step is marked while it's out of sight.
  claim before App.mark(_, _) { last checklist_view.Selection.is_in_sight(_) returned true }

  timeline = Timeline { local, start: app.start }
  header(app, timeline)
  page_tabs(edit app)
  match app.page {
    :causes => queue_view.show(edit app, timeline)
    :unsafe => confirm_view.show(edit app, timeline)
    :checklist => checklist_view.show(edit app, timeline)
  }

  if ui.is_pressed(:char('w'), help: "write checklist") {
    app.note_checklist_save(save(checklist.lines(app.night, app.plan, timeline).join("\n") + "\n"))
  }

  if ui.is_pressed(:char('q'), help: "quit") {
    if app.has_unsaved_changes or app.recording is :failed(_) {
      app.ask_to_quit()
    } else {
      ui.quit()
    }
  }

  match app.notice {
    some(:save(latest)) => show_save(app, latest)
    some(:refusal(refusal)) => checklist_view.show_refusal(app.night, refusal)
    none => {}
  }

  ui.key_help()
  match app.dialog else return {
    :confirm(job) => confirm_view.dialog(edit app, timeline, job)
    :quit => quit_dialog(edit app)
  }
}

fn show_save(app: App, save: ChecklistSave) {
  match save {
    :not_saved(reason) => ui.text("NOT WRITTEN: {reason}", styles.alarm)
    :saved(file) if app.undecided_count() + app.unconfirmed_count() > 0 => {
      ui.text("Wrote {file}, marked INCOMPLETE.", styles.caution)
    }
    :saved(file) => ui.text("Wrote {file}.", styles.good)
  }
}

fn quit_dialog(edit app: App) {
  ui.dialog("quit", "Quit?", () => {
    (warning, help) = match app.recording {
      :off => ("haven't been written to the checklist", "discard them")
      :saved | :due => ("are in the record, but not yet in the checklist", "quit")
      :failed(_) => ("aren't in the record", "discard them")
    }

    ui.text("Your latest decisions {warning}.")
    if ui.is_pressed(:char('d'), help: help) { ui.quit() }
    if ui.is_pressed(:escape, help: "go back") { app.close_dialog() }
    ui.key_help()
  })
}

fn page_tabs(edit app: App) {
  waiting = app.unconfirmed_count()
  unsafe_title = if waiting == 0 { "2 Unsafe jobs" } else { "2 Unsafe jobs ({waiting} to confirm)" }
  var position: Size = Int(app.page)
  ui.tabs("pages", ["1 Causes", unsafe_title, "3 Checklist"], edit position, takes_focus: false)
  app.page = Page.all[position]
  if ui.is_pressed(:char('1')) { app.page = :causes }
  if ui.is_pressed(:char('2')) { app.page = :unsafe }
  if ui.is_pressed(:char('3')) { app.page = :checklist }
}

fn header(app: App, timeline: Timeline) {
  ui.row(padding: (1, 0), style: styles.banner, () => {
    failures = app.failure_count().with_noun("failure", "failures")
    causes = app.causes.size.with_noun("cause", "causes")
    ui.label("{failures}, {causes}, {app.undecided_count()} undecided", styles.strong)
    ui.spacer()
    ui.label("start {timeline.format(timeline.start)}", styles.strong)
    if app.plan.minutes() > 0 {
      ui.label(", reruns end {timeline.format(timeline.after(app.plan.minutes()))}", styles.strong)
    }
  })

  if not app.night.morning.marks.is_empty() {
    done = app.plan.steps.count(step => step.action.is_done())
    running = app.plan.steps.count(step => step.action is :running)
    ui.label(" {done} done, {running} running", styles.strong)
  }

  if app.recording is :failed(reason) { ui.label(" RECORD NOT SAVED: {reason}", styles.alarm) }

  // Those that will be missed come first, so that none is hidden behind one that's met.
  deadlines =
    app.night.deadlines.sorted_by(due => not timeline.verdict(app.night, app.plan, due).is_missed())
  for deadline in deadlines.first_items(max_header_deadlines) {
    label_view.forecast_row(timeline.forecast(app.night, app.plan, deadline), indent: 1)
  }

  if deadlines.size > max_header_deadlines {
    ui.label(" and {deadlines.size - max_header_deadlines} more on the checklist", styles.muted)
  }
}
