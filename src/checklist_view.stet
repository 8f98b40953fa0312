// The checklist's page, on which she selects a step and marks it.
import extra/term_ui as ui
import extra/tui { Style }
import ./app { App }
import ./checklist { Line }
import ./jobs { JobId }
import ./morning { MarkKind }
import ./outlook { Timeline, yesterday_label }
import ./styles

const list_name = "checklist"

table key_for(kind: MarkKind) -> Char {
  :started   => 's'
  :done      => 'd'
  :failed    => 'f'
  :restarted => 'a'
}

pub fn show(edit app: App, timeline: Timeline) {
  lines = checklist.linked_lines(app.night, app.plan, timeline)
  ui.separator()
  ui.scroll_list(list_name, lines.size, at => show_line(app, lines[at]))

  // Beyond the first or the last step, an arrow goes on to the list and scrolls it.
  ui.intercept_keys(event => {
    has_moved = app.dialog is none and match event {
      :key(:up, :plain) => app.move_selection(-1)
      :key(:down, :plain) => app.move_selection(1)
      else => false
    }

    if has_moved { scroll_to_selection(app, lines) }
    has_moved
  })

  if app.can_undo() and ui.is_pressed(:char('u'), help: "undo") {
    app.undo()
    scroll_to_selection(app, checklist.linked_lines(app.night, app.plan, timeline))
  }

  job = app.selected_job() else return
  action = app.plan.steps[job].action
  for kind in MarkKind.all {
    if action.takes(kind) and ui.is_pressed(:char(key_for(kind)), help: help_for(app, job, kind)) {
      scroll_to_selection(app, lines)
      app.mark(kind)
    }
  }
}

// A key with no help is left off the help line.
fn help_for(app: App, job: JobId, kind: MarkKind) -> Text {
  if kind is not :restarted { return kind.name }
  if app.restart_refusal(job) is none { "again" } else { "" }
}

fn show_line(app: App, line: Line) {
  style = if line.text.contains(yesterday_label) { styles.caution } else { styles.plain }
  job = line.job else return ui.text(line.text, style)
  ui.text(line.text + readiness(app, job), Style { ..style, reverse: app.selected_job() == job })
}

fn readiness(app: App, job: JobId) -> Text {
  if app.plan.steps[job].action is not :rerun | :restore { return "" }
  awaited = app.plan.awaited(app.night, job)
  if awaited.is_empty() { "  ready" } else { "  waits for {app.night.names(awaited)}" }
}

fn scroll_to_selection(app: App, lines: [Line]) {
  job = app.selected_job() else return
  at = lines.find_where(line => line.job == job) else panic("each step has a line")
  (first, end) = ui.visible_items(list_name)

  // The first and the last of those may be only partly in view.
  if at <= first or at >= end - 1 { ui.scroll_to(list_name, at) }
}
