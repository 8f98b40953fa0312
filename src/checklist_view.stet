// The checklist's page, on which she selects a step and marks it.
import extra/term_ui as ui
import extra/tui { Run, Style }
import ./marking { Refusal }
import ./night { Night }
import ./app { App }
import ./checklist { Line }
import ./jobs { JobId }
import ./morning { MarkKind }
import ./outlook { Timeline, yesterday_label }
import ./styles

const list_name = "checklist"

table key_for(kind: MarkKind) -> Char {
  :started   => 's'
  :done      => 'd'
  :failed    => 'f'
  :restarted => 'a'
}

// The selected step's line. The list can't tell us how much of an item is in view, so each row that
// this line wraps to is an item of its own. `at` is the first of those.
data Selection { job: JobId, at: Size, rows: List<List<Run>> }

pub fn show(edit app: App, timeline: Timeline) {
  lines = checklist.linked_lines(app.night, app.plan, timeline)
  ui.separator()
  var selection: Selection? = none, is_laid_out = false
  ui.with_size((columns, rows) => {
    is_laid_out = rows > 0
    selection = app.selected_job().map(job => Selection.new(app, lines, job, columns))
    show_list(app, lines, selection)
  })

  height = selection?.rows.size else 1

  // The list has no size until it's laid out, just after the page is opened.
  if ui.has_changed("laid out", "{is_laid_out}") { scroll_to_selection(app, lines, height) }

  // Beyond the first or the last step, an arrow goes on to the list and scrolls it.
  ui.intercept_keys(event => {
    has_moved = app.dialog is none and match event {
      :key(:up, :plain) => app.move_selection(-1)
      :key(:down, :plain) => app.move_selection(1)
      else => false
    }

    if has_moved { scroll_to_selection(app, lines, height) }
    has_moved
  })

  if app.can_undo() and ui.is_pressed(:char('u'), help: "undo") {
    app.undo()
    scroll_to_selection(app, checklist.linked_lines(app.night, app.plan, timeline), height)
  }

  selected = selection else return
  for kind in MarkKind.all {
    if ui.is_pressed(:char(key_for(kind)), help: help_for(app, selected.job, kind)) {
      was_in_sight = selected.is_in_sight()
      scroll_to_selection(app, lines, height)
      if was_in_sight { app.mark(kind) }
    }
  }
}

fn Selection.new(app: App, lines: [Line], job: JobId, columns: Size) -> Selection {
  at = line_of(lines, job)
  run = Run {
    text: screen_text(app, lines[at]),
    style: Style { ..style_of(lines[at]), reverse: true },
  }

  // The last column is the scroll bar's.
  Selection { job, at, rows: tui.wrap([run], max(columns - 1, 1)) }
}

// A line that's taller than the list is in sight if it's shown from its top.
pub fn Selection.is_in_sight(self) -> Bool {
  (first, end) = ui.visible_items(list_name)
  first <= @at < end and (@at + @rows.size <= end or @at == first)
}

// A key with no help is left off the help line. One that only has to wait its turn is offered.
fn help_for(app: App, job: JobId, kind: MarkKind) -> Text {
  match marking.response(app.night, app.plan, job, kind) {
    :accepted | :refused(:waits_for(_)) => if kind is :restarted { "again" } else { kind.name }
    :refused(_) | :ignored => ""
  }
}

pub fn show_refusal(night: Night, refusal: Refusal) {
  match refusal {
    :waits_for(jobs) => ui.label("Not marked: it waits for {night.names(jobs)}.", styles.alarm)
    :restart_is_unsafe =>
      not_restarted("it's unsafe to repeat. Mark it failed, choose a rerun and confirm it.")
    :restart_waits_for(job) =>
      not_restarted("a new attempt has to wait for {night.jobs[job].name}. Mark it failed first.")
  }
}

fn not_restarted(reason: Str) { ui.text("Not restarted: {reason}", styles.alarm) }

fn show_list(app: App, lines: [Line], selection: Selection?) {
  extra = (selection?.rows.size else 1) - 1
  ui.scroll_list(list_name, lines.size + extra, item => match selection {
    some(selected) if item >= selected.at => match selected.rows.get(item - selected.at) {
      some(row) => ui.styled_text(row)
      none => show_line(app, lines[item - extra])
    }
    else => show_line(app, lines[item])
  })
}

fn show_line(app: App, line: Line) { ui.text(screen_text(app, line), style_of(line)) }

fn screen_text(app: App, line: Line) -> Text {
  line.text + (line.job.map(job => readiness(app, job)) else "")
}

fn style_of(line: Line) -> Style {
  if line.text.contains(yesterday_label) { styles.caution } else { styles.plain }
}

fn readiness(app: App, job: JobId) -> Text {
  if app.plan.steps[job].action is :running { return "" }
  match marking.response(app.night, app.plan, job, :done) {
    :accepted => "  ready"
    :refused(:waits_for(jobs)) => "  waits for {app.night.names(jobs)}"
    :refused(_) | :ignored => ""
  }
}

fn line_of(lines: [Line], job: JobId) -> Size {
  lines.find_where(line => line.job == job) else panic("each step has a line")
}

// `height` is the number of rows of the line that was selected when the list was drawn.
fn scroll_to_selection(app: App, lines: [Line], height: Size) {
  at = line_of(lines, app.selected_job() else return)
  (first, end) = ui.visible_items(list_name)

  // The first and the last of those may be only partly in view.
  if at <= first or at + height >= end { ui.scroll_to(list_name, at) }
}
