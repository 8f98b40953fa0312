// The unsafe jobs that the plan would run again, and the dialog that confirms one.
import extra/term_ui as ui
import extra/tui { Run }
import ./app { App }
import ./history
import ./jobs { JobId }
import ./label_view
import ./outlook { Timeline }
import ./styles

pub fn show(edit app: App, timeline: Timeline) {
  if app.unsafe_jobs.is_empty() {
    return ui.panel("", height: :fill, () => ui.text("No unsafe job is ready to be run again."))
  }

  selected = ui.list("unsafe", app.unsafe_jobs.size, app.selected_unsafe, at => {
    job_row(app, app.unsafe_jobs[at])
  })

  app.select_unsafe(selected)
  job = app.unsafe_jobs[selected]
  ui.panel(app.night.jobs[job].name, padding: (1, 0), () => explain(app, timeline, job))
  if app.lock(job) is some(reason) { return ui.label(reason.describe(app.night), styles.caution) }

  if app.plan.steps[job].action is not :rerun and ui.is_pressed(:char('c'), help: "confirm") {
    app.ask_to_confirm()
  }

  if app.night.has_result(job) and ui.is_pressed(:char('k'), help: "keep result") { app.keep() }
  if app.decisions.answers.has(job) and ui.is_pressed(:char('u'), help: "withdraw") {
    app.withdraw()
  }
}

// Its key is a capital that does nothing elsewhere, so that a held or doubled key can't confirm.
pub fn dialog(edit app: App, timeline: Timeline, job: JobId) {
  ui.dialog("confirm", "Run {app.night.jobs[job].name} again?", width: :percent(85), () => {
    // This comes first, since the log's message can be of any length.
    if app.plan.would_read_yesterday(app.night, job) {
      ui.text("It would run on yesterday's data.", styles.alarm)
    }

    explain(app, timeline, job)
    ui.separator()
    if ui.is_pressed(:char('Y'), help: "run it again") { app.confirm() }
    if ui.is_pressed(:escape, help: "cancel") { app.close_dialog() }
    ui.key_help()
  })
}

fn job_row(app: App, job: JobId) {
  step = app.plan.steps[job]
  runs: List<Run> = [
    Run { text: " {step.action.name.pad_end(12)}", style: styles.for_action(step.action) },
    Run { text: app.night.jobs[job].name },
  ]
  ui.row(() => {
    ui.styled_text(runs, wraps: false)
    label_view.show(step.is_on_yesterday)
  })
}

// A row or a title may cut the job's name short, so here it's given in full.
fn explain(app: App, timeline: Timeline, job: JobId) {
  // A panel that's short of room cuts the end off each paragraph. So the warning begins the one
  // with the name and the message, which can be of any length.
  var runs = List<Run>()
  if history.repeat_warning(app.night, timeline, job) is some(warning) {
    runs.push(Run { text: "{warning}\n", style: styles.alarm })
  }

  attempts = history.attempts(app.night, timeline, job).join(" ")
  runs.push(Run { text: "{app.night.jobs[job].name} is marked unsafe to repeat. {attempts}." })
  ui.styled_text(runs)
  if app.night.has_result(job) {
    ui.text(
      "If its result is kept, the jobs after it go on with that, labeled as yesterday's data."
    )
  } else {
    ui.text("Check how much of its work was done. The jobs after it wait until it's confirmed.")
  }
}
