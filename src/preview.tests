import ./generated { Model, SampleNight, number_of, numbers_of }
import ./decision_moves { DecisionMoves, make }
import ./operator { Operator }
import ./plan { Step }
import ./samples { example_night, id_of, names_of, night_of, six, six_o_clock }

fn letters(night: Night, decided: Decisions, choice: Choice) -> Text {
  preview = Preview.new(night, decided, id_of(night, "extract_policies"), choice, six)
  preview.forecast(night, six_o_clock(), preview.deadlines[0]).labeled_text()
}

test "a preview supposes that the open questions go ahead" {
  night = example_night()
  expect letters(night, Decisions.new(), :rerun).ends_with("08:45, LATE by 15m")
  expect letters(night, Decisions.new(), :yesterday)
    .ends_with("07:50, 40m to spare [YESTERDAY'S DATA]")
  expect letters(night, Decisions.new(), :hold).ends_with("NOT SCHEDULED")
}

test "a preview respects what's decided" {
  night = example_night()
  var decided = Decisions.new()
  decided.choose(id_of(night, "load_rating_tables"), :hold, [])
  expect letters(night, decided, :rerun).ends_with("NOT SCHEDULED")
}

test "a rerun or a workaround makes the successful results downstream stale, and a hold doesn't" {
  night = example_night()
  cause = id_of(night, "load_bank_receipts")
  preview = Preview.new(night, Decisions.new(), cause, each(Choice.rerun, Choice.yesterday), six)
  expect names_of(night, preview.stale) == "update_balances collect_direct_debits post_ledger"
  expect preview.on_yesterday.size == if preview.choice is :rerun { 0 } else { 12 }
  held = Preview.new(night, Decisions.new(), cause, :hold, six)
  expect held.stale == [] and held.stopped.size == 12
}

test "a cause isn't blamed for what lies beyond another's workaround" {
  night =
    night_of(["failed a,1,safe,,,x", "ok b,1,safe,,x,y", "failed c,1,safe,,y,z", "ok d,1,safe,,z,"])
  var decided = Decisions.new()
  decided.choose(id_of(night, "c"), :yesterday, [])
  expect names_of(night, Preview.new(night, decided, 0, :rerun, six).stale) == "b"
}

test "a hold makes nothing stale, even if another cause's rerun does" {
  night = night_of(["failed a,1,safe,,,x", "failed b,1,safe,,,y", "ok c,1,safe,,x y,"])
  expect Preview.new(night, Decisions.new(), id_of(night, "a"), :hold, six).stale == []
  expect names_of(night, Preview.new(night, Decisions.new(), id_of(night, "a"), :rerun, six).stale)
    == "c"
}

test "a cause isn't blamed for what lies beyond a job that won't run" {
  night = night_of([
    "failed a,1,safe,,,x",
    "failed held,1,safe,,,y",
    "skipped waits,1,safe,,x y,z",
    "failed other,1,safe,,,w",
    "ok report,1,safe,,z w,",
  ])
  var decided = Decisions.new()
  decided.choose(id_of(night, "held"), :hold, [])
  expect Preview.new(night, decided, id_of(night, "a"), each(Choice.all), six).stale == []
  expect names_of(night, Preview.new(night, decided, id_of(night, "other"), :rerun, six).stale)
    == "report"
}

test "a kept cause is blamed for the reruns that it lets go ahead" {
  night = night_of([
    "ok early,1,unsafe,,x,y",
    "ok late,1,safe,,,x",
    "failed load,1,safe,,y,z",
    "ok report,1,safe,,z,",
    "ok unchanged,1,safe,,y,",
  ])
  var decided = Decisions.new()
  decided.choose(id_of(night, "early"), :rerun, [])
  decided.answer(id_of(night, "early"), :keep, [])
  expect names_of(night, Preview.new(night, decided, id_of(night, "early"), :rerun, six).stale)
    == "report"
}

test "a kept cause isn't blamed for what only another cause makes stale" {
  night = night_of([
    "ok early,1,unsafe,,x,y",
    "ok late,1,safe,,,x",
    "failed other,1,safe,,,w",
    "ok report,1,safe,,y w,z",
    "ok summary,1,safe,,z,",
  ])
  var decided = Decisions.new()
  decided.choose(id_of(night, "early"), :rerun, [])
  decided.answer(id_of(night, "early"), :keep, [])
  expect Preview.new(night, decided, id_of(night, "early"), :rerun, six).stale == []
  expect names_of(night, Preview.new(night, decided, id_of(night, "other"), :rerun, six).stale)
    == "report summary"
}

test "supposing that a cause is rerun doesn't undo an answer that she gave" {
  night = night_of([
    "failed a,1,safe,,,x",
    "ok b,1,safe,,x,y",
    "failed c,1,safe,,y,z",
    "ok pay,30,unsafe,,z,",
  ])
  var decided = Decisions.new()
  decided.choose(id_of(night, "c"), :yesterday, [])
  expect Preview.new(night, decided, id_of(night, "c"), :yesterday, six).minutes == 30
  decided.answer(id_of(night, "pay"), :keep, [])
  expect Preview.new(night, decided, id_of(night, "c"), :yesterday, six).minutes == 0
}

test "each preview comes true if she goes ahead" (samples: SampleNight, moves: DecisionMoves) {
  var her = Operator.new(samples)
  check_previews(her)
  for move in moves.list() {
    make(edit her, move)
    check_previews(her)
  }
}

fn check_previews(her: Operator) {
  if her.app.rows.is_empty() { return }
  (model, night, cause) = (her.model, her.app.night, her.cause_at(her.app.selected_row))
  expect her.app.previews.map(preview => preview.choice) == [:rerun, :yesterday, :hold]
  if_held = steps_of(plan_after(her, :hold), night)
  for preview in her.app.previews {
    plan = plan_after(her, preview.choice)
    steps = steps_of(plan, night)
    stale = numbers_of(night, preview.stale)
    expect stale == model.numbers().filter(job => is_made_stale(model, steps, cause, job))

    // It misses none that a hold would have spared, unless yesterday's files will replace it
    // anyway.
    expect model.numbers().all(job => {
      stale.has(job)
        or job == cause
        or if_held[job].is_stale
        or not steps[job].is_stale
        or steps[job].action is :restore
    })

    affected = model.numbers().filter(job => {
      job == cause or model.leads_to(cause, job, at => steps[at].action is not :restore)
    })

    expect numbers_of(night, preview.on_yesterday)
      == affected.filter(job => steps[job].is_on_yesterday)
    expect numbers_of(night, preview.stopped)
      == affected.filter(job => steps[job].action is :hold | :blocked)
    expect preview.minutes == affected.map(job => plan.times[id_of(night, "j{job}")].finish).max()
    expect numbers_of(night, preview.deadlines.map(deadline => deadline.job))
      == affected.filter(job => model.jobs[job].due is not none)
    for deadline in preview.deadlines {
      expect preview.forecast(night, six_o_clock(), deadline)
        == six_o_clock().forecast(night, plan, deadline)
    }
  }
}

fn plan_after(take her: Operator, choice: Choice) -> Plan {
  her.go_ahead(her.cause_at(her.app.selected_row), choice)
  her.app.plan.value
}

// Returns the steps in order of the model's numbers.
fn steps_of(plan: Plan, night: Night) -> List<Step> {
  List.filled_by(plan.steps.size, job => plan.steps[id_of(night, "j{job}")])
}

// The choice reaches a result through jobs that will be rerun or that ran last night. If the
// cause's own result is kept, one of them has to be a failure that's rerun.
fn is_made_stale(model: Model, steps: [Step], cause: Int, job: Int) -> Bool {
  steps[job].is_stale and match steps[cause].action {
    :rerun | :restore => is_reached(model, steps, cause, job)
    :keep => model.numbers().any(failure => {
      model.has_failed(failure)
        and steps[failure].action is :rerun
        and is_reached(model, steps, cause, failure)
        and is_reached(model, steps, failure, job)
    })
    else => false
  }
}

fn is_reached(model: Model, steps: [Step], source: Int, job: Int) -> Bool {
  model.leads_to(source, job, at => {
    steps[at].action is :rerun or (model.has_result(at) and steps[at].action is not :restore)
  })
}
