// Tries the rules from end to end on generated mornings. After each of her moves, the checklist's
// text has to say what operator.tests and disk.tests make of them.
import ./checklist
import ./decisions { Choice }
import ./disk { Disk, Event }
import ./generated { SampleNight, number_of, numbers_of, with_chain }
import ./history
import ./morning { Work }
import ./outlook { Timeline }
import ./samples { id_of, six_o_clock }
import ./shown { entry_in, label }
import ./morning_moves { MorningMoves, Move, make }
import ./operator { Operator, State }

test "the checklist agrees with a model of the files after each move of a generated morning" (
  samples: SampleNight,
  moves: MorningMoves,
) {
  var her = Operator.new(samples)
  for move in moves.list() {
    (order, marks) = (copy her.app.plan.order, her.events.size)
    make(edit her, move)
    check_checklist(her)
    check_questions(her)
    check_successes(her)
    has_marked = her.events.size > marks and her.events[marks].kind is not :failed
    if has_marked or move is :wait { expect her.app.plan.order == order }
  }
}

// Her other moves seldom leave a step running, so here she starts one after each of them.
test "a restart changes no label and no decision" (
  samples: SampleNight,
  moves: MorningMoves,
  pick: u8,
) {
  var her = Operator.new(samples)
  for move in moves.list() {
    make(edit her, move)
    make(edit her, :mark_ready(pick, :started))
    make(edit her, :wait)
    before = copy her.app
    make(edit her, :mark_ready(pick, :restarted))
    check_checklist(her)
    expect her.app.plan.steps.map(step => step.is_on_yesterday)
      == before.plan.steps.map(step => step.is_on_yesterday)
    expect her.app.decisions == before.decisions and her.app.plan.order == before.plan.order
    expect her.app.night.causes() == before.causes
  }
}

// Random moves never get this far, so she begins with fixed ones. After them j2 counts as done only
// while the result of j1 is kept, and is otherwise to be restored.
test "a step goes on running when a file before it is to be replaced" (
  samples: SampleNight,
  done_first: [Bool; 7],
  moves: [Move; 12],
) {
  var her = Operator.new(with_chain(samples))
  her.choose(0, :yesterday)
  her.choose(2, :rerun)
  her.answer(1, :keep)
  her.mark(0, :done)
  her.mark(2, :done)
  her.answer(1, :confirmed)
  her.mark(1, :failed)
  her.choose(2, :yesterday)
  her.choose(0, :rerun)
  her.choose(1, :rerun)
  her.answer(1, :keep)
  make(edit her, :decide_all([true; 7]))
  for job in 3..7 {
    if her.states()[job].is_step() {
      her.mark(job, if done_first[job] { :done } else { :started })
    }
  }

  her.mark(0, :failed)
  check_checklist(her)
  for move in moves {
    make(edit her, move)
    check_checklist(her)
  }
}

fn Operator.timeline(self) -> Timeline { Timeline { ..six_o_clock(), start: @app.start } }

fn clock(minute: Int) -> Text {
  "{(6 + minute / 60).zero_pad(2)}:{(minute % 60).zero_pad(2)}"
}

fn name(job: Int, is_labeled: Bool) -> Text {
  if is_labeled { "j{job} {label}" } else { "j{job}" }
}

fn check_checklist(her: Operator) {
  lines = checklist.lines(her.app.night, her.app.plan, her.timeline())
  states = her.states()
  (disk, ends) = follow(her, states, lines.filter(line => line.starts_with("[")))
  for job, state in states {
    is_labeled = disk.files[job].is_labeled()
    entry = lines.first_where(line => line.starts_with("  - j{job}"))
    expect (entry is not none)
      == (state is :kept | :stopped | :unconfirmed or (state is :fine and is_labeled))
    if entry is some(text) {
      expect text.starts_with("  - {name(job, is_labeled)}: ")
      expect text.ends_with("STALE.") == disk.is_stale(job)
    } else if not is_labeled {
      // Whatever she isn't warned of is a result for today, from the files as they'll finally be.
      expect disk.files[job].has_result and not disk.is_stale(job)
    }

    due = her.model.jobs[job].due else continue
    expected =
      "  j{job}, due {clock(due)}: {outlook(state, ends.get(job), disk.files[job].rerun_at, due)}"
    expect lines.has(if is_labeled { "{expected} {label}" } else { expected })
  }

  expect lines.filter(line => line.starts_with("  06:")) == marks(her)
}

// Checks each step's line, and does those that are left. Returns the files then, and when each of
// those steps ends.
fn follow(her: Operator, states: [State], headings: [Text]) -> (Disk, Map<Int, Int>) {
  var disk = her.disk(), ends = Map<Int, Int>(), seen = Set<Int>()
  for at, heading in headings {
    job = number_of(heading.cut_text(" j").1.map(rest => "j{rest[..1]}") else panic("it has a job"))
    (files, feeders, minutes) =
      (disk.files[job], her.model.jobs[job].feeders, her.model.jobs[job].minutes)
    free = her.readers(states, job).map(reader => her.end_of_run(reader)).max() else her.minute
    ready = max(feeders.filter_map(feeder => ends.get(feeder)).max() else her.minute, free)
    due = (files.running_since else ready) + minutes
    attempt = if files.attempt > 1 { ", attempt {files.attempt}" } else { "" }
    (box, work, times) = match states[job] {
      :done(work) => ("x", work, "done {clock(files.ending?.minute else panic("it ended"))}")
      :to_do(:restore) => (" ", Work.restore, clock(free))
      :to_do(:rerun) => (" ", Work.rerun, "{clock(ready)}-{clock(due)}")
      :running if due < her.minute =>
        (">", Work.rerun, "{clock(due - minutes)}-{clock(her.minute)}  overdue{attempt}")
      :running => (">", Work.rerun, "{clock(due - minutes)}-{clock(due)}  running{attempt}")
      else => panic("j{job} isn't a step")
    }

    // A running step reads the files as they are now.
    is_labeled = match states[job] {
      :done(_) => files.is_labeled()
      :running => her.disk().would_label(job, work)
      else => disk.would_label(job, work)
    }

    expect heading == "[{box}] {at + 1}. {work.name} {name(job, is_labeled)}  {times}"
    if work is :rerun {
      expect feeders.all(feeder => seen.has(feeder) or not states[feeder].is_step())
    }

    seen.add(job)
    if box == "x" { continue }
    ends[job] = if work is :restore { free } else { max(due, her.minute) }
    disk.apply(Event { job, work, kind: :done, minute: her.minute })
  }

  expect headings.size == seen.size and seen.size == states.count(state => state.is_step())

  // No step that counts as done is built directly on a file that has now been replaced.
  for job, state in states {
    if state == :done(:rerun) {
      expect not her.model.jobs[job].feeders.any(feeder => disk.is_replaced(feeder, job))
    }
  }

  (disk, ends)
}

fn Operator.end_of_run(self, job: Int) -> Int {
  since = @disk().files[job].running_since else panic("it's running")
  max(since + @model.jobs[job].minutes, @minute)
}

fn State.is_step(self) -> Bool { self is :to_do(_) | :running | :done(_) }

fn outlook(state: State, end: Int?, rerun_at: Int?, due: Int) -> Text {
  match state {
    :stopped | :unconfirmed => "NOT SCHEDULED"
    :to_do(:restore) | :done(:restore) => "not run"
    :to_do(:rerun) | :running => margin(end else panic("it's a step"), due)
    else => rerun_at.map(at => "done {margin(at, due)}") else "done last night"
  }
}

fn margin(end: Int, due: Int) -> Text {
  if end > due {
    "{clock(end)}, LATE by {span(end - due)}"
  } else {
    "{clock(end)}, {span(due - end)} to spare"
  }
}

fn span(minutes: Int) -> Text {
  if minutes < 60 { "{minutes}m" } else { "{minutes / 60}h{(minutes % 60).zero_pad(2)}m" }
}

fn marks(her: Operator) -> List<Text> {
  var disk = Disk.after(her.model, []), lines = List<Text>()
  for event in her.events {
    job = name(event.job, disk.would_label(event.job, event.work))
    lines.push("  {clock(event.minute)}  {event.kind.name}: {event.work.name} {job}")
    disk.apply(event)
  }

  lines
}

fn check_questions(her: Operator) {
  (night, disk) = (her.app.night, her.disk())
  expect numbers_of(night, her.app.causes.map(cause => cause.job)) == her.causes()
  expect numbers_of(night, her.app.unsafe_jobs) == her.asked()
  for job in her.asked() {
    id = id_of(night, "j{job}")
    expect (history.success(night, her.timeline(), id) else "") == her.latest_success(job)
    expect night.has_result(id) == disk.files[job].has_result
  }
}

// Returns what she has to be told of an unsafe job, which is nothing if it has no success.
fn Operator.latest_success(self, job: Int) -> Text {
  match @disk().files[job].rerun_at {
    some(at) => "It already succeeded at {clock(at)}."
    none => @model.jobs[job].warnings().join(" ")
  }
}

// However an unsafe job's result was lost or put in doubt, its entry gives its latest success
// unless its step is done.
fn check_successes(her: Operator) {
  text = checklist.lines(her.app.night, her.app.plan, her.timeline()).join("\n")
  for job, files in her.disk().files {
    if not her.model.jobs[job].is_unsafe or (files.has_result and not files.is_in_doubt) {
      continue
    }

    entry = entry_in(text, "j{job}")
    expect not entry.is_empty()
    told = if entry.starts_with("[x]") { "" } else { her.latest_success(job) }
    expect entry.contains(told)
    expect entry.contains("It already succeeded") == told.contains("It already succeeded")
  }
}

test "each preview comes true, however far she has got" (
  samples: SampleNight,
  moves: MorningMoves,
) {
  var her = Operator.new(samples)
  for at, move in moves.list() {
    make(edit her, move)
    causes = her.causes()
    if at % 4 != 1 or causes.is_empty() { continue }

    // While a step is running she may be unable to do what a preview supposes.
    cause = causes[at / 4 % causes.size]
    her.select(cause)
    if her.is_locked(cause) or is_held_up(her) { continue }
    for position, choice in Choice.all { check_preview(her, cause, position, choice) }
  }
}

fn is_held_up(her: Operator) -> Bool {
  states = her.states()
  her.model.numbers().any(job => her.is_locked(job) and states[job] is :stopped | :unconfirmed)
}

fn check_preview(her: Operator, cause: Int, position: Size, choice: Choice) {
  (preview, night) = (her.app.previews[position], her.app.night)
  var ahead = copy her, held = copy her
  ahead.go_ahead(cause, choice)
  held.go_ahead(cause, :hold)
  for deadline in preview.deadlines {
    expect preview.forecast(night, her.timeline(), deadline)
      == her.timeline().forecast(night, ahead.app.plan, deadline)
  }

  // It names only results that go stale, and all that a hold would spare but a restore won't
  // replace.
  for id, step in ahead.app.plan.steps {
    is_spared = step.is_stale and not held.app.plan.steps[id].is_stale
    if is_spared and not step.restores() and id != id_of(night, "j{cause}") {
      expect preview.stale.has(id)
    }

    expect step.is_stale or not preview.stale.has(id)
  }
}
