// An operator who drives the app on a generated night. What she has decided and marked is tracked
// here from the rules in NOTES.md, apart from the program's own record of it. Jobs go by the
// model's numbers. Her moves come from decision_moves.tests or morning_moves.tests.
import ./app { App }
import ./decisions { Answer, Choice }
import ./disk { Disk, Event }
import ./generated { Model, SampleNight, number_of, read_night }
import ./morning { MarkKind, Work }
import ./night { Night }
import ./record { Saved }
import ./samples { app_at_six, id_of, six }

pub type State = fine | kept | stopped | unconfirmed | to_do(Work) | running | done(Work)

pub type Operator {
  pub readonly model: Model,
  pub readonly app: App,
  pub readonly choices: Map<Int, Choice> = Map(),
  pub readonly answers: Map<Int, Answer> = Map(),
  pub readonly events: List<Event> = [],
  pub readonly minute: Int = 0,
  last_night: Night,
  // For each mark that can be taken back, the choices from before it.
  undoable: List<Map<Int, Choice>> = [],
}

pub fn Operator.new(samples: SampleNight) -> Operator {
  night = read_night(samples)
  Operator { model: Model.new(samples), app: app_at_six(night), last_night: night }
}

pub fn Operator.disk(self) -> Disk { Disk.after(@model, @events) }

pub fn Operator.causes(self) -> List<Int> {
  @model.numbers().filter(job => {
    @model.is_cause(job) or @events.any(event => event.job == job and event.kind is :failed)
  })
}

// Returns how each job stands.
pub fn Operator.states(self) -> List<State> {
  (disk, causes) = (@disk(), @causes())
  var states = List<State>(), stops = List<Bool>()
  for job, files in disk.files {
    feeders = @model.jobs[job].feeders
    choice = if causes.has(job) { @choices.get(job) } else { Choice.rerun }
    is_outdated = feeders.any(at => states[at] is :to_do(_) | :running or disk.is_replaced(at, job))
    is_spoiled = feeders.any(at => disk.has_failed_since(at, job) and states[at] is not :kept)
    is_behind_stop = feeders.any(at => stops[at])
    state: State = if files.running_since is not none {
      :running
    } else if files.is_from(:rerun) and not is_outdated and not is_spoiled {
      :done(:rerun)
    } else if files.is_from(:restore) and choice != :rerun {
      :done(:restore)
    } else if choice == :yesterday {
      :to_do(:restore)
    } else if choice != :rerun or is_behind_stop {
      :stopped
    } else if not @model.has_failed(job) and files.ending is none and not is_outdated {
      :fine
    } else if not @model.jobs[job].is_unsafe or @answers.get(job) == :confirmed {
      :to_do(:rerun)
    } else if @answers.has(job) {
      :kept
    } else {
      :unconfirmed
    }

    states.push(state)
    stops.push(
      state is :stopped | :unconfirmed
        or choice == :hold
        or (is_behind_stop and state is :running | :done(:rerun))
    )
  }

  states
}

// Returns the unsafe jobs that she's asked about.
pub fn Operator.asked(self) -> List<Int> {
  states = @states()
  @model.numbers().filter(job => {
    @model.jobs[job].is_unsafe and states[job] is :unconfirmed | :kept | :to_do(:rerun)
  })
}

pub fn Operator.is_locked(self, job: Int) -> Bool {
  states = @states()
  (states[job] == :done(:rerun) and @choices.get(job) != :hold)
    or @model.numbers().any(other => states[other] is :running and @is_from(job, other))
}

fn Operator.id(self, job: Int) -> Size { id_of(@app.night, "j{job}") }

pub fn Operator.steps(self) -> List<Int> {
  @app.plan.order.map(id => number_of(@app.night.jobs[id].name))
}

pub fn Operator.ready(self) -> List<Int> {
  states = @states()
  @model.numbers().filter(job => match states[job] {
    :to_do(_) if not @readers(states, job).is_empty() => false
    :running | :to_do(:restore) => true
    :to_do(:rerun) => @model.jobs[job].feeders.all(at => states[at] is :fine | :kept | :done(_))
    else => false
  })
}

// Returns the running jobs that read this one's files.
pub fn Operator.readers(self, states: [State], job: Int) -> List<Int> {
  @model.numbers()
    .filter(other => states[other] is :running and @model.jobs[other].feeders.has(job))
}

// A new attempt is a new run, so rules 1, 2 and 5 apply to it.
fn Operator.may_restart(self, job: Int) -> Bool {
  states = @states()
  states[job] is :running
    and not @model.jobs[job].is_unsafe
    and not @is_behind_stop(states, job)
    and not @model.jobs[job].feeders.any(at => states[at] is :to_do(_))
}

fn Operator.is_behind_stop(self, states: [State], job: Int) -> Bool {
  @model.jobs[job].feeders.any(at => {
    states[at] is :stopped | :unconfirmed
      or @choices.get(at) == :hold
      or (states[at] is :running | :done(:rerun) and @is_behind_stop(states, at))
  })
}

fn Operator.is_from(self, source: Int, job: Int) -> Bool {
  job == source or @model.leads_to(source, job, _ => true)
}

fn Operator.forget_answers_from(edit self, source: Int) {
  for job in @model.numbers() {
    if @is_from(source, job) { _ = @answers.swap_remove(job) }
  }
}

// Returns the cause that this row of the queue is, or is folded under.
pub fn Operator.cause_at(self, row: Size) -> Int {
  number_of(@app.night.jobs[@app.rows[row].cause.job].name)
}

pub fn Operator.select(edit self, cause: Int) { @app.select_row(@row_of(cause)) }

fn Operator.row_of(self, cause: Int) -> Size {
  @app.rows.find_where(row => row.job == @id(cause) and row.cause.job == row.job)
    else panic("j{cause} isn't in the queue")
}

pub fn Operator.toggle_fold(edit self, row: Size) {
  @app.select_row(row)
  @app.toggle_fold()
}

pub fn Operator.choose(edit self, cause: Int, choice: Choice) {
  @choose_on_row(@row_of(cause), choice)
}

pub fn Operator.choose_on_row(edit self, row: Size, choice: Choice) {
  cause = @cause_at(row)
  @app.select_row(row)
  @app.choose(choice)
  if @is_locked(cause) or @choices.get(cause) == choice { return }
  @forget_answers_from(cause)
  @choices[cause] = choice
  @undoable.clear()
}

// Decides each cause that's undecided. `choices` has an item for each job.
pub fn Operator.choose_all(edit self, choices: [Choice]) {
  for job in @causes() {
    if not @choices.has(job) { @choose(job, choices[job]) }
  }
}

// Answers each job that's unconfirmed, or becomes so. `answers` has an item for each job.
pub fn Operator.answer_all(edit self, answers: [Answer]) {
  for job in @model.numbers() {
    if @states()[job] is :unconfirmed { @answer(job, answers[job]) }
  }
}

// None withdraws her answer. The screen offers to keep only a result that there is, so otherwise
// she confirms.
pub fn Operator.answer(edit self, job: Int, wanted: Answer?) {
  answer = if wanted == :keep and not @disk().files[job].has_result {
    Answer.confirmed
  } else {
    wanted
  }

  @app.select_unsafe(@app.unsafe_jobs.find(@id(job)) else panic("she isn't asked about j{job}"))
  match answer {
    some(:keep) => @app.keep()
    some(:confirmed) => {
      @app.ask_to_confirm()
      @app.confirm()
    }
    none => @app.withdraw()
  }

  // The same answer again changes nothing. A withdrawal takes the later answers with it, even if
  // this job has none.
  if @is_locked(job) or (answer is not none and @answers.get(job) == answer) { return }
  before = copy @answers
  @forget_answers_from(job)
  if answer is some(given) { @answers[job] = given }
  if @answers != before { @undoable.clear() }
}

// Makes this choice, and then does what a preview supposes. She reruns the undecided causes,
// repeats the answers that the choice didn't withdraw, and confirms the rest.
pub fn Operator.go_ahead(edit self, cause: Int, choice: Choice) {
  @choose(cause, choice)
  answers = @model.numbers().map(job => @answers.get(job) else :confirmed)
  @choose_all([:rerun; 7])
  @answer_all(answers)
}

pub fn Operator.mark(edit self, job: Int, kind: MarkKind) {
  while @app.move_selection(-1) {}
  _ = @app.move_selection(@steps().find(job) else panic("j{job} isn't a step"))
  @app.mark(kind)
  state = @states()[job]
  if not @ready().has(job) or (kind is :started and state != :to_do(:rerun)) { return }
  if kind is :restarted and not @may_restart(job) { return }
  @undoable.push(@choices)
  work: Work = if state == :to_do(:restore) { :restore } else { :rerun }
  @events.push(Event { job, work, kind, minute: @minute })
  _ = @answers.swap_remove(job)
  if kind is :failed {
    _ = @choices.swap_remove(job)
    @forget_answers_from(job)
  }
}

pub fn Operator.undo(edit self) {
  @app.undo()
  @choices = @undoable.pop() else return
  _ = @events.pop()
}

pub fn Operator.wait_a_minute(edit self) {
  @minute += 1
  @app.set_start(six + 1m * @minute)
}

pub fn Operator.resume(edit self) {
  contents = Saved { inputs: [], writer: [], record: @app.record() }.encode()
  saved = Saved.decode(contents) else panic("it was just written")
  @app = App.new(@last_night, saved.record, @app.start)
  for job in @model.numbers() {
    if @answers.get(job) == :confirmed { @forget_answers_from(job) }
  }
}

// Lets a generated number pick one of these jobs.
pub fn picked(jobs: [Int], pick: u8) -> Int? {
  if jobs.is_empty() { none } else { jobs[pick % jobs.size] }
}
