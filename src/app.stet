// The state of the interface, and what the operator can do to it. This module knows nothing about
// the screen.
import ./marking { Refusal }
import ./answer_rules {
  answers_mark, confirms_only, feeds_running, spares_others, spares_running, withdraws_answers,
}
import ./decisions { Answer, Choice, Decisions }
import ./jobs { JobId }
import ./morning { Mark, MarkKind }
import ./night { Cause, Night }
import ./plan { Plan }
import ./plan_rules { adds_mark, is_being_read, is_markable, is_scheduled, is_sound }
import ./preview { Preview }
import ./record { Record }
import ./restart_rules { Planned, has_same_progress, restart_changes_only_times, stands_alike }

// A line of the queue, which is a cause itself or a failure that's shown under it.
pub data QueueRow { cause: Cause, job: JobId }

pub type Page = causes | unsafe | checklist
pub type Dialog = confirm(JobId) | quit

// How an attempt to save the checklist went.
pub type ChecklistSave = saved(file: Text) | not_saved(reason: Text)

// What the line above the help says, until it's no longer true.
pub type Notice = save(ChecklistSave) | refusal(Refusal)

// How the record stands. One that's due is saved before the screen is drawn again.
pub type Recording = off | saved | due | failed(reason: Text)

// Why what was decided for a job can't be changed.
pub type Lock = rerun_done | running(JobId)

pub fn Lock.describe(self, night: Night) -> Text {
  match self {
    :rerun_done => "Its rerun is done, so it takes no more choices."
    :running(job) => "It can't be changed while {night.jobs[job].name} is running."
  }
}

pub type App {
  pub readonly night: Frozen<Night>,
  // The time that the screen shows, which the plan counts from and a mark is given.
  pub readonly start: Moment,
  pub readonly causes: List<Cause>,
  pub readonly decisions: Decisions,
  // How many marks there were at her last choice or answer. Those can't be taken back.
  pub readonly settled_marks: Size = 0,
  // This is worked out again after each decision and mark.
  pub readonly plan: Frozen<Plan>,
  pub readonly rows: List<QueueRow> = [],
  pub readonly selected_row: Size = 0,
  pub readonly unfolded: Set<JobId> = Set(),
  // One for each choice that the selected cause has.
  pub readonly previews: List<Frozen<Preview>> = [],
  pub readonly unsafe_jobs: List<JobId> = [],
  pub readonly selected_unsafe: Size = 0,
  // The job whose step she last selected or marked, and the latest position that it had in the
  // plan's order.
  followed_job: JobId? = none,
  followed_place: Size = 0,
  pub readonly dialog: Dialog? = none,
  pub readonly notice: Notice? = none,
  pub readonly has_unsaved_changes: Bool = false,
  pub recording: Recording = :off,
  pub page: Page = :causes,
}
  // The plan is never out of date, so it keeps its rules for the decisions as they are now.
  claim @plan == Plan.new(@night, @decisions, @start)
  claim is_sound(@night, @decisions, @plan.steps) and is_scheduled(@night, @start, @plan)

  // A changed choice or answer withdraws every answer after it. `mark` has a claim of its own,
  // since using a confirmation isn't a change.
  claim every pub method except [mark] { withdraws_answers(old @night, old @decisions, @decisions) }

  // Only `mark` and `undo` change the marks, or what's decided for a running job or before it.
  claim every pub method except [mark, undo] {
    identical(@night, old @night) and spares_running(@night, old @decisions, @decisions)
  }
  claim every pub method {
    identical(@night.jobs, old @night.jobs) and identical(@night.runs, old @night.runs)
  }

  // Only an arrow or `u` takes the selection to another job.
  claim every pub method except [move_selection, undo] {
    old @followed_job is none or @followed_job == old @followed_job
  }

  // Only `confirm` can confirm a job.
  claim every pub method except [confirm] { confirms_only(none, old @decisions, @decisions) }

// Goes on from the record, which may be empty. She may have run a job without marking it, so no
// confirmation is carried over.
pub fn App.new(take night: Night, record: Record, start: Moment) -> App {
  require record.fits(night.jobs.size)
  claim every _, answer in result.decisions.answers { answer is not :confirmed }
  claim result.decisions.choices == record.decisions.choices
  claim result.night.morning.marks == record.marks

  night.set_marks(record.marks)
  var decisions = copy record.decisions
  for job, answer in record.decisions.answers {
    invariant every other, left in decisions.answers {
      record.decisions.answers.get(other) == left and (left is not :confirmed or _rest.has(other))
    }

    if answer is :confirmed { decisions.withdraw(job, night.downstream(job)) }
  }

  plan = Plan.new(night, decisions, start)
  var app = App {
    start,
    causes: night.causes(),
    decisions,
    settled_marks: record.settled_marks,
    unsafe_jobs: plan.unsafe_jobs(night),
    plan: Frozen.of(plan),
    night: Frozen.of(night),
  }

  app.list_rows()
  app.update_previews()
  app
}

pub fn App.record(self) -> Record {
  claim result.marks == @night.morning.marks and result.decisions == @decisions

  Record { decisions: @decisions, marks: @night.morning.marks, settled_marks: @settled_marks }
}

pub fn App.set_start(edit self, start: Moment) {
  if start == @start { return }
  @start = start
  @plan = Frozen.of(Plan.new(@night, @decisions, @start))
  @update_previews()
}

// This is none only if nothing failed.
pub fn App.selected_cause(self) -> JobId? { @rows.get(@selected_row)?.cause.job }

pub fn App.select_row(edit self, row: Size) {
  previous = @selected_cause()
  @selected_row = row
  if @selected_cause() != previous { @update_previews() }
}

// This includes a job that succeeded last night, and failed this morning.
pub fn App.failure_count(self) -> Size {
  @night.failure_count() + @causes.count(cause => not @night.failed_last_night(cause.job))
}

pub fn App.undecided_count(self) -> Size { @plan.steps.count(step => step.action is :undecided) }

pub fn App.lock(self, job: JobId) -> Lock? {
  claim if job < @night.jobs.size {
    (result is none)
      == not (feeds_running(@night, job)
        or (@plan.steps[job].action is :done and @plan.steps[job].stopped_by != job))
  }

  // She may have held it while its rerun was to be done again, and has to be able to lift that.
  step = @plan.steps[job]
  if step.action is :done and step.stopped_by != job { return :rerun_done }
  if @night.morning.marks.is_empty() { return none }
  at_stake = [job] + @night.downstream(job)
  :running(try at_stake.first_where(id => @night.is_running(id)))
}

// Decides the selected cause.
pub fn App.choose(edit self, choice: Choice) {
  claim if (old self).selected_cause() is some(cause) and (old self).lock(cause) is none {
    @decisions.choices.get(cause) == choice
      and spares_others(@night, cause, old @decisions, @decisions)
  }

  cause = @selected_cause() else return
  if @lock(cause) is not none { return }
  var decisions = copy @decisions
  decisions.choose(cause, choice, @night.downstream(cause))
  @decide(decisions)
}

pub fn App.unconfirmed_count(self) -> Size {
  @plan.steps.count(step => step.action is :unconfirmed)
}

pub fn App.select_unsafe(edit self, row: Size) { @selected_unsafe = row }

// Returns the selected unsafe job, if its answer can be changed.
pub fn App.job_to_answer(self) -> JobId? {
  claim match @unsafe_jobs.get(@selected_unsafe) {
    some(job) if @lock(job) is none => result == job
    else => result is none
  }

  job = try @unsafe_jobs.get(@selected_unsafe)
  if @lock(job) is none { job } else { none }
}

pub fn App.ask_to_confirm(edit self) { @dialog = :confirm(@job_to_answer() else return) }

// Confirms the job that the open dialog asks about.
pub fn App.confirm(edit self) {
  claim match old @dialog {
    some(:confirm(job)) if (old self).lock(job) is none => {
      confirms_only(job, old @decisions, @decisions)
        and @decisions.answers.get(job) is some(:confirmed)
        and spares_others(@night, job, old @decisions, @decisions)
    }
    else => confirms_only(none, old @decisions, @decisions)
  }

  if @dialog is some(:confirm(job)) and @lock(job) is none { @answer(job, :confirmed) }
  @close_dialog()
}

pub fn App.close_dialog(edit self) { @dialog = none }

pub fn App.keep(edit self) {
  claim if (old self).job_to_answer() is some(job) {
    @decisions.answers.get(job) is some(:keep)
      and spares_others(@night, job, old @decisions, @decisions)
  }

  @answer(@job_to_answer() else return, :keep)
}

pub fn App.withdraw(edit self) {
  claim if (old self).job_to_answer() is some(job) {
    not @decisions.answers.has(job) and spares_others(@night, job, old @decisions, @decisions)
  }

  job = @job_to_answer() else return
  var decisions = copy @decisions
  decisions.withdraw(job, @night.downstream(job))
  @decide(decisions)
}

fn App.answer(edit self, job: JobId, answer: Answer) {
  var decisions = copy @decisions
  decisions.answer(job, answer, @night.downstream(job))
  @decide(decisions)
}

// Returns the job of the checklist's selected step. There's none while her job is off the list.
pub fn App.selected_job(self) -> JobId? {
  claim result is none or result == (@followed_job else @plan.order.first())

  job = @followed_job else return @plan.order.first()
  if @plan.order.has(job) { job } else { none }
}

// Returns false if there's no step so far from the selected one. If none is selected, this selects
// the step that's now in its place, or else the last.
pub fn App.move_selection(edit self, steps: Int) -> Bool {
  if @plan.order.is_empty() { return false }
  previous = @selected_job()
  wanted = if previous is none { @followed_place } else { @followed_place + steps }
  @followed_place = wanted.clamp(0, @plan.order.size - 1)
  @followed_job = @plan.order[@followed_place]
  if @followed_job == previous { return false }
  if @notice is some(:refusal(_)) { @notice = none }
  true
}

// Marks the selected step, if it's ready.
pub fn App.mark(edit self, kind: MarkKind) {
  claim match (old self).selected_job() {
    some(job) if is_markable(old @night, old @plan, job, kind) => {
      adds_mark(old @night, @night, job, (old @plan).steps[job], kind, old @start)
        and answers_mark(old @night, job, kind, old @decisions, @decisions)
    }
    else => identical(@night, old @night) and identical(@decisions, old @decisions)
  }

  // A restart changes no label, and nothing that's to be done.
  claim if kind is :restarted {
    every id, step in @plan.steps { stands_alike((old @plan).steps[id], step) }
  } by {
    restart_changes_only_times((old self).planned(), @planned())
  }

  // No run of an unsafe job begins without a confirmation of its own, and no run at all on the
  // output of a job that's stopped.
  claim if kind is :started | :restarted
      and @night.morning.marks.get(old @night.morning.marks.size) is some(mark) {
    (not @night.jobs[mark.job].is_unsafe or (old @decisions).answers.get(mark.job) == :confirmed)
      and every feeder in @night.jobs[mark.job].feeders {
        (old @plan).steps[feeder].stopped_by is none
      }
  }

  // No step is begun, or done at one go, while a running one reads its files.
  claim if @night.morning.marks.get(old @night.morning.marks.size) is some(mark) {
    (old @plan).steps[mark.job].action is :running
      or not is_being_read(old @night, (old @plan).steps, mark.job)
  }

  job = @selected_job() else return
  match marking.response(@night, @plan, job, kind) {
    :accepted => @add_mark(job, kind)
    :refused(refusal) => @notice = :refusal(refusal)
    :ignored => {}
  }
}

fn App.add_mark(edit self, job: JobId, kind: MarkKind) {
  proved require job < @night.jobs.size and @plan.steps.size == @night.jobs.size
  proved require @plan.steps[job].action is :rerun | :running | :restore
  claim adds_mark(old @night, @night, job, (old @plan).steps[job], kind, old @start)
  claim answers_mark(old @night, job, kind, old @decisions, @decisions)
  claim if kind is :restarted and (old @night).is_running(job) {
    has_same_progress(old @night, @night)
  }

  step = @plan.steps[job]
  work = step.action.work else panic("only a step takes a mark")
  var night = copy @night.value, decisions = copy @decisions
  if kind is :failed {
    decisions.reopen(job, @night.downstream(job))
  } else {
    decisions.use_up(job)
  }

  night.add_mark(Mark { job, work, kind, at: @start, is_on_yesterday: step.is_on_yesterday })
  @followed_job = job
  @replan(Frozen.of(night), decisions)
  if kind is :failed { @list_causes(job) }
  @update_previews()
}

spec fn App.planned(self) -> Planned {
  Planned { night: @night.value, decisions: @decisions, steps: @plan.steps }
}

pub fn App.can_undo(self) -> Bool { @night.morning.marks.size > @settled_marks }

// Takes back the latest mark, and selects its step. A failure withdrew the job's choice and some
// answers, and only the choice comes back.
pub fn App.undo(edit self) {
  spec were = old @night.morning.marks
  claim @night.morning.marks
    == if were.size > old @settled_marks { were[..were.size - 1] } else { were }
  claim every job, answer in @decisions.answers { (old @decisions).answers.get(job) == answer }

  if not @can_undo() { return }
  marks = copy @night.morning.marks
  mark = marks[marks.size - 1]
  var night = copy @night.value, decisions = copy @decisions
  night.set_marks(marks[..marks.size - 1])
  if mark.kind is :failed and night.is_cause(mark.job) {
    choice: Choice = if mark.work is :rerun { :rerun } else { :yesterday }
    decisions.choose(mark.job, choice, @night.downstream(mark.job))
  }

  @follow(mark.job)
  @replan(Frozen.of(night), decisions)
  if mark.kind is :failed { @list_causes(mark.job) }
  @update_previews()
}

pub fn App.ask_to_quit(edit self) { @dialog = :quit }

// A record that couldn't be saved is then tried again.
pub fn App.note_checklist_save(edit self, take save: ChecklistSave) {
  if save is :saved(_) { @has_unsaved_changes = false }
  if @recording is :failed(_) { @recording = :due }
  @notice = :save(save)
}

fn App.decide(edit self, take decisions: Decisions) {
  if decisions != @decisions { @settled_marks = @night.morning.marks.size }
  @replan(@night, decisions)
  @update_previews()
}

// The marks and the decisions change only here, together with the plan.
fn App.replan(edit self, take night: Frozen<Night>, take decisions: Decisions) {
  @night = night
  @decisions = decisions
  @has_unsaved_changes = true
  if @recording is not :off { @recording = :due }
  @notice = none
  @plan = Frozen.of(Plan.new(@night, @decisions, @start))
  @unsafe_jobs = @plan.unsafe_jobs(@night)
  if @followed_job is some(job) { @follow(job) }
}

fn App.follow(edit self, job: JobId) {
  @followed_job = job
  if @plan.order.find(job) is some(place) { @followed_place = place }
}

fn App.update_previews(edit self) {
  cause = @selected_cause() else return
  @previews =
    Choice.all.map(choice => Frozen.of(Preview.new(@night, @decisions, cause, choice, @start)))
}

// Shows or hides the selected cause's knock-on failures.
pub fn App.toggle_fold(edit self) {
  cause = @selected_cause() else return
  if @unfolded.has(cause) { _ = @unfolded.swap_remove(cause) } else { @unfolded.add(cause) }
  @list_rows()
  @selected_row = @rows.find_where(row => row.job == cause) else panic("each cause has a row")
}

// Builds the queue again, and selects this job if it's a cause.
fn App.list_causes(edit self, job: JobId) {
  @causes = @night.causes()
  @list_rows()
  @selected_row = @rows.find_where(row => row.job == job and row.cause.job == job) else 0
}

fn App.list_rows(edit self) {
  @rows.clear()
  for cause in @causes {
    @rows.push(QueueRow { cause, job: cause.job })
    if not @unfolded.has(cause.job) { continue }
    for job in @night.knock_ons(cause.job) { @rows.push(QueueRow { cause, job }) }
  }
}
