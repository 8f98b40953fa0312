// What the operator's decisions mean for every job.
import ./decisions { Decisions }
import ./jobs { JobId }
import ./morning { Work }
import ./night { Night }
import ./plan_rules {
  is_being_read, is_timed_from_mark, keeps_rules, needs_choice, passes_labels_on,
  runs_unless_interrupted, runs_until_marked, waits_for_readers,
}

// `work` is what the job's step on the checklist is, if it has one. `rewrites` is whether the job's
// files will change, and `blocks` is whether it's stopped.
pub table Action | work: Work? | rewrites: Bool | blocks: Bool {
  // It succeeded last night, and its inputs won't change.
  leave          | none        | false          | false
  rerun          | :rerun      | true           | false
  running        | :rerun      | true           | false
  // It was rerun this morning, and its inputs won't change.
  done           | :rerun      | false          | false
  // Yesterday's copies of its files are to be put in their place, or have been.
  restore        | :restore    | true           | false
  restored       | :restore    | false          | false
  // It's unsafe to repeat, so its result stands although its inputs change.
  keep           | none        | false          | false
  hold           | none        | false          | true
  undecided      | none        | false          | true
  unconfirmed    | none        | false          | true
  // A job before it is stopped.
  blocked        | none        | false          | true
}

pub data Step {
  action: Action,
  // The job that those after this one have to wait for. A step that's running or done isn't stopped
  // itself, but it passes on a hold of its own, or one from before it.
  stopped_by: JobId?,
  // In minutes from the start. They're 0 unless it's a step that isn't done.
  start: Int,
  finish: Int,
  // When the running steps that read its files will have ended, if there are any.
  read_until: Int?,
  // When it would start if no step had been marked, which gives it a place that no mark changes.
  turn: Int,
  // The files that it has now were built, however indirectly, on one that wasn't today's.
  was_on_yesterday: Bool,
  // The result that there will be after the recovery is built on yesterday's data, or is in doubt.
  // A doubt isn't part of `was_on_yesterday`, since a rerun ends it even in a file that's updated
  // in place.
  is_on_yesterday: Bool,
  // The result that it has now was built, however indirectly, on a file that has changed or will.
  is_stale: Bool,
}

// Yesterday's files stand in for the job's, or will.
pub fn Step.restores(self) -> Bool { @action is :restore | :restored }

// `steps` has an item for each job. `order` lists the restores and reruns, done or not.
pub type Plan { pub readonly steps: List<Step>, pub readonly order: List<JobId> }

// Only a preview gives `interruptible`. If one of those jobs is running, and its choice or its
// inputs change, it's planned as if that run were given up.
pub fn Plan.new(
  night: Night,
  decisions: Decisions,
  now: Moment,
  interruptible: Set<JobId> = Set(),
) -> Plan {
  claim result.steps.size == night.jobs.size
  claim every id in 0..night.jobs.size { keeps_rules(night, decisions, result.steps, id) }
  claim every id in 0..night.jobs.size { passes_labels_on(night, result.steps, id) }
  claim every id, step in result.steps { is_timed_from_mark(night, now, step, id) }
  claim every id, step in result.steps {
    interruptible.has(id) or runs_until_marked(night, step, id)
  }

  claim every id in 0..night.jobs.size {
    runs_unless_interrupted(night, decisions, interruptible, result.steps, id)
  }

  claim every id in 0..night.jobs.size { waits_for_readers(night, result.steps, id) }

  // The order has each restore and rerun, and nothing else, once.
  claim every id, step in result.steps {
    result.order.has(id) == (step.action is :rerun | :running | :done | :restore | :restored)
  }

  claim every at, id in result.order {
    id < night.jobs.size and every before in 0..at { result.order[before] != id }
  }

  // No rerun is listed before a job that feeds it.
  claim every at, id in result.order {
    every later in at..result.order.size {
      not (result.steps[id].action is :rerun | :running | :done
        and night.jobs[id].feeders.has(result.order[later]))
    }
  }

  read_until = read_times(night, now, interruptible)
  var steps = List<Step>()
  for id in 0..night.jobs.size {
    invariant every done in 0..id { keeps_rules(night, decisions, steps, done) }

    invariant every done in 0..id {
      steps[done].read_until == read_until.get(done)
        and if steps[done].action is :running {
          steps[done].finish == minutes_left(night, now, done)
        }
    }

    // A feeder's turn is no later than that of the rerun that it feeds, so sorting puts it first.
    invariant every done in 0..id {
      steps[done].turn >= 0 and every feeder in night.jobs[done].feeders {
        steps[done].action.work is not some(:rerun) or steps[feeder].turn <= steps[done].turn
      }
    }

    steps.push(next_step(night, decisions, now, interruptible, steps, id, read_until.get(id)))
  }

  order = work_order(steps)
  Plan { steps, order }
}

// Returns the minutes until all of the reruns have finished.
pub fn Plan.minutes(self) -> Int { @steps.map(step => step.finish).max() else 0 }

// Returns the running steps that read this job's files.
pub fn Plan.readers(self, night: Night, id: JobId) -> List<JobId> {
  require @steps.size == night.jobs.size and id < @steps.size
  claim result.is_empty() == not is_being_read(night, @steps, id)

  var readers = List<JobId>()
  for other, step in @steps {
    if step.action is :running and night.jobs[other].feeders.has(id) { readers.push(other) }
  }

  readers
}

pub fn Plan.would_read_yesterday(self, night: Night, id: JobId) -> Bool {
  night.jobs[id].feeders.any(feeder => @steps[feeder].is_on_yesterday) or @has_old_update(night, id)
}

// The job has put yesterday's data into a file that it updates in place.
pub fn Plan.has_old_update(self, night: Night, id: JobId) -> Bool {
  @steps[id].was_on_yesterday and not night.jobs[id].updated_files().is_empty()
}

// Returns the unsafe jobs that are ready to be run again, whether or not they've been answered.
pub fn Plan.unsafe_jobs(self, night: Night) -> List<JobId> {
  ready = @jobs_where(step => step.action is :rerun | :keep | :unconfirmed)
  ready.filter(id => night.jobs[id].is_unsafe)
}

pub fn Plan.jobs_where(self, test: fn(Step) -> Bool) -> List<JobId> {
  var ids = List<JobId>()
  for id, step in @steps {
    if test(step) { ids.push(id) }
  }

  ids
}

// `earlier` has the steps of the jobs before this one, which include all that feed it.
fn next_step(
  night: Night,
  decisions: Decisions,
  now: Moment,
  interruptible: Set<JobId>,
  earlier: [Step],
  id: JobId,
  read_until: Int?,
) -> Step {
  proved require earlier.size == id and id < night.jobs.size
  proved require every done in 0..id { keeps_rules(night, decisions, earlier, done) }
  claim keeps_rules(night, decisions, earlier + [result], id)
  claim runs_unless_interrupted(night, decisions, interruptible, earlier + [result], id)
  claim is_timed_from_mark(night, now, result, id) and result.read_until == read_until
  claim if result.action is :running { result.finish == minutes_left(night, now, id) }

  job = night.jobs[id]

  // So a job whose feeder has failed since it was done is never taken to need nothing.
  prove every feeder in job.feeders {
    if night.progress(feeder).ended_in_failure() {
      earlier[feeder].action is :rerun | :running | :restore | :keep
        or earlier[feeder].stopped_by is not none
    }
  }

  prove every feeder in job.feeders { (earlier[feeder].stopped_by else 0) < id }

  action = action_for(night, decisions, earlier, id, interruptible.has(id))
  start = match action {
    :rerun => max(ready_at(earlier, job.feeders), read_until else 0)
    :restore => read_until else 0
    else => 0
  }

  was_on_yesterday = read_old_file(night, earlier, id)
  step = Step {
    action,
    stopped_by: stopper(night, decisions, earlier, id, action),
    start,
    finish: match action {
      :rerun => start + job.minutes
      :running => minutes_left(night, now, id)
      else => start
    },
    read_until,
    turn: if action.work is some(:rerun) { turn_after(night, earlier, job.feeders) } else { 0 },
    was_on_yesterday,
    is_on_yesterday: match action {
      :restore | :restored => true
      :rerun | :running => job.feeders.any(feeder => earlier[feeder].is_on_yesterday)
        or (was_on_yesterday and not job.updated_files().is_empty())
        or (action is :running and night.progress(id).started_on_yesterday)
      :leave | :done | :keep | :hold | :undecided | :unconfirmed | :blocked =>
        was_on_yesterday or night.is_in_doubt(id)
    },
    is_stale: night.has_result(id) and job.feeders.any(feeder => {
      changes_for(night, earlier, feeder, id) or earlier[feeder].is_stale
    }),
  }

  spec steps = earlier + [step]
  prove steps[id] == step
    and every feeder in job.feeders { feeder < id and steps[feeder] == earlier[feeder] }
  prove plan_rules.is_authorized(night, decisions, steps, id)
  prove plan_rules.counts_as_done(night, decisions, steps, id)
  prove plan_rules.follows_decisions(night, decisions, steps, id)
  prove plan_rules.passes_stops_on(night, decisions, steps, id)
  prove plan_rules.waits_for_feeders(night, steps, id)
  prove plan_rules.is_accounted_for(night, steps, id)
  prove plan_rules.is_labeled(night, steps, id)
  prove plan_rules.is_marked_stale(night, steps, id)
  step
}

// Returns whether the feeder's files will be replaced, or have been since the job's result was
// made.
pub fn changes_for(night: Night, steps: [Step], feeder: JobId, id: JobId) -> Bool {
  steps[feeder].action.rewrites or night.morning.has_replaced(feeder, id)
}

// Only the last attempt counts, except in a file that's updated in place, which holds the work of
// every attempt that succeeded.
fn read_old_file(night: Night, earlier: [Step], id: JobId) -> Bool {
  (job, run) = (night.jobs[id], night.runs[id])

  // A file is only ever replaced because it wasn't today's.
  has_old_feeder = job.feeders.any(feeder => {
    night.is_still_failed(feeder)
      or earlier[feeder].was_on_yesterday
      or earlier[feeder].action is :running
      or night.morning.has_replaced(feeder, id)
  })

  if night.progress(id).done is some(mark) {
    is_old = mark.work is :restore or mark.is_on_yesterday or has_old_feeder
    is_lost = night.is_still_failed(id) and not night.has_result(id)
    return is_old and (not is_lost or not job.updated_files().is_empty())
  }

  if night.has_result(id) and (run.outcome is :ran_early or has_old_feeder) { return true }
  timing = run.first_success else return false
  (timing is :early or has_old_feeder) and not job.updated_files().is_empty()
}

fn action_for(
  night: Night,
  decisions: Decisions,
  earlier: [Step],
  id: JobId,
  is_interruptible: Bool,
) -> Action {
  (job, progress) = (night.jobs[id], night.progress(id))
  if night.is_running(id) {
    is_outdated = (night.is_cause(id) and decisions.choices.get(id) is not some(:rerun))
      or job.feeders.any(feeder => earlier[feeder].action.rewrites)
    if not (is_interruptible and is_outdated) { return :running }
  }

  has_new_input = job.feeders.any(feeder => changes_for(night, earlier, feeder, id))
  if progress.has_done(:rerun) and not has_new_input and not job.feeders.any(feeder => {
    night.morning.has_spoiled(feeder, id) and earlier[feeder].action is not :keep
  }) {
    return :done
  }

  if night.is_cause(id) {
    is_restored = progress.has_done(:restore) and progress.running_since is none
    match decisions.choices.get(id) else return :undecided {
      :hold => return if is_restored { :restored } else { :hold }
      :yesterday => return if is_restored { :restored } else { :restore }
      :rerun => {}
    }
  }

  if job.feeders.any(feeder => earlier[feeder].stopped_by is not none) { return :blocked }
  if night.has_succeeded(id) and not has_new_input { return :leave }
  if not job.is_unsafe { return :rerun }
  answer = decisions.answers.get(id) else return :unconfirmed
  match answer {
    :confirmed => :rerun
    :keep => if night.has_result(id) { :keep } else { :unconfirmed }
  }
}

fn stopper(
  night: Night,
  decisions: Decisions,
  earlier: [Step],
  id: JobId,
  action: Action,
) -> JobId? {
  proved require earlier.size == id and id < night.jobs.size

  spec is_stopped =
    action.blocks or (decisions.choices.get(id) is some(:hold) and needs_choice(night, id))
  spec feeders = night.jobs[id].feeders
  claim match result {
    _ if is_stopped => result == id
    some(_) => action is not :restore | :restored
      and any feeder in feeders { earlier[feeder].stopped_by == result }
    none => action is :restore | :restored
      or every feeder in feeders { earlier[feeder].stopped_by is none }
  }

  if action.blocks or (decisions.choices.get(id) is some(:hold) and night.is_cause(id)) {
    return id
  }

  if action.work is some(:restore) { return none }
  for feeder in night.jobs[id].feeders {
    if earlier[feeder].stopped_by is some(stopped) { return stopped }
  }

  none
}

// For each job whose files a running step reads, returns the minutes until the last such step ends.
// One that's interruptible holds nothing up.
fn read_times(night: Night, now: Moment, interruptible: Set<JobId>) -> Map<JobId, Int> {
  claim every id, job in night.jobs {
    if night.is_running(id) and not interruptible.has(id) {
      every feeder in job.feeders {
        result.get(feeder) is some(end) and minutes_left(night, now, id) <= end
      }
    }
  }

  claim every feeder, end in result {
    any id, job in night.jobs {
      night.is_running(id)
        and not interruptible.has(id)
        and job.feeders.has(feeder)
        and minutes_left(night, now, id) == end
    }
  }

  var times = Map<JobId, Int>()
  for id, job in night.jobs {
    if not night.is_running(id) or interruptible.has(id) { continue }
    left = minutes_left(night, now, id)
    spec before = times
    for at, feeder in job.feeders {
      invariant every other, was in before { times.get(other) is some(end) and was <= end }
      invariant every other in job.feeders[..at] { times.get(other) is some(end) and left <= end }

      times[feeder] = max(times.get(feeder) else 0, left)
    }
  }

  times
}

// A step that's overdue is taken to end now.
fn minutes_left(night: Night, now: Moment, id: JobId) -> Int {
  end = night.expected_end(id) else panic("it's running")
  max((end - now).ms().ceil_div(60_000), 0)
}

fn turn_after(night: Night, earlier: [Step], feeders: [JobId]) -> Int {
  claim result >= 0 and every feeder in feeders { earlier[feeder].turn <= result }

  var turn = 0
  for feeder in feeders {
    minutes = if earlier[feeder].action.work is some(:rerun) {
      night.jobs[feeder].minutes
    } else {
      0
    }

    turn = max(turn, earlier[feeder].turn + minutes)
  }

  turn
}

fn ready_at(earlier: [Step], feeders: [JobId]) -> Int {
  claim result >= 0 and every feeder in feeders { earlier[feeder].finish <= result }
  claim result == 0 or any feeder in feeders { earlier[feeder].finish == result }

  var ready = 0
  for feeder in feeders { ready = max(ready, earlier[feeder].finish) }
  ready
}

// The position breaks a tie, which puts a feeder that takes no time before the jobs that it feeds.
fn work_order(steps: [Step]) -> List<JobId> {
  claim every id, step in steps { result.has(id) == (step.action.work is not none) }
  claim every at, id in result {
    id < steps.size and every before in 0..at { result[before] != id }
  }

  claim every at, id in result {
    every later in at..result.size {
      steps[id].turn < steps[result[later]].turn
        or (steps[id].turn == steps[result[later]].turn and id <= result[later])
    }
  }

  var order = List<JobId>()
  for id, step in steps {
    if step.action.work is not none { order.push(id) }
  }

  order.sort_by(id => (steps[id].turn, id))
  order
}
