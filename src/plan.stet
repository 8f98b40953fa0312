// What the operator's decisions mean for every job.
import ./decisions { Decisions }
import ./jobs { Job, JobId }
import ./morning { Work }
import ./night { Night }
import ./plan_rules { is_scheduled, is_sound, keeps_rules, needs_choice, passes_labels_on }
import ./schedule { Readers, Times }

// `work` is what the job's step on the checklist is, if it has one. `rewrites` is whether the job's
// files will change, and `blocks` is whether it's stopped.
pub table Action | work: Work? | rewrites: Bool | blocks: Bool {
  // It succeeded last night, and its inputs won't change.
  leave          | none        | false          | false
  rerun          | :rerun      | true           | false
  running        | :rerun      | true           | false
  // It was rerun this morning, and its inputs won't change.
  done           | :rerun      | false          | false
  // Yesterday's copies of its files are to be put in their place, or have been.
  restore        | :restore    | true           | false
  restored       | :restore    | false          | false
  // It's unsafe to repeat, so its result stands although its inputs change.
  keep           | none        | false          | false
  hold           | none        | false          | true
  undecided      | none        | false          | true
  unconfirmed    | none        | false          | true
  // A job before it is stopped.
  blocked        | none        | false          | true
}

pub fn Action.is_done(self) -> Bool { self is :done | :restored }

pub data Step {
  action: Action,
  // The job that those after this one have to wait for. A step that's running or done isn't stopped
  // itself, but it passes on a hold of its own, or one from before it.
  stopped_by: JobId?,
  // The files that it has now were built, however indirectly, on one that wasn't today's.
  was_on_yesterday: Bool,
  // The result that there will be after the recovery is built on yesterday's data, or is in doubt.
  // A doubt isn't part of `was_on_yesterday`, since a rerun ends it even in a file that's updated
  // in place.
  is_on_yesterday: Bool,
  // The result that it has now was built, however indirectly, on a file that has changed or will.
  is_stale: Bool,
}

// Yesterday's files stand in for the job's, or will.
pub fn Step.restores(self) -> Bool { @action is :restore | :restored }

// `steps` and `times` have an item for each job. `order` lists the restores and reruns, done or
// not.
pub type Plan {
  pub readonly steps: List<Step>,
  pub readonly times: List<Times>,
  pub readonly order: List<JobId>,
  pub readonly readers: Readers,
}

pub fn Plan.new(night: Night, decisions: Decisions, now: Moment) -> Plan {
  claim is_sound(night, decisions, result.steps) and is_scheduled(night, now, result)
  claim every id in 0..night.jobs.size { passes_labels_on(night, result.steps, id) }

  var steps = List<Step>()
  for id in 0..night.jobs.size {
    invariant every done in 0..id { keeps_rules(night, decisions, steps, done) }

    steps.push(next_step(night, decisions, steps, id, is_running: night.is_running(id)))
  }

  Plan.of(night, steps, now)
}

// Schedules steps that `next_step` has worked out.
pub fn Plan.of(night: Night, take steps: List<Step>, now: Moment) -> Plan {
  require steps.size == night.jobs.size
  claim result.steps == old steps and is_scheduled(night, now, result)

  readers = Readers.new(night, steps)
  times = schedule.times(night, steps, readers, now)
  order = schedule.order(night, steps)
  Plan { steps, times, order, readers }
}

// Returns the minutes until all of the reruns have finished.
pub fn Plan.minutes(self) -> Int { @times.map(times => times.finish).max() else 0 }

// Returns whether a rerun of this job would be labeled, whatever is now to be done with it.
pub fn Plan.would_read_yesterday(self, night: Night, id: JobId) -> Bool {
  reads_yesterday(night.jobs[id], @steps, @steps[id].was_on_yesterday)
}

// The job has put yesterday's data into a file that it updates in place.
pub fn Plan.has_old_update(self, night: Night, id: JobId) -> Bool {
  @steps[id].was_on_yesterday and not night.jobs[id].updated_files().is_empty()
}

// Returns the unsafe jobs that are ready to be run again, whether or not they've been answered.
pub fn Plan.unsafe_jobs(self, night: Night) -> List<JobId> {
  ready = @jobs_where(step => step.action is :rerun | :keep | :unconfirmed)
  ready.filter(id => night.jobs[id].is_unsafe)
}

pub fn Plan.jobs_where(self, test: fn(Step) -> Bool) -> List<JobId> {
  var ids = List<JobId>()
  for id, step in @steps {
    if test(step) { ids.push(id) }
  }

  ids
}

// `earlier` has the steps of the jobs before this one, which include all that feed it. A job that
// was started is planned as if that run were given up, unless `is_running`.
pub fn next_step(
  night: Night,
  decisions: Decisions,
  earlier: [Step],
  id: JobId,
  is_running: Bool,
) -> Step {
  proved require earlier.size == id and id < night.jobs.size
  proved require every done in 0..id { keeps_rules(night, decisions, earlier, done) }
  proved require night.is_running(id) or not is_running
  claim keeps_rules(night, decisions, earlier + [result], id)
  claim (result.action is :running) == is_running

  job = night.jobs[id]

  // So a job whose feeder has failed since it was done is never taken to need nothing.
  prove every feeder in job.feeders {
    if night.progress(feeder).ended_in_failure() {
      earlier[feeder].action is :rerun | :running | :restore | :keep
        or earlier[feeder].stopped_by is not none
    }
  }

  prove every feeder in job.feeders { (earlier[feeder].stopped_by else 0) < id }

  action: Action = if is_running { :running } else { action_for(night, decisions, earlier, id) }
  was_on_yesterday = read_old_file(night, earlier, id)
  step = Step {
    action,
    stopped_by: stopper(night, decisions, earlier, id, action),
    was_on_yesterday,
    is_on_yesterday: match action {
      :restore | :restored => true
      :rerun | :running => reads_yesterday(job, earlier, was_on_yesterday)
        or (action is :running and night.progress(id).started_on_yesterday)
      :leave | :done | :keep | :hold | :undecided | :unconfirmed | :blocked =>
        was_on_yesterday or night.is_in_doubt(id)
    },
    is_stale: night.has_result(id) and job.feeders.any(feeder => {
      changes_for(night, earlier, feeder, id) or earlier[feeder].is_stale
    }),
  }

  spec steps = earlier + [step]
  prove steps[id] == step
    and every feeder in job.feeders { feeder < id and steps[feeder] == earlier[feeder] }
  prove plan_rules.is_authorized(night, decisions, steps, id)
  prove plan_rules.counts_as_done(night, decisions, steps, id)
  prove plan_rules.follows_decisions(night, decisions, steps, id)
  prove plan_rules.passes_stops_on(night, decisions, steps, id)
  prove plan_rules.is_accounted_for(night, steps, id)
  prove plan_rules.is_labeled(night, steps, id)
  prove plan_rules.is_marked_stale(night, steps, id)
  step
}

// Returns whether the feeder's files will be replaced, or have been since the job's result was
// made.
pub fn changes_for(night: Night, steps: [Step], feeder: JobId, id: JobId) -> Bool {
  steps[feeder].action.rewrites or night.morning.has_replaced(feeder, id)
}

// A rerun reads its feeders' files as they will be, and those that it updates as they are now.
fn reads_yesterday(job: Job, steps: [Step], was_on_yesterday: Bool) -> Bool {
  job.feeders.any(feeder => steps[feeder].is_on_yesterday)
    or (was_on_yesterday and not job.updated_files().is_empty())
}

// Only the last attempt counts, except in a file that's updated in place, which holds the work of
// every attempt that succeeded.
fn read_old_file(night: Night, earlier: [Step], id: JobId) -> Bool {
  (job, run) = (night.jobs[id], night.runs[id])

  // A file is only ever replaced because it wasn't today's, and a running feeder is replacing its
  // files. It goes on even if the reason for its rerun has gone, and then nothing else would label
  // the results that it makes stale (`stale_results_are_labeled`).
  has_old_feeder = job.feeders.any(feeder => {
    night.is_still_failed(feeder)
      or earlier[feeder].was_on_yesterday
      or earlier[feeder].action is :running
      or night.morning.has_replaced(feeder, id)
  })

  if night.progress(id).done is some(mark) {
    is_old = mark.work is :restore or mark.is_on_yesterday or has_old_feeder
    is_lost = night.is_still_failed(id) and not night.has_result(id)
    return is_old and (not is_lost or not job.updated_files().is_empty())
  }

  if night.has_result(id) and (run.outcome is :ran_early or has_old_feeder) { return true }
  timing = run.first_success else return false
  (timing is :early or has_old_feeder) and not job.updated_files().is_empty()
}

// Returns what's to be done with a job that isn't running.
fn action_for(night: Night, decisions: Decisions, earlier: [Step], id: JobId) -> Action {
  (job, progress) = (night.jobs[id], night.progress(id))
  has_new_input = job.feeders.any(feeder => changes_for(night, earlier, feeder, id))
  if progress.has_done(:rerun) and not has_new_input and not job.feeders.any(feeder => {
    night.morning.has_spoiled(feeder, id) and earlier[feeder].action is not :keep
  }) {
    return :done
  }

  if night.is_cause(id) {
    // A run that's given up may have spoiled the restored files.
    is_restored = progress.has_done(:restore) and progress.running_since is none
    match decisions.choices.get(id) else return :undecided {
      :hold => return if is_restored { :restored } else { :hold }
      :yesterday => return if is_restored { :restored } else { :restore }
      :rerun => {}
    }
  }

  if job.feeders.any(feeder => earlier[feeder].stopped_by is not none) { return :blocked }
  if night.has_succeeded(id) and not has_new_input { return :leave }
  if not job.is_unsafe { return :rerun }
  answer = decisions.answers.get(id) else return :unconfirmed
  match answer {
    :confirmed => :rerun
    :keep => if night.has_result(id) { :keep } else { :unconfirmed }
  }
}

fn stopper(
  night: Night,
  decisions: Decisions,
  earlier: [Step],
  id: JobId,
  action: Action,
) -> JobId? {
  proved require earlier.size == id and id < night.jobs.size

  spec is_stopped =
    action.blocks or (decisions.choices.get(id) is some(:hold) and needs_choice(night, id))
  spec feeders = night.jobs[id].feeders
  claim match result {
    _ if is_stopped => result == id
    some(_) => action is not :restore | :restored
      and any feeder in feeders { earlier[feeder].stopped_by == result }
    none => action is :restore | :restored
      or every feeder in feeders { earlier[feeder].stopped_by is none }
  }

  if action.blocks or (decisions.choices.get(id) is some(:hold) and night.is_cause(id)) {
    return id
  }

  if action.work is some(:restore) { return none }
  for feeder in night.jobs[id].feeders {
    if earlier[feeder].stopped_by is some(stopped) { return stopped }
  }

  none
}
