// What the operator's decisions mean for every job.
import ./decisions { Decisions }
import ./jobs { JobId }
import ./night { Night }
import ./plan_rules { keeps_rules, passes_labels_on }

// `rewrites` is whether the job's files will change, and `blocks` is whether the jobs that use them
// have to wait.
pub table Action | rewrites: Bool | blocks: Bool {
  // It succeeded, and its inputs won't change.
  leave          | false          | false
  rerun          | true           | false
  // Yesterday's copies of its files are put in their place.
  restore        | true           | false
  // It's unsafe to repeat, so last night's result stands although its inputs change.
  keep           | false          | false
  hold           | false          | true
  undecided      | false          | true
  unconfirmed    | false          | true
  // A job that feeds it is blocking.
  blocked        | false          | true
}

pub data Step {
  action: Action,
  // In minutes from the start of the recovery. They're 0 unless it's a rerun.
  start: Int,
  finish: Int,
  // Last night's result was built, however indirectly, on a file that wasn't yet today's.
  was_on_yesterday: Bool,
  // The result that there will be after the recovery is built on yesterday's data, or is in doubt.
  // A doubt isn't part of `was_on_yesterday`, since a rerun ends it even in a file that's updated
  // in place.
  is_on_yesterday: Bool,
  // Last night's result was built, however indirectly, on a file that will now change.
  is_stale: Bool,
}

// `steps` has an item for each job. `order` lists the restores and reruns as they're to be done.
pub type Plan { pub readonly steps: List<Step>, pub readonly order: List<JobId> }

pub fn Plan.new(night: Night, decisions: Decisions) -> Plan {
  claim result.steps.size == night.jobs.size
  claim every id in 0..night.jobs.size { keeps_rules(night, decisions, result.steps, id) }
  claim every id in 0..night.jobs.size { passes_labels_on(night, result.steps, id) }

  // The order has each restore and rerun, and nothing else, once.
  claim every id, step in result.steps {
    result.order.has(id) == (step.action is :rerun | :restore)
  }

  claim every at, id in result.order {
    id < night.jobs.size and every before in 0..at { result.order[before] != id }
  }

  // No rerun is listed before a job that feeds it.
  claim every at, id in result.order {
    every later in at..result.order.size {
      not (result.steps[id].action is :rerun and night.jobs[id].feeders.has(result.order[later]))
    }
  }

  var steps = List<Step>()
  for id in 0..night.jobs.size {
    invariant every done in 0..id { keeps_rules(night, decisions, steps, done) }

    steps.push(next_step(night, decisions, steps, id))
  }

  // A feeder starts no later than the rerun that it feeds, which is why sorting puts it first.
  prove every id, step in steps {
    every feeder in night.jobs[id].feeders {
      step.action is not :rerun or steps[feeder].start <= step.start
    }
  }

  order = work_order(steps)
  Plan { steps, order }
}

// Returns the minutes until all of the reruns have finished.
pub fn Plan.minutes(self) -> Int { @steps.map(step => step.finish).max() else 0 }

// Returns the steps that have to be done before this one can be.
pub fn Plan.awaited(self, night: Night, id: JobId) -> List<JobId> {
  if @steps[id].action is not :rerun { return [] }
  night.jobs[id].feeders.filter(feeder => @steps[feeder].action.rewrites)
}

pub fn Plan.would_read_yesterday(self, night: Night, id: JobId) -> Bool {
  night.jobs[id].feeders.any(feeder => @steps[feeder].is_on_yesterday) or @has_old_update(night, id)
}

// Last night the job put yesterday's data into a file that it updates in place.
pub fn Plan.has_old_update(self, night: Night, id: JobId) -> Bool {
  @steps[id].was_on_yesterday and not night.jobs[id].updated_files().is_empty()
}

// Returns the unsafe jobs that are ready to be run again, whether or not they've been answered.
pub fn Plan.unsafe_jobs(self, night: Night) -> List<JobId> {
  ready = @jobs_where(step => step.action is :rerun | :keep | :unconfirmed)
  ready.filter(id => night.jobs[id].is_unsafe)
}

pub fn Plan.jobs_where(self, test: fn(Step) -> Bool) -> List<JobId> {
  var ids = List<JobId>()
  for id, step in @steps {
    if test(step) { ids.push(id) }
  }

  ids
}

// `earlier` has the steps of the jobs before this one, which include all that feed it.
fn next_step(night: Night, decisions: Decisions, earlier: [Step], id: JobId) -> Step {
  job = night.jobs[id]
  action = action_for(night, decisions, earlier, id)
  start = if action is :rerun { ready_at(earlier, job.feeders) } else { 0 }
  was_on_yesterday = read_old_file(night, earlier, id)
  Step {
    action,
    start,
    finish: if action is :rerun { start + job.minutes } else { 0 },
    was_on_yesterday,
    is_on_yesterday: match action {
      :restore => true
      :rerun => job.feeders.any(feeder => earlier[feeder].is_on_yesterday)
        or (was_on_yesterday and not job.updated_files().is_empty())
      :leave | :keep | :hold | :undecided | :unconfirmed | :blocked =>
        was_on_yesterday or night.is_in_doubt(id)
    },
    is_stale: night.has_result(id)
      and job.feeders.any(feeder => earlier[feeder].action.rewrites or earlier[feeder].is_stale),
  }
}

// Only the last attempt counts, except in a file that's updated in place, which holds the work of
// every attempt that succeeded.
fn read_old_file(night: Night, earlier: [Step], id: JobId) -> Bool {
  (job, run) = (night.jobs[id], night.runs[id])
  has_old_feeder =
    job.feeders.any(feeder => night.has_failed(feeder) or earlier[feeder].was_on_yesterday)
  if night.has_result(id) and (run.outcome is :ran_early or has_old_feeder) { return true }
  timing = run.first_success else return false
  (timing is :early or has_old_feeder) and not job.updated_files().is_empty()
}

fn action_for(night: Night, decisions: Decisions, earlier: [Step], id: JobId) -> Action {
  if night.is_cause(id) {
    match decisions.choices.get(id) else return :undecided {
      :hold => return :hold
      :yesterday => return :restore
      :rerun => {}
    }
  }

  job = night.jobs[id]
  if job.feeders.any(feeder => earlier[feeder].action.blocks) { return :blocked }
  has_new_input = job.feeders.any(feeder => earlier[feeder].action.rewrites)
  if not night.has_failed(id) and not has_new_input { return :leave }
  if not job.is_unsafe { return :rerun }
  answer = decisions.answers.get(id) else return :unconfirmed
  match answer {
    :confirmed => :rerun
    :keep => if night.has_result(id) { :keep } else { :unconfirmed }
  }
}

fn ready_at(earlier: [Step], feeders: [JobId]) -> Int {
  claim result >= 0 and every feeder in feeders { earlier[feeder].finish <= result }
  claim result == 0 or any feeder in feeders { earlier[feeder].finish == result }

  var ready = 0
  for feeder in feeders { ready = max(ready, earlier[feeder].finish) }
  ready
}

// The position breaks a tie, which puts a feeder that takes no time before the jobs that it feeds.
fn work_order(steps: [Step]) -> List<JobId> {
  claim every id, step in steps { result.has(id) == step.action.rewrites }
  claim every at, id in result {
    id < steps.size and every before in 0..at { result[before] != id }
  }

  claim every at, id in result {
    every later in at..result.size {
      steps[id].start < steps[result[later]].start
        or (steps[id].start == steps[result[later]].start and id <= result[later])
    }
  }

  var order = List<JobId>()
  for id, step in steps {
    if step.action.rewrites { order.push(id) }
  }

  order.sort_by(id => (steps[id].start, id))
  order
}
