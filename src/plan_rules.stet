// The rules that every plan keeps. `Plan.new` and the previews claim them for each job, and the
// proofs at the end follow them along chains of any length.
import ./schedule { Times }
import ./decisions { Decisions }
import ./jobs { JobId }
import ./morning { Mark, MarkKind, Work, latest_start, start_label }
import ./night { Night }
import ./plan { Plan, Step }

// The job's latest step to end this morning failed.
spec fn failed_last(night: Night, id: JobId) -> Bool {
  night.progress(id).failure_number > night.progress(id).done_number
}

// Its latest step to end was of this kind, and was done.
spec fn did_last(night: Night, id: JobId, work: Work) -> Bool {
  not failed_last(night, id) and night.progress(id).done is some(mark) and mark.work == work
}

// Its latest attempt succeeded, last night or this morning.
pub spec fn succeeded_last(night: Night, id: JobId) -> Bool {
  did_last(night, id, :rerun)
    or (night.runs[id].outcome is :succeeded
      and night.progress(id).done is none
      and not failed_last(night, id))
}

// It has neither a success nor a restore since it last failed.
spec fn is_unrecovered(night: Night, id: JobId) -> Bool {
  not succeeded_last(night, id) and not did_last(night, id, :restore)
}

// A step of the feeder's has been done since the job's result was made.
spec fn was_replaced(night: Night, feeder: JobId, id: JobId) -> Bool {
  night.progress(feeder).done_number > night.progress(id).done_number
}

// The feeder's files have been replaced since then, or are to be.
spec fn is_new_input(night: Night, steps: [Step], feeder: JobId, id: JobId) -> Bool {
  steps[feeder].action is :rerun | :running | :restore or was_replaced(night, feeder, id)
}

// A job was marked ok, or an unsafe one has a success and its last attempt then failed or never
// ended.
spec fn is_doubtful(night: Night, id: JobId) -> Bool {
  (run, is_unsafe) = (night.runs[id], night.jobs[id].is_unsafe)
  if night.progress(id).done is some(mark) {
    return is_unsafe and mark.work is :rerun and failed_last(night, id)
  }

  run.outcome is :marked_ok
    or (is_unsafe
      and not (run.succeeded_at is none and run.marked_ok_at is none)
      and (run.outcome is :failed | :unfinished or failed_last(night, id)))
}

// It ran early last night, and no step of its own has ended since.
spec fn still_ran_early(night: Night, id: JobId) -> Bool {
  night.runs[id].outcome is :ran_early
    and night.progress(id).done is none
    and not failed_last(night, id)
}

pub spec fn left_result(night: Night, id: JobId) -> Bool {
  succeeded_last(night, id) or still_ran_early(night, id) or is_doubtful(night, id)
}

// It failed this morning, or last night when all of its feeders had succeeded.
pub spec fn needs_choice(night: Night, id: JobId) -> Bool {
  night.progress(id).failure is not none
    or (night.runs[id].outcome is not :succeeded
      and every feeder in night.jobs[id].feeders { night.runs[feeder].outcome is :succeeded })
}

// An unsafe job is scheduled only if it's confirmed.
pub spec fn is_authorized(night: Night, decisions: Decisions, steps: [Step], id: JobId) -> Bool {
  steps[id].action is not :rerun
    or not night.jobs[id].is_unsafe
    or decisions.answers.get(id) is some(:confirmed)
}

// A job that has to be rerun waits if one that feeds it is stopped, whatever she has answered.
pub spec fn waits_behind_stops(night: Night, steps: [Step], id: JobId) -> Bool {
  (action, feeders) = (steps[id].action, night.jobs[id].feeders)
  action is :running | :done | :restore | :restored | :hold | :undecided
    or (action is :blocked) == any feeder in feeders { steps[feeder].stopped_by is not none }
}

// A rerun that was marked done counts just while the files that it read stand, whatever is held. A
// restore does until its job is to be rerun.
pub spec fn counts_as_done(night: Night, decisions: Decisions, steps: [Step], id: JobId) -> Bool {
  inputs_stand = every feeder in night.jobs[id].feeders {
    not is_new_input(night, steps, feeder, id)
      and (night.progress(feeder).failure_number <= night.progress(id).done_number
        or steps[feeder].action is :keep)
  }

  (steps[id].action is :done)
      == (did_last(night, id, :rerun) and inputs_stand and steps[id].action is not :running)
    and (steps[id].action is :restored)
      == (did_last(night, id, :restore)
        and night.progress(id).running_since is none
        and needs_choice(night, id)
        and decisions.choices.get(id) is some(:yesterday | :hold))
}

// A cause whose step isn't running or done gets what was chosen for it, no job is stopped without a
// reason, and only a result that exists is kept.
pub spec fn follows_decisions(
  night: Night,
  decisions: Decisions,
  steps: [Step],
  id: JobId,
) -> Bool {
  job = night.jobs[id]
  action = steps[id].action
  choice = decisions.choices.get(id)
  answer = decisions.answers.get(id)
  is_open = needs_choice(night, id) and action is not :running | :done | :restored
  is_kept = answer is some(:keep) and left_result(night, id)
  has_reason = match action {
    :blocked => any feeder in job.feeders { steps[feeder].stopped_by is not none }
    :unconfirmed => job.is_unsafe and answer is not some(:confirmed) and not is_kept
    :keep => job.is_unsafe and is_kept
    else => true
  }

  has_reason
    and (action is :undecided) == (is_open and choice is none)
    and (action is :hold) == (is_open and choice is some(:hold))
    and (action is :restore) == (is_open and choice is some(:yesterday))
}

// A job stops those after it if it's held, undecided, unconfirmed or waiting for one that is. A
// step that's running or done passes that on, and only a restore doesn't.
pub spec fn passes_stops_on(night: Night, decisions: Decisions, steps: [Step], id: JobId) -> Bool {
  step = steps[id]
  is_stopped = step.action is :hold | :undecided | :unconfirmed | :blocked
    or (needs_choice(night, id) and decisions.choices.get(id) is some(:hold))
  is_behind_stop = step.action is not :restore | :restored
    and any feeder in night.jobs[id].feeders { steps[feeder].stopped_by is not none }
  match step.stopped_by {
    some(job) => if is_stopped { job == id } else { is_behind_stop and job < id }
    none => not is_stopped and not is_behind_stop
  }
}

// This goes by the marks alone. A step is running from its start until its next ending, and has the
// label that it was started with.
pub spec fn runs_until_marked(night: Night, step: Step, id: JobId) -> Bool {
  marks = night.morning.marks
  if latest_start(marks, id) is none { return step.action is not :running }
  step.action is :running and (step.is_on_yesterday or not start_label(marks, id))
}

// Another job is running, and uses a file that this one produces.
pub spec fn is_being_read(night: Night, steps: [Step], id: JobId) -> Bool {
  any other, reader in night.jobs {
    other != id
      and steps[other].action is :running
      and any file in reader.uses { night.jobs[id].produces.has(file) }
  }
}

// A job is left alone only if it succeeded last night and hasn't run since, and no job that feeds
// it is changed or stopped.
pub spec fn is_accounted_for(night: Night, steps: [Step], id: JobId) -> Bool {
  (steps[id].action is :leave)
    == (succeeded_last(night, id)
      and night.progress(id).done is none
      and steps[id].action is not :running
      and every feeder in night.jobs[id].feeders {
        not is_new_input(night, steps, feeder, id) and steps[feeder].stopped_by is none
      })
}

// A restored file is labeled, a rerun is labeled just if it reads a labeled file or is running from
// a labeled start, and any other result keeps the label that it was made with, or has one for being
// in doubt. A file that's updated in place keeps what any success or restore put in it.
pub spec fn is_labeled(night: Night, steps: [Step], id: JobId) -> Bool {
  step = steps[id]
  job = night.jobs[id]
  is_in_place = any file in job.uses { job.produces.has(file) }
  has_old_feeder = any feeder in job.feeders {
    is_unrecovered(night, feeder)
      or steps[feeder].was_on_yesterday
      or steps[feeder].action is :running
      or was_replaced(night, feeder, id)
  }

  last_was_old = left_result(night, id) and (night.runs[id].outcome is :ran_early or has_old_feeder)
  first_was_old = match night.runs[id].first_success {
    some(:early) => true
    some(:in_turn) => has_old_feeder
    none => false
  }

  was_old = match night.progress(id).done {
    some(mark) => (mark.work is :restore or mark.is_on_yesterday or has_old_feeder)
      and (is_in_place or left_result(night, id) or did_last(night, id, :restore))
    none => last_was_old or (is_in_place and first_was_old)
  }

  is_old = match step.action {
    :restore | :restored => true
    :rerun | :running => (is_in_place and was_old)
      or (step.action is :running and night.progress(id).started_on_yesterday)
      or any feeder in job.feeders { steps[feeder].is_on_yesterday }
    else => was_old or is_doubtful(night, id)
  }

  step.was_on_yesterday == was_old and step.is_on_yesterday == is_old
}

// A rerun can't take the label off a file by reading it. This goes by the files themselves and not
// by the feeders, so it covers a job's own file, which it finds as it was last left.
pub spec fn passes_labels_on(night: Night, steps: [Step], id: JobId) -> Bool {
  step = steps[id]
  step.action is not :rerun | :running
    or step.is_on_yesterday
    or every other, producer in night.jobs {
      if any file in night.jobs[id].uses { producer.produces.has(file) } {
        if other == id { not step.was_on_yesterday } else { not steps[other].is_on_yesterday }
      }
    }
}

// A result goes stale just if a file that it read is replaced, or is itself stale.
pub spec fn is_marked_stale(night: Night, steps: [Step], id: JobId) -> Bool {
  steps[id].is_stale
    == (left_result(night, id) and any feeder in night.jobs[id].feeders {
      is_new_input(night, steps, feeder, id) or steps[feeder].is_stale
    })
}

pub spec fn keeps_rules(night: Night, decisions: Decisions, steps: [Step], id: JobId) -> Bool {
  is_authorized(night, decisions, steps, id)
    and waits_behind_stops(night, steps, id)
    and counts_as_done(night, decisions, steps, id)
    and follows_decisions(night, decisions, steps, id)
    and passes_stops_on(night, decisions, steps, id)
    and is_accounted_for(night, steps, id)
    and is_labeled(night, steps, id)
    and is_marked_stale(night, steps, id)
}

// Each job's step keeps its rules. And whatever she does about other jobs, a step that she has
// started counts as running.
pub spec fn is_sound(night: Night, decisions: Decisions, steps: [Step]) -> Bool {
  steps.size == night.jobs.size and every id in 0..steps.size {
    keeps_rules(night, decisions, steps, id) and runs_until_marked(night, steps[id], id)
  }
}

// The job's step is still to do, and the other's is running on its files.
pub spec fn is_read_by(night: Night, steps: [Step], id: JobId, other: JobId) -> Bool {
  steps[id].action is :rerun | :restore
    and other < steps.size
    and steps[other].action is :running
    and night.jobs[other].feeders.has(id)
}

// A step that's still to do starts as soon as no running one reads its files, and if it's a rerun,
// all that feed it have finished. A rerun takes the job's time. Any other step that isn't running
// takes none.
pub spec fn waits_for_feeders_and_readers(
  night: Night,
  steps: [Step],
  times: [Times],
  id: JobId,
) -> Bool {
  (action, own, job) = (steps[id].action, times[id], night.jobs[id])
  if action is :running { return own.start == 0 and own.finish >= 0 }
  if action is not :rerun | :restore { return own.start == 0 and own.finish == 0 }
  own.start >= 0
    and own.finish == own.start + (if action is :rerun { job.minutes } else { 0 })
    and (every other in 0..steps.size {
      if comes_after(night, steps, id, other) { times[other].finish <= own.start }
    })
    and (own.start == 0 or any other in 0..steps.size {
      comes_after(night, steps, id, other) and times[other].finish == own.start
    })
}

spec fn comes_after(night: Night, steps: [Step], id: JobId, other: JobId) -> Bool {
  (steps[id].action is :rerun and night.jobs[id].feeders.has(other))
    or is_read_by(night, steps, id, other)
}

// A running step ends its minutes after its latest start or restart, rounded up to a whole minute
// from now. If that has passed, it ends now.
pub spec fn is_timed_from_mark(
  night: Night,
  now: Moment,
  step: Step,
  times: Times,
  id: JobId,
) -> Bool {
  if step.action is not :running { return true }
  since = latest_start(night.morning.marks, id) else return false
  left = (since + 1m * night.jobs[id].minutes - now).ms()
  if left <= 0 { times.finish == 0 } else { left <= times.finish * 60_000 < left + 60_000 }
}

// The order has each restore and rerun, and nothing else, once. No rerun is listed before a job
// that feeds it.
pub spec fn is_in_order(night: Night, steps: [Step], order: [JobId]) -> Bool {
  (every id, step in steps {
    order.has(id) == (step.action is :rerun | :running | :done | :restore | :restored)
  })
    and (every at, id in order {
      id < steps.size and every before in 0..at { order[before] != id }
    })
    and every at, id in order {
      every later in at..order.size {
        not (steps[id].action is :rerun | :running | :done
          and night.jobs[id].feeders.has(order[later]))
      }
    }
}

pub spec fn is_scheduled(night: Night, now: Moment, plan: Plan) -> Bool {
  plan.times.size == plan.steps.size
    and plan.readers.are_right(night, plan.steps)
    and is_in_order(night, plan.steps, plan.order)
    and every id, step in plan.steps {
      is_timed_from_mark(night, now, step, plan.times[id], id)
        and waits_for_feeders_and_readers(night, plan.steps, plan.times, id)
    }
}

// A step can be marked once all that it comes after are done, and its files aren't being read. Only
// a rerun can be started, and a step that's done takes no more marks. Only a running step can be
// restarted, if it's safe to repeat, nothing stops it and its inputs stand.
pub spec fn is_markable(night: Night, plan: Plan, id: JobId, kind: MarkKind) -> Bool {
  has_inputs = every feeder in night.jobs[id].feeders {
    plan.steps[feeder].action is not :rerun | :running | :restore
  }

  match plan.steps[id].action {
    :rerun | :restore if is_being_read(night, plan.steps, id) => false
    :rerun => kind is not :restarted and has_inputs
    :running if kind is :restarted =>
      not night.jobs[id].is_unsafe and plan.steps[id].stopped_by is none and has_inputs
    :running | :restore => kind is :done | :failed
    else => false
  }
}

// There's one more mark, which has this step's work and label.
pub spec fn adds_mark(
  was: Night,
  now: Night,
  id: JobId,
  step: Step,
  kind: MarkKind,
  at: Moment,
) -> Bool {
  work: Work = if step.action is :restore { :restore } else { :rerun }
  mark = Mark { job: id, work, kind, at, is_on_yesterday: step.is_on_yesterday }
  now.morning.marks == was.morning.marks + [mark]
}

// Each job in the chain feeds the next.
spec fn is_chain(night: Night, chain: [JobId]) -> Bool {
  chain.size > 0
    and (every id in chain { id < night.jobs.size })
    and every at in 1..chain.size { night.jobs[chain[at]].feeders.has(chain[at - 1]) }
}

// However many reruns lie between a labeled file and a result, that result is labeled.
pub proof fn labels_follow_reruns(night: Night, decisions: Decisions, plan: Plan, chain: [JobId]) {
  require plan.steps.size == night.jobs.size, is_chain(night, chain)
  require every id in 0..night.jobs.size { keeps_rules(night, decisions, plan.steps, id) }
  require plan.steps[chain[0]].action is :restore or plan.steps[chain[0]].is_on_yesterday
  require every at in 1..chain.size { plan.steps[chain[at]].action is :rerun | :running }
  claim plan.steps[chain[chain.size - 1]].is_on_yesterday

  if chain.size > 1 {
    labels_follow_reruns(night, decisions, plan, chain[..chain.size - 1])
  }
}

// However many successes lie between a failure or a restore and a result that isn't rebuilt, it's
// labeled.
pub proof fn labels_follow_results(night: Night, decisions: Decisions, plan: Plan, chain: [JobId]) {
  require plan.steps.size == night.jobs.size, is_chain(night, chain), chain.size > 1
  require every id in 0..night.jobs.size { keeps_rules(night, decisions, plan.steps, id) }
  require not succeeded_last(night, chain[0])
  require every at in 1..chain.size { left_result(night, chain[at]) }

  spec last = plan.steps[chain[chain.size - 1]]
  claim last.was_on_yesterday and (last.action is :rerun | :running or last.is_on_yesterday)

  if chain.size > 2 {
    labels_follow_results(night, decisions, plan, chain[..chain.size - 1])
  }
}

// A result in doubt is labeled until it's rebuilt. So is each result that's then built on it, and
// each that was built on it earlier and isn't rebuilt. The two proofs above go on from those.
pub proof fn doubts_are_labeled(night: Night, decisions: Decisions, plan: Plan, id: JobId) {
  require plan.steps.size == night.jobs.size, id < night.jobs.size, is_doubtful(night, id)
  require every job in 0..night.jobs.size { keeps_rules(night, decisions, plan.steps, job) }

  spec is_rebuilt = plan.steps[id].action is :rerun | :running
  claim is_rebuilt or plan.steps[id].is_on_yesterday
  claim every user, step in plan.steps {
    if night.jobs[user].feeders.has(id) {
      step.is_on_yesterday
        or if step.action is :rerun | :running { is_rebuilt } else { not left_result(night, user) }
    }
  }
}

// However many successes lie between a replaced file and a result, that result is marked stale.
pub proof fn staleness_follows_results(
  night: Night,
  decisions: Decisions,
  plan: Plan,
  chain: [JobId],
) {
  require plan.steps.size == night.jobs.size, is_chain(night, chain), chain.size > 1
  require every id in 0..night.jobs.size { keeps_rules(night, decisions, plan.steps, id) }
  require is_new_input(night, plan.steps, chain[0], chain[1])
  require every at in 1..chain.size { left_result(night, chain[at]) }
  claim plan.steps[chain[chain.size - 1]].is_stale

  if chain.size > 2 {
    staleness_follows_results(night, decisions, plan, chain[..chain.size - 1])
  }
}

// No stale result can pass for a good one, since it's either rebuilt or labeled.
pub proof fn stale_results_are_labeled(night: Night, decisions: Decisions, plan: Plan, id: JobId) {
  require plan.steps.size == night.jobs.size, id < night.jobs.size
  require every job in 0..night.jobs.size { keeps_rules(night, decisions, plan.steps, job) }

  spec step = plan.steps[id]
  claim if step.is_stale {
    step.was_on_yesterday and (step.action is :rerun | :running or step.is_on_yesterday)
  }

  decreases id

  prove every feeder in night.jobs[id].feeders {
    if plan.steps[feeder].is_stale { plan.steps[feeder].was_on_yesterday }
  } by {
    stale_results_are_labeled(night, decisions, plan, feeder)
  }

  // A good result is replaced only if it's stale itself, or built on a job that has failed since.
  prove every feeder in night.jobs[id].feeders {
    if plan.steps[feeder].action is :rerun | :restore and succeeded_last(night, feeder) {
      plan.steps[feeder].is_stale or plan.steps[feeder].was_on_yesterday
    }
  } by {
    prove keeps_rules(night, decisions, plan.steps, feeder)
  }
}

// This goes by the marks and the files themselves. A rerun counts as done only if it was marked so,
// and no file that it read has been replaced by a later mark, or is to be.
pub proof fn done_steps_are_current(night: Night, decisions: Decisions, plan: Plan, id: JobId) {
  require plan.steps.size == night.jobs.size, id < night.jobs.size, plan.steps[id].action is :done
  require keeps_rules(night, decisions, plan.steps, id)

  spec marks = night.morning.marks
  spec number = night.progress(id).done_number
  claim 0 < number <= marks.size and marks[number - 1].job == id and marks[number - 1].kind is :done
  claim if marks[number - 1].is_on_yesterday { plan.steps[id].is_on_yesterday }
  claim every other, producer in night.jobs {
    if other != id and any file in night.jobs[id].uses { producer.produces.has(file) } {
      plan.steps[other].action is not :rerun | :running | :restore
        and every later in number..marks.size {
          not (marks[later].job == other and marks[later].kind is :done)
        }
    }
  }
}
