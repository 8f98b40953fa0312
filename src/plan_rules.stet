// The rules that every plan keeps. `Plan.new` claims them for each job, and the proofs at the end
// follow them along chains of any length.
import ./decisions { Decisions }
import ./jobs { JobId }
import ./night { Night }
import ./plan { Plan, Step }

// A job was marked ok, or an unsafe one has an ok and its last attempt then failed or never ended.
spec fn is_doubtful(night: Night, id: JobId) -> Bool {
  run = night.runs[id]
  match run.outcome {
    :marked_ok => true
    :failed | :unfinished =>
      night.jobs[id].is_unsafe and not (run.succeeded_at is none and run.marked_ok_at is none)
    else => false
  }
}

pub spec fn left_result(night: Night, id: JobId) -> Bool {
  night.runs[id].outcome is :succeeded | :ran_early or is_doubtful(night, id)
}

// An unsafe job is rerun only if it's confirmed.
pub spec fn is_authorized(night: Night, decisions: Decisions, steps: [Step], id: JobId) -> Bool {
  if steps[id].action is :rerun and night.jobs[id].is_unsafe {
    decisions.answers.get(id) is some(:confirmed)
  } else {
    true
  }
}

// A cause gets what was chosen for it, no job is stopped without a reason, and only a result that
// exists is kept.
pub spec fn follows_decisions(
  night: Night,
  decisions: Decisions,
  steps: [Step],
  id: JobId,
) -> Bool {
  job = night.jobs[id]
  action = steps[id].action
  choice = decisions.choices.get(id)
  answer = decisions.answers.get(id)
  is_cause = night.runs[id].outcome is not :succeeded
    and every feeder in job.feeders { night.runs[feeder].outcome is :succeeded }
  is_kept = answer is some(:keep) and left_result(night, id)
  has_reason = match action {
    :blocked => any feeder in job.feeders {
      steps[feeder].action is :hold | :undecided | :unconfirmed | :blocked
    }
    :unconfirmed => job.is_unsafe and answer is not some(:confirmed) and not is_kept
    :keep => job.is_unsafe and is_kept
    else => true
  }

  has_reason
    and (action is :undecided) == (is_cause and choice is none)
    and (action is :hold) == (is_cause and choice is some(:hold))
    and (action is :restore) == (is_cause and choice is some(:yesterday))
}

// A rerun takes the job's time, and starts as soon as all that feed it have finished. None of them
// is held, undecided, unconfirmed or waiting for one that is.
pub spec fn waits_for_feeders(night: Night, steps: [Step], id: JobId) -> Bool {
  step = steps[id]
  if step.action is not :rerun { return step.start == 0 and step.finish == 0 }
  step.start >= 0
    and (step.start == 0
      or any feeder in night.jobs[id].feeders { steps[feeder].finish == step.start })
    and step.finish == step.start + night.jobs[id].minutes
    and every feeder in night.jobs[id].feeders {
      steps[feeder].finish <= step.start
        and steps[feeder].action is :leave | :rerun | :restore | :keep
    }
}

// A job is left alone only if it succeeded, and no job that feeds it is changed or stopped.
pub spec fn is_accounted_for(night: Night, steps: [Step], id: JobId) -> Bool {
  (steps[id].action is :leave)
    == (night.runs[id].outcome is :succeeded
      and every feeder in night.jobs[id].feeders { steps[feeder].action is :leave | :keep })
}

// A restored file is labeled, a rerun is labeled just if it reads a labeled file, and any other
// result keeps last night's label, or has one for being in doubt. A file that's updated in place
// keeps what any success put in it.
pub spec fn is_labeled(night: Night, steps: [Step], id: JobId) -> Bool {
  step = steps[id]
  job = night.jobs[id]
  is_in_place = any file in job.uses { job.produces.has(file) }
  has_old_feeder = any feeder in job.feeders {
    night.runs[feeder].outcome is not :succeeded or steps[feeder].was_on_yesterday
  }

  last_was_old = match night.runs[id].outcome {
    :ran_early => true
    else => left_result(night, id) and has_old_feeder
  }

  first_was_old = match night.runs[id].first_success {
    some(:early) => true
    some(:in_turn) => has_old_feeder
    none => false
  }

  was_old = last_was_old or (is_in_place and first_was_old)
  is_old = match step.action {
    :restore => true
    :rerun => (is_in_place and was_old)
      or any feeder in job.feeders { steps[feeder].is_on_yesterday }
    else => was_old or is_doubtful(night, id)
  }

  step.was_on_yesterday == was_old and step.is_on_yesterday == is_old
}

// A rerun can't take the label off a file by reading it. This goes by the files themselves and not
// by the feeders, so it covers a job's own file, which it finds as it was left last night.
pub spec fn passes_labels_on(night: Night, steps: [Step], id: JobId) -> Bool {
  step = steps[id]
  step.action is not :rerun or step.is_on_yesterday or every other, producer in night.jobs {
    if any file in night.jobs[id].uses { producer.produces.has(file) } {
      if other == id { not step.was_on_yesterday } else { not steps[other].is_on_yesterday }
    }
  }
}

// Last night's result goes stale just if a file that it read is replaced, or is itself stale.
pub spec fn is_marked_stale(night: Night, steps: [Step], id: JobId) -> Bool {
  steps[id].is_stale
    == (left_result(night, id) and any feeder in night.jobs[id].feeders {
      steps[feeder].action is :rerun | :restore or steps[feeder].is_stale
    })
}

pub spec fn keeps_rules(night: Night, decisions: Decisions, steps: [Step], id: JobId) -> Bool {
  is_authorized(night, decisions, steps, id)
    and follows_decisions(night, decisions, steps, id)
    and waits_for_feeders(night, steps, id)
    and is_accounted_for(night, steps, id)
    and is_labeled(night, steps, id)
    and is_marked_stale(night, steps, id)
}

// Each job in the chain feeds the next.
spec fn is_chain(night: Night, chain: [JobId]) -> Bool {
  chain.size > 0
    and (every id in chain { id < night.jobs.size })
    and every at in 1..chain.size { night.jobs[chain[at]].feeders.has(chain[at - 1]) }
}

// However many reruns lie between a labeled file and a result, that result is labeled.
pub proof fn labels_follow_reruns(night: Night, decisions: Decisions, plan: Plan, chain: [JobId]) {
  require plan.steps.size == night.jobs.size, is_chain(night, chain)
  require every id in 0..night.jobs.size { keeps_rules(night, decisions, plan.steps, id) }
  require plan.steps[chain[0]].action is :restore or plan.steps[chain[0]].is_on_yesterday
  require every at in 1..chain.size { plan.steps[chain[at]].action is :rerun }
  claim plan.steps[chain[chain.size - 1]].is_on_yesterday

  if chain.size > 1 {
    labels_follow_reruns(night, decisions, plan, chain[..chain.size - 1])
  }
}

// However many successes lie between a failure and a result that isn't rebuilt, it's labeled.
pub proof fn labels_follow_last_night(
  night: Night,
  decisions: Decisions,
  plan: Plan,
  chain: [JobId],
) {
  require plan.steps.size == night.jobs.size, is_chain(night, chain), chain.size > 1
  require every id in 0..night.jobs.size { keeps_rules(night, decisions, plan.steps, id) }
  require night.runs[chain[0]].outcome is not :succeeded
  require every at in 1..chain.size { left_result(night, chain[at]) }

  spec last = plan.steps[chain[chain.size - 1]]
  claim last.was_on_yesterday and (last.action is :rerun or last.is_on_yesterday)

  if chain.size > 2 {
    labels_follow_last_night(night, decisions, plan, chain[..chain.size - 1])
  }
}

// A result in doubt is labeled until it's rebuilt. So is each result that's then built on it, and
// each that was built on it last night and isn't rebuilt. The two proofs above go on from those.
pub proof fn doubts_are_labeled(night: Night, decisions: Decisions, plan: Plan, id: JobId) {
  require plan.steps.size == night.jobs.size, id < night.jobs.size, is_doubtful(night, id)
  require every job in 0..night.jobs.size { keeps_rules(night, decisions, plan.steps, job) }

  spec is_rebuilt = plan.steps[id].action is :rerun
  claim is_rebuilt or plan.steps[id].is_on_yesterday
  claim every user, step in plan.steps {
    if night.jobs[user].feeders.has(id) {
      step.is_on_yesterday
        or if step.action is :rerun { is_rebuilt } else { not left_result(night, user) }
    }
  }
}

// However many successes lie between a replaced file and a result, that result is marked stale.
pub proof fn staleness_follows_last_night(
  night: Night,
  decisions: Decisions,
  plan: Plan,
  chain: [JobId],
) {
  require plan.steps.size == night.jobs.size, is_chain(night, chain), chain.size > 1
  require every id in 0..night.jobs.size { keeps_rules(night, decisions, plan.steps, id) }
  require plan.steps[chain[0]].action is :rerun | :restore
  require every at in 1..chain.size { left_result(night, chain[at]) }
  claim plan.steps[chain[chain.size - 1]].is_stale

  if chain.size > 2 {
    staleness_follows_last_night(night, decisions, plan, chain[..chain.size - 1])
  }
}

// No stale result can pass for a good one, since it's either rebuilt or labeled.
pub proof fn stale_results_are_labeled(night: Night, decisions: Decisions, plan: Plan, id: JobId) {
  require plan.steps.size == night.jobs.size, id < night.jobs.size
  require every job in 0..night.jobs.size { keeps_rules(night, decisions, plan.steps, job) }

  spec step = plan.steps[id]
  claim if step.is_stale {
    step.was_on_yesterday and (step.action is :rerun or step.is_on_yesterday)
  }

  decreases id

  prove every feeder in night.jobs[id].feeders {
    if plan.steps[feeder].is_stale { plan.steps[feeder].was_on_yesterday }
  } by {
    stale_results_are_labeled(night, decisions, plan, feeder)
  }
}
