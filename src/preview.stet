// What a choice for a cause would lead to, before the operator makes it.
import ./decisions { Choice, Decisions }
import ./jobs { JobId }
import ./night { Deadline, Night }
import ./outlook { Forecast, Timeline }
import ./plan { Plan, Step, next_step }
import ./plan_rules {
  is_marked_stale, keeps_rules, left_result, needs_choice, passes_labels_on, runs_until_marked,
  succeeded_last,
}

// The lists have only the cause and the jobs that it affects.
pub type Preview {
  pub readonly choice: Choice,
  pub readonly stale: List<JobId>,
  pub readonly on_yesterday: List<JobId>,
  pub readonly stopped: List<JobId>,
  pub readonly deadlines: List<Deadline>,
  // How long until the last of those jobs has finished.
  pub readonly minutes: Int,
  // It supposes confirmations that nobody has given, so it mustn't leave this module.
  supposed: Plan,
}

pub fn Preview.new(
  night: Night,
  decisions: Decisions,
  cause: JobId,
  choice: Choice,
  now: Moment,
) -> Preview {
  require cause < night.jobs.size and night.is_cause(cause)

  // It shows this choice, unless the cause's rerun is done. A rerun may wait behind a hold, and she
  // may have kept the old result.
  claim result.choice == choice and result.supposed.steps.size == night.jobs.size
  claim match choice {
    :rerun =>
      result.supposed.steps[cause].action is not :hold | :restore | :restored | :undecided | :leave
    :yesterday => result.supposed.steps[cause].action is :restore | :restored | :done
    :hold => result.supposed.steps[cause].stopped_by == cause
      and result.supposed.steps[cause].action is :hold | :restored | :done
  }

  // It names just the stale results that the choice reaches.
  claim every id in 0..night.jobs.size {
    is_marked_stale(night, result.supposed.steps, id)
      and result.stale.has(id) == is_blamed(night, result.supposed.steps, cause, id)
  }

  // A hold isn't blamed for anything.
  claim if choice is :hold { result.stale.is_empty() }

  // Nor is any choice blamed for what only another cause does.
  claim every id in 0..night.jobs.size {
    if result.stale.has(id) { is_stale_because_of(night, result.supposed.steps, cause, id) }
  }

  // If the cause's files are replaced, it misses no success that was built on the old ones.
  claim every id in 0..night.jobs.size {
    if result.supposed.steps[cause].action is :rerun | :running | :restore
        and was_built_on(night, result.supposed.steps, cause, id) {
      result.stale.has(id)
    }
  }

  var chosen = copy decisions
  chosen.choose(cause, choice, night.downstream(cause))
  going = going_ahead(night, chosen)
  interruptible = interruptible_runs(night, decisions, cause, choice)
  supposed = Plan.of(night, supposed_steps(night, going, interruptible), now)
  steps = supposed.steps
  prove every id in 0..steps.size {
    if steps[cause].action is :rerun | :running | :restore
        and was_built_on(night, steps, cause, id) {
      is_blamed(night, steps, cause, id)
    }
  } by {
    blames_what_was_built_on(night, going, steps, cause, id)
  }

  prove every id in 0..steps.size {
    if is_blamed(night, steps, cause, id) { is_stale_because_of(night, steps, cause, id) }
  } by {
    blames_with_reason(night, steps, cause, id)
  }

  // Yesterday's files don't depend on anything that happens today.
  affected = [cause] + night.reached_from(cause, steps.map(step => not step.restores()))
  is_affected = Set.of(affected)
  Preview {
    choice,
    stale: made_stale(night, steps, cause),
    on_yesterday: affected.filter(id => steps[id].is_on_yesterday),
    stopped: affected.filter(id => steps[id].action.blocks),
    deadlines: night.deadlines.filter(deadline => is_affected.has(deadline.job)),
    minutes: affected.map(id => supposed.times[id].finish).max()
      else panic("the cause is affected"),
    supposed,
  }
}

pub fn Preview.forecast(self, night: Night, timeline: Timeline, deadline: Deadline) -> Forecast {
  timeline.forecast(night, @supposed, deadline)
}

// A step's `is_stale` isn't enough, since another cause may be the only reason for that. A cause
// whose result is kept changes no file itself, but it lets the failures after it be rerun.
fn made_stale(night: Night, steps: [Step], cause: JobId) -> List<JobId> {
  require steps.size == night.jobs.size
  claim every id in result { id < steps.size }
  claim every id in 0..steps.size { result.has(id) == is_blamed(night, steps, cause, id) }
  claim if steps[cause].stopped_by == cause { result.is_empty() }

  if steps[cause].stopped_by == cause { return [] }
  passes_it_on = List.filled_by(steps.size, id => {
    steps[id].action is :rerun | :running or (night.has_result(id) and not steps[id].restores())
  })

  reached = night.reached_from(cause, passes_it_on)
  prove every id in 0..steps.size { reached.has(id) == reaches(night, steps, cause, id) }
  is_reached = Set.of(reached)
  var stale = Set<JobId>()
  for id, job in night.jobs {
    invariant every other: JobId {
      stale.has(other) == (other < id and is_blamed(night, steps, cause, other))
    }

    if not steps[id].is_stale or not is_reached.has(id) { continue }
    has_changed_input = job.feeders.any(feeder => {
      is_recovered = night.has_failed(feeder) and steps[feeder].action.rewrites
      stale.has(feeder) or (is_recovered and (feeder == cause or is_reached.has(feeder)))
    })

    if has_changed_input { stale.add(id) }
  }

  stale.keys()
}

// The result goes stale, and the choice reaches it through a failed job whose files are replaced.
// That's the cause itself, unless its result is kept.
spec fn is_blamed(night: Night, steps: [Step], cause: JobId, id: JobId) -> Bool {
  decreases id

  reaches(night, steps, cause, id)
    and steps[id].is_stale
    and steps[cause].stopped_by != cause
    and any feeder in night.jobs[id].feeders {
      is_blamed(night, steps, cause, feeder)
        or ((feeder == cause or reaches(night, steps, cause, feeder))
          and (night.runs[feeder].outcome is not :succeeded
            or night.progress(feeder).failure is not none)
          and steps[feeder].action is :rerun | :running | :restore)
    }
}

// A chain of files leads from the cause to this job, through jobs that will be rerun, or that have
// a result and won't be replaced by yesterday's files.
spec fn reaches(night: Night, steps: [Step], cause: JobId, id: JobId) -> Bool {
  claim if result { night.depends_on(id, cause) }
  decreases id

  if id >= night.jobs.size or id >= steps.size { return false }
  (steps[id].action is :rerun | :running
      or (left_result(night, id) and steps[id].action is not :restore | :restored))
    and any feeder in night.jobs[id].feeders {
      feeder == cause or reaches(night, steps, cause, feeder)
    }
}

// This result was built on a file that's to be replaced, and that belongs to the cause or to a
// failure after it. A success doesn't count, since it's only rerun because of some failure.
spec fn is_stale_because_of(night: Night, steps: [Step], cause: JobId, id: JobId) -> Bool {
  decreases id

  if id >= night.jobs.size or id >= steps.size { return false }
  left_result(night, id) and any feeder in night.jobs[id].feeders {
    is_stale_because_of(night, steps, cause, feeder)
      or ((feeder == cause or night.depends_on(feeder, cause))
        and (night.runs[feeder].outcome is not :succeeded
          or night.progress(feeder).failure is not none)
        and steps[feeder].action is :rerun | :running | :restore)
  }
}

// The job succeeded on one of the cause's files, or on the result of another that did, and isn't to
// be replaced by yesterday's files.
spec fn was_built_on(night: Night, steps: [Step], cause: JobId, id: JobId) -> Bool {
  decreases id

  id < night.jobs.size
    and id < steps.size
    and succeeded_last(night, id)
    and steps[id].action is not :restore
    and any feeder in night.jobs[id].feeders {
      feeder == cause or was_built_on(night, steps, cause, feeder)
    }
}

proof fn blames_what_was_built_on(
  night: Night,
  decisions: Decisions,
  steps: [Step],
  cause: JobId,
  id: JobId,
) {
  require steps.size == night.jobs.size,
    cause < steps.size,
    night.has_failed(cause),
    steps[cause].stopped_by != cause,
    steps[cause].action is :rerun | :running | :restore
  require every job in 0..steps.size { keeps_rules(night, decisions, steps, job) }
  require was_built_on(night, steps, cause, id)
  claim is_blamed(night, steps, cause, id)
  decreases id

  prove every feeder in night.jobs[id].feeders {
    if was_built_on(night, steps, cause, feeder) { is_blamed(night, steps, cause, feeder) }
  } by {
    blames_what_was_built_on(night, decisions, steps, cause, feeder)
  }
}

proof fn blames_with_reason(night: Night, steps: [Step], cause: JobId, id: JobId) {
  require steps.size == night.jobs.size, cause < steps.size
  require every job in 0..steps.size { is_marked_stale(night, steps, job) }
  require is_blamed(night, steps, cause, id)
  claim is_stale_because_of(night, steps, cause, id)
  decreases id

  prove every feeder in night.jobs[id].feeders {
    if is_blamed(night, steps, cause, feeder) { is_stale_because_of(night, steps, cause, feeder) }
  } by {
    blames_with_reason(night, steps, cause, feeder)
  }
}

// Returns the running steps that keep her from making this choice, unless she has made it already.
// The preview shows what it would lead to all the same.
fn interruptible_runs(
  night: Night,
  decisions: Decisions,
  cause: JobId,
  choice: Choice,
) -> Set<JobId> {
  current = if night.is_running(cause) { Choice.rerun } else { decisions.choices.get(cause) }
  if current == choice { return Set() }
  Set.of(([cause] + night.downstream(cause)).filter(id => night.is_running(id)))
}

// These are the steps of `Plan.new`, except that an interruptible run is given up if its choice or
// its inputs change.
fn supposed_steps(night: Night, decisions: Decisions, interruptible: Set<JobId>) -> List<Step> {
  claim result.size == night.jobs.size
  claim every id in 0..night.jobs.size { keeps_rules(night, decisions, result, id) }
  claim every id in 0..night.jobs.size { passes_labels_on(night, result, id) }
  claim every id, step in result { interruptible.has(id) or runs_until_marked(night, step, id) }
  claim every id in 0..night.jobs.size {
    runs_unless_interrupted(night, decisions, interruptible, result, id)
  }

  var steps = List<Step>()
  for id, job in night.jobs {
    invariant every done in 0..id { keeps_rules(night, decisions, steps, done) }

    is_given_up = interruptible.has(id)
      and ((night.is_cause(id) and decisions.choices.get(id) is not some(:rerun))
        or job.feeders.any(feeder => steps[feeder].action.rewrites))
    is_running = night.is_running(id) and not is_given_up
    steps.push(next_step(night, decisions, steps, id, is_running))
  }

  steps
}

// A step that was started is running, unless it's interruptible and its choice or inputs change.
spec fn runs_unless_interrupted(
  night: Night,
  decisions: Decisions,
  interruptible: Set<JobId>,
  steps: [Step],
  id: JobId,
) -> Bool {
  is_outdated = (needs_choice(night, id) and decisions.choices.get(id) is not some(:rerun))
    or any feeder in night.jobs[id].feeders { steps[feeder].action is :rerun | :running | :restore }
  (steps[id].action is :running)
    == (night.progress(id).running_since is not none
      and not (interruptible.has(id) and is_outdated))
}

// Supposes that each open question is answered with a rerun. Otherwise a job that has two causes
// would have no finish time to compare until both were decided.
fn going_ahead(night: Night, take decided: Decisions) -> Decisions {
  claim every cause, choice in old decided.choices { result.choices.get(cause) == choice }

  for id, job in night.jobs {
    if night.is_cause(id) and not decided.choices.has(id) { decided.choose(id, :rerun, []) }
    if job.is_unsafe and not decided.answers.has(id) { decided.answer(id, :confirmed, []) }
  }

  decided
}
