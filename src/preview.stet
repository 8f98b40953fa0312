// What a choice for a cause would lead to, before the operator makes it.
import ./decisions { Choice, Decisions }
import ./jobs { JobId }
import ./night { Deadline, Night }
import ./outlook { Forecast, Timeline }
import ./plan { Plan }

// The lists have only the cause and the jobs that it affects.
pub type Preview {
  pub readonly choice: Choice,
  pub readonly stale: List<JobId>,
  pub readonly on_yesterday: List<JobId>,
  pub readonly stopped: List<JobId>,
  pub readonly deadlines: List<Deadline>,
  // How long until the last of those jobs has finished.
  pub readonly minutes: Int,
  // It supposes confirmations that nobody has given, so it mustn't leave this module.
  supposed: Plan,
}

pub fn Preview.new(night: Night, decisions: Decisions, cause: JobId, choice: Choice) -> Preview {
  var chosen = copy decisions
  chosen.choose(cause, choice, night.downstream(cause))
  supposed = Plan.new(night, going_ahead(night, chosen))
  steps = supposed.steps

  // Yesterday's files don't depend on anything that happens today.
  affected = [cause] + night.reached_from(cause, id => steps[id].action is not :restore)
  is_affected = Set.of(affected)
  Preview {
    choice,
    stale: affected.filter(id => id != cause and steps[id].is_stale),
    on_yesterday: affected.filter(id => steps[id].is_on_yesterday),
    stopped: affected.filter(id => steps[id].action.blocks),
    deadlines: night.deadlines.filter(deadline => is_affected.has(deadline.job)),
    minutes: affected.map(id => steps[id].finish).max() else panic("the cause is affected"),
    supposed,
  }
}

pub fn Preview.forecast(self, night: Night, timeline: Timeline, deadline: Deadline) -> Forecast {
  timeline.forecast(night, @supposed, deadline)
}

// Supposes that each open question is answered with a rerun. Otherwise a job that has two causes
// would have no finish time to compare until both were decided.
fn going_ahead(night: Night, take decided: Decisions) -> Decisions {
  for id, job in night.jobs {
    if night.is_cause(id) and not decided.choices.has(id) { decided.choose(id, :rerun, []) }
    if job.is_unsafe and not decided.answers.has(id) { decided.answer(id, :confirmed, []) }
  }

  decided
}
