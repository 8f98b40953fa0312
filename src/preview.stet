// What a choice for a cause would lead to, before the operator makes it.
import ./decisions { Choice, Decisions }
import ./jobs { JobId }
import ./night { Deadline, Night }
import ./outlook { Forecast, Timeline }
import ./plan { Plan, Step }

// The lists have only the cause and the jobs that it affects.
pub type Preview {
  pub readonly choice: Choice,
  pub readonly stale: List<JobId>,
  pub readonly on_yesterday: List<JobId>,
  pub readonly stopped: List<JobId>,
  pub readonly deadlines: List<Deadline>,
  // How long until the last of those jobs has finished.
  pub readonly minutes: Int,
  // It supposes confirmations that nobody has given, so it mustn't leave this module.
  supposed: Plan,
}

pub fn Preview.new(night: Night, decisions: Decisions, cause: JobId, choice: Choice) -> Preview {
  var chosen = copy decisions
  chosen.choose(cause, choice, night.downstream(cause))
  supposed = Plan.new(night, going_ahead(night, chosen))
  steps = supposed.steps

  // Yesterday's files don't depend on anything that happens today.
  affected = [cause] + night.reached_from(cause, id => steps[id].action is not :restore)
  is_affected = Set.of(affected)
  Preview {
    choice,
    stale: made_stale(night, steps, cause),
    on_yesterday: affected.filter(id => steps[id].is_on_yesterday),
    stopped: affected.filter(id => steps[id].action.blocks),
    deadlines: night.deadlines.filter(deadline => is_affected.has(deadline.job)),
    minutes: affected.map(id => steps[id].finish).max() else panic("the cause is affected"),
    supposed,
  }
}

pub fn Preview.forecast(self, night: Night, timeline: Timeline, deadline: Deadline) -> Forecast {
  timeline.forecast(night, @supposed, deadline)
}

// A step's `is_stale` isn't enough, since another cause may be the only reason for that. A cause
// whose result is kept changes no file itself, but it lets the jobs after it run.
fn made_stale(night: Night, steps: [Step], cause: JobId) -> List<JobId> {
  if steps[cause].action.blocks { return [] }
  reached = night.reached_from(cause, id => {
    steps[id].action is :rerun or (night.has_result(id) and steps[id].action is not :restore)
  })

  reached.filter(id => steps[id].is_stale)
}

// Supposes that each open question is answered with a rerun. Otherwise a job that has two causes
// would have no finish time to compare until both were decided.
fn going_ahead(night: Night, take decided: Decisions) -> Decisions {
  for id, job in night.jobs {
    if night.is_cause(id) and not decided.choices.has(id) { decided.choose(id, :rerun, []) }
    if job.is_unsafe and not decided.answers.has(id) { decided.answer(id, :confirmed, []) }
  }

  decided
}
