// Why a restart changes nothing in the plan but its times. `App.mark` claims that.
import ./decisions { Decisions }
import ./jobs { JobId }
import ./morning { Progress }
import ./night { Night }
import ./plan { Step }
import ./plan_rules { is_sound, keeps_rules }

// A plan's steps, and what they were worked out from.
pub data Planned { night: Night, decisions: Decisions, steps: List<Step> }

// The job has the same label, and the same is to be done with it.
pub spec fn stands_alike(was: Step, now: Step) -> Bool {
  now.action == was.action
    and (now.stopped_by is none) == (was.stopped_by is none)
    and now.was_on_yesterday == was.was_on_yesterday
    and now.is_on_yesterday == was.is_on_yesterday
}

// The same steps are running, though perhaps from other times, and the same have ended.
pub spec fn has_same_progress(was: Night, now: Night) -> Bool {
  every id in 0..was.jobs.size {
    (before, after) = (was.progress(id), now.progress(id))
    (after.running_since is none) == (before.running_since is none)
      and after
        == Progress { ..before, running_since: after.running_since, restarts: after.restarts }
  }
}

// An answer matters only for an unsafe job.
spec fn has_same_decisions(was: Planned, now: Planned) -> Bool {
  every id, job in was.night.jobs {
    now.decisions.choices.get(id) == was.decisions.choices.get(id)
      and (not job.is_unsafe or now.decisions.answers.get(id) == was.decisions.answers.get(id))
  }
}

// Both plans keep their rules, and they were made from the same facts, apart from when the running
// steps began.
spec fn differs_by_restarts(was: Planned, now: Planned) -> Bool {
  is_sound(was.night, was.decisions, was.steps)
    and is_sound(now.night, now.decisions, now.steps)
    and identical(now.night.jobs, was.night.jobs)
    and identical(now.night.runs, was.night.runs)
    and has_same_progress(was.night, now.night)
    and has_same_decisions(was, now)
}

// The plan's rules ask whether a step is running, but never since when.
pub proof fn restart_changes_only_times(was: Planned, now: Planned) {
  require differs_by_restarts(was, now)
  claim every id, step in now.steps { stands_alike(was.steps[id], step) } by {
    restart_keeps_step(was, now, id)
  }
}

proof fn restart_keeps_step(was: Planned, now: Planned, id: JobId) {
  require differs_by_restarts(was, now), id < now.steps.size
  claim stands_alike(was.steps[id], now.steps[id])
  decreases id

  prove every feeder in was.night.jobs[id].feeders {
    stands_alike(was.steps[feeder], now.steps[feeder])
  } by {
    restart_keeps_step(was, now, feeder)
  }

  prove keeps_rules(was.night, was.decisions, was.steps, id)
  prove keeps_rules(now.night, now.decisions, now.steps, id)
  prove now.steps[id].action == was.steps[id].action
}
