// Why a restart changes nothing in the plan but its times. `App.mark` claims that.
import ./decisions { Decisions }
import ./jobs { JobId }
import ./morning { Progress }
import ./night { Night }
import ./plan { Step }
import ./plan_rules { keeps_rules, runs_until_marked }

// A plan's steps, and what they were worked out from.
pub data Planned { night: Night, decisions: Decisions, steps: List<Step> }

// The job has the same label, and the same is to be done with it.
pub spec fn stands_alike(was: Step, now: Step) -> Bool {
  now.action == was.action
    and (now.stopped_by is none) == (was.stopped_by is none)
    and now.was_on_yesterday == was.was_on_yesterday
    and now.is_on_yesterday == was.is_on_yesterday
}

pub spec fn Planned.is_sound(self) -> Bool {
  @steps.size == @night.jobs.size and every id in 0..@steps.size {
    keeps_rules(@night, @decisions, @steps, id) and runs_until_marked(@night, @steps[id], id)
  }
}

// The same steps are running, though perhaps from other times, and the same have ended.
pub spec fn has_same_progress(was: Night, now: Night) -> Bool {
  every id in 0..was.jobs.size {
    (before, after) = (was.progress(id), now.progress(id))
    (after.running_since is none) == (before.running_since is none)
      and after
        == Progress { ..before, running_since: after.running_since, restarts: after.restarts }
  }
}

// An answer matters only for an unsafe job.
spec fn has_same_decisions(was: Planned, now: Planned) -> Bool {
  every id, job in was.night.jobs {
    now.decisions.choices.get(id) == was.decisions.choices.get(id)
      and (not job.is_unsafe or now.decisions.answers.get(id) == was.decisions.answers.get(id))
  }
}

// The plan's rules ask whether a step is running, but never since when.
pub proof fn restarts_keep_labels(was: Planned, now: Planned, id: JobId) {
  require was.is_sound(), now.is_sound(), id < now.steps.size
  require identical(now.night.jobs, was.night.jobs), identical(now.night.runs, was.night.runs)
  require has_same_progress(was.night, now.night), has_same_decisions(was, now)
  claim stands_alike(was.steps[id], now.steps[id])
  decreases id

  prove every feeder in was.night.jobs[id].feeders {
    stands_alike(was.steps[feeder], now.steps[feeder])
  } by {
    restarts_keep_labels(was, now, feeder)
  }

  prove keeps_rules(was.night, was.decisions, was.steps, id)
  prove keeps_rules(now.night, now.decisions, now.steps, id)
  prove now.steps[id].action == was.steps[id].action
}
