// The rules for how the operator's answers may change. `App` claims them of each of its methods.
import ./decisions { Decisions }
import ./jobs { JobId }
import ./night { Night }

// Neither the choice nor the answer for this job has changed.
pub spec fn is_unchanged(was: Decisions, now: Decisions, id: JobId) -> Bool {
  now.choices.get(id) == was.choices.get(id) and now.answers.get(id) == was.answers.get(id)
}

// A job has an answer only if nothing was decided differently for a job before it, however far
// before, and its own choice is the same too.
pub spec fn withdraws_answers(night: Night, was: Decisions, now: Decisions) -> Bool {
  every job in 0..night.jobs.size {
    if now.answers.has(job) {
      now.choices.get(job) == was.choices.get(job) and every earlier in 0..job {
        if night.depends_on(job, earlier) { is_unchanged(was, now, earlier) }
      }
    }
  }
}

// No job is confirmed that wasn't before, unless it's the one that she was asked about.
pub spec fn confirms_only(asked: JobId?, was: Decisions, now: Decisions) -> Bool {
  every job, answer in now.answers {
    answer is not :confirmed or was.answers.get(job) == answer or asked == job
  }
}

// The answers of the jobs that don't depend on this one are left alone, apart from its own.
pub spec fn spares_others(night: Night, changed: JobId, was: Decisions, now: Decisions) -> Bool {
  every job in 0..night.jobs.size {
    job == changed or night.depends_on(job, changed) or is_unchanged(was, now, job)
  }
}
