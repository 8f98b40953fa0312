// The rules for how the operator's answers may change. `App` claims them of each of its methods.
import ./decisions { Decisions }
import ./jobs { JobId }
import ./morning { MarkKind }
import ./night { Night }

// Neither the choice nor the answer for this job has changed.
pub spec fn is_unchanged(was: Decisions, now: Decisions, id: JobId) -> Bool {
  now.choices.get(id) == was.choices.get(id) and now.answers.get(id) == was.answers.get(id)
}

// A job has an answer only if nothing was decided differently for a job before it, however far
// before, and its own choice is the same too.
pub spec fn withdraws_answers(night: Night, was: Decisions, now: Decisions) -> Bool {
  every job in 0..night.jobs.size {
    if now.answers.has(job) {
      now.choices.get(job) == was.choices.get(job) and every earlier in 0..job {
        if night.depends_on(job, earlier) { is_unchanged(was, now, earlier) }
      }
    }
  }
}

// No job is confirmed that wasn't before, unless it's the one that she was asked about.
pub spec fn confirms_only(asked: JobId?, was: Decisions, now: Decisions) -> Bool {
  every job, answer in now.answers {
    answer is not :confirmed or was.answers.get(job) == answer or asked == job
  }
}

// The answers of the jobs that don't depend on this one are left alone, apart from its own.
pub spec fn spares_others(night: Night, changed: JobId, was: Decisions, now: Decisions) -> Bool {
  every job in 0..night.jobs.size {
    job == changed or night.depends_on(job, changed) or is_unchanged(was, now, job)
  }
}

// Nothing is decided differently for a job that's running, or for one before it.
pub spec fn spares_running(night: Night, was: Decisions, now: Decisions) -> Bool {
  every job in 0..night.jobs.size { is_unchanged(was, now, job) or not feeds_running(night, job) }
}

// The job is running, or one that depends on it is.
pub spec fn feeds_running(night: Night, job: JobId) -> Bool {
  any other in 0..night.jobs.size {
    night.progress(other).running_since is not none
      and (other == job or night.depends_on(other, job))
  }
}

// Any mark uses up the job's confirmation. A failure also withdraws its choice and the answers
// after it, and nothing else changes.
pub spec fn answers_mark(
  night: Night,
  marked: JobId,
  kind: MarkKind,
  was: Decisions,
  now: Decisions,
) -> Bool {
  not now.answers.has(marked)
    and now.choices.get(marked) == (if kind is :failed { none } else { was.choices.get(marked) })
    and every job in 0..night.jobs.size {
      job == marked
        or if kind is :failed and night.depends_on(job, marked) {
          not now.answers.has(job) and now.choices.get(job) == was.choices.get(job)
        } else {
          is_unchanged(was, now, job)
        }
    }
}
