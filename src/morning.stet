// What the operator has marked since the recovery began.
import ./jobs { JobId }

pub type Work = rerun | restore
pub type MarkKind = started | done | failed | restarted

// It keeps the label that its step had, since the files that the step read may be replaced later.
pub data Mark { job: JobId, work: Work, kind: MarkKind, at: Moment, is_on_yesterday: Bool }

// What one job's marks add up to. Marks are numbered from 1, so 0 stands for last night.
pub data Progress {
  // This is set while its latest mark is a start or a restart.
  running_since: Moment? = none,
  // How many there have been since its latest start.
  restarts: Size = 0,
  // The label of that start.
  started_on_yesterday: Bool = false,
  // The latest that was done, which made the files that the job has now.
  done: Mark? = none,
  done_number: Size = 0,
  // The latest that failed.
  failure: Mark? = none,
  failure_number: Size = 0,
  // When a rerun was last done.
  succeeded_at: Moment? = none,
}

pub type Morning { pub readonly marks: List<Mark> = [], by_job: Map<JobId, Progress> = Map() }
  // Each job's progress has its latest mark of `done`, and misses no failure.
  claim every job, progress in @by_job {
    not @marks.is_empty()
      and progress.done_number <= @marks.size
      and progress.failure_number <= @marks.size
      and (progress.failure is none) == (progress.failure_number == 0)
      and match progress.done {
        some(mark) => progress.done_number > 0
          and @marks[progress.done_number - 1] == mark
          and mark.job == job
          and mark.kind is :done
        none => progress.done_number == 0
      }
  }
  claim every at, mark in @marks {
    @by_job.get(mark.job) is some(progress)
      and (mark.kind is not :done or at < progress.done_number)
      and (mark.kind is not :failed or at < progress.failure_number)
  }

  // A job's time, its count of restarts and its start's label are those that the marks give.
  claim every job: JobId {
    (@by_job.get(job) else Progress {}).running_since == latest_start(@marks, job)
      and (@by_job.get(job) else Progress {}).restarts == restart_count(@marks, job)
      and (@by_job.get(job) else Progress {}).started_on_yesterday == start_label(@marks, job)
  }

// The time of the job's latest mark, if that's a start or a restart.
pub spec fn latest_start(marks: [Mark], job: JobId) -> Moment? {
  decreases marks.size

  last = try marks.last()
  if last.job != job { return latest_start(marks[..marks.size - 1], job) }
  if last.kind is :started | :restarted { last.at } else { none }
}

// The label of the job's latest start.
pub spec fn start_label(marks: [Mark], job: JobId) -> Bool {
  decreases marks.size

  last = marks.last() else return false
  if last.job == job and last.kind is :started { return last.is_on_yesterday }
  start_label(marks[..marks.size - 1], job)
}

// How many times the job has been restarted since it was last started.
spec fn restart_count(marks: [Mark], job: JobId) -> Int {
  decreases marks.size

  last = marks.last() else return 0
  if last.job == job and last.kind is :started { return 0 }
  earlier = restart_count(marks[..marks.size - 1], job)
  if last.job == job and last.kind is :restarted { earlier + 1 } else { earlier }
}

pub fn Morning.new() -> Morning { Morning {} }

pub fn Morning.progress(self, job: JobId) -> Progress { @by_job.get(job) else Progress {} }

pub fn Morning.add(edit self, mark: Mark) {
  claim @marks == old @marks + [mark]

  progress = @progress(mark.job).after(mark, @marks.size + 1)
  @marks.push(mark)
  @by_job[mark.job] = progress
}

pub fn Morning.of(marks: [Mark]) -> Morning {
  claim result.marks == marks

  var morning = Morning.new()
  for mark in marks { morning.add(mark) }
  morning
}

fn Progress.after(self, mark: Mark, number: Size) -> Progress {
  match mark.kind {
    :started => Progress {
      ..self,
      running_since: mark.at,
      restarts: 0,
      started_on_yesterday: mark.is_on_yesterday,
    }
    :restarted => Progress { ..self, running_since: mark.at, restarts: @restarts + 1 }
    :failed => Progress { ..self, running_since: none, failure: mark, failure_number: number }
    :done => Progress {
      ..self,
      running_since: none,
      done: mark,
      done_number: number,
      succeeded_at: if mark.work is :rerun { mark.at } else { @succeeded_at },
    }
  }
}

// Returns whether its latest step to end was of this kind, and was done.
pub fn Progress.has_done(self, work: Work) -> Bool {
  @done?.work == work and not @ended_in_failure()
}

pub fn Progress.ended_in_failure(self) -> Bool { @failure_number > @done_number }

// Returns whether the feeder's files have been replaced since the job's result was made.
pub fn Morning.has_replaced(self, feeder: JobId, job: JobId) -> Bool {
  @progress(feeder).done_number > @progress(job).done_number
}

// Returns whether a failure may have spoiled the feeder's files since the job's result was made.
pub fn Morning.has_spoiled(self, feeder: JobId, job: JobId) -> Bool {
  @progress(feeder).failure_number > @progress(job).done_number
}
