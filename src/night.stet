// What happened last night and has been marked since, and which failures caused the others.
import graph { Graph }
import zone { Zone }
import ./jobs { Catalog, Job, JobId, are_linked }
import ./morning { Mark, Morning, Progress }
import ./restart_rules { has_same_progress }
import ./run_log { Run, RunLog }

pub data Deadline { job: JobId, due: Moment }

pub type Night {
  pub readonly jobs: List<Job>,
  pub readonly runs: List<Run>,
  pub readonly began: Moment,
  // Earliest first.
  pub readonly deadlines: List<Deadline>,
  pub readonly morning: Morning,
  // Leads from each job to the jobs that it feeds.
  consumers: Graph,
}
  claim @runs.size == @jobs.size
  claim are_linked(@jobs)
  claim every id, job in @jobs {
    every feeder in job.feeders { feeder < id }
  }

pub data Cause { job: JobId, knock_on_count: Size }

pub fn Night.new(catalog: Catalog, log: RunLog, local: Zone) -> Night {
  require log.runs.size == catalog.jobs.size

  var deadlines = List<Deadline>()
  for id, job in catalog.jobs {
    wanted = job.deadline else continue
    deadlines.push(Deadline { job: id, due: log.moment_of(local, wanted) })
  }

  deadlines.sort_by(deadline => deadline.due)
  feeders = Graph.of(catalog.jobs, (edges, job) => for id in job.feeders { edges.add(id) })
  Night {
    jobs: catalog.jobs,
    runs: log.runs,
    began: log.began,
    deadlines,
    morning: Morning.new(),
    consumers: feeders.reversed(),
  }
}

pub fn Night.add_mark(edit self, mark: Mark) {
  claim @morning.marks == old @morning.marks + [mark]
  claim if mark.kind is :restarted and (old self).is_running(mark.job) {
    has_same_progress(old self, self)
  }

  @morning.add(mark)
}

pub fn Night.set_marks(edit self, marks: [Mark]) { @morning = Morning.of(marks) }

pub fn Night.progress(self, id: JobId) -> Progress { @morning.progress(id) }

pub fn Night.is_running(self, id: JobId) -> Bool { @progress(id).running_since is not none }

// Returns when the job should end, if it's running.
pub fn Night.expected_end(self, id: JobId) -> Moment? {
  (try @progress(id).running_since) + 1m * @jobs[id].minutes
}

// Any outcome but a success counts, since each leaves the job without a result for today.
pub fn Night.failed_last_night(self, id: JobId) -> Bool { @runs[id].outcome is not :succeeded }

// It failed last night or this morning, whatever has been done about that since.
pub fn Night.has_failed(self, id: JobId) -> Bool {
  @failed_last_night(id) or @progress(id).failure is not none
}

// It failed, and no step has made up for that yet.
pub fn Night.is_still_failed(self, id: JobId) -> Bool {
  @progress(id).ended_in_failure() or (@failed_last_night(id) and @progress(id).done is none)
}

// Its latest attempt succeeded, whether that was last night or this morning.
pub fn Night.has_succeeded(self, id: JobId) -> Bool {
  not @is_still_failed(id) and not @progress(id).has_done(:restore)
}

// A job that ran early or is in doubt counts as failed, but it did leave a result that others may
// have used. A restore leaves it with none.
pub fn Night.has_result(self, id: JobId) -> Bool {
  progress = @progress(id)
  ran_early =
    @runs[id].outcome is :ran_early and progress.done is none and not progress.ended_in_failure()
  @has_succeeded(id) or ran_early or @is_in_doubt(id)
}

// Nothing shows what's in the job's files. Either it was marked ok, or it's unsafe and has a
// success from before a last attempt that didn't succeed.
pub fn Night.is_in_doubt(self, id: JobId) -> Bool {
  (run, progress) = (@runs[id], @progress(id))
  if progress.done is some(mark) {
    return @jobs[id].is_unsafe and mark.work is :rerun and progress.ended_in_failure()
  }

  has_ok = run.succeeded_at is not none or run.marked_ok_at is not none
  ended_badly = run.outcome is :failed | :unfinished or progress.ended_in_failure()
  run.outcome is :marked_ok or (@jobs[id].is_unsafe and has_ok and ended_badly)
}

// A cause is a failure that no other failure explains. That includes each of this morning's, since
// a step can only be marked when its inputs are ready.
pub fn Night.is_cause(self, id: JobId) -> Bool {
  @progress(id).failure is not none
    or (@failed_last_night(id) and not @jobs[id].feeders.any(feeder => @failed_last_night(feeder)))
}

// This counts only last night's.
pub fn Night.failure_count(self) -> Size { @runs.count(run => run.outcome is not :succeeded) }

// Returns the causes, most urgent first: by the first deadline that depends on each, and then by
// how many failures it explains.
pub fn Night.causes(self) -> List<Cause> {
  var causes = List<Cause>()
  for id in 0..@jobs.size {
    if @is_cause(id) {
      causes.push(Cause { job: id, knock_on_count: @knock_ons(id).size })
    }
  }

  ranks = @deadline_ranks()
  causes.sort_by(cause => (ranks[cause.job], -cause.knock_on_count))
  causes
}

// Returns the failures that a chain of last night's leads to from this job, up to any other cause.
// It's called for every cause, so unlike `reached_from` it visits only the jobs that it finds.
pub fn Night.knock_ons(self, cause: JobId) -> List<JobId> {
  var is_marked = List.filled(@jobs.size, false)

  // allow(slow-guard): it loops over the starts, and there is only one.
  reached = @consumers.mark_reached(edit is_marked, [cause], (_, id) => {
    @failed_last_night(id) and @progress(id).failure is none
  })

  reached.filter(id => id != cause).map(id => JobId(id)).sorted()
}

// Returns every job that depends on this one, however indirectly.
pub fn Night.downstream(self, id: JobId) -> List<JobId> {
  claim every other in result { other < @jobs.size }
  claim every other in 0..@jobs.size { result.has(other) == @depends_on(other, id) }

  @reached_from(id, List.filled(@jobs.size, true))
}

// A chain of files, of any length, leads from `source` to this job.
pub spec fn Night.depends_on(self, id: JobId, source: JobId) -> Bool {
  claim if result { source < id }
  decreases id

  id < @jobs.size
    and any feeder in @jobs[id].feeders { feeder == source or @depends_on(feeder, source) }
}

pub proof fn dependence_is_transitive(night: Night, last: JobId, middle: JobId, first: JobId) {
  about night.depends_on(last, middle), night.depends_on(middle, first)
  claim if night.depends_on(last, middle) and night.depends_on(middle, first) {
    night.depends_on(last, first)
  }

  decreases last
}

// Returns the jobs downstream that can be reached through those that are set in `is_open`.
pub fn Night.reached_from(self, start: JobId, is_open: [Bool]) -> List<JobId> {
  require is_open.size == @jobs.size
  claim every id in result { id < @jobs.size }
  claim every id, job in @jobs {
    result.has(id)
      == (is_open[id] and any feeder in job.feeders { feeder == start or result.has(feeder) })
  }

  var is_reached = List<Bool>(), reached = List<JobId>()
  for id, job in @jobs {
    invariant every other: JobId { reached.has(other) == (other < id and is_reached[other]) }

    is_fed = job.feeders.any(feeder => feeder == start or is_reached[feeder])
    is_reached.push(is_fed and is_open[id])
    if is_reached[id] { reached.push(id) }
  }

  reached
}

// For each job, how many deadlines are earlier than any that depends on it.
fn Night.deadline_ranks(self) -> List<Size> {
  var ranks = List<Size>.filled(@jobs.size, @deadlines.size)
  for deadline in @deadlines {
    ranks[deadline.job] = @deadlines.partition_point(other => other.due < deadline.due)
  }

  for id, job in reverse @jobs {
    for feeder in job.feeders { ranks[feeder] = min(ranks[feeder], ranks[id]) }
  }

  ranks
}

pub fn Night.names(self, ids: [JobId]) -> Text { ids.map(id => @jobs[id].name).join(", ") }
