// Whether a step takes a mark. The marks themselves, the help line and each step's "ready" all go
// by this.
import ./jobs { JobId }
import ./morning { MarkKind }
import ./night { Night }
import ./plan { Plan }
import ./plan_rules { is_markable }

pub type Response =
  | accepted
  | refused(Refusal)
  // The mark means nothing for such a step, as a start does for a restore.
  | ignored

pub type Refusal =
  // These steps have to end first.
  | waits_for(List<JobId>)
  // A restart is a new run, and an unsafe job has used up its confirmation.
  | restart_is_unsafe
  // Since the step was started, this job has been stopped, or its files are now to be replaced.
  | restart_waits_for(JobId)

pub fn response(night: Night, plan: Plan, job: JobId, kind: MarkKind) -> Response {
  require plan.steps.size == night.jobs.size and job < plan.steps.size
  proved require plan.readers.are_right(night, plan.steps)
  claim (result is :accepted) == is_markable(night, plan, job, kind)

  match (plan.steps[job].action, kind) {
    (:rerun, :started | :done | :failed) =>
      accepted_after(pending_feeders(night, plan, job) + plan.readers.of(job))
    (:restore, :done | :failed) => accepted_after(plan.readers.of(job))
    (:running, :done | :failed) => :accepted
    (:running, :restarted) => response_to_restart(night, plan, job)
    else => :ignored
  }
}

fn accepted_after(take awaited: List<JobId>) -> Response {
  if awaited.is_empty() { :accepted } else { :refused(:waits_for(awaited)) }
}

fn response_to_restart(night: Night, plan: Plan, job: JobId) -> Response {
  if night.jobs[job].is_unsafe { return :refused(:restart_is_unsafe) }
  awaited = plan.steps[job].stopped_by else pending_feeders(night, plan, job).first()
  :refused(:restart_waits_for(awaited else return :accepted))
}

// Returns the jobs that feed this one, and whose files are still to be replaced.
fn pending_feeders(night: Night, plan: Plan, job: JobId) -> List<JobId> {
  night.jobs[job].feeders.filter(feeder => plan.steps[feeder].action.rewrites)
}
