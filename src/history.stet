// What the operator is told of an unsafe job's success, which its last attempt may not show. Each
// function returns none unless the job is unsafe to repeat, and the log says that it succeeded.
import ./jobs { JobId }
import ./night { Night }
import ./outlook { Timeline }

pub fn success(night: Night, timeline: Timeline, id: JobId) -> Text? {
  if not night.jobs[id].is_unsafe { return none }
  "It already succeeded at {timeline.format(try night.runs[id].succeeded_at)}."
}

pub fn repeat_warning(night: Night, timeline: Timeline, id: JobId) -> Text? {
  "{try success(night, timeline, id)} A rerun would do its work a second time."
}
