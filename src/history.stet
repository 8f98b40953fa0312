// What the operator is told of an unsafe job's success, which its last attempt may not show. Each
// function returns none unless the job is unsafe to repeat, and the log has an ok for it.
import ./jobs { JobId }
import ./night { Night }
import ./outlook { Timeline }

pub fn success(night: Night, timeline: Timeline, id: JobId) -> Text? {
  if not night.jobs[id].is_unsafe { return none }
  var sentences = List<Text>()
  if night.runs[id].succeeded_at is some(at) {
    sentences.push("It already succeeded at {timeline.format(at)}.")
  }

  if night.runs[id].marked_ok_at is some(at) {
    sentences.push("It was marked ok at {timeline.format(at)}, and may have succeeded.")
  }

  if sentences.is_empty() { none } else { sentences.join(" ") }
}

pub fn repeat_warning(night: Night, timeline: Timeline, id: JobId) -> Text? {
  "{try success(night, timeline, id)} A rerun would do its work a second time."
}
