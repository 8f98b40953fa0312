// What the operator is told of a job's attempts, which the end of the log may not show.
import ./jobs { JobId }
import ./night { Night }
import ./outlook { Timeline }

// Returns none unless the job is unsafe to repeat, and has an ok in the log or a rerun that was
// done.
pub fn success(night: Night, timeline: Timeline, id: JobId) -> Text? {
  if not night.jobs[id].is_unsafe { return none }
  rerun_at = night.progress(id).succeeded_at
  var sentences = List<Text>()
  if (rerun_at else night.runs[id].succeeded_at) is some(at) {
    sentences.push("It already succeeded at {timeline.format(at)}.")
  }

  if rerun_at is none and night.runs[id].marked_ok_at is some(at) {
    sentences.push("It was marked ok at {timeline.format(at)}, and may have succeeded.")
  }

  if sentences.is_empty() { none } else { sentences.join(" ") }
}

pub fn repeat_warning(night: Night, timeline: Timeline, id: JobId) -> Text? {
  "{try success(night, timeline, id)} A rerun would do its work a second time."
}

// Says how its latest step ended, as in "Its restore was marked done at 06:00."
pub fn this_morning(night: Night, timeline: Timeline, id: JobId) -> Text? {
  progress = night.progress(id)
  mark = try (if progress.ended_in_failure() { progress.failure } else { progress.done })
  "Its {mark.work.name} was marked {mark.kind.name} at {timeline.format(mark.at)}."
}
