// What the operator is told of a job's attempts, which the end of the log may not show.
import ./plan { Action }
import ./jobs { JobId }
import ./night { Night }
import ./outlook { Timeline }

// Returns none unless the job is unsafe to repeat, and has an ok in the log or a rerun that was
// done.
pub fn success(night: Night, timeline: Timeline, id: JobId) -> Text? {
  if not night.jobs[id].is_unsafe { return none }
  rerun_at = night.progress(id).succeeded_at
  var sentences = List<Text>()
  if (rerun_at else night.runs[id].succeeded_at) is some(at) {
    sentences.push("It already succeeded at {timeline.format(at)}.")
  }

  if rerun_at is none and night.runs[id].marked_ok_at is some(at) {
    sentences.push("It was marked ok at {timeline.format(at)}, and may have succeeded.")
  }

  if sentences.is_empty() { none } else { sentences.join(" ") }
}

pub fn repeat_warning(night: Night, timeline: Timeline, id: JobId) -> Text? {
  "{try success(night, timeline, id)} A rerun would do its work a second time."
}

// Says how its latest step ended, as in "Its restore was marked done at 06:00."
pub fn this_morning(night: Night, timeline: Timeline, id: JobId) -> Text? {
  progress = night.progress(id)
  mark = try (if progress.ended_in_failure() { progress.failure } else { progress.done })
  "Its {mark.work.name} was marked {mark.kind.name} at {timeline.format(mark.at)}."
}

// Says how its latest step ended, if one has, and then how it ended last night. That may end with
// the log's message, so it has no full stop.
pub fn attempts(night: Night, timeline: Timeline, id: JobId) -> List<Text> {
  var out = List<Text>()
  if this_morning(night, timeline, id) is some(latest) { out.push(latest) }
  out.push("Last night it {night.runs[id].describe()}")
  out
}

// Gives the attempts after the job's name. With only last night's, that's such as "pay failed".
pub fn named_attempts(night: Night, timeline: Timeline, id: JobId) -> Text {
  name = night.jobs[id].name
  if this_morning(night, timeline, id) is none { return "{name} {night.runs[id].describe()}" }
  "{name}: {attempts(night, timeline, id).join(" ")}"
}

// Returns what the job's entry on the checklist says of its attempts, which may be nothing.
pub fn for_entry(night: Night, timeline: Timeline, id: JobId, action: Action) -> List<Text> {
  // Every entry gives an unsafe job's success if a later attempt or a restore would hide it.
  has_sure_result = night.has_result(id) and not night.is_in_doubt(id)
  if not has_sure_result and success(night, timeline, id) is some(earlier) {
    return [earlier] + attempts(night, timeline, id)
  }

  if explains_entry(night, id, action) { attempts(night, timeline, id) } else { [] }
}

// A step gets more than a job that isn't to be run, since someone is about to act on it. Neither is
// told of a failure that merely followed from another, and left nothing behind.
fn explains_entry(night: Night, id: JobId, action: Action) -> Bool {
  match action {
    // They need to know what went wrong, and whether the job left a result or may still be running.
    :rerun | :running | :restore =>
      night.is_cause(id) or night.has_result(id) or night.runs[id].outcome is :unfinished

    // The job's own failure is why it's stopped.
    :hold | :undecided => true

    // The entry gives another reason, so only a doubt about its result is left to explain.
    :leave | :keep | :unconfirmed | :blocked => night.is_in_doubt(id)
    :done | :restored => false
  }
}
