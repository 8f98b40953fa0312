// The night's run log: one event on each line, such as
//
//     2027-01-07 01:12 extract_policies failed ORA-01555: snapshot too old
import time { TimeOfDay }
import zone { Zone }
import ./jobs { BadInput, Catalog, Job, JobId }
import ./wall_clock

pub table Outcome | description: Str {
  succeeded       | "succeeded"
  failed          | "failed"
  skipped         | "was skipped"
  unfinished      | "started and never ended, so it may still be running"
  never_ran       | "isn't in the log"
  // It reported success, but it can't have read its feeder's final output.
  ran_early       | "ran before its inputs were ready"
  // Its starts are logged, and yet none comes between its failure and its ok.
  marked_ok       | "was marked ok after it failed"
}

// An attempt is early if it began before a job that feeds it had succeeded.
pub type Timing = in_turn | early

pub data Run {
  // How the job's last attempt ended, and what the log said about that.
  outcome: Outcome,
  message: Text,
  // This is none if no attempt succeeded. It matters to a job that updates a file in place, where
  // that attempt's work outlasts the later ones.
  first_success: Timing?,
  // When it last succeeded, and when it was last marked ok since then, whatever came afterward.
  succeeded_at: Moment?,
  marked_ok_at: Moment?,
}

// The times are those of its first and last events. `runs` has an item for each job of the catalog.
pub data RunLog { began: Moment, ended: Moment, runs: List<Run> }

type EventKind = started | ok | failed | skipped

// When the clocks go back an hour comes twice, and `later_at` is the second moment that the line's
// time could mean.
data Event { at: Moment, later_at: Moment?, job: JobId, kind: EventKind, message: Text }

// A job's last attempt. The numbers are positions in the night's events.
data Attempt {
  outcome: Outcome = :never_ran,
  message: Text = "",
  start: Size = 0,
  end: Size = 0,
  first_success_start: Size? = none,
  succeeded_at: Moment? = none,
  marked_ok_at: Moment? = none,
  // The message of a failure that was then marked ok, if the job hasn't been started since.
  marked_failure: Text? = none,
}

pub fn parse(text: Str, catalog: Catalog, local: Zone) -> RunLog {
  // One night's success can't be taken for the next's.
  claim if succeeds { result.ended - result.began < 24h }

  var events = parse_events(text, catalog.jobs, local)
  drop_repeats(edit events)
  settle_times(edit events)

  // The logs of several machines may have been joined. Ties keep the order of their lines.
  events.sort_by(event => event.at)
  first = events.first() else fail BadInput { message: "it has no events" }
  last = events[events.size - 1]
  if last.at - first.at >= 24h {
    (from, to) =
      (wall_clock.date_and_time(local, first.at), wall_clock.date_and_time(local, last.at))
    fail BadInput { message: "it has to cover less than 24 hours, and it runs from {from} to {to}" }
  }

  attempts = last_attempts(events, catalog.jobs.size)
  runs = List.filled_by(attempts.size, id => judge(catalog.jobs, attempts, id))
  RunLog { began: first.at, ended: last.at, runs }
}

// Puts a deadline or a start on its day. A log may begin before that time of day on the morning
// before, so only its last 12 hours count.
pub fn RunLog.moment_of(self, local: Zone, wanted: TimeOfDay) -> Moment {
  wall_clock.next_time(local, max(@began, @ended - 12h), wanted)
}

pub fn Run.describe(self) -> Text {
  if @message.is_empty() { @outcome.description } else { "{@outcome.description}: {@message}" }
}

fn parse_events(text: Str, jobs: [Job], local: Zone) -> List<Event> {
  var ids = Map<Text, JobId>(), events = List<Event>()
  for id, job in jobs { ids[job.name] = id }
  for index, line in text.trim_prefix("\u{feff}").lines() {
    if line.is_blank() or line.starts_with("#") { continue }
    event = parse_event(line, ids, local) catch e {
      fail BadInput { message: "line {index + 1}: {e.message}" }
    }

    events.push(event)
  }

  events
}

fn parse_event(line: Str, ids: Map<Text, JobId>, local: Zone) -> Event {
  words = line.words().list()
  [date, time_of_day, name, kind_name, ..] = words
    else fail BadInput { message: "expected a date, a time, a job and an event" }

  (at, later_at) = parse_time("{date} {time_of_day}", local)
    else fail BadInput { message: "expected a date and a time, such as 2027-01-07 01:30" }
  job = ids.get(name) else fail BadInput { message: "{name} isn't in the jobs file" }
  kind = EventKind.from_name(kind_name.lower_ascii())
    else fail BadInput { message: "expected started, ok, failed or skipped, and not {kind_name}" }
  Event { at, later_at, job, kind, message: words[4..].join(" ") }
}

fn parse_time(text: Str, local: Zone) -> (Moment, Moment?)? {
  match (try zone.parse_iso8601(text)).moment_in(local) {
    :unique(at) | :skipped(_, at) => (at, none)
    :ambiguous(first, second) => (first, second)
  }
}

// Keeps the first of the lines that say the same. But a job that both started and failed at one
// time may have been retried, so all its lines of that time are kept.
fn drop_repeats(edit events: List<Event>) {
  retries = times_of(events, :started).intersection(times_of(events, :failed))
  var seen = Set<(Moment, JobId, EventKind, Text)>()
  events.retain(event => {
    retries.has((event.job, event.at)) or seen.add((event.at, event.job, event.kind, event.message))
  })
}

fn times_of(events: [Event], kind: EventKind) -> Set<(JobId, Moment)> {
  Set.of(events.filter_map(event => if event.kind == kind { (event.job, event.at) } else { none }))
}

// Only the line before can say which of two moments a time means. Repeats have to be dropped first,
// or one could be taken for a new event an hour later.
fn settle_times(edit events: List<Event>) {
  for position in 1..events.size {
    if events[position].later_at is some(later) and events[position].at < events[position - 1].at {
      events[position].at = later
    }
  }
}

fn last_attempts(events: [Event], job_count: Size) -> List<Attempt> {
  var attempts = List.filled(job_count, Attempt {})
  ever_started =
    Set.of(events.filter_map(event => if event.kind is :started { event.job } else { none }))
  for position, event in events {
    edit attempt = attempts[event.job]

    // A skip touches no file, so what an earlier attempt did still stands.
    if event.kind is :skipped and attempt.outcome is not :never_ran { continue }

    // Joined logs may report one success twice, which mustn't hide when that attempt began.
    is_repeat = event.kind is :ok and attempt.outcome is :succeeded
    if is_repeat and event.at == events[attempt.end].at { continue }
    if is_repeat and attempt.marked_failure is not none { continue }

    // A rerun would have been logged, so this ok may be someone's way to let the night go on. Only
    // a start ends the doubt.
    is_mark = event.kind is :ok and attempt.outcome is :failed and ever_started.has(event.job)
    if is_mark { attempt.marked_failure = attempt.message }
    if event.kind is :started { attempt.marked_failure = none }

    has_start =
      attempt.outcome is :unfinished or (is_repeat and events[attempt.start].kind is :started)
    if event.kind is :started or not has_start { attempt.start = position }
    attempt.end = position
    attempt.outcome = outcome_after(event.kind)
    attempt.message = event.message
    if event.kind is :ok {
      if attempt.first_success_start is none { attempt.first_success_start = attempt.start }
      if not is_mark { attempt.succeeded_at = event.at }
      attempt.marked_ok_at = if is_mark { event.at } else { none }
    }
  }

  attempts
}

table outcome_after(kind: EventKind) -> Outcome {
  :started => :unfinished
  :ok      => :succeeded
  :failed  => :failed
  :skipped => :skipped
}

// A job that began before a feeder's success read an old file, though both are logged as ok.
fn judge(jobs: [Job], attempts: [Attempt], id: JobId) -> Run {
  attempt = attempts[id]
  first_success = attempt.first_success_start.map(start => {
    if late_feeder(jobs[id], attempts, start) is none { Timing.in_turn } else { Timing.early }
  })

  run = Run {
    outcome: attempt.outcome,
    message: attempt.message,
    first_success,
    succeeded_at: attempt.succeeded_at,
    marked_ok_at: attempt.marked_ok_at,
  }

  if attempt.marked_failure is some(failure) {
    again = if run.outcome is :failed { "then it {run.describe()}" } else { "" }
    parts: List<Text> = [failure, again]
    return Run {
      ..run,
      outcome: :marked_ok,
      message: parts.filter(part => not part.is_empty()).join("; "),
    }
  }

  if attempt.outcome is :succeeded
      and late_feeder(jobs[id], attempts, attempt.start) is some(late) {
    return Run { ..run, outcome: :ran_early, message: "{jobs[late].name} finished later" }
  }

  run
}

fn late_feeder(job: Job, attempts: [Attempt], start: Size) -> JobId? {
  job.feeders.first_where(id => attempts[id].outcome is :succeeded and attempts[id].end > start)
}
