// The night's run log: one event on each line, such as
//
//     2027-01-07 01:12 extract_policies failed ORA-01555: snapshot too old
import time { TimeOfDay }
import zone { Zone }
import ./jobs { BadInput, Catalog, Job, JobId }
import ./wall_clock

pub table Outcome | description: Str {
  succeeded       | "succeeded"
  failed          | "failed"
  skipped         | "was skipped"
  unfinished      | "started and never ended, so it may still be running"
  never_ran       | "isn't in the log"
  // It reported success, but it can't have read its feeder's final output.
  ran_early       | "ran before its inputs were ready"
  // Its starts are logged, and yet none comes between its failure and its ok.
  marked_ok       | "was marked ok after it failed"
}

// An attempt is early if it began before a job that feeds it had succeeded.
pub type Timing = in_turn | early

pub data Run {
  // How the job's last attempt ended, and what the log said about that.
  outcome: Outcome,
  message: Text,
  // This is none if no attempt succeeded. It matters to a job that updates a file in place, where
  // that attempt's work outlasts the later ones.
  first_success: Timing?,
  // When it last succeeded, and when it was last marked ok since then, whatever came afterward.
  succeeded_at: Moment?,
  marked_ok_at: Moment?,
}

// The times are those of its first and last events. `runs` has an item for each job of the catalog.
pub data RunLog { began: Moment, ended: Moment, runs: List<Run> }

type EventKind = started | ok | failed | skipped

// When the clocks go back an hour comes twice, and `later_at` is the second moment that the line's
// time could mean.
data Event { at: Moment, later_at: Moment?, job: JobId, kind: EventKind, message: Text }

// What one job's events add up to. The numbers are positions in the night's events.
data History {
  // Its last attempt.
  outcome: Outcome = :never_ran,
  message: Text = "",
  start: Size = 0,
  end: Size = 0,
  // These outlast a later attempt.
  first_success_start: Size? = none,
  succeeded_at: Moment? = none,
  marked_ok_at: Moment? = none,
  // The message of a failure that was then marked ok by hand. Only a start ends that doubt.
  overruled_failure: Text? = none,
}

pub fn parse(text: Str, catalog: Catalog, local: Zone) -> RunLog {
  // One night's success can't be taken for the next's.
  claim if succeeds { result.ended - result.began < 24h }

  var events = parse_events(text, catalog.jobs, local)
  drop_repeats(edit events)
  settle_times(edit events)

  // The logs of several machines may have been joined. Ties keep the order of their lines.
  events.sort_by(event => event.at)
  first = events.first() else fail BadInput { message: "it has no events" }
  last = events[events.size - 1]
  if last.at - first.at >= 24h {
    (from, to) =
      (wall_clock.date_and_time(local, first.at), wall_clock.date_and_time(local, last.at))
    fail BadInput { message: "it has to cover less than 24 hours, and it runs from {from} to {to}" }
  }

  histories = histories_of(events, catalog.jobs.size)
  runs = List.filled_by(histories.size, id => judge(catalog.jobs, histories, id))
  RunLog { began: first.at, ended: last.at, runs }
}

// Puts a deadline or a start on its day. A log may begin before that time of day on the morning
// before, so only its last 12 hours count.
pub fn RunLog.moment_of(self, local: Zone, wanted: TimeOfDay) -> Moment {
  wall_clock.next_time(local, max(@began, @ended - 12h), wanted)
}

pub fn Run.describe(self) -> Text {
  if @message.is_empty() { @outcome.description } else { "{@outcome.description}: {@message}" }
}

fn parse_events(text: Str, jobs: [Job], local: Zone) -> List<Event> {
  var ids = Map<Text, JobId>(), events = List<Event>()
  for id, job in jobs { ids[job.name] = id }
  for index, line in text.trim_prefix("\u{feff}").lines() {
    if line.is_blank() or line.starts_with("#") { continue }
    event = parse_event(line, ids, local) catch e {
      fail BadInput { message: "line {index + 1}: {e.message}" }
    }

    events.push(event)
  }

  events
}

fn parse_event(line: Str, ids: Map<Text, JobId>, local: Zone) -> Event {
  words = line.words().list()
  [date, time_of_day, name, kind_name, ..] = words
    else fail BadInput { message: "expected a date, a time, a job and an event" }

  (at, later_at) = parse_time("{date} {time_of_day}", local)
    else fail BadInput { message: "expected a date and a time, such as 2027-01-07 01:30" }
  job = ids.get(name) else fail BadInput { message: "{name} isn't in the jobs file" }
  kind = EventKind.from_name(kind_name.lower_ascii())
    else fail BadInput { message: "expected started, ok, failed or skipped, and not {kind_name}" }
  Event { at, later_at, job, kind, message: words[4..].join(" ") }
}

fn parse_time(text: Str, local: Zone) -> (Moment, Moment?)? {
  match (try zone.parse_iso8601(text)).moment_in(local) {
    :unique(at) | :skipped(_, at) => (at, none)
    :ambiguous(first, second) => (first, second)
  }
}

// Keeps the first of the lines that say the same. But a job that both started and failed at one
// time may have been retried, so all its lines of that time are kept.
fn drop_repeats(edit events: List<Event>) {
  retries = times_of(events, :started).intersection(times_of(events, :failed))
  var seen = Set<(Moment, JobId, EventKind, Text)>()
  events.retain(event => {
    retries.has((event.job, event.at)) or seen.add((event.at, event.job, event.kind, event.message))
  })
}

fn times_of(events: [Event], kind: EventKind) -> Set<(JobId, Moment)> {
  Set.of(events.filter_map(event => if event.kind == kind { (event.job, event.at) } else { none }))
}

// Only the line before can say which of two moments a time means. Repeats have to be dropped first,
// or one could be taken for a new event an hour later.
fn settle_times(edit events: List<Event>) {
  for position in 1..events.size {
    if events[position].later_at is some(later) and events[position].at < events[position - 1].at {
      events[position].at = later
    }
  }
}

// Returns an item for each job.
fn histories_of(events: [Event], job_count: Size) -> List<History> {
  var histories = List.filled(job_count, History {})
  ever_started =
    Set.of(events.filter_map(event => if event.kind is :started { event.job } else { none }))
  for position, event in events {
    edit history = histories[event.job]
    match event.kind {
      :started => history.begin_attempt(position, event.message)
      :failed => history.end_attempt(:failed, position, event.message)

      // A skip touches no file, so what an earlier attempt did still stands.
      :skipped if history.outcome is not :never_ran => {}
      :skipped => history.end_attempt(:skipped, position, event.message)
      :ok if history.outcome is :succeeded => history.add_second_ok(events, position)

      // A rerun would have been logged, so this ok may be someone's way to let the night go on.
      :ok if history.outcome is :failed and ever_started.has(event.job) =>
        history.add_ok_by_hand(event, position)
      :ok => history.add_success(event, position)
    }
  }

  histories
}

fn History.begin_attempt(edit self, position: Size, message: Str) {
  @start = position
  @end = position
  @outcome = :unfinished
  @message = message
  @overruled_failure = none
}

// An ending with no start of its own is an attempt that began as it ended.
fn History.end_attempt(edit self, outcome: Outcome, position: Size, message: Str) {
  if @outcome is not :unfinished { @start = position }
  @end = position
  @outcome = outcome
  @message = message
  if outcome is :succeeded and @first_success_start is none { @first_success_start = @start }
}

fn History.add_success(edit self, event: Event, position: Size) {
  @end_attempt(:succeeded, position, event.message)
  @succeeded_at = event.at
  @marked_ok_at = none
}

fn History.add_ok_by_hand(edit self, event: Event, position: Size) {
  @overruled_failure = @message
  @end_attempt(:succeeded, position, event.message)
  @marked_ok_at = event.at
}

// One success may be reported again in other words, which `drop_repeats` keeps. That mustn't hide
// when the attempt began, or end the doubt about an ok by hand.
fn History.add_second_ok(edit self, events: [Event], position: Size) {
  (event, began) = (events[position], @start)
  if event.at == events[@end].at or @overruled_failure is not none { return }
  @add_success(event, position)
  if events[began].kind is :started { @start = began }
}

// A job that began before a feeder's success read an old file, though both are logged as ok.
fn judge(jobs: [Job], histories: [History], id: JobId) -> Run {
  history = histories[id]
  first_success = history.first_success_start.map(start => {
    if late_feeder(jobs[id], histories, start) is none { Timing.in_turn } else { Timing.early }
  })

  run = Run {
    outcome: history.outcome,
    message: history.message,
    first_success,
    succeeded_at: history.succeeded_at,
    marked_ok_at: history.marked_ok_at,
  }

  if history.overruled_failure is some(failure) {
    again = if run.outcome is :failed { "then it {run.describe()}" } else { "" }
    parts: List<Text> = [failure, again]
    return Run {
      ..run,
      outcome: :marked_ok,
      message: parts.filter(part => not part.is_empty()).join("; "),
    }
  }

  if history.outcome is :succeeded
      and late_feeder(jobs[id], histories, history.start) is some(late) {
    return Run { ..run, outcome: :ran_early, message: "{jobs[late].name} finished later" }
  }

  run
}

fn late_feeder(job: Job, histories: [History], start: Size) -> JobId? {
  job.feeders.first_where(id => histories[id].outcome is :succeeded and histories[id].end > start)
}
