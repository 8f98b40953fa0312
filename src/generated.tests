// Generated nights. Each is written out as a jobs file and a log for the program to read, and is
// also described here, without any help from the program's code.
import ./jobs { JobId }
import ./night { Night }
import ./run_log { Outcome }
import ./samples { parse_night }

type Minutes = Int where 0 <= it <= 3
type DueMinute = Int where 0 <= it <= 6
type FileCount = Int where 0 <= it <= 3

// What the log says of a job: the events of earlier attempts, those of the last attempt, and those
// that come after it. About half end well, so that failures have successes on both sides.
table History | before: Str      | last: Str        | after: Str | outcome: Outcome {
  ok          | ""               | "started ok"     | ""         | :succeeded
  bare_ok     | ""               | "ok"             | ""         | :succeeded
  retried     | "started failed" | "started ok"     | ""         | :succeeded
  restarted   | "started"        | "started ok"     | ""         | :succeeded
  ran_twice   | "started ok"     | "started ok"     | ""         | :succeeded
  released    | "skipped"        | "started ok"     | ""         | :succeeded
  ok_and_skip | ""               | "started ok"     | "skipped"  | :succeeded
  bare_retry  | "failed"         | "ok"             | ""         | :succeeded
  mark_redone | "failed ok"      | "started ok"     | ""         | :succeeded
  echoed      | ""               | "started ok"     | "ok"       | :succeeded
  failed      | ""               | "started failed" | "skipped"  | :failed
  broke       | "started ok"     | "failed"         | ""         | :failed
  relapsed    | "started ok"     | "started failed" | ""         | :failed
  broke_later | "started ok"     | "started ok"     | "failed"   | :failed
  mark_failed | "failed ok"      | "started failed" | ""         | :failed
  marked      | "started failed" | "ok"             | ""         | :marked_ok
  mark_echoed | "started failed" | "ok"             | "ok"       | :marked_ok
  marked_late | "started ok"     | "failed ok"      | ""         | :marked_ok
  skipped     | ""               | "skipped"        | ""         | :skipped
  hung        | "started ok"     | "started"        | "skipped"  | :unfinished
  absent      | ""               | ""               | ""         | :never_ran
}

// An early job starts before the jobs that feed it, and a late one runs after those that it feeds.
type Timing = in_turn | also_in_turn | in_turn_too | early | late

pub data SampleJob {
  file_count: FileCount,
  // Each picks from the files of this job and those before it, and one that no job produces.
  picks: [u8; 3],
  history: History,
  timing: Timing,
  is_unsafe: Bool,
  minutes: Minutes,
  // In minutes after six.
  due: DueMinute?,
  // Where it's listed in the two files.
  place: u8,
}

pub type SampleNight = [SampleJob; 7]

// Makes a chain of the first three jobs: a failure, an unsafe success and another failure.
pub fn with_chain(take samples: SampleNight) -> SampleNight {
  for job in 0..3 {
    samples[job] = SampleJob {
      ..samples[job],
      file_count: 1,
      picks: [1; 3],
      history: if job == 1 { :ok } else { :failed },
      timing: :in_turn,
      is_unsafe: job == 1,
    }
  }

  samples
}

// Job number n is named "jn". Its feeders are numbers too, which differ from the program's ids.
pub data ModelJob {
  uses: List<Text>,
  produces: List<Text>,
  feeders: List<Int>,
  outcome: Outcome,
  // The times of its latest success and of any later ok that's in doubt, as the screen gives them.
  succeeded_at: Text?,
  marked_ok_at: Text?,
  // It uses a file of its own, and one of its attempts succeeded.
  has_updated: Bool,
  // One such attempt began before a job that feeds it had succeeded.
  has_updated_early: Bool,
  is_unsafe: Bool,
  minutes: Int,
  due: Int?,
}

pub data Model { jobs: List<ModelJob> }

pub fn Model.new(samples: SampleNight) -> Model {
  var jobs = List<ModelJob>(), files: List<Text> = ["outside"]
  for number, sample in samples {
    produces = List.filled_by(sample.file_count, at => "f{number}_{at}")
    files.extend(produces)
    uses = Set.of(sample.picks.map(pick => files[files.size - 1 - pick % files.size])).keys()
    feeders = numbers_to(number).filter(other => jobs[other].produces.any(file => uses.has(file)))
    outcome = outcome_of(samples, number, feeders)
    updates = if uses.any(file => produces.has(file)) { successes(samples, number) } else { [] }
    due = sample.due.map(minute => Int(minute))
    jobs.push(ModelJob {
      uses,
      produces,
      feeders,
      outcome,
      succeeded_at: latest_success(samples, number).map(minute => shown_time(minute)),
      marked_ok_at: latest_ok_by_hand(samples, number).map(minute => shown_time(minute)),
      has_updated: not updates.is_empty(),
      has_updated_early: updates.any(began => is_early(samples, began, feeders)),
      is_unsafe: sample.is_unsafe,
      minutes: sample.minutes,
      due,
    })
  }

  Model { jobs }
}

pub fn Model.numbers(self) -> List<Int> { numbers_to(@jobs.size) }
pub fn Model.has_failed(self, job: Int) -> Bool { @jobs[job].outcome != :succeeded }

pub fn Model.has_result(self, job: Int) -> Bool {
  @jobs[job].outcome is :succeeded | :ran_early or @is_in_doubt(job)
}

// It was marked ok, or it's unsafe and has an ok before a last attempt that failed or never ended.
pub fn Model.is_in_doubt(self, job: Int) -> Bool {
  @jobs[job].outcome is :marked_ok
    or (not @jobs[job].warnings().is_empty() and @jobs[job].outcome is :failed | :unfinished)
}

// Returns what she has to be told before she runs it again.
pub fn ModelJob.warnings(self) -> List<Text> {
  var told = List<Text>()
  if not @is_unsafe { return told }
  if @succeeded_at is some(at) { told.push("It already succeeded at {at}.") }
  if @marked_ok_at is some(at) {
    told.push("It was marked ok at {at}, and may have succeeded.")
  }

  told
}

pub fn Model.is_cause(self, job: Int) -> Bool {
  @has_failed(job) and @jobs[job].feeders.all(feeder => not @has_failed(feeder))
}

// Returns whether a chain of files leads from `source` to `job`, through jobs that all pass the
// test. That includes `job`, but not `source`.
pub fn Model.leads_to(self, source: Int, job: Int, test: fn(Int) -> Bool) -> Bool {
  test(job)
    and @jobs[job].feeders.any(feeder => feeder == source or @leads_to(source, feeder, test))
}

// Returns the night that the program reads from the samples' two files.
pub fn read_night(samples: SampleNight) -> Night {
  (jobs_file, log_file) = files_of(samples)
  parse_night(jobs_file, log_file)
}

// Returns the jobs file and the log.
pub fn files_of(samples: SampleNight) -> (Text, Text) {
  model = Model.new(samples)
  var jobs_file = "job,minutes,repeat,deadline,uses,produces\n", log_file = ""
  for number in model.numbers().sorted_by(number => (samples[number].place, -number)) {
    job = model.jobs[number]
    repeat = if job.is_unsafe { "unsafe" } else { "safe" }
    due = job.due.map(minute => "06:0{minute}") else ""
    files = "{job.uses.join(" ")},{job.produces.join(";")}"
    jobs_file.add("j{number},{job.minutes},{repeat},{due},{files}\n")

    history = history_of(samples, number)
    (began, ended) = last_attempt(samples, number)
    log_file.add(log_lines(number, history.before, 2 * number, 2 * number + 1))
    log_file.add(log_lines(number, history.last, began, ended))
    log_file.add(log_lines(number, history.after, 300 + number, 300 + number))
  }

  (jobs_file, log_file)
}

pub fn number_of(name: Str) -> Int {
  name[1..].to_int() else panic("{name} isn't a sample's name")
}

// Returns the numbers of these jobs, in order.
pub fn numbers_of(night: Night, ids: [JobId]) -> List<Int> {
  ids.map(id => number_of(night.jobs[id].name)).sorted()
}

fn numbers_to(end: Size) -> List<Int> { List.filled_by(end, number => number) }

// The program refuses an empty log, so the first job is always in it.
fn history_of(samples: SampleNight, job: Int) -> History {
  if job == 0 and samples[job].history is :absent { :failed } else { samples[job].history }
}

// Returns the times of its first and last events, in minutes after 23:00. No two jobs' are equal.
fn last_attempt(samples: SampleNight, job: Int) -> (Int, Int) {
  (began, ended) = match samples[job].timing {
    :in_turn | :also_in_turn | :in_turn_too => (100 + 10 * job, 105 + 10 * job)
    :early => (50 + job, 105 + 10 * job)
    :late => (200 + 10 * job, 205 + 10 * job)
  }

  (if history_of(samples, job).last.contains(" ") { began } else { ended }, ended)
}

// Returns when each of the attempts that succeeded began.
fn successes(samples: SampleNight, job: Int) -> List<Int> {
  var starts = List<Int>()
  if history_of(samples, job).before.ends_with("ok") { starts.push(2 * job) }
  if history_of(samples, job).last.ends_with("ok") { starts.push(last_attempt(samples, job).0) }
  starts
}

fn latest_success(samples: SampleNight, job: Int) -> Int? {
  history = history_of(samples, job)
  if history.last.ends_with("ok") and history.outcome is not :marked_ok {
    return if history.after == "ok" { 300 + job } else { last_attempt(samples, job).1 }
  }

  if history.before == "started ok" { 2 * job + 1 } else { none }
}

fn latest_ok_by_hand(samples: SampleNight, job: Int) -> Int? {
  history = history_of(samples, job)
  if history.outcome is :marked_ok { return last_attempt(samples, job).1 }
  if history is :mark_failed { 2 * job + 1 } else { none }
}

fn is_early(samples: SampleNight, began: Int, feeders: [Int]) -> Bool {
  feeders.any(feeder => {
    history = history_of(samples, feeder)

    // A second ok may be that of a run whose start wasn't logged, so the file is only sure by then.
    ready = if history is :echoed { 300 + feeder } else { last_attempt(samples, feeder).1 }
    history.outcome is :succeeded | :marked_ok and ready > began
  })
}

fn outcome_of(samples: SampleNight, job: Int, feeders: [Int]) -> Outcome {
  logged = history_of(samples, job).outcome
  began = last_attempt(samples, job).0
  if logged is :succeeded and is_early(samples, began, feeders) { :ran_early } else { logged }
}

fn log_lines(job: Int, events: Str, began: Int, ended: Int) -> Text {
  var text = ""
  for at, event in events.words().list() {
    minute = if at == 0 and events.contains(" ") { began } else { ended }
    text.add("2027-01-0{if minute < 60 { 6 } else { 7 }} {clock(minute)} j{job} {event}\n")
  }

  text
}

// These two take minutes after 23:00.
fn clock(minute: Int) -> Text {
  "{((23 + minute / 60) % 24).zero_pad(2)}:{(minute % 60).zero_pad(2)}"
}

fn shown_time(minute: Int) -> Text {
  clock(minute) + if minute < 60 { " (-1d)" } else { "" }
}
