// Nights for the other tests to use.
import time
import zone { Zone }
import ./app { App }
import ./jobs { Catalog, JobId }
import ./night { Night }
import ./outlook { Timeline }
import ./record { Record }
import ./run_log

const example_jobs: Str = embed "../example/jobs.csv"
const example_log: Str = embed "../example/night.log"

pub fn parse_night(jobs_file: Str, log_file: Str) -> Night {
  catalog = Catalog.parse(jobs_file)
  Night.new(catalog, run_log.parse(log_file, catalog, Zone.new_utc()), Zone.new_utc())
}

// The insurer's night in example/, with its forty failures.
pub fn example_night() -> Night { parse_night(example_jobs, example_log) }

// Each row is a line of the jobs file, after the job's event in the log, as in "ok a,5,safe,,,x".
pub fn night_of(rows: [Str]) -> Night {
  var jobs_file = "job,minutes,repeat,deadline,uses,produces\n", log_file = ""
  for row in rows {
    (event, some(line)) = row.cut(' ') else panic("a row begins with an event")
    jobs_file.add("{line}\n")
    log_file.add("2027-01-07 01:00 {line.cut(',').0} {event}\n")
  }

  parse_night(jobs_file, log_file)
}

pub fn id_of(batch: Night, name: Str) -> JobId {
  batch.jobs.find_where(job => job.name == name) else panic("there's no job {name}")
}

pub fn names_of(batch: Night, ids: [JobId]) -> Text { ids.map(id => batch.jobs[id].name).join(" ") }

pub const six: Moment = moment_at("06:00")

pub fn six_o_clock() -> Timeline { Timeline { local: Zone.new_utc(), start: six } }

pub fn app_at_six(take night: Night) -> App { App.new(night, Record {}, six) }

// `clock` is such as "06:20", on the morning after these nights.
pub fn moment_at(clock: Str) -> Moment {
  time.parse("2027-01-07T{clock}:00Z") else panic("{clock} isn't a time")
}

// `extract` feeds `rate`, which feeds `print`. `rate` may update its own file in place.
pub fn letters_jobs(is_in_place: Bool = false) -> Text {
  """
    job,minutes,repeat,deadline,uses,produces
    extract,30,safe,,,policies
    rate,20,safe,,policies{if is_in_place { " rated" } else { "" }},rated
    print,10,unsafe,07:30,rated,
    """
}

pub const letters_log = """
  2027-01-07 01:00 extract failed
  2027-01-07 01:01 rate skipped
  2027-01-07 01:01 print skipped
  """
