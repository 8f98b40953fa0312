// morning JOBS LOG [--out FILE] [--start HH:MM] [--record FILE]
//
// Helps an operator to recover from a night of failed batch jobs.
import cli
import io
import screen_io { ScreenIo }
import sha256
import system
import terminal
import time { TimeOfDay }
import zone { Zone }
import extra/term_ui as ui
import ./app { App, ChecklistSave }
import ./jobs { BadInput, Catalog }
import ./morning { Mark }
import ./night { Night }
import ./record { Record }
import ./record_file { RecordFile }
import ./run_log { RunLog }
import ./view
import ./wall_clock

// Plans the recovery from a night of failed batch jobs.
data Options {
  jobs: cli.File,     // a CSV file of what each job uses and produces
  log: cli.File,      // the night's run log
  out: cli.File?,     // where to write the checklist (default: checklist.txt)
  start: TimeOfDay?,  // when the recovery begins, if not now
  record: cli.File?,  // where to keep choices, answers and marks, and to resume from
}

Options is cli.Cli {
  jobs as "JOBS",
  log as "LOG",
  out as "-o --out",
  start as "--start HH:MM",
  record as "--record FILE"
}

type Failure { message: Text }

// How long the program has to finish after a signal such as SIGTERM.
const time_to_stop = 5s

fn save(out: Path, checklist: Str, record: RecordFile?) -> ChecklistSave {
  {
    // One may be a link to the other, which didn't show while neither was there.
    if record is some(file) and io.is_same_file(out, file.path) {
      return :not_saved("it would overwrite the record")
    }

    io.save(out, checklist)
  } catch e {
    return :not_saved("{e.unquoted()}")
  }

  :saved("{out.display()}")
}

fn start_by_clock() -> Moment { wall_clock.next_whole_minute(Clock.now()) }

// Takes over the terminal, runs the view until it ends, and then puts the terminal back.
fn run_on_screen(
  edit app: App,
  local: Zone,
  follows_clock: Bool,
  out: Path,
  record: RecordFile?,
) -> ui.Ending {
  (ending, received) = terminal.full_screen(time_to_stop, screen => with ScreenIo = screen.io() {
    ui.run(edit app, (edit draft, edit provider) => with ui.View = edit provider {
      // The projections move with the clock while the operator thinks.
      if follows_clock and ui.every("clock", 5s) { draft.set_start(start_by_clock()) }
      view.show(edit draft, local, text => save(out, text, record))
      if record is some(file) and draft.recording is :due {
        draft.recording = if file.save(draft.record()) is some(reason) {
          :failed(reason)
        } else {
          :saved
        }
      }
    })
  })

  // If a signal stopped the program, it exits by that signal once main has returned.
  if received is some(signal) { Signals.exit_with_signal(signal) }
  ending
}

// Adds the file to `inputs`, the hash by which a record knows its night.
fn read_input<T: Owned>(
  file: cli.File,
  edit inputs: sha256.Sha256,
  parse: fn(Str) -> T fails BadInput,
) -> T {
  bytes = io.read(file.path()) catch e { fail Failure { message: "{e.unquoted()}" } }
  inputs.add(sha256.sha256(bytes))

  // One job's error message in another encoding mustn't keep the operator from the whole log.
  parse(bytes.utf8_lossy()) catch e { fail Failure { message: "{file.text()}: {e.message}" } }
}

fn output_path(options: Options) -> Path {
  out: Path = options.out?.path() else "checklist.txt"
  for input in [options.jobs, options.log] {
    is_input = io.is_same_file(out, input.path()) catch e {
      fail Failure { message: "{e.unquoted()}" }
    }

    if is_input {
      fail Failure { message: "the checklist would overwrite {input.text()}" }
    }
  }

  out
}

fn open_record(
  file: cli.File,
  options: Options,
  out: Path,
  inputs: [u8],
  job_count: Size,
) -> RecordFile {
  {
    others: List<Path> = [options.jobs.path(), options.log.path(), out]
    for other in others {
      // Neither the record nor the checklist need exist yet.
      if io.is_same_file(file.path(), other) or io.is_within(file.path(), other) {
        fail BadInput { message: "the record can't be an input or the checklist" }
      }
    }

    RecordFile.open(file.path(), inputs, job_count)
  } catch e {
    fail Failure {
      message: match e {
        BadInput(bad) => "{file.text()}: {bad.message}"
        io.Error(reason) => "{reason.unquoted()}"
      },
    }
  }
}

fn check_after_marks(start: Moment, marks: [Mark], local: Zone) {
  claim succeeds == every mark in marks { mark.at <= start }

  latest = marks.max_by(mark => mark.at) else return
  if start < latest.at {
    (given, last) =
      (wall_clock.date_and_time(local, start), wall_clock.date_and_time(local, latest.at))
    fail Failure { message: "--start {given} is before the record's latest mark, at {last}" }
  }
}

fn recovery_start(log: RunLog, local: Zone, wanted: TimeOfDay) -> Moment {
  // No time is projected from a start that had passed when the log ended.
  claim if succeeds { result >= log.ended }

  start = log.moment_of(local, wanted)
  if start < log.ended {
    (given, last) =
      (wall_clock.date_and_time(local, start), wall_clock.date_and_time(local, log.ended))
    fail Failure { message: "--start {given} is before the log's last event, at {last}" }
  }

  start
}

fn run(options: Options) -> u8 {
  local = zone.local(system.time_zone()) catch e { fail Failure { message: "{e}" } }
  var inputs = sha256.Sha256.new()
  catalog = read_input(options.jobs, edit inputs, text => Catalog.parse(text))
  log = read_input(options.log, edit inputs, text => run_log.parse(text, catalog, local))

  // In another time zone the same files are a different night. And a record knows its jobs by their
  // positions, which it mustn't misread if they're ever sorted differently.
  inputs.add("{log.began} {catalog.jobs.map(job => job.name).join(" ")}")
  out = output_path(options)
  fixed_start = options.start.map(wanted => recovery_start(log, local, wanted))
  record =
    options.record.map(file => open_record(file, options, out, inputs.digest(), catalog.jobs.size))
  earlier = record?.found else Record {}
  if fixed_start is some(start) { check_after_marks(start, earlier.marks, local) }
  var app = App.new(Night.new(catalog, log, local), earlier, fixed_start else start_by_clock())
  if record is not none { app.recording = :saved }
  ending = run_on_screen(edit app, local, fixed_start is none, out, record) catch e {
    fail Failure { message: "can't use the terminal: {e}" }
  }

  match ending {
    :quit => 0
    :interrupted => 130  // as a shell reports Ctrl-C
  }
}

pub fn main() -> u8 {
  options = cli.read<Options>("morning") catch e { return cli.report(e) }
  run(options) catch e { io.report(1, "morning: {system.unquoted_line(e.message)}") }
}
