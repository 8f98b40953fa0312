// morning JOBS LOG [--out FILE] [--start HH:MM]
//
// Helps an operator to recover from a night of failed batch jobs.
import cli
import io
import screen_io { ScreenIo }
import system
import terminal
import time { TimeOfDay }
import zone { Zone }
import extra/term_ui as ui
import ./app { App, Notice }
import ./jobs { BadInput, Catalog }
import ./night { Night }
import ./run_log { RunLog }
import ./view
import ./wall_clock

// Plans the recovery from a night of failed batch jobs.
data Options {
  jobs: cli.File,     // a CSV file of what each job uses and produces
  log: cli.File,      // the night's run log
  out: cli.File?,     // where to write the checklist (default: checklist.txt)
  start: TimeOfDay?,  // when the recovery begins, if not now
}

Options is cli.Cli {
  jobs as "JOBS", log as "LOG", out as "-o --out", start as "--start HH:MM"
}

type Failure { message: Text }

// How long the program has to finish after a signal such as SIGTERM.
const time_to_stop = 5s

fn save(out: Path, checklist: Str) -> Notice {
  io.save(out, checklist) catch e { return :not_saved("{e.unquoted()}") }
  :saved("{out.display()}")
}

fn start_by_clock() -> Moment { wall_clock.next_whole_minute(Clock.now()) }

// Takes over the terminal, runs the view until it ends, and then puts the terminal back.
fn run_on_screen(edit app: App, local: Zone, follows_clock: Bool, out: Path) -> ui.Ending {
  (ending, received) = terminal.full_screen(time_to_stop, screen => with ScreenIo = screen.io() {
    ui.run(edit app, (edit draft, edit provider) => with ui.View = edit provider {
      // The projections move with the clock while the operator thinks.
      if follows_clock and ui.every("clock", 5s) { draft.set_start(start_by_clock()) }
      view.show(edit draft, local, text => save(out, text))
    })
  })

  // If a signal stopped the program, it exits by that signal once main has returned.
  if received is some(signal) { Signals.exit_with_signal(signal) }
  ending
}

fn read_input<T: Owned>(file: cli.File, parse: fn(Str) -> T fails BadInput) -> T {
  bytes = io.read(file.path()) catch e { fail Failure { message: "{e.unquoted()}" } }

  // One job's error message in another encoding mustn't keep the operator from the whole log.
  parse(bytes.utf8_lossy()) catch e { fail Failure { message: "{file.text()}: {e.message}" } }
}

fn output_path(options: Options) -> Path {
  out: Path = options.out?.path() else "checklist.txt"
  for input in [options.jobs, options.log] {
    is_input = io.is_same_file(out, input.path()) catch e {
      fail Failure { message: "{e.unquoted()}" }
    }

    if is_input {
      fail Failure { message: "the checklist would overwrite {input.text()}" }
    }
  }

  out
}

fn recovery_start(log: RunLog, local: Zone, wanted: TimeOfDay) -> Moment {
  // No time is projected from a start that had passed when the log ended.
  claim if succeeds { result >= log.ended }

  start = log.moment_of(local, wanted)
  if start < log.ended {
    (given, last) =
      (wall_clock.date_and_time(local, start), wall_clock.date_and_time(local, log.ended))
    fail Failure { message: "--start {given} is before the log's last event, at {last}" }
  }

  start
}

fn run(options: Options) -> u8 {
  local = zone.local(system.time_zone()) catch e { fail Failure { message: "{e}" } }
  catalog = read_input(options.jobs, text => Catalog.parse(text))
  log = read_input(options.log, text => run_log.parse(text, catalog, local))
  out = output_path(options)
  fixed_start = options.start.map(wanted => recovery_start(log, local, wanted))
  var app = App.new(Night.new(catalog, log, local), fixed_start else start_by_clock())
  ending = run_on_screen(edit app, local, fixed_start is none, out) catch e {
    fail Failure { message: "can't use the terminal: {e}" }
  }

  match ending {
    :quit => 0
    :interrupted => 130  // as a shell reports Ctrl-C
  }
}

fn main() -> u8 {
  options = cli.read<Options>("morning") catch e { return cli.report(e) }
  run(options) catch e { io.report(1, "morning: {system.unquoted_line(e.message)}") }
}
