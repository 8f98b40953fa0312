// These tests run the real main on a fake terminal. Time is simulated, so waiting takes no time.
import file_details
import sockets { FakeSignals }
import system { FakeDisk, FakeEnv, FakeLog, FakeStdin, FakeStdout }
import tasks
import unix { FakeTerminal }
import extra/tui
import ./record { Saved }

const jobs_file = """
  job,minutes,repeat,deadline,uses,produces
  extract,50,safe,,,policies
  print,30,unsafe,08:30,policies,
  """

const log_file = """
  2027-01-07 01:00 extract failed no database
  2027-01-07 01:01 print skipped
  """

fn disk_with_inputs() -> FakeDisk {
  var disk = FakeDisk.new()
  disk.files["jobs.csv"] = copy jobs_file.bytes
  disk.files["night.log"] = copy log_file.bytes
  disk
}

with Env = FakeEnv { arguments: ["jobs.csv", "night.log"] },
  Fs, Disk, FileInfo, FileControl = disk_with_inputs(),
  Log = FakeLog.new(),
  Signals = FakeSignals.new(),
  Stdin = FakeStdin { input: [], stays_open: true },
  Stdout, Console = FakeStdout.new(),
  Terminal = FakeTerminal.new()

// Returns what was on the screen just before the program gave the terminal back.
fn last_screen() -> Text {
  var pane = tui.Pane.new(80, 24, 0)
  _ = pane.push(Stdout.out.cut_bytes("\x1b[?1049l").0)
  pane.frame(0).text()
}

test "q quits, and the terminal is put back" {
  run_as_written()  // If the q were lost, the program would rightly keep running.
  Stdin.after(1s, "q")
  expect main() == 0 and Terminal.mode is :normal
  expect Stdout.out.contains("no database")
}

test "Ctrl-C isn't a success" {
  run_as_written()
  Stdin.after(1s, "\x03")
  expect main() == 130
}

test "the terminal is put back after SIGTERM" {
  run_as_written()  // If the signal were lost, the program would rightly keep running.
  Signals.after(1s, :term)
  _ = main()
  expect Terminal.mode is :normal and Signals.exit_signal == :term
}

test "the program says so if there's no terminal" {
  run_as_written()
  Terminal.attached = false
  expect main() == 1 and Log.lines.any(line => line.contains("can't use the terminal"))
}

test "a bad input is reported with its file's name" {
  run_as_written()
  Fs.files["jobs.csv"] = copy (jobs_file + "\nprint,1,safe,,,").bytes
  expect main() == 1 and Log.lines == ["morning: jobs.csv: print is listed twice"]
}

test "the start follows the clock" {
  run_as_written()
  _ = tasks.sleep(30s)  // The simulated clock begins at 09:00.
  Stdin.after(10m, "q")
  expect main() == 0
  expect Stdout.out.contains("start 09:01") and last_screen().contains("start 09:11")
}

test "--start fixes the start" {
  run_as_written()
  Env.arguments += ["--start", "06:00"]
  Stdin.after(10m, "q")
  expect main() == 0 and last_screen().contains("start 06:00")
}

fn saved(name: Str) -> Text { (Fs.files.get(name) else return "").utf8_lossy() }

test "w writes the checklist" {
  run_as_written()
  Env.arguments += ["--start", "06:00"]
  Stdin.after(1s, "r2cYwq")
  expect main() == 0
  expect saved("checklist.txt").contains("[ ] 2. rerun print  06:50-07:20")
}

test "the log, the deadlines, --start and the checklist are all in local time" {
  run_as_written()
  Env.vars["TZ"] = each("JST-9", "PST8")
  Env.arguments += ["--start", "06:00"]
  Stdin.after(1s, "r2cYwq")
  expect main() == 0
  checklist = saved("checklist.txt")
  expect checklist.contains("began 2027-01-07 01:00") and checklist.contains("at 2027-01-07 06:00")
  expect checklist.contains("print, due 08:30: 07:20, 1h10m to spare\n")
}

test "a missing file, a bad log or an unknown time zone is reported" {
  run_as_written()
  problem = each("other.log: no such file", "night.log: line 1: stray", "zone")
  if problem.starts_with("other") { Env.arguments[1] = "other.log" }
  if problem == "zone" { Env.vars["TZ"] = "Nowhere/Land" }
  if problem.starts_with("night") {
    Fs.files["night.log"] = copy "2027-01-07 01:00 stray ok".bytes
  }

  expect main() == 1 and Log.lines[0].contains(problem)
}

test "nothing is written without w" {
  run_as_written()
  Stdin.after(1s, "rqd")
  expect main() == 0 and not Fs.files.has("checklist.txt")
}

test "a save that fails says so, and leaves the earlier checklist whole" {
  run_as_written()
  Fs.files["checklist.txt"] = copy "earlier".bytes
  Fs.free_bytes = 0
  Stdin.after(1s, "rwq")
  Stdin.after(2s, "d")
  expect main() == 0 and saved("checklist.txt") == "earlier"
  expect last_screen().contains("NOT WRITTEN") and last_screen().contains("haven't been written")
}

test "the checklist can't overwrite an input" {
  run_as_written()
  Env.arguments += ["--out", each("jobs.csv", "./night.log")]
  expect main() == 1 and Log.lines[0].starts_with("morning: the checklist would overwrite")
}

test "a message that isn't UTF-8 is still shown" {
  run_as_written()
  Fs.files["night.log"] = concat(["2027-01-07 01:00 extract failed no ", [0xa3], " sign"])
  Stdin.after(1s, "q")
  expect main() == 0 and last_screen().contains("no \u{fffd} sign")
}

// `extract` is due at 08:30 and failed at 01:00 on the 7th, and `backup` was ok at this time.
fn set_up_night(backup_at: Str, start: Str) {
  jobs = "job,minutes,repeat,deadline,uses,produces\nbackup,5,safe,,,\nextract,10,safe,08:30,,"
  Fs.files["jobs.csv"] = copy jobs.bytes
  Fs.files["night.log"] = concat([backup_at, " backup ok\n2027-01-07 01:00 extract failed"])
  Env.arguments += ["--start", start]
  Stdin.after(1s, "rw")
  Stdin.after(2s, "q")
}

test "a log that begins the morning before has this morning's deadlines and start" {
  run_as_written()
  set_up_night("2027-01-06 {each("07:00", "05:30", "01:01")}", "06:00")
  expect main() == 0 and last_screen().contains(" extract, due 08:30: 06:10, 2h20m to spare\n")
  expect saved("checklist.txt").contains("Times suppose a start at 2027-01-07 06:00.")
}

test "a log of 24 hours is refused" {
  run_as_written()
  set_up_night("2027-01-06 01:00", "06:00")
  expect main() == 1
  expect Log.lines == [
    "morning: night.log: it has to cover less than 24 hours, and it runs from 2027-01-06 01:00 to "
      + "2027-01-07 01:00",
  ]
}

test "a start before the log's last event is refused" {
  run_as_written()
  last = each("2027-01-07 06:05", "2027-01-07 06:00:30")
  set_up_night(last, "06:00")
  expect main() == 1
  expect Log.lines
    == ["morning: --start 2027-01-07 06:00 is before the log's last event, at {last}"]
}

test "a start at the log's last event is accepted" {
  run_as_written()
  set_up_night("2027-01-07 06:05", "06:05")
  expect main() == 0 and last_screen().contains("start 06:05")
}

// These are whole hours, so that they often meet at a limit.
type Hour = Int where 0 <= it < 24
type Span = Int where 0 <= it <= 26

test "each time is put on the right day, or the night is refused" (
  first: Hour,
  span: Span,
  due: Hour,
  start: Hour,
) {
  run_as_written()
  Env.vars["TZ"] = each("UTC0", "JST-9")
  last = first + span
  jobs = "job,minutes,repeat,deadline,uses,produces\na,0,safe,{due.zero_pad(2)}:00,,"
  Fs.files["jobs.csv"] = copy jobs.bytes
  Fs.files["night.log"] = concat(["{hour_text(last)} a failed\n{hour_text(first)} a started"])
  Env.arguments += ["--start", "{start.zero_pad(2)}:00"]
  Stdin.after(1s, "rwq")
  code = main()
  (due_at, start_at) = (placed(due, first, last), placed(start, first, last))
  if span >= 24 or start_at < last {
    other = if span >= 24 { first } else { start_at }
    expect code == 1 and not Fs.files.has("checklist.txt")
    expect Log.lines[0].contains(hour_text(other)) and Log.lines[0].contains(hour_text(last))
    return
  }

  checklist = saved("checklist.txt")
  gap = if due_at == start_at { "0m" } else { "{(due_at - start_at).abs()}h00m" }
  expect code == 0 and checklist.contains("began {hour_text(first)}")
  expect checklist.contains("a start at {hour_text(start_at)}.")
  expect checklist.contains(if due_at < start_at { ", LATE by {gap}" } else { ", {gap} to spare" })
}

// These two count hours from the start of January 6.
fn placed(hour: Hour, first: Int, last: Int) -> Int {
  candidates = [hour, hour + 24, hour + 48, hour + 72]
  candidates.first_where(at => at >= first and at >= last - 12) else panic("that's enough days")
}

fn hour_text(hours: Int) -> Text { "2027-01-0{6 + hours / 24} {(hours % 24).zero_pad(2)}:00" }

test "the checklist can't overwrite the record, even by a link that led nowhere at first" {
  run_as_written()
  file_details.make_symlink("morning.rec", "checklist.txt")
  Env.arguments += ["--record", "morning.rec"]
  Stdin.after(1s, "rw")
  Stdin.after(2s, "qd")
  expect main() == 0 and last_screen().contains("NOT WRITTEN: it would overwrite the record")
  expect Saved.decode(Fs.files.get("morning.rec") else []) is not none
}

test "a record is refused in another time zone, if that moves the log's start" {
  run_as_written()
  Env.arguments += ["--record", "morning.rec"]
  Stdin.after(1s, "rqd")
  expect main() == 0
  Env.vars["TZ"] = "PST8"
  expect main() == 1 and Log.lines[0].ends_with("a different jobs file, log or time zone")
}

test "a mark has the start that's on the screen, and its step follows the clock" {
  run_as_written()
  _ = tasks.sleep(30s)
  Stdin.after(10m, "r3s")
  Stdin.after(70m, "wq")
  expect main() == 0
  expect saved("checklist.txt").contains("[>] 1. rerun extract  09:11-10:11  overdue")
}
