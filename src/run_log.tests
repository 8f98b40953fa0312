import ./desk { desk_for }
import ./shown { label }

const two_jobs = "job,minutes,repeat,deadline,uses,produces\na,1,safe,,,x\nb,1,safe,,x,"

fn read_log(text: Str) -> RunLog {
  london = zone.parse_posix("GMT0BST,M3.5.0/1,M10.5.0") else panic("that's a zone")
  parse(text, Catalog.parse(two_jobs), london)
}

// Returns the outcomes of a and b, after events such as "01:00 a ok".
fn outcomes(events: [Str], date: Str = "2027-01-07") -> List<Outcome> {
  read_log(events.map(event => "{date} {event}").join("\n")).runs.map(run => run.outcome)
}

fn refusal(text: Str) -> Text {
  _ = read_log(text) catch e { return e.message }
  "accepted"
}

test "a job's last attempt counts" {
  expect outcomes(["01:00 a failed", "01:10 a OK", "01:20 b ok"]) == [:succeeded, :succeeded]
  expect outcomes(["01:00 a ok", "01:10 a failed", "01:20 b skipped"]) == [:failed, :skipped]
  expect outcomes(["01:00 a ok", "01:10 a started"]) == [:unfinished, :never_ran]
}

test "a skip doesn't hide an earlier attempt" {
  expect outcomes(["01:00 a ok", "01:05 b started", "01:10 a skipped", "01:20 b skipped"])
    == [:succeeded, :unfinished]
}

test "events are taken in order of time, and ties in order of their lines" {
  expect outcomes(["01:20 b ok", "01:10 a ok", "01:00 a failed"]) == [:succeeded, :succeeded]
  expect outcomes(["01:00 a ok", "01:00 b started", "01:00 b ok"]) == [:succeeded, :succeeded]
  expect outcomes(["02:00+02:00 a failed", "01:00:30Z a ok"])[0] == :succeeded
}

test "a success that began before its feeder's isn't trusted" {
  expect outcomes(["01:00 a failed", "01:10 b ok", "01:20 a ok"]) == [:succeeded, :ran_early]
  expect outcomes(["01:00 b started", "01:10 a ok", "01:20 b ok"]) == [:succeeded, :ran_early]
  expect outcomes(["01:00 b ok", "01:10 a ok", "01:20 b ok"]) == [:succeeded, :succeeded]
}

test "a success that's reported twice is still one attempt" {
  again = each("01:20 b ok", "01:21 b ok")
  expect outcomes(["01:00 b started", "01:10 a ok", "01:20 b ok", again])[1] == :ran_early
  expect outcomes(["01:00 b ok", "01:00 a ok", "01:00 b ok"])[1] == :ran_early
  expect outcomes(["01:00 a ok", "01:00 b ok", "01:00 a ok", "01:00 b ok"])[1] == :succeeded
}

test "the hour that comes twice in October keeps its order" {
  expect outcomes(["01:50 a failed", "01:10 a ok"], "2027-10-31")[0] == :succeeded
  expect outcomes(["00:50 b skipped", "01:50 a failed", "01:10 a ok"], "2027-10-31")[0]
    == :succeeded
}

test "a time that the clocks skip in March comes after the hour before it" {
  expect outcomes(["00:45 a failed", "01:30 a ok"], "2027-03-28")[0] == :succeeded
}

test "the night begins at its earliest event, wherever that's listed" {
  log = read_log("2027-01-07 07:00 b ok\n2027-01-06 23:00 a ok\n2027-01-07 08:00 b ok")
  expect "{log.began}".starts_with("2027-01-06T23:00:00")
}

test "comments and blank lines are passed over, and a message is kept" {
  log = read_log("\u{feff}# night 7\r\n\r\n2027-01-07 01:00  a  failed disk full\r\n")
  expect log.runs[0].describe() == "failed: disk full"
  expect "{log.began}".starts_with("2027-01-07T01:00:00")
}

test "a line that can't be understood is refused" {
  expect refusal("") == "it has no events"
  expect refusal("\na ok") == "line 2: expected a date, a time, a job and an event"
  expect refusal("2027-02-30 01:00 a ok").starts_with("line 1: expected a date and a time")
  expect refusal("2027-01-07 01:00 c ok") == "line 1: c isn't in the jobs file"
  expect refusal("2027-01-07 01:00 a done").ends_with("or skipped, and not done")
}

test "no text makes the reader panic" (text: Text) { _ = refusal("2027-01-07 {text}") }

test "a job is marked ok just if an ok follows a failure and its last start is before both" (
  kinds: [EventKind; 8],
  count: u8,
) {
  events = kinds[..1 + count % 8]
  log = List.filled_by(events.size, at => "2027-01-07 01:0{at} a {events[at].name} line {at}")
  run = read_log(log.join("\n")).runs[0]
  last_start = events.find_last_where(kind => kind is :started)
  last_ok = events.find_last_where(kind => kind is :ok) else 0
  failure = events[..last_ok].find_last_where(kind => kind is :failed)
  if last_start is some(start) and failure is some(failed) and start < failed {
    last_failure = events.find_last_where(kind => kind is :failed) else panic("it failed")
    again = if last_failure > failed { "; then it failed: line {last_failure}" } else { "" }
    expect run.describe() == "was marked ok after it failed: line {failed}{again}"
  } else {
    last = events.last_where(kind => kind is not :skipped) else :skipped
    expect run.outcome.name == match last {
      :started => "unfinished"
      :ok => "succeeded"
      :failed | :skipped => last.name
    }
  }
}

// The rest of these tests are about repeated lines.

// There are few of each, so that lines often share a time. In October two of these come twice.
const sample_times: List<Text> = ["00:50", "01:10", "01:40", "02:10"]
const sample_dates: List<Text> = ["2027-01-07", "2027-10-31"]

type SampleTime = Int where 0 <= it < 4
data SampleLine { time: SampleTime, is_feeder: Bool, kind: EventKind, has_message: Bool }

fn SampleLine.text(self, date: Str) -> Text {
  (job, message) = (if @is_feeder { "a" } else { "b" }, if @has_message { " oh" } else { "" })
  "{date} {sample_times[@time]} {job} {@kind.name}{message}"
}

fn SampleLine.may_be_retry(self, log: [SampleLine]) -> Bool {
  kinds =
    log.filter(line => line.time == @time and line.is_feeder == @is_feeder).map(line => line.kind)
  kinds.has(:started) and kinds.has(:failed)
}

fn read_lines(lines: [SampleLine], date: Str) -> RunLog {
  read_log(lines.map(line => line.text(date)).join("\n"))
}

test "apart from retries, repeating lines further down changes no answer" (
  lines: [SampleLine; 8],
  repeats: [(u8, u8); 6],
) {
  date = each(sample_dates)
  var longer: List<SampleLine> = copy lines[..]
  for (pick, distance) in repeats {
    at = pick % longer.size
    if longer[at].may_be_retry(lines) { continue }
    longer.insert(at + 1 + distance % (longer.size - at), longer[at])
    expect read_lines(longer, date) == read_lines(lines, date)
  }
}

test "a line that isn't a repeat counts as it would with a message of its own" (
  lines: [SampleLine; 12],
) {
  date = each(sample_dates)
  var distinct = List<Text>()
  for at, line in lines {
    if line.may_be_retry(lines) or not lines[..at].has(line) {
      distinct.push("{line.text(date)} {at}")
    }
  }

  expect read_lines(lines, date).runs.map(run => Run { ..run, message: "" })
    == read_log(distinct.join("\n")).runs.map(run => Run { ..run, message: "" })
}

test "a new attempt within a minute needs seconds, or a message of its own" {
  (line, outcome) = each(
    ("01:00:30 a started", Outcome.unfinished),
    ("01:00 a started again", Outcome.unfinished),
    ("01:00:00 a STARTED", Outcome.succeeded),
    ("02:00+01:00 a started", Outcome.succeeded),
  )
  expect outcomes(["01:00 a started", "01:00 a ok", line])[0] == outcome
}

test "a repeated line doesn't hide that a job ran early" {
  log: List<Text> = [
    "00:30 extract started",
    "01:00 print started",
    "01:00 extract ok",
    "01:10 print ok",
  ]
  again: List<Text> = each([], log, [log[1]])
  var desk = desk_for(["extract,30,safe,,,a", "print,10,unsafe,07:30,a,c"], log + again)
  expect desk.press("")[0].starts_with("1 failure, 1 cause")
  expect desk.press("")
    .any(line => line.starts_with("undecided print {label} ran before its inputs were ready"))
}

// Returns the screen after these events of `pay`, which the log has once or twice.
fn pay_after(events: [Str]) -> Text {
  log = events.map(event => "{event[..5]} pay {event[6..]}")
  var desk = desk_for(["pay,10,unsafe,07:00,,p"], each(log, log + log))
  desk.press("").join("\n")
}

test "a repeated ok doesn't hide that a job's next attempt never ended" {
  expect pay_after(["00:50 started", "01:00 ok", "01:00 started", "01:00 ok"])
    .contains("undecided pay {label} started and never ended")
}

test "a repeated start isn't a new attempt" {
  expect pay_after(["01:00 started", "01:00 ok", "01:00 started"]).contains("No job failed")
}

test "a repeated start is a new attempt if the job also failed at that time" {
  retry: List<Str> = ["01:00 started", "01:00 failed", "01:00 started"]
  expect pay_after(retry).contains("undecided pay started and never ended")
  expect pay_after(retry + ["01:20 ok"]).contains("No job failed")
}

test "a second ok at the same time, with a message of its own, doesn't hide an early run" {
  at = each("01:00", "01:01")
  var desk = desk_for(
    ["extract,30,safe,,,policies", "print,10,unsafe,07:30,policies,"],
    ["01:00 print ok", "01:00 extract ok", "{at} print ok sent"],
    columns: 120,
  )

  expect desk.press("").has(
    if at == "01:00" {
      "undecided print {label} ran before its inputs were ready: extract finished later"
    } else {
      "No job failed."
    }
  )
}
