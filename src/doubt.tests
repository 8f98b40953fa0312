// Results that the log leaves in doubt, as the operator meets them.
import ./desk { Desk, desk_for }
import ./keys { down, end, home }
import ./shown { label }

// Returns the first line of each of the saved checklist's steps.
fn steps(desk: Desk) -> List<Text> {
  desk.saved.lines().filter_map(line => line.strip_prefix("[ ] ")).map(line => Text(line))
}

// `pay` succeeded, and was then started again by mistake. It may update its file in place.
fn paid_once() -> Desk {
  desk_for(
    ["pay,10,unsafe,07:00,{each("", "paid")},paid", "ledger,20,safe,,paid,"],
    [
      "00:50 pay started",
      "01:00 pay ok",
      "01:55 pay started",
      "02:00 pay failed duplicate batch",
      "02:01 ledger skipped",
    ],
  )
}

test "she's told that an unsafe job succeeded before it failed" {
  var desk = paid_once()
  _ = desk.press("r")
  on_causes_page = desk.box("pay")
  _ = desk.press("2")
  on_unsafe_page = desk.box("pay")
  _ = desk.press("c")
  for text in [on_causes_page, on_unsafe_page, desk.box("Run pay again?")] {
    expect text.contains("succeeded at 01:00") and text.contains("failed: duplicate batch")
    expect text.contains("A rerun would do its work a second time.")
  }

  _ = desk.press("Yw")
  expect steps(desk) == ["1. rerun pay  06:00-06:10", "2. rerun ledger  06:10-06:30"]
  expect desk.entry("pay").contains("succeeded at 01:00")
  expect desk.entry("pay").contains("failed: duplicate batch")
  expect not desk.saved.contains(label)
}

test "she can keep an unsafe job's success from before its failure, which is labeled" {
  var desk = paid_once()
  _ = desk.press("r2kw")
  expect steps(desk) == ["1. rerun ledger {label}  06:00-06:20"]
  expect desk.entry("pay").starts_with("- pay {label}: unsafe to repeat, so last night's result")
  expect not desk.saved.contains("INCOMPLETE")
}

test "the checklist still gives an unsafe job's success of last night after a restore" {
  var desk = paid_once()
  _ = desk.press("y3dw")
  expect not desk.saved.contains("succeeded")
  for (keys, start) in [("1r3w", "- pay"), ("2cY3w", "[ ] 1. rerun pay")] {
    expect desk.press(keys).join(" ").contains("It already succeeded at 01:00.")
    expect desk.entry("pay").starts_with(start)
    expect desk.entry("pay").contains("It already succeeded at 01:00.")
  }
}

type NameSize = Int where 1 <= it <= 120
type MessageSize = Int where 0 <= it <= 1000
type UsableWidth = u16 where 50 <= it <= 140
type JobCount = Int where 0 <= it <= 40

test "no name, message or list of other jobs pushes an unsafe job's success out of sight" (
  name_size: NameSize,
  message_size: MessageSize,
  others: JobCount,
  columns: UsableWidth,
  has_ok_by_hand: Bool,
) {
  check_in_sight(name_size, message_size, others, columns, has_ok_by_hand)
}

test "an unsafe job's success stays in sight beside the longest texts, on the narrowest screen" {
  check_in_sight(each(1, 120), each(0, 419, 1000), each(0, 40), 50, each(false, true))
}

test "the count of this morning's steps doesn't push an unsafe job's success out of sight" {
  check_in_sight(each(1, 120), each(0, 419, 1000), 40, 50, each(false, true), has_marks: true)
}

fn check_in_sight(
  name_size: Size,
  message_size: Size,
  others: Size,
  columns: u16,
  has_ok_by_hand: Bool,
  has_marks: Bool = false,
) {
  pay = "pay{"_".repeat(name_size)}"
  by_hand: List<Text> = if has_ok_by_hand { ["00:50 {pay} started", "02:05 {pay} ok"] } else { [] }
  var desk = desk_for(
    ["{pay},10,unsafe,07:00,,"] + List.filled_by(others, at => "j{at},1,unsafe,08:00,,"),
    ["01:00 {pay} ok", "02:00 {pay} failed {"oh ".repeat(message_size)}"] + by_hand,
    columns,
  )

  _ = desk.press("r{down}".repeat(others + 1) + "2")
  if has_marks { _ = desk.press("{end}cY3s2{home}") }
  expect desk.app.night.morning.marks.is_empty() != has_marks
  panel = desk.box("pay")
  _ = desk.press("c")
  for text in [panel, desk.box("Run pay")] {
    expect text.contains("succeeded at 01:00.") and text.contains("ok at 02:05") == has_ok_by_hand
    expect text.contains("A rerun would do its work a second time.")
  }
}

// `report` ran after these events of `extract`, which may update its file in place.
fn report_after(events: [Str]) -> Desk {
  desk_for(
    ["extract,10,safe,,{each("", "policies")},policies", "report,20,safe,,policies,"],
    events.map(event => "{event[..5]} extract {event[6..]}")
      + ["01:06 report started", "01:26 report ok"],
  )
}

test "a job that was marked ok after it failed is a cause, and is labeled until it's rerun" {
  again = each("01:05 ok", "01:07 ok", "01:30 ok")
  var desk = report_after(["00:50 started", "01:00 failed no database", "01:05 ok by hand", again])
  expect desk.press("")[0].starts_with("1 failure, 1 cause")
  expect desk.box("extract").ends_with("extract was marked ok after it failed: no database")
  _ = desk.press("hw")
  expect desk.entry("extract").contains(label) and desk.entry("report").contains(label)
  _ = desk.press("rw")
  expect steps(desk) == ["1. rerun extract  06:00-06:10", "2. rerun report  06:10-06:30"]
  expect not desk.saved.contains(label)
}

test "an ok after a failure is trusted if the job was started again, or has no start in the log" {
  starts: List<Str> = each(["00:50 started", "01:01 started"], [])
  var desk = report_after(starts + ["01:00 failed", "01:05 ok"])
  expect desk.press("").has("No job failed.")
}

test "what a later job put into its own file, on an ok that's in doubt, stays labeled" {
  var desk = desk_for(
    ["extract,10,safe,,,policies", "post,20,safe,,policies master,master"],
    ["00:50 extract started", "01:00 extract failed", "01:05 extract ok", "01:10 post ok"],
  )

  _ = desk.press("rw")
  expect steps(desk) == ["1. rerun extract  06:00-06:10", "2. rerun post {label}  06:10-06:30"]
}
