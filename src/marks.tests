// Marks, as the operator meets them on the screen.
import ./desk { Desk, letters, steps_after }
import ./keys { down, up }
import ./samples { night_of }
import ./shown { label }

test "a step is marked only when those before it are done, and then takes no more marks" {
  var desk = letters()
  expect desk.press("r2cY3{down}d").has("Not marked: it waits for extract.")
  expect desk.app.night.morning.marks.is_empty()
  expect not desk.press(up).any(line => line.starts_with("Not marked"))
  desk.wait_until("06:25")
  expect steps_after(edit desk, "dd") == [
    "[x] 1. rerun extract done 06:25",
    "[ ] 2. rerun rate 06:25-06:45 ready",
    "[ ] 3. rerun print 06:45-06:55 waits for rate",
  ]
  expect desk.app.night.morning.marks.size == 1
  expect desk.press("")[1..3] == ["1 done, 0 running", "print, due 07:30: 06:55, 35m to spare"]
}

test "a step that waits is offered s, d and f, and each says what it waits for" {
  var desk = letters()
  before = desk.press("r3{down}")
  expect desk.offered_marks() == "sdf" and desk.press("a") == before
  expect desk.press(each("s", "d", "f")).has("Not marked: it waits for extract.")
  expect desk.app.night.morning.marks.is_empty()
}

// All three steps are done on yesterday's data, by 06:30.
fn printed() -> Desk {
  var desk = letters()
  _ = desk.press("y3d")
  desk.wait_until("06:20")
  _ = desk.press("{down}d")
  desk.wait_until("06:30")
  _ = desk.press("2cY3{down}d")
  desk.wait_until("08:00")
  desk
}

test "THIS MORNING keeps each mark's time and label, after its step is done again" {
  var desk = printed()
  _ = desk.press("1r3{up}{up}dw")
  expect desk.saved.ends_with("""
    THIS MORNING
      06:00  done: restore extract {label}
      06:20  done: rerun rate {label}
      06:30  done: rerun print {label}
      08:00  done: rerun extract

    """)
  expect desk.entry("rate").ends_with("It SUCCEEDED at 06:20, but its inputs change: policies.")
}

test "a confirmation is good for one run" {
  var desk = printed()
  expect desk.press("2").has("No unsafe job is ready to be run again.")
  _ = desk.press("1r2c")
  expect desk.box("Run print again?").contains("It already succeeded at 06:30. A rerun would")
  expect desk.app.decisions.answers.is_empty() and desk.app.unconfirmed_count() == 1
}

test "a hold names itself, and not the done step between" {
  var desk = letters()
  _ = desk.press("y3d{down}d1hw")
  expect desk.entry("print") == "- print: waits for extract."
  expect desk.saved.contains("[x] 1. restore extract {label}  done 06:00\n       It's held")
  expect desk.saved.contains("[x] 2. rerun rate {label}  done 06:00\n")
}

test "a deadline that was done late is ranked as missed" {
  var desk = Desk.new(night_of([
    "ok a,1,safe,06:30,,",
    "ok b,1,safe,06:40,,",
    "ok c,1,safe,06:50,,",
    "failed print,1,safe,07:00,,",
  ]))
  (at, first) = each(
    ("07:00", "a, due 06:30: done last night"),
    ("07:05", "print, due 07:00: done 07:05, LATE by 5m"),
  )
  desk.wait_until(at)
  expect desk.press("r3d")[2] == first
}

test "a cause whose rerun is done takes no more choices" {
  var desk = letters()
  before = desk.press("r2cY3d1")
  expect desk.press(each("y", "h", "r")) == before
  expect desk.box("extract").starts_with("Its rerun is done, so it takes no more choices.")
  expect not desk.box("extract").contains("yesterday")
}

test "a cause whose restore is done can be rerun, and the preview names this morning's results" {
  var desk = printed()
  screen = desk.press("1")
  expect screen.has("○ r rerun: ends 09:00, 2 made stale")
    and screen.has("Makes stale: rate, print")
  expect screen.has("● y yesterday's data: 0 made stale, 3 on yesterday's data")
  expect screen.has("○ h hold: 3 on yesterday's data")
  expect desk.press("h").any(line => line.starts_with("hold ▸ extract"))
}

test "a hold can be lifted after a change of mind has made the cause's rerun done again" {
  var desk = Desk.new(night_of([
    "failed a,1,safe,07:00,,x",
    "ok b,1,safe,,x,y",
    "failed c,1,safe,,y,z",
    "ok d,1,safe,,z,",
  ]))
  _ = desk.press("y{down}r3d{down}d{down}d1{up}r{down}h{up}yw")
  expect desk.saved.contains("[x] 3. rerun c") and desk.entry("d").contains("waits for c")
  expect steps_after(edit desk, "{down}r3")[3] == "[ ] 4. rerun d {label} 06:00-06:01 ready"
}

test "a restore is offered only d and f, and s says nothing" {
  var desk = letters()
  before = desk.press("y3")
  expect desk.offered_marks() == "df" and desk.press("s") == before
  expect desk.app.night.morning.marks.is_empty()
}

test "a step that fails becomes an undecided cause, and the steps beside it go on" {
  var desk = Desk.new(night_of([
    "failed load,5,safe,,,x",
    "ok rate,5,safe,,x,y",
    "ok print,5,unsafe,,y,",
    "ok bill,5,unsafe,,x,",
  ]))
  _ = desk.press("r2cY{down}cY3d{down}{each("s", "")}f")
  expect steps_after(edit desk, "w")
    == ["[x] 1. rerun load done 06:00", "[ ] 2. rerun bill 06:00-06:05 ready"]
  expect desk.entry("rate")
    == "- rate: undecided. Its rerun was marked failed at 06:00. Last night it succeeded."
  expect desk.press("1")[0].starts_with("2 failures, 2 causes, 1 undecided")
  expect desk.box("rate").contains("○ r rerun: ends 06:10")
  expect desk.press("r2").has("unconfirmed print {label}")
}

test "the failures after a failed step fold under it, and no longer under the first cause" {
  var desk = letters()
  expect desk.press("r3d{down}f1\r")[4..7] == [
    "undecided ▾ rate (+1) Its rerun was marked failed at 06:00.",
    "blocked print was skipped",
    "done extract Its rerun was marked done at 06:00.",
  ]
}

test "a restore that fails has to be chosen again, and done again" {
  var desk = letters()
  expect steps_after(edit desk, "y3f").is_empty()
  expect steps_after(edit desk, "1y3")[0] == "[ ] 1. restore extract {label} 06:00 ready"
}

test "after a failed rerun, going back to yesterday's data doesn't bring the done steps back" {
  var desk = printed()
  _ = desk.press("1r3{up}{up}fw")
  expect desk.entry("rate") == "- rate {label}: waits for extract."
  expect steps_after(edit desk, "1y3") == [
    "[ ] 1. restore extract {label} 08:00 ready",
    "[ ] 2. rerun rate {label} 08:00-08:20 waits for extract",
  ]
}

test "an unsafe job that fails after this morning's success is in doubt, and can be kept" {
  var desk = printed()
  _ = desk.press("1r2cY3{up}{up}d{down}d{down}f1r2")
  expect desk.box("print").starts_with("It already succeeded at 06:30. A rerun would do its work")
  expect desk.box("print").contains("Its rerun was marked failed at 08:00.")
  _ = desk.press("kw")
  expect desk.entry("print").starts_with("- print {label}: unsafe to repeat, so this morning's")
}

test "an unsafe job's success of this morning is still on the checklist after a restore" {
  var desk = printed()
  _ = desk.press("1r2cY3{up}{up}d{down}d{down}f1y3d1r{each("", "2cY", "2cY3f", "2cY3f1y")}w")
  expect desk.saved.contains("done: restore print")
  expect desk.entry("print").contains("It already succeeded at 06:30.")
}

test "if an unsafe job fails and its result is kept, what was built on that is done as before" {
  var desk = Desk.new(night_of([
    "failed load,5,safe,,,x",
    "skipped pay,5,unsafe,,x,y",
    "skipped post,5,safe,,y,",
  ]))
  _ = desk.press("y2cY3d{down}d{down}d1r2cY3{up}{up}d{down}fw")
  expect desk.entry("post") == "- post {label}: waits for pay. Its result goes STALE."
  expect steps_after(edit desk, "1r2k3")
    == ["[x] 1. rerun load done 06:00", "[x] 2. rerun post {label} done 06:00"]
}

test "u takes back each mark in turn, as far as her last choice or answer" {
  var desk = letters()
  after_choice = desk.press("y3d1r3")
  started = desk.press("s")
  done = desk.press("d{down}")
  _ = desk.press("f")
  expect desk.press("u") == done and desk.press("u") == started
  expect desk.press("u") == after_choice and desk.press("u") == after_choice
}

test "a choice that changes nothing doesn't stop u" {
  var desk = letters()
  _ = desk.press("{each("y3d1y", "r3d1y", "r3s1h")}3u")
  expect desk.app.night.morning.marks.is_empty()
}

test "taking back a failure brings back the cause's choice, but no answer" {
  var desk = letters()
  choice = each("r", "y")
  before = desk.press("{choice}3")
  expect desk.press("2cY3fu") == before
}

test "taking back an unsafe job's mark leaves it unconfirmed" {
  var desk = letters()
  before = desk.press("r3d{down}d")
  _ = desk.press("2cY3{down}{each("s", "d", "f", "sd", "sf")}uuw")
  expect desk.entry("print") == "- print: unsafe to repeat, and not confirmed."
  expect desk.press("")[..4] == before[..4]
}
