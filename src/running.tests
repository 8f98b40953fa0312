// A step that's running: how it's timed, what it locks, and what happens if the steps before it
// change.
import server/scenarios { write_file }
import ./desk { Desk, letters, steps_after }
import ./keys { down, up }
import ./machine { Sitting, on_machine }
import ./samples { night_of }
import ./shown { label }

test "a running step is timed from its mark, and once it's overdue is taken to end now" {
  var desk = letters()
  _ = desk.press("r2cY3s")
  (now, step, letters_at) = each(
    ("06:20", "06:00-06:30 running", "07:00, 30m"),
    ("06:30", "06:00-06:30 running", "07:00, 30m"),
    ("06:31", "06:00-06:31 overdue", "07:01, 29m"),
  )
  desk.wait_until(now)
  expect steps_after(edit desk, "s")[0] == "[>] 1. rerun extract {step}"
  expect desk.press("")[1..3] == ["0 done, 1 running", "print, due 07:30: {letters_at} to spare"]
  expect desk.press("{down}s").has("Not marked: it waits for extract.")
  _ = desk.press("1")
  expect desk.box("extract").contains("0 made stale print, due 07:30: {letters_at} to spare ○ y")
}

test "while a step is running, nothing can be changed for it or before it" {
  var desk = letters()
  (keys, running) = each(("r3s1", "extract"), ("y3d{down}s1", "rate"))
  before = desk.press(keys)
  expect desk.box("extract").starts_with("It can't be changed while {running} is running.")
  expect desk.press(each("r", "y", "h")) == before
}

test "a cause that's running still has the previews of all three choices" {
  var desk = letters()
  _ = desk.press("r3s")
  desk.wait_until("06:20")
  expect desk.press("1").join("\n").contains("""
    It can't be changed while extract is running.
    If undecided causes are rerun, and unsafe jobs confirmed:
    ● r rerun: ends 07:00, 0 made stale
    print, due 07:30: 07:00, 30m to spare
    ○ y yesterday's data: ends 06:50, 0 made stale, 3 on yesterday's data
    print, due 07:30: 06:50, 40m to spare {label}
    ○ h hold: 3 jobs wait
    print, due 07:30: NOT SCHEDULED
    """)
}

test "a running step locks the answer for a kept result that it reads, but not one after it" {
  var desk = Desk.new(night_of([
    "failed a,1,safe,07:00,,x",
    "ok pay,1,unsafe,,x,y",
    "failed c,1,safe,,y,z",
    "ok post,1,unsafe,,z,",
  ]))
  before = desk.press("r{down}r2k3{down}s2")
  expect before.has("It can't be changed while c is running.")
  expect desk.press(each("u", "cY")) == before
  expect desk.press("{down}cY").has("rerun post {label}")
  expect desk.press("3d2{up}u").has("unconfirmed pay {label}")
}

test "a running step can be marked, even after a job before it has failed" {
  var desk = Desk.new(night_of([
    "failed a,1,safe,07:00,,x",
    "ok pay,1,unsafe,,x,y",
    "failed c,1,safe,,y,z",
    "ok report,1,safe,,z,",
  ]))
  expect steps_after(edit desk, "r{down}r2k3{down}s{up}f")
    == ["[>] 1. rerun c {label} 06:00-06:01 running"]
  expect steps_after(edit desk, "1r3{down}dw") == ["[x] 1. rerun c {label} done 06:00"]
  expect desk.entry("report").contains("waits for pay")
}

// `print` runs on the file of `rate`, which counts as done only while the result of `post` is kept.
// At 06:30 `extract` fails, which withdraws that answer, so `rate` is then to be restored.
pub fn printing_after_failure(repeat: Str) -> Sitting {
  write_file(
    "jobs.csv",
    """
      job,minutes,repeat,deadline,uses,produces
      extract,30,safe,,,a
      post,10,unsafe,,a,b
      rate,20,safe,,b,c
      print,40,{repeat},07:00,c,
      """,
  )
  write_file(
    "night.log",
    """
      2027-01-07 01:00 extract failed
      2027-01-07 01:10 post ok
      2027-01-07 01:20 rate failed
      2027-01-07 01:21 print skipped
      """,
  )
  var her = Sitting.open("06:00")
  _ = her.press("r{down}y2k3d{down}d")
  _ = her.press("2cY3{up}{up}{down}f")
  _ = her.press("1{down}y{down}r{up}{up}r2k")
  if repeat == "unsafe" { _ = her.press("{down}cY") }
  expect her.press("3{down}{down}s").has("[>] 3. rerun print {label} 06:00-06:40 running")
  her.reopen("06:30")
  _ = her.press("3f")
  her
}

test "a step goes on running, with its times and label, when an earlier one fails" with scenarios {
  repeat = each("unsafe", "safe")
  on_machine(scene: () => {
    her = printing_after_failure(repeat)
    screen = her.press("")
    expect screen[1..3] == ["0 done, 1 running", "print, due 07:00: 06:40, 20m to spare {label}"]
    expect screen.has("[>] 2. rerun print {label} 06:00-06:40 running")
    expect her.press("{down}{down}d").last_where(line => line.starts_with("06:"))
      == "06:30 done: rerun print {label}"
  })
}

test "a file that a running step reads isn't replaced until that step ends" with scenarios {
  repeat = each("unsafe", "safe")
  on_machine(scene: () => {
    her = printing_after_failure(repeat)
    screen = her.press("{up}d")
    expect screen.has("Not marked: it waits for print.") and not screen.has("After 1.")
    expect screen.join("\n").contains("""
      [ ] 1. restore rate {label} 06:40 waits for print
      Wait until its files are no longer being read by print.
      """)
    expect her.press("{down}d").has("[ ] 1. restore rate {label} 06:30 ready")
  })
}

test "a step that ran on a file which is to be replaced is to do again once it's done"
    with scenarios {
  on_machine(scene: () => {
    her = printing_after_failure("safe")
    screen = her.press("{down}{down}d")
    expect screen.has("print, due 07:00: 07:10, LATE by 10m {label}")
    expect screen.join("\n").contains("""
      [ ] 2. rerun print {label} 06:30-07:10 waits for rate
      After 1.
      It SUCCEEDED at 06:30, but its inputs change: c.
      """)
  })
}
