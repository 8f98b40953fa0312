// Restarting a running step with `a`.
import server/scenarios
import ./desk { Desk, letters, steps_after }
import ./keys { down, up }
import ./machine { Sitting, on_machine, open_first_format_record, refusal, with_record }
import ./running { printing_after_failure }
import ./samples { night_of }
import ./shown { label }

fn offers_restart(screen: [Text]) -> Bool { screen.any(line => line.contains("a again")) }

test "a restarted step is timed from that mark, and so is being overdue" {
  var desk = letters()
  expect offers_restart(desk.press("r2cY3s"))
  desk.wait_until("06:20")
  _ = desk.press("a")
  (now, times, letters_at) = each(
    ("06:31", "06:20-06:50  running", "07:20, 10m"),
    ("06:50", "06:20-06:50  running", "07:20, 10m"),
    ("06:51", "06:20-06:51  overdue", "07:21, 9m"),
  )
  desk.wait_until(now)
  expect desk.press("w")[1..3] == ["0 done, 1 running", "print, due 07:30: {letters_at} to spare"]
  expect desk.saved.contains("[>] 1. rerun extract  {times}, attempt 2\n")
}

test "taking back the mark after a restart brings back that attempt" {
  var desk = letters()
  _ = desk.press("r3s")
  desk.wait_until("06:10")
  _ = desk.press("a")
  desk.wait_until("06:20")
  expect steps_after(edit desk, "{each("a", "d", "f")}u")[0]
    == "[>] 1. rerun extract 06:10-06:40 running, attempt 2"
}

test "`a` does nothing, and isn't offered, unless the selected step is running" {
  var desk = letters()
  before = desk.press(each("3", "r3", "r3{down}", "r3d", "y3", "y3d", "r3s{down}", "r3s1", "r3sq"))
  record = desk.app.record()
  expect not offers_restart(before) and desk.press("a") == before and desk.app.record() == record
}

test "an unsafe job isn't restarted, since its confirmation was good for one run" {
  var desk = letters()
  expect not offers_restart(desk.press("r2cY3d{down}d{down}s"))
  record = desk.app.record()
  desk.wait_until("06:05")
  screen = desk.press("a")
  expect screen.has("[>] 3. rerun print 06:00-06:10 running") and desk.app.record() == record
  notice = "Not restarted: it's unsafe to repeat. Mark it failed, choose a rerun and confirm it."
  expect screen.has(notice) and not desk.press(up).has(notice)
  expect desk.press("{down}f1r2cY3s").has("[>] 3. rerun print 06:05-06:15 running")
}

test "a step isn't restarted on the output of a job that has since been stopped" {
  var desk = Desk.new(night_of([
    "failed a,1,safe,07:00,,x",
    "ok pay,1,unsafe,,x,y",
    "failed c,1,safe,,y,z",
    "ok report,1,safe,,z,",
  ]))

  // The failure of `a` withdraws the answer that kept pay's result, and `u` doesn't bring it back.
  expect offers_restart(desk.press("r{down}r2k3{down}{each("s", "d{down}s")}"))
  expect not offers_restart(desk.press("{up}{up}f{each("", "u")}{down}{down}"))
  record = desk.app.record()
  notice = "Not restarted: a new attempt has to wait for pay. Mark it failed first."
  expect desk.press("a").has(notice)
  expect desk.selection().ends_with("running") and desk.app.record() == record
}

test "a step isn't restarted on a file that's to be replaced" with scenarios {
  on_machine(scene: () => {
    screen = printing_after_failure("safe").press("{down}{down}a")
    expect screen.has("Not restarted: a new attempt has to wait for rate. Mark it failed first.")
    expect screen.has("[>] 2. rerun print {label} 06:00-06:40 running")
  })
}

fn started_extract() -> Sitting {
  var her = Sitting.open("06:00")
  _ = her.press("r3s")
  her.reopen("06:20")
  her
}

test "a restart times the step anew and keeps her answers, in an old record too" with scenarios {
  is_first_format = each(false, true)
  on_machine(scene: () => {
    her = if is_first_format { open_first_format_record("06:20") } else { started_extract() }
    expect her.press("2cY3a")[1..3]
      == ["0 done, 1 running", "print, due 07:30: 07:20, 10m to spare"]
    expect her.steps() == [
      "[>] 1. rerun extract 06:20-06:50 running, attempt 2",
      "[ ] 2. rerun rate 06:50-07:10 waits for extract",
      "[ ] 3. rerun print 07:10-07:20 waits for rate",
    ]
    expect her.marks() == ["06:00 started: rerun extract", "06:20 restarted: rerun extract"]
  })
}

test "u takes a restart back, and the step is timed from its earlier start" with scenarios {
  on_machine(scene: () => {
    her = started_extract()
    expect her.press("2cY3au").has("print, due 07:30: 07:00, 30m to spare")
    expect her.steps()[0] == "[>] 1. rerun extract 06:00-06:30 running"
    expect her.marks() == ["06:00 started: rerun extract"]
  })
}

fn twice_restarted_rate() -> Sitting {
  var her = Sitting.open("06:00")
  _ = her.press("r3d{down}s")
  her.reopen("06:45")
  expect her.steps()[1] == "[>] 2. rerun rate 06:00-06:45 overdue"
  expect her.press("{down}a")[0].starts_with("3 failures, 1 cause, 0 undecided")
  expect her.steps()[1] == "[>] 2. rerun rate 06:45-07:05 running, attempt 2"
  her.reopen("06:50")
  expect her.steps()[1] == "[>] 2. rerun rate 06:45-07:05 running, attempt 2"
  expect her.press("{down}a").has("[>] 2. rerun rate 06:50-07:10 running, attempt 3")
  her
}

test "restarts outlast a kill, and count for the previews and as the latest mark" with scenarios {
  on_machine(scene: () => {
    her = twice_restarted_rate()
    expect her.press("1").join("\n").contains("""
      ● r rerun: ends 07:20, 0 made stale
      print, due 07:30: 07:20, 10m to spare
      """)
    her.process.signal(:kill)
    expect refusal("{with_record} --start 06:48")
      == "morning: --start 2027-01-07 06:48 is before the record's latest mark, at 2027-01-07 06:50"
  })
}

test "a restarted step can still fail, and its attempts are then counted afresh" with scenarios {
  on_machine(scene: () => {
    var her = twice_restarted_rate()
    her.reopen("06:55")
    expect her.press("3{down}f1").any(line => line.starts_with("undecided ▸ rate"))
    expect her.press("r3s").has("[>] 2. rerun rate 06:55-07:15 running")
    expect her.marks() == [
      "06:00 done: rerun extract",
      "06:00 started: rerun rate",
      "06:45 restarted: rerun rate",
      "06:50 restarted: rerun rate",
      "06:55 failed: rerun rate",
      "06:55 started: rerun rate",
    ]
  })
}

test "a restarted step keeps its label, and has no attempt number once it's done" with scenarios {
  on_machine(scene: () => {
    var her = Sitting.open("06:00")
    _ = her.press("y3d{down}s")
    her.reopen("06:10")
    expect her.press("3{down}a").has("[>] 2. rerun rate {label} 06:10-06:30 running, attempt 2")
    expect her.marks()[2..] == ["06:10 restarted: rerun rate {label}"]
    her.reopen("06:30")
    expect her.press("3{down}d").has("[x] 2. rerun rate {label} done 06:30")
  })
}
