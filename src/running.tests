// A step that's running while the steps before it change, through the real main.
import server/scenarios { write_file }
import ./keys { down, up }
import ./machine { Sitting, on_machine }
import ./shown { label }

// `print` runs on the file of `rate`, which counts as done only while the result of `post` is kept.
// At 06:30 `extract` fails, which withdraws that answer, so `rate` is then to be restored.
fn printing_after_failure(repeat: Str) -> Sitting {
  write_file(
    "jobs.csv",
    """
      job,minutes,repeat,deadline,uses,produces
      extract,30,safe,,,a
      post,10,unsafe,,a,b
      rate,20,safe,,b,c
      print,40,{repeat},07:00,c,
      """,
  )
  write_file(
    "night.log",
    """
      2027-01-07 01:00 extract failed
      2027-01-07 01:10 post ok
      2027-01-07 01:20 rate failed
      2027-01-07 01:21 print skipped
      """,
  )
  var her = Sitting.open("06:00")
  _ = her.press("r{down}y2k3d{down}d")
  _ = her.press("2cY3{up}{up}{down}f")
  _ = her.press("1{down}y{down}r{up}{up}r2k")
  if repeat == "unsafe" { _ = her.press("{down}cY") }
  expect her.press("3{down}{down}s").has("[>] 3. rerun print {label} 06:00-06:40 running")
  her.reopen("06:30")
  _ = her.press("3f")
  her
}

test "a step goes on running, with its times and label, when an earlier one fails" with scenarios {
  repeat = each("unsafe", "safe")
  on_machine(scene: () => {
    her = printing_after_failure(repeat)
    screen = her.press("")
    expect screen[1..3] == ["0 done, 1 running", "print, due 07:00: 06:40, 20m to spare {label}"]
    expect screen.has("[>] 2. rerun print {label} 06:00-06:40 running")
    expect her.press("{down}{down}d").last_where(line => line.starts_with("06:"))
      == "06:30 done: rerun print {label}"
  })
}

test "the file that it reads isn't replaced until it ends" with scenarios {
  repeat = each("unsafe", "safe")
  on_machine(scene: () => {
    her = printing_after_failure(repeat)
    screen = her.press("{up}d")
    expect screen.has("Not marked: it waits for print.") and not screen.has("After 1.")
    expect screen.join("\n").contains("""
      [ ] 1. restore rate {label} 06:40 waits for print
      Wait until its files are no longer being read by print.
      """)
    expect her.press("{down}d").has("[ ] 1. restore rate {label} 06:30 ready")
  })
}

test "nor does a new attempt begin on a file that's to be replaced" with scenarios {
  on_machine(scene: () => {
    screen = printing_after_failure("safe").press("{down}{down}a")
    expect screen.has("Not restarted: a new attempt has to wait for rate. Mark it failed first.")
    expect screen.has("[>] 2. rerun print {label} 06:00-06:40 running")
  })
}
