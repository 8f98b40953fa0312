// Whole mornings, through the real main. Each `reopen` kills the program and starts it again.
import server/scenarios { write_file }
import ./keys { down, up }
import ./machine { Sitting, on_machine, refusal, with_record }
import ./samples { letters_log }
import ./shown { label }

fn Sitting.deadline(self) -> Text {
  @press("").first_where(line => line.starts_with("print, due")) else panic("it's at the top")
}

fn Sitting.is_unconfirmed(self) -> Bool {
  @press("2").any(line => line.starts_with("unconfirmed print"))
    and @deadline().contains("NOT SCHEDULED")
}

fn Sitting.is_unchanged_by(self, keys: Str) -> Bool { @press("") == @press(keys) }

fn overdue_extract() -> Sitting {
  var her = Sitting.open("06:00")
  _ = her.press("r2cY")
  expect her.steps().map(step => step.ends_with("ready")) == [true, false, false]
  screen = her.press("{down}d")
  expect screen.has("Not marked: it waits for extract.") and not screen.has("THIS MORNING")
  _ = her.press("{up}s1")
  expect her.is_unchanged_by("y")

  her.reopen("06:20")
  expect her.steps()[0] == "[>] 1. rerun extract 06:00-06:30 running" and her.is_unconfirmed()
  expect her.press("cY").has("print, due 07:30: 07:00, 30m to spare")

  her.reopen("06:45")
  expect her.steps()[0] == "[>] 1. rerun extract 06:00-06:45 overdue" and her.is_unconfirmed()
  expect her.press("cY").has("print, due 07:30: 07:15, 15m to spare")
  her
}

fn failed_rate() -> Sitting {
  var her = overdue_extract()
  _ = her.press("3d{down}s")
  her.reopen("06:55")
  _ = her.press("3{down}f")
  her
}

test "a running step outlasts a kill, and a confirmation doesn't" with scenarios {
  on_machine(scene: () => { _ = overdue_extract() })
}

test "a step that fails is a cause, with the usual previews" with scenarios {
  on_machine(scene: () => {
    her = failed_rate()
    screen = her.press("1")
    expect screen.any(line => line.starts_with("undecided ▸ rate"))
    expect screen.join("\n").contains("""
      ○ r rerun: ends 07:25, 0 made stale
      print, due 07:30: 07:25, 5m to spare
      ○ y yesterday's data: ends 07:05, 0 made stale, 2 on yesterday's data
      print, due 07:30: 07:05, 25m to spare {label}
      """)
    expect her.press(down).has("Its rerun is done, so it takes no more choices.")
    expect her.is_unchanged_by("y") and her.steps() == ["[x] 1. rerun extract done 06:45"]
    expect her.marks() == [
      "06:00 started: rerun extract",
      "06:45 done: rerun extract",
      "06:45 started: rerun rate",
      "06:55 failed: rerun rate",
    ]
  })
}

const done_on_yesterday: List<Text> = [
  "[x] 1. restore extract {label} done 06:00",
  "[x] 2. rerun rate {label} done 06:20",
  "[x] 3. rerun print {label} done 06:30",
]

// She prints on yesterday's data, and at 08:00 chooses to rerun the cause.
fn changed_mind() -> Sitting {
  var her = Sitting.open("06:00")
  _ = her.press("y3d")
  her.reopen("06:20")
  _ = her.press("3{down}d")
  her.reopen("06:30")
  _ = her.press("2cY3{down}{down}d")
  expect her.deadline() == "print, due 07:30: done 06:30, 1h00m to spare {label}"
  expect her.steps() == done_on_yesterday

  her.reopen("08:00")
  expect her.steps() == done_on_yesterday
  expect her.press("1").join("\n").contains("\nMakes stale: rate, print\n● y")
  _ = her.press("r")
  her
}

test "she can print on yesterday's data, and rerun the cause afterward" with scenarios {
  on_machine(scene: () => {
    her = changed_mind()
    expect her.steps() == [
      "[ ] 1. rerun extract 08:00-08:30 ready",
      "[ ] 2. rerun rate 08:30-08:50 waits for extract",
    ]
    expect her.is_unconfirmed()
    dialog = her.press("c").join("\n").cut_text("Run print again?").1 else ""
    expect dialog.contains("It already succeeded at 06:30.")
    _ = her.press("Y")
    expect her.steps()[2] == "[ ] 3. rerun print 08:50-09:00 waits for rate"
  })
}

test "if she reruns the cause after printing, she can keep that result, labeled and stale"
    with scenarios {
  on_machine(scene: () => {
    her = changed_mind()
    expect her.press("2k3")
      .join(" ")
      .contains(
        "- print {label}: unsafe to repeat, so this morning's result is kept. Its result goes STALE."
      )
    expect her.steps().size == 2
    expect her.deadline() == "print, due 07:30: done 06:30, 1h00m to spare {label}"
  })
}

test "if she goes back to her earlier choice, the steps are done as before" with scenarios {
  on_machine(scene: () => {
    her = changed_mind()
    expect her.press("y2").has("No unsafe job is ready to be run again.")
    expect her.steps() == done_on_yesterday
  })
}

test "a file that was updated in place this morning keeps its label" with scenarios {
  on_machine(is_in_place: true, scene: () => {
    her = changed_mind()
    _ = her.press("2cY")
    expect her.steps().map(step => step.contains(label)) == [false, true, true]
  })
}

fn overdue_print() -> Sitting {
  var her = Sitting.open("06:00")
  _ = her.press("r")
  her.reopen("06:30")
  _ = her.press("3d")
  her.reopen("06:50")
  _ = her.press("3{down}d2cY3{down}s")
  her.reopen("07:35")
  expect her.press("2").has("No unsafe job is ready to be run again.")
  expect her.steps()[2] == "[>] 3. rerun print 06:50-07:35 overdue"
  _ = her.press("{down}{down}")
  her
}

test "u takes back the marks since her last confirmation, but doesn't bring it back"
    with scenarios {
  on_machine(scene: () => {
    her = overdue_print()
    expect her.press("d").has("print, due 07:30: done 07:35, LATE by 5m")
    expect her.press("u").has("[>] 3. rerun print 06:50-07:35 overdue")
    _ = her.press("u")
    expect her.is_unchanged_by("u") and her.steps().size == 2 and her.is_unconfirmed()
  })
}

test "an unsafe job that fails needs a new choice, and a new confirmation" with scenarios {
  on_machine(scene: () => {
    her = overdue_print()
    expect her.press("f1").any(line => line.starts_with("undecided print"))
    expect her.press("r").has("print, due 07:30: NOT SCHEDULED")
    expect her.press("2cY").has("print, due 07:30: 07:45, LATE by 15m")
  })
}

test "a record is refused for an earlier start, a longer log, or not being one" with scenarios {
  on_machine(scene: () => {
    failed_rate().process.signal(:kill)
    expect refusal("{with_record} --start 06:50")
      == "morning: --start 2027-01-07 06:50 is before the record's latest mark, at 2027-01-07 06:55"
    write_file("night.log", "{letters_log}\n2027-01-07 06:00 extract started")
    expect refusal("{with_record} --start 07:00")
      == "morning: morning.rec: it was made from a different jobs file, log or time zone"
    write_file("morning.rec", "hello")
    expect refusal("{with_record} --start 07:00")
      == "morning: morning.rec: it's damaged, or isn't a record"
  })
}
