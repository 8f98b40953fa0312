import ./desk { Desk }
import ./keys { down, up }
import ./night { Night }
import ./plan { Plan }
import ./samples { example_night, night_of, parse_night, six }

// Returns the text on an 80 by 24 screen after these keys are typed.
fn screen_after(keys: Str, take night: Night = example_night()) -> Text {
  var desk = Desk.new(night, 80, 24)
  _ = desk.press(keys)
  desk.screen
}

test "knock-on failures are folded under their causes until Enter" {
  expect screen_after("").contains("40 failures, 5 causes")
  expect screen_after("").contains("▸ extract_policies (+27) failed: ORA-01555")
  expect not screen_after("").contains("validate_policies")
  expect screen_after("\r").contains("validate_policies failed")
  expect screen_after("\r{down}\r") == screen_after("")
}

test "a good night says so" {
  expect screen_after("\rr", night_of(["ok a,1,safe,,,"])).contains("No job failed.")
}

test "a choice moves the deadlines that depend on it" {
  expect screen_after("").contains("update_motor_register, due 10:00: NOT SCHEDULED")
  expect screen_after("r").contains("update_motor_register, due 10:00: 07:25, 2h35m to spare\n")
  expect screen_after("ry").contains("due 10:00: 06:30, 3h30m to spare [YESTERDAY'S DATA]")
  expect screen_after("rh").contains("update_motor_register, due 10:00: NOT SCHEDULED")
}

test "a choice on a knock-on failure is made for its cause" {
  expect screen_after("\r{down}y").contains("restore     ▾ extract_policies")
}

// `pay` succeeded on an old file, and `post` on what `pay` made.
fn payments_after(keys: Str) -> Text {
  night = night_of(["failed load,5,safe,,,x", "ok pay,5,unsafe,,x,y", "ok post,5,unsafe,,y,"])
  screen_after(keys, night)
}

test "an unsafe job is confirmed only by c and then a capital Y" {
  expect payments_after("2cY").contains("No unsafe job is ready")
  expect payments_after("r2c").contains("Run pay again?")
  expect payments_after("r2{each("", "Y", "ccc", "cy", "c\r", "c\x1b")}")
    .contains("unconfirmed pay")
  expect payments_after("r2cY").contains("rerun       pay\n unconfirmed post")
  expect payments_after("r2cYcYY").contains("rerun       pay\n unconfirmed post")
}

test "Escape closes the dialog, so that a later Y confirms nothing" {
  var desk = Desk.new(night_of(["failed pay,5,unsafe,,,"]), 80, 24)
  _ = desk.press("r2c\x1bY", uses_alt: false)
  expect desk.screen.contains("unconfirmed pay") and not desk.screen.contains("Run pay again?")
}

test "the dialog warns of a run on yesterday's data" {
  expect payments_after("y2c").contains("It would run on yesterday's data.")
  expect not payments_after("r2c").contains("It would run on yesterday's data.")
}

test "a confirmation is withdrawn by u, or by a change to what the job would read" {
  both = "r2cY{down}cY"
  expect payments_after(both).contains("rerun       pay\n rerun       post")
  expect payments_after("{both}u").contains("rerun       pay\n unconfirmed post")
  expect payments_after("{both}1y2").contains("unconfirmed pay")
  expect payments_after("{both}{up}kcY").contains("rerun       pay\n unconfirmed post")
}

test "k keeps last night's result, with its label" {
  expect payments_after("r2k").contains("keep        pay [YESTERDAY'S DATA]")
}

test "all three choices can be compared on one screen before any is made" {
  screen = screen_after("")
  expect screen.contains("If undecided causes are rerun, and unsafe jobs confirmed:")
  expect screen.contains("○ r rerun: ends 08:45, 0 made stale")
  expect screen.contains("08:45, LATE by 15m") and screen.contains("07:50, 40m to spare")
  expect screen.contains("○ h hold: 28 jobs wait") and screen.contains("5 undecided")
  expect screen_after("y").contains("● y yesterday's data")
}

test "the previews follow the selection and the other choices" {
  expect screen_after(down).contains("Makes stale: build_quote_tables, publish_web_prices")
  expect screen_after(down).contains("08:45, LATE") and not screen_after("y{down}").contains("LATE")
}

test "the checklist page follows the choices" {
  expect screen_after("3").contains("INCOMPLETE") and not screen_after("3").contains("[ ]")
  expect screen_after("r3").contains("[ ] 1. rerun extract_policies  06:00-06:55")
}

test "q asks first if a decision hasn't been written" {
  expect screen_after("rq").contains("haven't been written")
  expect screen_after("rwyq").contains("haven't been written")
  expect not screen_after(each("q", "rwq", "rq\x1b")).contains("haven't been written")
}

test "only d discards decisions that haven't been written" {
  var desk = Desk.new(example_night(), 80, 24)
  key = each("q", "\r", "y", "Y", "d")
  _ = desk.press("rq{key}")
  expect desk.has_quit() == (key == "d")
}

test "the notice of a save lasts only while it's true" {
  expect screen_after("rw").contains("Wrote out.txt, marked INCOMPLETE.")
  expect payments_after("rw").contains("Wrote out.txt, marked INCOMPLETE.")
  expect payments_after("hw").contains("Wrote out.txt.")
  expect not screen_after("rwy").contains("Wrote")
}

type ScreenSide = u16 where 1 <= it <= 100

test "whatever is pressed, only Y in its dialog confirms a job" (
  presses: [u8; 40],
  columns: ScreenSide,
  rows: ScreenSide,
) {
  keys: List<Str> = [
    "r",
    "r",
    "y",
    "h",
    "1",
    "2",
    "2",
    "3",
    "c",
    "c",
    "Y",
    "Y",
    "k",
    "u",
    "w",
    "\r",
    "\t",
    "\x1b",
    down,
    up,
  ]
  night = night_of(["failed a,5,unsafe,,,x", "ok b,5,unsafe,08:00,x,y", "failed c,5,unsafe,,x,"])
  var desk = Desk.new(night, columns, rows), confirmed = Set<Int>()
  for press in presses {
    key = keys[press % keys.size]
    if key == "Y" and desk.app.dialog is some(:confirm(job)) { confirmed.add(job) }
    _ = desk.press(key)
    plan = desk.app.plan.value
    expect plan.order.all(id => plan.steps[id].action is :restore or confirmed.has(id))
    expect plan == Plan.new(night, desk.app.decisions, six)
  }
}

const letters = "PROD.INSURANCE.RENEWALS.PRINT_RENEWAL_LETTERS"

test "a long name leaves room for its deadline's time and label" {
  night = night_of(["failed load,5,safe,,,x", "skipped {letters},1,safe,08:30,x,"])
  lines = screen_after("y", night).lines().map(line => line.words().list().join(" "))
  expect lines[1..3] == ["{letters}, due 08:30: [YESTERDAY'S DATA]", "06:01, 2h29m to spare"]
}

type NameSize = Int where 1 <= it <= 120
type UsableWidth = u16 where 50 <= it <= 140

test "no name or message pushes a label off the screen" (
  name_size: NameSize,
  message_size: u8,
  columns: UsableWidth,
) {
  (load, print) = ("load{"_".repeat(name_size)}", "print{"字".repeat(name_size)}")
  night = parse_night(
    "job,minutes,repeat,deadline,uses,produces\n{load},5,safe,,,x\n{print},1,unsafe,08:30,x,",
    "2027-01-07 01:00 {load} failed {"oh ".repeat(message_size)}",
  )

  var desk = Desk.new(night, columns, 200)
  _ = desk.press("y2cY")
  unsafe_page = desk.screen.lines().map(line => Text(line))
  _ = desk.press("1\r")
  causes_page = desk.screen.lines().map(line => Text(line))

  // The line at the top, the rows of both lists, and the preview of yesterday's data.
  expect is_labeled(causes_page, " print")
  expect is_labeled(unsafe_page, " rerun       print")
  expect is_labeled(causes_page, " restore     ▾ load")
  expect is_labeled(causes_page, " rerun           print")
  preview = causes_page.find_where(line => line.contains("● y")) else panic("it's chosen")
  expect is_labeled(causes_page[preview..], "│  print")

  // The checklist's lines wrap, which may split a label: one for the deadline, and one for each
  // step.
  _ = desk.press("3")
  checklist_page = desk.screen.cut_text("RECOVERY CHECKLIST").1 else ""
  expect checklist_page.count("[YESTERDAY'S") == 3 and checklist_page.count("DATA]") == 3
}

fn is_labeled(lines: [Text], start: Str) -> Bool {
  lines.first_where(line => line.starts_with(start)) is some(line)
    and line.contains(" [YESTERDAY'S DATA]")
}

test "the dialog has the job's whole name, and its warning, however long the message is" {
  name = "{letters}.FOR.MOTOR.POLICIES"
  night = parse_night(
    "job,minutes,repeat,deadline,uses,produces\nload,5,safe,,,x\n{name},1,unsafe,,x,",
    "2027-01-07 01:00 load failed\n2027-01-07 01:01 {name} failed {"at line 9 ".repeat(200)}",
  )

  screen = screen_after("y2c", night)
  expect screen.contains("It would run on yesterday's data.") and screen.contains("│ {name} ")
}

test "a deadline that she gave up isn't hidden behind those that were met" {
  night = night_of([
    "ok a,1,safe,06:30,,",
    "ok b,1,safe,06:40,,",
    "ok c,1,safe,06:50,,",
    "failed print,1,safe,08:30,,",
  ])
  lines = screen_after("y", night).lines().map(line => line.words().list().join(" "))
  expect lines[1..5] == [
    "print, due 08:30: not run [YESTERDAY'S DATA]",
    "a, due 06:30: done last night",
    "b, due 06:40: done last night",
    "and 1 more on the checklist",
  ]
}
