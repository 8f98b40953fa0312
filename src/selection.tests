// Which step a mark goes to.
import ./desk { Desk }
import ./samples { night_of }

const label = "[YESTERDAY'S DATA]"
const up = "\x1b[A"
const down = "\x1b[B"

fn Desk.mark_count(self) -> Size { @app.night.morning.marks.size }

fn offers_marks(screen: [Text]) -> Bool {
  help = screen[screen.size - 1]
  ["s started", "d done", "f failed", "a again"].any(offer => help.contains(offer))
}

// She has done `extract`, and `rate` has failed. `pay` is ready.
fn failed_rate() -> Desk {
  var desk = Desk.new(night_of([
    "failed extract,30,safe,,,a",
    "skipped pay,10,unsafe,07:00,a,",
    "skipped rate,20,safe,,a,b",
  ]))
  _ = desk.press("r2cY3d{down}{down}sf")
  desk
}

test "no step is selected while her job is off the list, and it is again when it returns" {
  var desk = failed_rate()
  screen = desk.press("fdsa")
  expect desk.mark_count() == 3 and desk.selection() == "" and not offers_marks(screen)
  after = desk.press("1y3d")
  expect desk.selection() == "[x] 2. restore rate {label} done 06:00"
  expect after.has("[ ] 3. rerun pay 06:00-06:10 ready")
  expect after.has("pay, due 07:00: 06:10, 50m to spare")
}

test "an arrow then selects the last step, if none is in that job's place" {
  var desk = failed_rate()
  _ = desk.press("{each(down, up)}s")
  expect desk.selection() == "[>] 2. rerun pay 06:00-06:10 running"
}

test "u selects its mark's step, and no other if that's left unconfirmed" {
  var desk = failed_rate()
  _ = desk.press("u")
  expect desk.selection() == "[>] 3. rerun rate 06:00-06:20 running"
  _ = desk.press("{up}d{down}ud")
  expect desk.selection() == "" and desk.mark_count() == 2
}
