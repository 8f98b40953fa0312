// A Session runs the view with no terminal.
import ./samples { example_night, night_of, six_o_clock }

const down = "\x1b[B"

fn render(edit session: ui.Session, edit app: App) -> Text {
  session
    .render((edit provider) => with ui.View = edit provider { show(edit app, six_o_clock()) })
    .text()
}

// Returns the text on an 80 by 24 screen after these keys are typed.
fn screen_of(take app: App, keys: Str) -> Text {
  var session = ui.Session.new((80, 24))
  session.send_keys(keys)
  render(edit session, edit app)
}

fn screen_after(keys: Str) -> Text { screen_of(App.new(example_night()), keys) }

test "knock-on failures are folded under their causes until Enter" {
  expect screen_after("").contains("40 failures, 5 causes")
  expect screen_after("").contains("▸ extract_policies (+27) failed: ORA-01555")
  expect not screen_after("").contains("validate_policies")
  expect screen_after("\r").contains("validate_policies failed")
  expect screen_after("\r{down}\r") == screen_after("")
}

test "a good night says so" {
  expect screen_of(App.new(night_of(["ok a,1,safe,,,"])), "\rr").contains("No job failed.")
}

test "a choice moves the deadlines that depend on it" {
  expect screen_after("").contains("update_motor_register, due 10:00: NOT SCHEDULED")
  expect screen_after("r").contains("update_motor_register, due 10:00: 07:25, 2h35m to spare\n")
  expect screen_after("ry").contains("due 10:00: 06:30, 3h30m to spare [YESTERDAY'S DATA]")
  expect screen_after("rh").contains("update_motor_register, due 10:00: NOT SCHEDULED")
}

test "a choice on a knock-on failure is made for its cause" {
  expect screen_after("\r{down}y").contains("restore     ▾ extract_policies")
}
