import ./desk { Desk }
import ./keys { down, page_up, up }
import ./samples { example_night, night_of }

// The example's first cause is rerun, on a screen of 80 by 24.
fn on_checklist() -> Desk {
  var desk = Desk.new(example_night(), 80, 24)
  _ = desk.press("r3")
  desk
}

test "a step says that it's ready, or what it waits for" {
  var desk = on_checklist()
  expect desk.selection() == "[ ] 1. rerun extract_policies 06:00-06:55 ready"
  _ = desk.press(down)
  expect desk.selection() == "[ ] 2. rerun validate_policies 06:55-07:05 waits for extract_policies"
}

test "the arrows go through every step, keep it in sight, and then scroll to the ends" {
  var desk = on_checklist()
  count = desk.app.plan.order.size
  for number in 2..=count {
    _ = desk.press(down)
    expect desk.selection().starts_with("[ ] {number}. ")
  }

  expect desk.press(down.repeat(100)).any(line => line.starts_with("broker_sales.csv"))
  for number in reverse 1..count {
    _ = desk.press(up)
    expect desk.selection().starts_with("[ ] {number}. ")
  }

  expect desk.press(up.repeat(20)).any(line => line.starts_with("RECOVERY CHECKLIST"))
}

test "the selection stays put behind a dialog, and an arrow brings it back to a list that shrank" {
  var desk = on_checklist()
  _ = desk.press("q{down}\x1b")
  expect desk.selection().starts_with("[ ] 1. ")
  _ = desk.press("{down.repeat(5)}1h{down}{down}{down}{down}r3")
  expect desk.app.selected_job() is none
  _ = desk.press(up)
  expect desk.app.selected_job() == desk.app.plan.order.last() and desk.app.plan.order.size == 2
  _ = desk.press(up)
  expect desk.selection().starts_with("[ ] 1. ")
}

fn on_step_16() -> Desk {
  var desk = Desk.new(example_night(), 80, 24)
  _ = desk.press("r{down}".repeat(4) + "3" + "d{down}".repeat(15))
  desk
}

const step_16 = "[ ] 16. rerun update_motor_register"

test "opening the page shows the selected step" {
  var desk = on_step_16()
  _ = desk.press("1")
  _ = desk.press("3")
  expect desk.selection().starts_with(step_16)
}

test "a key for a step that's out of sight only brings it back" {
  var desk = on_step_16()
  expect desk.press(page_up.repeat(10)).any(line => line.starts_with("RECOVERY CHECKLIST"))
  expect desk.press(each("d", "s", "f", "a"))[1] == "15 done, 0 running"
  expect desk.selection().starts_with(step_16)
  expect desk.press("d")[1] == "16 done, 0 running"
}

test "a line that's taller than the page is marked from its top, and none is without any room" {
  (rows, marks) = each((8, 1), (4, 0))
  var desk = Desk.new(night_of(["failed {"long".repeat(100)},1,safe,,,"]), 50, u16(rows))
  _ = desk.press("r3dd")
  expect desk.app.night.morning.marks.size == marks
}
