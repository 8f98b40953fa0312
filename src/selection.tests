// Which step a mark goes to.
import ./desk { Desk }
import ./generated { SampleNight, read_night }
import ./jobs { JobId }
import ./keys { down, end, home, page_down, page_up, up }
import ./morning { MarkKind }
import ./samples { night_of }
import ./shown { label }

fn Desk.mark_count(self) -> Size { @app.night.morning.marks.size }

// She has done `extract`, and `rate` has failed. `pay` is ready.
fn failed_rate() -> Desk {
  var desk = Desk.new(night_of([
    "failed extract,30,safe,,,a",
    "skipped pay,10,unsafe,07:00,a,",
    "skipped rate,20,safe,,a,b",
  ]))
  _ = desk.press("r2cY3d{down}{down}sf")
  desk
}

test "no step is selected while her job is off the list, and it is again when it returns" {
  var desk = failed_rate()
  _ = desk.press("fdsa")
  expect desk.mark_count() == 3 and desk.selection() == "" and desk.offered_marks() == ""
  after = desk.press("1y3d")
  expect desk.selection() == "[x] 2. restore rate {label} done 06:00"
  expect after.has("[ ] 3. rerun pay 06:00-06:10 ready")
  expect after.has("pay, due 07:00: 06:10, 50m to spare")
}

test "if her job has left the list and no step is in its place, an arrow selects the last" {
  var desk = failed_rate()
  _ = desk.press("{each(down, up)}s")
  expect desk.selection() == "[>] 2. rerun pay 06:00-06:10 running"
}

test "u selects its mark's step, and no other if that's left unconfirmed" {
  var desk = failed_rate()
  _ = desk.press("u")
  expect desk.selection() == "[>] 3. rerun rate 06:00-06:20 running"
  _ = desk.press("{up}d{down}ud")
  expect desk.selection() == "" and desk.mark_count() == 2
}

// Each begins and ends on the checklist's page, and changes the steps at most once.
table Press | keys: Str {
  up        | up
  down      | down
  start     | "s"
  done      | "d"
  failed    | "f"
  again     | "a"
  undo      | "u"
  rerun     | "1r3"
  yesterday | "1y3"
  hold      | "1h3"
  earlier   | "1{up}3"
  confirm   | "2cY{down}3"
}

// Returns the checklist's page, once she has chosen to rerun every cause.
fn rerunning(samples: SampleNight, columns: u16, rows: u16) -> Desk {
  var desk = Desk.new(read_night(samples), columns, rows)
  _ = desk.press("r{down}".repeat(7) + "3")
  desk
}

test "the selection stays with her job, and only that job is marked" (
  samples: SampleNight,
  presses: [Press; 20],
) {
  var desk = rerunning(samples, 120, 120), hers: JobId? = none, place = 0
  for press in presses {
    (order, marks, can_undo) =
      (copy desk.app.plan.order, copy desk.app.night.morning.marks, desk.app.can_undo())
    _ = desk.press(press.keys)
    if desk.app.night.morning.marks.get(marks.size) is some(mark) {
      expect mark.job == (hers else order[0])
      hers = mark.job
    } else if press is :undo and can_undo {
      hers = marks[marks.size - 1].job
    } else if press is :up | :down and not order.is_empty() {
      wanted = order.find(hers else order[0]).map(at => if press is :up { at - 1 } else { at + 1 })
      hers = order[(wanted else place).clamp(0, order.size - 1)]
    }

    now = desk.app.plan.order
    if hers is some(job) { place = now.find(job) else order.find(job) else place }
    if now.get(place) is some(job) and (hers else job) == job {
      expect desk.selection().contains(" {desk.app.night.jobs[job].name} ")
    } else {
      expect desk.selection() == "" and desk.offered_marks() == ""
    }
  }
}

// On these screens lines wrap and the page scrolls, but a step's line always has room.
type Columns = u16 where 50 <= it <= 70
type Rows = u16 where 18 <= it <= 24

table Scroll | keys: Str {
  stay       | ""
  page_up    | page_up
  page_down  | page_down
  home       | home
  end        | end
  wheel_up   | "\x1b[<64;5;14M"
  wheel_down | "\x1b[<65;5;14M"
}

table kind_of(press: Press) -> MarkKind? {
  :start  => :started
  :done   => :done
  :failed => :failed
  :again  => :restarted
  else    => none
}

test "a step takes a mark just while all of its line is on the screen" (
  samples: SampleNight,
  moves: [(Scroll, Press); 12],
  columns: Columns,
  rows: Rows,
) {
  var desk = rerunning(samples, columns, rows)
  for (scroll, press) in moves {
    _ = desk.press(scroll.keys)
    was_in_sight = desk.shows_selection()
    var expected = copy desk.app
    _ = desk.press(press.keys)
    if kind_of(press) is some(kind) {
      if was_in_sight { expected.mark(kind) } else { expect desk.shows_selection() }
      expect desk.app.record() == expected.record()
    } else if press.keys.ends_with("3") or desk.app.selected_job() != expected.selected_job() {
      expect desk.shows_selection()
    }
  }
}
