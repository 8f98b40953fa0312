import ./app { App }
import ./desk { Desk }
import ./keys { down }
import ./samples { letters_jobs, letters_log, night_of, parse_night, six }

fn record_after(keys: Str) -> Record {
  var desk = Desk.new(parse_night(letters_jobs(), letters_log))
  _ = desk.press(keys)
  desk.app.record()
}

fn sample() -> Saved {
  Saved { inputs: [1], writer: [2], record: record_after("y2cY3d{down}s") }
}

expect Saved.decode(sample().encode()) == sample()

test "a record is damaged by any flipped bit, and by any cut or addition" {
  whole = sample().encode()
  for at in 0..whole.size {
    expect Saved.decode(whole[..at]) is none
    for bit in 0..8 {
      var flipped = copy whole
      flipped[at] ^= u8(1 << bit)
      expect Saved.decode(flipped) is none
    }
  }

  expect Saved.decode(concat([whole, "\n"])) is none
}

test "resuming keeps the choices and the marks, and withdraws an unused confirmation" {
  kept = sample().record
  app = App.new(parse_night(letters_jobs(), letters_log), kept, six)
  expect app.night.morning.marks == kept.marks and app.decisions.choices == kept.decisions.choices
  expect app.plan.steps.map(step => step.action) == [:restored, :running, :unconfirmed]
  expect app.unsafe_jobs == [2] and app.can_undo()
}

test "on resuming, a kept result stays kept unless it's after an unused confirmation" {
  night = night_of([
    "failed load,5,safe,,,x",
    "ok pay,5,unsafe,,x,y",
    "ok bill,5,unsafe,,x,",
    "ok post,5,unsafe,,y,",
  ])
  var desk = Desk.new(night)
  _ = desk.press("r2cY{down}k{down}k")
  expect desk.app.decisions.answers.size == 3
  app = App.new(night, desk.app.record(), six)
  expect night.names(app.decisions.answers.keys()) == "bill"
}

test "a record doesn't fit a night that lacks one of its jobs" {
  kept = record_after(each("r2cY", "r3d{down}d2cY3{down}d"))
  expect kept.fits(3) and not kept.fits(2)
  expect not record_after("r").fits(0)
}
