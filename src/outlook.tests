import ./decisions { Choice, Decisions }
import ./samples { night_of, six, six_o_clock }

// Describes the deadline of a job that takes this long after its feeder's 60 minutes.
fn outlook(choice: Choice, minutes: Int) -> Text {
  night = night_of(["failed a,60,safe,,,x", "skipped print,{minutes},safe,08:30,x,"])
  var decided = Decisions.new()
  decided.choose(0, choice, [])
  six_o_clock().forecast(night, Plan.new(night, decided, six), night.deadlines[0]).labeled_text()
}

expect outlook(:rerun, 90) == "print, due 08:30: 08:30, 0m to spare"
expect outlook(:rerun, 91) == "print, due 08:30: 08:31, LATE by 1m"
expect outlook(:rerun, 1440) == "print, due 08:30: 07:00 (+1d), LATE by 22h30m"
expect outlook(:yesterday, 85) == "print, due 08:30: 07:25, 1h05m to spare [YESTERDAY'S DATA]"
expect outlook(:hold, 1) == "print, due 08:30: NOT SCHEDULED"
