// Times of day as the operator reads and writes them.
import time { TimeOfDay }
import zone { LocalTime, Zone }

// Returns the first time that the clock shows `wanted`, at or after `from`.
pub fn next_time(local: Zone, from: Moment, wanted: TimeOfDay) -> Moment {
  today = local.to_local(from).date
  at = moment_of(local, LocalTime { date: today, time: wanted }, from)
  if at >= from { return at }

  // The calendar ends with the year 9999.
  tomorrow = today.plus_days(1) else return at + 24h
  moment_of(local, LocalTime { date: tomorrow, time: wanted }, from)
}

pub fn next_whole_minute(now: Moment) -> Moment {
  Moment.from_ms(now.ms().ceil_div(60_000) * 60_000)
}

// It has the seconds if there are any, since they may be all that two times differ by.
pub fn date_and_time(local: Zone, at: Moment) -> Text {
  local.format("%Y-%m-%d %H:%M:%S%.f", at).trim_suffix(":00")
}

fn moment_of(local: Zone, wall: LocalTime, from: Moment) -> Moment {
  match local.to_moment(wall) {
    :unique(at) | :skipped(_, at) => at
    :ambiguous(first, second) => if first >= from { first } else { second }
  }
}

test "a time of day is the next one, even across midnight and a change of the clocks" {
  london = zone.parse_posix("GMT0BST,M3.5.0/1,M10.5.0") else panic("that's a zone")
  evening = time.parse("2027-03-27T23:00:00Z") else panic("that's a time")
  expect next_time(london, evening, time.time_of_day(evening)) == evening
  expect next_time(london, evening, time.time_of_day(evening + 30m)) == evening + 30m
  expect next_time(london, evening, time.time_of_day(evening + 9h)) == evening + 8h
}

test "a time of day may be in the second of the two hours that share their times in October" {
  london = zone.parse_posix("GMT0BST,M3.5.0/1,M10.5.0") else panic("that's a zone")
  second_hour = time.parse("2027-10-31T01:10:00Z") else panic("that's a time")
  expect next_time(london, second_hour, time.time_of_day(second_hour + 20m)) == second_hour + 20m
  expect next_time(london, second_hour - 1h, time.time_of_day(second_hour)) == second_hour - 1h
}
