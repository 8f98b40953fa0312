import ./decisions { Decisions }
import ./morning { Mark }
import ./samples { id_of, night_of, parse_night, six, six_o_clock }

test "a checklist with each kind of entry reads exactly as it should" {
  night = night_of([
    "failed extract,50,safe,,db,policies",
    "failed rates,10,safe,,,rates",
    "skipped print,30,unsafe,08:30,policies rates,",
    "ok quote,5,safe,,rates,quotes",
    "ok bill,5,unsafe,,rates,bills",
    "ok post,5,safe,,bills,",
    "skipped email,5,unsafe,,quotes policies,",
    "started reserve,5,safe,,,reserves",
    "failed report,5,safe,,reserves,",
    "ok backup,5,safe,,db,",
  ])
  var decided = Decisions.new()
  decided.choose(id_of(night, "extract"), :yesterday, [])
  decided.choose(id_of(night, "rates"), :rerun, [])
  decided.choose(id_of(night, "reserve"), :hold, [])
  decided.answer(id_of(night, "print"), :confirmed, [])
  decided.answer(id_of(night, "bill"), :keep, [])
  expect lines(night, Plan.new(night, decided, six), six_o_clock()).join("\n") == """
    RECOVERY CHECKLIST
    For the night that began 2027-01-07 01:00, with 6 failures.
    Times suppose a start at 2027-01-07 06:00.
    INCOMPLETE. Still to decide or confirm: email

    DEADLINES
      print, due 08:30: 06:40, 1h50m to spare [YESTERDAY'S DATA]

    STEPS, IN ORDER
    [ ] 1. restore extract [YESTERDAY'S DATA]  06:00
           Don't run it. Put yesterday's policies in place.
           Last night it failed
    [ ] 2. rerun rates  06:00-06:10
           Last night it failed
    [ ] 3. rerun print [YESTERDAY'S DATA]  06:10-06:40
           After 1, 2.
           UNSAFE TO REPEAT. The operator has confirmed this run.
    [ ] 4. rerun quote  06:10-06:15
           After 2.
           It SUCCEEDED last night, but its inputs change: rates.

    NOT TO BE RUN
      - bill [YESTERDAY'S DATA]: unsafe to repeat, so last night's result is kept. Its result goes STALE.
      - post [YESTERDAY'S DATA]: its inputs stay as they are. Its result goes STALE.
      - email: unsafe to repeat, and not confirmed.
      - reserve: held. Last night it started and never ended, so it may still be running.
      - report: waits for reserve.

    TAKEN TO BE UP TO DATE, SINCE NO JOB PRODUCES THEM
      db
    """
}

// Returns the checklist once every cause is rerun, after events such as "01:00 load failed".
fn after_posting(events: [Str]) -> Text {
  night = parse_night(
    """
      job,minutes,repeat,deadline,uses,produces
      load,5,safe,,,payments
      post,5,safe,,payments master,master
      print,5,safe,08:30,master,
      """,
    events.map(event => "2027-01-07 {event}").join("\n"),
  )

  var decided = Decisions.new()
  for cause in night.causes() { decided.choose(cause.job, :rerun, []) }
  lines(night, Plan.new(night, decided, six), six_o_clock()).join("\n")
}

test "a rerun doesn't take yesterday's data out of a file that's updated in place" {
  text = after_posting(["01:00 load failed", "01:10 post ok", "01:20 print ok"])
  expect text.contains("2. rerun post [YESTERDAY'S DATA]")
  expect text.contains("print, due 08:30: 06:15, 2h15m to spare [YESTERDAY'S DATA]")
}

test "no later attempt in the night takes yesterday's data out of a file that's updated in place" {
  ending = each("ok", "failed", "started")
  text = after_posting([
    "01:00 load failed",
    "01:10 post ok",
    "02:00 load ok",
    "02:10 post {ending}",
    "02:20 print ok",
  ])
  expect text.contains("post [YESTERDAY'S DATA]") and text.contains("print [YESTERDAY'S DATA]")
}

test "an update in place isn't labeled if it never succeeded on an old file" {
  expect not after_posting(["01:00 load failed", "01:10 post failed"]).contains("YESTERDAY")
  expect not after_posting(["01:00 load ok", "01:10 post ok", "01:20 post failed"])
    .contains("YESTERDAY")
}

test "each file that no job produces is named once, so that a misspelling shows" {
  night = night_of(["failed a,1,safe,,db,rates", "ok b,1,safe,,rates db Rates,"])
  expect lines(night, Plan.new(night, Decisions.new(), six), six_o_clock())
    .join("\n")
    .ends_with("NO JOB PRODUCES THEM\n  db\n  Rates")
}

test "a message can't send codes to a terminal" {
  night = parse_night(
    "job,minutes,repeat,deadline,uses,produces\na,1,safe,,,",
    "2027-01-07 01:00 a failed \x1b[2J",
  )
  text = lines(night, Plan.new(night, Decisions.new(), six), six_o_clock()).join("\n")
  expect text.contains("failed: \u{fffd}[2J")
}

// An older record can have this, from when a repeated start was taken for a new attempt.
test "the checklist gives the success of a job that was restored though it isn't a cause" {
  var night = night_of(["ok pay,1,unsafe,,,paid"]), decided = Decisions.new()
  night.add_mark(Mark { job: 0, work: :restore, kind: :done, at: six, is_on_yesterday: true })
  if each(false, true) { decided.answer(0, :confirmed, []) }
  expect lines(night, Plan.new(night, decided, six), six_o_clock())
    .any(line => line.contains("It already succeeded at 01:00."))
}
