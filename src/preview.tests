import ./samples { example_night, id_of, names_of, night_of, six_o_clock }

fn letters(night: Night, decided: Decisions, choice: Choice) -> Text {
  preview = Preview.new(night, decided, id_of(night, "extract_policies"), choice)
  preview.forecast(night, six_o_clock(), preview.deadlines[0]).labeled_text()
}

test "a preview supposes that the open questions go ahead" {
  night = example_night()
  expect letters(night, Decisions.new(), :rerun).ends_with("08:45, LATE by 15m")
  expect letters(night, Decisions.new(), :yesterday)
    .ends_with("07:50, 40m to spare [YESTERDAY'S DATA]")
  expect letters(night, Decisions.new(), :hold).ends_with("NOT SCHEDULED")
}

test "a preview respects what's decided" {
  night = example_night()
  var decided = Decisions.new()
  decided.choose(id_of(night, "load_rating_tables"), :hold, [])
  expect letters(night, decided, :rerun).ends_with("NOT SCHEDULED")
}

test "a rerun or a workaround makes the successful results downstream stale, and a hold doesn't" {
  night = example_night()
  cause = id_of(night, "load_bank_receipts")
  preview = Preview.new(night, Decisions.new(), cause, each(Choice.rerun, Choice.yesterday))
  expect names_of(night, preview.stale) == "update_balances collect_direct_debits post_ledger"
  expect preview.on_yesterday.size == if preview.choice is :rerun { 0 } else { 12 }
  held = Preview.new(night, Decisions.new(), cause, :hold)
  expect held.stale == [] and held.stopped.size == 12
}

test "a cause isn't blamed for what lies beyond another's workaround" {
  night =
    night_of(["failed a,1,safe,,,x", "ok b,1,safe,,x,y", "failed c,1,safe,,y,z", "ok d,1,safe,,z,"])
  var decided = Decisions.new()
  decided.choose(id_of(night, "c"), :yesterday, [])
  expect names_of(night, Preview.new(night, decided, 0, :rerun).stale) == "b"
}
