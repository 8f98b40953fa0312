import ./samples { example_night, names_of, night_of }

// Returns each cause in order, with the failures that are folded under it.
fn folded(night: Night) -> List<Text> {
  night.causes().map(cause => names_of(night, [cause.job] + night.knock_ons(cause.job)))
}

test "the example's failures have five causes" {
  night = example_night()
  expect night.failure_count() == 40
  expect night.causes().map(cause => "{night.jobs[cause.job].name} {cause.knock_on_count}") == [
    "extract_policies 27",
    "load_rating_tables 17",
    "calculate_reserves 6",
    "load_bank_receipts 5",
    "calculate_commission 0",
  ]
}

test "a failure with two causes is under both" {
  expect folded(night_of(["failed a,1,safe,,,x", "failed b,1,safe,,,y", "skipped c,1,safe,,x y,"]))
    == ["a c", "b c"]
}

test "a failure whose feeders all succeeded is a cause of its own" {
  expect folded(night_of(["failed a,1,safe,,,x", "ok b,1,safe,,x,y", "failed c,1,safe,,y,"]))
    == ["a", "c"]
}

test "the cause behind the first deadline comes first, and then the larger cause" {
  night = night_of([
    "failed small,1,safe,,,",
    "failed large,1,safe,,,x",
    "failed b,1,safe,,x,",
    "failed later,1,safe,10:00,,",
    "failed urgent,1,safe,,,y",
    "ok c,1,safe,08:00,y,",
  ])
  expect folded(night) == ["urgent", "later", "large b", "small"]
}

test "between equal deadlines, the larger cause comes first" {
  night = night_of(["failed a,1,safe,08:00,,", "failed b,1,safe,08:00,,x", "failed c,1,safe,,x,"])
  expect folded(night) == ["b c", "a"]
}

expect folded(night_of(["ok a,1,safe,,,"])) == []
