const header = "job,minutes,repeat,deadline,uses,produces\n"

// Returns each job in order, with the jobs that feed it.
fn links(rows: Str) -> List<Text> {
  jobs = Catalog.parse(header + rows).jobs
  jobs.map(job => "{job.name}<{job.feeders.map(id => jobs[id].name).join(" ")}")
}

fn refusal(text: Str) -> Text {
  _ = Catalog.parse(text) catch e { return e.message }
  "accepted"
}

test "a row has a job's time, its mark and its deadline" {
  job = Catalog.parse(header + "print, 35, unsafe, 08:30, spool,\n").jobs[0]
  expect job.name == "print" and job.minutes == 35 and job.is_unsafe
  expect job.deadline == TimeOfDay.of(8, 30, 0) and job.uses == ["spool"] and job.produces == []
}

test "jobs are linked by their files, and sorted so that feeders come first" {
  expect links("c,1,safe,,y x z,\nb,1,safe,,x,y\na,1,safe,,outside,x z") == ["a<", "b<a", "c<b a"]
}

test "files can be separated in any of the usual ways" {
  expect links("a,1,safe,,,x\nb,1,safe,,\"w{each(" ", ";", ", ", "|", "\n")}x\",") == ["a<", "b<a"]
}

expect links("a,1,unsafe,,master,master\nb,1,safe,,master,") == ["a<", "b<a"]

test "a file that would give a misleading plan is refused" {
  expect refusal(header) == "it lists no jobs"
  expect refusal(header + "a,1,safe,,,\na,1,safe,,,") == "a is listed twice"
  expect refusal(header + "a b,1,safe,,,") == `a job's name has to be one word, and "a b" isn't`
  expect refusal(header + "a,1,safe,,,x\nb,1,safe,,,x") == "a and b both produce x"
  expect refusal(header + "a,1,safe,,y,x\nb,1,safe,,x,y")
    == "these jobs feed each other in a circle: a, b"
}

test "a job is never taken to be safe by default" {
  expect refusal(header + "a,1,{each("", "no", "unsaef")},,,").contains("repeat")
  expect refusal("job,minutes,deadline,uses,produces\na,1,,,").contains("repeat")
}

test "a spreadsheet's byte-order mark, line ends and no-break spaces hide no link" {
  jobs = Catalog.parse("\u{feff}{header}a,1,safe,,,x\u{a0}\r\nb,1,safe,,\u{a0}x,\r\n").jobs
  expect jobs[1].feeders == [0]
}

expect refusal(header + "a,{each(0, 10080)},safe,,,") == "accepted"

test "a bad number or time is refused" {
  expect refusal(header + "a,{each("", "-1", "10081", "x")},safe,,,").contains("minutes")
  expect refusal(header + "a,1,safe,25:00,,").contains("deadline")
}
