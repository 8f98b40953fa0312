// Tries the rules from end to end: from the text of the two files, through the operator's actions,
// to the text of the checklist. What's expected is worked out from the generated night alone.
import ./app { App }
import ./checklist
import ./decisions { Choice }
import ./samples { parse_night, six_o_clock }

type Minutes = Int where 0 <= it <= 3

// Job i uses the file of each earlier job j for which `uses[j]` is set.
data SampleJob {
  uses: [Bool; 6],
  has_failed: Bool,
  is_unsafe: Bool,
  minutes: Minutes,
  choice: Choice,
}

// A line of the checklist's steps, such as "[ ] 2. rerun j3 [YESTERDAY'S DATA]  06:00-06:02".
data Printed { job: Int, is_rerun: Bool, is_labeled: Bool, start: Text, finish: Text }

fn feeders(jobs: [SampleJob], job: Int) -> List<Int> {
  List.filled_by(job, other => other).filter(other => jobs[job].uses[other])
}

fn app_for(jobs: [SampleJob]) -> App {
  var jobs_file = "job,minutes,repeat,deadline,uses,produces\n", log_file = ""

  // They're listed backward, so that the program has to sort them.
  for at, job in reverse jobs {
    uses = feeders(jobs, at).map(feeder => "f{feeder}").join(" ")
    jobs_file.add(
      "j{at},{job.minutes},{if job.is_unsafe { "unsafe" } else { "safe" }},,{uses},f{at}\n"
    )
  }

  for at, job in jobs {
    log_file.add("2027-01-07 01:0{at} j{at} {if job.has_failed { "failed" } else { "ok" }}\n")
  }

  App.new(parse_night(jobs_file, log_file))
}

fn number_of(name: Str) -> Int {
  name[1..].to_int() else panic("{name} isn't a sample's name")
}

fn choose_all(edit app: App, jobs: [SampleJob]) {
  for row in 0..app.rows.size {
    app.select_row(row)
    app.choose(jobs[number_of(app.night.jobs[app.rows[row].job].name)].choice)
  }
}

// Confirms those of these jobs that the program asks about.
fn confirm_all(edit app: App, wanted: [Bool]) {
  while app.unsafe_jobs.find_where(id => {
    app.plan.steps[id].action is :unconfirmed and wanted[number_of(app.night.jobs[id].name)]
  }) is some(row) {
    app.select_unsafe(row)
    app.ask_to_confirm()
    app.confirm()
  }
}

fn parse_step(line: Str) -> Printed? {
  words = (try line.strip_prefix("[ ] ")).words().list()
  (start, finish) = words[words.size - 1].cut('-')
  Printed {
    job: number_of(words[2]),
    is_rerun: words[1] == "rerun",
    is_labeled: line.contains("[YESTERDAY'S DATA]"),
    start,
    finish: finish else start,
  }
}

fn is_downstream_of_failure(jobs: [SampleJob], job: Int) -> Bool {
  feeders(jobs, job)
    .any(feeder => jobs[feeder].has_failed or is_downstream_of_failure(jobs, feeder))
}

fn is_cause(jobs: [SampleJob], job: Int) -> Bool {
  jobs[job].has_failed and feeders(jobs, job).all(feeder => not jobs[feeder].has_failed)
}

test "someone who follows the checklist gets what it says" (
  jobs: [SampleJob; 7],
  confirms: [Bool; 7],
) {
  var app = app_for(jobs)
  choose_all(edit app, jobs)
  confirm_all(edit app, confirms)
  lines = checklist.lines(app.night, app.plan, six_o_clock())

  // For each job's file: whether it holds any of yesterday's data, and whether it can be used.
  var is_old = List.filled_by(jobs.size, job => is_downstream_of_failure(jobs, job))
  var is_ready = List.filled_by(jobs.size, job => not jobs[job].has_failed and not is_old[job])
  var finished = Map<Int, Text>()
  for step in lines.filter_map(line => parse_step(line)) {
    expect not is_ready[step.job]
    if step.is_rerun {
      inputs = feeders(jobs, step.job)
      expect confirms[step.job] or not jobs[step.job].is_unsafe
      expect not is_cause(jobs, step.job) or jobs[step.job].choice is :rerun
      expect inputs.all(feeder => is_ready[feeder])
      expect step.start == (inputs.filter_map(feeder => finished.get(feeder)).max() else "06:00")
      expect number_of(step.finish[2..]) == number_of(step.start[2..]) + jobs[step.job].minutes
      is_old[step.job] = inputs.any(feeder => is_old[feeder])
    } else {
      expect is_cause(jobs, step.job) and jobs[step.job].choice is :yesterday
      is_old[step.job] = true
    }

    expect step.is_labeled == is_old[step.job]
    is_ready[step.job] = true
    finished[step.job] = step.finish
  }

  // Whatever is still wrong afterward is listed, and couldn't have been done.
  for at, job in jobs {
    line = lines.first_where(text => text.starts_with("  - j{at}"))
    expect (line is none) == is_ready[at]
    listed = line else continue
    expect listed.contains("[YESTERDAY'S DATA]") == (is_old[at] and not job.has_failed)
    expect not is_cause(jobs, at) or job.choice is not :yesterday
    expect feeders(jobs, at).any(feeder => not is_ready[feeder])
      or (job.is_unsafe and not confirms[at])
      or (is_cause(jobs, at) and job.choice is :hold)
  }
}

test "each failure is a cause or is folded under one" (jobs: [SampleJob; 7]) {
  night = app_for(jobs).night
  var causes = Set<Int>(), shown = Set<Int>()
  for cause in night.causes() {
    causes.add(number_of(night.jobs[cause.job].name))
    for id in [cause.job] + night.knock_ons(cause.job) { shown.add(number_of(night.jobs[id].name)) }
  }

  for at, job in jobs {
    expect shown.has(at) == job.has_failed and causes.has(at) == is_cause(jobs, at)
  }
}
