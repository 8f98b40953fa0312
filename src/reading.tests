// What the program makes of a generated night, before the operator has decided anything.
import ./generated { Model, SampleNight, files_of, number_of, numbers_of, read_night }
import ./samples { parse_night }

test "each job is read once, with its files, its feeders and how it ended" (samples: SampleNight) {
  (model, night) = (Model.new(samples), read_night(samples))
  expect night.jobs.map(job => number_of(job.name)).sorted() == model.numbers()
  for id, job in night.jobs {
    expected = model.jobs[number_of(job.name)]
    expect job.uses == expected.uses and job.produces == expected.produces
    expect job.is_unsafe == expected.is_unsafe and job.minutes == expected.minutes
    expect numbers_of(night, job.feeders) == expected.feeders
    expect night.runs[id].outcome == expected.outcome
  }
}

test "a line that's in the log twice changes nothing" (samples: SampleNight, picks: List<u8>) {
  (jobs_file, log_file) = files_of(samples)
  lines = log_file.lines()
  repeats = picks.map(pick => lines[pick % lines.size]).join("\n")
  expect parse_night(jobs_file, log_file + repeats).runs == read_night(samples).runs
  expect parse_night(jobs_file, log_file + log_file).runs == read_night(samples).runs
}

test "each failure is a cause or is folded under all of its causes" (samples: SampleNight) {
  (model, night) = (Model.new(samples), read_night(samples))
  causes = night.causes()
  expect numbers_of(night, causes.map(cause => cause.job))
    == model.numbers().filter(job => model.is_cause(job))

  var shown = Set<Int>()
  for cause in causes {
    number = number_of(night.jobs[cause.job].name)
    folded = numbers_of(night, night.knock_ons(cause.job))
    expect folded == knock_ons(model, number) and cause.knock_on_count == folded.size
    shown.extend([number] + folded)
  }

  expect shown.keys().sorted() == model.numbers().filter(job => model.has_failed(job))
  expect night.failure_count() == shown.size
}

test "causes are in order of their first deadline, and then of their size" (samples: SampleNight) {
  (model, night) = (Model.new(samples), read_night(samples))
  ranks = night.causes().map(cause => {
    number = number_of(night.jobs[cause.job].name)
    after = model.numbers().filter(job => job == number or model.leads_to(number, job, _ => true))
    first_due = after.filter_map(job => model.jobs[job].due).min() else Int.max_value()
    (first_due, -knock_ons(model, number).size)
  })

  expect ranks.is_sorted()
}

fn knock_ons(model: Model, cause: Int) -> List<Int> {
  model.numbers().filter(job => model.leads_to(cause, job, other => model.has_failed(other)))
}
