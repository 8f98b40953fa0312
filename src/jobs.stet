// The jobs file: what each job uses and produces, and so which jobs feed which.
import csv
import graph
import time { TimeOfDay }
import unicode

// A job's position in `Catalog.jobs`.
pub type JobId = Size

// A week is far more than an overnight job takes, so a larger number is a slip.
pub type Minutes = Int where 0 <= it <= 7 * 24 * 60

pub data Job {
  name: Text,
  minutes: Minutes,
  is_unsafe: Bool,
  deadline: TimeOfDay?,
  uses: List<Text>,
  produces: List<Text>,
  // The other jobs that produce a file which this one uses.
  feeders: List<JobId> = [],
}

// Returns the files that it both uses and produces, to which each run adds its own changes.
pub fn Job.updated_files(self) -> List<Text> {
  claim result.is_empty() == not any file in @uses { @produces.has(file) }

  own = Set.of(@produces)
  @uses.filter(file => own.has(file))
}

pub type Catalog { pub readonly jobs: List<Job> }
  // Each job comes after all that feed it, so one pass over the list follows the data.
  claim every id, job in @jobs {
    every feeder in job.feeders { feeder < id }
  }
  claim are_linked(@jobs)

// Each job's feeders are exactly the other jobs that produce a file which it uses.
pub spec fn are_linked(jobs: [Job]) -> Bool {
  opaque
  every id, job in jobs {
    every other, producer in jobs {
      job.feeders.has(other)
        == (other != id and any file in job.uses { producer.produces.has(file) })
    }
  }
}

// They're equal apart from their feeders, which depend on the order of the list.
spec fn is_same_job(a: Job, b: Job) -> Bool { a == Job { ..b, feeders: a.feeders } }

pub data BadInput { message: Text }

type Repeat = safe | unsafe

data Row {
  job: Text,
  minutes: Minutes,
  repeat: Repeat,
  deadline: TimeOfDay?,
  uses: Text,
  produces: Text,
}

Row is csv.Csv

// People separate a list in many ways, and a list that was read as one name would hide a link.
const file_separators = ascii_set(" \t\r\n,;|")

pub fn Catalog.parse(text: Str) -> Catalog {
  rows = csv.decode<Row>(text, ',', csv.RecordOptions { trim_cells: true }) catch e {
    fail BadInput { message: "{e}" }
  }

  listed = rows.map(row => Job {
    name: row.job,
    minutes: row.minutes,
    is_unsafe: row.repeat is :unsafe,
    deadline: row.deadline,
    uses: file_names(row.uses),
    produces: file_names(row.produces),
  })

  Catalog.of(listed)
}

fn Catalog.of(listed: List<Job>) -> Catalog {
  // No job is lost or changed on its way into the catalog.
  claim if succeeds {
    result.jobs.size == listed.size and every wanted in listed {
      any job in result.jobs { is_same_job(job, wanted) }
    }
  }

  check_names(listed)
  jobs = link(in_dependency_order(link(listed)))
  if not has_feeders_first(jobs) { panic("the jobs were sorted by their feeders") }
  Catalog { jobs }
}

fn file_names(cell: Str) -> List<Text> {
  var names = Set<Text>()
  for part in cell.split_in(file_separators) {
    name = unicode.trim(part)
    if not name.is_empty() { names.add(name) }
  }

  names.keys()
}

fn check_names(jobs: [Job]) {
  if jobs.is_empty() { fail BadInput { message: "it lists no jobs" } }
  var seen = Set<Text>()
  for job in jobs {
    if job.name.is_empty() or job.name.char_list().any(char => char.is_space()) {
      fail BadInput { message: "a job's name has to be one word, and \"{job.name}\" isn't" }
    }

    if seen.has(job.name) { fail BadInput { message: "{job.name} is listed twice" } }
    seen.add(job.name)
  }
}

// Sets each job's feeders, as positions in this list.
fn link(take jobs: List<Job>) -> List<Job> {
  claim if succeeds { are_linked(result) and result.size == old jobs.size }
  claim if succeeds {
    every id, job in result { is_same_job(job, (old jobs)[id]) }
  }

  producers = producers_of(jobs)
  for id, edit job in jobs { job.feeders = feeders_of(id, job.uses, producers) }

  jobs
}

fn producers_of(jobs: [Job]) -> Map<Text, JobId> {
  claim if succeeds {
    every id, job in jobs {
      every file in job.produces { result.get(file) == id }
    }
  }

  claim if succeeds {
    every file, id in result { id < jobs.size and jobs[id].produces.has(file) }
  }

  var producers = Map<Text, JobId>()
  for id, job in jobs {
    for file in job.produces {
      if producers.get(file) is some(other) {
        fail BadInput { message: "{jobs[other].name} and {job.name} both produce {file}" }
      }

      producers[file] = id
    }
  }

  producers
}

fn feeders_of(id: JobId, uses: [Text], producers: Map<Text, JobId>) -> List<JobId> {
  claim every other: JobId {
    result.has(other) == (other != id and any file in uses { producers.get(file) == other })
  }

  var feeders = Set<JobId>()
  for file in uses {
    // A job that updates a file in place doesn't wait for itself.
    if producers.get(file) is some(producer) and producer != id { feeders.add(producer) }
  }

  feeders.keys()
}

fn in_dependency_order(jobs: [Job]) -> List<Job> {
  claim if succeeds {
    result.size == jobs.size and every job in jobs { result.has(job) }
  }

  needs = graph.Graph.of(jobs, (edges, job) => for feeder in job.feeders { edges.add(feeder) })
  order = needs.reverse_toposort() catch cycle {
    names = cycle.nodes.map(id => jobs[id].name).join(", ")
    fail BadInput { message: "these jobs feed each other in a circle: {names}" }
  }

  order.map(id => jobs[id])
}

fn has_feeders_first(jobs: [Job]) -> Bool {
  for id, job in jobs {
    if job.feeders.any(feeder => feeder >= id) { return false }
  }

  true
}
