// The jobs file: what each job uses and produces, and so which jobs feed which.
import csv
import graph
import time { TimeOfDay }
import unicode

// A job's position in `Catalog.jobs`.
pub type JobId = Size

// A week is far more than an overnight job takes, so a larger number is a slip.
pub type Minutes = Int where 0 <= it <= 7 * 24 * 60

pub data Job {
  name: Text,
  minutes: Minutes,
  is_unsafe: Bool,
  deadline: TimeOfDay?,
  uses: List<Text>,
  produces: List<Text>,
  // The other jobs that produce a file which this one uses.
  feeders: List<JobId> = [],
}

pub type Catalog { pub readonly jobs: List<Job> }
  // Each job comes after all that feed it, so one pass over the list follows the data.
  claim every id, job in @jobs {
    every feeder in job.feeders { feeder < id }
  }

pub data BadInput { message: Text }

type Repeat = safe | unsafe

data Row {
  job: Text,
  minutes: Minutes,
  repeat: Repeat,
  deadline: TimeOfDay?,
  uses: Text,
  produces: Text,
}

Row is csv.Csv

// People separate a list in many ways, and a list that was read as one name would hide a link.
const file_separators = ascii_set(" \t\r\n,;|")

pub fn Catalog.parse(text: Str) -> Catalog {
  rows = csv.decode<Row>(text, ',', csv.RecordOptions { trim_cells: true }) catch e {
    fail BadInput { message: "{e}" }
  }

  listed = rows.map(row => Job {
    name: row.job,
    minutes: row.minutes,
    is_unsafe: row.repeat is :unsafe,
    deadline: row.deadline,
    uses: file_names(row.uses),
    produces: file_names(row.produces),
  })

  check_names(listed)
  jobs = link(in_dependency_order(link(listed)))
  if not has_feeders_first(jobs) { panic("the jobs were sorted by their feeders") }
  Catalog { jobs }
}

fn file_names(cell: Str) -> List<Text> {
  var names = Set<Text>()
  for part in cell.split_in(file_separators) {
    name = unicode.trim(part)
    if not name.is_empty() { names.add(name) }
  }

  names.keys()
}

fn check_names(jobs: [Job]) {
  if jobs.is_empty() { fail BadInput { message: "it lists no jobs" } }
  var seen = Set<Text>()
  for job in jobs {
    if job.name.is_empty() or job.name.char_list().any(char => char.is_space()) {
      fail BadInput { message: "a job's name has to be one word, and \"{job.name}\" isn't" }
    }

    if seen.has(job.name) { fail BadInput { message: "{job.name} is listed twice" } }
    seen.add(job.name)
  }
}

// Sets each job's feeders, as positions in this list.
fn link(take jobs: List<Job>) -> List<Job> {
  var producers = Map<Text, JobId>()
  for id, job in jobs {
    for file in job.produces {
      if producers.get(file) is some(other) {
        fail BadInput { message: "{jobs[other].name} and {job.name} both produce {file}" }
      }

      producers[file] = id
    }
  }

  for id, edit job in jobs {
    var feeders = Set<JobId>()
    for file in job.uses {
      // A job that updates a file in place doesn't wait for itself.
      if producers.get(file) is some(producer) and producer != id { feeders.add(producer) }
    }

    job.feeders = feeders.keys()
  }

  jobs
}

fn in_dependency_order(jobs: [Job]) -> List<Job> {
  needs = graph.Graph.of(jobs, (edges, job) => for feeder in job.feeders { edges.add(feeder) })
  order = needs.reverse_toposort() catch cycle {
    names = cycle.nodes.map(id => jobs[id].name).join(", ")
    fail BadInput { message: "these jobs feed each other in a circle: {names}" }
  }

  order.map(id => jobs[id])
}

fn has_feeders_first(jobs: [Job]) -> Bool {
  for id, job in jobs {
    if job.feeders.any(feeder => feeder >= id) { return false }
  }

  true
}
