// When a plan's steps will be carried out, and in what order they're listed.
import ./jobs { JobId }
import ./night { Night }
import ./plan { Step }
import ./plan_rules { is_in_order, is_read_by, is_timed_from_mark, waits_for_feeders_and_readers }

// In minutes from the start. Both are 0 unless the job has a step that isn't done.
pub data Times { start: Int, finish: Int }

// For each step that's still to do, the running ones that read the files which it will replace.
pub type Readers { by_job: Map<JobId, List<JobId>> }

pub fn Readers.new(night: Night, steps: [Step]) -> Readers {
  require steps.size == night.jobs.size
  claim result.are_right(night, steps)

  var readers = Readers { by_job: Map() }
  for reader, step in steps {
    invariant every id in 0..steps.size {
      every other: JobId {
        readers.of(id).has(other) == (other < reader and is_read_by(night, steps, id, other))
      }
    }

    if step.action is not :running { continue }
    readers.add(
      reader,
      night.jobs[reader].feeders.filter(id => steps[id].action is :rerun | :restore),
    )
  }

  readers
}

fn Readers.add(edit self, reader: JobId, ids: [JobId]) {
  claim every id: JobId {
    every other: JobId {
      @of(id).has(other) == ((old self).of(id).has(other) or (other == reader and ids.has(id)))
    }
  }

  for id in ids { @by_job.get_or_insert(id, []).push(reader) }
}

pub fn Readers.of(self, id: JobId) -> List<JobId> { @by_job.get(id) else [] }

pub spec fn Readers.are_right(self, night: Night, steps: [Step]) -> Bool {
  every id in 0..steps.size {
    every reader: JobId { @of(id).has(reader) == is_read_by(night, steps, id, reader) }
  }
}

// Returns an item for each job.
pub fn times(night: Night, steps: [Step], readers: Readers, now: Moment) -> List<Times> {
  require steps.size == night.jobs.size
  proved require readers.are_right(night, steps)
  claim result.size == steps.size
  claim every id, step in steps { is_timed_from_mark(night, now, step, result[id], id) }
  claim every id in 0..steps.size { waits_for_feeders_and_readers(night, steps, result, id) }

  // The running steps are timed first, since a step can wait for one that's later in the list.
  var all = List.filled_by(steps.size, id => {
    Times {
      start: 0,
      finish: if steps[id].action is :running { minutes_left(night, now, id) } else { 0 },
    }
  })

  spec at_first = all
  for id, step in steps {
    invariant every done in 0..id { waits_for_feeders_and_readers(night, steps, all, done) }
    invariant every other in 0..steps.size {
      all[other] == at_first[other] or (other < id and steps[other].action is :rerun | :restore)
    }

    if step.action is not :rerun | :restore { continue }
    free_at = last_finish(all, readers.of(id))
    all[id] = if step.action is :rerun {
      start = max(free_at, last_finish(all, night.jobs[id].feeders))
      Times { start, finish: start + night.jobs[id].minutes }
    } else {
      Times { start: free_at, finish: free_at }
    }
  }

  all
}

fn last_finish(all: [Times], ids: [JobId]) -> Int {
  claim result >= 0 and every id in ids { all[id].finish <= result }
  claim result == 0 or any id in ids { all[id].finish == result }

  var last = 0
  for id in ids { last = max(last, all[id].finish) }
  last
}

// A step that's overdue is taken to end now.
fn minutes_left(night: Night, now: Moment, id: JobId) -> Int {
  end = night.expected_end(id) else panic("it's running")
  max((end - now).ms().ceil_div(60_000), 0)
}

// Returns the jobs that have steps, in order of their turns. The position breaks a tie, which puts
// a feeder that takes no time before the jobs that it feeds.
pub fn order(night: Night, steps: [Step]) -> List<JobId> {
  require steps.size == night.jobs.size
  claim is_in_order(night, steps, result)

  spec turn_of = turns(night, steps)
  claim every at, id in result {
    every later in at..result.size {
      turn_of[id] < turn_of[result[later]]
        or (turn_of[id] == turn_of[result[later]] and id <= result[later])
    }
  }

  turn = turns(night, steps)
  var ids = List<JobId>()
  for id, step in steps {
    if step.action.work is not none { ids.push(id) }
  }

  ids.sort_by(id => (turn[id], id))
  ids
}

// A job's turn is when it would start if no step had been marked, so no mark changes its place.
fn turns(night: Night, steps: [Step]) -> List<Int> {
  require steps.size == night.jobs.size
  claim result.size == steps.size
  claim every id, step in steps {
    if step.action.work is some(:rerun) {
      every feeder in night.jobs[id].feeders { result[feeder] <= result[id] }
    }
  }

  var all = List<Int>()
  for id, step in steps {
    is_rerun = step.action.work is some(:rerun)
    all.push(if is_rerun { turn_after(night, steps, all, night.jobs[id].feeders) } else { 0 })
  }

  all
}

fn turn_after(night: Night, steps: [Step], earlier: [Int], feeders: [JobId]) -> Int {
  claim every feeder in feeders { earlier[feeder] <= result }

  var turn = 0
  for feeder in feeders {
    is_rerun = steps[feeder].action.work is some(:rerun)
    turn = max(turn, earlier[feeder] + if is_rerun { night.jobs[feeder].minutes } else { 0 })
  }

  turn
}
