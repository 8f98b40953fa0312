// What the operator has decided. A choice for a cause and an answer for an unsafe job are kept
// apart, so that making one can never count as giving the other.
import bytes { Bytes }
import ./jobs { JobId }

pub table Choice | title: Str {
  rerun          | "rerun"
  yesterday      | "yesterday's data"
  hold           | "hold"
}

// For a job that's unsafe to repeat. `keep` goes on with the result that it has, whether that was
// made last night or this morning.
pub type Answer = confirmed | keep

pub type Decisions {
  pub readonly choices: Map<JobId, Choice> = Map(),
  pub readonly answers: Map<JobId, Answer> = Map(),
}

pub Decisions is Bytes

pub fn Decisions.new() -> Decisions { Decisions {} }

// An answer was given for certain inputs, so a new choice withdraws those that it affects: the
// cause's own, and those of the jobs in `downstream`.
pub fn Decisions.choose(edit self, cause: JobId, choice: Choice, downstream: [JobId]) {
  // No choice ever confirms a job.
  claim every job, answer in @answers { (old @answers).get(job) == answer }
  claim @choices.get(cause) == choice
  claim every other: JobId {
    other == cause or @choices.get(other) == (old @choices).get(other)
  }

  // A new choice withdraws just those answers, and the same one again withdraws none.
  claim every job: JobId {
    @answers.get(job)
      == if (old @choices).get(cause) != choice and (job == cause or downstream.has(job)) {
        none
      } else {
        (old @answers).get(job)
      }
  }

  if @choices.get(cause) == choice { return }
  @choices[cause] = choice
  @withdraw(cause, downstream)
}

// A new answer changes what the jobs downstream will read, so it withdraws theirs too.
pub fn Decisions.answer(edit self, job: JobId, answer: Answer, downstream: [JobId]) {
  // An answer is for that job alone.
  claim every other, given in @answers { other == job or (old @answers).get(other) == given }
  claim @answers.get(job) == answer

  // A new answer withdraws just those downstream, and the same one again withdraws none.
  claim every other: JobId {
    other == job
      or @answers.get(other)
        == if (old @answers).get(job) != answer and downstream.has(other) {
          none
        } else {
          (old @answers).get(other)
        }
  }

  if @answers.get(job) == answer { return }
  @withdraw(job, downstream)
  @answers[job] = answer
}

// The job has failed again, so nothing that was decided for it holds.
pub fn Decisions.reopen(edit self, job: JobId, downstream: [JobId]) {
  _ = @choices.swap_remove(job)
  @withdraw(job, downstream)
}

// The jobs downstream will read just what they were answered for, so their answers stand.
pub fn Decisions.use_up(edit self, job: JobId) { @withdraw(job, []) }

pub fn Decisions.withdraw(edit self, job: JobId, downstream: [JobId]) {
  claim every other: JobId {
    @answers.get(other)
      == if other == job or downstream.has(other) { none } else { (old @answers).get(other) }
  }

  _ = @answers.swap_remove(job)
  for id in downstream { _ = @answers.swap_remove(id) }
}

test "a new choice withdraws the answers that it affects, and no others" {
  var decisions = Decisions.new()
  decisions.choose(0, :rerun, [1])
  for id in 0..3 { decisions.answer(id, :confirmed, []) }
  decisions.choose(0, :rerun, [1])
  expect decisions.answers.size == 3
  decisions.choose(0, :yesterday, [1])
  expect decisions.answers.keys() == [2]
}
