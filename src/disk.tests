// A model of what's in each job's files as a generated morning goes on. It follows the files'
// versions, and knows nothing of the program's plan.
import ./generated { Model }
import ./morning { MarkKind, Work }
import ./rules { read_old_data }

// `minute` counts from six o'clock.
pub data Event { job: Int, work: Work, kind: MarkKind, minute: Int }

pub data Files {
  // These count the times that they've been replaced, and that a step for them has failed.
  version: Int = 0,
  failures: Int = 0,
  // Both of those for each job, when this one's result was made.
  saw: List<(Int, Int)>,
  holds_old_data: Bool,
  is_in_doubt: Bool,
  has_result: Bool,
  running_since: Int? = none,
  attempt: Int = 0,
  // The latest step that ended, and the minute of the latest rerun that was done.
  ending: Event? = none,
  rerun_at: Int? = none,
}

pub fn Files.is_labeled(self) -> Bool { @holds_old_data or @is_in_doubt }

pub fn Files.is_from(self, work: Work) -> Bool {
  @ending is some(event) and event.kind is :done and event.work == work
}

pub type Disk { pub readonly files: List<Files>, model: Model }

pub fn Disk.after(model: Model, events: [Event]) -> Disk {
  files = model.numbers().map(job => Files {
    saw: model.numbers().map(_ => (0, 0)),
    holds_old_data: read_old_data(model, job),
    is_in_doubt: model.is_in_doubt(job),
    has_result: model.has_result(job),
  })

  var disk = Disk { files, model }
  for event in events { disk.apply(event) }
  disk
}

// Returns whether this work would be labeled, if it were done now.
pub fn Disk.would_label(self, job: Int, work: Work) -> Bool {
  work is :restore
    or @model.jobs[job].feeders.any(feeder => @files[feeder].is_labeled())
    or (@is_in_place(job) and @files[job].holds_old_data)
}

pub fn Disk.is_replaced(self, feeder: Int, job: Int) -> Bool {
  @files[feeder].version != @files[job].saw[feeder].0
}

pub fn Disk.has_failed_since(self, feeder: Int, job: Int) -> Bool {
  @files[feeder].failures != @files[job].saw[feeder].1
}

// Returns whether a file that went into the job's result, however indirectly, has been replaced.
pub fn Disk.is_stale(self, job: Int) -> Bool {
  @files[job].has_result
    and @model.jobs[job].feeders.any(feeder => @is_replaced(feeder, job) or @is_stale(feeder))
}

pub fn Disk.apply(edit self, event: Event) {
  (label, is_in_place) = (@would_label(event.job, event.work), @is_in_place(event.job))
  saw = @files.map(files => (files.version, files.failures))
  is_unsafe = @model.jobs[event.job].is_unsafe
  edit files = @files[event.job]
  files.running_since = if event.kind is :started | :restarted { event.minute } else { none }
  if event.kind is :done | :failed { files.ending = event }
  match event.kind {
    :started => files.attempt = 1
    :restarted => files.attempt += 1
    :done => {
      files.version += 1
      files.saw = saw
      files.holds_old_data = label
      files.is_in_doubt = false
      files.has_result = event.work is :rerun
      if event.work is :rerun { files.rerun_at = event.minute }
    }
    :failed => {
      files.failures += 1
      files.is_in_doubt = files.is_in_doubt or (is_unsafe and files.has_result)
      files.has_result = files.is_in_doubt
      files.holds_old_data = files.holds_old_data and (files.has_result or is_in_place)
    }
  }
}

fn Disk.is_in_place(self, job: Int) -> Bool {
  @model.jobs[job].uses.any(file => @model.jobs[job].produces.has(file))
}
