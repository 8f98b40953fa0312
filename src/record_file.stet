// The file that's named by --record.
import io
import ./jobs { BadInput }
import ./record { Record, Saved }

pub type RecordFile {
  pub readonly path: Path,
  // What it held when the program started, which is empty if it wasn't there.
  pub readonly found: Record,
  inputs: List<u8>,
  found_bytes: List<u8>?,
  // Tells this run's saves from those of another that has the same file open.
  writer: List<u8>,
}

type ChangedElsewhere {}

// The screen is frozen while a save waits for another run's.
const max_wait = 2s

// `inputs` stands for the night, which has so many jobs. This writes nothing.
pub fn RecordFile.open(path: Path, take inputs: List<u8>, job_count: Size) -> RecordFile {
  claim never uses files except [files.read]

  found_bytes = read_if_there(path)
  found = found_bytes.map(contents => record_in(contents, inputs, job_count)) else Record {}
  RecordFile { path, found, inputs, found_bytes, writer: Random.bytes(16) }
}

// Returns the reason if it isn't saved. It never replaces what something else has written since the
// program started, since that may have marks of its own.
pub fn RecordFile.save(self, take record: Record) -> Text? {
  contents = Saved { inputs: @inputs, writer: @writer, record }.encode()
  io.update(@path, wait: max_wait, had => {
    if had is some(present) and not @is_own(present) { fail ChangedElsewhere {} }
    copy contents
  }) catch e {
    return match e {
      ChangedElsewhere(_) => "{@path.display()} was changed by another program"
      io.Error(reason) => "{reason.unquoted()}"
    }
  }

  none
}

fn RecordFile.is_own(self, contents: [u8]) -> Bool {
  (@found_bytes is some(found) and found[..] == contents)
    or Saved.decode(contents)?.writer == @writer
}

fn read_if_there(path: Path) -> List<u8>? {
  io.read(path) catch io.Error { reason: :missing, .. } { return none }
}

fn record_in(contents: [u8], inputs: List<u8>, job_count: Size) -> Record {
  saved = Saved.decode(contents) else fail BadInput { message: "it's damaged, or isn't a record" }
  if saved.inputs != inputs or not saved.record.fits(job_count) {
    fail BadInput { message: "it was made from a different jobs file, log or time zone" }
  }

  saved.record
}
