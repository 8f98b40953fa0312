// What's kept from one run to the next, and the bytes that it's kept as.
import bytes { Bytes }
import sha256
import ./decisions { Decisions }
import ./morning { Mark }

pub data Record {
  decisions: Decisions = Decisions.new(),
  marks: List<Mark> = [],
  // How many of those there were at her last choice or answer.
  settled_marks: Size = 0,
}

// `inputs` stands for the night that the record is about, and `writer` for the run that saved it.
pub data Saved { inputs: List<u8>, writer: List<u8>, record: Record }

pub Saved is Bytes { is_saved = true }

const checksum_size = 32

pub fn Saved.encode(self) -> List<u8> {
  body = bytes.encode(self)
  concat([body, sha256.sha256(body)])
}

// Returns none if the bytes are damaged, or aren't a record at all.
pub fn Saved.decode(contents: [u8]) -> Saved? {
  if contents.size < checksum_size { return none }
  body = contents[..contents.size - checksum_size]
  if contents[body.size..] != sha256.sha256(body)[..] { return none }
  bytes.try_decode<Saved>(body)
}

claim every saved: Saved { Saved.decode(saved.encode()) == saved }

// Returns whether all that it speaks of is in a night of so many jobs.
pub fn Record.fits(self, job_count: Size) -> Bool {
  @marks.all(mark => mark.job < job_count)
    and @decisions.choices.all((job, _) => job < job_count)
    and @decisions.answers.all((job, _) => job < job_count)
}
