// Runs the real main on a simulated machine, on which it can be killed and started again.
import codec
import extra/tui
import server/scenarios {
  HostProcess, read_file_bytes, run_command, start_command, wait, write_file,
}
import ./main
import ./samples { letters_jobs, letters_log }
import ./shown { squeezed }

pub const with_record = "jobs.csv night.log --record morning.rec"

// The machine has the night of `letters_jobs`.
pub fn on_machine(is_in_place: Bool = false, scene: fn()) {
  jobs = letters_jobs(is_in_place)
  scenarios.run(
    main.main,
    autostart: false,
    files: [("jobs.csv", jobs.bytes), ("night.log", letters_log.bytes)],
    scene: scene,
  )
}

// One run of the program, on a terminal of 100 by 50.
pub type Sitting { pub readonly process: HostProcess }

pub fn Sitting.open(clock: Str, arguments: Str = with_record) -> Sitting {
  process = start_command("{arguments} --start {clock}", has_terminal: true)
  process.resize(100, 50)
  wait(1s)
  Sitting { process }
}

// Kills the program, and starts it again with the same record.
pub fn Sitting.reopen(edit self, clock: Str) {
  @process.signal(:kill)
  self = Sitting.open(clock)
}

// Returns the lines that aren't blank, without their borders or any extra spaces.
pub fn Sitting.press(self, keys: Str) -> List<Text> {
  @process.type_text(keys)
  wait(1s)
  var pane = tui.Pane.new(100, 50, 0)
  _ = pane.push(@process.terminal_output().bytes)
  squeezed(pane.frame(0).text().replace("│", "").lines())
}

pub fn Sitting.steps(self) -> List<Text> { @press("3").filter(line => line.starts_with("[")) }

pub fn Sitting.marks(self) -> List<Text> { @press("3").filter(line => line.starts_with("06:")) }

// Returns the message, after checking that the program exits with 1 and leaves this file alone.
pub fn refusal(arguments: Str, file: Str = "morning.rec") -> Text {
  before = read_file_bytes(file)
  ending = run_command(arguments, has_terminal: true)
  expect ending.exit_code == 1 and read_file_bytes(file) == before
  (ending.stdout + ending.stderr).trim()
}

// The built program saved this before it had restarts, after `r` and `s` on extract at 06:00.
const first_format_record = """
  83fc01a6112e9e8339de5fe1bdfe00a105503bad423678f88908f2c0c7db1e0038b68c74640600c09a3d0082a91f
  6c286200c09a3d6050d6893b17642fef4b44b88a03f756dde3582088c0362979e330a7fc0a19038333243081b6cb
  1dd5bd90cad901febbb9585c5ca6866369c95bc70742b2aa7f9aecf334a44b746ebe3567925d560d39f8125355
  """

pub fn open_first_format_record(clock: Str) -> Sitting {
  contents = codec.from_hex(first_format_record.replace("\n", "")) else panic("it's hex")
  write_file("morning.rec", contents)
  Sitting.open(clock)
}
