// Runs the real main on a simulated machine, on which it can be killed and started again.
import extra/tui
import server/scenarios { HostProcess, read_file_bytes, run_command, start_command, wait }
import ./main
import ./samples { letters_jobs, letters_log }
import ./shown { squeezed }

pub const with_record = "jobs.csv night.log --record morning.rec"

// The machine has the night of `letters_jobs`.
pub fn on_machine(is_in_place: Bool = false, scene: fn()) {
  jobs = letters_jobs(is_in_place)
  scenarios.run(
    main.main,
    autostart: false,
    files: [("jobs.csv", jobs.bytes), ("night.log", letters_log.bytes)],
    scene: scene,
  )
}

// One run of the program, on a terminal of 100 by 50.
pub type Sitting { pub readonly process: HostProcess }

pub fn Sitting.open(clock: Str, arguments: Str = with_record) -> Sitting {
  process = start_command("{arguments} --start {clock}", has_terminal: true)
  process.resize(100, 50)
  wait(1s)
  Sitting { process }
}

// Kills the program, and starts it again with the same record.
pub fn Sitting.reopen(edit self, clock: Str) {
  @process.signal(:kill)
  self = Sitting.open(clock)
}

// Returns the lines that aren't blank, without their borders or any extra spaces.
pub fn Sitting.press(self, keys: Str) -> List<Text> {
  @process.type_text(keys)
  wait(1s)
  var pane = tui.Pane.new(100, 50, 0)
  _ = pane.push(@process.terminal_output().bytes)
  squeezed(pane.frame(0).text().replace("│", "").lines())
}

// Returns the message, after checking that the program exits with 1 and leaves this file alone.
pub fn refusal(arguments: Str, file: Str = "morning.rec") -> Text {
  before = read_file_bytes(file)
  ending = run_command(arguments, has_terminal: true)
  expect ending.exit_code == 1 and read_file_bytes(file) == before
  (ending.stdout + ending.stderr).trim()
}
