import system { FakeDisk }
import server/scenarios { power_loss, read_file, read_file_bytes, set_disk_fault, write_file }
import ./keys { down, up }
import ./morning { Mark }
import ./samples { letters_jobs, six }
import ./machine { Sitting, on_machine, open_first_format_record, refusal, with_record }

fn is_warned(screen: [Text]) -> Bool { screen.any(line => line.starts_with("RECORD NOT SAVED")) }

test "what the screen has shown outlasts a power cut" with scenarios {
  on_machine(scene: () => {
    shown = Sitting.open("06:00").press("y3d{down}s{up}")
    power_loss()
    expect Sitting.open("06:00").press("3") == shown
  })
}

test "without --record nothing is kept" with scenarios {
  on_machine(scene: () => {
    first = Sitting.open("06:00", "jobs.csv night.log")
    before = first.press("")
    _ = first.press("r3d")
    first.process.signal(:kill)
    expect Sitting.open("06:00", "jobs.csv night.log").press("") == before
  })
}

test "if a save fails, every page says so until one succeeds" with scenarios {
  on_machine(scene: () => {
    var her = Sitting.open("06:00")
    expect not is_warned(her.press("r"))
    set_disk_fault(each(:full, :error))
    for keys in ["3d", "1", "2", "3{down}s"] { expect is_warned(her.press(keys)) }
    expect her.press("q").any(line => line.contains("aren't in the record"))
    expect is_warned(her.press("\x1b"))
    set_disk_fault(:ok)
    (key, count) = each(("w", "1 done, 1 running"), ("d", "2 done, 0 running"))
    expect not is_warned(her.press(key))
    her.reopen("06:00")
    expect her.press("")[1] == count
  })
}

test "of two copies that mark at once, one is saved and the other is told" with scenarios {
  on_machine(scene: () => {
    first = Sitting.open("06:00")
    _ = first.press("r3")
    second = Sitting.open("06:00")
    first.process.type_text("s")
    second.process.type_text("3d")
    (first_lost, second_lost) = (is_warned(first.press("")), is_warned(second.press("")))
    expect first_lost != second_lost
    expect Sitting.open("06:00").press("")[1]
      == if first_lost { "1 done, 0 running" } else { "0 done, 1 running" }
  })
}

test "looking at a record changes nothing, and quitting says that her work is in it"
    with scenarios {
  on_machine(scene: () => {
    first = Sitting.open("06:00")
    expect first.press("r2cYq").any(line => line.contains("are in the record"))
    before = read_file_bytes("morning.rec")
    second = Sitting.open("06:00")
    _ = second.press("3q")
    expect second.process.exit_code() == 0 and read_file_bytes("morning.rec") == before
  })
}

test "the record can't be an input or the checklist, even before that exists" with scenarios {
  on_machine(scene: () => {
    for (file, more) in [
      ("jobs.csv", ""),
      ("./night.log", ""),
      ("./checklist.txt", ""),
      ("a", " -o ./a"),
    ] {
      expect refusal("jobs.csv night.log --record {file}{more}", file.trim_prefix("./"))
        == "morning: {file}: the record can't be an input or the checklist"
    }

    expect read_file("checklist.txt") is none
  })
}

test "a record is refused if it's cut short, or if the jobs file has changed" with scenarios {
  on_machine(scene: () => {
    _ = Sitting.open("06:00").press("r")
    whole = read_file_bytes("morning.rec") else panic("it was saved")
    write_file("morning.rec", whole[..each(0, whole.size - 1)])
    expect refusal(with_record) == "morning: morning.rec: it's damaged, or isn't a record"
    write_file("morning.rec", whole)
    write_file("jobs.csv", letters_jobs(is_in_place: true))
    expect refusal(with_record).contains("made from a different jobs file")
  })
}

fn with_marks(count: Size) -> Record {
  mark = Mark { job: 0, work: :restore, kind: :done, at: six, is_on_yesterday: true }
  Record { marks: List.filled(count, mark) }
}

fn opened() -> RecordFile { RecordFile.open("morning.rec", [1], 1) }

test "wherever the power fails, the record is whole and has every save that succeeded"
    with Fs, Disk, FileInfo, FileControl = FakeDisk.new() {
  file = opened()
  expect file.save(with_marks(1)) is none
  Disk.power_loss_after = each(0..12)
  failure = file.save(with_marks(2))
  Disk.restart(each(0..10))
  found = opened().found
  expect found == with_marks(2) or (failure is not none and found == with_marks(1))
}

test "wherever a save fails, the next one can succeed"
    with Fs, Disk, FileInfo, FileControl = FakeDisk.new() {
  expect opened().save(with_marks(1)) is none
  file = opened()
  Fs.failing_changes = [each(0..12)]
  failure = file.save(with_marks(2))
  expect failure is not none or opened().found == with_marks(2)
  Fs.failing_changes = []
  expect file.save(with_marks(3)) is none and opened().found == with_marks(3)
}

test "a record from before there were restarts still opens" with scenarios {
  on_machine(scene: () => {
    expect open_first_format_record("06:20").steps() == [
      "[>] 1. rerun extract 06:00-06:30 running",
      "[ ] 2. rerun rate 06:30-06:50 waits for extract",
    ]
  })
}
