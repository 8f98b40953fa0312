#!/usr/bin/env python3
"""Types into the built program, $PROGRAM, on a pseudo-terminal, and checks what it writes."""
import fcntl
import os
import pathlib
import pty
import select
import struct
import subprocess
import termios
import time
import typing

EXAMPLE = pathlib.Path(__file__).resolve().parent.parent / "example"
UP = "\x1b[A"
DOWN = "\x1b[B"
LABEL = "[YESTERDAY'S DATA]"
WIDE = 50_000

# Unfolds a cause, decides it twice, confirms a job and moves along the checklist.
EVERY_PAGE = "\ryr2cY3" + DOWN


class Night(typing.NamedTuple):
    jobs: str
    log: str


def checklist_after(night, keys, out=None, more=(), kill=False):
    """Presses the keys, then w, and returns the checklist once the program has quit or been killed."""
    keyboard, terminal = pty.openpty()
    fcntl.ioctl(terminal, termios.TIOCSWINSZ, struct.pack("4H", 24, 80, 0, 0))
    command = [os.environ["PROGRAM"], *night, "--start", "06:00"] + (["-o", out] if out else [])
    program = subprocess.Popen(command + list(more), stdin=terminal, stdout=terminal, env={"TZ": "UTC"})
    os.close(terminal)

    def read():
        assert select.select([keyboard], [], [], 60)[0], "it stopped responding"
        try:
            return os.read(keyboard, 65536)
        except OSError:
            return b""  # On Linux, this is how a read says that the program has closed the terminal.

    try:
        screen = b""
        while b"quit" not in screen:
            output = read()
            assert output, "it ended before it drew anything"
            screen += output
        os.write(keyboard, (keys + ("w" if kill else "wq")).encode())
        while (output := read()) and not (kill and b"Wrote" in screen + output):
            screen = output
        assert kill or program.wait() == 0
    finally:
        program.kill()
        program.wait()
    return pathlib.Path(out or "checklist.txt").read_text()


def write_night(
    name, count, uses, has_failed, produces=lambda job: [job], repeat=lambda job: "safe", earlier=()
):
    """Writes a night's two files. Each function is given a job's number, and files are numbers too."""
    night = Night(f"{name}.csv", f"{name}.log")
    with open(night.jobs, "w") as jobs, open(night.log, "w") as log:
        jobs.write("job,minutes,repeat,deadline,uses,produces\n")
        for job in range(count):
            files = ",".join(" ".join(f"f{file}" for file in of(job)) for of in (uses, produces))
            jobs.write(f"j{job},1,{repeat(job)},{'08:30' if job % 100 == 99 else ''},{files}\n")
            log.writelines(f"2027-01-07 00:30 j{job} {event}\n" for event in earlier)
            log.write(f"2027-01-07 01:00 j{job} {'failed' if has_failed(job) else 'ok'}\n")
    return night


def timed_checklist(night, keys):
    began = time.monotonic()
    text = checklist_after(night, keys, out="large.txt")
    print(f"{night.jobs}: {time.monotonic() - began:.1f} s")
    return text


def resumed_checklist(night, keys):
    """Presses the keys with a new record, kills the program, and checks that it resumes."""
    record = ["--record", "morning.rec"]
    pathlib.Path(record[1]).unlink(missing_ok=True)
    began = time.monotonic()
    text = checklist_after(night, keys, "large.txt", record, kill=True)
    assert checklist_after(night, "", "resumed.txt", record) == text
    print(f"{night.jobs}, with marks: {time.monotonic() - began:.1f} s")
    return text


def is_first(job):
    return job == 0


def first_only(files):
    return lambda job: files if job == 0 else []


def all_but_first(files):
    return lambda job: files(job) if job > 0 else []


def the_example():
    """These are the keys of the walk-through in README.md."""
    keys = "y" + (DOWN + "r") * 4 + "2cY" + DOWN + "cY" + DOWN + "k" + DOWN + "cY3"
    text = checklist_after(Night(EXAMPLE / "jobs.csv", EXAMPLE / "night.log"), keys)
    assert f"print_renewal_letters, due 08:30: 07:50, 40m to spare {LABEL}" in text, text
    assert "INCOMPLETE" not in text and "rerun collect_direct_debits" not in text, text


def a_long_chain():
    night = write_night("chain", WIDE, all_but_first(lambda job: [job - 1]), is_first)
    assert f"[ ] 50000. rerun j49999 {LABEL}" in timed_checklist(night, "y3")

    text = resumed_checklist(night, "y3d" + DOWN + "sd" + DOWN + "fus1r")
    assert f"[x] 2. rerun j1 {LABEL}  done 06:00" in text and f"[>] 3. rerun j2 {LABEL}" in text

    text = resumed_checklist(night, "y3d" + DOWN + "saaau")
    assert f"[>] 2. rerun j1 {LABEL}  06:00-06:01  running, attempt 3\n" in text
    assert text.count(f"06:00  restarted: rerun j1 {LABEL}") == 2


def causes_that_share_their_knock_ons():
    """This is the slowest shape to fold."""
    night = write_night(
        "shared",
        10_000,
        lambda job: [] if job < 5000 else range(5000) if job == 5000 else [job - 1],
        lambda job: True,
    )
    text = timed_checklist(night, "\rr3")
    assert "[ ] 1. rerun j0 " in text and "- j9999: waits for j9998." in text
    assert "06:00  failed: rerun j0" in resumed_checklist(night, "r3sfuf")


def one_job_that_produces_every_file():
    night = write_night("split", WIDE, all_but_first(lambda job: [job]), is_first, first_only(range(1, WIDE)))
    text = timed_checklist(night, EVERY_PAGE)
    assert text.endswith("It SUCCEEDED last night, but its inputs change: f49999.\n")

    text = resumed_checklist(night, "y3d" + DOWN + "d1r")
    assert "It SUCCEEDED at 06:00, but its inputs change: f1." in text


def one_job_that_uses_every_file():
    night = write_night("merged", WIDE, first_only(range(1, WIDE)), lambda job: job > 0)
    text = timed_checklist(night, EVERY_PAGE)
    assert "[ ] 1. rerun j99 " in text  # It has a deadline, so it's at the top of the queue.
    assert "with 49,999 failures" in text and f"- j0 {LABEL}: waits for j1, j2, " in text


def one_job_that_updates_every_file_in_place():
    night = write_night(
        "in-place",
        WIDE,
        lambda job: range(WIDE) if job == 1 else [],
        is_first,
        lambda job: [0] if job == 0 else range(1, WIDE) if job == 1 else [],
    )
    text = timed_checklist(night, EVERY_PAGE)
    assert f"[ ] 2. rerun j1 {LABEL}" in text and "f49999, and a rerun doesn't" in text


def every_job_unsafe():
    night = write_night("unsafe", WIDE, all_but_first(lambda job: [0]), is_first, repeat=lambda job: "unsafe")
    text = timed_checklist(night, EVERY_PAGE)
    assert "[ ] 1. rerun j0 " in text and f"- j49999 {LABEL}: unsafe to repeat, and not" in text


def every_job_in_doubt():
    """Each is unsafe, and succeeded and then failed. The odd ones were then marked ok."""
    night = write_night(
        "doubts",
        WIDE,
        all_but_first(lambda job: [0]),
        lambda job: job % 2 == 0,
        repeat=lambda job: "unsafe",
        earlier=["started", "ok", "started", "failed"],
    )
    text = timed_checklist(night, "\rr2k" + DOWN + "cY3")
    assert f"- j0 {LABEL}: unsafe to repeat, so last night's result is kept." in text
    assert text.count("It already succeeded at 00:30.") == WIDE
    assert text.count("It was marked ok at 01:00") == WIDE // 2


def a_restore_that_waits_for_a_reader():
    """j3 is running on the file of j2, as every later job will, when j0 fails and j2 has to be restored."""
    night = write_night(
        "reading",
        WIDE,
        all_but_first(lambda job: [min(job - 1, 2)]),
        lambda job: job != 1,
        repeat=lambda job: "unsafe" if job == 1 else "safe",
        earlier=["skipped"] * 3,
    )
    keys = f"r{DOWN}y2k3d{DOWN}d2cY3{UP}f1{DOWN}y{DOWN}r{UP}{UP}r2k3{DOWN}{DOWN}s{UP}{UP}f"
    text = timed_checklist(night, keys)
    assert f"[>] 2. rerun j3 {LABEL}  06:00-06:01  running" in text
    assert f"[ ] 1. restore j2 {LABEL}  06:01\n       Wait until" in text
    assert f"rerun j49999 {LABEL}  06:01-06:02" in text


the_example()
a_long_chain()
causes_that_share_their_knock_ons()
one_job_that_produces_every_file()
one_job_that_uses_every_file()
one_job_that_updates_every_file_in_place()
every_job_unsafe()
every_job_in_doubt()
a_restore_that_waits_for_a_reader()
