#!/usr/bin/env python3
"""Types into the built program, $PROGRAM, on a pseudo-terminal, and checks what it writes."""
import fcntl
import os
import pathlib
import pty
import select
import struct
import subprocess
import termios
import time

EXAMPLE = pathlib.Path(__file__).resolve().parent.parent / "example"
DOWN = "\x1b[B"
LABEL = "[YESTERDAY'S DATA]"
WIDE = 50_000


def checklist_after(jobs, log, keys, out=None, more=(), kill=False):
    """Presses the keys, then w, and returns the checklist once the program has quit or been killed."""
    keyboard, terminal = pty.openpty()
    fcntl.ioctl(terminal, termios.TIOCSWINSZ, struct.pack("4H", 24, 80, 0, 0))
    command = [os.environ["PROGRAM"], jobs, log, "--start", "06:00"] + (["-o", out] if out else [])
    program = subprocess.Popen(command + list(more), stdin=terminal, stdout=terminal, env={"TZ": "UTC"})
    os.close(terminal)

    def read():
        assert select.select([keyboard], [], [], 60)[0], "it stopped responding"
        try:
            return os.read(keyboard, 65536)
        except OSError:
            return b""  # On Linux, this is how a read says that the program has closed the terminal.

    try:
        screen = b""
        while b"quit" not in screen:
            output = read()
            assert output, "it ended before it drew anything"
            screen += output
        os.write(keyboard, (keys + ("w" if kill else "wq")).encode())
        while (output := read()) and not (kill and b"Wrote" in screen + output):
            screen = output
        assert kill or program.wait() == 0
    finally:
        program.kill()
        program.wait()
    return pathlib.Path(out or "checklist.txt").read_text()


def the_example():
    keys = "y" + (DOWN + "r") * 4 + "2cY" + DOWN + "cY" + DOWN + "k" + DOWN + "cY"
    text = checklist_after(EXAMPLE / "jobs.csv", EXAMPLE / "night.log", keys)
    assert f"print_renewal_letters, due 08:30: 07:50, 40m to spare {LABEL}" in text, text
    assert "INCOMPLETE" not in text and "rerun collect_direct_debits" not in text, text


def a_large_night(
    name, count, uses, has_failed, keys, produces=lambda job: [job], repeat=lambda job: "safe", earlier=()
):
    with open("jobs.csv", "w") as jobs, open("night.log", "w") as log:
        jobs.write("job,minutes,repeat,deadline,uses,produces\n")
        for job in range(count):
            files = ",".join(" ".join(f"f{file}" for file in of(job)) for of in (uses, produces))
            jobs.write(f"j{job},1,{repeat(job)},{'08:30' if job % 100 == 99 else ''},{files}\n")
            log.writelines(f"2027-01-07 00:30 j{job} {event}\n" for event in earlier)
            log.write(f"2027-01-07 01:00 j{job} {'failed' if has_failed(job) else 'ok'}\n")
    began = time.monotonic()
    text = checklist_after("jobs.csv", "night.log", keys, out="large.txt")
    print(f"{name}: {time.monotonic() - began:.1f} s")
    return text


the_example()

chain = a_large_night("chain", 50_000, lambda job: range(max(job - 1, 0), job), lambda job: job == 0, "y3")
assert f"[ ] 50000. rerun j49999 {LABEL}" in chain


def a_morning(name, keys):
    """Makes marks on the latest large night, kills the program, and checks that it resumes."""
    record = ["--record", f"{name}.rec"]
    pathlib.Path(record[1]).unlink(missing_ok=True)
    began = time.monotonic()
    text = checklist_after("jobs.csv", "night.log", keys, "large.txt", record, kill=True)
    assert checklist_after("jobs.csv", "night.log", "", "resumed.txt", record) == text
    print(f"{name}, with marks: {time.monotonic() - began:.1f} s")
    return text


chain = a_morning("chain", "y3d" + DOWN + "sd" + DOWN + "fus1r")
assert f"[x] 2. rerun j1 {LABEL}  done 06:00" in chain and f"[>] 3. rerun j2 {LABEL}" in chain
restarted = a_morning("restarts", "y3d" + DOWN + "saaau")
assert f"[>] 2. rerun j1 {LABEL}  06:00-06:01  running, attempt 3\n" in restarted
assert restarted.count(f"06:00  restarted: rerun j1 {LABEL}") == 2

# Every cause shares the same knock-on failures, which is the slowest shape to fold.
shared = a_large_night(
    "shared",
    10_000,
    lambda job: [] if job < 5000 else range(5000) if job == 5000 else [job - 1],
    lambda job: True,
    "\rr3",
)
assert "[ ] 1. rerun j0 " in shared and "- j9999: waits for j9998." in shared
assert "06:00  failed: rerun j0" in a_morning("shared", "r3sfuf")


def a_wide_night(name, uses, produces, has_failed=lambda job: job == 0, repeat=lambda job: "safe"):
    """Goes through every page on a night where one of the program's lists is as long as it can be."""
    return a_large_night(name, WIDE, uses, has_failed, "\ryr2cY3" + DOWN, produces, repeat)


def first_only(files):
    return lambda job: files if job == 0 else []


def all_but_first(files):
    return lambda job: files(job) if job > 0 else []


split = a_wide_night("split", all_but_first(lambda job: [job]), first_only(range(1, WIDE)))
assert split.endswith("It SUCCEEDED last night, but its inputs change: f49999.\n")
assert "It SUCCEEDED at 06:00, but its inputs change: f1." in a_morning("split", "y3d" + DOWN + "d1r")

merged = a_wide_night("merged", first_only(range(1, WIDE)), lambda job: [job], lambda job: job > 0)
assert "[ ] 1. rerun j99 " in merged  # It has a deadline, so it's at the top of the queue.
assert "with 49,999 failures" in merged and f"- j0 {LABEL}: waits for j1, j2, " in merged

in_place = a_wide_night(
    "in place",
    lambda job: range(WIDE) if job == 1 else [],
    lambda job: [0] if job == 0 else range(1, WIDE) if job == 1 else [],
)
assert f"[ ] 2. rerun j1 {LABEL}" in in_place and "f49999, and a rerun doesn't" in in_place

unsafe = a_wide_night(
    "unsafe", all_but_first(lambda job: [0]), lambda job: [job], repeat=lambda job: "unsafe"
)
assert "[ ] 1. rerun j0 " in unsafe and f"- j49999 {LABEL}: unsafe to repeat, and not" in unsafe

# Every job is unsafe and in doubt: it succeeded and failed, and the odd ones were then marked ok.
doubts = a_large_night(
    "doubts",
    WIDE,
    all_but_first(lambda job: [0]),
    lambda job: job % 2 == 0,
    "\rr2k" + DOWN + "cY3",
    repeat=lambda job: "unsafe",
    earlier=["started", "ok", "started", "failed"],
)
assert f"- j0 {LABEL}: unsafe to repeat, so last night's result is kept." in doubts
assert doubts.count("It already succeeded at 00:30.") == WIDE
assert doubts.count("It was marked ok at 01:00") == WIDE // 2

# j3 is running on the file of j2, as every later job will, when j0 fails and j2 has to be restored.
UP = "\x1b[A"
reading = a_large_night(
    "reading",
    WIDE,
    all_but_first(lambda job: [min(job - 1, 2)]),
    lambda job: job != 1,
    f"r{DOWN}y2k3d{DOWN}d2cY3{UP}f1{DOWN}y{DOWN}r{UP}{UP}r2k3{DOWN}{DOWN}s{UP}{UP}f",
    repeat=lambda job: "unsafe" if job == 1 else "safe",
    earlier=["skipped"] * 3,
)
assert f"[>] 2. rerun j3 {LABEL}  06:00-06:01  running" in reading
assert f"[ ] 1. restore j2 {LABEL}  06:01\n       Wait until" in reading
assert f"rerun j49999 {LABEL}  06:01-06:02" in reading
