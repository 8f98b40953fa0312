# Reviews
Bugs 1, 4 and 5 below have since been fixed, and so have the selection that moved to another job, the doubled `f` and the mark on a step that's out of sight. Bugs 2, 3 and 6 are open.

## 2027-01-07, at 1dd6d21
I read the code and its claims, and typed into the built program on a terminal. I tried:
- Marks, restarts, `u` and resuming, mixed with kept results and changed choices. Doubled keys, keys behind a dialog, and small screens.
- Odd inputs: other line ends, a byte order mark, wrong columns, a file cut short, control characters, the same log twice, and the years 0 and 9999.
- A record reached through a link, cut short while in use, open in two copies, or in a missing folder.
- 50,000 jobs that each have a deadline (9 s for the session), 1,000 jobs that each use all before them, and a million lines of log (about 1 s each).
- About 1,900 random small nights with 300 random moves each. None panicked or hung. I didn't check their answers.

### Bugs, worst first
Every jobs file below begins with `job,minutes,repeat,deadline,uses,produces`. The time zone is UTC unless one is given.

#### 1. A running step stops counting as running when another step is marked failed
The jobs and the log are:

    extract,30,safe,,,a
    post,10,unsafe,,a,b
    rate,20,safe,,b,c
    print,40,unsafe,07:00,c,

    2027-01-07 01:00 extract failed
    2027-01-07 01:10 post ok
    2027-01-07 01:20 rate failed
    2027-01-07 01:21 print skipped

Start with `--start 06:00` and a new `--record`, and press:

| Keys | What she does |
|-|-|
| `r ↓ y 2 k 3 d ↓ d` | Restores `extract`, keeps `post` and reruns `rate`. Both steps are done |
| `2 c Y 3 f` | Reruns `post` after all, and it fails |
| `1 ↓ y` | Chooses yesterday's data for `rate` |
| `↓ r ↑ ↑ r 2 k` | Chooses to rerun `extract` and keep `post`. `rate` shows as done again |
| `↓ c Y 3 ↓ s` | Confirms and starts `print`, which is running, 06:00-06:40 |

Resume with `--start 06:30`, and press `3 f` to mark `extract` failed.

**Right:** `print` is still running, 06:00-06:40, with "20m to spare", and can be marked done or failed. It has had no mark since its start, and NOTES.md's rule 13 says that a running step is always timed from that.

**What it did:**
- The top says "0 done, 0 running" and "print, due 07:00: NOT SCHEDULED". `print` is gone from the steps, so it can't be marked.
- The screen and the saved checklist list it under NOT TO BE RUN, as "unsafe to repeat, and not confirmed". That line and its deadline have lost their label, though it's printing on yesterday's data (rule 3). Page 2 refuses to confirm it "while print is running".
- The only step is now "restore rate", shown as ready, which tells her to replace the file that `print` is reading. After `d ↓ d`, `print` counts as done, though its input was replaced while it ran (rule 11).
- If `print` is `safe` (leave out `↓ c Y` in the last row), its line says "06:00-07:10  running  waits for rate". The top says "0 running" and "07:10, LATE by 10m", for a run that ends at 06:40.

#### 2. A record from another time zone is accepted if the log's times have offsets
The job is `extract,30,safe,07:00,,a`, and the log is `2027-01-07 01:00Z extract failed`. With `--start 06:00` and a new record, press `r 3 s`. The top says "06:30, 30m to spare". Resume with `TZ=CET-1` and `--start 07:10`.

**Right:** it exits with 1. README.md says so of a record that "was made from other inputs or in another time zone".

**What it did:** it resumed without a warning. The mark kept its moment but the deadline moved by an hour, so the same run is now "LATE by 30m". NOTES.md's narrower rule allows this, so the two files disagree.

#### 3. The checklist says that a job's inputs change, and names none
Press the first three rows of keys in bug 1, and then `3`.

**Right:** the step "restore rate" names `b`, which the failure of `post` may have spoiled, or gives another reason.

**What it did:** it says "It SUCCEEDED at 06:00, but its inputs change: ."

### For the owner to decide
I saw each of these. README.md or NOTES.md allows the first seven, but they could hurt.
- **An `ok` by hand can hide the whole failure.** If a job is `skipped` and then `ok` with no start, the screen says "No job failed", and nothing built on it is labeled. That's so even if other jobs' starts are logged. The same goes for `failed` and then `ok` in a log with no starts.
- **A missed deadline can show as met.** With a log that begins at 01:00, a job due at 00:30 has "(+1d): 06:40, 17h50m to spare".
- **A slip in a file's name hides a link.** If `print` uses `A` and the failed `extract` produces `a`, `print` is "done last night", with no label. The only sign is the checklist's last section. A no-break space between two names does the same.
- **A failed attempt leaves no label on a file that it updates in place.** Start such a job on yesterday's data, mark it failed, and rerun it on today's. It has no label, though the first attempt may have written part of its work.
- **A failure can't be decided while a job after it runs on a kept result.** If `extract` fails again while `print` runs on the kept result of `post`, she can't choose its rerun until `print` ends. Yet that rerun wouldn't touch what `print` reads.
- **`u` forgets that an unsafe job ran.** After `d` and a stray `u` on `print`, its dialog says only "Last night it was skipped".
- **Without `--start`, marks in the future are accepted.** A record with a start at 23:00 opens at 21:08, and shows that step as running, 23:00-23:30.
- **A doubled `f` fails two steps.** The first leaves the list, so the second `f` marks the next one if it's ready. That withdraws the answers after it, which `u` doesn't bring back.
- **A job that finished late last night isn't called late.** One due at 02:00 that ended at 05:20 says just "done last night".
- **A log whose lines end in a bare carriage return is read as one event,** and isn't refused. She's then told that an unsafe job with an `ok` "isn't in the log", and is asked to confirm it.

## 2027-01-07, at 19ff863
A second review of the same code, which looks where the first didn't. In the built program I tried:
- About 1,450 random nights of three to five jobs, each `ok` or `failed`, with 150 moves each, including kills and resumes. After each move I compared the saved checklist with a model of my own, for labels, order, times, running and done steps, and jobs left off. That found only bug 3 above, on 14 nights. It didn't reach bug 1, and it doesn't check the previews.
- Repeated lines among events of the same minute, overlapping attempts, joined logs, fractions of a second and both changes of the clocks.
- Other spellings of minutes and deadlines, extra cells and columns, Latin-1 and UTF-16, and inputs from pipes.
- Following the clock with a dialog open and a step running, resizing, scrolling, the mouse, pasted text, and Ctrl and Alt keys.
- An `--out` that's a full disk, a folder, a pipe or a hard link to the log.

### Bugs, worst first
The jobs files have the same header as above. Each run has `--start 06:00`, in UTC.

#### 4. A repeated line can hide a failure and its label, if events share a minute
The jobs and the log are:

    extract,30,safe,,,a
    print,10,unsafe,07:30,a,c

    2027-01-07 00:30 extract started
    2027-01-07 01:00 print started
    2027-01-07 01:00 extract ok
    2027-01-07 01:10 print ok

With this log, `print` is a cause that "ran before its inputs were ready", and is labeled. Now give it the whole log twice, or just add its second line again at the end.

**Right:** the same answer. README.md says that "a repeated line changes nothing", and NOTES.md that a job ran early "if its start is listed before its feeder's `ok` of the same time". Rule 3 then calls for the label.

**What it did:** it says "No job failed" and "print, due 07:30: done last night". Nothing is labeled, and the checklist has no steps and isn't marked INCOMPLETE.

A repeated `ok` does it too. With the one job `pay,10,unsafe,07:00,,p`, the first three lines below give "started and never ended, so it may still be running", and a label. With the fourth, it says "No job failed".

    2027-01-07 00:50 pay started
    2027-01-07 01:00 pay ok
    2027-01-07 01:00 pay started
    2027-01-07 01:00 pay ok

#### 5. After a restore, the checklist no longer says that an unsafe job already succeeded
The jobs and the log are:

    pay,10,unsafe,07:00,,p
    ledger,20,safe,,p,

    2027-01-07 00:50 pay started
    2027-01-07 01:00 pay ok
    2027-01-07 01:55 pay started
    2027-01-07 02:00 pay failed duplicate batch
    2027-01-07 02:01 ledger skipped

Press `y 3 d` to restore `pay`, and then `1 r 2 c Y w` to rerun it after all.

**Right:** the step "rerun pay" says "It already succeeded at 01:00", as it does without the restore. NOTES.md says that such a job's "entry on the checklist" gives its latest success, and that after a restore "she's still told of the success".

**What it did:** the step gives only the restore, "Last night it failed: duplicate batch" and the confirmation. The success is nowhere on the checklist, so whoever is handed it can't tell that this pays a second time. The panel and the dialog do give it.

#### 6. A key that changes nothing writes the record, and stops the other copy from saving
Use the night of TICKET.md's cases, and a new `--record`. Press `r`. Open the same record in a second copy, press `r` there too, though it's already chosen, and quit that copy. In the first copy, press `3 s`.

**Right:** the start is saved. NOTES.md says that the record "isn't written until she changes something", and the second copy changed nothing.

**What it did:** the second copy rewrote the record, and its `q` asked about "your latest decisions". The first then says "RECORD NOT SAVED: r.rec was changed by another program", also after `w`. On resuming, `extract` is ready and not running.

### For the owner to decide
I saw each of these. No rule plainly forbids them, but they could hurt.
- **The selection on the checklist can move to another job.** Let the failed `extract` feed the skipped `pay` (unsafe) and `rate`, listed in that order. Press `r 2 c Y 3 d ↓ ↓ s f` to fail `rate`, and `1 y 3` to restore it. The restore moves up the list, and the selection is now on `pay`. So `d` marks the payment as done, and its deadline as met.
- **`d` can mark a step that she can't see, or didn't click.** Coming back to page 3 scrolls to the top, but keeps a selection further down. And a click on a step doesn't select it.
- **The checklist can leave out that a job may still be running.** If an unsafe `print` started and never ended, and its feeder failed, `y` gives a ready step that replaces the file which `print` reads. The entry for `print` says only "unsafe to repeat, and not confirmed".
- **A restore hides this morning's failed run from the dialog.** For an unsafe job that was skipped, press `r 2 c Y 3 s f 1 y 3 d 1 r 2 c`. The dialog gives the restore and "Last night it was skipped", as if the job had never begun.
- **An unsafe job that ran twice isn't mentioned.** Two starts that each end in `ok` give "No job failed". So do two starts with one `ok` after them, though a run may still be going.
- **Joining a log that has no last line end swallows an event.** The next log's first line becomes part of a message, if the line before has one. If that was an unsafe job's only line, an `ok`, she's asked to confirm it and told that it "isn't in the log".
- **A night that stops early can put a deadline on yesterday.** With a log from 07:00 to 20:15 on the 6th, a rerun that ends at 06:30 on the 7th, due at 08:30, is "LATE by 22h00m".
- **Without `--start`, an old log gives an all-clear.** One from two days ago says "No job failed" and "done last night". The only sign on that page is "(-2d)" beside the deadline.
- **A job can't read a master file before its update.** If `extract` reads `master` and feeds the job that updates it, the night is refused as a circle. And a backup that was taken before a failed update is scheduled again after it, which would replace the good copy.
- **A trailing comma in the header lets a misplaced cell through.** `extract,30,safe,,,z,a` is then accepted, and `a` is dropped from what it produces. A job that ran on `a` after `extract` failed is "done last night", with no label.
