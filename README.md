# The Morning After the Batch
This program helps an operator to recover from a night of failed batch jobs. It reads the night's log and a list of the files that each job uses and produces, and works out which few failures caused all the others. You decide what to do about each of those causes, and see beforehand when the jobs would finish and which results would go out of date. The program then writes a checklist of steps in a safe order, and keeps it up to date as you mark them off. It runs in a terminal, and it runs no job itself.

## Running it
Build the program, and give it a jobs file and a log.

    stet build
    tmp/main example/jobs.csv example/night.log --start 06:00

`--start` says when the recovery begins. Without it, the times follow the clock. The checklist is written to checklist.txt, or to the file that you give with `--out FILE`.

## A walk through the example
The example is an insurer's night, and its renewal letters have to be printed by 08:30. After the commands above, the top line says "40 failures, 5 causes, 5 undecided". Each cause has a row, with the failures that it led to folded under it. The cause behind the first deadline is at the top.

1. **Decide the first cause.** The panel below the list compares your three choices for `extract_policies`. A rerun would print the letters at 08:45, which is 15 minutes late. Going on with yesterday's copy of its data would leave 40 minutes to spare. A hold would make every job after it wait. Press `y` for yesterday's data. Every result that will be built on it is now labeled `[YESTERDAY'S DATA]`.
2. **Rerun the other four causes.** For each of them, press the down arrow and then `r`. The letters are still "NOT SCHEDULED", because printing them is unsafe to repeat.
3. **Confirm the letters.** Press `2` for the page of unsafe jobs. Press `c`, and then a capital `Y`, to confirm `print_renewal_letters`. Its deadline now says "07:50, 40m to spare".
4. **Answer for the other unsafe jobs.** Press down, `c` and `Y` to confirm `email_renewals`. Press down again, and the panel warns that `collect_direct_debits` already succeeded at 02:10. Press `k` to keep that result, so that nobody is charged twice. That lets `print_arrears_letters` join the list, so press down, `c` and `Y` once more.
5. **Save the checklist.** Press `3` to read it, and `w` to write it. The screen says "Wrote checklist.txt." Press `q` to quit.

The steps in checklist.txt begin like this.

    [ ] 1. restore extract_policies [YESTERDAY'S DATA]  06:00
           Don't run it. Put yesterday's policies.raw in place.
           Last night it failed: ORA-01555: snapshot too old
    [ ] 2. rerun validate_policies [YESTERDAY'S DATA]  06:00-06:10
           After 1.

Further down, `collect_direct_debits` is listed under NOT TO BE RUN. Its result is called stale, which means that a file that went into it is being replaced.

## The keys
| Where | Keys |
|-|-|
| Everywhere | `1`, `2` and `3` change the page, and the arrows move. `w` writes the checklist, and `q` quits. |
| 1 Causes | `r` chooses a rerun, `y` yesterday's data and `h` a hold. Enter unfolds the failures under a cause. Tab moves between the list and the panel. |
| 2 Unsafe jobs | `c` and then a capital `Y` confirm a rerun. `k` keeps the result that the job already has. `u` withdraws either answer. |
| 3 Checklist | The arrows select a step, and the page keys scroll. `s` marks the step as started, `d` as done and `f` as failed. `a` restarts a running step. `u` takes back the latest mark. |

## Carrying it out
As you work through the checklist, you can mark each step on page 3. A step says "ready" once all the steps that it comes after are done, and can then be marked. A mark is given the start time that's at the top of the screen. A running step shows `[>]` and a done one `[x]`, and the times allow for both. A step that you've started stays running, with its label, until you mark it done or failed or take its start back. Meanwhile any step that would replace a file which it reads has to wait. A step that fails becomes a cause, for you to decide again. The checklist lists every mark under THIS MORNING.

The selection is on the first step until you select or mark one, and then stays with that job wherever it moves. If the job leaves the steps, none is selected, and none can be marked. That lasts until it returns or you press an arrow, which selects the step now in its place, or else the last.

Opening the page shows the selected step's line. If that's out of sight, as after the page keys, `s`, `d`, `f` and `a` mark nothing, and only bring it back.

If a running step stops and you simply submit it again, press `a`. It's timed from then, its line says "attempt 2" and so on, and your choices and answers stand. `a` is refused for a job that's unsafe to repeat, since each run needs its own confirmation, and for a step behind a job that has since become undecided or unconfirmed, or is now to be rerun or restored. Use `f` for those.

You can change your mind, as by printing on yesterday's data and rerunning the cause afterward. The steps that read a file which is to be replaced then have to be done again, and an unsafe one needs a new confirmation. A cause whose rerun is done takes no more choices, and nothing can be changed for a running step or for a job before it.

### The record
With `--record FILE`, every choice, answer and mark is saved at once, and starting with that file again resumes. Without it nothing is kept.

**If the log is still growing, copy it first, and always open the copy.** A record belongs to the exact files that it was made from, so one more line in the log gets it refused.

    cp example/night.log night-at-six.log
    tmp/main example/jobs.csv night-at-six.log --start 06:00 --record morning.rec

To try it, press `y`, `3` and `d`, which marks the first step done. Press `w` and `q`, and run the second command again. On page 3, that step is still done.

Resuming withdraws any confirmation that you haven't used, since you may have run that job without marking it. If a save fails, the top of the screen says RECORD NOT SAVED until one succeeds. It's tried again at your next change, or at `w`.

The program exits with 1, and leaves the file alone, if the record is damaged, was made from other inputs, or is itself an input or the checklist. Another time zone counts as another input if it moves the log's start. It does the same for a `--start` before the record's latest mark.

## The two files
The jobs file is CSV, with a row for each job. One job feeds another if it produces a file that the other uses. `minutes` is how long the job takes, `repeat` is `safe` or `unsafe`, and `deadline` may be empty. Files are separated by spaces, commas, semicolons or bars, so their names can't hold those.

    job,minutes,repeat,deadline,uses,produces
    extract,55,safe,,policy_db,policies.dat
    print,35,unsafe,08:30,policies.dat,

The log has one night's events: a date, a time, a job, one of `started`, `ok`, `failed` and `skipped`, and any message. A time is local unless it has an offset, such as `01:12Z`. Lines that begin with `#` are passed over.

    2027-01-06 23:00 extract started
    2027-01-06 23:40 extract failed ORA-01555: snapshot too old
    2027-01-06 23:41 print skipped

### Repeated lines
A line with the same time, job, event and message as an earlier line is passed over, so logs that overlap can be joined. The exception is a job with both a start and a failure at one time. That may be a retry, so all its lines of that time count.

**Any other new attempt within the same minute needs seconds, or a message of its own.** Otherwise it's taken for a repeat.

### Which day a time is on
A deadline or `--start` is the first such time of day from the log's first event on, or from 12 hours before its last event if that's later. So a 00:30 deadline in a log that begins at 01:00 is the next day's.

A log whose first and last events are 24 hours or more apart is refused, and so is a `--start` before its last event. The program then gives both dates and times, and exits with 1.

### Results in doubt
If an unsafe job succeeded, and a later attempt failed or never ended, you're told of both before you confirm it. `k` goes on with that success. Its result is labeled as yesterday's data until it's rerun on today's inputs, since the log can't show what the later attempt left in its files.

If the log has a job's starts, but none between a failure and the `ok` after it, that job is shown as "marked ok after it failed". It counts as failed, and its result is labeled, as are those built on it. If the job really was rerun, add the missing `started` line to the log, between the failure and the `ok`.

## Known limits
- The times suppose that any number of jobs can run at once. Each starts as soon as the jobs that feed it have finished.
- A record from another time zone opens if the log's times have offsets, and the deadlines then move.
- Repeating a choice saves the record, which stops another copy of the program from saving.
- After a job that feeds it fails, a restore's entry can say "its inputs change" and name no file.
- A backup that was taken before a failed update is scheduled again after it, which would replace the good copy.
- Events are lost if a log's lines end in bare carriage returns, or if it's joined to another without its last line end.
- A trailing comma in the jobs file's header lets a misplaced cell through, so a file can be dropped from a job.
- An unsafe job that succeeded twice isn't pointed out. A restore hides this morning's failed run from its dialog.
- The selection among the unsafe jobs stays on its row when the list changes, so it can land on another job.

## What's proved
`stet prove` proves the rules below for every night, and for anything that you decide or mark. The proofs begin once the two files have been read and the program has judged how each job ended. They stop at the plan, before it's put into words on the screen or the checklist. Those parts are only tested. `stet prove --list-claims` gives each rule exactly.

**No unsafe job is run again without your say.**
- It's scheduled or started only if you've confirmed that very job, and its old result is kept only if you said to keep it.
- Only a capital `Y` in its dialog confirms it. That the dialog shows the right name is only tested.
- A confirmation is good for one run. It doesn't come back when you take a mark back or resume.
- If you change a choice or an answer, the jobs after it lose their answers, and a new choice also withdraws the cause's own. Every other job keeps its answer.

**The steps are in a safe order.**
- Each rerun is listed once, after every step whose files it uses. No link between two jobs is missed, so long as both spell the file alike.
- A rerun waits for the steps that feed it. A rerun or a restore also waits for any running step that's reading the files which it will replace. Its times allow for that, and it can't be marked until then.
- Nothing is scheduled or started on the output of a job that's held, undecided or unconfirmed, however far back that job is.

**Nothing that needs attention is passed over.**
- A job is left alone only if it succeeded last night, and none of its inputs has changed or will.
- Each cause gets what you chose for it, unless its step is already running or done.
- A rerun counts as done only if you marked it so, and the files that it read still stand. An older record may have a file being replaced while the rerun was running, and that isn't noticed.

**Old data is always labeled.**
- A result is labeled if it's built on yesterday's data, through any number of jobs. That includes a file which a job updates in place, though an attempt that failed is taken to have added nothing to it.
- A result in doubt is labeled until it's rerun, and so is what's built on it.
- A result is called stale exactly when a file that went into it is replaced. A stale result is always either rebuilt or labeled.

**A preview names what its choice would make stale.**
- If the choice would replace the cause's files, the preview names every successful job that was built on them. It stops at a job that's to be restored itself.
- It names nothing that goes stale only because of an unrelated cause, and a hold names nothing. That its times and counts come true is only tested.

**The plan keeps up with your marks.**
- The plan is always the one for your latest decisions and marks.
- A step that's ready or running can always be marked done or failed, and a ready rerun can be started. A running step can be restarted if it's safe to repeat, nothing before it is stopped and its inputs stand. No other mark is ever made.
- A mark changes no decision for another job, except that a failure withdraws the answers after it.
- A step that you've started stays running, with its label, whatever you do about other jobs. It's timed from its latest start or restart, and meanwhile you can't change a choice or an answer for it or for a job before it.
- A restart changes no label, and nothing that's to be done.
- Once the selection is following a job, only an arrow or `u` takes it to another. The screen checks that a step is in sight before it marks it. When it begins to follow a job, and that the check is right, are only tested.
- `u` takes back only the latest mark. How far back it can go is only tested.
- A record holds all your decisions and marks, and resuming keeps its choices and its marks. Getting it to the disk and back is only tested.

## What's checked on every run
The program refuses to start if the log covers 24 hours or more, if `--start` is before the log's end or the record's latest mark, or if the record is damaged or belongs to other inputs.

It also checks its own work in three places, and panics if that's wrong. The jobs must be sorted with their feeders first, a preview must be for a cause, and only a step may be marked.

## What's only tested
These parts have tests, but no proof:
- reading the two files, and judging from the log how each job ended
- folding the failures under their causes, and ranking the causes
- the times and counts in a preview, and keeping the previews and the list of unsafe jobs up to date
- turning the plan into times of day, and comparing those with the deadlines
- the warning that an unsafe job already succeeded
- that a running step gains no label, and that marking a step doesn't change the order
- the keys, all the text on the screen and the checklist, and saving the checklist and the record

`stet test --scripts` runs the tests. Besides fixed cases, they make up nights of seven jobs, whose logs have skips, second attempts, repeated lines, and jobs that never ended, ran early or were marked ok. A simulated operator (src/operator.tests) then works through each night. With one set of moves she only decides and changes her mind. With the other she also marks and restarts steps, takes marks back, waits and resumes.

| Tests in src/ | What they check |
|-|-|
| reading.tests, run_log.tests | The links between jobs, their outcomes and the causes match a separate model. Repeated lines are passed over as described above. |
| rules.tests | Someone who follows the printed checklist gets what it says. |
| recovery.tests | After each mark, the checklist agrees with a model of what's in each file. |
| preview.tests | Each preview comes true if she goes ahead. |
| marks.tests, running.tests, restarts.tests | Marks, running steps and restarts behave as described above, in fixed cases. |
| selection.tests | A mark goes only to the selected job, and only while its line is in sight. |
| screen.tests, history.tests | Each page and the saved checklist say what was worked out, and tell her of a job's earlier attempts. |
| view.tests, doubt.tests | Long names and messages don't push a label off a screen of 50 columns, or the warning of an earlier success off one that also has just 24 rows. |
| main.tests | A deadline and the start are put on the right day, or the night is refused. |
| record_file.tests | The record survives a power cut or a failure at each point of a save, and two copies that save at once. |
| whole_mornings.tests | Whole mornings go right when the program is killed between steps. |

Time zones, the clocks' changes, refused inputs and events that share a time have mostly fixed cases. test/run.py presses the walk-through's keys in the built program. It also runs nights of up to 50,000 jobs, and on three of those it makes marks, kills the program and resumes.
