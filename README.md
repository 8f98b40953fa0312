# The Morning After the Batch
This program helps an operator to recover from a night of failed batch jobs. It reads the night's log and a list of the files that each job uses and produces, and works out which few failures caused all the others. You decide what to do about each of those causes, and see beforehand when the jobs would finish and which results would go out of date. The program then writes a checklist of steps in a safe order, and keeps it up to date as you mark them off. It runs in a terminal, and it runs no job itself.

## Running it
Build the program, and give it a jobs file and a log.

    stet build
    tmp/main example/jobs.csv example/night.log --start 06:00

`--start` says when the recovery begins. Without it, the times follow the clock. The checklist is written to checklist.txt, or to the file that you give with `--out FILE`.

## A walk through the example
The example is an insurer's night, and its renewal letters have to be printed by 08:30. After the commands above, the top line says "40 failures, 5 causes, 5 undecided". Each cause has a row, with the failures that it led to folded under it. The cause behind the first deadline is at the top.

1. **Decide the first cause.** The panel below the list compares your three choices for `extract_policies`. A rerun would print the letters at 08:45, which is 15 minutes late. Going on with yesterday's copy of its data would leave 40 minutes to spare. A hold would make every job after it wait. Press `y` for yesterday's data. Every result that will be built on it is now labeled `[YESTERDAY'S DATA]`.
2. **Rerun the other four causes.** For each of them, press the down arrow and then `r`. The letters are still "NOT SCHEDULED", because printing them is unsafe to repeat.
3. **Confirm the letters.** Press `2` for the page of unsafe jobs. Press `c`, and then a capital `Y`, to confirm `print_renewal_letters`. Its deadline now says "07:50, 40m to spare".
4. **Answer for the other unsafe jobs.** Press down, `c` and `Y` to confirm `email_renewals`. Press down again, and the panel warns that `collect_direct_debits` already succeeded at 02:10. Press `k` to keep that result, so that nobody is charged twice. That lets `print_arrears_letters` join the list, so press down, `c` and `Y` once more.
5. **Save the checklist.** Press `3` to read it, and `w` to write it. The screen says "Wrote checklist.txt." Press `q` to quit.

The steps in checklist.txt begin like this.

    [ ] 1. restore extract_policies [YESTERDAY'S DATA]  06:00
           Don't run it. Put yesterday's policies.raw in place.
           Last night it failed: ORA-01555: snapshot too old
    [ ] 2. rerun validate_policies [YESTERDAY'S DATA]  06:00-06:10
           After 1.

Further down, `collect_direct_debits` is listed under NOT TO BE RUN. Its result is called stale, which means that a file that went into it is being replaced.

## The keys
| Where | Keys |
|-|-|
| Everywhere | `1`, `2` and `3` change the page, and the arrows move. `w` writes the checklist, and `q` quits. |
| 1 Causes | `r` chooses a rerun, `y` yesterday's data and `h` a hold. Enter unfolds the failures under a cause. Tab moves between the list and the panel. |
| 2 Unsafe jobs | `c` and then a capital `Y` confirm a rerun. `k` keeps the result that the job already has. `u` withdraws either answer. |
| 3 Checklist | The arrows select a step, and the page keys scroll. `s` marks the step as started, `d` as done and `f` as failed. `a` restarts a running step. `u` takes back the latest mark. |

## Carrying it out
As you work through the checklist, you can mark each step on page 3. A step says "ready" once all the steps that it comes after are done, and can then be marked. A mark is given the start time that's at the top of the screen. A running step shows `[>]` and a done one `[x]`, and the times allow for both. A step that you've started stays running, with its label, until you mark it done or failed or take its start back. Meanwhile any step that would replace a file which it reads has to wait. A step that fails becomes a cause, for you to decide again. The checklist lists every mark under THIS MORNING.

The selection is on the first step until you select or mark one, and then stays with that job wherever it moves. If the job leaves the steps, none is selected, and none can be marked. That lasts until it returns or you press an arrow, which selects the step now in its place, or else the last.

Opening the page shows the selected step's line. If that's out of sight, as after the page keys, `s`, `d`, `f` and `a` mark nothing, and only bring it back.

If a running step stops and you simply submit it again, press `a`. It's timed from then, its line says "attempt 2" and so on, and your choices and answers stand. `a` is refused for a job that's unsafe to repeat, since each run needs its own confirmation, and for a step behind a job that has since become undecided or unconfirmed, or is now to be rerun or restored. Use `f` for those.

You can change your mind, as by printing on yesterday's data and rerunning the cause afterward. The steps that read a file which is to be replaced then have to be done again, and an unsafe one needs a new confirmation. A cause whose rerun is done takes no more choices, and nothing can be changed for a running step or for a job before it.

### The record
With `--record FILE`, every choice, answer and mark is saved at once, and starting with that file again resumes. Without it nothing is kept.

**If the log is still growing, copy it first, and always open the copy.** A record belongs to the exact files that it was made from, so one more line in the log gets it refused.

    cp example/night.log night-at-six.log
    tmp/main example/jobs.csv night-at-six.log --start 06:00 --record morning.rec

To try it, press `y`, `3` and `d`, which marks the first step done. Press `w` and `q`, and run the second command again. On page 3, that step is still done.

Resuming withdraws any confirmation that you haven't used, since you may have run that job without marking it. If a save fails, the top of the screen says RECORD NOT SAVED until one succeeds. It's tried again at your next change, or at `w`.

The program exits with 1, and leaves the file alone, if the record is damaged, was made from other inputs, or is itself an input or the checklist. Another time zone counts as another input if it moves the log's start. It does the same for a `--start` before the record's latest mark.

## The two files
The jobs file is CSV, with a row for each job. One job feeds another if it produces a file that the other uses. `minutes` is how long the job takes, `repeat` is `safe` or `unsafe`, and `deadline` may be empty. Files are separated by spaces, commas, semicolons or bars, so their names can't hold those.

    job,minutes,repeat,deadline,uses,produces
    extract,55,safe,,policy_db,policies.dat
    print,35,unsafe,08:30,policies.dat,

The log has one night's events: a date, a time, a job, one of `started`, `ok`, `failed` and `skipped`, and any message. A time is local unless it has an offset, such as `01:12Z`. Lines that begin with `#` are passed over.

    2027-01-06 23:00 extract started
    2027-01-06 23:40 extract failed ORA-01555: snapshot too old
    2027-01-06 23:41 print skipped

### Repeated lines
A line with the same time, job, event and message as an earlier line is passed over, so logs that overlap can be joined. The exception is a job with both a start and a failure at one time. That may be a retry, so all its lines of that time count.

**Any other new attempt within the same minute needs seconds, or a message of its own.** Otherwise it's taken for a repeat.

### Which day a time is on
A deadline or `--start` is the first such time of day from the log's first event on, or from 12 hours before its last event if that's later. So a 00:30 deadline in a log that begins at 01:00 is the next day's.

A log whose first and last events are 24 hours or more apart is refused, and so is a `--start` before its last event. The program then gives both dates and times, and exits with 1.

### Results in doubt
If an unsafe job succeeded, and a later attempt failed or never ended, you're told of both before you confirm it. `k` goes on with that success. Its result is labeled as yesterday's data until it's rerun on today's inputs, since the log can't show what the later attempt left in its files.

If the log has a job's starts, but none between a failure and the `ok` after it, that job is shown as "marked ok after it failed". It counts as failed, and its result is labeled, as are those built on it. If the job really was rerun, add the missing `started` line to the log, between the failure and the `ok`.

## Known limits
- The times suppose that any number of jobs can run at once. Each starts as soon as the jobs that feed it have finished.
- A record from another time zone opens if the log's times have offsets, and the deadlines then move.
- Repeating a choice saves the record, which stops another copy of the program from saving.
- After a job that feeds it fails, a restore's entry can say "its inputs change" and name no file.
- A backup that was taken before a failed update is scheduled again after it, which would replace the good copy.
- Events are lost if a log's lines end in bare carriage returns, or if it's joined to another without its last line end.
- A trailing comma in the jobs file's header lets a misplaced cell through, so a file can be dropped from a job.
- An unsafe job that succeeded twice isn't pointed out. A restore hides this morning's failed run from its dialog.
- The selection among the unsafe jobs stays on its row when the list changes, so it can land on another job.

## What's proved
The proofs cover working out the plan and the previews from the jobs, how each one ended, and the operator's decisions and marks. Reading the two files, judging how each job ended, and the text on the screen and the checklist are only tested. `stet prove --list-claims` lists the claims.

**The links** (src/jobs.stet)
- A job's feeders are exactly the other jobs that produce a file which it uses. Sorting the jobs loses none and changes none.

**The plan** (src/plan.stet, src/plan_rules.stet)
- An unsafe job is scheduled only if that job is confirmed. Its result is kept only if it has one, and she said to keep it.
- Each rerun is listed once, after every rerun and restore whose files it uses. Until it's marked, it's timed to start as soon as they've finished, and so have the running steps that read its own files. A restore is timed after those running steps too. A done step takes no time.
- A step counts as running just if its latest mark is a start or a restart, whatever else is decided or marked. It's timed from that mark, and is taken to end now if it's overdue. If it was labeled when it started, it still is.
- No step is ready, or takes a mark, while it's still to do and a running step reads one of its files.
- A rerun counts as done only if it was marked so, and no file that it read has been replaced since that mark, or is to be. It keeps the label of that mark. If an older record has a file being replaced while the rerun was running, that isn't noticed.
- A result is labeled if it's built on yesterday's data, through any number of reruns or of earlier successes. That includes a file that its job updates in place, but an attempt that failed is taken to have put nothing in it.
- A result in doubt is labeled unless it's rerun. So is a result that was built on it and isn't rerun, or that will be built on it as it stands.
- A result is marked stale just if a file that went into it is replaced, through any number of earlier results. A stale result is either rebuilt or labeled.
- A job is left alone only if it succeeded last night and none of its inputs has changed or will.
- Each cause gets what was chosen for it, unless its step is running or done. Nothing is scheduled on the output of a job that's held, undecided, unconfirmed or waiting for one of those, even beyond a rerun that's done.

**The previews** (src/preview.stet)
- A preview calls a result stale only if the cause, or a failure after it, is to have its files replaced, and the result was built on those. A hold makes nothing stale.
- If the cause is to be rerun or restored, the preview names every success that was built on its files, directly or through other successes. It stops at a job that's to be restored itself.
- A preview is worked out with its choice made, unless the cause's rerun is done. That she gets what it shows by going ahead is only tested.

**The operator's decisions** (src/app.stet, src/answer_rules.stet, src/view.stet)
- The plan is always the one for the decisions, the marks and the start time as they are now.
- No job is confirmed at the start, even on resuming. Only a capital `Y` confirms one, and only the one whose dialog is open. That the dialog shows that job's name is only tested.
- A changed choice or answer withdraws the answer of every job after it, however far after, and a changed choice withdraws the cause's own. What was decided for any other job stands.
- A choice or an answer takes effect unless the job's rerun is done, or it or a job after it is running. It never changes what was decided for a running job, or for one before it.

**The marks** (src/app.stet, src/morning.stet, src/restart_rules.stet, src/record.stet)
- The selected step is marked done or failed just if it's ready or running, and started just if it's a ready rerun. It's restarted just if it's running, is safe to repeat, isn't behind a stopped job and reads no file that's to be replaced. The mark has the step's label, and the plan's start time.
- Once the selection is following a job, only an arrow or `u` takes it to another. The screen makes no mark without first checking that the step is in sight. When it begins to follow a job, and that the check is right, are only tested.
- No start or restart is marked for an unsafe job that has no unused confirmation, or on the output of a job that's stopped.
- A restart changes no job's label, nor what's to be done with any job. A job's restarts are counted from its latest start.
- Any mark uses up its job's confirmation. A failure also withdraws the job's choice and the answers after it, and a mark changes no other decision.
- `u` takes back only the latest mark, and brings back no answer. How far back it goes is only tested.
- A record has all of the marks and decisions, and its bytes read back as they were written. Resuming keeps its marks, with their labels, and its choices. Getting those bytes to the disk and back is only tested.

## What's checked on every run
That the jobs are sorted with their feeders first, that a preview is for a cause, and that only a step is marked. The program panics otherwise.

That the log covers less than 24 hours, that `--start` isn't before its end or the record's latest mark, and that the record's checksum and inputs match. It refuses to start otherwise.

## What's only tested
Reading the two files, judging from the log how each job ended, folding and ranking the causes, the previews' times and counts, refreshing the previews, listing the unsafe jobs, times of day and deadlines, the warning that an unsafe job already succeeded, the times, attempt number and "overdue" on a running step's line, that it gains no label, that marking keeps the steps' order, the other keys, the screen, the checklist's text and saving, and saving the record.

Most of that is tested on generated nights of seven jobs, as well as on fixed cases. The jobs have several files each, and deadlines. The logs have skips, second attempts, repeated lines, and jobs that never ended, ran early or were marked ok. A generated operator chooses, confirms, keeps results and changes her mind. Another also marks and restarts steps, takes marks back, waits and resumes.

| Tests in src/ | What they check |
|-|-|
| reading.tests | The links, outcomes, folding and ranking match a model, and a repeated line changes nothing on nights whose events all have different times |
| run_log.tests | Any order of up to eight events of one job is judged as NOTES.md says. Among two jobs' events that share their times, repeats are passed over just as above, even when the clocks go back |
| rules.tests | After each move, someone who follows the printed checklist gets what it says |
| recovery.tests | After each mark or other move, the checklist agrees with a model of what's in each file, and gives the success of an unsafe job that's in doubt or was restored. The previews' deadlines still come true |
| selection.tests | After each key, the selection is on her job or on none, and a mark goes only to that job. On small screens, it's made just if all of the step's line is in sight |
| record_file.tests | Power cuts and failures at each point of a save, two copies at once, and the refusals |
| cases.tests | Whole mornings through the real main, which is killed between steps, and a record from before there were restarts |
| preview.tests | Each preview comes true if she goes ahead |
| screen.tests | Each page, and the saved checklist, say what was worked out. She's told of an unsafe job's success whenever she's asked about it |
| doubt.tests | That warning stays on a screen of 24 rows and 50 columns or more, beside long names, messages and lists |
| main.tests | On logs of 0 to 26 hours, a deadline and the start are on the right day, or the night is refused |
| view.tests | The label stays on a screen of 50 columns or more, beside long names and messages |

Apart from repeats, events at the same time, time zones, the clocks' changes and other refused inputs have only fixed cases. test/run.py runs the built program on nights of up to 50,000 jobs, and of as many files for one job. On three of them it makes marks, kills the program and resumes.
