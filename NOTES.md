# Notes

## Rules that must always hold
1. A job marked unsafe to repeat is never scheduled without a separate confirmation. That's good for one run, so a job that has a mark needs a new one. No confirmation outlasts a change to a choice or an answer before it.
2. Each rerun comes after all the reruns that feed it.
3. Every result built on yesterday's data is labeled, however indirectly it depends on it. A stale result is either rebuilt or labeled. A result in doubt is labeled until it's rebuilt, and so is everything built on it.
4. No failed job, and no successful job whose inputs will change, is left off the checklist.
5. Nothing runs on the output of a job that's held, undecided or waiting for a confirmation.
6. Before a choice is made, its preview names the results that it would make stale.
7. She's never asked to confirm an unsafe job without being told that it already succeeded, if the log or a mark says so.
8. No step counts as done if a file that it read has since been replaced, or is to be, unless she keeps its result.
9. A step that she has started counts as running, with its label, until she marks it done or failed or takes its start back. It's timed from its latest start or restart, whatever she does about other jobs, and also after resuming. She's never told that she can replace a file that it's reading, and restarting it changes no label, and nothing that she decided for another job.
10. Resuming never loses a mark or a label, unless she was told that the save failed.
11. Apart from the exception for retries that README.md gives, repeating lines further down the log changes no answer.
12. A mark goes only to the job that she has selected, and only while she can see its step.

## Other rules
These are the ones that neither SPEC.md nor README.md gives.

### Reading the two files
- The program won't start, and exits with 1, if two jobs produce one file, jobs feed each other in a circle, a job takes over a week, the log is empty or names an unknown job, a line can't be understood, or the checklist would overwrite an input.
- A file that no job produces is taken to be up to date, and the checklist names it. Names are compared exactly.
- Events are taken in order of time, and ties in order of their lines. So a job is taken to have run early if its start is listed before its feeder's `ok` of the same time.
- Lines are compared by what they say. Spacing, an event's capitals and the way that a time is written make no difference.
- In the hour that comes twice when the clocks go back, a time is the earlier one unless that would put it before the line above. Joined logs need offsets that night, or an early start can be missed. When looking for repeats, such a time is always taken as the earlier one, so a job's same event at the same time in both hours needs an offset too.
- Seconds count toward the limits on the log's length and on `--start`, and a refusal shows them if there are any. Without `--start`, the clock is compared with neither the log nor the marks.

### How a job ended
- A job's last attempt counts. A skip doesn't undo an earlier attempt.
- An ending with no `started` of its own is an attempt that began as it ended. But a second `ok` belongs to the attempt before it, if that has a `started` or ended at the same time. The jobs that it feeds are judged by the later `ok`.
- A job counts as failed if it failed, was skipped, never ended, isn't in the log, was marked ok, or began before a job that feeds it had succeeded or been marked ok. The last two kinds have a result, which is labeled as yesterday's data.
- A job that was marked ok is described with the message of its failure, and is in doubt until its next `started`. Another `ok` changes nothing. If it fails again with no `started`, it's still marked ok, and both messages are given.
- Any other `ok` is trusted. So in a log with no starts, neither an `ok` by hand nor a long job that began before its feeder ended is noticed.
- This morning's runs count as last night's do. So an unsafe job that fails this morning after a success, or after it was marked ok, has a result in doubt. A restore that's done leaves it no result to keep.

### Causes and choices
- Last night's failure is a cause if all of the jobs that feed it succeeded. A knock-on failure with several causes is shown under each, and a choice made on its row is made for that cause.
- A step that's marked failed counts among the failures at the top of the screen, and the failures after it fold under it. Its choice, its answer and the answers after it are withdrawn.
- Causes with the same first deadline, or none, are in order of how many failures they explain.
- No choice is made by default. The checklist is marked INCOMPLETE while a cause is undecided or a job unconfirmed.
- A hold, an undecided cause or an unconfirmed job stops every step after it that isn't done or running, even beyond one that is. A held cause's own restore stays done.
- Yesterday's data means putting yesterday's copies of the cause's files in place, which is taken to need no time. Successful jobs that use them are run again, since the failure may have left a partial file.
- A restored or kept file doesn't wait for the reruns before it, so neither do the jobs that use it. A kept file does wait behind a hold.
- A cause whose rerun has to be done again takes choices again. A hold that's made then can always be lifted.

### Unsafe jobs
- An unsafe job is asked about once nothing before it is stopped. It needs a confirmation even if it never started, since a log can miss a start.
- A change to a choice or an answer before it withdraws its own answer, whether that was to confirm or to keep. Making the same choice again withdraws nothing, and nor does using a confirmation.
- If it succeeded or was marked ok, its panels and its dialog give the time, and say that a rerun would do its work a second time. An `ok` by hand "may have succeeded". They give its last attempt too.
- Its entry on the checklist gives that time if its result is in doubt or was restored, unless the entry is a done step. NOT TO BE RUN doesn't give it for a result that's merely stale, or that ran early.

### Labels
- A job that succeeded after its feeder failed is taken to have read yesterday's file.
- A rerun on today's inputs takes off the label of a result in doubt, even from a file that the job updates in place. It stays on a file that another job updated in place from that result.
- A job may use a file that it also produces. If any of its attempts succeeded on yesterday's data, or its restore was marked done, that file is taken to hold it still. So no later attempt or rerun takes the label off, and the checklist says why and rolls nothing back. An attempt that failed, or a restore that wasn't marked done, is taken to have added nothing.
- A long name never pushes the label off the screen. A deadline's line wraps beside its label, a row of a list cuts the name short, and the panel below the list has the name in full.

### Previews
- A preview supposes that undecided causes are rerun and unanswered unsafe jobs confirmed. The lines at the top of the screen and the checklist suppose nothing.
- A preview names a stale result only if the choice reaches it, through jobs that will be rerun or that ran last night. So a hold, or a rerun that waits behind one, names none, and a result with two causes is named under both. One that's to be replaced by yesterday's files isn't named, and nor is one that's stale only because of steps that are already done. If the cause's own result is kept, its preview names only what goes stale through the failures that this lets be rerun.
- A cause that can't be changed, because of a running step, still has its previews. That of another choice supposes that the run is given up, if its own choice or its inputs would change.

### Times and deadlines
- A running step is taken to end its minutes after its latest start or restart. Past that it's overdue, and is taken to end now.
- The times don't allow for a running step's second run. If a file that it reads is to be replaced, its deadline and the steps after it are timed from this run. Once it's marked done it has to be done again (rule 8), and they move.
- A job that finishes exactly at its deadline is on time.
- The top of the screen has three deadlines, with the missed ones first. One whose own job is replaced by yesterday's data says "not run", and is ranked as missed. One whose job was rerun this morning gives the time of that mark, and is ranked as missed if that was late.
- A result that was made this morning and is kept isn't listed among the steps, but its deadline gives the time when it was done.

### The checklist and its marks
- Only `w` writes the checklist, and it replaces an earlier one without asking.
- Steps are listed in the order that they'd start in if none had been marked.
- Only the screen says on a step's line whether it's ready or what it waits for. The saved checklist has the rest, with the marks.
- A restore can be marked done or failed, but not started, and it comes after no step. A running step can only be marked done, failed or restarted. The key for any other mark isn't offered, and says nothing.
- A step that waits for running steps which read its files keeps its place in the list, is timed from their end and takes no mark. Its entry on the checklist names them.
- A restart is one mark, and isn't counted as a failure. The step keeps its number. Its attempts are counted from its latest `s`, and are shown on the screen and the saved checklist while it's running or overdue.
- On a running step that can't be restarted (rules 1, 2 and 5), `a` isn't offered, marks nothing and says why.
- A done step has to be done again if a job that feeds it is to be rerun or restored, is running, or has been marked done since. So does one whose feeder has been marked failed since, unless that feeder's result is kept. If she goes back to her earlier choice, it's done as before.
- A done step stays done, and is shown as stale, while a job that feeds it has to be done again but is unconfirmed or stopped. It has to be done again as soon as that job is scheduled.
- `u` stops at her last choice or answer that changed something, even one from before she resumed. It selects that mark's step, or none if its job is then off the list. Taking back a failure brings back the job's choice, but no answer.
- An arrow at either end of the steps counts as selecting the step there. A mark that's refused doesn't. Resuming puts the selection back on the first step.
- A step's line that wraps is in sight only if all its rows are. One that's taller than the page has to be shown from its top.

### The record
- Opening it or looking through it doesn't write it. `q` asks first if its last save failed.
- If two copies of the program have one record open, the first to save keeps it. The other's saves fail, and its screen says so.
- The inputs are the same if both files have the same bytes, and the time zone puts the log's start at the same moment. An empty file is a damaged record.
- The log is judged afresh on resuming. If an older record has a choice for a job that's no longer a cause, the choice is ignored and its marks stand.
- Resuming withdraws each unused confirmation as `u` does, so the answers after it go too.
