# Notes

## Open questions about the spec
- **Should the times allow for a running step's second run, if a file that it reads is to be replaced?** Here they don't. Its deadline and the steps after it are timed from this run. Once it's marked done it has to be done again (rule 11), and they move.
- **Should NOT TO BE RUN give the time of an unsafe job's success while its result stands?** Here it gives it only for a result that's in doubt or was restored. One that's merely stale, or ran early, has it in the panels and the dialog.

## Rules that must always hold
1. A job marked unsafe to repeat is never scheduled without a separate confirmation.
2. Each rerun comes after all the reruns that feed it.
3. Every result built on yesterday's data is labeled, however indirectly it depends on it.
4. No failed job, and no successful job whose inputs will change, is left off the checklist.
5. Nothing runs on the output of a job that's held, undecided or waiting for a confirmation.
6. Before a choice is made, its preview names the results that it would make stale. A stale result is either rebuilt or labeled.
7. No confirmation outlasts a change to a choice or an answer before it.
8. She's never asked to confirm an unsafe job without being told that it already succeeded, if the log or a mark says so.
9. A result in doubt is labeled until it's rebuilt, and so is everything built on it.
10. A confirmation is good for one run. An unsafe job that has a mark is never scheduled again without a new one.
11. No step counts as done if a file that it read has since been replaced, or is to be, unless she keeps its result.
12. Resuming never loses a mark or a label, unless she was told that the save failed.
13. A running step is always timed from its latest start or restart, also after resuming.
14. Restarting a step never changes a label, or what she decided for another job.
15. Whatever she does about other jobs, a step that she has started counts as running, with its times and its label, until she marks it done or failed or takes its start back. She's never told that she can replace a file that it's reading.
16. Apart from the exception for retries that README.md gives, repeating lines further down the log changes no answer.
17. A mark goes only to the job that she has selected, and only while she can see its step.

## Other rules
- Events are taken in order of time, and ties in order of their lines. So a job is taken to have run early if its start is listed before its feeder's `ok` of the same time.
- In the hour that comes twice when the clocks go back, a time is the earlier one unless that would put it before the line above. Joined logs need offsets that night, or an early start can be missed. When looking for repeats, such a time is always taken as the earlier one, so a job's same event at the same time in both hours needs an offset too.
- Lines are compared by what they say. Spacing, an event's capitals and the way that a time is written make no difference.
- A job's last attempt counts. A skip doesn't undo an earlier attempt.
- An ending with no `started` of its own is an attempt that began as it ended. But a second `ok` belongs to the attempt before it, if that has a `started` or ended at the same time. The jobs that it feeds are judged by the later `ok`.
- A job counts as failed if it failed, was skipped, never ended, isn't in the log, was marked ok, or began before a job that feeds it had succeeded or been marked ok. The last two kinds have a result, which is labeled as yesterday's data.
- An `ok` is taken to be marked by hand, and is in doubt, if the job has a `started` anywhere in the log but none between a failure and that `ok`. Repeating it changes nothing. Until the job's next `started` its result is in doubt, and it's described as marked ok after it failed, with the failure's message. If it fails again with no `started`, it's still marked ok, and both messages are given.
- Any other `ok` is trusted. So in a log with no starts, neither an `ok` by hand nor a long job that began before its feeder ended is noticed.
- If an unsafe job succeeded, and its last attempt then failed or never ended, it counts as failed and has a result in doubt, which `k` keeps. Its panels, its dialog and its entry on the checklist give its latest success and its last attempt. An `ok` in doubt counts as such a success, and she's told that the job may have succeeded.
- A result in doubt is labeled as yesterday's data. A rerun on today's inputs takes that label off, even from a file that the job updates in place. It stays on a file that another job updated in place from that result.
- The panels and the dialog of any unsafe job that succeeded or was marked ok give the time, and say that a rerun would do its work a second time.
- A job that succeeded after its feeder failed is taken to have read yesterday's file, so its result is labeled until it's rebuilt.
- Last night's failure is a cause if all of the jobs that feed it succeeded. A knock-on failure with several causes is shown under each, and a choice made on its row is made for that cause.
- Causes with the same first deadline, or none, are in order of how many failures they explain.
- No choice is made by default. An undecided cause stops the jobs after it, as a hold does, and the checklist is marked INCOMPLETE while a cause is undecided or a job unconfirmed.
- Yesterday's data means putting yesterday's copies of the cause's files in place, which is taken to need no time. Successful jobs that use them are run again, since the failure may have left a partial file.
- A restored or kept file doesn't wait for the reruns before it, so neither do the jobs that use it. A kept file does wait behind a hold.
- Any number of jobs can run at once. Each starts as soon as the jobs that feed it have finished.
- An unsafe job needs a confirmation even if it never started, since a log can miss a start.
- An unsafe job is asked about once nothing before it is stopped. A change to a choice or an answer before it withdraws its own answer, whether that was to confirm or to keep. Making the same choice again withdraws nothing, and nor does using a confirmation.
- A preview supposes that undecided causes are rerun and unanswered unsafe jobs confirmed. The lines at the top of the screen and the checklist suppose nothing.
- A preview names a stale result only if the choice reaches it, through jobs that will be rerun or that ran last night. So a hold, or a rerun that waits behind one, names none, a result with two causes is named under both, and one that's to be replaced by yesterday's files isn't named. If the cause's own result is kept, its preview names only what goes stale through the failures that this lets be rerun.
- A long name never pushes the label off the screen. A deadline's line wraps beside its label, a row of a list cuts the name short, and the panel below the list has the name in full.
- A job that finishes exactly at its deadline is on time.
- The top of the screen has three deadlines, with the missed ones first. One whose own job is replaced by yesterday's data says "not run", and is ranked as missed.
- A file that no job produces is taken to be up to date, and the checklist names it. Names are compared exactly.
- A job may use a file that it also produces. If any of its attempts succeeded on yesterday's data, that file is taken to hold it still, so no later attempt or rerun takes the label off, and the checklist says why and rolls nothing back. An attempt that failed is taken to have added nothing.
- The program won't start, and exits with 1, if two jobs produce one file, jobs feed each other in a circle, a job takes over a week, the log is empty or names an unknown job, a line can't be understood, or the checklist would overwrite an input.
- Seconds count toward the limits on the log's length and on `--start`, and a refusal shows them if there are any. Without `--start`, the clock isn't compared with the log.
- Only `w` writes the checklist, and it replaces an earlier one without asking.

### This morning's marks
- A restore can be marked done or failed, but not started, and it comes after no step. A running step can only be marked done, failed or restarted.
- A rerun or a restore waits for each running step that reads its files. It keeps its place in the list, is timed from their end and takes no mark, and its entry on the checklist names them.
- A restart is one mark, and isn't counted as a failure. The step goes on running with its number and its label, and her choices and answers stand.
- While a restarted step is running or overdue, its line says "attempt 2" and so on, counting from its latest `s`. The saved checklist says so too.
- `a` doesn't restart a job that's unsafe to repeat, since that would be a second run on one confirmation (rules 1 and 10). She has to use `f`, choose again and confirm it.
- `a` doesn't restart a step if a job before it has been stopped since it began, since the new attempt would run on that job's output (rule 5), or if a file that it reads is now to be replaced (rule 2). That happens if it reads a kept result, and a failure, `u` or resuming leaves that result's job unconfirmed or waiting.
- `a` does nothing on a step that isn't running. On a running one that can't be restarted, it marks nothing and says why. The help line offers it only where it restarts the step.
- Only the screen says on a step's line whether it's ready or what it waits for. The saved checklist has the rest, with the marks.
- An arrow at either end of the steps counts as selecting the step there. A mark that's refused doesn't. Resuming puts the selection back on the first step.
- A step's line that wraps is in sight only if all its rows are. One that's taller than the page has to be shown from its top.
- Steps are listed in the order that they'd start in if none had been marked.
- A running step is taken to end its minutes after its latest start or restart. Past that it's overdue, and is taken to end now.
- A deadline whose job was rerun this morning gives the time of that mark. If that was late, it's ranked as missed.
- A deadline whose own job's restore is done still says "not run", and is ranked as missed.
- A step that's marked failed is a cause from then on, and counts among the failures at the top of the screen. The failures after it fold under it. Its choice, its answer and the answers after it are withdrawn.
- This morning's runs count as last night's do. So an unsafe job that fails after a success has a result in doubt. A restore that's done leaves it no result to keep, though its panels and its dialog still give its latest success. So does its entry on the checklist, unless that's a done step.
- A done step has to be done again if a job that feeds it is to be rerun or restored, is running, or has been marked done since. So does one whose feeder has been marked failed since, unless that feeder's result is kept. If she goes back to her earlier choice, it's done as before.
- A done step stays done, and is shown as stale, while a job that feeds it has to be done again but is unconfirmed or stopped. It has to be done again as soon as that job is scheduled.
- Once the restore of a file that its job updates in place is done, a rerun doesn't take the label off, since it reads yesterday's copy. A restore that wasn't marked done leaves no label.
- A hold, an undecided cause or an unconfirmed job stops every step after it that isn't done or running, even beyond one that is. A held cause's own restore stays done.
- A cause whose rerun is done takes no more choices, unless that rerun has to be done again. A hold that's made then can always be lifted.
- While a step is running, no choice or answer can be changed for it or for a job that it depends on. The preview of another choice for such a cause supposes that the run is given up, if its own choice or its inputs would change.
- A result that was made this morning and is kept isn't listed among the steps, but its deadline gives the time when it was done.
- A preview doesn't name a result that's stale only because of steps that are already done.
- `u` stops at her last choice or answer that changed something, even one from before she resumed. It selects that mark's step, or none if its job is then off the list. Taking back a failure brings back the job's choice, but no answer.

### The record
- It isn't written until she changes something. `q` asks first if its last save failed.
- If two copies of the program have one record open, the first to save keeps it. The other's saves fail, and its screen says so.
- The inputs are the same if both files have the same bytes, and the time zone puts the log's start at the same moment. An empty file is a damaged record.
- The log is judged afresh on resuming. If an older record has a choice for a job that's no longer a cause, the choice is ignored and its marks stand.
- Resuming withdraws each unused confirmation as `u` does, so the answers after it go too.
- Without `--start`, the clock isn't compared with the marks.
