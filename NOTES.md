# Notes

## Open questions about the spec
- **Does a rerun clear a file that another job updated in place, from a result in doubt?** Here it doesn't. That job succeeded after its feeder failed, so its file is taken to hold yesterday's data still. Only the doubtful job's own label comes off.
- **Does an `ok` in doubt count as an unsafe job's success, if the job is started again and fails?** Here it does, since it may have been real. She's told that it was marked ok and may have succeeded, and `k` keeps it.
- **What if a job that was marked ok fails again, with no `started`?** Here it wasn't started again, so it's still marked ok, with a labeled result, and both failures' messages are given.

## Rules that must always hold
1. A job marked unsafe to repeat is never scheduled without a separate confirmation.
2. Each rerun comes after all the reruns that feed it.
3. Every result built on yesterday's data is labeled, however indirectly it depends on it.
4. No failed job, and no successful job whose inputs will change, is left off the checklist.
5. Nothing runs on the output of a job that's held, undecided or waiting for a confirmation.
6. Before a choice is made, its preview names the results that it would make stale. A stale result is either rebuilt or labeled.
7. No confirmation outlasts a change to a choice or an answer before it.
8. She's never asked to confirm an unsafe job without being told that it already succeeded that night, if the log says so.
9. A result in doubt is labeled until it's rebuilt, and so is everything built on it.

## Other rules
- Events are taken in order of time, and ties in order of their lines. So a job is taken to have run early if its start is listed before its feeder's `ok` of the same time.
- In the hour that comes twice when the clocks go back, a time is the earlier one unless that would put it before the line above. Joined logs need offsets that night, or an early start can be missed.
- A job's last attempt counts. A skip doesn't undo an earlier attempt.
- An ending with no `started` of its own is an attempt that began as it ended. But a second `ok` belongs to the attempt before it, if that has a `started` or ended at the same time. The jobs that it feeds are judged by the later `ok`.
- A job counts as failed if it failed, was skipped, never ended, isn't in the log, was marked ok, or began before a job that feeds it had succeeded or been marked ok. The last two kinds have a result, which is labeled as yesterday's data.
- An `ok` is a mark, and in doubt, if the job has a `started` anywhere in the log but none between a failure and that `ok`. Repeating it changes nothing. Until the job's next `started` its result is in doubt, and it's described as marked ok after it failed, with the failure's message.
- Any other `ok` is trusted. So in a log with no starts, neither a mark nor a long job that began before its feeder ended is noticed.
- If an unsafe job succeeded, and its last attempt then failed or never ended, it counts as failed and has a result in doubt, which `k` keeps. Its panels, its dialog and its entry on the checklist give its latest success and its last attempt.
- A result in doubt is labeled as yesterday's data. A rerun on today's inputs takes that label off, even from a file that the job updates in place.
- The panels and the dialog of any unsafe job that succeeded or was marked ok give the time, and say that a rerun would do its work a second time.
- A job that succeeded after its feeder failed is taken to have read yesterday's file, so its result is labeled until it's rebuilt.
- A failure is a cause if all of the jobs that feed it succeeded. A knock-on failure with several causes is shown under each, and a choice made on its row is made for that cause.
- Causes with the same first deadline, or none, are in order of how many failures they explain.
- No choice is made by default. An undecided cause stops the jobs after it, as a hold does, and the checklist is marked INCOMPLETE while a cause is undecided or a job unconfirmed.
- Yesterday's data means putting yesterday's copies of the cause's files in place, which is taken to need no time. Successful jobs that use them are run again, since the failure may have left a partial file.
- A restored or kept file doesn't wait for the reruns before it, so neither do the jobs that use it. A kept file does wait behind a hold.
- Any number of jobs can run at once. Each starts as soon as the jobs that feed it have finished.
- An unsafe job needs a confirmation even if it never started, since a log can miss a start.
- An unsafe job is asked about once nothing before it is stopped. A change to a choice or an answer before it withdraws its own answer, whether that was to confirm or to keep. Making the same choice again withdraws nothing.
- A preview supposes that undecided causes are rerun and unanswered unsafe jobs confirmed. The lines at the top of the screen and the checklist suppose nothing.
- A preview names a stale result only if the choice reaches it, through jobs that will be rerun or that ran last night. So a hold, or a rerun that waits behind one, names none, a result with two causes is named under both, and one that's to be replaced by yesterday's files isn't named. If the cause's own result is kept, its preview names only what goes stale through the failures that this lets be rerun.
- A long name never pushes the label off the screen. A deadline's line wraps beside its label, a row of a list cuts the name short, and the panel below the list has the name in full.
- A job that finishes exactly at its deadline is on time.
- The top of the screen has three deadlines, with the missed ones first. One whose own job is replaced by yesterday's data says "not run", and is ranked as missed.
- A file that no job produces is taken to be up to date, and the checklist names it. Names are compared exactly.
- A job may use a file that it also produces. If any of its attempts succeeded on yesterday's data, that file is taken to hold it still, so no later attempt or rerun takes the label off, and the checklist says why and rolls nothing back. An attempt that failed is taken to have added nothing.
- The program won't start, and exits with 1, if two jobs produce one file, jobs feed each other in a circle, a job takes over a week, the log is empty or names an unknown job, a line can't be understood, or the checklist would overwrite an input.
- Seconds count toward the limits on the log's length and on `--start`, and a refusal shows them if there are any. Without `--start`, the clock isn't compared with the log.
- Only `w` writes the checklist, and it replaces an earlier one without asking. Decisions and confirmations aren't kept from one run to the next.
