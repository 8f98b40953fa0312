# Notes

## Open questions about the spec
- **Does an unsafe job that never started need a confirmation?** Here it does, since a log can miss a start.
- **How many jobs can run at once?** Here, any number. Each starts as soon as the jobs that feed it have finished, so on a machine with few slots the projected times are too early.
- **What did a successful job read, if the job that feeds it failed?** The log doesn't say. Here it's taken to have read yesterday's file, so its result is labeled until it's rebuilt.

## Rules that must always hold
1. A job marked unsafe to repeat is never scheduled without a separate confirmation.
2. Each rerun comes after all the reruns that feed it.
3. Every result built on yesterday's data is labeled, however indirectly it depends on it.
4. No failed job, and no successful job whose inputs will change, is left off the checklist.
5. Nothing runs on the output of a job that's held, undecided or waiting for a confirmation.
