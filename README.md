# The Morning After the Batch
A full-screen recovery queue for failed overnight jobs. It folds knock-on failures under their causes, and puts the cause behind the first deadline at the top. For each cause you choose a rerun, yesterday's data or a hold, and see beforehand when the jobs would finish and which results would go stale. Then it writes an ordered checklist. It runs no job itself.

    stet build
    tmp/main example/jobs.csv example/night.log --start 06:00

The example is an insurer's night with forty failures. Rerunning the first cause would print the renewal letters 15 minutes late, and yesterday's data would leave 40 minutes to spare.

Without `--start`, the times follow the clock. The checklist goes to checklist.txt, or to `--out FILE`.

| Where | Keys |
|-|-|
| Everywhere | `1` `2` `3` change the page, the arrows move, `w` writes the checklist, `q` quits |
| 1 Causes | `r` rerun, `y` yesterday's data, `h` hold, Enter unfolds the knock-on failures, Tab moves between the queue and the details |
| 2 Unsafe jobs | `c` and then a capital `Y` confirm a rerun, `k` keeps last night's result, `u` withdraws either |
| 3 Checklist | The arrows and the page keys scroll |

## The two files
The jobs file is CSV. `minutes` is how long the job takes, `repeat` is `safe` or `unsafe`, and `deadline` may be empty. Files are separated by spaces, commas, semicolons or bars, so their names can't hold those.

    job,minutes,repeat,deadline,uses,produces
    extract,55,safe,,policy_db,policies.dat
    print,35,unsafe,08:30,policies.dat,

The log has one night's events: a date, a time, a job, one of `started`, `ok`, `failed` and `skipped`, and any message. A time is local unless it has an offset, such as `01:12Z`. Lines that begin with `#` are passed over.

    2027-01-06 23:00 extract started
    2027-01-06 23:40 extract failed ORA-01555: snapshot too old
    2027-01-06 23:41 print skipped

## What's proved
These hold for the plan that the checklist is printed from, given which jobs feed which and how each ended. The claims are in src/plan.stet, src/plan_rules.stet and src/decisions.stet.

- An unsafe job is rerun only if that job is confirmed. Choosing for a cause never confirms a job, and neither does confirming another.
- Each rerun is listed once, after every rerun and restore that feeds it, and isn't timed to start until they've finished.
- A result is labeled if it's built on yesterday's data, through any number of reruns or of last night's successes.
- A job is left alone only if it succeeded and none of its inputs will change.
- Each cause gets what was chosen for it, and nothing is rerun on the output of a job that's held, undecided, unconfirmed or waiting for one of those.

## What's only tested
Reading the two files, linking jobs by their files, folding and ranking the causes, the previews and their lists of stale results, times of day, the keys, and the checklist's text and saving. One test follows the printed checklist on generated nights, and checks the rules above against it. That the jobs are sorted with their feeders first is checked on every run.
