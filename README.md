# realjobs

`realjobs` is for statisticians who count jobs from payroll notices. It reads the notices that employers file
when a job starts or stops, and prints each month's real hires, departures and seasonal recalls.

When a company changes its registration number, its notices say that it dismissed and rehired everyone,
which inflates those figures. `realjobs` recognizes renamings, mergers and spin-offs by the groups of workers
who move together, and counts their jobs as carrying on.

## Counting the months
Build the program, and give `months` a file of notices:

    $ stet build -o realjobs

    $ cat examples/farm.csv
    notice,revision,kind,worker,employer,date
    n1,0,start,ann,farm,2024-01-08
    n2,0,start,bob,farm,2024-01-15
    n3,0,stop,bob,farm,2024-03-29
    n3,1,stop,bob,farm,2024-02-29
    n4,0,start,bob,farm,2024-05-06

    $ ./realjobs months examples/farm.csv
    month,opening,hires,departures,closing,recalls
    2024-01,0,2,0,2,0
    2024-02,2,0,1,1,0
    2024-03,1,0,0,1,0
    2024-04,1,0,0,1,0
    2024-05,1,1,0,2,1

Ann and Bob are hired in January. Bob's stop notice was corrected, so he departs in February and not in March.
His return in May is a hire, and it's also a seasonal recall.

In examples/mill.csv, a mill takes a new number on 1 April, and eleven workers start under it. `groups` shows
that this was a renaming, so `months` has no hires in April. `histories` shows how each job was repaired.

    $ ./realjobs groups examples/mill.csv
    date,from,to,kind,workers,reported_stops,from_jobs,to_jobs,to_jobs_before
    2024-04-01,mill,mill-2024,renaming,11,10,12,11,0

    $ ./realjobs months examples/mill.csv --from 2024-03
    month,opening,hires,departures,closing,recalls
    2024-03,12,0,1,11,0
    2024-04,11,0,0,11,0
    2024-05,11,2,0,13,1

    $ ./realjobs histories examples/mill.csv | tail -n 6
    w11,1,mill,2024-01-08,2024-03-31,hire,inferred_from_transfer,
    w11,1,mill-2024,2024-04-01,,transfer,open,
    w12,1,mill,2024-01-08,2024-03-31,hire,inferred_from_closure,
    w13,1,mill,2024-01-08,2024-02-09,hire,stop,2024-02-09
    w13,2,mill-2024,2024-05-06,,recall,open,
    w14,1,mill-2024,2024-05-13,,hire,open,

## Input
Give it one or more UTF-8 CSV files with these columns. Rows, columns and files can be in any order.

| Column | Holds |
|-|-|
| `notice` | An id, unique across all employers. A correction has the id of the notice that it corrects. |
| `revision` | A whole number. Only a notice's highest revision counts. |
| `kind` | `start`, `stop`, or `cancel` to withdraw the notice, in which case the cells below may be blank. |
| `worker`, `employer` | Any ids. |
| `date` | The job's first or last day, as YYYY-MM-DD. |

Include the start notices of jobs that were already under way, and use `--from` to skip the early
months. A job with no notice at all can't be seen, so its employer looks smaller than it is.

## Output
Each command prints one CSV table. The exit code is 1 for a bad header or row, and 2 for a bad option,
an employer's table that's refused, or a file that can't be read or written.

- **`months`** prints each month's opening jobs, hires, departures and closing jobs, and how many of the hires
  were recalls. `--from` and `--to` choose the first month and the last.
- **`histories`** prints each spell's `worker`, `job`, `employer`, `first_day` and `last_day`, how it `began`
  and `ended`, and its `reported_stop`. A spell is one worker's time at one employer. When a reorganization
  *transfers* a job from one spell to another, both have the same job number. An ending with no stop notice is
  `inferred_from_transfer`, `inferred_from_restart` (the worker started there again) or
  `inferred_from_closure` (the employer's number was given up).
- **`groups`** prints each large group, its kind, and the numbers that decided it. With `--register`, it has the
  linked rows' groups too, and a last column `decided_by`, which is `register` or `notices`.
- **`ignored`** lists repeated starts and stops, which change no spell. The other commands warn if there are any.
- **`matches`** lists each row of the register in the order applied, how many `workers` it covered, and its
  `outcome`. It needs `--register`. The other commands warn if any row is `too_few`.

## One employer's months
`months --employer ID` counts the jobs under that id alone, and none under an earlier or a later number. It has
the same months and columns. All the notices are still judged together, so the verdicts, the recalls and the
warnings come from all of them. Here w13 is recalled to the mill's new number:

    $ ./realjobs months examples/mill.csv --employer mill-2024 --from 2024-05
    month,opening,hires,departures,closing,recalls
    2024-05,11,2,0,13,1

    $ ./realjobs months examples/mill.csv --employer mill --to 2024-03
    month,opening,hires,departures,closing,recalls
    2024-01,0,13,0,13,0
    2024-02,13,0,1,12,0
    2024-03,12,0,1,11,0

It prints no table, and exits with 2, in two cases:
- The id is blank, or no notice that counts has it as its employer. Spaces around it are trimmed, and case matters.
- In one of the table's months, reorganizations transfer more jobs into the employer than out of it, or
  fewer. Those are neither hires nor departures, so the row wouldn't add up. Above, that's April, for both
  numbers. The message gives the month and the net number of jobs. Use `--to` and `--from` for the months
  on either side, and `histories` for that one.

## How spells and recalls are found
A worker's contracts at one employer are one spell if the break or the overlap between them is at most
14 days (`--max-gap`).

A recall is a return after 60 to 400 days (`--min-off-season`, `--max-off-season`) to the same employer, or to
one that it was renamed or merged into meanwhile. If the earlier job has no stop notice, those days are counted
from its latest start. So starts on 1 January and 1 April, with no stop between, make a recall with no day away.

## How groups are judged
A large group is at least 10 workers (`--min-group`, never below 6) from one employer who start at
another within 31 days of each other, as on 1 March and 1 April. That's a stretch of 32 days with both ends
counted, which is what `--window` gives, so its default is 32.

A worker who moves has no stop notice, or one that's near the move. It may leave a break of up to 14 days
(`--max-gap`), or be dated up to 14 days after the new spell's first day. So for a start on 1 April, stops from
17 March to 15 April link. The same dates would make one job at one employer.

The group is an employer's workforce if it holds 80% of its jobs (`--min-share`).
The old employer's jobs leave out those of shared staff, which stop while the worker is at the new one
already. Each is a departure, since two jobs became one.

| Kind | When | Links the employers |
|-|-|-|
| `renaming` | It's the workforce of both, and the new one had at most five jobs before. | yes |
| `merger` | It's the old employer's workforce, and isn't a renaming. | yes |
| `spin_off` | It's only the new employer's workforce. | yes |
| `job_changes` | It's the workforce of neither. | no |
| `unconfirmed` | Fewer than `--min-group` have stop notices, and there's a sign that these are second jobs. This overrides the others. | no |

Any one of these is such a sign:
- The old employer starts, renews or stops a job more than `--max-gap` days after the group's last
  move. Ignored notices don't count.
- More than half of the group have a stop notice from another employer instead.
- More than half of the new jobs are brief: they stop at most `--max-gap` days after their first day,
  and no move to another employer follows. So a staff that only passes through a number is still linked.

NOTES.md has the finer rules for spells, groups and recalls.

## The business register
Every command takes `--register FILE`, whose rows confirm or reject links. In examples/sale.csv, a mill
sells a line with six jobs to a going firm, and files one stop notice a month late. By the notices
alone, that's six departures and six hires. With the register, it's none:

    $ cat examples/register.csv
    from,to,kind,first,last
    mill,packer,spin_off,2024-04-01,2024-04-30
    packer,mill,unrelated,2024-01-01,2029-12-31

    $ ./realjobs matches examples/sale.csv --register examples/register.csv
    from,to,kind,first,last,workers,outcome
    packer,mill,unrelated,2024-01-01,2029-12-31,0,kept_apart
    mill,packer,spin_off,2024-04-01,2024-04-30,6,linked

    $ ./realjobs months examples/sale.csv --register examples/register.csv --from 2024-03
    month,opening,hires,departures,closing,recalls
    2024-03,14,0,0,14,0
    2024-04,14,0,0,14,0

A row covers the moves from `from` to `to`, in that direction, whose new spell begins in the period from
`first` to `last`. A stop notice may be anywhere in the period, however far from the new start. Rows
are applied in order of `first`, `from` and `to`, and then the notices decide the rest.

**A period should cover every start of its move.** The workers left outside it need a group of their own,
so if they're fewer than `--min-group`, they're still hires and departures. When the notices judge a group,
its `from_jobs`, `to_jobs` and `to_jobs_before` leave out the jobs that a `linked` row transferred from the
same old employer to the same new one, if their new spells begin fewer than `--window` days before or after
the group's date.

| Kind | Workers covered | Outcome | What it does |
|-|-|-|-|
| `renaming`, `merger` or `spin_off` | six or more | `linked` | They're one group of that kind, whatever the thresholds and the signs of second jobs say. |
| the same | five or fewer | `too_few` | Nothing. Look for a mistyped id or date. |
| `unrelated` | any | `kept_apart` | Its moves are in no group. |

Only an `unrelated` row may be longer than 366 days. Two different rows with the same `from` and `to`
can't share a day.

**Warning:** a `renaming` or `merger` row can close all the old employer's other open jobs, so a division
that's sold needs `spin_off`.

## Limits
The notices can't decide everything, and the program doesn't guess further. It gives no warning of these.
- A crew that alternates between two employers looks like renamings, and is never hired or recalled,
  unless the register has an `unrelated` row for each direction.
- Ordinary job changers in a linked row's period are transferred too, so make it no longer than the move.
- A linking row with a long period can also erase seasons, by joining one season's job to the next. If the
  staff passed through a number that the row skips, their jobs are counted twice for that time.
- An `unrelated` row with a mistyped id does nothing. Only `matches` shows it, as a row with no workers.
- Old jobs with no stop notice pile up at their employer, and can hide its merger. Stops with no start count
  as jobs since before the records, so they can undo an earlier spin-off to that employer.
- If a group has no stop notices, one late stop at the old number leaves it `unconfirmed`, and its jobs are
  counted twice from then on.
- Seasonal stops just before a renaming can make it a `spin_off`, and those workers' returns are then no recalls.
- An old number that's silent, however briefly, is taken as given up. At the end of the records, that
  can make second jobs look like a reorganization.
- Jobs that a takeover left behind can still move later, even by years.
- One early mover can change a verdict, since jobs are counted from a group's first move.
- An overlap shows only once both contracts have stopped. Until then, it can look like a job's end. One
  contract that's still open breaks the whole chain of overlaps before it, and not only the last.
- A placeholder id for unknown workers counts as one person.

## How sure it is
Some rules are proved by Stet's compiler, a few are checked as the program runs, and the rest are only tested.
The program hasn't been tried on real notices.

### What's proved
These hold for any notices, register and options, on every run that finishes. They're about the steps between
reading and printing, except that the months are also proved to add up and carry over as they go to be printed.

**Notices and spells**
- Only each notice's highest revision counts, in whatever order the rows came. Two different rows with that
  revision are refused.
- Every notice that counts is listed as ignored, or is dated within a repaired spell of that worker at
  that employer, or is such a spell's reported stop.
- If a spell has a first day, a start notice gave it. If it has a reported stop, a stop notice gave it. Any
  other ending is marked as inferred.
- A worker's spells at one employer never overlap, and nor do those with the same job number, however
  far a transfer stretches or cuts them.

**Monthly figures**
- Each month's opening jobs plus hires minus departures equal its closing jobs, and the next month
  opens with those. Each figure is an exact count of the spells in the repaired histories.
- With `--employer`, each figure is an exact count of that employer's spells. A known employer's table is
  refused just when its transfers in and out differ in number in one of the months.
- If the notices name only one employer, its figures are the whole table's.

**Reorganizations**
- In a renaming, a merger or a spin-off, every worker of the group is transferred: the old spell ends the
  day before the new one begins, with no departure and no hire. Nobody else is transferred, and the
  transfers number exactly those groups' `workers`.
- It takes at least six different workers to link two employers, whatever the register says.
- Without a `linked` row of the register, a group links two employers only if all of these hold:
  - Its workers all start within a stretch of `--window` days.
  - Its `workers` are more than half of its `from_jobs`. For a spin-off, more than half of `to_jobs` will do.
  - Its `reported_stops` reach `--min-group`, or else the old employer has no notice, ignored ones aside,
    more than `--max-gap` days after the group's last move.
- A job is only `inferred_from_closure` at an employer that was renamed or merged into another, and never
  if it was transferred to that employer once the renaming or merger had begun.

**The register**
- A `renaming`, `merger` or `spin_off` row is `linked` just when its `workers` are six or more. It then has
  a group of its kind and employers, with that many workers, who start in its period and are all
  transferred. The register decides no other group.
- Nobody is transferred from an `unrelated` row's `from` to its `to` in its period.
- A group that the notices decide has no move in the direction and period of an `unrelated` or `linked` row.

### What's checked on every run
The program stops with an error if any of these doesn't hold.
- One employer's rows add up.
- Only a hire is marked as a recall.
- No spell has a transfer or a closure before the groups are judged, which the proofs about those rely on.
- Each group of the notices' takes its turn by its own date and number of workers.

### What's only tested
No proof covers these jobs:
- **Input and output:** reading the options and the files, passing results from one step to the next, choosing
  the months, and printing. For `--employer`, that includes trimming the id, refusing an unknown one, and the
  month and the number in the message.
- **Spells:** deciding which starts are hires, which stops are departures, which notices are ignored, which breaks
  and overlaps are bridged, and on what day an ending is inferred from a restart or a closure.
- **Groups:** finding them, dating them, judging them in order, counting `from_jobs`, `to_jobs` and
  `reported_stops`, and deciding their kind by `--min-share` and the other signs of second jobs.
- **Closures:** seeing that a closed employer had fallen silent.
- **The register:** finding the moves that a row covers, and applying the rows in order.
- **Recalls:** telling them from other hires.

Besides cases that are written by hand, there are three kinds of test.
- Slow models check the pairing of notices, the groups' windows, dates, order and counts of jobs, one employer's
  figures, and what the register's rows cover and transfer.
- Generated economies check that:
  - Renumbering an employer changes no figure, and a move has the same edges as a renewal.
  - Shared staff who stop with the rest hide no merger.
  - A true row makes no hires if it leaves out a large group or nobody.
  - Each recall has an earlier departure of its own, which may be an inferred one, and none comes fewer than
    60 days after a stop notice ended the worker's spell at that employer.
  - The order of the notices changes no history, group or ignored notice.
- Two scripts run the built program. test/economy.py checks it against ten simulated years whose truth is known,
  with a register and without, and test/speed.py times it on day workers and on thousands of spin-offs.

To run the proofs and the tests, use `stet prove` and `stet test --scripts`.

## Speed
Everything is held in memory. Four million ordinary rows take 6 to 15 seconds and 1.2 GB, and ten years of a
thousand day workers (1.8 million rows) take about 10 seconds and 1.5 GB. While a worker has an open job, time
grows with the square of their later spells, so a placeholder id with 100,000 jobs takes over a minute.
A register slows a run if it names the employers of such workers, or has thousands of rows for one pair.
