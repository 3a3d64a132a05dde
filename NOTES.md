# Notes

## Rules that must always hold
1. Each month's opening jobs plus hires minus departures equal its closing jobs, and the next month
   opens with those. That holds for one employer's table too.
2. A transfer that's recognized as a reorganization creates no hire and no departure.
3. A handful of workers moving together, which is five or fewer, never links two employers, whatever
   the options or the register say, even beside a `linked` row, and however many of their staff the two share.
4. Only the latest revision of a notice counts, and the order of rows and files changes no figure.
5. Nobody's job is counted twice: a worker's spells at one employer never overlap, and nor do the
   spells of one job, however far a transfer stretches or cuts a spell.
6. A notice that fits no repaired spell is listed, and an ending that no notice gives is marked as
   inferred. A notice fits if it's dated within the spell, or is its reported stop. That holds too
   for a job with overlapping contracts that's then transferred.
7. A group that the notices decide never links two employers on fewer than `--min-group` stop notices if
   the old one is still starting or stopping jobs more than `--max-gap` days after the group's last move.
   Nor does it unless its workers start within `--window` days, and are the workforce of one of the two.
8. Every worker of a `linked` row of the register is transferred, with no hire or departure. No move that
   an `unrelated` row covers is ever a transfer.
9. If the notices name only one employer, its table of months is the whole table.
10. A move that a transfer has ruled out never affects the window or the date of a group that's judged
    later, or the order of judging.

## Other rules
These are the ones that README.md doesn't give.

Reading and printing
- One bad row of the notices or the register refuses the whole run, before an `--employer` is looked for.
  So does a row with more or fewer cells than the header, or two columns with one name.
- A row of the register is bad if it has a blank id, equal ids, an unknown kind, a bad date, or `last`
  before `first`.
- Any Unicode space is trimmed from cells and column names. Ids are case-sensitive. Other columns are
  ignored, and rows that are identical but for those count once.
- If an option is given twice, the last counts, so a run has one register.
- Ids are printed with no escaping for spreadsheet formulas.
- A run that refuses an `--employer` or its table gives no warnings. An id that only the register names is
  refused, and a refused table's message names the first month that doesn't add up.

Spells
- The start after a short break is a *renewal*, and no repair ends a spell before its latest renewal.
- A short overlap is a renewal too, on its last day, where the notices show it. They do when, in an open
  job, there come one or more starts, each with a stop of its own on that day or up to `--max-gap` days
  later, and then, on a later day, a stop that's left over. The job lasts until that stop, and none of
  these notices is ignored.
- All of one day's starts need such a stop, except one that opens a job. So a start that's filed twice
  hides an overlap. An overlap's stop that's filed twice doesn't, and the second is ignored.
- Where the notices show no such overlap:
  - A start and a stop on one day renew a job that's open, and are otherwise a one-day job. So a one-day
    contract on a job's last day leaves the job open.
  - A start in an open job is ignored if it's within `--max-gap` days of the spell's start or latest
    renewal. Otherwise the job ended the day before.
  - A stop in a job that has already stopped is ignored.
- A stop with no earlier notice ends a job that's older than the records: it's in every earlier
  month's stock, and is never a hire.
- A job with no stop notice stays open until a restart, a transfer or a closure shows that it ended. A
  start at an unrelated employer doesn't, since people hold two jobs.

Moves
- The new spell has to begin after the old one's start and renewals, and last at least until its
  reported stop, even in a row's period. So if a staff is back from another number within `--max-gap` days
  of its stop notices, its jobs never ended, and the days elsewhere are second jobs, each with a hire and a
  departure.
- For a row of the register, only the worker's latest spell at `from` that began before the new one can move.
- A transfer rules out the other moves from its old spell and to its new one, and any whose new spell it
  cuts short of the stop notice. No later row or group has those. So someone with a job at each of two
  merging employers has one departure. Stretching a spell never makes a new move.

Groups
- The fullest window of moves between two employers is a group, and then the fullest on each side of it.
- A group has each worker's first move in its window or its row's period, and is dated by the busiest day
  of those. A worker's later moves there are neither transferred nor left to another group.
- The notices' groups are judged by date, then those with the most workers first, and then by their
  employers' ids. One that a transfer moves to a date that has already had its turn is judged next.
- `from_jobs` counts the group's own jobs, however long ago they stopped, and the old employer's other
  spells from `--max-gap` days before the eve of the first move until the last move. `to_jobs` counts the
  new employer's from the first move until `--max-gap` days after the last.
- A shared job, which `from_jobs` leaves out, is one outside the group whose reported stop is at most
  `--max-gap` days after the last move, and whose worker has a job at the new employer on the day of that
  move. Another group may still transfer it. It's left out only once, even if it's a linked row's job too.
- A row's group is counted when the row is applied, and leaves out no other row's jobs. So its `from_jobs`
  can have jobs that an earlier group of the notices' takes away afterward.
- The signs of second jobs take in every move and stop notice, even those of a linked or `unrelated` row.
  So a brief job is followed by a move if its worker starts at any other employer, even the group's old
  one, in a way that could continue it, whether or not that move is a group's.
- Later notices can change a recent verdict that rests on missing stops.

Closures
- Once all groups are judged, a renamed or merged employer is closed if it has no start, renewal or ending
  more than `--max-gap` days after the group's last move. Its open jobs end the day before the group's
  date, or on the day of their start or latest renewal if that's later.
- They all stay open if one of them was transferred to that employer on or after the day of the group's
  first move, since its number is then in use again.

Months
- By default they run from the earliest notice's month to the latest's, whichever employers those name.
- A departure is in the month of the job's last day, and that job isn't among the month's closing jobs.
- A transfer is in the month of the new spell's first day, for both employers. So a job that's transferred
  on the 1st is among the old employer's closing jobs of the month before.
- The off-season is measured from the worker's latest stop at that employer or at one that it took
  over meanwhile, or from that spell's start or latest renewal if it has no stop notice. Only the
  first return after it can be a recall. A return to a spin-off isn't one.
