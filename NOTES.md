# Notes

## Rules that must always hold
1. Each month's opening jobs plus hires minus departures equal its closing jobs, and the next month
   opens with those. That holds for one employer's table too.
2. A transfer that's recognized as a reorganization creates no hire and no departure.
3. A handful of workers moving together, which is five or fewer, never links two employers, whatever
   the options or the register say, even beside a `linked` row, and however many of their staff the two share.
4. Only the latest revision of a notice counts, and the order of rows and files changes no figure.
5. Nobody's job is counted twice: a worker's spells at one employer never overlap, and nor do the
   spells of one job, however far a transfer stretches or cuts a spell.
6. A notice that fits no repaired spell is listed, and an ending that no notice gives is marked as
   inferred. A notice fits if it's dated within the spell, or is its reported stop. That holds too
   for a job with overlapping contracts that's then transferred.
7. A group that the notices decide never links two employers on fewer than `--min-group` stop notices if
   the old one is still starting or stopping jobs more than `--max-gap` days after the group's last move.
   Nor does it unless its workers start within `--window` days, and are the workforce of one of the two.
8. Every worker of a `linked` row of the register is transferred, with no hire or departure. No move that
   an `unrelated` row covers is ever a transfer.
9. If the notices name only one employer, its table of months is the whole table.
10. A move that a transfer has ruled out never affects the window or the date of a group that's judged
    later, or the order of judging.

## Other rules
Notices
- One bad row refuses the whole run. So does a row with more or fewer cells than the header, or two
  columns with one name.
- Any Unicode space is trimmed from cells and column names. Ids are case-sensitive, and other columns
  are ignored.
- Identical rows count once. Two different rows with a notice's highest revision are refused.
- Ids are printed as they came, with no escaping for spreadsheet formulas.
- Every worker id is one person. None stands for an unknown worker.

Spells
- A break of up to `--max-gap` days at one employer doesn't end the spell. The start after it is a
  *renewal*, and no repair ends a spell before its latest renewal.
- An overlap of up to `--max-gap` days is a renewal too, on its last day, where the notices show it.
  They do when, in an open job, there come one or more starts, each with a stop of its own on that day
  or up to `--max-gap` days later, and then, on a later day, a stop that's left over. The job lasts
  until that stop, and none of these notices is ignored.
- All of one day's starts need such a stop, except one that opens a job. So a start that's filed twice
  hides an overlap. An overlap's stop that's filed twice doesn't, and the second is ignored.
- The next three rules are for notices that show no such overlap.
- A start and a stop on one day renew a job that's open, and are otherwise a one-day job. So a one-day
  contract on a job's last day leaves the job open.
- A start in an open job is ignored if it's within `--max-gap` days of the spell's start or latest
  renewal. Otherwise the job ended the day before.
- A stop in a job that has already stopped is ignored.
- A stop with no earlier notice ends a job that's older than the records: it's in every earlier
  month's stock, and is never a hire.
- A job with no stop notice stays open until a restart, a transfer or a closure shows that it ended. A
  start at an unrelated employer doesn't, since people hold two jobs.

Groups
- The fullest window of moves between two employers is a group, and then the fullest on each side of
  it. A group has each worker's first move in its window, and is dated by the busiest day of those.
- Groups are judged by date, then those with the most workers first, and then by their employers' ids. A spell
  is transferred only once, so someone with a job at each of two merging employers has one departure.
- A group that a transfer moves to a date that has already had its turn is judged next.
- The new spell has to begin after the old one's start and renewals, and last at least until its
  reported stop. So if a staff is back from another number within `--max-gap` days of its stop notices,
  its jobs never ended, and the days elsewhere are second jobs, each with a hire and a departure.
- `from_jobs` counts the spells from `--max-gap` days before the eve of the first move until the last
  move. `to_jobs` counts those from the first move until `--max-gap` days after the last.
- `from_jobs` leaves out a job that isn't in the group if its reported stop is at most `--max-gap` days
  after the last move, and its worker has a job at the new employer on the day of that move. Such a job
  is still a departure, unless another group transfers it.
- Unless the register links it, a group that's the workforce of neither employer is `job_changes`, even
  if it's a division that was sold or half of a joint venture. Its hires and departures count.
- The notices judge a group with at least `--min-group` stop notices by its shares alone, even if the old
  number is still in use.
- A brief job is followed by a move if its worker starts at any other employer, even the group's old
  one, in a way that could continue it. That move needn't be a group's.
- A transfer moves the old spell's last day to the day before the new one's first.
- If a renamed or merged employer has no start, renewal or ending more than `--max-gap` days after
  the group's last move, its open jobs end the day before the group's date, or on the day of their
  start or latest renewal if that's later. They all stay open if one of them was transferred to that
  employer on or after the day of the group's first move, since its number is then in use again.
- Any length of silence will do for a closure or a verdict, even at the end of the records.
- Closures come after all groups are judged, so a job that a takeover left behind can be in a later group.
- Later notices can change a recent verdict that rests on missing stops.

The register
- It's read as the notices are. Identical rows count once, whatever their other columns hold. A run has
  one register, so if `--register` is given twice, the last counts, as for any option.
- The run is refused for a blank id, equal ids, an unknown kind, a bad date, `last` before `first`, a
  linking row of more than 366 days, or two different rows with one `from` and `to` that share a day.
- A row covers the moves from `from` to `to` whose new spell begins in its period. The stop notice may be
  anywhere in the period too, but the new spell still has to last until it. Only the worker's latest
  spell at `from` that began before the new one can move.
- A worker counts once for each row, by their earliest move. Their later moves in the period are covered
  too, so a `linked` row neither transfers those nor leaves them to another group.
- Rows are applied before any other group is judged, in order of `first`, `from` and `to`. A row doesn't
  cover a move that an earlier row has ruled out, by transferring the same end of one of its spells, or
  by cutting its new spell short of the stop notice. Stretching a spell never makes a new move.
- A linking row that covers six or more workers makes them one group of its kind, whatever the thresholds
  say. One that covers fewer changes nothing. The moves of any other row are in no other group.
- A row's group is counted when the row is applied, so its `from_jobs` can have jobs that an earlier
  group of the notices' takes away afterward. It always has the group's own, however long ago they stopped.
- A row's group leaves out no other row's jobs. A group of the notices' leaves a row's job out only once, even
  if it's a shared one too. The stop notices of those jobs can still show that the old employer carries on.
- A move that's kept apart is still a move for the signs of second jobs in other groups.

Months
- By default they run from the earliest notice's month to the latest's.
- A departure is in the month of the job's last day, and that job isn't among the month's closing jobs.
- The off-season is measured from the worker's latest stop at that employer or at one that it took
  over meanwhile, or from that spell's start or latest renewal if it has no stop notice. Only the
  first return after it can be a recall. A return to a spin-off isn't one.

One employer's months
- `--employer` only chooses which repaired spells are counted: those under that id, and none under an
  earlier or a later number. The months, the verdicts, the recalls and the warnings come from the whole input.
- The id is trimmed as a cell is. It's refused if it's blank, or if no notice that counts has it as its
  employer, even if the register does. Bad input is reported first.
- A transfer is in the month of the new spell's first day, for both employers. So a job that's transferred
  on the 1st is among the old employer's closing jobs of the month before.
- The table is refused if, in one of its months, the jobs transferred in and out differ in number. The
  message names the first such month. Transfers that cancel out, or are in other months, refuse nothing.
- A run that refuses the id or the table gives no warnings.
