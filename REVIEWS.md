# Reviews

## 2027-01-09, at 6c8f648
Three bugs: one of speed, and two where the program and README.md are a day apart.

**Tried,** all on the built program:
- Odd files: a byte-order mark, CR and CRLF, quotes, blank lines, bad UTF-8, years 0000 and 9999, one file
  twice, one cut short, a link, a pipe, the program's own output, a full disk, and odd options.
- About 45 economies made by hand, at the edges of the rules and where two meet.
- 12,000 random small economies, half with a register. None panicked or depended on the order of rows. Each
  employer's table, or the month and number in its refusal, matched a recount from `histories`.
- Up to 1.8 million rows of placeholder ids, a growing agency, rotating crews and day workers.

### Bug 1: a pool of day workers takes minutes
A thousand casual staff each work one day in four, for any of 50 employers. No notice is missing.

    import datetime as dt, random, sys
    rng, first = random.Random(1), dt.date(2015, 1, 1)
    print("notice,revision,kind,worker,employer,date")
    for w in range(1000):
        for d in range(w % 4, 365 * int(sys.argv[1]), 4):  # the argument is the number of years
            e = rng.randrange(50)
            for kind in "start", "stop":
                print(f"{kind}{w}-{d},0,{kind},w{w},e{e},{first + dt.timedelta(d)}")

| Years | Rows | `months` | `months --min-group 1001`, which prints the same table |
|-|-|-|-|
| 1 | 182,500 | 3.5 s | 0.4 s |
| 2 | 365,000 | 18 s | 0.8 s |
| 5 | 912,500 | 125 s | 3.3 s |
| 10 | 1,825,000 | 519 s | 7.8 s |

It should take seconds. README.md gives 6 seconds for 3.9 million rows, and its two warnings don't account
for this. The last column has the same long careers. And groups are said to cost time only if there are
thousands between the same two employers, while the two-year file has at most 15, of 24,967 `job_changes`.

### Bug 2: a stop notice 14 days after the move hides a renaming
Twelve workers start at A on 2020-01-01, start at B on 2024-04-01, and have stops from A dated 2024-04-15.

This should be a `renaming`, with no hire or departure, since README.md asks for "a stop notice within 14
days of the move". The same dates at one employer do make one job. The program finds no group, and April has
12 hires and 12 departures, with no warning. Stops dated 04-14 link, and so do stops dated 03-17, which is
15 days before the start.

### Bug 3: starts that are 31 days apart aren't "within 31 days of each other"
Twelve workers start at A on 2020-01-01. Six stop on 2024-02-29 and start at B on 03-01. The other six stop
on 03-31 and start at B on 04-01.

By README.md, that's a group of 12 and a `renaming`. The program finds no group, and counts 12 departures
and 12 hires, with no warning. If the second six move a day earlier, it's a `renaming`.

Tests hold the program to both of these edges, so for bugs 2 and 3 the owner may prefer to change the words.

### For the owner to decide
Each of these follows a rule in README.md or NOTES.md, but could hurt. None gives a warning unless it says so.

1. **One open contract breaks a whole chain of overlaps.** Someone starts on 2021-01-01, and each year has a
   new start on 30 December and a stop on the 31st, through 2023. They're still employed, but the program
   shows three two-day recalls, four departures, and no job since 2021 apart from those days. README.md's
   limit suggests that only the last overlap would be missed, as both contracts of the others have stopped.
2. **Old missing stops hide a merger.** All 100 staff of A move to a going firm, with stop notices. Another
   26 left eight years before, with none. It's `job_changes`, with 100 hires and 100 departures. Such jobs
   pile up over the years, and README.md's limits don't mention it.
3. **One late stop doubles a workforce.** 99 of 100 move to a new number with no stops, and the last has a
   stop 29 days later. It's `unconfirmed`, and `months` counts 198 jobs from then on. A stop dated
   9999-12-31, which some payrolls use for "no end", does the same, and runs the table to that year.
4. **Second jobs can end a quiet firm.** Its 12 staff work elsewhere for April, or on two single days a week
   apart for two other employers. Either is taken as a renaming, and all 12 first jobs vanish.
5. **One missing stop swallows a day worker's later jobs.** After a start in 2020 with no stop, one-day jobs
   there in 2021 and 2022 are no hires, and the job is open for good.
6. **A recall needs no absence if the stop is missing.** Starts at one employer on 1 January and 1 April give
   a departure on 31 March, and a seasonal recall the next day.
7. **A missing start is treated in two ways.** A first stop with no start adds a job to every earlier month.
   A second season's stop with no start is ignored, with a warning, and that season isn't counted.
8. **`--employer` refuses the default table of any employer that was reorganized.** That's the open question
   in NOTES.md. The ticket asks for the same months as without the option.
9. **A linking row with a long period erases seasons.** A `renaming` row from September to June turns 20
   seasonal departures and recalls into jobs that last all winter. One ordinary job changer in such a period
   is likewise employed through nine months away.
10. **The register can't link two quick renamings if the first's stops are late.** A becomes B on 1 April,
    with stops dated 30 June, and B becomes C on 1 May. The first row is `too_few`, with a warning, though
    its period has those stops. The 12 jobs are counted twice until 30 June.
11. **A file that's cut inside its last cell is accepted,** if that cell is an id. A stop at `mill` becomes
    one at `mi`, which leaves the real job open and adds an old one.

README.md's other limits are as it says: alternating crews, jobs left behind, an early mover, a placeholder
id, and a `merger` row for a division.

## 2027-01-09, second review, at f5e1ece
Two more bugs: groups that are judged out of order, which gives false hires, and a second way to take minutes.
The code hasn't changed since the first review, so its three bugs stand.

**Tried,** all on the built program:
- A model of groups, the register, closures and recalls, written for this review to the rules in README.md and
  NOTES.md. It took its spells from the program. On 20,000 random economies, with all six thresholds varied
  and a register in up to half, every history matched. In two, `groups` lacked a row because of bug 1.
- About 40 economies made by hand: quick chains of moves, rows that cover part of a move, seasons that meet a
  reorganization, missing starts, and the thresholds' extremes.
- Corrections of bad rows, stray quotes, nameless columns, accented ids, and 30,000 files at once.
- A simulated economy of 1.8 million rows with half of its stops missing, which took 2 s with wide or narrow
  thresholds, and a steadily growing flow between two employers.

### Bug 1: a group is judged before an earlier one, and false hires follow
**With every stop notice.** A has 72 staff, who all start on 2020-01-01 and stop on 2024-03-31. Then, in 2024:

| Workers | First number | Second number |
|-|-|-|
| 60 | B, from 04-01 to 04-11 | C, from 04-12 |
| 12 | C, from 04-01 to 04-07 | D, from 04-08 |

The 12 should go from A to C on 04-01 and from C to D on 04-08, with no hire or departure. NOTES.md says that
groups are judged by date, and that "the moves that a transfer rules out play no part in a later group's
window or date". README.md says that a staff that only passes through a number is still linked.

The program lists neither group. It reports a `spin_off` from A to D on 04-08, and April has **12 hires and 12
departures,** with no warning. If the 60 end up at E and not at C, it gets the 12 right.

**With no stop notices.** A has 84 staff and D has 100, all since 2020-01-01. In 2024, 60 of A's start at B
on 04-01, 12 at C on 04-02, and the last 12 at D on 04-25. The 60 then start at C on 05-01.

The last 12 are all that's left of A, so theirs should be a `merger` with `from_jobs` 12, and the year should
end with 184 jobs. The program prints `2024-04-25,A,D,job_changes,12,0,24,112,100`, though its own `histories`
ends the other 12 of those 24 jobs on 04-01. It counts **12 hires, and 196 jobs from then on,** with no
warning. Again, it's right if the 60 end up at E.

### Bug 2: a few hundred groups between two employers take minutes
An agency passes its trainees to one client every week, and each week has one more than the last.

    import datetime as dt, sys
    first, n = dt.date(2015, 1, 1), 0
    print("notice,revision,kind,worker,employer,date")
    for week in range(52 * int(sys.argv[1])):  # the argument is the number of years
        d = first + dt.timedelta(7 * week)
        for _ in range(100 + week):
            n += 1
            print(f"a{n},0,start,w{n},agency,{d}")
            print(f"b{n},0,stop,w{n},agency,{d + dt.timedelta(90)}")
            print(f"c{n},0,start,w{n},client,{d + dt.timedelta(91)}")

| Years | Rows | Groups | `months --window 7` | The same with `--min-group 9999` | `months` |
|-|-|-|-|-|-|
| 10 | 560,820 | 520 | 15 s | 0.2 s | 1.2 s |
| 15 | 1,145,430 | 780 | 63 s | 0.6 s | 4.2 s |
| 20 | 1,932,840 | 1,040 | 184 s | 1.0 s | 11 s |

It should take seconds. README.md says that each group takes "a pass over the moves between its two
employers, which only shows if there are thousands". Here it shows at 520, and twice the groups take twelve
times as long. Nobody has more than two spells, so this isn't the first review's day workers. Even growth is
the worst that I found: with random noise in each week's number, the 20 years took 25 s.

### For the owner to decide
Each of these follows a rule in README.md or NOTES.md, but could hurt. None gives a warning unless it says so.

1. **A true register row can undo a renaming.** All 100 of A stop on 2024-03-31, and 70 start at B that day and
   30 the next. With no register, that's a `renaming`. With the row `A,B,renaming,2024-04-01,2024-04-30`, the
   30 are `linked` and the 70 are `job_changes`: 70 hires and 70 departures. README.md advises short periods.
2. **Missing starts undo a spin-off from years before.** Twelve of A's 100 form S in 2018. Four stops at S in
   2024 with no start count as jobs there in 2018, which makes it `job_changes`, with 12 hires and departures.
3. **A renaming at a season's end loses its recalls.** All 20 permanent staff move on 1 October, and 10 seasonal
   workers stopped on 20 September. It's a `spin_off`, so their return in May is no recall. Had they stopped on
   10 September, it would be a `renaming` and 10 recalls.
4. **A few repeated moves hide a group,** since a window is filled by moves and not by workers. Twelve of A's 112
   form B, half on 1 April and half on the 20th, with stops. Four colleagues work a day at B on both 2 and
   18 March. The `spin_off` is lost, and the 12 are departures and hires. Either day alone does no harm.
5. **A renewal can erase a job that's older than the records.** If its first notices are a stop and a start on
   one day, it's a one-day job, with a hire and a departure, and is in no month's stock. If they're an overlap,
   just the overlap's days are kept. There's a warning only once the job's real stop comes.
6. **Ids can decide which employer was renamed.** Twelve workers go from A to B in 2018, which the register calls
   `unrelated`, and start at C in 2024, all with no stops. A is renamed to C, and B's jobs stay open. If A's id
   is Z, then B is renamed instead. The totals are the same, but each employer's figures aren't.
7. **A late start at the new number is a seasonal recall.** A worker hired on 8 January, with no stop, is left
   behind by a renaming on 1 April and starts there on 3 May. That's a recall after 32 days away, though
   README.md's least is 60.
8. **An `unrelated` row with a mistyped id does nothing.** The link that it was meant to reject is made. Only a
   linking row that covers nobody brings a warning.
9. **A correction can't mend a bad date.** Revision 0 has 2024-02-30 and revision 1 has 2024-02-29. The run is
   refused with exit 1 until the old file is edited.
10. **Two stray quotes in an unused column swallow the rows between them.** One note is `"5 inch` and a later one
    is `pipe 5"`. That's valid CSV for one long cell, so the notices after the first, up to the second, are lost.
