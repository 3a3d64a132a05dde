# Reviews

## 2027-01-09, at 6c8f648
Three bugs: one of speed, and two where the program and README.md are a day apart.

**Tried,** all on the built program:
- Odd files: a byte-order mark, CR and CRLF, quotes, blank lines, bad UTF-8, years 0000 and 9999, one file
  twice, one cut short, a link, a pipe, the program's own output, a full disk, and odd options.
- About 45 economies made by hand, at the edges of the rules and where two meet.
- 12,000 random small economies, half with a register. None panicked or depended on the order of rows. Each
  employer's table, or the month and number in its refusal, matched a recount from `histories`.
- Up to 1.8 million rows of placeholder ids, a growing agency, rotating crews and day workers.

### Bug 1: a pool of day workers takes minutes
A thousand casual staff each work one day in four, for any of 50 employers. No notice is missing.

    import datetime as dt, random, sys
    rng, first = random.Random(1), dt.date(2015, 1, 1)
    print("notice,revision,kind,worker,employer,date")
    for w in range(1000):
        for d in range(w % 4, 365 * int(sys.argv[1]), 4):  # the argument is the number of years
            e = rng.randrange(50)
            for kind in "start", "stop":
                print(f"{kind}{w}-{d},0,{kind},w{w},e{e},{first + dt.timedelta(d)}")

| Years | Rows | `months` | `months --min-group 1001`, which prints the same table |
|-|-|-|-|
| 1 | 182,500 | 3.5 s | 0.4 s |
| 2 | 365,000 | 18 s | 0.8 s |
| 5 | 912,500 | 125 s | 3.3 s |
| 10 | 1,825,000 | 519 s | 7.8 s |

It should take seconds. README.md gives 6 seconds for 3.9 million rows, and its two warnings don't account
for this. The last column has the same long careers. And groups are said to cost time only if there are
thousands between the same two employers, while the two-year file has at most 15, of 24,967 `job_changes`.

### Bug 2: a stop notice 14 days after the move hides a renaming
Twelve workers start at A on 2020-01-01, start at B on 2024-04-01, and have stops from A dated 2024-04-15.

This should be a `renaming`, with no hire or departure, since README.md asks for "a stop notice within 14
days of the move". The same dates at one employer do make one job. The program finds no group, and April has
12 hires and 12 departures, with no warning. Stops dated 04-14 link, and so do stops dated 03-17, which is
15 days before the start.

### Bug 3: starts that are 31 days apart aren't "within 31 days of each other"
Twelve workers start at A on 2020-01-01. Six stop on 2024-02-29 and start at B on 03-01. The other six stop
on 03-31 and start at B on 04-01.

By README.md, that's a group of 12 and a `renaming`. The program finds no group, and counts 12 departures
and 12 hires, with no warning. If the second six move a day earlier, it's a `renaming`.

Tests hold the program to both of these edges, so for bugs 2 and 3 the owner may prefer to change the words.

### For the owner to decide
Each of these follows a rule in README.md or NOTES.md, but could hurt. None gives a warning unless it says so.

1. **One open contract breaks a whole chain of overlaps.** Someone starts on 2021-01-01, and each year has a
   new start on 30 December and a stop on the 31st, through 2023. They're still employed, but the program
   shows three two-day recalls, four departures, and no job since 2021 apart from those days. README.md's
   limit suggests that only the last overlap would be missed, as both contracts of the others have stopped.
2. **Old missing stops hide a merger.** All 100 staff of A move to a going firm, with stop notices. Another
   26 left eight years before, with none. It's `job_changes`, with 100 hires and 100 departures. Such jobs
   pile up over the years, and README.md's limits don't mention it.
3. **One late stop doubles a workforce.** 99 of 100 move to a new number with no stops, and the last has a
   stop 29 days later. It's `unconfirmed`, and `months` counts 198 jobs from then on. A stop dated
   9999-12-31, which some payrolls use for "no end", does the same, and runs the table to that year.
4. **Second jobs can end a quiet firm.** Its 12 staff work elsewhere for April, or on two single days a week
   apart for two other employers. Either is taken as a renaming, and all 12 first jobs vanish.
5. **One missing stop swallows a day worker's later jobs.** After a start in 2020 with no stop, one-day jobs
   there in 2021 and 2022 are no hires, and the job is open for good.
6. **A recall needs no absence if the stop is missing.** Starts at one employer on 1 January and 1 April give
   a departure on 31 March, and a seasonal recall the next day.
7. **A missing start is treated in two ways.** A first stop with no start adds a job to every earlier month.
   A second season's stop with no start is ignored, with a warning, and that season isn't counted.
8. **`--employer` refuses the default table of any employer that was reorganized.** That's the open question
   in NOTES.md. The ticket asks for the same months as without the option.
9. **A linking row with a long period erases seasons.** A `renaming` row from September to June turns 20
   seasonal departures and recalls into jobs that last all winter. One ordinary job changer in such a period
   is likewise employed through nine months away.
10. **The register can't link two quick renamings if the first's stops are late.** A becomes B on 1 April,
    with stops dated 30 June, and B becomes C on 1 May. The first row is `too_few`, with a warning, though
    its period has those stops. The 12 jobs are counted twice until 30 June.
11. **A file that's cut inside its last cell is accepted,** if that cell is an id. A stop at `mill` becomes
    one at `mi`, which leaves the real job open and adds an old one.

README.md's other limits are as it says: alternating crews, jobs left behind, an early mover, a placeholder
id, and a `merger` row for a division.
