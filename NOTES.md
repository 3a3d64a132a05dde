# Notes

## Open questions
- **How many is a handful, and how large is a large group?** SPEC.md doesn't say. A handful is five
  or fewer, and no option can link employers on so few. A large group is ten or more by default.
- **Is a seasonal recall a hire?** The balance in SPEC.md has no term for recalls, so they're counted
  among the hires, and shown again in a column of their own.
- **When did a job with no stop notice end?** Only when other notices show that it did. A start at an
  unrelated employer doesn't, since people hold two jobs, so such a job stays open.

## Rules that must always hold
1. Each month's opening jobs plus hires minus departures equal its closing jobs, and the next month
   opens with those.
2. A transfer that's recognized as a reorganization creates no hire and no departure.
3. A handful of workers moving together never links two employers.
4. Only the latest revision of a notice counts, and the order of rows and files changes no figure.
5. Nobody's job is counted twice: a worker's spells at one employer never overlap, and nor do the
   spells of one job.
6. No notice is dropped, and no ending is made up, without the output saying so.
