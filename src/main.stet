// The command line, and all the input and output.
import cli
import io
import system
import time { YearMonth }
import ./calendar { Days, Period }
import ./counts
import ./criteria { Criteria, GroupSize, Majority, Window }
import ./input
import ./months
import ./notices { Inbox, Notice }
import ./register { Register }
import ./repair { Repaired }
import ./tables

// Builds job histories from CSV files of payroll notices, and prints a CSV table.
// The files need the columns notice, revision, kind (start, stop or cancel), worker, employer and
// date.
data Options {
  // a CSV file of links to confirm or reject, with the columns from, to, kind, first and last
  register: cli.File?,
  // the fewest workers who make a large group
  min_group: GroupSize = criteria.default_min_group,
  // a group's workers all start within this many days
  window: Window = criteria.default_window,
  // the percentage of an employer's jobs that a group needs to be its workforce
  min_share: Majority = criteria.default_min_share,
  // the longest break or overlap that doesn't end a job, in days
  max_gap: Days = criteria.default_max_gap,
  // the fewest days away before a seasonal recall
  min_off_season: Days = criteria.default_min_off_season,
  // the most days away before a seasonal recall
  max_off_season: Days = criteria.default_max_off_season,
  command: Command,
}
  where min_off_season <= max_off_season, "--min-off-season is above --max-off-season",
    register is not none or command is not :matches(_), "matches needs --register"

type Command =
  | months(files: Files, Range)  // each month's jobs, hires, departures and recalls
  | histories(files: Files)      // each worker's repaired spells
  | groups(files: Files)         // each large group that moved together, and what it was
  | ignored(files: Files)        // the notices that fit no spell
  | matches(files: Files)        // what came of each row of the register

data Range {
  from: YearMonth?,  // the first month to print, in place of the earliest notice's
  to: YearMonth?,    // the last month to print, in place of the latest notice's
} where is_in_order(from, to), "--from is after --to"

fn is_in_order(from: YearMonth?, to: YearMonth?) -> Bool {
  not (from is some(first) and to is some(last) and first > last)
}

type Files = List<cli.File> where it.size > 0

Options is cli.Cli { command as "COMMAND" }
Range is cli.Cli { from as "--from YYYY-MM", to as "--to YYYY-MM" }

fn Options.criteria(self) -> Criteria {
  Criteria {
    min_group: @min_group,
    window: @window,
    min_share: @min_share,
    max_gap: @max_gap,
    min_off_season: @min_off_season,
    max_off_season: @max_off_season,
  }
}

fn read_notices(files: [cli.File]) -> List<Notice> {
  var inbox = Inbox.new()
  for file in files { inbox.read(file.text(), io.read_text(file.path())) }
  inbox.into_notices()
}

fn read_register(given: cli.File?) -> Register {
  file = given else return Register.empty()
  Register.read(file.text(), io.read_text(file.path()))
}

fn run(options: Options) {
  (:months(files, _) | :histories(files) | :groups(files) | :ignored(files) | :matches(files)) =
    options.command
  register = read_register(options.register)
  all_notices = read_notices(files)
  span = Period.around(all_notices.map(notice => notice.day))
  Repaired { history, findings, matches, ignored } =
    repair.repair(all_notices, options.criteria(), register)
  io.with_stdout(add => match options.command {
    :months(_, range) => {
      chosen = months.choose(span, range.from, range.to)
      periods = chosen.map(month => months.period(month))
      tables.write_months(chosen, counts.count(history, periods), add)
    }
    :histories(_) => tables.write_histories(history, add)
    :groups(_) => tables.write_groups(findings, has_register: options.register is not none, add)
    :ignored(_) => tables.write_ignored(ignored, add)
    :matches(_) => tables.write_matches(matches, add)
  })

  if not ignored.is_empty() and options.command is not :ignored(_) {
    count = ignored.size.with_noun("notice", "notices")
    io.print_error("realjobs: ignored {count}; `realjobs ignored` says which and why")
  }

  too_few = matches.count(found => found.outcome is :too_few)
  if too_few > 0 and options.command is not :matches(_) {
    count = too_few.with_noun("register row", "register rows")
    io.print_error("realjobs: {count} covered too few workers; `realjobs matches` says which")
  }
}

fn report_error(exit_code: u8, message: Str) -> u8 {
  io.report(exit_code, "realjobs: {system.unquoted_line(message)}")
}

fn main() -> u8 {
  options = cli.read<Options>("realjobs") catch e { return cli.report(e) }
  run(options) catch e {
    return match e {
      input.BadInput(bad) => report_error(1, bad.message())
      io.Error(failure) => report_error(2, "{failure}")
    }
  }

  0
}
