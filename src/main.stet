// The command line, and all the input and output.
import cli
import io
import system
import time { YearMonth }
import unicode
import ./calendar { Days, Period }
import ./counts { Counts }
import ./criteria { Criteria, GroupSize, Majority, Window }
import ./history { History }
import ./input
import ./months
import ./notices { Inbox, Notice }
import ./register { Register }
import ./repair { Repaired }
import ./tables

// Builds job histories from CSV files of payroll notices, and prints a CSV table.
// The files need the columns notice, revision, kind (start, stop or cancel), worker, employer and
// date.
data Options {
  // a CSV file of links to confirm or reject, with the columns from, to, kind, first and last
  register: cli.File?,
  // the fewest workers who make a large group
  min_group: GroupSize = criteria.default_min_group,
  // a group's workers all start in a stretch of this many days, with both ends counted
  window: Window = criteria.default_window,
  // the percentage of an employer's jobs that a group needs to be its workforce
  min_share: Majority = criteria.default_min_share,
  // the longest break or overlap that doesn't end a job, in days
  max_gap: Days = criteria.default_max_gap,
  // the fewest days away before a seasonal recall
  min_off_season: Days = criteria.default_min_off_season,
  // the most days away before a seasonal recall
  max_off_season: Days = criteria.default_max_off_season,
  command: Command,
}
  where min_off_season <= max_off_season, "--min-off-season is above --max-off-season",
    register is not none or command is not :matches(_), "matches needs --register"

type Command =
  | months(files: Files, Scope)  // each month's jobs, hires, departures and recalls
  | histories(files: Files)      // each worker's repaired spells
  | groups(files: Files)         // each large group that moved together, and what it was
  | ignored(files: Files)        // the notices that fit no spell
  | matches(files: Files)        // what came of each row of the register

data Scope {
  from: YearMonth?,  // the first month to print, in place of the earliest notice's
  to: YearMonth?,    // the last month to print, in place of the latest notice's
  employer: Text?,   // count this employer's jobs alone
} where is_in_order(from, to), "--from is after --to"

fn is_in_order(from: YearMonth?, to: YearMonth?) -> Bool {
  not (from is some(first) and to is some(last) and first > last)
}

type Files = List<cli.File> where it.size > 0

Options is cli.Cli { command as "COMMAND" }

Scope is cli.Cli {
  from as "--from YYYY-MM", to as "--to YYYY-MM", employer as "--employer ID"
}

// Why there's no table for the employer that was asked for.
data NoTable { reason: Text }

fn Options.criteria(self) -> Criteria {
  Criteria {
    min_group: @min_group,
    window: @window,
    min_share: @min_share,
    max_gap: @max_gap,
    min_off_season: @min_off_season,
    max_off_season: @max_off_season,
  }
}

fn read_notices(files: [cli.File]) -> List<Notice> {
  var inbox = Inbox.new()
  for file in files { inbox.read(file.text(), io.read_text(file.path())) }
  inbox.into_notices()
}

fn read_register(given: cli.File?) -> Register {
  file = given else return Register.empty()
  Register.read(file.text(), io.read_text(file.path()))
}

// Zeros for a mistyped id would look like an answer. No notice has a blank one.
fn chosen_employer(command: Command, all_notices: [Notice]) -> Text? {
  :months(_, scope) = command else return none
  id = unicode.trim(try scope.employer)
  if not all_notices.any(notice => notice.employer == id) {
    fail NoTable { reason: "no notice that counts has the employer \"{id}\"" }
  }

  id
}

fn count_months(history: History, employer: Text?, chosen: [YearMonth]) -> List<Counts> {
  periods = chosen.map(month => months.period(month))
  id = employer else return counts.count(history, periods)
  counts.count_employer(history, id, periods) catch e {
    jobs = e.net_transfers.abs().with_noun("job", "jobs")
    direction = if e.net_transfers > 0 { "into" } else { "out of" }
    fail NoTable {
      reason: "{chosen[e.at]} wouldn't add up, since reorganizations moved a net {jobs} {direction} "
        + "\"{id}\" with no hire or departure; see `realjobs groups`, or leave that month out with "
        + "--from or --to",
    }
  }
}

fn run(options: Options) {
  (:months(files, _) | :histories(files) | :groups(files) | :ignored(files) | :matches(files)) =
    options.command
  register = read_register(options.register)
  all_notices = read_notices(files)
  employer = chosen_employer(options.command, all_notices)
  span = Period.around(all_notices.map(notice => notice.day))
  Repaired { history, findings, matches, ignored } =
    repair.repair(all_notices, options.criteria(), register)
  io.with_stdout(add => match options.command {
    :months(_, scope) => {
      chosen = months.choose(span, scope.from, scope.to)
      tables.write_months(chosen, count_months(history, employer, chosen), add)
    }
    :histories(_) => tables.write_histories(history, add)
    :groups(_) => tables.write_groups(findings, has_register: options.register is not none, add)
    :ignored(_) => tables.write_ignored(ignored, add)
    :matches(_) => tables.write_matches(matches, add)
  })

  if not ignored.is_empty() and options.command is not :ignored(_) {
    count = ignored.size.with_noun("notice", "notices")
    io.print_error("realjobs: ignored {count}; `realjobs ignored` says which and why")
  }

  too_few = matches.count(found => found.outcome is :too_few)
  if too_few > 0 and options.command is not :matches(_) {
    count = too_few.with_noun("register row", "register rows")
    io.print_error("realjobs: {count} covered too few workers; `realjobs matches` says which")
  }
}

fn report_error(exit_code: u8, message: Str) -> u8 {
  io.report(exit_code, "realjobs: {system.unquoted_line(message)}")
}

fn main() -> u8 {
  options = cli.read<Options>("realjobs") catch e { return cli.report(e) }
  run(options) catch e {
    return match e {
      input.BadInput(bad) => report_error(1, bad.message())
      NoTable(refusal) => report_error(2, refusal.reason)
      io.Error(failure) => report_error(2, "{failure}")
    }
  }

  0
}
