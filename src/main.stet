// The command line, and all the input and output.
import cli
import io
import system
import time { YearMonth }
import ./calendar { Days }
import ./counts
import ./history { History }
import ./months
import ./notices { Notice, Register }
import ./pairing
import ./tables

// Builds job histories from CSV files of payroll notices, and prints a CSV table.
// The files need the columns notice, revision, kind (start, stop or cancel), worker, employer and
// date.
data Options {
  max_gap: Days = 14,  // the longest break, in days, that doesn't end a job
  command: Command,
}

type Command =
  | months(files: Files, Range)  // each month's jobs, hires and departures
  | histories(files: Files)      // each worker's repaired spells
  | ignored(files: Files)        // the notices that fit no spell

data Range {
  from: YearMonth?,  // the first month to print, in place of the earliest notice's
  to: YearMonth?,    // the last month to print, in place of the latest notice's
} where is_in_order(from, to), "--from is after --to"

fn is_in_order(from: YearMonth?, to: YearMonth?) -> Bool {
  not (from is some(first) and to is some(last) and first > last)
}

type Files = List<cli.File> where it.size > 0

Options is cli.Cli { command as "COMMAND" }
Range is cli.Cli { from as "--from YYYY-MM", to as "--to YYYY-MM" }

fn read_notices(files: [cli.File]) -> List<Notice> {
  var register = Register.new()
  for file in files { register.read(file.text(), io.read_text(file.path())) }
  register.into_notices()
}

fn run(options: Options) {
  (:months(files, _) | :histories(files) | :ignored(files)) = options.command
  all_notices = read_notices(files)
  span = months.span(all_notices)
  pairing.Paired { spells, ignored } = pairing.pair(all_notices, options.max_gap)
  repaired = History.new(spells)
  io.with_stdout(add => match options.command {
    :months(_, range) => {
      chosen = months.choose(span, range.from, range.to)
      periods = chosen.map(month => months.period(month))
      tables.write_months(chosen, counts.count(repaired, periods), add)
    }
    :histories(_) => tables.write_histories(repaired, add)
    :ignored(_) => tables.write_ignored(ignored, add)
  })

  if not ignored.is_empty() and options.command is not :ignored(_) {
    count = ignored.size.with_noun("notice", "notices")
    io.print_error("realjobs: ignored {count}; `realjobs ignored` says which and why")
  }
}

fn report_error(exit_code: u8, message: Str) -> u8 {
  io.report(exit_code, "realjobs: {system.unquoted_line(message)}")
}

fn main() -> u8 {
  options = cli.read<Options>("realjobs") catch e { return cli.report(e) }
  run(options) catch e {
    return match e {
      notices.BadInput(bad) => report_error(1, bad.message())
      io.Error(failure) => report_error(2, "{failure}")
    }
  }

  0
}
