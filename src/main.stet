// The command line, and all the input and output.
import cli
import io
import system
import ./calendar { Days }
import ./notices { Notice, Register }
import ./pairing
import ./tables

// Builds job histories from CSV files of payroll notices, and prints a CSV table.
// The files need the columns notice, revision, kind (start, stop or cancel), worker, employer and
// date.
data Options {
  max_gap: Days = 14,  // the longest break, in days, that doesn't end a job
  command: Command,
}

type Command =
  | histories(files: Files)  // each worker's repaired spells
  | ignored(files: Files)    // the notices that fit no spell

type Files = List<cli.File> where it.size > 0

Options is cli.Cli { command as "COMMAND" }

fn read_notices(files: [cli.File]) -> List<Notice> {
  var register = Register.new()
  for file in files { register.read(file.text(), io.read_text(file.path())) }
  register.into_notices()
}

fn run(options: Options) {
  (:histories(files) | :ignored(files)) = options.command
  paired = pairing.pair(read_notices(files), options.max_gap)
  io.with_stdout(add => match options.command {
    :histories(_) => tables.write_histories(paired.spells, add)
    :ignored(_) => tables.write_ignored(paired.ignored, add)
  })

  if not paired.ignored.is_empty() and options.command is not :ignored(_) {
    count = paired.ignored.size.with_noun("notice", "notices")
    io.print_error("realjobs: ignored {count}; `realjobs ignored` says which and why")
  }
}

fn report_error(exit_code: u8, message: Str) -> u8 {
  io.report(exit_code, "realjobs: {system.unquoted_line(message)}")
}

fn main() -> u8 {
  options = cli.read<Options>("realjobs") catch e { return cli.report(e) }
  run(options) catch e {
    return match e {
      notices.BadInput(bad) => report_error(1, bad.message())
      io.Error(failure) => report_error(2, "{failure}")
    }
  }

  0
}
