// These tests run the real main on a simulated machine, for what all the commands share and for
// README.md's examples. The files in commands/ test one command or option each, with these helpers.
import time
import server/scenarios { CommandResult, run_command, write_file }
import ./calendar { date_text }
import ./economy { Economy }
import ./notices { Kind }

pub const notices_header = "notice,revision,kind,worker,employer,date"
pub const months_header = "month,opening,hires,departures,closing,recalls"
pub const histories_header = "worker,job,employer,first_day,last_day,began,ended,reported_stop"

pub const groups_header =
  "date,from,to,kind,workers,reported_stops,from_jobs,to_jobs,to_jobs_before"

pub const ignored_header = "notice,worker,employer,date,reason"
pub const matches_header = "from,to,kind,first,last,workers,outcome"

const notices_csv = """
  {notices_header}
  1,0,start,ann,"Mill, Ltd",2024-01-10
  2,0,stop,ann,"Mill, Ltd",2024-03-31
  3,0,stop,bob,farm,2024-02-29
  4,0,start,cat,farm,2024-01-01
  5,0,start,cat,farm,2024-03-01
  """

const farm: [u8] = embed "../examples/farm.csv"
pub const mill: [u8] = embed "../examples/mill.csv"
pub const sale: [u8] = embed "../examples/sale.csv"
pub const sale_register: [u8] = embed "../examples/register.csv"

// Each test begins with `notices_csv` in the file named `in`.
pub fn with_tool(scene: fn()) {
  scenarios.run(main, autostart: false, files: [("in", notices_csv)], scene)
}

pub fn printed(lines: Str) -> CommandResult { CommandResult { stdout: "{lines}\n" } }

// `count` is as in "2 notices".
pub fn ignored_warning(count: Str) -> Text {
  "realjobs: ignored {count}; `realjobs ignored` says which and why\n"
}

// The arguments of `Economy.file`, with a date for the day. So `(:start, 0, 12, …)` is for twelve
// workers, from w00 to w11.
pub type Filing = (Kind, Int, Int, Text, Text)

// Runs a command on a file of these notices.
pub fn run_on(command: Str, filings: [Filing]) -> CommandResult {
  var economy = Economy.new()
  for (kind, from, until, employer, date) in filings {
    day = (time.Date.parse(date) else panic("{date} isn't a date")).day_number()
    economy.file(kind, from, until, employer, day)
  }

  var text = "{notices_header}\n"
  for Notice { id, kind, worker, employer, day } in economy.notices {
    text.add("{id},0,{kind.name},{worker},{employer},{date_text(day)}\n")
  }

  write_file("filed", text)
  run_command("{command} filed")
}

// Writes the file named `register`.
pub fn write_register(rows: [Text]) {
  write_file("register", "from,to,kind,first,last\n" + rows.join("\n"))
}

test "bad input exits with 1, a missing file with 2, and neither prints a table" with scenarios {
  with_tool(() => {
    write_file("bad", "{notices_header}\n6,0,stop,,farm,2024-03-20\n")
    expect run_command("histories in bad")
      == CommandResult { exit_code: 1, stderr: "realjobs: bad: line 2: the worker is blank\n" }
    expect run_command("histories in x")
      == CommandResult { exit_code: 2, stderr: "realjobs: \"x\": no such file or folder\n" }
    expect run_command("histories").exit_code == 2
  })
}

test "two files that disagree on a notice's highest revision are refused" with scenarios {
  with_tool(() => {
    write_file(
      "notices",
      "{notices_header}\nn1,0,start,ann,mill,2024-01-08\nn1,1,start,ann,mill,2024-01-09\n",
    )
    write_file("fixes", "{notices_header}\nn1,1,start,ann,mill,2024-01-10\n")
    conflict = "line 2: notice n1 has another, different row with revision 1"
    expect run_command("months notices fixes")
      == CommandResult { exit_code: 1, stderr: "realjobs: fixes: {conflict}\n" }
  })
}

// Seven of the mill's eight workers stop on 28 June, and start at the works on 1 or 2 July.
const renumbering: List<Filing> = [
  (:start, 1, 9, "mill", "2024-01-01"),
  (:stop, 1, 9, "mill", "2024-06-28"),
  (:start, 1, 4, "works", "2024-07-01"),
  (:start, 4, 8, "works", "2024-07-02"),
]

test "a renumbering shows in each table" with scenarios {
  with_tool(() => {
    expect run_on("groups --min-group 6", renumbering) == printed("""
      {groups_header}
      2024-07-02,mill,works,renaming,7,7,8,7,0
      """)
    expect run_on("months --min-group 6 --from 2024-06", renumbering) == printed("""
      {months_header}
      2024-06,8,0,1,7,0
      2024-07,7,0,0,7,0
      """)
    expect run_on("histories --min-group 6", renumbering).stdout.lines()[1..3] == [
      "w01,1,mill,2024-01-01,2024-06-30,hire,transfer,2024-06-28",
      "w01,1,works,2024-07-01,,transfer,open,",
    ]
  })
}

test "each threshold can be changed, but never so that a handful is enough" with scenarios {
  with_tool(() => {
    for options in ["", "--min-group 6 --window 1", "--min-group 6 --max-gap 2"] {
      expect run_on("groups {options}", renumbering).stdout.lines().size == 1
    }

    expect run_on("groups --min-group 6 --min-share 90", renumbering).stdout.contains(",spin_off,")
    refused = run_on("groups --min-group 5", renumbering)
    expect refused.exit_code == 2 and refused.stderr.contains("a handful never links employers")
  })
}

test "the help says how --window counts, and gives its default" with scenarios {
  with_tool(() => {
    help = run_command("--help").stdout
    expect help.lines().any(
      line => line.contains("--window")
        and line.contains("both ends")
        and line.contains("32 by default")
    )
  })
}

test "the first example in README.md" with scenarios {
  with_tool(() => {
    write_file("farm", farm)
    expect run_command("months farm") == printed("""
      {months_header}
      2024-01,0,2,0,2,0
      2024-02,2,0,1,1,0
      2024-03,1,0,0,1,0
      2024-04,1,0,0,1,0
      2024-05,1,1,0,2,1
      """)
  })
}

test "the example in README.md, which has inferred endings" with scenarios {
  with_tool(() => {
    write_file("mill", mill)
    expect run_command("groups mill").stdout.lines()[1..]
      == ["2024-04-01,mill,mill-2024,renaming,11,10,12,11,0"]
    expect run_command("months mill --from 2024-03").stdout.lines()[1..]
      == ["2024-03,12,0,1,11,0", "2024-04,11,0,0,11,0", "2024-05,11,2,0,13,1"]
    expect run_command("histories mill").stdout.lines().last_items(6) == [
      "w11,1,mill,2024-01-08,2024-03-31,hire,inferred_from_transfer,",
      "w11,1,mill-2024,2024-04-01,,transfer,open,",
      "w12,1,mill,2024-01-08,2024-03-31,hire,inferred_from_closure,",
      "w13,1,mill,2024-01-08,2024-02-09,hire,stop,2024-02-09",
      "w13,2,mill-2024,2024-05-06,,recall,open,",
      "w14,1,mill-2024,2024-05-13,,hire,open,",
    ]
  })
}

test "the example of a register in README.md" with scenarios {
  with_tool(() => {
    write_file("sale", sale)
    write_file("register", sale_register)
    expect run_command("matches sale --register register").stdout.lines()[1..] == [
      "packer,mill,unrelated,2024-01-01,2029-12-31,0,kept_apart",
      "mill,packer,spin_off,2024-04-01,2024-04-30,6,linked",
    ]
    expect run_command("groups sale --register register")
      == printed("{groups_header},decided_by\n2024-04-01,mill,packer,spin_off,6,6,10,10,4,register")
    expect run_command("months sale --from 2024-03").stdout.lines()[1..]
      == ["2024-03,14,0,5,9,0", "2024-04,9,6,1,14,0"]
    expect run_command("months sale --from 2024-03 --register register").stdout.lines()[1..]
      == ["2024-03,14,0,0,14,0", "2024-04,14,0,0,14,0"]
  })
}
