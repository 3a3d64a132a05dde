// These tests run the real main on a simulated machine.
import time
import server/scenarios { CommandResult, run_command, write_file }
import ./calendar { date_text }
import ./economy { Economy }
import ./notices { Kind }

pub const notices_header = "notice,revision,kind,worker,employer,date"
pub const months_header = "month,opening,hires,departures,closing,recalls"
pub const histories_header = "worker,job,employer,first_day,last_day,began,ended,reported_stop"

pub const groups_header =
  "date,from,to,kind,workers,reported_stops,from_jobs,to_jobs,to_jobs_before"

pub const ignored_header = "notice,worker,employer,date,reason"
pub const matches_header = "from,to,kind,first,last,workers,outcome"

const notices_csv = """
  {notices_header}
  1,0,start,ann,"Mill, Ltd",2024-01-10
  2,0,stop,ann,"Mill, Ltd",2024-03-31
  3,0,stop,bob,farm,2024-02-29
  4,0,start,cat,farm,2024-01-01
  5,0,start,cat,farm,2024-03-01
  """

fn with_tool(scene: fn()) {
  scenarios.run(main, autostart: false, files: [("in", notices_csv)], scene)
}

fn printed(lines: Str) -> CommandResult { CommandResult { stdout: "{lines}\n" } }

// `count` is as in "2 notices".
fn ignored_warning(count: Str) -> Text {
  "realjobs: ignored {count}; `realjobs ignored` says which and why\n"
}

// The arguments of `Economy.file`, with a date for the day. So `(:start, 0, 12, …)` is for twelve
// workers, from w00 to w11.
type Filing = (Kind, Int, Int, Text, Text)

// Runs a command on a file of these notices.
fn run_on(command: Str, filings: [Filing]) -> CommandResult {
  var economy = Economy.new()
  for (kind, from, until, employer, date) in filings {
    day = (time.Date.parse(date) else panic("{date} isn't a date")).day_number()
    economy.file(kind, from, until, employer, day)
  }

  var text = "{notices_header}\n"
  for Notice { id, kind, worker, employer, day } in economy.notices {
    text.add("{id},0,{kind.name},{worker},{employer},{date_text(day)}\n")
  }

  write_file("filed", text)
  run_command("{command} filed")
}

// Writes the file named `register`.
fn write_register(rows: [Text]) {
  write_file("register", "from,to,kind,first,last\n" + rows.join("\n"))
}

test "histories lists the spells, with corrections from a second file" with scenarios {
  with_tool(() => {
    write_file("fixes", "{notices_header}\n3,1,stop,bob,farm,2024-02-20\n")
    expect run_command("histories in fixes") == printed("""
      {histories_header}
      ann,1,"Mill, Ltd",2024-01-10,2024-03-31,hire,stop,2024-03-31
      bob,1,farm,,2024-02-20,unknown,stop,2024-02-20
      cat,1,farm,2024-01-01,2024-02-29,hire,inferred_from_restart,
      cat,2,farm,2024-03-01,,hire,open,
      """)
  })
}

test "months covers the notices' months, or those that are asked for" with scenarios {
  with_tool(() => {
    expect run_command("months in") == printed("""
      {months_header}
      2024-01,1,2,0,3,0
      2024-02,3,0,2,1,0
      2024-03,1,1,1,1,0
      """)
    expect run_command("months in --from 2024-03 --to 2024-04")
      == printed("{months_header}\n2024-03,1,1,1,1,0\n2024-04,1,0,0,1,0")
    expect run_command("months in --from 2024-04") == printed(months_header)
    expect run_command("months in --from 2024-04 --to 2024-03").exit_code == 2

    write_file("empty", "{notices_header}\n")
    expect run_command("months empty") == printed(months_header)
  })
}

test "a recall shows in the months and the histories" with scenarios {
  with_tool(() => {
    write_file("june", "{notices_header}\n6,0,start,bob,farm,2024-06-01\n")
    expect run_command("months in june").stdout.ends_with("\n2024-06,1,1,0,2,1\n")
    expect run_command("histories in june").stdout
      .contains("\nbob,2,farm,2024-06-01,,recall,open,\n")
    for option in ["--min-off-season 93", "--max-off-season 91"] {
      expect run_command("months in june {option}").stdout.ends_with("\n2024-06,1,1,0,2,0\n")
    }

    expect run_command("months in --max-off-season 59").exit_code == 2
  })
}

test "a notice that's ignored is listed, and the other commands warn of it" with scenarios {
  with_tool(() => {
    write_file("late", "{notices_header}\n6,0,stop,bob,farm,2024-03-20\n")
    expect run_command("ignored in late") == printed("""
      {ignored_header}
      6,bob,farm,2024-03-20,repeated_stop
      """)
    expect run_command("histories in late").stderr == ignored_warning("1 notice")
  })
}

test "bad input exits with 1, a missing file with 2, and neither prints a table" with scenarios {
  with_tool(() => {
    write_file("bad", "{notices_header}\n6,0,stop,,farm,2024-03-20\n")
    expect run_command("histories in bad")
      == CommandResult { exit_code: 1, stderr: "realjobs: bad: line 2: the worker is blank\n" }
    expect run_command("histories in x")
      == CommandResult { exit_code: 2, stderr: "realjobs: \"x\": no such file or folder\n" }
    expect run_command("histories").exit_code == 2
  })
}

// Seven of the mill's eight workers stop on 28 June, and start at the works on 1 or 2 July.
const renumbering: List<Filing> = [
  (:start, 1, 9, "mill", "2024-01-01"),
  (:stop, 1, 9, "mill", "2024-06-28"),
  (:start, 1, 4, "works", "2024-07-01"),
  (:start, 4, 8, "works", "2024-07-02"),
]

test "a renumbering shows in each table" with scenarios {
  with_tool(() => {
    expect run_on("groups --min-group 6", renumbering) == printed("""
      {groups_header}
      2024-07-02,mill,works,renaming,7,7,8,7,0
      """)
    expect run_on("months --min-group 6 --from 2024-06", renumbering) == printed("""
      {months_header}
      2024-06,8,0,1,7,0
      2024-07,7,0,0,7,0
      """)
    expect run_on("histories --min-group 6", renumbering).stdout.lines()[1..3] == [
      "w01,1,mill,2024-01-01,2024-06-30,hire,transfer,2024-06-28",
      "w01,1,works,2024-07-01,,transfer,open,",
    ]
  })
}

test "each threshold can be changed, but never so that a handful is enough" with scenarios {
  with_tool(() => {
    for options in ["", "--min-group 6 --window 1", "--min-group 6 --max-gap 2"] {
      expect run_on("groups {options}", renumbering).stdout.lines().size == 1
    }

    expect run_on("groups --min-group 6 --min-share 90", renumbering).stdout.contains(",spin_off,")
    refused = run_on("groups --min-group 5", renumbering)
    expect refused.exit_code == 2 and refused.stderr.contains("a handful never links employers")
  })
}

const mill: [u8] = embed "../examples/mill.csv"

test "the example in README.md, which has inferred endings" with scenarios {
  with_tool(() => {
    write_file("mill", mill)
    expect run_command("groups mill").stdout.lines()[1..]
      == ["2024-04-01,mill,mill-2024,renaming,11,10,12,11,0"]
    expect run_command("months mill --from 2024-03").stdout.lines()[1..]
      == ["2024-03,12,0,1,11,0", "2024-04,11,0,0,11,0", "2024-05,11,2,0,13,1"]
    expect run_command("histories mill").stdout.lines().last_items(6) == [
      "w11,1,mill,2024-01-08,2024-03-31,hire,inferred_from_transfer,",
      "w11,1,mill-2024,2024-04-01,,transfer,open,",
      "w12,1,mill,2024-01-08,2024-03-31,hire,inferred_from_closure,",
      "w13,1,mill,2024-01-08,2024-02-09,hire,stop,2024-02-09",
      "w13,2,mill-2024,2024-05-06,,recall,open,",
      "w14,1,mill-2024,2024-05-13,,hire,open,",
    ]
  })
}

test "a firm is merged into its buyer, though a third of its staff work there already"
    with scenarios {
  with_tool(() => {
    expect run_on("groups", [
      (:start, 1, 16, "A", "2020-01-01"),
      (:start, 11, 31, "B", "2020-01-01"),
      (:stop, 1, 16, "A", "2024-03-31"),
      (:start, 1, 11, "B", "2024-04-01"),
    ])
      == printed("""
        {groups_header}
        2024-04-01,A,B,merger,10,10,10,30,20
        """)
  })
}

test "two firms that share staff merge under a new number, with no hires" with scenarios {
  with_tool(() => {
    expect run_on("months --from 2024-03", [
      (:start, 1, 16, "A", "2020-01-01"),
      (:start, 11, 31, "B", "2020-01-01"),
      (:stop, 1, 16, "A", "2024-03-31"),
      (:stop, 11, 31, "B", "2024-03-31"),
      (:start, 1, 31, "N", "2024-04-01"),
    ])
      == printed("""
        {months_header}
        2024-03,35,0,5,30,0
        2024-04,30,0,0,30,0
        """)
  })
}

test "a shared job counts if it stops late or never, or its worker leaves the buyer"
    with scenarios {
  with_tool(() => {
    expect run_on("groups", [
      (:start, 1, 15, "A", "2020-01-01"),
      (:start, 11, 31, "B", "2020-01-01"),
      (:stop, 1, 11, "A", "2024-03-31"),
      (:start, 1, 11, "B", "2024-04-01"),
      (:stop, 11, 12, "A", "2024-04-15"),
      (:stop, 12, 13, "A", "2024-04-16"),
      (:stop, 14, 15, "A", "2024-03-31"),
      (:stop, 14, 15, "B", "2024-03-31"),
    ])
      == printed("""
        {groups_header}
        2024-04-01,A,B,job_changes,10,10,13,29,20
        """)
  })
}

test "second jobs are no renaming if the first employer later files a stop" with scenarios {
  with_tool(() => {
    expect run_on("months --from 2024-06", [
      (:start, 1, 13, "A", "2020-01-01"),
      (:start, 1, 11, "F", "2024-06-01"),
      (:stop, 1, 11, "F", "2024-06-30"),
      (:stop, 12, 13, "A", "2024-06-16"),
    ])
      == printed("""
        {months_header}
        2024-06,12,10,11,11,0
        """)
  })
}

test "a renaming stands if the later stop is ignored, and just half the jobs are brief"
    with scenarios {
  with_tool(() => {
    result = run_on("groups", [
      (:start, 1, 13, "A", "2020-01-01"),
      (:start, 1, 11, "N", "2024-06-01"),
      (:stop, 12, 13, "A", "2024-06-15"),
      (:stop, 12, 13, "A", "2024-09-30"),
      (:stop, 1, 6, "N", "2024-06-15"),
      (:stop, 6, 7, "N", "2024-06-16"),
    ])
    expected = printed("""
      {groups_header}
      2024-06-01,A,N,renaming,10,0,12,10,0
      """)
    expect result == CommandResult { ..expected, stderr: ignored_warning("1 notice") }
  })
}

test "a quiet firm isn't renamed when all its staff work one election day" with scenarios {
  with_tool(() => {
    expect run_on("groups", [
      (:start, 1, 13, "A", "2020-01-01"),
      (:start, 1, 13, "poll", "2024-06-09"),
      (:stop, 1, 13, "poll", "2024-06-09"),
    ])
      == printed("""
        {groups_header}
        2024-06-09,A,poll,unconfirmed,12,0,12,12,0
        """)
  })
}

test "a staff that only passes through a number is linked, with no stop notices" with scenarios {
  with_tool(() => {
    expect run_on("groups", [
      (:start, 1, 13, "A", "2020-01-01"),
      (:start, 1, 13, "B", "2024-06-01"),
      (:stop, 1, 13, "B", "2024-06-07"),
      (:start, 1, 13, "C", "2024-06-08"),
    ])
      == printed("""
        {groups_header}
        2024-06-01,A,B,renaming,12,0,12,12,0
        2024-06-08,B,C,renaming,12,12,12,12,0
        """)
  })
}

test "contracts that overlap briefly are one job, if a stop is left over" with scenarios {
  with_tool(() => {
    result = run_on("histories", [
      (:start, 1, 6, "A", "2024-01-01"),
      (:start, 1, 2, "A", "2024-06-29"),
      (:start, 2, 3, "A", "2024-03-17"),
      (:stop, 2, 3, "A", "2024-03-31"),
      (:start, 2, 3, "A", "2024-06-30"),
      (:start, 2, 3, "A", "2024-09-28"),
      (:stop, 2, 3, "A", "2024-09-30"),
      (:start, 3, 4, "A", "2024-06-15"),
      (:start, 4, 6, "A", "2024-06-29"),
      (:stop, 1, 6, "A", "2024-06-30"),
      (:stop, 5, 6, "A", "2024-06-30"),
      (:stop, 1, 4, "A", "2024-12-31"),
    ])
    expected = printed("""
      {histories_header}
      w01,1,A,2024-01-01,2024-12-31,hire,stop,2024-12-31
      w02,1,A,2024-01-01,2024-12-31,hire,stop,2024-12-31
      w03,1,A,2024-01-01,2024-06-14,hire,inferred_from_restart,
      w03,2,A,2024-06-15,2024-06-30,recall,stop,2024-06-30
      w04,1,A,2024-01-01,2024-06-28,hire,inferred_from_restart,
      w04,2,A,2024-06-29,2024-06-30,recall,stop,2024-06-30
      w05,1,A,2024-01-01,2024-06-28,hire,inferred_from_restart,
      w05,2,A,2024-06-29,2024-06-30,recall,stop,2024-06-30
      """)
    expect result == CommandResult { ..expected, stderr: ignored_warning("2 notices") }
  })
}

const too_few_warning =
  "realjobs: 1 register row covered too few workers; `realjobs matches` says which\n"

test "groups says who decided each, if there's a register" with scenarios {
  with_tool(() => {
    write_register(["E,F,renaming,2024-06-30,2024-08-31", "A,B,spin_off,2024-04-01,2024-05-31"])
    expect run_on("groups --register register", [
      (:start, 1, 16, "A", "2020-01-01"),
      (:start, 21, 29, "B", "2020-01-01"),
      (:stop, 1, 5, "A", "2024-03-31"),
      (:start, 1, 6, "B", "2024-04-01"),
      (:start, 6, 7, "B", "2024-05-20"),
      (:start, 16, 17, "A", "2024-09-02"),
      (:start, 31, 41, "C", "2020-01-01"),
      (:stop, 31, 41, "C", "2024-01-31"),
      (:start, 31, 41, "D", "2024-02-01"),
      (:start, 41, 47, "E", "2020-01-01"),
      (:stop, 41, 47, "E", "2024-06-30"),
      (:start, 41, 47, "F", "2024-08-14"),
    ])
      == printed("""
        {groups_header},decided_by
        2024-02-01,C,D,renaming,10,10,10,10,0,notices
        2024-04-01,A,B,spin_off,6,4,15,14,8,register
        2024-08-14,E,F,renaming,6,6,6,6,0,register
        """)
    write_register([])
    expect run_on("groups --register register", []) == printed("{groups_header},decided_by")
  })
}

test "a firm that the register merges into two is closed, and its staff recalled" with scenarios {
  with_tool(() => {
    write_register(["A,B,merger,2024-04-01,2024-04-01", "A,C,merger,2024-04-01,2024-04-01"])
    expect run_on("months --from 2024-03 --register register", [
      (:start, 1, 15, "A", "2020-01-01"),
      (:start, 21, 24, "B", "2020-01-01"),
      (:start, 31, 34, "C", "2020-01-01"),
      (:stop, 1, 13, "A", "2024-03-31"),
      (:start, 1, 7, "B", "2024-04-01"),
      (:start, 7, 13, "C", "2024-04-01"),
      (:stop, 14, 15, "A", "2024-01-31"),
      (:start, 14, 15, "C", "2024-05-06"),
    ])
      == printed("""
        {months_header}
        2024-03,19,0,1,18,0
        2024-04,18,0,0,18,0
        2024-05,18,1,0,19,1
        """)
  })
}

test "a row takes in the late stops and the leave in its period" with scenarios {
  with_tool(() => {
    write_register(["A,N,spin_off,2024-03-31,2024-05-31"])
    expect run_on("histories --register register", [
      (:start, 1, 12, "A", "2020-01-01"),
      (:stop, 1, 2, "A", "2024-03-31"),
      (:start, 1, 4, "N", "2024-04-01"),
      (:stop, 2, 3, "A", "2024-05-31"),
      (:stop, 3, 4, "A", "2024-06-01"),
      (:stop, 4, 5, "A", "2024-03-31"),
      (:start, 4, 6, "N", "2024-05-31"),
      (:stop, 5, 6, "A", "2024-03-30"),
      (:stop, 6, 7, "A", "2024-03-20"),
      (:start, 6, 7, "N", "2024-03-31"),
      (:stop, 7, 8, "A", "2024-05-31"),
      (:start, 7, 8, "N", "2024-06-01"),
      (:stop, 8, 10, "A", "2024-03-31"),
      (:start, 8, 10, "A", "2024-04-22"),
      (:stop, 8, 9, "A", "2024-04-26"),
      (:stop, 9, 10, "A", "2024-07-31"),
      (:start, 8, 10, "N", "2024-05-20"),
      (:start, 10, 11, "N", "2024-04-01"),
    ])
      == printed("""
        {histories_header}
        w01,1,A,2020-01-01,2024-03-31,hire,transfer,2024-03-31
        w01,1,N,2024-04-01,,transfer,open,
        w02,1,A,2020-01-01,2024-03-31,hire,transfer,2024-05-31
        w02,1,N,2024-04-01,,transfer,open,
        w03,1,A,2020-01-01,2024-06-01,hire,stop,2024-06-01
        w03,2,N,2024-04-01,,hire,open,
        w04,1,A,2020-01-01,2024-05-30,hire,transfer,2024-03-31
        w04,1,N,2024-05-31,,transfer,open,
        w05,1,A,2020-01-01,2024-03-30,hire,stop,2024-03-30
        w05,2,N,2024-05-31,,hire,open,
        w06,1,A,2020-01-01,2024-03-30,hire,transfer,2024-03-20
        w06,1,N,2024-03-31,,transfer,open,
        w07,1,A,2020-01-01,2024-05-31,hire,stop,2024-05-31
        w07,2,N,2024-06-01,,hire,open,
        w08,1,A,2020-01-01,2024-03-31,hire,stop,2024-03-31
        w08,2,A,2024-04-22,2024-05-19,hire,transfer,2024-04-26
        w08,2,N,2024-05-20,,transfer,open,
        w09,1,A,2020-01-01,2024-03-31,hire,stop,2024-03-31
        w09,2,A,2024-04-22,2024-07-31,hire,stop,2024-07-31
        w09,3,N,2024-05-20,,hire,open,
        w10,1,A,2020-01-01,2024-03-31,hire,inferred_from_transfer,
        w10,1,N,2024-04-01,,transfer,open,
        w11,1,A,2020-01-01,,hire,open,
        """)
  })
}

test "unrelated rows keep a crew's two employers apart" with scenarios {
  with_tool(() => {
    write_register([
      "farm,lift,unrelated,2020-01-01,2029-12-31", "lift,farm,unrelated,2020-01-01,2029-12-31",
    ])
    expect run_on("months --from 2023-10 --register register", [
      (:start, 1, 11, "farm", "2023-05-01"),
      (:stop, 1, 11, "farm", "2023-10-31"),
      (:start, 1, 11, "lift", "2023-11-01"),
      (:stop, 1, 11, "lift", "2024-04-30"),
      (:start, 1, 11, "farm", "2024-05-01"),
    ])
      == printed("""
        {months_header}
        2023-10,10,0,10,0,0
        2023-11,0,10,0,10,0
        2023-12,10,0,0,10,0
        2024-01,10,0,0,10,0
        2024-02,10,0,0,10,0
        2024-03,10,0,0,10,0
        2024-04,10,0,10,0,0
        2024-05,0,10,0,10,10
        """)
  })
}

test "matches lists each row once, in the order applied" with scenarios {
  with_tool(() => {
    filings: List<Filing> = [
      (:start, 1, 12, "A", "2020-01-01"),
      (:stop, 1, 6, "A", "2024-03-31"),
      (:start, 1, 7, "B", "2024-04-01"),
      (:stop, 7, 12, "A", "2024-03-31"),
      (:start, 6, 12, "C", "2024-04-01"),
      (:stop, 1, 3, "B", "2025-01-31"),
      (:start, 1, 3, "A", "2025-02-01"),
    ]
    write_file(
      "register",
      """
        kind,note,last,first,to,from
        merger,row 0, 2024-04-01 ,2024-04-01,C,A
        unrelated,row 1, 2025-12-31 ,2024-01-01,A,B
        merger,row 2, 2024-04-01 ,2024-04-01,B,A
        renaming,row 3, 2024-12-31 ,2024-01-01,b,A
        merger,row 4, 2024-04-01 ,2024-04-01,C,A
        unrelated,row 5, 2025-12-31 ,2024-04-02,B,A
        """,
    )
    expect run_on("matches --register register", filings) == printed("""
      {matches_header}
      A,b,renaming,2024-01-01,2024-12-31,0,too_few
      B,A,unrelated,2024-01-01,2025-12-31,2,kept_apart
      A,B,merger,2024-04-01,2024-04-01,6,linked
      A,C,merger,2024-04-01,2024-04-01,5,too_few
      A,B,unrelated,2024-04-02,2025-12-31,0,kept_apart
      """)
  })
}

test "the notices decide what the rows leave, and too few workers bring a warning" with scenarios {
  with_tool(() => {
    write_register(["A,N,spin_off,2024-03-01,2024-03-31", "C,D,unrelated,2024-01-01,2024-06-01"])
    filings: List<Filing> = [
      (:start, 1, 13, "A", "2020-01-01"),
      (:stop, 1, 6, "A", "2024-03-24"),
      (:start, 1, 6, "N", "2024-03-25"),
      (:stop, 6, 13, "A", "2024-03-31"),
      (:start, 6, 13, "N", "2024-04-01"),
      (:start, 21, 33, "C", "2020-01-01"),
      (:stop, 21, 23, "C", "2024-05-31"),
      (:start, 21, 23, "D", "2024-06-01"),
      (:stop, 23, 33, "C", "2024-06-01"),
      (:start, 23, 33, "D", "2024-06-02"),
    ]
    result = run_on("groups --register register", filings)
    expect result.exit_code == 0 and result.stderr == too_few_warning
    expect result.stdout.lines()[1..] == [
      "2024-04-01,A,N,renaming,12,12,12,12,0,notices",
      "2024-06-02,C,D,renaming,10,10,10,12,2,notices",
    ]
    for command in ["months", "histories", "ignored"] {
      expect run_on("{command} --register register", filings).stderr == too_few_warning
    }
  })
}

test "a bad register exits with 1, and a missing one with 2" with scenarios {
  with_tool(() => {
    filings: List<Filing> = [
      (:start, 1, 7, "A", "2020-01-01"),
      (:stop, 1, 7, "A", "2024-03-31"),
      (:start, 1, 7, "N", "2024-04-01"),
    ]
    write_register(["A,N,renaming,2024-04-01,2024-04-30", "A,N,unrelated,2024-04-30,2024-12-31"])
    clash = "line 3: its period shares a day with line 2, which has the same from and to"
    expect run_on("months --register register", filings)
      == CommandResult { exit_code: 1, stderr: "realjobs: register: {clash}\n" }

    too_long = "line 2: the period of a renaming can be at most 366 days"
    write_register(["A,N,renaming,2024-01-01,2025-01-01"])
    expect run_on("histories --register register", filings)
      == CommandResult { exit_code: 1, stderr: "realjobs: register: {too_long}\n" }
    expect run_command("groups in --register x")
      == CommandResult { exit_code: 2, stderr: "realjobs: \"x\": no such file or folder\n" }

    refused = run_command("matches in")
    expect refused.exit_code == 2 and refused.stderr.contains("matches needs --register")
  })
}

const sale: [u8] = embed "../examples/sale.csv"
const sale_register: [u8] = embed "../examples/register.csv"

test "the example of a register in README.md" with scenarios {
  with_tool(() => {
    write_file("sale", sale)
    write_file("register", sale_register)
    expect run_command("matches sale --register register").stdout.lines()[1..] == [
      "packer,mill,unrelated,2024-01-01,2029-12-31,0,kept_apart",
      "mill,packer,spin_off,2024-04-01,2024-04-30,6,linked",
    ]
    expect run_command("groups sale --register register")
      == printed("{groups_header},decided_by\n2024-04-01,mill,packer,spin_off,6,6,10,10,4,register")
    expect run_command("months sale --from 2024-03").stdout.lines()[1..]
      == ["2024-03,14,0,5,9,0", "2024-04,9,6,1,14,0"]
    expect run_command("months sale --from 2024-03 --register register").stdout.lines()[1..]
      == ["2024-03,14,0,0,14,0", "2024-04,14,0,0,14,0"]
  })
}

test "--employer counts one employer's jobs, in the months of the whole input" with scenarios {
  with_tool(() => {
    filings: List<Filing> = [
      (:start, 1, 4, "mill", "2024-01-08"),
      (:stop, 1, 2, "mill", "2024-02-29"),
      (:start, 1, 2, "shop", "2024-03-01"),
      (:start, 2, 3, "shop", "2024-03-11"),
      (:stop, 2, 3, "shop", "2024-04-30"),
      (:stop, 3, 4, "mill", "2024-01-31"),
      (:start, 3, 4, "mill", "2024-05-06"),
      (:stop, 4, 5, "mill", "2024-04-15"),
      (:start, 5, 6, "shop", "2024-03-04"),
      (:start, 5, 6, "shop", "2024-04-15"),
      (:start, 6, 7, "inn", "2024-06-03"),
    ]
    expect run_on("months --employer mill", filings) == printed("""
      {months_header}
      2024-01,1,3,1,3,0
      2024-02,3,0,1,2,0
      2024-03,2,0,0,2,0
      2024-04,2,0,1,1,0
      2024-05,1,1,0,2,1
      2024-06,2,0,0,2,0
      """)
    expect run_on("months --employer shop", filings) == printed("""
      {months_header}
      2024-01,0,0,0,0,0
      2024-02,0,0,0,0,0
      2024-03,0,3,0,3,0
      2024-04,3,1,2,2,0
      2024-05,2,0,0,2,0
      2024-06,2,0,0,2,0
      """)
  })
}

test "an employer's id is trimmed and matched exactly, and the warnings are about all employers"
    with scenarios {
  with_tool(() => {
    write_file(
      "similar",
      """
        {notices_header}
        n0,0,start,w01,mill,2024-01-08
        n1,0,start,w02,mill,2024-01-08
        n2,0,start,w03,Mill,2024-02-05
        n3,0,start,w04,mill-2,2024-02-05
        n4,0,start,w05,shop,2024-02-12
        n5,0,stop,w01,mill,2024-03-31
        n6,0,stop,w02,mill,2024-04-10
        n7,0,start,w04,mill-2,2024-02-06
        n4,1,start,w05,mill,2024-02-12
        """,
    )
    for id in [" mill ", "\u{a0}mill\u{3000}"] {
      expect run_command("months similar --employer '{id}' --from 2024-02 --to 2024-03")
        == CommandResult {
          stdout: "{months_header}\n2024-02,2,1,0,3,0\n2024-03,3,0,1,2,0\n",
          stderr: ignored_warning("1 notice"),
        }
    }
  })
}

test "an employer's jobs are counted as the register has judged them" with scenarios {
  with_tool(() => {
    write_register([
      "farm,lift,unrelated,2020-01-01,2029-12-31", "lift,farm,unrelated,2020-01-01,2029-12-31",
    ])
    expect run_on("months --employer farm --from 2023-10 --register register", [
      (:start, 1, 11, "farm", "2023-05-01"),
      (:stop, 1, 11, "farm", "2023-10-31"),
      (:start, 1, 11, "lift", "2023-11-01"),
      (:stop, 1, 11, "lift", "2024-04-30"),
      (:start, 1, 11, "farm", "2024-05-01"),
    ])
      == printed("""
        {months_header}
        2023-10,10,0,10,0,0
        2023-11,0,0,0,0,0
        2023-12,0,0,0,0,0
        2024-01,0,0,0,0,0
        2024-02,0,0,0,0,0
        2024-03,0,0,0,0,0
        2024-04,0,0,0,0,0
        2024-05,0,10,0,10,10
        """)
  })
}

fn no_table(reason: Str) -> CommandResult {
  CommandResult { exit_code: 2, stderr: "realjobs: {reason}\n" }
}

const mistyped_csv = """
  {notices_header}
  n0,0,start,w01,mlil,2024-01-08
  n1,0,start,w02,mlil,2024-01-08
  n2,0,start,w03,mill,2024-01-08
  n0,1,start,w01,mill,2024-01-08
  n1,1,cancel,,,
  """

test "an employer that's blank, or that no notice that counts names, is refused" with scenarios {
  with_tool(() => {
    write_file("typo", mistyped_csv)
    write_register(["mill,works,unrelated,2024-01-01,2024-12-31"])
    for (given, id) in [
      ("mlil", "mlil"),
      ("Mill", "Mill"),
      ("works", "works"),
      ("", ""),
      (" ", ""),
    ] {
      expect run_command("months typo --register register --employer '{given}'")
        == no_table("no notice that counts has the employer \"{id}\"")
    }

    expect run_command("months typo --employer mill") == run_command("months typo")
  })
}

test "only months takes --employer" with scenarios {
  with_tool(() => {
    write_file("typo", mistyped_csv)
    write_register([])
    for command in ["histories", "groups", "ignored", "matches --register register"] {
      expect run_command("{command} typo --employer mill")
        == no_table("unknown option --employer (see --help)")
    }
  })
}

fn unbalanced(month: Str, moved: Str) -> CommandResult {
  no_table(
    "{month} wouldn't add up, since reorganizations moved a net {moved} with no hire or departure; "
      + "see `realjobs groups`, or leave that month out with --from or --to"
  )
}

test "an employer's table is refused just if it has a month that transfers unbalance"
    with scenarios {
  with_tool(() => {
    write_file("mill", mill)
    expect run_command("months mill --employer mill")
      == unbalanced("2024-04", "11 jobs out of \"mill\"")
    expect run_command("months mill --employer mill-2024 --from 2024-04")
      == unbalanced("2024-04", "11 jobs into \"mill-2024\"")
    expect run_command("months mill --employer mill --to 2024-03")
      == printed("{months_header}\n2024-01,0,13,0,13,0\n2024-02,13,0,1,12,0\n2024-03,12,0,1,11,0")
    expect run_command("months mill --employer mill --from 2024-05")
      == printed("{months_header}\n2024-05,0,0,0,0,0")
    expect run_command("months mill --employer mill-2024 --from 2024-05")
      == printed("{months_header}\n2024-05,11,2,0,13,1")
    expect run_command("months mill in --employer farm --from 2024-04")
      == printed("{months_header}\n2024-04,1,0,0,1,0\n2024-05,1,0,0,1,0")
  })
}

test "a sale is an employer's hires by the notices alone, and never once the register links it"
    with scenarios {
  with_tool(() => {
    write_file("sale", sale)
    write_file("register", sale_register)
    expect run_command("months sale --employer packer --from 2024-03")
      == printed("{months_header}\n2024-03,4,0,0,4,0\n2024-04,4,6,0,10,0")
    expect run_command("months sale --employer packer --from 2024-03 --register register")
      == unbalanced("2024-04", "6 jobs into \"packer\"")
  })
}

test "a group is judged by its own date, though most of the staff reach its new number later"
    with scenarios {
  with_tool(() => {
    filings: List<Filing> = [
      (:start, 0, 84, "A", "2020-01-01"),
      (:start, 100, 200, "D", "2020-01-01"),
      (:start, 0, 60, "B", "2024-04-01"),
      (:start, 60, 72, "C", "2024-04-02"),
      (:start, 72, 84, "D", "2024-04-25"),
      (:start, 0, 60, "C", "2024-05-01"),
    ]
    expect run_on("groups", filings) == printed("""
      {groups_header}
      2024-04-01,A,B,spin_off,60,0,84,60,0
      2024-04-02,A,C,spin_off,12,0,84,12,0
      2024-04-25,A,D,merger,12,0,12,112,100
      2024-05-01,B,C,merger,60,0,60,72,12
      """)
    expect run_on("months --from 2024-04", filings) == printed("""
      {months_header}
      2024-04,184,0,0,184,0
      2024-05,184,0,0,184,0
      """)
  })
}

test "two parts of a staff that pass through one number are both linked, with every stop filed"
    with scenarios {
  with_tool(() => {
    expect run_on("groups", [
      (:start, 0, 72, "A", "2020-01-01"),
      (:stop, 0, 60, "A", "2024-03-31"),
      (:start, 0, 60, "B", "2024-04-01"),
      (:stop, 0, 60, "B", "2024-04-13"),
      (:start, 0, 60, "C", "2024-04-14"),
      (:stop, 60, 72, "A", "2024-03-29"),
      (:start, 60, 72, "C", "2024-03-30"),
      (:stop, 60, 72, "C", "2024-04-07"),
      (:start, 60, 72, "D", "2024-04-08"),
    ])
      == printed("""
        {groups_header}
        2024-03-30,A,C,spin_off,12,12,72,12,0
        2024-04-01,A,B,renaming,60,60,72,60,0
        2024-04-08,C,D,renaming,12,12,12,12,0
        2024-04-14,B,C,renaming,60,60,60,60,0
        """)
  })
}

test "stops from 17 March to 15 April link a move on 1 April" with scenarios {
  with_tool(() => {
    var filings = List<Filing>()
    for at, stop in ["2024-03-16", "2024-03-17", "2024-04-15", "2024-04-16"] {
      (from, until) = (12 * at, 12 * at + 12)
      filings.push((:start, from, until, "A{at + 1}", "2020-01-01"))
      filings.push((:start, from, until, "B{at + 1}", "2024-04-01"))
      filings.push((:stop, from, until, "A{at + 1}", stop))
    }

    expect run_on("groups", filings) == printed("""
      {groups_header}
      2024-04-01,A2,B2,renaming,12,12,12,12,0
      2024-04-01,A3,B3,renaming,12,12,12,12,0
      """)
  })
}

// Half of each staff moves on 1 March. The rest of A's moves on 1 April, and of C's on the 2nd.
const two_halves: List<Filing> = [
  (:start, 0, 12, "A", "2020-01-01"),
  (:stop, 0, 6, "A", "2024-02-29"),
  (:start, 0, 6, "B", "2024-03-01"),
  (:stop, 6, 12, "A", "2024-03-31"),
  (:start, 6, 12, "B", "2024-04-01"),
  (:start, 12, 24, "C", "2020-01-01"),
  (:stop, 12, 18, "C", "2024-02-29"),
  (:start, 12, 18, "D", "2024-03-01"),
  (:stop, 18, 24, "C", "2024-04-01"),
  (:start, 18, 24, "D", "2024-04-02"),
]

test "starts on 1 March and 1 April are one group, but not in a window of 31 days" with scenarios {
  with_tool(() => {
    expect run_on("groups", two_halves) == printed("""
      {groups_header}
      2024-03-01,A,B,renaming,12,12,12,12,0
      """)
    expect run_on("months --window 31 --from 2024-02", two_halves) == printed("""
      {months_header}
      2024-02,24,0,12,12,0
      2024-03,12,12,6,18,0
      2024-04,18,12,6,24,0
      """)
  })
}

test "the help says how --window counts, and gives its default" with scenarios {
  with_tool(() => {
    help = run_command("--help").stdout
    expect help.lines().any(
      line => line.contains("--window")
        and line.contains("both ends")
        and line.contains("32 by default")
    )
  })
}

test "a row that covers only the last day of a renaming makes no hires" with scenarios {
  with_tool(() => {
    write_register(["A,B,renaming,2024-04-01,2024-04-30"])
    filings: List<Filing> = [
      (:start, 0, 100, "A", "2020-01-01"),
      (:stop, 0, 100, "A", "2024-03-31"),
      (:start, 0, 70, "B", "2024-03-31"),
      (:start, 70, 100, "B", "2024-04-01"),
    ]
    expect run_on("months --from 2024-03 --register register", filings) == printed("""
      {months_header}
      2024-03,100,0,0,100,0
      2024-04,100,0,0,100,0
      """)
    expect run_on("groups --register register", filings) == printed("""
      {groups_header},decided_by
      2024-03-31,A,B,renaming,70,70,70,70,0,notices
      2024-04-01,A,B,renaming,30,30,30,100,70,register
      """)
  })
}

test "a row's jobs are left out only for a group on its route, and within a window" with scenarios {
  with_tool(() => {
    write_register(["A,B,spin_off,2024-03-01,2024-03-01", "C,D,spin_off,2024-03-01,2024-03-01"])
    expect run_on("groups --register register", [
      (:start, 300, 340, "E", "2020-01-01"),
      (:stop, 300, 312, "E", "2024-03-10"),
      (:start, 300, 312, "D", "2024-03-11"),
      (:start, 0, 60, "A", "2020-01-01"),
      (:stop, 0, 20, "A", "2024-02-29"),
      (:start, 0, 20, "B", "2024-03-01"),
      (:stop, 20, 32, "A", "2024-03-31"),
      (:start, 20, 32, "B", "2024-04-01"),
      (:start, 100, 160, "C", "2020-01-01"),
      (:stop, 100, 120, "C", "2024-02-29"),
      (:start, 100, 120, "D", "2024-03-01"),
      (:stop, 120, 132, "C", "2024-04-01"),
      (:start, 120, 132, "D", "2024-04-02"),
    ])
      == printed("""
        {groups_header},decided_by
        2024-03-01,A,B,spin_off,20,20,60,20,0,register
        2024-03-01,C,D,spin_off,20,20,60,32,0,register
        2024-03-11,E,D,job_changes,12,12,40,32,20,notices
        2024-04-01,A,B,spin_off,12,12,40,12,0,notices
        2024-04-02,C,D,job_changes,12,12,40,44,32,notices
        """)
  })
}

test "ignored lists what's still repeated once another file's corrections are applied"
    with scenarios {
  with_tool(() => {
    write_file(
      "notices",
      """
        {notices_header}
        n1,0,start,ann,"Mill, Ltd",2024-01-08
        n2,0,start,ann,"Mill, Ltd",2024-01-22
        n3,0,start,bob,farm,2024-01-08
        n4,0,stop,bob,farm,2024-02-29
        n5,0,stop,bob,farm,2024-03-20
        n6,0,start,cat,farm,2024-01-08
        n7,0,start,cat,farm,2024-01-09
        n8,0,start,dan,farm,2024-01-08
        n9,0,start,dan,farm,2024-01-10
        """,
    )
    write_file(
      "fixes",
      """
        date,employer,worker,kind,revision,notice
        2024-03-31,farm,bob,stop,1,n4
        ,,,cancel,1,n7
        2024-01-23,farm,dan,start,2,n9
        """,
    )
    expect run_command("ignored fixes notices") == printed("""
      {ignored_header}
      n2,ann,"Mill, Ltd",2024-01-22,repeated_start
      n4,bob,farm,2024-03-31,repeated_stop
      """)
  })
}

test "two files that disagree on a notice's highest revision are refused" with scenarios {
  with_tool(() => {
    write_file(
      "notices",
      "{notices_header}\nn1,0,start,ann,mill,2024-01-08\nn1,1,start,ann,mill,2024-01-09\n",
    )
    write_file("fixes", "{notices_header}\nn1,1,start,ann,mill,2024-01-10\n")
    conflict = "line 2: notice n1 has another, different row with revision 1"
    expect run_command("months notices fixes")
      == CommandResult { exit_code: 1, stderr: "realjobs: fixes: {conflict}\n" }
  })
}

test "histories names every way that a spell begins and ends" with scenarios {
  with_tool(() => {
    expect run_on("histories --min-group 6 --max-gap 3", [
      (:start, 0, 8, "A", "2020-01-01"),
      (:stop, 0, 6, "A", "2024-03-31"),
      (:start, 0, 7, "B", "2024-04-01"),
      (:stop, 8, 9, "A", "2023-09-30"),
      (:start, 8, 9, "B", "2024-05-06"),
      (:start, 9, 10, "C", "2024-01-08"),
      (:start, 9, 10, "C", "2024-01-12"),
      (:start, 10, 11, "C", "2020-01-01"),
      (:stop, 10, 11, "C", "2024-01-31"),
      (:start, 10, 11, "C", "2024-02-05"),
    ])
      == printed("""
        {histories_header}
        w00,1,A,2020-01-01,2024-03-31,hire,transfer,2024-03-31
        w00,1,B,2024-04-01,,transfer,open,
        w01,1,A,2020-01-01,2024-03-31,hire,transfer,2024-03-31
        w01,1,B,2024-04-01,,transfer,open,
        w02,1,A,2020-01-01,2024-03-31,hire,transfer,2024-03-31
        w02,1,B,2024-04-01,,transfer,open,
        w03,1,A,2020-01-01,2024-03-31,hire,transfer,2024-03-31
        w03,1,B,2024-04-01,,transfer,open,
        w04,1,A,2020-01-01,2024-03-31,hire,transfer,2024-03-31
        w04,1,B,2024-04-01,,transfer,open,
        w05,1,A,2020-01-01,2024-03-31,hire,transfer,2024-03-31
        w05,1,B,2024-04-01,,transfer,open,
        w06,1,A,2020-01-01,2024-03-31,hire,inferred_from_transfer,
        w06,1,B,2024-04-01,,transfer,open,
        w07,1,A,2020-01-01,2024-03-31,hire,inferred_from_closure,
        w08,1,A,,2023-09-30,unknown,stop,2023-09-30
        w08,2,B,2024-05-06,,recall,open,
        w09,1,C,2024-01-08,2024-01-11,hire,inferred_from_restart,
        w09,2,C,2024-01-12,,hire,open,
        w10,1,C,2020-01-01,2024-01-31,hire,stop,2024-01-31
        w10,2,C,2024-02-05,,hire,open,
        """)
  })
}

test "--min-share decides each kind of group, on both sides of its threshold" with scenarios {
  with_tool(() => {
    expect run_on("groups --min-share 90", [
      (:start, 0, 20, "A", "2020-01-01"),
      (:stop, 0, 18, "A", "2024-03-31"),
      (:start, 0, 18, "B", "2024-04-01"),
      (:start, 20, 22, "B", "2024-04-15"),
      (:start, 30, 50, "C", "2020-01-01"),
      (:stop, 30, 47, "C", "2024-03-31"),
      (:start, 30, 47, "D", "2024-04-01"),
      (:start, 60, 80, "E", "2020-01-01"),
      (:stop, 60, 78, "E", "2024-03-31"),
      (:start, 60, 78, "F", "2024-04-01"),
      (:start, 80, 83, "F", "2024-04-15"),
      (:start, 90, 110, "G", "2020-01-01"),
      (:stop, 90, 107, "G", "2024-03-31"),
      (:start, 90, 107, "H", "2024-04-01"),
      (:start, 110, 112, "H", "2024-04-15"),
    ])
      == printed("""
        {groups_header}
        2024-04-01,A,B,renaming,18,18,20,20,0
        2024-04-01,E,F,merger,18,18,20,21,0
        2024-04-01,C,D,spin_off,17,17,20,17,0
        2024-04-01,G,H,job_changes,17,17,20,19,0
        """)
  })
}

test "the off-season's options include both of their ends" with scenarios {
  with_tool(() => {
    expect run_on("months --min-off-season 30 --max-off-season 90 --from 2023-12", [
      (:start, 0, 4, "farm", "2020-01-01"),
      (:stop, 0, 4, "farm", "2023-12-31"),
      (:start, 0, 1, "farm", "2024-01-30"),
      (:start, 1, 2, "farm", "2024-01-31"),
      (:start, 2, 3, "farm", "2024-03-31"),
      (:start, 3, 4, "farm", "2024-04-01"),
    ])
      == printed("""
        {months_header}
        2023-12,4,0,4,0,0
        2024-01,0,2,0,2,1
        2024-02,2,0,0,2,0
        2024-03,2,1,0,3,1
        2024-04,3,1,0,4,0
        """)
  })
}

test "a group takes its turn by its workers' first moves" with scenarios {
  with_tool(() => {
    var filings: List<Filing> = [
      (:start, 0, 24, "A", "2020-01-01"),
      (:start, 100, 130, "D", "2020-01-01"),
      (:stop, 0, 2, "C", "2024-04-03"),
      (:stop, 12, 24, "A", "2024-04-26"),
      (:start, 12, 24, "D", "2024-04-27"),
      (:start, 0, 2, "C", "2024-05-01"),
    ]
    for worker in 0..12 {
      filings.push((:start, worker, worker + 1, "C", "2024-04-{(worker + 1).zero_pad(2)}"))
    }

    expect run_on("groups", filings) == printed("""
      {groups_header}
      2024-04-01,A,C,spin_off,12,0,24,12,0
      2024-04-27,A,D,merger,12,12,12,42,30
      """)
  })
}

// Twelve workers come to B on 1 April and go on to C, and one more works at B for five days.
fn passing_through(last_day: Str, next_day: Str) -> List<Filing> {
  [
    (:start, 0, 12, "A", "2020-01-01"),
    (:stop, 0, 12, "A", "2024-03-31"),
    (:start, 0, 12, "B", "2024-04-01"),
    (:start, 12, 13, "B", "2024-04-08"),
    (:stop, 12, 13, "B", "2024-04-12"),
    (:stop, 0, 12, "B", last_day),
    (:start, 0, 12, "C", next_day),
  ]
}

test "an employer's transfers cancel out within a month, but not across two" with scenarios {
  with_tool(() => {
    command = "months --employer B --from 2024-03 --to 2024-05"
    expect run_on(command, passing_through("2024-04-29", "2024-04-30")) == printed("""
      {months_header}
      2024-03,0,0,0,0,0
      2024-04,0,1,1,0,0
      2024-05,0,0,0,0,0
      """)
    expect run_on(command, passing_through("2024-04-30", "2024-05-01"))
      == unbalanced("2024-04", "12 jobs into \"B\"")
  })
}
