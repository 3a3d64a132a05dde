// These tests run the real main on a simulated machine.
import server/scenarios { CommandResult, run_command, write_file }

const header = "notice,revision,kind,worker,employer,date\n"

const notices_csv = """
  notice,revision,kind,worker,employer,date
  1,0,start,ann,"Mill, Ltd",2024-01-10
  2,0,stop,ann,"Mill, Ltd",2024-03-31
  3,0,stop,bob,farm,2024-02-29
  4,0,start,cat,farm,2024-01-01
  5,0,start,cat,farm,2024-03-01
  """

fn with_tool(scene: fn()) {
  scenarios.run(main, autostart: false, files: [("in", notices_csv)], scene)
}

fn printed(lines: Str) -> CommandResult { CommandResult { stdout: "{lines}\n" } }

test "histories lists the spells, with corrections from a second file" with scenarios {
  with_tool(() => {
    write_file("fixes", header + "3,1,stop,bob,farm,2024-02-20\n")
    expect run_command("histories in fixes") == printed("""
      worker,job,employer,first_day,last_day,began,ended,reported_stop
      ann,1,"Mill, Ltd",2024-01-10,2024-03-31,hire,stop,2024-03-31
      bob,1,farm,,2024-02-20,unknown,stop,2024-02-20
      cat,1,farm,2024-01-01,2024-02-29,hire,inferred_from_restart,
      cat,2,farm,2024-03-01,,hire,open,
      """)
  })
}

test "months covers the notices' months, or those that are asked for" with scenarios {
  with_tool(() => {
    columns = "month,opening,hires,departures,closing,recalls"
    expect run_command("months in") == printed("""
      {columns}
      2024-01,1,2,0,3,0
      2024-02,3,0,2,1,0
      2024-03,1,1,1,1,0
      """)
    expect run_command("months in --from 2024-03 --to 2024-04")
      == printed("{columns}\n2024-03,1,1,1,1,0\n2024-04,1,0,0,1,0")
    expect run_command("months in --from 2024-04") == printed(columns)
    expect run_command("months in --from 2024-04 --to 2024-03").exit_code == 2

    write_file("empty", header)
    expect run_command("months empty") == printed(columns)
  })
}

test "a recall shows in the months and the histories" with scenarios {
  with_tool(() => {
    write_file("june", header + "6,0,start,bob,farm,2024-06-01\n")
    expect run_command("months in june").stdout.ends_with("\n2024-06,1,1,0,2,1\n")
    expect run_command("histories in june").stdout
      .contains("\nbob,2,farm,2024-06-01,,recall,open,\n")
    for option in ["--min-off-season 93", "--max-off-season 91"] {
      expect run_command("months in june {option}").stdout.ends_with("\n2024-06,1,1,0,2,0\n")
    }

    expect run_command("months in --max-off-season 59").exit_code == 2
  })
}

test "a notice that's ignored is listed, and the other commands warn of it" with scenarios {
  with_tool(() => {
    write_file("late", header + "6,0,stop,bob,farm,2024-03-20\n")
    expect run_command("ignored in late") == printed("""
      notice,worker,employer,date,reason
      6,bob,farm,2024-03-20,repeated_stop
      """)
    expect run_command("histories in late").stderr
      == "realjobs: ignored 1 notice; `realjobs ignored` says which and why\n"
  })
}

test "bad input exits with 1, a missing file with 2, and neither prints a table" with scenarios {
  with_tool(() => {
    write_file("bad", header + "6,0,stop,,farm,2024-03-20\n")
    expect run_command("histories in bad")
      == CommandResult { exit_code: 1, stderr: "realjobs: bad: line 2: the worker is blank\n" }
    expect run_command("histories in x")
      == CommandResult { exit_code: 2, stderr: "realjobs: \"x\": no such file or folder\n" }
    expect run_command("histories").exit_code == 2
  })
}

// Seven of the mill's eight workers stop on 28 June, and start at the works on 1 or 2 July.
fn write_renumbering() {
  var text = copy header
  for number in 1..=8 {
    text.add("a{number},0,start,w{number},mill,2024-01-01\n")
    text.add("b{number},0,stop,w{number},mill,2024-06-28\n")
    day = if number <= 3 { "01" } else { "02" }
    if number <= 7 {
      text.add("c{number},0,start,w{number},works,2024-07-{day}\n")
    }
  }

  write_file("mill", text)
}

test "a renumbering shows in each table" with scenarios {
  with_tool(() => {
    write_renumbering()
    expect run_command("groups mill --min-group 6") == printed("""
      date,from,to,kind,workers,reported_stops,from_jobs,to_jobs,to_jobs_before
      2024-07-02,mill,works,renaming,7,7,8,7,0
      """)
    expect run_command("months mill --min-group 6 --from 2024-06") == printed("""
      month,opening,hires,departures,closing,recalls
      2024-06,8,0,1,7,0
      2024-07,7,0,0,7,0
      """)
    expect run_command("histories mill --min-group 6").stdout.lines()[1..3] == [
      "w1,1,mill,2024-01-01,2024-06-30,hire,transfer,2024-06-28",
      "w1,1,works,2024-07-01,,transfer,open,",
    ]
  })
}

test "each threshold can be changed, but never so that a handful is enough" with scenarios {
  with_tool(() => {
    write_renumbering()
    for options in ["", "--min-group 6 --window 1", "--min-group 6 --max-gap 2"] {
      expect run_command("groups mill {options}").stdout.lines().size == 1
    }

    expect run_command("groups mill --min-group 6 --min-share 90").stdout.contains(",spin_off,")
    refused = run_command("groups mill --min-group 5")
    expect refused.exit_code == 2 and refused.stderr.contains("a handful never links employers")
  })
}

const mill: [u8] = embed "../examples/mill.csv"

test "the example in README.md, which has inferred endings" with scenarios {
  with_tool(() => {
    write_file("mill", mill)
    expect run_command("groups mill").stdout.lines()[1..]
      == ["2024-04-01,mill,mill-2024,renaming,11,10,12,11,0"]
    expect run_command("months mill --from 2024-03").stdout.lines()[1..]
      == ["2024-03,12,0,1,11,0", "2024-04,11,0,0,11,0", "2024-05,11,2,0,13,1"]
    expect run_command("histories mill").stdout.lines().last_items(6) == [
      "w11,1,mill,2024-01-08,2024-03-31,hire,inferred_from_transfer,",
      "w11,1,mill-2024,2024-04-01,,transfer,open,",
      "w12,1,mill,2024-01-08,2024-03-31,hire,inferred_from_closure,",
      "w13,1,mill,2024-01-08,2024-02-09,hire,stop,2024-02-09",
      "w13,2,mill-2024,2024-05-06,,recall,open,",
      "w14,1,mill-2024,2024-05-13,,hire,open,",
    ]
  })
}

// A kind of notice, the first and last numbers of the workers who get it, its employer and its
// date.
type Filing = (Text, Int, Int, Text, Text)

fn write_filings(filings: [Filing]) {
  var text = copy header
  for at, (kind, first, last, employer, date) in filings {
    for number in first..=last {
      text.add("n{at}-{number},0,{kind},w{number.zero_pad(2)},{employer},{date}\n")
    }
  }

  write_file("filed", text)
}

// Runs a command on these notices, and returns the rows below the header. Nothing may go wrong.
fn rows_of(command: Str, filings: [Filing]) -> List<Text> {
  write_filings(filings)
  result = run_command("{command} filed")
  expect result.exit_code == 0
  result.stdout.lines()[1..].map(line => copy line)
}

test "a firm is merged into its buyer, though a third of its staff work there already"
    with scenarios {
  with_tool(() => {
    expect rows_of("groups", [
      ("start", 1, 15, "A", "2020-01-01"),
      ("start", 11, 30, "B", "2020-01-01"),
      ("stop", 1, 15, "A", "2024-03-31"),
      ("start", 1, 10, "B", "2024-04-01"),
    ]) == ["2024-04-01,A,B,merger,10,10,10,30,20"]
  })
}

test "two firms that share staff merge under a new number, with no hires" with scenarios {
  with_tool(() => {
    expect rows_of("months --from 2024-03", [
      ("start", 1, 15, "A", "2020-01-01"),
      ("start", 11, 30, "B", "2020-01-01"),
      ("stop", 1, 15, "A", "2024-03-31"),
      ("stop", 11, 30, "B", "2024-03-31"),
      ("start", 1, 30, "N", "2024-04-01"),
    ]) == ["2024-03,35,0,5,30,0", "2024-04,30,0,0,30,0"]
  })
}

test "a shared job counts if it stops late or never, or its worker leaves the buyer"
    with scenarios {
  with_tool(() => {
    expect rows_of("groups", [
      ("start", 1, 14, "A", "2020-01-01"),
      ("start", 11, 30, "B", "2020-01-01"),
      ("stop", 1, 10, "A", "2024-03-31"),
      ("start", 1, 10, "B", "2024-04-01"),
      ("stop", 11, 11, "A", "2024-04-15"),
      ("stop", 12, 12, "A", "2024-04-16"),
      ("stop", 14, 14, "A", "2024-03-31"),
      ("stop", 14, 14, "B", "2024-03-31"),
    ]) == ["2024-04-01,A,B,job_changes,10,10,13,29,20"]
  })
}

test "second jobs are no renaming if the first employer later files a stop" with scenarios {
  with_tool(() => {
    expect rows_of("months --from 2024-06", [
      ("start", 1, 12, "A", "2020-01-01"),
      ("start", 1, 10, "F", "2024-06-01"),
      ("stop", 1, 10, "F", "2024-06-30"),
      ("stop", 12, 12, "A", "2024-06-16"),
    ]) == ["2024-06,12,10,11,11,0"]
  })
}

test "a renaming stands if the later stop is ignored, and just half the jobs are brief"
    with scenarios {
  with_tool(() => {
    expect rows_of("groups", [
      ("start", 1, 12, "A", "2020-01-01"),
      ("start", 1, 10, "N", "2024-06-01"),
      ("stop", 12, 12, "A", "2024-06-15"),
      ("stop", 12, 12, "A", "2024-09-30"),
      ("stop", 1, 5, "N", "2024-06-15"),
      ("stop", 6, 6, "N", "2024-06-16"),
    ]) == ["2024-06-01,A,N,renaming,10,0,12,10,0"]
  })
}

test "a quiet firm isn't renamed when all its staff work one election day" with scenarios {
  with_tool(() => {
    expect rows_of("groups", [
      ("start", 1, 12, "A", "2020-01-01"),
      ("start", 1, 12, "poll", "2024-06-09"),
      ("stop", 1, 12, "poll", "2024-06-09"),
    ]) == ["2024-06-09,A,poll,unconfirmed,12,0,12,12,0"]
  })
}

test "a staff that only passes through a number is linked, with no stop notices" with scenarios {
  with_tool(() => {
    expect rows_of("groups", [
      ("start", 1, 12, "A", "2020-01-01"),
      ("start", 1, 12, "B", "2024-06-01"),
      ("stop", 1, 12, "B", "2024-06-07"),
      ("start", 1, 12, "C", "2024-06-08"),
    ]) == ["2024-06-01,A,B,renaming,12,0,12,12,0", "2024-06-08,B,C,renaming,12,12,12,12,0"]
  })
}

test "contracts that overlap briefly are one job, if a stop is left over" with scenarios {
  with_tool(() => {
    expect rows_of("histories", [
      ("start", 1, 5, "A", "2024-01-01"),
      ("start", 1, 1, "A", "2024-06-29"),
      ("start", 2, 2, "A", "2024-03-17"),
      ("stop", 2, 2, "A", "2024-03-31"),
      ("start", 2, 2, "A", "2024-06-30"),
      ("start", 2, 2, "A", "2024-09-28"),
      ("stop", 2, 2, "A", "2024-09-30"),
      ("start", 3, 3, "A", "2024-06-15"),
      ("start", 4, 5, "A", "2024-06-29"),
      ("stop", 1, 5, "A", "2024-06-30"),
      ("stop", 5, 5, "A", "2024-06-30"),
      ("stop", 1, 3, "A", "2024-12-31"),
    ])
      == [
        "w01,1,A,2024-01-01,2024-12-31,hire,stop,2024-12-31",
        "w02,1,A,2024-01-01,2024-12-31,hire,stop,2024-12-31",
        "w03,1,A,2024-01-01,2024-06-14,hire,inferred_from_restart,",
        "w03,2,A,2024-06-15,2024-06-30,recall,stop,2024-06-30",
        "w04,1,A,2024-01-01,2024-06-28,hire,inferred_from_restart,",
        "w04,2,A,2024-06-29,2024-06-30,recall,stop,2024-06-30",
        "w05,1,A,2024-01-01,2024-06-28,hire,inferred_from_restart,",
        "w05,2,A,2024-06-29,2024-06-30,recall,stop,2024-06-30",
      ]
  })
}

const register_header = "from,to,kind,first,last\n"

const groups_header =
  "date,from,to,kind,workers,reported_stops,from_jobs,to_jobs,to_jobs_before,decided_by"

const too_few_warning =
  "realjobs: 1 register row covered too few workers; `realjobs matches` says which\n"

// Runs a command with these rows in the register, on these notices.
fn run_registered(command: Str, rows: [Text], filings: [Filing]) -> CommandResult {
  write_filings(filings)
  write_file("register", register_header + rows.join("\n"))
  run_command("{command} filed --register register")
}

test "groups says who decided each, if there's a register" with scenarios {
  with_tool(() => {
    rows: List<Text> = ["E,F,renaming,2024-06-30,2024-08-31", "A,B,spin_off,2024-04-01,2024-05-31"]
    expect run_registered("groups", rows, [
      ("start", 1, 15, "A", "2020-01-01"),
      ("start", 21, 28, "B", "2020-01-01"),
      ("stop", 1, 4, "A", "2024-03-31"),
      ("start", 1, 5, "B", "2024-04-01"),
      ("start", 6, 6, "B", "2024-05-20"),
      ("start", 16, 16, "A", "2024-09-02"),
      ("start", 31, 40, "C", "2020-01-01"),
      ("stop", 31, 40, "C", "2024-01-31"),
      ("start", 31, 40, "D", "2024-02-01"),
      ("start", 41, 46, "E", "2020-01-01"),
      ("stop", 41, 46, "E", "2024-06-30"),
      ("start", 41, 46, "F", "2024-08-14"),
    ])
      == printed("""
        {groups_header}
        2024-02-01,C,D,renaming,10,10,10,10,0,notices
        2024-04-01,A,B,spin_off,6,4,15,14,8,register
        2024-08-14,E,F,renaming,6,6,6,6,0,register
        """)
    expect run_registered("groups", [], []) == printed(groups_header)
  })
}

test "a firm that the register merges into two is closed, and its staff recalled" with scenarios {
  with_tool(() => {
    rows: List<Text> = ["A,B,merger,2024-04-01,2024-04-01", "A,C,merger,2024-04-01,2024-04-01"]
    expect run_registered("months --from 2024-03", rows, [
      ("start", 1, 14, "A", "2020-01-01"),
      ("start", 21, 23, "B", "2020-01-01"),
      ("start", 31, 33, "C", "2020-01-01"),
      ("stop", 1, 12, "A", "2024-03-31"),
      ("start", 1, 6, "B", "2024-04-01"),
      ("start", 7, 12, "C", "2024-04-01"),
      ("stop", 14, 14, "A", "2024-01-31"),
      ("start", 14, 14, "C", "2024-05-06"),
    ])
      == printed("""
        month,opening,hires,departures,closing,recalls
        2024-03,19,0,1,18,0
        2024-04,18,0,0,18,0
        2024-05,18,1,0,19,1
        """)
  })
}

test "a row takes in the late stops and the leave in its period" with scenarios {
  with_tool(() => {
    expect run_registered(
      "histories",
      ["A,N,spin_off,2024-03-31,2024-05-31"],
      [
        ("start", 1, 11, "A", "2020-01-01"),
        ("stop", 1, 1, "A", "2024-03-31"),
        ("start", 1, 3, "N", "2024-04-01"),
        ("stop", 2, 2, "A", "2024-05-31"),
        ("stop", 3, 3, "A", "2024-06-01"),
        ("stop", 4, 4, "A", "2024-03-31"),
        ("start", 4, 5, "N", "2024-05-31"),
        ("stop", 5, 5, "A", "2024-03-30"),
        ("stop", 6, 6, "A", "2024-03-20"),
        ("start", 6, 6, "N", "2024-03-31"),
        ("stop", 7, 7, "A", "2024-05-31"),
        ("start", 7, 7, "N", "2024-06-01"),
        ("stop", 8, 9, "A", "2024-03-31"),
        ("start", 8, 9, "A", "2024-04-22"),
        ("stop", 8, 8, "A", "2024-04-26"),
        ("stop", 9, 9, "A", "2024-07-31"),
        ("start", 8, 9, "N", "2024-05-20"),
        ("start", 10, 10, "N", "2024-04-01"),
      ],
    )
      == printed("""
        worker,job,employer,first_day,last_day,began,ended,reported_stop
        w01,1,A,2020-01-01,2024-03-31,hire,transfer,2024-03-31
        w01,1,N,2024-04-01,,transfer,open,
        w02,1,A,2020-01-01,2024-03-31,hire,transfer,2024-05-31
        w02,1,N,2024-04-01,,transfer,open,
        w03,1,A,2020-01-01,2024-06-01,hire,stop,2024-06-01
        w03,2,N,2024-04-01,,hire,open,
        w04,1,A,2020-01-01,2024-05-30,hire,transfer,2024-03-31
        w04,1,N,2024-05-31,,transfer,open,
        w05,1,A,2020-01-01,2024-03-30,hire,stop,2024-03-30
        w05,2,N,2024-05-31,,hire,open,
        w06,1,A,2020-01-01,2024-03-30,hire,transfer,2024-03-20
        w06,1,N,2024-03-31,,transfer,open,
        w07,1,A,2020-01-01,2024-05-31,hire,stop,2024-05-31
        w07,2,N,2024-06-01,,hire,open,
        w08,1,A,2020-01-01,2024-03-31,hire,stop,2024-03-31
        w08,2,A,2024-04-22,2024-05-19,hire,transfer,2024-04-26
        w08,2,N,2024-05-20,,transfer,open,
        w09,1,A,2020-01-01,2024-03-31,hire,stop,2024-03-31
        w09,2,A,2024-04-22,2024-07-31,hire,stop,2024-07-31
        w09,3,N,2024-05-20,,hire,open,
        w10,1,A,2020-01-01,2024-03-31,hire,inferred_from_transfer,
        w10,1,N,2024-04-01,,transfer,open,
        w11,1,A,2020-01-01,,hire,open,
        """)
  })
}

test "unrelated rows keep a crew's two employers apart" with scenarios {
  with_tool(() => {
    rows: List<Text> = [
      "farm,lift,unrelated,2020-01-01,2029-12-31", "lift,farm,unrelated,2020-01-01,2029-12-31",
    ]
    expect run_registered("months --from 2023-10", rows, [
      ("start", 1, 10, "farm", "2023-05-01"),
      ("stop", 1, 10, "farm", "2023-10-31"),
      ("start", 1, 10, "lift", "2023-11-01"),
      ("stop", 1, 10, "lift", "2024-04-30"),
      ("start", 1, 10, "farm", "2024-05-01"),
    ])
      == printed("""
        month,opening,hires,departures,closing,recalls
        2023-10,10,0,10,0,0
        2023-11,0,10,0,10,0
        2023-12,10,0,0,10,0
        2024-01,10,0,0,10,0
        2024-02,10,0,0,10,0
        2024-03,10,0,0,10,0
        2024-04,10,0,10,0,0
        2024-05,0,10,0,10,10
        """)
  })
}

test "matches lists each row once, in the order applied" with scenarios {
  with_tool(() => {
    write_filings([
      ("start", 1, 11, "A", "2020-01-01"),
      ("stop", 1, 5, "A", "2024-03-31"),
      ("start", 1, 6, "B", "2024-04-01"),
      ("stop", 7, 11, "A", "2024-03-31"),
      ("start", 6, 11, "C", "2024-04-01"),
      ("stop", 1, 2, "B", "2025-01-31"),
      ("start", 1, 2, "A", "2025-02-01"),
    ])
    write_file(
      "register",
      """
        kind,note,last,first,to,from
        merger,row 0, 2024-04-01 ,2024-04-01,C,A
        unrelated,row 1, 2025-12-31 ,2024-01-01,A,B
        merger,row 2, 2024-04-01 ,2024-04-01,B,A
        renaming,row 3, 2024-12-31 ,2024-01-01,b,A
        merger,row 4, 2024-04-01 ,2024-04-01,C,A
        unrelated,row 5, 2025-12-31 ,2024-04-02,B,A
        """,
    )
    expect run_command("matches filed --register register") == printed("""
      from,to,kind,first,last,workers,outcome
      A,b,renaming,2024-01-01,2024-12-31,0,too_few
      B,A,unrelated,2024-01-01,2025-12-31,2,kept_apart
      A,B,merger,2024-04-01,2024-04-01,6,linked
      A,C,merger,2024-04-01,2024-04-01,5,too_few
      A,B,unrelated,2024-04-02,2025-12-31,0,kept_apart
      """)
  })
}

test "the notices decide what the rows leave, and too few workers bring a warning" with scenarios {
  with_tool(() => {
    rows: List<Text> = ["A,N,spin_off,2024-03-01,2024-03-31", "C,D,unrelated,2024-01-01,2024-06-01"]
    result = run_registered("groups", rows, [
      ("start", 1, 12, "A", "2020-01-01"),
      ("stop", 1, 5, "A", "2024-03-24"),
      ("start", 1, 5, "N", "2024-03-25"),
      ("stop", 6, 12, "A", "2024-03-31"),
      ("start", 6, 12, "N", "2024-04-01"),
      ("start", 21, 32, "C", "2020-01-01"),
      ("stop", 21, 22, "C", "2024-05-31"),
      ("start", 21, 22, "D", "2024-06-01"),
      ("stop", 23, 32, "C", "2024-06-01"),
      ("start", 23, 32, "D", "2024-06-02"),
    ])
    expect result.exit_code == 0 and result.stderr == too_few_warning
    expect result.stdout.lines()[1..] == [
      "2024-04-01,A,N,renaming,12,12,12,12,0,notices",
      "2024-06-02,C,D,renaming,10,10,10,12,2,notices",
    ]
    for command in ["months", "histories", "ignored"] {
      expect run_command("{command} filed --register register").stderr == too_few_warning
    }
  })
}

test "a bad register exits with 1, and a missing one with 2" with scenarios {
  with_tool(() => {
    filings: List<Filing> = [
      ("start", 1, 6, "A", "2020-01-01"),
      ("stop", 1, 6, "A", "2024-03-31"),
      ("start", 1, 6, "N", "2024-04-01"),
    ]
    rows: List<Text> = ["A,N,renaming,2024-04-01,2024-04-30", "A,N,unrelated,2024-04-30,2024-12-31"]
    clash = "line 3: its period shares a day with line 2, which has the same from and to"
    expect run_registered("months", rows, filings)
      == CommandResult { exit_code: 1, stderr: "realjobs: register: {clash}\n" }

    too_long = "line 2: the period of a renaming can be at most 366 days"
    expect run_registered("histories", ["A,N,renaming,2024-01-01,2025-01-01"], filings)
      == CommandResult { exit_code: 1, stderr: "realjobs: register: {too_long}\n" }
    expect run_command("groups in --register x")
      == CommandResult { exit_code: 2, stderr: "realjobs: \"x\": no such file or folder\n" }

    refused = run_command("matches in")
    expect refused.exit_code == 2 and refused.stderr.contains("matches needs --register")
  })
}

const sale: [u8] = embed "../examples/sale.csv"
const sale_register: [u8] = embed "../examples/register.csv"

test "the example of a register in README.md" with scenarios {
  with_tool(() => {
    write_file("sale", sale)
    write_file("register", sale_register)
    expect run_command("matches sale --register register").stdout.lines()[1..] == [
      "packer,mill,unrelated,2024-01-01,2029-12-31,0,kept_apart",
      "mill,packer,spin_off,2024-04-01,2024-04-30,6,linked",
    ]
    expect run_command("groups sale --register register")
      == printed("{groups_header}\n2024-04-01,mill,packer,spin_off,6,6,10,10,4,register")
    expect run_command("months sale --from 2024-03").stdout.lines()[1..]
      == ["2024-03,14,0,5,9,0", "2024-04,9,6,1,14,0"]
    expect run_command("months sale --from 2024-03 --register register").stdout.lines()[1..]
      == ["2024-03,14,0,0,14,0", "2024-04,14,0,0,14,0"]
  })
}

const months_header = "month,opening,hires,departures,closing,recalls"

test "--employer counts one employer's jobs, in the months of the whole input" with scenarios {
  with_tool(() => {
    write_filings([
      ("start", 1, 3, "mill", "2024-01-08"),
      ("stop", 1, 1, "mill", "2024-02-29"),
      ("start", 1, 1, "shop", "2024-03-01"),
      ("start", 2, 2, "shop", "2024-03-11"),
      ("stop", 2, 2, "shop", "2024-04-30"),
      ("stop", 3, 3, "mill", "2024-01-31"),
      ("start", 3, 3, "mill", "2024-05-06"),
      ("stop", 4, 4, "mill", "2024-04-15"),
      ("start", 5, 5, "shop", "2024-03-04"),
      ("start", 5, 5, "shop", "2024-04-15"),
      ("start", 6, 6, "inn", "2024-06-03"),
    ])
    expect run_command("months filed --employer mill") == printed("""
      {months_header}
      2024-01,1,3,1,3,0
      2024-02,3,0,1,2,0
      2024-03,2,0,0,2,0
      2024-04,2,0,1,1,0
      2024-05,1,1,0,2,1
      2024-06,2,0,0,2,0
      """)
    expect run_command("months filed --employer shop") == printed("""
      {months_header}
      2024-01,0,0,0,0,0
      2024-02,0,0,0,0,0
      2024-03,0,3,0,3,0
      2024-04,3,1,2,2,0
      2024-05,2,0,0,2,0
      2024-06,2,0,0,2,0
      """)
  })
}

test "an employer's id is trimmed and matched exactly, and the warnings are about all employers"
    with scenarios {
  with_tool(() => {
    write_file(
      "similar",
      header + """
        n0,0,start,w01,mill,2024-01-08
        n1,0,start,w02,mill,2024-01-08
        n2,0,start,w03,Mill,2024-02-05
        n3,0,start,w04,mill-2,2024-02-05
        n4,0,start,w05,shop,2024-02-12
        n5,0,stop,w01,mill,2024-03-31
        n6,0,stop,w02,mill,2024-04-10
        n7,0,start,w04,mill-2,2024-02-06
        n4,1,start,w05,mill,2024-02-12
        """,
    )
    for id in [" mill ", "\u{a0}mill\u{3000}"] {
      expect run_command("months similar --employer '{id}' --from 2024-02 --to 2024-03")
        == CommandResult {
          stdout: "{months_header}\n2024-02,2,1,0,3,0\n2024-03,3,0,1,2,0\n",
          stderr: "realjobs: ignored 1 notice; `realjobs ignored` says which and why\n",
        }
    }
  })
}

test "an employer's jobs are counted as the register has judged them" with scenarios {
  with_tool(() => {
    rows: List<Text> = [
      "farm,lift,unrelated,2020-01-01,2029-12-31", "lift,farm,unrelated,2020-01-01,2029-12-31",
    ]
    expect run_registered("months --employer farm --from 2023-10", rows, [
      ("start", 1, 10, "farm", "2023-05-01"),
      ("stop", 1, 10, "farm", "2023-10-31"),
      ("start", 1, 10, "lift", "2023-11-01"),
      ("stop", 1, 10, "lift", "2024-04-30"),
      ("start", 1, 10, "farm", "2024-05-01"),
    ])
      == printed("""
        {months_header}
        2023-10,10,0,10,0,0
        2023-11,0,0,0,0,0
        2023-12,0,0,0,0,0
        2024-01,0,0,0,0,0
        2024-02,0,0,0,0,0
        2024-03,0,0,0,0,0
        2024-04,0,0,0,0,0
        2024-05,0,10,0,10,10
        """)
  })
}

fn no_table(reason: Str) -> CommandResult {
  CommandResult { exit_code: 2, stderr: "realjobs: {reason}\n" }
}

const mistyped_csv = header + """
  n0,0,start,w01,mlil,2024-01-08
  n1,0,start,w02,mlil,2024-01-08
  n2,0,start,w03,mill,2024-01-08
  n0,1,start,w01,mill,2024-01-08
  n1,1,cancel,,,
  """

test "an employer that's blank, or that no notice that counts names, is refused" with scenarios {
  with_tool(() => {
    write_file("typo", mistyped_csv)
    write_file("register", register_header + "mill,works,unrelated,2024-01-01,2024-12-31")
    for (given, id) in [
      ("mlil", "mlil"),
      ("Mill", "Mill"),
      ("works", "works"),
      ("", ""),
      (" ", ""),
    ] {
      expect run_command("months typo --register register --employer '{given}'")
        == no_table("no notice that counts has the employer \"{id}\"")
    }

    expect run_command("months typo --employer mill") == run_command("months typo")
  })
}

test "only months takes --employer" with scenarios {
  with_tool(() => {
    write_file("typo", mistyped_csv)
    write_file("register", register_header)
    for command in ["histories", "groups", "ignored", "matches --register register"] {
      expect run_command("{command} typo --employer mill")
        == no_table("unknown option --employer (see --help)")
    }
  })
}

fn unbalanced(month: Str, moved: Str) -> CommandResult {
  no_table(
    "{month} wouldn't add up, since reorganizations moved a net {moved} with no hire or departure; "
      + "see `realjobs groups`, or leave that month out with --from or --to"
  )
}

test "an employer's table is refused just if it has a month that transfers unbalance"
    with scenarios {
  with_tool(() => {
    write_file("mill", mill)
    expect run_command("months mill --employer mill")
      == unbalanced("2024-04", "11 jobs out of \"mill\"")
    expect run_command("months mill --employer mill-2024 --from 2024-04")
      == unbalanced("2024-04", "11 jobs into \"mill-2024\"")
    expect run_command("months mill --employer mill --to 2024-03")
      == printed("{months_header}\n2024-01,0,13,0,13,0\n2024-02,13,0,1,12,0\n2024-03,12,0,1,11,0")
    expect run_command("months mill --employer mill --from 2024-05")
      == printed("{months_header}\n2024-05,0,0,0,0,0")
    expect run_command("months mill --employer mill-2024 --from 2024-05")
      == printed("{months_header}\n2024-05,11,2,0,13,1")
    expect run_command("months mill in --employer farm --from 2024-04")
      == printed("{months_header}\n2024-04,1,0,0,1,0\n2024-05,1,0,0,1,0")
  })
}

test "a sale is an employer's hires by the notices alone, and never once the register links it"
    with scenarios {
  with_tool(() => {
    write_file("sale", sale)
    write_file("register", sale_register)
    expect run_command("months sale --employer packer --from 2024-03")
      == printed("{months_header}\n2024-03,4,0,0,4,0\n2024-04,4,6,0,10,0")
    expect run_command("months sale --employer packer --from 2024-03 --register register")
      == unbalanced("2024-04", "6 jobs into \"packer\"")
  })
}

test "a group is judged by its own date, though most of the staff reach its new number later"
    with scenarios {
  with_tool(() => {
    filings: List<Filing> = [
      ("start", 0, 83, "A", "2020-01-01"),
      ("start", 100, 199, "D", "2020-01-01"),
      ("start", 0, 59, "B", "2024-04-01"),
      ("start", 60, 71, "C", "2024-04-02"),
      ("start", 72, 83, "D", "2024-04-25"),
      ("start", 0, 59, "C", "2024-05-01"),
    ]
    expect rows_of("groups", filings) == [
      "2024-04-01,A,B,spin_off,60,0,84,60,0",
      "2024-04-02,A,C,spin_off,12,0,84,12,0",
      "2024-04-25,A,D,merger,12,0,12,112,100",
      "2024-05-01,B,C,merger,60,0,60,72,12",
    ]
    expect rows_of("months --from 2024-04", filings)
      == ["2024-04,184,0,0,184,0", "2024-05,184,0,0,184,0"]
  })
}

test "two parts of a staff that pass through one number are both linked, with every stop filed"
    with scenarios {
  with_tool(() => {
    expect rows_of("groups", [
      ("start", 0, 71, "A", "2020-01-01"),
      ("stop", 0, 59, "A", "2024-03-31"),
      ("start", 0, 59, "B", "2024-04-01"),
      ("stop", 0, 59, "B", "2024-04-13"),
      ("start", 0, 59, "C", "2024-04-14"),
      ("stop", 60, 71, "A", "2024-03-29"),
      ("start", 60, 71, "C", "2024-03-30"),
      ("stop", 60, 71, "C", "2024-04-07"),
      ("start", 60, 71, "D", "2024-04-08"),
    ])
      == [
        "2024-03-30,A,C,spin_off,12,12,72,12,0",
        "2024-04-01,A,B,renaming,60,60,72,60,0",
        "2024-04-08,C,D,renaming,12,12,12,12,0",
        "2024-04-14,B,C,renaming,60,60,60,60,0",
      ]
  })
}

test "stops from 17 March to 15 April link a move on 1 April" with scenarios {
  with_tool(() => {
    var filings = List<Filing>()
    for at, stop in ["2024-03-16", "2024-03-17", "2024-04-15", "2024-04-16"] {
      (first, last) = (12 * at, 12 * at + 11)
      filings.push(("start", first, last, "A{at + 1}", "2020-01-01"))
      filings.push(("start", first, last, "B{at + 1}", "2024-04-01"))
      filings.push(("stop", first, last, "A{at + 1}", stop))
    }

    expect rows_of("groups", filings)
      == ["2024-04-01,A2,B2,renaming,12,12,12,12,0", "2024-04-01,A3,B3,renaming,12,12,12,12,0"]
  })
}

// Half of each staff moves on 1 March. The rest of A's moves on 1 April, and of C's on the 2nd.
const two_halves: List<Filing> = [
  ("start", 0, 11, "A", "2020-01-01"),
  ("stop", 0, 5, "A", "2024-02-29"),
  ("start", 0, 5, "B", "2024-03-01"),
  ("stop", 6, 11, "A", "2024-03-31"),
  ("start", 6, 11, "B", "2024-04-01"),
  ("start", 12, 23, "C", "2020-01-01"),
  ("stop", 12, 17, "C", "2024-02-29"),
  ("start", 12, 17, "D", "2024-03-01"),
  ("stop", 18, 23, "C", "2024-04-01"),
  ("start", 18, 23, "D", "2024-04-02"),
]

test "starts on 1 March and 1 April are one group, but not in a window of 31 days" with scenarios {
  with_tool(() => {
    expect rows_of("groups", two_halves) == ["2024-03-01,A,B,renaming,12,12,12,12,0"]
    expect rows_of("months --window 31 --from 2024-02", two_halves)
      == ["2024-02,24,0,12,12,0", "2024-03,12,12,6,18,0", "2024-04,18,12,6,24,0"]
  })
}

test "the help says how --window counts, and gives its default" with scenarios {
  with_tool(() => {
    help = run_command("--help").stdout
    expect help.lines().any(
      line => line.contains("--window")
        and line.contains("both ends")
        and line.contains("32 by default")
    )
  })
}

test "a row that covers only the last day of a renaming makes no hires" with scenarios {
  with_tool(() => {
    rows: List<Text> = ["A,B,renaming,2024-04-01,2024-04-30"]
    filings: List<Filing> = [
      ("start", 0, 99, "A", "2020-01-01"),
      ("stop", 0, 99, "A", "2024-03-31"),
      ("start", 0, 69, "B", "2024-03-31"),
      ("start", 70, 99, "B", "2024-04-01"),
    ]
    expect run_registered("months --from 2024-03", rows, filings) == printed("""
      month,opening,hires,departures,closing,recalls
      2024-03,100,0,0,100,0
      2024-04,100,0,0,100,0
      """)
    expect run_registered("groups", rows, filings) == printed("""
      {groups_header}
      2024-03-31,A,B,renaming,70,70,70,70,0,notices
      2024-04-01,A,B,renaming,30,30,30,100,70,register
      """)
  })
}

test "a row's jobs are left out only for a group on its route, and within a window" with scenarios {
  with_tool(() => {
    rows: List<Text> = ["A,B,spin_off,2024-03-01,2024-03-01", "C,D,spin_off,2024-03-01,2024-03-01"]
    expect run_registered("groups", rows, [
      ("start", 300, 339, "E", "2020-01-01"),
      ("stop", 300, 311, "E", "2024-03-10"),
      ("start", 300, 311, "D", "2024-03-11"),
      ("start", 0, 59, "A", "2020-01-01"),
      ("stop", 0, 19, "A", "2024-02-29"),
      ("start", 0, 19, "B", "2024-03-01"),
      ("stop", 20, 31, "A", "2024-03-31"),
      ("start", 20, 31, "B", "2024-04-01"),
      ("start", 100, 159, "C", "2020-01-01"),
      ("stop", 100, 119, "C", "2024-02-29"),
      ("start", 100, 119, "D", "2024-03-01"),
      ("stop", 120, 131, "C", "2024-04-01"),
      ("start", 120, 131, "D", "2024-04-02"),
    ])
      == printed("""
        {groups_header}
        2024-03-01,A,B,spin_off,20,20,60,20,0,register
        2024-03-01,C,D,spin_off,20,20,60,32,0,register
        2024-03-11,E,D,job_changes,12,12,40,32,20,notices
        2024-04-01,A,B,spin_off,12,12,40,12,0,notices
        2024-04-02,C,D,job_changes,12,12,40,44,32,notices
        """)
  })
}

test "ignored lists what's still repeated once another file's corrections are applied"
    with scenarios {
  with_tool(() => {
    write_file(
      "notices",
      header + """
        n1,0,start,ann,"Mill, Ltd",2024-01-08
        n2,0,start,ann,"Mill, Ltd",2024-01-22
        n3,0,start,bob,farm,2024-01-08
        n4,0,stop,bob,farm,2024-02-29
        n5,0,stop,bob,farm,2024-03-20
        n6,0,start,cat,farm,2024-01-08
        n7,0,start,cat,farm,2024-01-09
        n8,0,start,dan,farm,2024-01-08
        n9,0,start,dan,farm,2024-01-10
        """,
    )
    write_file(
      "fixes",
      """
        date,employer,worker,kind,revision,notice
        2024-03-31,farm,bob,stop,1,n4
        ,,,cancel,1,n7
        2024-01-23,farm,dan,start,2,n9
        """,
    )
    expect run_command("ignored fixes notices") == printed("""
      notice,worker,employer,date,reason
      n2,ann,"Mill, Ltd",2024-01-22,repeated_start
      n4,bob,farm,2024-03-31,repeated_stop
      """)
  })
}

test "two files that disagree on a notice's highest revision are refused" with scenarios {
  with_tool(() => {
    write_file(
      "notices",
      header + "n1,0,start,ann,mill,2024-01-08\nn1,1,start,ann,mill,2024-01-09\n",
    )
    write_file("fixes", header + "n1,1,start,ann,mill,2024-01-10\n")
    conflict = "line 2: notice n1 has another, different row with revision 1"
    expect run_command("months notices fixes")
      == CommandResult { exit_code: 1, stderr: "realjobs: fixes: {conflict}\n" }
  })
}

test "histories names every way that a spell begins and ends" with scenarios {
  with_tool(() => {
    expect rows_of("histories --min-group 6 --max-gap 3", [
      ("start", 0, 7, "A", "2020-01-01"),
      ("stop", 0, 5, "A", "2024-03-31"),
      ("start", 0, 6, "B", "2024-04-01"),
      ("stop", 8, 8, "A", "2023-09-30"),
      ("start", 8, 8, "B", "2024-05-06"),
      ("start", 9, 9, "C", "2024-01-08"),
      ("start", 9, 9, "C", "2024-01-12"),
      ("start", 10, 10, "C", "2020-01-01"),
      ("stop", 10, 10, "C", "2024-01-31"),
      ("start", 10, 10, "C", "2024-02-05"),
    ])
      == [
        "w00,1,A,2020-01-01,2024-03-31,hire,transfer,2024-03-31",
        "w00,1,B,2024-04-01,,transfer,open,",
        "w01,1,A,2020-01-01,2024-03-31,hire,transfer,2024-03-31",
        "w01,1,B,2024-04-01,,transfer,open,",
        "w02,1,A,2020-01-01,2024-03-31,hire,transfer,2024-03-31",
        "w02,1,B,2024-04-01,,transfer,open,",
        "w03,1,A,2020-01-01,2024-03-31,hire,transfer,2024-03-31",
        "w03,1,B,2024-04-01,,transfer,open,",
        "w04,1,A,2020-01-01,2024-03-31,hire,transfer,2024-03-31",
        "w04,1,B,2024-04-01,,transfer,open,",
        "w05,1,A,2020-01-01,2024-03-31,hire,transfer,2024-03-31",
        "w05,1,B,2024-04-01,,transfer,open,",
        "w06,1,A,2020-01-01,2024-03-31,hire,inferred_from_transfer,",
        "w06,1,B,2024-04-01,,transfer,open,",
        "w07,1,A,2020-01-01,2024-03-31,hire,inferred_from_closure,",
        "w08,1,A,,2023-09-30,unknown,stop,2023-09-30",
        "w08,2,B,2024-05-06,,recall,open,",
        "w09,1,C,2024-01-08,2024-01-11,hire,inferred_from_restart,",
        "w09,2,C,2024-01-12,,hire,open,",
        "w10,1,C,2020-01-01,2024-01-31,hire,stop,2024-01-31",
        "w10,2,C,2024-02-05,,hire,open,",
      ]
  })
}

test "--min-share decides each kind of group, on both sides of its threshold" with scenarios {
  with_tool(() => {
    expect rows_of("groups --min-share 90", [
      ("start", 0, 19, "A", "2020-01-01"),
      ("stop", 0, 17, "A", "2024-03-31"),
      ("start", 0, 17, "B", "2024-04-01"),
      ("start", 20, 21, "B", "2024-04-15"),
      ("start", 30, 49, "C", "2020-01-01"),
      ("stop", 30, 46, "C", "2024-03-31"),
      ("start", 30, 46, "D", "2024-04-01"),
      ("start", 60, 79, "E", "2020-01-01"),
      ("stop", 60, 77, "E", "2024-03-31"),
      ("start", 60, 77, "F", "2024-04-01"),
      ("start", 80, 82, "F", "2024-04-15"),
      ("start", 90, 109, "G", "2020-01-01"),
      ("stop", 90, 106, "G", "2024-03-31"),
      ("start", 90, 106, "H", "2024-04-01"),
      ("start", 110, 111, "H", "2024-04-15"),
    ])
      == [
        "2024-04-01,A,B,renaming,18,18,20,20,0",
        "2024-04-01,E,F,merger,18,18,20,21,0",
        "2024-04-01,C,D,spin_off,17,17,20,17,0",
        "2024-04-01,G,H,job_changes,17,17,20,19,0",
      ]
  })
}

test "the off-season's options include both of their ends" with scenarios {
  with_tool(() => {
    expect rows_of("months --min-off-season 30 --max-off-season 90 --from 2023-12", [
      ("start", 0, 3, "farm", "2020-01-01"),
      ("stop", 0, 3, "farm", "2023-12-31"),
      ("start", 0, 0, "farm", "2024-01-30"),
      ("start", 1, 1, "farm", "2024-01-31"),
      ("start", 2, 2, "farm", "2024-03-31"),
      ("start", 3, 3, "farm", "2024-04-01"),
    ])
      == [
        "2023-12,4,0,4,0,0",
        "2024-01,0,2,0,2,1",
        "2024-02,2,0,0,2,0",
        "2024-03,2,1,0,3,1",
        "2024-04,3,1,0,4,0",
      ]
  })
}

test "a group takes its turn by its workers' first moves" with scenarios {
  with_tool(() => {
    var filings: List<Filing> = [
      ("start", 0, 23, "A", "2020-01-01"),
      ("start", 100, 129, "D", "2020-01-01"),
      ("stop", 0, 1, "C", "2024-04-03"),
      ("stop", 12, 23, "A", "2024-04-26"),
      ("start", 12, 23, "D", "2024-04-27"),
      ("start", 0, 1, "C", "2024-05-01"),
    ]
    for worker in 0..12 {
      filings.push(("start", worker, worker, "C", "2024-04-{(worker + 1).zero_pad(2)}"))
    }

    expect rows_of("groups", filings) == [
      "2024-04-01,A,C,spin_off,12,0,24,12,0",
      "2024-04-27,A,D,merger,12,12,12,42,30",
    ]
  })
}

// Twelve workers come to B on 1 April and go on to C, and one more works at B for five days.
fn passing_through(last_day: Str, next_day: Str) -> List<Filing> {
  [
    ("start", 0, 11, "A", "2020-01-01"),
    ("stop", 0, 11, "A", "2024-03-31"),
    ("start", 0, 11, "B", "2024-04-01"),
    ("start", 12, 12, "B", "2024-04-08"),
    ("stop", 12, 12, "B", "2024-04-12"),
    ("stop", 0, 11, "B", last_day),
    ("start", 0, 11, "C", next_day),
  ]
}

test "an employer's transfers cancel out within a month, but not across two" with scenarios {
  with_tool(() => {
    command = "months --employer B --from 2024-03 --to 2024-05"
    expect rows_of(command, passing_through("2024-04-29", "2024-04-30")) == [
      "2024-03,0,0,0,0,0",
      "2024-04,0,1,1,0,0",
      "2024-05,0,0,0,0,0",
    ]
    write_filings(passing_through("2024-04-30", "2024-05-01"))
    expect run_command("{command} filed") == unbalanced("2024-04", "12 jobs into \"B\"")
  })
}
