// Runs `matches`, and the other commands with `--register`.
import server/scenarios { CommandResult, run_command, write_file }
import ../main {
  Filing, groups_header, histories_header, matches_header, months_header, printed, run_on,
  with_tool, write_register,
}

test "matches lists each row once, in the order applied" with scenarios {
  with_tool(() => {
    filings: List<Filing> = [
      (:start, 1, 12, "A", "2020-01-01"),
      (:stop, 1, 6, "A", "2024-03-31"),
      (:start, 1, 7, "B", "2024-04-01"),
      (:stop, 7, 12, "A", "2024-03-31"),
      (:start, 6, 12, "C", "2024-04-01"),
      (:stop, 1, 3, "B", "2025-01-31"),
      (:start, 1, 3, "A", "2025-02-01"),
    ]
    write_file(
      "register",
      """
        kind,note,last,first,to,from
        merger,row 0, 2024-04-01 ,2024-04-01,C,A
        unrelated,row 1, 2025-12-31 ,2024-01-01,A,B
        merger,row 2, 2024-04-01 ,2024-04-01,B,A
        renaming,row 3, 2024-12-31 ,2024-01-01,b,A
        merger,row 4, 2024-04-01 ,2024-04-01,C,A
        unrelated,row 5, 2025-12-31 ,2024-04-02,B,A
        """,
    )
    expect run_on("matches --register register", filings) == printed("""
      {matches_header}
      A,b,renaming,2024-01-01,2024-12-31,0,too_few
      B,A,unrelated,2024-01-01,2025-12-31,2,kept_apart
      A,B,merger,2024-04-01,2024-04-01,6,linked
      A,C,merger,2024-04-01,2024-04-01,5,too_few
      A,B,unrelated,2024-04-02,2025-12-31,0,kept_apart
      """)
  })
}

test "groups says who decided each, if there's a register" with scenarios {
  with_tool(() => {
    write_register(["E,F,renaming,2024-06-30,2024-08-31", "A,B,spin_off,2024-04-01,2024-05-31"])
    expect run_on("groups --register register", [
      (:start, 1, 16, "A", "2020-01-01"),
      (:start, 21, 29, "B", "2020-01-01"),
      (:stop, 1, 5, "A", "2024-03-31"),
      (:start, 1, 6, "B", "2024-04-01"),
      (:start, 6, 7, "B", "2024-05-20"),
      (:start, 16, 17, "A", "2024-09-02"),
      (:start, 31, 41, "C", "2020-01-01"),
      (:stop, 31, 41, "C", "2024-01-31"),
      (:start, 31, 41, "D", "2024-02-01"),
      (:start, 41, 47, "E", "2020-01-01"),
      (:stop, 41, 47, "E", "2024-06-30"),
      (:start, 41, 47, "F", "2024-08-14"),
    ])
      == printed("""
        {groups_header},decided_by
        2024-02-01,C,D,renaming,10,10,10,10,0,notices
        2024-04-01,A,B,spin_off,6,4,15,14,8,register
        2024-08-14,E,F,renaming,6,6,6,6,0,register
        """)
    write_register([])
    expect run_on("groups --register register", []) == printed("{groups_header},decided_by")
  })
}

test "a firm that the register merges into two is closed, and its staff recalled" with scenarios {
  with_tool(() => {
    write_register(["A,B,merger,2024-04-01,2024-04-01", "A,C,merger,2024-04-01,2024-04-01"])
    expect run_on("months --from 2024-03 --register register", [
      (:start, 1, 15, "A", "2020-01-01"),
      (:start, 21, 24, "B", "2020-01-01"),
      (:start, 31, 34, "C", "2020-01-01"),
      (:stop, 1, 13, "A", "2024-03-31"),
      (:start, 1, 7, "B", "2024-04-01"),
      (:start, 7, 13, "C", "2024-04-01"),
      (:stop, 14, 15, "A", "2024-01-31"),
      (:start, 14, 15, "C", "2024-05-06"),
    ])
      == printed("""
        {months_header}
        2024-03,19,0,1,18,0
        2024-04,18,0,0,18,0
        2024-05,18,1,0,19,1
        """)
  })
}

test "a row takes in the late stops and the leave in its period" with scenarios {
  with_tool(() => {
    write_register(["A,N,spin_off,2024-03-31,2024-05-31"])
    expect run_on("histories --register register", [
      (:start, 1, 12, "A", "2020-01-01"),
      (:stop, 1, 2, "A", "2024-03-31"),
      (:start, 1, 4, "N", "2024-04-01"),
      (:stop, 2, 3, "A", "2024-05-31"),
      (:stop, 3, 4, "A", "2024-06-01"),
      (:stop, 4, 5, "A", "2024-03-31"),
      (:start, 4, 6, "N", "2024-05-31"),
      (:stop, 5, 6, "A", "2024-03-30"),
      (:stop, 6, 7, "A", "2024-03-20"),
      (:start, 6, 7, "N", "2024-03-31"),
      (:stop, 7, 8, "A", "2024-05-31"),
      (:start, 7, 8, "N", "2024-06-01"),
      (:stop, 8, 10, "A", "2024-03-31"),
      (:start, 8, 10, "A", "2024-04-22"),
      (:stop, 8, 9, "A", "2024-04-26"),
      (:stop, 9, 10, "A", "2024-07-31"),
      (:start, 8, 10, "N", "2024-05-20"),
      (:start, 10, 11, "N", "2024-04-01"),
    ])
      == printed("""
        {histories_header}
        w01,1,A,2020-01-01,2024-03-31,hire,transfer,2024-03-31
        w01,1,N,2024-04-01,,transfer,open,
        w02,1,A,2020-01-01,2024-03-31,hire,transfer,2024-05-31
        w02,1,N,2024-04-01,,transfer,open,
        w03,1,A,2020-01-01,2024-06-01,hire,stop,2024-06-01
        w03,2,N,2024-04-01,,hire,open,
        w04,1,A,2020-01-01,2024-05-30,hire,transfer,2024-03-31
        w04,1,N,2024-05-31,,transfer,open,
        w05,1,A,2020-01-01,2024-03-30,hire,stop,2024-03-30
        w05,2,N,2024-05-31,,hire,open,
        w06,1,A,2020-01-01,2024-03-30,hire,transfer,2024-03-20
        w06,1,N,2024-03-31,,transfer,open,
        w07,1,A,2020-01-01,2024-05-31,hire,stop,2024-05-31
        w07,2,N,2024-06-01,,hire,open,
        w08,1,A,2020-01-01,2024-03-31,hire,stop,2024-03-31
        w08,2,A,2024-04-22,2024-05-19,hire,transfer,2024-04-26
        w08,2,N,2024-05-20,,transfer,open,
        w09,1,A,2020-01-01,2024-03-31,hire,stop,2024-03-31
        w09,2,A,2024-04-22,2024-07-31,hire,stop,2024-07-31
        w09,3,N,2024-05-20,,hire,open,
        w10,1,A,2020-01-01,2024-03-31,hire,inferred_from_transfer,
        w10,1,N,2024-04-01,,transfer,open,
        w11,1,A,2020-01-01,,hire,open,
        """)
  })
}

test "unrelated rows keep a crew's two employers apart" with scenarios {
  with_tool(() => {
    write_register([
      "farm,lift,unrelated,2020-01-01,2029-12-31", "lift,farm,unrelated,2020-01-01,2029-12-31",
    ])
    expect run_on("months --from 2023-10 --register register", [
      (:start, 1, 11, "farm", "2023-05-01"),
      (:stop, 1, 11, "farm", "2023-10-31"),
      (:start, 1, 11, "lift", "2023-11-01"),
      (:stop, 1, 11, "lift", "2024-04-30"),
      (:start, 1, 11, "farm", "2024-05-01"),
    ])
      == printed("""
        {months_header}
        2023-10,10,0,10,0,0
        2023-11,0,10,0,10,0
        2023-12,10,0,0,10,0
        2024-01,10,0,0,10,0
        2024-02,10,0,0,10,0
        2024-03,10,0,0,10,0
        2024-04,10,0,10,0,0
        2024-05,0,10,0,10,10
        """)
  })
}

const too_few_warning =
  "realjobs: 1 register row covered too few workers; `realjobs matches` says which\n"

test "the notices decide what the rows leave, and too few workers bring a warning" with scenarios {
  with_tool(() => {
    write_register(["A,N,spin_off,2024-03-01,2024-03-31", "C,D,unrelated,2024-01-01,2024-06-01"])
    filings: List<Filing> = [
      (:start, 1, 13, "A", "2020-01-01"),
      (:stop, 1, 6, "A", "2024-03-24"),
      (:start, 1, 6, "N", "2024-03-25"),
      (:stop, 6, 13, "A", "2024-03-31"),
      (:start, 6, 13, "N", "2024-04-01"),
      (:start, 21, 33, "C", "2020-01-01"),
      (:stop, 21, 23, "C", "2024-05-31"),
      (:start, 21, 23, "D", "2024-06-01"),
      (:stop, 23, 33, "C", "2024-06-01"),
      (:start, 23, 33, "D", "2024-06-02"),
    ]
    result = run_on("groups --register register", filings)
    expect result.exit_code == 0 and result.stderr == too_few_warning
    expect result.stdout.lines()[1..] == [
      "2024-04-01,A,N,renaming,12,12,12,12,0,notices",
      "2024-06-02,C,D,renaming,10,10,10,12,2,notices",
    ]
    for command in ["months", "histories", "ignored"] {
      expect run_on("{command} --register register", filings).stderr == too_few_warning
    }
  })
}

test "a row that covers only the last day of a renaming makes no hires" with scenarios {
  with_tool(() => {
    write_register(["A,B,renaming,2024-04-01,2024-04-30"])
    filings: List<Filing> = [
      (:start, 0, 100, "A", "2020-01-01"),
      (:stop, 0, 100, "A", "2024-03-31"),
      (:start, 0, 70, "B", "2024-03-31"),
      (:start, 70, 100, "B", "2024-04-01"),
    ]
    expect run_on("months --from 2024-03 --register register", filings) == printed("""
      {months_header}
      2024-03,100,0,0,100,0
      2024-04,100,0,0,100,0
      """)
    expect run_on("groups --register register", filings) == printed("""
      {groups_header},decided_by
      2024-03-31,A,B,renaming,70,70,70,70,0,notices
      2024-04-01,A,B,renaming,30,30,30,100,70,register
      """)
  })
}

test "a row's jobs are left out only for a group on its route, and within a window" with scenarios {
  with_tool(() => {
    write_register(["A,B,spin_off,2024-03-01,2024-03-01", "C,D,spin_off,2024-03-01,2024-03-01"])
    expect run_on("groups --register register", [
      (:start, 300, 340, "E", "2020-01-01"),
      (:stop, 300, 312, "E", "2024-03-10"),
      (:start, 300, 312, "D", "2024-03-11"),
      (:start, 0, 60, "A", "2020-01-01"),
      (:stop, 0, 20, "A", "2024-02-29"),
      (:start, 0, 20, "B", "2024-03-01"),
      (:stop, 20, 32, "A", "2024-03-31"),
      (:start, 20, 32, "B", "2024-04-01"),
      (:start, 100, 160, "C", "2020-01-01"),
      (:stop, 100, 120, "C", "2024-02-29"),
      (:start, 100, 120, "D", "2024-03-01"),
      (:stop, 120, 132, "C", "2024-04-01"),
      (:start, 120, 132, "D", "2024-04-02"),
    ])
      == printed("""
        {groups_header},decided_by
        2024-03-01,A,B,spin_off,20,20,60,20,0,register
        2024-03-01,C,D,spin_off,20,20,60,32,0,register
        2024-03-11,E,D,job_changes,12,12,40,32,20,notices
        2024-04-01,A,B,spin_off,12,12,40,12,0,notices
        2024-04-02,C,D,job_changes,12,12,40,44,32,notices
        """)
  })
}

test "a bad register exits with 1, and a missing one with 2" with scenarios {
  with_tool(() => {
    filings: List<Filing> = [
      (:start, 1, 7, "A", "2020-01-01"),
      (:stop, 1, 7, "A", "2024-03-31"),
      (:start, 1, 7, "N", "2024-04-01"),
    ]
    write_register(["A,N,renaming,2024-04-01,2024-04-30", "A,N,unrelated,2024-04-30,2024-12-31"])
    clash = "line 3: its period shares a day with line 2, which has the same from and to"
    expect run_on("months --register register", filings)
      == CommandResult { exit_code: 1, stderr: "realjobs: register: {clash}\n" }

    too_long = "line 2: the period of a renaming can be at most 366 days"
    write_register(["A,N,renaming,2024-01-01,2025-01-01"])
    expect run_on("histories --register register", filings)
      == CommandResult { exit_code: 1, stderr: "realjobs: register: {too_long}\n" }
    expect run_command("groups in --register x")
      == CommandResult { exit_code: 2, stderr: "realjobs: \"x\": no such file or folder\n" }

    refused = run_command("matches in")
    expect refused.exit_code == 2 and refused.stderr.contains("matches needs --register")
  })
}
