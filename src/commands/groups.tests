// Runs `groups` with no register.
import server/scenarios { CommandResult }
import ../main { Filing, groups_header, ignored_warning, months_header, printed, run_on, with_tool }

test "--min-share decides each kind of group, on both sides of its threshold" with scenarios {
  with_tool(() => {
    expect run_on("groups --min-share 90", [
      (:start, 0, 20, "A", "2020-01-01"),
      (:stop, 0, 18, "A", "2024-03-31"),
      (:start, 0, 18, "B", "2024-04-01"),
      (:start, 20, 22, "B", "2024-04-15"),
      (:start, 30, 50, "C", "2020-01-01"),
      (:stop, 30, 47, "C", "2024-03-31"),
      (:start, 30, 47, "D", "2024-04-01"),
      (:start, 60, 80, "E", "2020-01-01"),
      (:stop, 60, 78, "E", "2024-03-31"),
      (:start, 60, 78, "F", "2024-04-01"),
      (:start, 80, 83, "F", "2024-04-15"),
      (:start, 90, 110, "G", "2020-01-01"),
      (:stop, 90, 107, "G", "2024-03-31"),
      (:start, 90, 107, "H", "2024-04-01"),
      (:start, 110, 112, "H", "2024-04-15"),
    ])
      == printed("""
        {groups_header}
        2024-04-01,A,B,renaming,18,18,20,20,0
        2024-04-01,E,F,merger,18,18,20,21,0
        2024-04-01,C,D,spin_off,17,17,20,17,0
        2024-04-01,G,H,job_changes,17,17,20,19,0
        """)
  })
}

test "stops from 17 March to 15 April link a move on 1 April" with scenarios {
  with_tool(() => {
    var filings = List<Filing>()
    for at, stop in ["2024-03-16", "2024-03-17", "2024-04-15", "2024-04-16"] {
      (from, until) = (12 * at, 12 * at + 12)
      filings.push((:start, from, until, "A{at + 1}", "2020-01-01"))
      filings.push((:start, from, until, "B{at + 1}", "2024-04-01"))
      filings.push((:stop, from, until, "A{at + 1}", stop))
    }

    expect run_on("groups", filings) == printed("""
      {groups_header}
      2024-04-01,A2,B2,renaming,12,12,12,12,0
      2024-04-01,A3,B3,renaming,12,12,12,12,0
      """)
  })
}

// Half of each staff moves on 1 March. The rest of A's moves on 1 April, and of C's on the 2nd.
const two_halves: List<Filing> = [
  (:start, 0, 12, "A", "2020-01-01"),
  (:stop, 0, 6, "A", "2024-02-29"),
  (:start, 0, 6, "B", "2024-03-01"),
  (:stop, 6, 12, "A", "2024-03-31"),
  (:start, 6, 12, "B", "2024-04-01"),
  (:start, 12, 24, "C", "2020-01-01"),
  (:stop, 12, 18, "C", "2024-02-29"),
  (:start, 12, 18, "D", "2024-03-01"),
  (:stop, 18, 24, "C", "2024-04-01"),
  (:start, 18, 24, "D", "2024-04-02"),
]

test "starts on 1 March and 1 April are one group, but not in a window of 31 days" with scenarios {
  with_tool(() => {
    expect run_on("groups", two_halves) == printed("""
      {groups_header}
      2024-03-01,A,B,renaming,12,12,12,12,0
      """)
    expect run_on("months --window 31 --from 2024-02", two_halves) == printed("""
      {months_header}
      2024-02,24,0,12,12,0
      2024-03,12,12,6,18,0
      2024-04,18,12,6,24,0
      """)
  })
}

test "a firm is merged into its buyer, though a third of its staff work there already"
    with scenarios {
  with_tool(() => {
    expect run_on("groups", [
      (:start, 1, 16, "A", "2020-01-01"),
      (:start, 11, 31, "B", "2020-01-01"),
      (:stop, 1, 16, "A", "2024-03-31"),
      (:start, 1, 11, "B", "2024-04-01"),
    ])
      == printed("""
        {groups_header}
        2024-04-01,A,B,merger,10,10,10,30,20
        """)
  })
}

test "a shared job counts if it stops late or never, or its worker leaves the buyer"
    with scenarios {
  with_tool(() => {
    expect run_on("groups", [
      (:start, 1, 15, "A", "2020-01-01"),
      (:start, 11, 31, "B", "2020-01-01"),
      (:stop, 1, 11, "A", "2024-03-31"),
      (:start, 1, 11, "B", "2024-04-01"),
      (:stop, 11, 12, "A", "2024-04-15"),
      (:stop, 12, 13, "A", "2024-04-16"),
      (:stop, 14, 15, "A", "2024-03-31"),
      (:stop, 14, 15, "B", "2024-03-31"),
    ])
      == printed("""
        {groups_header}
        2024-04-01,A,B,job_changes,10,10,13,29,20
        """)
  })
}

test "a renaming stands if the later stop is ignored, and just half the jobs are brief"
    with scenarios {
  with_tool(() => {
    result = run_on("groups", [
      (:start, 1, 13, "A", "2020-01-01"),
      (:start, 1, 11, "N", "2024-06-01"),
      (:stop, 12, 13, "A", "2024-06-15"),
      (:stop, 12, 13, "A", "2024-09-30"),
      (:stop, 1, 6, "N", "2024-06-15"),
      (:stop, 6, 7, "N", "2024-06-16"),
    ])
    expected = printed("""
      {groups_header}
      2024-06-01,A,N,renaming,10,0,12,10,0
      """)
    expect result == CommandResult { ..expected, stderr: ignored_warning("1 notice") }
  })
}

test "a quiet firm isn't renamed when all its staff work one election day" with scenarios {
  with_tool(() => {
    expect run_on("groups", [
      (:start, 1, 13, "A", "2020-01-01"),
      (:start, 1, 13, "poll", "2024-06-09"),
      (:stop, 1, 13, "poll", "2024-06-09"),
    ])
      == printed("""
        {groups_header}
        2024-06-09,A,poll,unconfirmed,12,0,12,12,0
        """)
  })
}

test "a staff that only passes through a number is linked, with no stop notices" with scenarios {
  with_tool(() => {
    expect run_on("groups", [
      (:start, 1, 13, "A", "2020-01-01"),
      (:start, 1, 13, "B", "2024-06-01"),
      (:stop, 1, 13, "B", "2024-06-07"),
      (:start, 1, 13, "C", "2024-06-08"),
    ])
      == printed("""
        {groups_header}
        2024-06-01,A,B,renaming,12,0,12,12,0
        2024-06-08,B,C,renaming,12,12,12,12,0
        """)
  })
}

test "two parts of a staff that pass through one number are both linked, with every stop filed"
    with scenarios {
  with_tool(() => {
    expect run_on("groups", [
      (:start, 0, 72, "A", "2020-01-01"),
      (:stop, 0, 60, "A", "2024-03-31"),
      (:start, 0, 60, "B", "2024-04-01"),
      (:stop, 0, 60, "B", "2024-04-13"),
      (:start, 0, 60, "C", "2024-04-14"),
      (:stop, 60, 72, "A", "2024-03-29"),
      (:start, 60, 72, "C", "2024-03-30"),
      (:stop, 60, 72, "C", "2024-04-07"),
      (:start, 60, 72, "D", "2024-04-08"),
    ])
      == printed("""
        {groups_header}
        2024-03-30,A,C,spin_off,12,12,72,12,0
        2024-04-01,A,B,renaming,60,60,72,60,0
        2024-04-08,C,D,renaming,12,12,12,12,0
        2024-04-14,B,C,renaming,60,60,60,60,0
        """)
  })
}

test "a group is judged by its own date, though most of the staff reach its new number later"
    with scenarios {
  with_tool(() => {
    filings: List<Filing> = [
      (:start, 0, 84, "A", "2020-01-01"),
      (:start, 100, 200, "D", "2020-01-01"),
      (:start, 0, 60, "B", "2024-04-01"),
      (:start, 60, 72, "C", "2024-04-02"),
      (:start, 72, 84, "D", "2024-04-25"),
      (:start, 0, 60, "C", "2024-05-01"),
    ]
    expect run_on("groups", filings) == printed("""
      {groups_header}
      2024-04-01,A,B,spin_off,60,0,84,60,0
      2024-04-02,A,C,spin_off,12,0,84,12,0
      2024-04-25,A,D,merger,12,0,12,112,100
      2024-05-01,B,C,merger,60,0,60,72,12
      """)
    expect run_on("months --from 2024-04", filings) == printed("""
      {months_header}
      2024-04,184,0,0,184,0
      2024-05,184,0,0,184,0
      """)
  })
}

test "a group takes its turn by its workers' first moves" with scenarios {
  with_tool(() => {
    var filings: List<Filing> = [
      (:start, 0, 24, "A", "2020-01-01"),
      (:start, 100, 130, "D", "2020-01-01"),
      (:stop, 0, 2, "C", "2024-04-03"),
      (:stop, 12, 24, "A", "2024-04-26"),
      (:start, 12, 24, "D", "2024-04-27"),
      (:start, 0, 2, "C", "2024-05-01"),
    ]
    for worker in 0..12 {
      filings.push((:start, worker, worker + 1, "C", "2024-04-{(worker + 1).zero_pad(2)}"))
    }

    expect run_on("groups", filings) == printed("""
      {groups_header}
      2024-04-01,A,C,spin_off,12,0,24,12,0
      2024-04-27,A,D,merger,12,12,12,42,30
      """)
  })
}
