// Runs `months` for all employers.
import server/scenarios { run_command, write_file }
import ../main { months_header, notices_header, printed, run_on, with_tool }

test "months covers the notices' months, or those that are asked for" with scenarios {
  with_tool(() => {
    expect run_command("months in") == printed("""
      {months_header}
      2024-01,1,2,0,3,0
      2024-02,3,0,2,1,0
      2024-03,1,1,1,1,0
      """)
    expect run_command("months in --from 2024-03 --to 2024-04")
      == printed("{months_header}\n2024-03,1,1,1,1,0\n2024-04,1,0,0,1,0")
    expect run_command("months in --from 2024-04") == printed(months_header)
    expect run_command("months in --from 2024-04 --to 2024-03").exit_code == 2

    write_file("empty", "{notices_header}\n")
    expect run_command("months empty") == printed(months_header)
  })
}

test "a recall shows in the months and the histories" with scenarios {
  with_tool(() => {
    write_file("june", "{notices_header}\n6,0,start,bob,farm,2024-06-01\n")
    expect run_command("months in june").stdout.ends_with("\n2024-06,1,1,0,2,1\n")
    expect run_command("histories in june").stdout
      .contains("\nbob,2,farm,2024-06-01,,recall,open,\n")
    for option in ["--min-off-season 93", "--max-off-season 91"] {
      expect run_command("months in june {option}").stdout.ends_with("\n2024-06,1,1,0,2,0\n")
    }

    expect run_command("months in --max-off-season 59").exit_code == 2
  })
}

test "the off-season's options include both of their ends" with scenarios {
  with_tool(() => {
    expect run_on("months --min-off-season 30 --max-off-season 90 --from 2023-12", [
      (:start, 0, 4, "farm", "2020-01-01"),
      (:stop, 0, 4, "farm", "2023-12-31"),
      (:start, 0, 1, "farm", "2024-01-30"),
      (:start, 1, 2, "farm", "2024-01-31"),
      (:start, 2, 3, "farm", "2024-03-31"),
      (:start, 3, 4, "farm", "2024-04-01"),
    ])
      == printed("""
        {months_header}
        2023-12,4,0,4,0,0
        2024-01,0,2,0,2,1
        2024-02,2,0,0,2,0
        2024-03,2,1,0,3,1
        2024-04,3,1,0,4,0
        """)
  })
}

test "two firms that share staff merge under a new number, with no hires" with scenarios {
  with_tool(() => {
    expect run_on("months --from 2024-03", [
      (:start, 1, 16, "A", "2020-01-01"),
      (:start, 11, 31, "B", "2020-01-01"),
      (:stop, 1, 16, "A", "2024-03-31"),
      (:stop, 11, 31, "B", "2024-03-31"),
      (:start, 1, 31, "N", "2024-04-01"),
    ])
      == printed("""
        {months_header}
        2024-03,35,0,5,30,0
        2024-04,30,0,0,30,0
        """)
  })
}

test "second jobs are no renaming if the first employer later files a stop" with scenarios {
  with_tool(() => {
    expect run_on("months --from 2024-06", [
      (:start, 1, 13, "A", "2020-01-01"),
      (:start, 1, 11, "F", "2024-06-01"),
      (:stop, 1, 11, "F", "2024-06-30"),
      (:stop, 12, 13, "A", "2024-06-16"),
    ])
      == printed("""
        {months_header}
        2024-06,12,10,11,11,0
        """)
  })
}
