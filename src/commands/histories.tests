// Runs `histories`.
import server/scenarios { CommandResult, run_command, write_file }
import ../main { histories_header, ignored_warning, notices_header, printed, run_on, with_tool }

test "histories lists the spells, with corrections from a second file" with scenarios {
  with_tool(() => {
    write_file("fixes", "{notices_header}\n3,1,stop,bob,farm,2024-02-20\n")
    expect run_command("histories in fixes") == printed("""
      {histories_header}
      ann,1,"Mill, Ltd",2024-01-10,2024-03-31,hire,stop,2024-03-31
      bob,1,farm,,2024-02-20,unknown,stop,2024-02-20
      cat,1,farm,2024-01-01,2024-02-29,hire,inferred_from_restart,
      cat,2,farm,2024-03-01,,hire,open,
      """)
  })
}

test "histories names every way that a spell begins and ends" with scenarios {
  with_tool(() => {
    expect run_on("histories --min-group 6 --max-gap 3", [
      (:start, 0, 8, "A", "2020-01-01"),
      (:stop, 0, 6, "A", "2024-03-31"),
      (:start, 0, 7, "B", "2024-04-01"),
      (:stop, 8, 9, "A", "2023-09-30"),
      (:start, 8, 9, "B", "2024-05-06"),
      (:start, 9, 10, "C", "2024-01-08"),
      (:start, 9, 10, "C", "2024-01-12"),
      (:start, 10, 11, "C", "2020-01-01"),
      (:stop, 10, 11, "C", "2024-01-31"),
      (:start, 10, 11, "C", "2024-02-05"),
    ])
      == printed("""
        {histories_header}
        w00,1,A,2020-01-01,2024-03-31,hire,transfer,2024-03-31
        w00,1,B,2024-04-01,,transfer,open,
        w01,1,A,2020-01-01,2024-03-31,hire,transfer,2024-03-31
        w01,1,B,2024-04-01,,transfer,open,
        w02,1,A,2020-01-01,2024-03-31,hire,transfer,2024-03-31
        w02,1,B,2024-04-01,,transfer,open,
        w03,1,A,2020-01-01,2024-03-31,hire,transfer,2024-03-31
        w03,1,B,2024-04-01,,transfer,open,
        w04,1,A,2020-01-01,2024-03-31,hire,transfer,2024-03-31
        w04,1,B,2024-04-01,,transfer,open,
        w05,1,A,2020-01-01,2024-03-31,hire,transfer,2024-03-31
        w05,1,B,2024-04-01,,transfer,open,
        w06,1,A,2020-01-01,2024-03-31,hire,inferred_from_transfer,
        w06,1,B,2024-04-01,,transfer,open,
        w07,1,A,2020-01-01,2024-03-31,hire,inferred_from_closure,
        w08,1,A,,2023-09-30,unknown,stop,2023-09-30
        w08,2,B,2024-05-06,,recall,open,
        w09,1,C,2024-01-08,2024-01-11,hire,inferred_from_restart,
        w09,2,C,2024-01-12,,hire,open,
        w10,1,C,2020-01-01,2024-01-31,hire,stop,2024-01-31
        w10,2,C,2024-02-05,,hire,open,
        """)
  })
}

test "contracts that overlap briefly are one job, if a stop is left over" with scenarios {
  with_tool(() => {
    result = run_on("histories", [
      (:start, 1, 6, "A", "2024-01-01"),
      (:start, 1, 2, "A", "2024-06-29"),
      (:start, 2, 3, "A", "2024-03-17"),
      (:stop, 2, 3, "A", "2024-03-31"),
      (:start, 2, 3, "A", "2024-06-30"),
      (:start, 2, 3, "A", "2024-09-28"),
      (:stop, 2, 3, "A", "2024-09-30"),
      (:start, 3, 4, "A", "2024-06-15"),
      (:start, 4, 6, "A", "2024-06-29"),
      (:stop, 1, 6, "A", "2024-06-30"),
      (:stop, 5, 6, "A", "2024-06-30"),
      (:stop, 1, 4, "A", "2024-12-31"),
    ])
    expected = printed("""
      {histories_header}
      w01,1,A,2024-01-01,2024-12-31,hire,stop,2024-12-31
      w02,1,A,2024-01-01,2024-12-31,hire,stop,2024-12-31
      w03,1,A,2024-01-01,2024-06-14,hire,inferred_from_restart,
      w03,2,A,2024-06-15,2024-06-30,recall,stop,2024-06-30
      w04,1,A,2024-01-01,2024-06-28,hire,inferred_from_restart,
      w04,2,A,2024-06-29,2024-06-30,recall,stop,2024-06-30
      w05,1,A,2024-01-01,2024-06-28,hire,inferred_from_restart,
      w05,2,A,2024-06-29,2024-06-30,recall,stop,2024-06-30
      """)
    expect result == CommandResult { ..expected, stderr: ignored_warning("2 notices") }
  })
}
