// These tests run the real main on a simulated machine.
import server/scenarios { CommandResult, run_command, write_file }

const header = "notice,revision,kind,worker,employer,date\n"

const notices_csv = """
  notice,revision,kind,worker,employer,date
  1,0,start,ann,"Mill, Ltd",2024-01-10
  2,0,stop,ann,"Mill, Ltd",2024-03-31
  3,0,stop,bob,farm,2024-02-29
  4,0,start,cat,farm,2024-01-01
  5,0,start,cat,farm,2024-03-01
  """

fn with_tool(scene: fn()) {
  scenarios.run(main, autostart: false, files: [("in", notices_csv)], scene)
}

fn printed(lines: Str) -> CommandResult { CommandResult { stdout: "{lines}\n" } }

test "histories lists the spells, with corrections from a second file" with scenarios {
  with_tool(() => {
    write_file("fixes", header + "3,1,stop,bob,farm,2024-02-20\n")
    expect run_command("histories in fixes") == printed("""
      worker,job,employer,first_day,last_day,began,ended,reported_stop
      ann,1,"Mill, Ltd",2024-01-10,2024-03-31,hire,stop,2024-03-31
      bob,1,farm,,2024-02-20,unknown,stop,2024-02-20
      cat,1,farm,2024-01-01,2024-02-29,hire,inferred_from_restart,
      cat,2,farm,2024-03-01,,hire,open,
      """)
  })
}

test "months covers the notices' months, or those that are asked for" with scenarios {
  with_tool(() => {
    columns = "month,opening,hires,departures,closing"
    expect run_command("months in") == printed("""
      {columns}
      2024-01,1,2,0,3
      2024-02,3,0,2,1
      2024-03,1,1,1,1
      """)
    expect run_command("months in --from 2024-03 --to 2024-04")
      == printed("{columns}\n2024-03,1,1,1,1\n2024-04,1,0,0,1")
    expect run_command("months in --from 2024-04") == printed(columns)
    expect run_command("months in --from 2024-04 --to 2024-03").exit_code == 2

    write_file("empty", header)
    expect run_command("months empty") == printed(columns)
  })
}

test "a notice that's ignored is listed, and the other commands warn of it" with scenarios {
  with_tool(() => {
    write_file("late", header + "6,0,stop,bob,farm,2024-03-20\n")
    expect run_command("ignored in late") == printed("""
      notice,worker,employer,date,reason
      6,bob,farm,2024-03-20,repeated_stop
      """)
    expect run_command("histories in late").stderr
      == "realjobs: ignored 1 notice; `realjobs ignored` says which and why\n"
  })
}

test "bad input exits with 1, a missing file with 2, and neither prints a table" with scenarios {
  with_tool(() => {
    write_file("bad", header + "6,0,stop,,farm,2024-03-20\n")
    expect run_command("histories in bad")
      == CommandResult { exit_code: 1, stderr: "realjobs: bad: line 2: the worker is blank\n" }
    expect run_command("histories in x")
      == CommandResult { exit_code: 2, stderr: "realjobs: \"x\": no such file or folder\n" }
    expect run_command("histories").exit_code == 2
  })
}
