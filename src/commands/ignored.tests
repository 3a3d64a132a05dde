// Runs `ignored`.
import server/scenarios { run_command, write_file }
import ../main { ignored_header, ignored_warning, notices_header, printed, with_tool }

test "a notice that's ignored is listed, and the other commands warn of it" with scenarios {
  with_tool(() => {
    write_file("late", "{notices_header}\n6,0,stop,bob,farm,2024-03-20\n")
    expect run_command("ignored in late") == printed("""
      {ignored_header}
      6,bob,farm,2024-03-20,repeated_stop
      """)
    expect run_command("histories in late").stderr == ignored_warning("1 notice")
  })
}

test "ignored lists what's still repeated once another file's corrections are applied"
    with scenarios {
  with_tool(() => {
    write_file(
      "notices",
      """
        {notices_header}
        n1,0,start,ann,"Mill, Ltd",2024-01-08
        n2,0,start,ann,"Mill, Ltd",2024-01-22
        n3,0,start,bob,farm,2024-01-08
        n4,0,stop,bob,farm,2024-02-29
        n5,0,stop,bob,farm,2024-03-20
        n6,0,start,cat,farm,2024-01-08
        n7,0,start,cat,farm,2024-01-09
        n8,0,start,dan,farm,2024-01-08
        n9,0,start,dan,farm,2024-01-10
        """,
    )
    write_file(
      "fixes",
      """
        date,employer,worker,kind,revision,notice
        2024-03-31,farm,bob,stop,1,n4
        ,,,cancel,1,n7
        2024-01-23,farm,dan,start,2,n9
        """,
    )
    expect run_command("ignored fixes notices") == printed("""
      {ignored_header}
      n2,ann,"Mill, Ltd",2024-01-22,repeated_start
      n4,bob,farm,2024-03-31,repeated_stop
      """)
  })
}
