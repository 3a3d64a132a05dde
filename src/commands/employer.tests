// Runs `months --employer`.
import server/scenarios { CommandResult, run_command, write_file }
import ../main {
  Filing, ignored_warning, mill, months_header, notices_header, printed, run_on, sale,
  sale_register, with_tool, write_register,
}

test "--employer counts one employer's jobs, in the months of the whole input" with scenarios {
  with_tool(() => {
    filings: List<Filing> = [
      (:start, 1, 4, "mill", "2024-01-08"),
      (:stop, 1, 2, "mill", "2024-02-29"),
      (:start, 1, 2, "shop", "2024-03-01"),
      (:start, 2, 3, "shop", "2024-03-11"),
      (:stop, 2, 3, "shop", "2024-04-30"),
      (:stop, 3, 4, "mill", "2024-01-31"),
      (:start, 3, 4, "mill", "2024-05-06"),
      (:stop, 4, 5, "mill", "2024-04-15"),
      (:start, 5, 6, "shop", "2024-03-04"),
      (:start, 5, 6, "shop", "2024-04-15"),
      (:start, 6, 7, "inn", "2024-06-03"),
    ]
    expect run_on("months --employer mill", filings) == printed("""
      {months_header}
      2024-01,1,3,1,3,0
      2024-02,3,0,1,2,0
      2024-03,2,0,0,2,0
      2024-04,2,0,1,1,0
      2024-05,1,1,0,2,1
      2024-06,2,0,0,2,0
      """)
    expect run_on("months --employer shop", filings) == printed("""
      {months_header}
      2024-01,0,0,0,0,0
      2024-02,0,0,0,0,0
      2024-03,0,3,0,3,0
      2024-04,3,1,2,2,0
      2024-05,2,0,0,2,0
      2024-06,2,0,0,2,0
      """)
  })
}

test "an employer's id is trimmed and matched exactly, and the warnings are about all employers"
    with scenarios {
  with_tool(() => {
    write_file(
      "similar",
      """
        {notices_header}
        n0,0,start,w01,mill,2024-01-08
        n1,0,start,w02,mill,2024-01-08
        n2,0,start,w03,Mill,2024-02-05
        n3,0,start,w04,mill-2,2024-02-05
        n4,0,start,w05,shop,2024-02-12
        n5,0,stop,w01,mill,2024-03-31
        n6,0,stop,w02,mill,2024-04-10
        n7,0,start,w04,mill-2,2024-02-06
        n4,1,start,w05,mill,2024-02-12
        """,
    )
    for id in [" mill ", "\u{a0}mill\u{3000}"] {
      expect run_command("months similar --employer '{id}' --from 2024-02 --to 2024-03")
        == CommandResult {
          stdout: "{months_header}\n2024-02,2,1,0,3,0\n2024-03,3,0,1,2,0\n",
          stderr: ignored_warning("1 notice"),
        }
    }
  })
}

test "an employer's jobs are counted as the register has judged them" with scenarios {
  with_tool(() => {
    write_register([
      "farm,lift,unrelated,2020-01-01,2029-12-31", "lift,farm,unrelated,2020-01-01,2029-12-31",
    ])
    expect run_on("months --employer farm --from 2023-10 --register register", [
      (:start, 1, 11, "farm", "2023-05-01"),
      (:stop, 1, 11, "farm", "2023-10-31"),
      (:start, 1, 11, "lift", "2023-11-01"),
      (:stop, 1, 11, "lift", "2024-04-30"),
      (:start, 1, 11, "farm", "2024-05-01"),
    ])
      == printed("""
        {months_header}
        2023-10,10,0,10,0,0
        2023-11,0,0,0,0,0
        2023-12,0,0,0,0,0
        2024-01,0,0,0,0,0
        2024-02,0,0,0,0,0
        2024-03,0,0,0,0,0
        2024-04,0,0,0,0,0
        2024-05,0,10,0,10,10
        """)
  })
}

fn no_table(reason: Str) -> CommandResult {
  CommandResult { exit_code: 2, stderr: "realjobs: {reason}\n" }
}

const mistyped_csv = """
  {notices_header}
  n0,0,start,w01,mlil,2024-01-08
  n1,0,start,w02,mlil,2024-01-08
  n2,0,start,w03,mill,2024-01-08
  n0,1,start,w01,mill,2024-01-08
  n1,1,cancel,,,
  """

test "an employer that's blank, or that no notice that counts names, is refused" with scenarios {
  with_tool(() => {
    write_file("typo", mistyped_csv)
    write_register(["mill,works,unrelated,2024-01-01,2024-12-31"])
    for (given, id) in [
      ("mlil", "mlil"),
      ("Mill", "Mill"),
      ("works", "works"),
      ("", ""),
      (" ", ""),
    ] {
      expect run_command("months typo --register register --employer '{given}'")
        == no_table("no notice that counts has the employer \"{id}\"")
    }

    expect run_command("months typo --employer mill") == run_command("months typo")
  })
}

test "only months takes --employer" with scenarios {
  with_tool(() => {
    write_file("typo", mistyped_csv)
    write_register([])
    for command in ["histories", "groups", "ignored", "matches --register register"] {
      expect run_command("{command} typo --employer mill")
        == no_table("unknown option --employer (see --help)")
    }
  })
}

fn unbalanced(month: Str, moved: Str) -> CommandResult {
  no_table(
    "{month} wouldn't add up, since reorganizations moved a net {moved} with no hire or departure; "
      + "see `realjobs groups`, or leave that month out with --from or --to"
  )
}

test "an employer's table is refused just if it has a month that transfers unbalance"
    with scenarios {
  with_tool(() => {
    write_file("mill", mill)
    expect run_command("months mill --employer mill")
      == unbalanced("2024-04", "11 jobs out of \"mill\"")
    expect run_command("months mill --employer mill-2024 --from 2024-04")
      == unbalanced("2024-04", "11 jobs into \"mill-2024\"")
    expect run_command("months mill --employer mill --to 2024-03")
      == printed("{months_header}\n2024-01,0,13,0,13,0\n2024-02,13,0,1,12,0\n2024-03,12,0,1,11,0")
    expect run_command("months mill --employer mill --from 2024-05")
      == printed("{months_header}\n2024-05,0,0,0,0,0")
    expect run_command("months mill --employer mill-2024 --from 2024-05")
      == printed("{months_header}\n2024-05,11,2,0,13,1")
    expect run_command("months mill in --employer farm --from 2024-04")
      == printed("{months_header}\n2024-04,1,0,0,1,0\n2024-05,1,0,0,1,0")
  })
}

// Twelve workers come to B on 1 April and go on to C, and one more works at B for five days.
fn passing_through(last_day: Str, next_day: Str) -> List<Filing> {
  [
    (:start, 0, 12, "A", "2020-01-01"),
    (:stop, 0, 12, "A", "2024-03-31"),
    (:start, 0, 12, "B", "2024-04-01"),
    (:start, 12, 13, "B", "2024-04-08"),
    (:stop, 12, 13, "B", "2024-04-12"),
    (:stop, 0, 12, "B", last_day),
    (:start, 0, 12, "C", next_day),
  ]
}

test "an employer's transfers cancel out within a month, but not across two" with scenarios {
  with_tool(() => {
    command = "months --employer B --from 2024-03 --to 2024-05"
    expect run_on(command, passing_through("2024-04-29", "2024-04-30")) == printed("""
      {months_header}
      2024-03,0,0,0,0,0
      2024-04,0,1,1,0,0
      2024-05,0,0,0,0,0
      """)
    expect run_on(command, passing_through("2024-04-30", "2024-05-01"))
      == unbalanced("2024-04", "12 jobs into \"B\"")
  })
}

test "a sale is an employer's hires by the notices alone, and never once the register links it"
    with scenarios {
  with_tool(() => {
    write_file("sale", sale)
    write_file("register", sale_register)
    expect run_command("months sale --employer packer --from 2024-03")
      == printed("{months_header}\n2024-03,4,0,0,4,0\n2024-04,4,6,0,10,0")
    expect run_command("months sale --employer packer --from 2024-03 --register register")
      == unbalanced("2024-04", "6 jobs into \"packer\"")
  })
}
