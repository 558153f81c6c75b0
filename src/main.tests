// These tests run the real main on a simulated machine.
import server/scenarios { CommandResult, run_command, start_command }
import ./month_grids { Month, MonthGrids }

const spring = "from 2027-03-01 until 2027-05-31 every month on the second Tuesday\n"

fn with_tool(scene: fn()) {
  scenarios.run(main, autostart: false, files: [("spring", spring)], scene)
}

fn refused(exit_code: u8, message: Str) -> CommandResult {
  CommandResult { exit_code, stderr: "meetings: {message}\n" }
}

test "a plan is read from a file or standard input" with scenarios {
  stdout = """
    Series:
      from 2027-03-01 until 2027-05-31 every month on the second Tuesday

    Meetings:
      2027-03-09 Tue
      2027-04-13 Tue
      2027-05-11 Tue

    Canceled: none

    Stranded: none

    """

  with_tool(() => {
    expect run_command("spring") == CommandResult { stdout }
    expect run_command("", input: spring) == CommandResult { stdout }
    expect run_command("-", input: "\u{feff}# Board\r\n\r\n{spring}") == CommandResult { stdout }
  })
}

test "a mistake is reported with its line, and nothing is printed" with scenarios {
  with_tool(() => {
    expect run_command("", input: "# Board\nfrom 2027-01-02 until 2027-01-01 every week on Monday")
      == refused(1, "line 2: the series ends before it starts")
    expect run_command("", input: "") == refused(1, "the plan has no series")
    expect run_command("", input: "{spring}cancel 2027-03-09\nrestore 2027-04-13")
      == refused(1, "line 3: the meeting of 2027-04-13 is neither moved nor canceled")
    expect run_command("--x") == refused(2, "unknown option --x (see --help)")
    expect run_command("x") == refused(2, "\"x\": no such file or folder")
  })
}

test "no dates are printed from a wrong grid" with scenarios {
  MonthGrids.weeks_of.answer_next([])
  with_tool(() => {
    expect run_command("spring") == refused(3, "Python's calendar gave a wrong month grid")
  })
}

test "no dates are printed from a wrong grid for an extension" with scenarios {
  MonthGrids.weeks_of.answer_next(MonthGrids.weeks_of([Month { year: 2027, month: 3 }]))
  MonthGrids.weeks_of.answer_next([])
  input = "from 2027-03-01 until 2027-03-31 every week on Monday\nextend until 2027-04-30"
  with_tool(() => {
    expect run_command("", input: input) == refused(3, "Python's calendar gave a wrong month grid")
  })

  expect MonthGrids.weeks_of.calls.size == 3
}
