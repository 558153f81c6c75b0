// meetings [PLAN]
//
// Reads a series and a list of edits, and prints the meetings that result.
import cli
import io
import system
import ./grid
import ./plan
import ./report

// Applies edits to a recurring meeting, and prints its dates and any stranded exceptions.
data Options {
  plan: cli.FileOrDash?,  // a series and then its edits, one to a line (default: standard input)
}

Options is cli.Cli { plan as "PLAN" }

fn complain(exit_code: u8, message: Str) -> u8 {
  io.report(exit_code, "meetings: {system.unquoted_line(message)}")
}

fn main() -> u8 {
  // What's printed is the report of the schedule that the whole plan left.
  claim if result == 0 and plan.run called {
    any plan.run(_) returned schedule { io.printed() == report.write(schedule).bytes }
  }

  claim before io.write_stdout(_) { plan.run returned _ }

  options = cli.read<Options>("meetings") catch e { return cli.report(e) }
  text = io.reader_or_stdin(options.plan?.path()).read_all() catch e { return complain(2, "{e}") }
  schedule = plan.run(text) catch e {
    return match e {
      plan.Mistake(mistake) => complain(1, "line {mistake.line_number}: {mistake.message}")
      plan.NoSeries(_) => complain(1, "the plan has no series")
      grid.WrongGrids(_) => complain(3, "Python's calendar gave a wrong month grid")
    }
  }

  io.write_stdout(report.write(schedule)) catch e {
    return complain(3, "the output is incomplete: {e}")
  }

  0
}
