// Runs a plan, which is a line that describes a series.
import ./days
import ./grid
import ./series { Series }
import ./syntax { SyntaxError }

const byte_order_mark = "\u{feff}"

pub data Mistake { line_number: Int, message: Text }
pub data NoSeries {}

pub fn run(plan: [u8]) -> Series {
  var so_far: Series? = none
  for index, line in (plan.strip_prefix(byte_order_mark) else plan).split('\n').list() {
    run_line(edit so_far, line) catch SyntaxError(error) {
      fail Mistake { line_number: index + 1, message: error.message }
    }
  }

  so_far else fail NoSeries {}
}

fn run_line(edit so_far: Series?, line: [u8]) {
  words = syntax.words_of(line)
  if words.is_empty() { return }

  part = syntax.read_series(words)
  grids = grid.load(days.date(part.first).year_month(), days.date(part.last).year_month())
  so_far = Series.new(part, grids)
}
