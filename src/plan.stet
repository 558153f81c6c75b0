// Runs a plan, which is a line that describes a series, and then a line for each edit or notice.
import ./closures { Notice }
import ./days { date }
import ./grid
import ./schedule { Schedule }
import ./series { Refusal, Series }
import ./syntax { SyntaxError }

const byte_order_mark = "\u{feff}"

pub data Mistake { line_number: Int, message: Text }
pub data NoSeries {}

pub fn run(plan: [u8]) -> Schedule {
  text = (plan.strip_prefix(byte_order_mark) else plan).replace("\r\n", "\n").replace("\r", "\n")
  var so_far: Series? = none, notices = List<Notice>()
  for index, line in text.split('\n').list() {
    line_number = index + 1
    run_line(edit so_far, edit notices, line) catch e {
      match e {
        SyntaxError(error) => fail Mistake { line_number, message: error.message }
        Refusal(refusal) => fail Mistake { line_number, message: explain(refusal) }
        grid.WrongGrids(wrong) => fail wrong
      }
    }
  }

  Schedule.new(so_far else fail NoSeries {}, notices)
}

fn run_line(edit so_far: Series?, edit notices: List<Notice>, line: [u8]) {
  words = syntax.words_of(line)
  if words.is_empty() { return }
  if edit so_far is some(started) {
    if syntax.read_notice(words) is some(notice) { return notices.push(notice) }
    return started.apply(syntax.read_edit(words))
  }

  so_far = Series.new(syntax.read_series(words))
}

fn explain(refusal: Refusal) -> Text {
  match refusal {
    :all_canceled | :no_days_left => "the whole series has been canceled"
    :no_meeting(day) =>
      "the pattern has no meeting on {date(day)} (a moved meeting goes by its usual date)"
    :is_canceled(day) => "the meeting of {date(day)} is canceled, so restore it before you move it"
    :no_exception(day) => "the meeting of {date(day)} is neither moved nor canceled"
    :strands_earlier(day, to) =>
      "this would strand the meeting of {date(day)}, which was moved ahead to {date(to)}"
    :runs_longer(until) => "the series already runs until {date(until)}"
  }
}
