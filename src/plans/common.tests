// What the tests of whole plans share. Each runs a plan, given as a list of its lines.
import ../plan { Mistake }
import ../report

// Their meetings are on 12 January, 9 February, 9 March, 13 April and 11 May, where those fit.
pub const winter = "from 2027-01-01 until 2027-03-31 every month on the second Tuesday"
pub const spring = "from 2027-03-01 until 2027-05-31 every month on the second Tuesday"
pub const to_may = "from 2027-01-01 until 2027-05-31 every month on the second Tuesday"

pub const to_last_thursday = "change all to every month on the last Thursday"
pub const to_fifth_tuesday = "change all to every month on the fifth Tuesday"
pub const end_in_april = "cancel 2027-04-13 and later"

pub fn report_of(lines: [Str]) -> Text { report.write(plan.run(lines.join("\n"))) }

// Returns the lines of one section of the report.
pub fn section(title: Str, lines: [Str]) -> List<Text> {
  sections = report.sections_of(plan.run(lines.join("\n")))
  (sections.first_where(each => each.title == title) else panic("no section")).lines
}

// Returns the message with which the last line is refused.
pub fn refusal(lines: [Str]) -> Text {
  _ = plan.run(lines.join("\n")) catch Mistake(mistake) {
    expect mistake.line_number == lines.size
    return mistake.message
  }

  "it wasn't refused"
}
