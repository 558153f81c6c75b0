// Asks Python's calendar module for month grids. month_grids.py answers the port.

pub data Month { year: Int, month: Int }

// A month's weeks, each from Monday to Sunday. A cell is a day of the month, or 0 for padding.
pub type Weeks = List<List<Int>>

pub port MonthGrids {
  weeks_of(months: [Month]) readonly -> List<Weeks>
}
