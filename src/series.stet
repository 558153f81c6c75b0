// A series of meetings, and the edits that can be made to it.
import ./days { Day, Unit }
import ./grid { Grid }
import ./pattern { Part }

pub data Meeting {
  day: Day,    // The day that its pattern gives it.
  unit: Unit,  // What that pattern repeats by.
}

pub type Series {
  grids: List<Grid>,
  pub readonly parts: List<Part>,
  pub readonly meetings: Map<Day, Meeting>,  // These are added in order of their days.
}

// The grids have to be those of the part's months. No edit reaches outside them.
pub fn Series.new(part: Part, take grids: List<Grid>) -> Series {
  var meetings = Map<Day, Meeting>()
  for day in part.days(grids) {
    meetings[day] = Meeting { day, unit: part.pattern.rule.unit() }
  }

  Series { grids, parts: [part], meetings }
}
