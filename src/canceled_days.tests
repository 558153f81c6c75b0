// Returns every day that's on record.
pub fn days_of(record: CanceledDays) -> Set<Day> {
  var all = copy record.singles
  for stretch in record.stretches {
    for day in stretch.start..stretch.end { all.add(day) }
  }

  all
}

// Returns the last day that any stretch has.
pub fn last_of_stretches(record: CanceledDays) -> Day? {
  record.stretches
    .filter(each => each.start < each.end)
    .filter_map(each => Day.of(each.end - 1))
    .max()
}

test "a stretch runs as far as any before it, and days between stretches aren't on record" {
  var record = CanceledDays.new()
  record.add_stretch(Span { start: 2, end: 4 })
  record.add_stretch(Span { start: 8, end: 10 })
  record.add(5)
  expect days_of(record) == Set.of([2, 3, 5, 8, 9])

  record.add_stretch(Span { start: 6, end: 7 })
  expect days_of(record) == Set.of([2, 3, 5, 6, 7, 8, 9])
}

test "a day is found just if it's on record" (single: u8, stretches: List<(u8, u8)>) {
  var record = CanceledDays.new()
  record.add(single)
  for (start, size) in stretches { record.add_stretch(Span { start, end: Int(start) + size }) }

  all = days_of(record)
  for day in -1..=512 { expect record.has(day) == all.has(day) }

  // With a meeting on every day, this finds each day on record. With fewer, it passes over some.
  apart = each(1, 7, 60)
  var meetings = Map<Day, Meeting>()
  for day in 0..=200 by apart { meetings[day] = Meeting { day, unit: :week } }
  expect record.find_in(meetings, 3).map(at => meetings.key_at(at)).sorted()
    == meetings.keys().filter(day => day >= 3 and all.has(day))
}
