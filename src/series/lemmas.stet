// Steps for the proofs about edits. None of this runs, and no claim's meaning depends on it.
part of series

proof fn end_lists_the_rest(
  before: Meetings,
  cut_off: [Meeting],
  end: Day,
  listed: [Stranded],
  newly: [Stranded],
  stranded: [Stranded],
) {
  require every day, was in before { was.day == day and (day < end or cut_off.has(was)) }
  require every was in cut_off {
    was.exception is none or any each in newly { each.day == was.day }
  }

  require every each in newly { is_cut_off(each, before, end) }
  require every each: Stranded { stranded.has(each) == (listed.has(each) or newly.has(each)) }
  claim lists_the_rest(before, end, listed, stranded)
}

proof fn names_survive_end(before: Meetings, parts: [Part], after: Meetings, end: Day) {
  require are_named_by(before, parts)
  require every day: Day {
    after.get(day) == if day < end { before.get(day) } else { none }
  }

  claim if parts_before(parts, end) returns kept { are_named_by(after, kept) }
}

proof fn parts_survive_change(
  before: Meetings,
  parts: [Part],
  span: Span,
  after: Meetings,
  part: Part,
) {
  require are_named_by(before, parts) and lie_within(parts, span) and fill(parts, span)
  require span.start <= part.first <= part.last and part.last == span.end - 1
  require every day: Day {
    after.get(day)?.unit
      == if part.names(day) {
        part.pattern.rule.unit()
      } else if day < part.first {
        before.get(day)?.unit
      } else {
        none
      }
  }

  claim if parts_before(parts, part.first) returns kept { are_named_by(after, kept + [part]) }
  claim if parts_before(parts, part.first) returns kept { fill(kept + [part], span) }
  claim if parts_before(parts, part.first) returns kept { lie_within(kept + [part], span) }
}

proof fn order_survives_end(parts: [Part], span: Span, end: Day) {
  require lie_within(parts, span) and fill(parts, span) and end <= span.end
  claim if parts_before(parts, end) returns kept { fill(kept, Span { ..span, end }) }
  claim if parts_before(parts, end) returns kept { lie_within(kept, Span { ..span, end }) }
}

proof fn last_part_survives_end(parts: [Part], span: Span, end: Day) {
  require lie_within(parts, span)
  claim if parts_before(parts, end) returns kept {
    every part in parts {
      if part.first < end <= part.last { kept.last() == Part { ..part, last: end - 1 } }
    }
  }
}
