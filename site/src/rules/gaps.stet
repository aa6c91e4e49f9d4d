// A leaflet has a gap where it restricts food or drink, and then leaves that free before its test.
// Her leaflet may really say so, and it may be a slip in her copy, so a gap is only warned of.
import ./bookings { Booking }
import ./leaflets { Line }
import ./limits { Topic }
import ./safety
import ./span { Span }

// The gap that has this minute. Like the lines, both are counted from the start of the test.
fn gap_at(lines: [Line], topic: Topic, minute: Int) -> Span? {
  claim (result is not none) == safety.is_in_gap(lines, topic, minute)

  // It's the whole of that gap, and no more.
  claim if result is some(gap) {
    gap.has(minute)
      and lines.any(it => it.until == gap.from)
      and not safety.is_in_gap(lines, topic, gap.from - 1)
      and not safety.is_in_gap(lines, topic, gap.until)
      and every other in gap.from..gap.until { safety.is_in_gap(lines, topic, other) }
  }

  if not topic.is_food_or_drink() or minute >= 0 { return none }
  limits = lines.filter(it => it.rule is :limit(limit) and limit.topic == topic)
  if limits.any(it => it.from <= minute < it.until) { return none }
  last = try limits.filter(it => it.until <= minute).max_by(it => it.until)
  next = limits.filter(it => minute < it.from < 0).min_by(it => it.from)
  Span { from: last.until, until: next?.from else 0 }
}

// Each gap on one topic, earliest first.
pub fn gaps_in(lines: [Line], topic: Topic) -> List<Span> {
  claim every minute: Int {
    result.any(it => it.has(minute)) == safety.is_in_gap(lines, topic, minute)
  }

  ends = Set.of(lines.map(it => it.until)).keys().sorted()
  found = ends.filter_map(end => gap_at(lines, topic, end))

  // A gap begins as some line ends, and is the same gap when it's found from there.
  prove every minute: Int {
    if safety.is_in_gap(lines, topic, minute) { found.any(it => it.has(minute)) }
  } by {
    if gap_at(lines, topic, minute) is some(gap) { prove ends.has(gap.from) }
  }

  found
}

// A gap in one appointment's leaflet, with the real minute at which it ends.
pub data Gap { booking: Booking, topic: Topic, until: Int }

// The gaps that have this minute, in any of the leaflets.
pub fn gaps_at(bookings: [Booking], topic: Topic, minute: Int) -> List<Gap> {
  claim every booking in bookings {
    result.any(it => it.booking == booking)
      == safety.is_in_gap(booking.lines(), topic, minute - booking.start)
  }

  // Each ends at the first minute from then that isn't in a gap.
  claim every gap in result {
    (lines, start) = (gap.booking.lines(), gap.booking.start)
    bookings.has(gap.booking)
      and gap.topic == topic
      and minute < gap.until
      and not safety.is_in_gap(lines, topic, gap.until - start)
      and every other in minute - start..gap.until - start { safety.is_in_gap(lines, topic, other) }
  }

  bookings.filter_map(booking => {
    gap = try gap_at(booking.lines(), topic, minute - booking.start)
    Gap { booking, topic, until: booking.start + gap.until }
  })
}
