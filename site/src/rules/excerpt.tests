import ./helpers { Edits, agenda_for, booked_with, summary, with_lines }
import ./limits { Topic }
import ./span { day, hour }

fn excerpt_for(booked: [(Test, Int)], only: Test?) -> Excerpt {
  agenda = agenda_for(booked.map(((test, start)) => Booking { test, start }))
  Excerpt.of(agenda else panic("these fit"), only)
}

test "a fast that another leaflet carries on gets no all clear" {
  expect excerpt_for([(:blood, 9 * hour), (:abdomen, 10 * hour)], :blood).events().map(summary) == [
    (-hour, "No food"),
    (-hour, "Water only"),
    (8 * hour, "Nothing to drink"),
    (8 * hour + 50, "Be at the hospital"),
  ]
}

test "a trip that two appointments share is kept whole, with the drink that's due on it" {
  excerpt = excerpt_for([(:blood, 9 * hour), (:pelvis, 10 * hour)], :blood)
  expect excerpt.events() == excerpt.whole.events()
}

test "another trip is left out, but not a restriction from its leaflet" {
  bowel = excerpt_for([(:blood, 9 * hour), (:colonoscopy, 2 * day + 14 * hour)], :colonoscopy)
  expect bowel.tasks().all(it => it.booking.test == :colonoscopy) and bowel.trips().size == 1
  expect bowel.periods().any(it => it.limit == :water_only)
}

test "a litre of bowel preparation is kept if it's due before this test's instructions end" {
  excerpt = excerpt_for([(:eyes, 9 * hour), (:colonoscopy, day + 9 * hour)], :eyes)
  expect excerpt.events().map(summary) == [
    (9 * hour - 2 * day, "Low-fibre food only"),
    (8 * hour + 15, "Leave home"),
    (8 * hour + 45, "Be at the hospital"),
    (9 * hour, "No food"),
    (9 * hour, "Clear fluids only (no caffeine)"),
    (10 * hour + 30, "No driving"),
    (10 * hour + 30, "Go home"),
    (15 * hour, "Stay at home"),
    (15 * hour, "Drink the first litre of bowel preparation"),
    (16 * hour + 30, "You can drive and travel as usual"),
  ]
}

test "it's the whole plan unless the test is one of two or more" {
  both = [(Test.blood, 9 * hour), (:bone, 9 * day)]
  expect excerpt_for(both, :bone).focus is not none
  for excerpt in [excerpt_for(both, none), excerpt_for(both, :ct), excerpt_for(both[..1], :blood)] {
    expect excerpt.focus is none and excerpt.events() == excerpt.whole.events()
  }
}

type HalfHour = Int where 0 <= it < 3 * 48

test "any appointment's part has its lines, and each limit in its time, and nothing from outside" (
  booked: [(Test, HalfHour, Edits?); 2],
) {
  bookings = booked.map(((test, half_hour, edits)) => booked_with(test, half_hour * 30, edits))
  if bookings[0].test == bookings[1].test { return }
  agenda = agenda_for(bookings) else return
  excerpt = Excerpt.of(agenda, bookings[0].test)
  own = bookings[0].instructions()
  named = excerpt.tasks() + excerpt.periods().flat_map(it => it.sources + it.overruled)
  expect own.all(line => named.has(line))

  spans = own.map(it => it.span) + excerpt.trips().map(it => it.away)
  from = spans.map(it => it.from).min() else panic("there's a visit")
  until = spans.map(it => it.until).max() else panic("there's a visit")
  expect excerpt.periods().all(it => it.span.until > from)
  expect excerpt.events().all(it => it.minute() <= until)
  all_lines = own + bookings[1].instructions()
  for minute in all_lines.flat_map(it => [it.span.from, it.span.until]) {
    if not from <= minute <= until { continue }
    for topic in Topic.all {
      shown = excerpt.periods().first_where(it => it.limit.topic == topic and it.span.has(minute))
      asked = all_lines.filter(it => it.is_about(topic) and it.span.has(minute))
      expect shown?.limit == asked.filter_map(it => it.limit()).max_by(it => it.strictness)
    }
  }
}

fn days_of(excerpt: Excerpt) -> List<Int> {
  calendar = List.filled_by(14, i => Span { from: i * day, until: (i + 1) * day })
  excerpt.days_shown(calendar.filter(it => it.falls_in(excerpt.windows()))).map(it => it.from / day)
}

test "a day is shown for a row, a restriction or a trip that's left out, and not for nothing" {
  // Her copy has a line on day 1, and then nothing until the test on day 6.
  eyes = with_lines(:eyes, 6 * day + 11 * hour, [
    (:limit(:no_caffeine), :before(5 * day), :before(5 * day - hour)),
  ])

  others = [(Test.bone, 3 * day + 11 * hour), (:colonoscopy, 11 * day + 14 * hour)]
  bookings = [eyes] + others.map(((test, start)) => Booking { test, start })
  agenda = agenda_for(bookings) else panic("these fit")
  expect days_of(Excerpt.of(agenda, none)) == [1, 3, 6, 8, 9, 10, 11, 12]
  expect days_of(Excerpt.of(agenda, :eyes)) == [1, 3, 6]
  expect days_of(Excerpt.of(agenda, :bone)) == [3]
}

test "no row falls outside the windows, where it would have no day to be shown on" (
  booked: [(Test, HalfHour, Edits?); 2],
) {
  bookings = booked.map(((test, half_hour, edits)) => booked_with(test, half_hour * 30, edits))
  if bookings[0].test == bookings[1].test { return }
  agenda = agenda_for(bookings) else return
  for excerpt in [Excerpt.of(agenda, none), Excerpt.of(agenda, bookings[0].test)] {
    rows = excerpt.events().map(it => excerpt.listed_at(it.minute()))
    expect rows.all(minute => excerpt.windows().any(it => it.has(minute)))
  }
}
