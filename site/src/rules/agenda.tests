import ./bookings { Booking }
import ./helpers { accompanied, agenda_for, summary, with_lines }
import ./leaflets { Test }
import ./span { hour }
import ./verdict

test "two leaflets become one list, in order of time" {
  bookings = [
    Booking { test: :blood, start: 9 * hour },
    Booking { test: :pelvis, start: 10 * hour },
  ]
  agenda = agenda_for(bookings) else panic("these fit")
  expect agenda.events().map(summary) == [
    (-hour, "No food"),
    (-hour, "Water only"),
    (8 * hour + 20, "Leave home"),
    (8 * hour + 30, "Drink 1 litre of water"),
    (8 * hour + 50, "Be at the hospital"),
    (9 * hour, "Keep your bladder full"),
    (9 * hour + 15, "You can eat as usual"),
    (9 * hour + 15, "You can drink as usual"),
    (9 * hour + 50, "Be at the hospital"),
    (10 * hour + 30, "You can use the toilet"),
    (10 * hour + 30, "Go home"),
  ]
}

test "a looser line is named under the stricter one, and a joined fast is noticed" {
  bookings = [
    Booking { test: :blood, start: 9 * hour },
    Booking { test: :abdomen, start: 10 * hour },
  ]
  agenda = agenda_for(bookings) else panic("these fit")
  [food, water, nothing] = agenda.periods else panic("there are three")
  expect food.sources.map(it => it.booking.test) == [:blood, :abdomen]
  expect water.overruled.map(it => it.limit()) == [some(:clear_fluids)] and water.next == :no_drink
  expect agenda.periods.map(it => it.is_lengthened_fast()) == [true, false, false]
  expect nothing.span == Span { from: 8 * hour, until: 10 * hour + 30 }
}

test "a fast that one copy asks for in two lines isn't lengthened, until another leaflet joins it" {
  blood = with_lines(:blood, 9 * hour, [(:limit(:no_food), :before(12 * hour), :before(10 * hour))])
  expect lengthened_fasts([blood]).is_empty()
  expect lengthened_fasts([blood, Booking { test: :abdomen, start: 8 * hour }]).is_empty()
  expect lengthened_fasts([blood, Booking { test: :abdomen, start: 10 * hour }]).map(it => it.span)
    == [Span { from: -3 * hour, until: 10 * hour + 30 }]
}

test "no all clear is given while any leaflet still restricts that topic" (
  booked: [(Test, u8); 3],
) {
  bookings = booked.map(((test, slot)) => Booking { test, start: Int(slot) * 15 })
  agenda = agenda_for(bookings) else return
  for event in agenda.events() {
    :ends(period) = event else continue
    still = instructions_for(bookings).filter(it => it.span.has(event.minute()))
    expect not still.any(it => it.is_about(period.limit.topic))
  }
}

test "between two appointments on one trip, she never has to be at home" {
  bowel = Booking { test: :colonoscopy, start: 0 }
  for start in -24 * hour..0 by 5 {
    for journey in [0, 30, 90] {
      person = accompanied(journey)
      :plan(plan) = verdict.judge([bowel, Booking { test: :bone, start }], person) else continue
      agenda = Agenda.of(plan)
      at_home = agenda.periods.filter(it => it.limit == :stay_home)
      expect at_home.size == 2 and not agenda.trips.is_empty()
      expect not agenda.trips.any(trip => at_home.any(it => it.span.overlaps(trip.away)))
    }
  }
}

test "however briefly a copy keeps her at home, no trip has her out then" {
  var plans = 0
  for after in 0..5 * hour by 20 {
    scan = with_lines(:bone, 0, [(:limit(:stay_home), :after(after), :after(after + 10))])
    for start in hour..6 * hour by 25 {
      agenda = agenda_for([scan, Booking { test: :blood, start }]) else continue
      plans += 1
      at_home = Span { from: 20 + after, until: 30 + after }
      expect not trips_for(agenda.plan.bookings, 30).any(trip => trip.away.overlaps(at_home))
    }
  }

  expect plans > 50
}
