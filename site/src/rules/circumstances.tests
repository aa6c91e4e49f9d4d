import ./helpers { Edits, always, booked_with, with_lines }
import ./problems { find_problems }
import ./span { day }

const nights = [Span { from: -hour, until: 7 * hour }]

fn asked(bookings: [Booking]) -> List<(Test, Way)> {
  legs_of(bookings)
    .filter(leg => ride_matters(leg, bookings, 30))
    .map(leg => (leg.booking.test, leg.way))
}

test "a bone scan alone raises no question, unless a journey of three hours would begin at night" {
  (start, is_early) = each((10 * hour + 10, false), (10 * hour + 9, true), (8 * hour, true))
  scan = Booking { test: :bone, start }
  person = each(Circumstances { nights }, Circumstances { usual_nights: nights })
  expect asks_sleep([scan], person) == is_early and journey_matters([scan], person) == is_early
  expect asked([scan]).is_empty()
}

test "sleep matters for a dose or a fast that begins in the night" {
  for start in [9 * hour, 11 * hour] {
    expect sleep_matters([Booking { test: :colonoscopy, start }], nights)
    expect sleep_matters([Booking { test: :abdomen, start }], nights)
  }

  expect not sleep_matters([Booking { test: :abdomen, start: 15 * hour }], nights)
}

test "the journey matters for a drink on the way, and not for a fast" {
  expect journey_matters([Booking { test: :pelvis, start: 9 * hour }], Circumstances {})
  expect not journey_matters([Booking { test: :blood, start: 9 * hour }], Circumstances {})
}

test "the journey matters if a long one would keep her from getting home when she has to" {
  // From 12:30 to 12:40 is more than three hours from either visit.
  scan = with_lines(:bone, 9 * hour, [(:limit(:stay_home), :after(190), :after(200))])
  expect journey_matters([scan, Booking { test: :blood, start: 16 * hour + 29 }], Circumstances {})
  expect not journey_matters(
    [scan, Booking { test: :blood, start: 16 * hour + 30 }],
    Circumstances {},
  )
}

test "a ride matters for as long as sedation lasts" {
  sedated = Booking { test: :gastroscopy, start: 9 * hour }
  next_morning = Booking { test: :bone, start: day + 9 * hour }
  next_afternoon = Booking { test: :bone, start: day + 14 * hour }
  expect asked([sedated]) == [(:gastroscopy, :home)]
  expect asked([sedated, next_morning]) == [(:gastroscopy, :home), (:bone, :there), (:bone, :home)]
  expect asked([sedated, next_afternoon]) == [(:gastroscopy, :home)]
}

test "the way there isn't asked about if she is still at the hospital" {
  // The eye exam ends at 10:30, so she could be home from 11:00 to 12:00 and check in at 12:30.
  eyes = Booking { test: :eyes, start: 9 * hour }
  expect not asked([eyes, Booking { test: :bone, start: 12 * hour + 39 }]).has((:bone, :there))
  expect asked([eyes, Booking { test: :bone, start: 12 * hour + 40 }]).has((:bone, :there))
}

type QuarterHour = Int where 0 <= it < 4 * 48

// A question that isn't asked keeps its default, or an old answer, so that must make no difference.
test "an answer that isn't asked for can't change what's found" (
  booked: [(Test, QuarterHour, Edits?); 2],
  journey: Journey,
  ride: Ride,
  can_get_up: Bool,
) {
  bookings = booked.map(((test, slot, edits)) => booked_with(test, slot * 15, edits))
  person = Circumstances { nights, journey, can_get_up }
  found = find_problems(bookings, person)
  if not journey_matters(bookings, person) {
    expect find_problems(bookings, Circumstances { ..person, journey: 0, rides: always(ride) })
      == found
    expect legs_of(bookings).all(leg => not ride_matters(leg, bookings, journey))
  }

  if not sleep_matters(bookings, nights) {
    expect find_problems(bookings, Circumstances { ..person, can_get_up: not can_get_up }) == found
  }
}
