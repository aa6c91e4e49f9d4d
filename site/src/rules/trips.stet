// Groups appointments into trips to the hospital.
import ./bookings { Booking }
import ./circumstances { Journey }
import ./span { Span, hour }

// Going home between two appointments is only worth it for at least this long there.
const shortest_stay = hour

// `away` runs from leaving home to getting back.
pub data Trip { first: Booking, last: Booking, away: Span }

fn can_go_home_between(earlier: Booking, later: Booking, journey: Journey) -> Bool {
  later.visit().from - earlier.end() >= 2 * journey + shortest_stay
}

// This is false if the person is still at the hospital from an earlier appointment.
pub fn comes_from_home(booking: Booking, bookings: [Booking], journey: Journey) -> Bool {
  bookings.all(it => it.start >= booking.start or can_go_home_between(it, booking, journey))
}

pub fn trips_for(bookings: [Booking], journey: Journey) -> List<Trip> {
  var found = List<Trip>()
  for booking in bookings.sorted_by(it => it.start) {
    away = booking.visit().widened(journey)
    if found.last() is some(trip) and not can_go_home_between(trip.last, booking, journey) {
      found[found.size - 1] = Trip {
        ..trip,
        last: booking,
        away: Span { ..trip.away, until: away.until },
      }
    } else {
      found.push(Trip { first: booking, last: booking, away })
    }
  }

  found
}

test "someone goes home between appointments only if they'd have an hour there" {
  blood = Booking { test: :blood, start: 9 * hour }
  soon = Booking { test: :bone, start: 11 * hour + 24 }
  later = Booking { test: :bone, start: 11 * hour + 25 }
  expect trips_for([soon, blood], 30) == [
    Trip { first: blood, last: soon, away: Span { from: 8 * hour + 20, until: 12 * hour + 14 } },
  ]
  expect trips_for([later, blood], 30).map(it => it.away.from) == [8 * hour + 20, 10 * hour + 45]
}
