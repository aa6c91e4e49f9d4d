// Groups appointments into trips to the hospital.
import ./bookings { Booking }
import ./circumstances { Journey }
import ./safety
import ./span { Span, hour }

// Going home between two appointments is only worth it for at least this long there.
const shortest_stay = hour

// `away` runs from leaving home to getting back.
pub data Trip { first: Booking, last: Booking, away: Span }

fn can_go_home_between(earlier: Booking, later: Booking, journey: Journey) -> Bool {
  later.visit().from - earlier.end() >= 2 * journey + shortest_stay
}

// This is false if the person is still at the hospital from an earlier appointment.
pub fn comes_from_home(booking: Booking, bookings: [Booking], journey: Journey) -> Bool {
  bookings.all(it => it.start >= booking.start or can_go_home_between(it, booking, journey))
}

// Two appointments that are too close to go home between.
pub data Wait { earlier: Booking, later: Booking }

pub fn Wait.span(self) -> Span { Span { from: @earlier.end(), until: @later.visit().from } }

pub fn waits_for(bookings: [Booking], journey: Journey) -> List<Wait> {
  claim every minute: Int {
    result.any(it => it.span().has(minute)) == safety.is_waiting(bookings, journey, minute)
  }

  bookings.flat_map(earlier => {
    bookings
      .filter(
        later => earlier.start < later.start and not can_go_home_between(earlier, later, journey)
      )
      .map(later => Wait { earlier, later })
  })
}

// It runs from an appointment that she comes from home for, to one that she goes home from.
pub spec fn Trip.is_whole(self, bookings: [Booking], journey: Journey) -> Bool {
  @is_timed(bookings, journey)
    and safety.comes_from_home(bookings, @first, journey)
    and safety.goes_home(bookings, @last, journey)
}

spec fn Trip.is_timed(self, bookings: [Booking], journey: Journey) -> Bool {
  bookings.has(@first)
    and bookings.has(@last)
    and @first.start <= @last.start
    and @away.from == @first.visit().from - journey
    and @away.until == @last.end() + journey
}

pub fn Trip.includes(self, booking: Booking) -> Bool {
  @first.start <= booking.start <= @last.start
}

pub fn trips_for(bookings: [Booking], journey: Journey) -> List<Trip> {
  proved require safety.has_no_overlap(bookings)
  claim every trip in result { trip.is_whole(bookings, journey) }
  claim every booking in bookings { result.any(trip => trip.includes(booking)) }

  sorted = bookings.sorted_by(it => it.start)
  prove every a in bookings {
    every b in bookings {
      if a.start <= b.start and a != b { a.start < b.start and a.end() <= b.visit().from }
    }
  }

  prove every i in 0..sorted.size {
    every j in i..sorted.size { sorted[i].start <= sorted[j].start }
  }

  var found = List<Trip>()
  for at, booking in sorted {
    invariant if at > 0 { found[found.size - 1].last == sorted[at - 1] }
    invariant every trip in found { trip.is_timed(bookings, journey) }
    invariant every trip in found { safety.comes_from_home(bookings, trip.first, journey) }
    invariant every i in 0..found.size - 1 { safety.goes_home(bookings, found[i].last, journey) }
    invariant every done in sorted[..at] { found.any(trip => trip.includes(done)) }

    away = booking.round_trip(journey)
    if found.last() is some(trip) and not can_go_home_between(trip.last, booking, journey) {
      found[found.size - 1] = Trip {
        ..trip,
        last: booking,
        away: Span { ..trip.away, until: away.until },
      }
    } else {
      found.push(Trip { first: booking, last: booking, away })
    }
  }

  found
}

test "someone goes home between appointments only if they'd have an hour there" {
  blood = Booking { test: :blood, start: 9 * hour }
  soon = Booking { test: :bone, start: 11 * hour + 24 }
  later = Booking { test: :bone, start: 11 * hour + 25 }
  expect trips_for([soon, blood], 30) == [
    Trip { first: blood, last: soon, away: Span { from: 8 * hour + 20, until: 12 * hour + 14 } },
  ]
  expect trips_for([later, blood], 30).map(it => it.away.from) == [8 * hour + 20, 10 * hour + 45]
}
