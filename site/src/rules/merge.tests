import ./bookings { Booking, instructions_for }
import ./leaflets { Test }
import ./span { hour }

fn merged(bookings: [Booking], topic: Topic) -> List<(Limit, Int, Int)> {
  stretches(instructions_for(bookings), topic).map(it => (it.limit, it.span.from, it.span.until))
}

const blood_at_nine = Booking { test: :blood, start: 9 * hour }

test "two fasts that overlap become one" {
  scan = Booking { test: :abdomen, start: 12 * hour }
  expect merged([blood_at_nine, scan], :food) == [(:no_food, -hour, 12 * hour + 30)]
}

test "the stricter limit holds, and the looser one comes back after it" {
  scan = Booking { test: :abdomen, start: 12 * hour }
  expect merged([scan, blood_at_nine], :drink) == [
    (:water_only, -hour, 9 * hour + 15),
    (:clear_fluids, 9 * hour + 15, 10 * hour),
    (:no_drink, 10 * hour, 12 * hour + 30),
  ]
}

test "a gap between two fasts is kept" {
  scan = Booking { test: :abdomen, start: 16 * hour }
  expect merged([blood_at_nine, scan], :food)
    == [(:no_food, -hour, 9 * hour + 15), (:no_food, 10 * hour, 16 * hour + 30)]
}

expect merged([], :food).is_empty() and merged([blood_at_nine], :travel).is_empty()

test "stretches are in order, and two that touch differ" (booked: List<(Test, u8)>, topic: Topic) {
  bookings = booked.map(((test, slot)) => Booking { test, start: Int(slot) * 15 })
  found = stretches(instructions_for(bookings), topic)
  for i in 1..found.size {
    (before, after) = (found[i - 1], found[i])
    expect before.span.from < before.span.until <= after.span.from
    expect before.span.until < after.span.from or before.limit != after.limit
  }
}
