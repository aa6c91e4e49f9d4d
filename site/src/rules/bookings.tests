import ./helpers { Edits, booked_with, retimed }
import ./span { hour }

test "a leaflet's lines are placed around its appointment" {
  scan = Booking { test: :pelvis, start: 11 * hour }
  placed = scan.instructions().map(it => (it.line.words, it.span.from, it.span.until))
  expect placed == [
    ("Be at the hospital", 10 * hour + 50, 11 * hour + 30),
    ("Drink 1 litre of water", 9 * hour + 30, 10 * hour),
    ("Do not empty your bladder", 10 * hour, 11 * hour + 30),
  ]
}

test "her copy's lines are placed instead of the sample's" {
  scan = retimed(:pelvis, 11 * hour, 0, :before(2 * hour), :before(100))
  expect scan.instructions().map(it => (it.span.from, it.span.until))
    == [(10 * hour + 50, 11 * hour + 30), (9 * hour, 9 * hour + 20), (10 * hour, 11 * hour + 30)]
}

test "the visit in a leaflet is the booking's visit" (test: Test, start: Minute, edits: Edits?) {
  booking = booked_with(test, start, edits)
  visits = booking.instructions().filter(it => it.is_visit())
  expect visits.map(it => it.span) == [booking.visit()]
}

expect instructions_for([]).is_empty()
