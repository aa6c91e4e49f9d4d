import ./span { hour }

test "a leaflet's lines are placed around its appointment" {
  scan = Booking { test: :pelvis, start: 11 * hour }
  placed = scan.instructions().map(it => (it.line.words, it.span.from, it.span.until))
  expect placed == [
    ("Be at the hospital", 10 * hour + 50, 11 * hour + 30),
    ("Drink 1 litre of water", 9 * hour + 30, 10 * hour),
    ("Do not empty your bladder", 10 * hour, 11 * hour + 30),
  ]
}

test "the visit in a leaflet is the booking's visit" (booking: Booking) {
  visits = booking.instructions().filter(it => it.is_visit())
  expect visits.map(it => it.span) == [booking.visit()]
}

expect instructions_for([]).is_empty()
