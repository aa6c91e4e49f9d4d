import ./span { day }

const nights = [Span { from: -hour, until: 7 * hour }]

test "a bone scan alone raises no question" {
  scan = Booking { test: :bone, start: 8 * hour }
  expect not sleep_matters([scan], nights)
  expect not journey_matters([scan])
  expect not ride_matters(scan, [scan])
}

test "sleep matters for a dose or a fast that begins in the night" {
  expect sleep_matters([Booking { test: :colonoscopy, start: 9 * hour }], nights)
  expect sleep_matters([Booking { test: :abdomen, start: 9 * hour }], nights)
  expect not sleep_matters([Booking { test: :abdomen, start: 15 * hour }], nights)
}

test "the journey matters for a drink on the way, and not for a fast" {
  expect journey_matters([Booking { test: :pelvis, start: 9 * hour }])
  expect not journey_matters([Booking { test: :blood, start: 9 * hour }])
}

test "the ride home matters for as long as sedation lasts" {
  sedated = Booking { test: :gastroscopy, start: 9 * hour }
  next_morning = Booking { test: :bone, start: day + 9 * hour }
  next_afternoon = Booking { test: :bone, start: day + 14 * hour }
  expect ride_matters(sedated, [sedated])
  expect ride_matters(next_morning, [sedated, next_morning])
  expect not ride_matters(next_afternoon, [sedated, next_afternoon])
}
