import ./span { Span }
import ./helpers { retimed, with_lines }
import ./leaflets { Demand, Edge, Test }

fn at(test: Test, start: Int) -> Booking { Booking { test, start } }

// Clinics are open from 8:00 to 16:30 on each of six weeks of days.
fn diary(now: Int = -7 * day) -> Diary {
  slots = List.filled_by(42 * 18, i => Minute(i / 18 * day + 8 * hour + i % 18 * 30))
  Diary { slots, now }
}

fn sleeper(can_get_up: Bool) -> Circumstances {
  nights = List.filled_by(43, i => Span { from: i * day - hour, until: i * day + 7 * hour })
  Circumstances { nights, can_get_up, journey: 30 }
}

fn suggested(bookings: [Booking], now: Int = -7 * day) -> List<List<Booking>> {
  suggest(bookings, sleeper(can_get_up: true), diary(now)).map(order => order.bookings)
}

test "either of two clashing tests can move, and the smaller move comes first" {
  expect suggested([at(:abdomen, 10 * hour), at(:pelvis, 11 * hour)]) == [
    [at(:abdomen, 9 * hour), at(:pelvis, 11 * hour)],
    [at(:abdomen, 10 * hour), at(:pelvis, 12 * hour)],
  ]
}

test "barium goes after the scan that it would spoil, or the scan waits a week" {
  expect suggested([at(:barium, 9 * hour), at(:bone, day + 9 * hour)]) == [
    [at(:bone, day + 9 * hour), at(:barium, day + 10 * hour)],
    [at(:barium, 9 * hour), at(:bone, 7 * day + 10 * hour)],
  ]
}

test "an appointment that has happened is never moved" {
  expect suggested([at(:barium, 9 * hour), at(:bone, day + 9 * hour)], now: 12 * hour)
    == [[at(:barium, 9 * hour), at(:bone, 7 * day + 10 * hour)]]
  expect suggested([at(:barium, 9 * hour), at(:bone, day + 9 * hour)], now: 2 * day).is_empty()
}

test "a colonoscopy can be moved until the minute that its first litre is due" {
  bookings = [at(:barium, 9 * hour), at(:colonoscopy, 3 * day + 9 * hour)]
  first_litre = 2 * day + 15 * hour
  expect suggested(bookings, now: first_litre - 1).size == 1
  expect suggested(bookings, now: first_litre).is_empty()
}

test "a new time leaves a day's notice before its preparation" {
  // The scan's water is due 90 minutes ahead, and it's now 8:00.
  orders = suggested([at(:abdomen, 10 * hour), at(:pelvis, 11 * hour)], now: 8 * hour)
  expect orders[0] == [at(:abdomen, 10 * hour), at(:pelvis, day + 9 * hour + 30)]
}

test "an order keeps her copy, and moves its test as far as the copy needs" {
  pelvis = at(:pelvis, 9 * hour)
  abdomen = retimed(:abdomen, 11 * hour, 2, :before(4 * hour), :after(0))
  expect suggested([pelvis, at(:abdomen, 11 * hour)]).is_empty()
  expect suggested([pelvis, abdomen]).has([pelvis, Booking { ..abdomen, start: 12 * hour }])
}

test "the day's notice, and whether a dose has come due, go by her copy" {
  barium = at(:barium, 9 * hour)
  bowel = retimed(:colonoscopy, 6 * day + 9 * hour, 3, :before(5 * day), :before(5 * day - hour))
  expect suggested([barium, bowel], now: day + 9 * hour).is_empty()
  expect suggested([barium, bowel], now: day + 9 * hour - 1)
    == [[barium, Booking { ..bowel, start: 7 * day + 12 * hour }]]

  blood = retimed(:blood, 9 * hour, 0, :before(3 * day), :after(0))
  expect suggested([at(:bone, 9 * hour), blood], now: 8 * hour).last()
    == [at(:bone, 9 * hour), Booking { ..blood, start: 4 * day + 8 * hour }]
}

test "someone who can't get up is offered the first time that lets them sleep" {
  orders = suggest([at(:colonoscopy, 9 * hour)], sleeper(can_get_up: false), diary())
  expect orders.map(order => order.bookings) == [[at(:colonoscopy, 12 * hour)]]
}

test "a test isn't moved to where a third leaflet would want her at home between two" {
  // She has to be at home from 11:00 to 11:10, and at 12 noon she'd be waiting since 10:15.
  at_home = (Demand.limit(:stay_home), Edge.before(day), Edge.before(day - 10))
  bookings = [
    at(:blood, 10 * hour),
    at(:bone, 12 * hour),
    with_lines(:eyes, day + 11 * hour, [at_home]),
  ]
  expect suggested(bookings).has([bookings[0], at(:bone, 12 * hour + 30), bookings[2]])
  expect suggested(bookings).size == 3
}

test "nothing is suggested while a copy clashes with itself, even for another problem" {
  clashing = [at(:abdomen, 10 * hour), at(:pelvis, 11 * hour)]
  bone = with_lines(:bone, 15 * hour, [(:meal, :before(0), :after(0))])
  expect suggested(clashing + [at(:bone, 15 * hour)]).size == 2
  expect suggested(clashing + [bone]).is_empty()
}

test "nothing is suggested when nothing is wrong" {
  expect suggested([at(:blood, 9 * hour), at(:bone, 10 * hour)]).is_empty()
}

test "all ten tests at one time can be put in order" {
  orders = suggested(Test.all.map(test => at(test, 9 * hour)))
  expect orders.map(order => order.size) == [10, 10, 10]
}

type Slot = Int where 0 <= it < 3 * 18

test "there is always an order, with the same tests" (booked: [(Test, Slot); 4], can_get_up: Bool) {
  (person, open) = (sleeper(can_get_up), diary())
  bookings = Map.of(booked, ((test, slot)) => (test, at(test, open.slots[slot]))).values()
  orders = suggest(bookings, person, open)
  expect orders.is_empty() == works(bookings, person)
  for order in orders {
    expect order.bookings.map(it => Int(it.test)).sorted()
      == bookings.map(it => Int(it.test)).sorted()
    expect order.bookings.all(it => open.slots.has(it.start))
    expect find_problems(order.bookings, person).is_empty()
  }
}
