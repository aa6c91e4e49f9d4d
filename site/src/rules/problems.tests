import ./helpers { always, with_lines }
import ./leaflets { Demand, Edge }
import ./span { Span, day, hour }

fn at(test: Test, start: Int) -> Booking { Booking { test, start } }

fn summary(problem: Problem) -> Text {
  match problem {
    :clash(task, restriction) => "{task.line.words} / {restriction.line.words}"
    :overlap(first, second) => "{first.test.name} overlaps {second.test.name}"
    :no_time(task, during) => "{task.line.words} during {during.test.name}"
    :spoiled(earlier, later, _) => "{earlier.test.name} spoils {later.test.name}"
    :journey(booking, _) => "journey to {booking.test.name}"
    :waiting(wait, _) => "waiting for {wait.later.test.name}"
    :night(task) => "night: {task.line.words}"
    :night_out(booking) => "night out: {booking.test.name}"
    :ride(leg, ride, _) => "{ride.name} {leg.way.name}: {leg.booking.test.name}"
    :no_stay(restriction) => "nobody stays: {restriction.booking.test.name}"
  }
}

fn found(bookings: [Booking], person: Circumstances = Circumstances {}) -> List<Text> {
  find_problems(bookings, person).map(summary)
}

test "no leaflet clashes with itself" { expect found([at(each(Test.all), 9 * hour)]).is_empty() }

test "drinking for one test clashes with taking nothing for another, even for a minute" {
  // The scan's litre of water is due from 9:30 to 10:00.
  scan = at(:pelvis, 11 * hour)
  clash = "Drink 1 litre of water / Do not drink anything, even water"
  expect found([scan, at(:abdomen, 12 * hour)]).is_empty()
  expect found([scan, at(:abdomen, 12 * hour - 1)]) == [clash]
  expect found([scan, at(:abdomen, 9 * hour)]).is_empty()
  expect found([scan, at(:abdomen, 9 * hour + 1)]) == [clash]
}

test "water doesn't clash with water only, but a meal clashes with a fast" {
  expect found([at(:pelvis, 9 * hour), at(:blood, 10 * hour)]).is_empty()
  expect found([at(:blood, 9 * hour), at(:treadmill, 11 * hour)])
    == ["Eat a light meal, such as white toast / Do not eat anything, even sweets or gum"]
}

test "a drink that's due during another test is referred, even for a minute" {
  // The litre of water is due from 9:30 to 10:00, and a bone scan takes 20 minutes.
  scan = at(:pelvis, 11 * hour)
  crowded = "Drink 1 litre of water during bone"
  expect found([scan, at(:bone, 9 * hour + 10)]).is_empty()
  expect found([scan, at(:bone, 9 * hour + each(11, 35, 59))]) == [crowded]
  expect found([scan, at(:bone, 10 * hour)]).is_empty()
}

test "two tests can each fall in the other's time for drinking" {
  expect found([at(:pelvis, 11 * hour), at(:ct, 9 * hour + each(15, 30, 35))])
    == ["Drink plenty of water to clear the dye during pelvis", "Drink 1 litre of water during ct"]
}

test "a drink that the other test's leaflet forbids is only reported as a clash" {
  expect found([at(:pelvis, 11 * hour), at(:abdomen, 9 * hour + 30)])
    == ["Drink 1 litre of water / Do not drink anything, even water"]
}

fn faulty(bookings: [Booking]) -> List<Test> {
  find_problems(bookings, Circumstances {}).filter_map(it => it.faulty_copy()?.test)
}

test "a copy can clash with itself, or with its own test, and no move mends that" {
  (added, problem) = each(
    (
      (Demand.limit(:no_drink), Edge.before(61), Edge.before(0)),
      "Drink 1 litre of water / Do not drink anything, even water",
    ),
    (
      (Demand.limit(:stay_home), Edge.before(hour), Edge.before(9)),
      "Be at the hospital / Stay at home, close to a toilet",
    ),
    ((Demand.water(250), Edge.before(0), Edge.after(0)), "Drink 250 ml of water during pelvis"),
  )

  scan = with_lines(:pelvis, 11 * hour, [added])
  expect found([scan]) == [problem] and faulty([scan]) == [:pelvis]
  expect not find_problems([scan], Circumstances {})[0].is_about_timing()
}

test "a copy that only clashes with another leaflet, or with her journey, isn't faulty" {
  bone = with_lines(:bone, 11 * hour, [(:water(250), :before(hour), :before(30))])
  bookings = [bone, each(at(:abdomen, 10 * hour), at(:eyes, 9 * hour))]
  expect found(bookings).size == 1 and faulty(bookings).is_empty()

  grounded = with_lines(:bone, 11 * hour, [(:limit(:stay_home), :after(0), :after(hour))])
  expect find_problems([grounded], Circumstances { journey: 30 }).map(it => it.faulty_copy())
    == [none]
}

test "appointments overlap from the time to check in" {
  expect found([at(:bone, 9 * hour), at(:blood, 9 * hour + 30)]).is_empty()
  expect found([at(:bone, 9 * hour), at(:blood, 9 * hour + 29)]) == ["bone overlaps blood"]
  expect found([at(:bone, 9 * hour), at(:blood, 9 * hour)]) == ["blood overlaps bone"]
}

test "barium spoils a later scan for a week from its end, and never an earlier one" {
  barium = at(:barium, 9 * hour)
  expect found([at(:bone, 7 * day + 9 * hour + 44), barium]) == ["barium spoils bone"]
  expect found([at(:bone, 7 * day + 9 * hour + 45), barium]).is_empty()
  expect found([at(:bone, 8 * hour), barium]).is_empty()
}

test "nobody can be at the hospital, or on the way, while they have to stay at home" {
  // She has to stay at home from 9:00 to 12:00, and checks in at 13:30.
  bowel = at(:colonoscopy, 14 * hour)
  expect found([bowel, at(:bone, 10 * hour)])
    == ["Be at the hospital / Stay at home, close to a toilet"]
  expect found([bowel, at(:bone, 8 * hour)], Circumstances { journey: 40 }).is_empty()
  expect found([bowel, at(:bone, 8 * hour)], Circumstances { journey: 41 }) == ["journey to bone"]
  expect found([bowel], Circumstances { journey: 90 }).is_empty()
  expect found([bowel], Circumstances { journey: 91 }) == ["journey to colonoscopy"]
}

test "nor can she be waiting between two appointments while she has to stay at home" {
  // The scan ends at 9:20, and she has to be at home from 10:00 to 10:30.
  scan = with_lines(:bone, 9 * hour, [(:limit(:stay_home), :after(40), :after(70))])
  person = Circumstances { journey: 30 }
  expect found([scan, at(:blood, 11 * hour + 9)], person) == ["journey to blood"]
  expect found([scan, at(:blood, 11 * hour + each(10, 29))], person) == ["waiting for blood"]
  expect found([scan, at(:blood, 11 * hour + 30)], person).is_empty()
}

test "a dose in the night is a problem only for someone who can't get up" {
  bowel = at(:colonoscopy, 9 * hour)
  nights: List<Span> = [Span { from: -hour, until: 7 * hour }]
  expect found([bowel], Circumstances { nights }).is_empty()
  expect found([bowel], Circumstances { nights, can_get_up: false })
    == ["night: Drink the second litre of bowel preparation"]
}

test "she has to be up from setting off until the test is over, but not for the way home" {
  // She leaves 40 minutes before a bone scan, which takes 20.
  nights: List<Span> = [Span { from: -hour, until: 7 * hour }]
  sleeper = Circumstances { journey: 30, nights, can_get_up: false }
  expect found([at(:bone, each(-hour - 20, 7 * hour + 40))], sleeper).is_empty()
  scan = at(:bone, each(-hour - 19, 7 * hour + 39))
  expect found([scan], sleeper) == ["night out: bone"]
  expect found([scan], Circumstances { ..sleeper, can_get_up: true }).is_empty()
}

test "sedation needs an escort, and eye drops only rule out driving" {
  ride = each(Ride.all)
  person = Circumstances { rides: always(ride) }
  expect found([at(:gastroscopy, 0)], person).is_empty() == (ride == :escort)
  expect found([at(:eyes, 0)], person).is_empty() == (ride != :driving)
  expect found([at(:blood, 0)], person).is_empty()
  expect find_problems([at(:gastroscopy, 0)], person).all(it => not it.is_about_timing())
}

test "having nobody to stay is a problem after sedation only, and no move mends it" {
  test = each(Test.all)
  lives_alone = Circumstances { stays: Map.of(Test.all, it => (it, false)) }
  is_sedated = test is :gastroscopy | :colonoscopy
  expect found([at(test, 0)], lives_alone)
    == if is_sedated { ["nobody stays: {test.name}"] } else { [] }
  expect find_problems([at(test, 0)], lives_alone).all(it => not it.is_about_timing())
}

fn coming(test: Test, ride: Ride) -> Circumstances {
  Circumstances { journey: 30, rides: Map.of([test], it => ((it, :there), ride)) }
}

test "the way in is checked too, for as long as any of it is under a limit" {
  // Sedation lasts until 10:30 the next day, and she leaves home 40 minutes before the scan.
  sedated = at(:gastroscopy, 9 * hour)
  ride = each(Ride.alone, Ride.driving)
  scan = at(:bone, day + each(10 * hour + 15, 11 * hour + 9))
  expect found([sedated, scan], coming(:bone, ride)) == ["{ride.name} there: bone"]
  expect found([sedated, scan], coming(:bone, :escort)).is_empty()
  expect found([sedated, at(:bone, day + 11 * hour + 10)], coming(:bone, ride)).is_empty()
  expect find_problems([sedated, scan], coming(:bone, ride)).all(it => it.is_about_timing())
}

test "after eye drops she may come back by bus, but not drive" {
  bookings = [at(:eyes, 9 * hour), at(:bone, 15 * hour)]
  expect found(bookings, coming(:bone, :alone)).is_empty()
  expect found(bookings, coming(:bone, :driving)) == ["driving there: bone"]
}

fn to_untick(
  bookings: [Booking],
  now: Int,
  person: Circumstances = Circumstances {},
) -> List<Test> {
  in_past_problems(find_problems(bookings, person), bookings, now).map(it => it.test)
}

test "past problems are named from the minute that their last line ends, until all else is over" {
  // The drinking after the CT scan ends at 12:30, and the blood test is over at 9:15 a week later.
  bookings = [
    at(:eyes, -7 * day),
    at(:bone, 9 * hour),
    at(:ct, 9 * hour),
    at(:blood, 7 * day + 9 * hour),
  ]
  expect to_untick(bookings, now: 12 * hour + 29).is_empty()
  expect to_untick(bookings, now: 12 * hour + 30) == [:bone, :ct]
  expect to_untick(bookings, now: 7 * day + 9 * hour + 14) == [:bone, :ct]
  expect to_untick(bookings, now: 7 * day + 9 * hour + 15).is_empty()
}

test "nothing is named while any problem is with an appointment that isn't over" {
  past = [at(:abdomen, 10 * hour), at(:pelvis, 11 * hour)]
  ahead = at(:eyes, 7 * day)
  expect to_untick(past + [ahead], now: day) == [:abdomen, :pelvis]
  expect to_untick(past + [ahead], now: day, person: Circumstances { rides: always(:driving) })
    .is_empty()
  expect to_untick(past + [ahead, at(:bone, 7 * day)], now: day).is_empty()
}

type HalfHour = Int where 0 <= it < 3 * 48

test "unticking the appointments that are named leaves some to plan, and no problem" (
  booked: [(Test, HalfHour); 3],
  ahead: Test,
  ride: Ride,
  will_stay: Bool,
) {
  starts = Map.of(booked[..] + [(ahead, 0)], ((test, half)) => (test, half * 30))
  bookings = starts.map((test, start) => at(test, if test == ahead { 9 * day } else { start }))
  person = Circumstances { rides: always(ride), stays: Map.of(Test.all, it => (it, will_stay)) }
  named = to_untick(bookings, now: 5 * day, person: person)
  if named.is_empty() { return }
  rest = bookings.filter(it => not named.has(it.test))
  expect not rest.is_empty() and found(rest, person).is_empty()
}
