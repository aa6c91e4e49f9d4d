// Finds the instructions that can't all be followed. Nothing here tries to settle one: that's for
// staff to do.
import ./bookings { Booking, Instruction, instructions_for }
import ./circumstances { Circumstances, Journey, Leg, Ride, legs_of, travel_limits_on }
import ./leaflets { Caution, Test, leaves }
import ./limits { Act }
import ./safety
import ./span { Span }
import ./trips { Wait, waits_for }

pub type Problem =
  | clash(task: Instruction, restriction: Instruction)
  | overlap(first: Booking, second: Booking)
  | no_time(task: Instruction, during: Booking)
  | spoiled(earlier: Booking, later: Booking, caution: Caution)
  | journey(booking: Booking, restriction: Instruction)
  | waiting(wait: Wait, restriction: Instruction)
  | night(task: Instruction)
  | night_out(booking: Booking)
  | ride(leg: Leg, ride: Ride, restriction: Instruction)
  | no_stay(restriction: Instruction)

// The appointments that this problem involves. One may be listed twice.
pub fn Problem.bookings(self) -> List<Booking> {
  match self {
    :clash(task, restriction) => [task.booking, restriction.booking]
    :overlap(first, second) => [first, second]
    :no_time(task, during) => [task.booking, during]
    :spoiled(earlier, later, _) => [earlier, later]
    :night(task) => [task.booking]
    :night_out(booking) => [booking]
    :journey(booking, restriction) => [booking, restriction.booking]
    :waiting(wait, restriction) => [wait.earlier, wait.later, restriction.booking]
    :ride(leg, _, restriction) => [leg.booking, restriction.booking]
    :no_stay(restriction) => [restriction.booking]
  }
}

// The appointment whose lines clash with each other, or with its own test. No sample's do.
pub fn Problem.faulty_copy(self) -> Booking? {
  match self {
    :clash(task, restriction) if task.booking == restriction.booking => task.booking
    :no_time(task, during) if task.booking == during => during
    else => none
  }
}

// The tests whose times make this problem, so that moving one of them could end it. A line, a
// journey, a ride or a stay that breaks its own leaflet would break it at any time of any day.
pub fn Problem.tests(self) -> List<Test> {
  match self {
    _ if @faulty_copy() is not none => []
    :journey(booking, restriction) if booking == restriction.booking => []
    :ride(leg, _, restriction) if leg.booking == restriction.booking => []
    :no_stay(_) => []
    else => @bookings().map(it => it.test)
  }
}

pub fn Problem.is_about_timing(self) -> Bool { not @tests().is_empty() }

// An order may leave a journey, a ride or a stay unsettled, and nothing else.
pub fn Problem.bars_order(self) -> Bool { @is_about_timing() or @faulty_copy() is not none }

// One shared minute is enough. Fitting a task into what's left of its time would change the
// leaflet's interval, which only staff may do.
fn do_clash(task: Instruction, restriction: Instruction) -> Bool {
  restriction.rules_out(task.act()) and restriction.span.overlaps(task.span)
}

pub fn clashes(bookings: [Booking]) -> List<Problem> {
  claim result.is_empty() == safety.has_no_clash(bookings)
  claim result.all(it => it.bars_order())

  instructions = instructions_for(bookings)
  prove every task in instructions {
    every other in instructions {
      if do_clash(task, other) { not safety.has_no_clash(bookings) }
    }
  } by {
    clash_is_real(bookings, task, other)
  }

  prove if not safety.has_no_clash(bookings) {
    instructions.any(task => instructions.any(it => do_clash(task, it)))
  }

  instructions.flat_map(task => {
    instructions.filter(it => do_clash(task, it)).map(it => Problem.clash(task, it))
  })
}

// Two instructions that clash have a minute at which one act is both required and forbidden.
proof fn clash_is_real(bookings: [Booking], task: Instruction, restriction: Instruction) {
  require bookings.has(task.booking) and bookings.has(restriction.booking)
  claim if do_clash(task, restriction) { not safety.has_no_clash(bookings) }
}

fn comes_before(a: Booking, b: Booking) -> Bool { (a.start, Int(a.test)) < (b.start, Int(b.test)) }

fn overlaps(bookings: [Booking]) -> List<Problem> {
  claim result.is_empty() == safety.has_no_overlap(bookings)
  claim result.all(it => it.bars_order())

  bookings.flat_map(first => {
    bookings
      .filter(second => second != first and not comes_before(second, first))
      .filter(second => first.visit().overlaps(second.visit()))
      .map(second => Problem.overlap(first, second))
  })
}

fn spoiled_by(earlier: Booking, later: Booking) -> List<Problem> {
  claim result.is_empty() == safety.has_waited(earlier, later)
  claim result.all(it => it.bars_order())

  later.test.cautions()
    .filter(it => leaves(earlier.test, it.trace) and later.start < earlier.end() + it.wait)
    .map(caution => Problem.spoiled(earlier, later, caution))
}

fn spoiled_tests(bookings: [Booking]) -> List<Problem> {
  claim if safety.has_no_overlap(bookings) { result.is_empty() == safety.spoils_nothing(bookings) }
  claim result.all(it => it.bars_order())

  // Two tests that start together overlap, so it doesn't matter which is taken as the earlier.
  prove every a in bookings {
    every b in bookings {
      if safety.has_no_overlap(bookings) { comes_before(a, b) == (a.start < b.start) }
    }
  }

  bookings.flat_map(earlier => spoiled_after(earlier, bookings))
}

fn spoiled_after(earlier: Booking, bookings: [Booking]) -> List<Problem> {
  claim result.is_empty() == every later in bookings {
    if comes_before(earlier, later) { safety.has_waited(earlier, later) }
  }

  claim result.all(it => it.bars_order())

  bookings
    .filter(later => comes_before(earlier, later))
    .flat_map(later => spoiled_by(earlier, later))
}

// The restrictions that keep her at home.
pub fn groundings(bookings: [Booking]) -> List<Instruction> {
  claim every minute: Int {
    safety.is_forbidden(bookings, :attend, minute) == result.any(it => it.span.has(minute))
  }

  instructions_for(bookings).filter(it => it.rules_out(:attend))
}

proof fn round_trip_is_clear(bookings: [Booking], booking: Booking, journey: Journey) {
  claim safety.can_go_out(bookings, booking, journey)
    == groundings(bookings).all(it => not it.span.overlaps(booking.round_trip(journey)))
}

// A restriction that reaches the visit itself is a clash, and isn't reported twice.
fn journeys(booking: Booking, bookings: [Booking], minutes: Journey) -> List<Problem> {
  claim if safety.can_go_out(bookings, booking, 0) {
    result.is_empty() == safety.can_go_out(bookings, booking, minutes)
  }

  (visit, round_trip) = (booking.visit(), booking.round_trip(minutes))
  proof round_trip_is_clear(bookings, booking, 0)
  groundings(bookings)
    .filter(it => it.span.overlaps(round_trip) and not it.span.overlaps(visit))
    .map(restriction => Problem.journey(booking, restriction))
}

// A copy can keep her at home so briefly that it all falls between two appointments on one trip. A
// restriction that reaches a journey isn't reported twice.
pub fn waits_away(bookings: [Booking], journey: Journey) -> List<Problem> {
  claim if bookings.all(it => safety.can_go_out(bookings, it, journey)) {
    result.is_empty() == safety.can_wait(bookings, journey)
  }

  (at_home, waits) = (groundings(bookings), waits_for(bookings, journey))
  between =
    at_home.filter(it => not bookings.any(booking => it.span.overlaps(booking.round_trip(journey))))

  // If every journey is clear, no restriction was left out as already reported.
  prove if bookings.all(it => safety.can_go_out(bookings, it, journey)) {
    at_home.all(it => between.has(it))
  }

  prove every minute: Int {
    safety.is_waiting(bookings, journey, minute) == waits.any(it => it.span().has(minute))
  }

  waits_during(between, waits)
}

fn waits_during(restrictions: [Instruction], waits: [Wait]) -> List<Problem> {
  claim result.is_empty() == every minute: Int {
    not (waits.any(it => it.span().has(minute)) and restrictions.any(it => it.span.has(minute)))
  }

  restrictions.flat_map(restriction => {
    waits
      .filter(it => it.span().overlaps(restriction.span))
      .map(it => Problem.waiting(it, restriction))
  })
}

fn rides(leg: Leg, bookings: [Booking], person: Circumstances) -> List<Problem> {
  claim result.is_empty()
    == if person.ride_for(leg) is some(ride) {
      safety.is_safe_ride(bookings, leg, person.journey, ride)
    }

  ride = person.ride_for(leg) else return []
  travel_limits_on(leg, bookings, person.journey)
    .filter(it => it.rules_out(ride.act))
    .map(restriction => Problem.ride(leg, ride, restriction))
}

fn unsafe_rides(bookings: [Booking], person: Circumstances) -> List<Problem> {
  claim result.is_empty() == safety.has_safe_rides(bookings, person)

  legs_of(bookings).flat_map(leg => rides(leg, bookings, person))
}

fn lone_recoveries(bookings: [Booking], person: Circumstances) -> List<Problem> {
  claim result.is_empty() == safety.has_no_lone_recovery(bookings, person)

  prove every it in bookings { (it.stay() is not none) == leaves(it.test, :sedation) }
  bookings
    .filter(it => person.stays.get(it.test) == false)
    .filter_map(it => it.stay())
    .map(restriction => Problem.no_stay(restriction))
}

fn steps_in(bookings: [Booking], span: Span) -> List<Instruction> {
  claim result.is_empty() == safety.has_no_step_in(bookings, span)
  claim every step in result { bookings.has(step.booking) }

  instructions_for(bookings).filter(it => it.is_preparation() and it.span.overlaps(span))
}

// No leaflet thinks to forbid a drink inside a scanner, but it can't be had there either. As with a
// clash, one shared minute is enough. If the test's leaflet does forbid it, it's reported as a
// clash.
fn crowded_out(during: Booking, bookings: [Booking]) -> List<Problem> {
  proved require bookings.has(during)
  claim if safety.has_no_clash(bookings) {
    result.is_empty() == safety.has_no_step_in(bookings, during.under_way())
  }

  steps = steps_in(bookings, during.under_way())
  prove every task in steps {
    every other in during.instructions() {
      if do_clash(task, other) { not safety.has_no_clash(bookings) }
    }
  } by {
    clash_is_real(bookings, task, other)
  }

  steps
    .filter(task => not during.instructions().any(it => do_clash(task, it)))
    .map(task => Problem.no_time(task, during))
}

fn crowded_tests(bookings: [Booking]) -> List<Problem> {
  claim if safety.has_no_clash(bookings) {
    result.is_empty() == safety.has_no_step_in_a_test(bookings)
  }

  claim result.all(it => it.bars_order())

  bookings.flat_map(it => crowded_out(it, bookings))
}

fn broken_nights(bookings: [Booking], person: Circumstances) -> List<Problem> {
  claim result.is_empty() == safety.can_wake_for_steps(bookings, person)
  claim result.all(it => it.bars_order())

  prove every night in person.nights {
    steps_in(bookings, night).is_empty()
      == instructions_for(bookings).all(it => not (it.is_preparation() and night.overlaps(it.span)))
  }

  prove every night in person.nights {
    steps_in(bookings, night).is_empty() == safety.has_no_step_in(bookings, night)
  }

  instructions_for(bookings)
    .filter(it => not person.can_get_up and it.is_preparation() and it.span.falls_in(person.nights))
    .map(task => Problem.night(task))
}

fn nights_out(bookings: [Booking], person: Circumstances) -> List<Problem> {
  claim result.is_empty() == safety.can_wake_for_visits(bookings, person)
  claim result.all(it => it.bars_order())

  bookings
    .filter(
      it => not person.can_get_up and it.way_there_and_visit(person.journey).falls_in(person.nights)
    )
    .map(booking => Problem.night_out(booking))
}

// The problems that the leaflets make for each other, whoever the person is.
fn conflicts(bookings: [Booking]) -> List<Problem> {
  claim result.is_empty() == safety.are_compatible(bookings)
  claim result.all(it => it.bars_order())

  overlaps(bookings) + clashes(bookings) + spoiled_tests(bookings) + crowded_tests(bookings)
}

// The problems of fitting the leaflets into this person's day.
fn obstacles(bookings: [Booking], person: Circumstances) -> List<Problem> {
  claim if safety.has_no_clash(bookings) {
    result.is_empty() == (safety.can_travel(bookings, person) and safety.can_wake(bookings, person))
  }

  claim safety.can_wake(bookings, person) or result.any(it => it.bars_order())

  prove every booking in bookings {
    if safety.has_no_clash(bookings) { safety.can_go_out(bookings, booking, 0) }
  } by {
    safety.visit_is_required(bookings, booking)
  }

  while_away = bookings.flat_map(it => journeys(it, bookings, person.journey))
    + waits_away(bookings, person.journey)
  nights = broken_nights(bookings, person) + nights_out(bookings, person)
  spec first_night = while_away.size
  found = while_away + nights + unsafe_rides(bookings, person)
  prove if not safety.can_wake(bookings, person) { found[first_night].bars_order() }
  found
}

pub fn find_problems(bookings: [Booking], person: Circumstances) -> List<Problem> {
  claim result.is_empty() == safety.can_be_followed(bookings, person)
  claim if result.all(it => not it.bars_order()) {
    safety.are_compatible(bookings) and safety.can_wake(bookings, person)
  }

  conflicts(bookings) + obstacles(bookings, person) + lone_recoveries(bookings, person)
}

// The appointments to untick, if every problem is with ones that are over and another isn't over.
pub fn in_past_problems(problems: [Problem], bookings: [Booking], now: Int) -> List<Booking> {
  // Unticking them loses no instruction that still applies, or that's yet to.
  claim every act: Act {
    every minute: Int {
      if minute >= now {
        not safety.is_required(result, act, minute) and not safety.is_forbidden(result, act, minute)
      }
    }
  }

  // Nor does it hide a problem for an appointment that she keeps.
  claim result.is_empty() or every problem in problems {
    every it in problem.bookings() {
      if bookings.has(it) { result.has(it) }
    }
  }

  involved = bookings.filter(booking => problems.any(it => it.bookings().has(booking)))
  is_all_past = involved.all(it => it.is_over(now))
  if is_all_past and bookings.any(it => not it.is_over(now)) { involved } else { [] }
}
