// What the rules need to know about the person, and when each thing is worth asking.
import ./bookings { Booking, Instruction, instructions_for }
import ./leaflets { Test }
import ./limits { Act }
import ./problems
import ./safety
import ./span { Span, hour }
import ./trips { comes_from_home, waits_for }

pub const longest_journey = 3 * hour

// Minutes between home and the hospital, one way.
pub type Journey = Int where 0 <= it <= longest_journey

pub table Ride | act: Act? {
  escort       | none
  alone        | :travel_alone
  driving      | :drive
}

pub type Way = there | home

// The way to one appointment, or the way home from it.
pub data Leg { booking: Booking, way: Way }

pub data Circumstances {
  journey: Journey = 0,
  nights: List<Span> = [],
  can_get_up: Bool = true,
  rides: Map<(Test, Way), Ride> = Map(),
  // Whether an adult will stay with her after each test, where she has said.
  stays: Map<Test, Bool> = Map(),
  // The hours when most people could be asleep, whatever hers are.
  usual_nights: List<Span> = [],
  // Until she confirms them, her sleep and her journey may only be the page's guesses.
  has_confirmed_sleep: Bool = false,
  has_confirmed_journey: Bool = false,
}

pub fn Circumstances.ride_for(self, leg: Leg) -> Ride? { @rides.get((leg.booking.test, leg.way)) }

// This makes her sleep and her journey both matter, so it can't go by what the page has for her
// journey, or by whether she can get up.
fn may_be_out_in(bookings: [Booking], nights: [Span]) -> Bool {
  claim result == not safety.is_never_out_in(bookings, nights)

  spec furthest = Circumstances { journey: longest_journey, nights, can_get_up: false }
  may_be_out = bookings.any(it => it.way_there_and_visit(longest_journey).falls_in(nights))
  prove may_be_out == not safety.can_wake_for_visits(bookings, furthest)
  may_be_out
}

// Sleep matters if she may be out or have something to do in the night, or a limit on food or
// drink begins in it.
pub fn sleep_matters(bookings: [Booking], nights: [Span]) -> Bool {
  claim result or every night in nights { safety.has_no_step_in(bookings, night) }
  claim result or safety.is_never_out_in(bookings, nights)

  if may_be_out_in(bookings, nights) { return true }

  instructions_for(bookings).any(it => {
    (it.is_preparation() and it.span.falls_in(nights))
      or (it.limits_food_or_drink() and nights.any(night => night.has(it.span.from)))
  })
}

// Sleep is asked about for the hours that most people keep, and for those that this person gave.
pub fn asks_sleep(bookings: [Booking], person: Circumstances) -> Bool {
  sleep_matters(bookings, person.usual_nights) or sleep_matters(bookings, person.nights)
}

// The journey matters if an instruction could come up on the way there or back. A limit on food or
// drink doesn't count, since it's kept just as well on a bus. The journey also matters if she might
// be out in the night, or might not get home between two appointments when she has to.
pub fn journey_matters(bookings: [Booking], person: Circumstances) -> Bool {
  claim if instructions_for(bookings).any(it => it.is_about(:travel)) { result }
  claim result
    or every booking in bookings { safety.can_go_out(bookings, booking, longest_journey) }

  claim result or safety.can_wait(bookings, longest_journey)
  claim result or every minute: Int { safety.may_travel(bookings, none, minute) }
  claim result or safety.is_never_out_in(bookings, person.usual_nights)
  claim result or safety.is_never_out_in(bookings, person.nights)

  if may_be_out_in(bookings, person.usual_nights) or may_be_out_in(bookings, person.nights) {
    return true
  }

  if may_be_kept_out(bookings) { return true }

  instructions_for(bookings).any(it => {
    is_awkward = not (it.is_visit() or it.limits_food_or_drink())
    is_awkward and bookings.any(booking => booking.round_trip(longest_journey).overlaps(it.span))
  })
}

fn may_be_kept_out(bookings: [Booking]) -> Bool {
  claim result or safety.can_wait(bookings, longest_journey)

  at_home = problems.groundings(bookings)
  waits_for(bookings, longest_journey).any(wait => at_home.any(it => it.span.overlaps(wait.span())))
}

pub fn legs_of(bookings: [Booking]) -> List<Leg> {
  claim every booking in bookings {
    every way: Way { result.has(Leg { booking, way }) }
  }

  claim every leg in result { bookings.has(leg.booking) }

  bookings.flat_map(booking => [Leg { booking, way: :there }, Leg { booking, way: :home }])
}

pub fn Leg.span(self, journey: Journey) -> Span {
  visit = @booking.visit()
  match @way {
    :there => Span { from: visit.from - journey, until: visit.from }
    :home => Span { from: visit.until, until: visit.until + journey }
  }
}

fn travel_limits_in(bookings: [Booking], span: Span) -> List<Instruction> {
  claim every act in [Act.drive, :travel_alone] {
    result.any(it => it.rules_out(act)) == not safety.is_allowed_in(bookings, act, span)
  }

  claim every it in result { it.rules_out(:drive) }

  limits = instructions_for(bookings).filter(it => it.is_about(:travel) and it.span.overlaps(span))
  prove every it in limits {
    every act: Act {
      if it.rules_out(act) { not safety.is_allowed_in(bookings, act, span) }
    }
  } by {
    limit_is_real(bookings, it, act, span)
  }

  limits
}

proof fn limit_is_real(bookings: [Booking], limit: Instruction, act: Act, span: Span) {
  require bookings.has(limit.booking) and limit.span.overlaps(span)
  claim if limit.rules_out(act) { not safety.is_allowed_in(bookings, act, span) }
}

// The limits on travel that bear on this leg, whichever leaflet they come from. Such a limit only
// begins as a test ends, so any that holds on the way home already holds as she sets off.
pub fn travel_limits_on(leg: Leg, bookings: [Booking], journey: Journey) -> List<Instruction> {
  claim every act in [Act.drive, :travel_alone] {
    result.any(it => it.rules_out(act)) == safety.is_forbidden_on(bookings, leg, journey, act)
  }

  claim every it in result { it.rules_out(:drive) }

  span = leg.span(journey)
  match leg.way {
    :there if comes_from_home(leg.booking, bookings, journey) => travel_limits_in(bookings, span)
    :there => []
    :home => travel_limits_in(bookings, Span { ..span, until: span.from + 1 })
  }
}

pub fn ride_matters(leg: Leg, bookings: [Booking], journey: Journey) -> Bool {
  claim result == safety.is_forbidden_on(bookings, leg, journey, :drive)

  not travel_limits_on(leg, bookings, journey).is_empty()
}
