// What it means for appointments to be safe together. This is said minute by minute from the
// leaflets themselves, apart from the code that looks for problems, and is used only by claims.
import ./bookings { Booking }
import ./circumstances { Circumstances, Journey, Leg, Ride, Way, longest_journey }
import ./leaflets { Line, leaves }
import ./limits { Act, Topic, forbids }
import ./span { Span, hour }

spec fn applies(booking: Booking, line: Line, minute: Int) -> Bool {
  booking.start + line.from <= minute < booking.start + line.until
}

pub spec fn is_required(bookings: [Booking], act: Act, minute: Int) -> Bool {
  any booking in bookings {
    any line in booking.lines() { line.rule == :task(act) and applies(booking, line, minute) }
  }
}

pub spec fn has_come_due(booking: Booking, act: Act, now: Int) -> Bool {
  any line in booking.lines() { line.rule == :task(act) and booking.start + line.from <= now }
}

pub spec fn is_forbidden(bookings: [Booking], act: Act, minute: Int) -> Bool {
  any booking in bookings {
    any line in booking.lines() {
      line.rule is :limit(limit) and forbids(limit, act) and applies(booking, line, minute)
    }
  }
}

// In these two, minutes are counted from the start of the test, as a leaflet's lines are.
spec fn restricts(lines: [Line], topic: Topic, minute: Int) -> Bool {
  any line in lines {
    line.rule is :limit(limit) and limit.topic == topic and line.from <= minute < line.until
  }
}

pub spec fn is_in_gap(lines: [Line], topic: Topic, minute: Int) -> Bool {
  was_restricted = any line in lines { line.from < minute and restricts(lines, topic, line.from) }
  topic is :food | :drink and was_restricted and not restricts(lines, topic, minute) and minute < 0
}

pub spec fn has_no_clash(bookings: [Booking]) -> Bool {
  every act: Act {
    every minute: Int {
      not (is_required(bookings, act, minute) and is_forbidden(bookings, act, minute))
    }
  }
}

pub spec fn has_no_overlap(bookings: [Booking]) -> Bool {
  every a in bookings {
    every b in bookings { a == b or not a.visit().overlaps(b.visit()) }
  }
}

pub spec fn has_waited(earlier: Booking, later: Booking) -> Bool {
  every caution in later.test.cautions() {
    if leaves(earlier.test, caution.trace) { later.start - earlier.end() >= caution.wait }
  }
}

pub spec fn spoils_nothing(bookings: [Booking]) -> Bool {
  every earlier in bookings {
    every later in bookings {
      if earlier.start < later.start { has_waited(earlier, later) }
    }
  }
}

// A step is a drink or a meal, which is any task but turning up.
pub spec fn has_no_step_in(bookings: [Booking], span: Span) -> Bool {
  every act: Act {
    every minute: Int {
      if act != :attend and span.has(minute) { not is_required(bookings, act, minute) }
    }
  }
}

pub spec fn has_no_step_in_a_test(bookings: [Booking]) -> Bool {
  every booking in bookings { has_no_step_in(bookings, booking.under_way()) }
}

pub spec fn are_compatible(bookings: [Booking]) -> Bool {
  has_no_clash(bookings)
    and has_no_overlap(bookings)
    and spoils_nothing(bookings)
    and has_no_step_in_a_test(bookings)
}

pub spec fn can_go_out(bookings: [Booking], booking: Booking, journey: Int) -> Bool {
  every minute: Int {
    if booking.visit().from - journey <= minute < booking.end() + journey {
      not is_forbidden(bookings, :attend, minute)
    }
  }
}

// She's taken to go home between two appointments if she'd have an hour there.
pub spec fn comes_from_home(bookings: [Booking], booking: Booking, journey: Int) -> Bool {
  every earlier in bookings {
    if earlier.start < booking.start {
      (booking.visit().from - journey) - (earlier.end() + journey) >= hour
    }
  }
}

pub spec fn goes_home(bookings: [Booking], booking: Booking, journey: Int) -> Bool {
  every later in bookings {
    if booking.start < later.start {
      (later.visit().from - journey) - (booking.end() + journey) >= hour
    }
  }
}

pub spec fn is_allowed_in(bookings: [Booking], act: Act, span: Span) -> Bool {
  every minute: Int {
    if span.has(minute) { not is_forbidden(bookings, act, minute) }
  }
}

// If she wouldn't have that hour, she waits at the hospital.
pub spec fn is_waiting(bookings: [Booking], journey: Int, minute: Int) -> Bool {
  any earlier in bookings {
    any later in bookings {
      earlier.start < later.start
        and (later.visit().from - journey) - (earlier.end() + journey) < hour
        and earlier.end() <= minute < later.visit().from
    }
  }
}

pub spec fn can_wait(bookings: [Booking], journey: Int) -> Bool {
  every minute: Int {
    not (is_waiting(bookings, journey, minute) and is_forbidden(bookings, :attend, minute))
  }
}

pub spec fn is_forbidden_on(bookings: [Booking], leg: Leg, journey: Journey, act: Act) -> Bool {
  match leg.way {
    :there => comes_from_home(bookings, leg.booking, journey)
      and not is_allowed_in(bookings, act, leg.span(journey))
    :home => is_forbidden(bookings, act, leg.booking.end())
  }
}

pub spec fn is_safe_ride(bookings: [Booking], leg: Leg, journey: Journey, ride: Ride) -> Bool {
  match ride {
    :escort => true
    :alone => not is_forbidden_on(bookings, leg, journey, :travel_alone)
    :driving => not is_forbidden_on(bookings, leg, journey, :drive)
  }
}

pub spec fn has_safe_rides(bookings: [Booking], person: Circumstances) -> Bool {
  every booking in bookings {
    every way: Way {
      if person.rides.get((booking.test, way)) is some(ride) {
        is_safe_ride(bookings, Leg { booking, way }, person.journey, ride)
      }
    }
  }
}

// Wherever she mustn't drive, there or back, she has said how she will travel.
pub spec fn knows_rides(bookings: [Booking], person: Circumstances) -> Bool {
  every booking in bookings {
    every way: Way {
      if is_forbidden_on(bookings, Leg { booking, way }, person.journey, :drive) {
        person.rides.has((booking.test, way))
      }
    }
  }
}

pub spec fn can_travel(bookings: [Booking], person: Circumstances) -> Bool {
  can_leave_home = every booking in bookings { can_go_out(bookings, booking, person.journey) }
  can_leave_home and can_wait(bookings, person.journey) and has_safe_rides(bookings, person)
}

// She hasn't said that she'd be left alone after sedation.
pub spec fn has_no_lone_recovery(bookings: [Booking], person: Circumstances) -> Bool {
  every booking in bookings {
    if leaves(booking.test, :sedation) { person.stays.get(booking.test) != false }
  }
}

pub spec fn knows_stays(bookings: [Booking], person: Circumstances) -> Bool {
  every booking in bookings {
    if leaves(booking.test, :sedation) { person.stays.has(booking.test) }
  }
}

pub spec fn can_wake_for_steps(bookings: [Booking], person: Circumstances) -> Bool {
  person.can_get_up or every night in person.nights { has_no_step_in(bookings, night) }
}

pub spec fn can_wake_for_visits(bookings: [Booking], person: Circumstances) -> Bool {
  person.can_get_up or every booking in bookings {
    every night in person.nights {
      every minute: Int {
        if booking.visit().from - person.journey <= minute < booking.end() { not night.has(minute) }
      }
    }
  }
}

pub spec fn can_wake(bookings: [Booking], person: Circumstances) -> Bool {
  can_wake_for_steps(bookings, person) and can_wake_for_visits(bookings, person)
}

pub spec fn can_be_followed(bookings: [Booking], person: Circumstances) -> Bool {
  are_compatible(bookings)
    and can_travel(bookings, person)
    and can_wake(bookings, person)
    and has_no_lone_recovery(bookings, person)
}

// She could sleep right through the hours that the page has for her, or those that most people
// keep.
pub spec fn suits_any_sleeper(bookings: [Booking], person: Circumstances) -> Bool {
  sleeper = Circumstances { ..person, can_get_up: false }
  can_wake(bookings, sleeper)
    and can_wake(bookings, Circumstances { ..sleeper, nights: person.usual_nights })
}

pub spec fn suits_any_journey(bookings: [Booking], person: Circumstances) -> Bool {
  every journey: Journey {
    can_be_followed(bookings, Circumstances { ..person, journey })
  }
}

// With no journey would she be on her way or at the hospital in any of these nights.
pub spec fn is_never_out_in(bookings: [Booking], nights: [Span]) -> Bool {
  every journey: Journey {
    can_wake_for_visits(bookings, Circumstances { journey, nights, can_get_up: false })
  }
}

// If the longest journey would do, and no leaflet limits travel, so would any other.
pub proof fn shorter_journey_suits(bookings: [Booking], person: Circumstances, journey: Journey) {
  require can_be_followed(bookings, person)
  require every booking in bookings { can_go_out(bookings, booking, longest_journey) }
  require can_wait(bookings, longest_journey)
  require can_wake_for_visits(bookings, Circumstances { ..person, journey: longest_journey })
  require every minute: Int { may_travel(bookings, none, minute) }
  claim can_be_followed(bookings, Circumstances { ..person, journey })

  spec other = Circumstances { ..person, journey }
  prove can_wait(bookings, journey)
  prove can_wake_for_visits(bookings, other)
}

// A visit is itself a task, so a restriction that reaches one makes a clash.
pub proof fn visit_is_required(bookings: [Booking], booking: Booking) {
  require bookings.has(booking)
  claim every minute: Int {
    if booking.visit().has(minute) { is_required(bookings, :attend, minute) }
  }
}

// `ride` is none if she wasn't asked, and then she may travel in any way.
pub spec fn may_travel(bookings: [Booking], ride: Ride?, minute: Int) -> Bool {
  may_drive = not is_forbidden(bookings, :drive, minute)
  may_be_alone = not is_forbidden(bookings, :travel_alone, minute)
  match ride {
    some(:escort) => true
    some(:alone) => may_be_alone
    some(:driving) | none => may_drive and may_be_alone
  }
}

pub proof fn way_there_is_safe(
  bookings: [Booking],
  person: Circumstances,
  booking: Booking,
  minute: Int,
) {
  require has_safe_rides(bookings, person) and knows_rides(bookings, person)
  require bookings.has(booking) and comes_from_home(bookings, booking, person.journey)
  require booking.visit().from - person.journey <= minute < booking.visit().from
  claim may_travel(bookings, person.rides.get((booking.test, :there)), minute)
}

pub proof fn way_home_is_safe(
  bookings: [Booking],
  person: Circumstances,
  booking: Booking,
  minute: Int,
) {
  require has_safe_rides(bookings, person)
    and knows_rides(bookings, person)
    and has_no_overlap(bookings)
  require bookings.has(booking) and goes_home(bookings, booking, person.journey)
  require booking.end() <= minute < booking.end() + person.journey
  claim may_travel(bookings, person.rides.get((booking.test, :home)), minute)

  // No other test ends while she's on her way, so no limit on travel begins then.
  prove every other in bookings { other.end() <= booking.end() or other.end() > minute }
  prove every act in [Act.drive, :travel_alone] {
    if is_forbidden(bookings, act, minute) { is_forbidden(bookings, act, booking.end()) }
  }
}
