// Decides between a plan and a referral to staff.
import ./bookings { Booking }
import ./circumstances {
  Circumstances, Journey, Leg, asks_sleep, journey_matters, legs_of, ride_matters,
}
import ./leaflets { leaves }
import ./limits { Act }
import ./problems { Problem, find_problems }
import ./safety

// Only `judge` can make a Plan, and the timeline can only be drawn from one.
pub type Plan { pub readonly bookings: List<Booking>, pub readonly person: Circumstances }
  claim safety.can_be_followed(@bookings, @person)
  claim has_answered(@bookings, @person)
  // She's never sedated unless she has said that an adult will stay with her.
  claim every booking in @bookings {
    if leaves(booking.test, :sedation) { @person.stays.get(booking.test) == true }
  }
  // Whatever she hasn't confirmed, a wrong guess at it does her no harm.
  claim @person.has_confirmed_sleep or safety.suits_any_sleeper(@bookings, @person)
  claim @person.has_confirmed_journey or safety.suits_any_journey(@bookings, @person)
  // Nor do wrong guesses at both. If any journey would have her out at night, she has confirmed
  // both.
  claim (@person.has_confirmed_sleep and @person.has_confirmed_journey)
    or (safety.is_never_out_in(@bookings, @person.nights)
      and safety.is_never_out_in(@bookings, @person.usual_nights))

pub type Verdict =
  | plan(Plan)
  | referral(List<Problem>)
  | ride_unknown(Leg)
  | stay_unknown(Booking)
  | sleep_unknown
  | journey_unknown

// She has answered every question that matters to these appointments.
spec fn has_answered(bookings: [Booking], person: Circumstances) -> Bool {
  safety.knows_rides(bookings, person)
    and safety.knows_stays(bookings, person)
    and (person.has_confirmed_sleep or not asks_sleep(bookings, person))
    and (person.has_confirmed_journey or not journey_matters(bookings, person))
}

pub fn judge(bookings: [Booking], person: Circumstances) -> Verdict {
  spec can_be_followed = safety.can_be_followed(bookings, person)
  claim (result is :referral(_)) == not can_be_followed
  claim (result is :plan(_)) == (can_be_followed and has_answered(bookings, person))
  claim if result is :plan(plan) { plan.bookings == bookings and plan.person == person }

  found = find_problems(bookings, person)
  if not found.is_empty() { return :referral(found) }
  if first_unanswered_ride(bookings, person) is some(leg) { return :ride_unknown(leg) }
  if first_unanswered_stay(bookings, person) is some(booking) { return :stay_unknown(booking) }
  if asks_sleep(bookings, person) and not person.has_confirmed_sleep { return :sleep_unknown }
  if journey_matters(bookings, person) and not person.has_confirmed_journey {
    return :journey_unknown
  }

  prove every journey: Journey {
    person.has_confirmed_journey
      or safety.can_be_followed(bookings, Circumstances { ..person, journey })
  } by {
    if not person.has_confirmed_journey { safety.shorter_journey_suits(bookings, person, journey) }
  }

  :plan(Plan { bookings, person })
}

// The first leg whose ride matters, and hasn't been given.
pub fn first_unanswered_ride(bookings: [Booking], person: Circumstances) -> Leg? {
  claim (result is none) == safety.knows_rides(bookings, person)

  legs_of(bookings).first_where(
    leg => ride_matters(leg, bookings, person.journey) and person.ride_for(leg) is none
  )
}

// The first appointment that needs an adult to stay, for which she hasn't said whether one will.
pub fn first_unanswered_stay(bookings: [Booking], person: Circumstances) -> Booking? {
  claim (result is none) == safety.knows_stays(bookings, person)

  bookings.first_where(it => it.stay() is not none and not person.stays.has(it.test))
}

// Someone who can't get up is never asked for anything in her sleep: not a drink, not a meal, not
// to be at the hospital, and not to be on her way there.
pub proof fn plan_lets_her_sleep(plan: Plan, minute: Int) {
  require not plan.person.can_get_up and plan.person.nights.any(night => night.has(minute))
  claim every act: Act { not safety.is_required(plan.bookings, act, minute) }
  claim every booking in plan.bookings {
    not Leg { booking, way: :there }.span(plan.person.journey).has(minute)
  }
}
