// Decides between a plan and a referral to staff.
import ./bookings { Booking }
import ./circumstances { Circumstances, Leg, legs_of, ride_matters }
import ./limits { Act }
import ./problems { Problem, find_problems }
import ./safety

// Only `judge` can make a Plan, and the timeline can only be drawn from one.
pub type Plan { pub readonly bookings: List<Booking>, pub readonly person: Circumstances }
  claim safety.can_be_followed(@bookings, @person)
  claim safety.knows_rides(@bookings, @person)

pub type Verdict = plan(Plan) | referral(List<Problem>) | ride_unknown(Leg)

pub fn judge(bookings: [Booking], person: Circumstances) -> Verdict {
  spec can_be_followed = safety.can_be_followed(bookings, person)
  claim (result is :referral(_)) == not can_be_followed
  claim (result is :plan(_)) == (can_be_followed and safety.knows_rides(bookings, person))
  claim if result is :plan(plan) { plan.bookings == bookings and plan.person == person }

  found = find_problems(bookings, person)
  if not found.is_empty() { return :referral(found) }
  if first_unanswered(bookings, person) is some(leg) { return :ride_unknown(leg) }
  :plan(Plan { bookings, person })
}

// The first leg whose ride matters, and hasn't been given.
pub fn first_unanswered(bookings: [Booking], person: Circumstances) -> Leg? {
  claim (result is none) == safety.knows_rides(bookings, person)

  legs_of(bookings).first_where(
    leg => ride_matters(leg, bookings, person.journey) and person.ride_for(leg) is none
  )
}

// Someone who can't get up is never asked for anything in her sleep: not a drink, not a meal, not
// to be at the hospital, and not to be on her way there.
pub proof fn plan_lets_her_sleep(plan: Plan, minute: Int) {
  require not plan.person.can_get_up and plan.person.nights.any(night => night.has(minute))
  claim every act: Act { not safety.is_required(plan.bookings, act, minute) }
  claim every booking in plan.bookings {
    not Leg { booking, way: :there }.span(plan.person.journey).has(minute)
  }
}
