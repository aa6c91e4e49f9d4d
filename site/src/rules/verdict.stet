// Decides between a plan and a referral to staff.
import ./bookings { Booking }
import ./circumstances { Circumstances, ride_matters }
import ./problems { Problem, find_problems }
import ./safety

// Only `judge` can make a Plan, and the timeline can only be drawn from one.
pub type Plan { pub readonly bookings: List<Booking>, pub readonly person: Circumstances }
  claim safety.are_compatible(@bookings)
  claim safety.can_travel(@bookings, @person)
  // Someone who mustn't drive home is never given a plan without being asked how they'll get there.
  claim every booking in @bookings {
    if safety.is_forbidden(@bookings, :drive, booking.end()) { @person.rides.has(booking.test) }
  }

pub type Verdict = plan(Plan) | referral(List<Problem>) | ride_unknown

pub fn judge(bookings: [Booking], person: Circumstances) -> Verdict {
  claim if not safety.are_compatible(bookings) { result is :referral(_) }
  claim if result is :plan(plan) { plan.bookings == bookings and plan.person == person }

  found = find_problems(bookings, person)
  if not found.is_empty() { return :referral(found) }
  if bookings.any(it => ride_matters(it, bookings) and not person.rides.has(it.test)) {
    return :ride_unknown
  }

  :plan(Plan { bookings, person })
}
