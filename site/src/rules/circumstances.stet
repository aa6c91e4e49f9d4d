// What the rules need to know about the person, and when each thing is worth asking.
import ./bookings { Booking, Instruction, instructions_for }
import ./leaflets { Test }
import ./limits { Act }
import ./span { Span, hour }

pub const longest_journey = 3 * hour

// Minutes between home and the hospital, one way.
pub type Journey = Int where 0 <= it <= longest_journey

pub table Ride | label: Str                           | act: Act? {
  escort       | "An adult will take me home"         | none
  alone        | "On my own, by taxi, bus or on foot" | :travel_alone
  driving      | "I will drive myself"                | :drive
}

pub data Circumstances {
  journey: Journey = 0,
  nights: List<Span> = [],
  can_get_up: Bool = true,
  rides: Map<Test, Ride> = Map(),
}

// Sleep matters if there's something to do in the night, or a fast that begins in it.
pub fn sleep_matters(bookings: [Booking], nights: [Span]) -> Bool {
  instructions_for(bookings).any(it => {
    is_fast = it.is_about(:food) or it.is_about(:drink)
    (it.is_preparation() and it.falls_in(nights))
      or (is_fast and nights.any(night => night.has(it.span.from)))
  })
}

// The journey matters if an instruction could come up on the way there or back. A fast doesn't
// count, since it's kept just as well on a bus.
pub fn journey_matters(bookings: [Booking]) -> Bool {
  instructions_for(bookings).any(it => {
    is_awkward = not (it.is_visit() or it.is_about(:food) or it.is_about(:drink))
    is_awkward
      and bookings.any(booking => booking.visit().widened(longest_journey).overlaps(it.span))
  })
}

// The limits on travel that hold as this appointment ends, whichever leaflet they come from.
pub fn travel_limits_after(booking: Booking, bookings: [Booking]) -> List<Instruction> {
  instructions_for(bookings).filter(it => it.is_about(:travel) and it.span.has(booking.end()))
}

pub fn ride_matters(booking: Booking, bookings: [Booking]) -> Bool {
  not travel_limits_after(booking, bookings).is_empty()
}
