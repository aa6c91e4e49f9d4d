// Whether an adult will stay with her after sedation, and how long that answer stands.
//
// Either answer is for one date, and is dropped when that changes. A "No" otherwise stands. A "Yes"
// is to the hours that she was asked about. It lapses while they end any later, by a new time or by
// her copy, and stands again if they go back.
import json { Json }
import time { Date, TimeOfDay }
import ./calendar
import ./rules/bookings { Booking, Instruction }
import ./rules/leaflets { Offset, Test }

// The hours that she was asked about end this long after this time, on her appointment's date.
pub data StayHours { start: TimeOfDay, minutes: Offset }

pub StayHours is Json

// `last_said` may be a "Yes" that has lapsed, so go by `standing`.
pub type Stay { pub readonly last_said: Bool? = none, hours: StayHours? = none }

pub Stay is Json {
  last_said as "will_adult_stay"
  hours as "stay_hours"
}

pub fn Stay.unanswered() -> Stay { Stay {} }

// `asked` is the line that wants an adult to stay.
pub fn Stay.answered(asked: Instruction, will_stay: Bool) -> Stay {
  hours = StayHours { start: calendar.time_at(asked.booking.start), minutes: asked.line.until }
  Stay { last_said: will_stay, hours }
}

// Her answer, for the appointment as it is now, which has this date and time.
pub fn Stay.standing(self, booking: Booking?, date: Date?, time: TimeOfDay?) -> Bool? {
  claim result == @last_said or (result is none and @last_said == true)

  if @last_said != true { return @last_said }
  needed = try booking?.stay()
  hours = try @agreed_hours(needed.booking.test, time)
  until = calendar.minute_at(try date, calendar.minute_of_day(hours.start)) + hours.minutes
  if needed.span.until <= until { true } else { none }
}

// Whoever could stay on one day may not be free on another.
pub fn Stay.leave_date(edit self) { self = Stay.unanswered() }

// An older page's "Yes" takes its hours from the appointment's time, so they're noted before that
// changes.
pub fn Stay.leave_time(edit self, test: Test, time: TimeOfDay?) {
  if @last_said != true { return }
  @hours = @agreed_hours(test, time)
  if @hours is none { @last_said = none }
}

// An older page saved no hours with its "Yes", which was to the sample's at the time saved with it.
pub fn Stay.agreed_hours(self, test: Test, time: TimeOfDay?) -> StayHours? {
  if @hours is some(hours) { return hours }
  line = try test.sample().lines().first_where(it => it.rule == :limit(:escorted))
  StayHours { start: try time, minutes: line.until }
}
