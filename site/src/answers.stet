// What the person has entered, as it's saved. An appointment may still be half filled in.
import format
import json { Json }
import time { Date, TimeOfDay }
import ./calendar { MinuteOfDay }
import ./rules/bookings { Booking, Instruction }
import ./rules/circumstances { Circumstances, Journey, Ride, Way }
import ./rules/leaflets { Leaflet, Test }
import ./rules/span { hour }
import ./stay { Stay }

// A date further off than this is more likely a year that's mistyped, or only half typed.
const furthest_days = 2 * 366

pub data Entry {
  date: Date? = none,
  time: TimeOfDay? = none,
  ride_there: Ride? = none,
  ride_home: Ride? = none,
  her_copy: Leaflet? = none,
  // Its fields are saved as the entry's own.
  stay: format.Flat<Stay> = format.Flat(Stay.unanswered()),
}

pub Entry is Json { ride_home as "ride" }

pub data Answers {
  entries: Map<Test, Entry> = Map(),
  bedtime: MinuteOfDay = 22 * hour + 30,
  waking: MinuteOfDay = 7 * hour,
  can_get_up: Bool = true,
  journey: Journey = 30,
  has_confirmed_sleep: Bool = false,
  has_confirmed_journey: Bool = false,
} where entries.all((test, entry) => (entry.her_copy?.test else test) == test)

pub Answers is Json

// What has to be mended before this entry is an appointment.
pub fn Entry.fault(self, today: Date) -> Text? {
  date = @date
    else return if @time is none { "Enter the date and time." } else { "Enter the date." }
  if time.days_between(today, date).abs() > furthest_days {
    return "Check the year. That is more than two years from today."
  }

  if @time is none { "Enter the time." } else { none }
}

// Whoever could give a ride on one day may not be free on another, so that's asked again.
pub fn Entry.move_to(edit self, date: Date?) {
  claim if date != old @date { @stay.value.last_said is none }

  if date != @date {
    @ride_there = none
    @ride_home = none
    @stay.value.leave_date()
  }

  @date = date
}

pub fn Entry.set_time(edit self, test: Test, time: TimeOfDay?) {
  // A new time never changes which hours she said yes to.
  claim if @stay.value.last_said == true {
    @stay.value.agreed_hours(test, @time) == old @stay.value.agreed_hours(test, @time)
  }

  @stay.value.leave_time(test, @time)
  @time = time
}

pub fn Entry.set_stay(edit self, asked: Instruction, will_stay: Bool) {
  @stay.value = Stay.answered(asked, will_stay)
}

pub fn Entry.set_ride(edit self, way: Way, ride: Ride) {
  match way {
    :there => @ride_there = ride
    :home => @ride_home = ride
  }
}

pub fn Entry.booking(self, test: Test, today: Date) -> Booking? {
  claim if result is some(booking) {
    booking.test == test and booking.her_copy.map(it => it.value) == @her_copy
  }

  if @fault(today) is none { @placed(test) } else { none }
}

fn Entry.placed(self, test: Test) -> Booking? {
  start = calendar.minute_at(try @date, calendar.minute_of_day(try @time))
  Booking { test, start, her_copy: @her_copy.map(it => Frozen.of(it)) }
}

pub fn Answers.copy_for(self, test: Test) -> Leaflet? { @entries.get(test)?.her_copy }

pub fn Answers.leaflet_for(self, test: Test) -> Leaflet { @copy_for(test) else test.sample() }

// The appointments, earliest first. There are none until all of them are filled in, since a plan
// that left one out would look safe when it wasn't.
pub fn Answers.bookings(self, today: Date) -> List<Booking> {
  claim result.is_empty() or result.size == @entries.size
  claim result.is_empty() or every test, _ in @entries { result.any(it => it.test == test) }

  // Each has the copy that she saved, and only has the sample if she saved none.
  claim every booking in result {
    booking.leaflet() == (@copy_for(booking.test) else booking.test.sample())
  }

  var found = List<Booking>()
  for test, entry in @entries { found.push(entry.booking(test, today) else return []) }
  found.sorted_by(it => it.start)
}

pub fn Answers.rebook(edit self, bookings: [Booking]) {
  for booking in bookings {
    edit entry = @entries.get_or_insert(booking.test, Entry {})
    entry.move_to(calendar.date_at(booking.start))
    entry.set_time(booking.test, calendar.time_at(booking.start))
  }
}

pub fn Answers.circumstances(self, bookings: [Booking]) -> Circumstances {
  claim result.journey == @journey and result.can_get_up == @can_get_up
  claim result.has_confirmed_sleep == @has_confirmed_sleep
  claim result.has_confirmed_journey == @has_confirmed_journey
  claim every test: Test {
    result.rides.get((test, :there)) == @entries.get(test)?.ride_there
      and result.rides.get((test, :home)) == @entries.get(test)?.ride_home
  }

  // Her answer on who will stay is never changed, and only a "Yes" can lapse.
  claim every test: Test {
    result.stays.get(test) == @entries.get(test)?.stay.value.last_said
      or (result.stays.get(test) is none and @entries.get(test)?.stay.value.last_said == true)
  }

  var rides = Map<(Test, Way), Ride>(), stays = Map<Test, Bool>()
  for test, entry in @entries {
    if entry.ride_there is some(ride) { rides[(test, :there)] = ride }
    if entry.ride_home is some(ride) { rides[(test, :home)] = ride }
    standing = entry.stay.value.standing(entry.placed(test), entry.date, entry.time)
    if standing is some(will_stay) { stays[test] = will_stay }
  }

  dates = calendar.dates_near(bookings)
  Circumstances {
    journey: @journey,
    nights: calendar.nights(dates, @bedtime, @waking),
    can_get_up: @can_get_up,
    rides,
    stays,
    usual_nights: calendar.nights(dates, 20 * hour, 9 * hour),
    has_confirmed_sleep: @has_confirmed_sleep,
    has_confirmed_journey: @has_confirmed_journey,
  }
}
