// Converts between the rules' real minutes and the clock on the reader's wall.
import locale
import time { Date, TimeOfDay }
import ./rules/bookings { Booking }
import ./rules/span { Minute, Span, day, hour }

const ms_per_minute = 60_000

// No new time is looked for further off than this.
const days_offered = 6 * 7

// A line can be 7 days from its test. The test may run into the next day, a night begins on the day
// before its morning, and the clocks may change.
const days_reached = 9

pub type MinuteOfDay = Int where 0 <= it < day

pub fn minute_of(moment: Moment) -> Minute { moment.ms().floor_div(ms_per_minute) }

pub fn moment_of(minute: Int) -> Moment {
  Moment.checked_from_ms(minute * ms_per_minute) else panic("the minute is off the calendar")
}

pub fn minute_at(date: Date, of_day: MinuteOfDay) -> Minute {
  shown = TimeOfDay.from_ms_since_midnight(of_day * ms_per_minute)
  minute_of(locale.moment_at(date, shown) else panic("the browser has no time zone"))
}

pub fn offset_at(minute: Int) -> Duration {
  locale.utc_offset(moment_of(minute)) else panic("the browser has no time zone")
}

pub fn date_at(minute: Int) -> Date { time.date(moment_of(minute) + offset_at(minute)) }

pub fn time_at(minute: Int) -> TimeOfDay { time.time_of_day(moment_of(minute) + offset_at(minute)) }

// When the clocks go back they show some times twice. This is the other minute with this one's
// time.
pub fn twin_of(minute: Int) -> Int? {
  shift = (offset_at(minute - day) - offset_at(minute + day)).ms() / ms_per_minute
  if shift <= 0 { return none }
  [minute - shift, minute + shift].first_where(it => time_at(it) == time_at(minute))
}

pub fn minute_of_day(of_day: TimeOfDay) -> MinuteOfDay { of_day.hour * hour + of_day.minute }

pub fn plus_days(date: Date, days: Int) -> Date {
  date.plus_days(days) else panic("the date is off the calendar")
}

pub fn days_since_monday(date: Date) -> Int { time.days_between(date.monday(), date) }

// From one midnight to the next, which isn't 24 hours when the clocks change.
pub fn whole_day(date: Date) -> Span {
  Span { from: minute_at(date, 0), until: minute_at(plus_days(date, 1), 0) }
}

// Each whole day that has a minute of one of these spans, earliest first.
pub fn days_touching(spans: [Span]) -> List<Span> {
  dates = spans.flat_map(span => date_at(span.from).through(date_at(span.until - 1)))
  Set.of(dates).keys().sorted().map(whole_day)
}

fn dates_around(bookings: [Booking], margin: Int) -> List<Date> {
  var dates = Set<Date>()
  for booking in bookings {
    date = date_at(booking.start)
    for days in -1 - margin..=days_offered + margin { dates.add(plus_days(date, days)) }
  }

  dates.keys().sorted()
}

// The dates that these appointments could be moved to.
pub fn dates_on_offer(bookings: [Booking]) -> List<Date> { dates_around(bookings, margin: 0) }

// The dates on which these appointments could have an instruction, even if they were moved. They
// reach well past those on offer, or the first and last of those would seem to have no nights near.
pub fn dates_near(bookings: [Booking]) -> List<Date> {
  dates_around(bookings, margin: days_reached)
}

// The sleep that begins on each date. Someone who works nights may wake on the same date.
pub fn nights(dates: [Date], bedtime: MinuteOfDay, waking: MinuteOfDay) -> List<Span> {
  dates.map(date => Span {
    from: minute_at(date, bedtime),
    until: minute_at(if waking < bedtime { plus_days(date, 1) } else { date }, waking),
  })
}

// The times that a clinic is taken to offer: each half hour from 8:00 to 16:30, on weekdays.
pub fn clinic_slots(dates: [Date]) -> List<Minute> {
  dates.filter(date => days_since_monday(date) < 5).flat_map(date => {
    opening = minute_at(date, 8 * hour)
    List.filled_by(18, i => Minute(opening + i * 30))
  })
}
