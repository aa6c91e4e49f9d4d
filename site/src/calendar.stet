// Converts between the rules' real minutes and the clock on the reader's wall.
import locale
import time { Date, TimeOfDay }
import ./rules/span { Minute, Span, day, hour }

const ms_per_minute = 60_000

pub type MinuteOfDay = Int where 0 <= it < day

pub fn minute_of(moment: Moment) -> Minute { moment.ms().floor_div(ms_per_minute) }

pub fn moment_of(minute: Int) -> Moment {
  Moment.checked_from_ms(minute * ms_per_minute) else panic("the minute is off the calendar")
}

pub fn minute_at(date: Date, of_day: MinuteOfDay) -> Minute {
  shown = TimeOfDay.from_ms_since_midnight(of_day * ms_per_minute)
  minute_of(locale.moment_at(date, shown) else panic("the browser has no time zone"))
}

pub fn offset_at(minute: Int) -> Duration {
  locale.utc_offset(moment_of(minute)) else panic("the browser has no time zone")
}

pub fn date_at(minute: Int) -> Date { time.date(moment_of(minute) + offset_at(minute)) }

pub fn time_at(minute: Int) -> TimeOfDay { time.time_of_day(moment_of(minute) + offset_at(minute)) }

pub fn minute_of_day(of_day: TimeOfDay) -> MinuteOfDay { of_day.hour * hour + of_day.minute }

pub fn plus_days(date: Date, days: Int) -> Date {
  date.plus_days(days) else panic("the date is off the calendar")
}

// From one midnight to the next, which isn't 24 hours when the clocks change.
pub fn whole_day(date: Date) -> Span {
  Span { from: minute_at(date, 0), until: minute_at(plus_days(date, 1), 0) }
}
