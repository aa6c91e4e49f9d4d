// Times, dates and intervals in plain words, and two helpers for joining words into a sentence.
import time { Date }
import ./calendar { MinuteOfDay }
import ./rules/agenda { Period }
import ./rules/leaflets { Leaflet, Line }
import ./rules/span { Span, day, hour }

const weekdays: [Str; 7] = [
  "Monday", "Tuesday", "Wednesday", "Thursday", "Friday", "Saturday", "Sunday",
]

// People mix up 12 am and 12 pm, so those are never written.
pub fn time_of_day(minute: MinuteOfDay) -> Text {
  if minute == 0 { return "midnight" }
  if minute == 12 * hour { return "12 noon" }
  half = if minute < 12 * hour { "am" } else { "pm" }
  "{(minute / hour + 11) % 12 + 1}:{(minute % hour).zero_pad(2)} {half}"
}

// The time as a clock shows it, which is the same for two minutes when the clocks go back.
pub fn clock_face(minute: Int) -> Text {
  time_of_day(calendar.minute_of_day(calendar.time_at(minute)))
}

pub fn clock(minute: Int) -> Text {
  twin = calendar.twin_of(minute) else return clock_face(minute)
  "{clock_face(minute)} ({if minute < twin { "before" } else { "after" }} the clocks go back)"
}

pub fn weekday(date: Date) -> Text { weekdays[calendar.days_since_monday(date)] }

pub fn full_date(date: Date) -> Text {
  "{weekday(date)} {date.day} {time.month_names[date.month - 1]}"
}

pub fn clock_and_date(minute: Int) -> Text {
  link = if clock_face(minute) == "midnight" { "at the start of" } else { "on" }
  "{clock(minute)} {link} {full_date(calendar.date_at(minute))}"
}

// A mistyped year would hide a clash, so an appointment has its year unless that's this one.
pub fn appointment(start: Int, today: Date) -> Text {
  year = calendar.date_at(start).year
  if year == today.year { clock_and_date(start) } else { "{clock_and_date(start)} {year}" }
}

// A time as it's said on the day of `reference`, where only another day needs its date.
pub fn clock_seen_from(reference: Int, minute: Int) -> Text {
  is_same_day = calendar.date_at(minute) == calendar.date_at(reference)
  if is_same_day { clock(minute) } else { clock_and_date(minute) }
}

pub fn between(span: Span) -> Text {
  is_one_day = calendar.date_at(span.from) == calendar.date_at(span.until)
  from = if is_one_day { clock(span.from) } else { clock_and_date(span.from) }
  "from {from} to {clock_and_date(span.until)}"
}

// What follows is said too, so that the end of one limit isn't taken for an all clear.
pub fn ending(period: Period, seen_from: Int) -> Text {
  then = period.next.map(next => ", then {next.label.lower_ascii()}") else ""
  "until {clock_seen_from(seen_from, period.span.until)}{then}"
}

// A length of time, exactly.
pub fn length(minutes: Int) -> Text {
  if minutes >= 2 * day and minutes % day == 0 { return "{minutes / day} days" }
  hours = (minutes / hour).with_noun("hour", "hours")
  rest = (minutes % hour).with_noun("minute", "minutes")
  if minutes < hour { rest } else if minutes % hour == 0 { hours } else { "{hours} {rest}" }
}

// A leaflet would say "6 days 8 hours before", and not "152 hours before".
fn distance(minutes: Int) -> Text {
  rest = minutes % day
  if minutes < 2 * day or rest == 0 {
    length(minutes)
  } else {
    "{length(minutes - rest)} {length(rest)}"
  }
}

// When a line applies, as its leaflet says it.
pub fn interval(leaflet: Leaflet, line: Line) -> Text {
  around_test(Span { from: line.from, until: line.until }, test_length: leaflet.length)
}

// The same for any span that's counted from the start of a test.
pub fn around_test(span: Span, test_length: Int) -> Text {
  from = edge(span.from, test_length, "the start of the test", "the end of the test")
  until = edge(span.until, test_length, "the test starts", "the test is over")
  "from {from} until {until}"
}

fn edge(offset: Int, test_length: Int, at_start: Str, at_end: Str) -> Text {
  if offset < 0 { return "{distance(-offset)} before" }
  if offset == 0 { return at_start }
  if offset == test_length { at_end } else { "{distance(offset - test_length)} after" }
}

// Joins the items as in "a, b and c".
pub fn series(items: [Text], conjunction: Str = "and") -> Text {
  last = items.last() else return ""
  if items.size == 1 { last } else { "{items[..items.size - 1].join(", ")} {conjunction} {last}" }
}

pub fn capitalized(text: Str) -> Text {
  first = text.first_bytes(1)
  "{first.upper_ascii()}{text.strip_prefix(first) else text}"
}
