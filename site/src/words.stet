// Times, dates and intervals in plain words.
import time { Date }
import ./calendar { MinuteOfDay }
import ./rules/agenda { Period }
import ./rules/bookings { Booking }
import ./rules/circumstances { Circumstances, Leg, Ride, Way, ride_matters }
import ./rules/gaps { Gap }
import ./rules/leaflets { Leaflet, Line }
import ./rules/limits { Topic }
import ./rules/span { Span, day, hour }
import ./rules/verdict { Plan }

const weekdays: [Str; 7] = [
  "Monday", "Tuesday", "Wednesday", "Thursday", "Friday", "Saturday", "Sunday",
]

// People mix up 12 am and 12 pm, so those are never written.
pub fn time_of_day(minute: MinuteOfDay) -> Text {
  if minute == 0 { return "midnight" }
  if minute == 12 * hour { return "12 noon" }
  half = if minute < 12 * hour { "am" } else { "pm" }
  "{(minute / hour + 11) % 12 + 1}:{(minute % hour).zero_pad(2)} {half}"
}

// The time as a clock shows it, which is the same for two minutes when the clocks go back.
pub fn clock_face(minute: Int) -> Text {
  time_of_day(calendar.minute_of_day(calendar.time_at(minute)))
}

pub fn clock(minute: Int) -> Text {
  twin = calendar.twin_of(minute) else return clock_face(minute)
  "{clock_face(minute)} ({if minute < twin { "before" } else { "after" }} the clocks go back)"
}

pub fn weekday(date: Date) -> Text { weekdays[calendar.days_since_monday(date)] }

pub fn full_date(date: Date) -> Text {
  "{weekday(date)} {date.day} {time.month_names[date.month - 1]}"
}

pub fn clock_and_date(minute: Int) -> Text {
  link = if clock_face(minute) == "midnight" { "at the start of" } else { "on" }
  "{clock(minute)} {link} {full_date(calendar.date_at(minute))}"
}

// A mistyped year would hide a clash, so an appointment has its year unless that's this one.
pub fn appointment(start: Int, today: Date) -> Text {
  year = calendar.date_at(start).year
  if year == today.year { clock_and_date(start) } else { "{clock_and_date(start)} {year}" }
}

// A time as it's said on the day of `reference`, where only another day needs its date.
pub fn clock_seen_from(reference: Int, minute: Int) -> Text {
  is_same_day = calendar.date_at(minute) == calendar.date_at(reference)
  if is_same_day { clock(minute) } else { clock_and_date(minute) }
}

pub fn between(span: Span) -> Text {
  is_one_day = calendar.date_at(span.from) == calendar.date_at(span.until)
  from = if is_one_day { clock(span.from) } else { clock_and_date(span.from) }
  "from {from} to {clock_and_date(span.until)}"
}

// What follows is said too, so that the end of one limit isn't taken for an all clear.
pub fn ending(period: Period, seen_from: Int) -> Text {
  then = period.next.map(next => ", then {next.label.lower_ascii()}") else ""
  "until {clock_seen_from(seen_from, period.span.until)}{then}"
}

pub fn fast_warning(fast: Period) -> Text {
  "Together, your leaflets mean {fast.limit.label.lower_ascii()} for {length(fast.span.length())}, from {clock_and_date(fast.span.from)}. That is longer than any one of them asks, so check with the department if you are frail, pregnant or have diabetes."
}

pub fn gap_warning(gap: Gap, seen_from: Int) -> Text {
  "{capitalized(leaflet_of(gap.booking))} has a gap for {gap.topic.name}, which ends at {clock_seen_from(seen_from, gap.until)}. Check your leaflet or ask the department first."
}

// The same for the form, where a gap is counted from the start of the test.
pub fn gap_in_copy(topic: Topic, gap: Span) -> Text {
  until: Text = if gap.until < 0 { "{distance(-gap.until)} before" } else { "the test starts" }
  "Your copy has a gap for {topic.name}, from {distance(-gap.from)} before until {until}."
}

// A length of time, exactly.
pub fn length(minutes: Int) -> Text {
  if minutes >= 2 * day and minutes % day == 0 { return "{minutes / day} days" }
  hours = (minutes / hour).with_noun("hour", "hours")
  rest = (minutes % hour).with_noun("minute", "minutes")
  if minutes < hour { rest } else if minutes % hour == 0 { hours } else { "{hours} {rest}" }
}

// Where an instruction comes from, as a label.
pub fn label(booking: Booking) -> Text {
  title = booking.test.title
  if booking.her_copy is none { "{title} leaflet" } else { "{title} leaflet (your copy)" }
}

// The same in a sentence, where `whose` is "your", or "my" to the desk.
pub fn leaflet_of(booking: Booking, whose: Str = "your") -> Text {
  noun = booking.test.noun
  if booking.her_copy is none { "the {noun} leaflet" } else { "{whose} copy of the {noun} leaflet" }
}

// The waits and the medicines are always the sample's, which has to be said once she has a copy.
pub fn sample_label(booking: Booking) -> Text {
  if booking.her_copy is none { label(booking) } else { "{booking.test.title} sample leaflet" }
}

pub fn sample_of(booking: Booking) -> Text {
  if booking.her_copy is none {
    leaflet_of(booking)
  } else {
    "the sample {booking.test.noun} leaflet"
  }
}

// A leaflet would say "6 days 8 hours before", and not "152 hours before".
fn distance(minutes: Int) -> Text {
  rest = minutes % day
  if minutes < 2 * day or rest == 0 {
    length(minutes)
  } else {
    "{length(minutes - rest)} {length(rest)}"
  }
}

// When a line applies, as its leaflet says it.
pub fn interval(leaflet: Leaflet, line: Line) -> Text {
  from = if line.from < 0 {
    "{distance(-line.from)} before"
  } else if line.from == 0 {
    "the start of the test"
  } else {
    after_end(line.from - leaflet.length, "the end of the test")
  }

  until = if line.until < 0 {
    "{distance(-line.until)} before"
  } else if line.until == 0 {
    "the test starts"
  } else {
    after_end(line.until - leaflet.length, "the test is over")
  }

  "from {from} until {until}"
}

fn after_end(minutes: Int, at_end: Str) -> Text {
  if minutes == 0 { at_end } else { "{distance(minutes)} after" }
}

pub table travelling(way: Way, ride: Ride) -> Str {
  :there | :escort  => "coming in with an adult"
  :there | :alone   => "coming in on my own"
  :there | :driving => "driving myself in"
  :home  | :escort  => "going home with an adult"
  :home  | :alone   => "going home on my own"
  :home  | :driving => "driving myself home"
}

table departure(way: Way, ride: Ride?) -> Str {
  :there | some(:escort) => "Leave home with an adult"
  :there | some(:alone)  => "Leave home by taxi, bus or on foot"
  :there | _             => "Leave home"
  :home  | some(:escort) => "Go home with an adult"
  :home  | some(:alone)  => "Go home by taxi, bus or on foot"
  :home  | _             => "Go home"
}

// An answer is left out once its question no longer matters.
pub fn setting_off(leg: Leg, plan: Plan) -> Text {
  is_asked = ride_matters(leg, plan.bookings, plan.person.journey)
  departure(leg.way, if is_asked { plan.person.ride_for(leg) } else { none })
}

pub fn for_journey(plan: Plan) -> Text { "for a journey of {length(plan.person.journey)}" }

// Until she confirms her journey, a sentence that rests on it begins with this.
pub fn assuming(person: Circumstances) -> Text {
  "With an assumed journey of {length(person.journey)}"
}

// As in "coming in for my scan" and "going home after my scan".
pub table link_to_test(way: Way) -> Str {
  :there => "for"
  :home  => "after"
}

// Joins the items as in "a, b and c".
pub fn series(items: [Text], conjunction: Str = "and") -> Text {
  last = items.last() else return ""
  if items.size == 1 { last } else { "{items[..items.size - 1].join(", ")} {conjunction} {last}" }
}

pub fn capitalized(text: Str) -> Text {
  first = text.first_bytes(1)
  "{first.upper_ascii()}{text.strip_prefix(first) else text}"
}
