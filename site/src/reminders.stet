// Writes a plan as an iCalendar file (RFC 5545), so that a phone can ring for each step.
import time
import ./calendar
import ./leaflet_names
import ./rides
import ./rules/agenda { Agenda, Period }
import ./rules/bookings { Instruction }
import ./rules/circumstances { Leg }
import ./rules/excerpt { Excerpt }
import ./rules/span { Span }
import ./rules/trips { Trip }
import ./warnings
import ./words

const longest_line = 75

pub fn calendar_file(excerpt: Excerpt, now: Int) -> Text {
  lines = ["BEGIN:VCALENDAR", "VERSION:2.0", "PRODID:-//Getting Ready//Plan//EN"].map(
    it => Text(it)
  )
    + excerpt.periods().flat_map(period => period_event(period, now))
    + excerpt.tasks().flat_map(task => event(title_of(task), task.span, [task], now))
    + excerpt.trips().flat_map(trip => leaving_event(trip, excerpt.whole, now))
    + [Text("END:VCALENDAR")]

  with_distinct_ids(lines).map(line => folded(line)).join("")
}

// Copies can ask for the same drink at the same minute, and a calendar keeps one entry for each id.
fn with_distinct_ids(lines: [Text]) -> List<Text> {
  var uses = Map<Text, Int>(), distinct = List<Text>()
  for line in lines {
    if line.starts_with("UID:") { uses.get_or_insert(line, 0) += 1 }
    count = uses.get(line) else 1
    distinct.push(if count == 1 { line } else { line.replace("@", "-{count}@") })
  }

  distinct
}

fn period_event(period: Period, now: Int) -> List<Text> {
  warning = if period.is_lengthened_fast() { warnings.lengthened_fast(period) } else { none }
  event(period.limit.label, period.span, period.sources, now, note: warning)
}

// It quotes the visit that she's leaving for, and any limit on how she gets there.
fn leaving_event(trip: Trip, agenda: Agenda, now: Int) -> List<Text> {
  (plan, leg) = (agenda.plan, Leg { booking: trip.first, way: :there })
  title = rides.setting_off(leg, plan)
  sources = agenda.tasks.filter(it => it.is_visit() and it.booking == trip.first)
    + circumstances.travel_limits_on(leg, plan.bookings, plan.person.journey)

  event(
    title,
    leg.span(plan.person.journey),
    sources,
    now,
    note: "{title} {rides.for_journey(plan)}.",
  )
}

fn title_of(task: Instruction) -> Text {
  if task.is_visit() { "Check in for your {task.booking.test.noun}" } else { task.line.words }
}

fn event(
  title: Str,
  span: Span,
  sources: [Instruction],
  now: Int,
  note: Text? = none,
) -> List<Text> {
  var sentences = sources.map(it => {
    "{leaflet_names.as_label(it.booking)}: {it.line.words}, {words.interval(it.booking.leaflet(), it.line)}."
  })

  // A phone may show only the start of a description.
  if note is some(first) { sentences.insert(0, first) }

  [
    "BEGIN:VEVENT",
    "UID:{stamp(span.from)}-{title.lower_ascii().replace(" ", "-").replace(",", "")}@getting-ready",
    "DTSTAMP:{stamp(now)}",
    "DTSTART:{stamp(span.from)}",
    "DTEND:{stamp(span.until)}",
    "SUMMARY:{escaped(title)}",
    "DESCRIPTION:{escaped(sentences.join(" "))} {origin(sources)} Ask staff about your medicines.",
    "BEGIN:VALARM",
    "ACTION:DISPLAY",
    "DESCRIPTION:{escaped(title)}",
    "TRIGGER:PT0M",
    "END:VALARM",
    "END:VEVENT",
  ]
}

fn origin(sources: [Instruction]) -> Text {
  copied = sources.count(it => it.booking.her_copy is not none)
  if copied == 0 { return "This is from a sample leaflet." }
  if copied == sources.size { return "This is from your copy." }
  "Any leaflet here that is not your copy is a sample."
}

fn stamp(minute: Int) -> Text {
  time.format(calendar.moment_of(minute)).replace(".000", "").replace("-", "").replace(":", "")
}

fn escaped(text: Str) -> Text { text.replace(",", `\,`).replace(";", `\;`) }

// A long line goes on in lines that begin with a space.
fn folded(line: Str) -> Text {
  start = line.first_bytes(longest_line)
  rest = line.strip_prefix(start) else panic("a line begins with its own first bytes")
  if rest.is_empty() { "{start}\r\n" } else { "{start}\r\n{folded(" {rest}")}" }
}
