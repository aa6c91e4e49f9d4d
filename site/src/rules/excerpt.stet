// What's shown of a plan, which is all of it or the part that's needed for one appointment.
//
// That part is cut from the whole plan, and isn't planned afresh from one leaflet, which could give
// an all clear while another leaflet still has her fasting.
import ./agenda { Agenda, Event, Period }
import ./bookings { Booking, Instruction, instructions_for }
import ./leaflets { Test }
import ./limits { Act, forbids }
import ./safety
import ./span { Span }
import ./trips { Trip }

// The window runs from the start of an appointment's preparation until its last instruction ends,
// with its trip. It has that last minute too, so that whatever takes over then is shown.
pub data Focus { booking: Booking, trip: Trip?, window: Span }

// The window has all of the appointment's lines and its trip, and is no longer than that takes.
spec fn Focus.fits(self, agenda: Agenda) -> Bool {
  has_trip = match @trip {
    some(trip) => agenda.trips.has(trip) and trip.includes(@booking)
    none => agenda.trips.is_empty()
  }

  (lines, start) = (@booking.lines(), @booking.start)
  (from, last) = (@window.from, @window.until - 1)
  holds_lines = lines.all(it => from <= start + it.from and start + it.until <= last)
  holds_trip =
    @trip is none or (@trip is some(trip) and from <= trip.away.from and trip.away.until <= last)
  is_tight = (lines.any(it => start + it.from == from) or @trip?.away.from == from)
    and (lines.any(it => start + it.until == last) or @trip?.away.until == last)
  agenda.plan.bookings.has(@booking) and has_trip and holds_lines and holds_trip and is_tight
}

fn Focus.on(booking: Booking, agenda: Agenda) -> Focus {
  proved require agenda.plan.bookings.has(booking)
  claim result.booking == booking and result.fits(agenda)

  trip = agenda.trips.first_where(it => it.includes(booking))
  lines = booking.lines()
  first = lines.min_by(it => it.from) else panic("every leaflet has a visit")
  last = lines.max_by(it => it.until) else panic("every leaflet has a visit")
  var from = booking.start + first.from, until = booking.start + last.until
  if trip is some(it) {
    from = min(from, it.away.from)
    until = max(until, it.away.until)
  }

  Focus { booking, trip, window: Span { from, until: until + 1 } }
}

// Restrictions, drinks and meals are kept whichever leaflet they're from, but not other trips.
fn Focus.needs(self, event: Event) -> Bool {
  match event {
    :begins(period) => @window.overlaps(period.span)
    :ends(period) => @window.overlaps(period.span) and @window.has(period.span.until)
    :task(visit) if visit.is_visit() =>
      visit.booking == @booking or (@trip is some(trip) and trip.includes(visit.booking))
    :task(task) => @window.overlaps(task.span)
    :leave_home(trip) | :go_home(trip) => @trip == trip
  }
}

pub type Excerpt { pub readonly whole: Agenda, pub readonly focus: Focus? }
  claim if @focus is some(focus) { focus.fits(@whole) }

// It's the whole plan unless `only` is one of two or more appointments.
pub fn Excerpt.of(agenda: Agenda, only: Test?) -> Excerpt {
  claim result.whole == agenda
  claim if result.focus is some(focus) { focus.booking.test == only }
  claim (result.focus is not none)
    == (agenda.plan.bookings.size >= 2 and agenda.plan.bookings.any(it => it.test == only))

  bookings = agenda.plan.bookings
  chosen = if bookings.size >= 2 { bookings.first_where(it => it.test == only) } else { none }
  Excerpt { whole: agenda, focus: chosen.map(booking => Focus.on(booking, agenda)) }
}

fn Excerpt.shows(self, event: Event) -> Bool {
  if @focus is some(focus) { focus.needs(event) } else { true }
}

pub fn Excerpt.events(self) -> List<Event> {
  claim every event: Event {
    result.has(event) == (@whole.events().has(event) and @shows(event))
  }

  claim if @focus is none { result == @whole.events() }

  @whole.events().filter(it => @shows(it))
}

pub fn Excerpt.periods(self) -> List<Period> { @whole.periods.filter(it => @shows(:begins(it))) }

pub fn Excerpt.tasks(self) -> List<Instruction> { @whole.tasks.filter(it => @shows(:task(it))) }

pub fn Excerpt.trips(self) -> List<Trip> { @whole.trips.filter(it => @shows(:leave_home(it))) }

// Whether this minute comes before the part that's shown.
pub fn Excerpt.starts_after(self, minute: Int) -> Bool {
  @focus is some(focus) and minute < focus.window.from
}

// Something that began earlier, and goes on, is listed as the part begins.
pub fn Excerpt.listed_at(self, minute: Int) -> Int {
  if @focus is some(focus) { max(minute, focus.window.from) } else { minute }
}

fn Excerpt.bookings_of(self, lines: [Instruction]) -> List<Booking> {
  claim result.is_empty() == not lines.any(it => @whole.plan.bookings.has(it.booking))

  @whole.plan.bookings.filter(booking => lines.any(it => it.booking == booking))
}

// The appointments whose leaflets it quotes.
pub fn Excerpt.quoted(self) -> List<Booking> {
  @bookings_of(@tasks() + @periods().flat_map(it => it.sources + it.overruled))
}

// The appointments that ask for a fast that it shows.
pub fn Excerpt.fasting(self) -> List<Booking> {
  @bookings_of(@periods().filter(it => it.limit.is_fast()).flat_map(it => it.sources))
}

// The appointments for which the whole plan has more, in this time, than is shown.
pub fn Excerpt.left_out_of(self, span: Span) -> List<Booking> {
  // Unless she's warned, no restriction, nothing to do and no trip is missing from that time.
  claim result.is_empty() == (@has_lines_in(span) and @has_trips_in(span))

  // If she'd be away from home on a trip that isn't shown, each of its appointments is named.
  claim @names_trips_in(span, result)

  (for_lines, for_trips) = (@with_lines_left_out(span), @with_trips_left_out(span))
  found = @whole.plan.bookings.filter(it => for_lines.has(it) or for_trips.has(it))
  prove for_lines.is_empty() or found.has(for_lines[0])
  prove every it in for_trips { found.has(it) }
  prove found.is_empty() == (for_lines.is_empty() and for_trips.is_empty())
  found
}

spec fn Excerpt.has_lines_in(self, span: Span) -> Bool {
  @whole.tasks.all(it => not it.span.overlaps(span) or @tasks().has(it))
    and @whole.periods.all(it => not it.span.overlaps(span) or @periods().has(it))
}

spec fn Excerpt.has_trips_in(self, span: Span) -> Bool {
  @whole.trips.all(it => not it.away.overlaps(span) or @trips().has(it))
}

spec fn Excerpt.names_trips_in(self, span: Span, named: [Booking]) -> Bool {
  every trip in @whole.trips {
    every booking in @whole.plan.bookings {
      if trip.includes(booking) and trip.away.overlaps(span) and not @trips().has(trip) {
        named.has(booking)
      }
    }
  }
}

fn Excerpt.with_lines_left_out(self, span: Span) -> List<Booking> {
  claim result.is_empty() == @has_lines_in(span)
  claim every it in result { @whole.plan.bookings.has(it) }

  tasks = @whole.tasks.filter(it => it.span.overlaps(span) and not @shows(:task(it)))
  periods = @whole.periods.filter(it => it.span.overlaps(span) and not @shows(:begins(it)))
  prove every period in periods {
    period.sources.any(it => @whole.plan.bookings.has(it.booking))
  } by {
    agenda.period_has_source(@whole, period, max(span.from, period.span.from))
  }

  sources = periods.flat_map(it => it.sources)
  prove periods.is_empty() or sources.any(it => @whole.plan.bookings.has(it.booking))
  spec is_complete = tasks.is_empty() and periods.is_empty()
  found = @bookings_of(tasks + sources)
  prove found.is_empty() == is_complete
  found
}

// A trip counts from leaving home until she's back.
fn Excerpt.with_trips_left_out(self, span: Span) -> List<Booking> {
  claim result.is_empty() == @has_trips_in(span)
  claim every it in result { @whole.plan.bookings.has(it) }
  claim @names_trips_in(span, result)

  trips = @whole.trips.filter(it => it.away.overlaps(span) and not @shows(:leave_home(it)))
  @whole.plan.bookings.filter(booking => trips.any(it => it.includes(booking)))
}

// The time that it covers, which is the window of each appointment that it's the plan for.
pub fn Excerpt.windows(self) -> List<Span> {
  if @focus is some(focus) { return [focus.window] }
  @whole.plan.bookings.map(booking => Focus.on(booking, @whole).window)
}

// Of the days that its windows touch, it shows each that has a row, a restriction in force, or
// something left out to warn of.
pub fn Excerpt.days_shown(self, touched: [Span]) -> List<Span> {
  claim every day in touched {
    result.has(day)
      == (@events().any(it => day.has(@listed_at(it.minute())))
        or @whole.periods.any(it => it.span.overlaps(day))
        or not (@has_lines_in(day) and @has_trips_in(day)))
  }

  rows = @events().map(it => @listed_at(it.minute()))
  touched.filter(day => {
    rows.any(it => day.has(it))
      or @whole.periods.any(it => it.span.overlaps(day))
      or not @left_out_of(day).is_empty()
  })
}

// The plan for one appointment has every line of its leaflet.
pub proof fn has_every_line(excerpt: Excerpt, focus: Focus, line: Instruction) {
  require excerpt.focus == focus and line.booking == focus.booking
  require instructions_for(excerpt.whole.plan.bookings).has(line)

  spec events = excerpt.events()
  claim events.has(:task(line)) or events.any(it => it is :begins(period) and period.names(line))

  prove every period in excerpt.whole.periods {
    if period.span.overlaps(focus.window) { events.has(:begins(period)) }
  }

  if line.act() is none { agenda.line_has_period(excerpt.whole, line) }
}

// It has getting there and home, unless the whole plan has no journeys.
pub proof fn has_its_trip(excerpt: Excerpt, focus: Focus) {
  require excerpt.focus == focus

  spec events = excerpt.events()
  claim (focus.trip is none) == excerpt.whole.trips.is_empty()
  claim if focus.trip is some(trip) {
    trip.includes(focus.booking) and events.has(:leave_home(trip)) and events.has(:go_home(trip))
  }
}

// Someone who has only the plan for one appointment spoils no other while she follows it.
pub proof fn harms_no_other(excerpt: Excerpt, focus: Focus, minute: Int) {
  require excerpt.focus == focus and focus.window.has(minute)

  spec bookings = excerpt.whole.plan.bookings
  spec events = excerpt.events()

  // It rules out just what all the leaflets do.
  claim every act: Act {
    safety.is_forbidden(bookings, act, minute) == events.any(
      it => it is :begins(period) and period.span.has(minute) and forbids(period.limit, act)
    )
  }

  // It has each drink and meal that's due, from any leaflet.
  claim every line in instructions_for(bookings) {
    if line.is_preparation() and line.span.has(minute) { events.has(:task(line)) }
  }

  proof agenda.events_can_be_trusted(excerpt.whole)
  prove every task in excerpt.whole.tasks { excerpt.whole.events().has(:task(task)) }
}

// It has no other trip, and no restriction, drink or meal from outside its time.
pub proof fn leaves_out_the_rest(excerpt: Excerpt, focus: Focus) {
  require excerpt.focus == focus
  claim every event in excerpt.events() {
    match event {
      :begins(period) | :ends(period) => period.span.overlaps(focus.window)
      :task(task) if task.is_preparation() => task.span.overlaps(focus.window)
      :task(visit) => visit.booking == focus.booking or any trip in excerpt.whole.trips {
        trip.includes(focus.booking) and trip.includes(visit.booking)
      }
      :leave_home(trip) | :go_home(trip) => trip.includes(focus.booking)
    }
  }
}
