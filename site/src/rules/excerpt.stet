// What's shown of a plan, which is all of it or the part that's needed for one appointment.
//
// That part is cut from the whole plan, and isn't planned afresh from one leaflet, which could give
// an all clear while another leaflet still has her fasting.
import ./agenda { Agenda, Event, Period }
import ./bookings { Booking, Instruction }
import ./leaflets { Test }
import ./span { Span }
import ./trips { Trip }

// The window runs from the start of an appointment's preparation until its last instruction ends,
// with its trip. It has that last minute too, so that whatever takes over then is shown.
pub data Focus { booking: Booking, trip: Trip?, window: Span }

fn Focus.on(booking: Booking, agenda: Agenda) -> Focus {
  trip = agenda.trips.first_where(it => it.includes(booking))
  var reach = trip?.away else booking.visit()
  for it in booking.instructions() {
    reach = Span { from: min(reach.from, it.span.from), until: max(reach.until, it.span.until) }
  }

  Focus { booking, trip, window: Span { ..reach, until: reach.until + 1 } }
}

// Restrictions, drinks and meals are kept whichever leaflet they're from, but not other trips.
fn Focus.needs(self, event: Event) -> Bool {
  match event {
    :begins(period) => @window.overlaps(period.span)
    :ends(period) => @window.overlaps(period.span) and @window.has(period.span.until)
    :task(visit) if visit.is_visit() =>
      visit.booking == @booking or (@trip is some(trip) and trip.includes(visit.booking))
    :task(task) => @window.overlaps(task.span)
    :leave_home(trip) | :go_home(trip) => @trip == trip
  }
}

pub type Excerpt { pub readonly whole: Agenda, pub readonly focus: Focus? }

// It's the whole plan unless `only` is one of two or more appointments.
pub fn Excerpt.of(agenda: Agenda, only: Test?) -> Excerpt {
  bookings = agenda.plan.bookings
  chosen = if bookings.size >= 2 { bookings.first_where(it => it.test == only) } else { none }
  Excerpt { whole: agenda, focus: chosen.map(booking => Focus.on(booking, agenda)) }
}

fn Excerpt.shows(self, event: Event) -> Bool {
  if @focus is some(focus) { focus.needs(event) } else { true }
}

pub fn Excerpt.events(self) -> List<Event> { @whole.events().filter(it => @shows(it)) }

pub fn Excerpt.periods(self) -> List<Period> { @whole.periods.filter(it => @shows(:begins(it))) }

pub fn Excerpt.tasks(self) -> List<Instruction> { @whole.tasks.filter(it => @shows(:task(it))) }

pub fn Excerpt.trips(self) -> List<Trip> { @whole.trips.filter(it => @shows(:leave_home(it))) }

// Whether this minute comes before the part that's shown.
pub fn Excerpt.starts_after(self, minute: Int) -> Bool {
  @focus is some(focus) and minute < focus.window.from
}

// Something that began earlier, and goes on, is listed as the part begins.
pub fn Excerpt.listed_at(self, minute: Int) -> Int {
  if @focus is some(focus) { max(minute, focus.window.from) } else { minute }
}

pub fn Excerpt.part_of(self, span: Span) -> Span {
  if @focus is some(focus) { span.shared_with(focus.window) } else { span }
}

fn Excerpt.bookings_of(self, lines: [Instruction]) -> List<Booking> {
  @whole.plan.bookings.filter(booking => lines.any(it => it.booking == booking))
}

// The appointments whose leaflets it quotes.
pub fn Excerpt.quoted(self) -> List<Booking> {
  @bookings_of(@tasks() + @periods().flat_map(it => it.sources + it.overruled))
}

// The appointments that ask for a fast that it shows.
pub fn Excerpt.fasting(self) -> List<Booking> {
  @bookings_of(@periods().filter(it => it.limit.is_fast()).flat_map(it => it.sources))
}

// The appointments for which the whole plan has more, in this time, than is shown.
pub fn Excerpt.left_out_of(self, span: Span) -> List<Booking> {
  tasks = @whole.tasks.filter(it => it.span.overlaps(span) and not @shows(:task(it)))
  periods = @whole.periods.filter(it => it.span.overlaps(span) and not @shows(:begins(it)))
  @bookings_of(tasks + periods.flat_map(it => it.sources))
}
