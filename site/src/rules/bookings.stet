// Appointments, and their leaflets' lines set against the calendar.
import ./leaflets { Leaflet, Line, Test, leaves }
import ./limits { Act, Limit, Topic, forbids }
import ./span { Minute, Span }

// Her copy of the leaflet that she was sent, if she has made one, stands in for the sample. It's
// shared, since each instruction holds its appointment.
pub data Booking { test: Test, start: Minute, her_copy: Frozen<Leaflet>? = none }
  where (her_copy?.test else test) == test

pub fn Booking.leaflet(self) -> read Leaflet {
  claim result.test == @test
  claim result == if @her_copy is some(leaflet) { leaflet.value } else { @test.sample() }

  if @her_copy is some(leaflet) { leaflet.value } else { @test.sample() }
}

pub fn Booking.lines(self) -> List<Line> { @leaflet().lines() }

pub fn Booking.end(self) -> Int { @start + @leaflet().length }

pub fn Booking.visit(self) -> Span { Span { from: @start - @leaflet().check_in, until: @end() } }

// The test itself, without the wait after checking in.
pub fn Booking.under_way(self) -> Span { Span { from: @start, until: @end() } }

// From setting off until she's home again, if she goes for this appointment alone.
pub fn Booking.round_trip(self, journey: Int) -> Span { @visit().widened(journey) }

// The part of the round trip that she has to be up for. The way home wakes nobody.
pub fn Booking.way_there_and_visit(self, journey: Int) -> Span {
  Span { from: @visit().from - journey, until: @end() }
}

// Every line of its leaflet has ended.
pub fn Booking.is_over(self, now: Int) -> Bool { @lines().all(line => @start + line.until <= now) }

// A line of a leaflet, for one appointment. Only this file can make or change one, so wherever an
// instruction goes, it has its leaflet with it and is at that leaflet's interval.
pub type Instruction {
  pub readonly booking: Booking,
  pub readonly line: Line,
  pub readonly span: Span,
}
  claim @booking.lines().has(@line)
  claim @span.from - @booking.start == @line.from and @span.until - @booking.start == @line.until

pub fn Instruction.act(self) -> Act? {
  if @line.rule is :task(act) { act } else { none }
}

pub fn Instruction.limit(self) -> Limit? {
  if @line.rule is :limit(limit) { limit } else { none }
}

pub fn Instruction.is_visit(self) -> Bool { @act() == :attend }

// Something to do, other than turning up.
pub fn Instruction.is_preparation(self) -> Bool { @act() is not none and not @is_visit() }

pub fn Instruction.is_about(self, topic: Topic) -> Bool { @limit()?.topic == topic }

pub fn Instruction.limits_food_or_drink(self) -> Bool {
  @limit() is some(limit) and limit.topic.is_food_or_drink()
}

pub fn Instruction.rules_out(self, act: Act?) -> Bool {
  @limit() is some(limit) and act is some(wanted) and forbids(limit, wanted)
}

pub fn Booking.instructions(self) -> List<Instruction> {
  claim result.map(it => it.line) == @lines()
  claim every instruction in result { instruction.booking == self }

  @lines().map(line => Instruction {
    booking: self,
    line,
    span: Span { from: @start + line.from, until: @start + line.until },
  })
}

// The line of its leaflet that wants an adult to stay with her, which every test with sedation has.
pub fn Booking.stay(self) -> Instruction? {
  claim (result is not none) == leaves(@test, :sedation)

  @instructions().first_where(it => it.limit() == :escorted)
}

// Every line of every booked leaflet, and nothing else.
pub fn instructions_for(bookings: [Booking]) -> List<Instruction> {
  claim every booking in bookings {
    every line in booking.lines() { result.any(it => it.booking == booking and it.line == line) }
  }

  claim every instruction in result { bookings.has(instruction.booking) }

  bookings.flat_map(booking => booking.instructions())
}
