// Turns a plan into one list of what happens when.
import ./bookings { Booking, Instruction, instructions_for }
import ./circumstances
import ./limits { Act, Limit, Topic, forbids }
import ./merge { Stretch }
import ./safety
import ./span { Span }
import ./trips { Trip, trips_for }
import ./verdict { Plan }

// A stretch, with the instructions that ask for it, the looser ones that begin under it, and the
// limit that follows it straight away.
pub data Period {
  limit: Limit,
  span: Span,
  sources: List<Instruction>,
  overruled: List<Instruction>,
  next: Limit?,
}

// Events at the same minute come in this order.
pub type Event =
  | ends(Period)
  | begins(Period)
  | go_home(Trip)
  | task(Instruction)
  | leave_home(Trip)

pub fn Event.minute(self) -> Int {
  match self {
    :ends(period) => period.span.until
    :begins(period) => period.span.from
    :go_home(trip) => trip.last.end()
    :task(task) => task.span.from
    :leave_home(trip) => trip.away.from
  }
}

table rank(event: Event) -> Int {
  :ends(_)       => 0
  :begins(_)     => 1
  :go_home(_)    => 2
  :task(_)       => 3
  :leave_home(_) => 4
}

// Only `Agenda.of` can make one, so whatever is drawn, printed or downloaded starts from this.
pub type Agenda {
  pub readonly plan: Plan,
  pub readonly periods: List<Period>,
  pub readonly tasks: List<Instruction>,
  pub readonly trips: List<Trip>,
}
  claim @tasks == instructions_for(@plan.bookings).filter(it => it.act() is not none)
  claim every period in @periods { period.is_true_to(instructions_for(@plan.bookings)) }
  claim every topic: Topic {
    leave_nothing_out(@periods, instructions_for(@plan.bookings), topic)
  }
  // Whatever the ranks of the limits are, the periods rule out just what the leaflets do.
  claim every act: Act {
    every minute: Int {
      rule_out(@periods, act, minute) == safety.is_forbidden(@plan.bookings, act, minute)
    }
  }
  claim every trip in @trips { trip.is_whole(@plan.bookings, @plan.person.journey) }
  // She's never told when to leave home by a journey that she hasn't confirmed.
  claim @trips.is_empty() or @plan.person.has_confirmed_journey
  // Trips may be left out, but not if any leaflet limits travel or she could be out at night.
  claim if instructions_for(@plan.bookings).any(it => it.is_about(:travel))
      or not safety.is_never_out_in(@plan.bookings, @plan.person.nights)
      or not safety.is_never_out_in(@plan.bookings, @plan.person.usual_nights)
      or not @trips.is_empty() {
        every booking in @plan.bookings { @trips.any(trip => trip.includes(booking)) }
      }

pub fn Agenda.of(plan: Plan) -> Agenda {
  claim result.plan == plan

  instructions = instructions_for(plan.bookings)
  prove every act: Act {
    every minute: Int {
      safety.is_forbidden(plan.bookings, act, minute)
        == instructions.any(it => it.rules_out(act) and it.span.has(minute))
    }
  }

  knows_journey = circumstances.journey_matters(plan.bookings, plan.person)
  Agenda {
    plan,
    periods: all_periods(instructions),
    tasks: instructions.filter(it => it.act() is not none),
    trips: if knows_journey { trips_for(plan.bookings, plan.person.journey) } else { [] },
  }
}

spec fn rule_out(periods: [Period], act: Act, minute: Int) -> Bool {
  periods.any(period => period.span.has(minute) and forbids(period.limit, act))
}

// A period never shows a looser limit than some leaflet sets, or one that no leaflet does.
spec fn Period.is_strictest(self, instructions: [Instruction]) -> Bool {
  every minute: Int {
    if @span.has(minute) {
      merge.strictest_at(instructions, @limit.topic, minute) == @limit
    }
  }
}

// Its sources are lines that ask for its limit, and between them they ask for every minute of it.
spec fn Period.has_sources(self, instructions: [Instruction]) -> Bool {
  are_real = every it in @sources { instructions.has(it) and it.limit() == @limit }
  are_real and every minute: Int {
    if @span.has(minute) { @sources.any(it => it.span.has(minute)) }
  }
}

spec fn Period.is_true_to(self, instructions: [Instruction]) -> Bool {
  @is_strictest(instructions)
    and @has_sources(instructions)
    and @next == merge.strictest_at(instructions, @limit.topic, @span.until)
}

pub spec fn Period.names(self, instruction: Instruction) -> Bool {
  @sources.has(instruction) or @overruled.has(instruction)
}

// Each restricted minute is in a period, and each line is named in the one that it begins in, even
// if it's overruled.
spec fn leave_nothing_out(periods: [Period], instructions: [Instruction], topic: Topic) -> Bool {
  has_minutes = every minute: Int {
    if merge.strictest_at(instructions, topic, minute) is some(limit) {
      periods.any(period => period.limit == limit and period.span.has(minute))
    }
  }

  has_lines = every it in instructions {
    if it.is_about(topic) {
      periods.any(period => period.names(it) and period.span.has(it.span.from))
    }
  }

  has_minutes and has_lines
}

fn all_periods(instructions: [Instruction]) -> List<Period> {
  claim every period in result { period.is_true_to(instructions) }
  claim every topic: Topic { leave_nothing_out(result, instructions, topic) }
  claim every act: Act {
    every minute: Int {
      rule_out(result, act, minute)
        == instructions.any(it => it.rules_out(act) and it.span.has(minute))
    }
  }

  found = Topic.all.flat_map(topic => periods(instructions, topic))
  prove every topic: Topic { leave_nothing_out(found, instructions, topic) }
  prove every act: Act {
    every minute: Int {
      rule_out(found, act, minute)
        == instructions.any(it => it.rules_out(act) and it.span.has(minute))
    }
  } by {
    merge.strictest_is_enough(instructions, act, minute)
  }

  found
}

fn periods(instructions: [Instruction], topic: Topic) -> List<Period> {
  claim every period in result { period.is_true_to(instructions) }
  claim leave_nothing_out(result, instructions, topic)

  found = merge.stretches(instructions, topic)
  prove every it in instructions {
    if it.is_about(topic) {
      merge.strictest_at(instructions, topic, it.span.from) is some(limit) and limit.topic == topic
    }
  }

  found.map(stretch => period_for(stretch, instructions))
}

fn period_for(stretch: Stretch, instructions: [Instruction]) -> Period {
  claim result.limit == stretch.limit and result.span == stretch.span
  claim if result.is_strictest(instructions) { result.is_true_to(instructions) }
  claim every it in instructions {
    if it.is_about(stretch.limit.topic) and stretch.span.has(it.span.from) { result.names(it) }
  }

  Stretch { limit, span } = stretch
  on_topic = instructions.filter(it => it.is_about(limit.topic))
  Period {
    limit,
    span,
    sources: on_topic.filter(it => it.limit() == limit and it.span.overlaps(span)),
    overruled: on_topic.filter(it => it.limit() != limit and span.has(it.span.from)),
    next: merge.strictest_at(instructions, limit.topic, span.until),
  }
}

// Fasts that run into each other are longer than any one leaflet had in mind.
pub fn Period.is_lengthened_fast(self) -> Bool {
  @limit.is_fast() and not @sources.any(source => {
    // One copy may ask for all of it, in lines that run into each other.
    own = @sources.filter(it => it.booking == source.booking)
    merge.stretches(own, @limit.topic).any(it => it.span.length() >= @span.length())
  })
}

// The ones that a plan for these appointments would have, which can be known before there is a
// plan.
pub fn lengthened_fasts(bookings: [Booking]) -> List<Period> {
  all_periods(instructions_for(bookings)).filter(it => it.is_lengthened_fast())
}

spec fn Agenda.has(self, event: Event) -> Bool {
  match event {
    :ends(period) => @periods.has(period) and period.next is none
    :begins(period) => @periods.has(period)
    :task(task) => @tasks.has(task)
    :leave_home(trip) | :go_home(trip) => @trips.has(trip)
  }
}

pub fn Agenda.events(self) -> List<Event> {
  claim every event: Event { result.has(event) == @has(event) }
  claim every i in 1..result.size { result[i - 1].minute() <= result[i].minute() }

  events = @tasks.map(task => Event.task(task))
    + @periods.map(period => Event.begins(period))
    + @periods.filter(period => period.next is none).map(period => Event.ends(period))
    + @trips.map(trip => Event.leave_home(trip))
    + @trips.map(trip => Event.go_home(trip))

  // Each kind of event comes from one of the lists above. Taken all at once, the proof is slow.
  prove every task in @tasks { events.has(:task(task)) }
  prove every period in @periods { events.has(:begins(period)) }
  prove every period in @periods {
    if period.next is none { events.has(:ends(period)) }
  }

  prove every trip in @trips { events.has(:leave_home(trip)) }
  prove every trip in @trips { events.has(:go_home(trip)) }
  prove every event in events { @has(event) }
  prove every event: Event {
    if @has(event) { events.has(event) }
  } by {
    cases event
  }

  events.sorted_by(event => (event.minute(), rank(event)))
}

pub fn Agenda.in_force_at(self, minute: Int) -> List<Period> {
  claim every act: Act {
    result.any(it => forbids(it.limit, act)) == safety.is_forbidden(@plan.bookings, act, minute)
  }

  @periods.filter(period => period.span.has(minute))
}

pub proof fn period_has_source(agenda: Agenda, period: Period, minute: Int) {
  require agenda.periods.has(period) and period.span.has(minute)
  claim period.sources.any(it => agenda.plan.bookings.has(it.booking))

  prove period.sources.any(it => it.span.has(minute))
}

pub proof fn line_has_period(agenda: Agenda, line: Instruction) {
  require instructions_for(agenda.plan.bookings).has(line) and line.act() is none
  claim agenda.periods.any(period => period.names(line) and period.span.has(line.span.from))
}

// What someone who has only the list of events, and no leaflets, can rely on.
pub proof fn events_can_be_trusted(agenda: Agenda) {
  spec bookings = agenda.plan.bookings
  spec events = agenda.events()

  // It rules out just what the leaflets do, at every minute.
  claim every act: Act {
    every minute: Int {
      safety.is_forbidden(bookings, act, minute) == events.any(
        it => it is :begins(period) and period.span.has(minute) and forbids(period.limit, act)
      )
    }
  }

  // Each line of each leaflet is there to be read.
  claim every line in instructions_for(bookings) {
    events.has(:task(line)) or events.any(it => it is :begins(period) and period.names(line))
  }

  // No all clear is given while any leaflet still restricts that topic.
  claim every event in events {
    every line in instructions_for(bookings) {
      if event is :ends(period) and line.is_about(period.limit.topic) {
        not line.span.has(event.minute())
      }
    }
  }

  prove every period in agenda.periods { events.has(:begins(period)) }
  prove every event in events { agenda.has(event) }
  prove every period in agenda.periods {
    every line in instructions_for(bookings) {
      if period.next is none and line.is_about(period.limit.topic) {
        not line.span.has(period.span.until)
      }
    }
  }
}

// From door to door, nobody drives or is alone at a minute when a leaflet says that they mustn't.
pub proof fn trips_are_safe(agenda: Agenda, trip: Trip, minute: Int) {
  require agenda.trips.has(trip)

  spec bookings = agenda.plan.bookings
  spec person = agenda.plan.person
  claim if trip.away.from <= minute < trip.first.visit().from {
    safety.may_travel(bookings, person.rides.get((trip.first.test, :there)), minute)
  }

  claim if trip.last.end() <= minute < trip.away.until {
    safety.may_travel(bookings, person.rides.get((trip.last.test, :home)), minute)
  }

  if trip.away.from <= minute < trip.first.visit().from {
    safety.way_there_is_safe(bookings, person, trip.first, minute)
  }

  if trip.last.end() <= minute < trip.away.until {
    safety.way_home_is_safe(bookings, person, trip.last, minute)
  }
}
