// Turns a plan into one list of what happens when.
import ./bookings { Instruction, instructions_for }
import ./circumstances
import ./limits { Limit, Topic }
import ./merge { Stretch }
import ./span { Span }
import ./trips { Trip, trips_for }
import ./verdict { Plan }

// A stretch, with the instructions that ask for it, the looser ones that begin under it, and the
// limit that follows it straight away.
pub data Period {
  limit: Limit,
  span: Span,
  sources: List<Instruction>,
  overruled: List<Instruction>,
  next: Limit?,
}

// Events at the same minute come in this order.
pub type Event =
  | ends(Period)
  | begins(Period)
  | go_home(Trip)
  | task(Instruction)
  | leave_home(Trip)

pub fn Event.minute(self) -> Int {
  match self {
    :ends(period) => period.span.until
    :begins(period) => period.span.from
    :go_home(trip) => trip.last.end()
    :task(task) => task.span.from
    :leave_home(trip) => trip.away.from
  }
}

table rank(event: Event) -> Int {
  :ends(_)       => 0
  :begins(_)     => 1
  :go_home(_)    => 2
  :task(_)       => 3
  :leave_home(_) => 4
}

pub data Agenda { periods: List<Period>, tasks: List<Instruction>, trips: List<Trip> }

pub fn Agenda.of(plan: Plan) -> Agenda {
  // Each line of each leaflet is there to be read, even one that a stricter line overrules.
  claim every it in instructions_for(plan.bookings) {
    result.tasks.has(it) or result.periods.any(period => period.names(it))
  }

  // A period never shows a looser limit than some leaflet sets, or one that no leaflet does.
  claim every period in result.periods { period.is_strictest(instructions_for(plan.bookings)) }

  instructions = instructions_for(plan.bookings)
  knows_journey = circumstances.journey_matters(plan.bookings)
  Agenda {
    periods: Topic.all.flat_map(topic => periods(instructions, topic)),
    tasks: instructions.filter(it => it.act() is not none),
    trips: if knows_journey { trips_for(plan.bookings, plan.person.journey) } else { [] },
  }
}

spec fn Period.is_strictest(self, instructions: [Instruction]) -> Bool {
  every minute: Int {
    if @span.has(minute) {
      merge.strictest_at(instructions, @limit.topic, minute) == @limit
    }
  }
}

spec fn Period.names(self, instruction: Instruction) -> Bool {
  @sources.has(instruction) or @overruled.has(instruction)
}

fn periods(instructions: [Instruction], topic: Topic) -> List<Period> {
  claim every period in result { period.is_strictest(instructions) }
  claim every it in instructions {
    if it.is_about(topic) { result.any(period => period.names(it)) }
  }

  found = merge.stretches(instructions, topic)
  prove every it in instructions {
    if it.is_about(topic) {
      merge.strictest_at(instructions, topic, it.span.from) is some(limit) and limit.topic == topic
    }
  }

  found.map(stretch => period_for(stretch, instructions))
}

fn period_for(stretch: Stretch, instructions: [Instruction]) -> Period {
  claim result.limit == stretch.limit and result.span == stretch.span
  claim every it in instructions {
    if it.is_about(stretch.limit.topic) and stretch.span.has(it.span.from) { result.names(it) }
  }

  Stretch { limit, span } = stretch
  on_topic = instructions.filter(it => it.is_about(limit.topic))
  Period {
    limit,
    span,
    sources: on_topic.filter(it => it.limit() == limit and it.span.overlaps(span)),
    overruled: on_topic.filter(it => it.limit() != limit and span.has(it.span.from)),
    next: merge.strictest_at(instructions, limit.topic, span.until),
  }
}

// Fasts that run into each other are longer than any one leaflet had in mind.
pub fn Period.is_lengthened_fast(self) -> Bool {
  is_fast = @limit == :no_food or @limit == :no_drink
  is_fast and @sources.all(it => it.span.length() < @span.length())
}

pub fn Agenda.events(self) -> List<Event> {
  var events = @tasks.map(task => Event.task(task))
  for period in @periods {
    events.push(:begins(period))
    if period.next is none { events.push(:ends(period)) }
  }

  for trip in @trips { events.extend([:leave_home(trip), :go_home(trip)]) }
  events.sorted_by(event => (event.minute(), rank(event)))
}

pub fn Agenda.in_force_at(self, minute: Int) -> List<Period> {
  @periods.filter(period => period.span.has(minute))
}
