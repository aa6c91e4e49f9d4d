import ./agenda { Agenda, Event }
import ./bookings { Booking }
import ./circumstances { Circumstances, Journey, Ride, Way }
import ./leaflets { CheckIn, Clause, Demand, Edge, Leaflet, Length, Test }
import ./limits { Limit }
import ./span { day, hour }
import ./verdict

// The same ride there and back, for every test.
pub fn always(ride: Ride) -> Map<(Test, Way), Ride> {
  Map.of(Test.all.flat_map(test => Way.all.map(way => (test, way))), leg => (leg, ride))
}

// Someone who has answered every question, and has an adult wherever she needs one.
pub fn accompanied(journey: Journey) -> Circumstances {
  Circumstances {
    journey,
    rides: always(:escort),
    stays: Map.of(Test.all, test => (test, true)),
    has_confirmed_sleep: true,
    has_confirmed_journey: true,
  }
}

// A copy of the sample, with these lines added.
pub fn adding(test: Test, added: [(Demand, Edge, Edge)]) -> Leaflet {
  sample = test.sample()
  clauses = sample.clauses + added.map(((demand, from, until)) => Clause { demand, from, until })
  Leaflet { ..sample, clauses }
}

// A copy of the sample, with the line at `index` retimed.
pub fn retiming(test: Test, index: Int, from: Edge, until: Edge) -> Leaflet {
  var clauses = copy test.sample().clauses
  clauses[index] = Clause { ..clauses[index], from, until }
  Leaflet { ..test.sample(), clauses }
}

// A copy of the blood test's leaflet, with no food for 12 hours where the sample has 10.
pub fn twelve_hour_fast() -> Leaflet { retiming(:blood, 0, :before(12 * hour), :after(0)) }

// A copy of the eye exam's leaflet, which leaves a gap for drink in its last two days.
pub fn early_no_caffeine() -> Leaflet {
  adding(:eyes, [(:limit(:no_caffeine), :before(3 * day), :before(2 * day))])
}

pub fn with_lines(test: Test, start: Int, added: [(Demand, Edge, Edge)]) -> Booking {
  Booking { test, start, her_copy: Frozen.of(adding(test, added)) }
}

pub fn retimed(test: Test, start: Int, index: Int, from: Edge, until: Edge) -> Booking {
  Booking { test, start, her_copy: Frozen.of(retiming(test, index, from, until)) }
}

// Half hours are counted back from the start if they're negative, and else on from the end.
type HalfHours = Int where -24 <= it <= 8
pub data Timing { from: HalfHours, half_hours: Int } where 1 <= half_hours <= 12
pub type Change = keep | remove | retime(Timing)
pub type Addition = limit(Limit) | meal | water

// What someone might do to a sample, in amounts that make lines meet often.
pub data Edits {
  length: Length,
  check_in: CheckIn,
  changes: [Change; 9],
  added: [(Addition, Timing)?; 3],
}

fn edge(half_hours: Int) -> Edge {
  if half_hours < 0 { :before(-half_hours * 30) } else { :after(half_hours * 30) }
}

fn timed(demand: Demand, timing: Timing) -> Clause {
  from = if demand.limits_travel() { 0 } else { timing.from }
  Clause { demand, from: edge(from), until: edge(from + timing.half_hours) }
}

pub fn Edits.applied_to(self, test: Test) -> Leaflet {
  var clauses = List<Clause>()
  for i, clause in test.sample().clauses {
    match @changes[i] {
      :retime(timing) => clauses.push(timed(clause.demand, timing))
      :remove if not clause.demand.is_fixed() => {}
      else => clauses.push(clause)
    }
  }

  for (addition, timing) in @added.filter_map(it => it) {
    demand: Demand = match addition {
      :limit(limit) => :limit(limit)
      :meal => :meal
      :water => :water(250)
    }

    if not demand.is_fixed() { clauses.push(timed(demand, timing)) }
  }

  Leaflet { test, length: @length, check_in: @check_in, clauses }
}

pub fn booked_with(test: Test, start: Int, edits: Edits?) -> Booking {
  Booking { test, start, her_copy: edits.map(it => Frozen.of(it.applied_to(test))) }
}

pub fn agenda_for(bookings: [Booking]) -> Agenda? {
  if verdict.judge(bookings, accompanied(30)) is :plan(plan) { Agenda.of(plan) } else { none }
}

pub fn summary(event: Event) -> (Int, Text) {
  words: Text = match event {
    :ends(period) => period.limit.topic.all_clear
    :begins(period) => period.limit.label
    :go_home(_) => "Go home"
    :task(task) => task.line.words
    :leave_home(_) => "Leave home"
  }

  (event.minute(), words)
}
