// A copy of a leaflet while she's filling it in. Its boxes hold text, so that a blank one is
// refused and doesn't keep the number that it had.
import ./rules/gaps { gaps_in }
import ./rules/leaflets {
  CheckIn, Clause, Demand, Edge, Interval, Leaflet, Length, Test, most_clauses,
}
import ./rules/limits { Limit, Topic }
import ./rules/span { Span, day, hour }

pub table Fault | reason: Str {
  blank         | "Fill in every box. Put 0 for none."
  not_whole     | "Use whole numbers, such as 1 hour and 30 minutes."
  length        | "The test has to take from 5 minutes to 8 hours."
  check_in      | "Checking in can be up to 2 hours before."
  interval      | "This can be up to 7 days."
  backwards     | "This line has to end after it begins."
  early_litre   | "The second litre can't begin before the first ends."
}

pub data Boxes { days: Text = "0", hours: Text = "0", minutes: Text = "0" }

// One day is left as 24 hours, as a leaflet says it.
fn Boxes.of(minutes: Int) -> Boxes {
  days = if minutes < 2 * day { 0 } else { minutes / day }
  Boxes { days: "{days}", hours: "{(minutes - days * day) / hour}", minutes: "{minutes % hour}" }
}

// A number that's too long to add up is out of every range, and so fails with `too_large`.
fn number_in(box: Str, too_large: Fault) -> Int {
  digits = box.trim()
  if digits.is_empty() { fail Fault.blank }
  if not digits.bytes.all(it => it.is_digit()) { fail Fault.not_whole }
  Int(u32.of(digits.to_int() else fail too_large) else fail too_large)
}

fn Boxes.total(self, too_large: Fault) -> Int {
  number_in(@days, too_large) * day
    + number_in(@hours, too_large) * hour
    + number_in(@minutes, too_large)
}

// Which way a time is counted from the test.
pub table Direction | label: Str {
  before            | "before the test starts"
  after             | "after the test ends"
}

pub data DraftEdge { boxes: Boxes = Boxes {}, direction: Direction = :before }

fn DraftEdge.of(edge: Edge) -> DraftEdge {
  match edge {
    :before(minutes) => DraftEdge { boxes: Boxes.of(minutes), direction: :before }
    :after(minutes) => DraftEdge { boxes: Boxes.of(minutes), direction: :after }
  }
}

pub fn DraftEdge.edge(self) -> Edge {
  minutes = Interval.of(@boxes.total(:interval)) else fail Fault.interval
  match @direction {
    :before => :before(minutes)
    :after => :after(minutes)
  }
}

pub data DraftLine { key id: Int, demand: Demand, from: DraftEdge, until: DraftEdge }

pub fn DraftLine.clause(self) -> Clause {
  (from, until) = (@from.edge(), @until.edge())
  if not from.precedes(until) { fail Fault.backwards }
  Clause { demand: @demand, from, until }
}

// The lines that she can add. Water's amount is chosen once it's there.
pub const additions: List<Demand> = (
  Limit.all.map(it => Demand.limit(it)) + [Demand.meal, Demand.water(500)]
).filter(it => not it.is_fixed())

pub data Draft { test: Test, length: Boxes, check_in: Boxes, lines: List<DraftLine> }

pub fn Draft.of(leaflet: Leaflet) -> Draft {
  lines = List.filled_by(leaflet.clauses.size, id => {
    Clause { demand, from, until } = leaflet.clauses[id]
    DraftLine { id, demand, from: DraftEdge.of(from), until: DraftEdge.of(until) }
  })

  Draft {
    test: leaflet.test,
    length: Boxes.of(leaflet.length),
    check_in: Boxes.of(leaflet.check_in),
    lines,
  }
}

pub fn Draft.is_full(self) -> Bool { @lines.size >= most_clauses }

// A new line ends as it begins, so it can't be saved until she has given its times.
pub fn Draft.add(edit self, demand: Demand) {
  if @is_full() or demand.is_fixed() { return }
  id = (@lines.map(it => it.id).max() else -1) + 1
  @lines.push(DraftLine { id, demand, from: DraftEdge {}, until: DraftEdge {} })
}

pub fn Draft.remove(edit self, id: Int) { @lines.retain(it => it.id != id or it.demand.is_fixed()) }

pub fn Draft.read_length(self) -> Length {
  Length.of(@length.total(:length)) else fail Fault.length
}

pub fn Draft.read_check_in(self) -> CheckIn {
  CheckIn.of(@check_in.total(:check_in)) else fail Fault.check_in
}

// This only reads the two litres, so it can be told while other lines are unfinished.
pub fn Draft.has_early_litre(self) -> Bool {
  litres = @lines.filter(it => it.demand is :first_litre | :second_litre)
  is_second_litre_early(litres.map(it => it.clause()))
}

fn is_second_litre_early(clauses: [Clause]) -> Bool {
  clauses.any(first => {
    first.demand == :first_litre
      and clauses.any(it => it.demand == :second_litre and it.from.precedes(first.until))
  })
}

// This only reads that topic's lines. A gap ends by the start of the test, so any length will do.
pub fn Draft.gaps(self, topic: Topic) -> List<Span> {
  on_topic = @lines.filter(it => it.demand is :limit(limit) and limit.topic == topic)
  gaps_in(on_topic.map(it => it.clause().line(@test.sample().length)), topic)
}

pub fn Draft.leaflet(self) -> Leaflet {
  claim if succeeds {
    result.test == @test and result.clauses.map(it => it.demand) == @lines.map(it => it.demand)
  }

  // The second litre of bowel preparation never begins before the first ends.
  claim if succeeds {
    every first in result.clauses {
      every second in result.clauses {
        if first.demand == :first_litre and second.demand == :second_litre {
          first.until.offset(result.length) <= second.from.offset(result.length)
        }
      }
    }
  }

  leaflet = Leaflet {
    test: @test,
    length: @read_length(),
    check_in: @read_check_in(),
    clauses: @lines.map(it => it.clause()),
  }

  // This is no rule of a Leaflet, since a copy that an older page saved has to open still.
  if is_second_litre_early(leaflet.clauses) { fail Fault.early_litre }
  leaflet
}
