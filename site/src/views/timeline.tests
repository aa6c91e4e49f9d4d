// The proofs stop at the list of events. Here the drawn timeline is read back, and compared with a
// plain model that has only the leaflets. Its minutes count from the start of March 2027, in UTC.
import test_tabs { BrowserTab, css }
import time { Date }
import ../helpers { Appointment, calendar_entries, london, open_stored, open_typed_and_confirmed }
import ../rules/helpers as rule_helpers { Edits }
import ../rules/leaflets { Clause, Edge, Leaflet, Line, Test }
import ../rules/limits { Limit, Topic }
import ../rules/span { day, hour }

with test_tabs

data Placed {
  test: Test,
  start: Int,
  line: Line,
  from: Int,
  until: Int,
  name: Text,
  interval: Text,
}

// London's clocks go forward at 1:00 am on 28 March.
fn on_the_wall(minute: Int) -> (Date, Int) {
  local = if minute >= 27 * day + hour { minute + hour } else { minute }
  (Date { year: 2027, month: 3, day: local / day + 1 }, local % day)
}

fn as_typed(starts: Map<Test, Int>) -> List<Appointment> {
  starts.map((test, start) => {
    (date, of_day) = on_the_wall(start)
    (test, "{date}", "{(of_day / hour).zero_pad(2)}:{(of_day % hour).zero_pad(2)}")
  })
}

fn strictest(lines: [Placed], topic: Topic, minute: Int) -> Limit? {
  Limit.all
    .filter(limit => limit.topic == topic)
    .filter(
      limit => lines.any(it => it.line.rule == :limit(limit) and it.from <= minute < it.until)
    )
    .max_by(limit => limit.strictness)
}

// A warning for each leaflet that has restricted food or drink, but has left it free at this minute
// before its test.
fn gap_warnings(lines: [Placed], topic: Topic, minute: Int) -> List<Text> {
  if topic is not :food | :drink { return [] }
  lines.filter(it => it.line.rule == :task(:attend) and minute < it.start).filter_map(visit => {
    own = lines.filter(it => it.test == visit.test)
    has_restricted = own.any(it => it.from < minute and strictest(own, topic, it.from) is not none)
    if not has_restricted or strictest(own, topic, minute) is not none { return none }

    var end = minute
    while end < visit.start and strictest(own, topic, end) is none { end += 1 }
    (date, of_day) = on_the_wall(end)
    link = if of_day == 0 { "at the start of" } else { "on" }
    dated = if date == on_the_wall(minute).0 { "" } else { " {link} {words.full_date(date)}" }
    "Your copy of the {visit.test.noun} leaflet has a gap for {topic.name}, which ends at {words.time_of_day(of_day)}{dated}. Check your leaflet or ask the department first."
  })
}

// All clears come first, then new limits, and then things to do.
fn titles_at(lines: [Placed], minute: Int) -> List<Text> {
  changed = Topic.all.filter(it => strictest(lines, it, minute) != strictest(lines, it, minute - 1))
  lifted = changed.filter(it => strictest(lines, it, minute) is none)
  lifted.flat_map(it => [Text(it.all_clear)] + gap_warnings(lines, it, minute))
    + changed.filter_map(it => strictest(lines, it, minute)).map(it => Text(it.label))
    + lines.filter(it => it.from == minute and it.line.rule is :task(_)).map(task => {
      if task.line.rule == :task(:attend) {
        "Check in for your {task.test.noun}"
      } else {
        task.line.words
      }
    })
}

// Each day's heading, each time under it, and each title beside that.
fn model_rows(lines: [Placed]) -> List<Text> {
  var rows = List<Text>()
  for minute in Set.of(lines.flat_map(it => [it.from, it.until])).keys().sorted() {
    titles = titles_at(lines, minute)
    if titles.is_empty() { continue }
    (date, of_day) = on_the_wall(minute)
    if not rows.has(words.full_date(date)) { rows.push(words.full_date(date)) }
    rows.push(words.time_of_day(of_day))
    rows.append(titles)
  }

  rows
}

fn place(edge: Edge, start: Int, leaflet: Leaflet) -> Int {
  match edge {
    :before(minutes) => start - minutes
    :after(minutes) => start + leaflet.length + minutes
  }
}

// The visit, and then each line, as the leaflet times them.
fn placed_lines(leaflet: Leaflet, start: Int, is_copy: Bool) -> List<Placed> {
  edges = [(Edge.before(leaflet.check_in), Edge.after(0))]
    + leaflet.clauses.map(it => (it.from, it.until))
  lines = leaflet.lines()
  List.filled_by(edges.size, i => Placed {
    test: leaflet.test,
    start,
    line: lines[i],
    from: place(edges[i].0, start, leaflet),
    until: place(edges[i].1, start, leaflet),
    name: "{leaflet.test.title} leaflet{if is_copy { " (your copy)" } else { "" }}",
    interval: words.interval(leaflet, lines[i]),
  })
}

fn expect_timeline(tab: BrowserTab, starts: Map<Test, Int>, copies: [Leaflet] = []) {
  lines = starts.keys().sorted_by(test => starts[test]).flat_map(test => {
    her_copy = copies.first_where(it => it.test == test)
    placed_lines(her_copy else test.sample(), starts[test], her_copy is not none)
  })

  row = ":is(.limit, .all-clear, .task, .visit).event"
  expect tab.texts(css(".day:has({row}) h2, .moment:has({row}) time, {row} strong, .gap"))
    == model_rows(lines)
  expect_sources(tab, lines)
}

// Each line is there to be read, with its leaflet and its interval.
fn expect_sources(tab: BrowserTab, lines: [Placed]) {
  sources = tab.texts(css(".source")).map(it => it.lower_ascii())
  expect lines.filter(placed => {
    not sources.any(
      it => it.starts_with(placed.name.lower_ascii()) and it.contains("{placed.interval}.")
    )
  }) == []
}

// Each row that has a time of its own, with its day and that time.
fn timed_rows(tab: BrowserTab) -> List<Text> {
  (dates, clocks) = (tab.texts(css(".day h2")), tab.texts(css(".moment time")))
  var rows = List<Text>(), date = "", clock = ""
  for text in tab.texts(css(".day h2, .moment time, .headline")) {
    if dates.has(text) {
      date = text
    } else if clocks.has(text) {
      clock = text
    } else if clock != "Already" {
      rows.push("{date}, {clock}: {text}")
    }
  }

  rows
}

// The plan for one appointment has each of its lines, and no row that the whole plan hasn't.
fn expect_part(tab: BrowserTab, leaflet: Leaflet, start: Int, is_copy: Bool) {
  whole = timed_rows(tab)
  tab.click("Just this one: {leaflet.test.title}")
  expect_sources(tab, placed_lines(leaflet, start, is_copy))
  expect timed_rows(tab).filter(it => not whole.has(it)) == []
  expect_alarms(tab)
  tab.click("Show everything")
  expect timed_rows(tab) == whole
}

// The calendar has each "Leave home" row, at its time and in its words, and no other.
fn expect_alarms(tab: BrowserTab) {
  rows = tab.texts(css(".day h2, .moment time, .journey .headline"))
  var drawn = List<Text>(), date = "", clock = ""
  for row in rows {
    if row.ends_with(" March") {
      date = row
    } else if row.starts_with("Leave home") {
      drawn.push("{date}, {clock}: {row}")
    } else if not row.starts_with("Go home") {
      clock = row
    }
  }

  leaving = calendar_entries(tab).filter(it => it.title.starts_with("Leave home"))
  expect drawn == leaving.map(entry => {
    (local_date, of_day) = on_the_wall(minute_in(entry.start))
    said = entry.description.cut('.').0
    "{words.full_date(local_date)}, {words.time_of_day(of_day)}: {said}"
  })
}

// Reads a time such as "20270326T083000Z".
fn minute_in(stamp: Str) -> Int {
  [date, hours, minutes] = [6, 9, 11].filter_map(at => stamp.bytes[at..at + 2].utf8()?.to_int())
    else panic("that is no time")
  (date - 1) * day + hours * hour + minutes
}

test "a crowded weekend is drawn as its leaflets have it" {
  set_time_limit(120s)
  starts = Map.of(
    [
      (Test.eyes, 25 * day + 9 * hour),
      (:treadmill, 26 * day + 9 * hour),
      (:blood, 27 * day + 8 * hour),
      (:abdomen, 27 * day + 9 * hour),
      (:colonoscopy, 28 * day + 13 * hour),
      (:bone, 29 * day + 9 * hour),
    ],
    it => it,
  )

  tab = open_typed_and_confirmed(london, as_typed(starts))
  expect_timeline(tab, starts)
  expect_alarms(tab)
  for test, start in starts { expect_part(tab, test.sample(), start, false) }
}

type Start = Int where 25 * 48 <= it < 29 * 48

test "any plan is drawn as its leaflets have it" (booked: [(Test, Start); 3]) {
  set_time_limit(120s)
  starts = Map.of(booked, ((test, half_hour)) => (test, half_hour * 30))
  tab = open_typed_and_confirmed(london, as_typed(starts))
  if tab.count(css(".script")) > 0 { return }
  expect_timeline(tab, starts)
  expect_alarms(tab)
}

type Gap = Int where 0 <= it <= 2 * 48

test "any plan from her copies is drawn as they have it" (
  first: (Test, Edits),
  second: (Test, Edits?, Gap)?,
) {
  set_time_limit(120s)
  var starts = Map<Test, Int>()
  var copies: List<Leaflet> = [first.1.applied_to(first.0)]
  starts[first.0] = 27 * day + 9 * hour
  if second is some((test, edits, gap)) and test != first.0 {
    starts[test] = starts[first.0] + gap * 30
    if edits is some(made) { copies.push(made.applied_to(test)) }
  }

  tab = open_stored(london, as_typed(starts), copies: copies)
  if tab.count(css(".script")) > 0 { return }

  // A copy may need the adult for longer than the sample's hours, which are what she said yes to.
  for test in starts.keys() {
    if not tab.is_visible("Say whether an adult will stay") { break }
    tab.click("About you")
    if tab.count(css(".stay-{test.name}")) == 1 { tab.click(css("#stay-{test.name}-true")) }
    tab.click("Your plan")
  }

  expect_timeline(tab, starts, copies: copies)
  expect_alarms(tab)
  if starts.size == 2 { expect_part(tab, copies[0], starts[first.0], true) }
}

type FoodOrDrink = Limit where it.topic is :food | :drink
type FewHours = Int where 1 <= it <= 6

// Each line is a limit, the hours before the test at which it begins, and the hours that it lasts.
fn restricting(test: Test, lines: [(FoodOrDrink, FewHours, FewHours)]) -> Leaflet {
  clauses = lines.map(((limit, from, hours)) => Clause {
    demand: :limit(limit),
    from: :before(from * hour),
    until: if hours <= from { :before((from - hours) * hour) } else { :after(0) },
  })

  Leaflet { ..test.sample(), clauses }
}

test "an all clear has a warning for each copy whose gap it's in, and no other" (
  first: [(FoodOrDrink, FewHours, FewHours); 4],
  second: [(FoodOrDrink, FewHours, FewHours); 4],
  apart: FewHours,
) {
  set_time_limit(120s)
  start = 27 * day + 4 * hour
  starts = Map.of([(Test.bone, start), (Test.blood, start + apart * hour)], it => it)
  copies = [restricting(:bone, first), restricting(:blood, second)]
  tab = open_stored(london, as_typed(starts), copies: copies)
  expect_timeline(tab, starts, copies: copies)
}
