import ./rules/helpers { Edits, retiming }

test "any leaflet comes back from its boxes as it was, unless its second litre is early" (
  test: Test,
  edits: Edits?,
) {
  leaflet = edits.map(it => it.applied_to(test)) else test.sample()
  litres = leaflet.lines().filter(it => it.rule == :task(:drink_bowel_prep))
  if litres is [first, second] and second.from < first.until {
    expect Draft.of(leaflet).leaflet() fails Fault.early_litre
  } else {
    expect Draft.of(leaflet).leaflet() == leaflet
  }
}

test "the second litre can begin as the first ends, and not a minute sooner" {
  on_time = retiming(:colonoscopy, 5, :before(17 * hour), :before(16 * hour))
  expect Draft.of(on_time).leaflet() == on_time
  early = retiming(:colonoscopy, 5, :before(17 * hour + 1), :before(16 * hour))
  expect Draft.of(early).leaflet() fails Fault.early_litre
  late = retiming(:colonoscopy, 3, :after(0), :after(hour))
  expect Draft.of(late).leaflet() fails Fault.early_litre
}

test "any time comes back from its boxes as it was" (edge: Edge) {
  expect DraftEdge.of(edge).edge() == edge
}

fn before(days: Str, hours: Str, minutes: Str) -> DraftEdge {
  DraftEdge { boxes: Boxes { days, hours, minutes } }
}

test "a time is the sum of its boxes, up to 7 days" {
  expect before("6", "8", "0").edge() == :before(9120)
  expect before("0", " 048 ", "90").edge() == :before(2970)
  expect before("7", "0", "0").edge() == :before(10_080)
  expect before("7", "0", "1").edge() fails Fault.interval
  expect before("9".repeat(each(9, 18, 40)), "0", "0").edge() fails Fault.interval
}

test "a box has to hold a whole number" {
  expect before("0", each("", " "), "30").edge() fails Fault.blank
  expect before("1", each("-1", "+1", "1.5", "1,5", "1e1", "2h"), "0").edge() fails Fault.not_whole
}

test "a test takes 5 minutes to 8 hours, and checking in is up to 2 hours before" {
  for minutes in 0..=9 * hour {
    typed = Boxes { minutes: "{minutes}" }
    draft = Draft.of(Test.bone.sample())
    expect (some(Draft { ..draft, length: typed }.leaflet().length) catch :length { none })
      == if 5 <= minutes <= 480 { minutes } else { none }
    expect (some(Draft { ..draft, check_in: typed }.leaflet().check_in) catch :check_in { none })
      == if minutes <= 120 { minutes } else { none }
  }
}

test "a line has to end after it begins" (from: Edge, until: Edge, length: Length) {
  line = DraftLine { id: 0, demand: :meal, from: DraftEdge.of(from), until: DraftEdge.of(until) }
  if from.offset(length) < until.offset(length) {
    expect line.clause() == Clause { demand: :meal, from, until }
  } else {
    expect line.clause() fails Fault.backwards
  }
}

test "a new line can't be saved without its times" {
  var draft = Draft.of(Test.bone.sample())
  draft.add(each(additions))
  expect draft.leaflet() fails Fault.backwards
}

type Step = add(Demand) | remove(u8)

test "no adding or removing changes the doses or the limits on travel, or makes a thirteenth line" (
  test: Test,
  steps: List<Step>,
) {
  var draft = Draft.of(test.sample())
  fixed = draft.lines.filter(it => it.demand.is_fixed())
  for step in steps + List.filled(13, Step.add(:meal)) {
    match step {
      :add(demand) => draft.add(demand)
      :remove(id) => draft.remove(id % 12)
    }
  }

  expect draft.lines.filter(it => it.demand.is_fixed()) == fixed
  expect draft.lines.size == 12 and Set.of(draft.lines.map(it => it.id)).size == 12
}
