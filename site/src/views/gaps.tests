// Tests of a copy that leaves food or drink free again before its test.
import test_tabs { BrowserTab, css, wait }
import ../helpers { Appointment, copy_leaflet, june, london, open_stored }
import ../rules/helpers as rule_helpers { early_no_caffeine, retiming }
import ../rules/span { hour }

with test_tabs, Clock = june()

const advice = "Check your leaflet or ask the department first."

// The plan's all clears for food and drink, each with its time and any warning.
fn all_clears(tab: BrowserTab) -> List<Text> {
  tab.texts(css(".moment:has(.all-clear) time, .all-clear :is(strong, .gap)"))
}

fn warnings(tab: BrowserTab) -> List<Text> { tab.texts(css(".gap")) }

test "a gap for food is warned of in the form and at its all clear, until she closes it" {
  set_time_limit(120s)
  tab = open_stored(london, [(:colonoscopy, "2027-06-15", "14:00")])
  copy_leaflet(tab, :colonoscopy, () => {
    expect warnings(tab) == []
    tab.type("Line 2 from: hours", "20")
    expect warnings(tab)
      == ["Your copy has a gap for food, from 24 hours before until 20 hours before."]
  })

  tab.click("Your plan")
  rows: List<Text> = [
    "Monday 14 June",
    "2:00 pm",
    "You can eat as usual",
    "Your copy of the colonoscopy leaflet has a gap for food, which ends at 6:00 pm. {advice}",
    "Clear fluids only (no caffeine)",
    "6:00 pm",
    "No food",
  ]
  for is_printing in [true, false] {
    tab.set_printing(is_printing)
    expect tab.texts(css(".day:has(.gap) :is(h2, time, .headline strong, .gap)"))[..7] == rows
    expect warnings(tab).size == 1
  }

  copy_leaflet(tab, :colonoscopy, () => {
    expect warnings(tab).size == 1
    tab.type("Line 1 until: hours", "20")
    expect warnings(tab) == []
  })

  tab.click("Your plan")
  expect warnings(tab) == [] and all_clears(tab).count(it => it == "You can eat as usual") == 1
}

test "a gap for drink ends at the next line, or else as the test starts" {
  (is_removed, until, end) =
    each((false, "1 hour before", "1:00 pm"), (true, "the test starts", "2:00 pm"))
  tab = open_stored(london, [(:gastroscopy, "2027-06-15", "14:00")])
  copy_leaflet(tab, :gastroscopy, () => {
    tab.type("Line 3 from: hours", "1")
    if is_removed { tab.click("Remove line 3: Nothing to drink") }
    expect warnings(tab) == ["Your copy has a gap for drink, from 2 hours before until {until}."]
  })

  tab.click("Your plan")
  expect all_clears(tab)[..5] == [
    "12 noon",
    "You can drink as usual",
    "Your copy of the gastroscopy leaflet has a gap for drink, which ends at {end}. {advice}",
    "3:30 pm",
    "You can eat as usual",
  ]
  expect all_clears(tab).count(it => it == "You can drink as usual")
    == if is_removed { 1 } else { 2 }
  expect warnings(tab).size == 1
}

test "the form's warnings stay in sight on a phone, and while another line is unfinished" {
  set_time_limit(120s)
  tab = open_stored(london, [(:colonoscopy, "2027-06-15", "14:00")])
  tab.resize(340, 700)
  copy_leaflet(tab, :colonoscopy, () => {
    tab.type("Line 2 from: hours", "20")
    tab.type("Line 8 from: hours", "1")
    tab.type("Line 4 from: hours", "")
    boxes = tab.bounding_boxes(css(".gap, .leaflet-form footer button"))
    expect boxes.size == 4 and boxes.all(it => it.y >= 0.0 and it.y + it.height <= 700.0)
  })
}

test "another leaflet's all clear is warned of if it's in a gap of its kind, in its own plan too" {
  late_fast = retiming(:colonoscopy, 1, :before(10 * hour), :after(0))
  tab = open_stored(
    london,
    [(:blood, "2027-06-14", "15:00"), (:colonoscopy, "2027-06-15", "14:00")],
    copies: [late_fast],
  )
  if each(true, false) { tab.click("Just this one: Fasting blood test") }
  expect all_clears(tab)[..3] == [
    "3:15 pm",
    "You can eat as usual",
    "Your copy of the colonoscopy leaflet has a gap for food, which ends at 4:00 am on Tuesday 15 June. {advice}",
  ]
  expect warnings(tab).size == 1
}

test "“Right now” doesn't say that nothing is restricted in a gap without a warning" {
  // It's 9:00 am. The low-fibre line ends at 9:30, and the rest begins at 10:30.
  early_end = retiming(:colonoscopy, 0, :before(72 * hour), :before(25 * hour))
  tab = open_stored(london, [(:colonoscopy, "2027-06-08", "10:30")], copies: [early_end])
  said = css(".right-now :is(li, .gap)")
  expect tab.count(css(".right-now")) == 1 and tab.count(css(".right-now .gap")) == 0
  wait(31m)
  expect tab.texts(said) == [
    "Nothing is restricted just now.",
    "Your copy of the colonoscopy leaflet has a gap for food, which ends at 10:30 am. {advice}",
  ]
  wait(1h)
  expect tab.count(css(".right-now")) == 1 and tab.count(css(".right-now .gap")) == 0
}

test "“Right now” warns of a gap only while no other leaflet restricts that" {
  (eyes, treadmill): (Appointment, Appointment) =
    ((:eyes, "2027-06-09", "09:00"), (:treadmill, "2027-06-08", "09:00"))
  said = css(".right-now :is(h2, li, .gap)")
  alone = open_stored(london, [eyes], copies: [early_no_caffeine()])
  wait(1h)
  expect alone.texts(said) == [
    "Right now, at 10:00 am",
    "Nothing is restricted just now.",
    "Your copy of the eye exam leaflet has a gap for drink, which ends at 9:00 am on Wednesday 9 June. {advice}",
  ]

  both = open_stored(london, [eyes, treadmill], copies: [early_no_caffeine()])
  expect both.texts(said) == [
    "Right now, at 10:00 am",
    "No caffeine until 9:00 am on Tuesday 8 June, then nothing to drink Exercise ECG leaflet Dilated eye exam leaflet (your copy)",
  ]
}
