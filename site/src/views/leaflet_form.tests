import test_tabs { BrowserTab, css, open_tab, role, wait }
import ../helpers { calendar_entries, copy_leaflet, june, london, open_stored, open_typed }
import ../rules/helpers as rule_helpers { retiming }

with test_tabs, Clock = june()

// `end` is such as "1 from" or "2 until".
fn retime(tab: BrowserTab, end: Str, days: Int = 0, hours: Int = 0, minutes: Int = 0) {
  tab.type("Line {end}: days", "{days}")
  tab.type("Line {end}: hours", "{hours}")
  tab.type("Line {end}: minutes", "{minutes}")
}

fn add_line(tab: BrowserTab, name: Str) {
  tab.type("Another line", name)
  tab.click("Add this line")
}

// The days, times and headlines of the plan's rows of one kind.
fn rows(tab: BrowserTab, kind: Str) -> List<Text> {
  tab.click("Your plan")
  row = ".event{kind}"
  tab.texts(css(".day:has({row}) h2, .moment:has({row}) time, {row} .headline"))
}

// She makes her copy in the form, where both of its lines now begin 12 hours before.
fn open_and_type_copy() -> BrowserTab {
  tab = open_stored(london, [(:blood, "2027-06-15", "09:00")])
  copy_leaflet(tab, :blood, () => {
    retime(tab, "1 from", hours: 12)
    retime(tab, "2 from", hours: 12)
  })

  tab
}

test "a longer fast is in the plan and the calendar, and lasts until she uses the sample again" {
  tab = open_and_type_copy()
  tab.reload()
  expect rows(tab, ".limit") == [
    "Monday 14 June",
    "9:00 pm",
    "No food until 9:15 am on Tuesday 15 June",
    "Water only until 9:15 am on Tuesday 15 June",
  ]
  expect Set.of(tab.texts(css(".day .leaflet-tag"))).keys()
    == ["Fasting blood test leaflet (your copy)"]
  entries = calendar_entries(tab)
  expect entries[..2].map(it => it.outline()) == [
    "20270614T200000Z to 20270615T081500Z: No food",
    "20270614T200000Z to 20270615T081500Z: Water only",
  ]
  expect entries.all(
    it => it.description.contains("your copy") and not it.description.contains("sample")
  )

  tab.click("Appointments")
  tab.type("Date of fasting blood test", "2027-06-16")
  expect rows(tab, ".limit")[..2] == ["Tuesday 15 June", "9:00 pm"]
  tab.click("Appointments")
  tab.click("Use the sample again: Fasting blood test")
  expect rows(tab, ".limit")[..2] == ["Tuesday 15 June", "11:00 pm"]
  tab.click("Undo")
  expect rows(tab, ".limit")[..2] == ["Tuesday 15 June", "9:00 pm"]
}

test "Undo brings back her copy, and so does ticking its test, unless she has started again" {
  tab = open_and_type_copy()
  (first, second) = (each("Fasting blood test", "Start again"), each("Undo", "Fasting blood test"))
  tab.click(first)
  tab.click(second)
  is_back = second == "Undo" or first == second
  expect tab.is_visible("Using your copy") == is_back
  tab.click("My leaflet is different: Fasting blood test")
  expect tab.value("Line 1 from: hours") == if is_back { "12" } else { "10" }
}

test "an example opens with the samples, and a copy that's made in it isn't kept" {
  tab = open_and_type_copy()
  saved = tab.stored(:local, "answers")
  tab.click("Three tests that fit")
  expect not tab.has_text(css("body"), "your copy")
  copy_leaflet(tab, :blood, () => retime(tab, "1 from", hours: 8))
  expect tab.is_visible("Using your copy")
  tab.click("Leave the example")
  expect tab.stored(:local, "answers") == saved
}

test "a copy that allows clear fluids turns a referral into a plan" {
  tab = open_stored(london, [(:abdomen, "2027-06-15", "10:00"), (:pelvis, "2027-06-15", "11:00")])
  expect tab.texts(css("h1")) == ["Ring the booking desk first"]
  said = tab.texts(css("main"))[0].lower_ascii()
  expect not ["your copy", "my copy", "different", "sample"].any(it => said.contains(it))
  copy_leaflet(tab, :abdomen, () => {
    tab.click("Remove line 3: Nothing to drink")
    retime(tab, "2 until")
    tab.type("Line 2 until: before or after", "after the test ends")
  })

  expect rows(tab, ":is(.topic-drink, .task)") == [
    "Tuesday 15 June",
    "4:00 am",
    "Clear fluids only (no caffeine) until 10:30 am",
    "9:30 am",
    "Drink 1 litre of water by 10:00 am",
  ]
  expect tab.texts(css(":is(.topic-drink, .task) .leaflet-tag"))
    == ["Abdominal ultrasound leaflet (your copy)", "Pelvic ultrasound leaflet"]
}

test "a stricter copy turns a plan into a referral, whose order follows the copy" {
  tab = open_stored(london, [(:pelvis, "2027-06-15", "09:00"), (:abdomen, "2027-06-15", "11:00")])
  expect tab.texts(css("h1")) == ["Your plan"]
  copy_leaflet(tab, :abdomen, () => retime(tab, "3 from", hours: 4))
  tab.click("Your plan")
  expect tab.texts(css(".verdict, .script p:nth-child(2), .side:last-child p")) == [
    "1 thing needs sorting out",
    "The pelvic ultrasound leaflet says “Drink 1 litre of water” from 7:30 am to 8:00 am on Tuesday 15 June, but my copy of the abdominal ultrasound leaflet says “Nothing to drink” from 7:00 am to 11:30 am on Tuesday 15 June.",
    "Your copy of the abdominal ultrasound leaflet says “Do not drink anything, even water” from 4 hours before until the test is over. That is from 7:00 am to 11:30 am on Tuesday 15 June.",
  ]
  expect not tab.texts(css("main"))[0].lower_ascii().contains("check")
  expect tab.texts(css(".moved strong, .moved span:not([class])"))
    == ["Abdominal ultrasound", "12 noon on Tuesday 15 June"]
  tab.click("The desk agreed to these times")
  expect rows(tab, ".topic-drink")[3..] == ["8:00 am", "Nothing to drink until 12:30 pm"]
}

fn say_she_cannot_get_up(tab: BrowserTab) {
  tab.click("About you")
  tab.click("I can get up in the night if I have to")
  tab.click("Check my appointments")
}

test "a litre of bowel preparation can be retimed to the evening before" {
  tab = open_stored(london, [(:colonoscopy, "2027-06-15", "09:00")])
  say_she_cannot_get_up(tab)
  expect tab.texts(css("h1")) == ["Ring the booking desk first"]
  copy_leaflet(tab, :colonoscopy, () => {
    for (end, hours) in [("6 from", 13), ("6 until", 12), ("7 from", 13), ("7 until", 10)] {
      retime(tab, end, hours: hours)
    }
  })

  expect rows(tab, ".task") == [
    "Monday 14 June",
    "3:00 pm",
    "Drink the first litre of bowel preparation by 4:00 pm",
    "8:00 pm",
    "Drink the second litre of bowel preparation by 9:00 pm",
  ]
}

fn time_second_litre(tab: BrowserTab, from: Int, until: Int) {
  retime(tab, "6 from", hours: from)
  retime(tab, "6 until", hours: until)
}

test "saving is refused if the second litre begins before the first ends" {
  (from, until) = each((21, 20), (18, 17))
  tab = open_stored(london, [(:colonoscopy, "2027-06-15", "14:00")])
  saved = tab.stored(:local, "answers")
  copy_leaflet(tab, :colonoscopy, () => time_second_litre(tab, from, until))
  wait(100ms)
  reason = "The second litre can't begin before the first ends."
  expect tab.texts(role(:alert)) == [reason]
  expect tab.texts(css("[aria-label='Line 6 from'] [role=alert]")) == [reason]
  expect tab.is_focused("Line 6 from: days") and tab.stored(:local, "answers") == saved

  time_second_litre(tab, 17, 16)
  tab.click("Save my leaflet")
  expect rows(tab, ".task") == [
    "Monday 14 June",
    "8:00 pm",
    "Drink the first litre of bowel preparation by 9:00 pm",
    "9:00 pm",
    "Drink the second litre of bowel preparation by 10:00 pm",
  ]
}

test "a copy that was saved with an early second litre is still followed, but can't be saved again" {
  early = retiming(:colonoscopy, 5, :before(21 * 60), :before(20 * 60))
  tab = open_stored(london, [(:colonoscopy, "2027-06-15", "14:00")], copies: [early])
  plan: List<Text> = [
    "Monday 14 June",
    "5:00 pm",
    "Drink the second litre of bowel preparation by 6:00 pm",
    "8:00 pm",
    "Drink the first litre of bowel preparation by 9:00 pm",
  ]
  expect rows(tab, ".task") == plan
  copy_leaflet(tab, :colonoscopy, () => {})
  expect tab.texts(role(:alert)) == ["The second litre can't begin before the first ends."]
  tab.click("Cancel")
  expect rows(tab, ".task") == plan
}

test "bowel preparation and the limits on travel can't be removed, or added to any leaflet" {
  test = each(Test.all)
  tab = open_typed(london, [(test, "", "")])
  tab.click("My leaflet is different: {test.title}")
  expect tab.count(css(".clock")) == 0
  expect tab.texts(css(".adding option")) == [
    "Low-fibre food only",
    "No food",
    "No caffeine",
    "Clear fluids only (no caffeine)",
    "Water only",
    "Nothing to drink",
    "Keep your bladder full",
    "Stay at home",
    "Eat a light meal, such as white toast",
    "Drink water",
  ]
  kept: List<Text> = match test {
    :colonoscopy => [
      "4. Drink the first litre of bowel preparation",
      "6. Drink the second litre of bowel preparation",
      "9. No driving, and no travelling alone",
    ]
    :gastroscopy => ["4. No driving, and no travelling alone"]
    :eyes => ["1. No driving"]
    else => []
  }

  expect tab.texts(css(".lines .line:not(:has(button)) legend")) == kept
  expect tab.texts(css(".lines .line:not(:has(select)) legend"))
    == kept.filter(it => it.contains("driving"))
}

test "a copy that clashes with itself is saved and referred, and she's told to check it" {
  tab = open_stored(london, [(:bone, "2027-06-15", "11:00")])
  copy_leaflet(tab, :bone, () => {
    add_line(tab, "Drink water")
    tab.type("Line 1: how much", "750 ml")
    retime(tab, "1 from", hours: 1)
    retime(tab, "1 until", minutes: 30)
  })

  plan: List<Text> = ["Tuesday 15 June", "10:00 am", "Drink 750 ml of water by 10:30 am"]
  expect rows(tab, ".task") == plan
  copy_leaflet(tab, :bone, () => {
    add_line(tab, "Nothing to drink")
    retime(tab, "2 from", hours: 2)
    tab.type("Line 2 until: before or after", "after the test ends")
  })

  tab.click("Your plan")
  tab.reload()
  expect tab.texts(css(".verdict, .faulty strong, .script strong, .orders, .problem h3")) == [
    "1 thing needs sorting out",
    "Check your copy of the bone density scan leaflet.",
    "I can't follow all of this. What should I do?",
    "Two lines of your copy clash",
  ]
  tab.click("Check my copy: Bone density scan")
  tab.click("Remove line 2: Nothing to drink")
  tab.click("Save my leaflet")
  expect tab.is_focused(css("main")) and rows(tab, ".task") == plan
}

test "a copy that clashes with its own test gets no order, even for another problem" {
  (line, title) = each(
    ("Drink water", "A step falls during its own test"),
    ("Stay at home", "An appointment falls when you have to be at home"),
  )

  tab = open_stored(london, [
    (:abdomen, "2027-06-15", "10:00"), (:pelvis, "2027-06-15", "11:00"),
    (:bone, "2027-06-17", "11:00"),
  ])
  expect tab.count(css(".orders")) == 1 and tab.count(css(".faulty")) == 0
  copy_leaflet(tab, :bone, () => {
    add_line(tab, line)
    tab.type("Line 1 until: before or after", "after the test ends")
  })

  tab.click("Your plan")
  expect tab.texts(css(".faulty strong, .orders, .problem h3")) == [
    "Check your copy of the bone density scan leaflet.",
    "One leaflet says to drink, and another says not to",
    title,
  ]
}

test "a meal that's most of a week before its test gets an alarm, or a referral" {
  tab = open_stored(london, [(:bone, "2027-06-22", "11:00")])
  copy_leaflet(tab, :bone, () => {
    add_line(tab, "Eat a light meal, such as white toast")
    retime(tab, "1 from", days: 6, hours: 8)
    retime(tab, "1 until", days: 6, hours: 7)
  })

  expect rows(tab, ".task")
    == ["Wednesday 16 June", "3:00 am", "Eat a light meal, such as white toast by 4:00 am"]
  expect tab.texts(css(".task .source, .task .note")) == [
    "Bone density scan leaflet (your copy) From 6 days 8 hours before until 6 days 7 hours before.",
    "This falls in your sleeping hours, so set an alarm.",
  ]
  say_she_cannot_get_up(tab)
  expect tab.texts(css("h1, .problem h3"))
    == ["Ring the booking desk first", "A step falls while you are asleep"]
}

test "each line shows its own times, and those from the end move with the length" {
  tab = open_typed(london, [(:ct, "2027-06-15", "14:00"), (:bone, "", "")])
  tab.click("My leaflet is different: CT scan with contrast")
  tab.type("The test takes: hours", "1")
  tab.type("Check in: minutes", "45")
  tab.click("Remove line 1: No food")
  retime(tab, "1 from", days: 1)
  expect tab.texts(css(".clock")) == [
    "From 1:15 pm to 3:30 pm on Tuesday 15 June.",
    "From 2:00 pm on Monday 14 June to 3:30 pm on Tuesday 15 June.",
    "From 1:00 pm to 1:30 pm on Tuesday 15 June.",
    "From 3:30 pm to 6:30 pm on Tuesday 15 June.",
  ]
}

test "saving is refused with the reason in place, and leaving keeps the plan as it was" {
  (field, typed, place, reason) = each(
    ("Line 3 until: hours", "3", "Line 3 until", "This line has to end after it begins."),
    ("Line 3 until: hours", "2", "Line 3 until", "This line has to end after it begins."),
    ("Line 1 from: minutes", "9721", "Line 1 from", "This can be up to 7 days."),
    ("Line 1 from: hours", "", "Line 1 from", "Fill in every box. Put 0 for none."),
    (
      "The test takes: minutes",
      "4",
      "The test takes",
      "The test has to take from 5 minutes to 8 hours.",
    ),
    ("Check in: hours", "2", "Check in", "Checking in can be up to 2 hours before."),
  )

  tab = open_stored(london, [(:abdomen, "2027-06-15", "14:00")])
  plan = tab.texts(css("main"))
  copy_leaflet(tab, :abdomen, () => {
    tab.type("Line 3 until: before or after", "before the test starts")
    tab.type(field, typed)
  })

  wait(100ms)
  expect tab.texts(role(:alert)) == [reason]
  expect tab.texts(css("[aria-label='{place}'] [role=alert]")) == [reason]
  expect tab.is_focused(css("[aria-label='{place}'] label:first-of-type input"))
  tab.click("Cancel")
  tab.click("Your plan")
  expect tab.texts(css("main")) == plan
}

test "nothing but the button saves, and the form opens afresh" {
  tab = open_stored(london, [(:blood, "2027-06-15", "09:00")])
  saved = tab.stored(:local, "answers")
  tab.click("Appointments")
  tab.click("My leaflet is different: Fasting blood test")
  retime(tab, "1 from", hours: 12)
  tab.press_in("Line 1 from: hours", "enter")
  expect tab.count(role(:dialog)) == 1
  if each(true, false) { tab.press("escape") } else { tab.reload() }
  expect tab.stored(:local, "answers") == saved
  tab.click("My leaflet is different: Fasting blood test")
  expect tab.value("Line 1 from: hours") == "10"
}

test "a thirteenth line can't be added, and twelve fit a small phone" {
  set_time_limit(120s)
  tab = open_typed(london, [(:colonoscopy, "2027-06-15", "14:00")])
  tab.resize(340, 700)
  tab.click("My leaflet is different: Colonoscopy")
  for _ in 0..3 { add_line(tab, "Drink water") }
  expect tab.count(css(".lines .line")) == 12 and tab.is_disabled("Add this line")
  expect tab.is_visible("A leaflet can have up to 12 lines besides the visit.")
  expect not tab.overflows_horizontally(css(".leaflet-form"))
  expect tab.bounding_boxes(css(".leaflet-form :is(input, select, button)"))
    .all(it => it.height >= 44.0 and it.width >= 44.0)
  save = tab.bounding_box("Save my leaflet")
  expect save.y + save.height <= 700.0
  tab.click("Remove line 1: Low-fibre food only")
  expect tab.is_enabled("Add this line")
}

test "saving a copy keeps what another tab has entered meanwhile" {
  tab = open_stored(london, [(:blood, "2027-06-15", "09:00"), (:abdomen, "2027-06-16", "14:00")])
  other = open_tab("/")
  copy_leaflet(tab, :blood, () => {
    retime(tab, "1 from", hours: 12)
    other.type("Time of fasting blood test", "10:00")
    copy_leaflet(other, :abdomen, () => retime(other, "1 from", hours: 7))
  })

  expect rows(tab, ".topic-food") == [
    "Monday 14 June",
    "10:00 pm",
    "No food until 10:15 am on Tuesday 15 June",
    "Wednesday 16 June",
    "7:00 am",
    "No food until 2:30 pm",
  ]
}
