import test_tabs { BrowserTab, css, open_tab }
import ../helpers { book, june, london, open_stored, open_typed_and_confirmed, utc }
import ../rules/helpers as rule_helpers { twelve_hour_fast }

with test_tabs

fn open_busy_morning() -> BrowserTab {
  open_typed_and_confirmed(utc, [
    (:gastroscopy, "2027-03-10", "13:00"),
    (:blood, "2027-03-10", "08:30"),
    (:pelvis, "2027-03-10", "09:30"),
  ])
}

test "three leaflets read as one timeline" {
  tab = open_busy_morning()
  expect tab.texts(css(".bookings .when")) == [
    "8:30 am on Wednesday 10 March",
    "9:30 am on Wednesday 10 March",
    "1:00 pm on Wednesday 10 March",
  ]
  expect tab.texts(css(".day h2, .moment time, .headline")) == [
    "Tuesday 9 March",
    "10:30 pm",
    "No food until 2:30 pm on Wednesday 10 March",
    "Water only until 8:45 am on Wednesday 10 March, then clear fluids only (no caffeine)",
    "Wednesday 10 March",
    "7:50 am",
    "Leave home for a journey of 30 minutes",
    "8:00 am",
    "Drink 1 litre of water by 8:30 am",
    "8:20 am",
    "Check in for your fasting blood test",
    "8:30 am",
    "Keep your bladder full until 10:00 am",
    "8:45 am",
    "Clear fluids only (no caffeine) until 11:00 am, then nothing to drink",
    "9:20 am",
    "Check in for your pelvic ultrasound",
    "10:00 am",
    "You can use the toilet",
    "Go home and be back by about 10:30 am",
    "11:00 am",
    "Nothing to drink until 2:30 pm",
    "12 noon",
    "Leave home for a journey of 30 minutes",
    "12:30 pm",
    "Check in for your gastroscopy",
    "2:30 pm",
    "You can eat as usual",
    "You can drink as usual",
    "No driving, and no travelling alone until 2:30 pm on Thursday 11 March",
    "Go home with an adult and be back by about 3:00 pm",
    "Thursday 11 March",
    "2:30 pm",
    "You can drive and travel as usual",
  ]
}

test "each instruction names its leaflet and its interval, even one that's overruled" {
  tab = open_busy_morning()
  expect tab.texts(css(".limit .source, .task .source")) == [
    "Fasting blood test leaflet From 10 hours before until the test is over.",
    "Gastroscopy leaflet From 6 hours before until the test is over.",
    "Fasting blood test leaflet From 10 hours before until the test is over.",
    "Gastroscopy leaflet “Clear fluids only (no caffeine)”, from 6 hours before until 2 hours before. The stricter rule comes first.",
    "Pelvic ultrasound leaflet From 1 hour 30 minutes before until 1 hour before.",
    "Pelvic ultrasound leaflet From 1 hour before until the test is over.",
    "Gastroscopy leaflet From 6 hours before until 2 hours before.",
    "Gastroscopy leaflet From 2 hours before until the test is over.",
    "Gastroscopy leaflet From the end of the test until 24 hours after.",
  ]
}

test "caffeine stays ruled out when clear fluids take over from no caffeine" {
  tab = open_typed_and_confirmed(utc, [
    (:ct, "2027-03-10", "15:00"), (:treadmill, "2027-03-11", "09:00"),
  ])
  expect tab.texts(css(".limit.topic-drink .headline, .limit.topic-drink .wording"))[..6] == [
    "No caffeine until 11:00 am, then clear fluids only (no caffeine)",
    "Have no tea, coffee, cola or energy drinks.",
    "Clear fluids only (no caffeine) until 3:30 pm, then no caffeine",
    "Drink only clear fluids, such as water or pale squash, with no milk, tea, coffee, cola or energy drinks.",
    "No caffeine until 9:00 am on Thursday 11 March, then nothing to drink",
    "Have no tea, coffee, cola or energy drinks.",
  ]
}

test "each visit says when it starts and ends, and each all clear names the leaflet that ended last" {
  tab = open_busy_morning()
  expect tab.texts(css(".visit .wording")) == [
    "It starts at 8:30 am and should be over by 8:45 am.",
    "It starts at 9:30 am and should be over by 10:00 am.",
    "It starts at 1:00 pm and should be over by 2:30 pm.",
  ]
  expect tab.texts(css(".all-clear .source"))[..2] == [
    "Pelvic ultrasound leaflet End of “Keep your bladder full”.",
    "Gastroscopy leaflet End of “No food”.",
  ]
}

test "an early start has its notes about sleep" {
  tab = open_typed_and_confirmed(utc, [(:ct, "2027-03-10", "07:30")])
  expect tab.texts(css(".event:has(.note) .headline strong, .note")) == [
    "No food",
    "This begins while you are usually asleep.",
    "Clear fluids only (no caffeine)",
    "This begins while you are usually asleep.",
    "Drink 500 ml of water",
    "This falls in your sleeping hours, so set an alarm.",
    "You will be away from home, so take it with you.",
    "Leave home",
    "Set an alarm for this.",
    "Drink plenty of water to clear the dye",
    "You will be away from home, so take it with you.",
  ]
}

test "a fast that begins at midnight is listed once, on the day that it begins" {
  tab = open_typed_and_confirmed(utc, [(:blood, "2027-03-10", "10:00")])
  expect tab.texts(css(".day h2, .carried li, .moment time"))
    == ["Wednesday 10 March", "midnight", "9:20 am", "9:50 am", "10:15 am"]
}

test "a fast that two leaflets lengthen is pointed out" {
  expect open_busy_morning().texts(css(".alert")) == [
    "Together, your leaflets mean no food for 16 hours, from 10:30 pm on Tuesday 9 March. That is longer than any one of them asks, so check with the department if you are frail, pregnant or have diabetes.",
  ]
}

test "a dose in the night keeps its time, and gets an alarm" {
  tab = open_typed_and_confirmed(utc, [(:colonoscopy, "2027-03-10", "09:00")])
  expect tab.texts(css(".task .headline, .task .note")) == [
    "Drink the first litre of bowel preparation by 4:00 pm",
    "Drink the second litre of bowel preparation by 5:00 am",
    "This falls in your sleeping hours, so set an alarm.",
  ]
}

test "a day with nothing new still says what's in force" {
  tab = open_typed_and_confirmed(utc, [(:colonoscopy, "2027-03-10", "09:00")])
  expect tab.texts(css(".day h2, .carried li"))[..3] == [
    "Sunday 7 March",
    "Monday 8 March",
    "Still in force: Low-fibre food only until 9:00 am on Tuesday 9 March, then no food Colonoscopy leaflet",
  ]
}

test "a drink that's due on the way is to be taken along" {
  tab = open_typed_and_confirmed(utc, [(:pelvis, "2027-03-10", "14:00")])
  expect tab.count(css(".note")) == 0
  tab.click("About you")
  tab.type("Getting to the hospital takes", "1 hour")
  tab.click("Your plan")
  expect tab.texts(css(".note")) == ["You will be away from home, so take it with you."]
}

test "a journey on the morning after sedation has a reminder" {
  tab = open_typed_and_confirmed(utc, [
    (:gastroscopy, "2027-03-10", "14:00"), (:bone, "2027-03-11", "09:00"),
  ])
  expect tab.texts(css(".note")) == ["“No driving, and no travelling alone” still applies."]
}

test "the all clear to drive doesn't lift a limit on leaving home" {
  // Her sight is back at 4:30 pm, and the bowel preparation keeps her in from 3:00 to 6:00 pm.
  tab = open_typed_and_confirmed(utc, [
    (:eyes, "2027-03-09", "09:00"), (:colonoscopy, "2027-03-10", "09:00"),
  ])
  expect tab.texts(css(".all-clear:has(.note) strong, .all-clear .note"))
    == ["You can drive and travel as usual", "“Stay at home” still applies."]
}

test "the all clear to go out doesn't lift a limit on travel" {
  tab = open_typed_and_confirmed(utc, [
    (:eyes, "2027-03-09", "12:00"), (:colonoscopy, "2027-03-10", "09:00"),
  ])
  expect tab.texts(css(".all-clear:has(.note) strong, .all-clear .note"))
    == ["You can go out", "“No driving” still applies."]
}

test "ten hours are ten real hours on the night that the clocks go forward" {
  tab = open_typed_and_confirmed(london, [(:blood, "2027-03-28", "09:00")])
  expect tab.texts(css(".moment time")) == ["10:00 pm", "8:20 am", "8:50 am", "9:15 am"]
  expect tab.has_text(css(".alert"), "The clocks change during this plan.")
}

test "a time in the hour that the clocks repeat says which of the two it is" {
  (time, fast) = each(
    ("10:30", "1:30 am (before the clocks go back)"),
    ("11:30", "1:30 am (after the clocks go back)"),
    ("12:00", "2:00 am"),
  )

  tab = open_typed_and_confirmed(london, [(:blood, "2027-10-31", time)])
  expect tab.texts(css(".moment time"))[0] == fast
}

// Each quarter of an hour later for the test is a quarter of an hour later for its fast.
test "no two times are written alike, around any change of the clocks" {
  set_time_limit(120s)
  (zone, date) = each(
    ("Europe/London", "2027-03-28"),
    ("Europe/London", "2027-10-31"),
    ("America/Havana", "2027-11-07"),
    ("Australia/Lord_Howe", "2027-04-04"),
  )

  tab = open_typed_and_confirmed(zone, [(:blood, date, "09:00")])
  var written = List<Text>()
  for quarter in 9 * 4..13 * 4 {
    tab.click("Appointments")
    tab.type(
      "Time of fasting blood test",
      "{(quarter / 4).zero_pad(2)}:{(quarter % 4 * 15).zero_pad(2)}",
    )
    tab.click("Your plan")
    written.push(tab.texts(css(".moment time"))[0])
  }

  expect Set.of(written).keys() == written
}

test "there's no plan until the ride home is known" {
  tab = open_tab("/")
  book(tab, :eyes, "2027-03-10", "09:00")
  tab.click("Your plan")
  expect tab.texts(css("h1")) == ["One more question"]
  tab.click("Say how I will get home")
  tab.click("On my own, by taxi, bus or on foot")
  tab.click("Check my appointments")
  expect tab.is_visible("Go home by taxi, bus or on foot")
}

test "medicines are only named as something to ask about" {
  expect open_busy_morning().texts(css(".medicines li")) == [
    "Insulin or tablets for diabetes Fasting blood test leaflet Gastroscopy leaflet",
    "Blood thinners Gastroscopy leaflet",
    "Water tablets Pelvic ultrasound leaflet",
  ]
}

test "a day's chart has each bar at its time" {
  tab = open_typed_and_confirmed(utc, [
    (:ct, "2027-03-10", "12:00"), (:abdomen, "2027-03-10", "09:00"),
  ])
  expect tab.texts(css(".lane-name")) == ["Food", "Drink", "To do", "Hospital"]
  expect tab.texts(css(".axis span")) == ["6 am", "12 noon", "6 pm"]
  expect hours_of_bars(tab, ".topic-food") == [(3.0, 12.5)]
  expect hours_of_bars(tab, ".topic-drink") == [(3.0, 7.0), (7.0, 9.5), (9.5, 12.5)]
  expect hours_of_bars(tab, ".task") == [(11.0, 11.5), (12.5, 15.5)]
  expect hours_of_bars(tab, ".test-ct") == [(11.75, 12.5)]
  expect hours_of_bars(tab, ".night")[..2] == [(0.0, 7.0), (22.5, 24.0)]
}

// Where the bars begin and end on a day's chart, to the nearest quarter of an hour.
fn hours_of_bars(tab: BrowserTab, class: Str) -> List<(F64, F64)> {
  track = tab.bounding_boxes(css(".track"))[0]
  tab.bounding_boxes(css(".bar{class}")).map(bar => {
    left = (bar.x - track.x) / track.width
    ((left * 96.0).round() / 4.0, ((left + bar.width / track.width) * 96.0).round() / 4.0)
  })
}

test "the printout has the whole plan, and no controls" {
  tab = open_busy_morning()
  rows = tab.texts(css(".event"))
  tab.click("Print my plan")
  tab.set_printing(true)
  expect tab.texts(css(".event")) == rows and tab.is_visible("Your medicines")
  expect not tab.is_visible("Print my plan") and not tab.is_visible("About you")
}

test "a plan calls her copy hers, and only a sample a sample" with Clock = june() {
  tab = open_stored(
    london,
    [(:blood, "2027-06-15", "09:00"), (:abdomen, "2027-06-15", "10:00")],
    copies: [twelve_hour_fast()],
  )
  expect tab.texts(css(".topic-food .source, .carried li:first-child, .medicines li")) == [
    "Insulin or tablets for diabetes Fasting blood test sample leaflet Abdominal ultrasound leaflet",
    "Fasting blood test leaflet (your copy) From 12 hours before until the test is over.",
    "Abdominal ultrasound leaflet From 6 hours before until the test is over.",
    "Still in force: No food until 10:30 am Fasting blood test leaflet (your copy) Abdominal ultrasound leaflet",
  ]
  expect tab.has_text(css(".small-print"), "Apart from what you have copied in, the leaflets")
}
