// Tests of the plan for one appointment.
import test_tabs { BrowserTab, css, open_tab }
import ../helpers { calendar_entries, june, london, open_stored, printed_copies }
import ../rules/helpers as rule_helpers { adding, early_no_caffeine, retiming, twelve_hour_fast }
import ../rules/leaflets { Demand, Edge, Test }
import ../rules/span { day, hour }

with test_tabs, Clock = june()

fn just(tab: BrowserTab, test: Test) { tab.click("Just this one: {test.title}") }

fn days(tab: BrowserTab) -> List<Text> { tab.texts(css(".day h2")) }

fn rows(tab: BrowserTab) -> List<Text> {
  tab.texts(css(".day h2, .carried li, .moment time, .headline"))
}

// The start and the title of each entry in the calendar file.
fn entries(tab: BrowserTab) -> List<Text> {
  calendar_entries(tab).map(it => "{it.start} {it.title}")
}

fn open_weeks_apart() -> BrowserTab {
  open_stored(london, [(:blood, "2027-06-15", "09:00"), (:gastroscopy, "2027-06-24", "14:00")])
}

test "just the gastroscopy has its own two days" {
  tab = open_weeks_apart()
  just(tab, :gastroscopy)
  expect tab.is_focused(css("main"))
  expect tab.texts(css("h1, .lead, .bookings strong")) == [
    "Your plan for your gastroscopy",
    "You have 1 other appointment. This is only the part of your plan from 8:00 am on Thursday 24 June to 3:30 pm on Friday 25 June. If a test runs late, so does everything that is timed from its end.",
    "Gastroscopy",
  ]
  expect rows(tab) == [
    "Thursday 24 June",
    "8:00 am",
    "No food until 3:30 pm",
    "Clear fluids only (no caffeine) until 12 noon, then nothing to drink",
    "12 noon",
    "Nothing to drink until 3:30 pm",
    "1:00 pm",
    "Leave home for a journey of 30 minutes",
    "1:30 pm",
    "Check in for your gastroscopy",
    "3:30 pm",
    "You can eat as usual",
    "You can drink as usual",
    "No driving, and no travelling alone until 3:30 pm on Friday 25 June",
    "Go home with an adult and be back by about 4:00 pm",
    "Friday 25 June",
    "Still in force: No driving, and no travelling alone until 3:30 pm Gastroscopy leaflet",
    "3:30 pm",
    "You can drive and travel as usual",
  ]
}

test "just the blood test has its own medicines and calendar, until she shows everything" {
  tab = open_weeks_apart()
  whole = tab.texts(css("main"))
  just(tab, :blood)
  expect days(tab) == ["Monday 14 June", "Tuesday 15 June"]
  expect tab.texts(css(".medicines li"))
    == ["Insulin or tablets for diabetes Fasting blood test leaflet"]
  expect entries(tab) == [
    "20270614T220000Z No food",
    "20270614T220000Z Water only",
    "20270615T075000Z Check in for your fasting blood test",
    "20270615T072000Z Leave home",
  ]
  tab.click("Show everything")
  expect days(tab)[2..] == ["Thursday 24 June", "Friday 25 June"] and entries(tab).size == 10
  expect tab.texts(css("main")) == whole
}

test "a printout has just what's shown, and ends with only the copies that it quotes" {
  set_time_limit(120s)
  water = adding(:bone, [(:water(750), :before(hour), :before(30))])
  tab = open_stored(
    london,
    [(:colonoscopy, "2027-06-15", "14:00"), (:bone, "2027-06-24", "11:00")],
    copies: [water],
  )
  just(tab, :colonoscopy)
  expect days(tab) == [
    "Saturday 12 June", "Sunday 13 June", "Monday 14 June", "Tuesday 15 June", "Wednesday 16 June",
  ]
  expect tab.texts(css(".day:has(.event.task) h2, .moment:has(.task) time, .task .headline")) == [
    "Monday 14 June",
    "8:00 pm",
    "Drink the first litre of bowel preparation by 9:00 pm",
    "Tuesday 15 June",
    "9:00 am",
    "Drink the second litre of bowel preparation by 10:00 am",
  ]
  expect printed_copies(tab) == []

  tab.click("Show everything")
  just(tab, :bone)
  expect rows(tab)[..3] == ["Thursday 24 June", "10:00 am", "Drink 750 ml of water by 10:30 am"]
  expect printed_copies(tab) == ["Bone density scan"]
  tab.set_printing(true)
  expect days(tab) == ["Thursday 24 June"] and tab.is_visible("You have 1 other appointment.")
  expect not tab.is_visible("Show everything")
}

test "a reload or leaving the screen brings back the whole plan, and no answer has changed" {
  tab = open_weeks_apart()
  (whole, saved) = (tab.texts(css("main")), tab.stored(:local, "answers"))
  just(tab, :gastroscopy)
  expect tab.stored(:local, "answers") == saved
  match each("reload", "link", "back") {
    "reload" => tab.reload()
    way => {
      tab.click("Appointments")
      if way == "link" { tab.click("Your plan") } else { tab.back() }
    }
  }

  expect tab.texts(css("main")) == whole and tab.stored(:local, "answers") == saved
}

test "only a plan for two or more has the button" {
  button = css("button", text: "Just this one")
  expect open_weeks_apart().count(button) == 2
  alone = open_stored(london, [(:gastroscopy, "2027-06-24", "14:00")])
  expect alone.texts(css("h1")) == ["Your plan"] and alone.count(button) == 0
  referral =
    open_stored(london, [(:abdomen, "2027-06-15", "10:00"), (:pelvis, "2027-06-15", "11:00")])
  expect referral.texts(css("h1")) == ["Ring the booking desk first"]
  expect referral.count(button) == 0
}

test "it follows another tab, and is the whole plan again once one appointment is left" {
  tab = open_weeks_apart()
  just(tab, :blood)
  other = open_tab("/")
  other.type("Date of fasting blood test", "2027-06-17")
  expect days(tab) == ["Wednesday 16 June", "Thursday 17 June"]
  other.click(each("Fasting blood test", "Gastroscopy"))
  expect tab.texts(css("h1")) == ["Your plan"] and not tab.is_visible("Show everything")
}

test "a stricter limit that began earlier comes first, with its real start and each line under it" {
  set_time_limit(120s)
  tab = open_stored(
    london,
    [(:blood, "2027-06-15", "09:00"), (:abdomen, "2027-06-15", "13:00")],
    copies: [twelve_hour_fast()],
  )
  just(tab, :abdomen)
  expect rows(tab)[..6] == [
    "Tuesday 15 June",
    "Already",
    "No food from 9:00 pm on Monday 14 June, until 1:30 pm on Tuesday 15 June",
    "Water only from 11:00 pm on Monday 14 June, until 9:15 am on Tuesday 15 June, then clear fluids only (no caffeine)",
    "9:15 am",
    "Clear fluids only (no caffeine) until 11:00 am, then nothing to drink",
  ]
  expect tab.texts(css(".moment:first-child .source")) == [
    "Fasting blood test leaflet (your copy) From 12 hours before until the test is over.",
    "Abdominal ultrasound leaflet From 6 hours before until the test is over.",
    "Fasting blood test leaflet (your copy) From 10 hours before until the test is over.",
    "Abdominal ultrasound leaflet “Clear fluids only (no caffeine)”, from 6 hours before until 2 hours before. The stricter rule comes first.",
  ]
  expect tab.has_text(css(".lead"), "Another leaflet applies then too.")
  expect tab.has_text(css("main > .alert"), "no food for 16 hours 30 minutes")
  expect entries(tab)[0] == "20270614T200000Z No food"
  expect printed_copies(tab) == ["Fasting blood test"]
}

test "the day after sedation, she still isn't to travel alone" {
  tab = open_stored(london, [
    (:gastroscopy, "2027-06-14", "14:00"), (:bone, "2027-06-15", "11:00"),
    (:blood, "2027-06-24", "09:00"),
  ])
  just(tab, :bone)
  expect tab.is_visible("You have 2 other appointments.")
  expect rows(tab) == [
    "Tuesday 15 June",
    "Already",
    "No driving, and no travelling alone from 3:30 pm on Monday 14 June, until 3:30 pm on Tuesday 15 June",
    "10:20 am",
    "Leave home with an adult for a journey of 30 minutes",
    "10:50 am",
    "Check in for your bone density scan",
    "11:20 am",
    "Go home with an adult and be back by about 11:50 am",
  ]
}

test "an all clear comes with a warning if another fast begins later that day" {
  tab = open_stored(london, [
    (:blood, "2027-06-15", "09:00"), (:gastroscopy, "2027-06-15", "16:00"),
  ])
  expect tab.count(css(".left-out")) == 0 and tab.count(css(".chart")) == 3
  just(tab, :blood)
  expect tab.is_visible("You can eat as usual")
  expect tab.texts(css(".day:has(.chart) h2")) == ["Monday 14 June"]
  expect tab.texts(css(".day:has(.left-out) h2, .left-out")) == [
    "Tuesday 15 June",
    "Your whole plan has more on this day, for your gastroscopy at 4:00 pm on Tuesday 15 June. Follow that too.",
  ]
}

test "another trip during the preparation is only named, and its fast is kept" {
  tab = open_stored(london, [
    (:blood, "2027-06-13", "11:00"), (:colonoscopy, "2027-06-15", "14:00"),
  ])
  just(tab, :colonoscopy)
  expect tab.texts(css(".day:has(.left-out) :is(h2, .left-out, time, .headline strong)")) == [
    "Sunday 13 June",
    "Your whole plan has more on this day, for your fasting blood test at 11:00 am on Sunday 13 June. Follow that too.",
    "1:00 am",
    "No food",
    "Water only",
    "11:15 am",
    "You can drink as usual",
    "Low-fibre food only",
  ]
}

// Each day that warns that the whole plan has more, and its warning.
fn warned_days(tab: BrowserTab) -> List<Text> {
  tab.texts(css(".day:has(.left-out) h2, .left-out"))
}

test "a day that only has another trip is shown, with its warning" {
  tab = open_stored(
    london,
    [(:bone, "2027-06-16", "10:00"), (:eyes, "2027-06-17", "11:00")],
    copies: [early_no_caffeine()],
  )
  just(tab, :eyes)
  expect days(tab) == ["Monday 14 June", "Tuesday 15 June", "Wednesday 16 June", "Thursday 17 June"]
  expect warned_days(tab) == [
    "Wednesday 16 June",
    "Your whole plan has more on this day, for your bone density scan at 10:00 am on Wednesday 16 June. Follow that too.",
  ]
  expect tab.count(css(".day:has(.left-out) .event")) == 0
}

test "a copy that it doesn't quote is named for its day and its gap, and isn't printed" {
  set_time_limit(120s)
  tab = open_stored(
    london,
    [(:blood, "2027-06-16", "09:00"), (:eyes, "2027-06-17", "11:00")],
    copies: [early_no_caffeine()],
  )
  just(tab, :blood)
  expect days(tab) == ["Tuesday 15 June", "Wednesday 16 June"]
  expect warned_days(tab) == [
    "Tuesday 15 June",
    "Your whole plan has more on this day, for your eye exam at 11:00 am on Thursday 17 June. Follow that too.",
  ]
  expect tab.texts(css(".moment:has(.all-clear) time, .all-clear :is(strong, .gap)")) == [
    "9:15 am",
    "You can eat as usual",
    "You can drink as usual",
    "Your copy of the eye exam leaflet has a gap for drink, which ends at 11:00 am on Thursday 17 June. Check your leaflet or ask the department first.",
  ]
  expect printed_copies(tab) == []
  tab.click("Show everything")
  expect printed_copies(tab) == ["Dilated eye exam"]
}

test "another trip is warned of on each day from leaving home until she's back" {
  (date, time, named) =
    each((14, "00:30", "12:30 am on Monday 14 June"), (13, "23:20", "11:20 pm on Sunday 13 June"))
  tab = open_stored(london, [
    (:bone, "2027-06-{date}", time),
    (:colonoscopy, "2027-06-15", "14:00"),
  ])
  just(tab, :colonoscopy)
  expect days(tab) == [
    "Saturday 12 June", "Sunday 13 June", "Monday 14 June", "Tuesday 15 June", "Wednesday 16 June",
  ]
  warning =
    "Your whole plan has more on this day, for your bone density scan at {named}. Follow that too."
  expect warned_days(tab) == ["Sunday 13 June", warning, "Monday 14 June", warning]
}

test "a trip is warned of on a last day that has no row, and not on the day after" {
  // She's to drink until 2:30 pm on the 17th.
  drinking = retiming(:ct, 3, :after(0), :after(2 * day))
  date = each(17, 18)
  tab = open_stored(
    london,
    [(:ct, "2027-06-15", "14:00"), (:eyes, "2027-06-{date}", "17:00")],
    copies: [drinking],
  )
  just(tab, :ct)
  expect days(tab)
    == [Text("Tuesday 15 June"), "Thursday 17 June"][..if date == 17 { 2 } else { 1 }]
  expect tab.count(css(".left-out")) == if date == 17 { 1 } else { 0 }
}

type DaysBefore = Int where 1 <= it <= 5
type ScanDay = Int where 14 <= it <= 22
type NearMidnight = Int where -9 <= it <= 9

test "each day that another trip touches, from the first to the last, is shown and names it" (
  before: DaysBefore,
  scan_day: ScanDay,
  tens: NearMidnight,
) {
  set_time_limit(120s)
  line = (Demand.limit(:no_caffeine), Edge.before(before * day), Edge.before(before * day - hour))
  start = scan_day * day + tens * 10
  time = "{(start % day / hour).zero_pad(2)}:{(start % hour).zero_pad(2)}"
  tab = open_stored(
    london,
    [(:bone, "2027-06-{start / day}", time), (:eyes, "2027-06-20", "12:00")],
    copies: [adding(:eyes, [line])],
  )
  just(tab, :eyes)

  // She leaves 40 minutes before the scan starts, and is back 50 minutes after.
  covered = List.filled_by(before + 1, i => 20 - before + i)
  touched = covered.filter(it => (start - 40) / day <= it <= (start + 49) / day)
  shown = covered.filter(it => touched.has(it) or it == 20 - before or it == 20)
  expect days(tab).map(it => it.words().list()[1].to_int()) == shown.map(it => some(it))
  expect tab.texts(css(".day:has(.left-out) h2")).map(it => it.words().list()[1].to_int())
    == touched.map(it => some(it))
  expect tab.texts(css(".left-out")).all(it => it.contains("for your bone density scan at"))
}

test "another leaflet's fast adds the medicines for diabetes, and no others" {
  (time, diabetes) = each(("14:00", 1), ("20:00", 0))
  tab = open_stored(london, [(:bone, "2027-06-15", "11:00"), (:gastroscopy, "2027-06-15", time)])
  just(tab, :bone)
  expect tab.texts(css(".medicines li"))
    == List.filled(diabetes, Text("Insulin or tablets for diabetes Gastroscopy leaflet"))
      + [Text("Calcium supplements Bone density scan leaflet")]
}

test "a drink that's under way as the part begins is still due" {
  tab = open_stored(london, [(:ct, "2027-06-15", "09:00"), (:eyes, "2027-06-15", "13:00")])
  just(tab, :eyes)
  expect rows(tab)[..4] == [
    "Tuesday 15 June",
    "Already",
    "Drink plenty of water to clear the dye from 9:30 am on Tuesday 15 June, by 12:30 pm",
    "12:15 pm",
  ]
}

test "the clocks are only said to change if that's within the part" {
  tab = open_stored(london, [(:bone, "2027-10-20", "11:00"), (:blood, "2027-10-31", "09:00")])
  test = each(Test.bone, :blood)
  just(tab, test)
  expect tab.has_text(css("main"), "The clocks change during this plan.") == (test == :blood)
}
