// Tests of the page as a whole.
import test_tabs { BrowserTab, css, open_tab, wait }
import time { Date }
import ./calendar
import ./examples { Example }
import ./helpers { book, london, open_blank, open_stored, open_typed_and_confirmed, utc }
import ./rules/helpers as rule_helpers { adding }
import ./rules/leaflets { Demand, Edge, Medicine, Test }
import ./rules/span

with test_tabs

// The days are a week's worth, and then just before each change of the clocks and the new year.
test "the example in README.md runs as shown, on any day" {
  set_time_limit(120s)
  days_on = each(0, 1, 2, 3, 4, 5, 6, 21, 238, 300)
  tab = open_blank(london)
  wait(24h * days_on)
  tab.visit("/")
  today = calendar.plus_days(Date { year: 2027, month: 3, day: 1 }, days_on)
  weeks = if calendar.days_since_monday(today) <= 2 { 1 } else { 2 }
  date = calendar.plus_days(today.monday(), weeks * 7 + 2)
  book(tab, :abdomen, "{date}", "10:00")
  book(tab, :pelvis, "{date}", "11:00")
  tab.click("Continue")
  tab.click("Check my appointments")
  wednesday = "Wednesday {date.day} {time.month_names[date.month - 1]}"
  year = if date.year == today.year { "" } else { " {date.year}" }
  expect tab.texts(css("h1, .script p:last-child, .problem h3")) == [
    "Ring the booking desk first",
    "Could you move my abdominal ultrasound to 9:00 am on {wednesday}{year}? The order would be abdominal ultrasound, then pelvic ultrasound. If not, what should I do?",
    "One leaflet says to drink, and another says not to",
  ]

  tab.click("The desk agreed to these times")
  expect tab.texts(css("h1, .day h2, .moment time, .headline")) == [
    "Your plan",
    wednesday,
    "3:00 am",
    "No food until 9:30 am",
    "Clear fluids only (no caffeine) until 7:00 am, then nothing to drink",
    "7:00 am",
    "Nothing to drink until 9:30 am",
    "8:20 am",
    "Leave home for a journey of 30 minutes",
    "8:50 am",
    "Check in for your abdominal ultrasound",
    "9:30 am",
    "You can eat as usual",
    "You can drink as usual",
    "Drink 1 litre of water by 10:00 am",
    "10:00 am",
    "Keep your bladder full until 11:30 am",
    "10:50 am",
    "Check in for your pelvic ultrasound",
    "11:30 am",
    "You can use the toilet",
    "Go home and be back by about 12 noon",
  ]
}

// Ten tests, each a week after the last, with barium at the end.
fn open_every_plan() -> BrowserTab {
  open_typed_and_confirmed(utc, [
    (:blood, "2027-03-08", "09:00"),
    (:abdomen, "2027-03-15", "09:00"),
    (:pelvis, "2027-03-22", "09:00"),
    (:bone, "2027-03-29", "09:00"),
    (:ct, "2027-04-05", "09:00"),
    (:gastroscopy, "2027-04-12", "09:00"),
    (:colonoscopy, "2027-04-19", "09:00"),
    (:treadmill, "2027-04-26", "09:00"),
    (:eyes, "2027-05-03", "09:00"),
    (:barium, "2027-05-10", "09:00"),
  ])
}

fn open_every_clash() -> BrowserTab {
  open_typed_and_confirmed(utc, Test.all.map(test => (test, "2027-03-10", "09:00")))
}

fn names_medicine(text: Str) -> Bool {
  lower = text.lower_ascii()
  ["medicine", "tablet", "dose", "insulin", "pill"].any(word => lower.contains(word))
    or Medicine.all.any(medicine => lower.contains(medicine.label))
}

test "outside its own panel, neither a plan nor a referral speaks of medicines" {
  set_time_limit(120s)
  tab = if each(true, false) { open_every_plan() } else { open_every_clash() }
  expect tab.count(css(".day, .problem")) >= 10
  expect not tab.texts(css("main > :not(.overview, .medicines), .overview > :not(.medicines)"))
    .any(it => names_medicine(it))
  expect tab.texts(css(".medicines p")) == [
    "Nothing here is an instruction about the medicines you already use, not even “No food” or “Nothing to drink”. If a dose falls in one of those times, ask the department what to do.",
    "Ask before the day if you use:",
  ]
  expect tab.count(css(".medicines li")) == Medicine.all.size
}

test "no leaflet's own words speak of medicines" {
  for test in Test.all {
    expect not test.sample().lines().any(line => names_medicine(line.words))
    expect not test.cautions().any(caution => names_medicine(caution.reason))
  }
}

test "nor can any line of a copy" (demand: Demand) { expect not names_medicine(demand.words()) }

test "ten tests at one time can still be put in an order that gives a plan" {
  set_time_limit(120s)
  tab = open_every_clash()
  tab.click("The desk agreed to these times")
  expect tab.count(css(".problem")) == 0 and tab.count(css(".verdict.danger")) == 0
}

test "ten copies of twelve lines, which reach a week each way, can be put in order too" {
  set_time_limit(120s)
  week = (Demand.limit(:no_caffeine), Edge.before(7 * span.day), Edge.after(7 * span.day))
  copies = Test.all.map(it => adding(it, List.filled(12 - it.sample().clauses.size, week)))
  tab = open_stored(london, Test.all.map(test => (test, "2027-03-17", "09:00")), copies: copies)
  tab.click("The desk agreed to these times")
  expect tab.count(css(".problem")) == 0 and tab.count(css(".verdict.danger")) == 0
  tab.click("Appointments")
  expect tab.count(css(".entry .badge")) == 10
}

test "there's no plan while the hours of sleep make no sense" {
  tab = open_tab("/")
  book(tab, :treadmill, "2027-03-10", "09:00")
  tab.click("Continue")
  tab.type("I go to bed at", "7:00 am")
  tab.click("Your plan")
  expect tab.texts(css("h1")) == ["One more question"]
}

test "someone who sleeps by day gets alarms by their own hours" {
  tab = open_typed_and_confirmed(utc, [(:colonoscopy, "2027-03-10", "09:00")])
  tab.click("About you")
  tab.type("I go to bed at", "10:00 am")
  tab.type("I get up at", "5:00 pm")
  tab.click("Your plan")
  expect tab.texts(css(".task:has(.note) .headline"))
    == ["Drink the first litre of bowel preparation by 4:00 pm"]
}

test "every screen fits a small phone" {
  set_time_limit(120s)
  tab = open_tab("/")
  tab.resize(340, 700)
  tab.click(each("One test spoils another", "Three tests that fit"))
  for step in ["Your plan", "About you", "Appointments"] {
    tab.click(step)
    expect not tab.overflows_horizontally(css("html"))
  }
}

test "clicking and typing at random breaks nothing" {
  set_time_limit(120s)
  tab = open_tab("/")

  // The empty first screen fits this window. After a reload that shortens the page, the old place
  // is restored until a person scrolls or clicks, which undoes the scroll that `click` does by
  // script.
  tab.resize(1280, 900)
  tab.click(each("Two leaflets disagree", "One test spoils another", "Three tests that fit"))
  tab.run_random_steps(80)
}

test "a link that a reload leaves half out of sight can still be clicked" {
  set_time_limit(120s)
  tab = open_tab("/")
  tab.click("Two leaflets disagree")
  tab.click("Appointments")
  tab.scroll_by(css("html"), 0.0, 300.0)
  tab.reload()
  (link, page) = (tab.bounding_box("About you"), tab.bounding_box(css("html")))
  tab.point_at(css("html"), link.x + link.width / 2.0, link.y + link.height - 2.0 - page.y)
  tab.pointer_down()
  tab.pointer_up()
  expect tab.address() == "/?step=questions"
}

test "no one click on the first screen loses an answer for good" {
  set_time_limit(120s)
  tab = open_typed_and_confirmed(utc, [
    (:eyes, "2027-03-10", "09:00"), (:gastroscopy, "2027-03-12", "14:00"),
  ])
  tab.click("Appointments")
  tab.click("Barium meal")
  tab.type("Time of barium meal", "11:00")
  before = tab.stored(:local, "answers")
  labels =
    Test.all.map(it => it.title) + Example.all.map(it => it.label) + ["Start again", "Continue"]
  label = each(labels)
  rows = tab.count(css(".entry"))
  tab.click(label)

  // Ticking another test only adds a row, which unticking it takes away.
  if tab.count(css(".entry")) > rows { tab.click(label) }
  if tab.stored(:local, "answers") != before { tab.click("Undo") }
  expect tab.stored(:local, "answers") == before
}

type DaysAway = Int where -700 <= it <= 700

test "wherever an appointment is named, its year is too, unless it's this year" (
  days: DaysAway,
  do_overlap: Bool,
) {
  set_time_limit(120s)
  date = calendar.plus_days(Date { year: 2027, month: 3, day: 1 }, days)
  second = if do_overlap { "14:00" } else { "15:00" }
  tab = open_typed_and_confirmed(utc, [(:bone, "{date}", "14:00"), (:blood, "{date}", second)])
  var named = tab.texts(css(".when, .script p:first-child, .sequence li:not(.moved) div > span"))
  tab.click("Appointments")
  named.append(tab.texts(css(".entry-note")))
  expect named.size >= 3
  expect named.filter(it => it.contains(" {date.year}") != (date.year != 2027)) == []
}

type HalfHour = Int where 0 <= it < 48
type DayOfMonth = Int where 26 <= it <= 29

test "any appointments around a change of the clocks get a plan or a question" (
  booked: [(Test, DayOfMonth, HalfHour); 3],
) {
  set_time_limit(120s)
  written = Map.of(
    booked,
    ((test, day, half)) => (test, ("2027-03-{day}", "{(half / 2).zero_pad(2)}:{half % 2 * 3}0")),
  )
  tab = open_typed_and_confirmed(
    london,
    written.keys().map(test => (test, written[test].0, written[test].1)),
  )
  expect tab.count(css(".bookings")) + tab.count(css(".script")) == 1
}
