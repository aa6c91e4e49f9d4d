import test_tabs { BrowserTab, css, open_tab, wait }
import ../helpers {
  Appointment, calendar_entries, calendar_lines, june, london, open_stored,
  open_typed_and_confirmed, take_an_adult, utc,
}
import ../rules/circumstances { Ride }
import ../rules/helpers as rule_helpers { adding }
import ../rules/leaflets { Edge, Test }
import ../rules/span { day }

with test_tabs

fn open_spoiled_scan() -> BrowserTab {
  open_typed_and_confirmed(utc, [(:barium, "2027-03-05", "09:00"), (:bone, "2027-03-08", "14:00")])
}

fn question(tab: BrowserTab) -> Text? { tab.texts(css(".script p")).last() }

test "the question asks for the order that's chosen" {
  tab = open_spoiled_scan()
  expect tab.texts(css(".sequence li > div > *, .sequence .badge")) == [
    "Bone density scan",
    "2:00 pm on Monday 8 March",
    "Keep",
    "Barium meal",
    "3:00 pm on Monday 8 March",
    "Instead of 9:00 am on Friday 5 March",
    "Move",
  ]
  expect question(tab)
    == "Could you move my barium meal to 3:00 pm on Monday 8 March? The order would be bone density scan, then barium meal. If not, what should I do?"
  tab.click("Option 2")
  expect question(tab)
    == "Could you move my bone density scan to 10:00 am on Friday 12 March? The order would be barium meal, then bone density scan. If not, what should I do?"
}

test "no time is suggested at a weekend" {
  tab = open_typed_and_confirmed(utc, [
    (:ct, "2027-03-05", "16:00"), (:blood, "2027-03-06", "09:00"),
  ])
  tab.click("Option 2")
  expect tab.texts(css(".moved span:not([class])")) == ["8:00 am on Monday 8 March"]
}

test "agreeing to an order gives a plan, and can be undone" {
  tab = open_spoiled_scan()
  tab.click("Option 2")
  tab.click("The desk agreed to these times")
  expect tab.texts(css("h1, .bookings .when"))
    == ["Your plan", "9:00 am on Friday 5 March", "10:00 am on Friday 12 March"]
  tab.click("Undo")
  expect tab.texts(css("h1")) == ["Ring the booking desk first"]
}

test "Undo doesn't erase what another tab has entered since" {
  tab = open_spoiled_scan()
  tab.click("The desk agreed to these times")
  other = open_tab("/")
  other.type("Time of barium meal", "16:00")
  wait(1s)
  tab.click("Undo")
  expect tab.is_visible("That can't be undone, as your answers have changed since.")
  expect tab.texts(css(".bookings .when"))
    == ["2:00 pm on Monday 8 March", "4:00 pm on Monday 8 March"]
}

test "the ride home is asked about again when its day changes" {
  tab = open_typed_and_confirmed(utc, [
    (:barium, "2027-02-26", "09:00"), (:colonoscopy, "2027-03-03", "14:00"),
  ])
  tab.click("The desk agreed to these times")
  expect tab.texts(css("h1")) == ["One more question"]
}

test "an adult who would stay on the old day is asked about again for the new one" {
  tab = open_typed_and_confirmed(utc, [
    (:barium, "2027-02-26", "09:00"), (:colonoscopy, "2027-03-03", "14:00"),
  ])
  tab.click("The desk agreed to these times")
  tab.click("About you")
  tab.click("An adult will take me home")
  tab.click("Your plan")
  expect tab.texts(css("h1, .notice a")) == ["One more question", "Say whether an adult will stay"]
}

test "when no move can help, the desk is simply asked" {
  tab = open_typed_and_confirmed(utc, [
    (:barium, "2027-02-25", "09:00"), (:bone, "2027-02-26", "14:00"),
  ])
  expect tab.count(css(".orders")) == 0
  expect question(tab) == "I can't follow all of this. What should I do?"
}

test "no time is suggested that she would sleep through, even beside a far later appointment" {
  // Whatever time a clinic offers, the second litre is due between 3:00 am and 12:30 pm.
  tab = open_typed_and_confirmed(utc, [
    (:colonoscopy, "2027-03-10", "09:00"), (:bone, "2027-07-07", "14:00"),
  ])
  tab.click("About you")
  tab.type("I go to bed at", "8:00 pm")
  tab.type("I get up at", "1:00 pm")
  tab.click("I can get up in the night if I have to")
  tab.click("Check my appointments")
  expect question(tab) == "I can't follow all of this. What should I do?"
}

test "a colonoscopy isn't moved once its bowel preparation has come due" {
  // The first litre is due at 3:00 pm today, and keeps her at home until 6:00 pm.
  tab = open_typed_and_confirmed(utc, [
    (:colonoscopy, "2027-03-02", "09:00"), (:eyes, "2027-03-01", "17:00"),
  ])
  wait(7h)
  tab.reload()
  expect tab.texts(css(".moved strong")) == ["Dilated eye exam"]
  expect not tab.is_visible("Option 2")
}

test "the time that she asked the desk for is the one that's saved, though the call takes a while" {
  // 10:30 tomorrow is the first time that leaves a day's notice, and only until 9:01.
  tab = open_typed_and_confirmed(utc, [
    (:abdomen, "2027-03-01", "15:00"), (:pelvis, "2027-03-01", "16:00"),
  ])
  expect tab.texts(css(".moved span:not([class])")) == ["10:30 am on Tuesday 2 March"]
  wait(5m)
  tab.click("The desk agreed to these times")
  tab.click("Say when I sleep")
  tab.click("Check my appointments")
  expect tab.texts(css(".bookings .when"))
    == ["3:00 pm on Monday 1 March", "10:30 am on Tuesday 2 March"]
}

test "times that have gone out of date are pointed out, and only replaced when she asks" {
  tab = open_typed_and_confirmed(utc, [
    (:abdomen, "2027-03-01", "15:00"), (:pelvis, "2027-03-01", "16:00"),
  ])
  expect tab.count(css(".orders .alert")) == 0
  wait(5m)
  expect tab.has_text(css(".orders .alert"), "they may now be too soon")
  tab.click("Suggest new times")
  expect tab.texts(css(".moved span:not([class]), .orders .alert"))
    == ["11:00 am on Tuesday 2 March"]
  wait(5m)
  expect tab.count(css(".orders .alert")) == 0
}

type Slot = Int where 0 <= it < 2 * 18
type Delay = Int where 1 <= it <= 180

// Books two tests for one half hour from 8:00 to 16:30, today or tomorrow.
fn open_overlap(first: Test, second: Test, slot: Slot) -> BrowserTab {
  date = if slot < 18 { "2027-03-01" } else { "2027-03-02" }
  time = "{(8 + slot % 18 / 2).zero_pad(2)}:{slot % 2 * 3}0"
  open_typed_and_confirmed(utc, Set.of([first, second]).keys().map(test => (test, date, time)))
}

test "the question and its order stay as she read them, however long she waits" (
  first: Test,
  second: Test,
  slot: Slot,
  minutes: Delay,
) {
  set_time_limit(120s)
  tab = open_overlap(first, second, slot)
  if tab.is_visible("Option 2") { tab.click("Option 2") }
  (read, times) =
    (tab.texts(css(".script p, .sequence li")), tab.texts(css(".sequence div > span")))
  wait(1m * minutes)
  expect tab.texts(css(".script p, .sequence li")) == read
  if times.is_empty() { return }

  tab.click("The desk agreed to these times")
  tab.click("Appointments")
  saved = tab.texts(css(".entry-note")).map(it => Text(it.cut('.').0))
  expect saved.sorted() == times.sorted()
}

test "an order says which rides it would need, before she asks for it" {
  // By 4:30 pm, the first time with a day's notice is on the morning after sedation.
  tab = open_typed_and_confirmed(utc, [
    (:colonoscopy, "2027-03-02", "10:00"), (:bone, "2027-03-01", "18:00"),
  ])
  wait(7h + 30m)
  tab.reload()
  expect tab.texts(css(".orders h2, .sequence strong, .need")) == [
    "An order that would work",
    "Colonoscopy",
    "An adult would have to take you home.",
    "An adult would have to stay with you until 12 noon on Wednesday 3 March.",
    "Bone density scan",
    "An adult would have to take you there.",
    "An adult would have to take you home.",
  ]
}

test "after eye drops, an order only says that she couldn't drive" {
  tab = open_typed_and_confirmed(utc, [
    (:eyes, "2027-03-10", "14:00"), (:bone, "2027-03-10", "14:00"),
  ])
  expect tab.texts(css(".sequence strong, .need"))
    == ["Bone density scan", "Dilated eye exam", "You could not drive home."]
}

test "an order that leaves her journey unsettled isn't said to work" {
  tab = open_typed_and_confirmed(utc, [
    (:colonoscopy, "2027-03-10", "14:00"), (:bone, "2027-03-10", "10:00"),
  ])
  tab.click("About you")
  tab.type("Getting to the hospital takes", "2 hours")
  tab.click("Your plan")
  expect tab.texts(css(".orders h2, .orders .alert")) == [
    "An order that would help",
    "Even at these times, your journey or your ride home would still need sorting out.",
  ]
}

test "an order only helps someone who has nobody to stay with her" with Clock = june() {
  tab = open_typed_and_confirmed(london, [
    (:gastroscopy, "2027-06-15", "14:00"), (:bone, "2027-06-15", "14:00"),
  ])
  tab.click("About you")
  tab.click("No, nobody can stay until then")
  tab.click("Check my appointments")
  expect tab.texts(css(".verdict, .orders h2, .orders .alert")) == [
    "2 things need sorting out",
    "An order that would help",
    "Even at these times, you would still need an adult to stay with you.",
  ]
}

test "a long fast is pointed out beside its order, in the plan and in the calendar"
    with Clock = june() {
  warning: Text = "Together, your leaflets mean no food for 30 hours 15 minutes, from 10:00 am on Monday 14 June. That is longer than any one of them asks, so check with the department if you are frail, pregnant or have diabetes."
  tab = open_typed_and_confirmed(london, [
    (:colonoscopy, "2027-06-15", "10:00"), (:blood, "2027-06-15", "14:00"),
  ])
  expect tab.texts(css(".moved strong, .moved span:not([class]), .orders .alert"))
    == ["Fasting blood test", "4:00 pm on Tuesday 15 June", warning]
  tab.click("The desk agreed to these times")
  tab.click("About you")
  take_an_adult(tab, [:colonoscopy, :blood])
  tab.click("Check my appointments")
  expect tab.texts(css("h1, main > .alert")) == ["Your plan", warning]
  [fast] = calendar_entries(tab).filter(it => it.description.contains("Together"))
    else panic("just one entry has a warning")
  expect fast.title == "No food" and fast.description.starts_with("{warning} Colonoscopy")
  expect calendar_lines(tab).count(it => it.contains("Together")) == 1
}

test "a colonoscopy alone has no warning of a long fast" with Clock = june() {
  tab = open_typed_and_confirmed(london, [(:colonoscopy, "2027-06-15", "10:00")])
  expect tab.texts(css("h1, main > .alert")) == ["Your plan"]
  expect calendar_entries(tab).any(it => it.title == "No food")
  expect not calendar_lines(tab).any(it => it.contains("Together"))
}

test "each order warns of just the fasts that its own plan would, with or without drink" {
  booked: List<Appointment> = each(
    [(Test.colonoscopy, "2027-03-10", "10:00"), (Test.blood, "2027-03-10", "14:00")],
    [(Test.abdomen, "2027-03-10", "10:00"), (Test.barium, "2027-03-10", "10:00")],
    [(Test.abdomen, "2027-03-10", "10:00"), (Test.gastroscopy, "2027-03-10", "10:00")],
  )

  tab = open_typed_and_confirmed(utc, booked)
  tab.click(each("Option 1", "Option 2"))
  warnings = tab.texts(css(".orders .alert"))
  tab.click("The desk agreed to these times")
  tab.click("About you")
  take_an_adult(tab, booked.map(it => it.0))
  tab.click("Check my appointments")
  expect tab.texts(css("h1")) == ["Your plan"] and tab.texts(css("main > .alert")) == warnings
  expect calendar_lines(tab).count(it => it.contains("Together")) == warnings.size
  entries = calendar_entries(tab)
  expect warnings.all(warning => entries.any(it => it.description.contains(warning)))
}

type LimitsTravel = Test where it is :eyes | :gastroscopy | :colonoscopy

test "an order that would work gives a plan, with no help but what it named" (
  limiting: LimitsTravel,
  other: Test,
  slot: Slot,
  ride: Ride,
  lives_far: Bool,
) {
  set_time_limit(120s)
  tab = open_overlap(limiting, other, slot)
  tab.click("About you")
  tab.click(css("#ride-home-{limiting.name}-{ride.name}"))
  if lives_far { tab.type("Getting to the hospital takes", "2 hours") }
  tab.click("Your plan")
  if tab.count(css(".orders")) == 0 { return }

  (would_work, needs) = (tab.is_visible("An order that would work"), tab.count(css(".need")))
  tab.click("The desk agreed to these times")
  tab.click("About you")
  tab.click(css("#ride-home-{limiting.name}-{ride.name}"))
  expect tab.count(css("fieldset")) == needs
  take_an_adult(tab, [limiting, other])
  tab.click("Check my appointments")
  expect (tab.texts(css("h1")) == ["Your plan"]) == would_work
}

test "a line that's a week from its test is checked against that night, at any time on offer"
    with Clock = june() {
  (from, until) =
    each((Edge.before(7 * day), Edge.before(6 * day)), (Edge.after(6 * day), Edge.after(7 * day)))
  tab = open_stored(london, [(:bone, "2027-06-22", "11:00")], copies: [
    adding(:bone, [(:meal, from, until)]),
  ])
  tab.click("About you")
  tab.click("I can get up in the night if I have to")
  tab.click("Check my appointments")
  expect tab.texts(css(".problem h3, .orders h2")) == ["A step falls while you are asleep"]
}
