import test_tabs { BrowserTab, css, open_tab, role, wait }
import ../helpers {
  book, calendar_entries, copy_leaflet, june, london, open_typed, open_typed_and_confirmed, utc,
}
import ../rules/leaflets { Test }

with test_tabs

test "nothing is asked when nothing matters" {
  tab = open_tab("/")
  book(tab, :bone, "2027-03-10", "13:00")
  tab.click("Continue")
  expect tab.address() == "/?step=plan"
  tab.click("About you")
  expect tab.texts(css(".question h2")) == ["Your sleep"] and tab.count(css(".optional")) == 1
}

test "each question is asked only for the appointments that raise it" {
  (test, time, asked) = each(
    (Test.blood, "14:00", "Your sleep"),
    (Test.blood, "08:30", "Your sleep, Your journey"),
    (Test.bone, "09:00", "Your sleep, Your journey"),
    (Test.pelvis, "14:00", "Your journey"),
    (Test.eyes, "14:00", "Your journey, Your ride home"),
    (
      Test.colonoscopy,
      "09:00",
      "Your sleep, Your journey, Your ride home, Someone to stay with you",
    ),
  )

  tab = open_tab("/")
  book(tab, test, "2027-03-10", time)
  tab.click("Continue")
  expect tab.texts(css(".question:not(.optional) h2")).join(", ") == asked
}

test "someone who can't get up is asked about her journey to an early appointment" {
  tab = open_tab("/")
  book(tab, :blood, "2027-03-10", "08:30")
  tab.click("Continue")
  tab.click("I can get up in the night if I have to")
  tab.type("Getting to the hospital takes", "1 hour 30 minutes")
  tab.click("Check my appointments")
  expect tab.texts(css(".problem h3")) == ["You would be out while you are asleep"]
}

fn enter_scan(time: Str) -> BrowserTab {
  tab = open_typed(london, [(:bone, "2027-06-15", time)])
  tab.click("Continue")
  tab
}

test "a scan that a long journey would make early asks about both sleep and the journey"
    with Clock = june() {
  tab = enter_scan(each("09:45", "12:05", "19:41"))
  expect tab.texts(css(".question:not(.optional) h2")) == ["Your sleep", "Your journey"]
  expect not tab.has_text(css("main"), "skip")
}

test "a scan that no journey would make early or late asks nothing" with Clock = june() {
  expect enter_scan(each("12:10", "19:40")).texts(css("h1, .journey")) == ["Your plan"]
}

test "someone who sleeps by day is asked about her journey once she says so" with Clock = june() {
  tab = enter_scan("15:00")
  tab.click("About you")
  tab.type("I go to bed at", "6:00 am")
  tab.type("I get up at", "12 noon")
  expect tab.texts(css(".question:not(.optional) h2")) == ["Your sleep", "Your journey"]
}

test "a morning scan is referred if she lives far away and can't get up" with Clock = june() {
  tab = enter_scan("09:45")
  tab.click("I can get up in the night if I have to")
  tab.type("Getting to the hospital takes", "3 hours")
  tab.click("Check my appointments")
  expect tab.texts(css("h1, .side:first-child p")) == [
    "Ring the booking desk first",
    "With a journey of 3 hours and checking in, the bone density scan runs from 6:35 am to 10:05 am on Tuesday 15 June.",
  ]
}

test "a morning scan has a time to leave home" with Clock = june() {
  tab = enter_scan("09:45")
  if each(true, false) { tab.click("I can get up in the night if I have to") }
  tab.click("Check my appointments")
  expect tab.texts(css(".moment:first-child :is(time, strong, .note)")) == ["9:05 am", "Leave home"]
}

test "a test in her sleep has a time to leave home, and an alarm" with Clock = june() {
  tab = open_typed(london, [(:blood, "2027-06-15", "07:00")])
  tab.click("Continue")
  tab.type("I get up at", "8:00 am")
  tab.type("Getting to the hospital takes", "30 minutes")
  tab.click("Check my appointments")
  expect tab.texts(css(".moment:has(.journey .note) :is(time, strong, .note)"))
    == ["6:20 am", "Leave home", "Set an alarm for this."]
  entry = calendar_entries(tab).last() else panic("the calendar is empty")
  expect entry.start == "20270615T052000Z" and entry.title == "Leave home"
  expect entry.alarm.has("TRIGGER:PT0M")
}

test "the ride home has to be chosen, and the answers are kept" {
  tab = open_tab("/")
  book(tab, :gastroscopy, "2027-03-10", "09:00")
  tab.click("Continue")
  expect tab.texts(css("legend")) == [
    "How will you get home after your gastroscopy, at about 10:30 am on Wednesday 10 March?",
    "After your gastroscopy, will an adult stay with you until 10:30 am on Thursday 11 March?",
  ]
  tab.click("Yes, an adult will stay with me")
  tab.type("Getting to the hospital takes", "45 minutes")
  tab.click("Check my appointments")
  expect tab.texts(role(:alert)) == ["Choose how you will get home."]
  tab.click("An adult will take me home")
  tab.click("Check my appointments")
  expect tab.address() == "/?step=plan"
  tab.back()
  tab.reload()
  expect tab.is_checked("An adult will take me home")
  expect tab.value("Getting to the hospital takes") == "45"
}

test "a night has to have some length" {
  tab = open_tab("/")
  book(tab, :blood, "2027-03-10", "08:30")
  tab.click("Continue")
  tab.type("I go to bed at", "7:00 am")
  tab.click("Check my appointments")
  expect tab.is_visible("Choose two different times.") and tab.address() == "/?step=questions"
}

test "no later step shows while one appointment is half filled in" {
  tab = open_tab("/")
  book(tab, :bone, "2027-03-10", "09:00")
  book(tab, :barium, "2027-03-09", "")
  tab.click(each("About you", "Your plan"))
  expect tab.texts(css("h1")) == ["First, your appointments"]
}

test "the morning after sedation, there's no plan until the way there is known" {
  tab = open_tab("/")
  book(tab, :gastroscopy, "2027-03-10", "09:00")
  book(tab, :bone, "2027-03-11", "10:15")
  tab.click("Continue")
  expect tab.texts(css("legend"))[1..] == [
    "How will you get to your bone density scan, leaving at about 9:35 am on Thursday 11 March?",
    "After your gastroscopy, will an adult stay with you until 10:30 am on Thursday 11 March?",
  ]
  tab.click("Yes, an adult will stay with me")
  tab.click("An adult will take me home")
  tab.click("Check my appointments")
  expect tab.texts(role(:alert)) == ["Choose how you will get there."]
  expect tab.is_focused("An adult will take me there")
  tab.click("Your plan")
  expect tab.texts(css("h1")) == ["One more question"]
  tab.click("Say how I will get there")
  tab.click("An adult will take me there")
  tab.click("Check my appointments")
  expect tab.texts(css(".journey strong"))
    == ["Leave home", "Go home with an adult", "Leave home with an adult", "Go home"]
}

test "the way there is asked about again when its day changes" {
  tab = open_typed_and_confirmed(utc, [
    (:gastroscopy, "2027-03-10", "09:00"), (:bone, "2027-03-11", "10:15"),
  ])
  tab.click("Appointments")
  tab.type("Date of bone density scan", "2027-03-12")
  tab.type("Date of bone density scan", "2027-03-11")
  tab.click("Your plan")
  expect tab.is_visible("Say how I will get there")
}

test "there's no plan from a journey that she never gave" with Clock = june() {
  tab = open_typed(london, [(:pelvis, "2027-06-15", "09:00")])
  tab.click("Your plan")
  expect tab.texts(css("h1")) == ["One more question"]
  tab.click(css(".notice a"))
  tab.type("Getting to the hospital takes", "2 hours")
  tab.click("Check my appointments")
  leaving = css(".moment:first-child time, .moment:first-child .headline")
  expect tab.texts(leaving) == ["6:50 am", "Leave home for a journey of 2 hours"]
  entry = calendar_entries(tab).last() else panic("the calendar is empty")
  expect entry.start == "20270615T055000Z" and entry.title == "Leave home"
  expect entry.alarm.has("TRIGGER:PT0M")
  tab.reload()
  expect tab.texts(leaving) == ["6:50 am", "Leave home for a journey of 2 hours"]
}

test "sleep is asked about once a new time makes it matter" with Clock = june() {
  tab = open_typed(london, [(:abdomen, "2027-06-15", "15:00"), (:pelvis, "2027-06-15", "16:00")])
  tab.click("Continue")
  expect tab.texts(css(".question:not(.optional) h2")) == ["Your journey"]
  tab.click("Check my appointments")
  expect tab.texts(css(".moved strong, .moved span:not([class])"))
    == ["Abdominal ultrasound", "2:00 pm on Tuesday 15 June"]
  tab.click("The desk agreed to these times")
  expect tab.texts(css("h1")) == ["One more question"]
  tab.click("Say when I sleep")
  tab.click("Check my appointments")
  expect tab.texts(css("h1")) == ["Your plan"]
}

test "someone who sleeps by day can say so, and nobody else has to" with Clock = june() {
  tab = open_typed(london, [(:pelvis, "2027-06-15", "14:00")])
  tab.click("About you")
  sleeps_by_day = each(true, false)
  if sleeps_by_day {
    tab.type("I go to bed at", "9:00 am")
    tab.type("I get up at", "4:00 pm")
    tab.click("I can get up in the night if I have to")
  }

  tab.click("Check my appointments")
  expect tab.texts(css("h1"))
    == [if sleeps_by_day { "Ring the booking desk first" } else { "Your plan" }]
}

test "a referral comes at once, and a journey alone is asked about by name" {
  tab = open_typed(london, [(:abdomen, "2027-03-10", "15:00"), (:pelvis, "2027-03-10", "16:00")])
  tab.click("Your plan")
  expect tab.texts(css("h1")) == ["Ring the booking desk first"]
  tab.click("Option 2")
  tab.click("The desk agreed to these times")
  expect tab.texts(css("h1, .notice a")) == ["One more question", "Say how long my journey takes"]
}

test "hours of sleep that make no sense only stop her where sleep matters" {
  tab = open_typed(london, [(:bone, "2027-03-10", "14:00")])
  tab.click("About you")
  tab.type("I go to bed at", "7:00 am")
  tab.click("Check my appointments")
  expect tab.texts(css("h1")) == ["Your plan"]
}

test "an example confirms nothing for her own appointments" {
  tab = open_typed(london, [(:pelvis, "2027-03-10", "09:00")])
  tab.click("Three tests that fit")
  tab.click("About you")
  tab.click("Check my appointments")
  tab.click("Leave the example")
  tab.click("Your plan")
  expect tab.texts(css("h1")) == ["One more question"]
}

test "there's no plan with sedation until she says that an adult will stay with her"
    with Clock = june() {
  tab = open_typed(london, [(:gastroscopy, "2027-06-15", "14:00")])
  tab.click("Continue")
  tab.click("An adult will take me home")
  tab.click("Check my appointments")
  expect tab.texts(role(:alert)) == ["Choose whether an adult will stay with you."]
  expect tab.texts(css(".stay-gastroscopy legend"))
    == ["After your gastroscopy, will an adult stay with you until 3:30 pm on Wednesday 16 June?"]
  expect tab.is_focused("Yes, an adult will stay with me")
  expect tab.count(css(".stay-gastroscopy :checked")) == 0
  tab.click("Your plan")
  expect tab.texts(css("h1")) == ["One more question"]
  tab.click("Say whether an adult will stay")
  tab.click("Yes, an adult will stay with me")
  tab.click("Check my appointments")
  tab.reload()
  expect tab.texts(css("h1")) == ["Your plan"]

  tab.click("Appointments")
  tab.type("Date of gastroscopy", "2027-06-17")
  tab.click("Continue")
  tab.click("An adult will take me home")
  expect tab.has_text(css(".stay-gastroscopy legend"), "until 3:30 pm on Friday 18 June?")
  tab.click("Your plan")
  expect tab.texts(css("h1")) == ["One more question"]
}

test "one tab confirms only what it asked, and keeps what another has entered" {
  tab = open_typed(london, [(:pelvis, "2027-03-10", "14:00")])
  tab.click("Continue")
  other = open_tab("/")
  other.type("Time of pelvic ultrasound", "15:00")
  tab.click("Check my appointments")
  expect tab.texts(css("h1, .when")) == ["Your plan", "3:00 pm on Wednesday 10 March"]
  other.type("Time of pelvic ultrasound", "09:00")
  wait(1s)
  expect tab.texts(css("h1, .notice a")) == ["One more question", "Say when I sleep"]
}

// These raise the questions on sleep and the journey, each at some times only, and never a ride.
type NeedsNoRide = Test where it is :blood | :abdomen | :pelvis | :bone
type ClinicHour = Int where 8 <= it <= 16
type Move = book(NeedsNoRide, ClinicHour) | check | agree | reload | start_again

// The questions that "About you" now needs answered. It leaves that screen open.
fn needed(tab: BrowserTab) -> List<Text> {
  tab.click("About you")
  tab.texts(css(".question:not(.optional) h2"))
}

test "whatever she does, there's a plan only once she has confirmed each question that matters" (
  first: (NeedsNoRide, ClinicHour),
  moves: [Move; 4],
) {
  set_time_limit(120s)
  tab = open_tab("/")
  var confirmed = List<Text>()
  for move in [Move.book(first.0, first.1)] + moves[..] {
    match move {
      :book(test, hour) => {
        tab.click("Appointments")
        if not tab.is_checked(test.title) { tab.click(test.title) }
        tab.type("Date of {test.noun}", "2027-03-10")
        tab.type("Time of {test.noun}", "{hour.zero_pad(2)}:00")
      }
      :check => {
        confirmed.append(needed(tab))
        if tab.is_visible("Check my appointments") { tab.click("Check my appointments") }
      }
      :agree => if tab.count(css(".orders")) == 1 { tab.click("The desk agreed to these times") }
      :reload => tab.reload()
      :start_again => {
        tab.click("Appointments")
        if tab.is_visible("Start again") { tab.click("Start again") }
        confirmed.clear()
      }
    }

    unconfirmed = needed(tab).filter(it => not confirmed.has(it))
    tab.click("Your plan")
    [heading] = tab.texts(css("h1")) else panic("a screen has one heading")
    if heading is "Ring the booking desk first" | "First, your appointments" { continue }
    expect heading == if unconfirmed.is_empty() { "Your plan" } else { "One more question" }
  }
}

test "a limit on drink that's no fast raises the question on sleep, and not on the journey"
    with Clock = june() {
  tab = open_typed(london, [(:bone, "2027-06-15", "14:00")])
  copy_leaflet(tab, :bone, () => {
    tab.type("Another line", "No caffeine")
    tab.click("Add this line")
    tab.type("Line 1 from: hours", "12")
    tab.type("Line 1 until: before or after", "after the test ends")
  })

  tab.click("Continue")
  expect tab.texts(css(".question:not(.optional) h2")) == ["Your sleep"]
  tab.click("Check my appointments")
  expect tab.texts(css(".moment:first-child :is(time, strong, .note)"))
    == ["2:00 am", "No caffeine", "This begins while you are usually asleep."]
  expect tab.count(css(".journey")) == 0
  expect tab.texts(css(".medicines li")) == ["Calcium supplements Bone density scan sample leaflet"]
}
