// What a referral says of a journey that she hasn't confirmed. To find every sentence that rests on
// the journey, the first two tests change it by a minute and see what changes.
import json
import test_tabs { BrowserTab, css, open_blank_tab }
import ./answers { Answers }
import ./helpers { Appointment, answers_for, june, london, open_typed }
import ./rules/circumstances { longest_journey }
import ./rules/helpers as rule_helpers { adding }
import ./rules/leaflets { Test }

with test_tabs

// She can't get up, so that a journey in the night is a problem too.
fn sound_sleeper(booked: [Appointment], journey: Journey, ride: Ride) -> Answers {
  Answers { ..answers_for(booked, ride: ride), journey, can_get_up: false }
}

// Each side of each problem, and each sentence for the desk but the questions.
fn reasons(tab: BrowserTab, answers: Answers) -> List<Text> {
  tab.store(:local, "answers", json.encode(answers))
  tab.texts(css(".side, .script p:not(:has(strong))"))
}

// Gives the titles of the problems.
fn expect_no_guess_as_her_answer(answers: Answers) -> List<Text> {
  tab = open_blank_tab()
  tab.visit("/?step=questions")
  _ = reasons(tab, Answers { ..answers, journey: 30 })  // The question only offers round numbers.
  is_asked = tab.is_visible("Your journey")
  tab.click("Your plan")
  (said, titles) = (reasons(tab, answers), tab.texts(css(".problem h3")))
  if titles.is_empty() { return [] }

  journey = words.length(answers.journey)
  expect not tab.texts(css(".script, .problem")).any(it => it.lower_ascii().contains("my journey"))
  expect not said.any(it => it.starts_with("Your answer") and it.contains(journey))
  expect tab.is_visible("We have assumed that your journey takes {journey}.") == is_asked

  longer = reasons(tab, Answers { ..answers, journey: answers.journey + 1 })
  if tab.texts(css(".problem h3")) == titles {
    expect said.filter(it => not longer.has(it) and not it.contains("assumed")) == []
  }

  _ = reasons(tab, Answers { ..answers, has_confirmed_journey: true })
  expect tab.texts(css(".problem h3")) == titles
  expect not tab.texts(css("main"))[0].lower_ascii().contains("assum")
  titles
}

test "each kind of problem that rests on an unconfirmed journey says that it's assumed" {
  var waiting =
    sound_sleeper([(:bone, "2027-03-10", "09:00"), (:blood, "2027-03-10", "11:15")], 30, :escort)
  waiting.entries[:bone].her_copy = adding(:bone, [(:limit(:stay_home), :after(40), :after(70))])
  (answers, title) = each(
    (waiting, "You would be between appointments when you have to be at home"),
    (
      sound_sleeper([(:colonoscopy, "2027-03-10", "14:00")], 150, :escort),
      "You would be travelling when you have to be at home",
    ),
    (
      sound_sleeper([(:bone, "2027-03-10", "08:00")], 60, :escort),
      "You would be out while you are asleep",
    ),
    (
      sound_sleeper([(:eyes, "2027-03-10", "09:00"), (:bone, "2027-03-10", "16:20")], 30, :driving),
      "You need another way to get to your bone density scan",
    ),
  )

  expect expect_no_guess_as_her_answer(answers).has(title)
}

type DayInMarch = Int where 10 <= it <= 11
type ClinicHour = Int where 8 <= it <= 16
type ShorterJourney = Int where 10 <= it < longest_journey

test "no referral gives an unconfirmed journey as her answer" (
  booked: [(Test, DayInMarch, ClinicHour); 2],
  journey: ShorterJourney,
  ride: Ride,
) {
  set_time_limit(120s)
  placed = booked.map(((test, day, at)) => (test, "2027-03-{day}", "{at.zero_pad(2)}:00"))
  _ = expect_no_guess_as_her_answer(sound_sleeper(placed, journey, ride))
}

test "a journey that she chose and didn't confirm is still assumed, in the question too"
    with Clock = june() {
  tab = open_typed(london, [(:colonoscopy, "2027-06-15", "14:00")])
  tab.click("About you")
  tab.type("Getting to the hospital takes", "2 hours 30 minutes")
  tab.click("Your plan")
  expect tab.texts(css(".assumed strong, .script strong, .orders")) == [
    "We have assumed that your journey takes 2 hours 30 minutes.",
    "No other time would help with a journey that long. What should I do about it?",
  ]
}

test "a night out says that its journey is assumed" with Clock = june() {
  tab = open_typed(london, [(:bone, "2027-06-15", "07:30")])
  tab.click("About you")
  tab.click("I can get up in the night if I have to")
  tab.click("Your plan")
  expect tab.texts(css(".script p:nth-child(2), .side:first-child > *")) == [
    "With an assumed journey of 30 minutes, the bone density scan runs from 6:50 am to 7:50 am on Tuesday 15 June, but I can't be up then.",
    "Bone density scan leaflet",
    "With an assumed journey of 30 minutes and checking in, the bone density scan runs from 6:50 am to 7:50 am on Tuesday 15 June.",
  ]
}

test "a ride there is her answer, but its time rests on the assumed journey" with Clock = june() {
  tab = open_typed(london, [(:gastroscopy, "2027-06-14", "09:00"), (:bone, "2027-06-15", "10:15")])
  tab.click("About you")
  tab.click(css("#ride-there-bone-driving"))
  tab.click("Your plan")
  expect tab.texts(css(".side:first-child > *")) == [
    "Your answer",
    "I would be driving myself in for the bone density scan, at about 9:35 am on Tuesday 15 June, if the assumed journey is right.",
  ]
}

const assumption = "We have assumed that your journey takes 30 minutes. Confirm that before you ring, as it could change what you need to ask."

// With 30 minutes, she'd still be on her way home from the scan as the first litre comes due.
fn open_unconfirmed() -> BrowserTab {
  tab = open_typed(london, [(:bone, "2027-06-14", "14:20"), (:colonoscopy, "2027-06-15", "09:00")])
  tab.click("Your plan")
  tab
}

test "a referral says which journey it has assumed, and doesn't call that her answer"
    with Clock = june() {
  set_time_limit(120s)
  tab = open_unconfirmed()
  for is_printing in [false, true] {
    tab.set_printing(is_printing)
    expect not tab.has_text(css("main"), "Your answer")
    expect tab.is_visible("Say how long my journey takes") != is_printing
    expect tab.texts(css(".verdict, .assumed p, .script p:nth-child(2), .side:first-child > *"))
      == [
        "1 thing needs sorting out",
        assumption,
        "With an assumed journey of 30 minutes, I would be out for the bone density scan from 1:40 pm to 3:10 pm on Monday 14 June, but the colonoscopy leaflet says “Stay at home” from 3:00 pm to 6:00 pm on Monday 14 June.",
        "Assumed by this page",
        "With an assumed journey of 30 minutes, for the bone density scan I would be out from 1:40 pm to 3:10 pm on Monday 14 June.",
      ]
  }
}

test "a journey that she confirms gives a plan, or else is her answer" with Clock = june() {
  tab = open_unconfirmed()
  tab.click("Say how long my journey takes")
  is_near = each(true, false)
  tab.type("Getting to the hospital takes", if is_near { "15 minutes" } else { "1 hour" })
  tab.click("An adult will take me home")
  tab.click("Yes, an adult will stay with me")
  tab.click("Check my appointments")
  expected: List<Text> = if is_near {
    ["Your plan"]
  } else {
    [
      "Ring the booking desk first",
      "Your answer",
      "My journey takes 1 hour, so for the bone density scan I would be out from 1:10 pm to 3:40 pm on Monday 14 June.",
    ]
  }

  expect tab.texts(css("h1, .side:first-child > *")) == expected
  expect not tab.texts(css("main"))[0].lower_ascii().contains("assum")
}
