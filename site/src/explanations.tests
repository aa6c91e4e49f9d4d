// What a referral says of a journey that she hasn't confirmed. To find every sentence that rests on
// the journey, these tests change it by a minute and see what changes.
import json
import test_tabs { BrowserTab, css, open_blank_tab }
import ./answers { Answers }
import ./helpers { Appointment, answers_for }
import ./rules/circumstances { Journey, longest_journey }
import ./rules/helpers as rule_helpers { adding }

with test_tabs

// She can't get up, so that a journey in the night is a problem too.
fn sound_sleeper(booked: [Appointment], journey: Journey, ride: Ride) -> Answers {
  Answers { ..answers_for(booked, ride: ride), journey, can_get_up: false }
}

// Each side of each problem, and each sentence for the desk but the questions.
fn reasons(tab: BrowserTab, answers: Answers) -> List<Text> {
  tab.store(:local, "answers", json.encode(answers))
  tab.texts(css(".side, .script p:not(:has(strong))"))
}

// Gives the titles of the problems.
fn expect_no_guess_as_her_answer(answers: Answers) -> List<Text> {
  tab = open_blank_tab()
  tab.visit("/?step=questions")
  _ = reasons(tab, Answers { ..answers, journey: 30 })  // The question only offers round numbers.
  is_asked = tab.is_visible("Your journey")
  tab.click("Your plan")
  (said, titles) = (reasons(tab, answers), tab.texts(css(".problem h3")))
  if titles.is_empty() { return [] }

  journey = words.length(answers.journey)
  expect not tab.texts(css(".script, .problem")).any(it => it.lower_ascii().contains("my journey"))
  expect not said.any(it => it.starts_with("Your answer") and it.contains(journey))
  expect tab.is_visible("We have assumed that your journey takes {journey}.") == is_asked

  longer = reasons(tab, Answers { ..answers, journey: answers.journey + 1 })
  if tab.texts(css(".problem h3")) == titles {
    expect said.filter(it => not longer.has(it) and not it.contains("assumed")) == []
  }

  _ = reasons(tab, Answers { ..answers, has_confirmed_journey: true })
  expect tab.texts(css(".problem h3")) == titles
  expect not tab.texts(css("main"))[0].lower_ascii().contains("assum")
  titles
}

test "each kind of problem that rests on an unconfirmed journey says that it's assumed" {
  var waiting =
    sound_sleeper([(:bone, "2027-03-10", "09:00"), (:blood, "2027-03-10", "11:15")], 30, :escort)
  waiting.entries[:bone].her_copy = adding(:bone, [(:limit(:stay_home), :after(40), :after(70))])
  (answers, title) = each(
    (waiting, "You would be between appointments when you have to be at home"),
    (
      sound_sleeper([(:colonoscopy, "2027-03-10", "14:00")], 150, :escort),
      "You would be travelling when you have to be at home",
    ),
    (
      sound_sleeper([(:bone, "2027-03-10", "08:00")], 60, :escort),
      "You would be out while you are asleep",
    ),
    (
      sound_sleeper([(:eyes, "2027-03-10", "09:00"), (:bone, "2027-03-10", "16:20")], 30, :driving),
      "You need another way to get to your bone density scan",
    ),
  )

  expect expect_no_guess_as_her_answer(answers).has(title)
}

type DayInMarch = Int where 10 <= it <= 11
type ClinicHour = Int where 8 <= it <= 16
type ShorterJourney = Int where 10 <= it < longest_journey

test "no referral gives an unconfirmed journey as her answer" (
  booked: [(Test, DayInMarch, ClinicHour); 2],
  journey: ShorterJourney,
  ride: Ride,
) {
  set_time_limit(120s)
  placed = booked.map(((test, day, at)) => (test, "2027-03-{day}", "{at.zero_pad(2)}:00"))
  _ = expect_no_guess_as_her_answer(sound_sleeper(placed, journey, ride))
}
