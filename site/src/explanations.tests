// What a referral says of a journey that she hasn't confirmed. To find every sentence that rests on
// the journey, these tests change it by a minute and see what changes.
import json
import test_tabs { BrowserTab, css, open_blank_tab }
import time { Date, TimeOfDay }
import ./answers { Answers, Entry }
import ./rules/circumstances { Journey, longest_journey }
import ./rules/helpers { adding }
import ./rules/span { hour }

with test_tabs

// Each is a test, a day in March and a minute of that day.
fn answers_for(booked: [(Test, Int, Int)], journey: Journey, ride: Ride) -> Answers {
  entries = Map.of(
    booked,
    ((test, day, minute)) => (
      test,
      Entry {
        date: Date { year: 2027, month: 3, day },
        time: TimeOfDay.from_ms_since_midnight(minute * 60_000),
        ride_there: ride,
        ride_home: ride,
      },
    ),
  )

  Answers { entries, journey, can_get_up: false }
}

// Each side of each problem, and each sentence for the desk but the questions.
fn reasons(tab: BrowserTab, answers: Answers) -> List<Text> {
  tab.store(:local, "answers", json.encode(answers))
  tab.texts(css(".side, .script p:not(:has(strong))"))
}

// Gives the titles of the problems.
fn expect_no_guess_as_her_answer(answers: Answers) -> List<Text> {
  tab = open_blank_tab()
  tab.visit("/?step=questions")
  _ = reasons(tab, Answers { ..answers, journey: 30 })  // The question only offers round numbers.
  is_asked = tab.is_visible("Your journey")
  tab.click("Your plan")
  (said, titles) = (reasons(tab, answers), tab.texts(css(".problem h3")))
  if titles.is_empty() { return [] }

  journey = words.length(answers.journey)
  expect not tab.texts(css(".script, .problem")).any(it => it.lower_ascii().contains("my journey"))
  expect not said.any(it => it.starts_with("Your answer") and it.contains(journey))
  expect tab.is_visible("We have assumed that your journey takes {journey}.") == is_asked

  longer = reasons(tab, Answers { ..answers, journey: answers.journey + 1 })
  if tab.texts(css(".problem h3")) == titles {
    expect said.filter(it => not longer.has(it) and not it.contains("assumed")) == []
  }

  _ = reasons(tab, Answers { ..answers, has_confirmed_journey: true })
  expect tab.texts(css(".problem h3")) == titles
  expect not tab.texts(css("main"))[0].lower_ascii().contains("assum")
  titles
}

test "each kind of problem that rests on an unconfirmed journey says that it's assumed" {
  waiting = answers_for([(:bone, 10, 9 * hour), (:blood, 10, 11 * hour + 15)], 30, :escort)
  var kept_out = waiting
  kept_out.entries[:bone].her_copy = adding(:bone, [(:limit(:stay_home), :after(40), :after(70))])
  (answers, title) = each(
    (kept_out, "You would be between appointments when you have to be at home"),
    (
      answers_for([(:colonoscopy, 10, 14 * hour)], 150, :escort),
      "You would be travelling when you have to be at home",
    ),
    (answers_for([(:bone, 10, 8 * hour)], 60, :escort), "You would be out while you are asleep"),
    (
      answers_for([(:eyes, 10, 9 * hour), (:bone, 10, 16 * hour + 20)], 30, :driving),
      "You need another way to get to your bone density scan",
    ),
  )

  expect expect_no_guess_as_her_answer(answers).has(title)
}

type DayInMarch = Int where 10 <= it <= 11
type ClinicHour = Int where 8 <= it <= 16
type ShorterJourney = Int where 10 <= it < longest_journey

test "no referral gives an unconfirmed journey as her answer" (
  booked: [(Test, DayInMarch, ClinicHour); 2],
  journey: ShorterJourney,
  ride: Ride,
) {
  set_time_limit(120s)
  placed = booked.map(((test, day, at)) => (test, Int(day), at * hour))
  _ = expect_no_guess_as_her_answer(answers_for(placed, journey, ride))
}
