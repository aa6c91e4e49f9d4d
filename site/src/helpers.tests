// The page's clock starts at 9:00 on Monday 1 March 2027, in UTC.
import clock { FakeClock }
import json
import test_tabs { BrowserTab, css, open_blank_tab }
import time { Date, TimeOfDay }
import ./answers { Answers, Entry }
import ./rules/circumstances { Way }
import ./rules/leaflets { Leaflet, Test }

pub fn book(tab: BrowserTab, test: Test, date: Str, time: Str) {
  tab.click(test.title)
  tab.type("Date of {test.noun}", date)
  tab.type("Time of {test.noun}", time)
}

// A clock that starts at 9:00 in London on Monday 7 June 2027.
pub fn june() -> FakeClock { FakeClock { ms: 1_812_355_200_000 } }

// Enters these appointments in London, and answers nothing else.
pub fn enter(booked: [(Test, Str, Str)]) -> BrowserTab {
  tab = open_blank_tab()
  tab.set_time_zone("Europe/London")
  tab.visit("/")
  for (test, date, time) in booked { book(tab, test, date, time) }
  tab
}

// Opens the last step for these appointments, each of which is a test, a date and a time. Wherever
// she's asked, the person says that an adult will take her, and will stay.
pub fn open_outcome(booked: [(Test, Str, Str)], zone: Str = "UTC") -> BrowserTab {
  tab = open_blank_tab()
  tab.set_time_zone(zone)
  tab.visit("/")
  for (test, date, time) in booked { book(tab, test, date, time) }
  tab.click("About you")
  for (test, _, _) in booked {
    for way in Way.all {
      escort = css("#ride-{way.name}-{test.name}-escort")
      if tab.count(escort) == 1 { tab.click(escort) }
    }

    stay = css("#stay-{test.name}-true")
    if tab.count(stay) == 1 { tab.click(stay) }
  }

  tab.click("Check my appointments")
  tab
}

// Opens the last step in London, as it was saved by someone who has confirmed her answers and has
// an adult for every ride and stay. Each appointment is a test, a date and a time.
pub fn open_saved(booked: [(Test, Str, Str)], copies: [Leaflet]) -> BrowserTab {
  entries = Map.of(
    booked,
    ((test, date, time)) => (
      test,
      Entry {
        date: Date.parse(date),
        time: TimeOfDay.parse(time),
        ride_there: :escort,
        ride_home: :escort,
        will_adult_stay: true,
        her_copy: copies.first_where(it => it.test == test),
      },
    ),
  )

  tab = open_blank_tab()
  tab.set_time_zone("Europe/London")
  answers = Answers { entries, has_confirmed_sleep: true, has_confirmed_journey: true }
  tab.store(:local, "answers", json.encode(answers))
  tab.visit("/?step=plan")
  tab
}

// The same, where each appointment is a test, a day in June and a time.
pub fn open_june(booked: [(Test, Int, Str)], copies: [Leaflet] = []) -> BrowserTab {
  dated = booked.map(((test, day, time)) => (test, "2027-06-{day.zero_pad(2)}", time))
  open_saved(dated.map(it => (it.0, it.1[..], it.2)), copies)
}

// Opens the form for this test's leaflet, makes some changes, and saves it.
pub fn copy_leaflet(tab: BrowserTab, test: Test, make_changes: fn()) {
  tab.click("Appointments")
  tab.click("My leaflet is different: {test.title}")
  make_changes()
  tab.click("Save my leaflet")
}

// Downloads the plan, and gives each entry's lines, unfolded and without their escapes.
pub fn calendar_entries(tab: BrowserTab) -> List<List<Text>> {
  tab.click("Add to my calendar")
  file = tab.downloads().last() else panic("nothing was downloaded")
  unfolded = file.text().replace("\r\n ", "").replace(`\,`, ",")
  unfolded.split_text("BEGIN:VEVENT\r\n")
    .list()[1..]
    .map(entry => entry.lines().map(it => Text(it)))
}
