// What the page's tests share. Unless a test says `Clock = june()`, the page's clock starts at 9:00
// on Monday 1 March 2027, in UTC.
import clock { FakeClock }
import format
import json
import test_tabs { BrowserTab, css, open_blank_tab }
import time { Date, TimeOfDay }
import ./answers { Answers, Entry }
import ./rules/circumstances { Ride, Way }
import ./rules/leaflets { Leaflet, Test }
import ./stay { Stay }

pub const utc = "UTC"
pub const london = "Europe/London"

// A test, with its date and its time as they're typed.
pub type Appointment = (Test, Text, Text)

pub fn book(tab: BrowserTab, test: Test, date: Str, time: Str) {
  tab.click(test.title)
  tab.type("Date of {test.noun}", date)
  tab.type("Time of {test.noun}", time)
}

// A clock that starts at 9:00 in London on Monday 7 June 2027.
pub fn june() -> FakeClock { FakeClock { ms: 1_812_355_200_000 } }

// A tab whose device is in this time zone, before it has loaded the page.
pub fn open_blank(zone: Str) -> BrowserTab {
  tab = open_blank_tab()
  tab.set_time_zone(zone)
  tab
}

// Types these appointments on the first screen, and answers nothing else.
pub fn open_typed(zone: Str, booked: [Appointment]) -> BrowserTab {
  tab = open_blank(zone)
  tab.visit("/")
  for (test, date, time) in booked { book(tab, test, date, time) }
  tab
}

// Types them, takes an adult wherever she's asked, and confirms, which leads to the last screen.
pub fn open_typed_and_confirmed(zone: Str, booked: [Appointment]) -> BrowserTab {
  tab = open_typed(zone, booked)
  tab.click("About you")
  take_an_adult(tab, booked.map(it => it.0))
  tab.click("Check my appointments")
  tab
}

// Types nothing, but stores confirmed answers for them, and opens the last screen.
pub fn open_stored(zone: Str, booked: [Appointment], copies: [Leaflet] = []) -> BrowserTab {
  unconfirmed = answers_for(booked, copies: copies)
  answers = Answers { ..unconfirmed, has_confirmed_sleep: true, has_confirmed_journey: true }
  tab = open_blank(zone)
  tab.store(:local, "answers", json.encode(answers))
  tab.visit("/?step=plan")
  tab
}

// Answers to store, with nothing confirmed. She has this ride each way, and an adult will stay.
// That "Yes" has no hours, as an older page saved it.
pub fn answers_for(booked: [Appointment], copies: [Leaflet] = [], ride: Ride = :escort) -> Answers {
  var answers = Answers {}
  for (test, date, time) in booked {
    answers.entries[test] = Entry {
      date: Date.parse(date),
      time: TimeOfDay.parse(time),
      ride_there: ride,
      ride_home: ride,
      stay: format.Flat(json.decode<Stay>(`{"will_adult_stay":true}`)),
      her_copy: copies.first_where(it => it.test == test),
    }
  }

  answers
}

// Wherever she's asked and hasn't yet said, she says that an adult will take her, and will stay.
pub fn take_an_adult(tab: BrowserTab, tests: [Test]) {
  for test in tests {
    for way in Way.all {
      if tab.count(css(".ride-{way.name}-{test.name}:not(:has(:checked))")) == 1 {
        tab.click(css("#ride-{way.name}-{test.name}-escort"))
      }
    }

    if tab.count(css(".stay-{test.name}:not(:has(:checked))")) == 1 {
      tab.click(css("#stay-{test.name}-true"))
    }
  }
}

// Opens the form for this test's leaflet, makes some changes, and saves it.
pub fn copy_leaflet(tab: BrowserTab, test: Test, make_changes: fn()) {
  tab.click("Appointments")
  tab.click("My leaflet is different: {test.title}")
  make_changes()
  tab.click("Save my leaflet")
}

// The titles of the copies that the printout ends with.
pub fn printed_copies(tab: BrowserTab) -> List<Text> {
  tab.set_printing(true)
  titles = tab.texts(css("main > :last-child .leaflet h2"))
  tab.set_printing(false)
  titles
}

// An entry of the calendar file. Its times are as they're written there, such as 20270615T075000Z.
pub data CalendarEntry {
  id: Text,
  start: Text,
  end: Text,
  title: Text,
  description: Text,
  alarm: List<Text>,
}

// Downloads the plan, and gives the file's lines, unfolded.
pub fn calendar_lines(tab: BrowserTab) -> List<Text> {
  tab.click("Add to my calendar")
  file = tab.downloads().last() else panic("nothing was downloaded")
  file.text().replace("\r\n ", "").lines().map(it => Text(it))
}

// Downloads the plan, and gives its entries in the file's order.
pub fn calendar_entries(tab: BrowserTab) -> List<CalendarEntry> {
  calendar_lines(tab).join("\n").split_text("BEGIN:VEVENT\n").list()[1..].map(entry => {
    lines = entry.lines().map(it => Text(it))
    [id, _, start, end, title, description, ..] = lines else panic("an entry is cut short")
    CalendarEntry {
      id: value_of("UID", id),
      start: value_of("DTSTART", start),
      end: value_of("DTEND", end),
      title: value_of("SUMMARY", title),
      description: value_of("DESCRIPTION", description),
      alarm: lines[6..lines.find("END:VEVENT") else panic("an entry doesn't end")],
    }
  })
}

// What a line of that name says, without its escapes.
fn value_of(name: Str, line: Str) -> Text {
  value = line.strip_prefix("{name}:") else panic("a line of an entry is out of place")
  if value.replace(`\,`, "").has(',') { panic("a comma isn't escaped") }
  value.replace(`\,`, ",")
}

// As in "20270615T072000Z to 20270615T075000Z: Leave home".
pub fn CalendarEntry.outline(self) -> Text { "{@start} to {@end}: {@title}" }
