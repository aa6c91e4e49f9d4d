// Tests of the calendar file, as the page downloads it.
import test_tabs
import ./helpers {
  calendar_entries, calendar_lines, june, london, open_stored, open_typed_and_confirmed, utc,
}
import ./rules/helpers as rule_helpers { adding, twelve_hour_fast }
import ./rules/leaflets { Demand, Edge }
import ./rules/span { hour }

with test_tabs

const from_sample = "This is from a sample leaflet. Ask staff about your medicines."

test "the calendar file has the merged plan, in real time" {
  tab = open_typed_and_confirmed(london, [
    (:blood, "2027-07-07", "09:00"), (:abdomen, "2027-07-07", "10:00"),
  ])
  expect calendar_entries(tab).map(it => it.outline()) == [
    "20270706T220000Z to 20270707T093000Z: No food",
    "20270706T220000Z to 20270707T070000Z: Water only",
    "20270707T070000Z to 20270707T093000Z: Nothing to drink",
    "20270707T075000Z to 20270707T081500Z: Check in for your fasting blood test",
    "20270707T085000Z to 20270707T093000Z: Check in for your abdominal ultrasound",
    "20270707T072000Z to 20270707T075000Z: Leave home",
  ]

  // A long line is folded, and a comma is escaped.
  expect tab.downloads()[0].text().lines().all(line => line.size <= 75)
  expect calendar_lines(tab).any(
    it => it.starts_with(
      `DESCRIPTION:Fasting blood test leaflet: Drink only plain water\, from 10 hours before`
    )
  )
}

test "the calendar file has each drink and each limit on travel, with its leaflet" {
  tab = open_typed_and_confirmed(utc, [
    (:pelvis, "2027-03-10", "11:00"), (:eyes, "2027-03-10", "14:00"),
  ])
  entries = calendar_entries(tab)
  expect entries.size == 7
  (limit, drink) = (entries[1], entries[3])
  expect limit.outline() == "20270310T153000Z to 20270310T213000Z: No driving"
  expect limit.description
    == "Dilated eye exam leaflet: Do not drive or cycle, as your sight will be blurred, from the end of the test until 6 hours after. {from_sample}"
  expect drink.outline() == "20270310T093000Z to 20270310T100000Z: Drink 1 litre of water"
  expect drink.description
    == "Pelvic ultrasound leaflet: Drink 1 litre of water, from 1 hour 30 minutes before until 1 hour before. {from_sample}"
}

test "the calendar rings for each time that she leaves home, and says how she must travel" {
  tab = open_typed_and_confirmed(utc, [
    (:gastroscopy, "2027-03-10", "09:00"), (:bone, "2027-03-11", "10:15"),
  ])
  [first, escorted] = calendar_entries(tab).filter(it => it.title.starts_with("Leave home"))
    else panic("she leaves home twice")
  expect first.outline() == "20270310T080000Z to 20270310T083000Z: Leave home"
  expect escorted.outline() == "20270311T093500Z to 20270311T100500Z: Leave home with an adult"
  expect escorted.description
    == "Leave home with an adult for a journey of 30 minutes. Bone density scan leaflet: Be at the hospital, from 10 minutes before until the test is over. Gastroscopy leaflet: Do not drive or cycle at all, do not travel alone, and have an adult stay with you, from the end of the test until 24 hours after. {from_sample}"
  expect escorted.alarm == [
    "BEGIN:VALARM",
    "ACTION:DISPLAY",
    "DESCRIPTION:Leave home with an adult",
    "TRIGGER:PT0M",
    "END:VALARM",
  ]
}

test "the calendar calls her copy hers, and only a sample a sample" with Clock = june() {
  tab = open_stored(
    london,
    [(:blood, "2027-06-15", "09:00"), (:abdomen, "2027-06-15", "10:00")],
    copies: [twelve_hour_fast()],
  )
  [food, water, nothing, ..] = calendar_entries(tab) else panic("too few entries")
  expect food.description.ends_with(
    "is over. Any leaflet here that is not your copy is a sample. Ask staff about your medicines."
  )
  expect water.description
    == "Fasting blood test leaflet (your copy): Drink only plain water, from 10 hours before until the test is over. This is from your copy. Ask staff about your medicines."
  expect nothing.description.ends_with(from_sample)
}

test "two drinks at one minute are two entries in the calendar" with Clock = june() {
  drink = (Demand.water(500), Edge.before(hour), Edge.before(30))
  tab = open_stored(london, [(:ct, "2027-06-15", "14:00")], copies: [adding(:ct, [drink])])
  expect calendar_entries(tab).map(it => it.id).filter(it => it.contains("500-ml")) == [
    "20270615T120000Z-drink-500-ml-of-water@getting-ready",
    "20270615T120000Z-drink-500-ml-of-water-2@getting-ready",
  ]
}
