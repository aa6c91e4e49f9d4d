// When her answer on who will stay stands, and when she's asked again.
import json
import test_tabs { BrowserTab, css }
import ./answers { Entry }
import ./helpers {
  Appointment, copy_leaflet, june, london, open_stored, open_typed, open_typed_and_confirmed, utc,
}

with test_tabs

// Moves an appointment, and gives the heading of the last screen.
fn heading_at(tab: BrowserTab, test: Test, time: Str) -> List<Text> {
  tab.click("Appointments")
  tab.type("Time of {test.noun}", time)
  tab.click("Your plan")
  tab.texts(css("h1"))
}

test "each test with sedation has its own answer, which an earlier time on the same day keeps" {
  tab = open_typed_and_confirmed(utc, [
    (:gastroscopy, "2027-03-10", "14:00"), (:colonoscopy, "2027-03-17", "14:00"),
  ])
  tab.click("Appointments")
  tab.type("Time of gastroscopy", "13:00")
  tab.type("Date of colonoscopy", "2027-03-18")
  tab.click("Continue")
  expect tab.is_checked(css("#stay-gastroscopy-true"))
  expect tab.count(css(".stay-colonoscopy")) == 1
    and tab.count(css(".stay-colonoscopy :checked")) == 0
}

test "who will stay is asked again whenever a new time ends the hours later than she said yes to"
    with Clock = june() {
  // An older page saved her "Yes" without its hours.
  booked: List<Appointment> = [(:gastroscopy, "2027-06-15", "14:00")]
  tab = if each(true, false) {
    open_stored(london, booked)
  } else {
    open_typed_and_confirmed(london, booked)
  }

  expect heading_at(tab, :gastroscopy, "13:00") == ["Your plan"]
  expect heading_at(tab, :gastroscopy, "") == ["First, your appointments"]
  expect heading_at(tab, :gastroscopy, "14:00") == ["Your plan"]
  expect heading_at(tab, :gastroscopy, "14:01") == ["One more question"]
  expect heading_at(tab, :gastroscopy, "15:00") == ["One more question"]
  tab.reload()
  tab.click("Say whether an adult will stay")
  expect tab.has_text(css(".stay-gastroscopy legend"), "until 4:30 pm on Wednesday 16 June?")
  expect tab.count(css(".stay-gastroscopy :checked")) == 0
  expect heading_at(tab, :gastroscopy, "14:00") == ["Your plan"]
  expect heading_at(tab, :gastroscopy, "15:00") == ["One more question"]
  tab.click("Say whether an adult will stay")
  tab.click("Yes, an adult will stay with me")
  expect heading_at(tab, :gastroscopy, "15:00") == ["Your plan"]
}

test "who will stay is asked again when her copy ends the hours later" with Clock = june() {
  tab = open_stored(london, [(:gastroscopy, "2027-06-15", "14:00")])
  copy_leaflet(tab, :gastroscopy, () => {
    tab.type("The test takes: hours", "2")
    tab.type("The test takes: minutes", "0")
    tab.type("Line 4 until: hours", "48")
  })

  tab.click("Your plan")
  tab.click("Say whether an adult will stay")
  expect tab.has_text(css(".stay-gastroscopy legend"), "until 4:00 pm on Thursday 17 June?")
  tab.click("Yes, an adult will stay with me")
  tab.click("Check my appointments")
  expect tab.texts(css(".moment:has(.topic-food) time, .event.topic-food .headline"))
    == ["8:00 am", "No food until 4:00 pm"]
}

test "going back to the sample asks again, if she only said yes to her copy's shorter hours" {
  tab = open_typed_and_confirmed(utc, [(:gastroscopy, "2027-03-10", "14:00")])
  copy_leaflet(tab, :gastroscopy, () => tab.type("Line 4 until: hours", "12"))
  tab.click("About you")
  expect tab.is_checked("Yes, an adult will stay with me")
  tab.click("No, nobody can stay until then")
  tab.click("Yes, an adult will stay with me")
  tab.click("Appointments")
  tab.click("Use the sample again: Gastroscopy")
  tab.click("Your plan")
  expect tab.texts(css(".notice a")) == ["Say whether an adult will stay"]
}

test "an order that's later on the same day asks again who will stay" {
  tab = open_typed_and_confirmed(utc, [
    (:gastroscopy, "2027-03-10", "14:00"), (:bone, "2027-03-10", "14:00"),
  ])
  expect tab.texts(css(".moved span:not([class])")) == ["3:00 pm on Wednesday 10 March"]
  tab.click("The desk agreed to these times")
  expect tab.texts(css(".notice a")) == ["Say whether an adult will stay"]
}

test "an example's “Yes” lapses as her own would, and a “No” stands at a later time"
    with Clock = june() {
  tab = open_typed(london, [])
  tab.click("Three tests that fit")
  expect heading_at(tab, :colonoscopy, "10:30") == ["One more question"]
  expect tab.is_visible("Say whether an adult will stay")
  expect heading_at(tab, :colonoscopy, "10:00") == ["Your plan"]
  tab.click("About you")
  tab.click("No, nobody can stay until then")
  expect heading_at(tab, :colonoscopy, "10:30") == ["Ring the booking desk first"]
  expect tab.is_visible("I have no adult to stay with me until 12:30 pm on Saturday 26 June.")
}

test "her answer and its hours are read and saved under the names that they have always had" {
  answer = each(
    "",
    `,"will_adult_stay":false`,
    `,"will_adult_stay":true`,
    `,"will_adult_stay":true,"stay_hours":{"start":"14:00:00","minutes":1530}`,
  )

  saved = `{"date":"2027-06-15","time":"14:00:00"` + answer + `}`
  expect json.encode(json.decode<Entry>(saved)) == saved
}
