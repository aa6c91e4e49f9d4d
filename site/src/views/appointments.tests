import test_tabs { BrowserTab, css, open_tab, role }
import ../helpers { book }

with test_tabs

test "appointments are read back in words, and are still there after a reload" {
  tab = open_tab("/")
  book(tab, :ct, "2027-03-10", "14:05")
  book(tab, :barium, "2027-02-26", "12:00")
  tab.reload()
  expect tab.texts(css(".entry-note"))
    == ["2:05 pm on Wednesday 10 March", "12 noon on Friday 26 February. This is in the past."]
  tab.click("CT scan with contrast")
  expect tab.texts(css(".entry-name strong")) == ["Barium meal"]
}

test "an appointment in another year is read back with its year" {
  tab = open_tab("/")
  book(tab, :abdomen, "2027-03-10", "10:00")
  book(tab, :pelvis, "2028-03-10", "11:00")
  read_back: List<Text> = ["10:00 am on Wednesday 10 March", "11:00 am on Friday 10 March 2028"]
  expect tab.texts(css(".entry-note")) == read_back
  tab.click("Continue")
  tab.click("Check my appointments")
  expect tab.texts(css(".bookings .when")) == read_back
}

test "an appointment that's unticked by mistake can be put back" {
  tab = open_tab("/")
  book(tab, :ct, "2027-03-10", "14:05")
  tab.click("CT scan with contrast")
  expect tab.is_visible("Your CT scan has been removed.")
  tab.click("Undo")
  expect tab.texts(css(".entry-note")) == ["2:05 pm on Wednesday 10 March"]
}

test "a half-filled appointment is pointed out when the person tries to go on" {
  tab = open_tab("/")
  book(tab, :ct, "2027-03-10", "")
  book(tab, :bone, "2072-03-10", "09:00")
  tab.click("Gastroscopy")
  expect tab.count(css(".entry-note")) == 0
  tab.click("Continue")
  expect tab.texts(css(".entry-note")) == [
    "Enter the time.",
    "Check the year. That is more than two years from today.",
    "Enter the date and time.",
  ]
  expect tab.is_focused("Time of CT scan")
}

test "a leaflet can be read whole" {
  tab = open_tab("/")
  tab.click("Pelvic ultrasound")
  tab.click("Read leaflet: Pelvic ultrasound")
  expect tab.texts(css(".leaflet .lines li")) == [
    "Drink 1 litre of water, from 1 hour 30 minutes before until 1 hour before.",
    "Do not empty your bladder, from 1 hour before until the test is over.",
    "Be at the hospital, from 10 minutes before until the test is over.",
  ]
  expect tab.texts(css(".cautions li"))[0]
    == "Wait 3 days after a test with barium. Barium in the gut blocks the sound waves."
  expect tab.is_visible("Ask the department for advice if you use water tablets.")
  tab.click("Close")
  expect tab.count(role(:dialog)) == 0
}

test "a date and a time can be typed a key at a time, and corrected" {
  tab = open_tab("/")
  tab.click("Barium meal")

  // Asking for a size moves the test to Chromium, whose date fields have parts to type in.
  expect tab.bounding_box("Date of barium meal").width > 0.0
  tab.focus("Date of barium meal")
  for key in "04042027".chars { tab.press("{key}") }
  tab.focus("Time of barium meal")
  for key in "0930a".chars { tab.press("{key}") }
  expect tab.texts(css(".entry-note")) == ["9:30 am on Sunday 4 April"]

  tab.focus("Date of barium meal")
  tab.press("backspace")
  expect tab.count(css(".entry-note")) == 0
  for key in "0505".chars { tab.press("{key}") }
  expect tab.texts(css(".entry-note")) == ["9:30 am on Wednesday 5 May"]
}
