import test_tabs { BrowserTab, css, open_tab, role }
import ../helpers { book, june, london, open_stored }
import ../rules/helpers as rule_helpers { twelve_hour_fast }

with test_tabs

test "appointments are read back in words, and are still there after a reload" {
  tab = open_tab("/")
  book(tab, :ct, "2027-03-10", "14:05")
  book(tab, :barium, "2027-02-26", "12:00")
  tab.reload()
  expect tab.texts(css(".entry-note"))
    == ["2:05 pm on Wednesday 10 March", "12 noon on Friday 26 February. This is in the past."]
  tab.click("CT scan with contrast")
  expect tab.texts(css(".entry-name strong")) == ["Barium meal"]
}

test "an appointment in another year is read back with its year" {
  tab = open_tab("/")
  book(tab, :abdomen, "2027-03-10", "10:00")
  book(tab, :pelvis, "2028-03-10", "11:00")
  read_back: List<Text> = ["10:00 am on Wednesday 10 March", "11:00 am on Friday 10 March 2028"]
  expect tab.texts(css(".entry-note")) == read_back
  tab.click("Continue")
  tab.click("Check my appointments")
  expect tab.texts(css(".bookings .when")) == read_back
}

test "an appointment that's unticked by mistake can be put back" {
  tab = open_tab("/")
  book(tab, :ct, "2027-03-10", "14:05")
  tab.click("CT scan with contrast")
  expect tab.is_visible("Your CT scan has been removed.")
  tab.click("Undo")
  expect tab.texts(css(".entry-note")) == ["2:05 pm on Wednesday 10 March"]
}

fn open_blood_test_with_copy() -> BrowserTab {
  tab = open_stored(london, [(:blood, "2027-06-15", "09:00")], copies: [twelve_hour_fast()])
  tab.click("Appointments")
  tab
}

test "a double click on a tile loses nothing" with Clock = june() {
  tab = open_blood_test_with_copy()
  saved = tab.stored(:local, "answers")
  tab.double_click("Fasting blood test")
  expect tab.texts(css(".entry .badge, .entry-note"))
    == ["Using your copy", "9:00 am on Tuesday 15 June"]
  expect not tab.is_visible("Your fasting blood test has been removed.")
  expect tab.stored(:local, "answers") == saved
  tab.click("Your plan")
  expect tab.texts(css(".day h2, .moment time, .headline strong"))[..3]
    == ["Monday 14 June", "9:00 pm", "No food"]
}

test "a test that's ticked again after a reload is blank, and has the sample" with Clock = june() {
  tab = open_blood_test_with_copy()
  tab.click("Fasting blood test")
  tab.reload()
  tab.click("Fasting blood test")
  expect tab.value("Date of fasting blood test") == ""
    and tab.value("Time of fasting blood test") == ""
  tab.click("My leaflet is different: Fasting blood test")
  expect tab.value("Line 1 from: hours") == "10"
}

test "a half-filled appointment is pointed out when the person tries to go on" {
  tab = open_tab("/")
  book(tab, :ct, "2027-03-10", "")
  book(tab, :bone, "2072-03-10", "09:00")
  tab.click("Gastroscopy")
  expect tab.count(css(".entry-note")) == 0
  tab.click("Continue")
  expect tab.texts(css(".entry-note")) == [
    "Enter the time.",
    "Check the year. That is more than two years from today.",
    "Enter the date and time.",
  ]
  expect tab.is_focused("Time of CT scan")
}

test "a leaflet can be read whole" {
  tab = open_tab("/")
  tab.click("Pelvic ultrasound")
  tab.click("Read leaflet: Pelvic ultrasound")
  expect tab.texts(css(".leaflet .lines li")) == [
    "Drink 1 litre of water, from 1 hour 30 minutes before until 1 hour before.",
    "Do not empty your bladder, from 1 hour before until the test is over.",
    "Be at the hospital, from 10 minutes before until the test is over.",
  ]
  expect tab.texts(css(".cautions li"))[0]
    == "Wait 3 days after a test with barium. Barium in the gut blocks the sound waves."
  expect tab.is_visible("Ask the department for advice if you use water tablets.")
  tab.click("Close")
  expect tab.count(role(:dialog)) == 0
}

test "a date and a time can be typed a key at a time, and corrected" {
  tab = open_tab("/")
  tab.click("Barium meal")

  // Asking for a size moves the test to Chromium, whose date fields have parts to type in.
  expect tab.bounding_box("Date of barium meal").width > 0.0
  tab.focus("Date of barium meal")
  for key in "04042027".chars { tab.press("{key}") }
  tab.focus("Time of barium meal")
  for key in "0930a".chars { tab.press("{key}") }
  expect tab.texts(css(".entry-note")) == ["9:30 am on Sunday 4 April"]

  tab.focus("Date of barium meal")
  tab.press("backspace")
  expect tab.count(css(".entry-note")) == 0
  for key in "0505".chars { tab.press("{key}") }
  expect tab.texts(css(".entry-note")) == ["9:30 am on Wednesday 5 May"]
}
