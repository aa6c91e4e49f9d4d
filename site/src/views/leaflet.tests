import test_tabs { css }
import ../helpers { june, london, open_stored }
import ../rules/helpers as rule_helpers { retiming, twelve_hour_fast }

with test_tabs, Clock = june()

const blood_copy_in_words: List<Text> = [
  "Fasting blood test",
  "Your copy. Allow 20 minutes for the test.",
  "Do not eat anything, even sweets or gum, from 12 hours before until the test is over.",
  "Drink only plain water, from 10 hours before until the test is over.",
  "Be at the hospital, from 5 minutes before until the test is over.",
  "The waits between tests, and the medicines to ask about, stay the sample's.",
]

fn blood_copy() -> leaflets.Leaflet {
  leaflets.Leaflet { ..twelve_hour_fast(), length: 20, check_in: 5 }
}

test "reading a leaflet shows her copy, and the sample where she has none" {
  tab = open_stored(
    london,
    [(:blood, "2027-06-15", "09:00"), (:bone, "2027-06-15", "11:00")],
    copies: [blood_copy()],
  )
  tab.click(each("Your plan", "Appointments"))
  tab.click("Read leaflet: Fasting blood test")
  expect tab.texts(css("dialog :is(hgroup > *, .lines li, .muted)")) == blood_copy_in_words
  tab.click("Close")
  tab.click("Read leaflet: Bone density scan")
  expect tab.texts(css("dialog :is(hgroup p, .muted)"))
    == ["Sample leaflet. Allow 20 minutes for the test."]
}

test "a printed plan or referral ends with each copy in full" {
  set_time_limit(120s)
  (time, heading) = each(("11:00", "Your plan"), ("09:00", "Ring the booking desk first"))
  tab = open_stored(
    london,
    [(:blood, "2027-06-15", "09:00"), (:bone, "2027-06-15", time), (:eyes, "2027-06-17", "11:00")],
    copies: [blood_copy(), retiming(:eyes, 0, :after(0), :after(4 * 60))],
  )
  expect tab.texts(css("h1")) == [heading] and not tab.is_visible(css(".copies"))
  tab.set_printing(true)
  expect tab.texts(css("main > :last-child .leaflet :is(hgroup > *, .lines li, .muted)"))
    == blood_copy_in_words + [
      "Dilated eye exam",
      "Your copy. Allow 1 hour 30 minutes for the test.",
      "Be at the hospital, from 15 minutes before until the test is over.",
      "Do not drive or cycle, as your sight will be blurred, from the end of the test until 4 hours after.",
      "The waits between tests, and the medicines to ask about, stay the sample's.",
    ]
}
