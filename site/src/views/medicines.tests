import test_tabs { css }
import ../helpers { june, london, open_stored }
import ../rules/helpers as rule_helpers { adding }
import ../rules/leaflets { Leaflet, Test }
import ../rules/limits { Limit }
import ../rules/span { hour }

with test_tabs, Clock = june()

fn limiting(test: Test, limit: Limit) -> Leaflet {
  adding(test, [(:limit(limit), :before(4 * hour), :after(0))])
}

test "a copy with a fast adds the medicines for diabetes, and says why" {
  fast = limiting(:bone, each(Limit.no_food, :no_drink))
  tab = open_stored(london, [(:bone, "2027-06-15", "11:00")], copies: [fast])
  expect tab.texts(css(".medicines li")) == [
    "Insulin or tablets for diabetes Bone density scan leaflet (your copy) because your copy has a fast",
    "Calcium supplements Bone density scan sample leaflet",
  ]
  tab.click("Read leaflet: Bone density scan")
  expect tab.texts(css("dialog .leaflet > p")) == [
    "The waits between tests, and the medicines to ask about, stay the sample's. A fast adds one more to ask about.",
    "Ask the department for advice if you use calcium supplements.",
    "Ask too if you use insulin or tablets for diabetes, because your copy has a fast.",
  ]
}

test "a lesser limit on food or drink adds no medicine" {
  limit = each(Limit.no_caffeine, :low_fibre, :clear_fluids, :water_only)
  tab = open_stored(london, [(:bone, "2027-06-15", "11:00")], copies: [limiting(:bone, limit)])
  expect tab.texts(css(".medicines li")) == ["Calcium supplements Bone density scan sample leaflet"]
  tab.click("Read leaflet: Bone density scan")
  expect not tab.has_text(css("body"), "diabetes")
}

test "a referral adds them too, and only gives the reason where the sample doesn't list them" {
  test = each(Test.pelvis, :eyes)
  tab = open_stored(
    london,
    [(:blood, "2027-06-15", "11:00"), (test, "2027-06-15", "11:05")],
    copies: [limiting(:blood, :no_drink), limiting(test, :no_food)],
  )
  expect tab.texts(css("h1, .medicines li:first-child")) == [
    "Ring the booking desk first",
    "Insulin or tablets for diabetes Fasting blood test sample leaflet {test.title} leaflet (your copy) because your copy has a fast",
  ]
}

test "the form says that a fast adds a medicine, where it would" {
  test = each(Test.all)
  tab = open_stored(london, [(test, "2027-06-15", "11:00")])
  tab.click("Appointments")
  tab.click("My leaflet is different: {test.title}")
  expect tab.has_text(css(".leaflet-form"), "A fast adds one more to ask about.")
    == (test is :pelvis | :bone | :eyes)
}
