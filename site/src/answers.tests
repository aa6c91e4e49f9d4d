// How a copy that has been saved is read, and what it's called on each screen.
import test_tabs { css }
import ./helpers { june, london, open_stored }
import ./rules/helpers as rule_helpers { adding, retiming }
import ./rules/leaflets { Edge }
import ./rules/span { day }

with test_tabs, Clock = june()

test "a plan calls her copy hers, and only a sample a sample" {
  tab = open_stored(
    london,
    [(:blood, "2027-06-15", "09:00"), (:abdomen, "2027-06-15", "10:00")],
    copies: [retiming(:blood, 0, :before(12 * hour), :after(0))],
  )
  expect tab.texts(css(".topic-food .source, .carried li:first-child, .medicines li")) == [
    "Insulin or tablets for diabetes Fasting blood test sample leaflet Abdominal ultrasound leaflet",
    "Fasting blood test leaflet (your copy) From 12 hours before until the test is over.",
    "Abdominal ultrasound leaflet From 6 hours before until the test is over.",
    "Still in force: No food until 10:30 am Fasting blood test leaflet (your copy) Abdominal ultrasound leaflet",
  ]
  expect tab.has_text(css(".small-print"), "Apart from what you have copied in, the leaflets")
}

test "a wait is still the sample's, and is counted from the end of her copy's test" {
  tab = open_stored(
    london,
    [(:barium, "2027-06-15", "09:00"), (:bone, "2027-06-22", "10:00")],
    copies: [Leaflet { ..Test.barium.sample(), length: 2 * hour }, Test.bone.sample()],
  )
  expect tab.texts(css(".script p:nth-child(2), .side > *")) == [
    "The sample bone density scan leaflet says to wait 7 days after a test with barium, and my barium meal is closer than that.",
    "Bone density scan sample leaflet",
    "The sample bone density scan leaflet says to wait 7 days after a test with barium. Barium makes bones look denser than they are. After the barium meal, that means waiting until 11:00 am on Tuesday 22 June.",
    "Bone density scan leaflet (your copy)",
    "With checking in, the bone density scan runs from 9:50 am to 10:20 am on Tuesday 22 June.",
  ]
}

test "sedation needs an adult, however short her copy's limit is" {
  tab = open_stored(london, [(:gastroscopy, "2027-06-15", "14:00")], copies: [
    retiming(:gastroscopy, 3, :after(0), :after(1)),
  ])
  tab.click("About you")
  expect tab.texts(css(".question:last-of-type .muted")) == [
    "Your copy of the gastroscopy leaflet says: “Do not drive or cycle at all, do not travel alone, and have an adult stay with you”, from the end of the test until 1 minute after.",
  ]
  tab.click("On my own, by taxi, bus or on foot")
  tab.click("No, nobody can stay until then")
  tab.click("Check my appointments")
  [_, ride, stay, ..] = tab.texts(css(".script p")) else panic("too few paragraphs")
  expect ride.contains("but my copy of the gastroscopy leaflet says “No driving, and no travelling")
  expect stay.contains("after my gastroscopy, but my copy of its leaflet says “Do not drive")
}

test "a wait between two appointments is explained, if her copy wants her at home then" {
  tab = open_stored(
    london,
    [(:bone, "2027-06-15", "09:00"), (:blood, "2027-06-15", "11:15")],
    copies: [adding(:bone, [(:limit(:stay_home), :after(40), :after(70))])],
  )
  expect tab.texts(css(".script p:nth-child(2), .problem h3, .side:first-child p")) == [
    "I would be waiting between my bone density scan and my fasting blood test from 9:20 am to 11:05 am on Tuesday 15 June, but my copy of the bone density scan leaflet says “Stay at home” from 10:00 am to 10:30 am on Tuesday 15 June.",
    "You would be between appointments when you have to be at home",
    "My journey takes 30 minutes, so between the bone density scan and the fasting blood test I would not have an hour at home. I would be waiting from 9:20 am to 11:05 am on Tuesday 15 June.",
  ]
}

test "a line that's a week from its test is checked against that night, at any time on offer" {
  (from, until) =
    each((Edge.before(7 * day), Edge.before(6 * day)), (Edge.after(6 * day), Edge.after(7 * day)))
  tab = open_stored(london, [(:bone, "2027-06-22", "11:00")], copies: [
    adding(:bone, [(:meal, from, until)]),
  ])
  tab.click("About you")
  tab.click("I can get up in the night if I have to")
  tab.click("Check my appointments")
  expect tab.texts(css(".problem h3, .orders h2")) == ["A step falls while you are asleep"]
}

test "a saved copy isn't read if it has lost a dose, or is for another test" {
  tab = open_stored(london, [(:colonoscopy, "2027-06-15", "14:00")], copies: [
    Test.colonoscopy.sample(),
  ])
  expect tab.texts(css("h1")) == ["Your plan"]
  (was, now) = each(
    (`"second_litre"`, `"meal"`),
    (`"meal"`, `"meal"`),
    (`["colonoscopy"`, `["gastroscopy"`),
    (`"escorted"`, `"no_driving"`),
  )

  saved = tab.stored(:local, "answers") else panic("nothing was saved")
  tab.store(:local, "answers", saved.replace(was, now))
  tab.reload()
  expect tab.texts(css("h1")) == [if was == now { "Your plan" } else { "First, your appointments" }]
}
