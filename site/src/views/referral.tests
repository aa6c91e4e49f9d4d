import test_tabs { BrowserTab, css, wait }
import ../helpers { june, london, open_stored, open_typed, open_typed_and_confirmed, utc }
import ../rules/helpers as rule_helpers { adding, retiming }
import ../rules/leaflets { Leaflet }
import ../rules/span { hour }

with test_tabs

fn open_clash() -> BrowserTab {
  open_typed_and_confirmed(utc, [
    (:abdomen, "2027-03-10", "10:00"), (:pelvis, "2027-03-10", "11:00"),
  ])
}

fn answer(tab: BrowserTab, change: fn()) {
  tab.click("About you")
  change()
  tab.click("Check my appointments")
}

test "a clash is quoted from both leaflets, and there's no plan" {
  tab = open_clash()
  expect tab.texts(css(".verdict, h1, .problem h3, .side p")) == [
    "1 thing needs sorting out",
    "Ring the booking desk first",
    "One leaflet says to drink, and another says not to",
    "The pelvic ultrasound leaflet says “Drink 1 litre of water” from 1 hour 30 minutes before until 1 hour before. That is from 9:30 am to 10:00 am on Wednesday 10 March.",
    "The abdominal ultrasound leaflet says “Do not drink anything, even water” from 2 hours before until the test is over. That is from 8:00 am to 10:30 am on Wednesday 10 March.",
  ]
  expect tab.count(css(".timeline")) == 0
}

test "a clash's chart marks the minutes that are shared" {
  // The chart runs from 7:48 to 10:42, which is 174 minutes, and the clash is 102 minutes in.
  tab = open_clash()
  marked = tab.attribute(css(".lane:first-child .trouble"), "style") else ""
  expect marked.contains("left: 58.62%") and marked.contains("width: 17.24%")
  expect tab.texts(css(".axis span")) == ["8 am", "9 am", "10 am"]
}

test "the question is copied as it's shown" {
  tab = open_clash()
  tab.click("Copy the question")
  said = tab.texts(css(".script p"))
  expect said[0]
    == "I am ringing about my abdominal ultrasound at 10:00 am on Wednesday 10 March and my pelvic ultrasound at 11:00 am on Wednesday 10 March."
  expect said[1]
    == "The pelvic ultrasound leaflet says “Drink 1 litre of water” from 9:30 am to 10:00 am on Wednesday 10 March, but the abdominal ultrasound leaflet says “Nothing to drink” from 8:00 am to 10:30 am on Wednesday 10 March."
  expect tab.copied() == said.join("\n\n")
}

test "every question for the desk is bold, and nothing else is" {
  tab = open_typed_and_confirmed(utc, [
    (:gastroscopy, "2027-03-10", "14:00"), (:bone, "2027-03-10", "14:00"),
  ])
  answer(tab, () => {
    tab.click(css("#ride-home-gastroscopy-alone"))
    tab.click("No, nobody can stay until then")
  })

  expect tab.texts(css(".script p")).size == 7
  expect tab.texts(css(".script p > strong")) == [
    "Could you move my gastroscopy to 3:00 pm on Wednesday 10 March? The order would be bone density scan, then gastroscopy. If not, what should I do?",
    "Can the hospital help me get home, or should I rebook for a day when I have help?",
    "Can the hospital help, or should I rebook for a day when I have someone to stay with me?",
  ]
}

test "a test that spoils another says how long to wait" {
  tab = open_typed_and_confirmed(utc, [
    (:barium, "2027-03-09", "09:00"), (:bone, "2027-03-11", "14:00"),
  ])
  expect tab.texts(css(".problem h3, .side p")) == [
    "Your barium meal comes too soon before your bone density scan",
    "The bone density scan leaflet says to wait 7 days after a test with barium. Barium makes bones look denser than they are. After the barium meal, that means waiting until 9:45 am on Tuesday 16 March.",
    "With checking in, the bone density scan runs from 1:50 pm to 2:20 pm on Thursday 11 March.",
  ]
}

test "each problem has its own sentence for the desk" {
  tab = open_typed_and_confirmed(utc, [
    (:barium, "2027-03-09", "09:00"), (:bone, "2027-03-11", "14:00"),
    (:eyes, "2027-03-11", "14:30"),
  ])
  expect tab.texts(css(".script p"))[1..3] == [
    "I have to check in for my eye exam at 2:15 pm, but my bone density scan runs until 2:20 pm.",
    "The bone density scan leaflet says to wait 7 days after a test with barium, and my barium meal is closer than that.",
  ]
}

test "a drink that's due inside the scanner is a question for staff" {
  tab = open_typed_and_confirmed(utc, [
    (:ct, "2027-03-10", "09:35"), (:pelvis, "2027-03-10", "11:00"),
  ])
  expect tab.texts(css(".script p"))[1]
    == "The pelvic ultrasound leaflet says “Drink 1 litre of water” from 9:30 am to 10:00 am on Wednesday 10 March, but I will be having my CT scan from 9:35 am to 10:05 am on Wednesday 10 March."
  expect tab.texts(css(".side p"))[1]
    == "The CT scan itself runs from 9:35 am to 10:05 am on Wednesday 10 March."
}

test "going home alone after sedation is a question for staff" {
  tab = open_typed_and_confirmed(utc, [(:gastroscopy, "2027-03-10", "14:00")])
  answer(tab, () => tab.click("On my own, by taxi, bus or on foot"))
  expect tab.texts(css(".script p"))[1..] == [
    "I would be going home on my own after my gastroscopy, but the gastroscopy leaflet says “No driving, and no travelling alone” from 3:30 pm on Wednesday 10 March to 3:30 pm on Thursday 11 March.",
    "Can the hospital help me get home, or should I rebook for a day when I have help?",
  ]
  expect tab.texts(css(".side p"))[0]
    == "I would be going home on my own after the gastroscopy, at about 3:30 pm on Wednesday 10 March."
}

test "having nobody to stay after sedation is a question for staff" with Clock = june() {
  tab = open_typed_and_confirmed(london, [(:gastroscopy, "2027-06-15", "14:00")])
  answer(tab, () => tab.click("No, nobody can stay until then"))
  expect tab.texts(css(".verdict, .problem h3, .side p")) == [
    "1 thing needs sorting out",
    "You need an adult to stay with you after your gastroscopy",
    "I have no adult to stay with me until 3:30 pm on Wednesday 16 June.",
    "The gastroscopy leaflet says “Do not drive or cycle at all, do not travel alone, and have an adult stay with you” from the end of the test until 24 hours after. That is from 3:30 pm on Tuesday 15 June to 3:30 pm on Wednesday 16 June.",
  ]
  expect tab.texts(css(".script p"))[1..] == [
    "I have no adult to stay with me after my gastroscopy, but its leaflet says “Do not drive or cycle at all, do not travel alone, and have an adult stay with you” from 3:30 pm on Tuesday 15 June to 3:30 pm on Wednesday 16 June.",
    "Can the hospital help, or should I rebook for a day when I have someone to stay with me?",
  ]
  expect tab.count(css(".orders")) == 0
}

test "driving in on the morning after sedation is a question for staff" {
  tab = open_typed_and_confirmed(utc, [
    (:gastroscopy, "2027-03-10", "09:00"), (:bone, "2027-03-11", "10:15"),
  ])
  answer(tab, () => tab.click(css("#ride-there-bone-driving")))
  expect tab.texts(css(".script p"))[1..] == [
    "I would be driving myself in for my bone density scan, but the gastroscopy leaflet says “No driving, and no travelling alone” from 10:30 am on Wednesday 10 March to 10:30 am on Thursday 11 March.",
    "Could you move my gastroscopy to 8:00 am on Wednesday 10 March? The order would be gastroscopy, then bone density scan. If not, what should I do?",
  ]
  expect tab.texts(css(".problem h3, .side p"))[..2] == [
    "You need another way to get to your bone density scan",
    "I would be driving myself in for the bone density scan, at about 9:35 am on Thursday 11 March.",
  ]
}

test "a journey that's too long for the leaflet is a question for staff" {
  tab = open_typed_and_confirmed(utc, [(:colonoscopy, "2027-03-10", "14:00")])
  answer(tab, () => tab.type("Getting to the hospital takes", "2 hours 30 minutes"))
  expect tab.texts(css(".script p"))[1]
    == "My journey for the colonoscopy takes 2 hours 30 minutes, but the colonoscopy leaflet says “Stay at home” from 9:00 am to 12 noon on Wednesday 10 March."
  expect tab.texts(css(".side p"))[0]
    == "My journey takes 2 hours 30 minutes, so for the colonoscopy I would be out from 11:00 am to 6:30 pm on Wednesday 10 March."
  expect tab.texts(css(".script p")).last()
    == "No other time would help with my journey. What should I do about it?"
}

test "a dose that someone can't get up for is a question for staff, and isn't moved" {
  tab = open_typed_and_confirmed(utc, [(:colonoscopy, "2027-03-10", "09:00")])
  answer(tab, () => tab.click("I can get up in the night if I have to"))
  expect tab.texts(css(".side p")) == [
    "The colonoscopy leaflet says “Drink the second litre of bowel preparation” from 5 hours before until 4 hours before. That is from 4:00 am to 5:00 am on Wednesday 10 March.",
    "I sleep from 10:30 pm to 7:00 am, and can't get up in between.",
  ]
}

test "setting off before she can get up is a question for staff" {
  tab = open_typed_and_confirmed(utc, [(:gastroscopy, "2027-03-10", "08:00")])
  answer(tab, () => {
    tab.type("Getting to the hospital takes", "2 hours")
    tab.click("I can get up in the night if I have to")
  })

  expect tab.texts(css("h1, .problem h3, .side p")) == [
    "Ring the booking desk first",
    "You would be out while you are asleep",
    "With a journey of 2 hours and checking in, the gastroscopy runs from 5:30 am to 9:30 am on Wednesday 10 March.",
    "I sleep from 10:30 pm to 7:00 am, and can't get up in between.",
  ]
  expect tab.texts(css(".script p"))[1..] == [
    "With my journey, the gastroscopy runs from 5:30 am to 9:30 am on Wednesday 10 March, but I can't be up then.",
    "Could you move my gastroscopy to 9:30 am on Wednesday 10 March? If not, what should I do?",
  ]
}

test "appointments that are over can be unticked, to plan the rest" with Clock = june() {
  tab = open_typed(london, [
    (:abdomen, "2027-06-01", "10:00"),
    (:pelvis, "2027-06-01", "11:00"),
    (:bone, "2027-06-15", "11:00"),
  ])
  tab.click("Your plan")
  expect tab.texts(css("h1, .past p")) == [
    "Ring the booking desk first",
    "Your abdominal ultrasound at 10:00 am on Tuesday 1 June and your pelvic ultrasound at 11:00 am on Tuesday 1 June are over. You can untick them to plan the rest.",
  ]
  tab.click("Change my appointments")
  tab.click("Abdominal ultrasound")
  tab.click("Pelvic ultrasound")
  tab.click("Continue")
  tab.click("Check my appointments")
  expect tab.texts(css("h1, .bookings strong")) == ["Your plan", "Bone density scan"]
}

test "nothing is to be unticked if it spoils a test that's still to come" with Clock = june() {
  tab = open_typed(london, [(:barium, "2027-06-04", "10:00"), (:ct, "2027-06-10", "10:00")])
  tab.click("Your plan")
  expect tab.texts(css("h1, .orders h2, .problem h3")) == [
    "Ring the booking desk first",
    "An order that would work",
    "Your barium meal comes too soon before your CT scan",
  ]
  expect not tab.has_text(css("main"), "untick")
}

test "a test with sedation isn't over until its 24 hours are" {
  // They end at 9:30 today.
  tab = open_typed_and_confirmed(utc, [
    (:gastroscopy, "2027-02-28", "08:00"), (:bone, "2027-03-10", "14:00"),
  ])
  answer(tab, () => tab.click("No, nobody can stay until then"))
  expect tab.count(css(".problem")) == 1 and tab.count(css(".past")) == 0
  wait(31m)
  expect tab.texts(css(".past p")) == [
    "Your gastroscopy at 8:00 am on Sunday 28 February is over. You can untick it to plan the rest.",
  ]
}

test "a wait is still the sample's, and is counted from the end of her copy's test"
    with Clock = june() {
  tab = open_stored(
    london,
    [(:barium, "2027-06-15", "09:00"), (:bone, "2027-06-22", "10:00")],
    copies: [Leaflet { ..Test.barium.sample(), length: 2 * hour }, Test.bone.sample()],
  )
  expect tab.texts(css(".script p:nth-child(2), .side > *")) == [
    "The sample bone density scan leaflet says to wait 7 days after a test with barium, and my barium meal is closer than that.",
    "Bone density scan sample leaflet",
    "The sample bone density scan leaflet says to wait 7 days after a test with barium. Barium makes bones look denser than they are. After the barium meal, that means waiting until 11:00 am on Tuesday 22 June.",
    "Bone density scan leaflet (your copy)",
    "With checking in, the bone density scan runs from 9:50 am to 10:20 am on Tuesday 22 June.",
  ]
}

test "sedation needs an adult, however short her copy's limit is" with Clock = june() {
  tab = open_stored(london, [(:gastroscopy, "2027-06-15", "14:00")], copies: [
    retiming(:gastroscopy, 3, :after(0), :after(1)),
  ])
  tab.click("About you")
  expect tab.texts(css(".question:last-of-type .muted")) == [
    "Your copy of the gastroscopy leaflet says: “Do not drive or cycle at all, do not travel alone, and have an adult stay with you”, from the end of the test until 1 minute after.",
  ]
  tab.click("On my own, by taxi, bus or on foot")
  tab.click("No, nobody can stay until then")
  tab.click("Check my appointments")
  [_, ride, stay, ..] = tab.texts(css(".script p")) else panic("too few paragraphs")
  expect ride.contains("but my copy of the gastroscopy leaflet says “No driving, and no travelling")
  expect stay.contains("after my gastroscopy, but my copy of its leaflet says “Do not drive")
}

test "a wait between two appointments is explained, if her copy wants her at home then"
    with Clock = june() {
  tab = open_stored(
    london,
    [(:bone, "2027-06-15", "09:00"), (:blood, "2027-06-15", "11:15")],
    copies: [adding(:bone, [(:limit(:stay_home), :after(40), :after(70))])],
  )
  expect tab.texts(css(".script p:nth-child(2), .problem h3, .side:first-child p")) == [
    "I would be waiting between my bone density scan and my fasting blood test from 9:20 am to 11:05 am on Tuesday 15 June, but my copy of the bone density scan leaflet says “Stay at home” from 10:00 am to 10:30 am on Tuesday 15 June.",
    "You would be between appointments when you have to be at home",
    "My journey takes 30 minutes, so between the bone density scan and the fasting blood test I would not have an hour at home. I would be waiting from 9:20 am to 11:05 am on Tuesday 15 June.",
  ]
}
