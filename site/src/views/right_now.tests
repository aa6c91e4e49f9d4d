import test_tabs { css, wait }
import ../helpers { open_typed_and_confirmed, utc }

with test_tabs

test "the page follows a plan as its day goes by" {
  tab = open_typed_and_confirmed(utc, [(:ct, "2027-03-01", "13:30")])
  expect tab.count(css(".right-now")) == 0
  wait(3h + 46m)
  expect tab.texts(css(".right-now li, .right-now p")) == [
    "Drink 500 ml of water by 1:00 pm CT scan with contrast leaflet",
    "No food until 2:00 pm CT scan with contrast leaflet",
    "Clear fluids only (no caffeine) until 2:00 pm CT scan with contrast leaflet",
    "Your next step is at 1:15 pm. If you have missed a step, ring the department before you go.",
  ]
  wait(2h)
  expect tab.texts(css(".right-now li"))
    == ["Drink plenty of water to clear the dye by 5:00 pm CT scan with contrast leaflet"]
  wait(3h)
  expect tab.is_visible("Everything in this plan is now in the past.")
}

test "after sedation, driving is ruled out even with company" {
  tab = open_typed_and_confirmed(utc, [(:gastroscopy, "2027-02-28", "14:00")])
  expect tab.texts(css(".right-now strong")) == ["No driving, and no travelling alone"]
}

test "between two appointments, nothing is restricted" {
  tab = open_typed_and_confirmed(utc, [
    (:blood, "2027-02-26", "09:00"), (:bone, "2027-03-03", "14:00"),
  ])
  expect tab.texts(css(".right-now li")) == ["Nothing is restricted just now."]
  expect tab.has_text(css(".right-now"), "Your next step is at 1:20 pm on Wednesday 3 March.")
}
