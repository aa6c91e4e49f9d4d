// How answers are read back, whichever version of the page saved them.
import test_tabs { css, open_blank_tab }
import ./helpers { june, london, open_stored }

with test_tabs

test "saved answers that can't be read leave an empty form" {
  tab = open_blank_tab()
  tab.store(:local, "answers", `{"journey": -5}`)
  tab.visit("/?step=nowhere")
  expect tab.is_visible("Which appointments do you have?") and tab.count(css(".entry")) == 0
}

test "a saved copy isn't read if it has lost a dose, or is for another test" with Clock = june() {
  tab = open_stored(london, [(:colonoscopy, "2027-06-15", "14:00")], copies: [
    Test.colonoscopy.sample(),
  ])
  expect tab.texts(css("h1")) == ["Your plan"]
  (was, now) = each(
    (`"second_litre"`, `"meal"`),
    (`"meal"`, `"meal"`),
    (`["colonoscopy"`, `["gastroscopy"`),
    (`"escorted"`, `"no_driving"`),
  )

  saved = tab.stored(:local, "answers") else panic("nothing was saved")
  tab.store(:local, "answers", saved.replace(was, now))
  tab.reload()
  expect tab.texts(css("h1")) == [if was == now { "Your plan" } else { "First, your appointments" }]
}

test "a ride that was saved before there were two ways is the ride home" {
  tab = open_blank_tab()
  tab.store(
    :local,
    "answers",
    `{"entries":[["eyes",{"date":"2027-03-10","time":"09:00:00","ride":"alone"}]]}`,
  )
  tab.visit("/?step=questions")
  tab.click("Check my appointments")
  expect tab.texts(css(".journey strong")) == ["Leave home", "Go home by taxi, bus or on foot"]
}

test "answers that were saved before they had to be confirmed are kept, and confirmed once" {
  tab = open_blank_tab()
  tab.store(
    :local,
    "answers",
    `{"entries":[["pelvis",{"date":"2027-03-10","time":"09:00:00"}]],"bedtime":1380,"waking":360,"can_get_up":true,"journey":120}`,
  )
  tab.visit("/?step=plan")
  tab.click("Say when I sleep")
  expect tab.value("I get up at") == "360" and tab.value("Getting to the hospital takes") == "120"
  tab.click("Check my appointments")
  tab.reload()
  expect tab.texts(css(".journey .headline"))[0] == "Leave home for a journey of 2 hours"
}
