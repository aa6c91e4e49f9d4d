// What unticking a test drops, and when ticking it brings that back.
import json
import test_tabs { BrowserTab, css, open_tab }
import time { TimeOfDay }
import ./helpers { june, london, open_stored, open_typed_and_confirmed }
import ./rules/helpers as rule_helpers { twelve_hour_fast }

with test_tabs, Clock = june()

// The example "Three tests that fit" has both of these too.
type Tile = Test where it is :blood | :colonoscopy
type ClinicHour = Int where 10 <= it <= 16
type Move = click(Tile) | retime(Tile, ClinicHour) | start_again | reload | switch

// A plain model of her own answers, or an example's. Unticking only hides an entry.
data Model { entries: Map<Test, Entry>, ticked: Set<Test> }

fn Model.of(entries: Map<Test, Entry>) -> Model {
  Model { entries, ticked: Set.of(entries.keys()) }
}

fn Model.shown(self) -> Map<Test, Entry> { @entries.filter((test, _) => @ticked.has(test)) }

fn saved_entries(tab: BrowserTab) -> Map<Test, Entry> {
  json.decode<Answers>(tab.stored(:local, "answers") else panic("nothing is saved")).entries
}

fn open_both() -> BrowserTab {
  tab = open_stored(
    london,
    [(:blood, "2027-06-15", "08:30"), (:colonoscopy, "2027-06-22", "08:30")],
    copies: [twelve_hour_fast()],
  )
  tab.click("Appointments")
  tab
}

fn make_move(tab: BrowserTab, move: Move, edit model: Model) {
  match move {
    :click(test) => {
      tab.click(test.title)
      _ = model.entries.get_or_insert(test, Entry {})
      if model.ticked.has(test) {
        _ = model.ticked.swap_remove(test)
      } else {
        _ = model.ticked.add(test)
      }

      expect tab.is_visible("Your {test.noun} has been removed.") != model.ticked.has(test)
    }
    :retime(test, at) if model.ticked.has(test) => {
      tab.type("Time of {test.noun}", "{at}:00")
      model.entries[test].set_time(test, TimeOfDay.parse("{at}:00"))
    }
    :start_again if not model.ticked.is_empty() => {
      tab.click("Start again")
      model = Model.of(Map())
    }
    else => {}
  }
}

test "whatever she does, ticking brings back just what unticking dropped from the same answers" (
  moves: [(Move, Tile); 6],
) {
  set_time_limit(120s)
  tab = open_both()
  var own = Model.of(saved_entries(tab))
  var shown_example: Model? = none
  for move in moves.flat_map(((move, tile)) => [Move.click(tile), move]) {
    match move {
      :reload => {
        tab.reload()
        own = Model.of(own.shown())
        shown_example = none
      }
      :switch if shown_example is none => {
        tab.click("Three tests that fit")
        tab.click("Appointments")
        times = [(Test.blood, "09:00"), (:pelvis, "10:00"), (:colonoscopy, "10:00")]
        shown_example = Model.of(Map.of(times, it => (it.0, Entry { time: TimeOfDay.parse(it.1) })))
      }
      :switch => {
        tab.click("Leave the example")
        shown_example = none
      }
      _ if edit shown_example is some(model) => make_move(tab, move, edit model)
      else => make_move(tab, move, edit own)
    }

    shown = (shown_example else own).shown()
    expect saved_entries(tab) == own.shown() and tab.count(css(".entry")) == shown.size
    expect tab.count(css(".entry .badge")) == shown.count((_, it) => it.her_copy is not none)
    for test, entry in shown {
      expect TimeOfDay.parse(tab.value("Time of {test.noun}")) == entry.time
    }
  }
}

test "ticking one test leaves the notice of another's removal" {
  tab = open_both()
  before = saved_entries(tab)
  for title in ["Fasting blood test", "Colonoscopy", "Fasting blood test"] { tab.click(title) }
  expect tab.is_visible("Your colonoscopy has been removed.")
  tab.click("Colonoscopy")
  expect saved_entries(tab) == before and not tab.is_visible("Undo")
}

test "ticking a test again keeps what another tab has entered meanwhile" {
  (tab, other) = (open_both(), open_tab("/"))
  tab.click("Fasting blood test")
  other.type("Time of colonoscopy", "14:00")
  tab.click("Fasting blood test")
  expect other.texts(css(".entry .badge")) == ["Using your copy"]
  expect tab.value("Time of colonoscopy") == "14:00"
}

test "a time that she has since replaced never comes back" {
  (tab, other) = (open_both(), open_tab("/"))
  tab.click("Fasting blood test")
  if each(true, false) { tab.click("Undo") } else { other.click("Fasting blood test") }
  other.type("Time of fasting blood test", "11:00")
  other.click("Fasting blood test")
  tab.click("Fasting blood test")
  expect tab.value("Time of fasting blood test") == ""
}

test "a test that's ticked again comes last with all its answers, but not after starting again" {
  tab = open_typed_and_confirmed(london, [
    (:gastroscopy, "2027-06-15", "14:00"), (:bone, "2027-06-22", "14:00"),
  ])
  for label in ["Appointments", "Gastroscopy", "Gastroscopy"] { tab.click(label) }
  expect tab.texts(css(".entry-name strong")) == ["Bone density scan", "Gastroscopy"]
  tab.click("Your plan")
  expect tab.texts(css("h1")) == ["Your plan"]
  expect tab.texts(css(".day:has(.visit.test-gastroscopy) :is(h2, .journey strong)"))
    == ["Tuesday 15 June", "Leave home", "Go home with an adult"]

  for label in ["Appointments", "Gastroscopy", "Start again", "Undo"] { tab.click(label) }
  expect tab.texts(css(".entry-name strong, .entry-note"))
    == ["Bone density scan", "2:00 pm on Tuesday 22 June"]
  tab.click("Gastroscopy")
  expect tab.value("Date of gastroscopy") == "" and tab.value("Time of gastroscopy") == ""
}

fn open_blood_test_with_copy() -> BrowserTab {
  tab = open_stored(london, [(:blood, "2027-06-15", "09:00")], copies: [twelve_hour_fast()])
  tab.click("Appointments")
  tab
}

test "a double click on a tile loses nothing" {
  tab = open_blood_test_with_copy()
  saved = tab.stored(:local, "answers")
  tab.double_click("Fasting blood test")
  expect tab.texts(css(".entry .badge, .entry-note"))
    == ["Using your copy", "9:00 am on Tuesday 15 June"]
  expect not tab.is_visible("Your fasting blood test has been removed.")
  expect tab.stored(:local, "answers") == saved
  tab.click("Your plan")
  expect tab.texts(css(".day h2, .moment time, .headline strong"))[..3]
    == ["Monday 14 June", "9:00 pm", "No food"]
}

test "a test that's ticked again after a reload is blank, and has the sample" {
  tab = open_blood_test_with_copy()
  tab.click("Fasting blood test")
  tab.reload()
  tab.click("Fasting blood test")
  expect tab.value("Date of fasting blood test") == ""
    and tab.value("Time of fasting blood test") == ""
  tab.click("My leaflet is different: Fasting blood test")
  expect tab.value("Line 1 from: hours") == "10"
}
