import test_tabs { css, open_tab }
import ../helpers { book }

with test_tabs

test "each example shows what its button says" {
  (label, headings) = each(
    (
      "Two leaflets disagree",
      "Ring the booking desk first, One leaflet says to drink, and another says not to",
    ),
    (
      "One test spoils another",
      "Ring the booking desk first, Your barium meal comes too soon before your bone density scan, Your barium meal comes too soon before your CT scan",
    ),
    ("Three tests that fit", "Your plan"),
  )

  tab = open_tab("/")
  tab.click(label)
  expect tab.texts(css("h1, .problem h3")).join(", ") == headings
}

test "the desk's agreement turns each example into a plan" {
  tab = open_tab("/")
  tab.click(each("Two leaflets disagree", "One test spoils another"))
  tab.click("The desk agreed to these times")
  expect tab.texts(css("h1")) == ["Your plan"]
}

test "an example never replaces someone's own appointments" {
  tab = open_tab("/")
  book(tab, :bone, "2027-03-10", "09:00")
  tab.click("Three tests that fit")
  expect tab.has_text(css("main"), "This is an example.")
  tab.click("Appointments")
  tab.click("Barium meal")
  tab.click("Leave the example")
  expect tab.texts(css(".entry-name strong, .entry-note"))
    == ["Bone density scan", "9:00 am on Wednesday 10 March"]
  expect not tab.has_text(css("main"), "This is an example.")
}

test "starting again forgets everything, and can be undone" {
  tab = open_tab("/")
  book(tab, :bone, "2027-03-10", "09:00")
  tab.click("Start again")
  expect tab.count(css(".entry")) == 0
    and not (tab.stored(:local, "answers") else "").contains("bone")
  tab.click("Undo")
  expect tab.value("Date of bone density scan") == "2027-03-10"
}
