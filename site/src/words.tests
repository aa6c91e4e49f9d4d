expect [0, 30, 540, 719, 720, 750, 1439].map(it => time_of_day(it))
  == ["midnight", "12:30 am", "9:00 am", "11:59 am", "12 noon", "12:30 pm", "11:59 pm"]

expect [1, 45, 60, 90, 24 * 60, 49 * 60, 72 * 60].map(length)
  == ["1 minute", "45 minutes", "1 hour", "1 hour 30 minutes", "24 hours", "49 hours", "3 days"]

expect full_date(Date { year: 2027, month: 3, day: 7 }) == "Sunday 7 March"
expect series(["a", "b", "c"], conjunction: "or") == "a, b or c" and series(["a"]) == "a"
expect capitalized("from noon") == "From noon" and capitalized("") == ""

test "intervals are counted back from the start, and on from the end" {
  expect Test.ct.lines().map(line => interval(:ct, line)) == [
    "from 15 minutes before until the test is over",
    "from 4 hours before until the test is over",
    "from 4 hours before until the test is over",
    "from 1 hour before until 30 minutes before",
    "from the end of the test until 3 hours after",
  ]
  expect interval(:treadmill, Test.treadmill.lines()[1])
    == "from 24 hours before until the test starts"
}

test "no line begins or ends in the middle of its test, which these words couldn't say" {
  for test in Test.all {
    for line in test.lines() {
      expect not (0 < line.from < test.length) and not (0 < line.until < test.length)
    }
  }
}
