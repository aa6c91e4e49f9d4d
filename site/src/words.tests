import ./rules/leaflets { Test }

expect [0, 30, 540, 719, 720, 750, 1439].map(it => time_of_day(it))
  == ["midnight", "12:30 am", "9:00 am", "11:59 am", "12 noon", "12:30 pm", "11:59 pm"]

expect [1, 45, 60, 90, 24 * 60, 49 * 60, 72 * 60].map(length)
  == ["1 minute", "45 minutes", "1 hour", "1 hour 30 minutes", "24 hours", "49 hours", "3 days"]

expect full_date(Date { year: 2027, month: 3, day: 7 }) == "Sunday 7 March"
expect series(["a", "b", "c"], conjunction: "or") == "a, b or c" and series(["a"]) == "a"
expect capitalized("from noon") == "From noon" and capitalized("") == ""

test "intervals are counted back from the start, and on from the end" {
  expect Test.ct.sample().lines().map(line => interval(Test.ct.sample(), line)) == [
    "from 15 minutes before until the test is over",
    "from 4 hours before until the test is over",
    "from 4 hours before until the test is over",
    "from 1 hour before until 30 minutes before",
    "from the end of the test until 3 hours after",
  ]
  expect interval(Test.treadmill.sample(), Test.treadmill.sample().lines()[1])
    == "from 24 hours before until the test starts"
}

test "an interval of over two days is counted in days" {
  intervals = [47 * hour, 2 * day, 2 * day + 1, 6 * day + 8 * hour]
  expect intervals.map(distance) == ["47 hours", "2 days", "2 days 1 minute", "6 days 8 hours"]
}

test "no line begins or ends in the middle of its test, which these words couldn't say" {
  for test in Test.all {
    for line in test.sample().lines() {
      expect not (0 < line.from < test.sample().length)
        and not (0 < line.until < test.sample().length)
    }
  }
}

// This ties each line's words to its times, so that two lines can't trade words unnoticed.
test "each leaflet's preparation, word for word" {
  read = Test.all.flat_map(test => {
    test.sample()
      .preparation()
      .map(line => "{test.name}: {line.words}, {interval(test.sample(), line)}")
  })

  expect read == [
    "blood: Do not eat anything, even sweets or gum, from 10 hours before until the test is over",
    "blood: Drink only plain water, from 10 hours before until the test is over",
    "abdomen: Do not eat anything, even sweets or gum, from 6 hours before until the test is over",
    "abdomen: Drink only clear fluids, such as water or pale squash, with no milk, tea, coffee, cola or energy drinks, from 6 hours before until 2 hours before",
    "abdomen: Do not drink anything, even water, from 2 hours before until the test is over",
    "pelvis: Drink 1 litre of water, from 1 hour 30 minutes before until 1 hour before",
    "pelvis: Do not empty your bladder, from 1 hour before until the test is over",
    "ct: Do not eat anything, even sweets or gum, from 4 hours before until the test is over",
    "ct: Drink only clear fluids, such as water or pale squash, with no milk, tea, coffee, cola or energy drinks, from 4 hours before until the test is over",
    "ct: Drink 500 ml of water, from 1 hour before until 30 minutes before",
    "ct: Drink plenty of water to clear the dye, from the end of the test until 3 hours after",
    "barium: Do not eat anything, even sweets or gum, from 6 hours before until the test is over",
    "barium: Do not drink anything, even water, from 6 hours before until the test is over",
    "barium: Drink plenty of water to clear the barium, from the end of the test until 3 hours after",
    "gastroscopy: Do not eat anything, even sweets or gum, from 6 hours before until the test is over",
    "gastroscopy: Drink only clear fluids, such as water or pale squash, with no milk, tea, coffee, cola or energy drinks, from 6 hours before until 2 hours before",
    "gastroscopy: Do not drink anything, even water, from 2 hours before until the test is over",
    "gastroscopy: Do not drive or cycle at all, do not travel alone, and have an adult stay with you, from the end of the test until 24 hours after",
    "colonoscopy: Eat only low-fibre food, such as white bread, eggs, fish and white rice, from 3 days before until 24 hours before",
    "colonoscopy: Do not eat anything, even sweets or gum, from 24 hours before until the test is over",
    "colonoscopy: Drink only clear fluids, such as water or pale squash, with no milk, tea, coffee, cola or energy drinks, from 24 hours before until 2 hours before",
    "colonoscopy: Drink the first litre of bowel preparation, from 18 hours before until 17 hours before",
    "colonoscopy: Stay at home, close to a toilet, from 18 hours before until 15 hours before",
    "colonoscopy: Drink the second litre of bowel preparation, from 5 hours before until 4 hours before",
    "colonoscopy: Stay at home, close to a toilet, from 5 hours before until 2 hours before",
    "colonoscopy: Do not drink anything, even water, from 2 hours before until the test is over",
    "colonoscopy: Do not drive or cycle at all, do not travel alone, and have an adult stay with you, from the end of the test until 24 hours after",
    "treadmill: Have no tea, coffee, cola or energy drinks, from 24 hours before until the test starts",
    "treadmill: Eat a light meal, such as white toast, from 3 hours before until 2 hours before",
    "treadmill: Do not eat anything, even sweets or gum, from 2 hours before until the test is over",
    "treadmill: Do not drink anything, even water, from the start of the test until the test is over",
    "eyes: Do not drive or cycle, as your sight will be blurred, from the end of the test until 6 hours after",
  ]
}
