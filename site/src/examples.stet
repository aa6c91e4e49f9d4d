// Sets of appointments to try the page with.
import time { Date }
import ./answers { Answers }
import ./calendar
import ./rules/bookings { Booking }
import ./rules/leaflets { Test }
import ./rules/span { hour }

pub table Example | label: Str {
  clash           | "Two leaflets disagree"
  spoiled         | "One test spoils another"
  fits            | "Three tests that fit"
}

// Each is a test, its days after a Monday, and its time of day.
fn Example.appointments(self) -> List<(Test, Int, Int)> {
  match self {
    :clash => [(:blood, 2, 8 * hour + 30), (:abdomen, 2, 10 * hour), (:pelvis, 2, 11 * hour)]
    :spoiled => [(:barium, 0, 9 * hour), (:bone, 1, 10 * hour), (:ct, 3, 14 * hour)]
    :fits => [(:blood, 0, 9 * hour), (:pelvis, 0, 10 * hour), (:colonoscopy, 4, 10 * hour)]
  }
}

// An example falls in the week after next, so that none of its preparation has begun.
pub fn Example.answers(self, today: Date) -> Answers {
  monday = calendar.plus_days(today.monday(), 14)
  var answers = Answers { has_confirmed_sleep: true, has_confirmed_journey: true }
  bookings = @appointments().map(((test, days, of_day)) => {
    Booking { test, start: calendar.minute_at(calendar.plus_days(monday, days), of_day) }
  })

  answers.rebook(bookings)
  for booking in bookings {
    edit entry = answers.entries[booking.test]
    entry.set_ride(:home, :escort)
    if booking.stay() is some(asked) { entry.set_stay(asked, will_stay: true) }
  }

  answers
}
