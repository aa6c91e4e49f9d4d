// Explains a problem in full, as two things that can't both happen.
import ./leaflet_names
import ./rules/bookings { Booking, Instruction }
import ./rules/circumstances { Leg }
import ./rules/leaflets { Caution }
import ./rules/problems { Problem }
import ./rules/span { Span }
import ./side { Side }
import ./stated_journey { StatedJourney }
import ./words

pub data Explanation { title: Text, first: Side, second: Side }

pub fn explain(problem: Problem, journey: StatedJourney, nights: [Span]) -> Explanation {
  (title, first, second) = match problem {
    :clash(task, restriction) if task.booking == restriction.booking and not task.is_visit() =>
      (Text("Two lines of your copy clash"), quoted(task), quoted(restriction))
    :clash(task, restriction) => (clash_title(task), quoted(task), quoted(restriction))
    :overlap(first, second) => (Text("Two appointments overlap"), visit(first), visit(second))
    :no_time(task, during) if task.booking == during =>
      (Text("A step falls during its own test"), quoted(task), under_way(during))
    :no_time(task, during) =>
      (Text("A step falls during another test"), quoted(task), under_way(during))
    :spoiled(earlier, later, caution) => (
      "Your {earlier.test.noun} comes too soon before your {later.test.noun}",
      spoiled(earlier, later, caution),
      visit(later),
    )
    :journey(booking, restriction) => (
      Text("You would be travelling when you have to be at home"),
      journey.round_trip_side(booking),
      quoted(restriction),
    )
    :waiting(wait, restriction) => (
      Text("You would be between appointments when you have to be at home"),
      journey.waiting_side(wait),
      quoted(restriction),
    )
    :night(task) =>
      (Text("A step falls while you are asleep"), quoted(task), sleep(task.span, nights))
    :night_out(booking) => {
      out = journey.night_out_side(booking)
      (Text("You would be out while you are asleep"), out, sleep(out.span, nights))
    }
    :ride(leg, ride, restriction) =>
      (ride_title(leg), journey.ride_side(leg, ride), quoted(restriction))
    :no_stay(restriction) => (
      "You need an adult to stay with you after your {restriction.booking.test.noun}",
      alone(restriction.span),
      Side { ..quoted(restriction), label: "An adult must stay" },
    )
  }

  Explanation { title, first, second }
}

fn clash_title(task: Instruction) -> Text {
  match task.act() {
    some(:attend) => "An appointment falls when you have to be at home"
    some(:eat) => "One leaflet says to eat, and another says not to"
    some(:drink_water) => "One leaflet says to drink, and another says not to"
    else => "The bowel preparation clashes with another leaflet"
  }
}

fn ride_title(leg: Leg) -> Text {
  match leg.way {
    :there => "You need another way to get to your {leg.booking.test.noun}"
    :home => "You need another way home from your {leg.booking.test.noun}"
  }
}

fn quoted(instruction: Instruction) -> Side {
  (booking, line, span) = (instruction.booking, instruction.line, instruction.span)
  Side {
    leaflet: booking.test,
    source: leaflet_names.as_label(booking),
    label: instruction.limit()?.label else line.words,
    span,
    sentence: "{words.capitalized(leaflet_names.in_sentence(booking))} says “{line.words}” {words.interval(booking.leaflet(), line)}. That is {words.between(span)}.",
  }
}

fn visit(booking: Booking) -> Side {
  span = booking.visit()
  sentence = "With checking in, the {booking.test.noun} runs {words.between(span)}."
  Side.of_appointment(booking, span, sentence)
}

fn under_way(booking: Booking) -> Side {
  span = booking.under_way()
  Side.of_appointment(booking, span, "The {booking.test.noun} itself runs {words.between(span)}.")
}

fn spoiled(earlier: Booking, later: Booking, caution: Caution) -> Side {
  until = earlier.end() + caution.wait
  wait = words.length(caution.wait)
  Side {
    leaflet: later.test,
    source: leaflet_names.sample_as_label(later),
    label: "Wait after the {earlier.test.noun}",
    span: Span { from: earlier.start, until },
    sentence: "{words.capitalized(leaflet_names.sample_in_sentence(later))} says to wait {wait} after a test with {caution.trace.label}. {caution.reason}. After the {earlier.test.noun}, that means waiting until {words.clock_and_date(until)}.",
  }
}

fn sleep(awake: Span, nights: [Span]) -> Side {
  span = nights.first_where(it => it.overlaps(awake)) else panic("it's in no night")
  sentence = "I sleep from {words.clock(span.from)} to {words.clock(span.until)}, and can't get up in between."
  Side { leaflet: none, label: "Asleep", span, sentence }
}

fn alone(span: Span) -> Side {
  sentence = "I have no adult to stay with me until {words.clock_and_date(span.until)}."
  Side { leaflet: none, label: "Nobody with me", span, sentence }
}
