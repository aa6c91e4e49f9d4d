// Explains a problem in full, as two things that can't both happen.
import ./leaflet_names
import ./rides
import ./rules/bookings { Booking, Instruction }
import ./rules/circumstances { Circumstances, Leg, Ride }
import ./rules/leaflets { Caution, Test }
import ./rules/problems { Problem }
import ./rules/span { Span }
import ./rules/trips { Wait }
import ./words

// One of the two things that can't both happen. It has no leaflet if it's from the person's
// answers.
pub data Side {
  leaflet: Test?,
  source: Text = "Your answer",
  label: Text,
  span: Span,
  sentence: Text,
}

pub data Explanation { title: Text, first: Side, second: Side }

pub fn explain(problem: Problem, person: Circumstances) -> Explanation {
  (title, first, second) = match problem {
    :clash(task, restriction) if task.booking == restriction.booking and not task.is_visit() =>
      (Text("Two lines of your copy clash"), quoted(task), quoted(restriction))
    :clash(task, restriction) => (clash_title(task), quoted(task), quoted(restriction))
    :overlap(first, second) => (Text("Two appointments overlap"), visit(first), visit(second))
    :no_time(task, during) if task.booking == during =>
      (Text("A step falls during its own test"), quoted(task), under_way(during))
    :no_time(task, during) =>
      (Text("A step falls during another test"), quoted(task), under_way(during))
    :spoiled(earlier, later, caution) => (
      "Your {earlier.test.noun} comes too soon before your {later.test.noun}",
      spoiled(earlier, later, caution),
      visit(later),
    )
    :journey(booking, restriction) => (
      Text("You would be travelling when you have to be at home"),
      journey(booking, person),
      quoted(restriction),
    )
    :waiting(wait, restriction) => (
      Text("You would be between appointments when you have to be at home"),
      waiting(wait, person),
      quoted(restriction),
    )
    :night(task) =>
      (Text("A step falls while you are asleep"), quoted(task), sleep(task.span, person))
    :night_out(booking) => (
      Text("You would be out while you are asleep"),
      night_out(booking, person),
      sleep(booking.way_there_and_visit(person.journey), person),
    )
    :ride(leg, ride, restriction) =>
      (ride_title(leg), travel(leg, ride, person), quoted(restriction))
    :no_stay(restriction) => (
      "You need an adult to stay with you after your {restriction.booking.test.noun}",
      alone(restriction.span),
      Side { ..quoted(restriction), label: "An adult must stay" },
    )
  }

  Explanation { title, first, second }
}

fn clash_title(task: Instruction) -> Text {
  match task.act() {
    some(:attend) => "An appointment falls when you have to be at home"
    some(:eat) => "One leaflet says to eat, and another says not to"
    some(:drink_water) => "One leaflet says to drink, and another says not to"
    else => "The bowel preparation clashes with another leaflet"
  }
}

fn ride_title(leg: Leg) -> Text {
  match leg.way {
    :there => "You need another way to get to your {leg.booking.test.noun}"
    :home => "You need another way home from your {leg.booking.test.noun}"
  }
}

fn quoted(instruction: Instruction) -> Side {
  (booking, line, span) = (instruction.booking, instruction.line, instruction.span)
  Side {
    leaflet: booking.test,
    source: leaflet_names.as_label(booking),
    label: instruction.limit()?.label else line.words,
    span,
    sentence: "{words.capitalized(leaflet_names.in_sentence(booking))} says “{line.words}” {words.interval(booking.leaflet(), line)}. That is {words.between(span)}.",
  }
}

fn visit(booking: Booking) -> Side {
  Side {
    leaflet: booking.test,
    source: leaflet_names.as_label(booking),
    label: booking.test.title,
    span: booking.visit(),
    sentence: "With checking in, the {booking.test.noun} runs {words.between(booking.visit())}.",
  }
}

fn under_way(booking: Booking) -> Side {
  Side {
    leaflet: booking.test,
    source: leaflet_names.as_label(booking),
    label: booking.test.title,
    span: booking.under_way(),
    sentence: "The {booking.test.noun} itself runs {words.between(booking.under_way())}.",
  }
}

fn spoiled(earlier: Booking, later: Booking, caution: Caution) -> Side {
  until = earlier.end() + caution.wait
  wait = words.length(caution.wait)
  Side {
    leaflet: later.test,
    source: leaflet_names.sample_as_label(later),
    label: "Wait after the {earlier.test.noun}",
    span: Span { from: earlier.start, until },
    sentence: "{words.capitalized(leaflet_names.sample_in_sentence(later))} says to wait {wait} after a test with {caution.trace.label}. {caution.reason}. After the {earlier.test.noun}, that means waiting until {words.clock_and_date(until)}.",
  }
}

// Her journey is only her answer once she has confirmed it.
fn away(span: Span, person: Circumstances, outcome: Str) -> Side {
  (source, sentence) = if person.has_confirmed_journey {
    ("Your answer", "My journey takes {words.length(person.journey)}, so {outcome}")
  } else {
    ("Assumed by this page", "{words.assuming(person)}, {outcome}")
  }

  Side { leaflet: none, source, label: "Away from home", span, sentence }
}

fn journey(booking: Booking, person: Circumstances) -> Side {
  span = booking.round_trip(person.journey)
  away(span, person, "for the {booking.test.noun} I would be out {words.between(span)}.")
}

fn waiting(wait: Wait, person: Circumstances) -> Side {
  outcome = "between the {wait.earlier.test.noun} and the {wait.later.test.noun} I would not have an hour at home. I would be waiting {words.between(wait.span())}."
  away(wait.span(), person, outcome)
}

fn night_out(booking: Booking, person: Circumstances) -> Side {
  span = booking.way_there_and_visit(person.journey)
  opening = if person.has_confirmed_journey {
    "With a journey of {words.length(person.journey)}"
  } else {
    words.assuming(person)
  }

  sentence = "{opening} and checking in, the {booking.test.noun} runs {words.between(span)}."
  Side {
    leaflet: booking.test,
    source: leaflet_names.as_label(booking),
    label: booking.test.title,
    span,
    sentence,
  }
}

fn sleep(awake: Span, person: Circumstances) -> Side {
  span = person.nights.first_where(it => it.overlaps(awake)) else panic("it's in no night")
  sentence = "I sleep from {words.clock(span.from)} to {words.clock(span.until)}, and can't get up in between."
  Side { leaflet: none, label: "Asleep", span, sentence }
}

fn travel(leg: Leg, ride: Ride, person: Circumstances) -> Side {
  (how, span) = (rides.travelling(leg.way, ride), leg.span(person.journey))
  is_guess = leg.way == :there and not person.has_confirmed_journey
  proviso = if is_guess { ", if the assumed journey is right" } else { "" }
  Side {
    leaflet: none,
    label: words.capitalized(how),
    span,
    sentence: "I would be {how} {rides.link_to_test(leg.way)} the {leg.booking.test.noun}, at about {words.clock_and_date(span.from)}{proviso}.",
  }
}

fn alone(span: Span) -> Side {
  sentence = "I have no adult to stay with me until {words.clock_and_date(span.until)}."
  Side { leaflet: none, label: "Nobody with me", span, sentence }
}
