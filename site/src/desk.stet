// Puts problems into words, for the person and for the booking desk.
import ./rules/bookings { Booking, Instruction }
import ./rules/circumstances { Circumstances, Ride }
import ./rules/leaflets { Caution, Test }
import ./rules/problems { Problem }
import ./rules/span { Span }
import ./words

// One of the two things that can't both happen. It has no leaflet if it's from the person's
// answers.
pub data Side { leaflet: Test?, label: Text, span: Span, sentence: Text }

pub data Explanation { title: Text, first: Side, second: Side }

pub fn explain(problem: Problem, person: Circumstances) -> Explanation {
  (title, first, second) = match problem {
    :clash(task, restriction) => (clash_title(task), quoted(task), quoted(restriction))
    :overlap(first, second) => (Text("Two appointments overlap"), visit(first), visit(second))
    :spoiled(earlier, later, caution) => (
      "Your {earlier.test.noun} comes too soon before your {later.test.noun}",
      waiting(earlier, later.test, caution),
      visit(later),
    )
    :journey(booking, restriction) => (
      Text("You would be travelling when you have to be at home"),
      journey(booking, person),
      quoted(restriction),
    )
    :night(task) => (Text("A step falls while you are asleep"), quoted(task), sleep(task, person))
    :ride(booking, ride, restriction) => (
      "You need another way home from your {booking.test.noun}",
      way_home(booking, ride, person),
      quoted(restriction),
    )
  }

  Explanation { title, first, second }
}

fn clash_title(task: Instruction) -> Text {
  match task.act() {
    some(:attend) => "An appointment falls when you have to be at home"
    some(:eat) => "One leaflet says to eat, and another says not to"
    some(:drink_water) => "One leaflet says to drink, and another says not to"
    else => "The bowel preparation clashes with another leaflet"
  }
}

fn quoted(instruction: Instruction) -> Side {
  (test, line, span) = (instruction.booking.test, instruction.line, instruction.span)
  Side {
    leaflet: test,
    label: instruction.limit()?.label else line.words,
    span,
    sentence: "The {test.noun} leaflet says “{line.words}” {words.interval(test, line)}. That is {words.between(span)}.",
  }
}

fn visit(booking: Booking) -> Side {
  Side {
    leaflet: booking.test,
    label: booking.test.title,
    span: booking.visit(),
    sentence: "With checking in, the {booking.test.noun} runs {words.between(booking.visit())}.",
  }
}

fn waiting(earlier: Booking, later: Test, caution: Caution) -> Side {
  until = earlier.end() + caution.wait
  wait = words.length(caution.wait)
  Side {
    leaflet: later,
    label: "{earlier.test.title}, then wait {wait}",
    span: Span { from: earlier.start, until },
    sentence: "The {later.noun} leaflet says to wait {wait} after a test with {caution.trace.label}. {caution.reason}. After the {earlier.test.noun}, that means {words.clock_and_date(until)}.",
  }
}

fn journey(booking: Booking, person: Circumstances) -> Side {
  span = booking.visit().widened(person.journey)
  sentence = "My journey takes {words.length(person.journey)}, so for the {booking.test.noun} I would be out {words.between(span)}."
  Side { leaflet: none, label: "Away from home", span, sentence }
}

fn sleep(task: Instruction, person: Circumstances) -> Side {
  span = person.nights.first_where(it => it.overlaps(task.span)) else panic("it's in no night")
  sentence = "I sleep from {words.clock(span.from)} to {words.clock(span.until)}, and can't get up in between."
  Side { leaflet: none, label: "Asleep", span, sentence }
}

fn way_home(booking: Booking, ride: Ride, person: Circumstances) -> Side {
  how = if ride == :driving { "driving myself home" } else { "going home on my own" }
  Side {
    leaflet: none,
    label: words.capitalized(how),
    span: Span { from: booking.end(), until: booking.end() + person.journey },
    sentence: "I would be {how} after the {booking.test.noun}, at about {words.clock_and_date(booking.end())}.",
  }
}

// What to say to the desk, a paragraph at a time. `proposed` is an order that would work, if any
// does.
pub fn script(
  bookings: [Booking],
  problems: [Problem],
  person: Circumstances,
  proposed: List<Booking>?,
) -> List<Text> {
  booked = bookings.map(it => "my {it.test.noun} at {words.clock_and_date(it.start)}")
  var paragraphs: List<Text> = ["I am ringing about {words.series(booked)}."]
  for problem in problems {
    Explanation { first, second, .. } = explain(problem, person)
    paragraphs.push("{first.sentence} {second.sentence}")
  }

  if problems.any(it => it.is_about_timing()) { paragraphs.push(ask_to_move(bookings, proposed)) }
  if problems.any(it => it is :journey(_, _) and not it.is_about_timing()) {
    paragraphs.push("No other time would help with my journey. What should I do about it?")
  }

  if problems.any(it => it is :ride(_, _, _) and not it.is_about_timing()) {
    paragraphs.push(
      "Can the hospital help me get home, or should I rebook for a day when I have help?"
    )
  }

  paragraphs
}

fn ask_to_move(bookings: [Booking], proposed: List<Booking>?) -> Text {
  order = proposed else return "I can't follow all of this. What should I do?"
  moves = order
    .filter(it => not bookings.has(it))
    .map(it => "my {it.test.noun} to {words.clock_and_date(it.start)}")
  sequence = order.map(it => Text(it.test.noun)).join(", then ")
  result = if order.size > 1 { " The order would be {sequence}." } else { "" }
  "Could you move {words.series(moves)}?{result} If not, what should I do?"
}
