// The question for the booking desk, in words that are short enough to say on the phone.
import time { Date }
import ./leaflet_names
import ./rides
import ./rules/bookings { Booking, Instruction }
import ./rules/problems { Problem }
import ./stated_journey { StatedJourney }
import ./words

// What to say, a paragraph at a time. `proposed` is an order that would work, if any does.
pub fn script(
  bookings: [Booking],
  problems: [Problem],
  journey: StatedJourney,
  proposed: List<Booking>?,
  today: Date,
) -> List<Text> {
  booked = bookings.map(it => "my {it.test.noun} at {words.appointment(it.start, today)}")
  var paragraphs: List<Text> = ["I am ringing about {words.series(booked)}."]
  paragraphs.append(problems.map(problem => reason(problem, journey)))
  if problems.any(it => it.bars_order()) { paragraphs.push(ask_to_move(bookings, proposed, today)) }

  if problems.any(it => it is :journey(_, _) and not it.is_about_timing()) {
    paragraphs.push("No other time would help with {journey.name()}. What should I do about it?")
  }

  if problems.any(it => it is :ride(_, _, _) and not it.is_about_timing()) {
    paragraphs.push(
      "Can the hospital help me get home, or should I rebook for a day when I have help?"
    )
  }

  if problems.any(it => it is :no_stay(_)) {
    paragraphs.push(
      "Can the hospital help, or should I rebook for a day when I have someone to stay with me?"
    )
  }

  paragraphs
}

fn reason(problem: Problem, journey: StatedJourney) -> Text {
  match problem {
    :clash(task, restriction) => "{words.capitalized(citing(task))}, but {citing(restriction)}."
    :overlap(first, second) => "I have to check in for my {second.test.noun} at {words.clock(second.visit().from)}, but my {first.test.noun} runs until {words.clock(first.end())}."
    :no_time(task, during) => "{words.capitalized(citing(task))}, but I will be having my {during.test.noun} {words.between(during.under_way())}."
    :spoiled(earlier, later, caution) => "{words.capitalized(leaflet_names.sample_in_sentence(later))} says to wait {words.length(caution.wait)} after a test with {caution.trace.label}, and my {earlier.test.noun} is closer than that."
    :journey(booking, restriction) =>
      "{journey.round_trip_reason(booking)}, but {citing(restriction)}."
    :waiting(wait, restriction) => "{journey.waiting_reason(wait)}, but {citing(restriction)}."
    :night(task) => "{words.capitalized(citing(task))}, but I can't get up then."
    :night_out(booking) => "{journey.night_out_reason(booking)}, but I can't be up then."
    :ride(leg, ride, restriction) => "I would be {rides.travelling(leg.way, ride)} {rides.link_to_test(leg.way)} my {leg.booking.test.noun}, but {citing(restriction)}."
    :no_stay(restriction) => "I have no adult to stay with me after my {restriction.booking.test.noun}, but {leaflet_names.after_its_test(restriction.booking)} says “{restriction.line.words}” {words.between(restriction.span)}."
  }
}

fn citing(instruction: Instruction) -> Text {
  said = instruction.limit()?.label else instruction.line.words
  "{leaflet_names.in_sentence(instruction.booking, whose: "my")} says “{said}” {words.between(instruction.span)}"
}

fn ask_to_move(bookings: [Booking], proposed: List<Booking>?, today: Date) -> Text {
  order = proposed else return "I can't follow all of this. What should I do?"
  moves = order
    .filter(it => not bookings.has(it))
    .map(it => "my {it.test.noun} to {words.appointment(it.start, today)}")
  sequence = order.map(it => Text(it.test.noun)).join(", then ")
  result = if order.size > 1 { " The order would be {sequence}." } else { "" }
  "Could you move {words.series(moves)}?{result} If not, what should I do?"
}
