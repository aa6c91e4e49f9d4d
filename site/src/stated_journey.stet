// All that a referral says which rests on her journey.
//
// A referral doesn't wait for her to confirm it, so it may be the page's guess. desk.stet and
// explanations.stet only get it as a StatedJourney, whose minutes they can't read. So a new
// sentence that needs them goes here, and gives `say` both of its wordings.
import ./rides
import ./rules/bookings { Booking }
import ./rules/circumstances { Circumstances, Journey, Leg, Ride }
import ./rules/span { Span }
import ./rules/trips { Wait }
import ./side { Side }
import ./words

pub type StatedJourney { minutes: Journey, is_confirmed: Bool }

pub fn StatedJourney.of(person: Circumstances) -> StatedJourney {
  StatedJourney { minutes: person.journey, is_confirmed: person.has_confirmed_journey }
}

fn StatedJourney.say(self, confirmed: Str, assumed: Str) -> Text {
  if @is_confirmed { confirmed } else { assumed }
}

fn StatedJourney.length(self) -> Text { words.length(@minutes) }

fn StatedJourney.assuming(self) -> Text { "With an assumed journey of {@length()}" }

// What the referral says at its top, unless she has confirmed her journey.
pub fn StatedJourney.assumption(self) -> Text? {
  if @is_confirmed { none } else { "We have assumed that your journey takes {@length()}." }
}

// For the desk. Each reason is the first half of a sentence, which goes on with "but".

pub fn StatedJourney.name(self) -> Text {
  @say(confirmed: "my journey", assumed: "a journey that long")
}

pub fn StatedJourney.round_trip_reason(self, booking: Booking) -> Text {
  (noun, span) = (booking.test.noun, booking.round_trip(@minutes))
  @say(
    confirmed: "My journey for the {noun} takes {@length()}",
    assumed: "{@assuming()}, I would be out for the {noun} {words.between(span)}",
  )
}

pub fn StatedJourney.waiting_reason(self, wait: Wait) -> Text {
  waiting = "I would be waiting between my {wait.earlier.test.noun} and my {wait.later.test.noun} {words.between(wait.span())}"
  @say(confirmed: waiting, assumed: "{@assuming()}, {waiting}")
}

pub fn StatedJourney.night_out_reason(self, booking: Booking) -> Text {
  opening = @say(confirmed: "With my journey", assumed: @assuming())
  "{opening}, the {booking.test.noun} runs {words.between(booking.way_there_and_visit(@minutes))}"
}

// For the explanation of each problem.

pub fn StatedJourney.round_trip_side(self, booking: Booking) -> Side {
  span = booking.round_trip(@minutes)
  @away(span, "for the {booking.test.noun} I would be out {words.between(span)}.")
}

pub fn StatedJourney.waiting_side(self, wait: Wait) -> Side {
  outcome = "between the {wait.earlier.test.noun} and the {wait.later.test.noun} I would not have an hour at home. I would be waiting {words.between(wait.span())}."
  @away(wait.span(), outcome)
}

fn StatedJourney.away(self, span: Span, outcome: Str) -> Side {
  Side {
    leaflet: none,
    source: @say(confirmed: "Your answer", assumed: "Assumed by this page"),
    label: "Away from home",
    span,
    sentence: @say(
      confirmed: "My journey takes {@length()}, so {outcome}",
      assumed: "{@assuming()}, {outcome}",
    ),
  }
}

pub fn StatedJourney.night_out_side(self, booking: Booking) -> Side {
  span = booking.way_there_and_visit(@minutes)
  opening = @say(confirmed: "With a journey of {@length()}", assumed: @assuming())
  sentence = "{opening} and checking in, the {booking.test.noun} runs {words.between(span)}."
  Side.of_appointment(booking, span, sentence)
}

// The way home begins as the test ends, so only the time of the way there rests on the journey.
pub fn StatedJourney.ride_side(self, leg: Leg, ride: Ride) -> Side {
  (how, span) = (rides.travelling(leg.way, ride), leg.span(@minutes))
  riding = "I would be {how} {rides.link_to_test(leg.way)} the {leg.booking.test.noun}, at about {words.clock_and_date(span.from)}"
  sentence = match leg.way {
    :there => @say(confirmed: "{riding}.", assumed: "{riding}, if the assumed journey is right.")
    :home => "{riding}."
  }

  Side { leaflet: none, label: words.capitalized(how), span, sentence }
}
