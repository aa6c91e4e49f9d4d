// What an appointment's leaflet is called, which has to say whether it's her copy.
import ./rules/bookings { Booking }

// "Barium meal leaflet", or "Barium meal leaflet (your copy)".
pub fn as_label(booking: Booking) -> Text {
  title = booking.test.title
  if booking.her_copy is none { "{title} leaflet" } else { "{title} leaflet (your copy)" }
}

// "the barium meal leaflet", or "your copy of the barium meal leaflet". To the desk it's "my" copy.
pub fn in_sentence(booking: Booking, whose: Str = "your") -> Text {
  noun = booking.test.noun
  if booking.her_copy is none { "the {noun} leaflet" } else { "{whose} copy of the {noun} leaflet" }
}

// For the desk, in a sentence that has just named the test.
pub fn after_its_test(booking: Booking) -> Text {
  if booking.her_copy is none { "its leaflet" } else { "my copy of its leaflet" }
}

// The waits and the medicines are always the sample's. These two say so, once she has a copy.
pub fn sample_as_label(booking: Booking) -> Text {
  if booking.her_copy is none { as_label(booking) } else { "{booking.test.title} sample leaflet" }
}

pub fn sample_in_sentence(booking: Booking) -> Text {
  if booking.her_copy is none {
    in_sentence(booking)
  } else {
    "the sample {booking.test.noun} leaflet"
  }
}
