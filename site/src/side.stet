// A problem is explained as two things that can't both happen, and this is one of them.
import ./leaflet_names
import ./rules/bookings { Booking }
import ./rules/leaflets { Test }
import ./rules/span { Span }

// It has no leaflet if it's from the person's answers.
pub data Side {
  leaflet: Test?,
  source: Text = "Your answer",
  label: Text,
  span: Span,
  sentence: Text,
}

// The time that an appointment takes up, under the name of its leaflet.
pub fn Side.of_appointment(booking: Booking, span: Span, sentence: Str) -> Side {
  Side {
    leaflet: booking.test,
    source: leaflet_names.as_label(booking),
    label: booking.test.title,
    span,
    sentence,
  }
}
