// The warnings of a fast that leaflets lengthen, and of a gap in her copy.
import ./leaflet_names
import ./rules/agenda { Period }
import ./rules/gaps { Gap }
import ./rules/limits { Topic }
import ./rules/span { Span }
import ./words

pub fn lengthened_fast(fast: Period) -> Text {
  "Together, your leaflets mean {fast.limit.label.lower_ascii()} for {words.length(fast.span.length())}, from {words.clock_and_date(fast.span.from)}. That is longer than any one of them asks, so check with the department if you are frail, pregnant or have diabetes."
}

pub fn gap_in_plan(gap: Gap, seen_from: Int) -> Text {
  "{words.capitalized(leaflet_names.in_sentence(gap.booking))} has a gap for {gap.topic.name}, which ends at {words.clock_seen_from(seen_from, gap.until)}. Check your leaflet or ask the department first."
}

// In the form, a gap is counted from the start of the test. It ends by then, so any length will do.
pub fn gap_in_form(topic: Topic, gap: Span) -> Text {
  "Your copy has a gap for {topic.name}, {words.around_test(gap, test_length: 0)}."
}
