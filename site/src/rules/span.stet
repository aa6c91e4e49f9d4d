// The rules count time in real minutes, and never by the clock on the wall. So "6 hours before" is
// still six hours on the night that the clocks change.

pub const hour = 60
pub const day = 24 * hour

// Minutes since the start of 1970, in UTC. The range holds every date that has a four-digit year.
pub type Minute = Int where -5_000_000_000 <= it <= 5_000_000_000

// The minutes from `from` up to `until`, which is left out.
pub data Span { from: Int, until: Int }

pub fn Span.length(self) -> Int { @until - @from }

pub fn Span.has(self, minute: Int) -> Bool { @from <= minute < @until }

pub fn Span.overlaps(self, other: Span) -> Bool {
  claim result == any minute: Int { @has(minute) and other.has(minute) }

  first = max(@from, other.from)
  @has(first) and other.has(first)
}

pub fn Span.falls_in(self, nights: [Span]) -> Bool { nights.any(night => night.overlaps(self)) }

// The minutes that both spans have, which are none if they don't overlap.
pub fn Span.shared_with(self, other: Span) -> Span {
  claim every minute: Int { result.has(minute) == (@has(minute) and other.has(minute)) }

  Span { from: max(@from, other.from), until: min(@until, other.until) }
}

pub fn Span.widened(self, minutes: Int) -> Span {
  Span { from: @from - minutes, until: @until + minutes }
}

test "spans that only touch don't overlap" {
  morning = Span { from: 0, until: 60 }
  expect not morning.overlaps(Span { from: 60, until: 90 })
  expect morning.overlaps(Span { from: 59, until: 90 })
  expect morning.shared_with(Span { from: 45, until: 90 }) == Span { from: 45, until: 60 }
}
