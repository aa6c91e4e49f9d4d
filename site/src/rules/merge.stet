// Merges the restrictions of several leaflets, so that the strictest holds at each minute.
import ./bookings { Instruction }
import ./limits { Act, Limit, Topic, forbids }
import ./span { Span }

// A time during which one limit is the strictest on its topic.
pub data Stretch { limit: Limit, span: Span } where span.from < span.until

fn is_in_force(instructions: [Instruction], limit: Limit, minute: Int) -> Bool {
  instructions.any(it => it.line.rule == :limit(limit) and it.span.has(minute))
}

pub fn strictest_at(instructions: [Instruction], topic: Topic, minute: Int) -> Limit? {
  claim if result is some(limit) {
    limit.topic == topic and is_in_force(instructions, limit, minute)
  }

  claim every other: Limit {
    if other.topic == topic and is_in_force(instructions, other, minute) {
      result is some(limit) and limit.covers(other)
    }
  }

  var strictest: Limit? = none
  for instruction in instructions {
    limit = instruction.limit() else continue
    if limit.topic != topic or not instruction.span.has(minute) { continue }
    if limit.covers(strictest else limit) { strictest = limit }
  }

  strictest
}

// Keeping to the strictest limit on each topic keeps to every leaflet, and asks nothing more.
pub proof fn strictest_is_enough(instructions: [Instruction], act: Act, minute: Int) {
  claim instructions.any(it => it.rules_out(act) and it.span.has(minute)) == any topic: Topic {
    strictest_at(instructions, topic, minute) is some(limit) and forbids(limit, act)
  }
}

// The first minute after `minute` at which an instruction begins or ends.
fn next_change(instructions: [Instruction], minute: Int) -> Int? {
  claim if result is some(next) { next > minute }
  claim every it in instructions {
    if it.span.from > minute { result is some(next) and next <= it.span.from }
  }

  claim every it in instructions {
    if it.span.until > minute { result is some(next) and next <= it.span.until }
  }

  var next: Int? = none
  for it in instructions {
    edge = if it.span.from > minute { it.span.from } else { it.span.until }
    if edge > minute { next = min(edge, next else edge) }
  }

  next
}

spec fn is_held(found: [Stretch], limit: Limit, minute: Int) -> Bool {
  found.any(stretch => stretch.limit == limit and stretch.span.has(minute))
}

// The stretches of one topic, in order of time.
pub fn stretches(instructions: [Instruction], topic: Topic) -> List<Stretch> {
  // At every minute, the stretches hold the strictest limit that any leaflet sets, and no other.
  claim every limit: Limit {
    every minute: Int {
      is_held(result, limit, minute) == (strictest_at(instructions, topic, minute) == limit)
    }
  }

  var found = List<Stretch>()
  var at = instructions.map(it => it.span.from).min() else return found
  while next_change(instructions, at) is some(next) {
    invariant every limit: Limit {
      every minute: Int {
        is_held(found, limit, minute)
          == (minute < at and strictest_at(instructions, topic, minute) == limit)
      }
    }

    prove every minute in at..next {
      strictest_at(instructions, topic, minute) == strictest_at(instructions, topic, at)
    }

    if strictest_at(instructions, topic, at) is some(limit) {
      extend(edit found, Stretch { limit, span: Span { from: at, until: next } })
    }

    at = next
  }

  found
}

// Adds a stretch at the end, or joins it to the last one if it only carries that on.
fn extend(edit found: List<Stretch>, stretch: Stretch) {
  claim every limit: Limit {
    every minute: Int {
      is_held(found, limit, minute)
        == (is_held(old found, limit, minute)
          or (stretch.limit == limit and stretch.span.has(minute)))
    }
  }

  if found.last() is some(last)
      and last.limit == stretch.limit
      and last.span.until == stretch.span.from {
    found[found.size - 1].span.until = stretch.span.until
  } else {
    found.push(stretch)
  }
}
