// Looks for times that would work, moving as few appointments as it can. The search only proposes:
// `Order.checked` decides, by the same rules that judge a person's own appointments.
import ./bookings { Booking }
import ./circumstances { Circumstances }
import ./problems { Problem, clashes, find_problems, waits_away }
import ./safety
import ./span { Minute, day, hour }

const most_orders = 3

// Desks seldom have an earlier day to give, so an appointment is only brought forward within its
// day.
const furthest_forward = 10 * hour

// The times that a clinic might offer, and the time that it is now.
pub data Diary { slots: List<Minute>, now: Minute }

// Appointments that could all be kept, earliest first.
pub type Order { pub readonly bookings: List<Booking> }
  claim safety.are_compatible(@bookings)

fn Order.checked(bookings: [Booking], person: Circumstances) -> Order? {
  claim if result is some(order) {
    is_permutation(order.bookings, bookings) and safety.can_wake(order.bookings, person)
  }

  sorted = bookings.sorted_by(it => it.start)
  if works(sorted, person) { Order { bookings: sorted } } else { none }
}

// What no move can mend: a journey or a ride that breaks its own leaflet, or having nobody to stay.
pub fn Order.unsettled(self, person: Circumstances) -> List<Problem> {
  claim result.is_empty() == safety.can_be_followed(@bookings, person)

  find_problems(@bookings, person)
}

fn works(bookings: [Booking], person: Circumstances) -> Bool {
  find_problems(bookings, person).all(problem => not problem.bars_order())
}

spec fn are_alike(a: Booking, b: Booking) -> Bool { a.test == b.test and a.her_copy == b.her_copy }

// It's these same tests with the same leaflets, and any that isn't among `moved` is at the time
// that it was.
spec fn Order.moves_only(self, moved: [Booking], bookings: [Booking]) -> Bool {
  has_all = every before in bookings { @bookings.any(it => are_alike(it, before)) }
  keeps_rest = every before in bookings { moved.has(before) or @bookings.has(before) }
  has_all and keeps_rest and @bookings.size == bookings.size
}

spec fn has_notice(booking: Booking, diary: Diary) -> Bool {
  diary.slots.has(booking.start)
    and every line in booking.lines() { booking.start + line.from >= diary.now + day }
}

spec fn Order.gives_notice(self, bookings: [Booking], diary: Diary) -> Bool {
  every it in @bookings { bookings.has(it) or has_notice(it, diary) }
}

// The best few orders, which all move the same number of appointments. There are none if no
// appointment needs to move, or if moving can't help.
pub fn suggest(bookings: [Booking], person: Circumstances, diary: Diary) -> List<Order> {
  spec yet_to_begin = bookings.filter(it => it.start > diary.now)
  claim every order in result { order.moves_only(yet_to_begin, bookings) }
  claim every order in result { safety.can_wake(order.bookings, person) }

  // A new time is one that a clinic offers, and none of its leaflet begins within a day from now.
  claim every order in result { order.gives_notice(bookings, diary) }

  // Whatever else is moved, a dose that she may have taken still keeps her at home for as long.
  claim every order in result {
    every booking in bookings {
      if safety.has_come_due(booking, :drink_bowel_prep, diary.now) { order.bookings.has(booking) }
    }
  }

  found = find_problems(bookings, person)
  if found.any(it => it.faulty_copy() is not none) { return [] }

  troubles = found.map(it => it.tests()).filter(it => not it.is_empty())

  // One that no time suits, even by itself, would otherwise be tried again in every choice.
  movable = bookings
    .filter(it => can_move(it, diary.now) and troubles.any(tests => tests.has(it.test)))
    .filter(it => best_slot(it, [], person, diary) is not none)

  for count in 1..=movable.size {
    options = choices(movable, count)
      .filter(moved => troubles.all(tests => moved.any(it => tests.has(it.test))))

    prove every moved in options {
      every it in moved { yet_to_begin.has(it) and can_move(it, diary.now) }
    }

    orders = best_orders(bookings, options, person, diary)
    if not orders.is_empty() { return orders }
  }

  []
}

// Moving a test doesn't undo its bowel preparation, so it's for staff to move once that is due.
fn can_move(booking: Booking, now: Minute) -> Bool {
  claim result == (booking.start > now and not safety.has_come_due(booking, :drink_bowel_prep, now))

  doses = booking.lines().filter(line => line.rule == :task(:drink_bowel_prep))
  booking.start > now and doses.all(dose => booking.start + dose.from > now)
}

// Each of the options is some appointments to move.
fn best_orders(
  bookings: [Booking],
  options: [List<Booking>],
  person: Circumstances,
  diary: Diary,
) -> List<Order> {
  claim every order in result {
    any moved in options { order.moves_only(moved, bookings) }
  }

  claim every order in result { safety.can_wake(order.bookings, person) }
  claim every order in result { order.gives_notice(bookings, diary) }

  orders = options
    .filter_map(moved => rebook(bookings, moved, person, diary))
    .sorted_by(order => total_shift(bookings, order))

  orders[..min(orders.size, most_orders)]
}

// Every way to choose `count` of the appointments.
fn choices(bookings: [Booking], count: Int) -> List<List<Booking>> {
  claim every choice in result {
    every booking in choice { bookings.has(booking) }
  }

  if count == 0 { return [[]] }
  first = bookings.first() else return []
  choices(bookings[1..], count - 1).map(rest => [first] + rest) + choices(bookings[1..], count)
}

fn rebook(bookings: [Booking], moved: [Booking], person: Circumstances, diary: Diary) -> Order? {
  claim if result is some(order) {
    order.moves_only(moved, bookings) and safety.can_wake(order.bookings, person)
  }

  claim if result is some(order) { order.gives_notice(bookings, diary) }

  var placed = bookings.filter(it => not moved.has(it))
  spec staying = placed
  moving = bookings.filter(it => moved.has(it)).sorted_by(it => it.start)
  proof stays_or_moves(bookings, moved)
  prove staying.size + moving.size == bookings.size
  for at, booking in moving {
    // Those that stay are untouched, and each of the others so far has a new time with notice.
    invariant placed.size == staying.size + at
    invariant every it in placed { bookings.has(it) or has_notice(it, diary) }
    invariant every kept in staying { placed.has(kept) }
    invariant every done in moving[..at] { placed.any(it => are_alike(it, done)) }

    placed.push(try best_slot(booking, placed, person, diary))
  }

  prove every before in bookings {
    if moved.has(before) { moving.has(before) } else { staying.has(before) }
  }

  Order.checked(placed, person)
}

proof fn stays_or_moves(bookings: [Booking], moved: [Booking]) {
  claim bookings.count(it => not moved.has(it)) + bookings.count(it => moved.has(it))
    == bookings.size

  if bookings.size > 0 { stays_or_moves(bookings[..bookings.size - 1], moved) }
}

// The nearest time that fits beside the others. One that lets the person sleep comes first.
fn best_slot(booking: Booking, others: [Booking], person: Circumstances, diary: Diary) -> Booking? {
  claim if result is some(slot) { are_alike(slot, booking) and has_notice(slot, diary) }

  earliest = max(booking.start - furthest_forward, diary.now + notice_for(booking))
  candidates = diary.slots
    .filter(start => start >= earliest)
    .sorted_by(start => (start - booking.start).abs())
    .map(start => Booking { ..booking, start })

  sleeper = Circumstances { ..person, can_get_up: false }
  candidates.first_where(
    it => may_fit(it, others) and works([it], sleeper) and fits(it, others, person)
  )
    else candidates.first_where(
      it => may_fit(it, others) and works([it], person) and fits(it, others, person)
    )
}

// This is quick, and rules out most times when a copy's lines run for days.
fn may_fit(booking: Booking, others: [Booking]) -> Bool {
  others.all(other => not other.visit().overlaps(booking.visit()))
    and others.all(other => clashes([booking, other]).is_empty())
}

// Only a wait away from home can involve three appointments, so the rest are tried a pair at a
// time.
fn fits(booking: Booking, others: [Booking], person: Circumstances) -> Bool {
  others.all(other => works([booking, other], person))
    and waits_away([booking] + others, person.journey).is_empty()
}

// A new time leaves a day to ring the desk before any of its preparation begins.
fn notice_for(booking: Booking) -> Int {
  day - (booking.lines().map(line => line.from).min() else 0)
}

fn total_shift(bookings: [Booking], order: Order) -> Int {
  bookings.sum(before => {
    order.bookings.filter(it => it.test == before.test).sum(it => (it.start - before.start).abs())
  })
}
