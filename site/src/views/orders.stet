// The orders that would work, to choose among.
import icons { Icon }
import widgets/tabs
import ../patient
import ../rules/agenda
import ../rules/bookings { Booking }
import ../rules/circumstances { Leg, Way }
import ../rules/reorder { Order }
import ../steps
import ../undo
import ../warnings
import ../words
import ./parts { TestIcon }

pub view Orders(orders: [Order], chosen: Int, is_stale: Bool, on.choose: Int, on.refresh) {
  order = orders.get(chosen) else return
  unsettled = order.unsettled(patient.person)

  <section class="panel orders">
    <h2>
      if unsettled.is_empty() { "An order that would work" } else { "An order that would help" }
    </h2>
    if orders.size > 1 {
      <tabs.Tabs
        id="orders"
        aria-label="Orders"
        items={List.filled_by(orders.size, i => Int(i))}
        selected={chosen}
        on.select={on.choose(value)}
      >
        view label(i) { "Option {i + 1}" }
      </tabs.Tabs>
      <tabs.Panel id="orders"><Sequence order={order}/></tabs.Panel>
    } else {
      <Sequence order={order}/>
    }
    for i, fast in agenda.lengthened_fasts(order.bookings) key i {
      <p class="alert warning">{warnings.lengthened_fast(fast)}</p>
    }
    if unsettled.any(it => it is not :no_stay(_)) {
      <p class="alert warning">
        "Even at these times, your journey or your ride home would still need sorting out."
      </p>
    }
    if unsettled.any(it => it is :no_stay(_)) {
      <p class="alert warning">
        "Even at these times, you would still need an adult to stay with you."
      </p>
    }
    <p class="muted">
      "These times fit your leaflets, but only the desk knows which are free. Your appointments stand until the desk changes them."
    </p>
    if is_stale {
      <p class="alert warning" role="status">
        "Time has passed since these were suggested, and they may now be too soon. Unless the desk has agreed to them, get new ones."
      </p>
    }
    <footer>
      if is_stale {
        <button on.click={on.refresh()}>"Suggest new times"</button>
      }
      <button
        class="primary"
        on.click={
          undo.rebook(order.bookings)
          steps.show_top()
        }
      >
        <Icon name={icons.check}/>"The desk agreed to these times"
      </button>
    </footer>
  </section>
}

view Sequence(order: Order) {
  <ol class="sequence">
    for booking in order.bookings key booking.test {
      <Place
        booking={booking}
        order={order}
        before={patient.bookings.first_where(it => it.test == booking.test and it != booking)}
      />
    }
  </ol>
}

view Place(booking: Booking, order: Order, before: Booking?) {
  <li class.moved={before is not none}>
    <TestIcon test={booking.test}/>
    <div>
      <strong>{booking.test.title}</strong>
      <span>{words.appointment(booking.start, patient.today)}</span>
      if before is some(old_booking) {
        <small>"Instead of {words.clock_seen_from(booking.start, old_booking.start)}"</small>
      }
      for way in Way.all { <Need leg={Leg { booking, way }} order={order}/> }
      if booking.stay() is some(stay) {
        <small class="need">
          "An adult would have to stay with you until {words.clock_and_date(stay.span.until)}."
        </small>
      }
    </div>
    if before is not none {
      <span class="badge primary">"Move"</span>
    } else {
      <span class="badge">"Keep"</span>
    }
  </li>
}

// New times can need a ride that the old ones didn't, and she has to know that before she asks.
view Need(leg: Leg, order: Order) {
  limits = circumstances.travel_limits_on(leg, order.bookings, patient.person.journey)

  if limits.is_empty() { return }

  <small class="need">
    if limits.any(it => it.rules_out(:travel_alone)) {
      "An adult would have to take you {leg.way.name}."
    } else {
      "You could not drive {leg.way.name}."
    }
  </small>
}
