import ../patient
import ../rules/bookings { Booking }
import ../rules/leaflets { Test }
import ../words
import ./leaflet { LeafletButton }
import ./parts { TestIcon }

pub view BookingList(bookings: [Booking], on.choose: Test) {
  <ol class="bookings">
    for booking in bookings key booking.test {
      <li>
        <TestIcon test={booking.test}/>
        <div>
          <strong>{booking.test.title}</strong>
          <span class="when">{words.appointment(booking.start, patient.today)}</span>
        </div>
        <div class="choices">
          if bookings.size >= 2 {
            <button
              type="button"
              aria-label="Just this one: {booking.test.title}"
              on.click={on.choose(booking.test)}
            >
              "Just this one"
            </button>
          }
          <LeafletButton test={booking.test}/>
        </div>
      </li>
    }
  </ol>
}
