import ../patient
import ../rules/bookings { Booking }
import ../words
import ./leaflet { LeafletButton }
import ./parts { TestIcon }

pub view BookingList(bookings: [Booking]) {
  <ol class="bookings">
    for booking in bookings key booking.test {
      <li>
        <TestIcon test={booking.test}/>
        <div>
          <strong>{booking.test.title}</strong>
          <span class="when">{words.appointment(booking.start, patient.today)}</span>
        </div>
        <LeafletButton test={booking.test}/>
      </li>
    }
  </ol>
}
