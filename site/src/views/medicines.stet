// All that the page says about a person's own medicines, which is to ask.
import icons { Icon }
import ../leaflet_names
import ../rules/bookings { Booking }
import ../rules/leaflets { Medicine, mentions }
import ../words
import ./parts { LeafletTag }

// `fasting` may have other appointments, which only matter here because their fasts are shown.
pub view Medicines(bookings: [Booking], fasting: [Booking] = []) {
  others = fasting.filter(it => not bookings.has(it))

  <section class="panel medicines">
    <h2><Icon name={icons.pill}/>"Your medicines"</h2>
    <p>
      "Nothing here is an instruction about the medicines you already use, not even “No food” or “Nothing to drink”. If a dose falls in one of those times, ask the department what to do."
    </p>
    <p><strong>"Ask before the day if you use:"</strong></p>
    <ul>
      for medicine in Medicine.all {
        asking = bookings.filter(it => it.leaflet().asks_about(medicine))
          + others.filter(_ => medicine == :diabetes)
        if asking.is_empty() { continue }
        <li>
          "{words.capitalized(medicine.label)} "
          for booking in asking key booking.test {
            if mentions(booking.test, medicine) {
              <LeafletTag test={booking.test} label={leaflet_names.sample_as_label(booking)}/>
            } else {
              <LeafletTag test={booking.test} label={leaflet_names.as_label(booking)}/>
              "because your copy has a fast "
            }
          }
        </li>
      }
    </ul>
  </section>
}
