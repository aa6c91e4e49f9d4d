// A sample leaflet or her copy, whole, so that each line of a plan can be checked against it.
import widgets/dialog
import ../patient
import ../rules/bookings { Booking }
import ../rules/leaflets { Medicine, Test, mentions }
import ../words
import ./parts { TestIcon }

pub view LeafletButton(test: Test) {
  var is_open = false

  <button
    type="button"
    class="link leaflet-button"
    aria-label="Read leaflet: {test.title}"
    on.click={@is_open = true}
  >
    "Read leaflet"
  </button>
  if @is_open {
    <dialog.Dialog aria-label="{test.title} leaflet" on.close={@is_open = false}>
      <Leaflet test={test} tabindex="-1" autofocus/>
      <footer><button type="button" on.click={@is_open = false}>"Close"</button></footer>
    </dialog.Dialog>
  }
}

// A printout ends with these, so that staff can check each one against the leaflet that she was
// sent.
pub view PrintedCopies(bookings: [Booking]) {
  copied = bookings.filter(it => it.her_copy is not none)

  if copied.is_empty() { return }

  <section class="copies">
    <h2>"For staff to compare with the leaflets that were sent"</h2>
    for booking in copied key booking.test { <Leaflet test={booking.test}/> }
  </section>
}

view Leaflet(test: Test, ...article) {
  leaflet = patient.answers.leaflet_for(test)
  is_copy = patient.answers.copy_for(test) is not none
  medicines = Medicine.all.filter(it => mentions(test, it)).map(it => Text(it.label))
  added = Medicine.all.filter(it => leaflet.asks_about(it) and not mentions(test, it))

  <article class="leaflet test-{test.name}" ...>
    <header>
      <TestIcon test={test}/>
      <hgroup>
        <h2>{test.title}</h2>
        <p>
          if is_copy { "Your copy." } else { "Sample leaflet." }
          " Allow {words.length(leaflet.length)} for the test."
        </p>
      </hgroup>
    </header>
    <h3>"What to do"</h3>
    <ul class="lines">
      for i, line in leaflet.lines().sorted_by(it => it.from) key i {
        <li><strong>{line.words}</strong>", {words.interval(leaflet, line)}."</li>
      }
    </ul>
    if is_copy {
      <p class="muted">
        "The waits between tests, and the medicines to ask about, stay the sample's."
        if not added.is_empty() { " A fast adds one more to ask about." }
      </p>
    }
    <h3>"Other tests"</h3>
    <ul class="cautions">
      for i, caution in test.cautions() key i {
        <li>
          "Wait {words.length(caution.wait)} after a test with {caution.trace.label}. {caution.reason}."
        </li>
      }
    </ul>
    <h3>"Medicines"</h3>
    <p>"Ask the department for advice if you use {words.series(medicines, conjunction: "or")}."</p>
    for medicine in added {
      <p>"Ask too if you use {medicine.label}, because your copy has a fast."</p>
    }
  </article>
}
