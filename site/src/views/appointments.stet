// The first screen, which asks which appointments the person has, and when.
import icons { Icon }
import time { Date, TimeOfDay }
import ../answers { Entry }
import ../patient
import ../rules/leaflets { Test }
import ../ticking
import ../undo
import ../words
import ./leaflet { LeafletButton }
import ./leaflet_form { LeafletForm }
import ./parts { TestIcon }
import ./welcome { Welcome }

pub view Appointments(on.done) {
  // A blank field isn't called a mistake until the person tries to go on.
  var has_tried = false
  var copying: Test? = none

  fn submit() {
    @has_tried = true
    for test, entry in patient.answers.entries {
      if entry.fault(patient.today) is none { continue }
      field = if entry.date is not none and entry.time is none { "time" } else { "date" }
      return Window.focus("{field}-{test.name}")
    }

    on.done()
  }

  <Welcome/>
  <section class="panel">
    <h2>"Which appointments do you have?"</h2>
    <div class="tiles" role="group" aria-label="Your appointments">
      for test in Test.all { <Tile test={test}/> }
    </div>
  </section>
  if not patient.answers.entries.is_empty() {
    <form class="panel" novalidate on.submit={submit()}>
      <h2>"When are they?"</h2>
      <ul class="entries">
        for test, entry in patient.answers.entries key test {
          <EntryRow test={test} entry={entry} shows_fault={@has_tried} on.differ={@copying = test}/>
        }
      </ul>
      <footer>
        <button type="button" class="ghost" on.click={ticking.start_again()}>"Start again"</button>
        <button class="primary">"Continue"<Icon name={icons.arrow_right}/></button>
      </footer>
    </form>
  }
  if @copying is some(test) {
    <LeafletForm key={test} test={test} on.close={@copying = none}/>
  }
}

view Tile(test: Test) {
  <label class="tile test-{test.name}">
    <input
      type="checkbox"
      checked={patient.answers.entries.has(test)}
      on.change={if checked { ticking.tick(test) } else { ticking.untick(test) }}
    />
    <TestIcon test={test}/>
    <span>{test.title}</span>
  </label>
}

view EntryRow(test: Test, entry: Entry, shows_fault: Bool, on.differ) {
  // The fields hold text, so that a half-deleted date counts as missing. A field that held a Date
  // would keep the old one, and the plan would be made for that.
  date_text = entry.date.map(it => "{it}") else ""
  time_text = entry.time.map(it => "{it.hour.zero_pad(2)}:{it.minute.zero_pad(2)}") else ""

  <li class="entry">
    <TestIcon test={test}/>
    <div class="entry-name">
      <strong>{test.title}</strong>
      if entry.her_copy is not none { <span class="badge primary">"Using your copy"</span> }
      <div class="leaflet-links">
        <LeafletButton test={test}/>
        <button
          type="button"
          class="link"
          id="differs-{test.name}"
          aria-label="My leaflet is different: {test.title}"
          on.click={on.differ()}
        >
          "My leaflet is different"
        </button>
        if entry.her_copy is not none {
          <button
            type="button"
            class="link"
            aria-label="Use the sample again: {test.title}"
            on.click={
              undo.use_sample(test)
              Window.focus("differs-{test.name}")
            }
          >
            "Use the sample again"
          </button>
        }
      </div>
    </div>
    <label>
      "Date"
      <input
        type="date"
        id="date-{test.name}"
        aria-label="Date of {test.noun}"
        max="9999-12-31"
        value={date_text}
        on.input={patient.set_date(test, Date.parse(value))}
      />
    </label>
    <label>
      "Time"
      <input
        type="time"
        id="time-{test.name}"
        aria-label="Time of {test.noun}"
        value={time_text}
        on.input={patient.set_time(test, TimeOfDay.parse(value))}
      />
    </label>
    if entry.booking(test, patient.today) is some(booking) {
      <p class="entry-note">
        {words.appointment(booking.start, patient.today)}
        if booking.start < patient.now { <strong class="warning">". This is in the past."</strong> }
      </p>
    } else if shows_fault and entry.fault(patient.today) is some(fault) {
      <p class="entry-note danger" role="alert">{fault}</p>
    }
  </li>
}
