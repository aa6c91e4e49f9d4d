// What someone gets in place of a plan, when their instructions can't all be followed.
import icons { Icon }
import widgets/toasts
import ../desk
import ../explanations
import ../patient
import ../rules/leaflets { Test }
import ../rules/problems { Problem, in_past_problems }
import ../stated_journey { StatedJourney }
import ../steps { Step }
import ../words
import ./leaflet { PrintedCopies }
import ./leaflet_form { LeafletForm }
import ./medicines { Medicines }
import ./orders { Orders }
import ./problem { ProblemCard }

pub view Referral(problems: [Problem]) {
  var picked = 0

  live journey = StatedJourney.of(patient.person)

  // The orders don't follow the clock, or they could change while she's on the phone to the desk.
  var suggested_at = patient.now
  live orders = patient.orders_at(@suggested_at)
  live is_stale = patient.now != @suggested_at and patient.orders_at(patient.now) != @orders

  // There may be fewer orders than there were when one was picked.
  live chosen = if @picked < @orders.size { @picked } else { 0 }
  live proposed = @orders.get(@chosen).map(order => order.bookings)

  <header class="intro">
    <p class="verdict danger">
      <Icon name={icons.triangle_alert}/>
      {problems.size.with_noun("thing needs", "things need")}
      " sorting out"
    </p>
    <h1>"Ring the booking desk first"</h1>
    <p class="lead">
      "These instructions can't all be followed. Please don't choose between them yourself. That is for staff to decide."
    </p>
  </header>
  <AssumedJourney journey={@journey}/>
  for test in Set.of(problems.filter_map(it => it.faulty_copy()?.test)).keys() {
    <FaultyCopy test={test}/>
  }
  <PastProblems problems={problems}/>
  <div class="overview">
    <Script
      paragraphs={desk.script(patient.bookings, problems, @journey, @proposed, patient.today)}
    />
    <Orders
      orders={@orders}
      chosen={@chosen}
      is_stale={@is_stale}
      on.choose={@picked = value}
      on.refresh={
        @suggested_at = patient.now
        steps.show_top()
      }
    />
  </div>
  <h2 class="why">"Why, in detail"</h2>
  for i, problem in problems key i {
    <ProblemCard explanation={explanations.explain(problem, @journey, patient.person.nights)}/>
  }
  <Medicines bookings={patient.bookings}/>
  <PrintedCopies bookings={patient.bookings}/>
}

// A referral doesn't wait for her journey, so its problems and its orders may rest on a guess.
view AssumedJourney(journey: StatedJourney) {
  assumption = journey.assumption() else return

  if not patient.asks_journey { return }

  <section class="panel notice assumed">
    <p>
      <strong>{assumption}</strong>
      " Confirm that before you ring, as it could change what you need to ask."
    </p>
    <a class="button" href={Step.questions.address()}>"Say how long my journey takes"</a>
  </section>
}

// No other referral invites her to change a leaflet, since she might change it to suit herself.
view FaultyCopy(test: Test) {
  var is_open = false

  <section class="panel notice faulty">
    <p>
      <strong>"Check your copy of the {test.noun} leaflet."</strong>
      " Its lines clash with each other, or with the test itself. If it says just what the leaflet that you were sent says, ring the desk."
    </p>
    <button aria-label="Check my copy: {test.title}" on.click={@is_open = true}>
      "Check my copy"
    </button>
  </section>
  if @is_open {
    <LeafletForm
      test={test}
      on.close={
        @is_open = false
        steps.show_top()
      }
    />
  }
}

view PastProblems(problems: [Problem]) {
  over = in_past_problems(problems, patient.bookings, patient.now)

  if over.is_empty() { return }

  // Each has its date, since one that only seems to be over may have been mistyped.
  named = over.map(it => "your {it.test.noun} at {words.appointment(it.start, patient.today)}")

  <section class="panel notice past">
    <p>
      {words.capitalized(words.series(named))}
      if over.size == 1 {
        " is over. You can untick it to plan the rest."
      } else {
        " are over. You can untick them to plan the rest."
      }
    </p>
    <a class="button" href={Step.appointments.address()}>"Change my appointments"</a>
  </section>
}

view Script(paragraphs: List<Text>) {
  action copy_script() {
    skip if running

    if await Clipboard.write(paragraphs.join("\n\n")) {
      toasts.show("Copied.", kind: :success)
    } else {
      toasts.show("This browser wouldn't copy it.", kind: :error)
    }
  }

  <section class="panel">
    <h2>"What to say to the desk"</h2>
    <blockquote class="script">
      for i, paragraph in paragraphs key i {
        <p>
          if paragraph.has('?') { <strong>{paragraph}</strong> } else { {paragraph} }
        </p>
      }
    </blockquote>
    <footer>
      <button on.click={Window.print()}><Icon name={icons.printer}/>"Print"</button>
      <button on.click={copy_script()}><Icon name={icons.copy_icon}/>"Copy the question"</button>
    </footer>
  </section>
}
