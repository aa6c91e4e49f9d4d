// The second screen, which asks about sleep, travel and the ride home where each one matters.
import icons { Drawing, Icon }
import ../calendar { MinuteOfDay }
import ../patient
import ../rules/bookings { Booking }
import ../rules/circumstances { Journey, Ride }
import ../rules/span { day }
import ../words

const journeys: List<Journey> = [10, 15, 20, 30, 45, 60, 75, 90, 120, 150, 180]

pub view Questions(on.done) {
  var has_tried = false

  fn submit() {
    @has_tried = true
    if patient.lacks_sleep_hours { return Window.focus("waking") }

    match patient.asks_ride_after.first_where(it => not patient.person.rides.has(it.test)) {
      some(booking) => Window.focus("ride-{booking.test.name}-escort")
      none => on.done()
    }
  }

  <header class="intro">
    <h1>"About you"</h1>
    <p class="lead">
      if patient.has_questions {
        "We only ask what makes a difference to these appointments."
      } else {
        "There is nothing to ask. These appointments need nothing at night or on the way, and you can get home as you like."
      }
    </p>
  </header>
  <form class="questions" on.submit={submit()}>
    if patient.asks_sleep { <Sleep/> }
    if patient.asks_journey { <Travel/> }
    for booking in patient.asks_ride_after key booking.test {
      <RideHome booking={booking} shows_fault={@has_tried}/>
    }
    <button class="primary">"Check my appointments"<Icon name={icons.arrow_right}/></button>
  </form>
}

view Question(title: Str, icon: Drawing, why: Str, children: view()) {
  <section class="panel question">
    <div class="asking">
      <h2><Icon name={icon}/>{title}</h2>
      <p class="muted">{why}</p>
    </div>
    <div class="answering">children()</div>
  </section>
}

view Sleep() {
  answers = patient.answers

  <Question
    title="Your sleep"
    icon={icons.moon}
    why="Some of your preparation falls when you may be asleep. Its times can't be changed to suit you, but we can tell you when to set an alarm."
  >
    <div class="pair">
      <label>
        "I go to bed at"
        <select value={answers.bedtime} on.change={patient.set_bedtime(value)}><HalfHours/></select>
      </label>
      <label>
        "I get up at"
        <select id="waking" value={answers.waking} on.change={patient.set_waking(value)}>
          <HalfHours/>
        </select>
      </label>
    </div>
    if patient.lacks_sleep_hours {
      <p class="danger" role="alert">"Choose two different times."</p>
    }
    <label class="choice">
      <input
        type="checkbox"
        checked={answers.can_get_up}
        on.change={patient.set_can_get_up(checked)}
      />
      "I can get up in the night if I have to"
    </label>
  </Question>
}

view HalfHours() {
  for minute in 0..day by 30 {
    <option value="{minute}">{words.time_of_day(minute)}</option>
  }
}

view Travel() {
  <Question
    title="Your journey"
    icon={icons.bus}
    why="An instruction could come up while you are on your way, so we need to know when you will be travelling."
  >
    <label>
      "Getting to the hospital takes"
      <select value={patient.answers.journey} on.change={patient.set_journey(value)}>
        for minutes in journeys { <option value="{minutes}">{words.length(minutes)}</option> }
      </select>
    </label>
  </Question>
}

view RideHome(booking: Booking, shows_fault: Bool) {
  test = booking.test
  chosen = patient.person.rides.get(test)
  limits = circumstances.travel_limits_after(booking, patient.bookings)
  why = limits.map(
    it => "The {it.booking.test.noun} leaflet says: “{it.line.words}”, {words.interval(it.booking.test, it.line)}."
  )

  <Question title="Your ride home" icon={icons.car} why={why.join(" ")}>
    <fieldset class="ride-{test.name}">
      <legend>
        "How will you get home after your {test.noun}, at about {words.clock_and_date(booking.end())}?"
      </legend>
      for ride in Ride.all {
        <label class="choice">
          <input
            type="radio"
            id="ride-{test.name}-{ride.name}"
            name="ride-{test.name}"
            checked={chosen == ride}
            on.change={patient.set_ride(test, ride)}
          />
          {ride.label}
        </label>
      }
    </fieldset>
    if shows_fault and chosen is none {
      <p class="danger" role="alert">"Choose how you will get home."</p>
    }
  </Question>
}
