// The second screen, which asks about sleep, travel and rides where each one matters.
import icons { Drawing, Icon }
import ../calendar { MinuteOfDay }
import ../leaflet_names
import ../patient
import ../rules/bookings { Instruction }
import ../rules/circumstances { Journey, Leg, Ride, Way }
import ../rules/span { day }
import ../rules/verdict
import ../words

const journeys: List<Journey> = [10, 15, 20, 30, 45, 60, 75, 90, 120, 150, 180]

pub view Questions(on.done) {
  var has_tried = false

  fn submit() {
    @has_tried = true
    patient.confirm_answers()
    if patient.lacks_sleep_hours { return Window.focus("waking") }

    if verdict.first_unanswered_ride(patient.bookings, patient.person) is some(leg) {
      return Window.focus("ride-{leg.way.name}-{leg.booking.test.name}-escort")
    }

    if verdict.first_unanswered_stay(patient.bookings, patient.person) is some(booking) {
      return Window.focus("stay-{booking.test.name}-true")
    }

    on.done()
  }

  <header class="intro">
    <h1>"About you"</h1>
    <p class="lead">
      if patient.has_questions {
        "We only ask what makes a difference to these appointments."
      } else {
        "There is nothing that you have to answer. These appointments need nothing at night or on the way, and you can get home as you like."
      }
    </p>
  </header>
  <form class="questions" on.submit={submit()}>
    <Sleep/>
    if patient.asks_journey { <Travel/> }
    for leg in patient.asks_ride_for key (leg.booking.test, leg.way) {
      <RideQuestion leg={leg} shows_fault={@has_tried}/>
    }
    for stay in patient.asks_stay_for key stay.booking.test {
      <StayQuestion stay={stay} shows_fault={@has_tried}/>
    }
    <button class="primary">"Check my appointments"<Icon name={icons.arrow_right}/></button>
  </form>
}

view Question(title: Str, icon: Drawing, why: Str, children: view(), ...section) {
  <section class="panel question" ...>
    <div class="asking">
      <h2><Icon name={icon}/>{title}</h2>
      <p class="muted">{why}</p>
    </div>
    <div class="answering">children()</div>
  </section>
}

// This is always shown, since only she knows whether she sleeps by day.
view Sleep() {
  answers = patient.answers
  why = if patient.asks_sleep {
    "Some of your preparation or travel falls when you may be asleep. Its times can't be changed to suit you, but we can tell you when to set an alarm."
  } else {
    "You can skip this, as you have nothing to do at night or in the hours shown here. If you sleep by day, tell us when."
  }

  <Question title="Your sleep" icon={icons.moon} why={why} class.optional={not patient.asks_sleep}>
    <div class="pair">
      <label>
        "I go to bed at"
        <select value={answers.bedtime} on.change={patient.set_bedtime(value)}><HalfHours/></select>
      </label>
      <label>
        "I get up at"
        <select id="waking" value={answers.waking} on.change={patient.set_waking(value)}>
          <HalfHours/>
        </select>
      </label>
    </div>
    if patient.lacks_sleep_hours {
      <p class="danger" role="alert">"Choose two different times."</p>
    }
    <label class="choice">
      <input
        type="checkbox"
        checked={answers.can_get_up}
        on.change={patient.set_can_get_up(checked)}
      />
      "I can get up in the night if I have to"
    </label>
  </Question>
}

view HalfHours() {
  for minute in 0..day by 30 {
    <option value="{minute}">{words.time_of_day(minute)}</option>
  }
}

view Travel() {
  <Question
    title="Your journey"
    icon={icons.bus}
    why="An instruction or your sleep could fall while you are on your way, so we need to know when you will be travelling."
  >
    <label>
      "Getting to the hospital takes"
      <select value={patient.answers.journey} on.change={patient.set_journey(value)}>
        for minutes in journeys { <option value="{minutes}">{words.length(minutes)}</option> }
      </select>
    </label>
  </Question>
}

table choice(way: Way, ride: Ride) -> Str {
  :there | :escort  => "An adult will take me there"
  :home  | :escort  => "An adult will take me home"
  _      | :alone   => "On my own, by taxi, bus or on foot"
  _      | :driving => "I will drive myself"
}

fn how_asked(leg: Leg, journey: Journey) -> Text {
  (noun, leaving) = (leg.booking.test.noun, words.clock_and_date(leg.span(journey).from))
  match leg.way {
    :there => "How will you get to your {noun}, leaving at about {leaving}?"
    :home => "How will you get home after your {noun}, at about {leaving}?"
  }
}

fn quoting(instruction: Instruction) -> Text {
  (booking, line) = (instruction.booking, instruction.line)
  "{words.capitalized(leaflet_names.in_sentence(booking))} says: “{line.words}”, {words.interval(booking.leaflet(), line)}."
}

view RideQuestion(leg: Leg, shows_fault: Bool) {
  (test, way, journey) = (leg.booking.test, leg.way, patient.person.journey)
  chosen = patient.person.ride_for(leg)
  why = circumstances.travel_limits_on(leg, patient.bookings, journey).map(quoting)

  <Question title="Your ride {way.name}" icon={icons.car} why={why.join(" ")}>
    <fieldset class="ride-{way.name}-{test.name}">
      <legend>{how_asked(leg, journey)}</legend>
      for ride in Ride.all {
        <label class="choice">
          <input
            type="radio"
            id="ride-{way.name}-{test.name}-{ride.name}"
            name="ride-{way.name}-{test.name}"
            checked={chosen == ride}
            on.change={patient.set_ride(leg, ride)}
          />
          {choice(way, ride)}
        </label>
      }
    </fieldset>
    if shows_fault and chosen is none {
      <p class="danger" role="alert">"Choose how you will get {way.name}."</p>
    }
  </Question>
}

view StayQuestion(stay: Instruction, shows_fault: Bool) {
  test = stay.booking.test
  chosen = patient.person.stays.get(test)

  <Question title="Someone to stay with you" icon={icons.users} why={quoting(stay)}>
    <fieldset class="stay-{test.name}">
      <legend>
        "After your {test.noun}, will an adult stay with you until {words.clock_and_date(stay.span.until)}?"
      </legend>
      for will_stay in [true, false] {
        <label class="choice">
          <input
            type="radio"
            id="stay-{test.name}-{will_stay}"
            name="stay-{test.name}"
            checked={chosen == will_stay}
            on.change={patient.set_stay(stay, will_stay)}
          />
          if will_stay {
            "Yes, an adult will stay with me"
          } else {
            "No, nobody can stay until then"
          }
        </label>
      }
    </fieldset>
    if shows_fault and chosen is none {
      <p class="danger" role="alert">"Choose whether an adult will stay with you."</p>
    }
  </Question>
}
