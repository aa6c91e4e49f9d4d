// One day of a plan, as a list of what happens at each time.
import icons { Drawing, Icon }
import ../patient
import ../rides
import ../rules/agenda { Event, Period }
import ../rules/bookings { Instruction }
import ../rules/circumstances { Leg }
import ../rules/excerpt { Excerpt }
import ../rules/leaflets
import ../rules/span { Span }
import ../rules/trips { Trip }
import ../rules/verdict { Plan }
import ../words
import ./parts { GapWarnings, Sources, limit_picture, task_picture }

pub view Timeline(excerpt: Excerpt, day: Span) {
  listed = excerpt.events().filter(event => day.has(excerpt.listed_at(event.minute())))
  begun = listed.filter(event => excerpt.starts_after(event.minute()))
  events = listed.filter(event => not excerpt.starts_after(event.minute()))
  minutes = Set.of(events.map(event => event.minute())).keys()

  <ol class="timeline">
    if not begun.is_empty() { <Rows label="Already" events={begun} excerpt={excerpt}/> }
    for minute in minutes {
      <Rows
        label={words.clock(minute)}
        events={events.filter(it => it.minute() == minute)}
        excerpt={excerpt}
      />
    }
  </ol>
}

// The rows of one minute, or those that began before the part that's shown and so give their start.
view Rows(label: Str, events: [Event], excerpt: Excerpt) {
  agenda = excerpt.whole

  <li class="moment">
    <time>{label}</time>
    <div class="events">
      for i, event in events key i {
        minute = event.minute()
        since: Text = if excerpt.starts_after(minute) {
          "from {words.clock_and_date(minute)}, "
        } else {
          ""
        }

        match event {
          :begins(period) => <Begins period={period} since={since}/>
          :ends(period) => <Ends
            period={period}
            plan={agenda.plan}
            holding={agenda.in_force_at(minute)}
          />
          :task(task) if task.is_visit() => <Visit visit={task}/>
          :task(task) => <Task task={task} trips={agenda.trips} since={since}/>
          :leave_home(trip) => <LeaveHome
            trip={trip}
            plan={agenda.plan}
            holding={agenda.in_force_at(minute)}
          />
          :go_home(trip) => <GoHome trip={trip} plan={agenda.plan}/>
        }
      }
    </div>
  </li>
}

view Row(icon: Drawing, title: Str, detail: Str = "", children: view(), ...div) {
  <div class="event" ...>
    <span class="marker"><Icon name={icon}/></span>
    <p class="headline">
      <strong>{title}</strong>if not detail.is_empty() { <span>" {detail}"</span> }
    </p>
    children()
  </div>
}

view Note(icon: Drawing, text: Str) { <p class="note"><Icon name={icon}/>{text}</p> }

// Where an instruction comes from, and its interval as that leaflet gives it.
view Source(instruction: Instruction, is_overruled: Bool = false) {
  interval = words.interval(instruction.booking.leaflet(), instruction.line)

  <p class="source">
    <Sources lines={[instruction]}/>
    if is_overruled and instruction.limit() is some(limit) {
      "“{limit.label}”, {interval}. The stricter rule comes first."
    } else {
      "{words.capitalized(interval)}."
    }
  </p>
}

view Begins(period: Period, since: Str) {
  from = period.span.from
  is_food_or_drink = period.limit.topic.is_food_or_drink()

  <Row
    class="limit topic-{period.limit.topic.name}"
    icon={limit_picture(period.limit)}
    title={period.limit.label}
    detail="{since}{words.ending(period, seen_from: from)}"
  >
    <p class="wording">"{leaflets.wording(period.limit)}."</p>
    for i, source in period.sources key i { <Source instruction={source}/> }
    for i, looser in period.overruled key i { <Source instruction={looser} is_overruled={true}/> }
    if is_food_or_drink
        and patient.person.nights.any(night => night.has(from))
        and patient.asks_sleep {
      <Note icon={icons.moon} text="This begins while you are usually asleep."/>
    }
  </Row>
}

view StillApplies(period: Period) {
  <Note icon={limit_picture(period.limit)} text="“{period.limit.label}” still applies."/>
}

// Both of these limit going out, so the all clear for one mustn't be taken to lift the other.
fn limits_going_out(period: Period) -> Bool { period.limit.topic is :home | :travel }

view Ends(period: Period, plan: Plan, holding: [Period]) {
  <Row class="all-clear" icon={icons.check} title={period.limit.topic.all_clear}>
    <GapWarnings bookings={plan.bookings} topic={period.limit.topic} minute={period.span.until}/>
    <p class="source">
      <Sources lines={period.sources.filter(it => it.span.until == period.span.until)}/>
      "End of “{period.limit.label}”."
    </p>
    if limits_going_out(period) {
      for other in holding.filter(limits_going_out) key other.limit {
        <StillApplies period={other}/>
      }
    }
  </Row>
}

view Task(task: Instruction, trips: [Trip], since: Str) {
  Span { from, until } = task.span

  <Row
    class="task"
    icon={task_picture(task)}
    title={task.line.words}
    detail="{since}by {words.clock_seen_from(from, until)}"
  >
    <Source instruction={task}/>
    if task.span.falls_in(patient.person.nights) {
      <Note icon={icons.alarm_clock} text="This falls in your sleeping hours, so set an alarm."/>
    }
    if trips.any(trip => trip.away.overlaps(task.span)) {
      <Note icon={icons.backpack} text="You will be away from home, so take it with you."/>
    }
  </Row>
}

view Visit(visit: Instruction) {
  booking = visit.booking

  <Row
    class="visit test-{booking.test.name}"
    icon={parts.picture(booking.test)}
    title="Check in for your {booking.test.noun}"
  >
    <p class="wording">
      "It starts at {words.clock(booking.start)} and should be over by {words.clock(booking.end())}."
    </p>
    <Source instruction={visit}/>
  </Row>
}

view LeaveHome(trip: Trip, plan: Plan, holding: [Period]) {
  <Row
    class="journey"
    icon={icons.door_open}
    title={rides.setting_off(Leg { booking: trip.first, way: :there }, plan)}
    detail={rides.for_journey(plan)}
  >
    if patient.person.nights.any(night => night.has(trip.away.from)) {
      <Note icon={icons.alarm_clock} text="Set an alarm for this."/>
    }
    for period in holding.filter(it => it.limit.topic == :travel) key period.limit {
      <StillApplies period={period}/>
    }
  </Row>
}

view GoHome(trip: Trip, plan: Plan) {
  <Row
    class="journey"
    icon={icons.house}
    title={rides.setting_off(Leg { booking: trip.last, way: :home }, plan)}
    detail="and be back by about {words.clock(trip.away.until)}"
  ></Row>
}
