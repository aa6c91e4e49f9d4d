// The plan, for appointments that all fit together.
import browser
import icons { Icon }
import time { Date }
import widgets/toasts
import ../calendar
import ../patient
import ../reminders
import ../rules/agenda { Agenda }
import ../rules/verdict { Plan }
import ../words
import ./booking_list { BookingList }
import ./day_chart { DayChart }
import ./leaflet { PrintedCopies }
import ./medicines { Medicines }
import ./parts { Sources }
import ./right_now { RightNow }
import ./timeline { Timeline }

pub view PlanScreen(plan: Plan) {
  live agenda = Agenda.of(plan)

  <header class="intro">
    <p class="verdict success"><Icon name={icons.circle_check}/>"Nothing clashes"</p>
    <h1>"Your plan"</h1>
    <p class="lead">
      if plan.bookings.size == 1 {
        "Here is your leaflet, with its times worked out."
      } else {
        "Your {plan.bookings.size} leaflets are merged into one timeline. Where two restrictions overlap, the stricter one is shown."
      }
      " If a test runs late, so does everything that is timed from its end."
    </p>
    <div class="actions">
      <button class="primary" on.click={Window.print()}>
        <Icon name={icons.printer}/>"Print my plan"
      </button>
      <button on.click={download_reminders(@agenda)}>
        <Icon name={icons.calendar_plus}/>"Add to my calendar"
      </button>
    </div>
  </header>
  <RightNow agenda={@agenda}/>
  <div class="overview">
    <section class="panel">
      <h2>"Your appointments"</h2>
      <BookingList bookings={plan.bookings}/>
    </section>
    <Medicines bookings={plan.bookings}/>
  </div>
  <Warnings agenda={@agenda}/>
  for date in dates_of(@agenda) { <Day agenda={@agenda} date={date}/> }
  <PrintedCopies/>
}

fn download_reminders(agenda: Agenda) {
  Files.download(File([reminders.calendar_file(agenda, patient.now)], "getting-ready.ics"))
  toasts.show(
    "Open the file to add its reminders. If an appointment moves, delete them and add them again.",
    duration: 12s,
  )
}

// The dates on which something happens, or a restriction holds.
fn dates_of(agenda: Agenda) -> List<Date> {
  var dates = agenda.events().map(event => calendar.date_at(event.minute()))
  for period in agenda.periods {
    dates.append(calendar.date_at(period.span.from).through(calendar.date_at(period.span.until)))
  }

  Set.of(dates).keys().sorted()
}

view Warnings(agenda: Agenda) {
  minutes = agenda.events().map(event => event.minute())
  first = minutes.first() else return

  for i, fast in agenda.periods.filter(it => it.is_lengthened_fast()) key i {
    <p class="alert warning">{words.fast_warning(fast)}</p>
  }
  if minutes.any(minute => calendar.offset_at(minute) != calendar.offset_at(first)) {
    <p class="alert">
      "The clocks change during this plan. Its times allow for that, so follow them as they are written."
    </p>
  }
}

view Day(agenda: Agenda, date: Date) {
  day = calendar.whole_day(date)
  carried = agenda.in_force_at(day.from).filter(period => period.span.from < day.from)

  <section class="panel day">
    <h2>{words.full_date(date)}</h2>
    <DayChart agenda={agenda} day={day}/>
    if not carried.is_empty() {
      <ul class="carried">
        for period in carried key period.limit {
          <li>
            "Still in force: " <strong>{period.limit.label}</strong>
            " {words.ending(period, seen_from: day.from)} "
            <Sources lines={period.sources}/>
          </li>
        }
      </ul>
    }
    <Timeline agenda={agenda} day={day}/>
  </section>
}
