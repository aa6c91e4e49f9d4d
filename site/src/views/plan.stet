// The plan, for appointments that all fit together.
import browser
import icons { Icon }
import widgets/toasts
import ../calendar
import ../patient
import ../reminders
import ../rules/agenda { Agenda }
import ../rules/bookings { Booking }
import ../rules/excerpt { Excerpt }
import ../rules/leaflets { Test }
import ../rules/span { Span }
import ../rules/verdict { Plan }
import ../steps
import ../warnings
import ../words
import ./booking_list { BookingList }
import ./day_chart { DayChart }
import ./leaflet { PrintedCopies }
import ./medicines { Medicines }
import ./parts { Sources }
import ./right_now { RightNow }
import ./timeline { Timeline }

pub view PlanScreen(plan: Plan) {
  // This isn't saved or put in the address, so a reload or leaving the screen forgets it.
  var only: Test? = none

  live agenda = Agenda.of(plan)
  live excerpt = Excerpt.of(@agenda, @only)
  live days = @excerpt.days_shown(calendar.days_touching(@excerpt.windows()))
  live listed: List<Booking> = if @excerpt.focus is some(it) { [it.booking] } else { plan.bookings }

  fn show(test: Test?) {
    // Looking at one appointment never changes her answers, or those of an example.
    claim patient.change never called
    claim never uses Storage

    @only = test
    steps.show_top()
  }

  <header class="intro">
    <p class="verdict success"><Icon name={icons.circle_check}/>"Nothing clashes"</p>
    <h1>
      if @excerpt.focus is some(it) {
        "Your plan for your {it.booking.test.noun}"
      } else {
        "Your plan"
      }
    </h1>
    <p class="lead">
      if @excerpt.focus is some(it) {
        <Scope
          window={it.window}
          others={plan.bookings.size - 1}
          is_merged={@excerpt.quoted().size > 1}
        />
      } else if plan.bookings.size == 1 {
        "Here is your leaflet, with its times worked out."
      } else {
        "Your {plan.bookings.size} leaflets are merged into one timeline. Where two restrictions overlap, the stricter one is shown."
      }
      " If a test runs late, so does everything that is timed from its end."
    </p>
    <div class="actions">
      <button class="primary" on.click={Window.print()}>
        <Icon name={icons.printer}/>"Print my plan"
      </button>
      <button on.click={download_reminders(@excerpt)}>
        <Icon name={icons.calendar_plus}/>"Add to my calendar"
      </button>
      if @excerpt.focus is not none {
        <button on.click={show(none)}><Icon name={icons.list}/>"Show everything"</button>
      }
    </div>
  </header>
  <RightNow agenda={@agenda}/>
  <div class="overview">
    <section class="panel">
      <h2>
        if @excerpt.focus is none { "Your appointments" } else { "This appointment" }
      </h2>
      <BookingList bookings={@listed} on.choose={show(value)}/>
    </section>
    <Medicines bookings={@listed} fasting={@excerpt.fasting()}/>
  </div>
  <Warnings excerpt={@excerpt}/>
  for day in @days key day.from { <Day excerpt={@excerpt} day={day}/> }
  <PrintedCopies bookings={@excerpt.quoted()}/>
}

// Someone may be handed this sheet alone, so it says where it stops.
view Scope(window: Span, others: Int, is_merged: Bool) {
  <strong>"You have {others.with_noun("other appointment", "other appointments")}."</strong>
  " This is only the part of your plan {words.between(Span { ..window, until: window.until - 1 })}."
  if is_merged {
    " Another leaflet applies then too. Where two restrictions overlap, the stricter one is shown."
  }
}

fn download_reminders(excerpt: Excerpt) {
  Files.download(File([reminders.calendar_file(excerpt, patient.now)], "getting-ready.ics"))
  toasts.show(
    "Open the file to add its reminders. If an appointment moves, delete them and add them again.",
    duration: 12s,
  )
}

view Warnings(excerpt: Excerpt) {
  periods = excerpt.periods()
  minutes = excerpt.events().map(event => event.minute()) + periods.map(it => it.span.until)
  first = minutes.first() else return

  for i, fast in periods.filter(it => it.is_lengthened_fast()) key i {
    <p class="alert warning">{warnings.lengthened_fast(fast)}</p>
  }
  if minutes.any(minute => calendar.offset_at(minute) != calendar.offset_at(first)) {
    <p class="alert">
      "The clocks change during this plan. Its times allow for that, so follow them as they are written."
    </p>
  }
}

view Day(excerpt: Excerpt, day: Span) {
  carried = excerpt.periods()
    .filter(period => period.span.has(day.from) and excerpt.listed_at(period.span.from) < day.from)
  left_out = excerpt.left_out_of(day)
    .map(it => "your {it.test.noun} at {words.appointment(it.start, patient.today)}")

  <section class="panel day">
    <h2>{words.full_date(calendar.date_at(day.from))}</h2>
    // A chart of the whole day would show her as free wherever something is left out.
    if left_out.is_empty() {
      <DayChart excerpt={excerpt} day={day}/>
    } else {
      <p class="alert warning left-out">
        "Your whole plan has more on this day, for {words.series(left_out)}. Follow that too."
      </p>
    }
    if not carried.is_empty() {
      <ul class="carried">
        for period in carried key period.limit {
          <li>
            "Still in force: " <strong>{period.limit.label}</strong>
            " {words.ending(period, seen_from: day.from)} "
            <Sources lines={period.sources}/>
          </li>
        }
      </ul>
    }
    <Timeline excerpt={excerpt} day={day}/>
  </section>
}
