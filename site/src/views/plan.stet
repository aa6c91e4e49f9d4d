// The plan, for appointments that all fit together.
import browser
import icons { Icon }
import widgets/toasts
import ../calendar
import ../patient
import ../reminders
import ../rules/agenda { Agenda }
import ../rules/bookings { Booking }
import ../rules/excerpt { Excerpt, Focus }
import ../rules/leaflets { Test }
import ../rules/span { Span }
import ../rules/verdict { Plan }
import ../steps
import ../warnings
import ../words
import ./booking_list { BookingList }
import ./day_chart { DayChart }
import ./leaflet { PrintedCopies }
import ./medicines { Medicines }
import ./parts { Sources }
import ./right_now { RightNow }
import ./timeline { Timeline }

pub view PlanScreen(plan: Plan) {
  // This isn't saved or put in the address, so a reload or leaving the screen forgets it.
  var only: Test? = none

  live agenda = Agenda.of(plan)
  live excerpt = Excerpt.of(@agenda, @only)
  live days = @excerpt.days_shown(calendar.days_touching(@excerpt.windows()))
  live framing = Framing.of(@excerpt)

  fn show(test: Test?) {
    // Looking at one appointment never changes her answers, or those of an example.
    claim patient.change never called
    claim never uses Storage

    @only = test
    steps.show_top()
  }

  <header class="intro">
    <p class="verdict success"><Icon name={icons.circle_check}/>"Nothing clashes"</p>
    <h1>{@framing.title}</h1>
    <p class="lead">
      if @framing.others is some(others) { <strong>{others}</strong>" " }
      {@framing.lead}
      " If a test runs late, so does everything that is timed from its end."
    </p>
    <div class="actions">
      <button class="primary" on.click={Window.print()}>
        <Icon name={icons.printer}/>"Print my plan"
      </button>
      <button on.click={download_reminders(@excerpt)}>
        <Icon name={icons.calendar_plus}/>"Add to my calendar"
      </button>
      if @framing.can_show_more {
        <button on.click={show(none)}><Icon name={icons.list}/>"Show everything"</button>
      }
    </div>
  </header>
  <RightNow agenda={@agenda}/>
  <div class="overview">
    <section class="panel">
      <h2>{@framing.list_title}</h2>
      <BookingList bookings={@framing.listed} on.choose={show(value)}/>
    </section>
    <Medicines bookings={@framing.listed} fasting={@excerpt.fasting()}/>
  </div>
  <Warnings excerpt={@excerpt}/>
  for day in @days key day.from { <Day excerpt={@excerpt} day={day}/> }
  <PrintedCopies bookings={@excerpt.quoted()}/>
}

// All that the screen does one way for the whole plan, and another for one appointment.
data Framing {
  title: Text,
  others: Text? = none,
  lead: Text,
  list_title: Text,
  listed: List<Booking>,
  can_show_more: Bool = false,
}

fn Framing.of(excerpt: Excerpt) -> Framing {
  match excerpt.focus {
    none => Framing.whole(excerpt.whole.plan.bookings)
    some(focus) => Framing.just_one(focus, excerpt)
  }
}

fn Framing.whole(bookings: [Booking]) -> Framing {
  lead: Text = if bookings.size == 1 {
    "Here is your leaflet, with its times worked out."
  } else {
    "Your {bookings.size} leaflets are merged into one timeline. Where two restrictions overlap, the stricter one is shown."
  }

  Framing { title: "Your plan", lead, list_title: "Your appointments", listed: bookings }
}

// Someone may be handed this sheet alone, so it says where it stops.
fn Framing.just_one(focus: Focus, excerpt: Excerpt) -> Framing {
  others = excerpt.whole.plan.bookings.size - 1
  covered = Span { ..focus.window, until: focus.window.until - 1 }
  var lead = "This is only the part of your plan {words.between(covered)}."
  if excerpt.quoted().size > 1 {
    lead.add(
      " Another leaflet applies then too. Where two restrictions overlap, the stricter one is shown."
    )
  }

  Framing {
    title: "Your plan for your {focus.booking.test.noun}",
    others: "You have {others.with_noun("other appointment", "other appointments")}.",
    lead,
    list_title: "This appointment",
    listed: [focus.booking],
    can_show_more: true,
  }
}

fn download_reminders(excerpt: Excerpt) {
  Files.download(File([reminders.calendar_file(excerpt, patient.now)], "getting-ready.ics"))
  toasts.show(
    "Open the file to add its reminders. If an appointment moves, delete them and add them again.",
    duration: 12s,
  )
}

view Warnings(excerpt: Excerpt) {
  periods = excerpt.periods()
  minutes = excerpt.events().map(event => event.minute()) + periods.map(it => it.span.until)
  first = minutes.first() else return

  for i, fast in periods.filter(it => it.is_lengthened_fast()) key i {
    <p class="alert warning">{warnings.lengthened_fast(fast)}</p>
  }
  if minutes.any(minute => calendar.offset_at(minute) != calendar.offset_at(first)) {
    <p class="alert">
      "The clocks change during this plan. Its times allow for that, so follow them as they are written."
    </p>
  }
}

view Day(excerpt: Excerpt, day: Span) {
  carried = excerpt.periods()
    .filter(period => period.span.has(day.from) and excerpt.listed_at(period.span.from) < day.from)
  left_out = excerpt.left_out_of(day)
    .map(it => "your {it.test.noun} at {words.appointment(it.start, patient.today)}")

  <section class="panel day">
    <h2>{words.full_date(calendar.date_at(day.from))}</h2>
    // A chart of the whole day would show her as free wherever something is left out.
    if left_out.is_empty() {
      <DayChart excerpt={excerpt} day={day}/>
    } else {
      <p class="alert warning left-out">
        "Your whole plan has more on this day, for {words.series(left_out)}. Follow that too."
      </p>
    }
    if not carried.is_empty() {
      <ul class="carried">
        for period in carried key period.limit {
          <li>
            "Still in force: " <strong>{period.limit.label}</strong>
            " {words.ending(period, seen_from: day.from)} "
            <Sources lines={period.sources}/>
          </li>
        }
      </ul>
    }
    <Timeline excerpt={excerpt} day={day}/>
  </section>
}
