// A guide to getting ready for several hospital appointments at once.
import icons { Icon }
import site
import widgets/toasts
import widgets/tooltips
import ./patient
import ./steps { Step }
import ./views/appointments { Appointments }
import ./views/plan { PlanScreen }
import ./views/questions { Questions }
import ./views/referral { Referral }

const config = site.Config { base: "./" }

view Page() {
  <header class="masthead" id="top">
    <span class="brand"><Icon name={icons.calendar_check}/>"Getting Ready"</span>
    <nav aria-label="Steps">
      for step in Step.all {
        <a href={step.address()} aria-current={if step == steps.current { "step" }}>
          <span class="step-number" aria-hidden="true">{Int(step) + 1}</span>{step.label}
        </a>
      }
    </nav>
  </header>
  <main id="main" tabindex="-1">
    if patient.is_example { <ExampleBanner/> }
    match steps.current {
      :appointments => <Appointments
        on.done={steps.go_to(if patient.has_questions { :questions } else { :plan })}
      />
      _ if patient.bookings.is_empty() => <Unfinished/>
      :questions => <Questions on.done={steps.go_to(:plan)}/>
      :plan => <Outcome/>
    }
  </main>
  <footer class="small-print">
    if patient.answers.entries.any((_, entry) => entry.her_copy is not none) {
      "Apart from what you have copied in, the leaflets here are samples, and this is not medical advice."
    } else {
      "The leaflets here are samples, and this is not medical advice."
    }
    " If your hospital's leaflet or its staff say something different, follow them. What you enter stays in this browser."
  </footer>
  <toasts.ToastList/>
  <tooltips.Tooltips/>
}

view ExampleBanner() {
  <div class="example-banner">
    <span><strong>"This is an example."</strong>" Change anything you like: it isn't saved."</span>
    <button
      on.click={
        patient.leave_example()
        steps.go_to(:appointments)
      }
    >
      "Leave the example"
    </button>
  </div>
}

view Outcome() {
  match patient.outcome {
    _ if patient.lacks_sleep_hours => <Unanswered
      why="Your times for going to bed and getting up are the same, so we can't tell when you sleep."
      link="Say when I sleep"
    />
    :plan(plan) => <PlanScreen plan={plan}/>
    :referral(problems) => <Referral problems={problems}/>
    :ride_unknown(leg) if leg.way == :there => <Unanswered
      why="You won't be able to drive to your {leg.booking.test.noun}, so we need to know how you will get there."
      link="Say how I will get there"
    />
    :ride_unknown(_) => <Unanswered
      why="You won't be able to drive after an appointment, so we need to know how you will get home."
      link="Say how I will get home"
    />
    :stay_unknown(booking) => <Unanswered
      why="You will be sedated for your {booking.test.noun}, so we need to know whether an adult will stay with you afterwards."
      link="Say whether an adult will stay"
    />
    :sleep_unknown => <Unanswered
      why="Some of your preparation or travel falls when you may be asleep, so we need you to confirm your sleeping hours."
      link="Say when I sleep"
    />
    :journey_unknown => <Unanswered
      why="Your plan depends on when you will be travelling, so we need you to confirm how long your journey takes."
      link="Say how long my journey takes"
    />
  }
}

view Unanswered(why: Str, link: Str) {
  <section class="panel notice">
    <h1>"One more question"</h1>
    <p>{why}</p>
    <a class="button primary" href={Step.questions.address()}>{link}</a>
  </section>
}

view Unfinished() {
  <section class="panel notice">
    <h1>"First, your appointments"</h1>
    <p>"Each one needs its date and time before anything can be checked."</p>
    <a class="button primary" href={Step.appointments.address()}>"Enter my appointments"</a>
  </section>
}
