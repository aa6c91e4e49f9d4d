// What holds at this minute and what comes next, for someone who is partway through a plan.
import icons { Icon }
import ../patient
import ../rules/agenda { Agenda }
import ../rules/limits { Topic }
import ../words
import ./parts { GapWarnings, Sources, limit_picture, task_picture }

pub view RightNow(agenda: Agenda) {
  now = patient.now
  events = agenda.events()

  if not events.any(it => it.minute() <= now) { return }
  if not (events.any(it => it.minute() > now) or agenda.tasks.any(it => it.span.has(now))) {
    <p class="alert">"Everything in this plan is now in the past."</p>
    return
  }

  holding = agenda.in_force_at(now)
  due = agenda.tasks.filter(it => it.is_preparation() and it.span.has(now))

  <section class="panel right-now">
    <h2>"Right now, at {words.clock(now)}"</h2>
    <ul>
      for i, task in due key i {
        <li class="task">
          <Icon name={task_picture(task)}/>
          <span>
            <strong>{task.line.words}</strong>
            " by {words.clock_seen_from(now, task.span.until)} "
            <Sources lines={[task]}/>
          </span>
        </li>
      }
      for period in holding key period.limit {
        <li class="topic-{period.limit.topic.name}">
          <Icon name={limit_picture(period.limit)}/>
          <span>
            <strong>{period.limit.label}</strong>" {words.ending(period, seen_from: now)} "
            <Sources lines={period.sources}/>
          </span>
        </li>
      }
      if holding.is_empty() and due.is_empty() { <li>"Nothing is restricted just now."</li> }
    </ul>
    for topic in Topic.all.filter(topic => not holding.any(it => it.limit.topic == topic)) {
      <GapWarnings bookings={agenda.plan.bookings} topic={topic} minute={now}/>
    }
    <p class="muted">
      if events.first_where(it => it.minute() > now) is some(next) {
        "Your next step is at {words.clock_seen_from(now, next.minute())}. "
      }
      "If you have missed a step, ring the department before you go."
    </p>
  </section>
}
