// A day of the plan at a glance.
import ../patient
import ../rules/bookings { Instruction }
import ../rules/excerpt { Excerpt }
import ../rules/limits { Topic }
import ../rules/span { Span }
import ../words
import ./chart { Bar, Chart, Lane }
import ./parts { limit_picture, picture, task_picture }

pub view DayChart(excerpt: Excerpt, day: Span) {
  today = excerpt.tasks().filter(task => task.span.overlaps(day))
  periods = excerpt.periods().filter(period => period.span.overlaps(day))

  if today.is_empty() and periods.is_empty() { return }

  <Chart window={day} has_nights={patient.asks_sleep}>
    for topic in Topic.all {
      on_topic = periods.filter(period => period.limit.topic == topic)
      if on_topic.is_empty() { continue }
      <Lane label={topic.label}>
        <Nights day={day}/>
        for i, period in on_topic key i {
          <Bar
            window={day}
            span={period.span}
            class="limit topic-{topic.name} strictness-{period.limit.strictness}"
            icon={limit_picture(period.limit)}
            label={period.limit.label}
            data-tip="{period.limit.label} {words.ending(period, seen_from: day.from)}"
          />
        }
      </Lane>
    }
    <Tasks label="To do" tasks={today.filter(it => it.is_preparation())} day={day}/>
    <Tasks label="Hospital" tasks={today.filter(it => it.is_visit())} day={day}/>
  </Chart>
}

view Tasks(label: Str, tasks: [Instruction], day: Span) {
  if tasks.is_empty() { return }

  <Lane label={label}>
    <Nights day={day}/>
    for i, task in tasks key i {
      test = task.booking.test
      if task.is_visit() {
        <Bar
          window={day}
          span={task.span}
          class="solid test-{test.name}"
          icon={picture(test)}
          label={test.title}
          data-tip="{test.title} at {words.clock(task.booking.start)}"
        />
      } else {
        <Bar
          window={day}
          span={task.span}
          class="solid task"
          icon={task_picture(task)}
          data-tip="{task.line.words} by {words.clock(task.span.until)}"
        />
      }
    }
  </Lane>
}

view Nights(day: Span) {
  if not patient.asks_sleep { return }
  for i, night in patient.person.nights.filter(it => it.overlaps(day)) key i {
    <Bar window={day} span={night} class="night" data-tip="You are usually asleep"/>
  }
}
