// The form in which she copies the leaflet that she was sent. Nothing counts until she saves it.
import icons { Icon }
import widgets/dialog
import ../draft { Boxes, Direction, Draft, DraftEdge, DraftLine, Fault, additions }
import ../patient
import ../rules/leaflets { Demand, Leaflet, Length, Millilitres, Test, most_clauses }
import ../rules/limits { Topic }
import ../rules/span { Span }
import ../warnings
import ../words
import ./parts { TestIcon }

pub view LeafletForm(test: Test, on.close) {
  var form = Draft.of(patient.answers.leaflet_for(test))
  var has_tried = false
  var addition = 0

  live start = patient.answers.entries.get(test)?.booking(test, patient.today)?.start
  live length: Length? = some(@form.read_length()) catch _ { none }
  live has_early_litre = @form.has_early_litre() catch _ { false }

  action save() {
    restart if running

    leaflet = @form.leaflet() catch _ {
      @has_tried = true
      await next_draw()
      return Window.focus_match(".leaflet-form [aria-invalid=true]", 0)
    }

    patient.save_copy(leaflet)
    on.close()
  }

  fn add_line() {
    @form.add(additions[@addition])
    if @form.lines.last() is some(line) { Window.focus("line-{line.id}") }
  }

  // A stray tap beside this kind of dialog doesn't close it, and so can't lose her work.
  <dialog.AlertDialog
    role="dialog"
    class="leaflet-form test-{test.name}"
    aria-label="Copy your {test.noun} leaflet"
    on.close={on.close()}
  >
    // Nor is this a form, which Enter would save when she had only finished one box.
    <div class="fields">
      <header tabindex="-1" autofocus>
        <TestIcon test={test}/>
        <h2>"Copy your {test.noun} leaflet"</h2>
      </header>
      <p><strong>"Copy what your leaflet says, and not what suits you."</strong></p>
      <p class="muted">
        "For a clock time, such as “from midnight”, count the hours to your test, and count them again if it moves. For “until the test is over”, put 0 after the test ends."
      </p>
      <p class="muted">
        "The waits between tests, and the medicines to ask about, stay the sample's."
        if not test.sample().has_fast() { " A fast adds one more to ask about." }
      </p>
      <Visit form={edit @form} start={@start} shows_fault={@has_tried}/>
      <div class="lines" id="lines" tabindex="-1">
        for i, line in @form.lines {
          <LineFields
            line={edit @form.lines[i]}
            number={i + 1}
            start={@start}
            length={@length}
            is_early={@has_early_litre and line.demand == :second_litre}
            shows_fault={@has_tried}
            on.remove={@form.remove(line.id)}
          />
        }
      </div>
      <div class="adding">
        <label>
          "Another line"
          <select value={edit @addition} disabled={@form.is_full()}>
            for i, demand in additions key i { <option value="{i}">{name_of(demand)}</option> }
          </select>
        </label>
        <button type="button" disabled={@form.is_full()} on.click={add_line()}>
          <Icon name={icons.plus}/>"Add this line"
        </button>
        if @form.is_full() {
          <p class="muted">"A leaflet can have up to {most_clauses} lines besides the visit."</p>
        }
      </div>
      <footer>
        <Gaps form={@form}/>
        <button type="button" on.click={on.close()}>"Cancel"</button>
        <button type="button" class="primary" on.click={save()}>"Save my leaflet"</button>
      </footer>
    </div>
  </dialog.AlertDialog>
}

// These stay in sight beside the button that saves, however far she has scrolled.
view Gaps(form: Draft) {
  sentences = Topic.all.flat_map(topic => {
    gaps = form.gaps(topic) catch _ { [] }
    gaps.map(gap => warnings.gap_in_form(topic, gap))
  })

  <div class="gaps" role="status">
    if not sentences.is_empty() {
      <div class="alert warning">
        for sentence in sentences { <p class="gap">{sentence}</p> }
        <p>"Check this against your leaflet. If it says the same, you can still save."</p>
      </div>
    }
  </div>
}

fn name_of(demand: Demand) -> Text {
  match demand {
    :limit(limit) => limit.label
    :water(_) => "Drink water"
    else => demand.words()
  }
}

fn fault_in(read: fn() fails Fault) -> Fault? {
  read() catch fault { return fault }
  none
}

view Visit(edit form: Draft, start: Int?, shows_fault: Bool) {
  visit = some((@form.read_check_in(), @form.read_length())) catch _ { none }

  <fieldset class="line visit">
    <legend>"Be at the hospital"</legend>
    <Time
      boxes={edit @form.length}
      title="The test takes"
      label="The test takes"
      has_days={false}
      fault={fault_in(() => { _ = @form.read_length() })}
      shows_fault={shows_fault}
    ></Time>
    <Time
      boxes={edit @form.check_in}
      title="Check in"
      label="Check in"
      has_days={false}
      fault={fault_in(() => { _ = @form.read_check_in() })}
      shows_fault={shows_fault}
    >
      <span class="direction">{Direction.before.label}</span>
    </Time>
    if start is some(at) and visit is some((check_in, length)) {
      <ClockTimes span={Span { from: at - check_in, until: at + length }}/>
    }
  </fieldset>
}

view LineFields(
  edit line: DraftLine,
  number: Int,
  start: Int?,
  length: Length?,
  is_early: Bool,
  shows_fault: Bool,
  on.remove,
) {
  demand = @line.demand
  clause = some(@line.clause()) catch _ { none }
  is_backwards = fault_in(() => { _ = @line.clause() }) == :backwards

  <fieldset class="line" id="line-{@line.id}" tabindex="-1">
    <legend>"{number}. {name_of(demand)}"</legend>
    if demand is :water(amount) {
      <label class="amount">
        "How much"
        <select
          aria-label="Line {number}: how much"
          value={amount}
          on.change={@line.demand = :water(value)}
        >
          for choice in 50..=2000 by 50 {
            <option value="{choice}">{leaflets.volume(choice)}</option>
          }
        </select>
      </label>
    }
    if demand.limits_travel() {
      <p>"From the end of the test"</p>
    } else {
      <End
        edge={edit @line.from}
        title="From"
        label="Line {number} from"
        misplaced={if is_early { :early_litre } else { none }}
        shows_fault={shows_fault}
      />
    }
    <End
      edge={edit @line.until}
      title="Until"
      label="Line {number} until"
      has_direction={not demand.limits_travel()}
      misplaced={if is_backwards { :backwards } else { none }}
      shows_fault={shows_fault}
    />
    if start is some(at) and length is some(minutes) and clause is some(it) {
      <ClockTimes
        span={Span { from: at + it.from.offset(minutes), until: at + it.until.offset(minutes) }}
      />
    }
    if demand.is_fixed() {
      <p class="muted">"You can change its times, but you can't remove this line."</p>
    } else {
      <button
        type="button"
        class="ghost"
        aria-label="Remove line {number}: {name_of(demand)}"
        on.click={on.remove()}
      >
        <Icon name={icons.x}/>"Remove"
      </button>
    }
  </fieldset>
}

// `misplaced` is what's wrong with a time that can be read, when it's set beside another.
view End(
  edit edge: DraftEdge,
  title: Str,
  label: Str,
  shows_fault: Bool,
  has_direction: Bool = true,
  misplaced: Fault? = none,
) {
  fault = if misplaced is none {
    fault_in(() => { _ = @edge.edge() })
  } else {
    misplaced
  }

  <Time
    boxes={edit @edge.boxes}
    title={title}
    label={label}
    fault={fault}
    shows_fault={shows_fault}
  >
    if has_direction {
      <select class="direction" aria-label="{label}: before or after" value={edit @edge.direction}>
        for direction in Direction.all {
          <option value={direction.name}>{direction.label}</option>
        }
      </select>
    } else {
      <span class="direction">{@edge.direction.label}</span>
    }
  </Time>
}

view Time(
  edit boxes: Boxes,
  title: Str,
  label: Str,
  fault: Fault?,
  shows_fault: Bool,
  children: view(),
  has_days: Bool = true,
) {
  is_wrong = shows_fault and fault is not none

  <div class="time" role="group" aria-label={label}>
    <strong>{title}</strong>
    if has_days {
      <NumberBox text={edit @boxes.days} unit="days" label={label} is_wrong={is_wrong}/>
    }
    <NumberBox text={edit @boxes.hours} unit="hours" label={label} is_wrong={is_wrong}/>
    <NumberBox text={edit @boxes.minutes} unit="minutes" label={label} is_wrong={is_wrong}/>
    children()
    if shows_fault and fault is some(it) { <p class="danger" role="alert">{it.reason}</p> }
  </div>
}

view NumberBox(edit text: Text, unit: Str, label: Str, is_wrong: Bool) {
  <label>
    <input
      inputmode="numeric"
      autocomplete="off"
      aria-label="{label}: {unit}"
      aria-invalid={is_wrong}
      value={edit @text}
    />
    {unit}
  </label>
}

view ClockTimes(span: Span) {
  <p class="clock">"{words.capitalized(words.between(span))}."</p>
}
