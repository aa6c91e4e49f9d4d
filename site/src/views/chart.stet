// Bars on a line of time. The words beside a chart say all that it does, so it's only for the eye.
import icons { Drawing, Icon }
import ../calendar
import ../rules/span { Span, hour }
import ../words

pub view Chart(window: Span, has_nights: Bool = false, children: view()) {
  <div class="chart" aria-hidden="true">
    children()
    <div class="axis">
      for minute in ticks(window) {
        <span style.left="{percent(window, minute)}%">{tick_label(minute)}</span>
      }
    </div>
    if has_nights { <p class="key">"Asleep"</p> }
  </div>
}

pub view Lane(label: Str, children: view()) {
  <div class="lane"><span class="lane-name">{label}</span><div class="track">children()</div></div>
}

// A bar is cut to the window, and isn't drawn if it's outside it.
pub view Bar(window: Span, span: Span, label: Str = "", icon: Drawing? = none, ...div) {
  if not span.overlaps(window) { return }
  shown = span.shared_with(window)

  <div
    class="bar"
    style.left="{percent(window, shown.from)}%"
    style.width="{percent(window, window.from + shown.length())}%"
    ...
  >
    if icon is some(drawing) { <Icon name={drawing}/> }
    if not label.is_empty() { <span>{label}</span> }
  </div>
}

fn percent(window: Span, minute: Int) -> F64 {
  (F64(minute - window.from) * 10_000.0 / F64(window.length())).round() / 100.0
}

table hours_between_ticks(window_hours: Int) -> Int {
  0..=4   => 1
  5..=9   => 2
  10..=13 => 3
  14..=26 => 6
  27..=50 => 12
  else    => 24
}

// Round hours on the wall clock, without any so near an edge that its label would be cut off.
fn ticks(window: Span) -> List<Int> {
  step = hours_between_ticks(window.length() / hour) * hour
  inner = window.widened(-window.length() / 20)
  var found = List<Int>()
  for date in calendar.date_at(window.from).through(calendar.date_at(window.until)) {
    for i in 0..24 * hour / step { found.push(calendar.minute_at(date, i * step)) }
  }

  Set.of(found.filter(minute => inner.has(minute))).keys()
}

// A tick at midnight is named for the day that it begins.
fn tick_label(minute: Int) -> Text {
  date = calendar.date_at(minute)
  if minute == calendar.whole_day(date).from { return words.weekday(date).first_bytes(3) }
  words.clock_face(minute).replace(":00", "")
}
