// The page's state: the person's answers, which are kept in this browser, and what follows from
// them.
import storage
import time { Date, TimeOfDay }
import widgets/toasts
import ./answers { Answers, Entry }
import ./calendar { MinuteOfDay }
import ./examples { Example }
import ./rules/bookings { Booking, Instruction }
import ./rules/circumstances { Journey, Leg, Ride }
import ./rules/leaflets { Leaflet, Test }
import ./rules/reorder { Diary, Order }
import ./rules/span { Minute }
import ./rules/verdict

live saved = storage.slot("answers", Answers {})

// While an example is open it stands in for the saved answers, which it never touches.
var example: Answers? = none

// What unticking each test dropped, by whether that was in an example. It's never saved.
var unticked = Map<(Bool, Test), Entry>()

// The test whose removal the latest notice was about.
var noticed_removal: Test? = none

pub var now = calendar.minute_of(Clock.now())

pub live answers = @example else @saved.value
pub live is_example = @example is not none
pub live today = calendar.date_at(@now)
pub live bookings = @answers.bookings(@today)
pub live person = @answers.circumstances(@bookings)
pub live outcome = verdict.judge(@bookings, @person)

live slots = calendar.clinic_slots(calendar.dates_on_offer(@bookings))

pub fn orders_at(minute: Minute) -> List<Order> {
  reorder.suggest(@bookings, @person, Diary { slots: @slots, now: minute })
}

pub live asks_sleep = circumstances.asks_sleep(@bookings, @person)
pub live asks_journey = circumstances.journey_matters(@bookings, @person)

pub live asks_ride_for = circumstances.legs_of(@bookings)
  .filter(leg => circumstances.ride_matters(leg, @bookings, @person.journey))

pub live asks_stay_for = @bookings.filter_map(booking => booking.stay())

pub live lacks_sleep_hours = @asks_sleep and @answers.bedtime == @answers.waking

pub live has_questions =
  @asks_sleep or @asks_journey or not @asks_ride_for.is_empty() or not @asks_stay_for.is_empty()

task keep_time {
  loop {
    await sleep(15s)
    @now = calendar.minute_of(Clock.now())
  }
}

// Undo or another tab can tick a test too, and what was dropped before that is then out of date.
task forget_ticked {
  restart on @saved.value

  @unticked.retain(((in_example, test), _) => in_example or not @saved.value.entries.has(test))
}

// This is for the answers that are open, and leaves the others alone.
fn forget_unticked() {
  @unticked.retain(((in_example, _), _) => in_example != @is_example)
}

fn change(make_change: pure fn(edit Answers)) {
  if edit @example is some(shown) {
    make_change(edit shown)
  } else {
    @saved.change(it => make_change(edit it))
  }
}

pub fn show_example(chosen: Example) {
  @example = chosen.answers(@today)
  forget_unticked()
}

pub fn leave_example() { @example = none }

pub fn set_booked(test: Test, is_booked: Bool) {
  if is_booked {
    entry = @unticked.swap_remove((@is_example, test)) else Entry {}
    change(it => { _ = it.entries.get_or_insert(test, copy entry) })
    if @noticed_removal == test { replace_answers.stop() }
  } else {
    if @answers.entries.get(test) is some(entry) { @unticked[(@is_example, test)] = entry }
    var rest = copy @answers
    rest.entries.retain((other, _) => other != test)
    replace_answers(rest, "Your {test.noun} has been removed.", removed: test)
  }
}

pub fn set_date(test: Test, date: Date?) {
  change(it => it.entries.get_or_insert(test, Entry {}).move_to(date))
}

pub fn set_time(test: Test, time: TimeOfDay?) {
  change(it => it.entries.get_or_insert(test, Entry {}).set_time(test, time))
}

pub fn save_copy(leaflet: Leaflet) {
  change(it => it.entries.get_or_insert(leaflet.test, Entry {}).her_copy = copy leaflet)
}

pub fn use_sample(test: Test) {
  var rest = copy @answers
  if edit rest.entries.get(test) is some(entry) { entry.her_copy = none }
  replace_answers(rest, "Your {test.noun} uses the sample leaflet again.")
}

pub fn set_ride(leg: Leg, ride: Ride) {
  change(it => it.entries.get_or_insert(leg.booking.test, Entry {}).set_ride(leg.way, ride))
}

pub fn set_stay(stay: Instruction, will_stay: Bool) {
  change(it => it.entries.get_or_insert(stay.booking.test, Entry {}).set_stay(stay, will_stay))
}

pub fn set_bedtime(bedtime: MinuteOfDay) { change(it => it.bedtime = bedtime) }
pub fn set_waking(waking: MinuteOfDay) { change(it => it.waking = waking) }
pub fn set_can_get_up(can_get_up: Bool) { change(it => it.can_get_up = can_get_up) }
pub fn set_journey(journey: Journey) { change(it => it.journey = journey) }

// She has only answered the questions that matter now. Any other is asked once it comes to matter.
pub fn confirm_answers() {
  (sleep, journey) = (@asks_sleep and not @lacks_sleep_hours, @asks_journey)
  change(it => {
    if sleep { it.has_confirmed_sleep = true }
    if journey { it.has_confirmed_journey = true }
  })
}

pub fn rebook(bookings: [Booking]) {
  var rebooked = copy @answers
  rebooked.rebook(bookings)
  replace_answers(rebooked, "Your appointments have their new times.")
}

pub fn start_again() {
  forget_unticked()
  replace_answers(Answers {}, "Your answers have been cleared.")
}

action replace_answers(replacement: Answers, notice: Text, removed: Test? = none) {
  restart if running

  @noticed_removal = removed
  (before, was_example) = (copy @answers, @is_example)
  change(it => it = copy replacement)
  if not await toasts.show_with_button(notice, "Undo") { return }

  // Undo mustn't erase what has been entered since, in this tab or another.
  if @answers == replacement and @is_example == was_example {
    change(it => it = copy before)
  } else {
    toasts.show("That can't be undone, as your answers have changed since.", kind: :warning)
  }
}
