// The page's state: the person's answers, which are kept in this browser, and what follows from
// them. The changes that lose an answer are in ticking.stet and undo.stet.
import storage
import time { Date, TimeOfDay }
import ./answers { Answers, Entry }
import ./calendar { MinuteOfDay }
import ./examples { Example }
import ./rules/bookings { Instruction }
import ./rules/circumstances { Journey, Leg, Ride }
import ./rules/leaflets { Leaflet, Test }
import ./rules/reorder { Diary, Order }
import ./rules/span { Minute }
import ./rules/verdict
import ./ticking

live saved = storage.slot("answers", Answers {})

// While an example is open it stands in for the saved answers, which it never touches.
var example: Answers? = none

pub var now = calendar.minute_of(Clock.now())

pub live own_answers = @saved.value
pub live answers = @example else @own_answers
pub live is_example = @example is not none
pub live today = calendar.date_at(@now)
pub live bookings = @answers.bookings(@today)
pub live person = @answers.circumstances(@bookings)
pub live outcome = verdict.judge(@bookings, @person)

live slots = calendar.clinic_slots(calendar.dates_on_offer(@bookings))

pub fn orders_at(minute: Minute) -> List<Order> {
  reorder.suggest(@bookings, @person, Diary { slots: @slots, now: minute })
}

pub live asks_sleep = circumstances.asks_sleep(@bookings, @person)
pub live asks_journey = circumstances.journey_matters(@bookings, @person)

pub live asks_ride_for = circumstances.legs_of(@bookings)
  .filter(leg => circumstances.ride_matters(leg, @bookings, @person.journey))

pub live asks_stay_for = @bookings.filter_map(booking => booking.stay())

pub live lacks_sleep_hours = @asks_sleep and @answers.bedtime == @answers.waking

pub live has_questions =
  @asks_sleep or @asks_journey or not @asks_ride_for.is_empty() or not @asks_stay_for.is_empty()

task keep_time {
  loop {
    await sleep(15s)
    @now = calendar.minute_of(Clock.now())
  }
}

fn change(make_change: pure fn(edit Answers)) {
  if edit @example is some(shown) {
    make_change(edit shown)
  } else {
    @saved.change(it => make_change(edit it))
  }
}

fn change_entry(test: Test, make_change: pure fn(edit Entry)) {
  change(it => make_change(edit it.entries.get_or_insert(test, Entry {})))
}

pub fn show_example(chosen: Example) {
  @example = chosen.answers(@today)
  ticking.forget_dropped()
}

pub fn leave_example() { @example = none }

pub fn set_answers(replacement: Answers) { change(it => it = copy replacement) }

// If another tab has just ticked the test, its entry stays.
pub fn add_entry(test: Test, entry: Entry) {
  change(it => { _ = it.entries.get_or_insert(test, copy entry) })
}

pub fn set_date(test: Test, date: Date?) { change_entry(test, it => it.move_to(date)) }
pub fn set_time(test: Test, time: TimeOfDay?) { change_entry(test, it => it.set_time(test, time)) }
pub fn save_copy(leaflet: Leaflet) { change_entry(leaflet.test, it => it.her_copy = copy leaflet) }

pub fn set_ride(leg: Leg, ride: Ride) {
  change_entry(leg.booking.test, it => it.set_ride(leg.way, ride))
}

pub fn set_stay(stay: Instruction, will_stay: Bool) {
  change_entry(stay.booking.test, it => it.set_stay(stay, will_stay))
}

pub fn set_bedtime(bedtime: MinuteOfDay) { change(it => it.bedtime = bedtime) }
pub fn set_waking(waking: MinuteOfDay) { change(it => it.waking = waking) }
pub fn set_can_get_up(can_get_up: Bool) { change(it => it.can_get_up = can_get_up) }
pub fn set_journey(journey: Journey) { change(it => it.journey = journey) }

// She has only answered the questions that matter now. Any other is asked once it comes to matter.
pub fn confirm_answers() {
  (sleep, journey) = (@asks_sleep and not @lacks_sleep_hours, @asks_journey)
  change(it => {
    if sleep { it.has_confirmed_sleep = true }
    if journey { it.has_confirmed_journey = true }
  })
}
