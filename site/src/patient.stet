// The page's state: the person's answers, which are kept in this browser, and what follows from
// them.
import storage
import time { Date, TimeOfDay }
import ./answers { Answers, Entry }
import ./calendar
import ./rules/leaflets { Test }

live saved = storage.slot("answers", Answers {})

pub var now = calendar.minute_of(Clock.now())

pub live answers = @saved.value
pub live today = calendar.date_at(@now)
pub live bookings = @answers.bookings(@today)

task keep_time {
  loop {
    await sleep(15s)
    @now = calendar.minute_of(Clock.now())
  }
}

pub fn set_booked(test: Test, is_booked: Bool) {
  @saved.change(it => {
    if is_booked {
      _ = it.entries.get_or_insert(test, Entry {})
    } else {
      it.entries.retain((other, _) => other != test)
    }
  })
}

pub fn set_date(test: Test, date: Date?) {
  @saved.change(it => it.entries.get_or_insert(test, Entry {}).date = date)
}

pub fn set_time(test: Test, time: TimeOfDay?) {
  @saved.change(it => it.entries.get_or_insert(test, Entry {}).time = time)
}
