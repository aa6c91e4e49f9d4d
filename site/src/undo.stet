// The changes that lose an answer. Each comes with a notice that offers Undo, and only the latest
// notice is shown.
import widgets/toasts
import ./answers { Answers }
import ./patient
import ./rules/bookings { Booking }
import ./rules/leaflets { Test }

pub type Notice = removed(Test) | sample_used(Test) | rebooked | cleared

var latest: Notice? = none

fn Notice.words(self) -> Text {
  match self {
    :removed(test) => "Your {test.noun} has been removed."
    :sample_used(test) => "Your {test.noun} uses the sample leaflet again."
    :rebooked => "Your appointments have their new times."
    :cleared => "Your answers have been cleared."
  }
}

pub action replace_answers(replacement: Answers, notice: Notice) {
  restart if running

  @latest = notice
  (before, was_example) = (copy patient.answers, patient.is_example)
  patient.set_answers(replacement)
  if not await toasts.show_with_button(notice.words(), "Undo") { return }

  // Undo mustn't erase what has been entered since, in this tab or another.
  if patient.answers == replacement and patient.is_example == was_example {
    patient.set_answers(before)
  } else {
    toasts.show("That can't be undone, as your answers have changed since.", kind: :warning)
  }
}

// A notice shows only while `replace_answers` waits on it, so stopping that takes it down. Any
// other notice stays.
pub fn take_down(notice: Notice) {
  if @latest == notice { replace_answers.stop() }
}

pub fn use_sample(test: Test) {
  var rest = copy patient.answers
  if edit rest.entries.get(test) is some(entry) { entry.her_copy = none }
  replace_answers(rest, :sample_used(test))
}

pub fn rebook(bookings: [Booking]) {
  var rebooked = copy patient.answers
  rebooked.rebook(bookings)
  replace_answers(rebooked, :rebooked)
}
