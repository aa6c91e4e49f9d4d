// Ticking and unticking tests. Unticking drops a test's entry, and ticking it again brings that
// back.
import ./answers { Answers, Entry }
import ./patient
import ./rules/leaflets { Test }
import ./undo

// What unticking has dropped, which is never saved. Nothing passes between these two.
var dropped_from_own = Map<Test, Entry>()
var dropped_from_example = Map<Test, Entry>()

pub fn tick(test: Test) {
  edit dropped = if patient.is_example { @dropped_from_example } else { @dropped_from_own }
  entry = dropped.swap_remove(test) else Entry {}
  patient.add_entry(test, entry)
  undo.take_down(:removed(test))
}

pub fn untick(test: Test) {
  var rest = copy patient.answers
  edit dropped = if patient.is_example { @dropped_from_example } else { @dropped_from_own }
  if rest.entries.get(test) is some(entry) { dropped[test] = entry }
  rest.entries.retain((other, _) => other != test)
  undo.replace_answers(rest, :removed(test))
}

pub fn start_again() {
  forget_dropped()
  undo.replace_answers(Answers {}, :cleared)
}

// This is for the answers that are open, and leaves the others alone.
pub fn forget_dropped() {
  if patient.is_example { @dropped_from_example.clear() } else { @dropped_from_own.clear() }
}

// Undo or another tab can tick a test too, and what was dropped before that is then out of date.
task forget_outdated {
  restart on patient.own_answers

  @dropped_from_own.retain((test, _) => not patient.own_answers.entries.has(test))
}
