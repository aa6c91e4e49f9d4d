// How she gets to an appointment and home again, in words.
import ./rules/circumstances { Leg, Ride, Way, ride_matters }
import ./rules/verdict { Plan }
import ./words

pub table travelling(way: Way, ride: Ride) -> Str {
  :there | :escort  => "coming in with an adult"
  :there | :alone   => "coming in on my own"
  :there | :driving => "driving myself in"
  :home  | :escort  => "going home with an adult"
  :home  | :alone   => "going home on my own"
  :home  | :driving => "driving myself home"
}

// As in "coming in for my scan" and "going home after my scan".
pub table link_to_test(way: Way) -> Str {
  :there => "for"
  :home  => "after"
}

table departure(way: Way, ride: Ride?) -> Str {
  :there | some(:escort) => "Leave home with an adult"
  :there | some(:alone)  => "Leave home by taxi, bus or on foot"
  :there | _             => "Leave home"
  :home  | some(:escort) => "Go home with an adult"
  :home  | some(:alone)  => "Go home by taxi, bus or on foot"
  :home  | _             => "Go home"
}

// An answer is left out once its question no longer matters.
pub fn setting_off(leg: Leg, plan: Plan) -> Text {
  is_asked = ride_matters(leg, plan.bookings, plan.person.journey)
  departure(leg.way, if is_asked { plan.person.ride_for(leg) } else { none })
}

pub fn for_journey(plan: Plan) -> Text { "for a journey of {words.length(plan.person.journey)}" }
