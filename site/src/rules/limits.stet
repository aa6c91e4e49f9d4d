// What a leaflet can ask someone to do, what it can restrict, and which rules out which.

// Restrictions on one topic are ranked against each other. Those on different topics all apply.
pub table Topic | label: Str | all_clear: Str {
  food          | "Food"     | "You can eat as usual"
  drink         | "Drink"    | "You can drink as usual"
  toilet        | "Toilet"   | "You can use the toilet"
  home          | "At home"  | "You can go out"
  travel        | "Travel"   | "You can drive and travel as usual"
}

pub fn Topic.is_food_or_drink(self) -> Bool { self is :food | :drink }

pub table Limit | topic: Topic | strictness: Int | label: Str {
  low_fibre     | :food        | 1               | "Low-fibre food only"
  no_food       | :food        | 2               | "No food"
  no_caffeine   | :drink       | 1               | "No caffeine"
  clear_fluids  | :drink       | 2               | "Clear fluids only (no caffeine)"
  water_only    | :drink       | 3               | "Water only"
  no_drink      | :drink       | 4               | "Nothing to drink"
  full_bladder  | :toilet      | 1               | "Keep your bladder full"
  stay_home     | :home        | 1               | "Stay at home"
  no_driving    | :travel      | 1               | "No driving"
  escorted      | :travel      | 2               | "No driving, and no travelling alone"
}

// What a leaflet can ask for or rule out. `eat` is a light, low-fibre meal. There is no act for a
// person's own medicines, so no instruction can ask for one or rule one out.
pub type Act =
  | attend
  | eat
  | eat_fibre
  | drink_water
  | drink_squash
  | drink_milk
  | drink_caffeine
  | drink_bowel_prep
  | use_toilet
  | drive
  | cycle
  | travel_alone

pub table forbids(limit: Limit, act: Act) -> Bool {
  :low_fibre                                | :eat_fibre                         => true
  :no_food                                  | :eat_fibre or :eat                 => true
  :no_caffeine                              | :drink_caffeine                    => true
  :clear_fluids or :water_only or :no_drink | :drink_caffeine or :drink_milk     => true
  :water_only or :no_drink                  | :drink_squash or :drink_bowel_prep => true
  :no_drink                                 | :drink_water                       => true
  :full_bladder                             | :use_toilet or :drink_bowel_prep   => true
  :stay_home                                | :attend                            => true
  :no_driving or :escorted                  | :drive or :cycle                   => true
  :escorted                                 | :travel_alone                      => true
  _                                         | _                                  => false
}

// A fast is going without altogether. A lesser limit, such as "No caffeine", isn't one.
pub fn Limit.is_fast(self) -> Bool { self == :no_food or self == :no_drink }

pub fn Limit.covers(self, other: Limit) -> Bool {
  @topic == other.topic and @strictness >= other.strictness
}

// Keeping to the stricter of two limits never lets someone do what the looser one rules out.
claim every stricter: Limit {
  every looser: Limit {
    every act: Act {
      if stricter.covers(looser) and forbids(looser, act) { forbids(stricter, act) }
    }
  }
}

// Two limits on one topic never tie, so there is always one that is the stricter.
claim every a: Limit {
  every b: Limit {
    if a.covers(b) and b.covers(a) { a == b }
  }
}

// A limit only outranks another by ruling out something more, so no other ranking would do.
claim every stricter: Limit {
  every looser: Limit {
    if stricter.covers(looser) and stricter != looser {
      any act: Act { forbids(stricter, act) and not forbids(looser, act) }
    }
  }
}

expect forbids(:no_drink, :drink_water) and not forbids(:water_only, :drink_water)
expect forbids(:water_only, :drink_bowel_prep) and not forbids(:clear_fluids, :drink_bowel_prep)
expect Limit.no_drink.covers(:water_only) and not Limit.no_drink.covers(:no_food)
