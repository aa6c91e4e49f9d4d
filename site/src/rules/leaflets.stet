// What a leaflet can say, and the samples, which are made up but follow common hospital advice.
import json { Json }
import ./limits { Act, Limit, forbids }
import ./span { day, hour }

// Minutes from the start of an appointment, which are negative before it.
pub type Offset = Int where -30 * day <= it <= 30 * day

// `noun` is the name as it reads in the middle of a sentence.
pub table Test | title: Str              | noun: Str {
  blood        | "Fasting blood test"    | "fasting blood test"
  abdomen      | "Abdominal ultrasound"  | "abdominal ultrasound"
  pelvis       | "Pelvic ultrasound"     | "pelvic ultrasound"
  ct           | "CT scan with contrast" | "CT scan"
  barium       | "Barium meal"           | "barium meal"
  bone         | "Bone density scan"     | "bone density scan"
  gastroscopy  | "Gastroscopy"           | "gastroscopy"
  colonoscopy  | "Colonoscopy"           | "colonoscopy"
  treadmill    | "Exercise ECG"          | "exercise ECG"
  eyes         | "Dilated eye exam"      | "eye exam"
}

pub const most_clauses = 12

// A test's length includes any recovery.
pub type Length = Int where 5 <= it <= 8 * hour
pub type CheckIn = Int where 0 <= it <= 2 * hour
pub type Interval = Int where 0 <= it <= 7 * day
pub type Millilitres = Int where 50 <= it <= 2000 and it % 50 == 0

// All that a leaflet can ask, besides turning up. None holds text, so no words can be typed in.
pub type Demand =
  | limit(Limit)
  | meal
  | water(Millilitres)
  | clear_dye
  | clear_barium
  | first_litre
  | second_litre

pub type Rule = task(Act) | limit(Limit)

pub fn Demand.rule(self) -> Rule {
  match self {
    :limit(limit) => :limit(limit)
    :meal => :task(:eat)
    :water(_) | :clear_dye | :clear_barium => :task(:drink_water)
    :first_litre | :second_litre => :task(:drink_bowel_prep)
  }
}

pub fn Demand.words(self) -> Text {
  match self {
    :limit(limit) => wording(limit)
    :meal => "Eat a light meal, such as white toast"
    :water(amount) => "Drink {volume(amount)} of water"
    :clear_dye => "Drink plenty of water to clear the dye"
    :clear_barium => "Drink plenty of water to clear the barium"
    :first_litre => "Drink the first litre of bowel preparation"
    :second_litre => "Drink the second litre of bowel preparation"
  }
}

pub fn volume(amount: Millilitres) -> Text {
  (litres, rest) = (amount / 1000, amount % 1000)
  if litres == 0 { return "{amount} ml" }
  if rest == 0 { return litres.with_noun("litre", "litres") }
  if rest % 100 == 0 {
    "{litres}.{rest / 100} litres"
  } else {
    "{litres}.{(rest / 10).zero_pad(2)} litres"
  }
}

pub table wording(limit: Limit) -> Str {
  :low_fibre    => "Eat only low-fibre food, such as white bread, eggs, fish and white rice"
  :no_food      => "Do not eat anything, even sweets or gum"
  :no_caffeine  => "Have no tea, coffee, cola or energy drinks"
  :clear_fluids => "Drink only clear fluids, such as water or pale squash, with no milk, tea, coffee, cola or energy drinks"
  :water_only   => "Drink only plain water"
  :no_drink     => "Do not drink anything, even water"
  :full_bladder => "Do not empty your bladder"
  :stay_home    => "Stay at home, close to a toilet"
  :no_driving   => "Do not drive or cycle, as your sight will be blurred"
  :escorted     => "Do not drive or cycle at all, do not travel alone, and have an adult stay with you"
}

pub fn Demand.limits_travel(self) -> Bool { self is :limit(limit) and limit.topic == :travel }

// These can be retimed, but never added or removed.
const fixed_demands: List<Demand> = [
  :first_litre, :second_litre, :limit(:no_driving), :limit(:escorted),
]

pub fn Demand.is_fixed(self) -> Bool { fixed_demands.has(self) }

table times_needed(test: Test, fixed: Demand) -> Int {
  :colonoscopy                 | :first_litre or :second_litre => 1
  :gastroscopy or :colonoscopy | :limit(:escorted)             => 1
  :eyes                        | :limit(:no_driving)           => 1
  _                            | _                             => 0
}

// One end of a line, which is some minutes before the test starts or after it ends.
pub type Edge = before(Interval) | after(Interval)

pub const test_ends = Edge.after(0)

pub fn Edge.offset(self, length: Length) -> Offset {
  match self {
    :before(minutes) => -minutes
    :after(minutes) => length + minutes
  }
}

pub fn Edge.precedes(self, other: Edge) -> Bool {
  claim every length: Length { result == (@offset(length) < other.offset(length)) }

  match (self, other) {
    (:before(mine), :before(theirs)) => mine > theirs
    (:after(mine), :after(theirs)) => mine < theirs
    else => self is :before(_)
  }
}

// A line as its leaflet has it, which doesn't depend on how long the test takes. The way home is
// checked at the minute that it begins, which is enough only if a limit on travel begins then too.
pub data Clause { demand: Demand, from: Edge, until: Edge }
  where from.precedes(until) and (from == test_ends or not demand.limits_travel())

// A sample, or someone's copy of the leaflet that she was sent.
pub data Leaflet { test: Test, length: Length, check_in: CheckIn, clauses: List<Clause> }
  where clauses.size <= most_clauses and has_fixed_demands(test, clauses)

pub Demand is Json
pub Edge is Json
pub Clause is Json
pub Leaflet is Json

fn has_fixed_demands(test: Test, clauses: [Clause]) -> Bool {
  fixed_demands.all(fixed => clauses.count(it => it.demand == fixed) == times_needed(test, fixed))
}

// One timed line of a leaflet. Its words hold no times, which are always written out from `from`
// and `until`, so the two can't disagree.
pub data Line { rule: Rule, words: Text, from: Offset, until: Offset } where from < until

pub fn Clause.line(self, length: Length) -> Line {
  Line {
    rule: @demand.rule(),
    words: @demand.words(),
    from: @from.offset(length),
    until: @until.offset(length),
  }
}

// Being at the hospital, from checking in until the test is over.
fn Leaflet.visit(self) -> Line {
  Line { rule: :task(:attend), words: "Be at the hospital", from: -@check_in, until: @length }
}

pub fn Leaflet.lines(self) -> List<Line> {
  claim terminates
  claim result.any(
    it => it.rule == :task(:attend) and it.from == -@check_in and it.until == @length
  )

  // Each of its clauses is there, at exactly its distance from the start or the end, and no other.
  claim result.size == @clauses.size + 1
  claim every i, clause in @clauses {
    result[i + 1].rule == clause.demand.rule()
      and result[i + 1].from == clause.from.offset(@length)
      and result[i + 1].until == clause.until.offset(@length)
  }

  claim result.any(it => it.rule == :limit(:escorted)) == leaves(@test, :sedation)
  claim every line in result {
    if line.rule is :limit(limit) and limit.topic == :travel { line.from == @length }
  }

  [@visit()] + @preparation()
}

// No copy loses a litre of bowel preparation or a limit on travel, and none gains one.
pub proof fn keeps_fixed_lines(leaflet: Leaflet) {
  spec litres = if leaflet.test == :colonoscopy { 1 } else { 0 }
  claim leaflet.clauses.count(it => it.demand == :first_litre) == litres
  claim leaflet.clauses.count(it => it.demand == :second_litre) == litres
  claim leaflet.clauses.any(it => it.demand == :limit(:escorted)) == leaves(leaflet.test, :sedation)
  claim leaflet.clauses.any(it => it.demand == :limit(:no_driving)) == (leaflet.test == :eyes)
}

pub fn Leaflet.preparation(self) -> List<Line> { @clauses.map(it => it.line(@length)) }

const samples: List<Leaflet> = Test.all.map(test => {
  (length, check_in) = sample_visit(test)
  Leaflet { test, length, check_in, clauses: sample_clauses(test) }
})

pub fn Test.sample(self) -> read Leaflet {
  claim result.test == self

  samples[Int(self)]
}

table sample_visit(test: Test) -> (Length, CheckIn) {
  :blood                => (15, 10)
  :abdomen or :pelvis   => (30, 10)
  :ct                   => (30, 15)
  :barium or :treadmill => (45, 15)
  :bone                 => (20, 10)
  :gastroscopy          => (90, 30)
  :colonoscopy          => (120, 30)
  :eyes                 => (90, 15)
}

fn must(demand: Demand, from: Edge, until: Edge) -> Clause { Clause { demand, from, until } }

fn keep(limit: Limit, from: Edge, until: Edge) -> Clause { must(:limit(limit), from, until) }

fn sample_clauses(test: Test) -> List<Clause> {
  over = test_ends
  match test {
    :blood => [
      keep(:no_food, :before(10 * hour), over),
      keep(:water_only, :before(10 * hour), over),
    ]
    :abdomen => [
      keep(:no_food, :before(6 * hour), over),
      keep(:clear_fluids, :before(6 * hour), :before(2 * hour)),
      keep(:no_drink, :before(2 * hour), over),
    ]
    :pelvis => [
      must(:water(1000), :before(90), :before(60)),
      keep(:full_bladder, :before(60), over),
    ]
    :ct => [
      keep(:no_food, :before(4 * hour), over),
      keep(:clear_fluids, :before(4 * hour), over),
      must(:water(500), :before(60), :before(30)),
      must(:clear_dye, over, :after(3 * hour)),
    ]
    :barium => [
      keep(:no_food, :before(6 * hour), over),
      keep(:no_drink, :before(6 * hour), over),
      must(:clear_barium, over, :after(3 * hour)),
    ]
    :bone => []
    :gastroscopy => [
      keep(:no_food, :before(6 * hour), over),
      keep(:clear_fluids, :before(6 * hour), :before(2 * hour)),
      keep(:no_drink, :before(2 * hour), over),
      keep(:escorted, over, :after(day)),
    ]
    :colonoscopy => [
      keep(:low_fibre, :before(3 * day), :before(day)),
      keep(:no_food, :before(day), over),
      keep(:clear_fluids, :before(day), :before(2 * hour)),
      must(:first_litre, :before(18 * hour), :before(17 * hour)),
      keep(:stay_home, :before(18 * hour), :before(15 * hour)),
      must(:second_litre, :before(5 * hour), :before(4 * hour)),
      keep(:stay_home, :before(5 * hour), :before(2 * hour)),
      keep(:no_drink, :before(2 * hour), over),
      keep(:escorted, over, :after(day)),
    ]
    :treadmill => [
      keep(:no_caffeine, :before(day), :before(0)),
      must(:meal, :before(3 * hour), :before(2 * hour)),
      keep(:no_food, :before(2 * hour), over),
      keep(:no_drink, :before(0), over),
    ]
    :eyes => [keep(:no_driving, over, :after(6 * hour))]
  }
}

// What a test leaves behind, which can spoil a later one.
pub table Trace | label: Str {
  barium        | "barium"
  dye           | "contrast dye"
  sedation      | "sedation"
  gas           | "a camera in the gut"
  exertion      | "hard exercise"
  drops         | "eye drops"
}

pub table leaves(test: Test, trace: Trace) -> Bool {
  :barium                      | :barium           => true
  :ct                          | :dye              => true
  :gastroscopy or :colonoscopy | :sedation or :gas => true
  :treadmill                   | :exertion         => true
  :eyes                        | :drops            => true
  _                            | _                 => false
}

// A leaflet's warning that its test has to wait this long after another test has left `trace`.
pub data Caution { trace: Trace, wait: Offset, reason: Text }

fn wait(trace: Trace, minutes: Offset, reason: Str) -> Caution {
  Caution { trace, wait: minutes, reason }
}

pub fn Test.cautions(self) -> List<Caution> {
  match self {
    :blood => [
      wait(:barium, 10 * hour, "The barium drink breaks the fast"),
      wait(:dye, day, "Contrast dye can change blood results"),
      wait(:exertion, 12 * hour, "Hard exercise can change blood results"),
    ]
    :abdomen | :pelvis => [
      wait(:barium, 3 * day, "Barium in the gut blocks the sound waves"),
      wait(:gas, day, "The air that it leaves behind blocks the sound waves"),
    ]
    :ct => [wait(:barium, 7 * day, "Barium in the gut leaves streaks on the pictures")]
    :barium => [wait(:sedation, day, "Swallowing barium is not safe soon after sedation")]
    :bone => [
      wait(:barium, 7 * day, "Barium makes bones look denser than they are"),
      wait(:dye, 7 * day, "Contrast dye makes bones look denser than they are"),
    ]
    :gastroscopy => [
      wait(:barium, 3 * day, "Barium coats the stomach and hides it from the camera"),
      wait(:sedation, day, "One sedation has to wear off before the next"),
    ]
    :colonoscopy => [
      wait(:barium, 7 * day, "Barium coats the bowel and hides it from the camera"),
      wait(:sedation, day, "One sedation has to wear off before the next"),
    ]
    :treadmill => [
      wait(:sedation, day, "The treadmill is not safe soon after sedation"),
      wait(:drops, 6 * hour, "The treadmill is not safe with blurred sight"),
    ]
    :eyes => [wait(:sedation, day, "The sight tests need you fully alert")]
  }
}

// The medicines that a leaflet says to ask staff about. They're never named in a timed line.
pub table Medicine | label: Str {
  diabetes         | "insulin or tablets for diabetes"
  thinners         | "blood thinners"
  heart            | "heart or blood pressure medicines"
  water            | "water tablets"
  iron             | "iron tablets"
  calcium          | "calcium supplements"
  glaucoma         | "drops for glaucoma"
}

pub table mentions(test: Test, medicine: Medicine) -> Bool {
  :pelvis or :bone or :eyes    | :diabetes => false
  _                            | :diabetes => true
  :gastroscopy or :colonoscopy | :thinners => true
  :treadmill                   | :heart    => true
  :pelvis or :colonoscopy      | :water    => true
  :colonoscopy                 | :iron     => true
  :bone                        | :calcium  => true
  :eyes                        | :glaucoma => true
  _                            | _         => false
}

pub fn Leaflet.has_fast(self) -> Bool {
  @clauses.any(it => it.demand is :limit(limit) and limit.is_fast())
}

// A copy keeps its sample's medicines, and a fast adds the ones for diabetes.
pub fn Leaflet.asks_about(self, medicine: Medicine) -> Bool {
  spec fasts = @lines().any(it => it.rule == :limit(:no_food) or it.rule == :limit(:no_drink))
  claim result == (mentions(@test, medicine) or (medicine == :diabetes and fasts))

  mentions(@test, medicine) or (medicine == :diabetes and @has_fast())
}

// Nobody is told to go without a light meal or water by a leaflet that doesn't raise diabetes.
pub proof fn fasting_raises_diabetes(leaflet: Leaflet) {
  claim every line in leaflet.lines() {
    if line.rule is :limit(limit) and (forbids(limit, :eat) or forbids(limit, :drink_water)) {
      leaflet.asks_about(:diabetes)
    }
  }
}
