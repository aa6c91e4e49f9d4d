// The sample leaflets. They are modelled on common hospital advice, but are made up for this page.
import ./limits { Act, Limit }
import ./span { day, hour }

// Minutes from the start of an appointment, which are negative before it.
pub type Offset = Int where -30 * day <= it <= 30 * day

// `noun` is the name as it reads in the middle of a sentence, and `length` includes any recovery.
pub table Test | title: Str              | noun: Str              | length: Offset | check_in: Offset {
  blood        | "Fasting blood test"    | "fasting blood test"   | 15             | 10
  abdomen      | "Abdominal ultrasound"  | "abdominal ultrasound" | 30             | 10
  pelvis       | "Pelvic ultrasound"     | "pelvic ultrasound"    | 30             | 10
  ct           | "CT scan with contrast" | "CT scan"              | 30             | 15
  barium       | "Barium meal"           | "barium meal"          | 45             | 15
  bone         | "Bone density scan"     | "bone density scan"    | 20             | 10
  gastroscopy  | "Gastroscopy"           | "gastroscopy"          | 90             | 30
  colonoscopy  | "Colonoscopy"           | "colonoscopy"          | 120            | 30
  treadmill    | "Exercise ECG"          | "exercise ECG"         | 45             | 15
  eyes         | "Dilated eye exam"      | "eye exam"             | 90             | 15
}

pub type Rule = task(Act) | limit(Limit)

// One timed line of a leaflet. Its words hold no times, which are always written out from `from`
// and `until`, so the two can't disagree.
pub data Line { rule: Rule, words: Text, from: Offset, until: Offset } where from < until

fn must(act: Act, words: Str, from: Offset, until: Offset) -> Line {
  Line { rule: :task(act), words, from, until }
}

fn keep(limit: Limit, from: Offset, until: Offset) -> Line {
  Line { rule: :limit(limit), words: wording(limit), from, until }
}

pub table wording(limit: Limit) -> Str {
  :low_fibre    => "Eat only low-fibre food, such as white bread, eggs, fish and white rice"
  :no_food      => "Do not eat anything, even sweets or gum"
  :no_caffeine  => "Have no tea, coffee, cola or energy drinks"
  :clear_fluids => "Drink only clear fluids, such as water or pale squash, with no milk, tea, coffee, cola or energy drinks"
  :water_only   => "Drink only plain water"
  :no_drink     => "Do not drink anything, even water"
  :full_bladder => "Do not empty your bladder"
  :stay_home    => "Stay at home, close to a toilet"
  :no_driving   => "Do not drive or cycle, as your sight will be blurred"
  :escorted     => "Do not drive or cycle at all, do not travel alone, and have an adult stay with you"
}

// Being at the hospital, from checking in until the test is over.
pub fn Test.visit(self) -> Line { must(:attend, "Be at the hospital", -@check_in, @length) }

pub fn Test.lines(self) -> List<Line> { [@visit()] + @preparation() }

pub fn Test.preparation(self) -> List<Line> {
  over = @length
  match self {
    :blood => [keep(:no_food, -10 * hour, over), keep(:water_only, -10 * hour, over)]
    :abdomen => [
      keep(:no_food, -6 * hour, over),
      keep(:clear_fluids, -6 * hour, -2 * hour),
      keep(:no_drink, -2 * hour, over),
    ]
    :pelvis => [
      must(:drink_water, "Drink 1 litre of water", -90, -60),
      keep(:full_bladder, -60, over),
    ]
    :ct => [
      keep(:no_food, -4 * hour, over),
      keep(:clear_fluids, -4 * hour, over),
      must(:drink_water, "Drink 500 ml of water", -60, -30),
      must(:drink_water, "Drink plenty of water to clear the dye", over, over + 3 * hour),
    ]
    :barium => [
      keep(:no_food, -6 * hour, over),
      keep(:no_drink, -6 * hour, over),
      must(:drink_water, "Drink plenty of water to clear the barium", over, over + 3 * hour),
    ]
    :bone => []
    :gastroscopy => [
      keep(:no_food, -6 * hour, over),
      keep(:clear_fluids, -6 * hour, -2 * hour),
      keep(:no_drink, -2 * hour, over),
      keep(:escorted, over, over + day),
    ]
    :colonoscopy => [
      keep(:low_fibre, -3 * day, -day),
      keep(:no_food, -day, over),
      keep(:clear_fluids, -day, -2 * hour),
      must(:drink_bowel_prep, "Drink the first litre of bowel preparation", -18 * hour, -17 * hour),
      keep(:stay_home, -18 * hour, -15 * hour),
      must(:drink_bowel_prep, "Drink the second litre of bowel preparation", -5 * hour, -4 * hour),
      keep(:stay_home, -5 * hour, -2 * hour),
      keep(:no_drink, -2 * hour, over),
      keep(:escorted, over, over + day),
    ]
    :treadmill => [
      keep(:no_caffeine, -day, 0),
      must(:eat, "Eat a light meal, such as white toast", -3 * hour, -2 * hour),
      keep(:no_food, -2 * hour, over),
      keep(:no_drink, 0, over),
    ]
    :eyes => [keep(:no_driving, over, over + 6 * hour)]
  }
}

// The way home is checked at the minute that it begins, which is enough only as long as this holds.
claim every test: Test {
  every line in test.lines() {
    if line.rule is :limit(limit) and limit.topic == :travel { line.from == test.length }
  }
}

// What a test leaves behind, which can spoil a later one.
pub table Trace | label: Str {
  barium        | "barium"
  dye           | "contrast dye"
  sedation      | "sedation"
  gas           | "a camera in the gut"
  exertion      | "hard exercise"
  drops         | "eye drops"
}

pub table leaves(test: Test, trace: Trace) -> Bool {
  :barium                      | :barium           => true
  :ct                          | :dye              => true
  :gastroscopy or :colonoscopy | :sedation or :gas => true
  :treadmill                   | :exertion         => true
  :eyes                        | :drops            => true
  _                            | _                 => false
}

// A leaflet's warning that its test has to wait this long after another test has left `trace`.
pub data Caution { trace: Trace, wait: Offset, reason: Text }

fn wait(trace: Trace, minutes: Offset, reason: Str) -> Caution {
  Caution { trace, wait: minutes, reason }
}

pub fn Test.cautions(self) -> List<Caution> {
  match self {
    :blood => [
      wait(:barium, 10 * hour, "The barium drink breaks the fast"),
      wait(:dye, day, "Contrast dye can change blood results"),
      wait(:exertion, 12 * hour, "Hard exercise can change blood results"),
    ]
    :abdomen | :pelvis => [
      wait(:barium, 3 * day, "Barium in the gut blocks the sound waves"),
      wait(:gas, day, "The air that it leaves behind blocks the sound waves"),
    ]
    :ct => [wait(:barium, 7 * day, "Barium in the gut leaves streaks on the pictures")]
    :barium => [wait(:sedation, day, "Swallowing barium is not safe soon after sedation")]
    :bone => [
      wait(:barium, 7 * day, "Barium makes bones look denser than they are"),
      wait(:dye, 7 * day, "Contrast dye makes bones look denser than they are"),
    ]
    :gastroscopy => [
      wait(:barium, 3 * day, "Barium coats the stomach and hides it from the camera"),
      wait(:sedation, day, "One sedation has to wear off before the next"),
    ]
    :colonoscopy => [
      wait(:barium, 7 * day, "Barium coats the bowel and hides it from the camera"),
      wait(:sedation, day, "One sedation has to wear off before the next"),
    ]
    :treadmill => [
      wait(:sedation, day, "The treadmill is not safe soon after sedation"),
      wait(:drops, 6 * hour, "The treadmill is not safe with blurred sight"),
    ]
    :eyes => [wait(:sedation, day, "The sight tests need you fully alert")]
  }
}

// The medicines that a leaflet says to ask staff about. They're never named in a timed line.
pub table Medicine | label: Str {
  diabetes         | "insulin or tablets for diabetes"
  thinners         | "blood thinners"
  heart            | "heart or blood pressure medicines"
  water            | "water tablets"
  iron             | "iron tablets"
  calcium          | "calcium supplements"
  glaucoma         | "drops for glaucoma"
}

pub table mentions(test: Test, medicine: Medicine) -> Bool {
  :pelvis or :bone or :eyes    | :diabetes => false
  _                            | :diabetes => true
  :gastroscopy or :colonoscopy | :thinners => true
  :treadmill                   | :heart    => true
  :pelvis or :colonoscopy      | :water    => true
  :colonoscopy                 | :iron     => true
  :bone                        | :calcium  => true
  :eyes                        | :glaucoma => true
  _                            | _         => false
}
