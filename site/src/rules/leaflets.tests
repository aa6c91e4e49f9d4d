test "a leaflet that restricts food sends people with diabetes to staff" {
  for test in Test.all {
    fasts = test.sample().lines().any(line => line.rule == :limit(:no_food))
    expect mentions(test, :diabetes) == fasts
  }
}

test "every trace that a test leaves can spoil some test, and each caution can come up" {
  for trace in Trace.all {
    expect Test.all.any(test => leaves(test, trace))
    expect Test.all.any(test => test.cautions().any(caution => caution.trace == trace))
  }
}

// In "do not drive or travel alone", the last word seems to let her drive with company.
test "a limit on driving says so in a clause that nothing softens" {
  limit = each(Limit.all.filter(it => forbids(it, :drive)))
  said = each(limit.label, wording(limit)).lower_ascii()
  clauses = said.replace(", and ", ".").replace(", do ", ".do ").split('.').list()
  on_driving = clauses.filter(it => it.starts_with("no driving") or it.starts_with("do not drive"))
  expect on_driving.size == 1
  expect not ["alone", "on your own", "unless", "without"].any(it => on_driving[0].contains(it))
  expect clauses.any(it => it.contains("alone")) == forbids(limit, :travel_alone)
}

fn summary(line: Line) -> Text {
  name: Text = match line.rule {
    :task(act) => act.name
    :limit(limit) => limit.name
  }

  "{name} {line.from}..{line.until}"
}

// The proofs take the leaflets as they find them, so a slip in one would show only here.
test "each leaflet's times, in minutes from its start" {
  expect Test.all.map(test => test.sample().lines().map(summary).join(", ")) == [
    "attend -10..15, no_food -600..15, water_only -600..15",
    "attend -10..30, no_food -360..30, clear_fluids -360..-120, no_drink -120..30",
    "attend -10..30, drink_water -90..-60, full_bladder -60..30",
    "attend -15..30, no_food -240..30, clear_fluids -240..30, drink_water -60..-30, drink_water 30..210",
    "attend -15..45, no_food -360..45, no_drink -360..45, drink_water 45..225",
    "attend -10..20",
    "attend -30..90, no_food -360..90, clear_fluids -360..-120, no_drink -120..90, escorted 90..1530",
    "attend -30..120, low_fibre -4320..-1440, no_food -1440..120, clear_fluids -1440..-120, drink_bowel_prep -1080..-1020, stay_home -1080..-900, drink_bowel_prep -300..-240, stay_home -300..-120, no_drink -120..120, escorted 120..1560",
    "attend -15..45, no_caffeine -1440..0, eat -180..-120, no_food -120..45, no_drink 0..45",
    "attend -15..90, no_driving 90..450",
  ]
}

fn waits(later: Test) -> Text {
  later.cautions()
    .flat_map(caution => {
      Test.all
        .filter(it => it != later and leaves(it, caution.trace))
        .map(it => "{it.name} {caution.wait / hour}")
    })
    .join(", ")
}

test "the hours that each test has to wait after another" {
  expect Test.all.map(waits) == [
    "barium 10, ct 24, treadmill 12",
    "barium 72, gastroscopy 24, colonoscopy 24",
    "barium 72, gastroscopy 24, colonoscopy 24",
    "barium 168",
    "gastroscopy 24, colonoscopy 24",
    "barium 168, ct 168",
    "barium 72, colonoscopy 24",
    "barium 168, gastroscopy 24",
    "gastroscopy 24, colonoscopy 24, eyes 6",
    "gastroscopy 24, colonoscopy 24",
  ]
}

table words_for(act: Act) -> List<Text> {
  :drink_caffeine => ["tea", "coffee", "cola", "energy drinks"]
  :drink_milk     => ["milk"]
  :drive          => ["drive"]
  :cycle          => ["cycle"]
  :travel_alone   => ["travel alone"]
  else            => []
}

// A stricter limit is shown in place of a looser one, so its own words have to do the work of both.
test "a limit's words name each drink and each way of travelling that it rules out" {
  leaves_only_water = [Limit.water_only, :no_drink]
  for limit in Limit.all.filter(it => not leaves_only_water.has(it)) {
    for act in Act.all {
      for name in words_for(act) {
        expect (limit, name, wording(limit).contains(name)) == (limit, name, forbids(limit, act))
      }
    }
  }
}

expect [50, 750, 1000, 1050, 1500, 1950, 2000].map(it => volume(it))
  == ["50 ml", "750 ml", "1 litre", "1.05 litres", "1.5 litres", "1.95 litres", "2 litres"]

test "whatever is timed from the end moves with the length, and nothing else does" {
  expect Leaflet { ..Test.ct.sample(), length: 2 * hour, check_in: 0 }.lines().map(summary) == [
    "attend 0..120",
    "no_food -240..120",
    "clear_fluids -240..120",
    "drink_water -60..-30",
    "drink_water 120..300",
  ]
}
