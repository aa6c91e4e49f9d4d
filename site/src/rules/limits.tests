// The proofs take this table as they find it, so a slip in it would show only here.
test "each limit's topic, and all that it rules out" {
  rows = Limit.all.map(limit => {
    acts = Act.all.filter(act => forbids(limit, act)).map(act => Text(act.name))
    "{limit.topic.name}, {limit.label}: {acts.join(" ")}"
  })

  expect rows == [
    "food, Low-fibre food only: eat_fibre",
    "food, No food: eat eat_fibre",
    "drink, No caffeine: drink_caffeine",
    "drink, Clear fluids only (no caffeine): drink_milk drink_caffeine",
    "drink, Water only: drink_squash drink_milk drink_caffeine drink_bowel_prep",
    "drink, Nothing to drink: drink_water drink_squash drink_milk drink_caffeine drink_bowel_prep",
    "toilet, Keep your bladder full: drink_bowel_prep use_toilet",
    "home, Stay at home: attend",
    "travel, No driving: drive cycle",
    "travel, No driving, and no travelling alone: drive cycle travel_alone",
  ]
}
