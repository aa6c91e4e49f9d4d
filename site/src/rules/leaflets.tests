test "a leaflet that restricts food sends people with diabetes to staff" {
  for test in Test.all {
    fasts = test.lines().any(line => line.rule == :limit(:no_food))
    expect mentions(test, :diabetes) == fasts
  }
}

test "every trace that a test leaves can spoil some test, and each caution can come up" {
  for trace in Trace.all {
    expect Test.all.any(test => leaves(test, trace))
    expect Test.all.any(test => test.cautions().any(caution => caution.trace == trace))
  }
}
