import ./helpers { adding }
import ./leaflets { Test }
import ./span { hour }

test "no sample has a gap" {
  for test in Test.all {
    expect Topic.all.flat_map(topic => gaps_in(test.sample().lines(), topic)) == []
  }
}

test "one free minute is a gap, and lines that end together make only one" {
  leaflet = adding(:bone, [
    (:limit(:no_food), :before(2 * hour - 1), :before(1)),
    (:limit(:low_fibre), :before(5 * hour), :before(2 * hour)),
    (:limit(:no_food), :before(3 * hour), :before(2 * hour)),
    (:limit(:no_food), :after(hour), :after(2 * hour)),
  ])

  expect gaps_in(leaflet.lines(), :food)
    == [Span { from: -2 * hour, until: -2 * hour + 1 }, Span { from: -1, until: 0 }]
  expect gaps_in(leaflet.lines(), :drink) == []
}

test "a limit that ends as the test starts leaves no gap, nor does one on another topic" {
  leaflet = adding(:bone, [
    (:limit(:no_drink), :before(hour), :before(0)),
    (:limit(:stay_home), :before(5 * hour), :before(2 * hour)),
  ])

  expect Topic.all.flat_map(topic => gaps_in(leaflet.lines(), topic)) == []
}
