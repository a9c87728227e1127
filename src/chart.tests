import ./samples { a, b, c, d, e, small_chart }

test "a passage leads both ways" {
  expect small_chart().neighbors(b) == [a, c, d]
  expect small_chart().neighbors(e) == [c]
}

test "the crown may take any passage that leads downwind" {
  expect small_chart().landings(:west, b) == [a, d]
  expect small_chart().landings(:east, b) == [c]
  expect small_chart().landings(:north, d) == [a, b]
}

test "a passage that lies across the wind doesn't lead downwind" {
  expect small_chart().landings(:south, b) == [d]
}

test "where no passage leads downwind, the crown may take any" {
  expect small_chart().landings(:north, b) == [a, c, d]
  expect small_chart().landings(each(Wind.all), e) == [c]
}

// The claims take these directions as given, so all eight points of the compass are tried here.
test "a wind blows straight or on a slant, and never across or against itself" {
  compass = [["nw", "n", "ne"], ["w", "here", "e"], ["sw", "s", "se"]]
  (wind, points) = each(
    (Wind.north, "nw n ne"),
    (Wind.east, "ne e se"),
    (Wind.south, "sw s se"),
    (Wind.west, "nw w sw"),
  )
  to = Spot { east: each(0..3), south: each(0..3) }
  expect wind.blows_toward(Spot { east: 1, south: 1 }, to)
    == points.words().has(compass[to.south][to.east])
}
