import ./samples { a, b, c, d, e, small_chart }

test "a passage leads both ways" {
  expect small_chart().neighbors(b) == [a, c, d]
  expect small_chart().neighbors(e) == [c]
}

test "the crown may take any passage that leads downwind" {
  expect small_chart().landings(:west, b) == [a, d]
  expect small_chart().landings(:east, b) == [c]
  expect small_chart().landings(:north, d) == [a, b]
}

test "a passage that lies across the wind doesn't lead downwind" {
  expect small_chart().landings(:south, b) == [d]
}

test "where no passage leads downwind, the crown may take any" {
  expect small_chart().landings(:north, b) == [a, c, d]
  expect small_chart().landings(each(Wind.all), e) == [c]
}
