import ./samples { a, b, c, d, e, small_voyage }

test "the boats start at the harbor, and each may stay or sail one passage" {
  expect small_voyage([]).boats() == Boats { first: b, second: b }
  expect small_voyage([(b, c), (d, e)]).boats() == Boats { first: d, second: e }
}

test "a boat can't sail two passages, or off the chart" {
  expect small_voyage([(e, b)]) fails :too_far(1, 1, 4)
  expect small_voyage([(a, c), (a, d)]) fails :too_far(2, 2, 3)
  expect small_voyage([(b, each(-1, 5))]) fails :too_far(2, 1, _)
}

test "a plan can't run past the days allowed" {
  var sailed = small_voyage([(b, b), (b, b), (b, b)])
  expect sailed.sail(sailed.boats()) fails :out_of_days
}

test "rewinding brings the boats back" {
  var sailed = small_voyage([(a, c), (d, e)])
  sailed.rewind(1)
  expect sailed == small_voyage([(a, c)])
}
