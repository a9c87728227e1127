import ./samples { a, b, c, d, e, small_voyage }

test "at first the crown could be anywhere" { expect shaded(small_voyage([])) == [a, b, c, d, e] }

test "the wind empties the islands that it doesn't blow to, and refills searched ones" {
  expect shaded(small_voyage([(b, b)])) == [b, c, d, e]
  expect shaded(small_voyage([(a, c)])) == [b, c]
  expect shaded(small_voyage([(a, c), (a, c)])) == [a, c, d]
}

test "the crown is caught when every shaded island is searched" {
  expect not is_caught(small_voyage([(a, c)]))
  expect is_caught(small_voyage([(a, c), (b, c)]))
}

test "the crown can pass a boat that sails the other way" {
  // It leaves B for A in the night, and the first boat then leaves A for B.
  expect shaded(small_voyage([(a, c), (a, c), (b, c)])) == [a, b, d]
}

test "an escape dodges each day's search" {
  expect escape_to(small_voyage([]), d) == [d]
  expect escape_to(small_voyage([(a, c), (a, c), (b, c)]), a) == [d, b, d, a]
}

test "only a plan that fails has an escape" {
  expect escape(small_voyage([(a, c), (b, c)])) is none
  expect escape(small_voyage([(a, c), (a, c)])) is some([3, 1, 0])
}
