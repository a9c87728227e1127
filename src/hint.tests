import ./samples { a, b, c, small_voyage }

test "a hint gives the next day of a sure capture" {
  expect advice(small_voyage([(a, c)])) == "Try boat 1 at B and boat 2 at C."
}

test "a plan that can't win is told the day on which it went wrong" {
  expect advice(small_voyage([(a, c), (a, c), (a, c)]))
    == "The plan went wrong on day 2. Type undo 2 to go back."
}

test "a plan that has won needs no hint" {
  expect advice(small_voyage([(a, c), (b, c)])) == "You have already caught the crown."
}
