import ./samples { a, b, c }

test "a plan is spelled in capitals, with boat 1's island first" {
  plan = [Boats { first: c, second: a }, Boats { first: b, second: 25 }]
  expect spell_plan(plan, ",") == "CA,BZ"
}

test "every day is read back as it was spelled" {
  for first in 0..26 {
    for second in 0..26 {
      day = Boats { first, second }
      expect parse_day(spell_plan([day], "")) == day
    }
  }
}

test "nothing but two capitals is a day" {
  expect parse_day(each("", "A", "ABC", "A B", "aB", "Ab", "@A", "A[", "É")) is none
}
