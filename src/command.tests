import ./samples { a, b, c }

test "a day is two letters, in either case, together or apart" {
  expect parse(each("a c", "AC", " a,C\t")) == :sail([Boats { first: a, second: c }])
}

test "a line may hold several days" {
  expect parse(each("ac bc", "A C, B C"))
    == :sail([Boats { first: a, second: c }, Boats { first: b, second: c }])
}

test "commands are words" {
  expect parse(each("", " ", "Chart")) == :chart
  expect parse(each("undo", "u", "undo 1")) == :undo(1)
  expect parse(each("undo 3", "u 3")) == :undo(3)
  expect parse("visit 12") == :visit(12)
  expect parse(each("journal", "Journal")) == :journal
  expect parse(each("help", "?")) == :help
  expect parse(each("QUIT", "q")) == :quit
}

test "change takes a day, and its islands written as for any day" {
  expect parse(each("change 2 a c", "CHANGE 2 AC", " Change 2, a,C\t"))
    == :change(2, Boats { first: a, second: c })
}

test "change needs a day's number, and exactly one pair of islands" {
  rest = each("", "1", "ac", "a c", "1 a", "1 a c b", "1 acb", "1 ac bc", "1 a 2", "1ac", "ac 1")
  expect parse("change {rest}") is none
}

test "half a day, or a mistyped word, isn't read as a search" {
  expect parse(each("a", "a b c", "a bc d", "udno", "a1", "é", "next please")) is none
}

test "a number has to be positive, and fit" {
  number = each("0", "-1", "x", "9223372036854775808")
  expect parse("{each("visit", "undo")} {number}") is none
  expect parse("change {number} a c") is none
}
