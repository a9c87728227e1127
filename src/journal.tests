import ./samples { voyage_in }

// Records each step in archipelago 1, and returns the listing's first line.
fn first_line(steps: [(Help, Str)]) -> Text {
  var book = Journal.new()
  for (asked, plan) in steps { book.record(1, asked, voyage_in(1, plan)) }
  book.listing().lines()[0]
}

test "help is the most that was asked for, and outlasts the plan" {
  expect first_line([(:unaided, "ed")]) == "Archipelago 1: 1 of 3 days planned unaided"
  expect first_line([(:hint, "ed"), (:unaided, "")])
    == "Archipelago 1: 0 of 3 days planned with hints"
  expect first_line([(:hint, ""), (:answer, ""), (:hint, "ed cd cf")])
    == "Archipelago 1: 3 of 3 days planned with the answer"
}

test "nothing after the first win changes it or its help" {
  later = (each(Help.all), each("", "ed cd cf", "de dc da"))
  expect first_line([(:unaided, "ed cd ad"), later]) == "Archipelago 1: won unaided, ED CD AD"
}

test "an archipelago with nothing left to keep isn't listed" {
  expect first_line([(:unaided, "ed"), (:unaided, "")]) == "Won: 0. Unaided: 0."
}

test "the listing goes by rising number, and counts only wins" {
  var book = Journal.new()
  book.record(10, :unaided, voyage_in(10, "gg"))
  book.record(3, :answer, voyage_in(3, "ee be ae aa"))
  book.record(1, :unaided, voyage_in(1, "ed cd ad"))
  book.record(2, :hint, voyage_in(2, "bc gd"))
  expect book.listing() == """
    Archipelago 1: won unaided, ED CD AD
    Archipelago 2: 2 of 4 days planned with hints
    Archipelago 3: won with the answer, EE BE AE AA
    Archipelago 10: 1 of 7 days planned unaided
    Won: 2. Unaided: 1.
    """
}
