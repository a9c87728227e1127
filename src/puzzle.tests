test "the archipelagos grow, up to fifteen islands and a week" {
  (number, islands, days) = each(
    (1, 6, 3),
    (2, 8, 4),
    (3, 8, 4),
    (4, 10, 5),
    (6, 10, 5),
    (7, 12, 6),
    (9, 12, 6),
    (10, 15, 7),
    (Int.max_value(), 15, 7),
  )
  answer = Puzzle.new(number).answer
  expect answer.sea.chart.spots.size == islands
  expect answer.sea.winds.size == days
  expect answer.plan.size == days
}

test "each number has an archipelago of its own" {
  expect Puzzle.new(2) == Puzzle.new(2)
  expect Puzzle.new(2).answer.sea != Puzzle.new(3).answer.sea
}

test "islands never overlap, and each passage joins adjacent spots, once" (number: Number) {
  var rng = random.new(number)
  drawn = draw_chart(edit rng, recipe_for(number))
  expect Set.of(drawn.spots).size == drawn.spots.size
  for (from, to) in drawn.passages {
    (start, end) = (drawn.spots[from], drawn.spots[to])
    expect ((start.east - end.east).abs(), (start.south - end.south).abs()) is (2, 0) | (1, 1)
    expect drawn.passages.count(other => other == (from, to) or other == (to, from)) == 1
  }
}
