import crc

test "the archipelagos grow, up to fifteen islands and a week" {
  (number, islands, days) = each(
    (1, 6, 3),
    (2, 8, 4),
    (3, 8, 4),
    (4, 10, 5),
    (6, 10, 5),
    (7, 12, 6),
    (9, 12, 6),
    (10, 15, 7),
    (Int.max_value(), 15, 7),
  )
  answer = Puzzle.new(number).answer
  expect answer.sea.chart.spots.size == islands
  expect answer.sea.winds.size == days
  expect answer.plan.size == days
}

test "each number has an archipelago of its own" {
  expect Puzzle.new(2) == Puzzle.new(2)
  expect Puzzle.new(2).answer.sea != Puzzle.new(3).answer.sea
}

test "islands never overlap, and each passage joins adjacent spots, once" (number: Number) {
  var rng = random.new(number)
  drawn = draw_chart(edit rng, recipe_for(number))
  expect Set.of(drawn.spots).size == drawn.spots.size
  for (from, to) in drawn.passages {
    (start, end) = (drawn.spots[from], drawn.spots[to])
    expect ((start.east - end.east).abs(), (start.south - end.south).abs()) is (2, 0) | (1, 1)
    expect drawn.passages.count(other => other == (from, to) or other == (to, from)) == 1
  }
}

// Spells out all that makes up an archipelago: where each island lies, the passages, the harbor and
// the winds. The order in which the passages are listed doesn't matter to a player.
fn survey(number: Number) -> Text {
  sea = Puzzle.new(number).answer.sea
  spots = sea.chart.spots.map(spot => "{spot.east},{spot.south}")
  passages = sea.chart.passages.map(((from, to)) => "{min(from, to)}-{max(from, to)}").sorted()
  winds = sea.winds.map(wind => "{wind.name}")
  "{spots.join(" ")}\n{passages.join(" ")}\nharbor {sea.harbor}\n{winds.join(" ")}"
}

// Players share archipelagos by number. If this test or the next fails, the generator now deals
// different ones, so mend the generator and leave these values alone.
test "a number always gives the same archipelago" {
  expect survey(1).lines()
    == ["6,1 8,1 5,2 7,2 6,3 8,3", "0-2 0-3 1-3 2-4 3-5 4-5", "harbor 5", "north east north"]
  expect survey(10).lines() == [
    "3,0 5,0 7,0 9,0 2,1 4,1 6,1 8,1 10,1 12,1 1,2 3,2 5,2 7,2 2,3",
    "0-5 1-2 1-6 11-12 11-14 12-13 2-6 3-7 3-8 4-10 4-5 5-11 5-12 5-6 6-12 6-13 6-7 8-9",
    "harbor 13",
    "east north south west east north west",
  ]
}

fn checksum(first: Number, last: Number) -> u32 {
  crc.crc32(0, List.filled_by(last - first + 1, index => survey(first + index)).join("\n\n"))
}

// These cover every size of archipelago, and numbers that don't fit in 32 bits.
test checksum {
  2, 3                                 => 645548217
  4, 6                                 => 3765568617
  7, 9                                 => 2990921944
  11, 40                               => 2060961527
  1000, 1004                           => 3885530280
  4_294_967_295, 4_294_967_299         => 2450173493
  Int.max_value() - 4, Int.max_value() => 80517985
}
