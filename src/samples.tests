// Hand-made values that the tests of several modules share.
import ./chart { Chart, Spot }
import ./command
import ./puzzle { Number, Puzzle }
import ./voyage { Archipelago, Boats, Voyage }

pub const a = 0
pub const b = 1
pub const c = 2
pub const d = 3
pub const e = 4

//   A---B---C
//    \ /     \
//     D       E
pub fn small_chart() -> Chart {
  spots = [(0, 0), (2, 0), (4, 0), (1, 1), (5, 1)].map(((east, south)) => Spot { east, south })
  Chart { spots, passages: [(a, b), (b, c), (a, d), (b, d), (c, e)] }
}

// Three days on the small chart, starting from B.
pub fn small_voyage(plan: [(Int, Int)]) -> Voyage {
  sea = Archipelago { chart: small_chart(), harbor: b, winds: [:east, :north, :west] }
  var sailed = Voyage.new(sea)
  for (first, second) in plan { sailed.sail(Boats { first, second }) }
  sailed
}

// A plan in a numbered archipelago, as the player would type it.
pub fn voyage_in(number: Number, plan: Str) -> Voyage {
  var sailed = Voyage.new(Puzzle.new(number).answer.sea)
  if command.parse(plan) is some(:sail(days)) {
    for boats in days { sailed.sail(boats) }
  }

  sailed
}
