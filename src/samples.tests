// Hand-made values that the tests of several modules share.
import ./chart { Chart, Spot }
import ./voyage { Archipelago, Boats, Voyage }

pub const a = 0
pub const b = 1
pub const c = 2
pub const d = 3
pub const e = 4

//   A---B---C
//    \ /     \
//     D       E
pub fn small_chart() -> Chart {
  var small = Chart.new(Spot { east: 0, south: 0 }, Spot { east: 2, south: 0 })
  small.add_island(Spot { east: 4, south: 0 }, b)
  small.add_island(Spot { east: 1, south: 1 }, a)
  small.add_island(Spot { east: 5, south: 1 }, c)
  small.add_passage(b, d)
  small
}

// Three days on the small chart, starting from B.
pub fn small_voyage(plan: [(Int, Int)]) -> Voyage {
  sea = Archipelago { chart: small_chart(), harbor: b, winds: [:east, :north, :west] }
  var sailed = Voyage.new(sea)
  for (first, second) in plan { sailed.sail(Boats { first, second }) }
  sailed
}
