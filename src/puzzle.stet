// Makes the numbered archipelagos. A number always gives the same one.
import random { Rng }
import ./chart { Chart, Island, Spot, Wind }
import ./crown { is_sure_capture }
import ./solver
import ./voyage { Archipelago, Voyage }

pub type Number = Int where it >= 1

// The puzzle's archipelago is the one that its answer sails in.
pub type Puzzle { pub readonly number: Number, pub readonly answer: Voyage }
  // Every archipelago has a sure capture within the days allowed.
  claim is_sure_capture(@answer)
  // Its quickest capture takes every day allowed.
  claim every capture: Voyage {
    if capture.sea == @answer.sea and is_sure_capture(capture) {
      capture.plan.size == @answer.sea.winds.size
    }
  }
  // The wind changes every night.
  claim never_repeats(@answer.sea.winds)

spec fn never_repeats(winds: [Wind]) -> Bool {
  every night in 1..winds.size { winds[night] != winds[night - 1] }
}

// `loops` is how many passages there are beyond those that it takes to connect the islands.
type Recipe { islands: Int, loops: Size, days: Size }

table recipe_for(number: Number) -> Recipe {
  1     => Recipe { islands: 6, loops: 1, days: 3 }
  2..=3 => Recipe { islands: 8, loops: 2, days: 4 }
  4..=6 => Recipe { islands: 10, loops: 3, days: 5 }
  7..=9 => Recipe { islands: 12, loops: 3, days: 6 }
  else  => Recipe { islands: 15, loops: 4, days: 7 }
}

// Islands lie on a grid of triangles, so passages never cross. These are the steps to the six spots
// around one.
const steps = [(2, 0), (-2, 0), (1, 1), (-1, 1), (1, -1), (-1, -1)]
const grid_columns = 14
const grid_rows = 4

// A passage between spots that haven't been numbered yet. The older spot comes first.
type Link = (Spot, Spot)

pub fn Puzzle.new(number: Number) -> Puzzle {
  claim result.number == number
  claim result.answer.sea.winds.size == days_allowed(number)

  recipe = recipe_for(number)
  var rng = random.new(number)
  loop {
    sea = Archipelago {
      chart: draw_chart(edit rng, recipe),
      harbor: rng.below(recipe.islands),
      winds: draw_winds(edit rng, recipe.days),
    }

    // An archipelago that leaves a day to spare is too easy.
    if solver.finish(Voyage.new(sea)) is some(answer) and answer.days_left() == 0 {
      return Puzzle { number, answer }
    }
  }
}

pub fn sea_of(number: Number) -> Archipelago { Puzzle.new(number).answer.sea }

// This is known without making the archipelago, which is slow.
pub fn days_allowed(number: Number) -> Size { recipe_for(number).days }

// Grows a chart outward from the middle of the grid, and then closes some loops.
fn draw_chart(edit rng: Rng, recipe: Recipe) -> Chart {
  var spots: List<Spot> = [Spot { east: 6, south: 1 }], links = List<Link>()
  while spots.size < recipe.islands {
    from = spots[rng.below(spots.size)]
    (east, south) = steps[rng.below(steps.size)]
    to = Spot { east: from.east + east, south: from.south + south }
    if 0 <= to.east < grid_columns and 0 <= to.south < grid_rows and not spots.has(to) {
      spots.push(to)
      links.push((from, to))
    }
  }

  links += rng.sample(unused_links(spots, links), recipe.loops)

  // In reading order, an island's letter is easy to find on the chart.
  spots.sort_by(spot => (spot.south, spot.east))
  passages = links.map(((from, to)) => (island_at(spots, from), island_at(spots, to)))
  Chart { spots, passages }
}

fn island_at(spots: [Spot], spot: Spot) -> Island {
  spots.find(spot) else panic("a link ends where there's no island")
}

fn unused_links(spots: [Spot], links: [Link]) -> List<Link> {
  var unused = List<Link>()
  for index, to in spots {
    for from in spots[..index] {
      is_adjacent = steps.has((to.east - from.east, to.south - from.south))
      if is_adjacent and not links.has((from, to)) { unused.push((from, to)) }
    }
  }

  unused
}

fn draw_winds(edit rng: Rng, nights: Size) -> List<Wind> {
  claim result.size == nights and never_repeats(result)

  var winds = List<Wind>()
  while winds.size < nights {
    wind = Wind.all[rng.below(Wind.all.size)]
    if winds.last() != wind { winds.push(wind) }
  }

  winds
}
