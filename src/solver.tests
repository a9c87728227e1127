import random
import ./chart { Chart, Spot, Wind }
import ./samples { a, b, c, small_voyage }

test "the solver finds the quickest capture" {
  expect finish(small_voyage([]))?.plan.size == 2
  expect finish(small_voyage([(a, c)])) == small_voyage([(a, c), (b, c)])
}

test "a plan that has already won needs no more days" {
  won = small_voyage([(a, c), (b, c)])
  expect finish(won) == won
}

test "the solver gives up when too many days were wasted" {
  expect finish(small_voyage([(a, a), (a, a)])) is none
  expect finish(small_voyage([(a, a), (a, a), (a, a)])) is none
}

// Tries every plan, with no pruning and no bits, and returns the length of the shortest that wins.
fn fewest_days(sailed: Voyage) -> Int? {
  if crown.shaded(sailed).is_empty() { return sailed.plan.size }
  if sailed.days_left() == 0 { return none }
  var lengths = List<Int>(), longer = copy sailed
  for first in sailed.sea.chart.islands() {
    for second in sailed.sea.chart.islands() {
      longer.sail(Boats { first, second }) catch _ { continue }
      if fewest_days(longer) is some(days) { lengths.push(days) }
      longer.rewind(sailed.plan.size)
    }
  }

  lengths.min()
}

// Up to eight islands, which may lie anywhere, even on top of each other, and up to four days.
fn scrambled_voyage(seed: Int) -> Voyage {
  var rng = random.new(seed)
  count = rng.between(2, 8)
  spots = List.filled_by(count, _ => Spot { east: rng.below(4), south: rng.below(4) })
  var passages = List<chart.Passage>()
  for island in 1..count {
    passages.push((rng.below(island), island))
    if rng.chance(0.3) { passages.push((island, rng.below(island))) }
  }

  waters = Chart { spots, passages }
  days = rng.between(1, 4)
  winds = List.filled_by(days, _ => Wind.all[rng.below(4)])
  Voyage.new(Archipelago { chart: waters, harbor: rng.below(waters.spots.size), winds })
}

test "the solver agrees with trying every plan" {
  set_time_limit(120s)
  for seed in 0..200 {
    start = scrambled_voyage(seed)
    expect (seed, finish(start).map(won => Int(won.plan.size))) == (seed, fewest_days(start))
  }
}
