// Where the crown could be after the days that have been planned.
import ./chart { Chart, Island, Wind, is_hop }
import ./voyage { Boats, Voyage }

// A trail has the crown's island on each morning, starting with the first. It's an escape if the
// crown is missed on each day before the last, and makes a legal hop on each night.
pub spec fn is_escape(sailed: Voyage, trail: [Island]) -> Bool {
  1 <= trail.size <= sailed.plan.size + 1
    and 0 <= trail[0] < sailed.sea.chart.spots.size
    and every day in 0..trail.size - 1 { slips_away(sailed, day, trail[day], trail[day + 1]) }
}

spec fn slips_away(sailed: Voyage, day: Int, from: Island, to: Island) -> Bool {
  0 <= day < sailed.plan.size
    and from != sailed.plan[day].first
    and from != sailed.plan[day].second
    and is_hop(sailed.sea.chart, sailed.sea.winds[day], from, to)
}

// This is the proofs' link between trails and shading, which is worked out a night at a time.
spec fn could_reach(sailed: Voyage, day: Int, island: Island) -> Bool {
  0 <= island < sailed.sea.chart.spots.size
    and (day <= 0 or any from in 0..sailed.sea.chart.spots.size {
      could_reach(sailed, day - 1, from) and slips_away(sailed, day - 1, from, island)
    })
}

// Returns the islands where the crown could be on the morning after the plan's last day.
pub fn shaded(sailed: Voyage) -> List<Island> {
  // Wherever the crown could have got to without being found is shaded.
  claim every trail: [Island] {
    if trail.size == sailed.plan.size + 1 and is_escape(sailed, trail) {
      result.has(trail[sailed.plan.size])
    }
  } by {
    escapes_are_reached(sailed, trail, sailed.plan.size)
  }

  shaded_on(sailed, sailed.plan.size)
}

proof fn escapes_are_reached(sailed: Voyage, trail: [Island], day: Int) {
  claim if is_escape(sailed, trail) and 0 <= day < trail.size {
    could_reach(sailed, day, trail[day])
  }

  if day > 0 { escapes_are_reached(sailed, trail, day - 1) }
}

// Returns the islands where the crown could be on the morning of this day.
pub fn shaded_on(sailed: Voyage, day: Size) -> List<Island> {
  require day <= sailed.plan.size
  claim every island: Island { result.has(island) == could_reach(sailed, day, island) }

  var shade = sailed.sea.chart.islands()
  for past in 0..day {
    invariant every island: Island { shade.has(island) == could_reach(sailed, past, island) }

    shade = next_morning(sailed, past, shade)
  }

  shade
}

fn next_morning(sailed: Voyage, day: Size, shade: [Island]) -> List<Island> {
  require day < sailed.plan.size
  claim every to: Island {
    result.has(to) == any from in shade { slips_away(sailed, day, from, to) }
  }

  sea = sailed.sea
  missed = shade.filter(island => not sailed.plan[day].are_at(island))
  sea.chart.islands().filter(to => missed.any(from => sea.chart.can_hop(sea.winds[day], from, to)))
}

pub fn is_caught(sailed: Voyage) -> Bool {
  // A win takes no luck: however the crown hops, it doesn't escape.
  claim if result {
    every trail: [Island] {
      if trail.size == sailed.plan.size + 1 { not is_escape(sailed, trail) }
    }
  }

  shaded(sailed).is_empty()
}
