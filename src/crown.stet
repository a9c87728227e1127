// Where the crown could be after the days that have been planned.
import ./chart { Chart, Island, Wind, is_hop }
import ./voyage { Archipelago, Boats, Voyage }

// A trail has the crown's island on each morning, starting with the first. It's an escape if the
// crown is missed on each day before the last, and makes a legal hop on each night.
pub spec fn is_escape(sailed: Voyage, trail: [Island]) -> Bool {
  1 <= trail.size <= sailed.plan.size + 1
    and 0 <= trail[0] < sailed.sea.chart.spots.size
    and every day in 0..trail.size - 1 { slips_away(sailed, day, trail[day], trail[day + 1]) }
}

// The trail gets past every day of the plan, and ends at this island.
pub spec fn escapes_to(sailed: Voyage, trail: [Island], island: Island) -> Bool {
  trail.size == sailed.plan.size + 1
    and is_escape(sailed, trail)
    and trail[sailed.plan.size] == island
}

pub spec fn is_sure_capture(sailed: Voyage) -> Bool {
  every trail: [Island] {
    if trail.size == sailed.plan.size + 1 { not is_escape(sailed, trail) }
  }
}

// Some legal plan begins with these days, and is a sure capture within the days allowed.
pub spec fn can_win_after(sea: Archipelago, days: [Boats]) -> Bool {
  any capture: Voyage { capture.begins_with(sea, days) and is_sure_capture(capture) }
}

spec fn slips_away(sailed: Voyage, day: Int, from: Island, to: Island) -> Bool {
  0 <= day < sailed.plan.size
    and from != sailed.plan[day].first
    and from != sailed.plan[day].second
    and is_hop(sailed.sea.chart, sailed.sea.winds[day], from, to)
}

// This is the proofs' link between trails and shading, which is worked out a night at a time.
pub spec fn could_reach(sailed: Voyage, day: Int, island: Island) -> Bool {
  0 <= island < sailed.sea.chart.spots.size
    and (day <= 0 or any from in 0..sailed.sea.chart.spots.size {
      could_reach(sailed, day - 1, from) and slips_away(sailed, day - 1, from, island)
    })
}

// Returns the islands where the crown could be on the morning after the plan's last day.
pub fn shaded(sailed: Voyage) -> List<Island> {
  // Wherever the crown could have got to without being found is shaded.
  claim every trail: [Island] {
    if trail.size == sailed.plan.size + 1 and is_escape(sailed, trail) {
      result.has(trail[sailed.plan.size])
    }
  } by {
    escapes_are_reached(sailed, trail, sailed.plan.size)
  }

  shaded_on(sailed, sailed.plan.size)
}

pub proof fn escapes_are_reached(sailed: Voyage, trail: [Island], day: Int) {
  claim if is_escape(sailed, trail) and 0 <= day < trail.size {
    could_reach(sailed, day, trail[day])
  }

  if day > 0 { escapes_are_reached(sailed, trail, day - 1) }
}

// Returns the islands where the crown could be on the morning of this day.
pub fn shaded_on(sailed: Voyage, day: Size) -> List<Island> {
  require day <= sailed.plan.size
  claim every island: Island { result.has(island) == could_reach(sailed, day, island) }

  var shade = sailed.sea.chart.islands()
  for past in 0..day {
    invariant every island: Island { shade.has(island) == could_reach(sailed, past, island) }

    shade = next_morning(sailed, past, shade)
  }

  shade
}

fn next_morning(sailed: Voyage, day: Size, shade: [Island]) -> List<Island> {
  require day < sailed.plan.size
  claim every to: Island {
    result.has(to) == any from in shade { slips_away(sailed, day, from, to) }
  }

  sailed.sea.chart.islands().filter(to => shade.any(from => can_slip(sailed, day, from, to)))
}

fn can_slip(sailed: Voyage, day: Size, from: Island, to: Island) -> Bool {
  require day < sailed.plan.size
  claim result == slips_away(sailed, day, from, to)

  not sailed.plan[day].are_at(from) and sailed.sea.chart.can_hop(sailed.sea.winds[day], from, to)
}

// Returns one way for the crown to slip past the whole plan and end up at this shaded island.
pub fn escape_to(sailed: Voyage, island: Island) -> List<Island> {
  require shaded(sailed).has(island)

  // No island is shaded needlessly. With the claim of `shaded`, this makes the shading exact.
  claim escapes_to(sailed, result, island)
  claim never panics
  claim terminates

  // Work backward, since each shaded island was reached from one that was shaded the day before.
  days = sailed.plan.size
  var trail = List.filled(days + 1, island)
  for day in reverse 0..days {
    invariant trail.size == days + 1 and trail[days] == island

    // The part that is filled in starts at a shaded island, so it can always be extended.
    invariant could_reach(sailed, day, trail[day])
    invariant every later in day..days { slips_away(sailed, later, trail[later], trail[later + 1]) }

    trail[day] = origin(sailed, day, trail[day + 1])
  }

  trail
}

// Returns an island where the crown could have hidden on this day, and then hopped to `to`.
fn origin(sailed: Voyage, day: Size, to: Island) -> Island {
  proved require could_reach(sailed, day + 1, to)
  claim could_reach(sailed, day, result) and slips_away(sailed, day, result, to)

  origins = shaded_on(sailed, day).filter(from => can_slip(sailed, day, from, to))
  origins[0]
}

// Returns a way for the crown to slip past the whole plan, if there is one.
pub fn escape(sailed: Voyage) -> List<Island>? {
  claim if result is some(trail) {
    trail.size == sailed.plan.size + 1 and is_escape(sailed, trail)
  }

  claim if result is none { is_sure_capture(sailed) }
  claim (result is none) == shaded(sailed).is_empty()

  escape_to(sailed, try shaded(sailed).first())
}

pub fn is_caught(sailed: Voyage) -> Bool {
  // A win takes no luck: however the crown hops, it doesn't escape.
  claim result == is_sure_capture(sailed)

  escape(sailed) is none
}

// Where the crown could be on a morning doesn't depend on the days that follow it.
pub proof fn later_days_change_nothing(sailed: Voyage, longer: Voyage, day: Int) {
  require longer.begins_with(sailed.sea, sailed.plan), day <= sailed.plan.size
  claim every island: Island {
    could_reach(longer, day, island) == could_reach(sailed, day, island)
  }

  if day > 0 { later_days_change_nothing(sailed, longer, day - 1) }
}

pub proof fn capture_leaves_nowhere(sailed: Voyage) {
  require is_sure_capture(sailed)
  claim every island: Island { not could_reach(sailed, sailed.plan.size, island) }

  prove every island: Island { not could_reach(sailed, sailed.plan.size, island) } by {
    if could_reach(sailed, sailed.plan.size, island) {
      trail = trail_to(sailed, sailed.plan.size, island)
      prove trail.size == sailed.plan.size + 1 and is_escape(sailed, trail)
    }
  }
}

// A trail that brings the crown to an island that it could reach.
spec fn trail_to(sailed: Voyage, day: Int, island: Island) -> [Island] {
  claim if 0 <= day <= sailed.plan.size and could_reach(sailed, day, island) {
    result.size == day + 1 and result[day] == island and is_escape(sailed, result)
  }

  if day <= 0 { return [island] }
  from = range_list(0, sailed.sea.chart.spots.size).first_where(
    from => could_reach(sailed, day - 1, from) and slips_away(sailed, day - 1, from, island)
  ) else return []
  trail_to(sailed, day - 1, from) + [island]
}

// The wind alone never wins: a plan wins only by searching all that was shaded on its last morning.
pub proof fn crown_is_never_lost_at_sea(sailed: Voyage, island: Island) {
  require sailed.plan.size > 0

  spec last = sailed.plan.size - 1
  claim if is_caught(sailed) and shaded_on(sailed, last).has(island) {
    sailed.plan[last].are_at(island)
  }

  if sailed.sea.chart.has(island) {
    landing = sailed.sea.chart.landings(sailed.sea.winds[last], island)[0]
    prove if could_reach(sailed, last, island) and slips_away(sailed, last, island, landing) {
      could_reach(sailed, last + 1, landing)
    }
  }
}
