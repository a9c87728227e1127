// The terms that both directions of the solver's proof use.
part of solver

// Every course has added this many days to the plan.
spec fn all_take(frontier: Frontier, days: Int) -> Bool {
  every _, courses in frontier { courses.all(course => course.days.size == days) }
}

// The shading that's left once the boats have searched `to`, and the wind has blown.
spec fn after_day(shade: Shade, to: Boats, landings: [Shade]) -> Shade {
  blown_from(landings, shade & ~(bit(to.first) | bit(to.second)))
}

spec fn bit(island: Island) -> Shade {
  if 0 <= island < 64 { u64(1) <<% island } else { 0 }
}

spec fn blown_from(landings: [Shade], shade: Shade) -> Shade {
  last = landings.last() else return 0
  earlier = blown_from(landings[..landings.size - 1], shade)
  if has_bit(shade, landings.size - 1) { earlier | last } else { earlier }
}
