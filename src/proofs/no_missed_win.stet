// Why the search misses no capture. Take any plan at all. On each morning, the frontier has a
// course that leaves the boats where that plan does, and shades no island that the plan has
// cleared. So when that plan has cleared every island, a course has too.
//
// This direction needs a course to shade only islands that the crown could reach, and
// no_false_win.stet needs it to shade all of them. Both files begin with the same four steps, whose
// names have `only` here and `all` there.
part of solver

// On this morning, the crown could be on every island that's shaded.
spec fn shades_only_reachable(shade: Shade, other: Voyage, day: Int) -> Bool {
  every island in 0..64 {
    if has_bit(shade, island) { could_reach(other, day, island) }
  }
}

// Every landing that's listed for this night is a legal hop.
spec fn lists_only_hops(landings: [Shade], sea: Archipelago, day: Int) -> Bool {
  0 <= day < sea.winds.size and every from in 0..landings.size {
    every to in 0..64 {
      if has_bit(landings[from], to) { is_hop(sea.chart, sea.winds[day], from, to) }
    }
  }
}

proof fn blows_only_landings(landings: [Shade], shade: Shade, to: Island) {
  claim if has_bit(blown_from(landings, shade), to) {
    any from in 0..landings.size { has_bit(shade, from) and has_bit(landings[from], to) }
  }

  if landings.size > 0 {
    blows_only_landings(landings[..landings.size - 1], shade, to)
  }
}

// A shading that's no worse than the other voyage's stays so, if the boats make the same search.
proof fn shades_only_overnight(
  shade: Shade,
  rival: Shade,
  other: Voyage,
  day: Size,
  landings: [Shade],
) {
  require day < other.plan.size, lists_only_hops(landings, other.sea, day)
  require shades_only_reachable(shade, other, day),
    is_within(rival, after_day(shade, other.plan[day], landings))
  claim shades_only_reachable(rival, other, day + 1)

  to = other.plan[day]
  missed = shade & ~(bit(to.first) | bit(to.second))

  prove every island in 0..64 {
    if has_bit(rival, island) { could_reach(other, day + 1, island) }
  } by {
    blows_only_landings(landings, missed, island)
  }
}

// On this morning, some course is at least as well placed as the other voyage.
spec fn keeps_up(frontier: Frontier, other: Voyage, day: Int) -> Bool {
  frontier.get(moorings(other.sea.harbor, other.plan, day)) is some(courses)
    and any course in courses { shades_only_reachable(course.shade, other, day) }
}

spec fn has_winner(frontier: Frontier) -> Bool {
  any _, courses in frontier { courses.any(course => course.shade == 0) }
}

// One of the rivals leaves this shading, or only a part of it.
spec fn matches(rivals: [Course], shade: Shade) -> Bool {
  any rival in rivals { is_within(rival.shade, shade) }
}

spec fn covers(frontier: Frontier, boats: Boats, shade: Shade) -> Bool {
  frontier.get(boats) is some(rivals) and matches(rivals, shade)
}

// A course may have been dropped, but only for one that's at least as good.
spec fn loses_nothing(before: Frontier, after: Frontier) -> Bool {
  every boats: Boats {
    every shade: Shade {
      if covers(before, boats, shade) { covers(after, boats, shade) }
    }
  }
}

// The next frontier does at least as well as each of the courses would by sailing to `to`.
spec fn has_tried(next: Frontier, courses: [Course], to: Boats, landings: [Shade]) -> Bool {
  every course in courses { covers(next, to, after_day(course.shade, to, landings)) }
}

proof fn wins_in_time(frontier: Frontier, capture: Voyage) {
  require is_sure_capture(capture)
  claim if keeps_up(frontier, capture, capture.plan.size) { has_winner(frontier) }

  crown.capture_leaves_nowhere(capture)
}

// The other voyage's day is legal, so it's one of those that were tried.
proof fn keeps_up_overnight(
  frontier: Frontier,
  next: Frontier,
  other: Voyage,
  day: Size,
  landings: [Shade],
) {
  require day < other.plan.size,
    lists_only_hops(landings, other.sea, day),
    keeps_up(frontier, other, day)
  require every from, courses in frontier {
    every to: Boats {
      if is_days_sail(other.sea.chart, from, to) { has_tried(next, courses, to, landings) }
    }
  }

  claim keeps_up(next, other, day + 1)

  from = moorings(other.sea.harbor, other.plan, day)
  to = other.plan[day]
  if frontier.get(from) is some(courses)
      and courses.first_where(course => shades_only_reachable(course.shade, other, day))
        is some(course) {
    if next.get(to) is some(rivals)
        and rivals.first_where(
          rival => is_within(rival.shade, after_day(course.shade, to, landings))
        ) is some(rival) {
      shades_only_overnight(course.shade, rival.shade, other, day, landings)
    }
  }
}
