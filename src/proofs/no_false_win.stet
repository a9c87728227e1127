// Why a plan that the search finds is a sure capture. Each course is made of legal days, and its
// shading holds every island where the crown could be after them. So one that shades nothing wins.
//
// This direction needs a course to shade all the islands that the crown could reach, and
// no_missed_win.stet needs it to shade only those. Both files begin with the same four steps, whose
// names have `all` here and `only` there.
part of solver

// On this morning, every island where the crown could be is shaded.
spec fn shades_all_reachable(shade: Shade, other: Voyage, day: Int) -> Bool {
  every island: Island {
    if could_reach(other, day, island) { has_bit(shade, island) }
  }
}

// Every legal hop on this night is listed as a landing.
spec fn lists_all_hops(landings: [Shade], sea: Archipelago, day: Int) -> Bool {
  0 <= day < sea.winds.size
    and landings.size == sea.chart.spots.size
    and every from in 0..landings.size {
      every to: Island {
        if is_hop(sea.chart, sea.winds[day], from, to) { has_bit(landings[from], to) }
      }
    }
}

proof fn blows_all_landings(landings: [Shade], shade: Shade, to: Island) {
  claim every from in 0..landings.size {
    if has_bit(shade, from) and has_bit(landings[from], to) {
      has_bit(blown_from(landings, shade), to)
    }
  }

  if landings.size > 0 { blows_all_landings(landings[..landings.size - 1], shade, to) }
}

// A shading that holds the other voyage's crown still does, if the boats make the same search.
proof fn shades_all_overnight(shade: Shade, other: Voyage, day: Size, landings: [Shade]) {
  require day < other.plan.size,
    lists_all_hops(landings, other.sea, day),
    shades_all_reachable(shade, other, day)
  claim shades_all_reachable(after_day(shade, other.plan[day], landings), other, day + 1)

  to = other.plan[day]
  missed = shade & ~(bit(to.first) | bit(to.second))
  prove every island: Island {
    if could_reach(other, day + 1, island) { has_bit(blown_from(landings, missed), island) }
  } by {
    blows_all_landings(landings, missed, island)
  }
}

// After this plan, the crown can only be on an island of this shading.
spec fn holds_crown(shade: Shade, sea: Archipelago, plan: [Boats]) -> Bool {
  every other: Voyage {
    if other.begins_with(sea, plan) { shades_all_reachable(shade, other, plan.size) }
  }
}

// The course can be sailed after the plan so far, leaves the boats here, and hasn't lost the crown.
spec fn sails_and_holds_crown(course: Course, sailed: Voyage, boats: Boats) -> Bool {
  plan = sailed.plan + course.days
  sailed.allows(course.days)
    and moorings(sailed.sea.harbor, plan, plan.size) == boats
    and holds_crown(course.shade, sailed.sea, plan)
}

spec fn all_sail_and_hold_crown(frontier: Frontier, sailed: Voyage) -> Bool {
  every boats, courses in frontier {
    every course in courses { sails_and_holds_crown(course, sailed, boats) }
  }
}

// The days can be sailed after the plan so far, and leave the crown nowhere to be.
spec fn is_winning(days: [Boats], sailed: Voyage) -> Bool {
  sailed.allows(days) and holds_crown(0, sailed.sea, sailed.plan + days)
}

spec fn all_on_chart(frontier: Frontier, waters: Chart) -> Bool {
  every boats, _ in frontier { waters.has(boats.first) and waters.has(boats.second) }
}

spec fn is_listed(frontier: Frontier, boats: Boats, course: Course) -> Bool {
  frontier.get(boats) is some(courses) and courses.has(course)
}

// The longer course is the other, and then a day on which the boats search `to`.
spec fn follows(longer: Course, course: Course, to: Boats, landings: [Shade]) -> Bool {
  longer.days == course.days + [to] and longer.shade == after_day(course.shade, to, landings)
}

spec fn follows_one(longer: Course, courses: [Course], to: Boats, landings: [Shade]) -> Bool {
  any course in courses { follows(longer, course, to, landings) }
}

// Each course of the next frontier is a day's sail on from one of this frontier's.
spec fn all_follow(next: Frontier, frontier: Frontier, waters: Chart, landings: [Shade]) -> Bool {
  every to, rivals in next {
    every rival in rivals {
      any from, courses in frontier {
        is_days_sail(waters, from, to) and follows_one(rival, courses, to, landings)
      }
    }
  }
}

proof fn start_holds_crown(sailed: Voyage, start: Course) {
  require start.days.is_empty(), shades_all_reachable(start.shade, sailed, sailed.plan.size)
  claim sails_and_holds_crown(start, sailed, sailed.boats())

  prove every other: Voyage {
    if other.begins_with(sailed.sea, sailed.plan) {
      shades_all_reachable(start.shade, other, sailed.plan.size)
    }
  } by {
    crown.later_days_change_nothing(sailed, other, sailed.plan.size)
  }
}

proof fn holds_crown_overnight(
  course: Course,
  longer: Course,
  sailed: Voyage,
  from: Boats,
  to: Boats,
  day: Size,
  landings: [Shade],
) {
  require day == sailed.plan.size + course.days.size, lists_all_hops(landings, sailed.sea, day)
  require sails_and_holds_crown(course, sailed, from),
    is_days_sail(sailed.sea.chart, from, to),
    follows(longer, course, to, landings)
  claim sails_and_holds_crown(longer, sailed, to)

  prove every other: Voyage {
    if other.begins_with(sailed.sea, sailed.plan + longer.days) {
      shades_all_reachable(longer.shade, other, day + 1)
    }
  } by {
    shades_all_overnight(course.shade, other, day, landings)
  }
}

proof fn all_hold_crown_overnight(
  frontier: Frontier,
  next: Frontier,
  sailed: Voyage,
  day: Size,
  landings: [Shade],
) {
  require all_take(frontier, day - sailed.plan.size), lists_all_hops(landings, sailed.sea, day)
  require all_sail_and_hold_crown(frontier, sailed),
    all_follow(next, frontier, sailed.sea.chart, landings)
  claim all_sail_and_hold_crown(next, sailed)

  prove every to, rivals in next {
    every rival in rivals {
      every from, courses in frontier {
        every course in courses {
          if is_days_sail(sailed.sea.chart, from, to) and follows(rival, course, to, landings) {
            sails_and_holds_crown(rival, sailed, to)
          }
        }
      }
    }
  } by {
    holds_crown_overnight(course, rival, sailed, from, to, day, landings)
  }
}

proof fn empty_shade_wins(sailed: Voyage) {
  require holds_crown(0, sailed.sea, sailed.plan)
  claim is_sure_capture(sailed)

  prove every trail: [Island] {
    if trail.size == sailed.plan.size + 1 { not crown.is_escape(sailed, trail) }
  } by {
    crown.escapes_are_reached(sailed, trail, sailed.plan.size)
  }
}
