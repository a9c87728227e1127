// Finds the quickest sure capture, by a breadth-first search over the boats and the shading.
part proofs/terms, proofs/no_missed_win, proofs/no_false_win

import ./chart { Chart, Island, is_hop }
import ./crown { could_reach, is_sure_capture }
import ./voyage { Archipelago, Boats, Voyage, is_days_sail, moorings }

// A set of islands, with one bit for each.
type Shade = u64

// The days that the search has added to a plan, and the shading that they leave.
type Course { days: List<Boats>, shade: Shade }

// Courses of the same length, grouped by where they leave the boats.
type Frontier = Map<Boats, List<Course>>

// The second voyage carries on from the first, and is a sure capture.
spec fn wins_from(sailed: Voyage, capture: Voyage) -> Bool {
  capture.begins_with(sailed.sea, sailed.plan) and is_sure_capture(capture)
}

// Extends a plan to a sure capture in as few days as possible, or returns none if the days that
// are left aren't enough.
pub fn finish(sailed: Voyage) -> Voyage? {
  require sailed.sea.chart.spots.size <= 64
  claim if result is some(finished) {
    is_sure_capture(finished)
      and finished.sea == sailed.sea
      and sailed.plan.is_prefix_of(finished.plan)
  }

  // If there's any way to win from here, one is found, and it's no slower.
  claim every capture: Voyage {
    if wins_from(sailed, capture) {
      result is some(finished) and finished.plan.size <= capture.plan.size
    }
  }

  // Asking for a plan never stops the game.
  claim never panics
  claim terminates

  days = try search(sailed)
  var finished = copy sailed
  for done, boats in days {
    invariant finished.sea == sailed.sea and finished.plan == sailed.plan + days[..done]

    finished.sail(boats) catch _ {
      // The search finds only legal days, so this is never reached.
      prove false
      panic("the search found an illegal day")
    }
  }

  proof empty_shade_wins(finished)
  finished
}

fn search(sailed: Voyage) -> List<Boats>? {
  proved require sailed.sea.chart.spots.size <= 64
  claim every capture: Voyage {
    if wins_from(sailed, capture) {
      result is some(days) and sailed.plan.size + days.size <= capture.plan.size
    }
  }

  claim if result is some(days) { is_winning(days, sailed) }

  start = Course { days: [], shade: shade_of(crown.shaded(sailed)) }
  proof start_holds_crown(sailed, start)
  proof voyage.boats_stay_on_chart(sailed, sailed.plan.size)
  var frontier: Frontier = Map()
  frontier[sailed.boats()] = [start]
  prove every capture: Voyage {
    if wins_from(sailed, capture) { keeps_up(frontier, capture, sailed.plan.size) }
  } by {
    crown.later_days_change_nothing(sailed, capture, sailed.plan.size)
  }

  for day in sailed.plan.size..sailed.sea.winds.size {
    invariant all_take(frontier, day - sailed.plan.size)
    invariant all_sail_and_hold_crown(frontier, sailed)
    invariant every capture: Voyage {
      if wins_from(sailed, capture) {
        day <= capture.plan.size and keeps_up(frontier, capture, day)
      }
    }

    if winning_days(frontier) is some(days) { return days }
    prove every capture: Voyage {
      if wins_from(sailed, capture) { day < capture.plan.size }
    } by {
      wins_in_time(frontier, capture)
    }

    frontier = next_day(sailed.sea, day, frontier)
  }

  prove every capture: Voyage {
    if wins_from(sailed, capture) { has_winner(frontier) }
  } by {
    wins_in_time(frontier, capture)
  }

  winning_days(frontier)
}

fn winning_days(frontier: Frontier) -> List<Boats>? {
  claim if has_winner(frontier) { result is not none }
  claim every length: Int {
    if result is some(days) and all_take(frontier, length) { days.size == length }
  }

  claim every sailed: Voyage {
    if result is some(days) and all_sail_and_hold_crown(frontier, sailed) {
      is_winning(days, sailed)
    }
  }

  for _, courses in frontier {
    if courses.first_where(course => course.shade == 0) is some(winner) { return winner.days }
  }

  none
}

fn next_day(sea: Archipelago, day: Size, frontier: Frontier) -> Frontier {
  proved require sea.chart.spots.size <= 64 and day < sea.winds.size
  proved require all_on_chart(frontier, sea.chart)
  claim all_on_chart(result, sea.chart)
  claim every other: Voyage {
    if other.sea == sea and day < other.plan.size and keeps_up(frontier, other, day) {
      keeps_up(result, other, day + 1)
    }
  }

  claim every length: Size {
    if all_take(frontier, length) { all_take(result, length + 1) }
  }

  claim every sailed: Voyage {
    if sailed.sea == sea
        and all_take(frontier, day - sailed.plan.size)
        and all_sail_and_hold_crown(frontier, sailed) {
      all_sail_and_hold_crown(result, sailed)
    }
  }

  waters = sea.chart
  landings = waters.islands().map(island => shade_of(waters.landings(sea.winds[day], island)))
  in_reach = waters.islands().map(island => waters.within_a_day(island))
  var next: Frontier = Map()
  for from, courses in frontier {
    invariant every done, earlier in frontier {
      _rest.has(done) or every to: Boats {
        if is_days_sail(waters, done, to) { has_tried(next, earlier, to, landings) }
      }
    }

    invariant all_follow(next, frontier, waters, landings)

    spec before = next
    fan_out(edit next, courses, in_reach[from.first], in_reach[from.second], landings)
    prove every to: Boats {
      if is_days_sail(waters, from, to) {
        in_reach[from.first].has(to.first) and in_reach[from.second].has(to.second)
      }
    }

    prove every _, earlier in frontier {
      every to: Boats {
        if has_tried(before, earlier, to, landings) { has_tried(next, earlier, to, landings) }
      }
    }
  }

  prove every other: Voyage {
    if other.sea == sea and day < other.plan.size and keeps_up(frontier, other, day) {
      keeps_up(next, other, day + 1)
    }
  } by {
    keeps_up_overnight(frontier, next, other, day, landings)
  }

  prove every sailed: Voyage {
    if sailed.sea == sea
        and all_take(frontier, day - sailed.plan.size)
        and all_sail_and_hold_crown(frontier, sailed) {
      all_sail_and_hold_crown(next, sailed)
    }
  } by {
    all_hold_crown_overnight(frontier, next, sailed, day, landings)
  }

  next
}

// Extends the courses by a day, with each of the first boat's choices and each of the second's.
fn fan_out(
  edit next: Frontier,
  courses: [Course],
  firsts: [Island],
  seconds: [Island],
  landings: [Shade],
) {
  proved require landings.size <= 64
  proved require every island in firsts + seconds { 0 <= island < 64 }
  claim loses_nothing(old next, next)
  claim every to: Boats {
    if firsts.has(to.first) and seconds.has(to.second) { has_tried(next, courses, to, landings) }
  }

  claim every length: Size {
    if all_take(old next, length + 1) and courses.all(course => course.days.size == length) {
      all_take(next, length + 1)
    }
  }

  claim every to, _ in next {
    (old next).has(to) or firsts.has(to.first) and seconds.has(to.second)
  }

  claim every to, rivals in next {
    every rival in rivals {
      is_listed(old next, to, rival)
        or firsts.has(to.first)
          and seconds.has(to.second)
          and follows_one(rival, courses, to, landings)
    }
  }

  for first in firsts {
    spec before = next
    for second_at, second in seconds {
      invariant loses_nothing(before, next)
      invariant every done: Boats {
        if done.first == first and seconds[..second_at].has(done.second) {
          has_tried(next, courses, done, landings)
        }
      }

      to = Boats { first, second }
      keep_best(edit next.get_or_insert(to, []), courses, to, landings)
    }
  }
}

// Extends the courses by a day on which the boats search `to`, and adds the best to the rivals that
// end there already.
fn keep_best(edit rivals: List<Course>, courses: [Course], to: Boats, landings: [Shade]) {
  proved require landings.size <= 64 and 0 <= to.first < 64 and 0 <= to.second < 64
  claim every shade: Shade {
    if matches(old rivals, shade) { matches(rivals, shade) }
  }

  claim every course in courses { matches(rivals, after_day(course.shade, to, landings)) }
  claim every rival in rivals {
    (old rivals).has(rival) or follows_one(rival, courses, to, landings)
  }

  searched = shade_of([to.first, to.second])
  prove searched == bit(to.first) | bit(to.second)
  for done, course in courses {
    invariant every earlier in courses[..done] {
      matches(rivals, after_day(earlier.shade, to, landings))
    }

    shade = blow(landings, course.shade & ~searched)
    prove shade == after_day(course.shade, to, landings)

    // With the boats in the same places, whatever clears a shading also clears any part of it.
    if rivals.any(rival => is_within(rival.shade, shade)) { continue }
    rivals.retain(rival => not is_within(shade, rival.shade))
    rivals.push(Course { days: course.days + [to], shade })
  }
}

fn blow(landings: [Shade], shade: Shade) -> Shade {
  proved require landings.size <= 64
  claim result == blown_from(landings, shade)

  var blown: Shade = 0
  for island, reached in landings {
    if (shade >> island) & 1 == 1 { blown |= reached }
  }

  blown
}

fn shade_of(islands: [Island]) -> Shade {
  proved require every island in islands { 0 <= island < 64 }
  claim every island: Island { has_bit(result, island) == islands.has(island) }

  var shade: Shade = 0
  for island in islands { shade |= u64(1) << island }
  shade
}

fn is_within(part: Shade, whole: Shade) -> Bool { part & whole == part }
