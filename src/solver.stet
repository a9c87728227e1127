// Finds the quickest sure capture, by a breadth-first search over the boats and the shading.
import ./chart { Chart, Island, Wind }
import ./crown { is_sure_capture }
import ./voyage { Boats, Voyage }

// A set of islands, with one bit for each.
type Shade = u64

// The days that the search has added to a plan, and the shading that they leave.
type Course { days: List<Boats>, shade: Shade }

// Courses of the same length, grouped by where they leave the boats.
type Frontier = Map<Boats, List<Course>>

// Extends a plan to a sure capture in as few days as possible, or returns none if the days that
// are left aren't enough.
pub fn finish(sailed: Voyage) -> Voyage? {
  require sailed.sea.chart.spots.size <= 64
  claim if result is some(finished) {
    is_sure_capture(finished)
      and finished.sea == sailed.sea
      and sailed.plan.is_prefix_of(finished.plan)
  }

  // The search only proposes a plan. The proved rules of the game decide whether it's any good.
  var finished = copy sailed
  for boats in try search(sailed) {
    finished.sail(boats) catch _ { panic("the search proposed an illegal day") }
  }

  if not crown.is_caught(finished) { panic("the search proposed a plan that the crown escapes") }
  finished
}

fn search(sailed: Voyage) -> List<Boats>? {
  start = Course { days: [], shade: shade_of(crown.shaded(sailed)) }
  var frontier: Frontier = Map()
  frontier[sailed.boats()] = [start]
  for wind in sailed.sea.winds[sailed.plan.size..] {
    if winning_days(frontier) is not none { break }
    frontier = next_day(sailed.sea.chart, wind, frontier)
  }

  winning_days(frontier)
}

fn winning_days(frontier: Frontier) -> List<Boats>? {
  for _, courses in frontier {
    if courses.first_where(course => course.shade == 0) is some(winner) { return winner.days }
  }

  none
}

fn next_day(waters: Chart, wind: Wind, frontier: Frontier) -> Frontier {
  landings = waters.islands().map(island => shade_of(waters.landings(wind, island)))
  in_reach = waters.islands().map(island => waters.within_a_day(island))
  var next: Frontier = Map()
  for from, courses in frontier {
    for first in in_reach[from.first] {
      for second in in_reach[from.second] {
        to = Boats { first, second }
        searched = shade_of([first, second])
        edit rivals = next.get_or_insert(to, [])
        for course in courses {
          shade = blow(landings, course.shade & ~searched)

          // With the boats in the same places, whatever clears a shading also clears any part of
          // it.
          if rivals.any(rival => is_within(rival.shade, shade)) { continue }
          rivals.retain(rival => not is_within(shade, rival.shade))
          rivals.push(Course { days: course.days + [to], shade })
        }
      }
    }
  }

  next
}

fn blow(landings: [Shade], shade: Shade) -> Shade {
  var blown: Shade = 0
  for island, reached in landings {
    if (shade >> island) & 1 == 1 { blown |= reached }
  }

  blown
}

fn shade_of(islands: [Island]) -> Shade {
  var shade: Shade = 0
  for island in islands { shade |= u64(1) << island }
  shade
}

fn is_within(part: Shade, whole: Shade) -> Bool { part & whole == part }
