// Tries every plan on a chart that was read off the screen, so that hints can be judged without the
// solver.
import ./screen { Fleet, Screen }

// A morning of a game: its day, where the boats are, and the islands where the crown could be.
type Position = (Int, Fleet, List<Char>)

pub type Search { opening: Screen, lost: Set<Position> = Set() }

pub fn Search.new(take opening: Screen) -> Search { Search { opening } }

fn Search.after(self, position: Position, searched: Fleet) -> Position {
  (day, _, shaded) = position
  missed = shaded.filter(island => island != searched.0 and island != searched.1)
  var landed = missed.flat_map(island => @opening.hops(@opening.winds[day], island)).sorted()
  landed.dedup()
  (day + 1, searched, landed)
}

// Tries every plan from this position. Unlike the solver, it never prefers one shading to another,
// and only skips a position that it has already seen lost.
fn Search.can_win(edit self, position: Position) -> Bool {
  (day, boats, shaded) = position
  if shaded.is_empty() { return true }

  // Two boats can't search three islands on the last day.
  if day == @opening.winds.size or day == @opening.winds.size - 1 and shaded.size > 2 {
    return false
  }

  if @lost.has(position) { return false }
  for first in @opening.within_reach(boats.0) {
    for second in @opening.within_reach(boats.1) {
      // It doesn't matter which boat is which.
      if @can_win(@after(position, (min(first, second), max(first, second)))) { return true }
    }
  }

  @lost.add(position)
  false
}

pub fn Search.can_win_after(edit self, days: [Fleet]) -> Bool {
  var position: Position = (0, @opening.boats, @opening.places.keys())
  for searched in days { position = @after(position, searched) }
  @can_win(position)
}
