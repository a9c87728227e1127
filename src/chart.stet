// The islands, the passages between them, and where a wind can carry the crown.

// An island's position in its chart's list of spots.
pub type Island = Int

// Where an island lies, measured from the northwest corner of the chart.
pub data Spot { east: Int, south: Int }

// A passage can be used in both directions.
pub type Passage = (Island, Island)

// A wind is named for the direction that it blows toward.
pub type Wind = north | east | south | west

pub fn Wind.blows_toward(self, from: Spot, to: Spot) -> Bool {
  match self {
    :north => to.south < from.south
    :east => to.east > from.east
    :south => to.south > from.south
    :west => to.east < from.east
  }
}

// A passage joins two different islands, and every island has a passage.
pub data Chart { spots: List<Spot>, passages: List<Passage> }
  where passages.all(((from, to)) => 0 <= from < spots.size and 0 <= to < spots.size and from != to)
    and every island in 0..spots.size {
      passages.any(((from, to)) => from == island or to == island)
    }

pub fn Chart.has(self, island: Island) -> Bool { 0 <= island < @spots.size }

pub fn Chart.islands(self) -> List<Island> {
  claim every island: Island { result.has(island) == @has(island) }

  List.filled_by(@spots.size, island => island)
}

pub fn Chart.joins(self, from: Island, to: Island) -> Bool {
  @passages.has((from, to)) or @passages.has((to, from))
}

pub fn Chart.neighbors(self, from: Island) -> List<Island> {
  claim every to: Island { result.has(to) == @joins(from, to) }
  claim if @has(from) { not result.is_empty() }

  neighbors = @islands().filter(to => @joins(from, to))
  prove every passage in @passages {
    (if passage.0 == from { neighbors.has(passage.1) })
      and (if passage.1 == from { neighbors.has(passage.0) })
  }

  neighbors
}

// Returns the islands that a boat at this one could search next.
pub fn Chart.within_a_day(self, from: Island) -> List<Island> {
  claim every to in result { @has(to) }
  claim if @has(from) {
    every to: Island { result.has(to) == (to == from or is_passage(self, from, to)) }
  }

  @islands().filter(to => to == from or @joins(from, to))
}

// Returns the islands where the crown may land after a night of this wind.
pub fn Chart.landings(self, wind: Wind, from: Island) -> List<Island> {
  require @has(from)
  claim every to: Island { result.has(to) == is_hop(self, wind, from, to) }

  // The crown always has somewhere to go, and that's never where it already is.
  claim not result.is_empty() and not result.has(from)

  neighbors = @neighbors(from)
  downwind = neighbors.filter(to => wind.blows_toward(@spots[from], @spots[to]))
  if downwind.is_empty() { neighbors } else { downwind }
}

pub fn Chart.can_hop(self, wind: Wind, from: Island, to: Island) -> Bool {
  claim result == is_hop(self, wind, from, to)

  @joins(from, to) and @landings(wind, from).has(to)
}

// The rule of the night: the crown takes a passage that leads downwind, or any passage if none
// does.
pub spec fn is_hop(chart: Chart, wind: Wind, from: Island, to: Island) -> Bool {
  is_passage(chart, from, to)
    and (leads_downwind(chart, wind, from, to)
      or every other in 0..chart.spots.size { not leads_downwind(chart, wind, from, other) })
}

spec fn leads_downwind(chart: Chart, wind: Wind, from: Island, to: Island) -> Bool {
  is_passage(chart, from, to) and wind.blows_toward(chart.spots[from], chart.spots[to])
}

pub spec fn is_passage(chart: Chart, from: Island, to: Island) -> Bool {
  0 <= from < chart.spots.size
    and 0 <= to < chart.spots.size
    and (chart.passages.has((from, to)) or chart.passages.has((to, from)))
}
