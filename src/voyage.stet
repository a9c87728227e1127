// A plan for the two boats, which can only be made of legal days.
import ./chart { Chart, Island, Wind, is_passage }

// There's one wind for each day allowed, and it blows on the night after that day's search.
pub data Archipelago { chart: Chart, harbor: Island, winds: List<Wind> }
  where chart.has(harbor)
    // A trail has one more island than there are days, and the proofs need it to fit in a list.
    and winds.size < 1 << 48

// The islands where the boats are. They may be at the same one.
pub data Boats { first: Island, second: Island }

pub fn Boats.are_at(self, island: Island) -> Bool { @first == island or @second == island }

pub type Refusal = out_of_days | too_far(boat: Int, from: Island, to: Island)

// The plan has the islands that are searched on each day so far. Days are counted from 0.
pub type Voyage { pub readonly sea: Archipelago, pub readonly plan: List<Boats> }
  // No plan runs past the days allowed.
  claim @plan.size <= @sea.winds.size
  // No boat sails more than one passage a day.
  claim every day in 0..@plan.size {
    is_days_sail(@sea.chart, moorings(@sea.harbor, @plan, day), @plan[day])
  }

// Where the boats are on the morning of this day.
pub spec fn moorings(harbor: Island, plan: [Boats], day: Int) -> Boats {
  if 1 <= day <= plan.size { plan[day - 1] } else { Boats { first: harbor, second: harbor } }
}

pub spec fn is_days_sail(waters: Chart, from: Boats, to: Boats) -> Bool {
  (from.first == to.first or is_passage(waters, from.first, to.first))
    and (from.second == to.second or is_passage(waters, from.second, to.second))
}

// The voyage is in this archipelago, and its plan begins with these days.
pub spec fn Voyage.begins_with(self, sea: Archipelago, days: [Boats]) -> Bool {
  @sea == sea and days.is_prefix_of(@plan)
}

// There's time for these days after the plan's first `kept`, and each is a day's sail from the one
// before.
pub spec fn Voyage.allows_after(self, kept: Int, days: [Boats]) -> Bool {
  0 <= kept <= @plan.size and kept + days.size <= @sea.winds.size and every day in 0..days.size {
    is_days_sail(@sea.chart, moorings(@sea.harbor, @plan[..kept] + days, kept + day), days[day])
  }
}

// The days can be sailed after the whole plan.
pub spec fn Voyage.allows(self, days: [Boats]) -> Bool { @allows_after(@plan.size, days) }

// The plan has this day, and the boats could sail to these islands on it, and on to the next day's.
pub spec fn Voyage.allows_instead(self, day: Int, to: Boats) -> Bool {
  0 <= day < @plan.size
    and is_days_sail(@sea.chart, moorings(@sea.harbor, @plan, day), to)
    and (day == @plan.size - 1 or is_days_sail(@sea.chart, to, @plan[day + 1]))
}

pub fn Voyage.new(take sea: Archipelago) -> Voyage { Voyage { sea, plan: [] } }

pub fn Voyage.days_left(self) -> Int { @sea.winds.size - @plan.size }

// Returns where the boats are now.
pub fn Voyage.boats(self) -> Boats {
  @plan.last() else Boats { first: @sea.harbor, second: @sea.harbor }
}

// Adds a day to the plan, on which the boats sail to these islands and search them.
pub fn Voyage.sail(edit self, to: Boats) {
  // Every legal day is accepted, and a refused one changes nothing.
  claim succeeds == (old @days_left() > 0 and is_days_sail(@sea.chart, old @boats(), to))
  claim @plan == if succeeds { old @plan + [to] } else { old @plan }
  claim @sea == old @sea

  if @days_left() == 0 { fail Refusal.out_of_days }
  from = @boats()
  check_leg(@sea.chart, 1, from.first, to.first)
  check_leg(@sea.chart, 2, from.second, to.second)
  @plan.push(to)
}

fn check_leg(waters: Chart, boat: Int, from: Island, to: Island) {
  if from != to and not waters.joins(from, to) { fail Refusal.too_far(boat, from, to) }
}

// Takes back all but the first `days` days of the plan.
pub fn Voyage.rewind(edit self, days: Size) {
  claim @plan == (old @plan).first_items(days) and @sea == old @sea

  @plan.truncate(days)
}

pub proof fn boats_stay_on_chart(sailed: Voyage, day: Int) {
  spec boats = moorings(sailed.sea.harbor, sailed.plan, day)
  claim sailed.sea.chart.has(boats.first) and sailed.sea.chart.has(boats.second)

  if day > 0 { boats_stay_on_chart(sailed, day - 1) }
}
