// A referee that knows only what the player sees. It follows every trail that the crown could take
// on the chart that's shown, and checks what the game prints against those.
import ../game { Game }
import ../player { enter }
import ./screen { Fleet, Screen, read_day, read_screen, read_table }
import ./search { Search }

// The referee's own record of a game. A trail has a letter for the crown's island on each morning.
pub type Referee {
  pub readonly opening: Screen,  // what was shown on the first morning
  trails: List<Text>,
  pub readonly plan: List<Fleet> = [],
}

pub fn Referee.new(take opening: Screen) -> Referee {
  expect opening.boats.0 == opening.boats.1
  Referee { trails: opening.places.keys().map(island => "{island}"), opening }
}

fn Referee.boats(self) -> Fleet { @plan.last() else @opening.boats }

pub fn Referee.is_over(self) -> Bool { @plan.size == @opening.winds.size }

pub fn Referee.is_won(self) -> Bool { @trails.is_empty() }

fn Referee.sail(edit self, searched: Fleet) {
  day = @plan.size
  @trails.retain(trail => Char(trail[day]) != searched.0 and Char(trail[day]) != searched.1)
  @trails = @trails.flat_map(
    trail => @opening.hops(@opening.winds[day], Char(trail[day])).map(to => "{trail}{to}")
  )
  @plan.push(searched)
}

pub fn Referee.check_view(self, view: Str) {
  expect read_screen(view) == Screen {
    ..@opening,
    shaded: Set.of(@trails.map(trail => Char(trail[@plan.size]))),
    boats: @boats(),
  }

  [title, _, logbook, verdict] = view.split_text("\n\n").list() else panic("a part is missing")
  expect title.ends_with(
    if @is_over() {
      ", after {@opening.winds.size} days and nights"
    } else {
      ", dawn of day {@plan.size + 1} of {@opening.winds.size}"
    }
  )

  expect verdict.contains("you have caught it") == @is_won()
  (_, shown) = verdict.cut_text("can escape this plan: ")
  escape = shown.map(hops => hops.lines()[0].replace(" → ", ""))
  expect (escape is not none) == (@is_over() and not @is_won())
  if escape is some(trail) { expect @trails.has(trail) }
  expect read_table(logbook) == @logbook(escape)

  if not @is_over() {
    expect verdict.lines() == [
      "Boat 1 can search {spaced(@opening.within_reach(@boats().0))}.",
      "Boat 2 can search {spaced(@opening.within_reach(@boats().1))}. Where to?",
    ]
  }
}

fn Referee.logbook(self, escape: Text?) -> List<List<Text>> {
  var rows: List<List<Text>> = [
    table_row("Day", List.filled_by(@opening.winds.size, day => "{day + 1}")),
    table_row("Boat 1", @plan.map(boats => "{boats.0}")),
    table_row("Boat 2", @plan.map(boats => "{boats.1}")),
    table_row("Night wind", @opening.winds.map(wind => "{wind_name(wind)}")),
  ]
  if escape is some(trail) {
    hops =
      List.filled_by(@opening.winds.size, day => "{Char(trail[day])} to {Char(trail[day + 1])}")
    rows.push(table_row("Crown", hops))
  }

  rows
}

pub fn Referee.check_forecast(self, forecast: Str) {
  winds = @opening.winds[@plan.size..]
  var rows: List<List<Text>> = [
    table_row("Night", List.filled_by(winds.size, night => "{@plan.size + night + 1}")),
    table_row("Wind", winds.map(wind => "{wind_name(wind)}")),
  ]
  for from in @opening.places.keys() {
    rows.push(table_row("From {from}", winds.map(wind => spaced(@opening.hops(wind, from)))))
  }

  expect read_table(forecast) == rows
}

// Returns the reply that refuses a plan for its earliest fault, or none if the plan is legal.
fn Referee.refusal_of(self, plan: [Fleet]) -> Text? {
  var boats = @opening.boats
  for done, searched in plan {
    for (boat, from, to) in [(1, boats.0, searched.0), (2, boats.1, searched.1)] {
      if @opening.within_reach(from).has(to) { continue }
      reason = if @opening.places.has(to) {
        "On day {done + 1}, boat {boat} has no passage from {from} to {to}."
      } else {
        "There is no island {to}."
      }

      return "{reason} The plan is unchanged."
    }

    boats = searched
  }

  none
}

// Every island that isn't offered to a boat is refused.
pub fn Referee.check_refusals(self, edit session: Game) {
  (first, second) = @boats()
  for to in @opening.places.keys() {
    for searched in [(to, second), (first, to)] {
      refusal = @refusal_of(@plan + [searched]) else continue
      expect enter(edit session, "{searched.0} {searched.1}") == refusal
    }
  }
}

// Types a legal day and follows it. Returns the view that the game then showed.
pub fn Referee.check_day(edit self, edit session: Game, searched: Fleet) -> Text {
  view = enter(edit session, "{searched.0} {searched.1}")
  @sail(searched)
  @check_view(view)
  view
}

// Types a change to one of the plan's days, and follows it if the plan is still legal.
pub fn Referee.check_change(edit self, edit session: Game, day: Int, to: Fleet) {
  var plan = copy @plan
  plan[day - 1] = to
  reply = enter(edit session, "change {day} {to.0} {to.1}")
  if @refusal_of(plan) is some(refusal) {
    expect reply == refusal
  } else {
    self = Referee(@opening)
    for searched in plan { @sail(searched) }
    expect reply == session.view()
  }

  @check_view(session.view())
}

// `views` has what was shown on each morning so far.
pub fn Referee.check_hint(self, edit plans: Search, session: Game, views: [Text], hint: Str) {
  plan = @plan
  if @is_won() {
    expect hint == "You have already caught the crown."
  } else if hint.starts_with("Try") {
    (first, second) = read_day(hint.trim_prefix("Try"))
    expect hint == "Try boat 1 at {first} and boat 2 at {second}."
    expect @opening.within_reach(@boats().0).has(first)
    expect @opening.within_reach(@boats().1).has(second)
    expect plans.can_win_after(plan + [(first, second)])
  } else {
    var kept = plan.size
    while not plans.can_win_after(plan[..kept]) { kept -= 1 }
    undo = "undo {plan.size - kept}"
    expect hint == "The plan went wrong on day {kept + 1}. Type {undo} to go back."
    var rewound = copy session
    expect enter(edit rewound, undo) == views[kept]
  }
}

// The answer wins from day 1, whatever has been planned since.
pub fn Referee.check_answer(self, edit session: Game) {
  (_, some(days)) = enter(edit session, "answer").cut(':') else panic("no answer is shown")
  var referee = Referee(@opening), replay = copy session
  for day in days.words() { referee.sail(read_day(day)) }
  expect referee.is_won()

  _ = enter(edit replay, "restart")
  referee.check_view(enter(edit replay, days))
}

fn table_row(heading: Str, cells: [Text]) -> List<Text> {
  var row: List<Text> = [heading]
  row.extend(cells)
  row
}

table wind_name(wind: Char) -> Str {
  '↑'  => "↑ north"
  '→'  => "→ east"
  '↓'  => "↓ south"
  else => "← west"
}

fn spaced(islands: [Char]) -> Text { islands.sorted().map(island => "{island}").join(" ") }
