// A referee that knows only what the player sees. It reads the chart and the winds off the screen,
// follows every trail that the crown could take, and checks what the game prints against those.
import random
import ./game { Game }
import ./player { enter }
import ./puzzle { Number }

// The islands of boats 1 and 2.
type Fleet = (Char, Char)

type Screen {
  places: Map<Char, (Int, Int)> = Map(),  // the column and row of each island's letter
  passages: Set<(Char, Char)> = Set(),
  shaded: Set<Char> = Set(),
  boats: Fleet = ('?', '?'),
  winds: List<Char>,
}

fn mark_at(rows: [List<Char>], column: Int, row: Int) -> Char? { (try rows.get(row)).get(column) }

fn read_screen(view: Str) -> Screen {
  drawing = view.split_text("\n\n").list()[1]
  expect drawing.count("1") == 1 and drawing.count("2") == 1
  rows = drawing.lines().map(line => line.char_list())
  var screen = Screen { winds: read_winds(view) }
  for row, marks in rows {
    for column, island in marks {
      if island is not 'A'..='Z' { continue }
      screen.places[island] = (column, row)
      expect (marks[column - 1], marks[column + 1]) is ('▒', '▒') | ('(', ')')
      if marks[column - 1] == '▒' { screen.shaded.add(island) }
      if mark_at(rows, column - 2, row) == '1' { screen.boats.0 = island }
      if mark_at(rows, column + 2, row) == '2' { screen.boats.1 = island }
      for (across, down, stroke) in [(4, 0, Char('-')), (2, 2, Char('\\')), (-2, 2, Char('/'))] {
        if mark_at(rows, column + across, row + down) != stroke { continue }
        other = rows[row + 2 * down][column + 2 * across]
        screen.passages.extend([(island, other), (other, island)])
      }
    }
  }

  screen
}

fn read_winds(view: Str) -> List<Char> {
  line =
    view.lines().first_where(text => text.contains("Night wind")) else panic("no winds are shown")
  line.char_list().filter(mark => mark is '↑' | '→' | '↓' | '←')
}

// Reads each cell from under the number at the top of its column, so that a row which has slipped
// is noticed. Blank cells at the end of a row are left out.
fn read_table(text: Str) -> List<List<Text>> {
  rows = text.lines().map(line => line.char_list())
  var starts: List<Int> = [0]
  for column, mark in rows[0] {
    if mark.is_digit() { starts.push(column) }
  }

  rows.map(row => {
    var cells = List<Text>()
    for column, mark in row {
      if starts.has(column) { cells.push("") }
      cells[cells.size - 1].push_char(mark)
    }

    cells.map(cell => "{cell.trim()}")
  })
}

fn table_row(heading: Str, cells: [Text]) -> List<Text> {
  var row: List<Text> = [heading]
  row.extend(cells)
  row
}

table wind_name(wind: Char) -> Str {
  '↑'  => "↑ north"
  '→'  => "→ east"
  '↓'  => "↓ south"
  else => "← west"
}

fn spaced(islands: [Char]) -> Text { islands.sorted().map(island => "{island}").join(" ") }

fn Screen.within_reach(self, boat: Char) -> List<Char> { @neighbors(boat) + [boat] }

fn Screen.neighbors(self, from: Char) -> List<Char> {
  @places.keys().filter(to => @passages.has((from, to)))
}

fn Screen.distance_along(self, wind: Char, island: Char) -> Int {
  (column, row) = @places.get(island) else panic("the island isn't shown")
  match wind {
    '→' => column
    '←' => -column
    '↓' => row
    else => -row
  }
}

fn Screen.hops(self, wind: Char, from: Char) -> List<Char> {
  downwind = @neighbors(from).filter(to => @distance_along(wind, to) > @distance_along(wind, from))
  if downwind.is_empty() { @neighbors(from) } else { downwind }
}

// A morning of a game: its day, where the boats are, and the islands where the crown could be.
type Position = (Int, Fleet, List<Char>)

// The referee's own record of a game. A trail has a letter for the crown's island on each morning.
type Referee {
  screen: Screen,  // as it was on the first morning
  trails: List<Text>,
  plan: List<Fleet> = [],
  lost: Set<Position> = Set(),
}

fn Referee.new(take screen: Screen) -> Referee {
  expect screen.boats.0 == screen.boats.1
  Referee { trails: screen.places.keys().map(island => "{island}"), screen }
}

fn Referee.boats(self) -> Fleet { @plan.last() else @screen.boats }

fn Referee.sail(edit self, searched: Fleet) {
  day = @plan.size
  @trails.retain(trail => Char(trail[day]) != searched.0 and Char(trail[day]) != searched.1)
  @trails = @trails.flat_map(
    trail => @screen.hops(@screen.winds[day], Char(trail[day])).map(to => "{trail}{to}")
  )
  @plan.push(searched)
}

fn Referee.check_view(self, view: Str) {
  expect read_screen(view) == Screen {
    ..@screen,
    shaded: Set.of(@trails.map(trail => Char(trail[@plan.size]))),
    boats: @boats(),
  }

  [title, _, logbook, verdict] = view.split_text("\n\n").list() else panic("a part is missing")
  is_over = @plan.size == @screen.winds.size
  expect title.ends_with(
    if is_over {
      ", after {@screen.winds.size} days and nights"
    } else {
      ", dawn of day {@plan.size + 1} of {@screen.winds.size}"
    }
  )

  expect verdict.contains("you have caught it") == @trails.is_empty()
  (_, shown) = verdict.cut_text("can escape this plan: ")
  escape = shown.map(hops => hops.lines()[0].replace(" → ", ""))
  expect (escape is not none) == (is_over and not @trails.is_empty())
  if escape is some(trail) { expect @trails.has(trail) }
  expect read_table(logbook) == @logbook(escape)

  if not is_over {
    expect verdict.lines() == [
      "Boat 1 can search {spaced(@screen.within_reach(@boats().0))}.",
      "Boat 2 can search {spaced(@screen.within_reach(@boats().1))}. Where to?",
    ]
  }
}

fn Referee.logbook(self, escape: Text?) -> List<List<Text>> {
  var rows: List<List<Text>> = [
    table_row("Day", List.filled_by(@screen.winds.size, day => "{day + 1}")),
    table_row("Boat 1", @plan.map(boats => "{boats.0}")),
    table_row("Boat 2", @plan.map(boats => "{boats.1}")),
    table_row("Night wind", @screen.winds.map(wind => "{wind_name(wind)}")),
  ]
  if escape is some(trail) {
    hops = List.filled_by(@screen.winds.size, day => "{Char(trail[day])} to {Char(trail[day + 1])}")
    rows.push(table_row("Crown", hops))
  }

  rows
}

fn Referee.check_forecast(self, forecast: Str) {
  winds = @screen.winds[@plan.size..]
  var rows: List<List<Text>> = [
    table_row("Night", List.filled_by(winds.size, night => "{@plan.size + night + 1}")),
    table_row("Wind", winds.map(wind => "{wind_name(wind)}")),
  ]
  for from in @screen.places.keys() {
    rows.push(table_row("From {from}", winds.map(wind => spaced(@screen.hops(wind, from)))))
  }

  expect read_table(forecast) == rows
}

// Returns the reply that refuses a plan for its earliest fault, or none if the plan is legal.
fn Referee.refusal_of(self, plan: [Fleet]) -> Text? {
  var boats = @screen.boats
  for done, searched in plan {
    for (boat, from, to) in [(1, boats.0, searched.0), (2, boats.1, searched.1)] {
      if @screen.within_reach(from).has(to) { continue }
      reason = if @screen.places.has(to) {
        "On day {done + 1}, boat {boat} has no passage from {from} to {to}."
      } else {
        "There is no island {to}."
      }

      return "{reason} The plan is unchanged."
    }

    boats = searched
  }

  none
}

// Every island that isn't offered to a boat is refused.
fn Referee.check_refusals(self, edit session: Game) {
  (first, second) = @boats()
  for to in @screen.places.keys() {
    for searched in [(to, second), (first, to)] {
      refusal = @refusal_of(@plan + [searched]) else continue
      expect enter(edit session, "{searched.0} {searched.1}") == refusal
    }
  }
}

// Types a legal day and follows it. Returns the view that the game then showed.
fn Referee.check_day(edit self, edit session: Game, searched: Fleet) -> Text {
  view = enter(edit session, "{searched.0} {searched.1}")
  @sail(searched)
  @check_view(view)
  view
}

// Types a change to one of the plan's days, and follows it if the plan is still legal.
fn Referee.check_change(edit self, edit session: Game, day: Int, to: Fleet) {
  var plan = copy @plan
  plan[day - 1] = to
  reply = enter(edit session, "change {day} {to.0} {to.1}")
  if @refusal_of(plan) is some(refusal) {
    expect reply == refusal
  } else {
    self = Referee(@screen)
    for searched in plan { @sail(searched) }
    expect reply == session.view()
  }

  @check_view(session.view())
}

fn Referee.after(self, position: Position, searched: Fleet) -> Position {
  (day, _, shaded) = position
  missed = shaded.filter(island => island != searched.0 and island != searched.1)
  var landed = missed.flat_map(island => @screen.hops(@screen.winds[day], island)).sorted()
  landed.dedup()
  (day + 1, searched, landed)
}

// Tries every plan from this position. Unlike the solver, it never prefers one shading to another,
// and only skips a position that it has already seen lost.
fn Referee.can_win(edit self, position: Position) -> Bool {
  (day, boats, shaded) = position
  if shaded.is_empty() { return true }

  // Two boats can't search three islands on the last day.
  if day == @screen.winds.size or day == @screen.winds.size - 1 and shaded.size > 2 { return false }
  if @lost.has(position) { return false }
  for first in @screen.within_reach(boats.0) {
    for second in @screen.within_reach(boats.1) {
      // It doesn't matter which boat is which.
      if @can_win(@after(position, (min(first, second), max(first, second)))) { return true }
    }
  }

  @lost.add(position)
  false
}

fn Referee.can_win_after(edit self, days: [Fleet]) -> Bool {
  var position: Position = (0, @screen.boats, @screen.places.keys())
  for searched in days { position = @after(position, searched) }
  @can_win(position)
}

// `views` has what was shown on each morning so far.
fn Referee.check_hint(edit self, session: Game, views: [Text], hint: Str) {
  plan = @plan
  if @trails.is_empty() {
    expect hint == "You have already caught the crown."
  } else if hint.starts_with("Try") {
    (first, second) = read_day(hint.trim_prefix("Try"))
    expect hint == "Try boat 1 at {first} and boat 2 at {second}."
    expect @screen.within_reach(@boats().0).has(first)
    expect @screen.within_reach(@boats().1).has(second)
    expect @can_win_after(plan + [(first, second)])
  } else {
    var kept = plan.size
    while not @can_win_after(plan[..kept]) { kept -= 1 }
    undo = "undo {plan.size - kept}"
    expect hint == "The plan went wrong on day {kept + 1}. Type {undo} to go back."
    var rewound = copy session
    expect enter(edit rewound, undo) == views[kept]
  }
}

// The answer wins from day 1, whatever has been planned since.
fn check_answer(edit session: Game, opening: Screen) {
  (_, some(days)) = enter(edit session, "answer").cut(':') else panic("no answer is shown")
  var referee = Referee(opening), replay = copy session
  for day in days.words() { referee.sail(read_day(day)) }
  expect referee.trails.is_empty()

  _ = enter(edit replay, "restart")
  referee.check_view(enter(edit replay, days))
}

type Ending { is_won: Bool, last_hint: Text }

// Plays a whole plan. On a careless day, the boats sail at random.
fn play_and_check(number: Int, carelessness: F64) -> Ending {
  var session = Game.new(number), rng = random.new(number), view = session.view()
  var referee = Referee(read_screen(view))
  var views: List<Text> = [view]
  expect view.starts_with("Archipelago {number}, ")
  referee.check_view(view)
  while referee.plan.size < referee.screen.winds.size {
    referee.check_forecast(enter(edit session, "winds"))
    referee.check_refusals(edit session)
    hint = enter(edit session, "hint")
    referee.check_hint(session, views, hint)
    is_hinted = hint.starts_with("Try") and not rng.chance(carelessness)
    searched = if is_hinted {
      read_day(hint.trim_prefix("Try"))
    } else {
      random_day(edit rng, view)
    }

    view = referee.check_day(edit session, searched)
    views.push(view)
  }

  last_hint = enter(edit session, "hint")
  referee.check_hint(session, views, last_hint)
  check_answer(edit session, referee.screen)
  expect enter(edit session, "restart") == views[0]
  Ending { is_won: referee.trails.is_empty(), last_hint }
}

fn capitals(text: Str) -> List<Char> { text.char_list().filter(mark => mark is 'A'..='Z') }

// The text has to name just two islands, with boat 1's first.
fn read_day(text: Str) -> Fleet {
  [first, second] = capitals(text) else panic("a day names two islands")
  (first, second)
}

fn random_day(edit rng: random.Rng, view: Str) -> Fleet {
  offers = view.split_text("can search").list()
  picks = offers[1..].map(
    offer => rng.choice(capitals(offer.cut('.').0)) else panic("a boat is offered nothing")
  )
  (picks[0], picks[1])
}

test "following the hints always wins" { expect play_and_check(each(1..=30), 0.0).is_won }

test "careless plans are shaded exactly, and shown a real escape" {
  set_time_limit(120s)
  endings = List.filled_by(60, index => play_and_check(index + 1, 0.3))
  expect endings.count(ending => not ending.is_won) >= 30

  // On fifteen islands, a hint has had to name each day of the week as the one that went wrong.
  for day in 1..=7 {
    expect endings[9..].any(ending => ending.last_hint.contains("went wrong on day {day}."))
  }
}

test "any archipelago passes the referee" (number: Number) {
  set_time_limit(120s)
  _ = play_and_check(number, 0.1)
}

test "every change to an unfinished, a failed and a winning plan passes the referee" {
  var session = Game.new(1), referee = Referee(read_screen(session.view()))
  for day in each("ED", "ED CD", "ED CF AD", "ED CD AD").words() {
    _ = referee.check_day(edit session, read_day(day))
  }

  // There's no island G.
  for day in 1..=referee.plan.size {
    for first in "ABCDEFG".chars {
      for second in "ABCDEFG".chars {
        var trial = copy session, judge = copy referee
        judge.check_change(edit trial, day, (first, second))
      }
    }
  }
}

// Plans a day at a time, and tries a few changes after each. Most of them are within reach on their
// own morning, so it's the next day that decides.
fn change_and_check(number: Int) {
  var session = Game.new(number)
  var rng = random.new(number)
  var referee = Referee(read_screen(session.view()))
  while referee.plan.size < referee.screen.winds.size {
    searched = random_day(edit rng, session.view())
    _ = referee.check_day(edit session, searched)
    for _ in 0..4 {
      done = rng.below(referee.plan.size)
      from = referee.plan[..done].last() else referee.screen.boats
      to = [from.0, from.1].map(boat => {
        islands = if rng.chance(0.1) {
          referee.screen.places.keys()
        } else {
          referee.screen.within_reach(boat)
        }

        rng.choice(islands) else panic("a boat has nowhere to go")
      })

      referee.check_change(edit session, done + 1, (to[0], to[1]))
    }
  }
}

test "changes pass the referee in archipelagos of every size" { change_and_check(each(1..=12)) }

test "changes pass the referee in any archipelago" (number: Number) {
  set_time_limit(120s)
  change_and_check(number)
}
