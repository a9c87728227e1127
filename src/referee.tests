// A referee that knows only what the player sees. It reads the chart and the winds off the screen,
// follows every trail that the crown could take, and checks what the game prints against those.
import random
import ./command
import ./game { Game }

// The places are the column and row of each island's letter.
type Screen { places: Map<Char, (Int, Int)>, passages: Set<(Char, Char)>, shaded: Set<Char> }

fn mark_at(rows: [List<Char>], column: Int, row: Int) -> Char? { (try rows.get(row)).get(column) }

fn read_chart(view: Str) -> Screen {
  rows = view.split_text("\n\n").list()[1].lines().map(line => line.char_list())
  var screen = Screen { places: Map(), passages: Set(), shaded: Set() }
  for row, marks in rows {
    for column, island in marks {
      if island is not 'A'..='Z' { continue }
      screen.places[island] = (column, row)
      if marks[column - 1] == '▒' { screen.shaded.add(island) }
      for (across, down, stroke) in [(4, 0, Char('-')), (2, 2, Char('\\')), (-2, 2, Char('/'))] {
        if mark_at(rows, column + across, row + down) != stroke { continue }
        other = rows[row + 2 * down][column + 2 * across]
        screen.passages.extend([(island, other), (other, island)])
      }
    }
  }

  screen
}

fn read_winds(view: Str) -> List<Char> {
  line =
    view.lines().first_where(text => text.contains("Night wind")) else panic("no winds are shown")
  line.char_list().filter(mark => mark is '↑' | '→' | '↓' | '←')
}

fn Screen.neighbors(self, from: Char) -> List<Char> {
  @places.keys().filter(to => @passages.has((from, to)))
}

fn Screen.distance_along(self, wind: Char, island: Char) -> Int {
  (column, row) = @places.get(island) else panic("the island isn't shown")
  match wind {
    '→' => column
    '←' => -column
    '↓' => row
    else => -row
  }
}

fn Screen.hops(self, wind: Char, from: Char) -> List<Char> {
  downwind = @neighbors(from).filter(to => @distance_along(wind, to) > @distance_along(wind, from))
  if downwind.is_empty() { @neighbors(from) } else { downwind }
}

fn enter(edit session: Game, line: Str) -> Text {
  session.obey(command.parse(line) else panic("the referee's line wasn't understood"))
}

// Plays a whole plan, and returns whether it won. On a careless day, the boats sail at random.
fn play_and_check(number: Int, carelessness: F64) -> Bool {
  var session = Game.new(number), rng = random.new(number), view = session.view()
  screen = read_chart(view)
  var trails: List<Text> = screen.places.keys().map(island => "{island}")
  for day, wind in read_winds(view) {
    expect read_chart(view).shaded == Set.of(trails.map(trail => Char(trail[day])))
    hint = enter(edit session, "hint")
    is_hinted = hint.starts_with("Try") and not rng.chance(carelessness)
    searched = if is_hinted {
      capitals(hint.trim_prefix("Try"))
    } else {
      random_day(edit rng, view)
    }

    view = enter(edit session, "{searched[0]} {searched[1]}")
    trails.retain(trail => not searched.has(Char(trail[day])))
    trails = trails.flat_map(trail => screen.hops(wind, Char(trail[day])).map(to => "{trail}{to}"))
  }

  expect read_chart(view).shaded == Set.of(trails.map(trail => Char(trail[trail.size - 1])))
  expect view.contains("you have caught it") == trails.is_empty()
  (_, shown) = view.cut_text("can escape this plan: ")
  expect (shown is none) == trails.is_empty()
  if shown is some(hops) { expect trails.has(hops.lines()[0].replace(" → ", "")) }
  trails.is_empty()
}

fn capitals(text: Str) -> List<Char> { text.char_list().filter(mark => mark is 'A'..='Z') }

fn random_day(edit rng: random.Rng, view: Str) -> List<Char> {
  offers = view.split_text("can search").list()
  offers[1..].map(
    offer => rng.choice(capitals(offer.cut('.').0)) else panic("a boat is offered nothing")
  )
}

test "following the hints always wins" { expect play_and_check(each(1..=30), 0.0) }

test "careless plans are shaded exactly, and shown a real escape" {
  wins = List.filled_by(60, index => play_and_check(index + 1, 0.3))
  expect wins.count(is_won => not is_won) >= 30
}
