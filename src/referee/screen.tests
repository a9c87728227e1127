// Reads what the game prints, as a player would, and works out from the chart where a boat can sail
// and the crown can hop. It uses none of the game's code.

// The islands of boats 1 and 2.
pub type Fleet = (Char, Char)

pub data Screen {
  places: Map<Char, (Int, Int)> = Map(),  // the column and row of each island's letter
  passages: Set<(Char, Char)> = Set(),
  shaded: Set<Char> = Set(),
  boats: Fleet = ('?', '?'),
  winds: List<Char>,
}

fn mark_at(rows: [List<Char>], column: Int, row: Int) -> Char? { (try rows.get(row)).get(column) }

pub fn read_screen(view: Str) -> Screen {
  drawing = view.split_text("\n\n").list()[1]
  expect drawing.count("1") == 1 and drawing.count("2") == 1
  rows = drawing.lines().map(line => line.char_list())
  var screen = Screen { winds: read_winds(view) }
  for row, marks in rows {
    for column, island in marks {
      if island is not 'A'..='Z' { continue }
      screen.places[island] = (column, row)
      expect (marks[column - 1], marks[column + 1]) is ('▒', '▒') | ('(', ')')
      if marks[column - 1] == '▒' { screen.shaded.add(island) }
      if mark_at(rows, column - 2, row) == '1' { screen.boats.0 = island }
      if mark_at(rows, column + 2, row) == '2' { screen.boats.1 = island }
      for (across, down, stroke) in [(4, 0, Char('-')), (2, 2, Char('\\')), (-2, 2, Char('/'))] {
        if mark_at(rows, column + across, row + down) != stroke { continue }
        other = rows[row + 2 * down][column + 2 * across]
        screen.passages.extend([(island, other), (other, island)])
      }
    }
  }

  screen
}

fn read_winds(view: Str) -> List<Char> {
  line =
    view.lines().first_where(text => text.contains("Night wind")) else panic("no winds are shown")
  line.char_list().filter(mark => mark is '↑' | '→' | '↓' | '←')
}

// Reads each cell from under the number at the top of its column, so that a row which has slipped
// is noticed. Blank cells at the end of a row are left out.
pub fn read_table(text: Str) -> List<List<Text>> {
  rows = text.lines().map(line => line.char_list())
  var starts: List<Int> = [0]
  for column, mark in rows[0] {
    if mark.is_digit() { starts.push(column) }
  }

  rows.map(row => {
    var cells = List<Text>()
    for column, mark in row {
      if starts.has(column) { cells.push("") }
      cells[cells.size - 1].push_char(mark)
    }

    cells.map(cell => "{cell.trim()}")
  })
}

pub fn capitals(text: Str) -> List<Char> { text.char_list().filter(mark => mark is 'A'..='Z') }

// The text has to name just two islands, with boat 1's first.
pub fn read_day(text: Str) -> Fleet {
  [first, second] = capitals(text) else panic("a day names two islands")
  (first, second)
}

pub fn Screen.within_reach(self, boat: Char) -> List<Char> { @neighbors(boat) + [boat] }

fn Screen.neighbors(self, from: Char) -> List<Char> {
  @places.keys().filter(to => @passages.has((from, to)))
}

fn Screen.distance_along(self, wind: Char, island: Char) -> Int {
  (column, row) = @places.get(island) else panic("the island isn't shown")
  match wind {
    '→' => column
    '←' => -column
    '↓' => row
    else => -row
  }
}

pub fn Screen.hops(self, wind: Char, from: Char) -> List<Char> {
  downwind = @neighbors(from).filter(to => @distance_along(wind, to) > @distance_along(wind, from))
  if downwind.is_empty() { @neighbors(from) } else { downwind }
}
