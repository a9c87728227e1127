// Draws the screen as text: the chart, the plan, the winds and the verdict.
import unicode
import ./chart { Chart, Island, Spot, Wind }
import ./crown
import ./puzzle { Number }
import ./spelling { letter, letters }
import ./voyage { Voyage }

// How many columns or rows of text one step on the chart's grid takes.
const scale = 4

// An island is drawn as 1(A)2 at its widest, so it needs this many columns on each side.
const margin = 2

// Draws all that the player sees on the morning after the plan's last day.
pub fn screen(number: Number, sailed: Voyage) -> Text {
  days = sailed.sea.winds.size
  time = if sailed.days_left() > 0 {
    "dawn of day {sailed.plan.size + 1} of {days}"
  } else {
    "after {days} days and nights"
  }

  parts: List<Text> = ["Archipelago {number}, {time}", shaded_chart(sailed), standing(sailed)]
  parts.join("\n\n")
}

// Shows the logbook, and says whether the plan has won, has failed or needs another day.
fn standing(sailed: Voyage) -> Text {
  match crown.escape(sailed) {
    none => """
      {logbook(sailed)}

      The crown has nowhere left to be. Wherever it began, you have caught it!
      Type next for another archipelago.
      """
    some(trail) if sailed.days_left() == 0 => """
      {logbook(sailed, trail)}

      The crown can escape this plan: {letters(trail, " → ")}
      Type undo or restart to try another way.
      """
    some(_) => """
      {logbook(sailed)}

      Boat 1 can search {choices(sailed, sailed.boats().first)}.
      Boat 2 can search {choices(sailed, sailed.boats().second)}. Where to?
      """
  }
}

fn choices(sailed: Voyage, from: Island) -> Text {
  letters(sailed.sea.chart.within_a_day(from), " ")
}

table wind_label(wind: Wind) -> Str {
  :north => "↑ north"
  :east  => "→ east"
  :south => "↓ south"
  :west  => "← west"
}

type Canvas { rows: List<List<Char>> = [] }

fn Canvas.put(edit self, column: Size, row: Size, mark: Char) {
  @rows.grow_to(row + 1, [])
  @rows[row].grow_to(column + 1, ' ')
  @rows[row][column] = mark
}

// The passage has to be level or diagonal.
fn Canvas.draw_passage(edit self, from: Spot, to: Spot) {
  (across, down) = ((to.east - from.east).sign(), (to.south - from.south).sign())
  mark: Char = if down == 0 { '-' } else if across == down { '\\' } else { '/' }
  for step in 0..(to.east - from.east).abs() {
    @put(from.east + step * across, from.south + step * down, mark)
  }
}

// Returns the column and row of each island's letter.
fn layout(waters: Chart) -> List<Spot> {
  west = waters.spots.map(spot => spot.east).min() else return []
  north = waters.spots.map(spot => spot.south).min() else return []
  waters.spots.map(spot => Spot {
    east: margin + (spot.east - west) * scale,
    south: (spot.south - north) * scale,
  })
}

// Draws the chart as it is on the morning after the plan's last day.
fn shaded_chart(sailed: Voyage) -> Text {
  spots = layout(sailed.sea.chart)
  var canvas = Canvas {}
  for (from, to) in sailed.sea.chart.passages { canvas.draw_passage(spots[from], spots[to]) }

  shade = crown.shaded(sailed)
  for island, spot in spots {
    canvas.put(spot.east - 1, spot.south, if shade.has(island) { '▒' } else { '(' })
    canvas.put(spot.east, spot.south, letter(island))
    canvas.put(spot.east + 1, spot.south, if shade.has(island) { '▒' } else { ')' })
    if sailed.boats().first == island { canvas.put(spot.east - margin, spot.south, '1') }
    if sailed.boats().second == island { canvas.put(spot.east + margin, spot.south, '2') }
  }

  canvas.rows.map(row => "  " + row.map(mark => "{mark}").join("")).join("\n")
}

// Tabulates each day's searches and the wind that follows them. If a trail is given, the crown has
// a row too.
fn logbook(sailed: Voyage, trail: [Island] = []) -> Text {
  days = List.filled_by(sailed.sea.winds.size, day => "{day + 1}")
  var rows: List<List<Text>> = [
    row("Day", days),
    row("Boat 1", sailed.plan.map(boats => "{letter(boats.first)}")),
    row("Boat 2", sailed.plan.map(boats => "{letter(boats.second)}")),
    row("Night wind", sailed.sea.winds.map(wind => "{wind_label(wind)}")),
  ]
  if not trail.is_empty() {
    rows.push(
      row("Crown", List.filled_by(trail.size - 1, day => letters(trail[day..day + 2], " to ")))
    )
  }

  table_of(rows)
}

// Tabulates where the crown may land from each island, on each night that's left.
pub fn forecast(sailed: Voyage) -> Text {
  waters = sailed.sea.chart
  winds = sailed.sea.winds[sailed.plan.size..]
  var rows: List<List<Text>> = [
    row("Night", List.filled_by(winds.size, night => "{sailed.plan.size + night + 1}")),
    row("Wind", winds.map(wind => "{wind_label(wind)}")),
  ]
  for island in waters.islands() {
    rows.push(
      row("From {letter(island)}", winds.map(wind => letters(waters.landings(wind, island), " ")))
    )
  }

  table_of(rows)
}

fn row(take heading: Text, take cells: List<Text>) -> List<Text> {
  cells.insert(0, heading)
  cells
}

fn table_of(rows: [List<Text>]) -> Text {
  unicode.format_table(rows, []).lines().map(line => "  {line}").join("\n")
}
