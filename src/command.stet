// Reads a line that the player typed.
import ./puzzle { Number }
import ./spelling
import ./voyage { Boats }

pub type DayCount = Int where it >= 1

// As in the logbook, the first day is 1.
pub type DayNumber = Int where it >= 1

pub type Command =
  | sail(days: List<Boats>)
  | change(day: DayNumber, to: Boats)
  | undo(DayCount)
  | restart
  | chart
  | winds
  | hint
  | answer
  | next
  | visit(Number)
  | journal
  | help
  | quit

// A line may be in either case, so it's put in capitals, as islands are spelled.
// No command is two letters long, since those name the islands of a day's search.
pub fn parse(line: Str) -> Command? {
  plain = line.upper_ascii().replace(",", " ")
  words = plain.words().list()
  match words {
    [] | ["CHART"] => :chart
    ["CHANGE", day, ..] => {
      [to] = try parse_days(words[2..]) else return none
      :change(try DayNumber.of(try day.to_int()), to)
    }
    ["UNDO" | "U"] => :undo(1)
    ["UNDO" | "U", count] => :undo(try DayCount.of(try count.to_int()))
    ["RESTART"] => :restart
    ["WINDS"] => :winds
    ["HINT"] => :hint
    ["ANSWER"] => :answer
    ["NEXT"] => :next
    ["VISIT", number] => :visit(try Number.of(try number.to_int()))
    ["JOURNAL"] => :journal
    ["HELP" | "?"] => :help
    ["QUIT" | "Q"] => :quit
    else => :sail(try parse_days(words))
  }
}

// Each day is two letters, written together or apart.
fn parse_days(words: [Str]) -> List<Boats>? {
  var days = List<Boats>(), day = ""
  for word in words {
    day += word
    if day.size == 2 {
      days.push(try spelling.parse_day(day))
      day.clear()
    }
  }

  if day.is_empty() { days } else { none }
}
