// Reads a line that the player typed.
import ./puzzle { Number }
import ./spelling
import ./voyage { Boats }

pub type DayCount = Int where it >= 1

// As in the logbook, the first day is 1.
pub type DayNumber = Int where it >= 1

pub type Command =
  | sail(days: List<Boats>)
  | change(day: DayNumber, to: Boats)
  | undo(DayCount)
  | restart
  | chart
  | winds
  | hint
  | answer
  | next
  | visit(Number)
  | journal
  | help
  | quit

// No command is two letters long, since those name the islands of a day's search.
pub fn parse(line: Str) -> Command? {
  plain = line.lower_ascii().replace(",", " ")
  words = plain.words().list()
  match words {
    [] | ["chart"] => :chart
    ["change", day, ..] => {
      [to] = try parse_days(words[2..]) else return none
      :change(try DayNumber.of(try day.to_int()), to)
    }
    ["undo" | "u"] => :undo(1)
    ["undo" | "u", count] => :undo(try DayCount.of(try count.to_int()))
    ["restart"] => :restart
    ["winds"] => :winds
    ["hint"] => :hint
    ["answer"] => :answer
    ["next"] => :next
    ["visit", number] => :visit(try Number.of(try number.to_int()))
    ["journal"] => :journal
    ["help" | "?"] => :help
    ["quit" | "q"] => :quit
    else => :sail(try parse_days(words))
  }
}

// Each day is two letters in either case, written together or apart.
fn parse_days(words: [Str]) -> List<Boats>? {
  var days = List<Boats>(), day = ""
  for word in words {
    day += word
    if day.size == 2 {
      days.push(try spelling.parse_day([day[0].upper_ascii(), day[1].upper_ascii()]))
      day.clear()
    }
  }

  if day.is_empty() { days } else { none }
}
