// Writes a journal as plain text, and reads one back, trusting nothing in it.
import ./crown
import ./journal { Entry, Help, Journal }
import ./puzzle { Number, days_allowed, sea_of }
import ./spelling { parse_day, spell_plan }
import ./voyage { Archipelago, Boats, Voyage }

const heading = "crown journal at "
const no_days = "-"

pub table Flaw | message: LogLine {
  bad_heading  | "expected `crown journal at` and a number"
  bad_entry    | "expected a number, help, plan and win, as in `2 hint BC,GD -`"
  out_of_order | "the numbers have to rise"
  blank_entry  | "the archipelago has no planned day, help or win"
  illegal_plan | "the plan isn't legal"
  false_win    | "the win isn't a legal sure capture"
  missing_win  | "the plan wins, but there's no win"
}

pub data BadLine { line_number: Int, flaw: Flaw }

pub fn encode(book: Journal) -> Text {
  var text = "{heading}{book.last_opened}\n"
  for number in book.numbers() {
    entry = book.entries[number]
    win = if entry.win is some(capture) { encode_days(capture.plan) } else { no_days }
    text.add("{number} {entry.help.word} {encode_days(entry.sailed.plan)} {win}\n")
  }

  text
}

fn encode_days(days: [Boats]) -> Text {
  if days.is_empty() { no_days } else { spell_plan(days, ",") }
}

// Takes bytes, so that a line which isn't text is reported like any other. A wrong file may be
// huge, so its lines and fields are read where they are, and never gathered into a list.
pub fn decode(contents: [u8]) -> Journal {
  var book = Journal.new(), previous = 0
  if contents.is_empty() { return book }

  for index, line in (contents.strip_suffix("\n") else contents).split('\n') {
    {
      if index == 0 {
        book.turn_to(parse_heading(line) else fail Flaw.bad_heading)
      } else {
        previous = add_line(edit book, line, previous)
      }
    } catch flaw {
      fail BadLine { line_number: index + 1, flaw }
    }
  }

  book
}

// Returns the line's archipelago, which has to come after the previous line's.
fn add_line(edit book: Journal, line: [u8], previous: Int) -> Number {
  fields = parse_fields(line) else fail Flaw.bad_entry
  if fields.number <= previous { fail Flaw.out_of_order }
  entry = check_entry(fields)

  // Recording the win and then the plan, as play did, leaves just one way to change an entry.
  if entry.win is some(capture) { book.record(fields.number, entry.help, capture) }
  book.record(fields.number, entry.help, entry.sailed)
  fields.number
}

// What a line says, before it has been checked against its archipelago.
type Fields { number: Number, help: Help, plan: Days, win: Days }

// A field may have any number of days, so they're only listed if the archipelago has time for them.
type Days = listed(List<Boats>) | too_many

fn check_entry(fields: Fields) -> Entry {
  claim if succeeds {
    result.sailed.sea == sea_of(fields.number) and result.has_correct_win()
  }

  sea = sea_of(fields.number)
  sailed = replay(sea, fields.plan) else fail Flaw.illegal_plan
  var entry = Entry { help: fields.help, sailed, win: none }
  if fields.win is not :listed([]) {
    capture = replay(sea, fields.win) else fail Flaw.false_win
    if not crown.is_caught(capture) { fail Flaw.false_win }
    entry.win = capture
  } else if crown.is_caught(sailed) {
    fail Flaw.missing_win
  }

  if entry.is_blank() { fail Flaw.blank_entry }
  entry
}

// Returns none if the days aren't a legal plan.
fn replay(sea: Archipelago, days: Days) -> Voyage? {
  :listed(plan) = days else return none
  var sailed = Voyage.new(sea)
  for boats in plan {
    sailed.sail(boats) catch _ { return none }
  }

  sailed
}

fn parse_heading(line: [u8]) -> Number? { parse_number(try line.strip_prefix(heading)) }

fn parse_fields(line: [u8]) -> Fields? {
  var words = line.split(' ')
  (digits, help, plan, win) =
    (try words.next(), try words.next(), try words.next(), try words.next())
  if words.next() is not none { return none }
  number = try parse_number(digits)
  Fields {
    number,
    help: try Help.all.first_where(level => level.word.bytes == help),
    plan: try parse_days(plan, days_allowed(number)),
    win: try parse_days(win, days_allowed(number)),
  }
}

fn parse_number(digits: [u8]) -> Number? {
  if digits.starts_with("0") { none } else { Number.of(try digits.parse_digits(10)) }
}

fn parse_days(field: [u8], allowed: Size) -> Days? {
  if field == no_days.bytes { return :listed([]) }
  var days = List<Boats>(), rest = field.split(',')
  while days.size <= allowed {
    spelled = rest.next() else return :listed(days)
    days.push(try parse_day(spelled))
  }

  // The other days are read too, since a line's form is checked before its plan.
  if (copy rest).all(spelled => parse_day(spelled) is not none) { :too_many } else { none }
}
