// Writes a journal as plain text, and reads one back, trusting nothing in it.
import ./crown
import ./journal { Entry, Help, Journal }
import ./puzzle { Number, sea_of }
import ./spelling { parse_day, spell_plan }
import ./voyage { Archipelago, Boats, Voyage }

const heading = "crown journal at "
const no_days = "-"

pub table Flaw | message: LogLine {
  bad_heading  | "expected `crown journal at` and a number"
  bad_entry    | "expected a number, help, plan and win, as in `2 hint BC,GD -`"
  out_of_order | "the numbers have to rise"
  blank_entry  | "the archipelago has no planned day, help or win"
  illegal_plan | "the plan isn't legal"
  false_win    | "the win isn't a legal sure capture"
  missing_win  | "the plan wins, but there's no win"
}

pub data BadLine { line_number: Int, flaw: Flaw }

pub fn encode(book: Journal) -> Text {
  var text = "{heading}{book.last_opened}\n"
  for number in book.numbers() {
    entry = book.entries[number]
    win = if entry.win is some(capture) { encode_days(capture.plan) } else { no_days }
    text.add("{number} {entry.help.word} {encode_days(entry.sailed.plan)} {win}\n")
  }

  text
}

fn encode_days(days: [Boats]) -> Text {
  if days.is_empty() { no_days } else { spell_plan(days, ",") }
}

// Takes bytes, so that a line which isn't text is reported like any other. A wrong file may be
// huge, so its lines, fields and days are read where they are, and never gathered into a list.
pub fn decode(contents: [u8]) -> Journal {
  var book = Journal.new(), previous = 0
  if contents.is_empty() { return book }

  for index, line in (contents.strip_suffix("\n") else contents).split('\n') {
    {
      if index == 0 {
        book.turn_to(parse_heading(line) else fail Flaw.bad_heading)
      } else {
        previous = add_line(edit book, line, previous)
      }
    } catch flaw {
      fail BadLine { line_number: index + 1, flaw }
    }
  }

  book
}

// Returns the line's archipelago, which has to come after the previous line's.
fn add_line(edit book: Journal, line: [u8], previous: Int) -> Number {
  fields = parse_fields(line) else fail Flaw.bad_entry
  if fields.number <= previous { fail Flaw.out_of_order }
  entry = check_entry(fields)

  // Recording the win and then the plan, as play did, leaves just one way to change an entry.
  if entry.win is some(capture) { book.record(fields.number, entry.help, capture) }
  book.record(fields.number, entry.help, entry.sailed)
  fields.number
}

// What a line says, before it has been checked against its archipelago. The plan and the win are
// known to be well spelled.
type Fields { number: Number, help: Help, plan: [u8], win: [u8] }

fn check_entry(fields: Fields) -> Entry {
  claim if succeeds {
    result.sailed.sea == sea_of(fields.number) and result.is_true()
  }

  sea = sea_of(fields.number)
  sailed = replay(sea, fields.plan) catch _ { fail Flaw.illegal_plan }
  var entry = Entry { help: fields.help, sailed, win: none }
  if fields.win != no_days.bytes {
    capture = replay(sea, fields.win) catch _ { fail Flaw.false_win }
    if not crown.is_caught(capture) { fail Flaw.false_win }
    entry.win = capture
  } else if crown.is_caught(sailed) {
    fail Flaw.missing_win
  }

  if entry.is_blank() { fail Flaw.blank_entry }
  entry
}

fn replay(sea: Archipelago, days: [u8]) -> Voyage {
  var sailed = Voyage.new(sea)
  if days == no_days.bytes { return sailed }
  for day in days.split(',') {
    sailed.sail(parse_day(day) else panic("Fields has a misspelled day"))
  }

  sailed
}

fn parse_heading(line: [u8]) -> Number? { parse_number(try line.strip_prefix(heading)) }

fn parse_fields(line: [u8]) -> Fields? {
  var words = line.split(' ')
  (number, help, plan, win) =
    (try words.next(), try words.next(), try words.next(), try words.next())
  if words.next() is not none or not spells_days(plan) or not spells_days(win) { return none }
  Fields {
    number: try parse_number(number),
    help: try Help.all.first_where(level => level.word.bytes == help),
    plan,
    win,
  }
}

fn parse_number(digits: [u8]) -> Number? {
  if digits.starts_with("0") { none } else { Number.of(try digits.parse_digits(10)) }
}

fn spells_days(field: [u8]) -> Bool {
  field == no_days.bytes or field.split(',').all(day => parse_day(day) is not none)
}
