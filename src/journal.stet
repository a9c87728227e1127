// What the player has planned, asked for and won in each archipelago.
import ./crown
import ./picture { spell_plan }
import ./puzzle { Number }
import ./voyage { Voyage }

// The rows go from the least help to the most. The file has the word, and the listing the phrase.
pub table Help | word: Str | phrase: Str {
  unaided      | "none"    | "unaided"
  hint         | "hint"    | "with hints"
  answer       | "answer"  | "with the answer"
}

// A voyage carries its archipelago, which is too slow to make again for each line of a listing.
pub data Entry { help: Help, sailed: Voyage, win: Voyage? }

pub fn Entry.is_blank(self) -> Bool {
  @help is :unaided and @sailed.plan.is_empty() and @win is none
}

pub type Journal { pub last_opened: Number, pub readonly entries: Map<Number, Entry> }

pub fn Journal.new(last_opened: Number = 1) -> Journal { Journal { last_opened, entries: Map() } }

// Notes any help that was just asked for in an archipelago, and then the plan as it stands there.
pub fn Journal.record(edit self, number: Number, asked: Help, sailed: Voyage) {
  earlier: read Entry? = @entries.get(number)
  var entry = Entry { help: earlier?.help else :unaided, sailed, win: earlier?.win }
  if entry.win is none {
    if Int(asked) > Int(entry.help) { entry.help = asked }
    if crown.is_caught(sailed) { entry.win = sailed }
  }

  if entry.is_blank() { _ = @entries.swap_remove(number) } else { @entries[number] = entry }
}

pub fn Journal.has_won(self, number: Number) -> Bool { @entries.get(number)?.win is not none }

pub fn Journal.numbers(self) -> List<Number> { @entries.keys().sorted() }

pub fn Journal.listing(self) -> Text {
  lines = @numbers().map(number => "Archipelago {number}: {@entries[number].summary()}\n")
  won = @entries.count((_, entry) => entry.win is not none)
  unaided = @entries.count((_, entry) => entry.win is not none and entry.help is :unaided)
  "{lines.join("")}Won: {won}. Unaided: {unaided}."
}

fn Entry.summary(self) -> Text {
  match @win {
    some(win) => "won {@help.phrase}, {spell_plan(win.plan, " ")}"
    none => "{@sailed.plan.size} of {@sailed.sea.winds.size} days planned {@help.phrase}"
  }
}
