// What the player has planned, asked for and won in each archipelago.
import ./crown { is_sure_capture }
import ./puzzle { Number, sea_of }
import ./spelling { spell_plan }
import ./voyage { Boats, Voyage }

// The rows go from the least help to the most. The file has the word, and the listing the phrase.
pub table Help | word: Str | phrase: Str {
  unaided      | "none"    | "unaided"
  hint         | "hint"    | "with hints"
  answer       | "answer"  | "with the answer"
}

// A voyage carries its archipelago, which is too slow to make again for each line of a listing.
pub data Entry { help: Help, sailed: Voyage, win: Voyage? }

pub fn Entry.is_blank(self) -> Bool {
  @help is :unaided and @sailed.plan.is_empty() and @win is none
}

pub type Journal { pub readonly last_opened: Number, pub readonly entries: Map<Number, Entry> }
  // Every plan belongs to the archipelago that it's listed under.
  claim every number, entry in @entries { entry.sailed.sea == sea_of(number) }
  // Every win is a sure capture of that archipelago, and no plan wins without one.
  claim every _, entry in @entries { entry.has_correct_win() }
  // Only archipelagos with a planned day, help or a win are listed.
  claim every _, entry in @entries { not entry.is_blank() }
  claim every method { keeps_wins(old self, self) }

// A win has to be a sure capture of the same archipelago, and a plan that wins has to have one.
pub spec fn Entry.has_correct_win(self) -> Bool {
  match @win {
    some(capture) => capture.sea == @sailed.sea and is_sure_capture(capture)
    none => not is_sure_capture(@sailed)
  }
}

// No win has been lost or altered, and nor has the help that it took.
pub spec fn keeps_wins(before: Journal, after: Journal) -> Bool {
  every number, entry in before.entries {
    if entry.win is not none {
      after.entries.get(number) is some(now) and now.win == entry.win and now.help == entry.help
    }
  }
}

pub spec fn Journal.plan_in(self, number: Number) -> [Boats] {
  if @entries.get(number) is some(entry) { entry.sailed.plan } else { [] }
}

spec fn Journal.help_in(self, number: Number) -> Help {
  if @entries.get(number) is some(entry) { entry.help } else { :unaided }
}

spec fn Journal.win_in(self, number: Number) -> Voyage? {
  if @entries.get(number) is some(entry) { entry.win } else { none }
}

// The journal has taken in this help and plan for one archipelago, and left the others alone.
pub spec fn has_recorded(
  before: Journal,
  after: Journal,
  number: Number,
  asked: Help,
  sailed: Voyage,
) -> Bool {
  after.plan_in(number) == sailed.plan
    and (if before.win_in(number) is none {
      after.help_in(number) == most_of(before.help_in(number), asked)
        and if is_sure_capture(sailed) {
          after.win_in(number) == sailed
        } else {
          after.win_in(number) is none
        }
    })
    and every other: Number {
      other == number or after.entries.get(other) == before.entries.get(other)
    }
}

spec fn most_of(earlier: Help, asked: Help) -> Help {
  match (earlier, asked) {
    (:unaided, :unaided) => :unaided
    (:answer, _) | (_, :answer) => :answer
    else => :hint
  }
}

pub fn Journal.new(last_opened: Number = 1) -> Journal { Journal { last_opened, entries: Map() } }

pub fn Journal.turn_to(edit self, number: Number) { @last_opened = number }

// Notes any help that was just asked for in an archipelago, and then the plan as it stands there.
pub fn Journal.record(edit self, number: Number, asked: Help, sailed: Voyage) {
  proved require sailed.sea == sea_of(number)
  claim has_recorded(old self, self, number, asked, sailed)
  claim @last_opened == old @last_opened

  earlier: read Entry? = @entries.get(number)
  var entry = Entry { help: earlier?.help else :unaided, sailed, win: earlier?.win }
  if entry.win is none {
    if Int(asked) > Int(entry.help) { entry.help = asked }
    if crown.is_caught(sailed) { entry.win = sailed }
  }

  if entry.is_blank() { _ = @entries.swap_remove(number) } else { @entries[number] = entry }
}

pub fn Journal.has_won(self, number: Number) -> Bool {
  claim result == (@win_in(number) is not none)

  @entries.get(number)?.win is not none
}

pub fn Journal.numbers(self) -> List<Number> { @entries.keys().sorted() }

pub fn Journal.listing(self) -> Text {
  lines = @numbers().map(number => "Archipelago {number}: {@entries[number].summary()}\n")
  won = @entries.count((_, entry) => entry.win is not none)
  unaided = @entries.count((_, entry) => entry.win is not none and entry.help is :unaided)
  "{lines.join("")}Won: {won}. Unaided: {unaided}."
}

fn Entry.summary(self) -> Text {
  match @win {
    some(win) => "won {@help.phrase}, {spell_plan(win.plan, " ")}"
    none => "{@sailed.plan.size} of {@sailed.sea.winds.size} days planned {@help.phrase}"
  }
}
