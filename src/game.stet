// A session of play, which answers each command with some lines of text.
part game_spec

import ./command { Command, DayCount, DayNumber }
import ./hint
import ./instructions
import ./journal { Help, Journal, has_recorded, keeps_wins }
import ./picture
import ./puzzle { Number, Puzzle, sea_of }
import ./spelling { letter, spell_plan }
import ./voyage { Boats, Refusal, Voyage }

pub type Game { current: Puzzle, sailed: Voyage, pub readonly journal: Journal? }
  // The archipelago that's being played is the one that has a sure capture.
  claim @sailed.sea == @current.answer.sea
  claim @sailed.sea == sea_of(@current.number)
  claim if @journal is some(book) { book.last_opened == @current.number }

// Opens an archipelago, with the plan that the journal has for it.
pub fn Game.new(number: Number, take book: Journal? = none) -> Game {
  claim result.current.number == number and result.sailed.plan == recorded_plan(old book, number)
  claim result.journal?.entries == (old book)?.entries

  current = Puzzle.new(number)
  var sailed = Voyage.new(current.answer.sea)
  if edit book is some(records) {
    records.turn_to(number)
    if records.entries.get(number) is some(entry) { sailed = entry.sailed }
  }

  Game { current, sailed, journal: book }
}

pub fn Game.obey(edit self, order: Command) -> Text {
  claim @sailed.plan == plan_after(old self, order, @current.number)

  // Change alters no day but the one that I name.
  claim if order is :change(named, _) {
    @sailed.plan.size == old @sailed.plan.size and every day in 0..@sailed.plan.size {
      day + 1 == named or @sailed.plan[day] == (old @sailed.plan)[day]
    }
  }

  // Only next and visit change the archipelago.
  claim match order {
    :visit(number) => @current.number == number
    :next if (old self).next_number() is some(number) => @current.number == number
    else => @current == old @current
  }

  // Play keeps the journal up to date, and never loses or alters a win.
  claim match (old @journal, @journal) {
    (some(before), some(after)) => keeps_wins(before, after)
      and has_recorded(before, after, @current.number, help_asked(order), @sailed)
    (none, none) => true
    else => false
  }

  reply = @carry_out(order)
  if edit @journal is some(book) { book.record(@current.number, help_asked(order), @sailed) }
  reply
}

table help_asked(order: Command) -> Help {
  :hint   => :hint
  :answer => :answer
  else    => :unaided
}

// No command but hint or answer stops a win from being unaided, and a hint never counts as the
// answer.
claim every order: Command {
  (help_asked(order) is :unaided) == (order is not :hint | :answer)
    and (help_asked(order) is :answer) == (order is :answer)
}

fn Game.carry_out(edit self, order: Command) -> Text {
  match order {
    :sail(days) => @sail_after(@sailed.plan.size, days)
    :change(day, to) => @change(day, to)
    :undo(days) => @undo(days)
    :restart => @rewind(0)
    :chart => @view()
    :winds if @sailed.days_left() == 0 => "No nights are left."
    :winds => picture.forecast(@sailed)
    :hint => hint.advice(@sailed)
    :answer => @answer()
    :next => @visit(@next_number() else return "This is the last archipelago.")
    :visit(number) => @visit(number)
    :journal =>
      @journal?.listing() else "No journal is being kept. Start with --journal FILE to keep one."
    :help => "{instructions.rules}\n\n{instructions.commands}"
    :quit => "Fair winds!"
  }
}

// Plans these days in place of all but the first `kept`, unless one of them is refused.
fn Game.sail_after(edit self, kept: Size, days: [Boats]) -> Text {
  require kept <= @sailed.plan.size
  claim @sailed.plan
    == if (old @sailed).allows_after(kept, days) {
      (old @sailed.plan)[..kept] + days
    } else {
      old @sailed.plan
    }

  var draft = @sailed
  draft.rewind(kept)
  for done, boats in days {
    invariant draft.sea == @sailed.sea and draft.plan == @sailed.plan[..kept] + days[..done]

    draft.sail(boats) catch refusal { return "{explain(refusal, draft)} The plan is unchanged." }
  }

  @sailed = draft
  @view()
}

fn explain(refusal: Refusal, sailed: Voyage) -> Text {
  match refusal {
    :out_of_days => "There are only {sailed.sea.winds.size} days."
    :too_far(_, _, to) if not sailed.sea.chart.has(to) => "There is no island {letter(to)}."
    :too_far(boat, from, to) => "On day {sailed.plan.size + 1}, boat {boat} has no passage from {letter(from)} to {letter(to)}."
  }
}

fn Game.change(edit self, day: DayNumber, to: Boats) -> Text {
  claim @sailed.plan == plan_after(old self, :change(day, to), @current.number)

  planned = @sailed.plan.size
  if planned == 0 { return "There's nothing to change." }
  if day > planned { return too_few_days(planned) }

  // The later days are sailed again, since the next one may now be out of a boat's reach.
  @sail_after(day - 1, [to] + @sailed.plan[day..])
}

fn too_few_days(planned: Size) -> Text { "The plan has only {planned.with_noun("day", "days")}." }

fn Game.undo(edit self, days: DayCount) -> Text {
  planned = @sailed.plan.size
  if planned == 0 { return "There's nothing to undo." }
  if days > planned { return too_few_days(planned) }

  @rewind(planned - days)
}

fn Game.rewind(edit self, days: Size) -> Text {
  @sailed.rewind(days)
  @view()
}

fn Game.answer(self) -> Text {
  "From day 1, this plan is a sure capture: {spell_plan(@current.answer.plan, " ")}"
}

fn Game.has_won(self, number: Number) -> Bool { @journal is some(book) and book.has_won(number) }

// Returns the first archipelago after this one that the journal has no win for.
fn Game.next_number(self) -> Number? {
  claim if result is some(next) { next > @current.number and not @has_won(next) }
  claim every later: Number {
    if later > @current.number and not @has_won(later) { result is some(next) and next <= later }
  }

  var number = @current.number
  loop {
    number = try number.checked_add(1)
    if not @has_won(number) { return number }
  }
}

fn Game.visit(edit self, number: Number) -> Text {
  self = Game.new(number, @journal.take())
  @view()
}

pub fn Game.view(self) -> Text { picture.screen(@current.number, @sailed) }
