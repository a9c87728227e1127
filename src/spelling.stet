// An island's letter, and how days are spelled with it. The screen, the player's commands and the
// journal's file all use these, so a change here changes the form of saved files.
import ./chart { Island }
import ./voyage { Boats }

pub fn letter(island: Island) -> Char {
  require 0 <= island < 26

  Char('A' + u8(island))
}

// Only a capital is an island's letter. The chart may have no such island.
fn parse_island(capital: u8) -> Island? {
  if capital is 'A'..='Z' { Int(capital - 'A') } else { none }
}

pub fn letters(islands: [Island], separator: Str) -> Text {
  islands.map(island => "{letter(island)}").join(separator)
}

// Spells each day as two letters, with boat 1's first.
pub fn spell_plan(plan: [Boats], separator: Str) -> Text {
  plan.map(boats => letters([boats.first, boats.second], "")).join(separator)
}

// Reads one day, just as `spell_plan` spells it.
pub fn parse_day(day: [u8]) -> Boats? {
  [first, second] = day else return none
  Boats { first: try parse_island(first), second: try parse_island(second) }
}
