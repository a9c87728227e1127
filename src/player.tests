// Types lines into a game, for the tests that play one without running main.
import ./command
import ./game { Game }

// Returns the game's reply.
pub fn enter(edit session: Game, line: Str) -> Text {
  session.obey(command.parse(line) else panic("a typo in the test"))
}
