// What the tests that run the real main on a simulated machine share. Those of plain play are in
// ../main.tests, and each other subject has a file in this folder.
import server/scenarios {
  CommandResult, HostProcess, becomes_true, read_file, run_command, start_command,
}
import ../game { Game }
import ../instructions { rules }
import ../main
import ../player { enter }
import ../puzzle { Number }

// The messages are written out here, so that a change to one is noticed.
pub const reminder = "Type an island's letter for each boat, as in A C, or type help."
pub const file_name = "voyages.txt"
pub const keeping = "--journal {file_name}"
pub const save_failed = "crown: can't save the journal: "
pub const warning = "The journal may already have your last change.\n"

// More calls to the disk than a game's start, or a save, ever makes.
pub const many_calls = 60

// What a player might type, starting from archipelago 1.
pub table Typed | line: Str {
  one_day       | "e d"
  winning_plan  | "ed cd ad"
  failing_plan  | "ed cd cf"
  refused_day   | "z z"
  typo          | "udno"
  blank         | ""
  change_early  | "change 1 ef"
  change_later  | "change 2 cd"
  change_last   | "change 3 ad"
  undo          | "undo"
  restart       | "restart"
  winds         | "winds"
  hint          | "hint"
  answer        | "answer"
  help          | "help"
  next          | "next"
  visit         | "visit 1"
}

pub fn with_tool(scene: fn()) { scenarios.run(main.main, autostart: false, scene) }

// What a game with no journal shows once this plan has been typed.
pub fn view(number: Number, plan: Str = "") -> Text {
  var session = Game.new(number)
  enter(edit session, plan)
}

// All that a game prints, if these are its first screen and its replies.
fn transcript(replies: [Text]) -> Text { "{rules}\n{reminder}\n\n{replies.join("\n\n")}\n" }

pub fn check_replies(arguments: Str, input: Str, replies: [Text]) {
  expect run_command(arguments, input: input) == CommandResult { stdout: transcript(replies) }
}

// Returns a game that's waiting for its first line.
pub fn started(arguments: Str) -> HostProcess {
  process = start_command(arguments)
  expect becomes_true(1s, () => process.stdout().ends_with("Where to?\n"))
  process
}

// The line's change can't be saved, so it gets a message in place of its reply. The file is known
// to have been left alone, so there's no second line.
pub fn check_stops(process: HostProcess, line: Str) {
  (shown, contents) = (process.stdout(), read_file(file_name))
  process.type_text("{line}\nchart\n")
  expect process.wait_for_exit(1s) == 2
  expect process.stdout() == shown
  expect process.stderr().starts_with("{save_failed}\"{file_name}\"")
  expect process.stderr().lines().size == 1
  expect read_file(file_name) == contents
}
