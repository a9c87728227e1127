// Plain play, through the real main on a simulated machine. The tests of `change` and the journal
// are in end_to_end/.
import server/scenarios { becomes_true, run_command }
import ./end_to_end/helpers { Typed, check_replies, started, with_tool }

type Script = List<Typed> where it.size <= 20

// The claims about commands end at Game.obey. This checks that main hands it every command, prints
// every reply, and does nothing else to the game.
fn check_session(script: [Typed]) {
  var session = Game.new(1)
  var replies: List<Text> = [session.view()]
  for typed in script {
    replies.push(
      if command.parse(typed.line) is some(order) { session.obey(order) } else { reminder }
    )
  }

  check_replies("", script.map(typed => "{typed.line}\n").join(""), replies)
}

test "each line is answered as it arrives, until the player quits" with scenarios {
  with_tool(() => {
    process = started("")
    process.type_text("undo\n")
    expect becomes_true(1s, () => process.stdout().ends_with("There's nothing to undo.\n"))
    process.type_text("quit\nhelp\n")
    expect process.wait_for_exit(1s) == 0
    expect process.stdout().ends_with("Fair winds!\n")
  })
}

test "nonsense gets a reminder, and the end of the input ends the game" with scenarios {
  with_tool(() => {
    played = run_command("2", input: "ahoy\r\nundo")
    expect played.exit_code == 0
    expect played.stdout.contains("Archipelago 2, dawn of day 1 of 4")
    expect played.stdout.ends_with("\n{reminder}\n\nThere's nothing to undo.\n")
  })
}

test "an archipelago's number has to be positive" with scenarios {
  with_tool(() => {
    for arguments in ["0", "-1", "one", "1 2"] { expect run_command(arguments).exit_code == 2 }
  })
}

test "a typo loses nothing, and play goes on after a failed plan or a win" with scenarios {
  plan = each(Typed.one_day, :failing_plan, :winning_plan)
  with_tool(() => check_session([plan, :typo, :blank, :undo, :next, :typo, :blank]))
}

test "every line gets the game's own reply" (script: Script) with scenarios {
  with_tool(() => check_session(script))
}
