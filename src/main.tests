// Plain play, through the real main on a simulated machine. The tests of `change` and the journal
// are in end_to_end/.
import server/scenarios { becomes_true, run_command }
import ./end_to_end/helpers { Typed, check_replies, started, view, with_tool }

type Script = List<Typed> where it.size <= 20

// The claims about commands end at Game.obey. This checks that main hands it every command, prints
// every reply, and does nothing else to the game.
fn check_session(script: [Typed]) {
  var session = Game.new(1)
  var replies: List<Text> = [session.view()]
  for typed in script {
    replies.push(
      if command.parse(typed.line) is some(order) { session.obey(order) } else { reminder }
    )
  }

  check_replies("", script.map(typed => "{typed.line}\n").join(""), replies)
}

test "each line is answered as it arrives, until the player quits" with scenarios {
  with_tool(() => {
    process = started("")
    process.type_text("undo\n")
    expect becomes_true(1s, () => process.stdout().ends_with("There's nothing to undo.\n"))
    process.type_text("quit\nhelp\n")
    expect process.wait_for_exit(1s) == 0
    expect process.stdout().ends_with("Fair winds!\n")
  })
}

test "nonsense gets a reminder, and the end of the input ends the game" with scenarios {
  with_tool(() => {
    played = run_command("2", input: "ahoy\r\nundo")
    expect played.exit_code == 0
    expect played.stdout.contains("Archipelago 2, dawn of day 1 of 4")
    expect played.stdout.ends_with("\n{reminder}\n\nThere's nothing to undo.\n")
  })
}

test "an archipelago's number has to be positive" with scenarios {
  with_tool(() => {
    for arguments in ["0", "-1", "one", "1 2"] { expect run_command(arguments).exit_code == 2 }
    played = run_command("0", input: "ed\n")
    expect played.stdout == "" and played.stderr.contains("NUMBER")
  })
}

test "a typo loses nothing, and play goes on after a failed plan or a win" with scenarios {
  plan = each(Typed.one_day, :failing_plan, :winning_plan)
  with_tool(() => check_session([plan, :typo, :blank, :undo, :next, :typo, :blank]))
}

test "every line gets the game's own reply" (script: Script) with scenarios {
  with_tool(() => check_session(script))
}

test "help and typos leave the plan alone, and nothing is read after quit" with scenarios {
  help = """
    THE WINDBLOWN CROWN
    The crown could be on any shaded island, ▒A▒, but not on a clear one, (A).
    By day, boats 1 and 2 each sail one passage or stay, and search their island.
    By night, the crown must hop along a passage that leads downwind, straight or
    on a slant. Where none does, an eddy may carry it along any passage.
    Leave it nowhere to be before the days run out.

    Commands:
      A C       send boat 1 to A and boat 2 to C. For several days, type AC BC ...
      change N A C
                send them to A and C on day N instead, and keep the other days
      undo [N]  take back the last day, or the last N
      restart   take back the whole plan
      chart     show the chart again
      winds     list where the crown may hop from each island, night by night
      hint      suggest the next day, or say where the plan went wrong
      answer    give away a whole sure capture
      next      go on to the next archipelago
      visit N   go to archipelago N. From 10 on, they take a full week
      journal   list your plans and wins, if you started with --journal FILE
      help      show the rules and this list
      quit      leave the game
    """
  with_tool(() => check_replies("", "help\nE, d\nudno\nc\n\n?\nQ\ncd\n", [
    view(1),
    help,
    view(1, "ed"),
    reminder,
    reminder,
    view(1, "ed"),
    help,
    "Fair winds!",
  ]))
}

test "winds lists the nights that are left, until the plan has failed" with scenarios {
  every_night = """
      Night   1        2       3
      Wind    ↑ north  → east  ↑ north
      From A  C D      D       C D
      From B  D        D       D
      From C  A        A E     A
      From D  A B      B F     A B
      From E  C        F       C
      From F  D        D E     D
    """
  last_night = """
      Night   3
      Wind    ↑ north
      From A  C D
      From B  D
      From C  A
      From D  A B
      From E  C
      From F  D
    """
  failed = """
    Archipelago 1, after 3 days and nights

           ▒A▒     ▒B▒
           / \\     /
          /   \\   /
         /     \\ /
      1(C)     (D)
         \\       \\
          \\       \\
           \\       \\
           (E)-----(F)2

      Day         1        2       3
      Boat 1      E        C       C
      Boat 2      D        D       F
      Night wind  ↑ north  → east  ↑ north
      Crown       C to A   A to D  D to A

    The crown can escape this plan: C → A → D → A
    Type undo or restart to try another way.
    """
  with_tool(() => check_replies("", "winds\ned cd\nwinds\ncf\nwinds\n", [
    view(1),
    every_night,
    view(1, "ed cd"),
    last_night,
    failed,
    "No nights are left.",
  ]))
}

test "a hint leads back from a failed plan, to where it can still win" with scenarios {
  with_tool(() => check_replies("", "ed ff ff\nhint\nundo 2\ncd ad\nhint\n", [
    view(1),
    view(1, "ed ff ff"),
    "The plan went wrong on day 2. Type undo 2 to go back.",
    view(1, "ed"),
    view(1, "ed cd ad"),
    "You have already caught the crown.",
  ]))
}

test "a refused line or undo says why, and changes nothing" with scenarios {
  with_tool(() => check_replies("", "undo\ned cd ad ad\ned cz\nE D, C D\nundo 3\nundo 0\nu\n", [
    view(1),
    "There's nothing to undo.",
    "There are only 3 days. The plan is unchanged.",
    "There is no island Z. The plan is unchanged.",
    view(1, "ed cd"),
    "The plan has only 2 days.",
    reminder,
    view(1, "ed"),
  ]))
}

test "nothing leads past the last archipelago" with scenarios {
  last = Int.max_value()
  input = "next\nnext\nvisit 9223372036854775808\nvisit 0\nchart\n"
  with_tool(() => check_replies("{last - 1}", input, [
    view(last - 1),
    view(last),
    "This is the last archipelago.",
    reminder,
    reminder,
    view(last),
  ]))
}
