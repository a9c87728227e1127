// These tests run the real main on a simulated machine.
import server/scenarios { becomes_true, run_command, start_command }

fn with_tool(scene: fn()) { scenarios.run(main, autostart: false, scene) }

test "each line is answered as it arrives, until the player quits" with scenarios {
  with_tool(() => {
    process = start_command("")
    expect becomes_true(1s, () => process.stdout().ends_with("Where to?\n"))
    process.type_text("undo\n")
    expect becomes_true(1s, () => process.stdout().ends_with("There's nothing to undo.\n"))
    process.type_text("quit\nhelp\n")
    expect process.wait_for_exit(1s) == 0
    expect process.stdout().ends_with("Fair winds!\n")
  })
}

test "nonsense gets a reminder, and the end of the input ends the game" with scenarios {
  with_tool(() => {
    played = run_command("2", input: "ahoy\r\nundo")
    expect played.exit_code == 0
    expect played.stdout.contains("Archipelago 2, dawn of day 1 of 4")
    expect played.stdout.ends_with("\n{reminder}\n\nThere's nothing to undo.\n")
  })
}

test "an archipelago's number has to be positive" with scenarios {
  with_tool(() => {
    for arguments in ["0", "-1", "one", "1 2"] { expect run_command(arguments).exit_code == 2 }
  })
}
