// Other games and other programs that use the journal's file while a game has it open.
import sim
import tasks
import server/scenarios { becomes_true, read_file, remove_file, run_command, write_file }
import ./helpers {
  check_replies, check_stops, file_name, keeping, many_calls, started, view, warning, with_tool,
}

fn append_to_journal(line: Str) {
  contents = read_file(file_name) else panic("the journal is gone")
  write_file(file_name, "{contents}{line}")
}

test "what something else has done to the file between saves is never overwritten" with scenarios {
  with_tool(() => {
    process = started(keeping)
    match each(0..4) {
      0 => expect run_command(keeping, input: "ed cd ad\n").exit_code == 0
      1 => write_file(file_name, "crown journal at 2\n")
      2 => write_file(file_name, "")
      else => remove_file(file_name)
    }

    // There's nothing to save yet.
    process.type_text("undo\n")
    expect becomes_true(1s, () => process.stdout().ends_with("There's nothing to undo.\n"))
    check_stops(process, "ed")
  })
}

test "another program's write is lost only in the last steps of a save" with scenarios {
  (before, after) = ("crown journal at 1\n", "crown journal at 1\n1 none ED -\n")
  added = "3 answer - EE,BE,AE,AA\n"
  with_tool(() => {
    var outcomes = List<(Int?, Text?)>()
    for operation in 1..=many_calls {
      write_file(file_name, before)
      process = started(keeping)
      (code, write) = sim.pause_at_file_operation(
        operation,
        1m,
        () => {
          process.type_text("ed\nquit\n")
          process.wait_for_exit(1s)
        },
        _ => append_to_journal(added),
      )
      if write is none { break }
      expect not process.stderr().contains(warning)
      outcomes.push((code, read_file(file_name)))
    }

    // The write is noticed up to the save's last check, lost until its rename, and kept after that.
    // Only five file operations fall in that gap.
    expect outcomes.count(outcome => outcome.1 == after) <= 5
    outcomes.dedup()
    expect outcomes == [(2, before + added), (0, after), (0, after + added)]
  })
}

test "a second game that only looks doesn't stop the first" with scenarios {
  with_tool(() => {
    process = started(keeping)
    check_replies(keeping, "journal\n", [view(1), "Won: 0. Unaided: 0."])
    process.type_text("ed\nquit\n")
    expect process.wait_for_exit(1s) == 0
    expect read_file(file_name) == "crown journal at 1\n1 none ED -\n"
  })
}

test "games that run at once keep exactly the wins that they showed" with scenarios {
  plans = ["ED CD AD", "BC GD CD BC", "EE BE AE AA"]
  with_tool(() => {
    games = simulate(only: [], () => tasks.map_index(3, index => {
      run_command("{keeping} {index + 1}", input: plans[index])
    }))

    reopened = run_command(keeping, input: "journal\n")
    expect reopened.exit_code == 0 and games.any(played => played.exit_code == 0)
    for index, played in games {
      has_won = played.stdout.contains("you have caught it")
      expect played.exit_code == if has_won { 0 } else { 2 }
      expect reopened.stdout.contains("{index + 1}: won unaided, {plans[index]}\n") == has_won
    }
  })
}
