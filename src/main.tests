// These tests run the real main on a simulated machine.
import sim
import tasks
import server/scenarios {
  CommandResult, HostProcess, becomes_true, main_host, power_loss, read_file, remove_file,
  run_command, set_disk_fault, start_command, write_file,
}
import ./end_to_end/helpers { Typed, check_replies, file_name, keeping, started, view, with_tool }

test "each line is answered as it arrives, until the player quits" with scenarios {
  with_tool(() => {
    process = started("")
    process.type_text("undo\n")
    expect becomes_true(1s, () => process.stdout().ends_with("There's nothing to undo.\n"))
    process.type_text("quit\nhelp\n")
    expect process.wait_for_exit(1s) == 0
    expect process.stdout().ends_with("Fair winds!\n")
  })
}

test "nonsense gets a reminder, and the end of the input ends the game" with scenarios {
  with_tool(() => {
    played = run_command("2", input: "ahoy\r\nundo")
    expect played.exit_code == 0
    expect played.stdout.contains("Archipelago 2, dawn of day 1 of 4")
    expect played.stdout.ends_with("\n{reminder}\n\nThere's nothing to undo.\n")
  })
}

test "an archipelago's number has to be positive" with scenarios {
  with_tool(() => {
    for arguments in ["0", "-1", "one", "1 2"] { expect run_command(arguments).exit_code == 2 }
  })
}

// The claims about commands end at Game.obey. This checks that main hands it every command, prints
// every reply, and does nothing else to the game.
fn check_session(script: [Typed]) {
  var session = Game.new(1)
  var replies: List<Text> = [session.view()]
  for typed in script {
    replies.push(
      if command.parse(typed.line) is some(order) { session.obey(order) } else { reminder }
    )
  }

  check_replies("", script.map(typed => "{typed.line}\n").join(""), replies)
}

test "a typo loses nothing, and play goes on after a failed plan or a win" with scenarios {
  plan = each(Typed.one_day, :failing_plan, :winning_plan)
  with_tool(() => check_session([plan, :typo, :blank, :undo, :next, :typo, :blank]))
}

type Script = List<Typed> where it.size <= 20

test "every line gets the game's own reply" (script: Script) with scenarios {
  with_tool(() => check_session(script))
}

const save_failed = "crown: can't save the journal: "
const warning = "The journal may already have your last change.\n"

// The line's change can't be saved, so it gets a message in place of its reply. The file is known
// to have been left alone, so there's no second line.
fn check_stops(process: HostProcess, line: Str) {
  (shown, contents) = (process.stdout(), read_file(file_name))
  process.type_text("{line}\nchart\n")
  expect process.wait_for_exit(1s) == 2
  expect process.stdout() == shown
  expect process.stderr().starts_with("{save_failed}\"{file_name}\"")
  expect process.stderr().lines().size == 1
  expect read_file(file_name) == contents
}

test "a change that can't be saved isn't shown" with scenarios {
  with_tool(() => {
    write_file(file_name, "crown journal at 1\n1 none ED -\n")
    process = started(keeping)
    set_disk_fault(:full)
    check_stops(
      process,
      each("cd", "cd ad", "change 1 ef", "undo", "restart", "hint", "answer", "next", "visit 3"),
    )
  })
}

test "the first save comes before any output, even if nothing has changed" with scenarios {
  with_tool(() => {
    write_file(file_name, "crown journal at 1\n")
    set_disk_fault(:full)
    played = run_command(keeping)
    expect played.exit_code == 2 and played.stdout == ""
    expect played.stderr.starts_with(save_failed)
    expect played.stderr.lines().size == 1
    expect read_file(file_name) == "crown journal at 1\n"
  })
}

test "a missing folder stops the first save, with no second line" with scenarios {
  with_tool(() => {
    stderr = "{save_failed}\"nowhere/{file_name}\": no such file or folder\n"
    expect run_command("--journal nowhere/{file_name}", input: "ed cd ad\n")
      == CommandResult { exit_code: 2, stderr }
  })
}

test "a save that fails at the folder's sync says that the file may have changed" with scenarios {
  (before, line, after) =
    each(("", "ED CD AD", "1 none ED,CD,AD ED,CD,AD\n"), ("1 none ED,CD -\n", "restart", ""))
  with_tool(() => {
    write_file(file_name, "crown journal at 1\n{before}")
    process = started(keeping)
    shown = process.stdout()

    // A save syncs the new file, renames it, and then syncs the folder.
    main_host().edit_disk(disk => disk.syncs_before_failure = 1)
    process.type_text("{line}\nchart\n")
    expect process.wait_for_exit(1s) == 2
    expect process.stdout() == shown
    expect read_file(file_name) == "crown journal at 1\n{after}"
    expect process.stderr()
      == "{save_failed}\"{file_name}\": the system reported an error\n{warning}"
  })
}

// A game that has stopped has left the file as it was, unless it warned that it may have saved it.
fn check_told_the_truth(stderr: Str, before: Text?, after: Text) {
  expect stderr.starts_with(save_failed)
  contents = read_file(file_name)
  expect contents == before or stderr.ends_with("\n{warning}") and contents == after
}

// More calls to the disk than a game's start, or a save, ever makes.
const many_calls = 60

// The last call that's tried must never have been reached, or some were left out.
fn mend_disk(failing_call: Int) {
  unreached = main_host().edit_disk(disk => replace(edit disk.failing_calls, []))
  if failing_call == many_calls { expect not unreached.is_empty() }
}

test "whichever call to the disk fails, a change's failed save tells the truth" with scenarios {
  before = "crown journal at 1\n1 none ED -\n"
  (line, after) = each(
    ("cd ad", "crown journal at 1\n1 none ED,CD,AD ED,CD,AD\n"),
    ("restart", "crown journal at 1\n"),
  )
  call = each(0..=many_calls)
  with_tool(() => {
    write_file(file_name, before)
    process = started(keeping)
    shown = process.stdout()
    main_host().edit_disk(disk => disk.failing_calls = [call])
    process.type_text("{line}\n")
    process.close_input()
    code = process.wait_for_exit(1s)
    mend_disk(call)
    if code == 0 {
      expect read_file(file_name) == after and not process.stderr().contains(warning)
    } else {
      expect code == 2 and process.stdout() == shown
      check_told_the_truth(process.stderr(), before, after)
    }
  })
}

test "whichever call to the disk fails, a failed first save tells the truth" with scenarios {
  before: Text? = each(none, "crown journal at 1\n")
  after = "crown journal at 2\n"
  call = each(0..=many_calls)
  with_tool(() => {
    if before is some(contents) { write_file(file_name, contents) }
    main_host().edit_disk(disk => disk.failing_calls = [call])
    played = run_command("{keeping} 2")
    mend_disk(call)
    if played.exit_code == 0 {
      expect read_file(file_name) == after and not played.stderr.contains(warning)
    } else {
      expect played.exit_code == 2 and played.stdout == ""
      if played.stderr.starts_with("crown: can't read the journal: ") {
        expect read_file(file_name) == before and not played.stderr.contains(warning)
      } else {
        check_told_the_truth(played.stderr, before, after)
      }
    }
  })
}

test "what something else has done to the file between saves is never overwritten" with scenarios {
  with_tool(() => {
    process = started(keeping)
    match each(0..4) {
      0 => expect run_command(keeping, input: "ed cd ad\n").exit_code == 0
      1 => write_file(file_name, "crown journal at 2\n")
      2 => write_file(file_name, "")
      else => remove_file(file_name)
    }

    // There's nothing to save yet.
    process.type_text("undo\n")
    expect becomes_true(1s, () => process.stdout().ends_with("There's nothing to undo.\n"))
    check_stops(process, "ed")
  })
}

fn append_to_journal(line: Str) {
  contents = read_file(file_name) else panic("the journal is gone")
  write_file(file_name, "{contents}{line}")
}

test "another program's write is lost only in the last steps of a save" with scenarios {
  (before, after) = ("crown journal at 1\n", "crown journal at 1\n1 none ED -\n")
  added = "3 answer - EE,BE,AE,AA\n"
  with_tool(() => {
    var outcomes = List<(Int?, Text?)>()
    for operation in 1..=many_calls {
      write_file(file_name, before)
      process = started(keeping)
      (code, write) = sim.pause_at_file_operation(
        operation,
        1m,
        () => {
          process.type_text("ed\nquit\n")
          process.wait_for_exit(1s)
        },
        _ => append_to_journal(added),
      )
      if write is none { break }
      expect not process.stderr().contains(warning)
      outcomes.push((code, read_file(file_name)))
    }

    // The write is noticed up to the save's last check, lost until its rename, and kept after that.
    // Only five file operations fall in that gap.
    expect outcomes.count(outcome => outcome.1 == after) <= 5
    outcomes.dedup()
    expect outcomes == [(2, before + added), (0, after), (0, after + added)]
  })
}

test "a second game that only looks doesn't stop the first" with scenarios {
  with_tool(() => {
    process = started(keeping)
    check_replies(keeping, "journal\n", [view(1), "Won: 0. Unaided: 0."])
    process.type_text("ed\nquit\n")
    expect process.wait_for_exit(1s) == 0
    expect read_file(file_name) == "crown journal at 1\n1 none ED -\n"
  })
}

test "games that run at once keep exactly the wins that they showed" with scenarios {
  plans = ["ED CD AD", "BC GD CD BC", "EE BE AE AA"]
  with_tool(() => {
    games = simulate(only: [], () => tasks.map_index(3, index => {
      run_command("{keeping} {index + 1}", input: plans[index])
    }))

    reopened = run_command(keeping, input: "journal\n")
    expect reopened.exit_code == 0 and games.any(played => played.exit_code == 0)
    for index, played in games {
      has_won = played.stdout.contains("you have caught it")
      expect played.exit_code == if has_won { 0 } else { 2 }
      expect reopened.stdout.contains("{index + 1}: won unaided, {plans[index]}\n") == has_won
    }
  })
}

test "after a kill, a power cut or a bad disk, the journal has all that was shown" with scenarios {
  won = "1 hint ED,CD,AD ED,CD,AD\n"

  // Each has a reply, the file that's saved before it, and what a game then starts by showing.
  steps: List<(Text, Text, Text)> = [
    (view(1), "crown journal at 1\n", view(1)),
    ("Try boat 1 at E and boat 2 at D.", "crown journal at 1\n1 hint - -\n", view(1)),
    (view(1, "ed cd ad"), "crown journal at 1\n{won}", view(1, "ed cd ad")),
    (view(2), "crown journal at 2\n{won}", view(2)),
  ]
  with_tool(() => {
    played = simulate(() => run_command(keeping, input: "hint\ned cd ad\nnext\n"))
    shown = steps.count(((reply, _, _)) => played.stdout.contains(reply))
    if played.exit_code == 0 { expect shown == steps.size }
    if played.stderr.starts_with(save_failed) {
      check_told_the_truth(played.stderr, steps.get(shown - 1)?.1, steps[shown].1)
    }

    // The file may be one step ahead, if the game ended between a save and its reply.
    power_loss()
    saved = if read_file(file_name) is some(contents) {
      (steps.find_where(step => step.1 == contents) else panic("the journal is damaged")) + 1
    } else {
      0
    }

    expect shown <= saved <= shown + 1
    check_replies(keeping, "", [if saved == 0 { view(1) } else { steps[saved - 1].2 }])
  })
}
