// Saving on a disk that's full or failing, and in a game that's killed or loses power.
import server/scenarios {
  CommandResult, main_host, power_loss, read_file, run_command, set_disk_fault, write_file,
}
import ./helpers {
  check_replies, check_stops, file_name, keeping, many_calls, save_failed, started, view, warning,
  with_tool,
}

// A game that has stopped has left the file as it was, unless it warned that it may have saved it.
fn check_told_the_truth(stderr: Str, before: Text?, after: Text) {
  expect stderr.starts_with(save_failed)
  contents = read_file(file_name)
  expect contents == before or stderr.ends_with("\n{warning}") and contents == after
}

// The last call that's tried must never have been reached, or some were left out.
fn mend_disk(failing_call: Int) {
  unreached = main_host().edit_disk(disk => replace(edit disk.failing_calls, []))
  if failing_call == many_calls { expect not unreached.is_empty() }
}

test "a change that can't be saved isn't shown" with scenarios {
  with_tool(() => {
    write_file(file_name, "crown journal at 1\n1 none ED -\n")
    process = started(keeping)
    set_disk_fault(:full)
    check_stops(
      process,
      each("cd", "cd ad", "change 1 ef", "undo", "restart", "hint", "answer", "next", "visit 3"),
    )
  })
}

test "the first save comes before any output, even if nothing has changed" with scenarios {
  with_tool(() => {
    write_file(file_name, "crown journal at 1\n")
    set_disk_fault(:full)
    played = run_command(keeping)
    expect played.exit_code == 2 and played.stdout == ""
    expect played.stderr.starts_with(save_failed)
    expect played.stderr.lines().size == 1
    expect read_file(file_name) == "crown journal at 1\n"
  })
}

test "a missing folder stops the first save, with no second line" with scenarios {
  with_tool(() => {
    stderr = "{save_failed}\"nowhere/{file_name}\": no such file or folder\n"
    expect run_command("--journal nowhere/{file_name}", input: "ed cd ad\n")
      == CommandResult { exit_code: 2, stderr }
  })
}

test "a save that fails at the folder's sync says that the file may have changed" with scenarios {
  (before, line, after) =
    each(("", "ED CD AD", "1 none ED,CD,AD ED,CD,AD\n"), ("1 none ED,CD -\n", "restart", ""))
  with_tool(() => {
    write_file(file_name, "crown journal at 1\n{before}")
    process = started(keeping)
    shown = process.stdout()

    // A save syncs the new file, renames it, and then syncs the folder.
    main_host().edit_disk(disk => disk.syncs_before_failure = 1)
    process.type_text("{line}\nchart\n")
    expect process.wait_for_exit(1s) == 2
    expect process.stdout() == shown
    expect read_file(file_name) == "crown journal at 1\n{after}"
    expect process.stderr()
      == "{save_failed}\"{file_name}\": the system reported an error\n{warning}"
  })
}

test "whichever call to the disk fails, a change's failed save tells the truth" with scenarios {
  before = "crown journal at 1\n1 none ED -\n"
  (line, after) = each(
    ("cd ad", "crown journal at 1\n1 none ED,CD,AD ED,CD,AD\n"),
    ("restart", "crown journal at 1\n"),
  )
  call = each(0..=many_calls)
  with_tool(() => {
    write_file(file_name, before)
    process = started(keeping)
    shown = process.stdout()
    main_host().edit_disk(disk => disk.failing_calls = [call])
    process.type_text("{line}\n")
    process.close_input()
    code = process.wait_for_exit(1s)
    mend_disk(call)
    if code == 0 {
      expect read_file(file_name) == after and not process.stderr().contains(warning)
    } else {
      expect code == 2 and process.stdout() == shown
      check_told_the_truth(process.stderr(), before, after)
    }
  })
}

test "whichever call to the disk fails, a failed first save tells the truth" with scenarios {
  before: Text? = each(none, "crown journal at 1\n")
  after = "crown journal at 2\n"
  call = each(0..=many_calls)
  with_tool(() => {
    if before is some(contents) { write_file(file_name, contents) }
    main_host().edit_disk(disk => disk.failing_calls = [call])
    played = run_command("{keeping} 2")
    mend_disk(call)
    if played.exit_code == 0 {
      expect read_file(file_name) == after and not played.stderr.contains(warning)
    } else {
      expect played.exit_code == 2 and played.stdout == ""
      if played.stderr.starts_with("crown: can't read the journal: ") {
        expect read_file(file_name) == before and not played.stderr.contains(warning)
      } else {
        check_told_the_truth(played.stderr, before, after)
      }
    }
  })
}

test "after a kill, a power cut or a bad disk, the journal has all that was shown" with scenarios {
  won = "1 hint ED,CD,AD ED,CD,AD\n"

  // Each has a reply, the file that's saved before it, and what a game then starts by showing.
  steps: List<(Text, Text, Text)> = [
    (view(1), "crown journal at 1\n", view(1)),
    ("Try boat 1 at E and boat 2 at D.", "crown journal at 1\n1 hint - -\n", view(1)),
    (view(1, "ed cd ad"), "crown journal at 1\n{won}", view(1, "ed cd ad")),
    (view(2), "crown journal at 2\n{won}", view(2)),
  ]
  with_tool(() => {
    played = simulate(() => run_command(keeping, input: "hint\ned cd ad\nnext\n"))
    shown = steps.count(((reply, _, _)) => played.stdout.contains(reply))
    if played.exit_code == 0 { expect shown == steps.size }
    if played.stderr.starts_with(save_failed) {
      check_told_the_truth(played.stderr, steps.get(shown - 1)?.1, steps[shown].1)
    }

    // The file may be one step ahead, if the game ended between a save and its reply.
    power_loss()
    saved = if read_file(file_name) is some(contents) {
      (steps.find_where(step => step.1 == contents) else panic("the journal is damaged")) + 1
    } else {
      0
    }

    expect shown <= saved <= shown + 1
    check_replies(keeping, "", [if saved == 0 { view(1) } else { steps[saved - 1].2 }])
  })
}
