// A file that isn't a true journal, or can't be read, stops the game before it begins.
import server/scenarios { CommandResult, main_host, read_file, run_command, write_file }
import ./helpers { file_name, keeping, with_tool }

const expected_entry = "expected a number, help, plan and win, as in `2 hint BC,GD -`"

test "a refused file is named with its first bad line, and left as it is" with scenarios {
  (contents, reason) = each(
    ("rope\nbiscuits\n", "line 1: expected `crown journal at` and a number"),
    (
      "crown journal at 2\n1 none - ED,CD,CF\n2 hint BC,GD -\n",
      "line 2: the win isn't a legal sure capture",
    ),
    ("crown journal at 1\n1 none ED ED,CD,AD\n2 hint BC,EE -\n", "line 3: the plan isn't legal"),
    (
      "crown journal at 2\n1 none ED ED,CD,AD\n2 hint BC,GD -\n3 answer - EE,BE,AE",
      "line 4: the win isn't a legal sure capture",
    ),
    ("\n".repeat(2000), "line 1: expected `crown journal at` and a number"),
    ("crown journal at 1\n" + "\n".repeat(2000), "line 2: {expected_entry}"),
    ("crown journal at 1\n1 none ed -\n", "line 2: {expected_entry}"),
    ("crown journal at 1\n1 none ED -\n2 hint BC,EE BC,G\n", "line 3: {expected_entry}"),
  )
  with_tool(() => {
    write_file(file_name, contents)
    expect run_command(keeping, input: "ed\njournal\n")
      == CommandResult { exit_code: 2, stderr: "crown: \"{file_name}\": {reason}\n" }
    expect read_file(file_name) == contents
  })
}

test "a file that can't be read isn't taken for a new journal" with scenarios {
  with_tool(() => {
    write_file(file_name, "crown journal at 2\n")
    main_host().edit_disk(disk => disk.denied = [file_name])
    played = run_command(keeping)
    expect played.exit_code == 2 and played.stdout == ""
    expect played.stderr.starts_with("crown: can't read the journal: \"{file_name}\"")
  })
}
