// These tests run the real main on a simulated machine.
import sim
import tasks
import server/scenarios {
  CommandResult, HostProcess, becomes_true, main_host, power_loss, read_file, remove_file,
  run_command, set_disk_fault, start_command, write_file,
}
import ./end_to_end/helpers { Typed, check_replies, file_name, keeping, started, view, with_tool }
import ./player { enter }

test "each line is answered as it arrives, until the player quits" with scenarios {
  with_tool(() => {
    process = started("")
    process.type_text("undo\n")
    expect becomes_true(1s, () => process.stdout().ends_with("There's nothing to undo.\n"))
    process.type_text("quit\nhelp\n")
    expect process.wait_for_exit(1s) == 0
    expect process.stdout().ends_with("Fair winds!\n")
  })
}

test "nonsense gets a reminder, and the end of the input ends the game" with scenarios {
  with_tool(() => {
    played = run_command("2", input: "ahoy\r\nundo")
    expect played.exit_code == 0
    expect played.stdout.contains("Archipelago 2, dawn of day 1 of 4")
    expect played.stdout.ends_with("\n{reminder}\n\nThere's nothing to undo.\n")
  })
}

test "an archipelago's number has to be positive" with scenarios {
  with_tool(() => {
    for arguments in ["0", "-1", "one", "1 2"] { expect run_command(arguments).exit_code == 2 }
  })
}

// The claims about commands end at Game.obey. This checks that main hands it every command, prints
// every reply, and does nothing else to the game.
fn check_session(script: [Typed]) {
  var session = Game.new(1)
  var replies: List<Text> = [session.view()]
  for typed in script {
    replies.push(
      if command.parse(typed.line) is some(order) { session.obey(order) } else { reminder }
    )
  }

  check_replies("", script.map(typed => "{typed.line}\n").join(""), replies)
}

test "a typo loses nothing, and play goes on after a failed plan or a win" with scenarios {
  plan = each(Typed.one_day, :failing_plan, :winning_plan)
  with_tool(() => check_session([plan, :typo, :blank, :undo, :next, :typo, :blank]))
}

type Script = List<Typed> where it.size <= 20

test "every line gets the game's own reply" (script: Script) with scenarios {
  with_tool(() => check_session(script))
}

const save_failed = "crown: can't save the journal: "
const warning = "The journal may already have your last change.\n"

test "three sessions share one journal" with scenarios {
  first = "Archipelago 1: won unaided, ED CD AD"
  both = "{first}\nArchipelago 2: won with hints, BC GD CD BC"
  with_tool(() => {
    check_replies(keeping, "journal\ned cd ad\nnext\nhint\nbc gd\njournal\n", [
      view(1),
      "Won: 0. Unaided: 0.",
      view(1, "ed cd ad"),
      view(2),
      "Try boat 1 at B and boat 2 at C.",
      view(2, "bc gd"),
      "{first}\nArchipelago 2: 2 of 4 days planned with hints\nWon: 1. Unaided: 1.",
    ])
    check_replies(keeping, "restart\nbc gd cd bc\nvisit 1\nanswer\nrestart\njournal\nquit\n", [
      view(2, "bc gd"),
      view(2),
      view(2, "bc gd cd bc"),
      view(1, "ed cd ad"),
      "From day 1, this plan is a sure capture: ED CD AD",
      view(1),
      "{both}\nWon: 2. Unaided: 1.",
      "Fair winds!",
    ])
    input = "de dc da\nnext\nanswer\nhint\nee\nundo\njournal\nee be ae aa\nnext\njournal\n"
    check_replies(keeping, input, [
      view(1),
      view(1, "de dc da"),
      view(3),
      "From day 1, this plan is a sure capture: EE BE AE AA",
      "Try boat 1 at E and boat 2 at E.",
      view(3, "ee"),
      view(3),
      "{both}\nArchipelago 3: 0 of 4 days planned with the answer\nWon: 2. Unaided: 1.",
      view(3, "ee be ae aa"),
      view(4),
      "{both}\nArchipelago 3: won with the answer, EE BE AE AA\nWon: 3. Unaided: 1.",
    ])
    expect read_file(file_name) == """
      crown journal at 4
      1 none DE,DC,DA ED,CD,AD
      2 hint BC,GD,CD,BC BC,GD,CD,BC
      3 answer EE,BE,AE,AA EE,BE,AE,AA

      """
  })
}

test "NUMBER outranks the archipelago last opened, and a failed plan comes back" with scenarios {
  with_tool(() => {
    write_file(file_name, "crown journal at 10\n1 none ED,CD,CF -\n3 none EE -\n10 hint GG,FB -\n")
    check_replies("{keeping} 1", "undo\nad\nvisit 3\nundo\nvisit 10\nfg aa\nvisit 10\njournal\n", [
      view(1, "ed cd cf"),
      view(1, "ed cd"),
      view(1, "ed cd ad"),
      view(3, "ee"),
      view(3),
      view(10, "gg fb"),
      "On day 4, boat 2 has no passage from G to A. The plan is unchanged.",
      view(10, "gg fb"),
      """
        Archipelago 1: won unaided, ED CD AD
        Archipelago 10: 2 of 7 days planned with hints
        Won: 1. Unaided: 1.
        """,
    ])
  })
}

test "a missing or empty file is a new journal, which is saved at the start" with scenarios {
  with_tool(() => {
    if each(false, true) { write_file(file_name, "") }
    check_replies("{keeping} 3", "", [view(3)])
    expect read_file(file_name) == "crown journal at 3\n"
  })
}

test "the first two lines of a longer journal open without a warning" with scenarios {
  won = "Archipelago 1: won unaided, ED CD AD"
  with_tool(() => {
    write_file(file_name, "crown journal at 2\n1 none ED ED,CD,AD\n")
    check_replies(keeping, "journal\nbc\njournal\n", [
      view(2),
      "{won}\nWon: 1. Unaided: 1.",
      view(2, "bc"),
      "{won}\nArchipelago 2: 1 of 4 days planned unaided\nWon: 1. Unaided: 1.",
    ])
  })
}

test "a refused file is named with its first bad line, and left as it is" with scenarios {
  (contents, reason) = each(
    ("rope\nbiscuits\n", "line 1: expected `crown journal at` and a number"),
    (
      "crown journal at 2\n1 none - ED,CD,CF\n2 hint BC,GD -\n",
      "line 2: the win isn't a legal sure capture",
    ),
    ("crown journal at 1\n1 none ED ED,CD,AD\n2 hint BC,EE -\n", "line 3: the plan isn't legal"),
    (
      "crown journal at 2\n1 none ED ED,CD,AD\n2 hint BC,GD -\n3 answer - EE,BE,AE",
      "line 4: the win isn't a legal sure capture",
    ),
    ("\n".repeat(2000), "line 1: expected `crown journal at` and a number"),
    (
      "crown journal at 1\n" + "\n".repeat(2000),
      "line 2: expected a number, help, plan and win, as in `2 hint BC,GD -`",
    ),
  )
  with_tool(() => {
    write_file(file_name, contents)
    expect run_command(keeping, input: "ed\njournal\n")
      == CommandResult { exit_code: 2, stderr: "crown: \"{file_name}\": {reason}\n" }
    expect read_file(file_name) == contents
  })
}

test "a file that can't be read isn't taken for a new journal" with scenarios {
  with_tool(() => {
    write_file(file_name, "crown journal at 2\n")
    main_host().edit_disk(disk => disk.denied = [file_name])
    played = run_command(keeping)
    expect played.exit_code == 2 and played.stdout == ""
    expect played.stderr.starts_with("crown: can't read the journal: \"{file_name}\"")
  })
}

test "without the option, no file is touched and nothing is kept" with scenarios {
  with_tool(() => {
    operations = sim.file_operations()
    check_replies("", "ed\nnext\nvisit 1\njournal\n", [
      view(1),
      view(1, "ed"),
      view(2),
      view(1),
      "No journal is being kept. Start with --journal FILE to keep one.",
    ])
    expect sim.file_operations() == operations
  })
}

// The line's change can't be saved, so it gets a message in place of its reply. The file is known
// to have been left alone, so there's no second line.
fn check_stops(process: HostProcess, line: Str) {
  (shown, contents) = (process.stdout(), read_file(file_name))
  process.type_text("{line}\nchart\n")
  expect process.wait_for_exit(1s) == 2
  expect process.stdout() == shown
  expect process.stderr().starts_with("{save_failed}\"{file_name}\"")
  expect process.stderr().lines().size == 1
  expect read_file(file_name) == contents
}

test "a change that can't be saved isn't shown" with scenarios {
  with_tool(() => {
    write_file(file_name, "crown journal at 1\n1 none ED -\n")
    process = started(keeping)
    set_disk_fault(:full)
    check_stops(
      process,
      each("cd", "cd ad", "change 1 ef", "undo", "restart", "hint", "answer", "next", "visit 3"),
    )
  })
}

test "the first save comes before any output, even if nothing has changed" with scenarios {
  with_tool(() => {
    write_file(file_name, "crown journal at 1\n")
    set_disk_fault(:full)
    played = run_command(keeping)
    expect played.exit_code == 2 and played.stdout == ""
    expect played.stderr.starts_with(save_failed)
    expect played.stderr.lines().size == 1
    expect read_file(file_name) == "crown journal at 1\n"
  })
}

test "a missing folder stops the first save, with no second line" with scenarios {
  with_tool(() => {
    stderr = "{save_failed}\"nowhere/{file_name}\": no such file or folder\n"
    expect run_command("--journal nowhere/{file_name}", input: "ed cd ad\n")
      == CommandResult { exit_code: 2, stderr }
  })
}

test "a save that fails at the folder's sync says that the file may have changed" with scenarios {
  (before, line, after) =
    each(("", "ED CD AD", "1 none ED,CD,AD ED,CD,AD\n"), ("1 none ED,CD -\n", "restart", ""))
  with_tool(() => {
    write_file(file_name, "crown journal at 1\n{before}")
    process = started(keeping)
    shown = process.stdout()

    // A save syncs the new file, renames it, and then syncs the folder.
    main_host().edit_disk(disk => disk.syncs_before_failure = 1)
    process.type_text("{line}\nchart\n")
    expect process.wait_for_exit(1s) == 2
    expect process.stdout() == shown
    expect read_file(file_name) == "crown journal at 1\n{after}"
    expect process.stderr()
      == "{save_failed}\"{file_name}\": the system reported an error\n{warning}"
  })
}

// A game that has stopped has left the file as it was, unless it warned that it may have saved it.
fn check_told_the_truth(stderr: Str, before: Text?, after: Text) {
  expect stderr.starts_with(save_failed)
  contents = read_file(file_name)
  expect contents == before or stderr.ends_with("\n{warning}") and contents == after
}

// More calls to the disk than a game's start, or a save, ever makes.
const many_calls = 60

// The last call that's tried must never have been reached, or some were left out.
fn mend_disk(failing_call: Int) {
  unreached = main_host().edit_disk(disk => replace(edit disk.failing_calls, []))
  if failing_call == many_calls { expect not unreached.is_empty() }
}

test "whichever call to the disk fails, a change's failed save tells the truth" with scenarios {
  before = "crown journal at 1\n1 none ED -\n"
  (line, after) = each(
    ("cd ad", "crown journal at 1\n1 none ED,CD,AD ED,CD,AD\n"),
    ("restart", "crown journal at 1\n"),
  )
  call = each(0..=many_calls)
  with_tool(() => {
    write_file(file_name, before)
    process = started(keeping)
    shown = process.stdout()
    main_host().edit_disk(disk => disk.failing_calls = [call])
    process.type_text("{line}\n")
    process.close_input()
    code = process.wait_for_exit(1s)
    mend_disk(call)
    if code == 0 {
      expect read_file(file_name) == after and not process.stderr().contains(warning)
    } else {
      expect code == 2 and process.stdout() == shown
      check_told_the_truth(process.stderr(), before, after)
    }
  })
}

test "whichever call to the disk fails, a failed first save tells the truth" with scenarios {
  before: Text? = each(none, "crown journal at 1\n")
  after = "crown journal at 2\n"
  call = each(0..=many_calls)
  with_tool(() => {
    if before is some(contents) { write_file(file_name, contents) }
    main_host().edit_disk(disk => disk.failing_calls = [call])
    played = run_command("{keeping} 2")
    mend_disk(call)
    if played.exit_code == 0 {
      expect read_file(file_name) == after and not played.stderr.contains(warning)
    } else {
      expect played.exit_code == 2 and played.stdout == ""
      if played.stderr.starts_with("crown: can't read the journal: ") {
        expect read_file(file_name) == before and not played.stderr.contains(warning)
      } else {
        check_told_the_truth(played.stderr, before, after)
      }
    }
  })
}

test "what something else has done to the file between saves is never overwritten" with scenarios {
  with_tool(() => {
    process = started(keeping)
    match each(0..4) {
      0 => expect run_command(keeping, input: "ed cd ad\n").exit_code == 0
      1 => write_file(file_name, "crown journal at 2\n")
      2 => write_file(file_name, "")
      else => remove_file(file_name)
    }

    // There's nothing to save yet.
    process.type_text("undo\n")
    expect becomes_true(1s, () => process.stdout().ends_with("There's nothing to undo.\n"))
    check_stops(process, "ed")
  })
}

fn append_to_journal(line: Str) {
  contents = read_file(file_name) else panic("the journal is gone")
  write_file(file_name, "{contents}{line}")
}

test "another program's write is lost only in the last steps of a save" with scenarios {
  (before, after) = ("crown journal at 1\n", "crown journal at 1\n1 none ED -\n")
  added = "3 answer - EE,BE,AE,AA\n"
  with_tool(() => {
    var outcomes = List<(Int?, Text?)>()
    for operation in 1..=many_calls {
      write_file(file_name, before)
      process = started(keeping)
      (code, write) = sim.pause_at_file_operation(
        operation,
        1m,
        () => {
          process.type_text("ed\nquit\n")
          process.wait_for_exit(1s)
        },
        _ => append_to_journal(added),
      )
      if write is none { break }
      expect not process.stderr().contains(warning)
      outcomes.push((code, read_file(file_name)))
    }

    // The write is noticed up to the save's last check, lost until its rename, and kept after that.
    // Only five file operations fall in that gap.
    expect outcomes.count(outcome => outcome.1 == after) <= 5
    outcomes.dedup()
    expect outcomes == [(2, before + added), (0, after), (0, after + added)]
  })
}

test "a second game that only looks doesn't stop the first" with scenarios {
  with_tool(() => {
    process = started(keeping)
    check_replies(keeping, "journal\n", [view(1), "Won: 0. Unaided: 0."])
    process.type_text("ed\nquit\n")
    expect process.wait_for_exit(1s) == 0
    expect read_file(file_name) == "crown journal at 1\n1 none ED -\n"
  })
}

test "games that run at once keep exactly the wins that they showed" with scenarios {
  plans = ["ED CD AD", "BC GD CD BC", "EE BE AE AA"]
  with_tool(() => {
    games = simulate(only: [], () => tasks.map_index(3, index => {
      run_command("{keeping} {index + 1}", input: plans[index])
    }))

    reopened = run_command(keeping, input: "journal\n")
    expect reopened.exit_code == 0 and games.any(played => played.exit_code == 0)
    for index, played in games {
      has_won = played.stdout.contains("you have caught it")
      expect played.exit_code == if has_won { 0 } else { 2 }
      expect reopened.stdout.contains("{index + 1}: won unaided, {plans[index]}\n") == has_won
    }
  })
}

test "after a kill, a power cut or a bad disk, the journal has all that was shown" with scenarios {
  won = "1 hint ED,CD,AD ED,CD,AD\n"

  // Each has a reply, the file that's saved before it, and what a game then starts by showing.
  steps: List<(Text, Text, Text)> = [
    (view(1), "crown journal at 1\n", view(1)),
    ("Try boat 1 at E and boat 2 at D.", "crown journal at 1\n1 hint - -\n", view(1)),
    (view(1, "ed cd ad"), "crown journal at 1\n{won}", view(1, "ed cd ad")),
    (view(2), "crown journal at 2\n{won}", view(2)),
  ]
  with_tool(() => {
    played = simulate(() => run_command(keeping, input: "hint\ned cd ad\nnext\n"))
    shown = steps.count(((reply, _, _)) => played.stdout.contains(reply))
    if played.exit_code == 0 { expect shown == steps.size }
    if played.stderr.starts_with(save_failed) {
      check_told_the_truth(played.stderr, steps.get(shown - 1)?.1, steps[shown].1)
    }

    // The file may be one step ahead, if the game ended between a save and its reply.
    power_loss()
    saved = if read_file(file_name) is some(contents) {
      (steps.find_where(step => step.1 == contents) else panic("the journal is damaged")) + 1
    } else {
      0
    }

    expect shown <= saved <= shown + 1
    check_replies(keeping, "", [if saved == 0 { view(1) } else { steps[saved - 1].2 }])
  })
}

// A model of the journal, which shares no code with the real one. It learns what a plan does from
// the screen of a game that has no journal.
type Page {
  plan: List<Text> = [],
  hinted: Bool = false,
  answered: Bool = false,
  win: List<Text> = [],
}

type Diary { at: Number = 1, pages: Map<Number, Page> = Map() }

// Returns the reply that the line should get.
fn Diary.follow(edit self, line: Str) -> Text {
  order = command.parse(line) else return reminder
  if order is :visit(_) | :next {
    @at = if order is :visit(number) { number } else { @at + 1 }
    while order is :next and not @page(@at).win.is_empty() { @at += 1 }
    return @screen()
  }

  edit page = @pages.get_or_insert(@at, Page {})
  var plain = Game.new(@at)
  _ = enter(edit plain, page.plan.join(" "))
  reply = enter(edit plain, line)
  page.plan = plan_on(plain.view())
  if page.win.is_empty() {
    if order is :hint { page.hinted = true }
    if order is :answer { page.answered = true }
    if reply.contains("you have caught it") { page.win = page.plan }
  }

  reply
}

fn plan_on(screen: Str) -> List<Text> {
  rows = screen.lines().filter(line => line.starts_with("  Boat ")).map(row => row.words().list())
  List.filled_by(rows[0].size - 2, day => rows[0][day + 2] + rows[1][day + 2])
}

fn Diary.page(self, number: Number) -> Page { @pages.get(number) else Page {} }

fn Diary.screen(self) -> Text { view(@at, @page(@at).plan.join(" ")) }

fn field(days: [Text]) -> Text {
  if days.is_empty() { "-" } else { days.join(",") }
}

fn Diary.file(self) -> Text {
  var text = "crown journal at {@at}\n"
  for number in @pages.keys().sorted() {
    page = @page(number)
    help = if page.answered { "answer" } else if page.hinted { "hint" } else { "none" }
    line = "{number} {help} {field(page.plan)} {field(page.win)}\n"
    if not line.ends_with("none - -\n") { text.add(line) }
  }

  text
}

// Runs of lines that make wins likely, in more than one archipelago.
table Move          | lines: Str {
  win_1             | "visit 1\nrestart\ned cd ad"
  win_1_another_way | "visit 1\nrestart\nde dc da"
  lose_1            | "visit 1\nrestart\ned cd cf"
  win_1_by_changing | "visit 1\nrestart\ned cf ad\nchange 2 cd"
  begin_2           | "visit 2\nbc gd"
  finish_2          | "visit 2\ncd bc"
  win_3             | "visit 3\nee be ae aa"
}

type Turn = typed(Typed) | move(Move)
type Sitting = List<Turn> where it.size <= 8
type Sittings = List<Sitting> where it.size <= 3

test "over several sessions, the replies and the file match the model" (sittings: Sittings)
    with scenarios {
  with_tool(() => {
    var diary = Diary {}
    for sitting in sittings {
      var input = "", replies: List<Text> = [diary.screen()]
      for turn in sitting {
        input += match turn {
          :typed(typed) => "{typed.line}\n"
          :move(move) => "{move.lines}\n"
        }
      }

      for line in input.lines() { replies.push(diary.follow(line)) }
      check_replies(keeping, input, replies)
      expect read_file(file_name) == diary.file()
    }
  })
}
