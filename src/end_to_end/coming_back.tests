// What a journal keeps from one session to the next, and where a game starts.
import sim
import server/scenarios { read_file, write_file }
import ./helpers { check_replies, file_name, keeping, view, with_tool }

test "three sessions share one journal" with scenarios {
  first = "Archipelago 1: won unaided, ED CD AD"
  both = "{first}\nArchipelago 2: won with hints, BC GD CD BC"
  with_tool(() => {
    check_replies(keeping, "journal\ned cd ad\nnext\nhint\nbc gd\njournal\n", [
      view(1),
      "Won: 0. Unaided: 0.",
      view(1, "ed cd ad"),
      view(2),
      "Try boat 1 at B and boat 2 at C.",
      view(2, "bc gd"),
      "{first}\nArchipelago 2: 2 of 4 days planned with hints\nWon: 1. Unaided: 1.",
    ])
    check_replies(keeping, "restart\nbc gd cd bc\nvisit 1\nanswer\nrestart\njournal\nquit\n", [
      view(2, "bc gd"),
      view(2),
      view(2, "bc gd cd bc"),
      view(1, "ed cd ad"),
      "From day 1, this plan is a sure capture: ED CD AD",
      view(1),
      "{both}\nWon: 2. Unaided: 1.",
      "Fair winds!",
    ])
    input = "de dc da\nnext\nanswer\nhint\nee\nundo\njournal\nee be ae aa\nnext\njournal\n"
    check_replies(keeping, input, [
      view(1),
      view(1, "de dc da"),
      view(3),
      "From day 1, this plan is a sure capture: EE BE AE AA",
      "Try boat 1 at E and boat 2 at E.",
      view(3, "ee"),
      view(3),
      "{both}\nArchipelago 3: 0 of 4 days planned with the answer\nWon: 2. Unaided: 1.",
      view(3, "ee be ae aa"),
      view(4),
      "{both}\nArchipelago 3: won with the answer, EE BE AE AA\nWon: 3. Unaided: 1.",
    ])
    expect read_file(file_name) == """
      crown journal at 4
      1 none DE,DC,DA ED,CD,AD
      2 hint BC,GD,CD,BC BC,GD,CD,BC
      3 answer EE,BE,AE,AA EE,BE,AE,AA

      """
  })
}

test "NUMBER outranks the archipelago last opened, and a failed plan comes back" with scenarios {
  with_tool(() => {
    write_file(file_name, "crown journal at 10\n1 none ED,CD,CF -\n3 none EE -\n10 hint GG,FB -\n")
    check_replies("{keeping} 1", "undo\nad\nvisit 3\nundo\nvisit 10\nfg aa\nvisit 10\njournal\n", [
      view(1, "ed cd cf"),
      view(1, "ed cd"),
      view(1, "ed cd ad"),
      view(3, "ee"),
      view(3),
      view(10, "gg fb"),
      "On day 4, boat 2 has no passage from G to A. The plan is unchanged.",
      view(10, "gg fb"),
      """
        Archipelago 1: won unaided, ED CD AD
        Archipelago 10: 2 of 7 days planned with hints
        Won: 1. Unaided: 1.
        """,
    ])
  })
}

test "a missing or empty file is a new journal, which is saved at the start" with scenarios {
  with_tool(() => {
    if each(false, true) { write_file(file_name, "") }
    check_replies("{keeping} 3", "", [view(3)])
    expect read_file(file_name) == "crown journal at 3\n"
  })
}

test "the first two lines of a longer journal open without a warning" with scenarios {
  won = "Archipelago 1: won unaided, ED CD AD"
  with_tool(() => {
    write_file(file_name, "crown journal at 2\n1 none ED ED,CD,AD\n")
    check_replies(keeping, "journal\nbc\njournal\n", [
      view(2),
      "{won}\nWon: 1. Unaided: 1.",
      view(2, "bc"),
      "{won}\nArchipelago 2: 1 of 4 days planned unaided\nWon: 1. Unaided: 1.",
    ])
  })
}

test "without the option, no file is touched and nothing is kept" with scenarios {
  with_tool(() => {
    operations = sim.file_operations()
    check_replies("", "ed\nnext\nvisit 1\njournal\n", [
      view(1),
      view(1, "ed"),
      view(2),
      view(1),
      "No journal is being kept. Start with --journal FILE to keep one.",
    ])
    expect sim.file_operations() == operations
  })
}
