// `change N A C`, with and without a journal.
import server/scenarios { read_file, write_file }
import ./helpers { check_replies, file_name, keeping, reminder, view, with_tool }

test "change mends a failed plan, or spoils a winning one" with scenarios {
  with_tool(() => {
    check_replies("", "ed cf ad\nchange 2 c d\n", [
      view(1),
      view(1, "ed cf ad"),
      view(1, "ed cd ad"),
    ])
    check_replies("10", "gg gb fg gh fd ed fi\nCHANGE 2 FB\nchange 7 f,d\n", [
      view(10),
      view(10, "gg gb fg gh fd ed fi"),
      view(10, "gg fb fg gh fd ed fi"),
      view(10, "gg fb fg gh fd ed fd"),
    ])
  })
}

test "undo and hint go on from the changed plan" with scenarios {
  with_tool(() => check_replies("2", "cc gd cd\nchange 1 bc\nundo\nhint\n", [
    view(2),
    view(2, "cc gd cd"),
    view(2, "bc gd cd"),
    view(2, "bc gd"),
    "Try boat 1 at C and boat 2 at D.",
  ]))
}

test "a refused change says why, and leaves the plan alone" with scenarios {
  input = "change 1 e d\ned\nchange 2 c d\ncd\nchange 3 z z\nchange 2 b d\nchange 2 c z\nchart\n"
  with_tool(() => check_replies("", input, [
    view(1),
    "There's nothing to change.",
    view(1, "ed"),
    "The plan has only 1 day.",
    view(1, "ed cd"),
    "The plan has only 2 days.",
    "On day 2, boat 1 has no passage from E to B. The plan is unchanged.",
    "There is no island Z. The plan is unchanged.",
    view(1, "ed cd"),
  ]))
}

test "a mistyped change gets the reminder, even with an empty plan" with scenarios {
  typos = "change 1\nchange 0 e d\nchange 1 e\nchange 1 ed cd\nchange e d\n"
  with_tool(() => check_replies("", "change\ned\n{typos}change 1 e d\n", [
    view(1),
    reminder,
    view(1, "ed"),
    reminder,
    reminder,
    reminder,
    reminder,
    reminder,
    view(1, "ed"),
  ]))
}

test "the journal keeps a changed plan, and the first win that a change made" with scenarios {
  listing = "Archipelago 1: won unaided, ED CD AD\nWon: 1. Unaided: 1."
  with_tool(() => {
    write_file(file_name, "crown journal at 1\n1 none ED,CD,CF -\n")
    check_replies(keeping, "change 3 a d\njournal\nchange 2 c f\n", [
      view(1, "ed cd cf"),
      view(1, "ed cd ad"),
      listing,
      view(1, "ed cf ad"),
    ])
    check_replies(keeping, "change 3 c d\nchange 2 c d\njournal\n", [
      view(1, "ed cf ad"),
      view(1, "ed cf cd"),
      view(1, "ed cd cd"),
      listing,
    ])
    expect read_file(file_name) == "crown journal at 1\n1 none ED,CD,CD ED,CD,AD\n"
  })
}

test "a change has to leave the next day within reach" with scenarios {
  with_tool(() => {
    write_file(file_name, "crown journal at 1\n1 none ED,CD,CF -\n")
    check_replies(keeping, "change 2 e d\nchange 1 f d\nchart\njournal\n", [
      view(1, "ed cd cf"),
      view(1, "ed ed cf"),
      view(1, "fd ed cf"),
      view(1, "fd ed cf"),
      "Archipelago 1: 3 of 3 days planned unaided\nWon: 0. Unaided: 0.",
    ])

    write_file(file_name, "crown journal at 1\n1 none ED,CD,AD ED,CD,AD\n")
    check_replies(keeping, "change 2 e d\nchart\njournal\n", [
      view(1, "ed cd ad"),
      "On day 3, boat 1 has no passage from E to A. The plan is unchanged.",
      view(1, "ed cd ad"),
      "Archipelago 1: won unaided, ED CD AD\nWon: 1. Unaided: 1.",
    ])
  })
}
