import ./player { enter }

// Plays archipelago 1, and returns the last reply. Its harbor is F, and its winds blow north, east
// and north.
//
//     A   B
//    / \ /
//   C   D
//    \   \
//     E---F
fn reply(script: Str, take book: Journal? = none) -> Text {
  var session = Game.new(1, book), last = ""
  for line in script.split(';') { last = enter(edit session, line) }
  last
}

test "a plan that leaves the crown nowhere to be wins" {
  won = reply(each("e d; c d; a d", "ed cd ad"))
  expect won.contains("you have caught it!") and not won.contains("▒")
}

test "a failed plan is shown an escape" {
  lost = reply("ed cd cf")
  expect lost.contains("The crown can escape this plan: C → A → D → A\n")
  expect not lost.contains("caught")
}

test "a refused line says why, and none of its days are sailed" {
  (line, reason) = each(
    ("cd ff", "On day 3, boat 1 has no passage from C to F."),
    ("cz", "There is no island Z."),
    ("cd ad ad", "There are only 3 days."),
  )
  expect reply("ed; {line}") == "{reason} The plan is unchanged."
  expect reply("ed; {line}; chart") == reply("ed")
}

test "days can be taken back, even after the plan has failed" {
  expect reply("ed cd cf; undo") == reply("ed cd")
  expect reply("ed cd cf; undo 2") == reply("ed")
  expect reply("ed cd cf; restart") == reply("chart")
  expect reply("undo") == "There's nothing to undo."
  expect reply("ed; undo 2") == "The plan has only 1 day."
}

test "a changed plan is shown as if it had been typed, whether unfinished, failed or winning" {
  (script, plan) = each(
    ("ed cd; change 1 ef", "ef cd"),
    ("ed cf ad; change 2 cd", "ed cd ad"),
    ("ed cd ad; change 3 cf", "ed cd cf"),
    ("ed cd ad; change 2 cd", "ed cd ad"),
  )
  expect reply(script) == reply(plan)
}

test "change needs a day that's been planned, before it looks at the islands" {
  expect reply("change {each(1, 4)} {each("ed", "zz")}") == "There's nothing to change."
  expect reply("ed cd; change {each(3, 4, Int.max_value())} zz") == "The plan has only 2 days."
}

test "a change is refused if the boats can't get there, or can't go on to the next day" {
  (line, reason) = each(
    ("1 cd", "On day 1, boat 1 has no passage from F to C."),
    ("3 ae", "On day 3, boat 2 has no passage from D to E."),
    ("2 cz", "There is no island Z."),
    ("1 fd", "On day 2, boat 1 has no passage from F to C."),
    ("1 ee", "On day 2, boat 2 has no passage from E to D."),
    ("2 ed", "On day 3, boat 1 has no passage from E to A."),
    // Boat 1 couldn't go on to day 3, but what's wrong with day 2 itself comes first.
    ("2 ec", "On day 2, boat 2 has no passage from D to C."),
    ("2 ez", "There is no island Z."),
  )
  expect reply("ed cd ad; change {line}") == "{reason} The plan is unchanged."
  expect reply("ed cd ad; change {line}; chart") == reply("ed cd ad")
}

test "undo takes back the last day, and not the last change" {
  expect reply("ed cd; change 1 ef; undo") == reply("ef")
}

test "another archipelago starts with an empty plan" {
  expect reply("ed; next") == Game.new(2).view()
  expect reply("ed; visit 5") == Game.new(5).view()
  expect reply("visit {Int.max_value()}; next") == "This is the last archipelago."
}

test "the forecast ends with the last night" {
  expect reply("ed cd; winds").starts_with("  Night   3\n")
  expect reply("ed cd cf; winds") == "No nights are left."
}

test "the answer wins when it's typed in" {
  number = each(1, 2, 4, 7, 10)
  (_, plan) = reply("visit {number}; answer").cut(':')
  expect reply("visit {number}; {plan else ""}").contains("you have caught it!")
}

test "asking for help leaves the plan alone" {
  expect reply("ed; hint; answer; help; winds; chart") == reply("ed")
}

test "help gives the rules, and lists every command" {
  help = reply("help")
  expect help.starts_with(instructions.rules)
  for name in "change undo restart chart winds hint answer next visit journal help quit".words() {
    expect help.contains("\n  {name} ")
  }
}

test "without a journal, nothing is brought back or skipped" {
  expect reply("ed; next; visit 1") == reply("chart")
  expect reply("ed; visit 1") == reply("chart")
  expect reply("next; bc gd cd bc; visit 1; next") == reply("next")
  expect reply("journal") == "No journal is being kept. Start with --journal FILE to keep one."
}

fn journaled(script: Str) -> Text { reply(script, Journal.new()) }

// A script that wins an archipelago unaided.
fn winning(number: Number) -> Text {
  "visit {number}; {spell_plan(Puzzle.new(number).answer.plan, " ")}"
}

test "visit and next bring back the kept plan, as if it had been typed" {
  plan = each("bc gd", "bc gd cd bc", "cc cc cc cc")
  way_back = each("visit 2", "visit 5; visit 2", "restart; {plan}; next; visit 2")
  expect journaled("next; {plan}; {way_back}") == reply("next; {plan}")
  expect journaled("next; bc gd; visit 1; next") == reply("next; bc gd")
}

test "next skips what's been won, even if its plan was taken back" {
  expect journaled("{winning(2)}; {winning(3)}; restart; {winning(5)}; visit 1; next")
    == reply("visit 4")
}

test "next stays put if every later archipelago is won" {
  last = Int.max_value()
  script = "{winning(last)}; {winning(last - 1)}; {winning(last - 2)}; undo"
  expect journaled("{script}; next") == "This is the last archipelago."
  expect journaled("{script}; next; chart") == journaled(script)
}

test "only hint and answer count as help, and only where they're asked for" {
  (script, phrase) = each(
    ("help; winds; chart; journal", "unaided"),
    ("next; hint; answer; visit 1", "unaided"),
    ("ff ff ff; hint; restart", "with hints"),
    ("answer; hint; next; visit 1", "with the answer"),
  )
  expect journaled("{script}; ed cd ad; journal").lines()[0]
    == "Archipelago 1: won {phrase}, ED CD AD"
}

test "a refused line wins nothing, even if it begins with a win" {
  expect journaled("ed cd ad ad; journal") == "Won: 0. Unaided: 0."
}

test "change isn't help, and only the first win that it makes is recorded" {
  script = "ed cf ad; change 2 cd"
  listing = "Archipelago 1: won unaided, ED CD AD\nWon: 1. Unaided: 1."
  expect journaled("{script}; journal") == listing
  expect journaled("{script}; change 2 cf; change 3 cd; change 2 cd; journal") == listing
  expect journaled("hint; {script}; journal").starts_with("Archipelago 1: won with hints, ED CD AD")
}

test "a refused change wins nothing, even if sailing two passages would catch the crown" {
  // ED CD DA searches the same islands as the answer, but no passage leads from C to D.
  expect journaled("ed fd da; change 2 cd; journal")
    == "Archipelago 1: 3 of 3 days planned unaided\nWon: 0. Unaided: 0."
}
