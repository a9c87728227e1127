// Plays archipelago 1, and returns the last reply. Its harbor is F, and its winds blow north, east
// and north.
//
//     A   B
//    / \ /
//   C   D
//    \   \
//     E---F
fn reply(script: Str, take kept: Journal? = none) -> Text {
  var session = Game.new(1, kept), last = ""
  for line in script.split(';') {
    last = session.obey(command.parse(line) else panic("a typo in the test"))
  }

  last
}

test "a plan that leaves the crown nowhere to be wins" {
  won = reply(each("e d; c d; a d", "ed cd ad"))
  expect won.contains("you have caught it!") and not won.contains("▒")
}

test "a failed plan is shown an escape" {
  lost = reply("ed cd cf")
  expect lost.contains("The crown can escape this plan: C → A → D → A\n")
  expect not lost.contains("caught")
}

test "a refused line says why, and none of its days are sailed" {
  (line, reason) = each(
    ("cd ff", "On day 3, boat 1 has no passage from C to F."),
    ("cz", "There is no island Z."),
    ("cd ad ad", "There are only 3 days."),
  )
  expect reply("ed; {line}") == "{reason} The plan is unchanged."
  expect reply("ed; {line}; chart") == reply("ed")
}

test "days can be taken back, even after the plan has failed" {
  expect reply("ed cd cf; undo") == reply("ed cd")
  expect reply("ed cd cf; undo 2") == reply("ed")
  expect reply("ed cd cf; restart") == reply("chart")
  expect reply("undo") == "There's nothing to undo."
  expect reply("ed; undo 2") == "The plan has only 1 day."
}

test "another archipelago starts with an empty plan" {
  expect reply("ed; next") == Game.new(2).view()
  expect reply("ed; visit 5") == Game.new(5).view()
  expect reply("visit {Int.max_value()}; next") == "This is the last archipelago."
}

test "the forecast ends with the last night" {
  expect reply("ed cd; winds").starts_with("  Night   3\n")
  expect reply("ed cd cf; winds") == "No nights are left."
}

test "the answer wins when it's typed in" {
  number = each(1, 2, 4, 7, 10)
  (_, plan) = reply("visit {number}; answer").cut(':')
  expect reply("visit {number}; {plan else ""}").contains("you have caught it!")
}

test "asking for help leaves the plan alone" {
  expect reply("ed; hint; answer; help; winds; chart") == reply("ed")
}

test "help gives the rules, and lists every command" {
  help = reply("help")
  expect help.starts_with(rules)
  for name in "undo restart chart winds hint answer next visit journal help quit".words() {
    expect help.contains("\n  {name} ")
  }
}

test "without a journal, nothing is brought back or skipped" {
  expect reply("ed; next; visit 1") == reply("chart")
  expect reply("ed; visit 1") == reply("chart")
  expect reply("next; bc gd cd bc; visit 1; next") == reply("next")
  expect reply("journal") == "No journal is being kept. Start with --journal FILE to keep one."
}

fn journaled(script: Str) -> Text { reply(script, Journal.new()) }

// A script that wins an archipelago unaided.
fn winning(number: Number) -> Text {
  "visit {number}; {picture.spell_plan(Puzzle.new(number).answer.plan, " ")}"
}

test "visit and next bring back the kept plan, as if it had been typed" {
  plan = each("bc gd", "bc gd cd bc", "cc cc cc cc")
  way_back = each("visit 2", "visit 5; visit 2", "restart; {plan}; next; visit 2")
  expect journaled("next; {plan}; {way_back}") == reply("next; {plan}")
  expect journaled("next; bc gd; visit 1; next") == reply("next; bc gd")
}

test "next skips what's been won, even if its plan was taken back" {
  expect journaled("{winning(2)}; {winning(3)}; restart; {winning(5)}; visit 1; next")
    == reply("visit 4")
}

test "next stays put if every later archipelago is won" {
  last = Int.max_value()
  script = "{winning(last)}; {winning(last - 1)}; {winning(last - 2)}; undo"
  expect journaled("{script}; next") == "This is the last archipelago."
  expect journaled("{script}; next; chart") == journaled(script)
}

test "only hint and answer count as help, and only where they're asked for" {
  (script, phrase) = each(
    ("help; winds; chart; journal", "unaided"),
    ("next; hint; answer; visit 1", "unaided"),
    ("ff ff ff; hint; restart", "with hints"),
    ("answer; hint; next; visit 1", "with the answer"),
  )
  expect journaled("{script}; ed cd ad; journal").lines()[0]
    == "Archipelago 1: won {phrase}, ED CD AD"
}

test "a refused line wins nothing, even if it begins with a win" {
  expect journaled("ed cd ad ad; journal") == "Won: 0. Unaided: 0."
}
