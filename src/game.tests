// Plays archipelago 1, and returns the last reply. Its harbor is F, and its winds blow north, east
// and north.
//
//     A   B
//    / \ /
//   C   D
//    \   \
//     E---F
fn reply(script: Str) -> Text {
  var session = Game.new(1), last = ""
  for line in script.split(';') {
    last = session.obey(command.parse(line) else panic("a typo in the test"))
  }

  last
}

test "a plan that leaves the crown nowhere to be wins" {
  won = reply(each("e d; c d; a d", "ed cd ad"))
  expect won.contains("you have caught it!") and not won.contains("▒")
}

test "a failed plan is shown an escape" {
  lost = reply("ed cd cf")
  expect lost.contains("The crown can escape this plan: C → A → D → A\n")
  expect not lost.contains("caught")
}

test "a refused line says why, and none of its days are sailed" {
  (line, reason) = each(
    ("cd ff", "On day 3, boat 1 has no passage from C to F."),
    ("cz", "There is no island Z."),
    ("cd ad ad", "There are only 3 days."),
  )
  expect reply("ed; {line}") == "{reason} The plan is unchanged."
  expect reply("ed; {line}; chart") == reply("ed")
}

test "days can be taken back, even after the plan has failed" {
  expect reply("ed cd cf; undo") == reply("ed cd")
  expect reply("ed cd cf; undo 2") == reply("ed")
  expect reply("ed cd cf; restart") == reply("chart")
  expect reply("undo") == "There's nothing to undo."
  expect reply("ed; undo 2") == "The plan has only 1 day."
}

test "another archipelago starts with an empty plan" {
  expect reply("ed; next") == Game.new(2).view()
  expect reply("ed; visit 5") == Game.new(5).view()
  expect reply("visit {Int.max_value()}; next") == "This is the last archipelago."
}

test "the forecast ends with the last night" {
  expect reply("ed cd; winds").starts_with("  Night   3\n")
  expect reply("ed cd cf; winds") == "No nights are left."
}

test "the answer wins when it's typed in" {
  number = each(1, 2, 4, 7, 10)
  (_, plan) = reply("visit {number}; answer").cut(':')
  expect reply("visit {number}; {plan else ""}").contains("you have caught it!")
}

test "asking for help leaves the plan alone" {
  expect reply("ed; hint; answer; help; winds; chart") == reply("ed")
}

test "help gives the rules, and lists every command" {
  help = reply("help")
  expect help.starts_with(rules)
  for name in "undo restart chart winds hint answer next visit help quit".words() {
    expect help.contains("\n  {name} ")
  }
}
