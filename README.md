# The Windblown Crown

A search puzzle for the terminal. A crown is lost somewhere in an archipelago, and every night the
wind carries it to a neighboring island. You know the winds and command two slow boats. Plan a
voyage that is certain to catch it.

    stet build
    tmp/main       # starts at archipelago 1: six islands and three days
    tmp/main 10    # from 10 on, there are fifteen islands and a full week

## How to play
- The crown could be on any shaded island, `▒A▒`, but not on a clear one, `(A)`.
- By day, boats 1 and 2 each sail one passage or stay, and search their island.
- By night, the crown must hop along a passage that leads the way the wind's arrow points, straight
  or on a slant. Where none does, an eddy may carry it along any passage.

Type an island for each boat. In archipelago 1, `E D` leads to this:

    Archipelago 1, dawn of day 2 of 3

           ▒A▒     (B)
           / \     /
          /   \   /
         /     \ /
       ▒C▒     ▒D▒2
         \       \
          \       \
           \       \
          1(E)-----(F)

      Day         1        2       3
      Boat 1      E
      Boat 2      D
      Night wind  ↑ north  → east  ↑ north

You win when nothing is shaded. If the days run out first, as they do here after `CD CF`, you're
shown how the crown gets away:

    The crown can escape this plan: C → A → D → A

`change N A C` sends the boats to A and C on day N instead, and keeps the other days. Here,
`change 3 A D` turns the failed plan into a win. A change is refused if a boat couldn't get to its
island on that day, or couldn't sail on from there to the next day's.

The other commands are `undo [N]`, `restart`, `chart`, `winds` (every hop, night by night), `hint`,
`answer`, `next`, `visit N`, `journal`, `help` and `quit`.

## Keeping a journal
    tmp/main --journal voyages.txt

This keeps your plan in each archipelago, your first win there, and the most help that you asked for
before that win. The game starts where you left off, unless you give a number. `visit` and `next`
bring back your plan, and `next` skips what you've won. `journal` lists it all:

    Archipelago 1: won unaided, ED CD AD
    Archipelago 2: 2 of 4 days planned with hints
    Won: 1. Unaided: 1.

The file is plain text. It has the archipelago last opened, and then each one's number, help (`none`,
`hint` or `answer`), plan and first win, with `-` for no days:

    crown journal at 2
    1 none ED ED,CD,AD
    2 hint BC,GD -

A missing or empty file is a new journal. Each change is saved before its reply is printed. The game
says why and exits with 2 if the file can't be read or saved, or has a bad line, or if a save finds
that something else has changed it. Every line is checked at the start, which takes about three
seconds for 1,000 archipelagos. Without `--journal`, no file is touched.

A save that fails has left the file exactly as it was, unless the message has this second line:

    The journal may already have your last change.

Then the disk gave an error, and the file may be the old one or the new one. Start the game again to
see which.

**Don't edit or restore the journal while a game has it open.** Games take turns to save, so one never
overwrites another. Other programs don't take turns. What one writes after a save's last check, and
before the new file takes the old one's place, is lost without a warning.

**Any file in the right form is taken as whole.** A journal that has been cut short at the end of a
line looks just like a shorter one, so it opens without a warning. The lost lines come back only from
your own copy, since the game keeps none.

## What's proved
The crown:
- The islands that are picked for shading are exactly those that the crown could have reached
  without being found.
- A plan is judged to win exactly when no series of hops escapes it. For any other plan, the escape
  that's found is a legal series of hops that misses every search.
- The crown always has a hop to another island, so the wind alone never wins the game.
- Every archipelago has a sure capture within its days, and none with a day to spare. Its wind
  changes every night.

Your plan:
- It's always legal: no boat sails more than one passage a day, and it never runs past the days
  allowed.
- A line of days is taken whole if all of its days are legal, and otherwise changes nothing.
- `change` replaces its day if the plan has that day and would still be legal, and otherwise changes
  nothing. It never alters another day, or the plan's length.
- `undo N` takes back exactly the last N days, or nothing if the plan has fewer. `restart` empties
  the plan.
- `visit` goes to its number, and `next` never goes back. You arrive with the plan that the journal
  has there, or else an empty one. That `next` skips just the archipelagos you've won is only tested.
- No other command changes the archipelago or the plan.

Hints and answers:
- If any plan can win from where you are, the search behind `hint` and `answer` finds a legal one
  that wins as soon as possible. On charts of up to 64 islands, it always finishes and never crashes.
- You can still win after the day that a hint suggests. A hint says that you've caught the crown
  exactly when you have.
- When a hint picks the day on which your plan went wrong, you could still have won that morning, but
  not after that day's search. A plan that can still win is never told that it went wrong.

The journal, as the game holds it in memory:
- Every plan is legal, every win is a sure capture of its archipelago, and no plan wins without a win
  being recorded. That holds even for a journal read from a file.
- After each command, it has the archipelago that you're in, and your plan there.
- Your first winning plan in an archipelago becomes its win, with the most help that you had asked
  for there. So a win is unaided exactly when no `hint` or `answer` came before it. No command loses
  or alters a win or its help.

The journal's file:
- Reading and checking it writes nothing. Only saving does.
- Once the file is open, a reply is printed only after saving has reported success.
- The game warns that the journal may have your last change exactly when a save has failed with an
  error that leaves this in doubt. That every other failure leaves the file alone is only tested.
- The rest is only tested: that a bad file is refused and left unchanged, that saving really writes
  each change, and that the next game reads it all back.

The proofs begin once a command has been read, and don't cover what's printed. So it's only tested
that the chart, verdict, hint or answer on your screen is the one for your archipelago and plan. The
proofs take as given which way each wind blows, and that making an archipelago comes to an end.
Except where it says so above, they don't rule out a crash or a hang.

## What's checked as it runs
- Every passage joins two different islands, and every island has a passage.

## What's only tested
- Which way each wind blows, reading commands, and all that's printed. A referee that sees only the
  screen follows every trail of the crown through 90 fixed games, and others in archipelagos of any
  number. Each morning it checks the shading, the boats' marks, the logbook with its Crown row, the
  verdict, the `winds` table, and the islands that each boat is offered and refused. After each game
  it checks that the `answer` wins.
- That the shading and the verdict on the screen are those of the plan in the logbook, and the words
  that refuse a `change`. The referee checks both for every change to four plans in archipelago 1,
  and for runs of changes in archipelagos of any number.
- That each line which is typed reaches the game and gets its reply, and that a typo loses nothing.
- The words of a hint, with its day and its `undo`. The referee compares every hint in those games
  with trying every plan, on up to 15 islands and 7 days.
- That a number always gives the same archipelago, and that making it comes to an end. The first 500
  are pinned, and so are 15 larger ones, including the largest.
- The journal's listing, the file's form, which line a refusal names, and where a game starts. Runs
  of several sessions are compared with a model, reply by reply, and so is the file after each.
- That the journal opens again with all that was shown, after a kill, a power cut or a failing disk,
  and that games which share a file never overwrite each other.
- That a save stops at anything that another program wrote before its last check.
- That a failed save with no warning has left the file as it was. Each of a save's calls to the disk
  is made to fail in turn.
- That refusing a large wrong file takes little more memory than the file's own size.
- That replies stay quick with 1,000 archipelagos in the journal.
- The exit codes.
