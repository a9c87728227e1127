# The Windblown Crown

This is a search puzzle for the terminal. A crown is lost somewhere in an archipelago, and every night
the wind carries it to a neighboring island. You know the winds and command two slow boats. Your aim
is to plan a voyage that is certain to catch the crown, wherever it began, with no help from luck.

- The crown could be on any shaded island, `▒A▒`, but not on a clear one, `(A)`.
- By day, boats 1 and 2 each sail one passage or stay, and search their island.
- By night, the crown must hop along a passage that leads the way the wind's arrow points, straight
  or on a slant. Where none does, an eddy may carry it along any passage.
- You win when nothing is shaded. If the days run out first, you're shown how the crown gets away.

## Your first puzzle
You need the Stet toolchain. In this folder, build the game and start it:

    stet build
    tmp/main

Archipelago 1 has six islands and allows three days. All of the islands are shaded at first, and both
boats are at F. Each day, you type an island for boat 1 and an island for boat 2. These three lines
win, so type them one at a time:

    E D
    C D
    A D

After the first line, the game shows where the boats are, and where the crown could be now that the
north wind has blown:

    Archipelago 1, dawn of day 2 of 3

           ▒A▒     (B)
           / \     /
          /   \   /
         /     \ /
       ▒C▒     ▒D▒2
         \       \
          \       \
           \       \
          1(E)-----(F)

      Day         1        2       3
      Boat 1      E
      Boat 2      D
      Night wind  ↑ north  → east  ↑ north

    Boat 1 can search C E F.
    Boat 2 can search A B D F. Where to?

The second line searches C and D, so the crown can only be hiding on A. That night the east wind has
to carry it to D. The third line searches D, and the game's reply ends like this:

    The crown has nowhere left to be. Wherever it began, you have caught it!
    Type next for another archipelago.

A number always gives the same archipelago, and `tmp/main 10` starts at number 10. From there on, each
has fifteen islands and allows a full week.

## Commands
| Type | To |
|-|-|
| `A C` | Send boat 1 to A and boat 2 to C. A line may have several days, as in `ED CD AD`. |
| `change N A C` | Send the boats to A and C on day N instead, and keep the other days. |
| `undo`, `undo N` | Take back the last day, or the last N days. |
| `restart` | Take back the whole plan. |
| `chart` | See the chart again. |
| `winds` | List where the crown may hop from each island, night by night. |
| `hint` | Get a next day that can still win, or else learn on which day the plan went wrong. |
| `answer` | See a whole plan that wins. |
| `next`, `visit N` | Go on to the next archipelago, or go to number N. |
| `journal` | List your plans and wins, if you keep a journal. |
| `help` | See the rules and the commands. |
| `quit` | Leave the game. |

## Keeping a journal
With `--journal FILE`, the game keeps your plan in each archipelago, your first win there, and the
most help that you asked for before that win. It starts where you left off, unless you give a number.
`visit` and `next` bring back your plan, and `next` skips what you've won. Without the option, no file
is touched.

A missing or empty file is a new journal. This command starts one, wins archipelago 1, and plans two
days of archipelago 2 after a hint:

    printf 'ED CD AD\nnext\nhint\nBC GD\njournal\n' | tmp/main --journal voyages.txt

Its last reply lists the journal:

    Archipelago 1: won unaided, ED CD AD
    Archipelago 2: 2 of 4 days planned with hints
    Won: 1. Unaided: 1.

The file is plain text. It has the archipelago last opened, and then each one's number, help (`none`,
`hint` or `answer`), plan and first win, with `-` for no days:

    crown journal at 2
    1 none ED,CD,AD ED,CD,AD
    2 hint BC,GD -

Each change is saved before its reply is printed. The game says why and exits with 2 if the file can't
be read or saved, or has a bad line, or if a save finds that something else has changed it. Every line
is checked at the start, which takes about three seconds for 1,000 archipelagos.

A save that fails has left the file exactly as it was, unless the message has this second line:

    The journal may already have your last change.

Then the disk gave an error, and the file may be the old one or the new one. Start the game again to
see which.

**Don't edit or restore the journal while a game has it open.** Games take turns to save, so one never
overwrites another. Other programs don't take turns. What one writes after a save's last check, and
before the new file takes the old one's place, is lost without a warning.

**Any file in the right form is taken as whole.** A journal that has been cut short at the end of a
line looks just like a shorter one, so it opens without a warning. The lost lines come back only from
your own copy, since the game keeps none.

## What's proved
`stet prove` proves these of what the game works out, from the point where a command has been read.

- **The shading is exact.** It has just the islands that the crown could have reached without being
  found. A plan is judged to win exactly when no series of hops escapes it, and otherwise the escape
  that's found is legal and misses every search.
- **Every archipelago has a sure capture** within its days, and none with a day to spare. Its wind
  changes every night, and the crown always has a hop to another island.
- **Your plan is always legal.** A line of days, or a `change` to a day that's planned, is taken if
  the plan would still be legal, and otherwise changes nothing. `change` alters only its own day, and
  `undo N` takes back exactly N days, or none if there are fewer. `restart` empties the plan. `visit`
  goes to its number, `next` never goes back, and you arrive with the journal's plan or else an empty
  one. No other command changes the plan or the archipelago.
- **A hint never leads you astray.** You can still win after the day that it suggests. It sends you
  back only if you can't win, and then to the day on which you lost the chance. It says that you've
  caught the crown exactly when you have. The search behind `hint` and `answer` finds the quickest win
  that's left, if there is one, and never hangs or crashes on a chart of up to 64 islands.
- **The journal in memory is true,** even one read from a file. Its plans are legal, its wins are sure
  captures, and it has your place and plan after each command. Your first win is recorded with the
  most help that you had asked for there, so it's unaided exactly when no `hint` or `answer` came
  before it. No command loses or alters a win.
- **Only saving writes the file,** and a reply is printed only after saving has reported success. You're
  warned exactly when a save has failed with an error that leaves the file in doubt.

The proofs take as given which way each wind blows, and that making an archipelago comes to an end.
Outside the search, they don't rule out a crash or a hang. That every passage joins two islands, and
every island has a passage, is checked each time a chart is made.

## What's only tested
`stet test --thorough --scripts` runs the tests, which cover what the proofs leave out.

- **Reading your commands and all that's printed are only tested,** and so are the winds' directions
  and the exit codes. A referee that sees only the screen follows every trail of the crown through
  many games. It checks the shading, the verdict and the refusals against the plan that's shown, and
  checks each hint by trying every plan.
- **Tests pin the archipelago that a number gives,** for the first 500 and for 15 larger ones.
- **Keeping the journal between games is only tested.** That covers the file's form, the listing,
  where a game starts and what `next` skips. Runs of several sessions are compared with a model.
- **Tests check that a bad file is refused** at its first bad line and left unchanged, and that this
  takes little more memory than the file's size.
- **Tests check that saving is safe.** The journal has all that was shown after a kill, a power cut or
  a failing disk, and a failed save with no warning leaves the file as it was. A save never
  overwrites another game's, or what another program wrote before its last check.
- **A script checks that replies stay quick** with 1,000 archipelagos in the journal.
