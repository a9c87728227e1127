# The Windblown Crown

A search puzzle for the terminal. A crown is lost somewhere in an archipelago, and every night the
wind carries it to a neighboring island. You know the winds and command two slow boats. Plan a
voyage that is certain to catch it.

    stet build
    tmp/main       # starts at archipelago 1: six islands and three days
    tmp/main 10    # from 10 on, there are fifteen islands and a full week

## How to play
- The crown could be on any shaded island, `▒A▒`, but not on a clear one, `(A)`.
- By day, boats 1 and 2 each sail one passage or stay, and search their island.
- By night, the crown must hop along a passage that leads the way the wind's arrow points, straight
  or on a slant. Where none does, an eddy may carry it along any passage.

Type an island for each boat. In archipelago 1, `E D` leads to this:

    Archipelago 1, dawn of day 2 of 3

           ▒A▒     (B)
           / \     /
          /   \   /
         /     \ /
       ▒C▒     ▒D▒2
         \       \
          \       \
           \       \
          1(E)-----(F)

      Day         1        2       3
      Boat 1      E
      Boat 2      D
      Night wind  ↑ north  → east  ↑ north

You win when nothing is shaded. If the days run out first, as they do here after `CD CF`, you're
shown how the crown gets away:

    The crown can escape this plan: C → A → D → A

The other commands are `undo [N]`, `restart`, `chart`, `winds` (every hop, night by night), `hint`,
`answer`, `next`, `visit N`, `help` and `quit`.

## What's proved
These hold for every chart, list of winds and plan.
- The islands that are picked for shading are exactly those that the crown could have reached
  without being found.
- A plan is judged to win exactly when no series of hops escapes it. For any other plan, the escape
  that's found is a legal series of hops that misses every search.
- The crown always has a hop to another island, so the wind alone never wins the game.
- No boat sails more than one passage a day, and no plan runs past the days allowed.

## What's checked as it runs
- Every archipelago has a sure capture within its days. Before one is offered, the solver's plan for
  it is replayed under the proved rules. So is the plan behind each hint.
- Every passage joins two different islands, and every island has a passage.

## What's only tested
- Which way each wind blows, reading commands, and printing the chart and the verdict. A referee
  that sees only the screen follows every trail of the crown through 90 games.
- That the solver finds the quickest capture whenever there is one, by comparing it with trying
  every plan on small charts. A hint relies on this when it says that a plan went wrong.
- That making an archipelago comes to an end, for the first 500 numbers and the largest.
