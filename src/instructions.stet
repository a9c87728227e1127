// The text that tells a player how to play.

pub const rules = """
  THE WINDBLOWN CROWN
  The crown could be on any shaded island, ▒A▒, but not on a clear one, (A).
  By day, boats 1 and 2 each sail one passage or stay, and search their island.
  By night, the crown must hop along a passage that leads downwind, straight or
  on a slant. Where none does, an eddy may carry it along any passage.
  Leave it nowhere to be before the days run out.
  """

pub const commands = """
  Commands:
    A C       send boat 1 to A and boat 2 to C. For several days, type AC BC ...
    change N A C
              send them to A and C on day N instead, and keep the other days
    undo [N]  take back the last day, or the last N
    restart   take back the whole plan
    chart     show the chart again
    winds     list where the crown may hop from each island, night by night
    hint      suggest the next day, or say where the plan went wrong
    answer    give away a whole sure capture
    next      go on to the next archipelago
    visit N   go to archipelago N. From 10 on, they take a full week
    journal   list your plans and wins, if you started with --journal FILE
    help      show the rules and this list
    quit      leave the game
  """

// This follows the rules at the start, and answers any line that isn't understood.
pub const reminder = "Type an island's letter for each boat, as in A C, or type help."
