# Notes

## Open questions about the spec
- **How does the wind choose a passage?** The crown may take any passage that leads farther in the
  direction that the wind blows. Where there is none, an eddy may carry it along any passage of its
  island, since the spec says that it moves *every* night. That's so for about a third of the
  islands each night, and can carry it against the wind. The alternative is to let it rest there.
- **How slow is a slow boat?** Each day it sails at most one passage, in any wind, and then searches
  the island that it's at. Both boats start from one harbor.
- **Are the days allowed always a week?** They are from archipelago 10 on. The first nine are smaller
  and allow three to six days, because a whole week would make them trivial.
- **Is the crown found if it lands at night where a boat is moored?** No, only a day's search finds
  it, so the boat has to stay. No search follows the last night, so a failed plan's chart may shade
  only islands that have a boat. Counting those as found could change what a number gives.

## Rules that must always hold
1. The shaded islands are exactly those that the crown could have reached without being found.
2. I win when my plan leaves the crown nowhere to be, and never by luck.
3. The crown hops along a marked passage every night. It never rests, and is never lost at sea.
4. When my plan fails, I'm shown a legal series of hops that escapes it.
5. Every archipelago has a sure capture within the days allowed.
6. No boat sails more than one passage a day, and no plan runs past the days allowed.
7. A hint never leads me astray.

## Other rules
- A number always gives the same archipelago, and its quickest capture takes every day allowed.
- The crown may start on any island, including the harbor.
- The wind changes every night, and is named for where it blows to, not where it comes from.
- The boats may share an island, or pass each other.
- A night follows the last day too, so a failed plan's chart and escape include that night's hop.
- A line of several days is taken whole if all of its days are legal, and otherwise not at all.
- `undo N` changes nothing if the plan has fewer than N days, and nor does `next` at the largest
  number.
- A hint suggests a day while the plan can still win. Otherwise it names the first day after which no
  sure capture was left.
- Commands and letters may be in either case, and an empty line shows the chart again.
- Nothing is saved. The game exits with 0 at `quit` or the end of its input, won or not, and with 2
  for a wrong argument or input that can't be read. If output can't be written, as on a full disk, it
  plays on, and then says so and exits with 101. A closed pipe ends it at once, quietly, with 141.
