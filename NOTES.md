# Notes

## Open questions about the spec
- **How does the wind choose a passage?** The crown may take any passage that leads farther in the
  direction that the wind blows. Where there is none, an eddy may carry it along any passage of its
  island, since the spec says that it moves *every* night.
- **How slow is a slow boat?** Each day it sails at most one passage, in any wind, and then searches
  the island that it's at. Both boats start from one harbor.
- **Are the days allowed always a week?** They are from archipelago 10 on. The first nine are smaller
  and allow three to six days, because a whole week would make them trivial.

## Rules that must always hold
1. The shaded islands are exactly those that the crown could have reached without being found.
2. I win when my plan leaves the crown nowhere to be, and never by luck.
3. The crown hops along a marked passage every night. It never rests, and is never lost at sea.
4. When my plan fails, I'm shown a legal series of hops that escapes it.
5. Every archipelago has a sure capture within the days allowed.
6. No boat sails more than one passage a day, and no plan runs past the days allowed.
7. A hint never leads me astray.

## Other rules
- A number always gives the same archipelago, and its quickest capture takes every day allowed.
- The crown may start on any island, including the harbor.
- The wind changes every night, and is named for where it blows to, not where it comes from.
- Only a day's search finds the crown. It isn't found by landing at night beside a boat that then
  sails away.
- The boats may share an island, or pass each other.
- A night follows the last day too, so a failed plan's chart and escape include that night's hop.
- A line of several days is taken whole if all of its days are legal, and otherwise not at all.
- `undo N` changes nothing if the plan has fewer than N days, and nor does `next` at the largest
  number.
- A hint suggests a day while the plan can still win. Otherwise it names the first day after which no
  sure capture was left.
- Commands and letters may be in either case, and an empty line shows the chart again.
- Nothing is saved. The game exits with 0 at `quit` or the end of its input, won or not, and with 2
  for a wrong argument or input that can't be read. If output can't be written, as on a full disk, it
  plays on, and then says so and exits with 101. A closed pipe ends it at once, quietly, with 141.
