# Notes

## Open questions about the spec
None.

## Rules that must always hold
1. The shaded islands are exactly those that the crown could have reached without being found.
2. I win when my plan leaves the crown nowhere to be, and never by luck.
3. The crown hops along a marked passage every night. It never rests, and is never lost at sea.
4. When my plan fails, I'm shown a legal series of hops that escapes it.
5. Every archipelago has a sure capture within the days allowed.
6. No boat sails more than one passage a day, and no plan runs past the days allowed.
7. A hint never leads me astray.
8. Every win in my journal is a sure capture of its archipelago. Play never loses or alters one, and
   records it as unaided exactly when I had asked for no hint or answer there before it.
9. However the game ends, even if it's killed, the journal opens again with everything that I had
   been shown, and with the same shading and verdict.
10. A file that's refused is named with its first bad line, and is never changed.
11. `change` alters no day but the one that I name.
12. The shading and the verdict that I see are those of the plan in the logbook.
13. If I'm told that a save failed, and not that the journal may have my last change, then that save
    left the file exactly as it was.

## Other rules
Play:
- The first nine archipelagos have six to twelve islands, and allow three to six days.
- The crown may start on any island, including the harbor where both boats start.
- The boats sail in any wind, and may share an island or pass each other.
- A wind is named for where it blows to, and not for where it comes from.
- Only a day's search finds the crown, and not a boat that's moored where it lands at night. A night
  follows the last day too, so a failed plan's chart and escape include that night's hop, and the
  chart may shade only islands that have a boat.
- `change N A C` may name the islands that the day already has, even in a winning plan. It's refused
  for the first of these that applies: the line lacks a day of 1 or more or exactly one pair of
  islands, the plan is empty, N is past its last day, the islands would have been refused on the
  morning of day N, or a boat couldn't sail on from them to day N + 1's. Later days are never dropped
  to make room for it.
- Numbers end at 2^63 - 1. A line with a larger one gets the reminder of what to type, and `next`
  changes nothing in the last archipelago.
- A line may be in either case and of any length, and an empty one shows the chart again.
- The game exits with 0 at `quit` or the end of its input, won or not, and with 2 for a wrong argument
  or input that can't be read. If output can't be written, as on a full disk, it plays on, and then
  says so and exits with 101. A closed pipe ends it at once, quietly, with 141.

The journal's file:
- It has to be just as the game writes it, except that its last newline may be missing. So small
  letters, extra spaces, blank lines, CR LF, `01` and a line with nothing to keep, `4 none - -`, are
  all refused.
- It's read whole before it's checked, so it has to fit in memory. The first bad line and all that
  follow it take no more than twice their size.
- A new file can be read only by its owner. An existing one keeps its permissions.
- A save makes hidden files beside the journal, so its folder has to exist and be writable. A kill may
  leave one behind, which does no harm.
- Something else has changed the file if its bytes differ or it has been removed, so a second game
  that only looks stops nobody. A command that changes nothing in the journal saves nothing, so it's
  answered even then.
- The file may be one change ahead of what I was shown, if the game is killed or the disk fails just
  after the new file has taken the old one's place. The old file is never put back.
- A disk's error doesn't say how far the save got, so every save that fails with `the system reported
  an error` gets the second line, even the one at the start. No other failure does.
