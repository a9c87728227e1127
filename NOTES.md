# Notes

## Open questions about the spec
None.

## Rules that must always hold
1. The shaded islands are exactly those that the crown could have reached without being found.
2. I win when my plan leaves the crown nowhere to be, and never by luck.
3. The crown hops along a marked passage every night. It never rests, and is never lost at sea.
4. When my plan fails, I'm shown a legal series of hops that escapes it.
5. Every archipelago has a sure capture within the days allowed.
6. No boat sails more than one passage a day, and no plan runs past the days allowed.
7. A hint never leads me astray.
8. Every win in my journal is a sure capture of its archipelago. Play never loses or alters one, and
   records it as unaided exactly when I had asked for no hint or answer there before it.
9. However the game ends, even if it's killed, the journal opens again with everything that I had
   been shown, and with the same shading and verdict.
10. A file that's refused is named with its first bad line, and is never changed.
11. `change` alters no day but the one that I name.
12. The shading and the verdict that I see are those of the plan in the logbook.
13. If I'm told that a save failed, and not that the journal may have my last change, then that save
    left the file exactly as it was.

## Other rules
- A number always gives the same archipelago, and its quickest capture takes every day allowed.
- Archipelagos take a full week from 10 on. The first nine are smaller, and allow three to six days.
- The crown may take any passage that leads farther in the direction that the wind blows. Where there
  is none, an eddy may carry it along any passage of its island, even against the wind.
- Both boats start from one harbor. Each day a boat sails at most one passage, in any wind, and then
  searches the island that it's at.
- Only a day's search finds the crown, and not a boat that's moored where it lands at night. So a
  failed plan's chart may shade only islands that have a boat.
- The crown may start on any island, including the harbor.
- The wind changes every night, and is named for where it blows to, not where it comes from.
- The boats may share an island, or pass each other.
- A night follows the last day too, so a failed plan's chart and escape include that night's hop.
- A line of several days is taken whole if all of its days are legal, and otherwise not at all.
- `undo N` changes nothing if the plan has fewer than N days, and nor does `next` at the largest
  number.
- `change N A C` works on an unfinished, failed or winning plan, and may name the islands that the day
  already has. It changes nothing if, checked in this order, the line lacks a day of 1 or more and
  exactly one pair of islands, the plan is empty, N is past its last day, the islands would have been
  refused on the morning of day N, or a boat couldn't sail on from them to day N + 1's.
- A `change` that leaves the next day out of a boat's reach is refused, and the later days are never
  dropped to make room for it. In archipelago 1, after `ED CD AD`, `change 2 E D` gets `On day 3,
  boat 1 has no passage from E to A. The plan is unchanged.`
- A number of 2^63 or more gets the reminder, after `change` as after `undo` or `visit`.
- `undo` takes back the plan's last day, and not the last `change`.
- A hint suggests a day while the plan can still win. Otherwise it names the first day after which no
  sure capture was left.
- Commands and letters may be in either case, and an empty line shows the chart again.
- Every `hint` before the first win counts as help, even one that only says where the plan went wrong.
  `help`, `winds` and `change` don't count, and a first win that `change` makes is recorded.
- `next` only looks at larger numbers. With a journal, `visit` to the open archipelago keeps its plan.
- A command that changes nothing in the journal saves nothing, so it's answered even if the file has
  changed. A file with the same bytes hasn't changed, so a second game that only looks stops nobody.
- A journal that's removed during play isn't written again. The next save stops the game with 2.
- A journal has to be just as the game writes it, except that its last newline may be missing. So small
  letters, extra spaces, blank lines, CR LF, `01` and a line with nothing to keep, `4 none - -`, are
  all refused.
- The whole file is read before it's checked, so it has to fit in memory. The first bad line and all
  that follow it take no more than twice their size.
- A save makes hidden files beside the journal, so its folder has to exist and be writable. A kill may
  leave one behind, which does no harm.
- A new journal can be read only by its owner. An existing one keeps its permissions.
- The journal may be one change ahead of what I was shown, if the game is killed or the disk fails
  just after the new file has taken the old one's place. The old file is never put back.
- A disk's error doesn't say how far the save got, so every save that fails with `the system reported
  an error` gets the second line, even the one at the start. No other failure does.
- The game exits with 0 at `quit` or the end of its input, won or not, and with 2 for a wrong argument
  or input that can't be read. If output can't be written, as on a full disk, it plays on, and then
  says so and exits with 101. A closed pipe ends it at once, quietly, with 141.
- A line may be of any length.
