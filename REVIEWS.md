# Reviews

## 2027-01-07, at 289443f
I found no bug.

### What I tried, on the built program
- About 200,000 random commands in 2,200 sessions with journals, against a separate model that reads
  the charts off the screen. The shading, verdicts, escapes, hints, answers, refusals, listings and
  files all agreed, including first wins made by `change`, and `next` at the largest number.
- Archipelagos 1 to 75,000, and 25,000 random ones below 2^63. Each opened and gave a hint in under
  40 ms.
- Odd lines: tabs, commas, CR LF, NUL, accents, two-letter words, signed and huge numbers, and 100 MB
  on one line (1.7 s and 1.5 GB). I also played on a terminal, and piped the game into itself.
- 400 races of four games for one journal, two of them through a link, and 300 kills at random
  moments. No win that had been shown was lost.
- A journal cut at every byte; removed, emptied or replaced during play; reached through links or odd
  names; and saved with the output closed, or under a file size limit of 0.
- Journals of 1,000 and 5,000 wins. They start in 3 s and 16 s, and a saved change takes under 3 ms.

### For the owner to decide
- **`change` is refused if it leaves the next day out of reach,** which the ticket doesn't list. In
  archipelago 1, after `ED CD AD`, `change 2 E D` gets `On day 3, boat 1 has no passage from E to A.
  The plan is unchanged.` Nothing is lost, but where two days have to move together, the player still
  has to undo and retype. This is the open question in NOTES.md.
- **A journal that something else cuts short at the end of a line opens without a warning.** The first
  two lines of a four-line journal open as a whole one, and the later plans, help and wins are gone.
  The file's form has no end mark to tell by. No kill that I tried left such a file.
