# Reviews

## 2027-01-07, at 289443f
I found no bug.

### What I tried, on the built program
- About 200,000 random commands in 2,200 sessions with journals, against a separate model that reads
  the charts off the screen. The shading, verdicts, escapes, hints, answers, refusals, listings and
  files all agreed, including first wins made by `change`, and `next` at the largest number.
- Archipelagos 1 to 75,000, and 25,000 random ones below 2^63. Each opened and gave a hint in under
  40 ms.
- Odd lines: tabs, commas, CR LF, NUL, accents, two-letter words, signed and huge numbers, and 100 MB
  on one line (1.7 s and 1.5 GB). I also played on a terminal, and piped the game into itself.
- 400 races of four games for one journal, two of them through a link, and 300 kills at random
  moments. No win that had been shown was lost.
- A journal cut at every byte; removed, emptied or replaced during play; reached through links or odd
  names; and saved with the output closed, or under a file size limit of 0.
- Journals of 1,000 and 5,000 wins. They start in 3 s and 16 s, and a saved change takes under 3 ms.

### For the owner to decide
- **`change` is refused if it leaves the next day out of reach,** which the ticket doesn't list. In
  archipelago 1, after `ED CD AD`, `change 2 E D` gets `On day 3, boat 1 has no passage from E to A.
  The plan is unchanged.` Nothing is lost, but where two days have to move together, the player still
  has to undo and retype. This is the open question in NOTES.md.
- **A journal that something else cuts short at the end of a line opens without a warning.** The first
  two lines of a four-line journal open as a whole one, and the later plans, help and wins are gone.
  The file's form has no end mark to tell by. No kill that I tried left such a file.

## 2027-01-07, a second review, at aaf44f5
I found no bug. The code is the same as above, so I looked where that review didn't.

### What I tried, on the built program
- 3,480 runs that each had a kill, a Ctrl-C or an error injected at one system call, covering every
  call on a file in a session with a new journal and with an existing one. The journal always opened
  again with all that had been shown, and the next save cleared away any hidden file.
- 20,000 journals, most with a changed byte or with repeated or shuffled lines, against a separate
  reader and referee. The same 14,723 were refused, each at the same line, and were left unchanged.
- Denied permissions on a real disk, for the file and for its folder. Also hard, dangling and looping
  links, names of 255 bytes or that aren't text, odd arguments, and the journal as the game's own
  input or output.
- Two games that take turns step by step, one held up in the middle of a save, a folder that's
  renamed during play, and a backup that's restored during play. Neither game overwrote the other.
- Ctrl-C, Ctrl-D, a hang-up, arrow keys and pasted lines on a terminal, and non-blocking pipes.
- 30,000 commands on journals that passed back and forth between this build and the one before
  `change`. The replies and files were the same. All 15 given cases pass too.
- The first 20,000 archipelagos. No two are the same, and each opening screen fits in 80 columns.
- Large files given as the journal by mistake. 500 MB of noise is refused in 1 s, and 200 MB of empty
  lines in 4 s, which takes 3.5 GB.

### For the owner to decide
The two points above still stand. NOTES.md also names these gaps, which I could only reach by
injecting a delay or a fault:
- **What another program writes just before a save's rename is lost without a warning.** With the
  rename held up for 2 s, I appended `3 answer - EE,BE,AE,AA` to the journal while the game saved
  `ED`. The game exited with 0, and that win was gone. Normally the gap lasts only an instant.
- **A save that's reported as failed may have changed the file,** though the journal's ticket says to
  leave it as it is. With the folder's sync failing, `ED CD AD` gets `can't save the journal` and exit
  code 2, but the win is in the file. Nothing is lost.
