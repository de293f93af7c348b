# Reviews

## 2027-01-08, at 6b5c79f

**No bug found.**

### What was tried, on the built server
- About 1.8 million requests, at all seven details and on grids of up to 100 by 100, were compared
  with a separate model of PROTOCOL.md and NOTES.md. They had slips, clashing clues, no crosses,
  whole games and lists that were cut short, and reached every technique and fault. Each status,
  line, code and list agreed. A sample of the English for each technique and fault was read.
- 60,000 requests, most of them damaged or cut short, each got the right refusal or none.
- Empty and foreign datagrams, a reply sent back, the largest datagram over IPv4 and IPv6, senders
  that had gone, and a sender's port of 0 or the server's own did no harm.
- 40 devices at once got their own replies. A repeat and a restart gave the same bytes. SIGTERM
  stopped a busy server in under 0.1 s.
- A search for slow checks reached 11 ms at 30 by 30 and 200 ms at 100 by 100, within the limits.

### For the owner to decide
These follow the rules as they're written, but could hurt a player. Grids are given as in the ticket,
and rows and columns count from 0.

1. **One sender can keep everyone else from getting hints.** A 100 by 100 puzzle of 7.5 KB takes
   200 ms to check. While it was sent ten times a second, only 1 of 15 requests about a 3 by 3 puzzle
   was answered within a second. After a single burst of 100, the next player waited 16 s. NOTES.md
   leaves pacing to a firewall, which would have to allow fewer than five such requests a second
   from all senders together. The queue is also longer than README.md's "about 160": here 900 small
   requests waited behind a check, and none was lost.
2. **"Show my mistakes" can miss a slip and give a wrong cell, even if the puzzle has one picture.**
   The rows 1 1 / 2 / 2 / 2 and the columns 1 / 1 / 1 1 / 1 1 / 2 have only the picture
   `xx#x# xxx## ##xxx xx##x`. With `#.... ..... ..... .....`, detail 131 reports no mistake, and says
   to cross out the rest of column 0, whose row 2 should be shaded. This needs a puzzle that can't be
   solved a line at a time. No reply says that the check left some marks undecided.
3. **A list of mistakes can be cut short with no flag** (NOTES.md's open question). If every clue of
   a 15 by 15 grid is 15 and every cell is crossed, a 512-byte request lists 148 of the 225 wrong
   marks. It's a contradiction, so the English gives no total either. Padding got them all.
4. **Without a check, hints build on a slip.** For the ticket's T with `... #.. ...`, detail 2 says to
   cross out the T's stem. The next request then reports a contradiction in column 1, which doesn't
   hold the slip. Details 128 to 131 catch it at once.

## 2027-01-08, at 8874abb

**No bug found.** This review looked where the first one hadn't. The code is the same.

### What was tried, on the built server
- **Whether the English is true.** In 790,000 replies, each number, place, run and direction in the
  text was checked against the line, and the cells against what the text tells a player to do. They
  covered every clue and marking of lines of 2 to 8 cells, and lines of up to 100 played to the end,
  as rows and as columns. All thirteen techniques and four faults came up. Only point 4 below stood out.
- **The ticket's "exactly today's replies".** 1.16 million requests at details 0 to 2 and 128 to 130
  got the same bytes as from a build of 5f9e218, before the ticket. Of all 256 details, only 131 differs.
- **Padding.** A grid with 400 wrong marks got the right list at each request size from 512 to 1,799.
- **Memory.** It stayed under 3 MB through 20 s floods of junk, small requests, the longest lists and
  large checks, and through 100,000 different senders. The server answered rightly after each.
- **Drawn pictures**, such as rings, stairs and checkerboards, took at most 3 ms to check at 30 by 30
  and 65 ms at 100 by 100.
- **Starting and stopping.** Bad addresses and a port in use are refused with a reason. SIGINT stops
  it, and a pause of 12 s in the middle of a check lost nothing. With its output closed it still
  answers, and later exits with 101, as Stet does when output is lost.

### For the owner to decide
These follow the rules as they're written, and come on top of the first review's four. Rows and
columns count from 0, except in the quoted English.

1. **A player who doesn't cross out blanks soon gets no useful hint.** For the ticket's T with
   `### ... ...`, the nudge names column 0, which is already right, and detail 2 only crosses out the
   rest of it. That stays so until the crosses are made, though column 1 could be shaded. Of 415 random
   10 by 10 puzzles that the hints solve, taking only the hints' shaded cells solved none. Yet
   "solved" is given without crosses, so such players are expected.
2. **A misprinted puzzle can be reported as the player's mistake.**
   - The rows 1 / 2 and the columns 1 / empty / 2 clash. With no marks, detail 2 says to cross out
     column 1. After that, `.x. .x.`, even detail 131 reports a contradiction in row 1 with no marks
     listed, and nothing says that the clues clash. The ticket's case 6 asks for this order.
   - The rows 2 / 1 / 2 / 1 1 and the columns 1 / 1 1 / 2 / 1 1 have no picture, but don't clash. With
     no marks, detail 131 says "stuck". Shading the top left cell gets a dead end, and so does crossing it.
3. **A fair puzzle can get no hint at all, or no mistake to mend.** The last puzzle of the ticket's
   case 7 has only the picture `xx#x #xx# x#x# ##xx`. With no marks it's "stuck". With its one slip,
   "show my mistakes" gets a dead end and lights nothing up, even though that's the only mark.
4. **"The run that's left" can be one that the player has finished.** For the clue 3 2 and `..#x##x.`,
   the English is "The shortest run that's left needs 2 cells, so none fits in column 8", though the 2
   is shaded and closed. Runs are ticked off only from a line's ends. The cells are still right.
