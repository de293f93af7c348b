# Reviews

## 2027-01-08, at 6b5c79f

**No bug found.**

### What was tried, on the built server
- About 1.8 million requests, at all seven details and on grids of up to 100 by 100, were compared
  with a separate model of PROTOCOL.md and NOTES.md. They had slips, clashing clues, no crosses,
  whole games and lists that were cut short, and reached every technique and fault. Each status,
  line, code and list agreed. A sample of the English for each technique and fault was read.
- 60,000 requests, most of them damaged or cut short, each got the right refusal or none.
- Empty and foreign datagrams, a reply sent back, the largest datagram over IPv4 and IPv6, senders
  that had gone, and a sender's port of 0 or the server's own did no harm.
- 40 devices at once got their own replies. A repeat and a restart gave the same bytes. SIGTERM
  stopped a busy server in under 0.1 s.
- A search for slow checks reached 11 ms at 30 by 30 and 200 ms at 100 by 100, within the limits.

### For the owner to decide
These follow the rules as they're written, but could hurt a player. Grids are given as in the ticket,
and rows and columns count from 0.

1. **One sender can keep everyone else from getting hints.** A 100 by 100 puzzle of 7.5 KB takes
   200 ms to check. While it was sent ten times a second, only 1 of 15 requests about a 3 by 3 puzzle
   was answered within a second. After a single burst of 100, the next player waited 16 s. NOTES.md
   leaves pacing to a firewall, which would have to allow fewer than five such requests a second
   from all senders together. The queue is also longer than README.md's "about 160": here 900 small
   requests waited behind a check, and none was lost.
2. **"Show my mistakes" can miss a slip and give a wrong cell, even if the puzzle has one picture.**
   The rows 1 1 / 2 / 2 / 2 and the columns 1 / 1 / 1 1 / 1 1 / 2 have only the picture
   `xx#x# xxx## ##xxx xx##x`. With `#.... ..... ..... .....`, detail 131 reports no mistake, and says
   to cross out the rest of column 0, whose row 2 should be shaded. This needs a puzzle that can't be
   solved a line at a time. No reply says that the check left some marks undecided.
3. **A list of mistakes can be cut short with no flag** (NOTES.md's open question). If every clue of
   a 15 by 15 grid is 15 and every cell is crossed, a 512-byte request lists 148 of the 225 wrong
   marks. It's a contradiction, so the English gives no total either. Padding got them all.
4. **Without a check, hints build on a slip.** For the ticket's T with `... #.. ...`, detail 2 says to
   cross out the T's stem. The next request then reports a contradiction in column 1, which doesn't
   hold the slip. Details 128 to 131 catch it at once.
