# Notes

## Open questions
- **Can every published puzzle be solved one line at a time?** The spec's hints name one line, so
  the server reasons about one line at a time. If no line gives anything, it says `stuck`. It
  doesn't try a guess and follow it through other lines.
- **Does the device already have a format?** The spec gives none, so this project defines one.
- **Is 100 by 100 large enough?** The spec gives no size. This limit bounds the work that one
  datagram can ask for.

## Rules that must always hold
1. A cell that's revealed to me follows from the clues and the marks that I sent.
2. If one of my lines contradicts its clue, I'm told so before I get any new hint. A line that can
   still be finished is never called wrong.
3. The mildest hint names a line, and never gives away a cell's value.
4. If any line has a cell that can be worked out, I get a hint, and it's about cells that I haven't
   marked yet.
5. I get one step, by the easiest technique that works anywhere in the grid.
6. Asking again, or asking for more detail, gives me the same step, whoever else is asking.
7. Nobody can use the server to flood me: a reply is never longer than its request.

## Other rules
- Of equally easy hints, or of several contradictions, rows come before columns, and then the top or
  leftmost line wins. Within a line, the step with the earliest cell wins.
- Marks are taken as true. A wrong one isn't noticed until some line contradicts its clue, and hints
  until then may build on it. The same goes for row and column clues that no picture satisfies.
- A contradiction reveals no cells at any level, since one line can't always tell which mark is wrong.
- A clue that's too long for its line is the publisher's mistake and not the player's, so the request
  is refused.
- An explanation can make a cell's value obvious. Only the nudge promises not to.
