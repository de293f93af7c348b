# Notes

## Open questions
- **Can every published puzzle be solved one line at a time?** The spec's hints name one line, so
  the server reasons about one line at a time. If no line gives anything, it says `stuck`. It
  doesn't try a guess and follow it through other lines. Even a small puzzle with one answer can need
  that: the rows 1, 1 1, 1 1, 2 with the columns 1 1, 2, 1, 2 are stuck from the start.
- **Will the port be open to anyone?** Senders aren't paced, so one that keeps the core busy makes
  the others lose requests. A limit for each address would need state, could be dodged by forging
  addresses, and would hit players who share one. It could go in a firewall instead.
- **Should a player who never crosses be sent to a finished line?** Crossing out its blanks is the
  easiest step, so they get that hint again until they do it. The alternative is to treat those
  blanks as crossed, and give the next step.
- **May a nudge say that a line is wrong?** It does, since the spec puts contradictions first. But a
  player who has made just one mark in that line then knows the cell's value. The alternative is to
  name the line without saying whether it has a hint or a mistake.
- **Does the device already have a format?** The spec gives none, so this project defines one.
- **Is 100 by 100 large enough?** The spec gives no size. This limit bounds the work that one
  datagram can ask for.

## Rules that must always hold
1. A cell that's revealed to me follows from the clues and the marks that I sent.
2. If one of my lines contradicts its clue, I'm told so before I get any new hint. A line that can
   still be finished is never called wrong.
3. The mildest hint names a line, and never gives away a cell's value.
4. If any line has a cell that can be worked out, I get a hint, and it's about cells that I haven't
   marked yet. The exceptions are rule 2, and a puzzle that I've solved without crossing every blank.
5. I get one step, by the easiest technique that works anywhere in the grid.
6. Asking again, or asking for more detail, gives me the same step, whoever else is asking.
7. Nobody can use the server to amplify a flood at me: a request gets one reply, which is no longer.

## Other rules
- Of equally easy hints, or of several contradictions, rows come before columns, and then the top or
  leftmost line wins. Within a line, the step with the earliest cell wins.
- Marks are taken as true. A wrong one isn't noticed until some line contradicts its clue, and hints
  until then may build on it. The same goes for row and column clues that no picture satisfies.
- A contradiction reveals no cells at any level, since one line can't always tell which mark is wrong.
- A clue that's too long for its line is the publisher's mistake and not the player's, so the request
  is refused.
- An explanation can make a cell's value obvious. Only the nudge promises not to.
