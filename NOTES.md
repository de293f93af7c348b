# Notes

## Rules that must always hold
1. A cell that's revealed to me follows from the clues and the marks that I sent. If it comes in a
   checked hint with no warning, it has that value in every picture that fits the clues.
2. If one of my lines contradicts its clue, I'm told so before I get any new hint. A line that can
   still be finished is never said to contradict it.
3. The mildest hint names a line, and never gives away a cell's value. A nudge may say instead that
   there's a mistake. That's a report and not a hint, and it never lists a cell.
4. If any line has a cell that can be worked out, I get a hint, and it's about cells that I haven't
   marked yet. The exceptions are rule 2, a puzzle that I've solved without crossing every blank,
   and a check that finds a mistake.
5. I get one step, by the easiest technique that works anywhere in the grid.
6. Asking again, or asking for more detail, gives me the same step, whoever else is asking.
7. Nobody can use the server to amplify a flood at me: a request gets one reply, which is no longer.
8. A check never blames me unfairly. A mark that it calls wrong is in no picture that fits the
   clues, and a list has it once, with the value that its cell should have. A dead end means that no
   such picture keeps all my marks.
9. If the clues clash, a check tells me so, whatever I've marked. Clues that have a picture never
   clash.
10. If my puzzle can be solved a line at a time, a checked request never gives me a hint while any of
    my marks is wrong.
11. In any puzzle, once I get a checked hint, following hints never leads me into a contradiction.

## Other rules
- PROTOCOL.md has the rules for [a check](PROTOCOL.md#a-check), for
  [detail 131](PROTOCOL.md#all-the-mistakes-at-once), for [what a reply lists](PROTOCOL.md#a-reply)
  and for [refusals](PROTOCOL.md#refusals).
- Of equally easy hints, or of several contradictions, rows come before columns, and then the top or
  leftmost line wins. Within a line, the step with the earliest cell wins.
- A puzzle that no single line helps with is "stuck" even if it has just one picture.
- Crossing out is a step like any other, even in a finished line.
- Without a check, clues that no picture satisfies aren't noticed until some line contradicts its
  clue, and hints until then may build on them.
- Of the reasons to refuse a request, an unknown version comes first, then a request that's too
  short, and then an unknown detail. Any refusal comes before a clash.
- A check takes under 50 ms for a 30 by 30 grid, and under two seconds for any.
- Pacing senders is a firewall's job.
