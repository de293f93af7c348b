# Notes

## Open questions
None.

## Rules that must always hold
1. A cell that's revealed to me follows from the clues and the marks that I sent.
2. If one of my lines contradicts its clue, I'm told so before I get any new hint. A line that can
   still be finished is never said to contradict it.
3. The mildest hint names a line, and never gives away a cell's value. A nudge may say instead that
   there's a mistake. That's a report and not a hint, and it never lists a cell.
4. If any line has a cell that can be worked out, I get a hint, and it's about cells that I haven't
   marked yet. The exceptions are rule 2, a puzzle that I've solved without crossing every blank,
   and a check that finds a mistake.
5. I get one step, by the easiest technique that works anywhere in the grid.
6. Asking again, or asking for more detail, gives me the same step, whoever else is asking.
7. Nobody can use the server to amplify a flood at me: a request gets one reply, which is no longer.
8. A check never blames me unfairly. A mark that it calls wrong is in no picture that fits the
   clues, a dead end means that no such picture keeps all my marks, and clues that have a picture
   never clash.
9. If my puzzle can be solved a line at a time, a checked request never gives me a hint while any of
   my marks is wrong.
10. In any puzzle, once I get a checked hint, following hints never leads me into a contradiction.
11. Each mark that detail 131 lists really is wrong, is listed once, and comes with the value that
    its cell should have.
12. Detail 131 changes no reply to details 0 to 2 or 128 to 130.
13. If the clues clash, a check tells me so, whatever I've marked.
14. If a checked hint reveals cells and has no warning, each of them has that value in every picture
    that fits the clues.

## Other rules
- Of equally easy hints, or of several contradictions, rows come before columns, and then the top or
  leftmost line wins. Within a line, the step with the earliest cell wins.
- Hints stay within one line. If no line gives anything, the reply is "stuck", even if the puzzle has
  just one picture.
- Crossing out is a step like any other, even in a finished line.
- Without a check, marks are taken as true. A wrong one isn't noticed until some line contradicts its
  clue, and hints until then may build on it. The same goes for clues that no picture satisfies.
- To *work on* a grid is to mark every cell that some single line forces, until nothing changes or
  some line can't be finished. The clues *clash* if the rows' and the columns' totals differ, or if
  working on the unmarked grid reaches such a line. Otherwise the cells that it marks are *settled*,
  and a mark is *wrong* if its cell is settled the other way. Clues that clash settle nothing.
- A check reports the first of these that it finds: clues that clash, a contradiction, the topmost
  row with a wrong mark, and a *dead end*, where working on the player's grid reaches a line that
  can't be finished. If it finds none, the reply is the same as without a check, but for a warning.
- A mark, shaded or crossed, is *unconfirmed* if its cell isn't settled. If the grid has any, the
  English of a hint at details 129 to 131 ends with a warning that counts them.
- A checked nudge says that some mark is wrong, but not in which row.
- Only details 130 and 131 list wrong marks, and 130 only those of the line that it names. No other
  contradiction reveals a cell, since one line can't always tell which mark is wrong.
- Detail 131 gets the reply of 130, except that a contradiction or wrong marks come with the whole
  grid's wrong marks, from the top row down and from left to right. If they'd make the reply longer
  than the request, it lists the first ones, as many as fit, with no flag and no refusal. It has no
  unchecked form.
- A check takes under 50 ms for a 30 by 30 grid, and under two seconds for any.
- A clue that's too long for its line is the publisher's mistake and not the player's, so the request
  is refused. So is a grid that's wider or taller than 100.
- An explanation can make a cell's value obvious. Only the nudge promises not to.
- Pacing senders is a firewall's job.
