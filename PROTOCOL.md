# The protocol, version 1

A device sends one datagram and gets one back. If it hears nothing, it sends the same request again.
Rows and columns are counted from 0, starting at the top left, except in the English text, which
counts from 1.

## A request

| Offset | Bytes | Field |
|-|-|-|
| 0 | 4 | `OGH?` |
| 4 | 4 | Any id, which the reply repeats |
| 8 | 1 | The version, 1 |
| 9 | 1 | The detail: 0 for a nudge, 1 for an explanation, 2 for the cells. Add 128 for a check. 131 is 130 with all the mistakes |
| 10 | 1 | The width, from 1 to 100 |
| 11 | 1 | The height, from 1 to 100 |
| 12 | | Each row's clue, and then each column's |
| | | Each row's marks |
| | | Zeros, to make the datagram at least 512 bytes long |

A clue is a byte with its number of runs, and then a byte with the length of each. An empty line has
no runs.

A mark takes two bits: 0 for no mark, 1 for shaded and 2 for a cross. The leftmost is in a byte's
highest bits. Each row starts a new byte, and its spare bits are zeros.

No reply is longer than its request, which keeps the server from amplifying forged traffic. Only a
reply to detail 131 can be longer than 512 bytes.
A datagram that's shorter than 12 bytes, or doesn't begin with `OGH?`, gets no reply.

## A reply

| Offset | Bytes | Field |
|-|-|-|
| 0 | 4 | `OGH!` |
| 4 | 4 | The request's id |
| 8 | 1 | The version, 1 |
| 9 | 1 | The status |

| Status | Meaning | What follows |
|-|-|-|
| 0 | A hint | A line |
| 1 | A line contradicts its clue | A line |
| 2 | Solved: the shaded cells match every clue, with or without crosses | Nothing |
| 3 | Stuck: no single line gives a new cell | Nothing |
| 4 | The request is refused | A byte with the refusal's code |
| 5 | Some mark is wrong | A line, or nothing at detail 128 |
| 6 | A dead end: no picture keeps all the marks, but no single one is known to be at fault | Nothing |
| 7 | The clues clash, which is the publisher's mistake | Nothing |

Only a checked request gets 5, 6 or 7.

A line is given like this. A nudge ends after the first two fields, and detail 131 lists wrong marks
[in its own way](#all-the-mistakes-at-once).

| Offset | Bytes | Field |
|-|-|-|
| 10 | 1 | 0 for a row, 1 for a column |
| 11 | 1 | Which one |
| 12 | 1 | The code of the hint's technique or the contradiction's fault, or the row's number of wrong marks |
| 13 | 1 | The number of cells, n. It's 0 except in a hint with detail 2 or 131, and with detail 130 |
| 14 | 2n | For each cell, its position along the line, and 1 to shade it or 2 to cross it |
| 14 + 2n | The rest | The reasoning in English, as ASCII |

## A check

The details 128, 129 and 130 are the three levels, with the marks checked first.

To *work on* a grid is to mark every cell that some single line forces, again and again, until nothing
changes or some line can't be finished. The clues *clash* if the rows' and the columns' totals differ,
or if working on the unmarked grid reaches a line that can't be finished. Otherwise the cells that
this marks are *settled*. A mark is *wrong* if its cell is settled the other way, and
*unconfirmed* if its cell isn't settled. Clues that clash settle nothing.

A checked request gets the first of these that applies.

| If | Status | The reply |
|-|-|-|
| The clues clash | 7 | |
| A line contradicts its clue | 1 | As without a check. At 130 it also lists that line's wrong marks |
| Some mark is wrong | 5 | At 129, the topmost row that has one. At 130 it also lists that row's wrong marks |
| Working on the player's grid reaches a line that can't be finished | 6 | |
| Otherwise | 0, 2 or 3 | As without a check, but a hint may gain a warning |

Wrong marks are listed as a hint's cells are, in order along the line, each with the value that it
should have. The English for status 5 is like "This row has 2 wrong marks, of 3 in the grid."

If the whole grid has N unconfirmed marks, shaded or crossed, and N is at least 1, a hint's English
gains a space and a last sentence: "The check couldn't confirm N of your marks." The step is the
same. A nudge has no English and so no warning, and no other status has one.

## All the mistakes at once

Detail 131 makes the same check as 130, and gets the same reply, except for the list that comes with
status 1 or 5. That has the wrong marks of the whole grid. There's no detail 3.

| Offset | Bytes | Field |
|-|-|-|
| 10 | 3 | The line and the code, as at 130 |
| 13 | 2 | The number of marks listed, n, with its high byte first |
| 15 | 3n | For each mark, its row, its column, and 1 to shade it or 2 to cross it |
| 15 + 3n | The rest | The English, as at 130 |

The marks go from the top row down, and from left to right within a row, even when the reply names a
column. A contradiction with no wrong mark in the grid has an n of 0.

**The list stops at the last mark that keeps the reply no longer than the request.** A request of 512
bytes has room for at least 130 marks, and each 3 bytes more make room for another. The list is
complete if the reply is at least 3 bytes shorter than the request, and otherwise may not be. To be
sure of them all, pad the request with zeros to 512 bytes plus 3 for each marked cell.

## Techniques, from the easiest

Finished runs at a line's ends are ticked off first, once a cross has closed them. "The edge" and
"the runs" then mean those of the part that's left, which can still hold a finished run. The English
of techniques 3, 6, 8 and 10 names that part, as in "columns 1 to 8". Below, `#` is shaded and `x` is
a cross.

| Code | Technique | Clue | Before | After |
|-|-|-|-|-|
| 1 | The clue is empty | | `.x.` | `xxx` |
| 2 | Enough cells are shaded | 2 1 | `.##..#.` | `x##xx#x` |
| 3 | The runs fit exactly | 3 1 | `.....` | `###x#` |
| 4 | No cell is spare | 2 1 | `..xx.` | `##xx#` |
| 5 | A run touches the edge | 3 2 | `#.......#` | `###x....#` |
| 6 | A run's first and last positions overlap | 4 3 | `..........` | `..##......` |
| 7 | The longest run can't grow | 2 1 | `....##....` | `...x##x...` |
| 8 | A gap is too small for any run | 3 | `..x......x.` | `xxx......x.` |
| 9 | A shaded cell is near the edge | 4 | `.#........` | `.###......` |
| 10 | Two blocks are too long to join | 2 2 | `...#.#...` | `...#x#...` |
| 11 | The marks squeeze a run | 4 | `....#.#....` | `....###....` |
| 12 | No run can reach some cells | 3 | `....#.....` | `xx..#.....` |
| 13 | Try one cell both ways | 1 2 | `..#...` | `.x#...` |

## Faults

| Code | Fault |
|-|-|
| 1 | More cells are shaded than the clue asks for |
| 2 | The crosses leave fewer cells than it asks for |
| 3 | A shaded block is longer than any run |
| 4 | The runs can't be fitted to the marks for some other reason |

## Refusals

| Code | Refusal |
|-|-|
| 1 | The version is unknown |
| 2 | The request is shorter than 512 bytes |
| 3 | The detail is unknown |
| 4 | The width or the height is out of range |
| 5 | A run's length is 0, or a clue is too long for its line |
| 6 | A mark is 3 |
| 7 | The datagram ends before the puzzle does |
| 8 | A spare bit or a byte of padding isn't zero |
