// Looks for mistakes before a hint is given, so that hints don't build on them.

import ./advice { Advice, advise }
import ./fault { Fault }
import ./line { Line, Position, allows, max_size }
import ./puzzle { LineId, Puzzle }
import ./step { Reveal }
import ./work

// A line's wrong marks, in order, each with the value that its cell should have.
pub type Corrections = List<Reveal> where it.size <= max_size

pub type Verdict =
  | contradiction(LineId, Fault, Corrections)
  | clash
  | wrong_marks(row: Position, in_row: Corrections, in_grid: Size)
  | dead_end
  | passed(Advice)

pub fn check(puzzle: Puzzle) -> Verdict {
  proved require puzzle.clues_fit()
  claim never panics
  claim terminates

  advice = advise(puzzle)
  if advice is :contradiction(id, fault) {
    settled = settle(puzzle) else return :contradiction(id, fault, [])
    return :contradiction(id, fault, wrong_marks(puzzle.line(id), settled.line(id)))
  }

  settled = settle(puzzle) else return :clash
  rows = List.filled_by(puzzle.marks.size, index => {
    id = LineId { axis: :row, index }
    wrong_marks(puzzle.line(id), settled.line(id))
  })

  if rows.find_where(wrong => not wrong.is_empty()) is some(row) {
    return :wrong_marks(row, rows[row], rows.sum(wrong => wrong.size))
  }

  // Working on the player's grid would mark the settled cells again, so it starts with them.
  if work.on(puzzle.filled_in_from(settled)) is none { :dead_end } else { :passed(advice) }
}

// Returns the grid with just its settled cells marked, or none if the clues clash.
fn settle(puzzle: Puzzle) -> Puzzle? {
  proved require puzzle.clues_fit()

  if puzzle.row_clues.sum(clue => clue.sum()) != puzzle.column_clues.sum(clue => clue.sum()) {
    return none
  }

  work.on(puzzle.unmarked())
}

fn wrong_marks(line: Line, settled: Line) -> Corrections {
  var wrong = List<Reveal>()
  for at, mark in line.marks {
    if settled.marks[at].value() is some(value) and not allows(mark, value) {
      wrong.push(Reveal { at, value })
    }
  }

  wrong
}
