// The ways in which a person works out a cell. The solver says what is true of a line, and these
// say how someone could see it.

import ./line { Line, Position, Value }
import ./solver { Cell }

// From the easiest to the hardest. Devices know the codes, so keep them if the order changes.
pub table Technique | code: u8 {
  trial             | 13
}

// One use of a technique, with the facts that explain it. Cells that have the same reason make up
// one step.
pub type Reason = | trial(cell: Position)

pub data Deduction { value: Value, reason: Reason }

// A line that doesn't contradict its clue, with what the techniques need to know about it.
pub type Study { line: Line, cells: List<Cell> }

pub fn Study.new(take line: Line, take cells: List<Cell>) -> Study { Study { line, cells } }

// Tries one technique on an unmarked cell.
pub fn Study.deduce(self, technique: Technique, at: Position) -> Deduction? {
  match technique {
    :trial => Deduction { value: try @cells[at].forced_value(), reason: :trial(at) }
  }
}
