// Works on a grid: marks every cell that some single line forces, again and again.

import ./puzzle { LineId, Puzzle }
import ./solver

// Returns the grid once nothing changes, or none if it reaches a line that can't be finished.
pub fn on(puzzle: Puzzle) -> Puzzle? {
  var grid = copy puzzle, waiting = puzzle.line_ids()
  while not waiting.is_empty() {
    // The oldest goes first, so that a line gathers new marks while it waits.
    id = waiting.remove(0)
    if not mark_forced_cells(edit grid, id, edit waiting) { return none }
  }

  grid
}

// Returns false if the line can't be finished. Only a line that crosses a new mark has to be solved
// again, so the whole work solves at most one for each line and one for each cell.
fn mark_forced_cells(edit grid: Puzzle, id: LineId, edit waiting: List<LineId>) -> Bool {
  line = grid.line(id)
  cells = solver.solve(line) else return false
  for at, cell in cells {
    if line.marks[at] is :unknown and cell.forced_value() is some(value) {
      grid.put(id, at, value.mark)
      waiting.push_unique(id.crossing(at))
    }
  }

  true
}
