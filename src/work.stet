// Works on a grid: marks every cell that some single line forces, again and again.

part proofs/work

import ./line { Line, Mark, Value }
import ./puzzle { LineId, Puzzle }
import ./solver
import ./step { follows, gives_nothing }

pub spec fn is_at_rest(line: Line) -> Bool { line.can_be_finished() and gives_nothing(line) }

// Whether `end` keeps the marks of `start`, and working on it would find nothing at all.
pub spec fn is_end_for(end: Puzzle, start: Puzzle) -> Bool {
  end.extends(start) and every id: LineId {
    if end.has(id) { is_at_rest(end.line(id)) }
  }
}

// Returns the grid once nothing changes, or none if it reaches a line that can't be finished.
pub fn on(puzzle: Puzzle) -> Puzzle? {
  proved require puzzle.clues_fit()
  claim never panics
  claim terminates
  claim if result is some(worked) { is_end_for(worked, puzzle) }

  // It finds an end if there is one, and marks only what they all have. So the order of the work
  // makes no difference.
  claim every end: Puzzle {
    if is_end_for(end, puzzle) { result is some(worked) and end.extends(worked) }
  }

  var grid = copy puzzle, waiting = puzzle.line_ids()
  while not waiting.is_empty() {
    invariant grid.extends(puzzle) and only_these_wait(waiting, grid)
    invariant every end: Puzzle {
      if is_end_for(end, puzzle) { end.extends(grid) }
    }

    decreases grid.unmarked_count() + waiting.size

    // The oldest goes first, so that a line gathers new marks while it waits.
    id = waiting.remove(0)
    if not mark_forced_cells(edit grid, id, edit waiting) { return none }
  }

  grid
}

// Returns false if the line can't be finished. Only a line that crosses a new mark has to be solved
// again, so the whole work solves at most one for each line and one for each cell.
fn mark_forced_cells(edit grid: Puzzle, id: LineId, edit waiting: List<LineId>) -> Bool {
  proved require grid.clues_fit(), grid.has(id), all_rest_but(id, waiting, grid)
  claim never panics
  claim terminates
  claim grid.extends(old grid)
  claim grid.unmarked_count() + waiting.size <= (old grid).unmarked_count() + (old waiting).size
  claim if result { only_these_wait(waiting, grid) }
  claim every end: Puzzle {
    if is_end_for(end, old grid) { result and end.extends(grid) }
  }

  spec start = grid
  line = grid.line(id)
  proof ends_have_what_follows(start, id)
  cells = solver.solve(line) else return false
  for at, cell in cells {
    invariant grid.extends(start) and all_rest_but(id, waiting, grid)
    invariant grid.unmarked_count() + waiting.size <= start.unmarked_count() + (old waiting).size
    invariant is_marked_up_to(at, grid.line(id), line)

    if line.marks[at] is :unknown and cell.forced_value() is some(value) {
      prove follows(line, at, value)
      grid.put(id, at, value.mark)
      waiting.push_unique(id.crossing(at))
    }
  }

  proof marking_brings_rest(grid.line(id), line)
  true
}
