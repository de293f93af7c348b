// Proves that the work leaves no forced cell unmarked, and marks no other.

part of work

spec fn only_these_wait(waiting: [LineId], grid: Puzzle) -> Bool {
  (every id in waiting { grid.has(id) }) and every id: LineId {
    if grid.has(id) and not waiting.has(id) { is_at_rest(grid.line(id)) }
  }
}

spec fn all_rest_but(current: LineId, waiting: [LineId], grid: Puzzle) -> Bool {
  (every id in waiting { grid.has(id) }) and every id: LineId {
    if grid.has(id) and id != current and not waiting.has(id) { is_at_rest(grid.line(id)) }
  }
}

// Whether `marked` is `line` with its forced cells marked, up to the one at `done`.
spec fn is_marked_up_to(done: Int, marked: Line, line: Line) -> Bool {
  marked.clue == line.clue
    and marked.marks.size == line.marks.size
    and every at in 0..line.marks.size {
      marked.marks[at]
        == if at < done and follows(line, at, :shaded) {
          Mark.shaded
        } else if at < done and follows(line, at, :blank) {
          Mark.crossed
        } else {
          line.marks[at]
        }
    }
}

// Marking the forced cells rules out no solution, so it forces no more in the same line.
proof fn marking_brings_rest(marked: Line, line: Line) {
  require line.can_be_finished(), is_marked_up_to(line.marks.size, marked, line)
  claim is_at_rest(marked)
}

pub proof fn ends_have_what_follows(grid: Puzzle, id: LineId) {
  require grid.has(id)
  claim every end: Puzzle {
    if is_end_for(end, grid) { has_what_follows(end.line(id), grid.line(id)) }
  } by {
    rest_has_what_follows(end.line(id), grid.line(id))
  }
}

pub spec fn has_what_follows(end: Line, line: Line) -> Bool {
  line.can_be_finished() and end.marks.size == line.marks.size and every at in 0..line.marks.size {
    (if follows(line, at, :shaded) { end.marks[at] is :shaded })
      and if follows(line, at, :blank) { end.marks[at] is :crossed }
  }
}

proof fn rest_has_what_follows(end: Line, line: Line) {
  require is_at_rest(end), end.clue == line.clue, end.marks.size == line.marks.size
  require every at, mark in line.marks { mark is :unknown or end.marks[at] == mark }
  claim has_what_follows(end, line)

  // More marks leave fewer solutions, so what follows in `line` would follow in `end` if unmarked.
  prove every values: List<Value> {
    if end.has_solution(values) { line.has_solution(values) }
  }
}
