// A whole grid, and the lines that it's made of.

import ./line { Length, Line, Mark, Position, fits, max_size }

pub table Axis | code: u8 {
  row          | 0
  column       | 1
}

pub data LineId { axis: Axis, index: Position }

// Returns the other line through the cell at `at`.
pub fn LineId.crossing(self, at: Position) -> LineId {
  LineId { axis: if @axis is :row { :column } else { :row }, index: at }
}

// `marks` has a list for each row.
pub data Puzzle {
  row_clues: List<List<Length>>,
  column_clues: List<List<Length>>,
  marks: List<List<Mark>>,
}
  where row_clues.size <= max_size
    and column_clues.size <= max_size
    and marks.size == row_clues.size
    and every row in marks { row.size == column_clues.size }

pub spec fn Puzzle.clues_fit(self) -> Bool {
  @row_clues.all(clue => fits(clue, @column_clues.size))
    and @column_clues.all(clue => fits(clue, @row_clues.size))
}

// Whether this grid has the same clues as `start` and all of its marks, and perhaps more.
pub spec fn Puzzle.extends(self, start: Puzzle) -> Bool {
  @row_clues == start.row_clues
    and @column_clues == start.column_clues
    and every row in 0..@row_clues.size {
      every column in 0..@column_clues.size {
        start.marks[row][column] is :unknown or @marks[row][column] == start.marks[row][column]
      }
    }
}

// Whether `picture` is this grid with every cell marked, so that each line matches its clue.
pub spec fn Puzzle.has_picture(self, picture: Puzzle) -> Bool {
  picture.extends(self) and every id: LineId {
    if picture.has(id) {
      not picture.line(id).marks.has(:unknown) and picture.line(id).is_solved()
    }
  }
}

pub spec fn Puzzle.unmarked_count(self) -> Int {
  @marks.sum(row => row.count(mark => mark is :unknown))
}

pub fn Puzzle.has(self, id: LineId) -> Bool {
  id.index < if id.axis is :row { @row_clues.size } else { @column_clues.size }
}

// Lists the rows from the top, and then the columns from the left.
pub fn Puzzle.line_ids(self) -> List<LineId> {
  claim every id: LineId { result.has(id) == @has(id) }

  rows = List.filled_by(@row_clues.size, index => LineId { axis: :row, index })
  columns = List.filled_by(@column_clues.size, index => LineId { axis: :column, index })
  rows + columns
}

pub fn Puzzle.line(self, id: LineId) -> Line {
  require @has(id)
  claim never panics
  claim result.clue == (if id.axis is :row { @row_clues } else { @column_clues })[id.index]

  // A line has a cell for each line that crosses it, and that's the cell where the two meet.
  claim result.marks.size == (if id.axis is :row { @column_clues } else { @row_clues }).size
  claim every at, mark in result.marks {
    mark == if id.axis is :row { @marks[id.index][at] } else { @marks[at][id.index] }
  }

  match id.axis {
    :row => Line { clue: @row_clues[id.index], marks: @marks[id.index] }
    :column => Line { clue: @column_clues[id.index], marks: @marks.map(row => row[id.index]) }
  }
}

pub fn Puzzle.put(edit self, id: LineId, at: Position, mark: Mark) {
  require @has(id), @has(id.crossing(at))
  claim never panics
  claim @row_clues == old @row_clues and @column_clues == old @column_clues
  claim @line(id).marks == (old self).line(id).marks.with_item_at(at, mark)
  claim every other: LineId {
    if @has(other) and other != id and other != id.crossing(at) {
      @line(other) == (old self).line(other)
    }
  }

  claim if (old self).line(id).marks[at] is :unknown and mark is not :unknown {
    @extends(old self) and @unmarked_count() == (old self).unmarked_count() - 1
  }

  claim every end: Puzzle {
    if end.extends(old self) and end.line(id).marks[at] == mark { end.extends(self) }
  }

  match id.axis {
    :row => @marks[id.index][at] = mark
    :column => @marks[at][id.index] = mark
  }
}

pub fn Puzzle.unmarked(self) -> Puzzle {
  claim never panics
  claim result.row_clues == @row_clues and result.column_clues == @column_clues
  claim every row in result.marks {
    every mark in row { mark is :unknown }
  }

  Puzzle { ..self, marks: @marks.map(row => List.filled(row.size, Mark.unknown)) }
}

// Returns the grid with the other's marks wherever it has none of its own.
pub fn Puzzle.filled_in_from(self, other: Puzzle) -> Puzzle {
  require other.row_clues.size == @row_clues.size, other.column_clues.size == @column_clues.size
  claim never panics
  claim result.extends(self)
  claim every end: Puzzle {
    if end.extends(self) and end.extends(other) { end.extends(result) }
  }

  marks = List.filled_by(@row_clues.size, row => {
    List.filled_by(@column_clues.size, column => {
      if @marks[row][column] is :unknown { other.marks[row][column] } else { @marks[row][column] }
    })
  })

  Puzzle { ..self, marks }
}
