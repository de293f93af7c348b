// Proves that a picture is one way for the work to end, and that its clues' totals agree.

part of check

proof fn pictures_are_ends(puzzle: Puzzle) {
  claim every picture: Puzzle {
    if puzzle.has_picture(picture) { is_end_for(picture, puzzle) and totals_agree(puzzle) }
  } by {
    picture_totals_agree(puzzle, picture)
  }
}

// A solved grid becomes a picture once its blanks are crossed.
proof fn solved_can_go_on(puzzle: Puzzle) {
  require is_solved(puzzle)
  claim can_go_on(puzzle)

  marks =
    puzzle.marks.map(row => row.map(mark => if mark is :shaded { mark } else { Mark.crossed }))
  picture = Puzzle { ..puzzle, marks }
  prove every id: LineId {
    if puzzle.has(id) {
      as_drawn(picture.line(id).marks) == as_drawn(puzzle.line(id).marks)
    }
  }

  prove puzzle.has_picture(picture)
  pictures_are_ends(puzzle)
}

spec fn shaded_in(marks: [Mark]) -> Int { marks.count(mark => mark is :shaded) }

proof fn solved_line_adds_up(line: Line) {
  require line.is_solved()
  claim line.clue.sum() == shaded_in(line.marks)

  runs_add_up(as_drawn(line.marks), 0)
}

spec fn shaded_in_column(rows: [List<Mark>], at: Int) -> Int {
  rows.count(row => row.get(at) == Mark.shaded)
}

// The first columns have as many shaded cells as the rows have in them.
proof fn counts_both_ways(rows: [List<Mark>], width: Int) {
  require width >= 0, every row in rows { width <= row.size }
  claim rows.sum(row => shaded_in(row[..width]))
    == range_list(0, width).sum(at => shaded_in_column(rows, at))

  if width > 0 { counts_both_ways(rows, width - 1) }
}

proof fn picture_totals_agree(puzzle: Puzzle, picture: Puzzle) {
  require puzzle.has_picture(picture)
  claim totals_agree(picture)

  width = picture.column_clues.size
  prove every index in 0..picture.row_clues.size {
    picture.row_clues[index].sum() == shaded_in(picture.marks[index][..width])
  } by {
    solved_line_adds_up(picture.line(LineId { axis: :row, index }))
  }

  prove every index in 0..width {
    picture.column_clues[index].sum() == shaded_in_column(picture.marks, index)
  } by {
    solved_line_adds_up(picture.line(LineId { axis: :column, index }))
  }

  counts_both_ways(picture.marks, width)
}
