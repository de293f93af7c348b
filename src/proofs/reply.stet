// Proves that a hint's cells, as a device reads them, agree with any picture that keeps the marks.

part of reply

proof fn pictures_bear_out(step: Step, id: LineId, puzzle: Puzzle, picture: Puzzle) {
  require puzzle.has_picture(picture), puzzle.has(id), step.follows_from(puzzle.line(id))
  claim every cell in step.reveals { picture.line(id).marks.get(cell.at) == cell.value.mark }
}

proof fn listed_cells_agree(bytes: [u8], line: LineId, reveals: [Reveal], picture: Puzzle) {
  require names_line(bytes, line), lists_cells(bytes, 13, reveals), picture.has(line)
  require every cell in reveals { picture.line(line).marks.get(cell.at) == cell.value.mark }
  claim agrees_with_picture(bytes, picture)
}
