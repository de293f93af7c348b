// A slow, plain account of a line or a grid, which tries every way to fill it in. It calls nothing
// of the server's.
import ./device { clue_of, new_puzzle }
import ./line { Line, Mark }
import ./puzzle { Puzzle }

// Lists every way to replace each unmarked cell with one of `choices`.
pub fn fillings(marks: [Mark], choices: [Mark]) -> List<List<Mark>> {
  var found: List<List<Mark>> = [[]]
  for mark in marks {
    var longer = List<List<Mark>>()
    for start in found {
      for choice in choices {
        if mark is :unknown or mark == choice { longer.push(start + [choice]) }
      }
    }

    found = longer
  }

  found
}

pub fn solutions(line: Line) -> List<List<Mark>> {
  fillings(line.marks, [:shaded, :crossed]).filter(filled => clue_of(filled) == line.clue)
}

// Lists every picture that fits the clues, whatever the marks are.
pub fn pictures(puzzle: Puzzle) -> List<List<List<Mark>>> {
  unmarked = List.filled(puzzle.column_clues.size, Mark.unknown)
  var found: List<List<List<Mark>>> = [[]]
  for clue in puzzle.row_clues {
    rows = solutions(Line { clue, marks: unmarked })
    found = found.flat_map(top => rows.map(row => top + [row]))
  }

  found.filter(picture => new_puzzle(picture).column_clues == puzzle.column_clues)
}

// Whether the picture agrees with every mark.
pub fn keeps(picture: [List<Mark>], marks: [List<Mark>]) -> Bool {
  for index, row in marks {
    for at, mark in row {
      if mark is not :unknown and mark != picture[index][at] { return false }
    }
  }

  true
}
