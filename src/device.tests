// Plays the handheld's part in tests. Lines are drawn with `#` for a shaded cell, `x` for a cross
// and `.` for a cell with no mark.
import ./line { Length, Line, Mark }
import ./puzzle { Puzzle }

pub fn marks_of(drawing: Str) -> List<Mark> {
  drawing.bytes.map(symbol => match symbol {
    '#' => Mark.shaded
    'x' => Mark.crossed
    '.' => Mark.unknown
    else => panic("that isn't a mark")
  })
}

pub fn line_of(clue: [Length], drawing: Str) -> Line { Line { clue, marks: marks_of(drawing) } }

pub fn clue_of(marks: [Mark]) -> List<Length> {
  var clue = List<Length>()
  for run in marks.split_where(mark => mark is not :shaded) {
    if not run.is_empty() { clue.push(run.size) }
  }

  clue
}

// Returns the puzzle whose answer is `picture`, with no marks yet.
pub fn new_puzzle(picture: [List<Mark>]) -> Puzzle {
  Puzzle {
    row_clues: picture.map(row => clue_of(row)),
    column_clues: List.filled_by(picture[0].size, at => clue_of(picture.map(row => row[at]))),
    marks: picture.map(row => List.filled(row.size, Mark.unknown)),
  }
}

// Both drawings have a space between rows.
pub fn puzzle_of(picture: Str, marks: Str) -> Puzzle {
  unmarked = new_puzzle(picture.words().map(row => marks_of(row)))
  Puzzle { ..unmarked, marks: marks.words().map(row => marks_of(row)) }
}

// For clues that needn't have a picture.
pub fn with_clues(rows: [List<Length>], columns: [List<Length>], marks: Str) -> Puzzle {
  Puzzle { row_clues: rows, column_clues: columns, marks: marks.words().map(row => marks_of(row)) }
}

// Packs a request. It shares nothing with the server's reader.
pub fn pack(puzzle: Puzzle, detail: u8, id: Str = "abcd") -> List<u8> {
  var bytes = concat(["OGH?", id])
  bytes.extend([1, detail, u8(puzzle.column_clues.size), u8(puzzle.row_clues.size)])
  for clue in puzzle.row_clues + puzzle.column_clues {
    bytes.push(u8(clue.size))
    for run in clue { bytes.push(u8(run)) }
  }

  for row in puzzle.marks {
    for four in row.chunks(4) {
      var byte = 0
      for at, mark in four {
        byte += [64, 16, 4, 1][at] * match mark {
          :unknown => 0
          :shaded => 1
          :crossed => 2
        }
      }

      bytes.push(u8(byte))
    }
  }

  while bytes.size < 512 { bytes.push(0) }
  bytes
}
