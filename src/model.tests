// A slow, plain account of a line or a grid, which tries every way to fill it in. It calls nothing
// of the server's.
import random
import ./device { clue_of, new_puzzle }
import ./line { Length, Line, Mark }
import ./puzzle { Puzzle }

// Lists every way to replace each unmarked cell with one of `choices`.
fn fillings(marks: [Mark], choices: [Mark]) -> List<List<Mark>> {
  var found: List<List<Mark>> = [[]]
  for mark in marks {
    var longer = List<List<Mark>>()
    for start in found {
      for choice in choices {
        if mark is :unknown or mark == choice { longer.push(start + [choice]) }
      }
    }

    found = longer
  }

  found
}

pub fn solutions(line: Line) -> List<List<Mark>> {
  fillings(line.marks, [:shaded, :crossed]).filter(filled => clue_of(filled) == line.clue)
}

// Lists every picture that fits the clues, whatever the marks are.
pub fn pictures(puzzle: Puzzle) -> List<List<List<Mark>>> {
  unmarked = List.filled(puzzle.column_clues.size, Mark.unknown)
  var found: List<List<List<Mark>>> = [[]]
  for clue in puzzle.row_clues {
    rows = solutions(Line { clue, marks: unmarked })
    found = found.flat_map(top => rows.map(row => top + [row]))
  }

  found.filter(picture => new_puzzle(picture).column_clues == puzzle.column_clues)
}

// Pairs every clue that fits with every set of marks, right or wrong.
pub fn every_line(size: Int) -> List<Line> {
  unmarked = List.filled(size, Mark.unknown)
  var clues = List<List<Length>>(), lines = List<Line>()
  for picture in fillings(unmarked, [:shaded, :crossed]) { clues.push_unique(clue_of(picture)) }
  for marks in fillings(unmarked, Mark.all) {
    for clue in clues { lines.push(Line { clue, marks }) }
  }

  lines
}

expect every_line(3).size == 5 * 27

// Returns a line that can be finished, in which each cell has that chance of being marked.
pub fn random_line(edit rng: random.Rng, size: Int, marked: F64) -> Line {
  density = [0.3, 0.5, 0.7][rng.below(3)]
  picture = List.filled_by(size, _ => if rng.chance(density) { Mark.shaded } else { Mark.crossed })
  marks = picture.map(mark => if rng.chance(marked) { mark } else { Mark.unknown })
  Line { clue: clue_of(picture), marks }
}

// Returns a puzzle in which some cells are marked, and not always rightly. A third of the time, its
// column clues are those of a picture in which a cell has been changed or moved.
pub fn random_puzzle(edit rng: random.Rng, largest: Int) -> Puzzle {
  (width, height) = (1 + rng.below(largest), 1 + rng.below(largest))
  (density, marked) = ([0.3, 0.4, 0.6][rng.below(3)], [0.0, 0.05, 0.3, 0.9][rng.below(4)])
  picture = List.filled_by(height, _ => {
    List.filled_by(width, _ => if rng.chance(density) { Mark.shaded } else { Mark.crossed })
  })

  var misprint = copy picture
  if rng.below(3) == 0 {
    for _ in 0..2 {
      misprint[rng.below(height)][rng.below(width)] = Mark.all[1 + rng.below(2)]
    }
  }

  var marks =
    picture.map(row => row.map(mark => if rng.chance(marked) { mark } else { Mark.unknown }))
  for _ in 0..rng.below(4) {
    marks[rng.below(height)][rng.below(width)] = Mark.all[1 + rng.below(2)]
  }

  Puzzle { ..new_puzzle(picture), column_clues: new_puzzle(misprint).column_clues, marks }
}
