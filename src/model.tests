// A slow, plain account of a line, which tries every way to fill it in. It calls nothing of the
// server's.
import random
import ./device { clue_of }
import ./line { Length, Line, Mark }

// Lists every way to replace each unmarked cell with one of `choices`.
fn fillings(marks: [Mark], choices: [Mark]) -> List<List<Mark>> {
  var found: List<List<Mark>> = [[]]
  for mark in marks {
    var longer = List<List<Mark>>()
    for start in found {
      for choice in choices {
        if mark is :unknown or mark == choice { longer.push(start + [choice]) }
      }
    }

    found = longer
  }

  found
}

pub fn solutions(line: Line) -> List<List<Mark>> {
  fillings(line.marks, [:shaded, :crossed]).filter(filled => clue_of(filled) == line.clue)
}

// Pairs every clue that fits with every set of marks, right or wrong.
pub fn every_line(size: Int) -> List<Line> {
  unmarked = List.filled(size, Mark.unknown)
  var clues = List<List<Length>>(), lines = List<Line>()
  for picture in fillings(unmarked, [:shaded, :crossed]) { clues.push_unique(clue_of(picture)) }
  for marks in fillings(unmarked, Mark.all) {
    for clue in clues { lines.push(Line { clue, marks }) }
  }

  lines
}

expect every_line(3).size == 5 * 27

// Returns a line that can be finished, in which each cell has that chance of being marked.
pub fn random_line(edit rng: random.Rng, size: Int, marked: F64) -> Line {
  density = [0.3, 0.5, 0.7][rng.below(3)]
  picture = List.filled_by(size, _ => if rng.chance(density) { Mark.shaded } else { Mark.crossed })
  marks = picture.map(mark => if rng.chance(marked) { mark } else { Mark.unknown })
  Line { clue: clue_of(picture), marks }
}
