// A slow, plain account of a line, which tries every way to fill it in. It calls nothing of the
// server's.
import ./device { clue_of }
import ./line { Length, Line, Mark }

// Lists every way to replace each unmarked cell with one of `choices`.
fn fillings(marks: [Mark], choices: [Mark]) -> List<List<Mark>> {
  var found: List<List<Mark>> = [[]]
  for mark in marks {
    var longer = List<List<Mark>>()
    for start in found {
      for choice in choices {
        if mark is :unknown or mark == choice { longer.push(start + [choice]) }
      }
    }

    found = longer
  }

  found
}

pub fn solutions(line: Line) -> List<List<Mark>> {
  fillings(line.marks, [:shaded, :crossed]).filter(filled => clue_of(filled) == line.clue)
}

// Pairs every clue that fits with every set of marks, right or wrong.
pub fn every_line(size: Int) -> List<Line> {
  unmarked = List.filled(size, Mark.unknown)
  var clues = List<List<Length>>(), lines = List<Line>()
  for picture in fillings(unmarked, [:shaded, :crossed]) { clues.push_unique(clue_of(picture)) }
  for marks in fillings(unmarked, Mark.all) {
    for clue in clues { lines.push(Line { clue, marks }) }
  }

  lines
}

expect every_line(3).size == 5 * 27
