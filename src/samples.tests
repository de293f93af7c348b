// Makes the lines, pictures and puzzles that the tests try.
import random
import ./device { clue_of, new_puzzle }
import ./line { Length, Line, Mark }
import ./model { fillings }
import ./puzzle { Puzzle }

// The picture of a letter T, which can be solved a line at a time.
pub const tee = "### x#x x#x"

// Pairs every clue that fits with every set of marks, right or wrong.
pub fn every_line(size: Int) -> List<Line> {
  unmarked = List.filled(size, Mark.unknown)
  var clues = List<List<Length>>(), lines = List<Line>()
  for picture in fillings(unmarked, [:shaded, :crossed]) { clues.push_unique(clue_of(picture)) }
  for marks in fillings(unmarked, Mark.all) {
    for clue in clues { lines.push(Line { clue, marks }) }
  }

  lines
}

expect every_line(3).size == 5 * 27

// `density` is each cell's chance of being shaded.
pub fn random_picture(
  edit rng: random.Rng,
  width: Int,
  height: Int,
  density: F64,
) -> List<List<Mark>> {
  List.filled_by(height, _ => {
    List.filled_by(width, _ => if rng.chance(density) { Mark.shaded } else { Mark.crossed })
  })
}

// Picks a density for a picture that's sparse, even or dense.
pub fn random_density(edit rng: random.Rng) -> F64 { [0.3, 0.5, 0.7][rng.below(3)] }

// Keeps each of the cells with the chance `marked`, and leaves the others unmarked.
fn partly_marked(edit rng: random.Rng, cells: [Mark], marked: F64) -> List<Mark> {
  cells.map(mark => if rng.chance(marked) { mark } else { Mark.unknown })
}

// Returns a line that can be finished. Without a `density`, it picks one.
pub fn random_line(edit rng: random.Rng, size: Int, marked: F64, density: F64? = none) -> Line {
  chance = density else random_density(edit rng)
  cells = random_picture(edit rng, size, 1, chance)[0]
  Line { clue: clue_of(cells), marks: partly_marked(edit rng, cells, marked) }
}

// Returns a puzzle in which some cells are marked, and not always rightly. A third of the time, its
// column clues are those of a picture in which a cell has been changed or moved.
pub fn random_puzzle(edit rng: random.Rng, largest: Int) -> Puzzle {
  (width, height) = (1 + rng.below(largest), 1 + rng.below(largest))
  (density, marked) = ([0.3, 0.4, 0.6][rng.below(3)], [0.0, 0.05, 0.3, 0.9][rng.below(4)])
  picture = random_picture(edit rng, width, height, density)

  var misprint = copy picture
  if rng.below(3) == 0 {
    for _ in 0..2 {
      misprint[rng.below(height)][rng.below(width)] = Mark.all[1 + rng.below(2)]
    }
  }

  var marks = picture.map(row => partly_marked(edit rng, row, marked))
  for _ in 0..rng.below(4) {
    marks[rng.below(height)][rng.below(width)] = Mark.all[1 + rng.below(2)]
  }

  Puzzle { ..new_puzzle(picture), column_clues: new_puzzle(misprint).column_clues, marks }
}
