// Plays whole games by following the hints.
import random
import ./advice { advise }
import ./device { new_puzzle }
import ./line { Mark }
import ./technique { Technique }

// Returns the techniques that it took, or none if the hints ran out before the puzzle was solved.
fn play(picture: [List<Mark>]) -> List<Technique>? {
  var puzzle = new_puzzle(picture), used = List<Technique>()
  loop {
    match advise(puzzle) {
      :hint(id, step) => {
        used.push(step.technique)
        for cell in step.reveals {
          (row, column) = if id.axis is :row { (id.index, cell.at) } else { (cell.at, id.index) }
          mark: Mark = if cell.value is :shaded { :shaded } else { :crossed }
          expect puzzle.marks[row][column] is :unknown and picture[row][column] == mark
          puzzle.marks[row][column] = mark
        }
      }
      :contradiction(_, _) => panic("correct marks were called wrong")
      :solved => {
        expect puzzle.marks.map(row => row.map(mark => mark is :shaded))
          == picture.map(row => row.map(mark => mark is :shaded))
        return used
      }
      :stuck => return none
    }
  }
}

test "hints only ever lead to the picture, and every technique has its turn" {
  var rng = random.new(1), used = Set<Technique>()

  // It takes this many, since a grid seldom has nothing easier than a trial.
  for _ in 0..400 {
    width = rng.between(5, 16)
    height = rng.between(5, 16)
    density = [0.3, 0.5, 0.7][rng.below(3)]
    picture = List.filled_by(height, _ => {
      List.filled_by(width, _ => if rng.chance(density) { Mark.shaded } else { Mark.crossed })
    })

    if play(picture) is some(techniques) { used.extend(techniques) }
  }

  expect Technique.all.filter(technique => not used.has(technique)) == []
}
