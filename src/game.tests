// Plays whole games by following the hints.
import random
import ./advice { advise }
import ./device { new_puzzle }
import ./line { Mark }
import ./puzzle { Puzzle }
import ./samples
import ./solver
import ./technique { Study, Technique }
import ./tutor

// Returns a picture of a size that a handheld would offer.
fn handheld_picture(edit rng: random.Rng) -> List<List<Mark>> {
  width = rng.between(5, 16)
  height = rng.between(5, 16)
  density = samples.random_density(edit rng)
  samples.random_picture(edit rng, width, height, density)
}

// Returns the techniques that it took, or none if the hints ran out before the puzzle was solved.
fn play(picture: [List<Mark>], on_hint: fn(Puzzle, Technique)) -> List<Technique>? {
  var puzzle = new_puzzle(picture), used = List<Technique>()
  loop {
    match advise(puzzle) {
      :hint(id, step) => {
        on_hint(puzzle, step.technique)
        used.push(step.technique)
        for cell in step.reveals {
          (row, column) = if id.axis is :row { (id.index, cell.at) } else { (cell.at, id.index) }
          mark: Mark = if cell.value is :shaded { :shaded } else { :crossed }
          expect puzzle.marks[row][column] is :unknown and picture[row][column] == mark
          puzzle.marks[row][column] = mark
        }
      }
      :contradiction(_, _) => panic("correct marks were called wrong")
      :solved => {
        expect puzzle.marks.map(row => row.map(mark => mark is :shaded))
          == picture.map(row => row.map(mark => mark is :shaded))
        return used
      }
      :stuck => return none
    }
  }
}

test "hints only ever lead to the picture, and every technique has its turn" {
  var rng = random.new(1), used = Set<Technique>()

  // It takes this many, since a grid seldom has nothing easier than a trial.
  for _ in 0..400 {
    if play(handheld_picture(edit rng), (_, _) => {}) is some(techniques) {
      used.extend(techniques)
    }
  }

  expect Technique.all.filter(technique => not used.has(technique)) == []
}

fn works_anywhere(technique: Technique, puzzle: Puzzle) -> Bool {
  for id in puzzle.line_ids() {
    line = puzzle.line(id)
    if not line.marks.has(:unknown) { continue }
    study = Study(line, solver.solve(line) else panic("the line contradicts its clue"))
    for at, mark in line.marks {
      if mark is :unknown and study.deduce(technique, at) is not none { return true }
    }
  }

  false
}

test "each hint uses the first technique that works on any cell of the grid" {
  var rng = random.new(3)
  for _ in 0..15 {
    _ = play(handheld_picture(edit rng), (puzzle, technique) => {
      expect Technique.all.first_where(each => works_anywhere(each, puzzle)) == technique
    })
  }
}

test "each hint of a game is the one that the tutor gives" {
  var rng = random.new(6)
  for _ in 0..30 {
    _ = play(handheld_picture(edit rng), (puzzle, _) => {
      expect advise(puzzle) == tutor.advice_for(puzzle)
    })
  }
}

test "a player who marks cells in any order, and makes slips, gets the tutor's advice" {
  (shades, crosses) = each((0.1, 0.1), (0.6, 0.6), (1.0, 0.0), (1.0, 0.5), (0.0, 1.0))
  slips = each(0, 1, 3)
  var rng = random.new(7)
  for _ in 0..40 {
    picture = handheld_picture(edit rng)
    var marks = picture.map(row => row.map(mark => {
      if rng.chance(if mark is :shaded { shades } else { crosses }) { mark } else { Mark.unknown }
    }))

    for _ in 0..slips {
      (row, column) = (rng.below(marks.size), rng.below(marks[0].size))
      marks[row][column] = Mark.all[rng.below(3)]
    }

    puzzle = Puzzle { ..new_puzzle(picture), marks }
    expect advise(puzzle) == tutor.advice_for(puzzle)
  }
}
