// Plays whole games by following the hints.
import random
import ./advice { Advice, advise }
import ./check { check }
import ./device { new_puzzle }
import ./line { Mark }
import ./model
import ./puzzle { Puzzle }
import ./samples
import ./solver
import ./technique { Study, Technique }
import ./tutor

// Returns a picture of a size that a handheld would offer.
fn handheld_picture(edit rng: random.Rng) -> List<List<Mark>> {
  width = rng.between(5, 16)
  height = rng.between(5, 16)
  density = samples.random_density(edit rng)
  samples.random_picture(edit rng, width, height, density)
}

// Marks each hint's cells until there's no hint. `on_turn` sees every grid with what's said of it,
// from the first to the last. Returns the last advice.
fn follow_hints(start: Puzzle, on_turn: fn(Puzzle, Advice)) -> Advice {
  var grid = copy start
  loop {
    advice = advise(grid)
    on_turn(grid, advice)
    :hint(id, step) = advice else return advice
    for cell in step.reveals {
      (row, column) = if id.axis is :row { (id.index, cell.at) } else { (cell.at, id.index) }
      expect grid.marks[row][column] is :unknown
      grid.marks[row][column] = if cell.value is :shaded { :shaded } else { :crossed }
    }
  }
}

fn shading_of(marks: [List<Mark>]) -> List<List<Bool>> {
  marks.map(row => row.map(mark => mark is :shaded))
}

// Follows the hints from an unmarked grid, and expects them to lead nowhere but to the picture.
fn follow_hints_to(picture: [List<Mark>], on_hint: fn(Puzzle, Technique)) -> Advice {
  follow_hints(new_puzzle(picture), (grid, advice) => {
    expect model.keeps(picture, grid.marks)
    match advice {
      :hint(_, step) => on_hint(grid, step.technique)
      :contradiction(_, _) => panic("correct marks were called wrong")
      :solved => expect shading_of(grid.marks) == shading_of(picture)
      :stuck => {}
    }
  })
}

// Games without a check.

test "hints only ever lead to the picture, and every technique has its turn" {
  var rng = random.new(1), used = Set<Technique>()

  // It takes this many, since a grid seldom has nothing easier than a trial.
  for _ in 0..400 {
    var in_game = List<Technique>()
    last = follow_hints_to(handheld_picture(edit rng), (_, technique) => in_game.push(technique))
    if last is :solved { used.extend(in_game) }
  }

  expect Technique.all.filter(technique => not used.has(technique)) == []
}

fn works_anywhere(technique: Technique, puzzle: Puzzle) -> Bool {
  for id in puzzle.line_ids() {
    line = puzzle.line(id)
    if not line.marks.has(:unknown) { continue }
    study = Study(line, solver.solve(line) else panic("the line contradicts its clue"))
    for at, mark in line.marks {
      if mark is :unknown and study.deduce(technique, at) is not none { return true }
    }
  }

  false
}

test "each hint uses the first technique that works on any cell of the grid" {
  var rng = random.new(3)
  for _ in 0..15 {
    _ = follow_hints_to(handheld_picture(edit rng), (puzzle, technique) => {
      expect Technique.all.first_where(each => works_anywhere(each, puzzle)) == technique
    })
  }
}

test "each hint of a game is the one that the tutor gives" {
  var rng = random.new(6)
  for _ in 0..30 {
    _ = follow_hints_to(handheld_picture(edit rng), (puzzle, _) => {
      expect advise(puzzle) == tutor.advice_for(puzzle)
    })
  }
}

test "a player who marks cells in any order, and makes slips, gets the tutor's advice" {
  (shades, crosses) = each((0.1, 0.1), (0.6, 0.6), (1.0, 0.0), (1.0, 0.5), (0.0, 1.0))
  slips = each(0, 1, 3)
  var rng = random.new(7)
  for _ in 0..40 {
    picture = handheld_picture(edit rng)
    var marks = picture.map(row => row.map(mark => {
      if rng.chance(if mark is :shaded { shades } else { crosses }) { mark } else { Mark.unknown }
    }))

    for _ in 0..slips {
      (row, column) = (rng.below(marks.size), rng.below(marks[0].size))
      marks[row][column] = Mark.all[rng.below(3)]
    }

    puzzle = Puzzle { ..new_puzzle(picture), marks }
    expect advise(puzzle) == tutor.advice_for(puzzle)
  }
}

// Games with a check.

test "if hints alone solve a puzzle, a slip on any cell is caught at once" {
  var rng = random.new(3), solved = 0
  for _ in 0..40 {
    picture = samples.random_picture(edit rng, 7, 6, density: 0.5)
    if follow_hints_to(picture, (_, _) => {}) is not :solved { continue }
    solved += 1
    for row, marks in picture {
      for column, mark in marks {
        var puzzle = new_puzzle(picture)
        puzzle.marks[row][column] = if mark is :shaded { :crossed } else { :shaded }
        match check(puzzle) {
          :wrong_marks(named, [_]) => expect named == row
          :contradiction(id, _, [slip]) => expect tutor.along(id, [slip]).size == 1
          else => panic("the slip wasn't caught")
        }
      }
    }
  }

  expect solved >= 10
}

test "once a check has passed, following hints leads to no mistake of any kind" {
  var rng = random.new(4)
  for _ in 0..1000 {
    puzzle = samples.random_puzzle(edit rng, 7)
    if check(puzzle) is not :passed(_, _) { continue }
    last = follow_hints(puzzle, (grid, _) => { expect check(grid) is :passed(_, _) })
    expect last is :solved | :stuck
  }
}

test "a player who has only followed hints is never blamed, even if the clues are misprinted" {
  var rng = random.new(5), led_astray = 0
  for _ in 0..1000 {
    puzzle = samples.random_puzzle(edit rng, 7).unmarked()
    last = follow_hints(puzzle, (grid, _) => { expect check(grid) is :clash | :passed(_, _) })
    if last is :contradiction(_, _) { led_astray += 1 }
  }

  expect led_astray >= 100
}
