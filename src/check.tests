import random
import ./device { new_puzzle }
import ./line { Mark }
import ./model
import ./samples
import ./tutor

fn kind_of(verdict: Verdict) -> Str {
  match verdict {
    :contradiction(id, _, mistakes) => if tutor.along(id, mistakes).is_empty() {
      "contradiction"
    } else {
      "with marks"
    }
    :clash => "clash"
    :wrong_marks(_, _) => "wrong marks"
    :dead_end => "dead end"
    :passed(_, _) => "passed"
  }
}

test "each verdict is the one that the tutor gives, and every kind has its turn" {
  largest = each(5, 12)
  var rng = random.new(1), kinds = Set<Text>()
  for _ in 0..1500 {
    puzzle = samples.random_puzzle(edit rng, largest)
    verdict = check(puzzle)
    expect verdict == tutor.verdict_for(puzzle)
    kinds.add(kind_of(verdict))
  }

  expect kinds.size == 6
}

fn keeps(picture: [List<Mark>], marks: [List<Mark>]) -> Bool {
  for index, row in marks {
    for at, mark in row {
      if mark is not :unknown and mark != picture[index][at] { return false }
    }
  }

  true
}

fn cell_of(id: LineId, at: Position) -> (Position, Position) {
  if id.axis is :row { (id.index, at) } else { (at, id.index) }
}

fn expect_wrong(mistakes: [Mistake], puzzle: Puzzle, pictures: [List<List<Mark>>]) {
  for Mistake { row, column, value } in mistakes {
    right: Mark = if value is :shaded { :shaded } else { :crossed }
    expect puzzle.marks[row][column] is not :unknown and puzzle.marks[row][column] != right
    expect pictures.all(picture => picture[row][column] == right)
  }
}

test "a check never blames what some picture would allow" {
  var rng = random.new(2)
  for _ in 0..2000 {
    puzzle = samples.random_puzzle(edit rng, 5)
    pictures = model.pictures(puzzle)
    match check(puzzle) {
      :clash => expect pictures.is_empty()
      :contradiction(_, _, mistakes) | :wrong_marks(_, mistakes) =>
        expect_wrong(mistakes, puzzle, pictures)
      :dead_end => expect not pictures.any(picture => keeps(picture, puzzle.marks))
      :passed(_, _) => {}
    }
  }
}

// Returns the grid once the hints have run out, and what was said of it then.
fn follow_hints(puzzle: Puzzle, on_move: fn(Puzzle)) -> (Puzzle, Advice) {
  var grid = copy puzzle
  loop {
    advice = advise(grid)
    :hint(id, step) = advice else return (grid, advice)
    for cell in step.reveals {
      (row, column) = cell_of(id, cell.at)
      grid.marks[row][column] = if cell.value is :shaded { :shaded } else { :crossed }
    }

    on_move(grid)
  }
}

test "if hints alone solve a puzzle, a slip on any cell is caught at once" {
  var rng = random.new(3), solved = 0
  for _ in 0..40 {
    picture = samples.random_picture(edit rng, 7, 6, density: 0.5)
    if follow_hints(new_puzzle(picture), _ => {}).1 is not :solved { continue }
    solved += 1
    for row, marks in picture {
      for column, mark in marks {
        var puzzle = new_puzzle(picture)
        puzzle.marks[row][column] = if mark is :shaded { :crossed } else { :shaded }
        match check(puzzle) {
          :wrong_marks(named, [_]) => expect named == row
          :contradiction(id, _, [slip]) => expect tutor.along(id, [slip]).size == 1
          else => panic("the slip wasn't caught")
        }
      }
    }
  }

  expect solved >= 10
}

test "once a check has passed, following hints leads to no mistake of any kind" {
  var rng = random.new(4)
  for _ in 0..1000 {
    puzzle = samples.random_puzzle(edit rng, 7)
    if check(puzzle) is not :passed(_, _) { continue }
    (_, last) = follow_hints(puzzle, grid => { expect check(grid) is :passed(_, _) })
    expect last is :solved | :stuck
  }
}

test "a player who has only followed hints is never blamed, even if the clues are misprinted" {
  var rng = random.new(5), led_astray = 0
  for _ in 0..1000 {
    puzzle = samples.random_puzzle(edit rng, 7).unmarked()
    (_, last) = follow_hints(puzzle, grid => { expect check(grid) is :clash | :passed(_, _) })
    if last is :contradiction(_, _) { led_astray += 1 }
  }

  expect led_astray >= 100
}
