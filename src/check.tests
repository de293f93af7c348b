import random
import ./line { Mark }
import ./model
import ./samples
import ./tutor

fn kind_of(verdict: Verdict) -> Str {
  match verdict {
    :contradiction(id, _, mistakes) => if tutor.along(id, mistakes).is_empty() {
      "contradiction"
    } else {
      "with marks"
    }
    :clash => "clash"
    :wrong_marks(_, _) => "wrong marks"
    :dead_end => "dead end"
    :passed(_, _) => "passed"
  }
}

test "each verdict is the one that the tutor gives, and every kind has its turn" {
  largest = each(5, 12)
  var rng = random.new(1), kinds = Set<Text>()
  for _ in 0..1500 {
    puzzle = samples.random_puzzle(edit rng, largest)
    verdict = check(puzzle)
    expect verdict == tutor.verdict_for(puzzle)
    kinds.add(kind_of(verdict))
  }

  expect kinds.size == 6
}

fn expect_wrong(mistakes: [Mistake], puzzle: Puzzle, pictures: [List<List<Mark>>]) {
  for Mistake { row, column, value } in mistakes {
    right: Mark = if value is :shaded { :shaded } else { :crossed }
    expect puzzle.marks[row][column] is not :unknown and puzzle.marks[row][column] != right
    expect pictures.all(picture => picture[row][column] == right)
  }
}

test "a check never blames what some picture would allow" {
  var rng = random.new(2)
  for _ in 0..2000 {
    puzzle = samples.random_puzzle(edit rng, 5)
    pictures = model.pictures(puzzle)
    match check(puzzle) {
      :clash => expect pictures.is_empty()
      :contradiction(_, _, mistakes) | :wrong_marks(_, mistakes) =>
        expect_wrong(mistakes, puzzle, pictures)
      :dead_end => expect not pictures.any(picture => model.keeps(picture, puzzle.marks))
      :passed(_, _) => {}
    }
  }
}
