import random
import ./device { puzzle_of, with_clues }
import ./samples
import ./tutor

test "a puzzle that can be solved a line at a time is filled in" {
  picture = "##xx x##x xx## #xx#"
  expect on(puzzle_of(picture, "#... .... .... ....")) == puzzle_of(picture, picture)
}

test "cells that no line forces are left unmarked" {
  expect on(puzzle_of("#xx x#x", "... ...")) == puzzle_of("#xx x#x", "..x ..x")
}

test "a line that other lines have filled in still has to match its clue" {
  expect on(with_clues([[2], []], [[2], []], ".. ..")) is none
}

test "the work ends where the tutor's does, though it takes the lines in another order" {
  var rng = random.new(each(1..=3))
  for _ in 0..500 {
    puzzle = samples.random_puzzle(edit rng, 12)
    expect on(puzzle) == tutor.worked_on(puzzle)
  }
}
