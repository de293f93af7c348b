import ./device { puzzle_of }

const tee = "### x#x x#x"

test "a contradiction in the last line comes before an easy hint in the first" {
  expect advise(puzzle_of(tee, "... ..# ..#"))
    == :contradiction(LineId { axis: :column, index: 2 }, :too_many_shaded(2, 1))
}

test "of several contradictions, the top row's is reported" {
  expect advise(puzzle_of(tee, "... ##. ##.")) is :contradiction(LineId { axis: :row, index: 1 }, _)
}

test "a puzzle is solved once its runs are shaded, with or without crosses" {
  expect advise(puzzle_of(tee, each(tee, "### .#. .#."))) == :solved
  expect advise(puzzle_of("x", ".")) == :solved
}

test "if no single line gives anything, the player is told so" {
  expect advise(puzzle_of("#x x#", ".. ..")) == :stuck
}
