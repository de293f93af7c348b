import ./device { line_of, puzzle_of }

test "a grid is read as its rows and then its columns" {
  puzzle = puzzle_of("#x# ##x", "#x. .#x")
  expect puzzle.line_ids().map(id => puzzle.line(id)) == [
    line_of([1, 1], "#x."),
    line_of([2], ".#x"),
    line_of([2], "#."),
    line_of([1], "x#"),
    line_of([1], ".x"),
  ]
}

test "a grid that's filled in from another keeps its own marks" {
  picture = "#x# ##x"
  expect puzzle_of(picture, "x.. .#.").filled_in_from(puzzle_of(picture, "#x. #x."))
    == puzzle_of(picture, "xx. ##.")
}
