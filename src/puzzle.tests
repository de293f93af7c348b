import ./device { line_of, puzzle_of }

test "a grid is read as its rows and then its columns" {
  puzzle = puzzle_of("#x# ##x", "#x. .#x")
  expect puzzle.line_ids().map(id => puzzle.line(id)) == [
    line_of([1, 1], "#x."),
    line_of([2], ".#x"),
    line_of([2], "#."),
    line_of([1], "x#"),
    line_of([1], ".x"),
  ]
}
