import ./device { line_of }
import ./line { Length }
import ./solver
import ./step

fn words(clue: [Length], drawing: Str, axis: Axis = :row) -> Text {
  line = line_of(clue, drawing)
  solved = solver.solve(line) else return of_fault(fault.diagnose(line), axis)
  of_reason((step.easiest(line, solved) else panic("there was no step")).reason, axis)
}

test "each reason quotes the numbers of its own line" {
  expect words([], "...", :column).ends_with("in this column.")
  expect words([1], ".#.").starts_with("The clue asks for 1 cell, and you've shaded")
  expect words([1, 2, 1], "x#x....x").contains("in columns 4 to 7 fill")
  expect words([3, 1], "###x.").starts_with("Only the 2nd run (1) is left")
  expect words([2, 1], "..xx.").starts_with("The clue asks for 3 cells, and your crosses")
  expect words([3, 2], ".......#x", :column)
    .contains("below the shaded cell in row 8, so it's one end of the 2nd run (2)")
  expect words([4, 3], "..##......").contains("only 2 cells to spare in columns 1 to 10")
  expect words([4, 3], "..##......").contains("less than the length of the 2nd run (3)")
  expect words([2, 1], "....##....").contains("in columns 5 to 6 is already")
  expect words([3], ".x......").ends_with("needs 3 cells, so none fits in column 1.")
  expect words([4], ".#........").contains("1st run (4) to the left of the shaded cell in column 2")
  expect words([2, 2], "...#.#...").contains("columns 4 to 6 would make a run of 3")
  expect words([3, 2, 2], "###x...#.#...").ends_with("the longest that's left is 2.")
  expect words([4], "....#.#....").starts_with("Slide the 1st run (4)")
  expect words([2, 2], ".#.....#.").contains("between the 1st run (2) and the 2nd run (2)")
  expect words([3], "....#.....").contains("before the 1st run (3)")
  expect words([3], "xx..#.....").contains("after the 1st run (3)")
  expect words([1, 2], "..#...").starts_with("Try column 2 ")
}

test "so does each fault" {
  expect words([1], "#.#") == "You've shaded 2 cells, but the clue asks for 1."
  expect words([2], "x.x") == "The clue asks for 2 cells, but your crosses leave 1."
  expect words([2, 1], ".###..", :column)
    == "The shading in rows 2 to 4 is 3 cells long, but the clue's longest run is 2."
  expect words([3], "..x..").starts_with("There's no way to fit the runs")
}

test "an edge is named by the way to it" {
  expect words([3], "#.....").contains("open to the left of the shaded cell in column 1")
  expect words([3], ".....#").contains("open to the right of the shaded cell in column 6")
  expect words([3], "#.....", :column).contains("open above the shaded cell in row 1")
  expect words([3], ".....#", :column).contains("open below the shaded cell in row 6")
  expect words([4], "........#.").contains("(4) to the right of the shaded cell in column 9")
}

// Turns what's said of a row into what should be said of a column.
fn turned(text: Str) -> Text {
  if text.contains("this row") { return text.replace("this row", "this column") }
  text
    .replace("column", "row")
    .replace("to the left of", "above")
    .replace("to the right of", "below")
}

test "any reason reads the same for a column as for a row, but turned" (reason: Reason) {
  across = of_reason(reason, :row)
  expect of_reason(reason, :column) == turned(across)
  expect not across.contains(" row ") and not across.contains(" rows ")
}

expect name(Run { index: 3, length: 1 }) == "the 4th run (1)"
expect name(Run { index: 11, length: 1 }) == "the 12th run (1)"
expect name(Run { index: 22, length: 1 }) == "the 23rd run (1)"
expect of_wrong_marks(100, 10_000) == "This row has 100 wrong marks, of 10000 in the grid."
