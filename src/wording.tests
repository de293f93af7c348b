import random
import ./device { clue_of, line_of }
import ./line { Length, Line, Mark }
import ./model
import ./samples
import ./solver
import ./step
import ./technique { Study, Technique }

fn words(clue: [Length], drawing: Str, axis: Axis = :row) -> Text {
  line = line_of(clue, drawing)
  solved = solver.solve(line) else return of_fault(fault.diagnose(line), axis)
  of_reason((step.easiest(line, solved) else panic("there was no step")).reason, axis)
}

test "each reason quotes the numbers of its own line" {
  expect words([], "...", :column).ends_with("in this column.")
  expect words([1], ".#.").starts_with("The clue asks for 1 cell, and you've shaded")
  expect words([1, 2, 1], "x#x....x").contains("in columns 4 to 7 fill")
  expect words([3, 1], "###x.").starts_with("Only the 2nd run (1) is left")
  expect words([2, 1], "..xx.").starts_with("The clue asks for 3 cells, and your crosses")
  expect words([3, 2], ".......#x", :column)
    .contains("below the shaded cell in row 8, so it's one end of the 2nd run (2)")
  expect words([4, 3], "..##......").contains("only 2 cells to spare in columns 1 to 10")
  expect words([4, 3], "..##......").contains("less than the length of the 2nd run (3)")
  expect words([2, 1], "....##....").contains("in columns 5 to 6 is already")
  expect words([3], ".x......").ends_with("needs 3 cells, so none fits in column 1.")
  expect words([4], ".#........").contains("1st run (4) to the left of the shaded cell in column 2")
  expect words([2, 2], "...#.#...").contains("columns 4 to 6 would make a run of 3")
  expect words([3, 2, 2], "###x...#.#...").ends_with("that belongs in columns 5 to 13 is 2.")
  expect words([4], "....#.#....").starts_with("Slide the 1st run (4)")
  expect words([2, 2], ".#.....#.").contains("between the 1st run (2) and the 2nd run (2)")
  expect words([3], "....#.....").contains("before the 1st run (3)")
  expect words([3], "xx..#.....").contains("after the 1st run (3)")
  expect words([1, 2], "..#...").starts_with("Try column 2 ")
}

test "so does each fault" {
  expect words([1], "#.#") == "You've shaded 2 cells, but the clue asks for 1."
  expect words([2], "x.x") == "The clue asks for 2 cells, but your crosses leave 1."
  expect words([2, 1], ".###..", :column)
    == "The shading in rows 2 to 4 is 3 cells long, but the clue's longest run is 2."
  expect words([3], "..x..").starts_with("There's no way to fit the runs")
}

test "an edge is named by the way to it" {
  expect words([3], "#.....").contains("open to the left of the shaded cell in column 1")
  expect words([3], ".....#").contains("open to the right of the shaded cell in column 6")
  expect words([3], "#.....", :column).contains("open above the shaded cell in row 1")
  expect words([3], ".....#", :column).contains("open below the shaded cell in row 6")
  expect words([4], "........#.").contains("(4) to the right of the shaded cell in column 9")
}

// To a player, a run is left until it's shaded and closed, wherever in the line it is.
fn runs_left(line: Line) -> List<Length> {
  var left = copy line.clue
  for part in line.marks.split_where(mark => mark is :crossed) {
    if part.is_empty() or part.has(:unknown) { continue }
    left.remove(left.find(part.size) else panic("the line contradicts its clue"))
  }

  left
}

fn numbers_after(phrase: Str, text: Str) -> List<Int> {
  rest = text.cut_text(phrase).1 else return []
  rest.split_in(ascii_set_where(c => not c.is_digit())).filter_map(word => word.to_int())
}

// Returns the runs that a player would take the text to mean, if it speaks of some of them.
fn runs_meant(text: Str, line: Line, solution: [Mark]) -> List<Length>? {
  if text.contains("s left") { return runs_left(line) }
  [first, last, ..] = numbers_after("that belongs in columns", text) else return none
  clue_of(solution[first - 1..last])
}

fn is_true_of(runs: [Length], text: Str) -> Bool {
  if numbers_after("Only the", text) is [_, length, ..] { return runs == [length] }
  if numbers_after(" needs ", text) is [shortest, ..] { return runs.min() == shortest }
  if numbers_after("the longest", text) is [.., longest] { return runs.max() == longest }

  block = numbers_after("The shading in", text)
  text.contains("as long as any run") and runs.max() == block[block.size - 1] - block[0] + 1
}

test "what the English says of the runs that are left, or that belong somewhere, is true of them" {
  var rng = random.new(8), judged = Set<Technique>()
  for _ in 0..5000 {
    line = samples.random_line(edit rng, rng.between(4, 14), 0.6)
    if not line.marks.has(:unknown) { continue }

    study = Study(line, solver.solve(line) else panic("the line contradicts its clue"))
    solutions = model.solutions(line)
    for at, mark in line.marks {
      if mark is not :unknown { continue }
      for technique in Technique.all {
        text = of_reason((study.deduce(technique, at) else continue).reason, :row)
        for solution in solutions {
          runs = runs_meant(text, line, solution) else continue
          if not is_true_of(runs, text) { panic("the runs are {runs}, but it says: {text}") }
          judged.add(technique)
        }
      }
    }
  }

  expect judged == Set.of<Technique>([:exact_fit, :longest_run, :small_gap, :keep_apart])
}

// Turns what's said of a row into what should be said of a column.
fn turned(text: Str) -> Text {
  if text.contains("this row") { return text.replace("this row", "this column") }
  text
    .replace("column", "row")
    .replace("to the left of", "above")
    .replace("to the right of", "below")
}

test "any reason reads the same for a column as for a row, but turned" (reason: Reason) {
  across = of_reason(reason, :row)
  expect of_reason(reason, :column) == turned(across)
  expect not across.contains(" row ") and not across.contains(" rows ")
}

expect name(Run { index: 3, length: 1 }) == "the 4th run (1)"
expect name(Run { index: 11, length: 1 }) == "the 12th run (1)"
expect name(Run { index: 22, length: 1 }) == "the 23rd run (1)"
expect of_wrong_marks(100, 10_000) == "This row has 100 wrong marks, of 10000 in the grid."
