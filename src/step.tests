import ./device { line_of }
import ./line { Length }

// Names the technique, and draws the cells that it reveals.
fn hint(clue: [Length], drawing: Str) -> Text? {
  line = line_of(clue, drawing)
  step = try easiest(line, solver.solve(line) else panic("the line contradicts its clue"))
  var drawn = List.filled(drawing.size, ".")
  for cell in step.reveals {
    drawn[cell.at] = if cell.value is :shaded { "#" } else { "x" }
  }

  "{step.technique.name} {drawn.join("")}"
}

test "a line that gives nothing new has no step" {
  expect hint([2], "....") is none
  expect hint([3], "..#..") is none
  expect hint([1, 1], "#x#") is none
}

test "a trial settles one cell" { expect hint([1, 2], "..#...") == "trial .x...." }
