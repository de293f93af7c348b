import ./device { line_of }
import ./model
import ./samples

fn known(clue: [Length], drawing: Str) -> Text? {
  (try solve(line_of(clue, drawing)))
    .map(cell => match cell.forced_value() {
      some(:shaded) => "#"
      some(:blank) => "x"
      none => "."
    })
    .join("")
}

expect known([], "...") == "xxx"
expect known([4, 3], "..........") == "..##...#.."
expect known([1, 2], "..#...") == ".x#..."
expect known([2], "#.#") is none
expect known([4], "...") is none

test "the longest line is solved, though it has more arrangements than could be listed" {
  expect known(List.filled<Length>(25, 1), ".".repeat(100)) == ".".repeat(100)
  expect known(List.filled<Length>(50, 1), "x" + ".".repeat(99)) == "x#".repeat(50)
}

test "every short line agrees with the model" {
  for line in samples.every_line(each(1..=6)) {
    solutions = model.solutions(line)
    solved = solve(line)
    expect (solved is none) == solutions.is_empty()
    cells = solved else continue
    expect cells.size == line.marks.size
    for at, cell in cells {
      expect cell.can_be_shaded == solutions.any(solution => solution[at] is :shaded)
      expect cell.can_be_blank == solutions.any(solution => solution[at] is :crossed)
    }
  }
}
