import random
import ./device { line_of }
import ./line { Length }
import ./samples
import ./tutor

// Names the technique, and draws the cells that it reveals.
fn hint(clue: [Length], drawing: Str) -> Text? {
  line = line_of(clue, drawing)
  step = try easiest(line, solver.solve(line) else panic("the line contradicts its clue"))
  var drawn = List.filled(drawing.size, ".")
  for cell in step.reveals {
    drawn[cell.at] = if cell.value is :shaded { "#" } else { "x" }
  }

  "{step.technique.name} {drawn.join("")}"
}

test "a line that gives nothing new has no step" {
  expect hint([2], "....") is none
  expect hint([3], "..#..") is none
  expect hint([1, 1], "#x#") is none
}

test "counting settles a whole line" {
  expect hint([], ".x.") == "empty_clue x.x"
  expect hint([2, 1], ".##..#.") == "all_shaded x..xx.x"
  expect hint([2, 1], "..xx.") == "no_spare_cells ##..#"
}

test "runs that fit exactly are filled in, once the finished ones are ticked off" {
  expect hint([3, 1], ".....") == "exact_fit ###x#"
  expect hint([1, 2, 1], "x#x....x") == "exact_fit ...##x#."
}

test "a run at an edge is finished, one edge at a time" {
  expect hint([3, 2], "#.......#") == "edge_run .##x....."
  expect hint([3, 2], ".......#x") == "edge_run .....x#.."
}

test "overlap takes one run at a time" {
  expect hint([4, 3], "..........") == "overlap ..##......"
  expect hint([4, 3], "..##......") == "overlap .......#.."
}

test "the longest run that's left is closed at both ends" {
  expect hint([3, 1, 2, 1], "###x....##....") == "longest_run .......x..x..."
}

test "a gap that no run fits is crossed out, one gap at a time" {
  expect hint([3], "..x......x.") == "small_gap xx........."
}

test "a shaded cell near an edge is extended inward" {
  expect hint([4], ".#........") == "near_edge ..##......"
  expect hint([1, 4], "...........#.x") == "near_edge .........##..."
}

test "blocks that would be too long together are kept apart" {
  expect hint([2, 2], "...#.#...") == "keep_apart ....x...."
}

test "marks that hem a run in show where it must be, and where none can be" {
  expect hint([4], "....#.#....") == "squeezed_run .....#....."
  expect hint([3], "....#.....") == "out_of_reach xx........"
  expect hint([2, 2], ".#.....#.") == "out_of_reach ...xxx..."
}

test "a trial settles one cell" { expect hint([1, 2], "..#...") == "trial .x...." }

test "a run that's ticked off no longer counts as the shortest or the longest" {
  expect hint([1, 2], "#x.x....") == "small_gap ..x....."
  expect hint([3, 2, 2], "###x...#.#...") == "keep_apart ........x...."
}

test "a line's step is the one that the tutor picks" {
  var rng = random.new(5)
  for _ in 0..2000 {
    line = samples.random_line(edit rng, rng.between(1, 16), 0.3)
    cells = solver.solve(line) else panic("the line contradicts its clue")
    expect easiest(line, cells) == tutor.easiest_step(line)
  }
}
