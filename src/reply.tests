import ./device { marks_of, pack, puzzle_of, with_clues }
import ./line { Length }
import ./puzzle { Puzzle }

// Returns what follows the magic, the id and the version.
fn send(puzzle: Puzzle, detail: u8) -> List<u8> {
  bytes = to(pack(puzzle, detail)) else panic("there was no reply")
  expect bytes[..9] == concat(["OGH!abcd", [1]])
  copy bytes[9..]
}

fn ask(picture: Str, marks: Str, detail: u8) -> List<u8> { send(puzzle_of(picture, marks), detail) }

test "a contradiction names its line, and gives the fault only if asked" {
  expect ask("x# #x", ".# .#", 0) == [1, 1, 1]
  expect ask("x# #x", ".# .#", each(1, 2))
    == concat([[1, 1, 1, 1, 0], "You've shaded 2 cells, but the clue asks for 1."])
}

test "a solved or stuck puzzle gets just a status" {
  detail: u8 = each(0, 1, 2)
  expect ask("#x x#", "#. .#", detail) == [2]
  expect ask("#x x#", ".. ..", detail) == [3]
}

test "a nudge is the same whether the cell is to be shaded or crossed" {
  expect ask("#x x#", ".x ..", 0) == [0, 0, 0]
  expect ask("x# #x", ".# ..", 0) == [0, 0, 0]
}

test "each level of detail adds to the same step, and only the fullest lists cells" {
  text = "The clue asks for 1 cell, and you've shaded that many. Nothing else can be shaded."
  (picture, marks) = ("#xx x#x xx#", "... .#. ...")
  expect ask(picture, marks, 0) == [0, 0, 1]
  expect ask(picture, marks, 1) == concat([[0, 0, 1, 2, 0], text])
  expect ask(picture, marks, 2) == concat([[0, 0, 1, 2, 2], [0, 2], [2, 2], text])
}

// Asks about a grid that has this line as its top row, and nothing to be found in any other.
// Returns the reply's status and code, and draws the row with any revealed cells filled in.
fn ask_about(clue: [Length], drawing: Str) -> (u8, u8, Text) {
  (crossed, unmarked) = ("x".repeat(drawing.size), ".".repeat(drawing.size))
  puzzle = Puzzle {
    row_clues: [clue, [], [1], [1]],
    column_clues: drawing.bytes.map(
      mark => List.filled<Length>(if mark == '#' { 2 } else { 1 }, 1)
    ),
    marks: [marks_of(drawing), marks_of(crossed), marks_of(unmarked), marks_of(unmarked)],
  }

  bytes = to(pack(puzzle, 2)) else panic("there was no reply")
  expect bytes[10..12] == [0, 0]
  var after = copy drawing.bytes
  for cell in bytes[14..14 + 2 * Int(bytes[13])].chunks(2) { after[cell[0]] = ".#x"[cell[1]] }
  (bytes[9], bytes[12], after.utf8_lossy())
}

test "each technique has the code and the example that PROTOCOL.md gives it" {
  expect ask_about([], ".x.") == (0, 1, "xxx")
  expect ask_about([2, 1], ".##..#.") == (0, 2, "x##xx#x")
  expect ask_about([3, 1], ".....") == (0, 3, "###x#")
  expect ask_about([2, 1], "..xx.") == (0, 4, "##xx#")
  expect ask_about([3, 2], "#.......#") == (0, 5, "###x....#")
  expect ask_about([4, 3], "..........") == (0, 6, "..##......")
  expect ask_about([2, 1], "....##....") == (0, 7, "...x##x...")
  expect ask_about([3], "..x......x.") == (0, 8, "xxx......x.")
  expect ask_about([4], ".#........") == (0, 9, ".###......")
  expect ask_about([2, 2], "...#.#...") == (0, 10, "...#x#...")
  expect ask_about([4], "....#.#....") == (0, 11, "....###....")
  expect ask_about([3], "....#.....") == (0, 12, "xx..#.....")
  expect ask_about([1, 2], "..#...") == (0, 13, ".x#...")
}

test "each fault has the code that PROTOCOL.md gives it, and reveals nothing" {
  expect ask_about([1], "#.#") == (1, 1, "#.#")
  expect ask_about([2], "x.x") == (1, 2, "x.x")
  expect ask_about([2, 1], ".###..") == (1, 3, ".###..")
  expect ask_about([3], "..x..") == (1, 4, "..x..")
}

test "a column's cells are named by their rows, and a row's by their columns" {
  expect ask("#x #x x#", ".. .. ..", 1).contains("rows 1 to 3")
  expect ask("##x xx#", "... ...", 1).contains("columns 1 to 3")
  expect ask("#x x# #x", "#. #. ..", 1).contains("The shading in rows 1 to 2")
  expect ask("#x# x#x", "##. ...", 1).contains("The shading in columns 1 to 2")
}

const tee = "### x#x x#x"

const one_is_shaded =
  "The clue asks for 1 cell, and you've shaded that many. Nothing else can be shaded."

test "a check reports a wrong mark that an unchecked hint builds on" {
  (marks, text) = ("... #.. ...", "This row has 1 wrong mark, of 1 in the grid.")
  expect ask(tee, marks, 128) == [5]
  expect ask(tee, marks, 129) == concat([[5, 0, 1, 1, 0], text])
  expect ask(tee, marks, 130) == concat([[5, 0, 1, 1, 1], [0, 2], text])
  expect ask(tee, marks, 2) == concat([[0, 0, 1, 2, 2], [1, 2], [2, 2], one_is_shaded])
}

test "a check lists the topmost row's wrong marks, and counts the grid's" {
  puzzle = with_clues([[3], [2], [], [1]], [[1, 1], [2], [1], [1]], ".... x..# .... .#..")
  expect send(puzzle, 130)
    == concat([[5, 0, 1, 2, 2], [0, 1], [3, 2], "This row has 2 wrong marks, of 3 in the grid."])
}

test "a check puts a contradiction first, and lists just that line's wrong marks" {
  (marks, text) = ("... #x. ..#", "The clue asks for 3 cells, but your crosses leave 2.")
  expect ask(tee, marks, 128) == [1, 1, 1]
  expect ask(tee, marks, 129) == concat([[1, 1, 1, 2, 0], text])
  expect ask(tee, marks, 130) == concat([[1, 1, 1, 2, 1], [1, 1], text])
}

test "a check that finds nothing changes nothing" {
  level: u8 = each(0, 1, 2)
  expect ask(tee, "... ... ...", 128 + level) == ask(tee, "... ... ...", level)
  expect ask(tee, "### .#. .#.", 128 + level) == [2]
}

expect ask(tee, "... ... ...", each(3, 127, 131, 255)) == [4, 3]

test "of two pictures, neither is blamed" {
  expect ask("#x x#", "#. ..", 130) == concat([[0, 0, 0, 2, 1], [1, 2], one_is_shaded])
  expect ask("#x x#", ".# ..", 130) == concat([[0, 0, 0, 2, 1], [0, 2], one_is_shaded])
  expect ask("#x x#", ".. ..", 130) == [3]
}

test "a slip on a cell that isn't settled can be a dead end" {
  rows: List<List<Length>> = [[1], [1, 1], [1, 1], [2]]
  columns: List<List<Length>> = [[1, 1], [2], [1], [2]]
  expect send(with_clues(rows, columns, "#... .... .... ...."), each(128, 129, 130)) == [6]
  expect send(with_clues(rows, columns, "..#. .... .... ...."), 130)
    == concat([[0, 0, 0, 2, 3], [0, 2], [1, 2], [3, 2], one_is_shaded])
}

test "clues that clash are reported after a contradiction, and settle nothing" {
  expect send(with_clues([[2], []], [[2], []], ".. .."), each(128, 129, 130)) == [7]
  expect send(with_clues([[2], []], [[2], []], ".. #."), 130)
    == concat([[1, 0, 1, 1, 0], "You've shaded 1 cell, but the clue asks for 0."])
}

test "clues clash if their totals differ, though no line shows it" {
  puzzle = with_clues([[1], [1], [1]], [[1], [1]], ".. .. ..")
  expect send(puzzle, 128) == [7] and send(puzzle, 0) == [3]

  // But for the totals, the bottom row would be settled.
  expect send(with_clues([[1], [1], [1], []], [[1], [1]], ".. .. .. #."), 130)
    == concat([[1, 0, 3, 1, 0], "You've shaded 1 cell, but the clue asks for 0."])
}
