// Sends whole datagrams and reads the bytes that come back. The tests are grouped by what the reply
// says.
import random
import ./device { marks_of, new_puzzle, pack, puzzle_of, with_clues }
import ./line { Length, Mark, Value }
import ./model
import ./samples { tee }
import ./puzzle { Puzzle }
import ./tutor

const one_is_shaded =
  "The clue asks for 1 cell, and you've shaded that many. Nothing else can be shaded."

const two_are_shaded = "You've shaded 2 cells, but the clue asks for 1."
const crosses_leave_two = "The clue asks for 3 cells, but your crosses leave 2."
const one_wrong_of_one = "This row has 1 wrong mark, of 1 in the grid."
const two_wrong_of_three = "This row has 2 wrong marks, of 3 in the grid."

fn warning(count: Int) -> Text { " The check couldn't confirm {count} of your marks." }

// Row 1 has two of them and row 3 has the other, but no line contradicts its clue.
const three_wrong_marks =
  with_clues([[3], [2], [], [1]], [[1, 1], [2], [1], [1]], ".... x..# .... .#..")

// It has one picture, but no cell is settled. Shading the top left cell is a dead end.
fn unsettled(marks: Str) -> Puzzle {
  with_clues([[1], [1, 1], [1, 1], [2]], [[1, 1], [2], [1], [2]], marks)
}

const dead_end = unsettled("#... .... .... ....")

// The two columns on the right are settled, and the two on the left aren't.
fn half_settled(marks: Str) -> Puzzle { with_clues([[1, 1], [1, 1]], [[1], [1], [], [2]], marks) }

// The totals agree, but the top row needs a cell of the empty column.
fn clashing(marks: Str) -> Puzzle { with_clues([[2], []], [[2], []], marks) }

// The rows ask for one more cell than the columns do.
fn unequal_totals(marks: Str) -> Puzzle { with_clues([[1], [1], [1]], [[1], [1]], marks) }

// Returns what follows the magic, the id and the version.
fn reply_to(datagram: [u8]) -> List<u8> {
  bytes = to(datagram) else panic("there was no reply")
  expect bytes[..9] == concat(["OGH!abcd", [1]])
  copy bytes[9..]
}

fn send(puzzle: Puzzle, detail: u8, padded_to: Size = 512) -> List<u8> {
  var datagram = pack(puzzle, detail)
  datagram.grow_to(padded_to, 0)
  reply_to(datagram)
}

fn ask(picture: Str, marks: Str, detail: u8) -> List<u8> { send(puzzle_of(picture, marks), detail) }

// Asks about a grid that has this line as its top row, and nothing to be found in any other.
// Returns the reply's status and code, and draws the row with any revealed cells filled in.
fn ask_about(clue: [Length], drawing: Str) -> (u8, u8, Text) {
  (crossed, unmarked) = ("x".repeat(drawing.size), ".".repeat(drawing.size))
  puzzle = Puzzle {
    row_clues: [clue, [], [1], [1]],
    column_clues: drawing.bytes.map(
      mark => List.filled<Length>(if mark == '#' { 2 } else { 1 }, 1)
    ),
    marks: [marks_of(drawing), marks_of(crossed), marks_of(unmarked), marks_of(unmarked)],
  }

  bytes = to(pack(puzzle, 2)) else panic("there was no reply")
  expect bytes[10..12] == [0, 0]
  var after = copy drawing.bytes
  for cell in bytes[14..14 + 2 * Int(bytes[13])].chunks(2) { after[cell[0]] = ".#x"[cell[1]] }
  (bytes[9], bytes[12], after.utf8_lossy())
}

fn with_byte(take datagram: List<u8>, at: Size, byte: u8) -> List<u8> {
  datagram[at] = byte
  datagram
}

// Returns the cells that a reply lists.
fn cells_in(reply: [u8]) -> List<Reveal> {
  reply[5..5 + 2 * Int(reply[4])].chunks(2).map(cell => {
    Reveal { at: cell[0], value: [Value.shaded, Value.blank][cell[1] - 1] }
  })
}

// Whether the picture has each of the reply's cells, in the line that the reply names.
fn agrees(reply: [u8], picture: [List<Mark>]) -> Bool {
  line = if reply[1] == 0 { picture[reply[2]] } else { picture.map(row => row[reply[2]]) }
  cells_in(reply).all(cell => line[cell.at] == cell.value.mark)
}

fn bytes_of(mistakes: [Mistake]) -> List<u8> {
  var bytes: List<u8> = [u8(mistakes.size / 256), u8(mistakes.size % 256)]
  for cell in mistakes {
    bytes.extend([u8(cell.row), u8(cell.column), if cell.value is :shaded { 1 } else { 2 }])
  }

  bytes
}

// Returns the reply at 130, with these marks in place of its list.
fn with_list(puzzle: Puzzle, mistakes: [Mistake]) -> List<u8> {
  at_130 = send(puzzle, 130)
  concat([at_130[..4], bytes_of(mistakes), at_130[5 + 2 * Int(at_130[4])..]])
}

// A blank picture of 20 by 20, in which the player has shaded the first `count` cells.
fn blank_picture_with_slips(count: Int) -> (Puzzle, List<Mistake>) {
  var puzzle = new_puzzle(List.filled(20, List.filled(20, Mark.crossed)))
  slips = List.filled_by(count, at => Mistake { row: at / 20, column: at % 20, value: :blank })
  for slip in slips { puzzle.marks[slip.row][slip.column] = :shaded }
  (puzzle, slips)
}

// Refusals.

expect ask(tee, "... ... ...", each(3, 127, 132, 255)) == [4, 3]

test "of two reasons to refuse, the version comes before the padding, and that before the detail" {
  expect reply_to(concat(["OGH?abcd", [2, 0, 1, 1]])) == [4, 1]
  expect reply_to(concat(["OGH?abcd", [1, 3, 1, 1]])) == [4, 2]
  expect reply_to(concat(["OGH?abcd", [1, 132, 0, 0], List.filled(500, u8(0))])) == [4, 3]
}

test "a refusal comes before a clash" {
  datagram = pack(with_clues([[1]], [[]], "."), 131)
  expect reply_to(datagram) == [7]

  // The only mark follows the header's 12 bytes and the clues' 3.
  expect reply_to(with_byte(datagram, 15, 0b11_000000)) == [4, 6]
  expect reply_to(with_byte(datagram, 511, 1)) == [4, 8]
}

// Hints.

test "a nudge is the same whether the cell is to be shaded or crossed" {
  expect ask("#x x#", ".x ..", 0) == [0, 0, 0]
  expect ask("x# #x", ".# ..", 0) == [0, 0, 0]
}

test "each level of detail adds to the same step, and only the fullest lists cells" {
  (picture, marks) = ("#xx x#x xx#", "... .#. ...")
  expect ask(picture, marks, 0) == [0, 0, 1]
  expect ask(picture, marks, 1) == concat([[0, 0, 1, 2, 0], one_is_shaded])
  expect ask(picture, marks, 2) == concat([[0, 0, 1, 2, 2], [0, 2], [2, 2], one_is_shaded])
}

test "each technique has the code and the example that PROTOCOL.md gives it" {
  expect ask_about([], ".x.") == (0, 1, "xxx")
  expect ask_about([2, 1], ".##..#.") == (0, 2, "x##xx#x")
  expect ask_about([3, 1], ".....") == (0, 3, "###x#")
  expect ask_about([2, 1], "..xx.") == (0, 4, "##xx#")
  expect ask_about([3, 2], "#.......#") == (0, 5, "###x....#")
  expect ask_about([4, 3], "..........") == (0, 6, "..##......")
  expect ask_about([2, 1], "....##....") == (0, 7, "...x##x...")
  expect ask_about([3], "..x......x.") == (0, 8, "xxx......x.")
  expect ask_about([4], ".#........") == (0, 9, ".###......")
  expect ask_about([2, 2], "...#.#...") == (0, 10, "...#x#...")
  expect ask_about([4], "....#.#....") == (0, 11, "....###....")
  expect ask_about([3], "....#.....") == (0, 12, "xx..#.....")
  expect ask_about([1, 2], "..#...") == (0, 13, ".x#...")
}

test "a check that finds nothing changes nothing" {
  level: u8 = each(0, 1, 2)
  expect ask(tee, "... ... ...", 128 + level) == ask(tee, "... ... ...", level)
  expect ask(tee, "### .#. .#.", 128 + level) == [2]
}

test "of two pictures, neither is blamed" {
  text = one_is_shaded + warning(1)
  expect ask("#x x#", "#. ..", 130) == concat([[0, 0, 0, 2, 1], [1, 2], text])
  expect ask("#x x#", ".# ..", 130) == concat([[0, 0, 0, 2, 1], [0, 2], text])
  expect ask("#x x#", ".. ..", 130) == [3]
}

// The English.

test "a column's cells are named by their rows, and a row's by their columns" {
  expect ask("#x #x x#", ".. .. ..", 1).contains("rows 1 to 3")
  expect ask("##x xx#", "... ...", 1).contains("columns 1 to 3")
  expect ask("#x x# #x", "#. #. ..", 1).contains("The shading in rows 1 to 2")
  expect ask("#x# x#x", "##. ...", 1).contains("The shading in columns 1 to 2")
}

test "the shortest run is that of a named part, which may include a run that's finished" {
  columns: List<List<Length>> = [[1], [2], [1], [1], [2], [1], [1], [1]]
  text = "The shortest run that belongs in columns 1 to 8 needs 2 cells, so none fits in column 8."
  expect send(with_clues([[3, 2], [1, 2, 2]], columns, ".##x##x. .#x##x#."), 2)
    == concat([[0, 0, 0, 8, 1], [7, 2], text])
}

test "that part leaves out the ends that are ticked off" {
  rows: List<List<Length>> = [[1], [], [1], [1], [1], [2], [1]]
  text = "The shortest run that belongs in rows 3 to 7 needs 3 cells, so none fits in row 3."
  expect send(with_clues(rows, [[2, 1], [1, 3]], "x# xx .. #x x# ## .."), each(2, 130))
    == concat([[0, 1, 1, 8, 1], [2, 2], text])
}

test "the longest run is that of a named part too" {
  rows: List<List<Length>> = [[1, 3, 1], [1, 1, 2], [1, 2, 1, 1, 1]]
  columns: List<List<Length>> = [[1], [2], [], [1], [1, 1], [1], [1, 1], [1], [1], [2], [2]]
  text = "Joining up the shading in columns 7 to 9 would make a run of 3, but the longest that "
    + "belongs in columns 1 to 11 is 2."
  expect send(with_clues(rows, columns, "..xx#.#.x.. x#xxx.x.x## ..x##x#.#.."), 2)
    == concat([[0, 0, 2, 10, 1], [7, 2], text])
}

// Warnings.

test "a checked hint that may build on a slip says so, unless it's a nudge" {
  rows: List<List<Length>> = [[1, 1], [2], [2], [2]]
  puzzle = with_clues(rows, [[1], [1], [1, 1], [1, 1], [2]], "#.... ..... ..... .....")
  step = concat([[0, 1, 0, 2, 3], [1, 2], [2, 2], [3, 2], one_is_shaded])
  expect send(puzzle, 2) == step
  expect send(puzzle, 128) == [0, 1, 0]
  expect send(puzzle, each(130, 131)) == concat([step, warning(1)])
  expect send(puzzle, 129) == concat([[0, 1, 0, 2, 0], one_is_shaded, warning(1)])
}

test "the warning counts the whole grid's shading and crosses, on cells that aren't settled" {
  text = "The clue has no runs, so there's nothing to shade in this column."
  step = concat([[0, 1, 2, 1, 1], [0, 2], text])
  expect send(half_settled("...# ..x."), 130) == step
  expect send(half_settled("#x.# ..x."), 130) == concat([step, warning(2)])
}

test "a step that both crosses and shades can have a warning" {
  puzzle = with_clues([[1], [1], [1]], [[2], [1]], ".. .. #x")
  text = "Nothing is still open below the shaded cell in row 3, so it's one end of the 1st run "
    + "(2). Count the run off from there, and close it."
  step = concat([[0, 1, 0, 5, 2], [0, 2], [1, 1], text])
  expect send(puzzle, 2) == step
  expect send(puzzle, each(130, 131)) == concat([step, warning(2)])
}

test "a check that passes adds the tutor's count of unconfirmed marks to a hint's English alone" {
  level: u8 = each(0, 1, 2)
  var rng = random.new(7)
  for _ in 0..1000 {
    puzzle = samples.random_puzzle(edit rng, 8)
    :passed(advice, count) = tutor.verdict_for(puzzle) else continue
    warns = advice is :hint(_, _) and level > 0 and count > 0
    added: Text = if warns { warning(count) } else { "" }
    expect send(puzzle, 128 + level) == concat([send(puzzle, level), added])
  }
}

test "a checked hint with no warning is right in every picture" {
  var rng = random.new(6), trusted = 0, misleading = 0
  for _ in 0..3000 {
    puzzle = samples.random_puzzle(edit rng, 5)
    reply = send(puzzle, 130)
    if reply[0] != 0 { continue }

    is_right = model.pictures(puzzle).all(picture => agrees(reply, picture))
    if not reply.contains("The check couldn't confirm") {
      expect is_right
      trusted += 1
    }

    if not is_right { misleading += 1 }
  }

  expect trusted >= 500 and misleading >= 10
}

// Solved and stuck puzzles.

test "a solved or stuck puzzle gets just a status" {
  detail: u8 = each(0, 1, 2)
  expect ask("#x x#", "#. .#", detail) == [2]
  expect ask("#x x#", ".. ..", detail) == [3]
}

test "a stuck puzzle gets no warning, though its marks are unconfirmed" {
  puzzle = with_clues([[1], [1], [1]], [[1], [1], [1]], "#xx x.. x..")
  expect send(puzzle, each(0, 1, 2, 128, 129, 130, 131)) == [3]
}

// Contradictions.

test "a contradiction names its line, and gives the fault only if asked" {
  expect ask("x# #x", ".# .#", 0) == [1, 1, 1]
  expect ask("x# #x", ".# .#", each(1, 2)) == concat([[1, 1, 1, 1, 0], two_are_shaded])
}

test "each fault has the code that PROTOCOL.md gives it, and reveals nothing" {
  expect ask_about([1], "#.#") == (1, 1, "#.#")
  expect ask_about([2], "x.x") == (1, 2, "x.x")
  expect ask_about([2, 1], ".###..") == (1, 3, ".###..")
  expect ask_about([3], "..x..") == (1, 4, "..x..")
}

test "a contradiction lists its wrong marks only at 130 and 131, each in its own way" {
  text = "The clue asks for 1 cell, but your crosses leave 0."
  expect ask("#", "x", each(0, 128)) == [1, 0, 0]
  expect ask("#", "x", each(1, 2, 129)) == concat([[1, 0, 0, 2, 0], text])
  expect ask("#", "x", 130) == concat([[1, 0, 0, 2, 1], [0, 1], text])
  expect ask("#", "x", 131) == concat([[1, 0, 0, 2, 0, 1], [0, 0, 1], text])
}

test "a check puts a contradiction before wrong marks, and lists just that line's" {
  marks = "... #x. ..#"
  expect ask(tee, marks, 128) == [1, 1, 1]
  expect ask(tee, marks, 129) == concat([[1, 1, 1, 2, 0], crosses_leave_two])
  expect ask(tee, marks, 130) == concat([[1, 1, 1, 2, 1], [1, 1], crosses_leave_two])
}

test "detail 131 lists them row by row, even when it names a column" {
  expect ask(tee, "... #x. ..#", 131)
    == concat([[1, 1, 1, 2, 0, 3], [1, 0, 2], [1, 1, 1], [2, 2, 2], crosses_leave_two])
}

test "the line that contradicts its clue may have no wrong mark, while another has one" {
  puzzle = half_settled("##.. ...x")
  text = "The shading in columns 1 to 2 is 2 cells long, but the clue's longest run is 1."
  expect send(puzzle, 130) == concat([[1, 0, 0, 3, 0], text])
  expect send(puzzle, 131) == concat([[1, 0, 0, 3, 0, 1], [1, 3, 1], text])
}

test "a column may have wrong marks of both kinds" {
  puzzle = with_clues([[1], [], [2], [1]], [[1, 1], [2]], "x. x. ## #.")
  text = "The shading in rows 3 to 4 is 2 cells long, but the clue's longest run is 1."
  expect send(puzzle, each(2, 129)) == concat([[1, 1, 0, 3, 0], text])
  expect send(puzzle, 130) == concat([[1, 1, 0, 3, 2], [0, 1], [3, 2], text])
  expect send(puzzle, 131) == concat([[1, 1, 0, 3, 0, 2], [0, 0, 1], [3, 0, 2], text])
}

test "detail 131 lists no mark on a cell that isn't settled" {
  text = "You've shaded 1 cell, but the clue asks for 0."
  expect send(half_settled("#.#. ...x"), 131)
    == concat([[1, 1, 2, 1, 0, 2], [0, 2, 2], [1, 3, 1], text])
  expect ask("#x x#", "## ..", 131) == concat([[1, 0, 0, 1, 0, 0], two_are_shaded])
}

// Wrong marks that no line shows.

test "a check reports a wrong mark that an unchecked hint builds on" {
  marks = "... #.. ..."
  expect ask(tee, marks, 128) == [5]
  expect ask(tee, marks, 129) == concat([[5, 0, 1, 1, 0], one_wrong_of_one])
  expect ask(tee, marks, 130) == concat([[5, 0, 1, 1, 1], [0, 2], one_wrong_of_one])
  expect ask(tee, marks, 2) == concat([[0, 0, 1, 2, 2], [1, 2], [2, 2], one_is_shaded])
}

test "a check lists the topmost row's wrong marks, and counts the grid's" {
  expect send(three_wrong_marks, 130)
    == concat([[5, 0, 1, 2, 2], [0, 1], [3, 2], two_wrong_of_three])
}

test "detail 131 lists the wrong marks of every row" {
  expect ask(tee, "... #.. ...", 131) == concat([[5, 0, 1, 1, 0, 1], [1, 0, 2], one_wrong_of_one])
  expect send(three_wrong_marks, 131)
    == concat([[5, 0, 1, 2, 0, 3], [1, 0, 1], [1, 3, 2], [3, 1, 2], two_wrong_of_three])
}

// Dead ends.

test "a slip on a cell that isn't settled can be a dead end" {
  expect send(dead_end, each(128, 129, 130)) == [6]
  expect send(unsettled("..#. .... .... ...."), 130)
    == concat([[0, 0, 0, 2, 3], [0, 2], [1, 2], [3, 2], one_is_shaded, warning(1)])
}

test "clues may have no picture and yet not clash, so that either mark is a dead end" {
  rows: List<List<Length>> = [[2], [1], [2], [1, 1]]
  columns: List<List<Length>> = [[1], [1, 1], [2], [1, 1]]
  detail: u8 = each(128, 129, 130, 131)
  expect send(with_clues(rows, columns, ".... .... .... ...."), detail) == [3]
  expect send(with_clues(rows, columns, "#... .... .... ...."), detail) == [6]
  expect send(with_clues(rows, columns, "x... .... .... ...."), detail) == [6]
}

// Clashes.

test "clues that clash are reported ahead of a contradiction" {
  marks = each(".. ..", ".. #.")
  expect send(clashing(marks), each(128, 129, 130, 131)) == [7]
}

test "a check doesn't blame a line of mine for a misprint, though an unchecked request does" {
  puzzle = with_clues([[1], [2]], [[1], [], [2]], ".x. .x.")
  text = "There's no way to fit the runs, in order, so that they cover every shaded cell and miss "
    + "every cross."
  expect send(puzzle, 0) == [1, 0, 1]
  expect send(puzzle, 2) == concat([[1, 0, 1, 4, 0], text])
  expect send(puzzle, each(128, 129, 130, 131)) == [7]
}

test "clues clash if their totals differ, though no line shows it" {
  puzzle = unequal_totals(".. .. ..")
  expect send(puzzle, 128) == [7] and send(puzzle, 0) == [3]

  // Each of these has a contradiction too.
  detail: u8 = each(128, 129, 130, 131)
  expect send(unequal_totals("## .. .."), detail) == [7]
  expect send(with_clues([[1], [1], [1], []], [[1], [1]], ".. .. .. #."), detail) == [7]
}

// The lists of details 130 and 131, whatever the status.

test "detail 130 lists the tutor's wrong marks for the line that it names, and counts a row's" {
  largest = each(5, 12)
  var rng = random.new(1)
  for _ in 0..1500 {
    puzzle = samples.random_puzzle(edit rng, largest)
    reply = send(puzzle, 130)
    match tutor.verdict_for(puzzle) {
      :contradiction(line, _, mistakes) => expect cells_in(reply) == tutor.along(line, mistakes)
      :wrong_marks(index, mistakes) => {
        in_row = tutor.along(LineId { axis: :row, index }, mistakes)
        expect cells_in(reply) == in_row and reply[3] == in_row.size
      }
      :clash | :dead_end | :passed(_, _) => {}
    }
  }
}

test "detail 130 gives each wrong mark the value that it has in every picture" {
  var rng = random.new(2)
  for _ in 0..2000 {
    puzzle = samples.random_puzzle(edit rng, 5)
    reply = send(puzzle, 130)
    if reply[0] is 1 | 5 {
      expect model.pictures(puzzle).all(picture => agrees(reply, picture))
    }
  }
}

test "detail 131 differs from 130 only in its list, which is the tutor's" {
  var rng = random.new(5)
  for _ in 0..1500 {
    puzzle = samples.random_puzzle(edit rng, 8)
    expect send(puzzle, 131) == match tutor.verdict_for(puzzle) {
      :contradiction(_, _, mistakes) | :wrong_marks(_, mistakes) => with_list(puzzle, mistakes)
      else => send(puzzle, 130)
    }
  }
}

test "for any other status, detail 131 gets the reply of 130" {
  text = "Only the 1st run (3) is left, and there's just room for it in columns 1 to 3."
  detail: u8 = each(130, 131)
  expect ask(tee, "... ... ...", detail) == concat([[0, 0, 0, 3, 3], [0, 1], [1, 1], [2, 1], text])
  expect ask(tee, "### .#. .#.", detail) == [2]
  expect ask("#x x#", "#. .#", detail) == [2]
  expect ask("#x x#", ".. ..", detail) == [3]
  expect send(dead_end, detail) == [6]
  expect send(clashing(".. .."), detail) == [7]
}

// Lists that are cut short.

test "a list that would outgrow its request stops at the last mark that fits" {
  // The English takes 48 bytes, so 149 marks make a reply of 510.
  (count, padded_to, listed) = each(
    (149, 512, 149),
    (150, 512, 149),
    (150, 513, 150),
    (400, 831, 256),
    (400, 1262, 399),
    (400, 1263, 400),
    (400, 65_535, 400),
  )

  (puzzle, slips) = blank_picture_with_slips(count)
  expect send(puzzle, 131, padded_to) == with_list(puzzle, slips[..listed])
}

test "512 bytes, plus 3 for each marked cell, are enough for the whole list" {
  count = each(1, 150, 400)
  (puzzle, slips) = blank_picture_with_slips(count)
  expect send(puzzle, 131, 512 + 3 * count) == with_list(puzzle, slips)
}

test "wrong marks that no line shows are cut short too, and the English still counts them all" {
  // The picture is a staircase. The slips lie above it, as many as each line's run could cover.
  picture = List.filled_by(36, row => {
    List.filled_by(36, column => if column <= row { Mark.shaded } else { Mark.crossed })
  })

  var puzzle = new_puzzle(picture), slips = List<Mistake>()
  for row in 0..36 {
    for column in row + 1..=min(2 * row + 1, (36 + row) / 2) {
      puzzle.marks[row][column] = :shaded
      slips.push(Mistake { row, column, value: :blank })
    }
  }

  text = "This row has 1 wrong mark, of 222 in the grid."
  expect send(puzzle, 131) == concat([[5, 0, 0, 1], bytes_of(slips[..150]), text])
  expect send(puzzle, 131, padded_to: 1000) == concat([[5, 0, 0, 1], bytes_of(slips), text])
}
