import ./device { pack, puzzle_of }

// Returns what follows the magic, the id and the version.
fn ask(picture: Str, marks: Str, detail: u8) -> List<u8> {
  bytes = to(pack(puzzle_of(picture, marks), detail)) else panic("there was no reply")
  expect bytes[..9] == concat(["OGH!abcd", [1]])
  copy bytes[9..]
}

test "a contradiction names its line, and gives the fault only if asked" {
  expect ask("x# #x", ".# .#", 0) == [1, 1, 1]
  expect ask("x# #x", ".# .#", each(1, 2))
    == concat([[1, 1, 1, 1, 0], "You've shaded 2 cells, but the clue asks for 1."])
}

test "a solved or stuck puzzle gets just a status" {
  detail: u8 = each(0, 1, 2)
  expect ask("#x x#", "#. .#", detail) == [2]
  expect ask("#x x#", ".. ..", detail) == [3]
}

test "a nudge is the same whether the cell is to be shaded or crossed" {
  expect ask("#x x#", ".x ..", 0) == [0, 0, 0]
  expect ask("x# #x", ".# ..", 0) == [0, 0, 0]
}

test "each level of detail adds to the same step, and only the fullest lists cells" {
  text = "The clue asks for 1 cell, and you've shaded that many. Nothing else can be shaded."
  (picture, marks) = ("#xx x#x xx#", "... .#. ...")
  expect ask(picture, marks, 0) == [0, 0, 1]
  expect ask(picture, marks, 1) == concat([[0, 0, 1, 2, 0], text])
  expect ask(picture, marks, 2) == concat([[0, 0, 1, 2, 2], [0, 2], [2, 2], text])
}
