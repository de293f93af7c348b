import ./device { pack, puzzle_of }

// Returns what follows the magic, the id and the version.
fn ask(picture: Str, marks: Str, detail: u8) -> List<u8> {
  bytes = to(pack(puzzle_of(picture, marks), detail)) else panic("there was no reply")
  expect bytes[..9] == concat(["OGH!abcd", [1]])
  copy bytes[9..]
}

test "a contradiction names its line, and gives the fault only if asked" {
  expect ask("x# #x", ".# .#", 0) == [1, 1, 1]
  expect ask("x# #x", ".# .#", each(1, 2)) == [1, 1, 1, 1, 0]
}

test "a solved or stuck puzzle gets just a status" {
  detail: u8 = each(0, 1, 2)
  expect ask("#x x#", "#. .#", detail) == [2]
  expect ask("#x x#", ".. ..", detail) == [3]
}

test "a nudge is the same whether the cell is to be shaded or crossed" {
  expect ask("#x x#", ".x ..", 0) == [0, 0, 0]
  expect ask("x# #x", ".# ..", 0) == [0, 0, 0]
}

test "only the fullest hint lists cells" {
  expect ask("x#", "x.", 1) == [0, 0, 0, 3, 0]
  expect ask("x#", "x.", 2) == [0, 0, 0, 3, 1, 1, 1]
}
