import random
import ./device { new_puzzle, pack, puzzle_of }

// `fields` starts at the version.
fn padded(fields: [u8]) -> List<u8> {
  var bytes = concat(["OGH?abcd", fields])
  bytes.grow_to(512, 0)
  bytes
}

test "a request is read field by field" {
  header: List<u8> = [1, 2, 5, 2]
  rows: List<u8> = [2, 2, 1, 1, 1]
  columns: List<u8> = [1, 2, 1, 1, 0, 0, 1, 1]
  marks: List<u8> = [0b01_00_10_00, 0b01_000000, 0b00_10_00_00, 0b10_000000]
  expect decode(padded(header + rows + columns + marks))
    == Request { detail: :unchecked(:cells), puzzle: puzzle_of("##xx# #xxxx", "#.x.# .x..x") }
}

test "a puzzle of any shape reads back as it was packed" {
  width = each(1, 3, 4, 5, 100)
  height = each(1, 2, 100)
  var rng = random.new(7)
  picture = List.filled_by(height, _ => List.filled_by(width, _ => Mark.all[rng.below(3)]))
  puzzle = Puzzle { ..new_puzzle(picture), marks: picture }
  expect decode(pack(puzzle, 0)) == Request { detail: :unchecked(:nudge), puzzle }
}

test "adding 128 to a detail asks for a check, and changes nothing else" {
  (code, detail) = each(
    (u8(128), Detail.checked(:nudge)),
    (u8(129), Detail.checked(:explanation)),
    (u8(130), Detail.checked(:cells)),
    (u8(131), Detail.all_mistakes),
  )
  puzzle = puzzle_of("#x", "#.")
  expect decode(pack(puzzle, code)) == Request { detail, puzzle }
  expect decode(padded([1, code, 1, 1])[..511]) fails :not_padded
  expect decode(padded([1, code, 101, 1])) fails :bad_size
  expect decode(padded([1, code, 3, 1, 1, 4])) fails :bad_clue
}

expect decode(padded([2, 0, 1, 1])) fails :unknown_version
expect decode(padded([1, 0, 1, 1])[..511]) fails :not_padded
expect decode(padded([1, 3, 1, 1])) fails :unknown_detail
expect decode(padded([1, 3, 0, 0])) fails :unknown_detail
expect decode(padded([1, 0, each(0, 101), 1])) fails :bad_size
expect decode(padded([1, 0, 1, each(0, 101)])) fails :bad_size
expect decode(padded([1, 0, 3, 1, 1, each(0, 4, 255)])) fails :bad_clue
expect decode(padded([1, 0, 3, 1, 2, 2, 1])) fails :bad_clue
expect decode(padded([1, 0, 3, 1, 1, 2, 1, 2])) fails :bad_clue
expect decode(padded([1, 0, 1, 1, 0, 0, 0b11_000000])) fails :bad_mark
expect decode(padded([1, 0, 100, 100])) fails :cut_short
expect decode(padded([1, 0, 1, 1, 0, 0, 0b00_010000])) fails :bad_padding
expect decode(padded([1, 0, 1, 1, 0, 0, 0, 1])) fails :bad_padding

test "a datagram that ends just where a clue should begin is cut short" {
  var fields: List<u8> = [1, 0, 100, 100]
  for _ in 0..125 { fields.extend([3, 1, 1, 1]) }
  expect decode(padded(fields)) fails :cut_short
}
