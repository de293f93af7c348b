// Reads a request from its datagram.

part proofs/request

import cursor { Cursor }
import ./line { Length, Mark, fits, max_size, room_needed }
import ./puzzle { Puzzle }

const magic = "OGH?"
const id_size = 4
pub const version: u8 = 1

// The magic, the id, the version, the detail, the width and the height.
const header_size = 12

// A sender's address can be forged. Requests are padded to a size that any reply can be kept
// within, so a forger can't make the server send a victim more than the forger sent.
pub const min_size = 512

pub table Refusal | code: u8 {
  unknown_version | 1
  not_padded      | 2
  unknown_detail  | 3
  bad_size        | 4
  bad_clue        | 5
  bad_mark        | 6
  cut_short       | 7
  bad_padding     | 8
}

// How much the player wants to be told.
pub type Level = nudge | explanation | cells

// A level may come with a check of the marks. `all_mistakes` is a check at the fullest level, which
// lists the wrong marks of the whole grid.
pub type Detail = unchecked(Level) | checked(Level) | all_mistakes

pub fn Detail.level(self) -> Level {
  match self {
    :unchecked(level) | :checked(level) => level
    :all_mistakes => :cells
  }
}

table detail_of(code: u8) -> Detail? {
  0    => :unchecked(:nudge)
  1    => :unchecked(:explanation)
  2    => :unchecked(:cells)
  128  => :checked(:nudge)
  129  => :checked(:explanation)
  130  => :checked(:cells)
  131  => :all_mistakes
  else => none
}

pub data Request { detail: Detail, puzzle: Puzzle }

// A claim about every Request only covers the grids that one can hold. That has to be all that the
// protocol allows.
claim max_size == 100

// Returns the id that the reply has to repeat, or none if the datagram isn't a request at all.
pub fn id_of(datagram: [u8]) -> u32? {
  if datagram.size < header_size or not datagram.starts_with(magic) { return none }
  datagram.be32(magic.size)
}

pub fn decode(datagram: [u8]) -> Request fails Refusal {
  claim never panics
  claim if succeeds { datagram.size >= min_size and result.puzzle.clues_fit() }

  // What's read is what was sent.
  claim if succeeds { spells(datagram, result) }

  // A request that keeps to the protocol is never refused.
  claim every asked: Request {
    if spells(datagram, asked) { succeeds and result == asked }
  }

  var input = cursor.new(datagram)
  _ = next_bytes(edit input, magic.size + id_size)
  if next_byte(edit input) != version { fail :unknown_version }
  if datagram.size < min_size { fail :not_padded }

  detail = detail_of(next_byte(edit input)) else fail :unknown_detail
  Request { detail, puzzle: read_puzzle(edit input) }
}

fn read_puzzle(edit input: Cursor) -> Puzzle fails Refusal {
  claim if succeeds { spells_puzzle(old input.rest, result) }
  claim every sent: Puzzle {
    if spells_puzzle(old input.rest, sent) { succeeds and result == sent }
  }

  width = Length.of(next_byte(edit input)) else fail :bad_size
  height = Length.of(next_byte(edit input)) else fail :bad_size
  row_clues = read_clues(edit input, height, width)
  column_clues = read_clues(edit input, width, height)
  marks = read_rows(edit input, height, width)
  if input.rest.any(byte => byte != 0) { fail :bad_padding }

  // allow(slow-guard): It compares one size for each row.
  Puzzle { row_clues, column_clues, marks }
}

fn read_clues(edit input: Cursor, count: Length, line_size: Length) -> List<List<Length>>
    fails Refusal {
  claim if succeeds {
    result.size == count
      and all_fit(result, line_size)
      and old input.rest == result.flat_map(clue_bytes) + input.rest
  }

  claim every sent: List<List<Length>> {
    if begins_with_clues(old input.rest, sent, count, line_size) { succeeds and result == sent }
  }

  var found = List<List<Length>>()
  for done in 0..count {
    invariant found.size == done and all_fit(found, line_size)
    invariant old input.rest == found.flat_map(clue_bytes) + input.rest
    invariant every sent: List<List<Length>> {
      if begins_with_clues(old input.rest, sent, count, line_size) { found == sent[..done] }
    }

    found.push(read_clue(edit input, line_size))
  }

  found
}

fn read_clue(edit input: Cursor, line_size: Length) -> List<Length> fails Refusal {
  claim if succeeds {
    fits(result, line_size) and old input.rest == clue_bytes(result) + input.rest
  }

  claim every sent: List<Length> {
    if fits(sent, line_size) and (old input.rest).starts_with(clue_bytes(sent)) {
      succeeds and result == sent
    }
  }

  run_count = next_byte(edit input)
  var clue = List<Length>()
  for byte in next_bytes(edit input, run_count) { clue.push(Length.of(byte) else fail :bad_clue) }
  if room_needed(clue) > line_size { fail :bad_clue }
  clue
}

fn read_rows(edit input: Cursor, count: Length, width: Length) -> List<List<Mark>> fails Refusal {
  claim if succeeds {
    result.size == count
      and result.all(row => row.size == width)
      and old input.rest == result.flat_map(row_bytes) + input.rest
  }

  claim every sent: List<List<Mark>> {
    if begins_with_rows(old input.rest, sent, count, width) { succeeds and result == sent }
  }

  var found = List<List<Mark>>()
  for done in 0..count {
    invariant found.size == done and found.all(row => row.size == width)
    invariant old input.rest == found.flat_map(row_bytes) + input.rest
    invariant every sent: List<List<Mark>> {
      if begins_with_rows(old input.rest, sent, count, width) { found == sent[..done] }
    }

    found.push(read_row(edit input, width))
  }

  found
}

// A byte holds four marks, with the leftmost in its two highest bits.
fn read_row(edit input: Cursor, width: Length) -> List<Mark> fails Refusal {
  claim if succeeds {
    result.size == width and old input.rest == row_bytes(result) + input.rest
  }

  claim every sent: List<Mark> {
    if sent.size == width and (old input.rest).starts_with(row_bytes(sent)) {
      succeeds and result == sent
    }
  }

  bytes = next_bytes(edit input, width.ceil_div(4))
  var marks = List<Mark>()
  for at in 0..4 * bytes.size {
    invariant marks.size == min(at, width)
    invariant every done in 0..at { mark_bits(marks, done) == two_bits(bytes, done) }

    code = two_bits(bytes, at)
    if at < width {
      marks.push(Mark.all.first_where(each => each.code == code) else fail :bad_mark)
    } else if code != 0 {
      fail :bad_padding
    }
  }

  prove every index in 0..bytes.size { bytes[index] == four_marks(marks, 4 * index) } by {
    byte_is_its_bits(bytes, index)
  }

  marks
}

inline fn two_bits(bytes: [u8], at: Size) -> u8 {
  require at < 4 * bytes.size

  (bytes[at / 4] >> (6 - 2 * (at % 4))) & 3
}

fn next_byte(edit input: Cursor) -> u8 fails Refusal {
  input.u8() catch _ { fail :cut_short }
}

fn next_bytes(edit input: Cursor, count: Int) -> [u8] fails Refusal {
  input.bytes(count) catch _ { fail :cut_short }
}

// How a device packs a request, as PROTOCOL.md gives it. The magic and the id are left to `id_of`.
pub spec fn spells(datagram: [u8], asked: Request) -> Bool {
  datagram.size >= 512
    and datagram[8] == 1
    and datagram[9] == detail_code(asked.detail)
    and spells_puzzle(datagram[10..], asked.puzzle)
}

spec fn detail_code(detail: Detail) -> Int {
  match detail {
    :unchecked(level) => level_code(level)
    :checked(level) => 128 + level_code(level)
    :all_mistakes => 131
  }
}

spec fn level_code(level: Level) -> Int {
  match level {
    :nudge => 0
    :explanation => 1
    :cells => 2
  }
}

spec fn spells_puzzle(bytes: [u8], puzzle: Puzzle) -> Bool {
  (width, height) = (puzzle.column_clues.size, puzzle.row_clues.size)
  packed = [u8.wrap(width), u8.wrap(height)]
    + puzzle.row_clues.flat_map(clue_bytes)
    + puzzle.column_clues.flat_map(clue_bytes)
    + puzzle.marks.flat_map(row_bytes)
  1 <= width <= 100
    and 1 <= height <= 100
    and all_fit(puzzle.row_clues, width)
    and all_fit(puzzle.column_clues, height)
    and bytes.starts_with(packed)
    and every byte in bytes[packed.size..] { byte == 0 }
}

spec fn all_fit(clues: [List<Length>], size: Int) -> Bool {
  every clue in clues { fits(clue, size) }
}

spec fn clue_bytes(clue: List<Length>) -> List<u8> {
  [u8.wrap(clue.size)] + clue.map(run => u8(run))
}

spec fn row_bytes(row: List<Mark>) -> List<u8> {
  range_list(0, (row.size + 3) / 4).map(index => u8(four_marks(row, 4 * index)))
}

spec fn four_marks(row: [Mark], at: Int) -> Int {
  64 * mark_bits(row, at)
    + 16 * mark_bits(row, at + 1)
    + 4 * mark_bits(row, at + 2)
    + mark_bits(row, at + 3)
}

spec fn mark_bits(row: [Mark], at: Int) -> Int {
  match row.get(at) {
    some(:shaded) => 1
    some(:crossed) => 2
    some(:unknown) | none => 0
  }
}
