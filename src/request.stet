// Reads a request from its datagram.

import cursor { Cursor }
import ./line { Length, Mark, room_needed }
import ./puzzle { Puzzle }

const magic = "OGH?"
const id_size = 4
pub const version: u8 = 1

// The magic, the id, the version, the detail, the width and the height.
const header_size = 12

// A sender's address can be forged. Requests are padded to a size that no reply exceeds, so a
// forger can't make the server send a victim more than the forger sent.
pub const min_size = 512

pub table Refusal | code: u8 {
  unknown_version | 1
  not_padded      | 2
  unknown_detail  | 3
  bad_size        | 4
  bad_clue        | 5
  bad_mark        | 6
  cut_short       | 7
  bad_padding     | 8
}

// How much the player wants to be told.
pub table Detail | code: u8 {
  nudge          | 0
  explanation    | 1
  cells          | 2
}

pub data Request { detail: Detail, puzzle: Puzzle }

// Returns the id that the reply has to repeat, or none if the datagram isn't a request at all.
pub fn id_of(datagram: [u8]) -> u32? {
  if datagram.size < header_size or not datagram.starts_with(magic) { return none }
  datagram.be32(magic.size)
}

pub fn decode(datagram: [u8]) -> Request fails Refusal {
  claim if succeeds { datagram.size >= min_size }

  var input = cursor.new(datagram)
  _ = next_bytes(edit input, magic.size + id_size)
  if next_byte(edit input) != version { fail :unknown_version }
  if datagram.size < min_size { fail :not_padded }

  code = next_byte(edit input)
  detail = Detail.all.first_where(each => each.code == code) else fail :unknown_detail
  Request { detail, puzzle: read_puzzle(edit input) }
}

fn read_puzzle(edit input: Cursor) -> Puzzle fails Refusal {
  width = Length.of(next_byte(edit input)) else fail :bad_size
  height = Length.of(next_byte(edit input)) else fail :bad_size
  row_clues = List.filled_by(height, _ => read_clue(edit input, width))
  column_clues = List.filled_by(width, _ => read_clue(edit input, height))
  marks = List.filled_by(height, _ => read_row(edit input, width))
  if input.rest.any(byte => byte != 0) { fail :bad_padding }

  // allow(slow-guard): It compares one size for each row.
  Puzzle { row_clues, column_clues, marks }
}

fn read_clue(edit input: Cursor, line_size: Length) -> List<Length> fails Refusal {
  run_count = next_byte(edit input)
  var clue = List<Length>()
  for byte in next_bytes(edit input, run_count) { clue.push(Length.of(byte) else fail :bad_clue) }
  if room_needed(clue) > line_size { fail :bad_clue }
  clue
}

// A byte holds four marks, with the leftmost in its two highest bits.
fn read_row(edit input: Cursor, width: Length) -> List<Mark> fails Refusal {
  bytes = next_bytes(edit input, width.ceil_div(4))
  var marks = List<Mark>()
  for at in 0..4 * bytes.size {
    code = (bytes[at / 4] >> (6 - 2 * (at % 4))) & 3
    if at < width {
      marks.push(Mark.all.first_where(each => each.code == code) else fail :bad_mark)
    } else if code != 0 {
      fail :bad_padding
    }
  }

  marks
}

fn next_byte(edit input: Cursor) -> u8 fails Refusal {
  input.u8() catch _ { fail :cut_short }
}

fn next_bytes(edit input: Cursor, count: Int) -> [u8] fails Refusal {
  input.bytes(count) catch _ { fail :cut_short }
}
