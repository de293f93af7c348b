// Facts about the format that the reader's proofs use.

part of request

spec fn begins_with_clues(bytes: [u8], clues: [List<Length>], count: Int, line_size: Int) -> Bool {
  clues.size == count
    and all_fit(clues, line_size)
    and bytes.starts_with(clues.flat_map(clue_bytes))
}

spec fn begins_with_rows(bytes: [u8], rows: [List<Mark>], count: Int, width: Int) -> Bool {
  rows.size == count
    and rows.all(row => row.size == width)
    and bytes.starts_with(rows.flat_map(row_bytes))
}

proof fn byte_is_its_bits(bytes: [u8], index: Int) {
  require 0 <= index < bytes.size <= 25
  claim bytes[index]
    == 64 * two_bits(bytes, 4 * index)
      + 16 * two_bits(bytes, 4 * index + 1)
      + 4 * two_bits(bytes, 4 * index + 2)
      + two_bits(bytes, 4 * index + 3)
}
