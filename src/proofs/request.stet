// Facts about the format that the reader's proofs use.

part of request

proof fn byte_is_its_bits(bytes: [u8], index: Int) {
  require 0 <= index < bytes.size <= 25
  claim bytes[index]
    == 64 * two_bits(bytes, 4 * index)
      + 16 * two_bits(bytes, 4 * index + 1)
      + 4 * two_bits(bytes, 4 * index + 2)
      + two_bits(bytes, 4 * index + 3)
}
