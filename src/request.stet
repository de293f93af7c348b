// Reads a request from its datagram.

const magic = "OGH?"
pub const version: u8 = 1

// The magic, the id, the version, the detail, the width and the height.
const header_size = 12

// A sender's address can be forged. Requests are padded to a size that no reply exceeds, so a
// forger can't make the server send a victim more than the forger sent.
pub const min_size = 512

pub table Refusal | code: u8 {
  unknown_version | 1
  not_padded      | 2
  unknown_detail  | 3
}

// How much the player wants to be told.
pub table Detail | code: u8 {
  nudge          | 0
  explanation    | 1
  cells          | 2
}

pub data Request { detail: Detail }

// Returns the id that the reply has to repeat, or none if the datagram isn't a request at all.
pub fn id_of(datagram: [u8]) -> u32? {
  if datagram.size < header_size or not datagram.starts_with(magic) { return none }
  datagram.be32(magic.size)
}

pub fn decode(datagram: [u8]) -> Request fails Refusal {
  require datagram.size >= header_size

  if datagram[8] != version { fail :unknown_version }
  if datagram.size < min_size { fail :not_padded }
  detail = Detail.all.first_where(each => each.code == datagram[9]) else fail :unknown_detail
  Request { detail }
}
