// Works out the datagram that answers a request.

import ./request

const magic = "OGH!"

table Status | code: u8 {
  stuck      | 3
  refused    | 4
}

fn header(id: u32, status: Status) -> List<u8> {
  var bytes = copy magic.bytes
  bytes.put_be32(id)
  bytes + [request.version, status.code]
}

// Returns none for anything but a request. Two servers that refused each other's replies would
// never stop.
pub fn to(datagram: [u8]) -> List<u8>? {
  claim if result is some(bytes) { bytes.size <= datagram.size }

  id = try request.id_of(datagram)
  _ = request.decode(datagram) catch refusal { return header(id, :refused) + [refusal.code] }
  header(id, :stuck)
}
