// Works out the datagram that answers a request.

import ./advice { Advice, advise }
import ./puzzle { LineId }
import ./request { Detail }

const magic = "OGH!"

table Status    | code: u8 {
  contradiction | 1
  solved        | 2
  stuck         | 3
  refused       | 4
}

fn header(id: u32, status: Status) -> List<u8> {
  var bytes = copy magic.bytes
  bytes.put_be32(id)
  bytes + [request.version, status.code]
}

// Returns none for anything but a request. Two servers that refused each other's replies would
// never stop.
pub fn to(datagram: [u8]) -> List<u8>? {
  claim if result is some(bytes) { bytes.size <= datagram.size }

  id = try request.id_of(datagram)
  asked = request.decode(datagram) catch refusal { return header(id, :refused) + [refusal.code] }
  encode(id, advise(asked.puzzle), asked.detail)
}

fn encode(id: u32, advice: Advice, detail: Detail) -> List<u8> {
  match advice {
    :contradiction(line, fault) => {
      nudge = naming_line(id, :contradiction, line)
      if detail is :nudge { nudge } else { nudge + [fault.code()] }
    }
    :solved => header(id, :solved)
    :stuck => header(id, :stuck)
  }
}

fn naming_line(id: u32, status: Status, line: LineId) -> List<u8> {
  header(id, status) + [line.axis.code, u8(line.index)]
}
