// Tries the built server on real sockets, with the largest requests and with many devices. The
// program's path is in PROGRAM, and a free port is in PORT.
import exec
import net
import settings
import tasks

fn request(id: Int, detail: u8, size: u8, puzzle: [u8]) -> List<u8> {
  var bytes = concat(["OGH?", u32(id).be_bytes(), [1, detail, size, size], puzzle])
  while bytes.size < 512 { bytes.push(0) }
  bytes
}

const one_cell: List<u8> = [1, 1, 1, 1, 0]

// An unmarked grid of 100 by 100, in which every line has the same clue.
fn largest_puzzle(clue: [u8]) -> List<u8> {
  var bytes = List<u8>()
  for _ in 0..200 { bytes.extend(concat([[u8(clue.size)], clue])) }
  bytes.grow_by(100 * 25, 0)
  bytes
}

fn send(port: net.Port, datagram: [u8]) -> net.Socket {
  :ok(socket) = Udp.connect("127.0.0.1", port) else panic("there's no socket")
  if Udp.write(socket, datagram) is not :sent { panic("the request wasn't sent") }
  socket
}

// `expected` starts at the reply's status.
fn check_reply(socket: net.Socket, id: Int, expected: [u8]) {
  reply = tasks.limit_waits(20s, () => {
    var bytes = List<u8>()
    if Udp.receive(socket, edit bytes, 512) is not :ok(_, _) { panic("there was no reply") }
    bytes
  })

  if not reply.starts_with(concat(["OGH!", u32(id).be_bytes(), [1], expected])) {
    panic("request {id} got the wrong reply")
  }
}

fn check_largest_requests(port: net.Port) {
  // The longest reply reveals a whole row.
  var whole_row: List<u8> = [0, 0, 0, 3, 100]
  for column in 0..100 { whole_row.extend([u8(column), 1]) }
  check_reply(send(port, request(1, 2, 100, largest_puzzle([100]))), 1, whole_row)

  // These are the longest clues, in the largest datagram that IPv4 carries.
  var padded = request(2, 2, 100, largest_puzzle(List.filled(50, u8(1))))
  padded.grow_to(65_507, 0)
  check_reply(send(port, padded), 2, [3])

  check_reply(send(port, request(3, 2, 255, List.filled(60_000, u8(0)))), 3, [4, 4])
}

fn check_many_devices(port: net.Port) {
  devices = List.filled_by(100, id => send(port, request(id, 0, 1, one_cell)))
  for id, device in devices { check_reply(device, id, [0, 0, 0]) }
}

// On a stream, reading nothing would mean that the socket had closed.
fn check_empty_datagram(port: net.Port) {
  Udp.close(send(port, []))
  check_reply(send(port, request(4, 0, 1, one_cell)), 4, [0, 0, 0])
}

fn main() {
  program = Env.get("PROGRAM") else panic("PROGRAM isn't set")
  port = settings.port("PORT") else panic("PORT isn't set")
  command = exec.any_program(program, ["--listen", "127.0.0.1:{port}"])
  :started(server) = exec.start(command, exec.Start { output: :pipe, error: :inherit })
    else panic("the server didn't start")
  if Exec.stream(server, :output)?.next() is none { panic("the server didn't start") }

  check_empty_datagram(port)
  check_largest_requests(port)
  check_many_devices(port)
  if exec.stop(server, :term, 10s) is not :exited(0) { panic("the server didn't stop cleanly") }
}
