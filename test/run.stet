// Tries the built server on real sockets, with the largest requests and with many devices. The
// program's path is in PROGRAM, and a free port is in PORT.
import exec
import net
import random
import settings
import tasks

fn request(id: Int, detail: u8, size: u8, puzzle: [u8]) -> List<u8> {
  var bytes = concat(["OGH?", u32(id).be_bytes(), [1, detail, size, size], puzzle])
  while bytes.size < 512 { bytes.push(0) }
  bytes
}

const one_cell: List<u8> = [1, 1, 1, 1, 0]

// A grid of 100 by 100, in which every line has the same clue and every cell the same mark.
fn largest_puzzle(clue: [u8], four_marks: u8 = 0) -> List<u8> {
  var bytes = List<u8>()
  for _ in 0..200 { bytes.extend(concat([[u8(clue.size)], clue])) }
  bytes.grow_by(100 * 25, four_marks)
  bytes
}

// The unmarked puzzle of a random picture.
fn random_puzzle(edit rng: random.Rng, size: u8, density: F64) -> List<u8> {
  rows = List.filled_by(size, _ => List.filled_by(size, _ => rng.chance(density)))
  columns = List.filled_by(size, at => rows.map(row => row[at]))
  var bytes = List<u8>()
  for line in rows + columns {
    runs =
      line.split_where(is_shaded => not is_shaded).map(run => u8(run.size)).filter(run => run > 0)
    bytes.extend(concat([[u8(runs.size)], runs]))
  }

  bytes.grow_by(Int(size) * Int(size).ceil_div(4), 0)
  bytes
}

fn send(port: net.Port, datagram: [u8]) -> net.Socket {
  :ok(socket) = Udp.connect("127.0.0.1", port) else panic("there's no socket")
  if Udp.write(socket, datagram) is not :sent { panic("the request wasn't sent") }
  socket
}

// `expected` starts at the reply's status.
fn expect_reply(socket: net.Socket, id: Int, expected: [u8]) {
  reply = tasks.limit_waits(20s, () => {
    var bytes = List<u8>()
    if Udp.receive(socket, edit bytes, 65_535) is not :ok(_, _) { panic("there was no reply") }
    bytes
  })

  if not reply.starts_with(concat(["OGH!", u32(id).be_bytes(), [1], expected])) {
    panic("request {id} got the wrong reply")
  }
}

fn test_largest_requests(port: net.Port) {
  // The longest reply reveals a whole row.
  var whole_row: List<u8> = [0, 0, 0, 3, 100]
  for column in 0..100 { whole_row.extend([u8(column), 1]) }
  expect_reply(send(port, request(1, 2, 100, largest_puzzle([100]))), 1, whole_row)

  // These are the longest clues, in the largest datagram that IPv4 carries.
  var padded = request(2, 2, 100, largest_puzzle(List.filled(50, u8(1))))
  padded.grow_to(65_507, 0)
  expect_reply(send(port, padded), 2, [3])

  expect_reply(send(port, request(3, 2, 255, List.filled(60_000, u8(0)))), 3, [4, 4])
}

fn test_a_row_of_wrong_marks(port: net.Port) {
  var whole_row: List<u8> = [1, 0, 0, 2, 100]
  for column in 0..100 { whole_row.extend([u8(column), 1]) }
  expect_reply(send(port, request(5, 130, 100, largest_puzzle([100], 0b10_10_10_10))), 5, whole_row)
}

// Every cell is crossed, and should be shaded.
fn test_a_grid_of_wrong_marks(port: net.Port, padded_to: Int, listed: u16) {
  var datagram = request(6, 131, 100, largest_puzzle([100], 0b10_10_10_10))
  datagram.grow_to(padded_to, 0)
  var expected = concat([[1, 0, 0, 2], listed.be_bytes()])
  for at in 0..listed { expected.extend([u8(at / 100), u8(at % 100), 1]) }
  expected.extend("The clue asks for 100 cells, but your crosses leave 0.")
  expect_reply(send(port, datagram), 6, expected)
}

// Each line has one shaded cell, so nothing is settled. All but the last of the diagonal is shaded,
// and every other cell is crossed.
fn test_a_grid_of_unconfirmed_marks(port: net.Port) {
  var puzzle = largest_puzzle([1], 0b10_10_10_10)
  marks_at = puzzle.size - 100 * 25
  for row in 0..99 {
    puzzle[marks_at + 25 * row + row / 4] ^= 0b11_00_00_00 >> (2 * (row % 4))
  }

  puzzle[puzzle.size - 1] = 0b10_10_10_00
  expected = concat([
    [0, 0, 99, 3, 1, 99, 1],
    "Only the 1st run (1) is left, and there's just room for it in column 100.",
    " The check couldn't confirm 9999 of your marks.",
  ])

  expect_reply(send(port, request(7, 131, 100, puzzle)), 7, expected)
}

// Checks cost the most at the density where pictures can only just be solved a line at a time.
fn test_time_of_checks(port: net.Port, detail: u8, size: u8, density: F64, limit: Duration) {
  var rng = random.new(1)
  for id in 0..20 {
    datagram = request(id, detail, size, random_puzzle(edit rng, size, density))

    // The machine may be busy with other work, so a slow check gets a few tries.
    for attempt in 1..=3 {
      start = Clock.monotonic()
      expect_reply(send(port, datagram), id, [0])
      time = Clock.monotonic() - start
      if time < limit { break }
      if attempt == 3 { panic("checking {size} by {size} took {time}") }
    }
  }
}

fn test_many_devices(port: net.Port) {
  devices = List.filled_by(100, id => send(port, request(id, 0, 1, one_cell)))
  for id, device in devices { expect_reply(device, id, [0, 0, 0]) }
}

// On a stream, reading nothing would mean that the socket had closed.
fn test_empty_datagram(port: net.Port) {
  Udp.close(send(port, []))
  expect_reply(send(port, request(4, 0, 1, one_cell)), 4, [0, 0, 0])
}

fn main() {
  program = Env.get("PROGRAM") else panic("PROGRAM isn't set")
  port = settings.port("PORT") else panic("PORT isn't set")
  command = exec.any_program(program, ["--listen", "127.0.0.1:{port}"])
  :started(server) = exec.start(command, exec.Start { output: :pipe, error: :inherit })
    else panic("the server didn't start")
  if Exec.stream(server, :output)?.next() is none { panic("the server didn't start") }

  test_empty_datagram(port)
  test_largest_requests(port)
  test_a_row_of_wrong_marks(port)
  test_a_grid_of_wrong_marks(port, padded_to: 2912, listed: 947)
  test_a_grid_of_wrong_marks(port, padded_to: 65_507, listed: 10_000)
  test_a_grid_of_unconfirmed_marks(port)
  for detail in 130..=131 {
    test_time_of_checks(port, u8(detail), 30, 0.55, 50ms)
    test_time_of_checks(port, u8(detail), 100, 0.64, 2s)
  }

  test_many_devices(port)
  if exec.stop(server, :term, 10s) is not :exited(0) { panic("the server didn't stop cleanly") }
}
